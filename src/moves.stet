// Owners move their years together. An open move reserves nothing: it's checked when it's proposed,
// and again when the last of its stands' owners agrees to it. this_years_cut.stet explains
// `unmade_cut`.
import calls
import server/backend { Tx }
import /share/joint { Areas, JointMove, Shifts, max_moved_stands }
import /share/plan { Year, year_in_finland }
import /share/wording
import ./access
import ./entries
import ./forest { Forest }
import ./forests
import ./rules
import ./rules { Change, Declared }
import ./state { Author, State, change_by, follows_rules, is_logged_as, is_one_logged_edit }
import ./this_years_cut

const max_open_proposals = 5
const changed_meanwhile = "One of those stands has changed since you saw it."

// `shifts` and `areas` have each stand as the proposer saw it. Returns the move's id.
export mutation propose(
  edit db: State,
  edit tx: Tx,
  id: Text,
  shifts: Shifts,
  areas: Areas,
  unmade_cut: Year? = none,
) -> Int {
  claim if succeeds { follows_rules(old db, db, Author.of(tx)) }
  claim if succeeds { is_logged_as(old db, db, id, tx.user_id) }

  // No stand has lost or gained ground since the proposer saw it.
  claim if succeeds {
    access.as_found(old db, old tx, id) is some(was) and has_areas(was, shifts, areas)
  }

  // The plan only changes if all of the stands are the proposer's.
  claim if succeeds {
    access.as_found(old db, old tx, id) is some(was)
      and db.stored(id) is some(now)
      and if shifts.all((_, shift) => shift.owner_id == tx.user_id) {
        identical(now.plan, joint.with_years(was.plan, shifts))
      } else {
        identical(now.plan, was.plan) and now.moves.get(result)?.shifts == shifts
      }
  }

  claim before State.save_declared(_, at, _, _, _, given) {
    is_owners_word(given, unmade_cut, at.now)
  }

  var saved = access.forest_to_change(db, tx, id, :propose_move(shifts.keys()))
  this_year = year_in_finland(tx.now)
  move = JointMove { proposer_id: tx.user_id, proposed_in: this_year, shifts }
  check_stands(saved, shifts, areas)
  check_proposal(saved, move)
  check_fit(db, saved, this_year, shifts)
  unmade = this_years_cut.check_move(saved.plan, move.shifts, tx.user_id, this_year, unmade_cut)
  declared = Declared { unmade_ids: unmade.stand_ids }
  spec was = saved
  saved.last_move_id += 1
  move_id = saved.last_move_id
  if saved.moves.has(move_id) { panic("no move has an id beyond the last") }
  add_agreement(edit saved, move_id, move, tx.user_id)
  proof agreeing_is_allowed(change_by(tx, was, saved, declared), move_id, move)
  entry = entries.proposed_move(db, saved, move_id, move, unmade)
  db.save_declared(edit tx, id, saved, entry, declared)
  move_id
}

export mutation agree(
  edit db: State,
  edit tx: Tx,
  id: Text,
  move_id: Int,
  unmade_cut: Year? = none,
) {
  claim if succeeds { follows_rules(old db, db, Author.of(tx)) }
  claim if succeeds { is_logged_as(old db, db, id, tx.user_id) }

  // The last agreement saves all of the years, and any other saves none.
  claim if succeeds {
    access.as_found(old db, old tx, id) is some(was)
      and was.moves.get(move_id) is some(move)
      and db.stored(id) is some(now)
      and if move.is_settled_by(tx.user_id) {
        identical(now.plan, joint.with_years(was.plan, move.shifts)) and not now.moves.has(move_id)
      } else {
        identical(now.plan, was.plan)
      }
  }

  claim if access.as_found(old db, old tx, id) returns some(was)
      and was.moves.get(move_id) is some(move) {
    (user_id, this_year) = (old tx.user_id, year_in_finland(old tx.now))
    succeeds
      == (move.awaits(user_id)
        and (unmade_cut == this_year or joint.due_cuts(move.shifts, user_id, this_year).is_empty())
        and (not move.is_settled_by(user_id) or fits(was, this_year, move.shifts)))
  }

  claim before State.save_declared(_, at, _, _, _, given) {
    is_owners_word(given, unmade_cut, at.now)
  }

  var saved = access.forest_to_change(db, tx, id, :answer_move(move_id))
  (move, this_year) = (open_move(saved, move_id), year_in_finland(tx.now))
  if move.agreed_ids.has(tx.user_id) { fail calls.invalid("You've already agreed to this move.") }
  if move.is_settled_by(tx.user_id) { check_fit(db, saved, this_year, move.shifts) }
  unmade = this_years_cut.check_move(saved.plan, move.shifts, tx.user_id, this_year, unmade_cut)
  declared = Declared { unmade_ids: unmade.stand_ids }
  spec was = saved
  add_agreement(edit saved, move_id, move, tx.user_id)
  proof agreeing_is_allowed(change_by(tx, was, saved, declared), move_id, move)
  entry = entries.agreed_to_move(db, saved, move_id, move, unmade)
  db.save_declared(edit tx, id, saved, entry, declared)
}

// One of its owners declines the move, or its proposer withdraws it.
export mutation turn_down(edit db: State, edit tx: Tx, id: Text, move_id: Int) {
  claim if succeeds { follows_rules(old db, db, Author.of(tx)) }
  claim if succeeds { is_one_logged_edit(old db, db, id, Author.of(tx)) }
  claim if succeeds {
    access.as_found(old db, old tx, id) is some(was)
      and db.stored(id) is some(now)
      and identical(now.plan, was.plan)
      and not now.moves.has(move_id)
  }

  var saved = access.forest_to_change(db, tx, id, :answer_move(move_id))
  move = open_move(saved, move_id)
  spec was = saved
  saved.moves.swap_remove(move_id)
  proof ending_is_allowed(change_by(tx, was, saved, Declared {}), move_id)
  db.save_forest(edit tx, id, saved, entries.ended_move(saved, move_id, move, tx.user_id))
}

// A move is never altered, and its id is never used again. So an id is enough to say what was seen.
fn open_move(saved: Forest, move_id: Int) -> JointMove {
  saved.moves.get(move_id)
    else fail calls.not_found("That joint move has lapsed, or has already been settled.")
}

// A proposal has 2 to 10 stands, each as its proposer saw it. The areas come first, since they may
// have a stand that was removed, and that would be why there are too few.
fn check_stands(saved: Forest, shifts: Shifts, areas: Areas) {
  claim if succeeds { has_areas(saved, shifts, areas) }

  is_same_ground = shifts.all((id, _) => areas.has(id))
    and areas.all((id, area) => saved.plan.stands.get(id)?.area == area)
  if not is_same_ground {
    // The page knows this refusal by its code, and then goes by the areas as they now are.
    message = "{changed_meanwhile} {new_areas(saved, shifts, areas)}Look again."
    fail calls.invalid(message).with_code("stand_changed")
  }

  if not (2 <= shifts.size <= max_moved_stands) {
    fail calls.invalid("A joint move has 2 to {max_moved_stands} stands.")
  }

  if not joint.are_current(saved.plan, shifts) {
    fail calls.invalid("{changed_meanwhile} Look again.")
  }
}

// A sentence for each stand whose area isn't the one that was seen, with a space after it.
fn new_areas(saved: Forest, shifts: Shifts, areas: Areas) -> Text {
  sentences = shifts.keys().filter_map(id => {
    (was, stand) = (try areas.get(id), try saved.plan.stands.get(id))
    if stand.area == was { return none }
    "Stand {stand.number} was {wording.hectares(was)}, and is now {wording.hectares(stand.area)}. "
  })

  sentences.join("")
}

fn check_proposal(saved: Forest, move: JointMove) {
  for id, shift in move.shifts {
    if shift.from == shift.to {
      fail calls.invalid("Stand {saved.stand(id).number} is already planned for {shift.to}.")
    }
  }

  open = saved.moves.count((_, it) => it.proposer_id == move.proposer_id)
  if open >= max_open_proposals and not move.is_settled_by(move.proposer_id) {
    fail calls.invalid(
      "You already have {max_open_proposals} joint moves open in this forest. Withdraw one first."
    )
  }
}

fn check_fit(db: State, saved: Forest, this_year: Year, shifts: Shifts) {
  claim succeeds == fits(saved, this_year, shifts)

  terms = saved.terms else fail calls.invalid("The owners have to agree on the limit first.")
  (id, reason) = joint.objection(saved.plan, terms, this_year, shifts) else return
  why = wording.misfit(saved.plan, terms, forests.owners_of(db, saved), id, shifts[id].to, reason)
  fail calls.invalid(why)
}

// The last agreement saves all of the years, and ends the move.
fn add_agreement(edit saved: Forest, move_id: Int, take move: JointMove, owner_id: Str) {
  claim has_agreement(old saved, saved, move_id, old move, owner_id)

  if move.is_settled_by(owner_id) {
    saved.plan = joint.with_years(saved.plan, move.shifts)
    saved.moves.swap_remove(move_id)
  } else {
    move.agreed_ids.push(owner_id)
    saved.moves[move_id] = move
  }
}

// ## For the claims above

spec fn fits(saved: Forest, this_year: Year, shifts: Shifts) -> Bool {
  saved.terms is some(terms) and joint.fits(saved.plan, terms, this_year, shifts)
}

spec fn has_areas(saved: Forest, shifts: Shifts, areas: Areas) -> Bool {
  opaque
  every id, _ in shifts {
    saved.plan.stands.get(id) is some(stand) and areas.get(id) == stand.area
  }
}

// An owner confirms no broken cut, and only calls cuts unmade if they've said so of this year's.
spec fn is_owners_word(given: Declared, unmade_cut: Year?, now: Moment) -> Bool {
  given.broken.is_empty()
    and given.split_id is none
    and (given.unmade_ids.is_empty() or unmade_cut == year_in_finland(now))
}

// ## Proofs

// `now` is `was` with that owner's agreement to the move.
spec fn has_agreement(
  was: Forest,
  now: Forest,
  move_id: Int,
  move: JointMove,
  owner_id: Str,
) -> Bool {
  identical(now, Forest { ..was, plan: now.plan, moves: now.moves })
    and has_same_other_moves(was, now, move_id)
    and if move.is_settled_by(owner_id) {
      identical(now.plan, joint.with_years(was.plan, move.shifts)) and not now.moves.has(move_id)
    } else {
      identical(now.plan, was.plan)
        and now.moves.get(move_id) is some(open)
        and identical(open, JointMove { ..move, agreed_ids: open.agreed_ids })
        and open.agreed_ids == move.agreed_ids + [owner_id]
    }
}

spec fn has_same_other_moves(was: Forest, now: Forest, move_id: Int) -> Bool {
  every id: Int {
    id == move_id or identical(now.moves.get(id), was.moves.get(id))
  }
}

proof fn agreeing_is_allowed(change: Change, move_id: Int, move: JointMove) {
  spec (was, now, user_id) = (change.was, change.now, change.user_id)

  require has_agreement(
    Forest { ..was, last_move_id: now.last_move_id },
    now,
    move_id,
    move,
    user_id,
  )
  require now.last_move_id >= was.last_move_id and not change.is_split()
  require if was.moves.get(move_id) is some(open) {
    identical(open, move)
  } else {
    was.last_move_id < move_id <= now.last_move_id
      and move.proposer_id == user_id
      and move.proposed_in == change.this_year
      and move.agreed_ids.is_empty()
  }

  require rules.still_stands(move, was.plan) and change.may_agree_to(move)
  require if move.is_settled_by(user_id) { fits(was, change.this_year, move.shifts) }

  claim change.is_allowed()

  prove change.is_fair_to_moves()
  prove rules.has_same_records(was, now) and rules.adds_nothing(was.plan, now.plan)
  if move.is_settled_by(user_id) {
    prove change.saves(move)
    prove change.respects_owners_years()
    prove change.keeps_this_years_cuts()
    prove change.respects_regrowth_and_reach()
    prove if rules.new_years_fit(was.plan, now.plan, now.terms, change.this_year) returns is_kept {
      is_kept
    }
  }
}

proof fn ending_is_allowed(change: Change, move_id: Int) {
  spec (was, now) = (change.was, change.now)

  require identical(now, Forest { ..was, moves: now.moves }) and not change.is_split()
  require has_same_other_moves(was, now, move_id) and not now.moves.has(move_id)
  require was.moves.get(move_id) is some(move) and move.involves(change.user_id)

  claim change.is_allowed()

  prove change.is_fair_to_moves()
}
