// Owners move their years together. An open move reserves nothing: it's checked when it's proposed,
// and again when the last of its stands' owners agrees to it.
import calls
import server/backend { Tx }
import /share/joint { JointMove, Shifts, max_moved_stands }
import /share/plan { Year, year_in_finland }
import /share/wording
import ./access
import ./account
import ./forest { Forest }
import ./forests
import ./rules { Confirmed }
import ./state { State }
import ./years

const max_open_proposals = 5

// Each shift has its stand as the proposer saw it. `unmade_cut` is the year of their own cuts that
// they confirm haven't been made. Returns the move's id.
export mutation propose(
  edit db: State,
  edit tx: Tx,
  id: Text,
  shifts: Shifts,
  unmade_cut: Year? = none,
) -> Int {
  var saved = access.forest_to_change(db, tx, id, :propose_move(shifts.keys()))
  this_year = year_in_finland(tx.now)
  move = JointMove { proposer_id: tx.user_id, proposed_in: this_year, shifts }
  check_proposal(saved, move)
  check_fit(db, saved, this_year, shifts)
  confirmed = check_unmade(saved, move, tx.user_id, this_year, unmade_cut)
  saved.last_move_id += 1
  move_id = saved.last_move_id
  add_agreement(edit saved, move_id, move, tx.user_id)
  db.save_confirmed(edit tx, id, saved, agreement("proposed", db, saved, move_id, move), confirmed)
  move_id
}

export mutation agree(
  edit db: State,
  edit tx: Tx,
  id: Text,
  move_id: Int,
  unmade_cut: Year? = none,
) {
  var saved = access.forest_to_change(db, tx, id, :answer_move(move_id))
  (move, this_year) = (open_move(saved, move_id), year_in_finland(tx.now))
  if move.agreed_ids.has(tx.user_id) { fail calls.invalid("You've already agreed to this move.") }
  if move.is_settled_by(tx.user_id) { check_fit(db, saved, this_year, move.shifts) }
  confirmed = check_unmade(saved, move, tx.user_id, this_year, unmade_cut)
  add_agreement(edit saved, move_id, move, tx.user_id)
  db.save_confirmed(edit tx, id, saved, agreement("agreed to", db, saved, move_id, move), confirmed)
}

// One of its owners declines the move, or its proposer withdraws it.
export mutation turn_down(edit db: State, edit tx: Tx, id: Text, move_id: Int) {
  var saved = access.forest_to_change(db, tx, id, :answer_move(move_id))
  move = open_move(saved, move_id)
  verb = if move.proposer_id == tx.user_id { "withdrew" } else { "declined" }
  saved.moves.swap_remove(move_id)
  db.save_forest(edit tx, id, saved, deed(verb, saved, move_id, move))
}

// A move is never altered, and its id is never used again. So an id is enough to say what was seen.
fn open_move(saved: Forest, move_id: Int) -> JointMove {
  saved.moves.get(move_id)
    else fail calls.not_found("That joint move has lapsed, or has already been settled.")
}

fn check_proposal(saved: Forest, move: JointMove) {
  if not (2 <= move.shifts.size <= max_moved_stands) {
    fail calls.invalid("A joint move has 2 to {max_moved_stands} stands.")
  }

  if not joint.are_current(saved.plan, move.shifts) {
    fail calls.invalid("One of those stands has changed since you saw it. Look again.")
  }

  for id, shift in move.shifts {
    if shift.from == shift.to {
      fail calls.invalid("Stand {saved.stand(id).number} is already planned for {shift.to}.")
    }
  }

  open = saved.moves.count((_, it) => it.proposer_id == move.proposer_id)
  if open >= max_open_proposals and not move.is_settled_by(move.proposer_id) {
    fail calls.invalid(
      "You already have {max_open_proposals} joint moves open in this forest. Withdraw one first."
    )
  }
}

fn check_fit(db: State, saved: Forest, this_year: Year, shifts: Shifts) {
  terms = saved.terms else fail calls.invalid("The owners have to agree on the limit first.")
  (id, reason) = joint.objection(saved.plan, terms, this_year, shifts) else return
  why = wording.misfit(saved.plan, terms, forests.owners_of(db, saved), id, shifts[id].to, reason)
  fail calls.invalid(why)
}

// Returns what this owner has had to confirm, to agree to the move.
fn check_unmade(
  saved: Forest,
  move: JointMove,
  owner_id: Str,
  this_year: Year,
  unmade_cut: Year?,
) -> Confirmed {
  uncut_ids = joint.due_cuts(move.shifts, owner_id, this_year)
  if uncut_ids.first() is some(id) and unmade_cut != this_year {
    fail years.may_be_made(saved.stand(id), this_year)
  }

  Confirmed { uncut_ids }
}

// The last agreement saves all of the years, and ends the move.
fn add_agreement(edit saved: Forest, move_id: Int, take move: JointMove, owner_id: Str) {
  if move.is_settled_by(owner_id) {
    saved.plan = joint.with_years(saved.plan, move.shifts)
    saved.moves.swap_remove(move_id)
  } else {
    move.agreed_ids.push(owner_id)
    saved.moves[move_id] = move
  }
}

fn deed(verb: Str, saved: Forest, move_id: Int, move: JointMove) -> Text {
  "{verb} joint move {move_id}: {wording.shifts(saved.plan, move.shifts)}"
}

// `move` is as it was before this agreement. A move that's saved has the confirmations that came
// with the earlier ones too.
fn agreement(verb: Str, db: State, saved: Forest, move_id: Int, move: JointMove) -> Text {
  var text = deed(verb, saved, move_id, move)
  if saved.moves.has(move_id) { return text }
  text.add(". These years are now saved")
  for owner_id in move.agreed_ids {
    uncut_ids = joint.due_cuts(move.shifts, owner_id, move.proposed_in)
    if uncut_ids.is_empty() { continue }
    (name, stands) = (account.name_of(db, owner_id), wording.stands(saved.plan, uncut_ids))
    text.add(". {name} had confirmed that {stands} hadn't been felled in {move.proposed_in}")
  }

  text
}
