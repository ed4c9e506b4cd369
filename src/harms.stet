// What must never happen to the people in a forest. Each is proved of any change that keeps the
// rules in rules.stet, so a rule that's too weak, or a gap between two of them, fails here.
import /share/breaches { is_cut_over, is_cut_too_soon }
import /share/clearings { are_joined }
import /share/limit { is_at_most, is_within_limit, keeps_limit }
import /share/plan { Plan, RegrowthYears, Stand, Terms, leaves_open }
import ./roles { Role }
import ./rules { Change }

// A plan that keeps to its terms goes on doing so, but for the very cuts that the surveyor
// confirms. Here and below, a part that's split off is compared with the stand that it came from.
pub proof fn only_a_confirmed_survey_breaks_a_cut(change: Change, terms: Terms, id: Int) {
  require change.respects_limit() and change.respects_regrowth_and_reach()
  require change.has_agreed_terms() and change.breaks_no_cut_unasked()
  require change.splits_fairly() and change.now.terms == terms

  spec (was, now) = (change.was, change.now)
  claim if is_cut_over(now.plan, terms, id) and not change.declared.broken.over.has(id) {
    was.terms == terms and is_cut_over(was.plan, terms, change.origin(id))
  }

  claim if is_cut_too_soon(now.plan, terms, id) and not change.declared.broken.too_soon.has(id) {
    was.terms == terms and is_cut_too_soon(was.plan, terms, change.origin(id))
  }

  if change.is_split() {
    split_keeps_limit(change, terms, id)
  } else if rules.adds_nothing(was.plan, now.plan) and keeps_limit(was.plan, terms, id) {
    still_keeps_limit(was.plan, now.plan, terms, id)
  }
}

// Even where a cut is over the limit already, its clearing doesn't grow in any year unless the
// surveyor confirms that.
pub proof fn no_breach_grows_unasked(change: Change, terms: Terms, id: Int, year: Int, ares: Int) {
  require change.respects_limit() and change.breaks_no_cut_unasked() and change.now.terms == terms
  require change.splits_fairly()
  require not change.declared.broken.over.has(id)
    and not change.declared.broken.further_over.has(id)
  require change.now.plan.stands.get(id) is some(stand)
    and leaves_open(stand.cut_to_come(), year, terms.regrowth_years)

  require ares >= terms.largest_clearing.units
  require is_at_most(change.was.plan, terms, change.origin(id), year, ares)
  claim is_at_most(change.now.plan, terms, id, year, ares)

  if change.is_split() {
    no_split_enlarges_a_clearing(change, terms, id, year, ares)
  } else if rules.adds_nothing(change.was.plan, change.now.plan) {
    still_at_most(change.was.plan, change.now.plan, terms, id, year, ares)
  }
}

// Nor is a cut that's too soon left with even less time since its stand's last felling.
pub proof fn no_early_cut_gets_earlier_unasked(change: Change, terms: Terms, id: Int) {
  require change.respects_regrowth_and_reach() and change.breaks_no_cut_unasked()
  require change.now.terms == terms and not change.declared.broken.too_soon.has(id)
  require change.splits_fairly() and is_cut_too_soon(change.now.plan, terms, id)
  claim change.was.plan.stands.get(change.origin(id)) is some(was)
    and change.now.plan.stands.get(id) is some(now)
    and now.planned == was.planned
    and (now.felled else 0) <= (was.felled else 0)
}

// In any year, and under any terms, no stand's clearing is larger after a split than before it.
pub proof fn no_split_enlarges_a_clearing(
  change: Change,
  terms: Terms,
  id: Int,
  year: Int,
  ares: Int,
) {
  require change.is_split() and change.splits_fairly()
  require is_at_most(change.was.plan, terms, change.origin(id), year, ares)
  claim is_at_most(change.now.plan, terms, id, year, ares)

  (was, now, part_id) = (change.was.plan, change.now.plan, change.now.last_stand_id)
  whole_id = change.declared.split_id else return
  prove every group: List<Int> {
    if group.has(id) and are_joined(now, group, year, terms.regrowth_years) {
      group.sum(member => now.ares(member)) <= ares
    }
  } by {
    was_joined_before(was, now, whole_id, part_id, group, year, terms.regrowth_years)
  }
}

// Nor does a split hide a clearing by losing track of a cut that's been made, or of a year that
// the part's owner has chosen.
pub proof fn no_split_hides_open_ground(
  change: Change,
  id: Int,
  year: Int,
  regrowth: RegrowthYears,
) {
  require change.is_split() and change.splits_fairly()
  require change.now.plan.stands.get(id) is some(now)
    and change.was.plan.stands.get(change.origin(id)) is some(was)
    and (leaves_open(was.felled, year, regrowth)
      or (leaves_open(was.planned, year, regrowth) and was.owner_id == now.owner_id))
  claim change.now.plan.is_open(id, year, regrowth)
}

// A new stand only comes with a year that its owner already had for that ground.
pub proof fn no_buyer_is_held_to_a_year(change: Change, id: Int, new: Stand) {
  require change.respects_owners_years() and change.splits_fairly()
  require not change.was.plan.stands.has(id) and change.now.plan.stands.get(id) == new
  claim new.planned is none
    or (change.declared.split_id is some(whole_id)
      and change.was.plan.stands.get(whole_id) is some(whole)
      and whole.owner_id == new.owner_id
      and whole.planned == new.planned)
}

// An owner can't hide a clearing from a neighbor by taking back a cut whose year has passed, even
// if they're the surveyor of another forest.
pub proof fn no_owner_undoes_a_past_cut(stored: Plan, change: Change, id: Int, cut: Int) {
  require identical(change.was.plan, stored.as_of(change.this_year))
  require change.respects_records() and is_only_an_owner(change)
  require stored.stands.get(id)?.planned == cut and cut < change.this_year
  claim change.now.plan.stands.get(id)?.felled is some(felled) and felled >= cut
}

// Nor can they take back one that's recorded as made, even by marking another over it.
pub proof fn no_owner_undoes_a_recorded_cut(change: Change, id: Int, cut: Int) {
  require change.respects_records() and is_only_an_owner(change)
  require change.was.plan.stands.get(id)?.felled == cut
  claim change.now.plan.stands.get(id)?.felled is some(felled) and felled >= cut
}

// Whatever an owner marks as made, each clearing from this year on is just as it was.
pub proof fn marking_changes_no_clearing(
  change: Change,
  group: [Int],
  year: Int,
  regrowth: RegrowthYears,
) {
  require change.respects_records() and is_only_an_owner(change) and year >= change.this_year
  require every id, stand in change.now.plan.stands {
    stand.planned == change.was.plan.stands.get(id)?.planned
  }

  spec (was, now) = (change.was.plan, change.now.plan)
  claim are_joined(now, group, year, regrowth) == are_joined(was, group, year, regrowth)
  claim group.sum(id => now.ares(id)) == group.sum(id => was.ares(id))

  prove every id: Int {
    now.is_open(id, year, regrowth) == was.is_open(id, year, regrowth)
  }

  sum_same(group, id => now.ares(id), id => was.ares(id))
}

spec fn is_only_an_owner(change: Change) -> Bool {
  change.rank < Role.admin.rank()
    and (change.rank < Role.surveyor.rank() or change.user_id != change.was.surveyor_id)
}

// Ground that this year's cut may have opened stays open in the plan until it has grown back,
// whoever does what to the stand, unless they confirm that it hasn't been cut, or save a joint move
// that its owner has agreed to. The next claim says what that agreement took.
pub proof fn no_fresh_clearing_is_hidden(
  change: Change,
  id: Int,
  year: Int,
  regrowth: RegrowthYears,
) {
  require change.keeps_this_years_cuts() and change.records_no_future_cut()
  require change.was.plan.stands.get(change.origin(id)) is some(was)
    and was.planned == change.this_year
    and (was.felled else 0) <= change.this_year

  require change.now.plan.stands.has(id) and not change.declared.unmade_ids.has(id)
  require every _, move in change.was.moves {
    not (move.shifts.get(id) is some(shift)
      and move.agreed_ids.has(shift.owner_id)
      and change.saves(move))
  }

  require change.this_year <= year < change.this_year + regrowth
  claim change.now.plan.is_open(id, year, regrowth)
}

// Ground that may have been opened this year, by the plan or by the record, is still open after a
// sale, unless the surveyor has said that it wasn't cut. No joint move makes an exception.
pub proof fn no_sale_hides_a_fresh_clearing(
  change: Change,
  id: Int,
  year: Int,
  regrowth: RegrowthYears,
) {
  require change.keeps_this_years_cuts() and change.sells_no_fresh_felling_away()
  require change.records_no_future_cut() and change.respects_owners_years()
  require change.respects_records()
  require change.was.plan.stands.get(change.origin(id)) is some(was)
    and (was.planned == change.this_year or was.felled == change.this_year)
    and (was.felled else 0) <= change.this_year
    and change.now.plan.stands.get(id) is some(now)
    and now.owner_id != was.owner_id

  require change.this_year <= year < change.this_year + regrowth
  claim change.now.plan.is_open(id, year, regrowth)
    or (change.declared.unmade_ids.has(id) and not is_only_an_owner(change))
}

// Nobody comes to have agreed to a move but by their own act, in which they confirm each of their
// cuts for this year. A cut's year can't begin after that, since the move would lapse.
pub proof fn no_agreement_is_made_up(change: Change, move_id: Int, owner_id: Text, id: Int) {
  require change.answers_only_for_self()
  require change.now.moves.get(move_id) is some(move) and move.agreed_ids.has(owner_id)
  require not (change.was.moves.get(move_id) is some(open) and open.agreed_ids.has(owner_id))
  claim owner_id == change.user_id
  claim if change.now.moves.get(move_id)?.shifts.get(id) is some(shift) {
    shift.owner_id != owner_id
      or shift.from != change.this_year
      or change.declared.unmade_ids.has(id)
  }
}

// A stand only gets a year from someone else if its owner has agreed to a move that gives it just
// that year. Each other stand of that move then gets its year too, and its owner has agreed as
// well.
pub proof fn no_owner_is_moved_unasked(change: Change, id: Int, was: Stand, now: Stand) {
  require change.respects_owners_years()
  require change.was.plan.stands.get(id) == was and change.now.plan.stands.get(id) == now
  require now.planned != was.planned and now.planned is not none and was.owner_id != change.user_id
  claim any _, move in change.was.moves {
    move.shifts.get(id)?.to == now.planned
      and move.agreed_ids.has(was.owner_id)
      and every other, shift in move.shifts {
        change.was.plan.stands.get(other) is some(stand)
          and stand.cut_to_come() == shift.from
          and (stand.owner_id == change.user_id or move.agreed_ids.has(stand.owner_id))
          and change.now.plan.stands.get(other)?.planned == shift.to
      }
  }
}

// Only an owner's own act, or their agreement to just those terms, binds them to new ones.
pub proof fn no_owner_is_bound_unasked(change: Change, owner_id: Text) {
  require change.has_agreed_terms() and change.now.terms != change.was.terms
  require change.was.owner_ids.has(owner_id) and owner_id != change.user_id
  claim change.was.proposal is some(proposal)
    and change.now.terms == proposal.terms
    and proposal.agreed_ids.has(owner_id)
}

// ## Proofs

// Each stand keeps its year, has none, or has a new one that's within the limit.
spec fn has_checked_years(was: Plan, now: Plan, terms: Terms) -> Bool {
  every id, stand in now.stands {
    stand.planned is none
      or stand.planned == was.stands.get(id)?.planned
      or keeps_limit(now, terms, id)
  }
}

proof fn still_keeps_limit(was: Plan, now: Plan, terms: Terms, id: Int) {
  require rules.adds_nothing(was, now) and has_checked_years(was, now, terms)
  require keeps_limit(was, terms, id)
  claim keeps_limit(now, terms, id)

  start = now.stands.get(id)?.planned else return
  if was.stands.get(id)?.planned != start { return }
  prove every year in start..start + terms.regrowth_years {
    is_within_limit(now, terms, id, year)
  } by {
    still_at_most(was, now, terms, id, year, terms.largest_clearing.units)
  }
}

proof fn still_at_most(was: Plan, now: Plan, terms: Terms, id: Int, year: Int, ares: Int) {
  require rules.adds_nothing(was, now) and has_checked_years(was, now, terms)
  require ares >= terms.largest_clearing.units and is_at_most(was, terms, id, year, ares)
  claim is_at_most(now, terms, id, year, ares)

  prove every group: List<Int> {
    if group.has(id) and are_joined(now, group, year, terms.regrowth_years) {
      group.sum(member => now.ares(member)) <= ares
    }
  } by {
    is_small_or_old(was, now, terms, group, year)
    sum_same(group, member => now.ares(member), member => was.ares(member))
  }
}

// A group is within the limit if a new year opens any of its stands, and otherwise it isn't new.
proof fn is_small_or_old(was: Plan, now: Plan, terms: Terms, group: List<Int>, year: Int) {
  require rules.adds_nothing(was, now) and has_checked_years(was, now, terms)
  require are_joined(now, group, year, terms.regrowth_years)
  claim group.sum(member => now.ares(member)) <= terms.largest_clearing.units
    or are_joined(was, group, year, terms.regrowth_years)

  if group.first_where(member => not was.is_open(member, year, terms.regrowth_years)) is some(new) {
    prove leaves_open(now.stands.get(new)?.planned, year, terms.regrowth_years)
    prove keeps_limit(now, terms, new)
    prove is_within_limit(now, terms, new, year)
  } else {
    prove every a: Int, b: Int {
      if now.touch(a, b) { was.touch(a, b) }
    }
  }
}

proof fn split_keeps_limit(change: Change, terms: Terms, id: Int) {
  require change.is_split() and change.splits_fairly()
  claim if keeps_limit(change.was.plan, terms, change.origin(id)) {
    keeps_limit(change.now.plan, terms, id)
  }

  if not keeps_limit(change.was.plan, terms, change.origin(id)) { return }
  start = change.now.plan.stands.get(id)?.planned else return
  prove every year in start..start + terms.regrowth_years {
    is_within_limit(change.now.plan, terms, id, year)
  } by {
    no_split_enlarges_a_clearing(change, terms, id, year, terms.largest_clearing.units)
  }
}

// The same ground as `group`, with the whole stand in place of the first of its parts.
spec fn unsplit(group: [Int], id: Int, part_id: Int) -> [Int] {
  claim result.size <= group.size

  last = group.last() else return []
  (earlier, origin) =
    (unsplit(group[..group.size - 1], id, part_id), if last == part_id { id } else { last })
  if earlier.has(origin) { earlier } else { earlier + [origin] }
}

// A group that's joined after a split was joined before it, and lacks only the part that isn't in
// it.
proof fn was_joined_before(
  was: Plan,
  now: Plan,
  id: Int,
  part_id: Int,
  group: [Int],
  year: Int,
  regrowth: RegrowthYears,
) {
  require rules.is_divided(was, now, id, part_id) and are_joined(now, group, year, regrowth)

  spec before = unsplit(group, id, part_id)
  claim are_joined(was, before, year, regrowth)
  claim every it: Int {
    before.has(it) == (it != part_id and (group.has(it) or (it == id and group.has(part_id))))
  }

  claim before.sum(it => was.ares(it))
    == group.sum(it => now.ares(it))
      + (if group.has(id) and not group.has(part_id) { now.ares(part_id) } else { 0 })
      + (if group.has(part_id) and not group.has(id) { now.ares(id) } else { 0 })

  (front, last) = (group[..group.size - 1], group[group.size - 1])
  origin = if last == part_id { id } else { last }
  prove was.is_open(origin, year, regrowth)
  if front.is_empty() { return }
  prove are_joined(now, front, year, regrowth)
  was_joined_before(was, now, id, part_id, front, year, regrowth)
  earlier = unsplit(front, id, part_id)
  prove not front.has(last) and every it: Int { group.has(it) == (front.has(it) or it == last) }
  prove group.sum(it => now.ares(it)) == front.sum(it => now.ares(it)) + now.ares(last)
  if earlier.has(origin) { return }
  prove any it in front { now.touch(it, last) }
  prove every it in front {
    if now.touch(it, last) {
      was.touch(if it == part_id { id } else { it }, origin)
    }
  } by {
    touched_before(was, now, id, part_id, it, last)
  }

  stays_joined(was, earlier, origin, year, regrowth)
  prove before.sum(it => was.ares(it)) == earlier.sum(it => was.ares(it)) + was.ares(origin)
}

proof fn touched_before(was: Plan, now: Plan, id: Int, part_id: Int, a: Int, b: Int) {
  require rules.is_divided(was, now, id, part_id) and now.stands.has(a) and now.stands.has(b)

  spec (from, to) = (if a == part_id { id } else { a }, if b == part_id { id } else { b })
  claim if now.touch(a, b) and from != to { was.touch(from, to) }
}

proof fn stays_joined(plan: Plan, group: [Int], id: Int, year: Int, regrowth: RegrowthYears) {
  require are_joined(plan, group, year, regrowth) and plan.is_open(id, year, regrowth)
  require not group.has(id) and any it in group { plan.touch(it, id) }
  claim are_joined(plan, group + [id], year, regrowth)
}
