// A joint move gives several stands new years at once. The page previews one with these functions,
// and the server decides with them.
import ./clearings { Clearing }
import ./limit { Objection, is_within_limit, keeps_limit }
import ./plan { Area, Plan, Stand, Terms, Year }

pub const max_moved_stands = 10

// One stand's part in a move. All but `to` is how the stand was when the move was proposed.
pub data Shift { owner_id: Text, felled: Year?, from: Year?, to: Year }

pub fn Shift.of(stand: Stand, to: Year) -> Shift {
  Shift { owner_id: stand.owner_id, felled: stand.felled, from: stand.cut_to_come(), to }
}

// By the stands' ids.
pub type Shifts = Map<Int, Shift>

// The stands' areas as a proposer saw them, by id. A split changes nothing else of its stand. They
// aren't in a Shift, since an open move outlasts a corrected area.
pub type Areas = Map<Int, Area>

// `agreed_ids` are the owners who have agreed, beginning with the proposer.
pub data JointMove {
  proposer_id: Text,
  proposed_in: Year,
  shifts: Shifts,
  agreed_ids: List<Text> = [],
}

pub fn JointMove.involves(self, owner_id: Str) -> Bool {
  @shifts.any((_, shift) => shift.owner_id == owner_id)
}

pub fn JointMove.awaits(self, owner_id: Str) -> Bool {
  @involves(owner_id) and not @agreed_ids.has(owner_id)
}

// Whether everyone has agreed, once this owner has.
pub fn JointMove.is_settled_by(self, owner_id: Str) -> Bool {
  @shifts.all((_, shift) => shift.owner_id == owner_id or @agreed_ids.has(shift.owner_id))
}

// Whether a New Year has made it lapse. A cut whose year has begun since may have been made, and
// its owner hasn't been asked about that.
pub fn JointMove.has_expired(self, this_year: Year) -> Bool {
  this_year != @proposed_in and @shifts.any((_, shift) => {
    shift.to < this_year or (shift.from is some(from) and from <= this_year)
  })
}

// That owner's stands whose cuts would be moved away from this year.
pub fn due_cuts(shifts: Shifts, owner_id: Str, this_year: Year) -> List<Int> {
  claim every id: Int {
    result.has(id)
      == (shifts.get(id) is some(shift) and shift.owner_id == owner_id and shift.from == this_year)
  }

  shifts.keys().filter(id => shifts[id].owner_id == owner_id and shifts[id].from == this_year)
}

// Whether each of the stands is still as the move found it.
pub fn are_current(plan: Plan, shifts: Shifts) -> Bool {
  shifts.all((id, shift) => plan.stands.get(id) is some(it) and Shift.of(it, shift.to) == shift)
}

// The plan as it would be if the move were saved.
pub fn with_years(plan: Plan, shifts: Shifts) -> Plan {
  claim identical(result.borders, plan.borders)
  claim every id: Int {
    result.stands.get(id) == plan.stands.get(id).map(stand => shifted(stand, shifts.get(id)?.to))
  }

  var stands = Map<Int, Stand>()
  for id, stand in plan.stands { stands[id] = shifted(stand, shifts.get(id)?.to) }
  Plan { stands, borders: copy plan.borders }
}

fn shifted(stand: Stand, to: Year?) -> Stand {
  if to is none { stand } else { Stand { ..stand, planned: to } }
}

// With all of the move's years in place, each fits as a single choice has to.
pub spec fn fits(plan: Plan, terms: Terms, this_year: Year, shifts: Shifts) -> Bool {
  (every id, shift in shifts { limit.is_timely(plan, terms, this_year, id, shift.to) })
    and if with_years(plan, shifts) returns moved {
      every id, _ in shifts { keeps_limit(moved, terms, id) }
    }
}

// The first stand whose new year doesn't fit, and why, or none if they all do.
pub fn objection(plan: Plan, terms: Terms, this_year: Year, shifts: Shifts) -> (Int, Objection)? {
  claim (result is none) == fits(plan, terms, this_year, shifts)
  claim if result is some((id, _)) { shifts.has(id) }

  for id, shift in shifts {
    if limit.objection_to_timing(plan, terms, this_year, id, shift.to) is some(reason) {
      return (id, reason)
    }
  }

  (moved, ids) = (with_years(plan, shifts), shifts.keys())
  var within = Set<(Int, Int)>()
  for at, id in ids {
    invariant are_within(moved, terms, within)
    invariant every done in ids[..at] { keeps_limit(moved, terms, done) }

    if first_breach(moved, terms, id, ids, edit within) is some(clearing) {
      return (id, :too_large(clearing))
    }
  }

  none
}

// As in limit.stet, but a clearing that several of `ids` share is only found once. `within` has
// each stand and year that's known to be within the limit.
fn first_breach(
  plan: Plan,
  terms: Terms,
  id: Int,
  ids: [Int],
  edit within: Set<(Int, Int)>,
) -> Clearing? {
  proved require are_within(plan, terms, within)
  claim are_within(plan, terms, within)
  claim (result is none) == keeps_limit(plan, terms, id)

  start = try plan.stands.get(id)?.planned
  for year in start..start + terms.regrowth_years {
    invariant are_within(plan, terms, within)
    invariant every earlier in start..year { is_within_limit(plan, terms, id, earlier) }

    if within.has((id, year)) { continue }
    clearing = clearings.around(plan, id, year, terms.regrowth_years)
    proof limit.whole_clearing_decides(plan, terms, year, clearing)
    if clearing.area > terms.largest_clearing { return clearing }
    for other in ids {
      invariant are_within(plan, terms, within)

      if clearing.stand_ids.has(other) { within.add((other, year)) }
    }
  }

  none
}

spec fn are_within(plan: Plan, terms: Terms, within: Set<(Int, Int)>) -> Bool {
  every (id, year) in within { is_within_limit(plan, terms, id, year) }
}
