// Whether a felling year keeps within the limit, and the nearest one that does. The page previews a
// choice with these functions, and the server decides with them.
import ./clearings { Clearing, are_joined }
import ./plan { Plan, Stand, Terms, Year, leaves_open, years_ahead }

// In that year, the stand isn't part of any joined group that's larger than `ares`.
pub spec fn is_at_most(plan: Plan, terms: Terms, id: Int, year: Int, ares: Int) -> Bool {
  opaque
  every group: List<Int> {
    if group.has(id) and are_joined(plan, group, year, terms.regrowth_years) {
      group.sum(member => plan.ares(member)) <= ares
    }
  }
}

pub spec fn is_within_limit(plan: Plan, terms: Terms, id: Int, year: Int) -> Bool {
  is_at_most(plan, terms, id, year, terms.largest_clearing.units)
}

// That holds in every year that the stand's planned cut leaves it open.
pub spec fn keeps_limit(plan: Plan, terms: Terms, id: Int) -> Bool {
  opaque
  if plan.stands.get(id)?.planned is some(start) {
    every year in start..start + terms.regrowth_years { is_within_limit(plan, terms, id, year) }
  }
}

// The first clearing over the limit that the stand's planned cut is part of.
pub fn first_breach(plan: Plan, terms: Terms, id: Int) -> Clearing? {
  claim (result is none) == keeps_limit(plan, terms, id)
  claim if result is some(breach) {
    breach.stand_ids.has(id)
      and breach.area > terms.largest_clearing
      and clearings.is_clearing(plan, breach, breach.year, terms.regrowth_years)
  }

  // It's in one of the years that this cut leaves the stand open, and none before it is over.
  claim if result is some(breach) {
    plan.stands.get(id)?.planned is some(cut)
      and cut <= breach.year < cut + terms.regrowth_years
      and every earlier in cut..breach.year { is_within_limit(plan, terms, id, earlier) }
  }

  start = try plan.stands.get(id)?.planned
  for year in start..start + terms.regrowth_years {
    invariant every earlier in start..year { is_within_limit(plan, terms, id, earlier) }

    clearing = clearings.around(plan, id, year, terms.regrowth_years)
    proof whole_clearing_decides(plan, terms, year, clearing)
    if clearing.area > terms.largest_clearing { return clearing }
  }

  none
}

// The plan as it would be if the stand had this year, or none.
pub fn with_year(plan: Plan, id: Int, year: Year?) -> Plan {
  claim identical(result.borders, plan.borders)
  claim every other: Int {
    other == id or result.stands.get(other) == plan.stands.get(other)
  }

  claim result.stands.get(id) == plan.stands.get(id).map(stand => Stand { ..stand, planned: year })

  var changed = copy plan
  if plan.stands.get(id) is some(stand) { changed.stands[id] = Stand { ..stand, planned: year } }
  changed
}

pub type Objection = has_passed | too_far_ahead | still_open(until: Int) | too_large(Clearing)

// Why the stand can't be felled in `year`, or none if it can.
pub fn objection(plan: Plan, terms: Terms, this_year: Year, id: Int, year: Year) -> Objection? {
  claim (result is none) == fits(plan, terms, this_year, id, year)

  // The reason that's given is true.
  claim match result {
    none => true
    some(:has_passed) => year < this_year
    some(:too_far_ahead) => year - this_year >= 50
    some(:still_open(until)) => plan.stands.get(id)?.felled is some(felled)
      and until == felled + terms.regrowth_years - 1
      and year <= until
    some(:too_large(clearing)) => first_breach(with_year(plan, id, year), terms, id) == clearing
  }

  if objection_to_timing(plan, terms, this_year, id, year) is some(reason) { return reason }
  :too_large(try first_breach(with_year(plan, id, year), terms, id))
}

// The reasons that don't depend on any other stand.
pub fn objection_to_timing(
  plan: Plan,
  terms: Terms,
  this_year: Year,
  id: Int,
  year: Year,
) -> Objection? {
  if year < this_year { return :has_passed }
  if year >= this_year + years_ahead { return :too_far_ahead }
  felled = try plan.stands.get(id)?.felled
  if year >= felled + terms.regrowth_years { return none }
  :still_open(felled + terms.regrowth_years - 1)
}

pub spec fn fits(plan: Plan, terms: Terms, this_year: Year, id: Int, year: Year) -> Bool {
  is_timely(plan, terms, this_year, id, year) and keeps_limit(with_year(plan, id, year), terms, id)
}

pub spec fn is_timely(plan: Plan, terms: Terms, this_year: Year, id: Int, year: Year) -> Bool {
  0 <= year - this_year < years_ahead
    and (if plan.stands.get(id)?.felled is some(felled) { year - felled >= terms.regrowth_years })
}

pub fn years_that_fit(plan: Plan, terms: Terms, this_year: Year, id: Int) -> List<Year> {
  claim every year: Year { result.has(year) == fits(plan, terms, this_year, id, year) }

  // An open stand's clearing doesn't depend on when it was felled. So each year's is found once,
  // and not once for each cut that would leave it open then.
  var found = List<Year>(), is_within = Map<Int, Bool>()
  for year in this_year..min(this_year + years_ahead, 10_000) {
    invariant hold_for_any_cut(plan, terms, id, is_within)
    invariant every other: Year {
      found.has(other) == (other < year and fits(plan, terms, this_year, id, other))
    }

    if plan.stands.get(id)?.felled is some(felled) and year < felled + terms.regrowth_years {
      continue
    }

    if would_keep_limit(plan, terms, id, year, edit is_within) { found.push(year) }
  }

  found
}

fn would_keep_limit(
  plan: Plan,
  terms: Terms,
  id: Int,
  cut: Year,
  edit is_within: Map<Int, Bool>,
) -> Bool {
  proved require hold_for_any_cut(plan, terms, id, is_within)
  claim hold_for_any_cut(plan, terms, id, is_within)
  claim result == keeps_limit(with_year(plan, id, cut), terms, id)

  if not plan.stands.has(id) { return true }
  with_cut = with_year(plan, id, cut)
  for year in cut..cut + terms.regrowth_years {
    invariant hold_for_any_cut(plan, terms, id, is_within)
    invariant every earlier in cut..year { is_within_limit(with_cut, terms, id, earlier) }

    prove only_opens(plan, with_cut, terms, id, year)
    if not is_within.has(year) {
      clearing = clearings.around(with_cut, id, year, terms.regrowth_years)
      proof whole_clearing_decides(with_cut, terms, year, clearing)
      proof any_cut_will_do(plan, with_cut, terms, id, year)
      is_within[year] = clearing.area <= terms.largest_clearing
    }

    if not is_within[year] { return false }
  }

  true
}

spec fn hold_for_any_cut(plan: Plan, terms: Terms, id: Int, is_within: Map<Int, Bool>) -> Bool {
  every year, answer in is_within { holds_for_any_cut(plan, terms, id, year, answer) }
}

// Whichever cut leaves the stand open in that year, this is whether it's within the limit then.
spec fn holds_for_any_cut(plan: Plan, terms: Terms, id: Int, year: Int, answer: Bool) -> Bool {
  opaque
  every with_cut: Plan {
    if only_opens(plan, with_cut, terms, id, year) {
      is_within_limit(with_cut, terms, id, year) == answer
    }
  }
}

// In that year, the two plans differ only in that this stand is open in `with_cut`.
spec fn only_opens(plan: Plan, with_cut: Plan, terms: Terms, id: Int, year: Int) -> Bool {
  opaque
  identical(with_cut.borders, plan.borders) and every other: Int {
    with_cut.ares(other) == plan.ares(other)
      and with_cut.is_open(other, year, terms.regrowth_years)
        == (other == id or plan.is_open(other, year, terms.regrowth_years))
  }
}

// The year that fits and is nearest to `wanted`. Of two that are equally near, it's the later.
pub fn nearest_year(plan: Plan, terms: Terms, this_year: Year, id: Int, wanted: Year) -> Year? {
  claim if result is some(offered) { fits(plan, terms, this_year, id, offered) }
  claim every other: Year {
    if fits(plan, terms, this_year, id, other) {
      result is some(offered) and is_no_farther(offered, other, wanted)
    }
  }

  years_that_fit(plan, terms, this_year, id).min_by(year => ((year - wanted).abs(), -year))
}

spec fn is_no_farther(offered: Int, other: Int, wanted: Int) -> Bool {
  (near, far) = ((offered - wanted).abs(), (other - wanted).abs())
  near < far or (near == far and offered >= other)
}

// ## Proofs

// In that year, the largest joined group that has the stand is of `area` ares, or 0 if it's in
// none.
pub spec fn is_in_clearing_of(plan: Plan, terms: Terms, id: Int, year: Int, area: Int) -> Bool {
  every ares: Int {
    if ares >= 0 { is_at_most(plan, terms, id, year, ares) == (area <= ares) }
  }
}

pub proof fn is_in_no_clearing(plan: Plan, terms: Terms, id: Int, year: Int) {
  require not plan.is_open(id, year, terms.regrowth_years)
  claim is_in_clearing_of(plan, terms, id, year, 0)
}

// A clearing's area settles whether each of its stands is within any limit.
pub proof fn whole_clearing_decides(plan: Plan, terms: Terms, year: Int, clearing: Clearing) {
  require clearings.is_clearing(plan, clearing, year, terms.regrowth_years)
  claim every id in clearing.stand_ids {
    is_in_clearing_of(plan, terms, id, year, clearing.area.units)
  }

  prove every id: Int, group: List<Int> {
    if clearing.stand_ids.has(id)
        and group.has(id)
        and are_joined(plan, group, year, terms.regrowth_years) {
      group.sum(member => plan.ares(member)) <= clearing.area.units
    }
  } by {
    clearings.is_largest(plan, clearing.stand_ids, group, year, terms.regrowth_years)
  }
}

proof fn any_cut_will_do(plan: Plan, with_cut: Plan, terms: Terms, id: Int, year: Int) {
  require only_opens(plan, with_cut, terms, id, year)
  claim holds_for_any_cut(plan, terms, id, year, is_within_limit(with_cut, terms, id, year))

  prove every other: Plan {
    if only_opens(plan, other, terms, id, year) {
      is_within_limit(other, terms, id, year) == is_within_limit(with_cut, terms, id, year)
    }
  } by {
    same_ground(other, with_cut, terms, id, year)
    same_ground(with_cut, other, terms, id, year)
  }
}

proof fn same_ground(one: Plan, other: Plan, terms: Terms, id: Int, year: Int) {
  require identical(one.borders, other.borders)
  require every it: Int {
    one.is_open(it, year, terms.regrowth_years) == other.is_open(it, year, terms.regrowth_years)
      and one.ares(it) == other.ares(it)
  }

  claim if is_within_limit(one, terms, id, year) { is_within_limit(other, terms, id, year) }

  if not is_within_limit(one, terms, id, year) { return }
  prove every group: List<Int> {
    if group.has(id) and are_joined(other, group, year, terms.regrowth_years) {
      group.sum(member => other.ares(member)) <= terms.largest_clearing.units
    }
  } by {
    prove are_joined(one, group, year, terms.regrowth_years)
    sum_same(group, member => one.ares(member), member => other.ares(member))
  }
}

// The harm that must never happen: an accepted choice, or a withdrawal, leaves a joined group over
// the limit that wasn't there before. This covers every group in every year, whoever owns it.
pub proof fn no_choice_makes_a_large_clearing(
  plan: Plan,
  terms: Terms,
  this_year: Year,
  id: Int,
  choice: Year?,
  year: Int,
  group: List<Int>,
) {
  require if choice is some(chosen) { objection(plan, terms, this_year, id, chosen) is none }
  require are_joined(with_year(plan, id, choice), group, year, terms.regrowth_years)
  claim group.sum(member => plan.ares(member)) <= terms.largest_clearing.units
    or are_joined(plan, group, year, terms.regrowth_years)

  after = with_year(plan, id, choice)
  sum_same(group, member => plan.ares(member), member => after.ares(member))
  if group.has(id) and plan.stands.has(id) and leaves_open(choice, year, terms.regrowth_years) {
    prove is_within_limit(after, terms, id, year)
  } else {
    prove every member in group { plan.is_open(member, year, terms.regrowth_years) }
  }
}
