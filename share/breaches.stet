// Which planned cuts are over a limit, or come before their stand has grown back. No choice of year
// can cause either, but stricter terms or a correction to the survey could.
import ./clearings
import ./limit { is_at_most, is_in_clearing_of, is_within_limit, keeps_limit }
import ./plan { Plan, Terms }

// In both of these, a planned year that's also the last felling is a cut that has been made.
pub spec fn is_cut_over(plan: Plan, terms: Terms, id: Int) -> Bool {
  plan.stands.get(id) is some(stand)
    and stand.planned != stand.felled
    and not keeps_limit(plan, terms, id)
}

pub spec fn is_cut_too_soon(plan: Plan, terms: Terms, id: Int) -> Bool {
  plan.stands.get(id) is some(stand)
    and stand.felled is some(felled)
    and stand.planned is some(year)
    and year != felled
    and year - felled < terms.regrowth_years
}

// In that year, the stand's clearing is within the limit, or else no larger than it was before.
pub spec fn is_no_worse(before: Plan, after: Plan, terms: Terms, id: Int, year: Int) -> Bool {
  opaque
  every ares: Int {
    if ares >= terms.largest_clearing.units and is_at_most(before, terms, id, year, ares) {
      is_at_most(after, terms, id, year, ares)
    }
  }
}

pub spec fn is_cut_worse(before: Plan, after: Plan, terms: Terms, id: Int) -> Bool {
  after.stands.get(id)?.cut_to_come() is some(start)
    and any year in start..start + terms.regrowth_years {
      not is_no_worse(before, after, terms, id, year)
    }
}

// The stands whose cuts would have to move before these terms could come into force.
pub fn in_the_way(plan: Plan, terms: Terms) -> List<Int> {
  claim every id: Int {
    result.has(id) == (is_cut_over(plan, terms, id) or is_cut_too_soon(plan, terms, id))
  }

  over = cuts_over(plan, terms)
  over + cuts_too_soon(plan, terms).filter(id => not over.has(id))
}

// The stands whose cuts are still to be made, and come before they've grown back from the last one.
pub fn cuts_too_soon(plan: Plan, terms: Terms) -> List<Int> {
  claim every id: Int { result.has(id) == is_cut_too_soon(plan, terms, id) }

  var early = List<Int>()
  for id, stand in plan.stands {
    (some(felled), some(year)) = (stand.felled, stand.cut_to_come()) else continue
    if year < felled + terms.regrowth_years { early.push(id) }
  }

  early
}

// The stands whose cuts are still to be made, and would be part of a clearing over the limit.
pub fn cuts_over(plan: Plan, terms: Terms) -> List<Int> {
  claim every id: Int { result.has(id) == is_cut_over(plan, terms, id) }

  prove every id: Int, year: Int {
    is_no_worse(Plan {}, plan, terms, id, year) == is_within_limit(plan, terms, id, year)
  } by {
    worse_than_nothing(plan, terms, id, year)
  }

  cuts_worse(Plan {}, plan, terms)
}

// The planned cuts that a change to the survey breaks, by their stands' ids.
pub data BrokenCuts { over: List<Int> = [], further_over: List<Int> = [], too_soon: List<Int> = [] }

pub fn BrokenCuts.is_empty(self) -> Bool {
  @over.is_empty() and @further_over.is_empty() and @too_soon.is_empty()
}

// Whether confirming these confirms all of `others`, each for the same fault.
pub fn BrokenCuts.covers(self, others: BrokenCuts) -> Bool {
  claim result == every id: Int {
    (if others.over.has(id) { @over.has(id) })
      and (if others.further_over.has(id) { @further_over.has(id) })
      and (if others.too_soon.has(id) { @too_soon.has(id) })
  }

  others.over.all(id => @over.has(id))
    and others.further_over.all(id => @further_over.has(id))
    and others.too_soon.all(id => @too_soon.has(id))
}

pub fn broken_by(before: Plan, after: Plan, terms: Terms?) -> BrokenCuts {
  claim every id: Int {
    result.over.has(id)
      == (terms is some(it) and is_cut_over(after, it, id) and not is_cut_over(before, it, id))
  }

  claim every id: Int {
    result.further_over.has(id)
      == (terms is some(it)
        and is_cut_over(after, it, id)
        and is_cut_over(before, it, id)
        and is_cut_worse(before, after, it, id))
  }

  claim every id: Int {
    result.too_soon.has(id)
      == (terms is some(it)
        and is_cut_too_soon(after, it, id)
        and (not is_cut_too_soon(before, it, id) or was_felled_later(before, after, id)))
  }

  agreed = terms else return BrokenCuts {}
  were_too_soon = cuts_too_soon(before, agreed)
  too_soon = cuts_too_soon(after, agreed)
    .filter(id => not were_too_soon.has(id) or was_felled_later(before, after, id))

  // Usually no cut is over the limit, which saves two more searches.
  over = cuts_over(after, agreed)
  if over.is_empty() { return BrokenCuts { too_soon } }
  (were_over, worse) = (cuts_over(before, agreed), cuts_worse(before, after, agreed))
  BrokenCuts {
    over: over.filter(id => not were_over.has(id)),
    further_over: over.filter(id => were_over.has(id) and worse.has(id)),
    too_soon,
  }
}

fn was_felled_later(before: Plan, after: Plan, id: Int) -> Bool {
  (after.stands.get(id)?.felled else 0) > (before.stands.get(id)?.felled else 0)
}

// The cuts to come whose clearings are over the limit, and larger than before, in one of their
// years.
fn cuts_worse(before: Plan, after: Plan, terms: Terms) -> List<Int> {
  claim every id: Int { result.has(id) == is_cut_worse(before, after, terms, id) }

  // Each year's clearings are found once, and not once for each of their stands.
  var worse = List<Int>(), by_year = Map<Int, Set<Int>>()
  for id, _ in after.stands {
    invariant every year, ids in by_year { are_all_worse(before, after, terms, year, ids) }
    invariant every other: Int {
      worse.has(other) == (not _rest.has(other) and is_cut_worse(before, after, terms, other))
    }

    if is_worse(before, after, terms, id, edit by_year) { worse.push(id) }
  }

  worse
}

fn is_worse(
  before: Plan,
  after: Plan,
  terms: Terms,
  id: Int,
  edit by_year: Map<Int, Set<Int>>,
) -> Bool {
  proved require every year, ids in by_year { are_all_worse(before, after, terms, year, ids) }
  claim every year, ids in by_year { are_all_worse(before, after, terms, year, ids) }
  claim result == is_cut_worse(before, after, terms, id)

  start = after.stands.get(id)?.cut_to_come() else return false
  for year in start..start + terms.regrowth_years {
    invariant every known, ids in by_year { are_all_worse(before, after, terms, known, ids) }
    invariant every earlier in start..year { is_no_worse(before, after, terms, id, earlier) }

    if not by_year.has(year) { by_year[year] = stands_worse(before, after, terms, year) }
    if by_year[year].has(id) { return true }
  }

  false
}

fn stands_worse(before: Plan, after: Plan, terms: Terms, year: Int) -> Set<Int> {
  claim are_all_worse(before, after, terms, year, result)

  (was, now) = (clearing_ares(before, terms, year), clearing_ares(after, terms, year))
  prove every id: Int {
    is_no_worse(before, after, terms, id, year)
      == ((now.get(id) else 0) <= max(terms.largest_clearing.units, was.get(id) else 0))
  } by {
    areas_decide(before, after, terms, id, year, was.get(id) else 0, now.get(id) else 0)
  }

  Set.of(now.keys().filter(id => now[id] > max(terms.largest_clearing.units, was.get(id) else 0)))
}

spec fn are_all_worse(before: Plan, after: Plan, terms: Terms, year: Int, ids: Set<Int>) -> Bool {
  every id: Int {
    ids.has(id) == not is_no_worse(before, after, terms, id, year)
  }
}

// The area of each open stand's clearing in that year, by the stand's id.
fn clearing_ares(plan: Plan, terms: Terms, year: Int) -> Map<Int, Int> {
  claim every id: Int {
    is_in_clearing_of(plan, terms, id, year, result.get(id) else 0)
  }

  found = clearings.in_year(plan, year, terms.regrowth_years)
  var ares = Map<Int, Int>()
  for at, clearing in found {
    invariant every id, area in ares { is_in_clearing_of(plan, terms, id, year, area) }
    invariant every done in found[..at] {
      every id in done.stand_ids { ares.has(id) }
    }

    proof limit.whole_clearing_decides(plan, terms, year, clearing)
    set_all(edit ares, clearing.stand_ids, clearing.area.units)
  }

  prove every id: Int {
    ares.has(id) or not plan.is_open(id, year, terms.regrowth_years)
  }

  prove every id: Int { ares.has(id) or is_in_clearing_of(plan, terms, id, year, 0) } by {
    if not ares.has(id) { limit.is_in_no_clearing(plan, terms, id, year) }
  }

  ares
}

fn set_all(edit values: Map<Int, Int>, ids: [Int], value: Int) {
  claim every id: Int {
    values.get(id) == (if ids.has(id) { some(value) } else { (old values).get(id) })
  }

  for id in ids { values[id] = value }
}

// ## Proofs

proof fn areas_decide(
  before: Plan,
  after: Plan,
  terms: Terms,
  id: Int,
  year: Int,
  was: Int,
  now: Int,
) {
  require is_in_clearing_of(before, terms, id, year, was)
  require is_in_clearing_of(after, terms, id, year, now)
  claim is_no_worse(before, after, terms, id, year)
    == (now <= max(terms.largest_clearing.units, was))

  prove is_at_most(before, terms, id, year, max(terms.largest_clearing.units, was))
}

proof fn worse_than_nothing(plan: Plan, terms: Terms, id: Int, year: Int) {
  claim is_no_worse(Plan {}, plan, terms, id, year) == is_within_limit(plan, terms, id, year)

  prove is_at_most(Plan {}, terms, id, year, terms.largest_clearing.units)
}
