// Which planned cuts are over a limit, or come before their stand has grown back. No choice of year
// can cause either, but stricter terms or a correction to the survey could.
import ./clearings
import ./limit { is_within_limit, keeps_limit }
import ./plan { Plan, Terms }

// In both of these, a planned year that's also the last felling is a cut that has been made.
pub spec fn is_cut_over(plan: Plan, terms: Terms, id: Int) -> Bool {
  plan.stands.get(id) is some(stand)
    and stand.planned != stand.felled
    and not keeps_limit(plan, terms, id)
}

pub spec fn is_cut_too_soon(plan: Plan, terms: Terms, id: Int) -> Bool {
  plan.stands.get(id) is some(stand)
    and stand.felled is some(felled)
    and stand.planned is some(year)
    and year != felled
    and year - felled < terms.regrowth_years
}

// The stands whose cuts would have to move before these terms could come into force.
pub fn in_the_way(plan: Plan, terms: Terms) -> List<Int> {
  claim every id: Int {
    result.has(id) == (is_cut_over(plan, terms, id) or is_cut_too_soon(plan, terms, id))
  }

  over = cuts_over(plan, terms)
  over + cuts_too_soon(plan, terms).filter(id => not over.has(id))
}

// The stands whose cuts are still to be made, and come before they've grown back from the last one.
pub fn cuts_too_soon(plan: Plan, terms: Terms) -> List<Int> {
  claim every id: Int { result.has(id) == is_cut_too_soon(plan, terms, id) }

  var early = List<Int>()
  for id, stand in plan.stands {
    (some(felled), some(year)) = (stand.felled, stand.cut_to_come()) else continue
    if year < felled + terms.regrowth_years { early.push(id) }
  }

  early
}

// The stands whose cuts are still to be made, and would be part of a clearing over the limit.
pub fn cuts_over(plan: Plan, terms: Terms) -> List<Int> {
  claim every id: Int { result.has(id) == is_cut_over(plan, terms, id) }

  // Each year's clearings are found once, and not once for each of their stands.
  var over = List<Int>(), by_year = Map<Int, Set<Int>>()
  for id, stand in plan.stands {
    invariant every year, ids in by_year { are_all_over(plan, terms, year, ids) }
    invariant every other: Int {
      over.has(other) == (not _rest.has(other) and is_cut_over(plan, terms, other))
    }

    if stand.planned != stand.felled and is_over(plan, terms, id, edit by_year) { over.push(id) }
  }

  over
}

// The planned cuts that a change to the survey breaks, by their stands' ids.
pub data BrokenCuts { over: List<Int> = [], further_over: List<Int> = [], too_soon: List<Int> = [] }

pub fn BrokenCuts.is_empty(self) -> Bool { @over.is_empty() and @further_over.is_empty() and @too_soon.is_empty() }

// Whether confirming these confirms all of `others`, each for the same fault.
pub fn BrokenCuts.covers(self, others: BrokenCuts) -> Bool {
  others.over.all(id => @over.has(id))
    and others.further_over.all(id => @further_over.has(id))
    and others.too_soon.all(id => @too_soon.has(id))
}

pub fn broken_by(before: Plan, after: Plan, terms: Terms?) -> BrokenCuts {
  claim every id: Int {
    result.over.has(id) == (terms is some(it) and is_newly_over(before, after, it, id))
  }

  claim every id: Int {
    result.too_soon.has(id) == (terms is some(it) and is_newly_too_soon(before, after, it, id))
  }

  agreed = terms else return BrokenCuts {}
  BrokenCuts {
    over: newly_over(before, after, agreed),
    too_soon: newly_too_soon(before, after, agreed),
  }
}

pub spec fn is_newly_over(before: Plan, after: Plan, terms: Terms, id: Int) -> Bool {
  is_cut_over(after, terms, id) and not is_cut_over(before, terms, id)
}

fn newly_over(before: Plan, after: Plan, terms: Terms) -> List<Int> {
  claim every id: Int { result.has(id) == is_newly_over(before, after, terms, id) }

  over = cuts_over(after, terms)
  if over.is_empty() { return [] }  // This is the usual case, and saves a second search.
  already = cuts_over(before, terms)
  over.filter(id => not already.has(id))
}

pub spec fn is_newly_too_soon(before: Plan, after: Plan, terms: Terms, id: Int) -> Bool {
  is_cut_too_soon(after, terms, id) and not is_cut_too_soon(before, terms, id)
}

fn newly_too_soon(before: Plan, after: Plan, terms: Terms) -> List<Int> {
  claim every id: Int {
    result.has(id) == is_newly_too_soon(before, after, terms, id)
  }

  already = cuts_too_soon(before, terms)
  cuts_too_soon(after, terms).filter(id => not already.has(id))
}

fn is_over(plan: Plan, terms: Terms, id: Int, edit by_year: Map<Int, Set<Int>>) -> Bool {
  proved require every year, ids in by_year { are_all_over(plan, terms, year, ids) }
  claim every year, ids in by_year { are_all_over(plan, terms, year, ids) }
  claim result == not keeps_limit(plan, terms, id)

  start = plan.stands.get(id)?.planned else return false
  for year in start..start + terms.regrowth_years {
    invariant every known, ids in by_year { are_all_over(plan, terms, known, ids) }
    invariant every earlier in start..year { is_within_limit(plan, terms, id, earlier) }

    if not by_year.has(year) { by_year[year] = stands_over(plan, terms, year) }
    if by_year[year].has(id) { return true }
  }

  false
}

// The stands in all of that year's clearings that are over the limit.
fn stands_over(plan: Plan, terms: Terms, year: Int) -> Set<Int> {
  claim are_all_over(plan, terms, year, result)

  found = clearings.in_year(plan, year, terms.regrowth_years)
  prove every clearing in found { limit.speaks_for_its_stands(plan, terms, year, clearing) } by {
    limit.whole_clearing_decides(plan, terms, year, clearing)
  }

  Set.of(found.filter(it => it.area > terms.largest_clearing).flat_map(it => it.stand_ids))
}

spec fn are_all_over(plan: Plan, terms: Terms, year: Int, ids: Set<Int>) -> Bool {
  every id: Int {
    if plan.is_open(id, year, terms.regrowth_years) {
      ids.has(id) == not is_within_limit(plan, terms, id, year)
    }
  }
}
