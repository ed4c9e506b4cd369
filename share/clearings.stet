// Which open stands join into one clearing.
import ./plan { Hectares, Plan, RegrowthYears, Year }

// Stands that are open and joined in one year, by id.
pub data Clearing { year: Int, stand_ids: List<Int>, area: Hectares }

// This is what "joined" means in every claim. The stands are all different and all open, and each
// but the first touches one that comes before it. Owners play no part.
pub spec fn are_joined(plan: Plan, ids: [Int], year: Int, regrowth: RegrowthYears) -> Bool {
  ids.size > 0
    and every i in 0..ids.size { plan.is_open(ids[i], year, regrowth) }
    and every i in 0..ids.size {
      every j in 0..i { ids[j] != ids[i] }
    }
    and every i in 1..ids.size {
      any j in 0..i { plan.touch(ids[j], ids[i]) }
    }
}

// No other open stand touches any of these.
pub spec fn is_whole(plan: Plan, ids: [Int], year: Int, regrowth: RegrowthYears) -> Bool {
  every id in ids {
    every other: Int {
      if plan.touch(id, other) and plan.is_open(other, year, regrowth) { ids.has(other) }
    }
  }
}

pub spec fn is_clearing(plan: Plan, it: Clearing, year: Int, regrowth: RegrowthYears) -> Bool {
  opaque
  are_joined(plan, it.stand_ids, year, regrowth)
    and is_whole(plan, it.stand_ids, year, regrowth)
    and it.area.units == it.stand_ids.sum(id => plan.ares(id))
}

// No stand is in two of these, so none of them is there twice.
spec fn are_separate(listed: [Clearing]) -> Bool {
  every i in 0..listed.size {
    every j in 0..listed.size { i == j or share_no_stand(listed[i], listed[j]) }
  }
}

spec fn share_no_stand(one: Clearing, other: Clearing) -> Bool {
  every id in one.stand_ids { not other.stand_ids.has(id) }
}

// The clearing that the stand `seed` is part of. It has to be open that year.
pub fn around(plan: Plan, seed: Int, year: Int, regrowth: RegrowthYears) -> Clearing {
  require plan.is_open(seed, year, regrowth)
  claim result.year == year and result.stand_ids.has(seed)
  claim is_clearing(plan, result, year, regrowth)

  var found: List<Int> = [seed], searched = 0
  while searched < found.size {
    from = found[searched]
    for id, stand in plan.stands {
      if stand.is_open(year, regrowth) and plan.touch(from, id) and not found.has(id) {
        found.push(id)
      }
    }

    searched += 1
  }

  Clearing { year, area: plan.area_of(found), stand_ids: found }
}

// Every clearing in that year, once each, largest first.
pub fn in_year(plan: Plan, year: Int, regrowth: RegrowthYears) -> List<Clearing> {
  claim every clearing in result {
    clearing.year == year and is_clearing(plan, clearing, year, regrowth)
  }

  claim every id, stand in plan.stands {
    if stand.is_open(year, regrowth) {
      any clearing in result { clearing.stand_ids.has(id) }
    }
  }

  claim are_separate(result)
  claim every i in 1..result.size { result[i - 1].area >= result[i].area }

  var clearings = List<Clearing>(), placed = Set<Int>()
  for id, stand in plan.stands {
    invariant every done, it in plan.stands {
      if not _rest.has(done) and it.is_open(year, regrowth) { placed.has(done) }
    }

    invariant every member in placed {
      any earlier in clearings { earlier.stand_ids.has(member) }
    }

    invariant are_separate(clearings)
    invariant every earlier in clearings { is_clearing(plan, earlier, year, regrowth) }
    invariant every earlier in clearings {
      every member in earlier.stand_ids { placed.has(member) }
    }

    if placed.has(id) or not stand.is_open(year, regrowth) { continue }
    clearing = around(plan, id, year, regrowth)
    prove every earlier in clearings {
      share_no_stand(clearing, earlier) and share_no_stand(earlier, clearing)
    } by {
      same_or_separate(plan, earlier, clearing, id, year, regrowth)
    }

    add_all(edit placed, clearing.stand_ids)
    clearings.push(clearing)
  }

  clearings.sorted_by(clearing => -clearing.area.units)
}

fn add_all(edit placed: Set<Int>, ids: [Int]) {
  claim every id: Int { placed.has(id) == ((old placed).has(id) or ids.has(id)) }

  for id in ids { placed.add(id) }
}

// ## Proofs

// The turn of a year never hides a clearing that's still to be seen, or makes one up. The rules
// judge each change against the plan as of this year, so they all rest on this.
pub proof fn passing_years_change_no_clearing(
  plan: Plan,
  this_year: Year,
  current: Plan,
  group: [Int],
  year: Int,
  regrowth: RegrowthYears,
) {
  require identical(current, plan.as_of(this_year)) and year >= this_year
  require every _, stand in plan.stands { (stand.felled else this_year) <= this_year }

  claim are_joined(current, group, year, regrowth) == are_joined(plan, group, year, regrowth)
  claim group.sum(id => current.ares(id)) == group.sum(id => plan.ares(id))

  prove every id: Int {
    current.is_open(id, year, regrowth) == plan.is_open(id, year, regrowth)
  }

  sum_same(group, id => current.ares(id), id => plan.ares(id))
}

// A joined group that shares a stand with a whole clearing is no larger than that clearing.
pub proof fn is_largest(
  plan: Plan,
  whole: [Int],
  group: [Int],
  year: Int,
  regrowth: RegrowthYears,
) {
  require is_whole(plan, whole, year, regrowth) and are_joined(plan, group, year, regrowth)
  require any id in group { whole.has(id) }
  claim group.sum(id => plan.ares(id)) <= whole.sum(id => plan.ares(id))

  in_or_out_together(plan, whole, group, group.size, year, regrowth)
  part_is_no_larger(plan, group, whole)
}

// If one of a clearing's stands isn't in another clearing, then none of them is.
proof fn same_or_separate(
  plan: Plan,
  one: Clearing,
  other: Clearing,
  id: Int,
  year: Int,
  regrowth: RegrowthYears,
) {
  require is_clearing(plan, one, year, regrowth) and is_clearing(plan, other, year, regrowth)
  require other.stand_ids.has(id) and not one.stand_ids.has(id)
  claim share_no_stand(one, other) and share_no_stand(other, one)

  in_or_out_together(plan, one.stand_ids, other.stand_ids, other.stand_ids.size, year, regrowth)
}

proof fn in_or_out_together(
  plan: Plan,
  whole: [Int],
  group: [Int],
  count: Int,
  year: Int,
  regrowth: RegrowthYears,
) {
  require is_whole(plan, whole, year, regrowth) and are_joined(plan, group, year, regrowth)
  require 1 <= count <= group.size
  claim every i in 0..count { whole.has(group[i]) == whole.has(group[0]) }

  if count > 1 {
    in_or_out_together(plan, whole, group, count - 1, year, regrowth)
  }
}

proof fn part_is_no_larger(plan: Plan, part: [Int], whole: [Int]) {
  require every i in 0..part.size {
    every j in 0..i { part[j] != part[i] }
  }

  require every id in part { whole.has(id) }
  claim part.sum(id => plan.ares(id)) <= whole.sum(id => plan.ares(id))

  last = part.last() else return
  at = whole.find(last) else return
  part_is_no_larger(plan, part[..part.size - 1], whole.without(at))
  sum_without(whole, at, id => plan.ares(id))
}
