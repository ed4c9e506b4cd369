// What the surveyor records about a stand. The page previews an edit with the same code that the
// server saves it with.
import ./plan { Area, Plan, Spot, Stand, StandNumber, Trees, Year, border }

// It has no planned year, since that's the owner's to choose.
pub data Survey {
  number: StandNumber,
  owner_id: Text,
  area: Area,
  trees: Trees = :pine,
  spot: Spot,
  felled: Year? = none,
  neighbors: List<Int> = [],
}

pub fn of(plan: Plan, id: Int) -> Survey? {
  claim (result is not none) == plan.stands.has(id)
  claim if result is some(survey) { is_recorded(plan, id, survey) }
  claim if result is some(survey) {
    every other: Int {
      survey.neighbors.has(other) == (plan.stands.has(other) and plan.touch(id, other))
    }
  }

  Stand { number, owner_id, area, trees, spot, felled, .. } = try plan.stands.get(id)
  Survey { number, owner_id, area, trees, spot, felled, neighbors: plan.neighbors(id).sorted() }
}

// The plan has this stand just as the survey describes it.
pub spec fn is_recorded(plan: Plan, id: Int, survey: Survey) -> Bool {
  plan.stands.get(id) is some(stand)
    and stand.number == survey.number
    and stand.owner_id == survey.owner_id
    and stand.area == survey.area
    and stand.trees == survey.trees
    and stand.spot == survey.spot
    and stand.felled == survey.felled
}

// The plan with this stand added or corrected.
pub fn applied(plan: Plan, id: Int, survey: Survey) -> Plan {
  claim is_recorded(result, id, survey) and leaves_the_others(plan, result, id)
  claim every other: Int { result.touch(id, other) == survey.neighbors.has(other) }
  claim every (a, b) in result.borders { a <= b or (a != id and b != id) }

  // It keeps its year if it keeps its owner, and otherwise has none.
  spec was = plan.stands.get(id)
  claim result.stands.get(id)?.planned
    == (if was?.owner_id == survey.owner_id { was?.planned } else { none })

  Survey { number, owner_id, area, trees, spot, felled, neighbors } = survey
  planned = kept_year(plan, id, owner_id)
  var stands = copy plan.stands, borders = borders_without(plan, id)
  stands[id] = Stand { number, owner_id, area, trees, spot, felled, planned }
  for other in neighbors { borders.add(border(id, other)) }
  Plan { stands, borders }
}

// A stand that changes hands loses its planned year.
fn kept_year(plan: Plan, id: Int, owner_id: Str) -> Year? {
  was = try plan.stands.get(id)
  if was.owner_id == owner_id { was.planned } else { none }
}

pub fn removed(plan: Plan, id: Int) -> Plan {
  claim not result.stands.has(id) and leaves_the_others(plan, result, id)
  claim every (a, b) in result.borders { a != id and b != id }

  var stands = copy plan.stands
  stands.swap_remove(id)
  Plan { stands, borders: borders_without(plan, id) }
}

// Every stand but `id` is as it was, and so is every border between two of those.
pub spec fn leaves_the_others(before: Plan, after: Plan, id: Int) -> Bool {
  (every other: Int {
    other == id or after.stands.get(other) == before.stands.get(other)
  })
    and every a: Int, b: Int {
      a == id or b == id or after.borders.has((a, b)) == before.borders.has((a, b))
    }
}

fn borders_without(plan: Plan, id: Int) -> Set<(Int, Int)> {
  claim every a: Int, b: Int {
    result.has((a, b)) == (plan.borders.has((a, b)) and a != id and b != id)
  }

  var kept = Set<(Int, Int)>()
  for (a, b) in plan.borders {
    invariant every x: Int, y: Int {
      kept.has((x, y))
        == (plan.borders.has((x, y)) and not _rest.has((x, y)) and x != id and y != id)
    }

    if a != id and b != id { kept.add((a, b)) }
  }

  kept
}
