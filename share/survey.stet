// What the surveyor records about a stand. The page previews an edit with the same code that the
// server saves it with.
import ./plan { Area, Plan, Spot, Stand, StandNumber, Trees, Year, border }

// It has no planned year, since that's the owner's to choose.
pub data Survey {
  number: StandNumber,
  owner_id: Text,
  area: Area,
  trees: Trees = :pine,
  spot: Spot,
  felled: Year? = none,
  neighbors: List<Int> = [],
}

pub fn of(plan: Plan, id: Int) -> Survey? {
  claim (result is not none) == plan.stands.has(id)

  Stand { number, owner_id, area, trees, spot, felled, .. } = try plan.stands.get(id)
  Survey { number, owner_id, area, trees, spot, felled, neighbors: plan.neighbors(id).sorted() }
}

// The plan with this stand added or corrected.
pub fn applied(plan: Plan, id: Int, survey: Survey) -> Plan {
  claim every other: Int {
    other == id or result.stands.get(other) == plan.stands.get(other)
  }

  claim result.stands.get(id) is some(stand)
    and stand.owner_id == survey.owner_id
    and (stand.planned == kept_year(plan, id, survey.owner_id))

  Survey { number, owner_id, area, trees, spot, felled, neighbors } = survey
  planned = kept_year(plan, id, owner_id)
  var stands = copy plan.stands, borders = borders_without(plan, id)
  stands[id] = Stand { number, owner_id, area, trees, spot, felled, planned }
  for other in neighbors { borders.add(border(id, other)) }
  Plan { stands, borders }
}

// A stand that changes hands loses its planned year.
fn kept_year(plan: Plan, id: Int, owner_id: Str) -> Year? {
  was = try plan.stands.get(id)
  if was.owner_id == owner_id { was.planned } else { none }
}

pub fn removed(plan: Plan, id: Int) -> Plan {
  var stands = copy plan.stands
  stands.swap_remove(id)
  Plan { stands, borders: borders_without(plan, id) }
}

fn borders_without(plan: Plan, id: Int) -> Set<(Int, Int)> {
  var kept = Set<(Int, Int)>()
  for (a, b) in plan.borders {
    if a != id and b != id { kept.add((a, b)) }
  }

  kept
}
