// The surveyor splits a stand in two. The page previews a split with the same code that the server
// saves it with.
import ./limit
import ./plan { Area, Plan, Spot, Stand, StandNumber }
import ./survey { Survey }

// The part that's split off. With no `owner_id`, it has the stand's owner. The rest of the stand
// keeps its id, number, place and owner.
pub data NewPart { number: StandNumber, area: Area, spot: Spot, owner_id: Text? = none }

// Which of the two a neighbor touches.
pub type Side = both | rest | part

// By the neighbors' ids.
pub type Sides = Map<Int, Side>

// What the surveyor goes by in splitting a stand.
pub data Whole { stand: Stand, neighbors: List<Int> }

pub fn Whole.of(plan: Plan, id: Int) -> Whole? {
  Whole { stand: try plan.stands.get(id), neighbors: plan.neighbors(id).sorted() }
}

// The plan with `part` split off the stand `id`, as the stand `part_id`. It's none if there's no
// such stand, or if that would leave nothing of it.
pub fn applied(plan: Plan, id: Int, part_id: Int, part: NewPart, sides: Sides) -> Plan? {
  (stand, whole) = (try plan.stands.get(id), try survey.of(plan, id))
  rest = Survey {
    ..whole,
    area: try Area.of(whole.area - part.area),
    neighbors: sides.keys().filter(other => sides[other] != :part),
  }

  new = Survey {
    ..whole,
    number: part.number,
    owner_id: part.owner_id else whole.owner_id,
    area: part.area,
    spot: part.spot,
    neighbors: [id] + sides.keys().filter(other => sides[other] != :rest),
  }

  // A part that changes hands loses the planned year, as a whole stand does.
  planned = if new.owner_id == whole.owner_id { stand.planned } else { none }
  limit.with_year(survey.applied(survey.applied(plan, id, rest), part_id, new), part_id, planned)
}
