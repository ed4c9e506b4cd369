// The surveyor splits a stand in two. The page previews a split with the same code that the server
// saves it with.
import ./limit
import ./plan { Area, Plan, Spot, Stand, StandNumber }
import ./survey { Survey }

// The part that's split off. With no `owner_id`, it has the stand's owner. The rest of the stand
// keeps its id, number, place and owner.
pub data NewPart { number: StandNumber, area: Area, spot: Spot, owner_id: Text? = none }

// Which of the two a neighbor touches.
pub type Side = both | rest | part

// By the neighbors' ids.
pub type Sides = Map<Int, Side>

// What the surveyor goes by in splitting a stand.
pub data Whole { stand: Stand, neighbors: List<Int> }

pub fn Whole.of(plan: Plan, id: Int) -> Whole? {
  claim result?.stand == plan.stands.get(id)
  claim if result is some(whole) {
    every other: Int {
      whole.neighbors.has(other) == (plan.stands.has(other) and plan.touch(id, other))
    }
  }

  Whole { stand: try plan.stands.get(id), neighbors: plan.neighbors(id).sorted() }
}

// The plan with `part` split off the stand `id`, as the stand `part_id`. It's none if there's no
// such stand, or if that would leave nothing of it.
pub fn applied(plan: Plan, id: Int, part_id: Int, part: NewPart, sides: Sides) -> Plan? {
  claim (result is none) == not (plan.stands.get(id) is some(it) and part.area < it.area)
  claim if result is some(now) and part_id != id and not sides.has(id) and not sides.has(part_id) {
    is_recorded(plan, now, id, part_id, part, sides)
  }

  (stand, whole) = (try plan.stands.get(id), try survey.of(plan, id))
  rest = Survey {
    ..whole,
    area: try Area.of(whole.area - part.area),
    neighbors: touching(sides, :rest),
  }

  new = Survey {
    ..whole,
    number: part.number,
    owner_id: part.owner_id else whole.owner_id,
    area: part.area,
    spot: part.spot,
    neighbors: [id] + touching(sides, :part),
  }

  prove every other: Int {
    new.neighbors.has(other) == (other == id or sides.get(other) is some(:part | :both))
  }

  // A part that changes hands loses the planned year, as a whole stand does.
  planned = if new.owner_id == whole.owner_id { stand.planned } else { none }
  shrunk = survey.applied(plan, id, rest)
  divided = survey.applied(shrunk, part_id, new)
  prove every other: Int {
    id == part_id or other == part_id or divided.touch(id, other) == shrunk.touch(id, other)
  }

  limit.with_year(divided, part_id, planned)
}

fn touching(sides: Sides, side: Side) -> List<Int> {
  claim every id: Int {
    result.has(id) == (sides.get(id) == side or sides.get(id) == Side.both)
  }

  sides.keys().filter(id => sides[id] == side or sides[id] == :both)
}

// `now` has the two parts just as the surveyor has described them, and the rest of `was`.
pub spec fn is_recorded(
  was: Plan,
  now: Plan,
  id: Int,
  part_id: Int,
  part: NewPart,
  sides: Sides,
) -> Bool {
  was.stands.get(id) is some(whole)
    and now.stands.get(id) is some(rest)
    and rest == Stand { ..whole, area: rest.area }
    and rest.area.units == whole.area.units - part.area.units
    and now.stands.get(part_id) == Stand {
      ..whole,
      number: part.number,
      owner_id: part.owner_id else whole.owner_id,
      area: part.area,
      spot: part.spot,
      planned: if (part.owner_id else whole.owner_id) == whole.owner_id {
        whole.planned
      } else {
        none
      },
    }
    and (every other: Int {
      now.touch(id, other) == (other == part_id or sides.get(other) is some(:rest | :both))
        and now.touch(part_id, other) == (other == id or sides.get(other) is some(:part | :both))
        and (other == id or other == part_id or now.stands.get(other) == was.stands.get(other))
    })
    and every a: Int, b: Int {
      if a == id or b == id or a == part_id or b == part_id {
        a <= b or not now.borders.has((a, b))
      } else {
        now.borders.has((a, b)) == was.borders.has((a, b))
      }
    }
}
