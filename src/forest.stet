// A forest is a group of adjoining parcels that are planned together.
import calls
import /share/joint { JointMove }
import /share/limit
import /share/plan { Plan, Stand, Terms, Year }
import /share/shown_forest { Proposal }
import ./rules

pub const max_owners = 100

// A form shows the message that follows each `where`.
pub type ForestName = Text
  where not it.is_blank() and it.char_count() <= 60, "Enter a name of up to 60 characters."

pub data Forest {
  name: ForestName,
  surveyor_id: Text,
  owner_ids: List<Text> = [],
  plan: Plan = Plan {},
  terms: Terms? = none,
  proposal: Proposal? = none,
  last_stand_id: Int = 0,  // An id is never used twice, so an old screen can't mean a new stand.
  moves: Map<Int, JointMove> = Map(),  // those that are open, by id
  last_move_id: Int = 0,
}

pub fn Forest.as_of(self, this_year: Year) -> Forest {
  claim identical(result, Forest { ..self, plan: @plan.as_of(this_year), moves: result.moves })
  claim result.has_lasting_moves(self, this_year)

  moves = @moves.filter((_, move) => not move.has_expired(this_year))
  Forest { ..self, plan: @plan.as_of(this_year), moves }.without_lapsed_moves()
}

// A move lapses when one of its stands is no longer as it was, or has just been split.
pub fn Forest.without_lapsed_moves(self, split_id: Int? = none) -> Forest {
  claim identical(result, Forest { ..self, moves: result.moves })
  claim result.has_moves_that_stand(self, split_id)

  moves = @moves.filter((_, move) => {
    joint.are_current(@plan, move.shifts) and not (split_id is some(id) and move.shifts.has(id))
  })

  Forest { ..self, moves }
}

// These are the moves of `earlier` whose stands are as they found them.
pub spec fn Forest.has_moves_that_stand(self, earlier: Forest, split_id: Int?) -> Bool {
  opaque
  every id: Int {
    if earlier.moves.get(id) is some(move) and rules.outlasts(move, @plan, split_id) {
      identical(@moves.get(id), some(move))
    } else {
      not @moves.has(id)
    }
  }
}

// Of those, a move outlasts a New Year just if no new year of its has passed, and no old one has
// begun.
pub spec fn Forest.has_lasting_moves(self, earlier: Forest, this_year: Year) -> Bool {
  opaque
  every id: Int {
    if earlier.moves.get(id) is some(move)
        and rules.still_stands(move, @plan)
        and (move.proposed_in == this_year or every _, shift in move.shifts {
          shift.to >= this_year and (if shift.from is some(from) { from > this_year })
        }) {
      identical(@moves.get(id), some(move))
    } else {
      not @moves.has(id)
    }
  }
}

pub fn no_such_stand() -> calls.CallError { calls.not_found("That stand has been removed.") }

pub fn Forest.stand(self, id: Int) -> Stand { @plan.stands.get(id) else fail no_such_stand() }

pub fn Forest.set_year(edit self, id: Int, year: Year?) {
  claim identical(self, Forest { ..old self, plan: limit.with_year(old @plan, id, year) })
  claim rules.has_same_records(old self, self)
  claim every other, stand in @plan.stands {
    stand.planned == (if other == id { year } else { (old @plan).stands.get(other)?.planned })
  }

  @plan = limit.with_year(@plan, id, year)
}

pub fn Forest.set_felled(edit self, id: Int, year: Year) {
  claim identical(self, Forest { ..old self, plan: @plan })
  claim identical(@plan.borders, (old @plan).borders)
  claim rules.has_same_records(old self, self)
  claim every other: Int {
    was = (old @plan).stands.get(other)
    @plan.stands.get(other)
      == (if other == id { was.map(it => Stand { ..it, felled: year }) } else { was })
  }

  if @plan.stands.get(id) is some(stand) { @plan.stands[id] = Stand { ..stand, felled: year } }
}
