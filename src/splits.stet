// Checks the surveyor's split of a stand, and makes it in the forest.
import calls
import server/backend { Tx }
import /share/plan { Plan, Year, year_in_finland }
import /share/splitting { NewPart, Sides }
import /share/wording
import ./access
import ./forest { Forest }
import ./rules
import ./rules { Declared }
import ./state { change_by }
import ./surveys
import ./this_years_cut { UnmadeCuts }

// Gives the new part the next id. Returns what the surveyor has had to confirm.
pub fn divide(
  edit saved: Forest,
  tx: Tx,
  stand_id: Int,
  part: NewPart,
  sides: Sides,
  unmade_cut: Year?,
) -> UnmadeCuts {
  claim identical(saved, Forest {
    ..old saved,
    plan: saved.plan,
    last_stand_id: saved.last_stand_id,
  })

  claim if succeeds {
    splitting.is_recorded((old saved).plan, saved.plan, stand_id, saved.last_stand_id, part, sides)
  }

  claim if succeeds and access.standing(old saved, tx.user_id, tx.role).is_surveyor {
    declared = Declared { unmade_ids: result.stand_ids, split_id: stand_id }
    change_by(tx, old saved, saved, declared).is_allowed()
  }

  (whole, part_id) = (saved.stand(stand_id), saved.last_stand_id + 1)
  if saved.plan.stands.has(part_id) { panic("no stand has an id beyond the last") }
  surveys.check_number_and_owner(saved, part_id, part.number, part.owner_id else whole.owner_id)
  check_sides(saved.plan, stand_id, sides)
  divided = splitting.applied(saved.plan, stand_id, part_id, part, sides) else fail calls.invalid(
    "Stand {whole.number} is {wording.hectares(whole.area)}, and has to keep at least 0.01 ha.",
    field: "area",
  )

  proof recorded_split_is_fair(saved.plan, divided, stand_id, part_id, part, sides)
  new = divided.stands.get(part_id)
  unmade = this_years_cut.check_stand(part_id, whole, new, year_in_finland(tx.now), unmade_cut)
  (saved.plan, saved.last_stand_id) = (divided, part_id)
  unmade
}

fn check_sides(current: Plan, stand_id: Int, sides: Sides) {
  claim succeeds == has_each_neighbor(current, stand_id, sides)

  neighbors = current.neighbors(stand_id)
  if neighbors.first_where(id => not sides.has(id)) is some(left_out) {
    fail calls.invalid(
      "Stand {current.stands[left_out].number} has to touch one of the parts, or both."
    )
  }

  if sides.has(stand_id) or not sides.all((id, _) => neighbors.has(id)) {
    fail calls.invalid("A split can't add a neighbor.")
  }
}

// ## Proofs

spec fn has_each_neighbor(current: Plan, id: Int, sides: Sides) -> Bool {
  not sides.has(id) and every other: Int {
    sides.has(other) == (current.stands.has(other) and current.touch(id, other))
  }
}

proof fn recorded_split_is_fair(
  was: Plan,
  now: Plan,
  id: Int,
  part_id: Int,
  part: NewPart,
  sides: Sides,
) {
  require splitting.is_recorded(was, now, id, part_id, part, sides)
  require has_each_neighbor(was, id, sides) and not was.stands.has(part_id)
  claim rules.is_divided(was, now, id, part_id)
  claim if rules.has_sound_borders(was) { rules.has_sound_borders(now) }

  prove every (a, b) in now.borders {
    if a == id or b == id or a == part_id or b == part_id {
      now.touch(a, b) and now.touch(b, a) and a < b and now.stands.has(a) and now.stands.has(b)
    }
  }
}
