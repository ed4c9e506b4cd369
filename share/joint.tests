import ./plan { DrawnStand, Small, drawn_plan, in_a_row, stand }

const terms = Terms { largest_clearing: 4.0, regrowth_years: 10 }

// `years` has each stand's id and its new year.
pub fn shifts_of(plan: Plan, years: [(Int, Int)]) -> Shifts {
  Map.of(years, ((id, year)) => (id, Shift.of(plan.stands[id], Year(year))))
}

fn objection_to(plan: Plan, years: [(Int, Int)]) -> (Int, Objection)? {
  objection(plan, terms, 2027, shifts_of(plan, years))
}

test "two stands can swap years that neither could take by itself" {
  row = in_a_row([stand(3.0, planned: 2036), stand(2.0, planned: 2046)])
  expect objection_to(row, [each((1, 2046), (2, 2036))]) is not none
  expect objection_to(row, [(1, 2046), (2, 2036)]) is none
}

test "two years that would each fit by themselves are refused together" {
  row = in_a_row([stand(3.0), stand(2.0)])
  expect objection_to(row, [each((1, 2037), (2, 2028))]) is none
  expect objection_to(row, [(2, 2028), (1, 2037)]) is some((2, :too_large(it)))
    and (it.year, it.area) == (2037, 5.0)
}

test "every year of a move has to be within reach, and after its stand has grown back" {
  row = in_a_row([stand(1.0), stand(1.0, felled: 2020)])
  expect objection_to(row, [(1, 2027), (2, each(2030, 2076))]) is none
  expect objection_to(row, [(2, 2030), (1, 2026)]) is some((1, :has_passed))
  expect objection_to(row, [(1, 2027), (2, 2029)]) is some((2, :still_open(2029)))
  expect objection_to(row, [(1, 2027), (2, 2077)]) is some((2, :too_far_ahead))
}

test "a move goes by its stands' owners, years and last fellings, and by nothing else" {
  was = stand(3.0, planned: 2036)
  shifts = shifts_of(in_a_row([was]), [(1, 2038)])
  expect are_current(in_a_row([Stand { ..was, area: 1.0, trees: :birch }]), shifts)
  expect not are_current(Plan {}, shifts)
  changed = each(
    Stand { ..was, owner_id: "eero" },
    Stand { ..was, planned: 2038 },
    Stand { ..was, planned: none },
    Stand { ..was, felled: 2000 },
  )

  expect not are_current(in_a_row([changed]), shifts)
}

test "a move is refused just when one of its years would be, with the others in place" (
  drawn: List<DrawnStand>,
  wishes: List<(Small, Small)>,
) {
  forest = drawn_plan(drawn)
  years = wishes
    .filter(((id, _)) => forest.stands.has(id))
    .map(((id, wait)) => (Int(id), 2033 + 2 * wait))
  (shifts, brief) = (shifts_of(forest, years), Terms { ..terms, regrowth_years: 4 })
  moved = with_years(forest, shifts)
  if objection(forest, brief, 2030, shifts) is some((id, reason)) {
    expect limit.objection(moved, brief, 2030, id, shifts[id].to) == reason
  } else {
    expect shifts.all((id, shift) => limit.objection(moved, brief, 2030, id, shift.to) is none)
  }
}
