import ./clearings { slow_clearings }
import ./plan { DrawnStand, Small, drawn_plan, in_a_row, stand }

const terms = Terms { largest_clearing: 4.0, regrowth_years: 5 }

test "a clearing of exactly the limit is allowed, and one are more isn't" {
  at_limit = in_a_row([stand(2.5, planned: 2030), stand(1.5)])
  expect objection(at_limit, terms, 2027, 2, 2030) is none
  over = in_a_row([stand(2.5, planned: 2030), stand(1.51)])
  expect objection(over, terms, 2027, 2, 2030) is some(:too_large(it)) and it.area == 4.01
}

test "a cut is refused for a clearing that only forms in its last open year" {
  row = in_a_row([stand(3.0, planned: 2034), stand(2.0)])
  expect objection(row, terms, 2027, 2, 2029) is none
  expect objection(row, terms, 2027, 2, 2030) is some(:too_large(it)) and it.year == 2034
  expect objection(row, terms, 2027, 2, 2038) is some(:too_large(it)) and it.year == 2038
  expect objection(row, terms, 2027, 2, 2039) is none
}

test "a small stand can't bridge two clearings that are each within the limit" {
  row = in_a_row([stand(2.0, planned: 2030), stand(0.5), stand(2.0, planned: 2030)])
  expect objection(row, terms, 2027, 2, 2030) is some(:too_large(it)) and it.area == 4.5
}

test "a year has to be within reach, and after the stand has grown back" {
  row = in_a_row([stand(1.0), stand(1.0, felled: 2025)])
  expect objection(row, terms, 2027, 1, 2026) is some(:has_passed)
  expect objection(row, terms, 2027, 1, each(2027, 2076)) is none
  expect objection(row, terms, 2027, 1, 2077) is some(:too_far_ahead)
  expect objection(row, terms, 2027, 2, 2029) is some(:still_open(2029))
  expect objection(row, terms, 2027, 2, 2030) is none
}

test "the nearest year may be earlier or later, and a tie goes to the later" {
  row = in_a_row([stand(3.0, planned: 2034), stand(2.0)])
  expect nearest_year(row, terms, 2027, 2, 2033) == 2029
  expect nearest_year(row, terms, 2027, 2, 2034) == 2039
  expect nearest_year(row, terms, 2030, 2, 2031) == 2039
  expect nearest_year(row, terms, 2027, 2, 2050) == 2050
  expect nearest_year(row, terms, 2027, 2, 9999) == 2076
}

test "no year fits a stand that's over the limit by itself" {
  expect nearest_year(in_a_row([stand(4.01)]), terms, 2027, 1, 2030) is none
}

test "a year is refused just when a slow model finds a clearing over the limit" (
  drawn: List<DrawnStand>,
  id: Small,
  wait: Small,
) {
  var forest = drawn_plan(drawn)
  year = Year(2035 + wait)
  if not forest.stands.has(id) { return }
  is_refused = objection(forest, terms, 2030, id, year) is not none
  forest.stands[id].planned = year
  is_over = [0, 1, 2, 3, 4].any(later => {
    slow_clearings(forest, year + later, 5).any(group => {
      group.has(id) and group.sum(member => forest.stands[member].area) > 4.0
    })
  })

  expect is_refused == is_over
}
