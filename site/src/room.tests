import random
import ../../share/joint { shifts_of }
import ../../share/plan { Hectares, in_a_row, stand }

const terms = Terms { largest_clearing: 4.0, regrowth_years: 10 }

// Each way's stand and new year, for felling stand 2 in `year`.
fn moves_for(plan: Plan, year: Year) -> List<(Int, Int)> {
  ways(plan, terms, 2027, 2, year).map(way => (way.stand_id, Int(way.to)))
}

test "a cut moves to the nearest year at which both fit, which is the later of two" {
  row = in_a_row([stand(3.0, planned: 2050), stand(2.0)])
  expect [Year(2049), 2050, 2051].map(year => moves_for(row, year))
    == [[(1, 2059)], [(1, 2060)], [(1, 2041)]]
  expect moves_for(row, 2060).is_empty()
}

test "a cut isn't moved into the past, out of reach, or to before its stand has grown back" {
  expect moves_for(in_a_row([stand(3.0, planned: 2030), stand(2.0)]), 2036) == [(1, 2046)]
  expect moves_for(in_a_row([stand(3.0, planned: 2076), stand(2.0)]), 2067) == [(1, 2057)]
  regrowing = in_a_row([stand(3.0, planned: 2040, felled: 2025), stand(2.0)])
  expect moves_for(regrowing, 2044) == [(1, 2054)]
}

test "a cut that's been made can't move, and nothing helps a stand that's too large by itself" {
  expect moves_for(in_a_row([stand(3.0, planned: 2027), stand(2.0)]), 2028) == [(1, 2038)]
  made = in_a_row([stand(3.0, planned: each(Year(2027), 2040), felled: 2027), stand(2.0)])
  expect moves_for(made, 2028).is_empty()
  expect moves_for(in_a_row([stand(1.0, planned: 2030), stand(4.01)]), 2028).is_empty()
}

test "a cut that only joins through another can make room too" {
  row = in_a_row([stand(1.0), stand(2.0), stand(1.0, planned: 2030), stand(1.5, planned: 2035)])
  expect moves_for(row, 2028) == [(4, 2038), (3, 2038)]
}

test "there are three ways at most, by the length of the move and then by the stand's number" {
  var star = in_a_row([stand(0.7, planned: 2030), stand(1.0)])
  for (id, number, year) in [(3, "10", 2031), (4, "9b", 2031), (5, "9", 2030), (6, "2a", 2029)] {
    star.stands[id] = Stand { ..stand(0.7, planned: Year(year)), number }
    star.borders.add((2, id))
  }

  expect moves_for(star, 2028) == [(4, 2038), (3, 2038), (1, 2038)]
}

// Tries every other cut in every year, nearest first, with the check that the server uses.
fn slow_ways(plan: Plan, agreed: Terms, id: Int, year: Int) -> List<Way> {
  var found = List<Way>()
  for other in plan.in_order(plan.stands.keys()) {
    from = plan.stands[other].cut_to_come() else continue
    if other == id { continue }
    years = List.filled_by(100, i => if i % 2 == 0 { from + 1 + i / 2 } else { from - 1 - i / 2 })
    to = years.first_where(it => {
      joint.objection(plan, agreed, 2030, shifts_of(plan, [(id, year), (other, it)])) is none
    }) else continue

    found.push(Way { stand_id: other, from, to: Year(to) })
  }

  found.sorted_by(way => (way.to - way.from).abs())[..min(found.size, 3)]
}

// Eight stands that are numbered backward. Their cuts may break the terms already.
fn crowded_plan(edit rng: random.Rng, first_year: Int) -> Plan {
  var made = Plan {}
  for id in 1..=8 {
    planned = if rng.below(5) > 0 { some(Year(first_year + rng.below(8))) } else { none }
    felled = if rng.below(4) == 0 { some(Year(2024 + rng.below(7))) } else { none }
    area = Hectares.units(50 + 50 * rng.below(4))
    made.stands[id] = Stand { ..stand(area, planned, felled), number: "{14 - id}" }
    for other in 1..id {
      if rng.below(3) == 0 { made.borders.add((other, id)) }
    }
  }

  made
}

test "the ways are those that a slow search finds" (seed: u32) {
  var rng = random.new(seed)
  first_year = [2030, 2040, 2072][rng.below(3)]
  forest = crowded_plan(edit rng, first_year)
  agreed = Terms { largest_clearing: 4.0, regrowth_years: 1 + rng.below(7) }
  for id in 1..=8 {
    year = Year(first_year + rng.below(8))
    if limit.objection(forest, agreed, 2030, id, year) is not some(:too_large(_)) { continue }
    expect ways(forest, agreed, 2030, id, year) == slow_ways(forest, agreed, id, year)
  }
}
