// Plans for other tests to use, and the tests of plan.stet.

pub fn stand(
  area: Area,
  planned: Year? = none,
  felled: Year? = none,
  owner: Str = "aino",
) -> Stand {
  spot = Spot { east: 0, north: 0 }
  Stand { number: "1", owner_id: owner, area, trees: :pine, spot, felled, planned }
}

// The stands are numbered from 1, and each touches the next.
pub fn in_a_row(stands: [Stand]) -> Plan {
  var row = Plan {}
  for i, next in stands {
    row.stands[i + 1] = Stand { ..next, number: "{i + 1}" }
    if i > 0 { row.borders.add((i, i + 1)) }
  }

  row
}

// Generated plans are small and crowded, so that their cuts often meet.
pub type Small = Int where 0 <= it <= 7
pub data DrawnStand { size: Small, planned: Small?, felled: Small?, touches: (Small, Small) }

// Cuts are planned from 2030 to 2037, and were made from 2023 to 2030.
pub fn drawn_plan(drawn: [DrawnStand]) -> Plan {
  var made = Plan {}
  for id, it in drawn[..min(drawn.size, 8)] {
    made.stands[id] = stand(
      Hectares.units(50 + 50 * it.size),
      planned: it.planned.map(n => Year(2030 + n)),
      felled: it.felled.map(n => Year(2023 + n)),
    )
    for other in [it.touches.0, it.touches.1] {
      if other < id { made.borders.add((other, id)) }
    }
  }

  made
}

test "a stand is open from its felling year until it has grown back" {
  cut = stand(1.0, planned: 2030)
  expect [2029, 2030, 2039, 2040].map(year => cut.is_open(year, 10)) == [false, true, true, false]
  expect stand(1.0, planned: 2035, felled: 2020).is_open(2029, 10)
  expect not stand(1.0, planned: 2035, felled: 2020).is_open(2030, 10)
}

test "the year changes at midnight in Finland" {
  expect year_in_finland(time.parse("2027-12-31T21:59:59Z") else never) == 2027
  expect year_in_finland(time.parse("2027-12-31T22:00:00Z") else never) == 2028
}

test "a cut whose year has passed becomes the stand's last felling, and no other does" {
  row = in_a_row([stand(1.0, planned: 2026, felled: 1990), stand(1.0, planned: 2027)])
  expect row.as_of(2027) == in_a_row([stand(1.0, felled: 2026), stand(1.0, planned: 2027)])
}
