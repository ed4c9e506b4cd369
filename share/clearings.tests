import ./plan { DrawnStand, drawn_plan, in_a_row, stand }

fn groups(forest: Plan, year: Int, regrowth: RegrowthYears) -> List<List<Int>> {
  in_year(forest, year, regrowth).map(clearing => clearing.stand_ids.sorted())
}

test "touching stands are one clearing while they're open, whoever owns them" {
  row = in_a_row([stand(1.5, planned: 2030), stand(2.25, planned: 2034, owner: "eero")])
  expect groups(row, 2029, 5).is_empty()
  expect groups(row, 2033, 5) == [[1]]
  expect in_year(row, 2034, 5) == [Clearing { year: 2034, stand_ids: [1, 2], area: 3.75 }]
  expect groups(row, 2035, 5) == [[2]]
}

test "a stand in the middle joins two clearings, and parts them when it has grown back" {
  row = in_a_row([stand(1.0, planned: 2030), stand(0.5, felled: 2026), stand(2.0, planned: 2030)])
  expect groups(row, 2030, 5) == [[1, 2, 3]]
  expect groups(row, 2031, 5) == [[3], [1]]
}

// A slow, plain way to find the clearings. Each open stand starts with a mark of its own, and
// touching ones take the lower of their marks until nothing changes.
pub fn slow_clearings(forest: Plan, year: Int, regrowth: Int) -> List<List<Int>> {
  var marks = Map<Int, Int>()
  for id, it in forest.stands {
    for cut in [it.felled, it.planned] {
      if cut is some(start) and start <= year and year <= start + regrowth - 1 { marks[id] = id }
    }
  }

  for _ in 0..forest.stands.size {
    for (a, b) in forest.borders {
      lower = min(marks.get(a) else continue, marks.get(b) else continue)
      marks[a] = lower
      marks[b] = lower
    }
  }

  ids = marks.keys().sorted()
  ids.filter(id => marks[id] == id).map(first => ids.filter(id => marks[id] == first))
}

test "the clearings match a slow model" (drawn: List<DrawnStand>) {
  forest = drawn_plan(drawn)
  for year in 2029..2043 {
    expect groups(forest, year, 5).sorted() == slow_clearings(forest, year, 5)
  }
}
