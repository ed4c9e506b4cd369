import ./plan { DrawnStand, Small, drawn_plan, in_a_row, stand }

test "saving a survey as it was shown changes nothing" (drawn: List<DrawnStand>, id: Small) {
  forest = drawn_plan(drawn)
  shown = of(forest, id) else return
  expect applied(forest, id, shown) == forest
}

test "a correction replaces that stand's borders, on either side of its id" {
  row = in_a_row([stand(1.0), stand(1.0), stand(1.0), stand(1.0)])
  shown = of(row, 3) else never
  corrected = applied(row, 3, Survey { ..shown, neighbors: [4, 1] })
  expect corrected.borders == Set.of([(1, 2), (1, 3), (3, 4)])
  expect removed(corrected, 3).borders == Set.of([(1, 2)])
}
