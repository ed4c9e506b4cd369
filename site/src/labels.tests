import ../../share/plan { Spot, in_a_row, stand }

test "a tag stays where its stands join if there's room, and otherwise moves off their labels" {
  (east, north) = each((200, 0), (70, 0), (0, 70))
  first = stand(1.0, planned: 2030)
  pair = in_a_row([first, Stand { ..first, spot: Spot { east, north } }])
  drawing = Sketch.of(pair)
  [tag] = tags(pair, drawing, clearings.in_year(pair, 2030, 5), drawing.frame(20.0)) else never
  away = tag.at.distance(drawing.patches[1].middle.toward(drawing.patches[2].middle, 0.5))
  expect tag.area == 2.0 and not tag.is_cramped
  expect (away < 0.01) == (east == 200) and away < 90.0
}

test "a clearing still has its tag when the labels round it leave no room" {
  crowd = in_a_row(List.filled_by(49, i => Stand {
    ..stand(0.1, planned: 2030),
    spot: Spot { east: i % 7 * 30, north: i / 7 * 30 },
  }))

  drawing = Sketch.of(crowd)
  middle = Clearing { year: 2030, stand_ids: [25, 26], area: 0.2 }
  expect tags(crowd, drawing, [middle], drawing.frame(20.0)).map(tag => tag.is_cramped) == [true]
}
