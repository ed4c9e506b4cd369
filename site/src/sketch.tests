import ../../share/plan { in_a_row, stand }

// Stands of 2 ha, which is a disk of 160 meters across. Each is recorded as touching the next.
fn row_at(easts: [Int]) -> Plan {
  in_a_row(easts.map(east => Stand { ..stand(2.0), spot: Spot { east, north: 0 } }))
}

fn east_edge(patch: Patch) -> F64 { patch.corners.map(it => it.x).max() else never }
fn west_edge(patch: Patch) -> F64 { patch.corners.map(it => it.x).min() else never }

test "neighbors share an edge, and other stands have a strip between them" {
  var row = row_at([0, 150, 300])
  row.borders.swap_remove((2, 3))
  Sketch { patches, links } = Sketch.of(row)
  expect (west_edge(patches[2]) - east_edge(patches[1])).abs() < 0.01
  expect (west_edge(patches[3]) - east_edge(patches[2]) - 14.0).abs() < 0.01
  expect links.is_empty()
}

test "neighbors that lie apart on the map are linked" {
  expect Sketch.of(row_at([0, 150, 900])).links == [(2, 3)]
}

test "a stand lies against those beside it, and not those behind them" {
  var row = row_at([0, 100, 200, 900])
  row.borders.clear()
  expect [1, 2, 4].map(id => lying_against(row, id)) == [[2], [1, 3], []]
}

test "every stand is drawn inside the frame, even when they're on one spot" (
  drawn: List<(u8, u8, u8)>,
) {
  row = in_a_row(drawn[..min(drawn.size, 12)].map(((east, north, size)) => Stand {
    ..stand(plan.Hectares.units(1 + 5 * Int(size))),
    spot: Spot { east: Int(east) / 16 * 20, north: Int(north) / 16 * 20 },
  }))

  drawing = Sketch.of(row)
  frame = drawing.frame(10.0)
  for id, _ in row.stands {
    corners = drawing.patches[id].corners
    expect corners.size >= 3 and corners.all(corner => frame.has(corner))
  }
}

test "north is up, and a click there gives the same spot back" {
  spot = Spot { east: 30, north: 200 }
  expect point_of(spot) == Point { x: 30.0, y: -200.0 } and spot_at(point_of(spot)) == spot
}
