import ./clearings
import ./plan { DrawnStand, Hectares, Small, drawn_plan, in_a_row, stand }

const part_2b = NewPart { number: "2b", area: 2.5, spot: Spot { east: 50, north: 60 } }

test "both parts keep the stand's records and its year, and share out its area and neighbors" {
  row = in_a_row([stand(1.0), stand(6.0, planned: 2040, felled: 2000), stand(1.0), stand(1.0)])
  whole = Stand { ..row.stands[2], trees: :spruce }
  var was = copy row
  was.stands[2] = whole
  (side, borders) = each(
    (Side.both, Set.of([(1, 2), (2, 3), (2, 5), (3, 4), (3, 5)])),
    (Side.rest, Set.of([(1, 2), (2, 3), (2, 5), (3, 4)])),
    (Side.part, Set.of([(1, 2), (2, 5), (3, 4), (3, 5)])),
  )

  now = applied(was, 2, 5, part_2b, Map.of_pairs([(1, Side.rest), (3, side)])) else never
  expect now.stands[2] == Stand { ..whole, area: 3.5 }
  expect now.stands[5] == Stand { ..whole, number: "2b", area: 2.5, spot: part_2b.spot }
  expect now.borders == borders
}

test "a part that goes to another owner has no year, and the rest keeps its own" {
  was = in_a_row([stand(4.0, planned: 2030)])
  owner_id = each("aino", "eero")
  now = applied(was, 1, 2, NewPart { ..part_2b, owner_id }, Map()) else never
  expect now.stands[1].planned == 2030 and now.stands[2].owner_id == owner_id
  expect (now.stands[2].planned is none) == (owner_id == "eero")
}

test "at least 0.01 ha has to be left" {
  area: Area = each(2.49, 2.5, 2.51)
  expect (applied(in_a_row([stand(area)]), 1, 2, part_2b, Map()) is none) == (area <= 2.5)
}

test "no clearing gets larger" (
  drawn: List<DrawnStand>,
  id: Small,
  picks: [Side; 8],
  is_sold: Bool,
) {
  was = drawn_plan(drawn)
  sides = Map.of(was.neighbors(id), other => (other, picks[other]))
  part = NewPart { ..part_2b, area: 0.3, owner_id: if is_sold { "eero" } else { none } }
  now = applied(was, id, 8, part, sides) else return
  for year in 2023..2043 {
    for clearing in clearings.in_year(now, year, 5) {
      member = clearing.stand_ids[0]
      earlier = clearings.around(was, if member == 8 { id } else { member }, year, 5)
      expect clearing.area <= earlier.area
    }
  }
}
