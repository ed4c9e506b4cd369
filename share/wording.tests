import ./plan { in_a_row, stand }

test "an area keeps every digit that matters" {
  expect hectares(4.0) == "4.0 ha" and hectares(4.01) == "4.01 ha" and hectares(10.5) == "10.5 ha"
}

test "stands are listed by number, so 9 comes before 10" {
  var row = in_a_row([stand(1.0), stand(1.0), stand(1.0), stand(1.0)])
  for i, number in ["10", "9b", "9", "N1"] { row.stands[i + 1].number = number }
  expect stands(row, [4, 1, 2, 3]) == "stands 9, 9b, 10 and N1"
  expect stands(row, [1]) == "stand 10"
}
