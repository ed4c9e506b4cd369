import ./plan { Year, in_a_row, stand }

const terms = Terms { largest_clearing: 4.0, regrowth_years: 5 }

test "a cut that has been made isn't one that could move" {
  row = in_a_row([stand(3.0, planned: 2027, felled: 2027), stand(2.0, planned: 2028)])
  expect cuts_over(row, terms) == [2]
}

test "a cut that was over the limit already is only blamed on a survey that makes it worse" {
  before =
    in_a_row([stand(4.5, planned: 2030), stand(1.0, planned: 2040), stand(1.0, planned: 2050)])
  var after = copy before
  after.stands[2].area = 5.0
  expect broken_by(before, after, terms) == BrokenCuts { over: [2] }
  after.stands[1].area = 4.51
  expect broken_by(before, after, terms) == BrokenCuts { over: [2], further_over: [1] }
}

test "a clearing that's over the limit for longer is worse, though it's no larger" {
  before = in_a_row([stand(3.0, planned: 2028), stand(2.0, felled: 2024)])
  after = in_a_row([stand(3.0, planned: 2028), stand(2.0, felled: 2025)])
  expect broken_by(before, after, terms) == BrokenCuts { further_over: [1] }
  expect broken_by(after, before, terms).is_empty()
}

test "a cut is too soon until the first year that its stand has grown back" {
  row = in_a_row([2029, 2030].map(year => stand(1.0, planned: Year(year), felled: 2025)))
  expect cuts_too_soon(row, terms) == [1]
  expect cuts_too_soon(in_a_row([stand(1.0, planned: 2027, felled: 2027)]), terms).is_empty()
}

test "a cut that's both too soon and too large is in the way once" {
  row = in_a_row([stand(4.5, planned: 2029, felled: 2025)])
  expect in_the_way(row, terms) == [1]
}

test "a cut that was too soon already is only blamed on a survey that makes it worse" {
  before = in_a_row([stand(1.0, planned: 2030, felled: 2026), stand(1.0, planned: 2030)])
  var after = copy before
  after.stands[2].felled = 2027
  expect broken_by(before, after, terms) == BrokenCuts { too_soon: [2] }
  after.stands[1].felled = 2027
  expect broken_by(before, after, terms) == BrokenCuts { too_soon: [1, 2] }
}
