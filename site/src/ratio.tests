test "arithmetic stays exact beyond what a float or an Int holds" {
  large = Ratio(999_999_999_999_999, 7)
  expect large.times(large).times(Ratio(1, 3)).over(large).over(large).to_fixed(20)
    == "0.33333333333333333333"
}

test "a mean is exact, whether or not its fractions share a bottom" {
  expect mean([Ratio(1, 4), Ratio(3, 4), Ratio(5, 4)]).to_fixed(3) == "0.750"
  expect mean([Ratio(1, 2), Ratio(1, 3), Ratio(1, 6)]).to_fixed(4) == "0.3333"
}

test "a half is rounded up, even where a float would fall just short" {
  expect Ratio(1005, 1000).to_fixed(2) == "1.01"
  expect Ratio(10_049, 10_000).to_fixed(2) == "1.00"
  expect Ratio(1, 3000).to_fixed(2) == "0.00"
  expect Ratio(99_999, 1000).to_fixed(2) == "100.00"
}
