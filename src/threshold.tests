test "a party needs votes, and at least the exact share" {
  expect Threshold(10).apply([12_000, 6_000, 2_000]) == [12_000, 6_000, 2_000]
  expect Threshold(10).apply([12_000, 6_001, 1_999]) == [12_000, 6_001, 0]
  expect Threshold(50).apply([1 << 54, (1 << 54) + 1]) == [0, (1 << 54) + 1]
  expect not Threshold(5).is_reached(0, 0)
}

test "the bar is rounded up" {
  expect Threshold(5).bar(1000) == 50 and Threshold(5).bar(1001) == 51
  expect Threshold.units(1).bar(1) == 1
}
