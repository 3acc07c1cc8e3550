import ./model

test "one outstanding voter can change a mark" {
  expect mark(10, [550, 348, 102], 20, 2) == :surely_in
  expect mark(10, [550, 348, 102], 21, 2) == :over
  expect mark(10, [560, 345, 95], 6, 2) == :under
  expect mark(10, [560, 345, 95], 5, 2) == :surely_out
}

test "every small election's marks agree with trying every ending" {
  for units in [1, 1000, 2500, 3333, 3334, 5000] {
    for code in 0..216 {
      votes: List<Size> = [code % 6, code / 6 % 6, code / 36]
      for outstanding in 0..=4 {
        ends = model.endings(votes, outstanding).map(ending => model.reaches(ending, 0, units))
        expected = if model.reaches(votes, 0, units) {
          if ends.has(false) { "over" } else { "in" }
        } else {
          if ends.has(true) { "under" } else { "out" }
        }

        expect mark(Threshold.units(units), votes, outstanding, 0).word == expected
      }
    }
  }
}
