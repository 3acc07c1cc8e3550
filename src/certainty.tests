import ./model

test "a seat that could end in a tie isn't certain" {
  expect certain_seats([100, 60], 1, 39, 0) == 1
  expect certain_seats([100, 60], 1, 40, 0) == 0
}

test "a party with no votes is sure of nothing" { expect certain_seats([0, 0], 3, 0, 0) == 0 }

test "two rivals can take a seat that neither could take alone" {
  expect model.fewest_seats([100, 110, 90], 2, 0) == 1
  expect certain_seats([100, 90, 90], 2, 20, 0) == 0
  expect certain_seats([100, 90, 90], 2, 19, 0) == 1
}

test "huge totals are compared exactly" {
  expect certain_seats([1 << 54, 1 << 53], 998, 0, 0) == 665
  expect certain_seats([(1 << 54) + 1, 1 << 53], 998, 0, 0) == 666
}

test "every small election agrees with trying every ending" {
  set_time_limit(120s)
  for code in 0..343 {
    votes: List<Size> = [code % 7 * 2, code / 7 % 7, code / 49]
    for seats in 1..=5 {
      for outstanding in 0..=4 {
        expect certain_seats(votes, seats, outstanding, 0)
          == model.worst_case(votes, seats, outstanding, 0)
      }
    }
  }
}

type FewVotes = Size where it <= 30
type FewSeats = Seats where it <= 9
type FewVoters = Size where it <= 7
type Party = Size where it < 4

test "four parties agree with trying every ending" (
  counts: [FewVotes; 4],
  seats: FewSeats,
  outstanding: FewVoters,
  party: Party,
) {
  votes = counts.map(count => Size(count))
  expect certain_seats(votes, seats, outstanding, party)
    == model.worst_case(votes, seats, outstanding, party)
}

type Hundreds = Size where 1 <= it <= 500
type Dozens = Seats where it <= 40

test "the shortcuts agree with trying every split" (
  counts: [Hundreds; 3],
  seats: Dozens,
  outstanding: u8,
) {
  var worst: Size = seats
  for extra in 0..=Size(outstanding) {
    ending: List<Size> = [counts[0], counts[1] + extra, counts[2] + outstanding - extra]
    worst = min(worst, allocation.allocate(ending, seats)[0].seats)
  }

  expect certain_seats(counts.map(count => Size(count)), seats, Size(outstanding), 0) == worst
}
