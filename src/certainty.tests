import random
import ./model

test "a seat that could end in a tie isn't certain" {
  expect certain_seats([100, 60], 1, 39, 0, threshold: 0) == 1
  expect certain_seats([100, 60], 1, 40, 0, threshold: 0) == 0
}

test "a party with no votes is sure of nothing" {
  expect certain_seats([0, 0], 3, 0, 0, threshold: 0) == 0
}

test "two rivals can take a seat that neither could take alone" {
  expect model.fewest_seats([100, 110, 90], 2, 0) == 1
  expect certain_seats([100, 90, 90], 2, 20, 0, threshold: 0) == 0
  expect certain_seats([100, 90, 90], 2, 19, 0, threshold: 0) == 1
}

test "huge totals are compared exactly" {
  expect certain_seats([1 << 54, 1 << 53], 998, 0, 0, threshold: 0) == 665
  expect certain_seats([(1 << 54) + 1, 1 << 53], 998, 0, 0, threshold: 0) == 666
}

test "every small election agrees with trying every ending" {
  set_time_limit(120s)
  for code in 0..343 {
    votes: List<Size> = [code % 7 * 2, code / 7 % 7, code / 49]
    for seats in 1..=5 {
      for outstanding in 0..=4 {
        expect certain_seats(votes, seats, outstanding, 0, threshold: 0)
          == model.worst_case(votes, seats, outstanding, 0)
      }
    }
  }
}

type FewVotes = Size where it <= 30
type FewSeats = Seats where it <= 9
type FewVoters = Size where it <= 7
type Party = Size where it < 4

test "four parties agree with trying every ending" (
  counts: [FewVotes; 4],
  seats: FewSeats,
  outstanding: FewVoters,
  party: Party,
) {
  votes = counts.map(count => Size(count))
  expect certain_seats(votes, seats, outstanding, party, threshold: 0)
    == model.worst_case(votes, seats, outstanding, party)
}

type Hundreds = Size where 1 <= it <= 500
type Dozens = Seats where it <= 40

test "the shortcuts agree with trying every split" (
  counts: [Hundreds; 3],
  seats: Dozens,
  outstanding: u8,
) {
  var worst: Size = seats
  for extra in 0..=Size(outstanding) {
    ending: List<Size> = [counts[0], counts[1] + extra, counts[2] + outstanding - extra]
    worst = min(worst, allocation.allocate(ending, seats)[0].seats)
  }

  expect certain_seats(counts.map(count => Size(count)), seats, Size(outstanding), 0, threshold: 0)
    == worst
}

fn all_certain(votes: [Size], seats: Seats, outstanding: Size, threshold: Threshold) -> List<Size> {
  List.filled_by(votes.size, party => certain_seats(votes, seats, outstanding, party, threshold))
}

test "the outstanding voters can raise the threshold past a party" {
  expect all_certain([550, 348, 102], 10, 20, 10) == [5, 3, 1]
  expect all_certain([550, 348, 102], 10, 21, 10) == [5, 3, 0]
}

test "they can lift a rival over it" {
  expect all_certain([560, 345, 95], 10, 5, 10) == [6, 4, 0]
  expect all_certain([560, 345, 95], 10, 6, 10) == [6, 3, 0]
}

test "a voter can do the most harm by staying at home" {
  expect all_certain([800, 100, 100], 10, 1, 10) == [8, 0, 0]
}

test "with a threshold, every small election agrees with trying every ending" {
  set_time_limit(120s)
  units = each(1000, 2000, 2500, 3333, 5000)
  for code in 0..216 {
    votes: List<Size> = [code % 6 * 3, code / 6 % 6, code / 36]
    for seats in [1, 3, 6] {
      for outstanding in 0..=4 {
        expect certain_seats(votes, seats, outstanding, 0, Threshold.units(units))
          == model.worst_case(votes, seats, outstanding, 0, units)
      }
    }
  }
}

// The threshold is near one rival's share, since that's where it makes a difference.
test "so do five parties around a threshold" (seed: u64) {
  var rng = random.new(seed)
  votes =
    List.filled_by(5, party => Size(if party == 0 { 8 + rng.below(40) } else { rng.below(12) }))
  (seats, outstanding) = (1 + rng.below(15), rng.below(7))
  units = min((votes[1] + rng.below(3)) * 10_000 / (votes.sum() + rng.below(7)), 5000)
  expect certain_seats(votes, seats, outstanding, 0, Threshold.units(units))
    == model.worst_case(votes, seats, outstanding, 0, units)
}

test "so do three parties, with voters enough to raise the bar many times" (seed: u64) {
  var rng = random.new(seed)
  votes: List<Size> = [20 + rng.below(40), rng.below(25), rng.below(25)]
  (seats, outstanding, units) = (1 + rng.below(10), rng.below(20), 1000 + rng.below(2500))
  expect certain_seats(votes, seats, outstanding, 0, Threshold.units(units))
    == model.worst_case(votes, seats, outstanding, 0, units)
}
