import random
import ./model

fn last_of(votes: [Size], seats: Seats, threshold: Threshold = 0) -> LastSeat {
  last_seat(votes, seats, allocation.allocate(threshold.apply(votes), seats), threshold)
}

test "the closest challenger needn't have the next quotient" {
  // The last seat goes at 100. The first party's next quotient is 95, but it needs 21 more votes.
  expect last_of([380, 100, 90], 4) == :held(Margin { holders: [1], challengers: [2], votes: 11 })
}

test "parties that are level are all named" {
  expect last_of([200, 100, 90, 90], 3)
    == :held(Margin { holders: [0, 1], challengers: [2, 3], votes: 11 })
  expect last_of([50, 50, 50, 1], 2) == :tied(Tie { seats: 2, parties: [0, 1, 2] })
}

test "there's no margin without votes" { expect last_of([0, 0], 2) == :no_votes }

// Checks who holds the last seat, and that the margin gains a seat for just the challengers, and
// one vote fewer for nobody. Returns none if there's no margin. `units` is the model's threshold.
fn check_margin(votes: [Size], seats: Seats, units: Int) -> Margin? {
  outcomes = model.outcomes(votes, seats, units)
  :held(margin) = last_of(votes, seats, Threshold.units(units)) else {
    expect outcomes.size > 1 or outcomes[0].sum() == 0
    return none
  }

  expect outcomes.size == 1
  for party, now in outcomes[0] {
    expect margin.holders.has(party) == (model.fewest_seats(votes, seats - 1, party, units) < now)
    if margin.holders == [party] { continue }

    expect model.fewest_seats(raised(votes, party, margin.votes - 1), seats, party, units) == now
    expect margin.challengers.has(party)
      == (model.fewest_seats(raised(votes, party, margin.votes), seats, party, units) > now)
  }

  margin
}

fn raised(take votes: List<Size>, party: Size, extra: Int) -> List<Size> {
  votes[party] += extra
  votes
}

// Also checks that a challenger's seat comes from a holder, which is true only with no threshold.
fn check_without_threshold(votes: [Size], seats: Seats) {
  margin = check_margin(votes, seats, 0) else return
  now = model.outcomes(votes, seats)[0]
  for party in margin.challengers {
    expect model.outcomes(raised(votes, party, margin.votes), seats)
      .all(won => margin.holders.any(holder => won[holder] < now[holder]))
  }
}

test "the margin is the fewest votes that win another seat in the model" {
  for code in 1..512 {
    for seats in 1..=5 {
      check_without_threshold([code % 8, code / 8 % 8, code / 64], seats)
    }
  }
}

type FewSeats = Seats where it <= 15

test "so it is with six parties and larger counts" (counts: [u16; 6], seats: FewSeats) {
  check_without_threshold(counts.map(count => Size(count) + 1), seats)
}

test "a margin between huge totals is exact" {
  expect last_of([(1 << 54) + 1, 1 << 54], 1)
    == :held(Margin { holders: [0], challengers: [1], votes: 2 })
}

test "a challenger's own votes raise the bar that it has to reach" {
  expect last_of([480, 330, 145, 45], 21, 5)
    == :held(Margin { holders: [0], challengers: [3], votes: 6 })
}

test "a challenger can gain a seat by raising the bar past a third party" {
  expect last_of([560, 340, 100], 10, 10)
    == :held(Margin { holders: [0], challengers: [1], votes: 1 })
}

test "there's no margin if nobody reaches the threshold" {
  expect last_of([340, 330, 330], 10, 40) == :all_below_threshold
  expect last_of([0, 0, 0], 10, 40) == :no_votes
}

test "a margin under a threshold is exact for the largest roll" {
  most = Size.largest() - 1
  expect last_of([most, 0], 1000, 50)
    == :held(Margin { holders: [0], challengers: [1], votes: most })
  expect last_of([most, 0], 1, 0.01)
    == :held(Margin { holders: [0], challengers: [1], votes: most + 1 })
}

// Also tries every smaller number of votes, so it doesn't suppose that more of them never hurt.
// That's too slow for large counts.
fn check_with_threshold(votes: [Size], seats: Seats, units: Int) {
  margin = check_margin(votes, seats, units) else return
  for party, now in model.outcomes(votes, seats, units)[0] {
    if margin.holders == [party] { continue }
    for extra in 1..margin.votes {
      expect model.fewest_seats(raised(votes, party, extra), seats, party, units) <= now
    }
  }
}

test "with a threshold, the margin is the fewest votes that gain a seat in the model" {
  units = each(1000, 2500, 3333, 5000)
  for code in 1..512 {
    for seats in [1, 2, 5] {
      check_with_threshold([code % 8, code / 8 % 8, code / 64], seats, units)
    }
  }
}

test "so it is with five parties around a threshold" (seed: u64) {
  var rng = random.new(seed)
  votes = List.filled_by(5, _ => Size(rng.below(100)))
  check_with_threshold(votes, 1 + rng.below(15), 1 + rng.below(3000))
}
