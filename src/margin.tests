import ./model

fn last_of(votes: [Size], seats: Seats) -> LastSeat {
  last_seat(votes, seats, allocation.allocate(votes, seats))
}

test "the closest challenger needn't have the next quotient" {
  // The last seat goes at 100. The first party's next quotient is 95, but it needs 21 more votes.
  expect last_of([380, 100, 90], 4) == :held(Margin { holders: [1], challengers: [2], votes: 11 })
}

test "parties that are level are all named" {
  expect last_of([200, 100, 90, 90], 3)
    == :held(Margin { holders: [0, 1], challengers: [2, 3], votes: 11 })
  expect last_of([50, 50, 50, 1], 2) == :tied(Tie { seats: 2, parties: [0, 1, 2] })
}

test "there's no margin without votes" { expect last_of([0, 0], 2) == :no_votes }

fn check_against_model(votes: [Size], seats: Seats) {
  :held(margin) = last_of(votes, seats) else {
    expect model.outcomes(votes, seats).size > 1
    return
  }

  now = List.filled_by(votes.size, party => model.fewest_seats(votes, seats, party))
  for party in 0..votes.size {
    expect margin.holders.has(party) == (model.fewest_seats(votes, seats - 1, party) < now[party])
    if margin.holders == [party] { continue }

    var more = copy votes
    more[party] += margin.votes - 1
    expect model.fewest_seats(more, seats, party) == now[party]
    more[party] += 1
    expect margin.challengers.has(party) == (model.fewest_seats(more, seats, party) > now[party])
    if margin.challengers.has(party) {
      expect model.outcomes(more, seats)
        .all(won => margin.holders.any(holder => won[holder] < now[holder]))
    }
  }
}

test "the margin is the fewest votes that win another seat in the model" {
  for code in 1..512 {
    for seats in 1..=5 {
      check_against_model([code % 8, code / 8 % 8, code / 64], seats)
    }
  }
}

type FewSeats = Seats where it <= 15

test "so it is with six parties and larger counts" (counts: [u16; 6], seats: FewSeats) {
  check_against_model(counts.map(count => Size(count) + 1), seats)
}

test "a margin between huge totals is exact" {
  expect last_of([(1 << 54) + 1, 1 << 54], 1)
    == :held(Margin { holders: [0], challengers: [1], votes: 2 })
}
