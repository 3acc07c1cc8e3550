import ./model

fn last_of(votes: [Size], seats: Seats) -> LastSeat {
  last_seat(votes, seats, allocation.allocate(votes, seats))
}

test "the closest challenger needn't have the next quotient" {
  // The last seat goes at 100. The first party's next quotient is 95, but it needs 21 more votes.
  expect last_of([380, 100, 90], 4) == :held(Margin { holders: [1], challengers: [2], votes: 11 })
}

test "parties that are level are all named" {
  expect last_of([200, 100, 90, 90], 3)
    == :held(Margin { holders: [0, 1], challengers: [2, 3], votes: 11 })
  expect last_of([50, 50, 50, 1], 2) == :tied(Tie { seats: 2, parties: [0, 1, 2] })
}

test "there's no margin without votes" { expect last_of([0, 0], 2) == :no_votes }

test "the margin is the fewest votes that win another seat in the model" {
  for code in 1..512 {
    votes: List<Size> = [code % 8, code / 8 % 8, code / 64]
    for seats in 1..=5 {
      :held(margin) = last_of(votes, seats) else {
        expect model.outcomes(votes, seats).size > 1
        continue
      }

      for party in 0..3 {
        now = model.fewest_seats(votes, seats, party)
        expect margin.holders.has(party) == (model.fewest_seats(votes, seats - 1, party) < now)
        if margin.holders == [party] { continue }

        var more = copy votes
        more[party] += margin.votes - 1
        expect model.fewest_seats(more, seats, party) == now
        more[party] += 1
        expect margin.challengers.has(party) == (model.fewest_seats(more, seats, party) > now)
      }
    }
  }
}
