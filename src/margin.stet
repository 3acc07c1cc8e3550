// How close the race for the last seat is.
import ./allocation { Seats, Share }

pub type LastSeat = no_votes | tied(Tie) | held(Margin)

// These parties have equal quotients, and there are too few seats for them all.
pub data Tie { seats: Size, parties: List<Size> }

// The holders have the lowest quotient that won a seat. Any of the challengers would take that seat
// outright with `votes` more votes, and nobody would with fewer.
pub data Margin { holders: List<Size>, challengers: List<Size>, votes: Int }

// `shares` is the allocation of these votes.
pub fn last_seat(votes: [Size], seats: Seats, shares: [Share]) -> LastSeat {
  require shares.size == votes.size

  parties = List.filled_by(votes.size, party => Size(party))
  tied = parties.filter(party => shares[party].is_tied)
  if not tied.is_empty() {
    return :tied(Tie { seats: seats - shares.sum(share => share.seats), parties: tied })
  }

  seated = parties.filter(party => shares[party].seats > 0)
  holders = seated.filter(party => seated.all(other => {
    i128(votes[party]) * shares[other].seats <= i128(votes[other]) * shares[party].seats
  }))

  holder = holders.first() else return :no_votes

  // The highest losing quotient isn't always the closest, since a larger party's votes are divided
  // by more.
  needs = parties.filter(party => holders != [party]).map(party => {
    level = i128(votes[holder]) * (shares[party].seats + 1) / shares[holder].seats
    (party, Int(level) + 1 - votes[party])
  })

  fewest = needs.map(need => need.1).min() else panic("an election has two parties")
  challengers = needs.filter(need => need.1 == fewest).map(need => need.0)
  :held(Margin { holders, challengers, votes: fewest })
}
