// How close the race for the last seat is.
part proofs/margin

import ./allocation { Seats, Share, is_allocation }

pub type LastSeat = no_votes | tied(Tie) | held(Margin)

// These parties have equal quotients, and there are too few seats for them all.
pub data Tie { seats: Size, parties: List<Size> }

// The holders have the lowest quotient that won a seat. Any of the challengers would take that seat
// outright with `votes` more votes, and nobody would with fewer.
pub data Margin { holders: List<Size>, challengers: List<Size>, votes: Int }

// Says that the party has a seat, and that no seat was won with a lower quotient than its last.
spec fn holds_last_seat(votes: [Size], shares: [Share], party: Int) -> Bool {
  require shares.size == votes.size

  0 <= party < votes.size and shares[party].seats > 0 and every other, share in shares {
    votes[party] * share.seats <= votes[other] * shares[party].seats
  }
}

// Says that with this total, the party would gain a seat however ties were broken.
spec fn gains_with(votes: [Size], seats: Int, shares: [Share], party: Size, total: Size) -> Bool {
  require shares.size == votes.size, party < votes.size

  every drawn: List<Size> {
    if is_allocation(votes.with_item_at(party, total), seats, drawn) {
      drawn[party] > shares[party].seats
    }
  }
}

pub fn last_seat(votes: [Size], seats: Seats, shares: [Share]) -> LastSeat {
  require shares.size == votes.size
  proved require shares == allocation.allocate(votes, seats)

  claim (result is :no_votes) == votes.all(count => count == 0)
  claim (result is :tied(_)) == shares.any(share => share.is_tied)

  // A tie names just the parties that are in it, and has all the seats that nobody won outright.
  claim if result is :tied(tie) {
    tie.seats + shares.sum(share => share.seats) == seats
      and 0 < tie.seats < tie.parties.size
      and every party: Size {
        tie.parties.has(party) == (party < shares.size and shares[party].is_tied)
      }
  }

  claim if result is :held(lead) {
    not lead.holders.is_empty() and every party: Size {
      lead.holders.has(party) == holds_last_seat(votes, shares, party)
    }
  }

  // There's always a challenger, and a party can't take the seat from itself.
  claim if result is :held(lead) {
    lead.votes > 0
      and not lead.challengers.is_empty()
      and every party in lead.challengers { party < votes.size and lead.holders != [party] }
  }

  // The margin wins a seat for the challengers alone, and fewer votes win one for nobody.
  claim if result is :held(lead) {
    every party, count in votes {
      every total: Size {
        if lead.holders != [party] and count <= total <= count + lead.votes {
          gains_with(votes, seats, shares, party, total)
            == (total == count + lead.votes and lead.challengers.has(party))
        }
      }
    }
  }

  tied = tied_parties(shares)
  if not tied.is_empty() {
    return :tied(Tie { seats: seats - shares.sum(share => share.seats), parties: tied })
  }

  proof without_ties(votes, seats, shares)
  holders = find_holders(votes, shares)
  holder = holders.first() else return :no_votes
  lead = find_margin(votes, shares, holders)
  prove every party, count in votes {
    if holders != [party] {
      to_pass(votes, shares, holder, party) > 0 and every total: Size {
        if count <= total {
          gains_with(votes, seats, shares, party, total)
            == (total >= count + to_pass(votes, shares, holder, party))
        }
      }
    }
  } by {
    other = if holder != party { holder } else { holders[1] }
    to_pass_is_exact(votes, seats, shares, holder, other, party)
  }

  // The margin is what this challenger needs.
  prove lead.challengers.has(lead.challengers[0])
    and lead.votes == to_pass(votes, shares, holder, lead.challengers[0])
  :held(lead)
}

fn tied_parties(shares: [Share]) -> List<Size> {
  claim result.size == shares.count(share => share.is_tied)
  claim every party: Size {
    result.has(party) == (party < shares.size and shares[party].is_tied)
  }

  var tied = List<Size>()
  for at, share in shares {
    if share.is_tied { tied.push(at) }
  }

  tied
}

fn find_holders(votes: [Size], shares: [Share]) -> List<Size> {
  require shares.size == votes.size

  claim every party: Size { result.has(party) == holds_last_seat(votes, shares, party) }
  claim every at in 1..result.size { result[at - 1] < result[at] }

  var holders = List<Size>()
  for at, share in shares {
    is_lowest = every other, count in votes {
      i128(votes[at]) * shares[other].seats <= i128(count) * share.seats
    }

    if share.seats > 0 and is_lowest { holders.push(at) }
  }

  holders
}

// The highest losing quotient isn't always the closest, since a larger party's votes are divided by
// more.
fn find_margin(votes: [Size], shares: [Share], holders: [Size]) -> Margin {
  require shares.size == votes.size, holders.size > 0
  proved require holds_last_seat(votes, shares, holders[0])

  claim result.holders == holders and not result.challengers.is_empty()
  claim every party in result.challengers { party < votes.size and holders != [party] }
  claim every party in 0..votes.size {
    if holders != [party] {
      need = to_pass(votes, shares, holders[0], party)
      result.votes <= need and result.challengers.has(party) == (result.votes == need)
    }
  }

  holder = holders[0]
  needs = List.filled_by(votes.size, party => {
    level = i128(votes[holder]) * (shares[party].seats + 1) / shares[holder].seats
    Int(level) + 1 - votes[party]
  })

  parties = List.filled_by(votes.size, party => Size(party))
  rivals = parties.filter(party => holders != [party])
  closest = rivals.min_by(party => needs[party]) else panic("an election has two parties")
  challengers = rivals.filter(party => needs[party] == needs[closest])
  Margin { holders, challengers, votes: needs[closest] }
}
