// How close the race for the last seat is.
part proofs/margin

import ./allocation { Seats, Share, is_allocation }
import ./certainty
import ./threshold { Threshold, qualifying }

pub type LastSeat = no_votes | all_below_threshold | tied(Tie) | held(Margin)

// These parties have equal quotients, and there are too few seats for them all.
pub data Tie { seats: Size, parties: List<Size> }

// The holders have the lowest quotient that won a seat. Any of the challengers would gain a seat
// outright with `votes` more votes, and nobody would with fewer.
pub data Margin { holders: List<Size>, challengers: List<Size>, votes: Int }

// Says that the party has a seat, and that no seat was won with a lower quotient than its last.
spec fn holds_last_seat(votes: [Size], shares: [Share], party: Int) -> Bool {
  require shares.size == votes.size

  0 <= party < votes.size and shares[party].seats > 0 and every other, share in shares {
    votes[party] * share.seats <= votes[other] * shares[party].seats
  }
}

// Says that with this total, the party would gain a seat however ties were broken. The threshold is
// applied afresh, so the party's votes can raise it past another.
spec fn gains_with(
  votes: [Size],
  seats: Int,
  shares: [Share],
  party: Size,
  total: Size,
  threshold: Threshold,
) -> Bool {
  require shares.size == votes.size, party < votes.size

  every drawn: List<Size> {
    if is_allocation(qualifying(threshold, votes.with_item_at(party, total)), seats, drawn) {
      drawn[party] > shares[party].seats
    }
  }
}

pub fn last_seat(
  votes: [Size],
  seats: Seats,
  shares: [Share],
  threshold: Threshold = 0,
) -> LastSeat {
  require shares.size == votes.size
  proved require shares == allocation.allocate(threshold.apply(votes), seats)

  claim (result is :no_votes) == votes.all(count => count == 0)
  claim (result is :no_votes | :all_below_threshold)
    == qualifying(threshold, votes).all(count => count == 0)
  claim (result is :tied(_)) == shares.any(share => share.is_tied)

  // A tie names just the parties that are in it, and has all the seats that nobody won outright.
  claim if result is :tied(tie) {
    tie.seats + shares.sum(share => share.seats) == seats
      and 0 < tie.seats < tie.parties.size
      and every party: Size {
        tie.parties.has(party) == (party < shares.size and shares[party].is_tied)
      }
  }

  claim if result is :held(lead) {
    not lead.holders.is_empty() and every party: Size {
      lead.holders.has(party) == holds_last_seat(votes, shares, party)
    }
  }

  // There's always a challenger, and a party can't take the seat from itself.
  claim if result is :held(lead) {
    lead.votes > 0
      and not lead.challengers.is_empty()
      and every party in lead.challengers { party < votes.size and lead.holders != [party] }
  }

  // The margin wins a seat for the challengers alone, and fewer votes win one for nobody.
  claim if result is :held(lead) {
    every party, count in votes {
      every total: Size {
        if lead.holders != [party] and count <= total <= count + lead.votes {
          gains_with(votes, seats, shares, party, total, threshold)
            == (total == count + lead.votes and lead.challengers.has(party))
        }
      }
    }
  }

  tied = tied_parties(shares)
  if not tied.is_empty() {
    return :tied(Tie { seats: seats - shares.sum(share => share.seats), parties: tied })
  }

  if votes.all(count => count == 0) { return :no_votes }
  holders = find_holders(votes, shares)
  if holders.is_empty() { return :all_below_threshold }
  needs = List.filled_by(votes.size, party => {
    holder = try holders.first_where(other => other != party)
    some(
      if threshold.is_set() {
        votes_to_gain(votes, seats, shares, party, threshold)
      } else {
        votes_to_pass(votes, shares, holder, party)
      }
    )
  })

  :held(find_margin(holders, needs))
}

fn tied_parties(shares: [Share]) -> List<Size> {
  claim result.size == shares.count(share => share.is_tied)
  claim every party: Size {
    result.has(party) == (party < shares.size and shares[party].is_tied)
  }

  var tied = List<Size>()
  for at, share in shares {
    if share.is_tied { tied.push(at) }
  }

  tied
}

fn find_holders(votes: [Size], shares: [Share]) -> List<Size> {
  require shares.size == votes.size

  claim every party: Size { result.has(party) == holds_last_seat(votes, shares, party) }
  claim every at in 1..result.size { result[at - 1] < result[at] }

  var holders = List<Size>()
  for at, share in shares {
    is_lowest = every other, count in votes {
      i128(votes[at]) * shares[other].seats <= i128(count) * share.seats
    }

    if share.seats > 0 and is_lowest { holders.push(at) }
  }

  holders
}

// The extra votes that lift the party's next quotient above the holder's last one. With no
// threshold, that's the only way to gain a seat.
fn votes_to_pass(votes: [Size], shares: [Share], holder: Size, party: Size) -> Int {
  level = i128(votes[holder]) * (shares[party].seats + 1) / shares[holder].seats
  Int(level) + 1 - votes[party]
}

// With a threshold, the party may first have to reach it, or may gain sooner by raising it past
// others. More votes never cost it a seat, so this searches for the fewest.
fn votes_to_gain(
  votes: [Size],
  seats: Seats,
  shares: [Share],
  party: Size,
  threshold: Threshold,
) -> Int {
  var too_few = votes[party], enough = Size(votes.sum() + 1)
  while too_few + 1 < enough {
    var raised = copy votes
    raised[party] = (too_few + enough) / 2
    if certainty.certain_seats(raised, seats, 0, party, threshold) > shares[party].seats {
      enough = raised[party]
    } else {
      too_few = raised[party]
    }
  }

  enough - votes[party]
}

// `needs` has the extra votes that would gain each party a seat, or none for a sole holder. The
// highest losing quotient isn't always the closest, since a larger party's votes are divided by
// more.
fn find_margin(holders: [Size], needs: [Int?]) -> Margin {
  votes = needs.filter_map(need => need).min() else panic("an election has two parties")
  parties = List.filled_by(needs.size, party => Size(party))
  Margin { holders, challengers: parties.filter(party => needs[party] == some(votes)), votes }
}
