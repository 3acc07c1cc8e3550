// How close the race for the last seat is.
part proofs/margin

import ./allocation { Seats, Award, is_allocation }
import ./certainty
import ./threshold { Threshold, qualifying }

pub type LastSeat = no_votes | all_below_threshold | tied(Tie) | held(Margin)

// These parties have equal quotients, and there are too few seats for them all.
pub data Tie { seats: Size, parties: List<Size> }

// The holders have the lowest quotient that won a seat. Any of the challengers would gain a seat
// outright with `votes` more votes, and nobody would with fewer.
pub data Margin { holders: List<Size>, challengers: List<Size>, votes: Int }

// Says that the party has a seat, and that no seat was won with a lower quotient than its last.
spec fn holds_last_seat(votes: [Size], awards: [Award], party: Int) -> Bool {
  require awards.size == votes.size

  0 <= party < votes.size and awards[party].seats > 0 and every other, award in awards {
    votes[party] * award.seats <= votes[other] * awards[party].seats
  }
}

// Says that with this total, the party would gain a seat however ties were broken. The threshold is
// applied afresh, so the party's votes can raise it past another.
spec fn gains_with(
  votes: [Size],
  seats: Int,
  awards: [Award],
  party: Size,
  total: Size,
  threshold: Threshold,
) -> Bool {
  require awards.size == votes.size, party < votes.size

  every drawn: List<Size> {
    if is_allocation(qualifying(threshold, votes.with_item_at(party, total)), seats, drawn) {
      drawn[party] > awards[party].seats
    }
  }
}

// Says that the party gains a seat with `need` more votes or over, and not with fewer.
spec fn is_need(
  votes: [Size],
  seats: Int,
  awards: [Award],
  party: Size,
  threshold: Threshold,
  need: Int,
) -> Bool {
  require awards.size == votes.size, party < votes.size

  need > 0 and every total: Size {
    if total >= votes[party] {
      gains_with(votes, seats, awards, party, total, threshold) == (total >= votes[party] + need)
    }
  }
}

pub fn last_seat(votes: [Size], seats: Seats, awards: [Award], threshold: Threshold) -> LastSeat {
  require awards.size == votes.size
  proved require awards == allocation.allocate(qualifying(threshold, votes), seats)

  claim (result is :no_votes) == votes.all(count => count == 0)
  claim (result is :no_votes | :all_below_threshold)
    == qualifying(threshold, votes).all(count => count == 0)
  claim (result is :tied(_)) == awards.any(award => award.is_tied)

  // A tie names just the parties that are in it, and has all the seats that nobody won outright.
  claim if result is :tied(tie) {
    tie.seats + awards.sum(award => award.seats) == seats
      and 0 < tie.seats < tie.parties.size
      and every party: Size {
        tie.parties.has(party) == (party < awards.size and awards[party].is_tied)
      }
  }

  claim if result is :held(lead) {
    not lead.holders.is_empty() and every party: Size {
      lead.holders.has(party) == holds_last_seat(votes, awards, party)
    }
  }

  // There's always a challenger, and a party can't take the seat from itself.
  claim if result is :held(lead) {
    lead.votes > 0
      and not lead.challengers.is_empty()
      and every party in lead.challengers { party < votes.size and lead.holders != [party] }
  }

  // The margin wins a seat for the challengers alone, and fewer votes win one for nobody.
  claim if result is :held(lead) {
    every party, count in votes {
      every total: Size {
        if lead.holders != [party] and count <= total <= count + lead.votes {
          gains_with(votes, seats, awards, party, total, threshold)
            == (total == count + lead.votes and lead.challengers.has(party))
        }
      }
    }
  }

  tied = tied_parties(awards)
  if not tied.is_empty() {
    return :tied(Tie { seats: seats - awards.sum(award => award.seats), parties: tied })
  }

  if votes.all(count => count == 0) { return :no_votes }
  proof without_ties(votes, seats, awards, threshold)
  holders = find_holders(votes, awards)
  if holders.is_empty() { return :all_below_threshold }
  needs = List.filled_by(votes.size, party => {
    holder = try other_holder(holders, party)
    some(votes_to_gain(votes, seats, awards, holder, party, threshold))
  })

  lead = find_margin(holders, needs)
  prove every party in 0..votes.size {
    if holders != [party] {
      needs[party] is some(need)
        and is_need(votes, seats, awards, party, threshold, need)
        and lead.votes <= need
        and lead.challengers.has(party) == (lead.votes == need)
    }
  }

  // The margin is what this challenger needs.
  prove lead.challengers.has(lead.challengers[0]) and needs[lead.challengers[0]] == some(lead.votes)
  :held(lead)
}

fn other_holder(holders: [Size], party: Size) -> Size? {
  proved require holders.size > 0 and every at in 1..holders.size { holders[at - 1] < holders[at] }

  claim (result is none) == (holders == [party])
  claim if result is some(holder) { holder != party and holders.has(holder) }

  holders.get(if holders[0] == party { 1 } else { 0 })
}

fn tied_parties(awards: [Award]) -> List<Size> {
  claim result.size == awards.count(award => award.is_tied)
  claim every party: Size {
    result.has(party) == (party < awards.size and awards[party].is_tied)
  }

  var tied = List<Size>()
  for at, award in awards {
    if award.is_tied { tied.push(at) }
  }

  tied
}

fn find_holders(votes: [Size], awards: [Award]) -> List<Size> {
  require awards.size == votes.size

  claim every party: Size { result.has(party) == holds_last_seat(votes, awards, party) }
  claim every at in 1..result.size { result[at - 1] < result[at] }

  var holders = List<Size>()
  for at, award in awards {
    is_lowest = every other, count in votes {
      i128(votes[at]) * awards[other].seats <= i128(count) * award.seats
    }

    if award.seats > 0 and is_lowest { holders.push(at) }
  }

  holders
}

// The fewest extra votes that gain the party a seat, given another party that holds the last one.
fn votes_to_gain(
  votes: [Size],
  seats: Seats,
  awards: [Award],
  holder: Size,
  party: Size,
  threshold: Threshold,
) -> Int {
  require awards.size == votes.size, party < votes.size
  proved require is_settled(votes, seats, awards, threshold)
  proved require holds_last_seat(votes, awards, holder) and holder != party

  claim is_need(votes, seats, awards, party, threshold, result)

  // The party's next quotient has to pass the holder's last one.
  if not threshold.is_set() {
    proof to_pass_is_exact(votes, seats, awards, holder, party)
    level = i128(votes[holder]) * (awards[party].seats + 1) / awards[holder].seats
    return Int(level) + 1 - votes[party]
  }

  // With a threshold, the party may first have to reach it, or may gain sooner by raising it past
  // others. More votes never cost it a seat, so this searches for the fewest.
  var too_few = votes[party], enough = Size(votes.sum() + 1)
  proof gain_is_between(votes, seats, awards, holder, party, threshold, enough)
  while too_few + 1 < enough {
    // The fewest that gain a seat are more than `too_few`.
    invariant not gains_with(votes, seats, awards, party, too_few, threshold)

    // They're no more than `enough`.
    invariant gains_with(votes, seats, awards, party, enough, threshold)

    total = (too_few + enough) / 2
    if would_gain(votes, seats, awards, party, total, threshold) {
      enough = total
    } else {
      too_few = total
    }
  }

  prove every total: Size {
    gains_with(votes, seats, awards, party, total, threshold) == (total >= enough)
  } by {
    more_votes_keep_a_gain(votes, seats, awards, party, threshold, enough, total)
    more_votes_keep_a_gain(votes, seats, awards, party, threshold, total, too_few)
  }

  enough - votes[party]
}

// With nobody outstanding, the certain seats are those won outright, and are quicker to find than
// a whole allocation.
fn would_gain(
  votes: [Size],
  seats: Seats,
  awards: [Award],
  party: Size,
  total: Size,
  threshold: Threshold,
) -> Bool {
  require awards.size == votes.size, party < votes.size

  claim result == gains_with(votes, seats, awards, party, total, threshold)

  var raised = copy votes
  raised[party] = total
  proof certainty.may_end_now(raised, 0)
  certainty.certain_seats(raised, seats, 0, party, threshold) > awards[party].seats
}

// `needs` has the extra votes that would gain each party a seat, or none for a sole holder. The
// highest losing quotient isn't always the closest, since a larger party's votes are divided by
// more.
fn find_margin(holders: [Size], needs: [Int?]) -> Margin {
  claim result.holders == holders and not result.challengers.is_empty()
  claim every party: Size {
    result.challengers.has(party) == (party < needs.size and needs[party] == some(result.votes))
  }

  claim every need in needs {
    if need is some(count) { result.votes <= count }
  }

  votes = needs.filter_map(need => need).min() else panic("an election has two parties")
  parties = List.filled_by(needs.size, party => Size(party))
  Margin { holders, challengers: parties.filter(party => needs[party] == some(votes)), votes }
}
