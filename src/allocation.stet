// Gives out seats by highest quotient (D'Hondt's method). A party is known by its position in the
// list of votes. Quotients are compared by cross-multiplying, so nothing is ever rounded.
part proofs/allocation

// Finding the certain seats can take time in the square of their number, so a count of voters that
// was typed in as the seats would freeze the desk for hours.
pub const max_seats = 1000

pub type Seats = Size where 1 <= it <= max_seats

// Says that `won` is a result that the rule allows, with ties broken in any way: every seat is
// given out, and no party's next quotient beats one that won a seat.
pub spec fn is_allocation(votes: [Size], seats: Int, won: [Size]) -> Bool {
  won.size == votes.size and won.sum() == seats and every holder in 0..votes.size {
    every rival in 0..votes.size {
      votes[rival] * won[holder] <= votes[holder] * (won[rival] + 1)
    }
  }
}

// The rule in the spec's own words: seats go one at a time, each to a party with the highest votes
// divided by one more than its seats so far.
pub spec fn is_dealt(votes: [Size], seats: Size, won: [Size]) -> Bool {
  if won.size != votes.size { return false }
  if seats == 0 {
    return every count in won { count == 0 }
  }

  any party in 0..won.size {
    won[party] > 0
      and is_dealt(votes, seats - 1, one_fewer(won, party))
      and is_next(votes, one_fewer(won, party), party)
  }
}

spec fn one_fewer(won: [Size], party: Int) -> [Size] {
  require 0 <= party < won.size, won[party] > 0

  won.with_item_at(party, won[party] - 1)
}

spec fn is_next(votes: [Size], won: [Size], party: Int) -> Bool {
  require won.size == votes.size, 0 <= party < votes.size

  every rival in 0..votes.size {
    votes[rival] * (won[party] + 1) <= votes[party] * (won[rival] + 1)
  }
}

// Every claim about seats rests on `is_allocation`, so it has to allow just what the spec does.
pub proof fn allocations_are_dealt(votes: [Size], seats: Size, won: [Size]) {
  decreases seats

  claim is_allocation(votes, seats, won) == is_dealt(votes, seats, won)

  if seats > 0 and won.size == votes.size {
    prove every party in 0..won.size {
      if won[party] > 0 {
        is_allocation(votes, seats - 1, one_fewer(won, party))
          == is_dealt(votes, seats - 1, one_fewer(won, party))
      }
    } by {
      allocations_are_dealt(votes, seats - 1, one_fewer(won, party))
    }

    // The seat that was won with the lowest quotient can be the last one dealt.
    if is_allocation(votes, seats, won) and lowest_seated(votes, won, won.size) is some(party) {
      prove is_allocation(votes, seats - 1, one_fewer(won, party))
      prove is_next(votes, one_fewer(won, party), party)
    }
  }
}

// Says that some way of breaking the ties gives the party exactly `count` seats.
pub spec fn can_get(votes: [Size], seats: Int, party: Int, count: Int) -> Bool {
  0 <= party < votes.size
    and any drawn: List<Size> { is_allocation(votes, seats, drawn) and drawn[party] == count }
}

// Returns the first of the parties that have the highest votes / (seats so far + 1).
fn next_winner(votes: [Size], won: [Size]) -> Size {
  require votes.size > 0, won.size == votes.size

  claim result < votes.size
  claim every rival in 0..votes.size {
    votes[rival] * (won[result] + 1) <= votes[result] * (won[rival] + 1)
  }

  var best: Size = 0
  for party in 1..votes.size {
    if i128(votes[party]) * (won[best] + 1) > i128(votes[best]) * (won[party] + 1) { best = party }
  }

  best
}

// This breaks ties by position, so it stays private, and `allocate` takes those seats back.
fn deal(votes: [Size], seats: Seats) -> List<Size> {
  require votes.size > 0

  claim is_allocation(votes, seats, result)

  var won = List.filled(votes.size, Size(0))
  for given in 0..seats {
    invariant is_allocation(votes, given, won)

    winner = next_winner(votes, won)
    won[winner] += 1
  }

  won
}

// Whether the rival's next quotient equals the one that won the holder's last seat.
fn is_level(votes: [Size], won: [Size], holder: Size, rival: Size) -> Bool {
  require won.size == votes.size, holder < votes.size, rival < votes.size

  won[holder] > 0 and i128(votes[rival]) * won[holder] == i128(votes[holder]) * (won[rival] + 1)
}

// The seats that a party wins outright, and whether it's in a tie for one more.
pub data Award { seats: Size, is_tied: Bool = false }

fn award_of(votes: [Size], won: [Size], party: Size) -> Award {
  require won.size == votes.size, party < votes.size

  spec could_lose = any other in 0..votes.size { is_level(votes, won, party, other) }
  spec could_gain = any other in 0..votes.size { is_level(votes, won, other, party) }
  claim result.seats == if could_lose { won[party] - 1 } else { won[party] }
  claim result.is_tied == (could_lose or could_gain)

  for other in 0..votes.size {
    if is_level(votes, won, party, other) { return Award { seats: won[party] - 1, is_tied: true } }
  }

  for other in 0..votes.size {
    if is_level(votes, won, other, party) { return Award { seats: won[party], is_tied: true } }
  }

  Award { seats: won[party] }
}

// Says that the seats which nobody wins outright are left for a tie, with more parties than seats.
pub spec fn accounts_for(awards: [Award], seats: Int) -> Bool {
  left = seats - awards.sum(award => award.seats)
  tied = awards.count(award => award.is_tied)
  if tied == 0 { left == 0 } else { 0 < left < tied }
}

// Returns each party's award. Nobody has a seat until there's a vote.
pub fn allocate(votes: [Size], seats: Seats) -> List<Award> {
  claim result.size == votes.size

  // However ties are broken, a party gets the seats that it's shown with.
  claim every drawn: List<Size> {
    if is_allocation(votes, seats, drawn) {
      every party, award in result { drawn[party] >= award.seats }
    }
  }

  // It gets no more than those, unless it's shown as tied.
  claim every drawn: List<Size> {
    if is_allocation(votes, seats, drawn) and votes.any(count => count > 0) {
      every party, award in result { award.is_tied or drawn[party] == award.seats }
    }
  }

  // A tie is for one seat, and is real: it can be broken for the party, and against it.
  claim if votes.any(count => count > 0) {
    every party, award in result {
      every count: Size {
        can_get(votes, seats, party, count)
          == (count == award.seats or (award.is_tied and count == award.seats + 1))
      }
    }
  }

  // Every seat is either won outright, or one of too few for the parties that are tied.
  claim if votes.any(count => count > 0) {
    accounts_for(result, seats)
  } else {
    every award in result { award.seats == 0 and not award.is_tied }
  }

  // A party with no votes has no seat, and no part in a tie.
  claim every party, award in result {
    votes[party] > 0 or (award.seats == 0 and not award.is_tied)
  }

  if votes.all(count => count == 0) { return List.filled(votes.size, Award { seats: 0 }) }
  won = deal(votes, seats)
  awards = List.filled_by(votes.size, party => award_of(votes, won, party))
  prove every drawn: List<Size> {
    every party, award in awards {
      if is_allocation(votes, seats, drawn) {
        drawn[party] == award.seats or (award.is_tied and drawn[party] == award.seats + 1)
      }
    }
  } by {
    only_ties_differ(votes, seats, won, drawn, party)
  }

  prove every party, award in awards {
    can_get(votes, seats, party, award.seats)
      and (not award.is_tied or can_get(votes, seats, party, award.seats + 1))
  } by {
    ties_go_either_way(votes, seats, won, party)
  }

  proof ties_take_the_rest(votes, seats, won, awards)

  awards
}
