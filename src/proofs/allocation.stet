// The lemmas behind the claims in allocation.stet.
part of allocation

// If two allocations differ for a party, another party makes up the difference, and they're level.
proof fn only_ties_differ(votes: [Size], seats: Int, won: [Size], drawn: [Size], party: Size) {
  require is_allocation(votes, seats, won), is_allocation(votes, seats, drawn), party < votes.size
  require votes.any(count => count > 0)

  claim won[party] - 1 <= drawn[party] <= won[party] + 1
  claim drawn[party] >= won[party]
    or any other in 0..votes.size { is_level(votes, won, party, other) }
  claim drawn[party] <= won[party]
    or any other in 0..votes.size { is_level(votes, won, other, party) }

  if drawn[party] < won[party] {
    other = gainer(won, drawn, party)
    prove is_level(votes, won, party, other)
    prove votes[party] > 0
    prove votes[other] > 0
  }

  if drawn[party] > won[party] {
    other = gainer(drawn, won, party)
    prove is_level(votes, won, other, party)
    prove votes[other] > 0
    prove votes[party] > 0
  }
}

// A party that gains seats when `loser` loses some.
pub spec fn gainer(before: [Size], after: [Size], loser: Size) -> Int {
  require before.size == after.size, before.sum() == after.sum()
  require loser < before.size, after[loser] < before[loser]

  claim 0 <= result < before.size and after[result] > before[result]

  range_list(0, before.size).find_where(party => after[party] > before[party]) else loser
}

// A seat can go to a rival whose next quotient is level with it.
pub spec fn handed_over(
  votes: [Size],
  seats: Seats,
  won: [Size],
  holder: Size,
  rival: Size,
) -> [Size] {
  require is_allocation(votes, seats, won), holder < votes.size, rival < votes.size, holder != rival
  require won[holder] > 0, votes[rival] * won[holder] == votes[holder] * (won[rival] + 1)

  claim is_allocation(votes, seats, result)
  claim result[holder] == won[holder] - 1 and result[rival] == won[rival] + 1

  prove every other in 0..votes.size {
    votes[other] * (won[rival] + 1) <= votes[rival] * (won[other] + 1)
  }

  prove every other in 0..votes.size { votes[holder] * won[other] <= votes[other] * won[holder] }

  won.with_item_at(holder, won[holder] - 1).with_item_at(rival, won[rival] + 1)
}

proof fn ties_go_either_way(votes: [Size], seats: Seats, won: List<Size>, party: Size) {
  require is_allocation(votes, seats, won), party < votes.size <= 1 << 48
  require votes.any(count => count > 0)

  claim can_get(votes, seats, party, won[party])
  claim every other in 0..votes.size {
    if is_level(votes, won, party, other) { can_get(votes, seats, party, won[party] - 1) }
  } by {
    prove is_allocation(votes, seats, handed_over(votes, seats, won, party, other))
  }

  claim every other in 0..votes.size {
    if is_level(votes, won, other, party) { can_get(votes, seats, party, won[party] + 1) }
  } by {
    prove is_allocation(votes, seats, handed_over(votes, seats, won, other, party))
  }
}

// Says that each party has its award, and perhaps the seat that it's tied for.
spec fn is_within(awards: [Award], won: [Size]) -> Bool {
  won.size == awards.size and every party, award in awards {
    won[party] == award.seats or (award.is_tied and won[party] == award.seats + 1)
  }
}

proof fn adds_up(awards: [Award], won: [Size]) {
  require is_within(awards, won)

  spec left = won.sum() - awards.sum(award => award.seats)
  spec tied = awards.count(award => award.is_tied)
  claim 0 <= left <= tied
  claim every party, award in awards {
    if award.is_tied {
      if won[party] == award.seats { left < tied } else { left > 0 }
    }
  }

  if won.size > 0 { adds_up(awards[..won.size - 1], won[..won.size - 1]) }
}

// A tied party can win, so a seat is left. It can also lose, so there isn't one for each.
proof fn ties_take_the_rest(votes: [Size], seats: Seats, won: [Size], awards: [Award]) {
  require won.sum() == seats, is_within(awards, won)
  require every drawn: List<Size> {
    if is_allocation(votes, seats, drawn) { is_within(awards, drawn) }
  }

  require every party, award in awards {
    if award.is_tied {
      can_get(votes, seats, party, award.seats) and can_get(votes, seats, party, award.seats + 1)
    }
  }

  claim accounts_for(awards, seats)

  if awards.find_where(award => award.is_tied) is some(party) {
    left = seats - awards.sum(award => award.seats)
    tied = awards.count(award => award.is_tied)
    prove every drawn: List<Size> {
      if is_allocation(votes, seats, drawn) {
        if drawn[party] == awards[party].seats { left < tied } else { left > 0 }
      }
    } by {
      adds_up(awards, drawn)
    }
  }
}

pub spec fn some_allocation(votes: [Size], seats: Seats) -> List<Size> {
  require 0 < votes.size <= 1 << 48

  claim is_allocation(votes, seats, result)

  deal(votes, seats)
}

// An allocation in which the party has no seat unless it has votes, even if nobody has any.
pub spec fn earned_allocation(votes: [Size], seats: Seats, party: Size) -> List<Size> {
  require party < votes.size, 2 <= votes.size <= 1 << 48

  claim is_allocation(votes, seats, result) and (votes[party] > 0 or result[party] == 0)

  if votes.any(count => count > 0) { return some_allocation(votes, seats) }
  votes.with_item_at(if party == 0 { 1 } else { 0 }, seats)
}

// The party with the lowest winning quotient among the first `end`, if any of them has a seat.
pub spec fn lowest_seated(votes: [Size], won: [Size], end: Int) -> Int? {
  require won.size == votes.size, 0 <= end <= votes.size

  claim if result is some(party) {
    0 <= party < end
      and won[party] > 0
      and every other in 0..end { votes[party] * won[other] <= votes[other] * won[party] }
  } else {
    every other in 0..end { won[other] == 0 }
  }

  if end == 0 { return none }
  last = end - 1
  earlier = lowest_seated(votes, won, last)
  if won[last] == 0 { return earlier }
  party = earlier else return last
  if votes[party] * won[last] <= votes[last] * won[party] { party } else { last }
}
