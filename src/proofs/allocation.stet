// The lemmas behind the claims in allocation.stet.
part of allocation

// If two allocations differ for a party, another party makes up the difference, and they're level.
proof fn only_ties_differ(votes: [Size], seats: Int, won: [Size], drawn: [Size], party: Size) {
  require is_allocation(votes, seats, won), is_allocation(votes, seats, drawn), party < votes.size
  require votes.any(count => count > 0)

  claim drawn[party] >= won[party] - 1
  claim drawn[party] >= won[party]
    or any other in 0..votes.size { is_level(votes, won, party, other) }
  claim drawn[party] <= won[party]
    or any other in 0..votes.size { is_level(votes, won, other, party) }

  if drawn[party] < won[party] {
    other = gainer(won, drawn, party)
    prove is_level(votes, won, party, other)
    prove votes[party] > 0
    prove votes[other] > 0
  }

  if drawn[party] > won[party] {
    other = gainer(drawn, won, party)
    prove is_level(votes, won, other, party)
  }
}

// A party that gains seats when `loser` loses some.
spec fn gainer(before: [Size], after: [Size], loser: Size) -> Int {
  require before.size == after.size, before.sum() == after.sum()
  require loser < before.size, after[loser] < before[loser]

  claim 0 <= result < before.size and after[result] > before[result]

  range_list(0, before.size).find_where(party => after[party] > before[party]) else loser
}
