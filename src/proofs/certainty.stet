// The lemmas behind the claims in certainty.stet.
part of certainty

proof fn pooling_never_hurts(target: Quotient, ending: [Size], won: [Size]) {
  require won.size == ending.size
  require every at in 0..won.size { won[at] * target.votes <= ending[at] * target.seat }

  claim won.sum() * target.votes <= ending.sum() * target.seat

  if won.size > 0 {
    pooling_never_hurts(target, ending[..won.size - 1], won[..won.size - 1])
  }
}

// If the party ended without the target's seat, the other parties' seats would be an attack on it.
proof fn survivor_is_seated(
  target: Quotient,
  votes: [Size],
  seats: Int,
  outstanding: Int,
  party: Size,
  ending: List<Size>,
  won: List<Size>,
) {
  require party < votes.size <= 1 << 48, target.votes == votes[party]
  require survives(target, votes.without(party), seats, outstanding)
  require is_ending(votes, outstanding, ending), is_allocation(ending, seats, won)

  claim won[party] >= target.seat

  if won[party] < target.seat {
    prove is_attack(target, votes.without(party), ending.without(party), won.without(party))
  }
}
