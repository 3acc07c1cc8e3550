// The lemma behind the claim in chances.stet.
part of chances

// A party's share is highest if all who are outstanding vote for it, and lowest if they all vote
// for a rival.
proof fn extremes_decide(threshold: Threshold, votes: [Size], outstanding: Size, party: Size) {
  require party < votes.size, 2 <= votes.size <= 1 << 48

  spec at_best = reaches(threshold, votes[party] + outstanding, votes.sum() + outstanding)
  spec at_worst = reaches(threshold, votes[party], votes.sum() + outstanding)
  spec can_reach = can_end(threshold, votes, outstanding, party, true)
  spec can_miss = can_end(threshold, votes, outstanding, party, false)
  claim (at_best or not can_reach) and not (at_worst and can_miss)
  claim if has_room(votes, outstanding) { can_reach == at_best and can_miss != at_worst }

  prove every ending: List<Size> {
    if is_ending(votes, outstanding, ending) {
      if reaches(threshold, ending[party], ending.sum()) { at_best } else { not at_worst }
    }
  } by {
    prove ending.without(party).sum() >= votes.without(party).sum()
    prove ending[party] - votes[party] <= ending.sum() - votes.sum()
  }

  if has_room(votes, outstanding) {
    best = certainty.all_vote_for(votes, outstanding, party)
    worst = certainty.all_vote_for(votes, outstanding, if party == 0 { 1 } else { 0 })
    prove reaches(threshold, best[party], best.sum()) == at_best
    prove reaches(threshold, worst[party], worst.sum()) == at_worst
  }
}
