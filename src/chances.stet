// Who gets in: whether each party will reach the threshold, won't, or is still in doubt.
part proofs/chances

import ./certainty { has_room, is_ending }
import ./threshold { Threshold, reaches }

pub table Mark | word: Str {
  surely_in    | "in"
  over         | "over"
  under        | "under"
  surely_out   | "out"
}

// Says that the count can end with the party reaching the threshold, or with it falling short.
pub spec fn can_end(
  threshold: Threshold,
  votes: [Size],
  outstanding: Int,
  party: Int,
  is_reaching: Bool,
) -> Bool {
  0 <= party < votes.size and any ending: List<Size> {
    is_ending(votes, outstanding, ending)
      and reaches(threshold, ending[party], ending.sum()) == is_reaching
  }
}

// Says what each mark promises.
pub spec fn is_true_mark(
  threshold: Threshold,
  votes: [Size],
  outstanding: Int,
  party: Int,
  mark: Mark,
) -> Bool {
  require 0 <= party < votes.size

  reaches_now = reaches(threshold, votes[party], votes.sum())
  can_reach = can_end(threshold, votes, outstanding, party, true)
  can_miss = can_end(threshold, votes, outstanding, party, false)
  match mark {
    :surely_in => not can_miss
    :over => reaches_now and can_miss
    :under => not reaches_now and can_reach
    :surely_out => not can_reach
  }
}

pub fn mark(threshold: Threshold, votes: [Size], outstanding: Size, party: Size) -> Mark {
  require votes.size >= 2, party < votes.size

  claim if has_room(votes, outstanding) or result is :surely_in | :surely_out {
    is_true_mark(threshold, votes, outstanding, party, result)
  }

  proof extremes_decide(threshold, votes, outstanding, party)
  (count, total) = (votes[party], votes.sum())
  if threshold.is_reached(count, total + outstanding) { return :surely_in }
  if threshold.is_reached(count, total) { return :over }
  if threshold.is_reached(count + outstanding, total + outstanding) { :under } else { :surely_out }
}
