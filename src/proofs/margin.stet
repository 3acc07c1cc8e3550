// The lemmas behind the claims in margin.stet.
part of margin

spec fn outright(awards: [Award]) -> [Size] { awards.map(award => award.seats) }

// The extra votes that lift the party's next quotient above the holder's last one.
spec fn to_pass(votes: [Size], awards: [Award], holder: Size, party: Size) -> Int {
  require awards.size == votes.size, party < votes.size, holds_last_seat(votes, awards, holder)

  votes[holder] * (awards[party].seats + 1) / awards[holder].seats + 1 - votes[party]
}

// Says that some party reaches the threshold, and that every seat is won outright by one that does.
spec fn is_settled(votes: [Size], seats: Int, awards: [Award], threshold: Threshold) -> Bool {
  counted = qualifying(threshold, votes)
  awards.size == votes.size
    and is_allocation(counted, seats, outright(awards))
    and every party, award in awards { award.seats == 0 or counted[party] > 0 }
}

proof fn without_ties(votes: [Size], seats: Seats, awards: [Award], threshold: Threshold) {
  require votes.size <= 1 << 48, awards == allocation.allocate(qualifying(threshold, votes), seats)
  require every award in awards { not award.is_tied }

  spec counted = qualifying(threshold, votes)
  claim if counted.any(count => count > 0) {
    is_settled(votes, seats, awards, threshold)
      and any party in 0..votes.size { holds_last_seat(votes, awards, party) }
  }

  if counted.any(count => count > 0) {
    prove allocation.some_allocation(counted, seats) == outright(awards)
    prove allocation.lowest_seated(votes, outright(awards), votes.size) is some(party)
      and holds_last_seat(votes, awards, party)
  }
}

// Until the party passes the holder, the seats may stay as they are. After that the holder loses
// one, and every other party's next quotient is too low to take it.
proof fn passing_gains_a_seat(
  votes: [Size],
  seats: Seats,
  awards: [Award],
  holder: Size,
  party: Size,
  total: Size,
) {
  require awards.size == votes.size, party < votes.size <= 1 << 48, total >= votes[party]
  require is_allocation(votes, seats, outright(awards))
  require holds_last_seat(votes, awards, holder), holder != party

  spec passes = total * awards[holder].seats > votes[holder] * (awards[party].seats + 1)
  claim gains_with(votes, seats, awards, party, total, 0) == passes

  won = outright(awards)
  raised = votes.with_item_at(party, total)
  if passes {
    prove every drawn: List<Size> {
      if is_allocation(raised, seats, drawn) { drawn[party] > won[party] }
    } by {
      if drawn[party] <= won[party] {
        other = allocation.gainer(won, drawn, holder)
        prove total * (won[other] + 1) <= votes[other] * (won[party] + 1)
      }
    }
  } else {
    prove is_allocation(raised, seats, won)
  }
}

proof fn to_pass_is_exact(votes: [Size], seats: Seats, awards: [Award], holder: Size, party: Size) {
  require awards.size == votes.size, party < votes.size <= 1 << 48, holder != party
  require is_settled(votes, seats, awards, 0), holds_last_seat(votes, awards, holder)

  spec need = to_pass(votes, awards, holder, party)
  claim is_need(votes, seats, awards, party, 0, need)

  prove every total: Size {
    if total >= votes[party] {
      gains_with(votes, seats, awards, party, total, 0) == (total >= votes[party] + need)
    }
  } by {
    passing_gains_a_seat(votes, seats, awards, holder, party, total)
  }
}

// A party gains nothing with the votes that it has, and does gain with more than all that are
// counted.
proof fn gain_is_between(
  votes: [Size],
  seats: Seats,
  awards: [Award],
  holder: Size,
  party: Size,
  threshold: Threshold,
  total: Size,
) {
  require awards.size == votes.size, party < votes.size <= 1 << 48, total > votes.sum()
  require is_settled(votes, seats, awards, threshold)
  require holds_last_seat(votes, awards, holder), holder != party

  claim not gains_with(votes, seats, awards, party, votes[party], threshold)
  claim total > votes[party] and gains_with(votes, seats, awards, party, total, threshold)

  won = outright(awards)
  before = qualifying(threshold, votes)
  after = qualifying(threshold, votes.with_item_at(party, total))
  rivals_only_drop_out(votes, party, threshold, votes[party], total)
  prove after[party] == total
  prove every drawn: List<Size> {
    if is_allocation(after, seats, drawn) { drawn[party] > won[party] }
  } by {
    if drawn[party] <= won[party] {
      other = if drawn[holder] < won[holder] {
        allocation.gainer(won, drawn, holder)
      } else {
        holder
      }

      prove other != party and drawn[other] >= max(won[other], 1)
      prove votes.with_item_at(party, 0)[other] <= votes.with_item_at(party, 0).sum()
      prove total > before[party] + before[other]
      prove total * drawn[other] <= after[other] * (drawn[party] + 1)
      prove total * drawn[other] <= before[other] * (won[party] + 1)
      prove before[other] * won[party] <= before[party] * drawn[other]
    }
  }
}

// As a party's total rises, so does its share, and every other party's falls.
proof fn rivals_only_drop_out(
  votes: [Size],
  party: Size,
  threshold: Threshold,
  low: Size,
  high: Size,
) {
  require party < votes.size, low <= high

  spec before = qualifying(threshold, votes.with_item_at(party, low))
  spec after = qualifying(threshold, votes.with_item_at(party, high))
  claim before[party] == 0 or after[party] == high
  claim every other in 0..votes.size { other == party or after[other] <= before[other] }
}

proof fn more_votes_keep_a_gain(
  votes: [Size],
  seats: Seats,
  awards: [Award],
  party: Size,
  threshold: Threshold,
  low: Size,
  high: Size,
) {
  require awards.size == votes.size, party < votes.size, 2 <= votes.size <= 1 << 48

  spec has_gained = low < high and gains_with(votes, seats, awards, party, low, threshold)
  claim if has_gained { gains_with(votes, seats, awards, party, high, threshold) }

  if has_gained {
    before = qualifying(threshold, votes.with_item_at(party, low))
    after = qualifying(threshold, votes.with_item_at(party, high))
    rivals_only_drop_out(votes, party, threshold, low, high)
    won = allocation.earned_allocation(before, seats, party)
    prove before[party] == low and after[party] == high
    prove every drawn: List<Size> {
      if is_allocation(after, seats, drawn) { drawn[party] >= won[party] }
    } by {
      if drawn[party] < won[party] {
        other = allocation.gainer(won, drawn, party)
        prove high * drawn[other] <= after[other] * (drawn[party] + 1)
        prove high * drawn[other] <= before[other] * won[party]
      }
    }
  }
}
