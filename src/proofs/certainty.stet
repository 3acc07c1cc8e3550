// The lemmas behind the claims in certainty.stet.
part of certainty

proof fn pooling_never_hurts(target: Quotient, ending: [Size], won: [Size]) {
  require won.size == ending.size
  require every at in 0..won.size { won[at] * target.votes <= ending[at] * target.seat }

  claim won.sum() * target.votes <= ending.sum() * target.seat

  if won.size > 0 {
    pooling_never_hurts(target, ending[..won.size - 1], won[..won.size - 1])
  }
}

proof fn seats_are_strength(target: Quotient, bar: Int, totals: [Size], won: [Size]) {
  require won.size == totals.size
  require every at in 0..won.size {
    won[at] == 0 or (totals[at] >= bar and won[at] * target.votes <= totals[at] * target.seat)
  }

  claim won.sum() <= strength(target, bar, totals)

  if won.size > 0 {
    seats_are_strength(target, bar, totals[..won.size - 1], won[..won.size - 1])
  }
}

// If the party ended without the target's seat, the other parties' seats would defeat it.
proof fn unseated_is_defeated(
  target: Quotient,
  seats: Int,
  party: Size,
  threshold: Threshold,
  ending: [Size],
  won: [Size],
) {
  require party < ending.size,
    target.votes <= ending[party],
    reaches(threshold, ending[party], ending.sum())
  require is_allocation(qualifying(threshold, ending), seats, won), won[party] < target.seat

  claim is_defeat(target, seats, threshold, ending.without(party))

  counted = qualifying(threshold, ending)
  bar = bar_at(threshold, target.votes + ending.without(party).sum())
  prove every at in 0..won.size {
    won[at] == 0 or (ending[at] >= bar and won[at] * target.votes <= ending[at] * target.seat)
  } by {
    prove counted[party] * won[at] <= counted[at] * (won[party] + 1)
  }

  seats_are_strength(target, bar, ending.without(party), won.without(party))
}

proof fn survivor_is_seated(
  target: Quotient,
  votes: [Size],
  seats: Int,
  outstanding: Int,
  party: Size,
  threshold: Threshold,
) {
  require party < votes.size <= 1 << 48, target.votes == votes[party]
  require reaches(threshold, votes[party], votes.sum() + outstanding)
  require not can_defeat(target, votes.without(party), seats, outstanding, threshold)

  claim every ending: List<Size> {
    every won: List<Size> {
      if is_ending(votes, outstanding, ending)
          and is_allocation(qualifying(threshold, ending), seats, won) {
        won[party] >= target.seat
      }
    }
  } by {
    if won[party] < target.seat {
      unseated_is_defeated(target, seats, party, threshold, ending, won)
    }
  }
}

proof fn matches_are_final(target: Quotient, rivals: [Size], seats: Int) {
  require rivals.sum(rival => target.matched_by(rival)) <= seats - target.seat

  claim survives(target, rivals, seats, 0)

  may_end_now(rivals, 0)
  prove every ending: List<Size> {
    every won: List<Size> {
      if is_attack(target, rivals, ending, won) and ending.sum() <= rivals.sum() {
        won.sum() <= seats - target.seat
      }
    }
  } by {
    seats_are_strength(target, 0, rivals, won)
  }
}

proof fn no_gain_is_free(target: Quotient, rivals: [Size], end: Int, count: Int, price: Int) {
  require 0 <= end <= rivals.size

  claim if count <= 0 and price >= 0 { costs_at_most(target, rivals, end, count, price) }

  if end > 0 {
    no_gain_is_free(target, rivals, end - 1, count - gained(target, rivals[end - 1], 0), price - 0)
  }
}

proof fn easier_is_possible(
  target: Quotient,
  rivals: [Size],
  end: Int,
  count: Int,
  price: Int,
  fewer: Int,
  budget: Int,
) {
  require 0 <= end <= rivals.size
  decreases end

  claim if costs_at_most(target, rivals, end, count, price) and fewer <= count and budget >= price {
    costs_at_most(target, rivals, end, fewer, budget)
  }

  if end > 0 and costs_at_most(target, rivals, end, count, price) {
    extra = last_extra(target, rivals, end, count, price)
    own = gained(target, rivals[end - 1], extra)
    easier_is_possible(
      target,
      rivals,
      end - 1,
      count - own,
      price - extra,
      fewer - own,
      budget - extra,
    )
  }
}

// The part of the price that goes to the last of the first `end` rivals.
spec fn last_extra(target: Quotient, rivals: [Size], end: Int, count: Int, price: Int) -> Int {
  require 0 < end <= rivals.size, costs_at_most(target, rivals, end, count, price)

  claim 0 <= result <= price
  claim costs_at_most(
    target,
    rivals,
    end - 1,
    count - gained(target, rivals[end - 1], result),
    price - result,
  )

  range_list(0, price + 1).find_where(extra => {
    costs_at_most(
      target,
      rivals,
      end - 1,
      count - gained(target, rivals[end - 1], extra),
      price - extra,
    )
  }) else 0
}

// This rival gains `portion` of the quotients with `extra` votes, and the earlier ones gain the
// rest.
proof fn rival_joins(
  target: Quotient,
  rivals: [Size],
  at: Int,
  count: Int,
  price: Int,
  portion: Int,
  extra: Int,
) {
  require 0 <= at < rivals.size, extra >= 0, gained(target, rivals[at], extra) >= portion
  require costs_at_most(target, rivals, at, count - portion, price - extra)

  claim costs_at_most(target, rivals, at + 1, count, price)

  rest = count - gained(target, rivals[at], extra)
  easier_is_possible(target, rivals, at, count - portion, price - extra, rest, price - extra)
}

// Each rival gains one quotient, apart from the first, which gains all the rest.
proof fn rounding_costs_little(target: Quotient, rivals: [Size], end: Int, count: Int, price: Int) {
  require 0 < end <= rivals.size
  decreases end

  spec needed = rivals[..end].sum(rival => target.matched_by(rival)) + count
  spec is_enough = count >= end
    and needed * target.votes <= (rivals[..end].sum() + price - (end - 1)) * target.seat
  claim if is_enough { costs_at_most(target, rivals, end, count, price) }

  if is_enough and end == 1 { rival_joins(target, rivals, 0, count, price, count, price) }
  if is_enough and end > 1 {
    last = rivals[end - 1]
    extra = ((matching(target, last) + 1) * target.votes + target.seat - 1) / target.seat - last
    rounding_costs_little(target, rivals, end - 1, count - 1, price - extra)
    rival_joins(target, rivals, end - 1, count, price, 1, extra)
  }
}

// The totals of the first `end` rivals once they've gained `count` quotients.
spec fn grown(target: Quotient, rivals: [Size], end: Int, count: Int, price: Int) -> [Size] {
  require 0 <= end <= rivals.size, costs_at_most(target, rivals, end, count, price)
  require has_room(rivals, price)
  decreases end

  claim result.size == end and every at in 0..end { result[at] >= rivals[at] }
  claim result.sum() <= rivals[..end].sum() + price
  claim result.sum(rival => target.matched_by(rival))
    >= rivals[..end].sum(rival => target.matched_by(rival)) + count

  if end == 0 { return [] }
  last = rivals[end - 1]
  extra = last_extra(target, rivals, end, count, price)
  grown(target, rivals, end - 1, count - gained(target, last, extra), price - extra)
    + [Size(last + extra)]
}

// The ending and its allocation show what the party can fall to.
proof fn falls_in(
  votes: [Size],
  seats: Int,
  outstanding: Int,
  party: Size,
  count: Int,
  threshold: Threshold,
  ending: [Size],
  won: [Size],
) {
  require party < votes.size <= 1 << 48
  require is_ending(votes, outstanding, ending),
    is_allocation(qualifying(threshold, ending), seats, won),
    won[party] <= count

  claim can_fall_to(votes, seats, outstanding, party, count, threshold)
}

// No party is sure of more seats than there are, and one that can miss the threshold is sure of
// none.
proof fn sure_of_no_more(
  votes: [Size],
  seats: Seats,
  outstanding: Size,
  party: Size,
  threshold: Threshold,
) {
  require party < votes.size, 2 <= votes.size <= 1 << 48

  spec most = if reaches(threshold, votes[party], votes.sum() + outstanding) { seats } else { 0 }
  claim if has_room(votes, outstanding) {
    can_fall_to(votes, seats, outstanding, party, most, threshold)
  }

  if has_room(votes, outstanding) {
    ending = all_vote_for(votes, outstanding, if party == 0 { 1 } else { 0 })
    won = allocation.earned_allocation(qualifying(threshold, ending), seats, party)
    falls_in(votes, seats, outstanding, party, most, threshold, ending, won)
  }
}

pub spec fn all_vote_for(votes: [Size], outstanding: Size, party: Size) -> List<Size> {
  require party < votes.size <= 1 << 48, has_room(votes, outstanding)

  claim is_ending(votes, outstanding, result) and result.sum() == votes.sum() + outstanding

  votes.with_item_at(party, votes[party] + outstanding)
}

// A rival over the bar that has more matching quotients than seats.
spec fn passed_over(target: Quotient, bar: Int, totals: [Size], won: [Size]) -> Int {
  require won.size == totals.size, won.sum() < strength(target, bar, totals)

  claim 0 <= result < won.size
    and totals[result] >= bar
    and (won[result] + 1) * target.votes <= totals[result] * target.seat

  last = won.size - 1
  if totals[last] >= bar and won[last] < matching(target, totals[last]) {
    last
  } else {
    passed_over(target, bar, totals[..last], won[..last])
  }
}

// An allocation that leaves the party without the target's seat. If the first one that's tried has
// it, a rival is level with it.
spec fn unseating(
  target: Quotient,
  seats: Seats,
  party: Size,
  threshold: Threshold,
  ending: [Size],
) -> [Size] {
  require party < ending.size <= 1 << 48, target.votes == ending[party]
  require reaches(threshold, ending[party], ending.sum())
  require is_defeat(target, seats, threshold, ending.without(party))

  claim is_allocation(qualifying(threshold, ending), seats, result) and result[party] < target.seat

  counted = qualifying(threshold, ending)
  won = allocation.some_allocation(counted, seats)
  if won[party] < target.seat { return won }

  prove target.votes + ending.without(party).sum() == ending.sum()
  at = passed_over(
    target,
    bar_at(threshold, ending.sum()),
    ending.without(party),
    won.without(party),
  )
  rival = if at < party { at } else { at + 1 }
  prove counted[party] == target.votes
  prove (won[rival] + 1) * target.votes <= ending[rival] * target.seat
  prove counted[rival] == ending[rival]
  prove counted[rival] * won[party] <= counted[party] * (won[rival] + 1)
  prove won[party] == target.seat
  allocation.handed_over(counted, seats, won, party, rival)
}

proof fn fallen_is_unseated(
  target: Quotient,
  votes: [Size],
  seats: Seats,
  outstanding: Size,
  party: Size,
  threshold: Threshold,
) {
  require party < votes.size <= 1 << 48, target.votes == votes[party]
  require reaches(threshold, votes[party], votes.sum() + outstanding)

  claim if can_defeat(target, votes.without(party), seats, outstanding, threshold) {
    can_fall_to(votes, seats, outstanding, party, target.seat - 1, threshold)
  }

  prove every totals: List<Size> {
    if is_ending(votes.without(party), outstanding, totals)
        and is_defeat(target, seats, threshold, totals) {
      can_fall_to(votes, seats, outstanding, party, target.seat - 1, threshold)
    }
  } by {
    ending = totals[..party] + [votes[party]] + totals[party..]
    prove ending.without(party) == totals
    prove is_ending(votes, outstanding, ending)
    won = unseating(target, seats, party, threshold, ending)
    falls_in(votes, seats, outstanding, party, target.seat - 1, threshold, ending, won)
  }
}

// The count may end as it stands, and with nobody outstanding it has to.
pub proof fn may_end_now(votes: [Size], outstanding: Size) {
  claim is_ending(votes, outstanding, votes)
  claim every ending: List<Size> {
    if outstanding == 0 and is_ending(votes, outstanding, ending) { ending == votes }
  }
}
