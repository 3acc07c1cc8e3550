// The lemmas behind certainty.stet's search over the rivals to lift and the turnout.
part of certainty

proof fn crowds_out_in(
  target: Quotient,
  rivals: [Size],
  seats: Int,
  extra: Int,
  bar: Int,
  ending: [Size],
) {
  require rivals.size <= 1 << 48
  require is_ending(rivals, extra, ending), strength(target, bar, ending) > seats - target.seat

  claim can_crowd_out(target, rivals, seats, extra, bar)
}

spec fn over_bar(totals: [Size], bar: Int) -> [Size] { totals.filter(total => total >= bar) }

// Says that no rival has crossed the bar on the way to this ending.
spec fn lifts_nobody(rivals: [Size], bar: Int, ending: [Size]) -> Bool {
  ending.size == rivals.size and every at in 0..rivals.size {
    ending[at] >= rivals[at] and (rivals[at] >= bar or ending[at] < bar)
  }
}

proof fn same_rivals_are_over(target: Quotient, rivals: [Size], bar: Int, ending: [Size]) {
  require lifts_nobody(rivals, bar, ending)

  claim is_ending(over_bar(rivals, bar), ending.sum() - rivals.sum(), over_bar(ending, bar))
  claim strength(target, bar, ending) == over_bar(ending, bar).sum(total => matching(target, total))

  if rivals.size > 0 {
    last = rivals.size - 1
    same_rivals_are_over(target, rivals[..last], bar, ending[..last])
    last_joins(rivals, bar)
    last_joins(ending, bar)
  }
}

proof fn last_joins(totals: [Size], bar: Int) {
  require totals.size > 0

  spec last = totals[totals.size - 1]
  spec earlier = over_bar(totals[..totals.size - 1], bar)
  claim over_bar(totals, bar) == if last >= bar { earlier + [last] } else { earlier }
}

// Each total's matching quotients, but no more than `seats` of them, so that the number is a Size.
spec fn taken(target: Quotient, totals: [Size], seats: Seats) -> [Size] {
  claim result.size == totals.size
  claim every at in 0..totals.size { result[at] * target.votes <= totals[at] * target.seat }
  claim result.sum() >= min(totals.sum(total => matching(target, total)), seats)

  last = totals.last() else return []
  taken(target, totals[..totals.size - 1], seats) + [Size(min(matching(target, last), seats))]
}

proof fn survivor_needs_a_lift(
  target: Quotient,
  rivals: [Size],
  seats: Seats,
  extra: Int,
  bar: Int,
  ending: [Size],
) {
  require rivals.size <= 1 << 48, target.seat <= seats
  require over_bar(rivals, bar).is_empty() or survives(target, over_bar(rivals, bar), seats, extra)
  require is_ending(rivals, extra, ending), lifts_nobody(rivals, bar, ending)

  claim strength(target, bar, ending) <= seats - target.seat

  same_rivals_are_over(target, rivals, bar, ending)
  totals = over_bar(ending, bar)
  prove is_attack(target, over_bar(rivals, bar), totals, taken(target, totals, seats))
}

// If an ending lifts another rival and not the nearest, the two can change places.
proof fn nearest_goes_first(
  target: Quotient,
  rivals: [Size],
  seats: Seats,
  extra: Int,
  bar: Size,
  nearest: Size,
  ending: [Size],
  other: Size,
) {
  require rivals.size <= 1 << 48, is_nearest(rivals, bar, nearest)
  require is_ending(rivals, extra, ending), strength(target, bar, ending) > seats - target.seat
  require other < rivals.size, rivals[other] < bar <= ending[other]

  spec left = extra - (bar - rivals[nearest])
  claim left >= 0 and can_crowd_out(target, rivals.with_item_at(nearest, bar), seats, left, bar)

  lifted = rivals.with_item_at(nearest, bar)
  if ending[nearest] < bar {
    swapped = ending.with_item_at(nearest, ending[other]).with_item_at(other, ending[nearest])
    crowds_out_in(target, lifted, seats, left, bar, swapped)
  }
}

// If the rivals that are over the bar aren't enough, any attack may as well lift the nearest.
proof fn lifting_loses_nothing(
  target: Quotient,
  rivals: [Size],
  seats: Seats,
  extra: Int,
  bar: Size,
  next: Size?,
) {
  require rivals.size <= 1 << 48, target.seat <= seats, is_nearest(rivals, bar, next)
  require over_bar(rivals, bar).is_empty() or survives(target, over_bar(rivals, bar), seats, extra)

  spec can_after_lift = next is some(nearest)
    and extra >= bar - rivals[nearest]
    and can_crowd_out(
      target,
      rivals.with_item_at(nearest, bar),
      seats,
      extra - (bar - rivals[nearest]),
      bar,
    )
  claim can_crowd_out(target, rivals, seats, extra, bar) == can_after_lift

  prove every ending: List<Size> {
    if is_ending(rivals, extra, ending) and strength(target, bar, ending) > seats - target.seat {
      can_after_lift
    }
  } by {
    crossing = range_list(0, rivals.size).find_where(at => rivals[at] < bar <= ending[at])
    if crossing is some(other) and next is some(first) {
      nearest_goes_first(target, rivals, seats, extra, bar, first, ending, other)
    } else {
      survivor_needs_a_lift(target, rivals, seats, extra, bar, ending)
    }
  }
}

// Gives the rivals that are over the bar these totals, and leaves the others as they are.
spec fn spread(target: Quotient, rivals: [Size], bar: Int, totals: [Size]) -> [Size] {
  require totals.size == over_bar(rivals, bar).size
  require every at in 0..totals.size { totals[at] >= over_bar(rivals, bar)[at] }

  claim is_ending(rivals, totals.sum() - over_bar(rivals, bar).sum(), result)
  claim strength(target, bar, result) == totals.sum(total => target.matched_by(total))

  last = rivals.last() else return []
  earlier = rivals[..rivals.size - 1]
  proof last_joins(rivals, bar)
  if last < bar { return spread(target, earlier, bar, totals) + [last] }
  spread(target, earlier, bar, totals[..totals.size - 1]) + [totals[totals.size - 1]]
}

proof fn fallen_is_crowded_out(
  target: Quotient,
  rivals: [Size],
  seats: Seats,
  extra: Size,
  bar: Int,
) {
  require rivals.size <= 1 << 48, can_fall(target, over_bar(rivals, bar), seats, extra)

  claim if has_room(rivals, extra) { can_crowd_out(target, rivals, seats, extra, bar) }

  if has_room(rivals, extra) {
    over = over_bar(rivals, bar)
    missing = seats - target.seat + 1 - over.sum(rival => target.matched_by(rival))
    totals = grown(target, over, over.size, missing, extra)
    crowds_out_in(target, rivals, seats, extra, bar, spread(target, rivals, bar, totals))
  }
}

proof fn lower_bar_helps_rivals(target: Quotient, low: Int, high: Int, totals: [Size]) {
  require low <= high

  claim strength(target, low, totals) >= strength(target, high, totals)
}

// Lifts each total that's at least `low` to `high`. That can't add more than it would to scale them
// all up in that ratio.
spec fn kept_over(target: Quotient, totals: [Size], low: Size, high: Size) -> [Size] {
  require low <= high

  claim result.size == totals.size and every at in 0..totals.size { result[at] >= totals[at] }
  claim result.sum() * low <= totals.sum() * high
  claim strength(target, high, result) >= strength(target, low, totals)

  last = totals.last() else return []
  raised: Size = if last >= low { max(last, high) } else { last }
  prove raised * low <= last * high
  prove matching(target, raised) >= matching(target, last)
  kept_over(target, totals[..totals.size - 1], low, high) + [raised]
}

// An attack that ends with the bar at or below this one can be made at this one, with the votes
// that it has room for.
proof fn higher_bar_pays_for_itself(
  target: Quotient,
  rivals: [Size],
  seats: Seats,
  threshold: Threshold,
  ending: [Size],
  bar: Size,
  extra: Int,
) {
  require rivals.size <= 1 << 48, threshold > 0
  require is_ending(rivals, ending.sum() - rivals.sum(), ending),
    is_defeat(target, seats, threshold, ending)
  require bar_at(threshold, target.votes + ending.sum()) <= bar
  require bar * 10_000 < threshold.units * (target.votes + rivals.sum() + extra + 1)

  claim can_crowd_out(target, rivals, seats, extra, bar)

  before = target.votes + ending.sum()
  low = bar_at(threshold, before)
  raised = kept_over(target, ending, low, bar)
  after = target.votes + raised.sum()
  prove low > 0

  // The total grows by no greater a ratio than the bar, so its share stays within the new bar.
  prove after * low <= before * bar
  prove threshold.units * after * low <= threshold.units * before * bar
  prove threshold.units * before * bar <= 10_000 * low * bar
}

// An attack that gets over the bar for its greatest turnout also gets over the real one.
proof fn crowding_out_defeats(
  target: Quotient,
  rivals: [Size],
  seats: Seats,
  outstanding: Size,
  threshold: Threshold,
  extra: Int,
  bar: Int,
) {
  require extra <= outstanding, bar_at(threshold, target.votes + rivals.sum() + extra) <= bar

  claim if can_crowd_out(target, rivals, seats, extra, bar) {
    can_defeat(target, rivals, seats, outstanding, threshold)
  }

  prove every ending: List<Size> {
    if is_ending(rivals, extra, ending) and strength(target, bar, ending) > seats - target.seat {
      is_ending(rivals, outstanding, ending) and is_defeat(target, seats, threshold, ending)
    }
  } by {
    lower_bar_helps_rivals(target, bar_at(threshold, target.votes + ending.sum()), bar, ending)
  }
}

// `fewer` is the most extra votes that leave the bar below its highest, if it can rise at all.
proof fn two_turnouts_are_enough(
  target: Quotient,
  rivals: [Size],
  seats: Seats,
  outstanding: Size,
  threshold: Threshold,
  bar: Size,
  fewer: Int?,
) {
  require rivals.size <= 1 << 48,
    bar == bar_at(threshold, target.votes + rivals.sum() + outstanding)
  require if fewer is some(extra) {
    extra >= 0
      and bar_at(threshold, target.votes + rivals.sum() + extra) < bar
      and bar <= bar_at(threshold, target.votes + rivals.sum() + extra + 1)
  } else {
    bar_at(threshold, target.votes + rivals.sum()) == bar
  }

  spec can_at_either = can_crowd_out(target, rivals, seats, outstanding, bar)
    or (fewer is some(extra) and can_crowd_out(target, rivals, seats, extra, bar - 1))
  claim can_defeat(target, rivals, seats, outstanding, threshold) == can_at_either
  claim if fewer is some(extra) { extra <= outstanding }

  crowding_out_defeats(target, rivals, seats, outstanding, threshold, outstanding, bar)
  if fewer is some(extra) {
    crowding_out_defeats(target, rivals, seats, outstanding, threshold, extra, bar - 1)
  }

  prove every ending: List<Size> {
    if is_ending(rivals, outstanding, ending) and is_defeat(target, seats, threshold, ending) {
      can_at_either
    }
  } by {
    own = bar_at(threshold, target.votes + ending.sum())
    if own < bar and fewer is some(extra) {
      higher_bar_pays_for_itself(target, rivals, seats, threshold, ending, bar - 1, extra)
    }
  }
}
