// Finds the seats that a party keeps even if every outstanding voter goes against it.
//
// It isn't enough to hand all of those votes to one rival, since two rivals that are each just
// short of a seat can do more harm by sharing them. So this looks for the worst split.
// With a threshold, those votes can also lift a rival over it, or raise it past the party.
part proofs/certainty, proofs/lifting

import ./allocation { Seats, is_allocation }
import ./threshold { Threshold, bar_at, qualifying, reaches }

// Says that the count could end with these totals. The outstanding voters may vote for anyone, or
// stay at home.
pub spec fn is_ending(votes: [Size], outstanding: Int, ending: [Size]) -> Bool {
  ending.size == votes.size
    and ending.sum() <= votes.sum() + outstanding
    and every party in 0..votes.size { ending[party] >= votes[party] }
}

// Says that some ending, with some way of breaking ties, leaves the party at most `count` seats.
pub spec fn can_fall_to(
  votes: [Size],
  seats: Int,
  outstanding: Int,
  party: Int,
  count: Int,
  threshold: Threshold,
) -> Bool {
  0 <= party < votes.size and any ending: List<Size> {
    any won: List<Size> {
      is_ending(votes, outstanding, ending)
        and is_allocation(qualifying(threshold, ending), seats, won)
        and won[party] <= count
    }
  }
}

// Says that each total would still be a Size with all of the outstanding votes.
pub spec fn has_room(votes: [Size], outstanding: Int) -> Bool {
  every count in votes { count + outstanding <= Size.largest() }
}

// The quotient votes / seat, with which a party would win its seat of that number.
data Quotient { votes: Size, seat: Seats } where votes > 0

// How many of a rival's quotients are at least this one. A tie counts for the rival.
fn Quotient.matched_by(self, rival: Size) -> i128 { i128(rival) * @seat / @votes }

// The fewest votes with which a rival has `count` quotients that are at least this one.
fn Quotient.votes_to_match(self, count: Int) -> i128 {
  require count >= 0

  claim (result - 1) * @seat < count * @votes <= result * @seat

  (i128(count) * @votes + @seat - 1) / @seat
}

// Says that the rivals' totals grow to `ending`, with which each has at least `won` quotients that
// match the target.
spec fn is_attack(target: Quotient, rivals: [Size], ending: [Size], won: [Size]) -> Bool {
  ending.size == rivals.size and won.size == rivals.size and every at in 0..rivals.size {
    ending[at] >= rivals[at] and won[at] * target.votes <= ending[at] * target.seat
  }
}

// Says that no attack with the outstanding votes crowds the target out of the seats.
spec fn survives(target: Quotient, rivals: [Size], seats: Int, outstanding: Int) -> Bool {
  every ending: List<Size> {
    every won: List<Size> {
      if is_attack(target, rivals, ending, won) and ending.sum() <= rivals.sum() + outstanding {
        won.sum() <= seats - target.seat
      }
    }
  }
}

// Says that the first `end` rivals can't gain `count` matching quotients for less than `price`.
spec fn costs_at_least(target: Quotient, rivals: [Size], end: Int, count: Int, price: Int) -> Bool {
  require 0 <= end <= rivals.size

  every ending: List<Size> {
    every won: List<Size> {
      if is_attack(target, rivals, ending, won)
          and (count == 0
            or won[..end].sum() >= rivals[..end].sum(rival => target.matched_by(rival)) + count) {
        price <= ending[..end].sum() - rivals[..end].sum()
      }
    }
  }
}

// Says that the first `end` rivals can gain `count` matching quotients for `price`.
spec fn costs_at_most(target: Quotient, rivals: [Size], end: Int, count: Int, price: Int) -> Bool {
  require 0 <= end <= rivals.size
  decreases end

  claim if result { price >= 0 }

  if end == 0 { return count <= 0 and price >= 0 }
  any extra in 0..price + 1 {
    costs_at_most(
      target,
      rivals,
      end - 1,
      count - gained(target, rivals[end - 1], extra),
      price - extra,
    )
  }
}

spec fn matching(target: Quotient, total: Int) -> Int { total * target.seat / target.votes }

// How many more quotients that match the target a rival gets from `extra` votes.
spec fn gained(target: Quotient, rival: Size, extra: Int) -> Int {
  matching(target, rival + extra) - matching(target, rival)
}

// Says that the rivals can crowd the target out of the seats with the outstanding votes.
spec fn can_fall(target: Quotient, rivals: [Size], seats: Int, outstanding: Int) -> Bool {
  missing = seats - target.seat + 1 - rivals.sum(rival => target.matched_by(rival))
  costs_at_most(target, rivals, rivals.size, missing, outstanding)
}

// For each number from 0 to `missing`, the extra votes that give this rival so many more quotients
// that match the target.
fn prices(target: Quotient, rival: Size, missing: Size) -> List<i128> {
  claim result.size == missing + 1 and result[0] == 0
  claim every more in 1..missing + 1 {
    (result[more] + rival - 1) * target.seat < (target.matched_by(rival) + more) * target.votes
  }

  claim every more, price in result { price >= 0 and gained(target, rival, price) >= more }

  matched = Int(target.matched_by(rival))
  List.filled_by(missing + 1, more => {
    if more == 0 { i128(0) } else { target.votes_to_match(matched + more) - rival }
  })
}

// The lowest price for `count` quotients, if they can be split between two lists of prices.
fn cheapest_split(first: [i128], second: [i128], count: Size) -> i128 {
  require count < first.size, count < second.size

  claim every portion in 0..count + 1 { result <= first[count - portion] + second[portion] }
  claim any portion in 0..count + 1 { result == first[count - portion] + second[portion] }

  var lowest = first[count] + second[0]
  for portion in 1..count + 1 {
    lowest = min(lowest, first[count - portion] + second[portion])
  }

  lowest
}

// Takes the lowest prices for the rivals before `at`, and returns them with that rival included.
fn with_rival(target: Quotient, rivals: [Size], at: Size, lowest: [i128]) -> List<i128> {
  require at < rivals.size, lowest.size > 0
  proved require every count, price in lowest { costs_at_least(target, rivals, at, count, price) }
  proved require every count, price in lowest { costs_at_most(target, rivals, at, count, price) }

  claim result.size == lowest.size
  claim every count, price in result { costs_at_least(target, rivals, at + 1, count, price) }
  claim every count, price in result { costs_at_most(target, rivals, at + 1, count, price) }

  own = prices(target, rivals[at], lowest.size - 1)
  joined = List.filled_by(lowest.size, count => cheapest_split(lowest, own, count))
  prove every count, price in joined { costs_at_least(target, rivals, at + 1, count, price) } by {
    prove every ending: List<Size> {
      every won: List<Size> {
        if is_attack(target, rivals, ending, won)
            and (count == 0
              or won[..at + 1].sum()
                >= rivals[..at + 1].sum(rival => target.matched_by(rival)) + count) {
          price <= ending[..at + 1].sum() - rivals[..at + 1].sum()
        }
      }
    } by {
      // An attack is this rival's portion of the quotients, and an attack by the earlier rivals.
      portion = min(max(won[at] - target.matched_by(rivals[at]), 0), count)
      prove own[portion] <= ending[at] - rivals[at]
      prove costs_at_least(target, rivals, at, count - portion, lowest[count - portion])
    }
  }

  prove every count, price in joined { costs_at_most(target, rivals, at + 1, count, price) } by {
    prove every portion in 0..count + 1 {
      if price == lowest[count - portion] + own[portion] {
        costs_at_most(target, rivals, at + 1, count, price)
      }
    } by {
      rival_joins(target, rivals, at, count, price, portion, own[portion])
    }
  }

  joined
}

// The fewest extra votes that give the rivals `missing` more matching quotients between them. Votes
// are whole, so prices rise in uneven steps, and taking the cheapest one each time can miss it.
fn cheapest_attack(target: Quotient, rivals: [Size], missing: Size) -> i128 {
  require rivals.size > 0

  claim costs_at_least(target, rivals, rivals.size, missing, result)
  claim costs_at_most(target, rivals, rivals.size, missing, result)

  var lowest = prices(target, rivals[0], missing)
  for at in 1..rivals.size {
    // These are the prices of the cheapest splits among the rivals so far.
    invariant every count in 0..missing + 1 {
      costs_at_least(target, rivals, at, count, lowest[count])
        and costs_at_most(target, rivals, at, count, lowest[count])
    }

    lowest = with_rival(target, rivals, at, lowest)
  }

  lowest[missing]
}

// Whether the target wins a seat however the outstanding votes are split among the rivals.
fn is_safe(target: Quotient, rivals: [Size], seats: Seats, outstanding: Size) -> Bool {
  require rivals.size > 0, target.seat <= seats

  claim if result { survives(target, rivals, seats, outstanding) }
  claim if not result { can_fall(target, rivals, seats, outstanding) }

  // The seat is lost if the rivals have this many quotients that match it.
  needed = seats - target.seat + 1
  matched = rivals.sum(rival => target.matched_by(rival))
  proof no_gain_is_free(target, rivals, rivals.size, needed - matched, outstanding)
  if matched >= needed { return false }

  // There's nothing to split. The search for a margin asks this many times.
  if outstanding == 0 {
    proof matches_are_final(target, rivals, seats)
    return true
  }

  // The rivals can't do better than they would as one party.
  pooled_price = target.votes_to_match(needed) - rivals.sum()
  prove every ending: List<Size> {
    every won: List<Size> {
      if is_attack(target, rivals, ending, won) {
        won.sum() * target.votes <= ending.sum() * target.seat
      }
    }
  } by {
    pooling_never_hurts(target, ending, won)
  }

  if outstanding < pooled_price { return true }

  // If each of them can gain a quotient, rounding costs each less than a vote more than that. So
  // the search is only long when the answer turns on a few votes.
  missing = Size(needed - matched)
  proof rounding_costs_little(target, rivals, rivals.size, missing, outstanding)
  if missing >= rivals.size and outstanding >= pooled_price + rivals.size - 1 { return false }

  price = cheapest_attack(target, rivals, missing)
  proof easier_is_possible(target, rivals, rivals.size, missing, price, missing, outstanding)
  outstanding < price
}

// How many matching quotients there are among the totals that reach the bar.
spec fn strength(target: Quotient, bar: Int, totals: [Size]) -> Int {
  totals.sum(total => if total >= bar { matching(target, total) } else { 0 })
}

// Says that with `extra` votes between them, the rivals that end at or over the bar can crowd the
// target out of the seats.
spec fn can_crowd_out(target: Quotient, rivals: [Size], seats: Int, extra: Int, bar: Int) -> Bool {
  any ending: List<Size> {
    is_ending(rivals, extra, ending) and strength(target, bar, ending) > seats - target.seat
  }
}

// The same as `is_safe`, if a rival only counts once it has `bar` votes. Any rival that's lifted to
// the bar is as good as another, so it's enough to try lifting the nearest one, then two, and so
// on.
fn is_safe_at_bar(
  target: Quotient,
  take rivals: List<Size>,
  seats: Seats,
  take extra: Size,
  bar: Size,
) -> Bool {
  require target.seat <= seats

  spec is_lost = can_crowd_out(target, old rivals, seats, old extra, bar)
  claim if result { not is_lost } else { is_lost or not has_room(old rivals, old extra) }

  loop {
    // The lifts so far haven't changed the answer.
    invariant can_crowd_out(target, rivals, seats, extra, bar) == is_lost
    invariant has_room(rivals, extra) or not has_room(old rivals, old extra)

    over = rivals.filter(rival => rival >= bar)
    if not over.is_empty() and not is_safe(target, over, seats, extra) {
      proof fallen_is_crowded_out(target, rivals, seats, extra, bar)
      return false
    }

    next = nearest_below(rivals, bar)
    proof lifting_loses_nothing(target, rivals, seats, extra, bar, next)
    nearest = next else return true
    extra = Size.of(extra - (bar - rivals[nearest])) else return true
    rivals[nearest] = bar
  }
}

// Says that this rival has the most votes of those below the bar, or that there are none.
spec fn is_nearest(rivals: [Size], bar: Int, nearest: Size?) -> Bool {
  at = nearest else return every rival in rivals { rival >= bar }
  at < rivals.size
    and rivals[at] < bar
    and every rival in rivals { rival >= bar or rival <= rivals[at] }
}

fn nearest_below(rivals: [Size], bar: Size) -> Size? {
  claim is_nearest(rivals, bar, result)

  rivals.find(try rivals.filter(rival => rival < bar).max())
}

// Says that if the rivals end with these totals, those that reach the threshold crowd the target
// out.
spec fn is_defeat(target: Quotient, seats: Int, threshold: Threshold, ending: [Size]) -> Bool {
  strength(target, bar_at(threshold, target.votes + ending.sum()), ending) > seats - target.seat
}

spec fn can_defeat(
  target: Quotient,
  rivals: [Size],
  seats: Int,
  outstanding: Int,
  threshold: Threshold,
) -> Bool {
  any ending: List<Size> {
    is_ending(rivals, outstanding, ending) and is_defeat(target, seats, threshold, ending)
  }
}

// Whether the target wins a seat however the count ends, given that its party stays over the
// threshold.
//
// The bar moves with the turnout, but only two turnouts need trying. Those who raise it by a vote
// are enough to give a vote to each rival that's over it, so a higher bar never helps the party.
// The exception is the last rise, which may come too near the end of the voters.
fn is_safe_at_any_turnout(
  target: Quotient,
  rivals: [Size],
  seats: Seats,
  outstanding: Size,
  threshold: Threshold,
) -> Bool {
  require target.seat <= seats

  spec is_lost = can_defeat(target, rivals, seats, outstanding, threshold)
  claim if result { not is_lost } else { is_lost or not has_room(rivals, outstanding) }

  counted = target.votes + rivals.sum()
  bar = Size(threshold.bar(counted + outstanding))
  fewer: Int? = if threshold.bar(counted) < bar {
    threshold.largest_total(bar - 1) - counted
  } else {
    none
  }

  proof two_turnouts_are_enough(target, rivals, seats, outstanding, threshold, bar, fewer)
  if not is_safe_at_bar(target, rivals, seats, outstanding, bar) { return false }
  extra = fewer else return true
  is_safe_at_bar(target, rivals, seats, extra, bar - 1)
}

pub fn certain_seats(
  votes: [Size],
  seats: Seats,
  outstanding: Size,
  party: Size,
  threshold: Threshold,
) -> Size {
  require votes.size >= 2, party < votes.size

  // However the count ends, and however ties are broken, the party has at least this many seats.
  claim every ending: List<Size> {
    every won: List<Size> {
      if is_ending(votes, outstanding, ending)
          and is_allocation(qualifying(threshold, ending), seats, won) {
        won[party] >= result
      }
    }
  }

  // No more could be called, since the count can end with the party on just this many.
  claim if has_room(votes, outstanding) {
    can_fall_to(votes, seats, outstanding, party, result, threshold)
  }

  claim if not reaches(threshold, votes[party], votes.sum() + outstanding) { result == 0 }

  proof sure_of_no_more(votes, seats, outstanding, party, threshold)
  if not threshold.is_reached(votes[party], votes.sum() + outstanding) { return 0 }
  var rivals = copy votes
  _ = rivals.remove(party)

  var safe: Size = 0, at_most: Size = seats
  while safe < at_most {
    // The party has at least `safe` seats in every ending.
    invariant every ending: List<Size> {
      every won: List<Size> {
        if is_ending(votes, outstanding, ending)
            and is_allocation(qualifying(threshold, ending), seats, won) {
          won[party] >= safe
        }
      }
    }

    // The search closes in from above too, so its answer is exact.
    invariant if has_room(votes, outstanding) {
      can_fall_to(votes, seats, outstanding, party, at_most, threshold)
    }

    target = Quotient { votes: votes[party], seat: (safe + at_most + 1) / 2 }
    if is_safe_at_any_turnout(target, rivals, seats, outstanding, threshold) {
      proof survivor_is_seated(target, votes, seats, outstanding, party, threshold)
      safe = target.seat
    } else {
      proof fallen_is_unseated(target, votes, seats, outstanding, party, threshold)
      at_most = target.seat - 1
    }
  }

  safe
}
