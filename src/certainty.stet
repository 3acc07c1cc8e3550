// Finds the seats that a party keeps even if every outstanding voter goes against it.
//
// It isn't enough to hand all of those votes to one rival, since two rivals that are each just
// short of a seat can do more harm by sharing them. So this looks for the worst split.
import ./allocation { Seats }

// The quotient votes / seat, with which a party would win its seat of that number.
data Quotient { votes: Size, seat: Seats } where votes > 0

// How many of a rival's quotients are at least this one. A tie counts for the rival.
fn Quotient.matched_by(self, rival: Size) -> i128 { i128(rival) * @seat / @votes }

// The fewest votes with which a rival has `count` quotients that are at least this one.
fn Quotient.votes_to_match(self, count: Int) -> i128 {
  require count >= 0

  (i128(count) * @votes + @seat - 1) / @seat
}

// For each number from 0 to `missing`, the extra votes that give this rival so many more quotients
// that match the target.
fn prices(target: Quotient, rival: Size, missing: Size) -> List<i128> {
  matched = Int(target.matched_by(rival))
  List.filled_by(missing + 1, more => {
    if more == 0 { i128(0) } else { target.votes_to_match(matched + more) - rival }
  })
}

// The lowest price for `count` quotients, if they can be split between two lists of prices.
fn cheapest_split(first: [i128], second: [i128], count: Size) -> i128 {
  require count < first.size, count < second.size

  var lowest = first[count] + second[0]
  for share in 1..count + 1 { lowest = min(lowest, first[count - share] + second[share]) }
  lowest
}

// The fewest extra votes that give the rivals `missing` more matching quotients between them. Votes
// are whole, so prices rise in uneven steps, and taking the cheapest one each time can miss it.
fn cheapest_attack(target: Quotient, rivals: [Size], missing: Size) -> i128 {
  require rivals.size > 0

  var lowest = prices(target, rivals[0], missing)
  for at in 1..rivals.size {
    next = prices(target, rivals[at], missing)
    lowest = List.filled_by(missing + 1, count => cheapest_split(lowest, next, count))
  }

  lowest[missing]
}

// Whether the target wins a seat however the outstanding votes are split among the rivals.
fn is_safe(target: Quotient, rivals: [Size], seats: Seats, outstanding: Size) -> Bool {
  require rivals.size > 0, target.seat <= seats

  // The seat is lost if the rivals have this many quotients that match it.
  needed = seats - target.seat + 1
  matched = rivals.sum(rival => target.matched_by(rival))
  if matched >= needed { return false }

  // The rivals can't do better than they would as one party.
  pooled_price = target.votes_to_match(needed) - rivals.sum()
  if outstanding < pooled_price { return true }

  // If each of them can gain a quotient, rounding costs each less than a vote more than that. So
  // the search is only long when the answer turns on a few votes.
  missing = Size(needed - matched)
  if missing >= rivals.size and outstanding >= pooled_price + rivals.size - 1 { return false }

  outstanding < cheapest_attack(target, rivals, missing)
}

pub fn certain_seats(votes: [Size], seats: Seats, outstanding: Size, party: Size) -> Size {
  require votes.size >= 2, party < votes.size

  if votes[party] == 0 { return 0 }
  var rivals = copy votes
  _ = rivals.remove(party)

  var safe: Size = 0, at_most: Size = seats
  while safe < at_most {
    seat = (safe + at_most + 1) / 2
    if is_safe(Quotient { votes: votes[party], seat }, rivals, seats, outstanding) {
      safe = seat
    } else {
      at_most = seat - 1
    }
  }

  safe
}
