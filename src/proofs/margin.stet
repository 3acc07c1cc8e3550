// The lemmas behind the claims in margin.stet.
part of margin

spec fn outright(shares: [Share]) -> [Size] { shares.map(share => share.seats) }

// The extra votes that lift the party's next quotient above the holder's last one.
spec fn to_pass(votes: [Size], shares: [Share], holder: Size, party: Size) -> Int {
  require shares.size == votes.size, party < votes.size, holds_last_seat(votes, shares, holder)

  votes[holder] * (shares[party].seats + 1) / shares[holder].seats + 1 - votes[party]
}

proof fn without_ties(votes: [Size], seats: Seats, shares: [Share]) {
  require votes.size <= 1 << 48, shares == allocation.allocate(votes, seats)
  require every share in shares { not share.is_tied }

  claim if votes.any(count => count > 0) {
    is_allocation(votes, seats, outright(shares))
      and any party in 0..votes.size { holds_last_seat(votes, shares, party) }
  }

  if votes.any(count => count > 0) {
    prove allocation.some_allocation(votes, seats) == outright(shares)
    prove allocation.lowest_seated(votes, outright(shares), votes.size) is some(party)
      and holds_last_seat(votes, shares, party)
  }
}

proof fn passing_one_passes_all(
  votes: [Size],
  shares: [Share],
  holder: Size,
  other: Size,
  party: Size,
  total: Size,
) {
  require shares.size == votes.size, party < votes.size
  require holds_last_seat(votes, shares, holder), holds_last_seat(votes, shares, other)

  claim (total >= votes[party] + to_pass(votes, shares, holder, party))
    == (total * shares[other].seats > votes[other] * (shares[party].seats + 1))
}

// Until the party passes the holder, the seats may stay as they are. After that the holder loses
// one, and every other party's next quotient is too low to take it.
proof fn passing_gains_a_seat(
  votes: [Size],
  seats: Seats,
  shares: [Share],
  holder: Size,
  party: Size,
  total: Size,
) {
  require shares.size == votes.size, party < votes.size <= 1 << 48, total >= votes[party]
  require is_allocation(votes, seats, outright(shares))
  require holds_last_seat(votes, shares, holder), holder != party

  spec passes = total * shares[holder].seats > votes[holder] * (shares[party].seats + 1)
  claim gains_with(votes, seats, shares, party, total, 0) == passes

  won = outright(shares)
  raised = votes.with_item_at(party, total)
  if passes {
    prove every drawn: List<Size> {
      if is_allocation(raised, seats, drawn) { drawn[party] > won[party] }
    } by {
      if drawn[party] <= won[party] {
        other = allocation.gainer(won, drawn, holder)
        prove total * (won[other] + 1) <= votes[other] * (won[party] + 1)
      }
    }
  } else {
    prove is_allocation(raised, seats, won)
  }
}

// `other` is a holder that isn't the party, and may be the same as `holder`.
proof fn to_pass_is_exact(
  votes: [Size],
  seats: Seats,
  shares: [Share],
  holder: Size,
  other: Size,
  party: Size,
) {
  require shares.size == votes.size, party < votes.size <= 1 << 48, other != party
  require is_allocation(votes, seats, outright(shares))
  require holds_last_seat(votes, shares, holder), holds_last_seat(votes, shares, other)

  spec need = to_pass(votes, shares, holder, party)
  claim need > 0 by {
    passing_one_passes_all(votes, shares, holder, holder, party, votes[party])
  }

  claim every total: Size {
    if total >= votes[party] {
      gains_with(votes, seats, shares, party, total, 0) == (total >= votes[party] + need)
    }
  } by {
    passing_gains_a_seat(votes, seats, shares, other, party, total)
  }
}
