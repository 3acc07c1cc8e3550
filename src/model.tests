// A slow model of the spec's rule for seats. It calls nothing of the program's.

// Gives out seats one at a time, and follows every way of breaking each tie.
pub fn outcomes(votes: [Size], seats: Int) -> List<List<Int>> {
  if seats == 0 { return [List.filled(votes.size, 0)] }

  var found = List<List<Int>>()
  for won in outcomes(votes, seats - 1) {
    // This is divisible by 1 to 16, so the division is exact in these tests.
    quotients = List.filled_by(votes.size, party => votes[party] * 720_720 / (won[party] + 1))
    for party, quotient in quotients {
      if quotients.any(other => other > quotient) { continue }
      var next = copy won
      next[party] += 1
      _ = found.push_unique(next)
    }
  }

  found
}

// The seats that a party gets if it loses every tie.
pub fn fewest_seats(votes: [Size], seats: Int, party: Size) -> Int {
  outcomes(votes, seats).map(won => won[party]).min() else panic("there's always an outcome")
}

// Tries every way for the outstanding voters to vote or to stay at home. The parties before `from`
// have already had their extra votes.
pub fn worst_case(
  votes: [Size],
  seats: Int,
  outstanding: Size,
  party: Size,
  from: Size = 0,
) -> Int {
  if from == votes.size { return fewest_seats(votes, seats, party) }

  var worst = seats
  for extra in 0..=outstanding {
    var more = copy votes
    more[from] += extra
    worst = min(worst, worst_case(more, seats, outstanding - extra, party, from + 1))
  }

  worst
}
