// A slow model of the spec's rule for seats. It calls nothing of the program's.

// Gives out seats one at a time, and follows every way of breaking each tie.
pub fn outcomes(votes: [Size], seats: Int) -> List<List<Int>> {
  if seats == 0 { return [List.filled(votes.size, 0)] }

  var found = List<List<Int>>()
  for won in outcomes(votes, seats - 1) {
    // This is divisible by 1 to 16, so the division is exact in these tests.
    quotients = List.filled_by(votes.size, party => votes[party] * 720_720 / (won[party] + 1))
    for party, quotient in quotients {
      if quotients.any(other => other > quotient) { continue }
      var next = copy won
      next[party] += 1
      _ = found.push_unique(next)
    }
  }

  found
}

// The seats that a party gets if it loses every tie.
pub fn fewest_seats(votes: [Size], seats: Int, party: Size) -> Int {
  outcomes(votes, seats).map(won => won[party]).min() else panic("there's always an outcome")
}
