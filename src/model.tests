// A slow model of the rules for seats. It calls nothing of the program's. A threshold is in
// hundredths of a percent, and 0 means none.

pub fn reaches(votes: [Size], party: Size, threshold: Int) -> Bool {
  votes[party] > 0 and votes[party] * 10_000 / votes.sum() >= threshold
}

// Gives out seats one at a time, and follows every way of breaking each tie.
pub fn outcomes(votes: [Size], seats: Int, threshold: Int = 0) -> List<List<Int>> {
  is_running =
    List.filled_by(votes.size, party => threshold == 0 or reaches(votes, party, threshold))
  if seats == 0 or not is_running.has(true) { return [List.filled(votes.size, 0)] }

  var found = List<List<Int>>()
  for won in outcomes(votes, seats - 1, threshold) {
    // This is divisible by 1 to 16, so the division is exact in these tests.
    quotients = List.filled_by(votes.size, party => {
      if is_running[party] { votes[party] * 720_720 / (won[party] + 1) } else { -1 }
    })

    for party, quotient in quotients {
      if quotients.any(other => other > quotient) { continue }
      var next = copy won
      next[party] += 1
      _ = found.push_unique(next)
    }
  }

  found
}

// The seats that a party gets if it loses every tie.
pub fn fewest_seats(votes: [Size], seats: Int, party: Size, threshold: Int = 0) -> Int {
  outcomes(votes, seats, threshold).map(won => won[party]).min()
    else panic("there's always an outcome")
}

// Every way for the outstanding voters to vote or to stay at home.
pub fn endings(votes: [Size], outstanding: Size) -> List<List<Size>> {
  if votes.is_empty() { return [[]] }

  var found = List<List<Size>>()
  for extra in 0..=outstanding {
    for rest in endings(votes[1..], outstanding - extra) {
      found.push([Size(votes[0] + extra)] + rest)
    }
  }

  found
}

pub fn worst_case(
  votes: [Size],
  seats: Int,
  outstanding: Size,
  party: Size,
  threshold: Int = 0,
) -> Int {
  endings(votes, outstanding).map(ending => fewest_seats(ending, seats, party, threshold)).min()
    else panic("there's always an ending")
}
