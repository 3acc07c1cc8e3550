import ./samples { final, partial, town }

test "nothing is called before the first report" {
  standings = Standings.new(town())
  expect standings.headline() == "0 of 5 seats certain, 5 still in play"
  expect standings.progress() == "0 of 4 precincts final, 0 partial, 3,200 voters outstanding"
  expect standings.last_seat_text() == "No votes have been counted."
}

test "a partial report leaves more seats in play than a final one" {
  var election = town([final([350, 170, 80]), final([330, 190, 90]), partial([300, 200, 70])])
  expect Standings.new(election).certain == [2, 1, 0]

  election.file(2, final([300, 200, 70]))
  election.file(3, final([60, 40, 10]))
  standings = Standings.new(election)
  expect standings.certain == [3, 2, 0]
  expect standings.cells(0) == ["Red", "1,040", "3", "3"]
  expect standings.last_seat_text() == "Last seat: Blue. Green would take it with 51 more votes."
}

test "a count that ends in a tie says so" {
  nothing = final([0, 0, 0])
  standings = Standings.new(town([final([100, 300, 200]), nothing, nothing, nothing]))
  expect standings.headline() == "3 of 5 seats certain, 2 tied"
  expect standings.ranking() == [1, 2, 0]
  expect standings.cells(1) == ["Blue", "300", "2 + tie", "2"]
  expect standings.last_seat_text() == "Last 2 seats: a tie between Red, Blue and Green."
}

test "two parties can hold the last seats level" {
  expect Standings.new(town([final([300, 200, 10])])).last_seat_text()
    == "Last seat: Red and Blue, level with one each. Green would take one with 91 more votes."
}

type Count = Size where it <= 66
type Row = Size where it < 4

test "as the night goes on, no certain seat is taken back" (calls: List<(Row, [Count; 3], Bool)>) {
  var election = town(), before = Standings.new(election)
  for (row, counts, is_final) in calls {
    precinct = election.precincts[row]
    votes = List.filled_by(3, party => Size(precinct.votes_for(party) + counts[party] * 3))
    if precinct.outstanding() == 0 or votes.sum() > precinct.registered { continue }
    election.file(row, if is_final { final(votes) } else { partial(votes) })

    after = Standings.new(election)
    for party in 0..3 {
      expect before.certain[party] <= after.certain[party] <= after.shares[party].seats
    }

    before = after
  }
}

type Third = Size where it <= 333

fn standings_of(counts: [[Third; 3]; 3]) -> Standings {
  Standings.new(town(counts.map(votes => final(votes.map(count => Size(count))))))
}

test "a warning names just the parties that have fewer certain seats than they had" (
  earlier: [[Third; 3]; 3],
  later: [[Third; 3]; 3],
) {
  (before, after) = (standings_of(earlier), standings_of(later))
  warning = after.retraction_text(before.certain) else ""
  for party, name in before.election.contest.parties {
    expect warning.contains(name) == (after.certain[party] < before.certain[party])
  }
}
