import ./samples { final, partial, town }

// The doubts about East after it files these reports, with two ordinary precincts already in.
fn doubts_after(reports: [Report]) -> List<Text> {
  var election = town([final([350, 170, 80]), final([330, 190, 90])])
  for report in reports { election.file(2, report) }
  find_all(election)[2].map(doubt => doubt.describe(election))
}

test "ordinary variation isn't flagged" {
  expect doubts_after([]).is_empty()
  expect doubts_after([final([250, 280, 70])]).is_empty()
  expect doubts_after([partial([3, 9, 1])]).is_empty()
  expect doubts_after([partial([100, 60, 20]), final([300, 200, 70])]).is_empty()
}

test "columns that are the reverse of the other precincts' are flagged" {
  expect doubts_after([final([180, 340, 70])]) == ["Red and Blue look swapped."]
  expect doubts_after([final([70, 180, 340])]) == ["Red and Green look swapped."]
  expect doubts_after([final([340, 70, 180])]) == ["Blue and Green look swapped."]
}

test "a swap of two close parties is caught by the earlier report" {
  expect doubts_after([partial([250, 220, 60]), final([230, 260, 70])])
    == ["Red and Blue look swapped.", "Red fell from 250 to 230."]
}

test "mending a swap isn't called a swap" {
  expect doubts_after([final([180, 340, 70]), final([340, 180, 70])])
    == ["This changes a report that was final."]
}

test "a report that was typed into two rows is flagged" {
  expect doubts_after([final([330, 190, 90])]) == ["These are the same numbers as South's."]
}

test "an unlikely turnout is flagged, but a partial count may be low" {
  expect doubts_after([final([560, 280, 130])]) == ["Turnout is 97%."]
  expect doubts_after([final([540, 260, 120])]) == ["Turnout is 92%, against 60% elsewhere."]
  expect doubts_after([final([35, 17, 8])]) == ["Turnout is 6%, against 60% elsewhere."]
  expect doubts_after([partial([35, 17, 8])]).is_empty()
}

test "the first report is flagged once others contradict it, until it's verified" {
  var election = town([final([170, 350, 80])])
  expect find_all(election)[0].is_empty()
  election.file(1, final([330, 190, 90]))
  election.file(2, final([340, 160, 70]))
  expect find_all(election) == [[:swapped(0, 1)], [], [], []]
  election.toggle_verified(0)
  expect find_all(election)[0].is_empty()
}

test "any reports can be checked" (counts: List<([u8; 3], Bool)>) {
  _ = doubts_after(counts.map(((votes, is_final)) => Report {
    votes: votes.map(count => Size(count)),
    is_final,
  }))
}
