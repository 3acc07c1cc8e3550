import ./samples { final, partial, town }

// The doubts about East after it files these reports, with two ordinary precincts already in.
fn doubts_after(reports: [Report]) -> List<Text> {
  var election = town([final([350, 170, 80]), final([330, 190, 90])])
  for report in reports { election.file(2, report) }
  find_all(election)[2].map(doubt => doubt.describe(election))
}

test "ordinary variation isn't flagged" {
  expect doubts_after([]).is_empty()
  expect doubts_after([final([250, 280, 70])]).is_empty()
  expect doubts_after([partial([3, 9, 1])]).is_empty()
  expect doubts_after([partial([100, 60, 20]), final([300, 200, 70])]).is_empty()
}

test "columns that are the reverse of the other precincts' are flagged" {
  expect doubts_after([final([180, 340, 70])]) == ["Red and Blue look swapped."]
  expect doubts_after([final([70, 180, 340])]) == ["Red and Green look swapped."]
  expect doubts_after([final([340, 70, 180])]) == ["Blue and Green look swapped."]
}

test "a swap of two close parties is caught by the earlier report" {
  expect doubts_after([partial([250, 220, 60]), final([230, 260, 70])])
    == ["Red and Blue look swapped.", "Red fell from 250 to 230."]
}

test "mending a swap isn't called a swap" {
  expect doubts_after([final([180, 340, 70]), final([340, 180, 70])])
    == ["This changes a report that was final."]
}

test "a report that was typed into two rows is flagged" {
  expect doubts_after([final([330, 190, 90])]) == ["These are the same numbers as South's."]
}

test "an unlikely turnout is flagged, but a partial count may be low" {
  expect doubts_after([final([560, 280, 130])]) == ["Turnout is 97%."]
  expect doubts_after([final([540, 260, 120])]) == ["Turnout is 92%, against 60% elsewhere."]
  expect doubts_after([final([35, 17, 8])]) == ["Turnout is 6%, against 60% elsewhere."]
  expect doubts_after([partial([35, 17, 8])]).is_empty()
}

test "the first report is flagged once others contradict it, until it's verified" {
  var election = town([final([170, 350, 80])])
  expect find_all(election)[0].is_empty()
  election.file(1, final([330, 190, 90]))
  election.file(2, final([340, 160, 70]))
  expect find_all(election) == [[:swapped(0, 1)], [], [], []]
  election.toggle_verified(0)
  expect find_all(election)[0].is_empty()
}

test "any reports can be checked" (counts: List<([u8; 3], Bool)>) {
  _ = doubts_after(counts.map(((votes, is_final)) => Report {
    votes: votes.map(count => Size(count)),
    is_final,
  }))
}

// The doubts about the first of these precincts, each of which has its voters and one report.
fn doubts_among(precincts: [(Size, Report)]) -> List<Doubt> {
  var election = Election.new(samples.council())
  for row, (registered, report) in precincts {
    election.add_precinct("Ward {row}", registered)
    election.file(row, report)
  }

  find_all(election)[0]
}

fn turned_out(votes: Size, registered: Size) -> (Size, Report) {
  (registered, final([votes, 0, 0]))
}

test "a turnout is flagged from one vote over 95%" {
  is_final = each(true, false)
  expect doubts_among([(1000, Report { votes: [950, 0, 0], is_final })]).is_empty()
  expect doubts_among([(1000, Report { votes: [950, 0, 1], is_final })]) == [:nearly_everyone(95)]
  expect doubts_among([turned_out(950_001, 1_000_000)]) == [:nearly_everyone(95)]
}

test "a turnout is flagged from one vote under half, or over half again, of that elsewhere" {
  // Together these have 61%. The partial count is no part of that.
  others = [turned_out(2000, 3000), turned_out(440, 1000), (5000, partial([70, 0, 0]))]
  expect doubts_among([turned_out(304, 1000)] + others) == [:odd_turnout(30, 61)]
  expect doubts_among([turned_out(305, 1000)] + others).is_empty()
  expect doubts_among([turned_out(915, 1000)] + others).is_empty()
  expect doubts_among([turned_out(916, 1000)] + others) == [:odd_turnout(91, 61)]
}

test "a turnout is checked from 50 voters, and against 50 votes elsewhere" {
  expect doubts_among([turned_out(49, 49)]).is_empty()
  expect doubts_among([turned_out(49, 50)]) == [:nearly_everyone(98)]
  expect doubts_among([turned_out(1, 49), turned_out(50, 100)]).is_empty()
  expect doubts_among([turned_out(1, 50), turned_out(49, 100)]).is_empty()
  expect doubts_among([turned_out(1, 50), turned_out(50, 100)]) == [:odd_turnout(2, 50)]
}

test "the largest rolls are compared exactly" {
  other = turned_out(1 << 53, 1 << 54)
  expect doubts_among([turned_out(1 << 52, 1 << 54), other]).is_empty()
  expect doubts_among([turned_out((1 << 52) - 1, 1 << 54), other]) == [:odd_turnout(24, 50)]
}
