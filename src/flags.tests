import ./samples { final, partial, town }

// The flags for East after it files these reports, with two ordinary precincts already in.
fn flags_after(reports: [Report]) -> List<Text> {
  var election = town([final([350, 170, 80]), final([330, 190, 90])])
  for report in reports { election.file(2, report) }
  find_all(election)[2].map(flag => flag.describe(election))
}

test "ordinary variation isn't flagged" {
  expect flags_after([]).is_empty()
  expect flags_after([final([250, 280, 70])]).is_empty()
  expect flags_after([partial([3, 9, 1])]).is_empty()
  expect flags_after([partial([100, 60, 20]), final([300, 200, 70])]).is_empty()
}

test "columns that are the reverse of the other precincts' are flagged" {
  expect flags_after([final([180, 340, 70])]) == ["Red and Blue look swapped."]
  expect flags_after([final([70, 180, 340])]) == ["Red and Green look swapped."]
  expect flags_after([final([340, 70, 180])]) == ["Blue and Green look swapped."]
}

test "a swap of two close parties is caught by the earlier report" {
  expect flags_after([partial([250, 220, 60]), final([230, 260, 70])])
    == ["Red and Blue look swapped.", "Red fell from 250 to 230."]
}

test "mending a swap isn't called a swap" {
  expect flags_after([final([180, 340, 70]), final([340, 180, 70])])
    == ["This changes a report that was final."]
}

test "nor is mending one that only the earlier report showed" {
  expect flags_after([partial([250, 220, 60]), final([230, 260, 70]), final([260, 230, 70])])
    == ["This changes a report that was final."]
}

test "a verified report isn't a likely swap, so reversing it is one" {
  verified = Report { ..partial([100, 200, 40]), is_verified: true }
  expect flags_after([verified, partial([220, 110, 45])])
    == ["Red and Blue look swapped.", "Blue fell from 200 to 110."]
}

type Party = Size where it < 3
type Batch = Size where it <= 60

// Each call adds votes to the count, and may have two parties' totals the wrong way round.
type PhoneCalls = List<([Batch; 3], Party, Party)> where it.size <= 5

fn with_swap(take votes: List<Size>, a: Party, b: Party) -> List<Size> {
  votes.swap(a, b)
  votes
}

fn suggests_swap(election: Election) -> Bool {
  find_all(election)[0].any(flag => flag is :swapped(_, _))
}

test "a true count never looks swapped, whatever swaps were flagged before it" (calls: PhoneCalls) {
  var election = town(), votes: List<Size> = [0, 0, 0]
  for (batch, a, b) in calls {
    for party, more in batch { votes[party] += more }
    election.file(0, partial(with_swap(votes, a, b)))
    if not suggests_swap(election) { election.withdraw(0) }

    election.file(0, partial(votes))
    expect not suggests_swap(election)
  }
}

test "any swap of a verified report is flagged, whatever came before or elsewhere" (
  counts: [[u8; 3]; 3],
  a: Party,
  b: Party,
) {
  reports = counts.map(votes => partial(votes.map(count => Size(count))))
  var election = town(reports[..2])
  election.file(0, reports[2])
  election.toggle_verified(0)

  votes = reports[2].votes
  election.file(0, partial(with_swap(votes, a, b)))
  expect suggests_swap(election) or votes[a] == votes[b]
}

test "a report that was typed into two rows is flagged" {
  expect flags_after([final([330, 190, 90])]) == ["These are the same numbers as South's."]
}

test "an unlikely turnout is flagged, but a partial count may be low" {
  expect flags_after([final([560, 280, 130])]) == ["Turnout is 97%."]
  expect flags_after([final([540, 260, 120])]) == ["Turnout is 92%, against 60% elsewhere."]
  expect flags_after([final([35, 17, 8])]) == ["Turnout is 6%, against 60% elsewhere."]
  expect flags_after([partial([35, 17, 8])]).is_empty()
}

test "the first report is flagged once others contradict it, until it's verified" {
  var election = town([final([170, 350, 80])])
  expect find_all(election)[0].is_empty()
  election.file(1, final([330, 190, 90]))
  election.file(2, final([340, 160, 70]))
  expect find_all(election) == [[:swapped(0, 1)], [], [], []]
  election.toggle_verified(0)
  expect find_all(election)[0].is_empty()
}

test "any reports can be checked" (counts: List<([u8; 3], Bool)>) {
  _ = flags_after(counts.map(((votes, is_final)) => Report {
    votes: votes.map(count => Size(count)),
    is_final,
  }))
}

// The flags for the first of these precincts, each of which has its voters and one report.
fn flags_among(precincts: [(Size, Report)]) -> List<Flag> {
  var election = Election.new(samples.council())
  for row, (registered, report) in precincts {
    election.add_precinct("Ward {row}", registered)
    election.file(row, report)
  }

  find_all(election)[0]
}

fn turned_out(votes: Size, registered: Size) -> (Size, Report) {
  (registered, final([votes, 0, 0]))
}

test "a turnout is flagged from one vote over 95%" {
  is_final = each(true, false)
  expect flags_among([(1000, Report { votes: [950, 0, 0], is_final })]).is_empty()
  expect flags_among([(1000, Report { votes: [950, 0, 1], is_final })]) == [:nearly_everyone(95)]
  expect flags_among([turned_out(950_001, 1_000_000)]) == [:nearly_everyone(95)]
}

test "a turnout is flagged from one vote under half, or over half again, of that elsewhere" {
  // Together these have 61%. The partial count is no part of that.
  others = [turned_out(2000, 3000), turned_out(440, 1000), (5000, partial([70, 0, 0]))]
  expect flags_among([turned_out(304, 1000)] + others) == [:odd_turnout(30, 61)]
  expect flags_among([turned_out(305, 1000)] + others).is_empty()
  expect flags_among([turned_out(915, 1000)] + others).is_empty()
  expect flags_among([turned_out(916, 1000)] + others) == [:odd_turnout(91, 61)]
}

test "a turnout is checked from 50 voters, and against 50 votes elsewhere" {
  expect flags_among([turned_out(49, 49)]).is_empty()
  expect flags_among([turned_out(49, 50)]) == [:nearly_everyone(98)]
  expect flags_among([turned_out(1, 49), turned_out(50, 100)]).is_empty()
  expect flags_among([turned_out(1, 50), turned_out(49, 100)]).is_empty()
  expect flags_among([turned_out(1, 50), turned_out(50, 100)]) == [:odd_turnout(2, 50)]
}

test "the largest rolls are compared exactly" {
  other = turned_out(1 << 53, 1 << 54)
  expect flags_among([turned_out(1 << 52, 1 << 54), other]).is_empty()
  expect flags_among([turned_out((1 << 52) - 1, 1 << 54), other]) == [:odd_turnout(24, 50)]
}

// Whether these two totals look swapped, if the rest of the count is `usual`.
fn looks_swapped(votes: [Size], usual: [Size]) -> Bool {
  found = flags_among([(1 << 54, partial(votes + [0])), (1 << 54, partial(usual + [0]))])
  found.has(:swapped(0, 1))
}

test looks_swapped {
  // Each side needs 50 votes.
  [10, 40], [40, 10]                       => true
  [9, 40], [40, 10]                        => false
  [10, 40], [40, 9]                        => false
  // Each needs a lead of 20 votes.
  [15, 35], [35, 15]                       => true
  [16, 35], [35, 15]                       => false
  [15, 35], [35, 16]                       => false
  // Each needs a lead of half again, in either column.
  [200, 300], [300, 200]                   => true
  [300, 200], [200, 300]                   => true
  [201, 301], [300, 200]                   => false
  [200, 300], [301, 201]                   => false
  [300, 200], [600, 400]                   => false
  // Swapping has to halve the distance from the usual shares.
  [1100, 1900], [900, 100]                 => true
  [1101, 1899], [900, 100]                 => false
  [1_100_001, 1_899_999], [900, 100]       => false
  [11 << 48, 19 << 48], [9 << 50, 1 << 50] => true
}

test "of two likely swaps, the one that mends more is named" {
  expect swap_against([500, 100, 150], [100, 500, 400]) == some(:swapped(0, 1))
  expect swap_against([500, 150, 100], [100, 400, 500]) == some(:swapped(0, 2))
}

test "a fall is a swap only if no total would have fallen with the two swapped" {
  earlier: List<Size> = [250, 220, 60]
  expect swap_since(earlier, [220, 250, 60]) == some(:swapped(0, 1))
  expect swap_since(earlier, [220, 250, 250]) == some(:swapped(0, 1))
  expect swap_since(earlier, [219, 250, 60]) is none
  expect swap_since(earlier, [220, 249, 60]) is none
  expect swap_since(earlier, [220, 250, 59]) is none
  expect swap_since(earlier, earlier) is none
}

test "one vote off a partial total, or on or off a final one, is flagged" {
  expect flags_after([partial([300, 200, 70]), final([300, 200, 71])]).is_empty()
  expect flags_after([partial([300, 200, 70]), final([299, 200, 69])])
    == ["Red fell from 300 to 299.", "Green fell from 70 to 69."]
  expect flags_after([final([300, 200, 70]), final([300, 200, 70])]).is_empty()
  expect flags_after([final([300, 200, 70]), final([300, 200, each(69, 71)])])
    == ["This changes a report that was final."]
}

test "a slip is still flagged when the next call repeats it" {
  slip = [partial([300, 100, 70]), partial([300, 100, 7])]
  expect flags_after(slip[..] + [final([300, 100, 7])]) == ["Green fell from 70 to 7."]
  expect flags_after(slip[..] + [final([320, 110, 7])]) == ["Green fell from 70 to 7."]
  expect flags_after([final([300, 100, 70]), final([300, 100, 7]), final([300, 100, 7])])
    == ["This changes a report that was final."]
}

test "a verified report answers for those before it, and a final one can be reopened" {
  verified = Report { ..partial([300, 100, 7]), is_verified: true }
  expect flags_after([final([300, 100, 70]), verified, final([320, 110, 9])]).is_empty()
  expect flags_after([final([300, 100, 70]), partial([300, 100, 70]), final([320, 110, 75])])
    .is_empty()
}

type Handful = Size where it <= 2
type History = List<([Handful; 2], Bool, Bool)> where it.size <= 5

test "a total that's below any earlier one is flagged until a report is verified" (
  history: History,
) {
  var election = town(), highest: List<Size> = [0, 0, 0], has_been_final = false
  for (counts, is_final, is_verified) in history {
    votes: List<Size> = [counts[0], counts[1], 0]
    election.file(0, Report { votes, is_final, is_verified })
    if is_verified { (highest, has_been_final) = (copy votes, false) }
    for party, count in votes { highest[party] = max(highest[party], count) }

    is_flagged = not find_all(election)[0].is_empty()
    expect if highest != votes { is_flagged } else { has_been_final or not is_flagged }
    has_been_final = has_been_final or is_final
  }
}

test "a repeat is flagged from 50 votes, and only if every total is the same" {
  expect flags_among([(99, final([30, 19, 0])), (99, partial([30, 19, 0]))]).is_empty()
  expect flags_among([(99, final([30, 19, 1])), (99, partial([30, 19, 1]))]) == [:same_as(1)]
  expect flags_among([(99, final([30, 19, 1])), (99, partial([30, 19, 2]))]).is_empty()
}

test "a report that has been corrected no longer casts doubt on others" {
  var election = town([final([330, 190, 90]), final([330, 190, 90])])
  expect find_all(election) == [[:same_as(1)], [:same_as(0)], [], []]
  election.file(1, final([340, 180, 90]))
  expect find_all(election) == [[], [:changes_final], [], []]
}
