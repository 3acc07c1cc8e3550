import ./election { Contest }
import ./samples { county, final, partial, town }

test "a bulletin has the seats, the margin and what's still flagged" {
  election = town([final([350, 170, 80]), final([330, 190, 90]), partial([90, 170, 35])])
  expect text(Standings.new(election), "Tonight") == """
    Council
    Tonight

    2 of 5 seats certain, 3 still in play.
    2 of 4 precincts final, 1 partial, 905 voters outstanding.

    Party  Votes  Seats now  Certain
    Red      770          3        1
    Blue     530          2        1
    Green    205          0        0

    Last seat: Red. Green would take it with 52 more votes.

    A certain seat would survive every outstanding voter going against its
    party, if the reports filed so far are right.

    Counted, but flagged and not verified:
    - East: Red and Blue look swapped.

    """
}

test "with a threshold, a bulletin has each party's share and mark" {
  expect text(Standings.new(county(10, 10, [12_000, 6_001, 1_999])), "Tonight").contains("""
    Party   Votes   Share  Mark  Seats now  Certain
    Red    12,000  60.00%    in          7        7
    Blue    6,001  30.00%    in          3        3
    Green   1,999   9.99%   out          0        0

    Threshold 10%: 2,000 votes so far.
    Last seat: Red. Green would gain a seat with 2 more votes.

    """)
}

test "before any vote, a bulletin has the threshold alone" {
  page = text(Standings.new(county(10, 5, [0, 0, 0], 100)), "Tonight")
  expect page.contains("\nThreshold 5%.\nNo votes have been counted.\n")
  expect page.count("%") == 1 and not page.contains("under")
}

test "a bulletin names every party in doubt, with the most votes first, on one line" {
  var election = county(10, 5, [4_800, 200, 180, 290], 900)
  election.set_contest(Contest { ..election.contest, parties: ["Red", "Blue", "Green", "Go\nld"] })
  expect text(Standings.new(election), "Tonight")
    .contains("\nThreshold 5%: 274 votes so far. In doubt: Go�ld, Blue and Green.\n")
}
