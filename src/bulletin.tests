import ./samples { final, partial, town }

test "a bulletin has the seats, the margin and what's still doubted" {
  election = town([final([350, 170, 80]), final([330, 190, 90]), partial([90, 170, 35])])
  expect text(Standings.new(election), "Tonight") == """
    Council
    Tonight

    2 of 5 seats certain, 3 still in play.
    2 of 4 precincts final, 1 partial, 905 voters outstanding.

    Party  Votes  Seats now  Certain
    Red      770          3        1
    Blue     530          2        1
    Green    205          0        0

    Last seat: Red. Green would take it with 52 more votes.

    A certain seat would survive every outstanding voter going against its
    party, if the reports filed so far are right.

    Counted, but flagged and not verified:
    - East: Red and Blue look swapped.

    """
}
