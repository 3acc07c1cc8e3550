import ./election { Contest }
import ./samples { county, final, partial, town }
import ./wording

test "nothing is called before the first report" {
  standings = Standings.new(town())
  expect wording.headline(standings) == "0 of 5 seats certain, 5 still in play"
  expect wording.progress(standings)
    == "0 of 4 precincts final, 0 partial, 3,200 voters outstanding"
  expect wording.last_seat_text(standings) == "No votes have been counted."
}

test "a partial report leaves more seats in play than a final one" {
  var election = town([final([350, 170, 80]), final([330, 190, 90]), partial([300, 200, 70])])
  expect Standings.new(election).certain == [2, 1, 0]

  election.file(2, final([300, 200, 70]))
  election.file(3, final([60, 40, 10]))
  standings = Standings.new(election)
  expect standings.certain == [3, 2, 0]
  expect wording.party_rows(standings)[1] == ["Red", "1,040", "3", "3"]
  expect wording.last_seat_text(standings)
    == "Last seat: Blue. Green would take it with 51 more votes."
}

test "a count that ends in a tie says so" {
  nothing = final([0, 0, 0])
  standings = Standings.new(town([final([100, 300, 200]), nothing, nothing, nothing]))
  expect wording.headline(standings) == "3 of 5 seats certain, 2 tied"
  expect standings.ranking() == [1, 2, 0]
  expect wording.party_rows(standings)[1] == ["Blue", "300", "2 + tie", "2"]
  expect wording.last_seat_text(standings) == "Last 2 seats: a tie between Red, Blue and Green."
}

test "two parties can hold the last seats level" {
  expect wording.last_seat_text(Standings.new(town([final([300, 200, 10])])))
    == "Last seat: Red and Blue, level with one each. Green would take one with 91 more votes."
}

type Count = Size where it <= 66
type Row = Size where it < 4

test "as the night goes on, no certain seat is taken back" (
  calls: List<(Row, [Count; 3], Bool)>,
  drawn: Threshold,
) {
  var election = town()
  election.set_contest(Contest { ..election.contest, threshold: each(Threshold(0), drawn) })
  var before = Standings.new(election)
  for (row, counts, is_final) in calls {
    precinct = election.precincts[row]
    votes = List.filled_by(3, party => Size(precinct.votes_for(party) + counts[party] * 3))
    if precinct.outstanding() == 0 or votes.sum() > precinct.registered { continue }
    election.file(row, if is_final { final(votes) } else { partial(votes) })

    after = Standings.new(election)
    for party in 0..3 {
      expect before.certain[party] <= after.certain[party] <= after.awards[party].seats
      if before.marks[party] is :surely_in | :surely_out {
        expect after.marks[party] == before.marks[party]
      }
    }

    before = after
  }
}

fn Standings.seats_now(self) -> List<Size> { @awards.map(award => award.seats) }

test "a party's seat is only certain once it's in" {
  safe = Standings.new(county(10, 10, [550, 348, 102], 20))
  expect safe.seats_now() == [6, 3, 1] and safe.certain == [5, 3, 1] and safe.marks[2] == :surely_in

  unsure = Standings.new(county(10, 10, [550, 348, 102], 21))
  expect unsure.seats_now() == [6, 3, 1]
    and unsure.certain == [5, 3, 0]
    and unsure.marks[2] == :over
  expect wording.threshold_text(unsure) == some("Threshold 10%: 100 votes so far. In doubt: Green.")
}

test "a party that could still get in keeps another's seat in play" {
  closed = Standings.new(county(10, 10, [560, 345, 95], 5))
  expect closed.certain == [6, 4, 0] and closed.marks[2] == :surely_out

  open = Standings.new(county(10, 10, [560, 345, 95], 6))
  expect open.certain == [6, 3, 0] and open.marks[2] == :under
  for standings in [closed, open] {
    expect standings.seats_now() == [6, 4, 0]
    expect wording.last_seat_text(standings)
      == "Last seat: Blue. Green would gain a seat with 6 more votes."
  }
}

test "parties that are exactly at the threshold have seats, but no certain ones" {
  standings = Standings.new(county(10, 10, [800, 100, 100], 1))
  expect standings.seats_now() == [8, 1, 1] and standings.certain == [8, 0, 0]
  expect standings.marks == [:surely_in, :over, :over]
  expect wording.last_seat_text(standings)
    == "Last seat: Red, Blue and Green, level with one each. Red would gain a seat with 1 more vote."
}

test "a party below the threshold has no part in a tie" {
  standings = Standings.new(county(9, 15, [600, 300, 100]))
  expect standings.awards == [Award { seats: 6 }, Award { seats: 3 }, Award { seats: 0 }]
  expect standings.certain == [6, 3, 0]
}

test "no seat is given if no party reaches the threshold" {
  standings = Standings.new(county(10, 40, [340, 330, 330], 100))
  expect standings.awards == List.filled(3, Award { seats: 0 }) and standings.certain == [0, 0, 0]
  expect standings.marks == [:under, :surely_out, :surely_out]
  expect wording.threshold_text(standings)
    == some("Threshold 40%: 400 votes so far. In doubt: Red.")
  expect wording.last_seat_text(standings) == "No party has reached the threshold."
  expect wording.headline(standings) == "0 of 10 seats certain, 10 still in play"
  expect wording.headline(Standings.new(county(10, 40, [340, 330, 330])))
    == "0 of 10 seats certain, 10 unfilled"
}
