import ./samples { council, final, partial, town }

test "a correction replaces the earlier report, and withdrawing it brings that back" {
  var election = town([final([300, 200, 100]), final([1, 2, 3])])
  election.file(0, final([310, 190, 100]))
  expect election.totals() == [311, 192, 103]
  election.withdraw(0)
  expect election.totals() == [301, 202, 103]
}

test "voters are outstanding until their precinct's report is final" {
  expect town().outstanding() == 3200
  expect town([partial([300, 200, 100])]).outstanding() == 2600
  expect town([final([300, 200, 100])]).outstanding() == 2200
}

test "no change leaves a precinct with more votes than voters" {
  var election = town([final([500, 500, 0])])
  expect election.file(0, partial([500, 500, 1])) fails Refusal.over_registered(1001, 1000)
  expect election.change_precinct(0, "North", 999) fails Refusal.over_registered(1000, 999)

  election.file(0, final([50, 50, 0]))
  election.change_precinct(0, "North", 100)
  expect election.withdraw(0) fails Refusal.over_registered(1000, 100)
}

test "names have to be there, and to differ" {
  var election = town()
  expect election.add_precinct("NORTH", 5) fails Refusal.repeated_name("NORTH")
  expect election.change_precinct(1, " ", 5) fails Refusal.blank_name
  expect Election.new(Contest { ..council(), parties: ["A", "a"] }) fails Refusal.repeated_name("a")
  expect Election.new(Contest { ..council(), parties: ["A"] }) fails Refusal.too_few_parties
  expect election == town()
}

test "a roll that's too large to add up is refused" {
  var election = town()
  expect election.add_precinct("Everyone", Size.largest()) fails Refusal.too_many_voters
}

test "after a report, a party can be renamed but not moved or dropped" {
  var election = town([final([3, 2, 1])])
  moved = Contest { ..council(), parties: ["Blue", "Red", "Green"] }
  dropped = Contest { ..council(), parties: ["Red", "Blue"] }
  expect election.set_contest(moved) fails Refusal.columns_in_use
  expect election.set_contest(dropped) fails Refusal.columns_in_use
  election.set_contest(Contest { ..council(), parties: ["Rose", "Blue", "Green"] })

  election.withdraw(0)
  election.set_contest(dropped)
  expect election.totals() == [0, 0]
}

type Row = Size where it < 3
type Step = file(Row, [u8; 3], Bool) | withdraw(Row)

test "the totals are those of each precinct's last report" (steps: List<Step>) {
  var election = town(), log = List<(Row, Report)>()
  for step in steps {
    match step {
      :file(row, counts, is_final) => {
        report = Report { votes: counts.map(count => Size(count)), is_final }
        election.file(row, report)
        log.push((row, report))
      }
      :withdraw(row) => if log.find_last_where(entry => entry.0 == row) is some(at) {
        election.withdraw(row)
        _ = log.remove(at)
      }
    }

    var totals: List<Size> = [0, 0, 0], outstanding = 3200
    for row in 0..3 {
      (_, report) = log.last_where(entry => entry.0 == row) else continue
      for party, count in report.votes { totals[party] += count }
      outstanding -= if report.is_final { 1000 } else { report.votes.sum() }
    }

    expect election.totals() == totals and election.outstanding() == outstanding
  }
}
