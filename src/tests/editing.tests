// Changing the precincts and the contest, including its threshold, during the count.
import server/scenarios
import ../election { Contest }
import ../main { open_desk, press, shown, with_election }
import ../samples { county, open_race, reopened, town, two_in }
import ../storage { all_files }
import ./desk { Desk }
import ./screens { missing, retraction }
import /test/keyboard { backspace, clear_field, escape, right, set_parties, set_threshold }

test "a precinct and the contest can be changed during the count" with storage {
  var desk = Desk.new(two_in())
  expect desk.press("e End\r{backspace}\r").contains("600 votes from only 100 registered")
  expect desk.press("9\r").contains("North End 1,009 final")
  expect desk.press("c\r0\r\r\r").contains("of 50 seats certain")
}

test "a refused precinct stays in the form, and one that's added leaves it blank" with storage {
  var desk = Desk.saved(open_race())
  files = all_files()
  expect missing(desk.press("aEast\r12,5\r"), [
    "Not saved. The voters have to be a whole number, from 0 up.",
    "Name East ",
    "Voters 12,5 ",
  ]) == []
  expect all_files() == files

  expect missing(desk.press("{clear_field}1,250\r"), [
    "Added East.",
    "3,250 voters outstanding",
    "Name the precinct's name",
    "Voters how many are registered there",
  ]) == []
}

test "changing the seats leaves a party with a semicolon in its name alone" with storage {
  var start = each(town(), two_in())
  contest = Contest { ..start.contest, parties: ["Peace; Bread", "Blue", "Green"] }
  start.set_contest(contest)
  var desk = Desk.new(start)
  _ = desk.press("c\r0\r\r\r")
  expect desk.app().standings.election.contest == Contest { ..contest, seats: 50 }
}

test "dropping the selected party leaves the selection in the table" with storage {
  var desk = Desk.new(town())
  _ = desk.press(right + right + set_parties("Red; Blue"))
  expect desk.press("7").contains("North 1,000 typing 7 _")
}

test "a huge number of seats is refused, and doesn't freeze the desk" with storage {
  var desk = Desk.new(two_in())
  expect desk.press("c\r120300\r\r\r").contains("from 1 to 1,000.")
}

test "a threshold is set, kept if a bad one is typed, and blanked" with storage {
  var desk = Desk.new(county(9, 0, [600, 300, 100]))
  plain = desk.press(set_threshold("0"))
  expect plain.contains("Last 2 seats: a tie between Red, Blue and Green.")
  expect not desk.press(set_threshold("15")).contains(" tie ")
  expect desk.app().standings.certain == [6, 3, 0]

  for typed in ["50.01", "5.125", "-1", "five"] {
    screen = desk.press(set_threshold(typed))
    expect screen.contains("Not changed. The threshold has to be")
    expect screen.contains("Threshold {typed} ")
    expect reopened() == some(county(9, 15, [600, 300, 100]))
    expect desk.press(escape).contains("9 of 9 seats certain")
  }

  expect desk.press(set_threshold("")).contains(retraction("Red and Blue"))
  expect desk.press("d" + set_threshold("")) == plain
  expect not plain.contains("%") and not plain.contains("Threshold")
}

test "a threshold is changed after the count, takes back seats, and outlasts a restart"
    with scenarios {
  with_election(county(21, 0, [480, 330, 145, 45]), () => {
    desk = open_desk()
    expect missing(shown(desk), ["Red 480 10 10", "Blue 330 7 7", "Green 145 3 3", "Gold 45 1 1"])
      == []

    press(desk, set_threshold("5"), retraction("Gold"))
    expect missing(shown(desk), [
      "Red 480 48.00% in 11 11",
      "Blue 330 33.00% in 7 7",
      "Green 145 14.50% in 3 3",
      "Gold 45 4.50% out 0 0",
      "Threshold 5%: 50 votes so far. │",
      "Last seat: Red. Gold would gain a seat with 6 more votes.",
    ]) == []

    press(desk, set_threshold("4,5%"), retraction("Red"))
    lines: List<Str> = [
      "Red 480 48.00% in 10 10",
      "Gold 45 4.50% in 1 1",
      "Threshold 4.5%: 45 votes so far. │",
      "Last seat: Gold. Red would gain a seat with 1 more vote.",
    ]
    expect missing(shown(desk), lines) == []
    scenarios.power_loss()
    expect missing(shown(open_desk()), lines) == []
  })
}
