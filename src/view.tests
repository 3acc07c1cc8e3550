// A Session runs the view with no terminal.
import ./election { Contest, Election }
import ./samples { county, final, partial, reopened, town, two_in }
import ./storage
import ./tests/desk { Desk }
import ./tests/screens { retraction }
import /test/keyboard { backspace, down, end, escape, right, set_parties, set_threshold }

with storage

test "the screen has the returns, the seats and the margin" {
  var desk = Desk.new(two_in())
  screen = desk.press("")
  expect screen.contains("North 1,000 final 350 170 80")
  expect screen.contains("East 1,000 waiting · · ·")
  expect screen.contains("Total 680 360 170")
  expect screen.contains("1 of 5 seats certain, 4 still in play")
  expect screen.contains("Red 680 3 1 ■□□")
  expect screen.contains("Last seat: Blue. Green would take it with 11 more votes.")
}

test "a tie is drawn as a tie" {
  var desk = Desk.new(town([partial([100, 100, 0])]))
  screen = desk.press("")
  expect screen.contains("Red 100 2 + tie 0 □□◇") and screen.contains("Blue 100 2 + tie 0 □□◇")
}

test "a flagged report is marked, and explained when it's selected" {
  var start = two_in()
  start.file(2, final([180, 340, 70]))
  var desk = Desk.new(start)
  expect desk.press("").contains("East 1,000 final ?")
  expect desk.press(down + down).contains("? East: Red and Blue look swapped.")
}

test "the table scrolls to the selection" {
  parties = List.filled_by(20, party => "List {party}")
  var large = Election.new(Contest { title: "Large", seats: 9, parties })
  for row in 0..100 { large.add_precinct("Ward {row}", 1000) }
  large.file(99, final(List.filled_by(20, party => Size(party))))
  var desk = Desk.new(large)
  screen = desk.press(end + right.repeat(30))
  expect screen.contains("Ward 99") and screen.contains("‹") and screen.contains("and 14 more")
  expect ui.highlighted_text(desk.frame()).trim() == "19"
}

test "a precinct and the contest can be changed during the count" {
  var desk = Desk.new(two_in())
  expect desk.press("e End\r{backspace}\r").contains("600 votes from only 100 registered")
  expect desk.press("9\r").contains("North End 1,009 final")
  expect desk.press("c\r0\r\r\r").contains("of 50 seats certain")
}

test "changing the seats leaves a party with a semicolon in its name alone" {
  var start = each(town(), two_in())
  contest = Contest { ..start.contest, parties: ["Peace; Bread", "Blue", "Green"] }
  start.set_contest(contest)
  var desk = Desk.new(start)
  _ = desk.press("c\r0\r\r\r")
  expect desk.app().standings.election.contest == Contest { ..contest, seats: 50 }
}

test "/ goes to a precinct by its name" {
  var start = two_in()
  start.add_precinct("Out", 5)
  var desk = Desk.new(start)
  expect desk.press("/eas\r12").contains("East 1,000 typing 12")
  expect desk.press(escape + "/out\r").contains("Out has 5 voters")
  expect desk.press("/westx\r12").contains("No precinct has that")
}

test "dropping the selected party leaves the selection in the table" {
  var desk = Desk.new(town())
  _ = desk.press(right + right + set_parties("Red; Blue"))
  expect desk.press("7").contains("North 1,000 typing 7 _")
}

test "a huge number of seats is refused, and doesn't freeze the desk" {
  var desk = Desk.new(two_in())
  expect desk.press("c\r120300\r\r\r").contains("from 1 to 1,000.")
}

test "a threshold is set, kept if a bad one is typed, and blanked" {
  var desk = Desk.new(county(9, 0, [600, 300, 100]))
  plain = desk.press(set_threshold("0"))
  expect plain.contains("Last 2 seats: a tie between Red, Blue and Green.")
  expect not desk.press(set_threshold("15")).contains(" tie ")
  expect desk.app().standings.certain == [6, 3, 0]

  for typed in ["50.01", "5.125", "-1", "five"] {
    screen = desk.press(set_threshold(typed))
    expect screen.contains("Not changed. The threshold has to be")
    expect screen.contains("Threshold {typed} ")
    expect reopened() == some(county(9, 15, [600, 300, 100]))
    expect desk.press(escape).contains("9 of 9 seats certain")
  }

  expect desk.press(set_threshold("")).contains(retraction("Red and Blue"))
  expect desk.press("d" + set_threshold("")) == plain
  expect not plain.contains("%") and not plain.contains("Threshold")
}
