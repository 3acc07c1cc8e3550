// A Session runs the view with no terminal.
import ./election { Contest, Election }
import ./samples {
  county, final, open_race, partial, reopened, town, two_in, verified_village, village,
}
import ./storage { set_full }
import ./tests/desk { Desk }
import ./tests/screens { retraction }
import /test/keyboard {
  backspace, clear_field, down, end, escape, left, right, set_parties, set_threshold,
}

with storage

test "the screen has the returns, the seats and the margin" {
  var desk = Desk.new(two_in())
  screen = desk.press("")
  expect screen.contains("North 1,000 final 350 170 80")
  expect screen.contains("East 1,000 waiting · · ·")
  expect screen.contains("Total 680 360 170")
  expect screen.contains("1 of 5 seats certain, 4 still in play")
  expect screen.contains("Red 680 3 1 ■□□")
  expect screen.contains("Last seat: Blue. Green would take it with 11 more votes.")
}

test "a tie is drawn as a tie" {
  var desk = Desk.new(town([partial([100, 100, 0])]))
  screen = desk.press("")
  expect screen.contains("Red 100 2 + tie 0 □□◇") and screen.contains("Blue 100 2 + tie 0 □□◇")
}

test "a flagged report is marked, and explained when it's selected" {
  var start = two_in()
  start.file(2, final([180, 340, 70]))
  var desk = Desk.new(start)
  expect desk.press("").contains("East 1,000 final ?")
  expect desk.press(down + down).contains("? East: Red and Blue look swapped.")
}

test "the table scrolls to the selection" {
  parties = List.filled_by(20, party => "List {party}")
  var large = Election.new(Contest { title: "Large", seats: 9, parties })
  for row in 0..100 { large.add_precinct("Ward {row}", 1000) }
  large.file(99, final(List.filled_by(20, party => Size(party))))
  var desk = Desk.new(large)
  screen = desk.press(end + right.repeat(30))
  expect screen.contains("Ward 99") and screen.contains("‹") and screen.contains("and 14 more")
  expect ui.highlighted_text(desk.frame()).trim() == "19"
}

test "a report is typed, read back, and counted only once it's filed" {
  var desk = Desk.new(town())
  expect desk.press("350\r1709{backspace}").contains("North 1,000 typing 350 170 _")
  expect desk.press("\r80\r").contains("Total 600 of 1,000 registered")
  expect desk.app().standings.votes == [0, 0, 0]
  expect desk.press("p").contains("North 1,000 partial 350 170 80")
  expect reopened() == some(town([partial([350, 170, 80])]))
}

test "a blank isn't taken for 0, and too many votes are refused" {
  var desk = Desk.new(town())
  expect desk.press("350\r\r80\r").contains("Blue needs a total")
  expect desk.press("571\r\r").contains("1001 votes from only 1000 registered voters")
  expect desk.press("f" + escape).contains("North 1,000 waiting")
}

test "a correction starts from the earlier numbers, and replaces them" {
  var desk = Desk.new(two_in())
  screen = desk.press(right + "175\r\r")
  expect screen.contains("Blue 175 replaces 170") and screen.contains("report that was final")
  expect desk.press("f").contains("Total 680 365 170")
}

test "a discarded report is typed again from the cell where it began" {
  var desk = Desk.new(village(2000, [final([500, 400]), partial([400, 300])]))
  screen = desk.press("{down}650\r70{escape}650\r600\rf")
  expect screen.contains("South 2,000 final 650 600") and screen.contains("Total 1,150 1,000")
  expect desk.app().standings.certain == [2, 1]

  _ = desk.press("{right}7{left}{escape}")
  expect desk.selection() == some(("South", 1))
}

test "Escape from the read-back goes back to typing, in the last cell" {
  var desk = Desk.new(open_race())
  expect desk.press("{down}650\r70\r{escape}600").contains("South 2,000 typing 650 600")
  _ = desk.press(escape)
  expect desk.selection() == some(("South", 0))
}

test "a likely swap is pointed out before filing, and one key mends it" {
  var desk = Desk.new(two_in())
  expect desk.press(down + down + "180\r340\r70\r").contains("? Red and Blue look swapped.")
  expect not desk.press("s").contains("look swapped")
  expect desk.press("f").contains("East 1,000 final 340 180 70")
}

test "v clears a flag, but not for a later report" {
  var desk = Desk.new(town([final([560, 280, 130])]))
  expect desk.press("").contains("final ?")
  expect desk.press("v").contains("final ✓")
  expect desk.press("561\r\r\rf").contains("final ?")
}

test "changing a precinct's voters unverifies its earlier reports too" {
  var start = verified_village()
  start.file(1, partial([151, 45]))
  var desk = Desk.new(start)
  changed = desk.press(down + "e\r{backspace}\r")
  expect changed.contains("Changed South.") and not changed.contains("no longer verified")
  screen = desk.press("xy")
  expect screen.contains("South 200 partial ? 150 45") and screen.contains("Turnout is 97%.")
}

test "only a new number of voters that's saved unverifies a report, and only in that precinct" {
  var desk = Desk.new(verified_village())
  same = desk.press("v{down}e\r{clear_field}2,000\r")
  expect same.contains("partial ✓") and same.ends_with("Changed South.")

  set_full(true)
  expect desk.press("e\r0\r").contains("Not saved.")
  expect desk.app().standings.election.precincts[1].is_verified()

  set_full(false)
  screen = desk.press("\r")
  expect screen.contains("North 1,000 final ✓") and screen.contains("South 20,000 partial 150")
  expect screen.contains("no longer verified") and desk.is_saved()
}

test "x withdraws a report, and then its precinct, but only after y" {
  var desk = Desk.new(two_in())
  expect desk.press("xn").contains("Total 680 360 170")
  expect desk.press("xy").contains("Total 330 190 90")
  expect desk.press("xy").contains("1 of 3 precincts final")
  expect desk.press(end + "xyxyxyxy").contains("There are no precincts yet.")
}

test "a precinct and the contest can be changed during the count" {
  var desk = Desk.new(two_in())
  expect desk.press("e End\r{backspace}\r").contains("600 votes from only 100 registered")
  expect desk.press("9\r").contains("North End 1,009 final")
  expect desk.press("c\r0\r\r\r").contains("of 50 seats certain")
}

test "changing the seats leaves a party with a semicolon in its name alone" {
  var start = each(town(), two_in())
  contest = Contest { ..start.contest, parties: ["Peace; Bread", "Blue", "Green"] }
  start.set_contest(contest)
  var desk = Desk.new(start)
  _ = desk.press("c\r0\r\r\r")
  expect desk.app().standings.election.contest == Contest { ..contest, seats: 50 }
}

test "/ goes to a precinct by its name" {
  var start = two_in()
  start.add_precinct("Out", 5)
  var desk = Desk.new(start)
  expect desk.press("/eas\r12").contains("East 1,000 typing 12")
  expect desk.press(escape + "/out\r").contains("Out has 5 voters")
  expect desk.press("/westx\r12").contains("No precinct has that")
}

test "dropping the selected party leaves the selection in the table" {
  var desk = Desk.new(town())
  _ = desk.press(right + right + set_parties("Red; Blue"))
  expect desk.press("7").contains("North 1,000 typing 7 _")
}

test "a huge number of seats is refused, and doesn't freeze the desk" {
  var desk = Desk.new(two_in())
  expect desk.press("c\r120300\r\r\r").contains("from 1 to 1,000.")
}

// None of these files a report, though Enter may read one back.
const drafting: List<Text> = ["7", "9999", "\r", "\r\r\r", "\t", backspace, left, right, down, "s"]

type Draft { moves: List<Bool>, is_begun_by_enter: Bool, choices: List<u8> }
  where moves.size <= 5 and choices.size <= 20

type Drafts = List<Draft> where it.size <= 4

test "whatever was typed, a discarded report leaves the desk as it found it" (drafts: Drafts) {
  var desk = Desk.new(two_in())
  for draft in drafts {
    before = desk.press(draft.moves.map(is_down => if is_down { down } else { right }).join(""))
    selected = desk.selection()
    _ = desk.press(if draft.is_begun_by_enter { "\r" } else { "1" })
    for choice in draft.choices {
      _ = desk.press(drafting[choice % drafting.size])
      if choice % 3 == 0 and desk.app().mode is :reviewing(_) { _ = desk.press(escape) }
    }

    expect desk.press(escape + escape) == before and desk.selection() == selected
  }
}

test "a threshold is set, kept if a bad one is typed, and blanked" {
  var desk = Desk.new(county(9, 0, [600, 300, 100]))
  plain = desk.press(set_threshold("0"))
  expect plain.contains("Last 2 seats: a tie between Red, Blue and Green.")
  expect not desk.press(set_threshold("15")).contains(" tie ")
  expect desk.app().standings.certain == [6, 3, 0]

  for typed in ["50.01", "5.125", "-1", "five"] {
    screen = desk.press(set_threshold(typed))
    expect screen.contains("Not changed. The threshold has to be")
    expect screen.contains("Threshold {typed} ")
    expect reopened() == some(county(9, 15, [600, 300, 100]))
    expect desk.press(escape).contains("9 of 9 seats certain")
  }

  expect desk.press(set_threshold("")).contains(retraction("Red and Blue"))
  expect desk.press("d" + set_threshold("")) == plain
  expect not plain.contains("%") and not plain.contains("Threshold")
}
