// Typing a report, reading it back, discarding it, verifying it and withdrawing it.
import server/scenarios
import ../main { open_desk, press, save_bulletin, shown, with_election }
import ../samples { final, open_race, partial, reopened, town, two_in, verified_village, village }
import ../storage { set_full }
import ./desk { Desk }
import ./screens { missing, unwrapped }
import /test/keyboard { backspace, clear_field, down, end, escape, left, pasted, right }

test "a report is typed, read back, and counted only once it's filed" with storage {
  var desk = Desk.new(town())
  expect desk.press("350\r1709{backspace}").contains("North 1,000 typing 350 170 _")
  expect desk.press("\r80\r").contains("Total 600 of 1,000 registered")
  expect desk.app().standings.votes == [0, 0, 0]
  expect desk.press("p").contains("North 1,000 partial 350 170 80")
  expect reopened() == some(town([partial([350, 170, 80])]))
}

test "a blank isn't taken for 0, and too many votes are refused" with storage {
  var desk = Desk.new(town())
  expect desk.press("350\r\r80\r").contains("Blue needs a total")
  expect desk.press("571\r\r").contains("1001 votes from only 1000 registered voters")
  expect desk.press("f" + escape).contains("North 1,000 waiting")
}

test "a total takes only typed digits, and no more than it can hold" with storage {
  var desk = Desk.new(open_race())
  screen = desk.press(down + "9".repeat(20))
  expect screen.contains("typing 9,999,999,999,999,999 ")
  expect screen.contains("That number is too large.")

  _ = desk.press("{escape}1.250\r{pasted("77")}-3 0,0\r")
  expect missing(desk.frame().text(), [
    "Red    1,250 ",
    "Blue     300 ",
    "Total  1,550  of 2,000 registered",
  ]) == []
}

test "a correction starts from the earlier numbers, and replaces them" with storage {
  var desk = Desk.new(two_in())
  screen = desk.press(right + "175\r\r")
  expect screen.contains("Blue 175 replaces 170") and screen.contains("report that was final")
  expect desk.press("f").contains("Total 680 365 170")
}

test "a likely swap is pointed out before filing, and one key mends it" with storage {
  var desk = Desk.new(two_in())
  expect desk.press(down + down + "180\r340\r70\r").contains("? Red and Blue look swapped.")
  expect not desk.press("s").contains("look swapped")
  expect desk.press("f").contains("East 1,000 final 340 180 70")
}

test "a discarded report is typed again from the cell where it began" with storage {
  var desk = Desk.new(village(2000, [final([500, 400]), partial([400, 300])]))
  screen = desk.press("{down}650\r70{escape}650\r600\rf")
  expect screen.contains("South 2,000 final 650 600") and screen.contains("Total 1,150 1,000")
  expect desk.app().standings.certain == [2, 1]

  _ = desk.press("{right}7{left}{escape}")
  expect desk.selection() == some(("South", 1))
}

test "Escape from the read-back goes back to typing, in the last cell" with storage {
  var desk = Desk.new(open_race())
  expect desk.press("{down}650\r70\r{escape}600").contains("South 2,000 typing 650 600")
  _ = desk.press(escape)
  expect desk.selection() == some(("South", 0))
}

// None of these files a report, though Enter may read one back.
const drafting: List<Text> = ["7", "9999", "\r", "\r\r\r", "\t", backspace, left, right, down, "s"]

type Draft { moves: List<Bool>, is_begun_by_enter: Bool, choices: List<u8> }
  where moves.size <= 5 and choices.size <= 20

type Drafts = List<Draft> where it.size <= 4

test "whatever was typed, a discarded report leaves the desk as it found it" (drafts: Drafts)
    with storage {
  var desk = Desk.new(two_in())
  for draft in drafts {
    before = desk.press(draft.moves.map(is_down => if is_down { down } else { right }).join(""))
    selected = desk.selection()
    _ = desk.press(if draft.is_begun_by_enter { "\r" } else { "1" })
    for choice in draft.choices {
      _ = desk.press(drafting[choice % drafting.size])
      if choice % 3 == 0 and desk.app().mode is :reading_back(_) { _ = desk.press(escape) }
    }

    expect desk.press(escape + escape) == before and desk.selection() == selected
  }
}

test "v clears a flag, but not for a later report" with storage {
  var desk = Desk.new(town([final([560, 280, 130])]))
  expect desk.press("").contains("final ?")
  expect desk.press("v").contains("final ✓")
  expect desk.press("561\r\r\rf").contains("final ?")
}

test "a low turnout is flagged only if it's final, and a second v undoes the first" with storage {
  var desk = Desk.new(open_race())
  screen = desk.press("{down}60\r30\r")
  expect screen.contains("? If it's final: Turnout is 4%, against 70% elsewhere.")
  expect desk.press("p").contains("South 2,000 partial 60 30")
  expect missing(desk.press("v"), ["Marked as verified.", "partial ✓ 60 30"]) == []
  expect missing(desk.press("v"), ["No longer marked as verified.", "partial 60 30"]) == []
}

test "changing a precinct's voters unverifies its earlier reports too" with storage {
  var start = verified_village()
  start.file(1, partial([151, 45]))
  var desk = Desk.new(start)
  changed = desk.press(down + "e\r{backspace}\r")
  expect changed.contains("Changed South.") and not changed.contains("no longer verified")
  screen = desk.press("xy")
  expect screen.contains("South 200 partial ? 150 45") and screen.contains("Turnout is 97%.")
}

test "only a new number of voters that's saved unverifies a report, and only in that precinct"
    with storage {
  var desk = Desk.new(verified_village())
  same = desk.press("v{down}e\r{clear_field}2,000\r")
  expect same.contains("partial ✓") and same.ends_with("Changed South.")

  set_full(true)
  expect desk.press("e\r0\r").contains("Not saved.")
  expect desk.app().standings.election.precincts[1].is_verified()

  set_full(false)
  screen = desk.press("\r")
  expect screen.contains("North 1,000 final ✓") and screen.contains("South 20,000 partial 150")
  expect screen.contains("no longer verified") and desk.is_saved()
}

test "a verified report is flagged again once its precinct's voters are changed" with scenarios {
  with_election(verified_village(), () => {
    desk = open_desk()
    press(desk, "{down}eside\r\r", "Changed Southside.")
    expect shown(desk).contains("partial ✓") and not shown(desk).contains("no longer verified")

    flag = "Southside: Turnout is 97%."
    press(desk, "e\r{backspace}\r", flag)
    expect shown(desk).contains("Changed Southside. Its report is no longer verified.")
    press(desk, "b", "Bulletin")
    expect save_bulletin(desk).contains(flag)

    scenarios.power_loss()
    press(open_desk(), down, flag)
  })
}

test "x withdraws a report, and then its precinct, but only after y" with storage {
  var desk = Desk.new(two_in())
  expect desk.press("xn").contains("Total 680 360 170")
  expect desk.press("xy").contains("Total 330 190 90")
  expect desk.press("xy").contains("1 of 3 precincts final")
  expect desk.press(end + "xyxyxyxy").contains("There are no precincts yet.")
}

test "x says what each removal will do" with storage {
  var start = village(2000, [final([500, 200]), partial([1250, 300])])
  start.file(1, partial([1300, 400]))
  var desk = Desk.new(start)
  expect desk.press(down).contains("South earlier reported 1,250 / 300.")

  withdrew = "Withdrew the last report for South."
  for (question, outcome) in [
    ("Withdraw its last report? The one before will count again.", withdrew),
    ("Withdraw its report? Its voters will be outstanding again.", withdrew),
    ("Remove this precinct? Its voters will no longer be outstanding.", "Removed South."),
  ] {
    expect unwrapped(desk.press("x")).contains(question)
    expect desk.press("y").ends_with(outcome)
  }
}
