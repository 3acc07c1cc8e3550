// What the table shows, and moving around it. The tests of other subjects are in tests/.
import ./election { Contest, Election }
import ./samples { final, open_race, partial, town, two_in }
import ./storage
import ./tests/desk { Desk }
import /test/keyboard { down, end, escape, page_down, page_up, right }

with storage

test "the screen has the returns, the seats and the margin" {
  var desk = Desk.new(two_in())
  screen = desk.press("")
  expect screen.contains("North 1,000 final 350 170 80")
  expect screen.contains("East 1,000 waiting · · ·")
  expect screen.contains("Total 680 360 170")
  expect screen.contains("1 of 5 seats certain, 4 still in play")
  expect screen.contains("Red 680 3 1 ■□□")
  expect screen.contains("Last seat: Blue. Green would take it with 11 more votes.")
}

test "a tie is drawn as a tie" {
  var desk = Desk.new(town([partial([100, 100, 0])]))
  screen = desk.press("")
  expect screen.contains("Red 100 2 + tie 0 □□◇") and screen.contains("Blue 100 2 + tie 0 □□◇")
}

test "a flagged report is marked, and explained when it's selected" {
  var start = two_in()
  start.file(2, final([180, 340, 70]))
  var desk = Desk.new(start)
  expect desk.press("").contains("East 1,000 final ?")
  expect desk.press(down + down).contains("? East: Red and Blue look swapped.")
}

test "the table scrolls to the selection" {
  parties = List.filled_by(20, party => "List {party}")
  var large = Election.new(Contest { title: "Large", seats: 9, parties })
  for row in 0..100 { large.add_precinct("Ward {row}", 1000) }
  large.file(99, final(List.filled_by(20, party => Size(party))))
  var desk = Desk.new(large)
  screen = desk.press(end + right.repeat(30))
  expect screen.contains("Ward 99") and screen.contains("‹") and screen.contains("and 14 more")
  expect ui.highlighted_text(desk.frame()).trim() == "19"
}

test "/ goes to a precinct by its name" {
  var start = two_in()
  start.add_precinct("Out", 5)
  var desk = Desk.new(start)
  expect desk.press("/eas\r12").contains("East 1,000 typing 12")
  expect desk.press(escape + "/out\r").contains("Out has 5 voters")
  expect desk.press("/westx\r12").contains("No precinct has that")
}

test "Page Down and Page Up move ten rows, and stop at the table's edges" {
  var wards = Election.new(open_race().contest)
  for number in 1..=25 { wards.add_precinct("Ward {number}", 100) }
  var desk = Desk.new(wards)
  for (key, stops) in [(page_down, [11, 21, 25]), (page_up, [15, 5, 1])] {
    for number in stops {
      expect desk.press(key).contains("Ward {number} has 100 voters outstanding.")
    }
  }
}
