// A Session runs the view with no terminal.
import extra/tui { Frame }
import ./election { Contest, Election }
import ./samples { final, partial, town }
import ./standings { Standings }

const down = "\x1b[B"
const right = "\x1b[C"
const end = "\x1b[F"

type Desk { state: App, session: ui.Session }

fn Desk.new(start: Election) -> Desk {
  Desk { state: App.new(Standings.new(start)), session: ui.Session.new((80, 24)) }
}

fn Desk.frame(edit self) -> Frame {
  @session.render((edit provider) => with ui.View = edit provider { show(edit @state) })
}

// Returns the screen after these keys, with each run of spaces as one.
fn Desk.press(edit self, keys: Str) -> Text {
  @session.send_keys(keys, uses_alt: false)
  @frame().text().words().list().join(" ")
}

fn two_in() -> Election { town([final([350, 170, 80]), final([330, 190, 90])]) }

test "the screen has the returns, the seats and the margin" {
  var desk = Desk.new(two_in())
  screen = desk.press("")
  expect screen.contains("North 1,000 final 350 170 80")
  expect screen.contains("East 1,000 waiting · · ·")
  expect screen.contains("Total 680 360 170")
  expect screen.contains("1 of 5 seats certain, 4 still in play")
  expect screen.contains("Red 680 3 1 ■□□")
  expect screen.contains("Last seat: Blue. Green would take it with 11 more votes.")
}

test "a tie is drawn as a tie" {
  var desk = Desk.new(town([partial([100, 100, 0])]))
  screen = desk.press("")
  expect screen.contains("Red 100 2 + tie 0 □□◇") and screen.contains("Blue 100 2 + tie 0 □□◇")
}

test "a flagged report is marked, and explained when it's selected" {
  var start = two_in()
  start.file(2, final([180, 340, 70]))
  var desk = Desk.new(start)
  expect desk.press("").contains("East 1,000 final ?")
  expect desk.press(down + down).contains("? Red and Blue look swapped.")
}

test "the table scrolls to the selection" {
  parties = List.filled_by(20, party => "List {party}")
  var large = Election.new(Contest { title: "Large", seats: 9, parties })
  for row in 0..100 { large.add_precinct("Ward {row}", 1000) }
  large.file(99, final(List.filled_by(20, party => Size(party))))
  var desk = Desk.new(large)
  screen = desk.press(end + right.repeat(30))
  expect screen.contains("Ward 99") and screen.contains("‹") and screen.contains("and 14 more")
  expect ui.highlighted_text(desk.frame()).trim() == "19"
}

test "a screen of any size can be drawn" (columns: u8, rows: u8) {
  var desk = Desk.new(two_in())
  desk.session.resize((Int(columns), Int(rows)))
  _ = desk.frame()
}
