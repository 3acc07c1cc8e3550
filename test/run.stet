// Types into the built program, PROGRAM, on a terminal of its own, and checks what it draws and
// saves.
import exec
import io
import net
import settings
import tasks
import extra/tui
import ./keyboard { end, escape, right }

// Plays the program's output on `screen`, which is a terminal emulator, until that shows `text`.
fn wait_for(terminal: net.Conn, edit screen: tui.Pane, text: Str) {
  while not screen.frame(0).text().contains(text) {
    output = tasks.limit_waits(10s, () => terminal.next()) catch _ { none }
    _ = screen.push(output else panic("it didn't show {text}, but {screen.frame(0).text()}"))
  }
}

// Opens ./night, types each step's keys and waits for its text, and then quits. If there's an
// `edited` election, it's saved from outside after each step.
fn play(steps: [(Str, Str)], edited: Str? = none) {
  program = settings.program("PROGRAM") else panic("PROGRAM isn't set")
  options = exec.Start {
    input: :terminal,
    output: :terminal,
    rows: 24,
    columns: 80,
    input_permit: exec.any_input(),
  }

  :started(child) = exec.start("{program} night", options) else panic("it didn't start")
  terminal = Exec.stream(child, :input) else panic("it has no terminal")
  var screen = tui.Pane.new(80, 24, 0)
  for (keys, expected) in steps {
    terminal.add(keys.bytes)
    wait_for(terminal, edit screen, expected)
    if edited is some(text) { io.save("night/returns.json", text) }
  }

  terminal.add("q".bytes)

  // Read to the end, since it can't end while the terminal's buffer is full.
  while tasks.limit_waits(10s, () => terminal.next()) is not none {}
  if not exec.wait_for_end(child) is :exited(0) { panic("it didn't end cleanly") }
}

fn small_election() {
  play([
    ("", "A new election"),
    ("Board\r3\rRed; Blue\r\rNorth\r500\rSouth\r200\r", "Added South."),
    (escape, "enter report"),
    ("/nor\r300\r150\rf", "1 of 3 seats certain"),
  ])
  play([("", "1 of 3 seats certain"), ("b\r", "Saved bulletin-")])

  names = io.list_names("night")
  name = names.first_where(each_name => each_name.starts_with("bulletin-"))
    else panic("there's no bulletin")
  if not io.read_text("night/{name}").contains("1 of 3 seats certain") {
    panic("the bulletin is wrong")
  }
}

// 100,000 precincts, 40 parties and the most seats that are allowed. Every tenth precinct is
// waiting.
fn national_election() {
  parties = List.filled_by(40, party => "\"List {party}\"").join(",")
  precincts = List.filled_by(100_000, row => {
    votes = List.filled_by(40, party => "{200 / (party + 1) + row % (party + 7)}").join(",")
    report = if row % 10 == 0 { "" } else { "\{\"votes\":[{votes}],\"is_final\":true}" }
    "\{\"name\":\"Ward {row}\",\"registered\":2500,\"reports\":[{report}]}"
  })

  contest = "\{\"title\":\"Nation\",\"seats\":1000,\"parties\":[{parties}]}"
  first_copy = "\{\"contest\":{contest},\"precincts\":[{precincts.join(",")}]}"
  io.save("night/returns.json", first_copy)

  report_keys = "20\r".repeat(40) + "f"
  play([
    ("", "90,000 of 100,000"),
    (report_keys, "90,001 of 100,000"),
    ("ve\r0\r", "no longer verified"),
    ("aPostal\r90000000\r", "others no longer is."),
    (escape, "enter report"),
    ("db\r", "Saved bulletin-"),
    ("r", "Reloaded the election."),
    (right, "Postal has 90,000,000 voters"),
  ])

  // Most of the parties are near this threshold.
  play([
    ("", "90,001 of 100,001"),
    ("{end}xy", "Removed Postal."),
    ("c\r\r\r1,6\r", "Threshold 1.6%:"),
    ("/Ward 10\r{report_keys}", "90,002 of 100,000"),
    ("b\r", "Saved bulletin-"),
  ])

  // The first copy comes back, with every precinct respelled and two parties' names swapped.
  respelled =
    first_copy.replace("Ward ", `WARD\t`).replace(`"List 0","List 1"`, `"List 1","List 0"`)
  play(
    [
      ("", "90,002 of 100,000"),
      ("r", "Reload, and drop a report for Ward 0 and 1 more?"),
      ("y", "WARD 0 has 2,500 voters"),
      ("", "certain for List 0"),
    ],
    edited: respelled,
  )
}

fn main() {
  small_election()
  national_election()
}
