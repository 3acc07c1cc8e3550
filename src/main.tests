// Starting and stopping. The helpers here run the real main on a simulated machine, for any test
// that says `with scenarios`.
import json
import extra/tui
import server/scenarios {
  HostProcess, becomes_true, read_file, run_command, start_command, write_file,
}
import ./election { Election }
import ./samples { county, town }
import ./tests/screens { missing, retraction, squeezed }
import /test/keyboard { backspace, ctrl_c, escape, set_threshold, up }

// The folder "night" starts with this election, written on one line.
pub fn with_election(first: Election, scene: fn()) {
  saved = json.encode(first)
  scenarios.run(main, autostart: false, files: [("night/returns.json", saved)], scene)
}

pub fn with_town(scene: fn()) { with_election(town(), scene) }

// The folder doesn't exist yet, so the desk that's started there asks for a new election.
pub fn with_setup(scene: fn(HostProcess)) {
  scenarios.run(main, autostart: false, () => {
    desk = start_command("night", has_terminal: true)
    press(desk, "", "A new election")
    scene(desk)
  })
}

fn terminal_text(desk: HostProcess) -> Text {
  var pane = tui.Pane.new(80, 24, 0)
  _ = pane.push(desk.terminal_output().bytes)
  pane.frame(0).text()
}

// Types the keys, and waits for the screen to show the text.
pub fn press(desk: HostProcess, keys: Str, expected: Str) {
  desk.type_text(keys)
  expect becomes_true(1s, () => terminal_text(desk).contains(expected))
}

pub fn shown(desk: HostProcess) -> Text { squeezed(terminal_text(desk)) }

pub fn open_desk() -> HostProcess {
  desk = start_command("night", has_terminal: true)
  press(desk, "", "Council")
  desk
}

pub fn saved_text() -> Text {
  read_file("night/returns.json") else panic("the file is gone")
}

pub fn saved_totals() -> List<Size> { Election.from_saved(saved_text()).totals() }

// Saves the bulletin that's being previewed, and returns its file's text.
pub fn save_bulletin(desk: HostProcess) -> Text {
  press(desk, "\r", "Saved bulletin-")
  screen = shown(desk)
  name = screen.words().last() else panic("the screen isn't blank")
  read_file("night/{name.trim_suffix(".")}") else panic("there's no such bulletin")
}

test "q quits, and Ctrl-C interrupts" with scenarios {
  with_town(() => {
    for (key, code) in [("q", 0), (ctrl_c, 130)] {
      desk = open_desk()
      desk.type_text(key)
      expect desk.wait_for_exit(1s) == code
    }
  })
}

test "a file that isn't an election is left alone" with scenarios {
  with_town(() => {
    write_file("night/returns.json", "shopping list")
    ended = run_command("night", has_terminal: true)
    expect ended.exit_code == 1
    expect read_file("night/returns.json") == some("shopping list")
  })
}

test "it says so if there's no terminal" with scenarios {
  with_town(() => {
    ended = run_command("night")
    expect ended.exit_code == 1 and ended.stderr.contains("can't use the terminal")
  })
}

test "a second desk on the same folder is turned away" with scenarios {
  with_town(() => {
    first = open_desk()
    second = start_command("night", has_terminal: true)
    second.type_text("9\r9\r9\rfq")
    press(first, "3\r2\r1\rf", "Filed North.")
    expect second.wait_for_exit(1s) == 1
    expect saved_totals() == [3, 2, 1]
  })
}

test "an election is set up from the keyboard, in a new folder" with scenarios {
  with_setup(desk => {
    press(desk, "Board\r3\rRed\r\r", "at least two parties")
    press(desk, "{up}; Blue\r\r", "Add precincts")
    press(desk, "North\r500\rSouth\r100\r", "Added South.")
    press(desk, escape, "enter report")
    press(desk, "{up}300\r150\rf", "3 of 3 seats certain")
    expect saved_totals() == [300, 150]
  })
}

test "a threshold is changed after the count, takes back seats, and outlasts a restart"
    with scenarios {
  with_election(county(21, 0, [480, 330, 145, 45]), () => {
    desk = open_desk()
    expect missing(shown(desk), ["Red 480 10 10", "Blue 330 7 7", "Green 145 3 3", "Gold 45 1 1"])
      == []

    press(desk, set_threshold("5"), retraction("Gold"))
    expect missing(shown(desk), [
      "Red 480 48.00% in 11 11",
      "Blue 330 33.00% in 7 7",
      "Green 145 14.50% in 3 3",
      "Gold 45 4.50% out 0 0",
      "Threshold 5%: 50 votes so far. │",
      "Last seat: Red. Gold would gain a seat with 6 more votes.",
    ]) == []

    press(desk, set_threshold("4,5%"), retraction("Red"))
    lines: List<Str> = [
      "Red 480 48.00% in 10 10",
      "Gold 45 4.50% in 1 1",
      "Threshold 4.5%: 45 votes so far. │",
      "Last seat: Gold. Red would gain a seat with 1 more vote.",
    ]
    expect missing(shown(desk), lines) == []
    scenarios.power_loss()
    expect missing(shown(open_desk()), lines) == []
  })
}

test "a new election can have a threshold" with scenarios {
  with_setup(desk => {
    press(desk, "Board\r3\rRed; Blue\r55\r", "The threshold has to be")
    press(desk, "{backspace}\r", "Add precincts")
    press(desk, escape, "Threshold 5%.")
    expect Election.from_saved(saved_text()).contest.threshold == 5
  })
}
