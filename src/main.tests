// Starting and stopping. The helpers here run the real main on a simulated machine, for any test
// that says `with scenarios`.
import json
import extra/tui
import server/scenarios {
  HostProcess, becomes_true, read_file, run_command, start_command, write_file,
}
import ./election { Election }
import ./samples { town }
import ./tests/screens { squeezed }
import /test/keyboard { ctrl_c }

// The folder "night" starts with this election, written on one line.
pub fn with_election(first: Election, scene: fn()) {
  saved = json.encode(first)
  scenarios.run(main, autostart: false, files: [("night/returns.json", saved)], scene)
}

pub fn with_town(scene: fn()) { with_election(town(), scene) }

// The folder doesn't exist yet, so the desk that's started there asks for a new election.
pub fn with_setup(scene: fn(HostProcess)) {
  scenarios.run(main, autostart: false, () => {
    desk = start_command("night", has_terminal: true)
    press(desk, "", "A new election")
    scene(desk)
  })
}

fn terminal_text(desk: HostProcess) -> Text {
  var pane = tui.Pane.new(80, 24, 0)
  _ = pane.push(desk.terminal_output().bytes)
  pane.frame(0).text()
}

// Types the keys, and waits for the screen to show the text.
pub fn press(desk: HostProcess, keys: Str, expected: Str) {
  desk.type_text(keys)
  expect becomes_true(1s, () => terminal_text(desk).contains(expected))
}

pub fn shown(desk: HostProcess) -> Text { squeezed(terminal_text(desk)) }

pub fn open_desk() -> HostProcess {
  desk = start_command("night", has_terminal: true)
  press(desk, "", "Council")
  desk
}

pub fn saved_text() -> Text {
  read_file("night/returns.json") else panic("the file is gone")
}

pub fn saved_totals() -> List<Size> { Election.from_saved(saved_text()).totals() }

// Saves the bulletin that's being previewed, and returns its file's text.
pub fn save_bulletin(desk: HostProcess) -> Text {
  press(desk, "\r", "Saved bulletin-")
  screen = shown(desk)
  name = screen.words().last() else panic("the screen isn't blank")
  read_file("night/{name.trim_suffix(".")}") else panic("there's no such bulletin")
}

test "q quits, and Ctrl-C interrupts" with scenarios {
  with_town(() => {
    for (key, code) in [("q", 0), (ctrl_c, 130)] {
      desk = open_desk()
      desk.type_text(key)
      expect desk.wait_for_exit(1s) == code
    }
  })
}

test "a file that isn't an election is left alone" with scenarios {
  with_town(() => {
    write_file("night/returns.json", "shopping list")
    ended = run_command("night", has_terminal: true)
    expect ended.exit_code == 1
    expect read_file("night/returns.json") == some("shopping list")
  })
}

test "it says so if there's no terminal" with scenarios {
  with_town(() => {
    ended = run_command("night")
    expect ended.exit_code == 1 and ended.stderr.contains("can't use the terminal")
  })
}

test "a second desk on the same folder is turned away" with scenarios {
  with_town(() => {
    first = open_desk()
    second = start_command("night", has_terminal: true)
    second.type_text("9\r9\r9\rfq")
    press(first, "3\r2\r1\rf", "Filed North.")
    expect second.wait_for_exit(1s) == 1
    expect saved_totals() == [3, 2, 1]
  })
}
