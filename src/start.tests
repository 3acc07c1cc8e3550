// Setting up a new election.
import server/scenarios
import ./main { press, saved_text, saved_totals, with_setup }
import /test/keyboard { backspace, escape, up }

fn filled_in() -> Setup {
  Setup { folder: ".", form: ContestForm { title: "Board", seats: "3", parties: "Red; Blue" } }
}

// Submits a new election, and returns what the desk is told if that fails.
fn Setup.submit(edit self) -> Text? {
  _ = @finish() catch e { return "{e}" }
  none
}

test "the desk is told if a failed setup has left its file" with storage {
  faults = "lost_request(Disk.sync_yielding, 2), errors(Disk.sync, 1, failed(full))"
  var setup = filled_in()
  problem = simulate(replay: faults, () => setup.submit())
  expect problem is some(text) and text.contains("may have kept")
}

test "however the disk fails, a setup is saved, or isn't, or says that it may be" with storage {
  var setup = filled_in()
  problem = simulate(() => setup.submit())
  may_be_saved = problem is some(text) and text.contains("may have kept")
  if may_be_saved { expect setup.submit() is none }
  expect (open(".") is :desk(_)) == (problem is none or may_be_saved)
}

test "an election is set up from the keyboard, in a new folder" with scenarios {
  with_setup(desk => {
    press(desk, "Board\r3\rRed\r\r", "at least two parties")
    press(desk, "{up}; Blue\r\r", "Add precincts")
    press(desk, "North\r500\rSouth\r100\r", "Added South.")
    press(desk, escape, "enter report")
    press(desk, "{up}300\r150\rf", "3 of 3 seats certain")
    expect saved_totals() == [300, 150]
  })
}

test "a new election can have a threshold" with scenarios {
  with_setup(desk => {
    press(desk, "Board\r3\rRed; Blue\r55\r", "The threshold has to be")
    press(desk, "{backspace}\r", "Add precincts")
    press(desk, escape, "Threshold 5%.")
    expect Election.from_saved(saved_text()).contest.threshold == 5
  })
}

test "Escape quits a setup, and leaves the folder empty" with scenarios {
  with_setup(desk => {
    press(desk, "Board", "Board")
    desk.type_text(escape)
    expect desk.wait_for_exit(1s) == 0
    scenarios.main_host().edit_disk(disk => {
      expect not disk.files.keys().any(name => name.contains("night/"))
    })
  })
}
