// That what the screen shows is what's on the disk, whatever fails.
import io
import server/scenarios
import ../main { open_desk, press, save_bulletin, saved_totals, shown, with_town }
import ../samples { reopened, town, two_in }
import ../storage { set_full }
import ./desk { Desk }
import /test/keyboard { backspace, clear_field, down, end, escape, right, set_parties }

test "a report that can't be saved isn't counted, and can be filed again" with storage {
  var desk = Desk.new(town())
  set_full(true)
  expect desk.press("3\r2\r1\rf").contains("Not filed.")
  expect desk.app().standings.votes == [0, 0, 0]
  set_full(false)
  expect desk.press("f").contains("Total 3 2 1")
}

const changes: List<Text> = ["3\r2\r1\rf", "xy", "v", "e\r0\r"]

test "a save that fails after it has replaced the file is undone" with storage {
  var desk = Desk.saved(two_in())
  keys = each(changes)
  faults = "lost_request(Disk.sync_yielding, 2), errors(Disk.sync, 1, failed(full))"
  screen = simulate(replay: faults, () => desk.press(keys))
  expect screen.contains("Not ") and not screen.contains("may have kept")
  expect desk.app().standings.election == two_in() and reopened() == some(two_in())
}

test "the desk is told if a failed save can't be undone" with storage {
  var desk = Desk.saved(two_in())
  faults = "errors(Disk.sync_yielding, 2, failed(full))"
  screen = simulate(replay: faults, () => desk.press("xy"))
  expect screen.contains("Not changed. The disk is failing, and may have kept")
  expect desk.app().standings.election == two_in()
}

test "however the disk fails, the screen has what's saved or says that it may not" with storage {
  keys = each(changes)
  var healthy = Desk.saved(two_in())
  _ = healthy.press(keys)
  changed = healthy.app().standings.election

  var desk = Desk.saved(two_in())
  screen = simulate(() => desk.press(keys))
  expect desk.app().standings.election == if screen.contains("Not ") { two_in() } else { changed }
  if screen.contains("may have kept") {
    // Trying it again settles it.
    _ = desk.press(keys.last_bytes(1))
    expect desk.app().standings.election == changed
  }

  expect desk.is_saved()
}

test "a filed report survives a power cut" with scenarios {
  with_town(() => {
    press(open_desk(), "3\r2\r1\rf", "Filed North.")
    scenarios.power_loss()
    press(open_desk(), "", "1 of 4 precincts final")
    expect saved_totals() == [3, 2, 1]
  })
}

test "a crash while filing keeps the earlier reports, and this one if it was shown" with scenarios {
  with_town(() => {
    desk = open_desk()
    press(desk, "3\r2\r1\rf", "Filed North.")
    press(desk, "{down}30\r20\r10\r", "Read back: South")
    simulate(() => {
      desk.type_text("f")
      scenarios.wait(1s)
    })

    was_shown = shown(desk).contains("Filed South.")
    scenarios.power_loss()
    expect saved_totals() == [33, 22, 11] or (not was_shown and saved_totals() == [3, 2, 1])
  })
}

test "b shows a bulletin, and Enter saves it" with scenarios {
  with_town(() => {
    desk = open_desk()
    press(desk, "b", "It's dated when it's saved.")
    expect save_bulletin(desk).contains("Bulletin of")
  })
}

test "however the disk fails, a bulletin is saved, or the desk is told that it may not be"
    with storage {
  var desk = Desk.new(two_in())
  screen = simulate(() => desk.press("b\r"))
  if screen.contains("Saved bulletin-") {
    expect io.list_names(".").count(name => name.starts_with("bulletin-")) == 1
  } else {
    expect screen.contains("It may not be saved")
  }
}

type Choices = List<u8> where it.size <= 200

const slips: List<Text> = [
  "7",
  "0",
  "120",
  "99999999999999999",
  "\r",
  "\r\r\r",
  "40\r300\r9\r",
  "300\r150\r60\rf",
  "\t",
  backspace,
  clear_field,
  escape,
  down,
  right,
  end,
  "f",
  "p",
  "s",
  "v",
  "x",
  "xy",
  "e",
  "a",
  "b",
  "c",
  "d",
  "/",
  "aPostal\r0\r",
  set_parties("A;B"),
  "c\r\r;D\r\r",
]

test "whatever is typed, the screen's election is the one on the disk" (
  choices: Choices,
  has_reports: Bool,
) with storage {
  start = if has_reports { two_in() } else { town() }
  var desk = Desk.saved(start)
  for choice in choices {
    _ = desk.press(slips[choice % slips.size])
    expect desk.is_saved()
    expect desk.app().column < desk.app().standings.votes.size
  }
}
