// What the desk refuses once someone else has changed its file.
import io
import json
import sim
import tasks
import server/scenarios { remove_file, write_file }
import ../main {
  open_desk, press, save_bulletin, saved_text, saved_totals, shown, with_election, with_setup,
}
import ../samples { example, final, village, with_postal }
import ../storage { Faults, all_files, on_disk, set_faults, set_unreadable, write_outside }
import ./desk { Desk }
import ./screens { changed_outside, unwrapped }
import /test/keyboard { down, escape }

test "a precinct that's added to the file while the desk is open isn't erased" with scenarios {
  edited = with_postal(village(100))
  with_election(village(100), () => {
    desk = open_desk()
    write_file("night/returns.json", json.encode(edited))
    press(desk, "500\r200\rf", changed_outside)
    expect shown(desk).contains("Total 700 of 1,000 registered")
    expect saved_text() == json.encode(edited)

    desk.type_text("{escape}{escape}q")
    expect desk.wait_for_exit(1s) == 0
    reopened = open_desk()
    press(reopened, "500\r200\rf", "5,100 voters outstanding")
    expect shown(reopened).contains("0 of 3 seats certain")
  })
}

test "a bulletin is refused after an edit from outside, until the desk is opened again"
    with scenarios {
  var first = village(0, [final([500, 200])])
  first.remove_precinct(1)
  edited = with_postal(first)
  with_election(first, () => {
    desk = open_desk()
    write_file("night/returns.json", json.encode(edited))
    press(desk, "b\r", "Not saved. {changed_outside}")
    scenarios.main_host().edit_disk(disk => {
      expect not disk.files.keys().any(name => name.contains("bulletin"))
    })

    desk.type_text("{escape}q")
    expect desk.wait_for_exit(1s) == 0
    reopened = open_desk()
    press(reopened, "b", "Bulletin")
    expect save_bulletin(reopened).contains("0 of 3 seats certain")
  })
}

test "a new election doesn't erase returns that were copied in meanwhile" with scenarios {
  with_setup(desk => {
    write_file("night/returns.json", example)
    press(desk, "Board\r3\rRed; Blue\r\r", changed_outside)
    expect shown(desk).contains("Board")
    expect unwrapped(shown(desk)).contains("{changed_outside} Quit and open it again.")
    expect saved_text().bytes == example
  })
}

test "a file with a new date, or none, is saved, but not one that's cut off" with scenarios {
  with_election(village(100), () => {
    desk = open_desk()
    scenarios.wait(1m)
    write_file("night/returns.json", saved_text())
    press(desk, "500\r200\rf", "Filed North.")

    remove_file("night/returns.json")
    press(desk, "{down}40\r30\rf", "Filed South.")
    expect saved_totals() == [540, 230]

    whole = saved_text()
    half = whole.first_bytes(whole.size / 2)
    write_file("night/returns.json", half)
    press(desk, "v", changed_outside)
    expect unwrapped(shown(desk)).contains("{changed_outside} In the table, r reloads it.")
    expect saved_text() == half
  })
}

test "an edit that lands during a save, and outlasts it, isn't taken for the desk's"
    with scenarios {
  with_election(village(100), () => {
    desk = open_desk()
    operation = each(1..=30)
    (_, edited) = sim.pause_at_file_operation(
      operation,
      1m,
      () => {
        desk.type_text("500\r200\rf")
        scenarios.wait(1s)
      },
      _ => write_file("night/returns.json", "theirs"),
    )

    if operation == 1 { expect saved_text() == "theirs" }
    if operation == 30 { expect edited is none }  // So no operation was left out.
    if saved_text() == "theirs" {
      press(desk, escape + escape, "enter report")
      press(desk, "aPostal\r9\r", changed_outside)
      expect saved_text() == "theirs"
    } else {
      expect shown(desk).contains("Filed North.") and saved_totals() == [500, 200]
    }
  })
}

type Step =
  | change(u8)
  | change_on_bad_disk(u8, Faults)
  | bulletin
  | swap_bytes(u8, u8)
  | cut_off(u8)
  | append(u8)
  | touch
  | delete

test "a change is refused just when someone else has changed the file, which is then kept" (
  has_file: Bool,
  steps: List<Step>,
) with storage {
  var desk = Desk.ready_to_save(has_file), left_by_desk = on_disk()
  for step in steps + [:bulletin, :change(0)] {
    before = on_disk()
    var edited = copy before else []
    match step {
      :change(choice) | :change_on_bad_disk(choice, _) => {
        if step is :change_on_bad_disk(_, faults) { set_faults(faults) }

        earlier = desk.election()
        screen = desk.change(choice)
        set_faults([])
        if before is not none and before != left_by_desk {
          expect on_disk() == before and screen.contains(changed_outside)
        } else {
          expect not screen.contains(changed_outside)
          if step is :change(_) { expect desk.election() != earlier and desk.is_saved() }
          left_by_desk = on_disk()
        }
      }
      :bulletin => if desk.election() is not none {
        files = all_files()
        screen = desk.press("{escape}{escape}b\r")
        if before is not none and before != left_by_desk {
          expect all_files() == files and screen.contains(changed_outside)
        } else {
          expect all_files().size == files.size + 1 and screen.contains("Saved bulletin-")
        }
      }
      :swap_bytes(a, b) => {
        if not edited.is_empty() { edited.swap(a % edited.size, b % edited.size) }
        write_outside(edited)
      }
      :cut_off(size) => write_outside(edited.first_items(size))
      :append(byte) => write_outside(edited + [byte])
      :touch => if before is not none {
        _ = tasks.sleep(1m)
        io.save("returns.json", edited)
      }
      :delete => io.remove("returns.json")
    }
  }
}

test "saves that fail, and can't be undone, aren't taken for someone else's" with storage {
  var desk = Desk.ready_to_save(each(true, false))
  faults: Faults = [each(0..8), each(0..8)]
  for choice in 0..3 {
    set_faults(faults)
    expect not desk.change(choice).contains(changed_outside)
  }

  set_faults([])
  expect not desk.change(1).contains("Not ") and desk.is_saved()
}

test "however the disk fails, someone else's file is kept" with storage {
  var desk = Desk.ready_to_save(each(true, false))
  theirs = each("", json.encode(village(200))).into_bytes()
  io.save("returns.json", theirs)
  screen = simulate(() => desk.change(0))
  expect on_disk() == some(theirs) and not screen.contains("may have kept")
}

test "a folder in the file's place is a change, and a file that can't be read isn't saved over"
    with storage {
  var desk = Desk.ready_to_save(each(true, false))
  before = on_disk()
  set_unreadable(true)
  expect desk.change(0).contains("denied") and on_disk() == before

  set_unreadable(false)
  io.remove("returns.json")
  io.make_folders("returns.json")
  expect desk.change(0).contains(changed_outside)
}

test "a bulletin isn't saved beside a file that can't be read" with storage {
  var desk = Desk.ready_to_save(true)
  set_unreadable(true)
  expect desk.press("b\r").contains("denied") and all_files().size == 1
}

test "a file that's missing for a bulletin, and is then put back, is still the desk's own"
    with storage {
  var desk = Desk.ready_to_save(true)
  io.rename("returns.json", "aside.json")
  expect desk.press("b\r").contains("Saved bulletin-")
  io.rename("aside.json", "returns.json")
  expect desk.change(0).contains("Added") and desk.is_saved()
}
