import io
import json
import ./samples { open_race, with_postal }
import ./storage { Faults, all_files, on_disk, set_faults, set_unreadable, write_outside }
import ./tests/desk { Desk }
import ./tests/screens { changed_outside, reloaded }
import /test/keyboard { escape }

with storage

fn filled_in() -> Setup {
  Setup { folder: ".", form: ContestForm { title: "Board", seats: "3", parties: "Red; Blue" } }
}

// Submits a new election, and returns what the desk is told if that fails.
fn Setup.submit(edit self) -> Text? {
  _ = @finish() catch e { return "{e}" }
  none
}

test "the desk is told if a failed setup has left its file" {
  faults = "lost_request(Disk.sync_yielding, 2), errors(Disk.sync, 1, failed(full))"
  var setup = filled_in()
  problem = simulate(replay: faults, () => setup.submit())
  expect problem is some(text) and text.contains("may have kept")
}

test "however the disk fails, a setup is saved, or isn't, or says that it may be" {
  var setup = filled_in()
  problem = simulate(() => setup.submit())
  is_in_doubt = problem is some(text) and text.contains("may have kept")
  if is_in_doubt { expect setup.submit() is none }
  expect (open(".") is :desk(_)) == (problem is none or is_in_doubt)
}

// Presses r, and y if that asks. Checks the outcome against opening the folder again, and returns
// true if it's taken.
fn Desk.reload(edit self) -> Bool {
  _ = @press(escape + escape)
  shown = @frame().text()
  before = @app()
  files = all_files()
  var screen = @press("r")
  if screen.contains("Reload, and drop a report") { screen = @press("y") }
  expect all_files() == files

  refusal: Text = {
    if open(".") is :desk(opened) {
      expect screen.contains(reloaded)
      expect @app().standings == opened.standings
      return true
    }

    "The saved election is missing."
  } catch e {
    "{e}"
  }

  expect @app().notice?.text == some("Not reloaded. {refusal}")
  _ = @press(escape)
  expect @frame().text() == shown and @app().standings == before.standings
  false
}

type Turn = change(u8, Faults) | reload | replace(u8) | cut_off(u8) | put_back | delete

fn other_files() -> List<Text> {
  [
    json.encode(open_race()),
    json.encode(with_postal(open_race())),
    json.encode(Election.new(open_race().contest)),
    json.encode(open_race()).replace("500", "900"),
    json.encode(open_race()).replace("South", "north"),
  ]
}

test "a reload gives what opening would or changes nothing, and only what it takes is saved over" (
  turns: List<Turn>,
) {
  var desk = Desk.opened(true), known = on_disk()
  for turn in turns + [:reload, :change(0, [])] {
    before = on_disk()
    match turn {
      :change(choice, faults) => {
        set_faults(faults)
        screen = desk.change(choice)
        set_faults([])
        is_foreign = before is not none and before != known
        expect screen.contains(changed_outside) == is_foreign
        if is_foreign { expect on_disk() == before } else { known = on_disk() }
        if faults.is_empty() and not is_foreign { expect desk.is_saved() }
      }
      :reload => if desk.reload() { known = before }
      :replace(choice) => write_outside(other_files()[choice % other_files().size])
      :cut_off(size) => write_outside((before else []).first_items(size))
      :put_back => if known is some(bytes) { write_outside(bytes) }
      :delete => io.remove("returns.json")
    }
  }
}

test "a file that can't be read isn't reloaded, and nor is a folder in its place" {
  var desk = Desk.opened(true)
  set_unreadable(true)
  expect not desk.reload()
  set_unreadable(false)
  expect desk.change(0).contains("Added")

  io.remove("returns.json")
  io.make_folders("returns.json")
  expect not desk.reload() and desk.change(0).contains(changed_outside)
}

test "the file that a reload has replaced is someone else's if it comes back" {
  var desk = Desk.opened(true)
  io.rename("returns.json", "aside.json")
  io.save("returns.json", json.encode(open_race()))
  expect desk.reload()
  io.rename("aside.json", "returns.json")
  expect desk.change(0).contains(changed_outside)
}

test "however the disk fails, a reload is taken whole, or the file is still someone else's" {
  var desk = Desk.opened(true)
  earlier = desk.election()
  io.save("returns.json", json.encode(open_race()))
  is_taken = simulate(() => desk.press("r")).contains(reloaded)
  expect desk.election() == if is_taken { some(open_race()) } else { earlier }
  expect desk.change(0).contains(changed_outside) != is_taken
}
