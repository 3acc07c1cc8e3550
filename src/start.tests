import io
import json
import system { FakeDisk }
import tasks
import ./samples { final, open_race, reopened, village, with_postal }
import /test/keyboard { escape, left }

with Fs, Disk, FileInfo, FileControl = FakeDisk.new()

fn filled_in() -> Setup {
  Setup { folder: ".", form: ContestForm { title: "Board", seats: "3", parties: "Red; Blue" } }
}

// Submits a new election, and returns what the desk is told if that fails.
fn Setup.submit(edit self) -> Text? {
  _ = @finish() catch e { return "{e}" }
  none
}

test "the desk is told if a failed setup has left its file" {
  faults = "lost_request(Disk.sync_yielding, 2), errors(Disk.sync, 1, failed(full))"
  var setup = filled_in()
  problem = simulate(replay: faults, () => setup.submit())
  expect problem is some(text) and text.contains("may have kept")
}

test "however the disk fails, a setup is saved, or isn't, or says that it may be" {
  var setup = filled_in()
  problem = simulate(() => setup.submit())
  is_in_doubt = problem is some(text) and text.contains("may have kept")
  if is_in_doubt { expect setup.submit() is none }
  expect (open(".") is :desk(_)) == (problem is none or is_in_doubt)
}

type Desk { screen: Screen, session: ui.Session }

// Opens a file that has one report, or else an empty folder, where it fills in the form.
fn Desk.new(has_file: Bool) -> Desk {
  if has_file {
    io.save("returns.json", json.encode(village(100, [final([5, 2])])))
  }

  var desk = Desk { screen: open("."), session: ui.Session.new((80, 24)) }
  if not has_file { _ = desk.press("Board\r3\rRed; Blue\r") }
  desk
}

fn Desk.press(edit self, keys: Str) -> Text {
  @session.send_keys(keys, uses_alt: false)
  @session.render((edit provider) => with ui.View = edit provider { show(edit @screen) }).text()
}

// Tries one of the changes that can be made now, and returns the screen.
fn Desk.change(edit self, choice: Size) -> Text {
  :desk(state) = @screen else return @press("\r")
  names = state.standings.election.precincts.map(precinct => precinct.name)
  var changes: List<Text> = ["a{names.last() else "Ward"}+\r9\r", "c!\r\r\r\r"]
  if state.precinct() is not none { changes.append(["{left}1\r2\rf", "e!\r\r", "xy"]) }
  if state.report() is not none { changes.push("v") }
  @press("{escape}{escape}{changes[choice % changes.size]}")
}

fn Desk.election(self) -> Election? {
  if @screen is :desk(state) { state.standings.election } else { none }
}

fn Desk.is_saved(self) -> Bool { @election() is not none and @election() == reopened() }

fn on_disk() -> List<u8>? { Fs.files.get("returns.json") }

const changed_outside = "was changed outside this desk."

// Each number is how many of the disk's changes work before the next one fails.
type Gap = Int where 0 <= it <= 7
type Faults = List<Gap> where it.size <= 2

type Step =
  | change(u8)
  | change_on_bad_disk(u8, Faults)
  | bulletin
  | swap_bytes(u8, u8)
  | cut_off(u8)
  | append(u8)
  | touch
  | delete

test "a change is refused just when someone else has changed the file, which is then kept" (
  has_file: Bool,
  steps: List<Step>,
) {
  var desk = Desk.new(has_file), left_by_desk = on_disk()
  for step in steps + [:bulletin, :change(0)] {
    before = on_disk()
    var edited = copy before else []
    match step {
      :change(choice) | :change_on_bad_disk(choice, _) => {
        if step is :change_on_bad_disk(_, faults) {
          Fs.failing_changes = faults.map(gap => Int(gap))
        }

        earlier = desk.election()
        screen = desk.change(choice)
        Fs.failing_changes = []
        if before is not none and before != left_by_desk {
          expect on_disk() == before and screen.contains(changed_outside)
        } else {
          expect not screen.contains(changed_outside)
          if step is :change(_) { expect desk.election() != earlier and desk.is_saved() }
          left_by_desk = on_disk()
        }
      }
      :bulletin => if desk.election() is not none {
        files = copy Fs.files
        screen = desk.press("{escape}{escape}b\r")
        if before is not none and before != left_by_desk {
          expect Fs.files == files and screen.contains(changed_outside)
        } else {
          expect Fs.files.size == files.size + 1 and screen.contains("Saved bulletin-")
        }
      }
      :swap_bytes(a, b) => {
        if not edited.is_empty() { edited.swap(a % edited.size, b % edited.size) }
        Fs.write_file("returns.json", edited)
      }
      :cut_off(size) => Fs.write_file("returns.json", edited.first_items(size))
      :append(byte) => Fs.write_file("returns.json", edited + [byte])
      :touch => if before is not none {
        _ = tasks.sleep(1m)
        io.save("returns.json", edited)
      }
      :delete => io.remove("returns.json")
    }
  }
}

test "saves that fail, and can't be undone, aren't taken for someone else's" {
  var desk = Desk.new(each(true, false))
  faults: List<Int> = [each(0..8), each(0..8)]
  for choice in 0..3 {
    Fs.failing_changes = faults
    expect not desk.change(choice).contains(changed_outside)
  }

  Fs.failing_changes = []
  expect not desk.change(1).contains("Not ") and desk.is_saved()
}

test "however the disk fails, someone else's file is kept" {
  var desk = Desk.new(each(true, false))
  theirs = each("", json.encode(village(200))).into_bytes()
  io.save("returns.json", theirs)
  screen = simulate(() => desk.change(0))
  expect on_disk() == some(theirs) and not screen.contains("may have kept")
}

test "a folder in the file's place is a change, and a file that can't be read isn't saved over" {
  var desk = Desk.new(each(true, false))
  before = on_disk()
  Fs.denied = ["returns.json"]
  expect desk.change(0).contains("denied") and on_disk() == before

  Fs.denied = []
  io.remove("returns.json")
  io.make_folders("returns.json")
  expect desk.change(0).contains(changed_outside)
}

test "a bulletin isn't saved beside a file that can't be read" {
  var desk = Desk.new(true)
  Fs.denied = ["returns.json"]
  expect desk.press("b\r").contains("denied") and Fs.files.size == 1
}

test "a file that's missing for a bulletin, and is then put back, is still the desk's own" {
  var desk = Desk.new(true)
  io.rename("returns.json", "aside.json")
  expect desk.press("b\r").contains("Saved bulletin-")
  io.rename("aside.json", "returns.json")
  expect desk.change(0).contains("Added") and desk.is_saved()
}

fn Desk.app(self) -> App {
  :desk(state) = @screen else panic("there's an election")
  state
}

// Presses r, and y if that asks. Checks the outcome against opening the folder again, and returns
// true if it's taken.
fn Desk.reload(edit self) -> Bool {
  shown = @press(escape + escape)
  before = @app()
  files = copy Fs.files
  var screen = @press("r")
  if screen.contains("Reload, and drop a report") { screen = @press("y") }
  expect Fs.files == files

  refusal: Text = {
    if open(".") is :desk(opened) {
      expect screen.contains("Reloaded the election.")
      expect @app().standings == opened.standings
      return true
    }

    "The saved election is missing."
  } catch e {
    "{e}"
  }

  expect @app().notice?.text == some("Not reloaded. {refusal}")
  expect @press(escape) == shown and @app().standings == before.standings
  false
}

type Turn = change(u8, Faults) | reload | replace(u8) | cut_off(u8) | put_back | delete

fn other_files() -> List<Text> {
  [
    json.encode(open_race()),
    json.encode(with_postal(open_race())),
    json.encode(Election.new(open_race().contest)),
    json.encode(open_race()).replace("500", "900"),
    json.encode(open_race()).replace("South", "north"),
  ]
}

test "a reload gives what opening would or changes nothing, and only what it takes is saved over" (
  turns: List<Turn>,
) {
  var desk = Desk.new(true), known = on_disk()
  for turn in turns + [:reload, :change(0, [])] {
    before = on_disk()
    match turn {
      :change(choice, faults) => {
        Fs.failing_changes = faults.map(gap => Int(gap))
        screen = desk.change(choice)
        Fs.failing_changes = []
        is_foreign = before is not none and before != known
        expect screen.contains(changed_outside) == is_foreign
        if is_foreign { expect on_disk() == before } else { known = on_disk() }
        if faults.is_empty() and not is_foreign { expect desk.is_saved() }
      }
      :reload => if desk.reload() { known = before }
      :replace(choice) => Fs.write_file("returns.json", other_files()[choice % other_files().size])
      :cut_off(size) => Fs.write_file("returns.json", (before else []).first_items(size))
      :put_back => if known is some(bytes) { Fs.write_file("returns.json", bytes) }
      :delete => io.remove("returns.json")
    }
  }
}

test "a file that can't be read isn't reloaded, and nor is a folder in its place" {
  var desk = Desk.new(true)
  Fs.denied = ["returns.json"]
  expect not desk.reload()
  Fs.denied = []
  expect desk.change(0).contains("Added")

  io.remove("returns.json")
  io.make_folders("returns.json")
  expect not desk.reload() and desk.change(0).contains(changed_outside)
}

test "the file that a reload has replaced is someone else's if it comes back" {
  var desk = Desk.new(true)
  io.rename("returns.json", "aside.json")
  io.save("returns.json", json.encode(open_race()))
  expect desk.reload()
  io.rename("aside.json", "returns.json")
  expect desk.change(0).contains(changed_outside)
}

test "however the disk fails, a reload is taken whole, or the file is still someone else's" {
  var desk = Desk.new(true)
  earlier = desk.election()
  io.save("returns.json", json.encode(open_race()))
  is_taken = simulate(() => desk.press("r")).contains("Reloaded the election.")
  expect desk.election() == if is_taken { some(open_race()) } else { earlier }
  expect desk.change(0).contains(changed_outside) != is_taken
}
