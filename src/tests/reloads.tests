// What r takes from the file, what it refuses, and what it asks about first.
import io
import json
import server/scenarios { read_file, remove_file, run_command, write_file }
import ../election { Election }
import ../main { open_desk, press, save_bulletin, saved_text, shown, with_election }
import ../samples { county, final, open_race, partial, village, with_postal }
import ../start
import ../storage {
  Faults, all_files, edit_outside, on_disk, set_faults, set_unreadable, write_outside,
}
import ./desk { Desk }
import ./screens { changed_outside, missing, reloaded, unwrapped }
import /test/keyboard { down, end, escape, right, to_row }

test "r shows a report that was added to the file, and a second r counts it no more" with storage {
  var desk = Desk.saved(open_race())
  edit_outside(village(2000, [final([500, 200]), final([1200, 790])]))
  screen = desk.press(down + "r")
  expect screen.contains(reloaded) and screen.contains("Total 1,700 990")
  expect screen.contains("3 of 3 seats certain")
  expect screen.contains("Red 1,700 2 2") and screen.contains("Blue 990 1 1")
  expect screen.contains("? South: Turnout is 99%.")
  expect screen.contains("Last seat: Red. Blue would take it with 711 more votes.")
  expect desk.press("r") == screen
}

test "r takes a new contest, whose reports have another column" with storage {
  var desk = Desk.saved(open_race())
  var edited = county(4, 5, [500, 200, 30], outstanding: 2000)
  edited.change_precinct(0, "North", 1000)
  edit_outside(edited)
  screen = desk.press("r")
  expect screen.contains("North 1,000 final 500 200 30") and screen.contains("0 of 4 seats certain")
  expect desk.app().standings.awards.map(award => award.seats) == [3, 1, 0]
  expect screen.contains("Threshold 5%: 37 votes so far. In doubt: Green.")
  expect desk.press(down + "900\r700\r").contains("South 2,000 typing 900 700 _")
  expect desk.press("50\rf").contains("Total 1,400 900 80")
}

// The village's contest, in waiting precincts with these names.
fn with_precincts(names: [Str]) -> Election {
  var election = Election.new(open_race().contest)
  for name in names { election.add_precinct(name, 400) }
  election
}

test "r selects the first column of the precinct with the same name, or else of the first"
    with storage {
  var desk = Desk.saved(open_race())
  _ = desk.press(down + right)
  expect desk.selection() == some(("South", 1))

  steps: List<(List<Str>, Text)> = [
    (["East", "North", "South"], "South"),
    (["East", "SOUTH", "North"], "SOUTH"),
    (["East", "North", "Southside"], "East"),
  ]
  for (names, selected) in steps {
    edit_outside(with_precincts(names))
    keys = if desk.app().standings.votes.sum() > 0 { "ry" } else { "r" }  // North's report goes.
    expect desk.press(right + keys).contains(reloaded)
    expect desk.selection() == some((selected, 0))
  }

  edit_outside(with_precincts([]))
  expect desk.press(end + "r").contains("There are no precincts yet.")
  edit_outside(open_race())
  expect desk.press("r").contains(reloaded) and desk.selection() == some(("North", 0))
}

test "r reloads only while browsing the table, where the title line lists it" with storage {
  var desk = Desk.saved(open_race())
  edit_outside(with_postal(open_race()))
  expect desk.press(down).contains("Council r reload c contest q quit")

  for (keys, expected) in [
    ("9r", "South 2,000 typing 9 _"),
    ("9\r7\rr", "Read back: South"),
    ("xr", "Remove this precinct?"),
    ("br", "It's dated when it's saved."),
    ("cr", "Title Councilr"),
    ("er", "Name Southr"),
    ("ar", "Name r"),
    ("/or", "North has 0 voters outstanding."),
  ] {
    screen = desk.press(escape + escape + keys)
    expect screen.contains(expected) and not screen.contains("r reload")
    expect desk.app().standings.election == open_race()
  }
}

test "after an edit from outside, r has changes and bulletins taken again" with scenarios {
  edited = json.encode(with_postal(open_race()))
  with_election(open_race(), () => {
    desk = open_desk()
    write_file("night/returns.json", edited)
    press(desk, "{down}900\r700\rf", changed_outside)
    expect unwrapped(shown(desk)).contains("{changed_outside} In the table, r reloads it.")

    press(desk, "{escape}{escape}r", reloaded)
    expect missing(shown(desk), [
      "1 of 3 precincts final",
      "7,000 voters outstanding",
      "South has 2,000",
    ]) == []
    expect saved_text() == edited

    press(desk, "900\r700\rf", "Filed South.")
    expect missing(shown(desk), ["Total 1,400 900", "5,000 voters outstanding"]) == []
    press(desk, "b", "Bulletin")
    expect save_bulletin(desk).contains("5,000 voters outstanding")

    scenarios.power_loss()
    expect missing(shown(open_desk()), ["Postal 5,000 waiting", "Total 1,400 900"]) == []
  })
}

test "a file that wouldn't open isn't reloaded, or saved over, until it's mended" with scenarios {
  with_election(open_race(), () => {
    good = saved_text()
    bad = good.replace("500", "900")
    reason = "has a precinct with more votes than registered voters"
    write_file("night/returns.json", bad)
    expect run_command("night", has_terminal: true).stderr.contains(reason)

    write_file("night/returns.json", good)
    desk = open_desk()
    write_file("night/returns.json", bad)
    press(desk, "r", "Not reloaded.")
    expect missing(shown(desk), [reason, "North 1,000 final 500 200"]) == []
    press(desk, "v", "Not changed. {changed_outside}")
    press(desk, "b\r", "Not saved. {changed_outside}")
    expect saved_text() == bad

    write_file("night/returns.json", good.replace("500", "600"))
    press(desk, "{escape}r", reloaded)
    expect shown(desk).contains("North 1,000 final 600 200")
    press(desk, "v", "Marked as verified.")
  })
}

test "a missing file isn't reloaded, and the next change saves all that the desk had"
    with scenarios {
  with_election(open_race(), () => {
    desk = open_desk()
    remove_file("night/returns.json")
    press(desk, "r", "Not reloaded. The saved election is missing.")
    expect missing(shown(desk), ["North 1,000 final 500 200", "South 2,000 waiting"]) == []
    expect read_file("night/returns.json") is none

    press(desk, "{down}900\r700\rf", "Filed South.")
    expect Election.from_saved(saved_text())
      == village(2000, [final([500, 200]), final([900, 700])])
  })
}

// Presses r, and y if that asks. Checks the outcome against opening the folder again, and returns
// true if it's taken.
fn check_reload(edit desk: Desk) -> Bool {
  _ = desk.press(escape + escape)
  shown = desk.frame().text()
  before = desk.app()
  files = all_files()
  var screen = desk.press("r")
  if screen.contains("Reload, and drop a report") { screen = desk.press("y") }
  expect all_files() == files

  refusal: Text = {
    if start.open(".") is :desk(opened) {
      expect screen.contains(reloaded)
      expect desk.app().standings == opened.standings
      return true
    }

    "The saved election is missing."
  } catch e {
    "{e}"
  }

  expect desk.app().notice?.text == some("Not reloaded. {refusal}")
  _ = desk.press(escape)
  expect desk.frame().text() == shown and desk.app().standings == before.standings
  false
}

type Turn = change(u8, Faults) | reload | replace(u8) | cut_off(u8) | put_back | delete

fn other_files() -> List<Text> {
  [
    json.encode(open_race()),
    json.encode(with_postal(open_race())),
    json.encode(Election.new(open_race().contest)),
    json.encode(open_race()).replace("500", "900"),
    json.encode(open_race()).replace("South", "north"),
  ]
}

test "a reload gives what opening would or changes nothing, and only what it takes is saved over" (
  turns: List<Turn>,
) with storage {
  var desk = Desk.ready_to_save(true), known = on_disk()
  for turn in turns + [:reload, :change(0, [])] {
    before = on_disk()
    match turn {
      :change(choice, faults) => {
        set_faults(faults)
        screen = desk.change(choice)
        set_faults([])
        is_foreign = before is not none and before != known
        expect screen.contains(changed_outside) == is_foreign
        if is_foreign { expect on_disk() == before } else { known = on_disk() }
        if faults.is_empty() and not is_foreign { expect desk.is_saved() }
      }
      :reload => if check_reload(edit desk) { known = before }
      :replace(choice) => write_outside(other_files()[choice % other_files().size])
      :cut_off(size) => write_outside((before else []).first_items(size))
      :put_back => if known is some(bytes) { write_outside(bytes) }
      :delete => io.remove("returns.json")
    }
  }
}

test "a file that can't be read isn't reloaded, and nor is a folder in its place" with storage {
  var desk = Desk.ready_to_save(true)
  set_unreadable(true)
  expect not check_reload(edit desk)
  set_unreadable(false)
  expect desk.change(0).contains("Added")

  io.remove("returns.json")
  io.make_folders("returns.json")
  expect not check_reload(edit desk) and desk.change(0).contains(changed_outside)
}

test "the file that a reload has replaced is someone else's if it comes back" with storage {
  var desk = Desk.ready_to_save(true)
  io.rename("returns.json", "aside.json")
  io.save("returns.json", json.encode(open_race()))
  expect check_reload(edit desk)
  io.rename("aside.json", "returns.json")
  expect desk.change(0).contains(changed_outside)
}

test "however the disk fails, a reload is taken whole, or the file is still someone else's"
    with storage {
  var desk = Desk.ready_to_save(true)
  earlier = desk.election()
  io.save("returns.json", json.encode(open_race()))
  is_taken = simulate(() => desk.press("r")).contains(reloaded)
  expect desk.election() == if is_taken { some(open_race()) } else { earlier }
  expect desk.change(0).contains(changed_outside) != is_taken
}

fn question(names: Str) -> Text { "Reload, and drop a report for {names}?" }

test "r asks before it drops a filed report, and none of its keys writes anything" with storage {
  older = village(20_000, [final([500, 200])])
  var desk = Desk.saved(older)
  _ = desk.press("{down}900\r700\rp")
  edit_outside(with_postal(older))
  files = all_files()

  before = desk.press(right)
  expect desk.press("r").contains(question("South"))
  expect desk.press(each(escape, "n")) == before and desk.selection() == some(("South", 1))
  expect before.contains("South 20,000 partial 900 700") and not before.contains("Postal")
  expect desk.press("v").contains("Not changed. {changed_outside}")

  screen = desk.press("ry")
  expect screen.contains("South 20,000 waiting") and screen.contains("Postal 5,000 waiting")
  expect screen.contains("25,000 voters outstanding") and screen.contains(reloaded)
  expect all_files() == files
}

// The village's contest, in precincts that each have so many reports, with these votes for Red.
fn with_reports(precincts: [(Str, Size)], red: Size = 100) -> Election {
  var election = with_precincts(precincts.map(((name, _)) => name))
  for row, (_, reports) in precincts {
    for _ in 0..reports { election.file(row, partial([red, 50])) }
  }

  election
}

test "r matches precincts by name, and a yes is only for the election that was asked about"
    with storage {
  var desk = Desk.saved(with_reports([("North", 1), ("South", 1), ("East", 1)]))
  edit_outside(with_reports([("North", 1), ("SOUTH", 1), ("East", 1)], red: 120))
  expect desk.press("r").contains(reloaded)

  edit_outside(with_reports([]))
  expect desk.press("r").contains(question("North and 2 more"))
  two_left = with_reports([("North", 1), ("SOUTH", 1)], red: 120)
  edit_outside(two_left)
  expect desk.press("y").contains(question("East"))
  expect desk.press("y").contains(reloaded) and desk.app().standings.election == two_left
}

const wards: List<[Str; 2]> = [["Işık", "IŞIK"], ["Old Town", "old  town"], ["East", "EAST"]]

type Ward = Size where it < 3
type Reports = Size where it <= 2

type Move =
  | file(Ward)
  | rewrite(List<(Ward, Bool, Reports)>)
  | respace
  | spoil
  | delete
  | reload
  | say_yes
  | say_no

type Moves = List<Move> where it.size <= 30

// The wards in the order that they're first listed, each in one of its spellings.
fn with_wards(listed: [(Ward, Bool, Reports)]) -> Election {
  var precincts = Map<Ward, (Str, Size)>()
  for (ward, is_respelled, reports) in listed {
    precincts[ward] = (wards[ward][if is_respelled { 1 } else { 0 }], reports)
  }

  with_reports(precincts.values())
}

// The names of the precincts that have more reports in `before` than in `after`.
fn short_of_reports(before: Election, after: Election) -> List<Text> {
  before.precincts.filter_map(had => {
    spellings = wards.first_where(ward => ward.has(had.name)) else panic("it's one of the wards")
    kept = after.precincts.filter(now => spellings.has(now.name)).sum(now => now.reports.size)
    if kept < had.reports.size { had.name } else { none }
  })
}

test "a reload drops a report only after a yes to that very file, and otherwise doesn't ask" (
  moves: Moves,
) with storage {
  var desk = Desk.saved(with_wards([(0, false, 1), (1, false, 2), (2, false, 0)]))
  var asked_about: List<u8>? = none
  for move in moves + [:reload, :say_yes] {
    before = copy desk.app().standings.election
    files = all_files()
    bytes = on_disk() else []
    match move {
      :file(row) => if asked_about is none {
        _ = desk.press("{to_row(row)}9\r9\rp{escape}{escape}")
      }
      :rewrite(listed) => edit_outside(with_wards(listed))
      :respace => write_outside(bytes + [' '])
      :spoil => write_outside("theirs")
      :delete => io.remove("returns.json")
      :say_no => {
        expect not desk.press(escape).contains("Reload, and")
        expect desk.app().standings.election == before and all_files() == files
        asked_about = none
      }
      :reload | :say_yes => {
        screen = desk.press(if move is :reload { "r" } else { "y" })
        after = desk.app().standings.election
        expect all_files() == files

        // Only y answers the question, and only r begins a reload.
        if (move is :say_yes) != (asked_about is not none) {
          expect after == before
          continue
        }

        is_agreed = asked_about.take() == some(bytes)
        saved = Election.from_saved(bytes) catch _ {
          expect after == before and screen.contains("Not reloaded.")
          expect not screen.contains("Reload, and")
          continue
        }

        short = short_of_reports(before, saved)
        if short.is_empty() or is_agreed {
          expect after == saved and screen.contains(reloaded) and not screen.contains("Reload, and")
        } else {
          first = short[0].replace("  ", " ")
          more = if short.size > 1 { " and {short.size - 1} more" } else { "" }
          expect after == before and screen.contains(question(first + more))
          asked_about = bytes
        }
      }
    }
  }
}
