// A desk for the tests to type into. It has no terminal, and its folder is on a fake disk.
import io
import json
import extra/term_ui as ui
import extra/tui { Frame }
import ../app { App }
import ../election { Election }
import ../samples { final, reopened, village }
import ../standings { Standings }
import ../start { Screen }
import ../storage
import ./screens { retraction, squeezed }
import /test/keyboard { escape, left }

pub type Desk { screen: Screen, session: ui.Session = ui.Session.new((80, 24)) }

// A desk that has this election, though its folder has no file.
pub fn Desk.new(first: Election) -> Desk {
  Desk { screen: :desk(App.new(".", storage.KnownBytes.new(), Standings.new(first))) }
}

// A desk that has just saved this election.
pub fn Desk.saved(first: Election) -> Desk {
  io.remove("returns.json")
  var known = storage.KnownBytes.new()
  storage.save(".", first, edit known)
  Desk { screen: :desk(App.new(".", known, Standings.new(first))) }
}

// Opens the folder as it is.
pub fn Desk.open() -> Desk { Desk { screen: start.open(".") } }

// Opens a file that has one report, or else an empty folder, where it fills in the form.
pub fn Desk.ready_to_save(has_file: Bool) -> Desk {
  if has_file {
    io.save("returns.json", json.encode(village(100, [final([5, 2])])))
  }

  var desk = Desk.open()
  if not has_file { _ = desk.press("Board\r3\rRed; Blue\r") }
  desk
}

// Red had 2 certain seats and Blue 1, and a correction has just reversed that.
pub fn Desk.corrected() -> Desk {
  var desk = Desk.new(village(50, [final([500, 200])]))
  expect desk.app().standings.certain == [2, 1]
  expect desk.press("200\r500\rf").contains(retraction("Red"))
  desk
}

pub fn Desk.resize(edit self, columns: Size, rows: Size) { @session.resize((columns, rows)) }

pub fn Desk.frame(edit self) -> Frame {
  @session.render((edit provider) => with ui.View = edit provider { start.show(edit @screen) })
}

// Types the keys, and returns the squeezed screen.
pub fn Desk.press(edit self, keys: Str) -> Text {
  @session.send_keys(keys, uses_alt: false)
  squeezed(@frame().text())
}

// Tries one of the changes that can be made now, and returns the screen.
pub fn Desk.change(edit self, choice: Size) -> Text {
  :desk(state) = @screen else return @press("\r")
  names = state.standings.election.precincts.map(precinct => precinct.name)
  var changes: List<Text> = ["a{names.last() else "Ward"}+\r9\r", "c!\r\r\r\r"]
  if state.precinct() is not none { changes.append(["{left}1\r2\rf", "e!\r\r", "xy"]) }
  if state.report() is not none { changes.push("v") }
  @press("{escape}{escape}{changes[choice % changes.size]}")
}

pub fn Desk.app(self) -> edit App {
  if edit @screen is :desk(state) { state } else { panic("there's no election yet") }
}

// This is none until the election has been set up.
pub fn Desk.election(self) -> Election? {
  if @screen is :desk(state) { state.standings.election } else { none }
}

// The selected precinct's name, and the selected column.
pub fn Desk.selection(self) -> (Text, Size)? { ((try @app().precinct()).name, @app().column) }

pub fn Desk.is_saved(self) -> Bool { @election() is not none and @election() == reopened() }
