// The first screen. A folder that has no election yet asks for the contest before the desk opens.
import extra/term_ui as ui
import ./app { App }
import ./dialogs
import ./election { Election }
import ./forms { ContestForm, PrecinctForm }
import ./standings { Standings }
import ./storage
import ./styles
import ./view

pub data Setup {
  folder: Path,
  known: storage.KnownBytes = storage.KnownBytes.new(),
  form: ContestForm = ContestForm {},
  problem: Text = "",
}

pub type Screen = setup(Setup) | desk(App)

pub fn open(folder: Path) -> Screen {
  claim storage.load.calls.size == 1

  // Setting up saves a new election, so it's only offered where there's no file.
  claim if succeeds and result is :setup(_) { storage.load(folder) returned none }
  claim if succeeds and result is :desk(desk) {
    desk.folder == folder and any storage.load(from) returned found {
      from == folder and found == some(desk.standings.election)
    }
  }

  var known = storage.KnownBytes.new()
  saved = storage.load(folder, edit known) else return :setup(Setup { folder })
  :desk(App.new(folder, known, Standings.new(saved)))
}

pub fn show(edit screen: Screen) {
  match edit screen {
    :desk(state) => view.show(edit state)
    :setup(setup) => if setup.show() is some(state) { screen = :desk(state) }
  }
}

// Returns the desk once the contest has been saved.
fn Setup.show(edit self) -> App? {
  var opened: App? = none
  ui.dialog("setup", "A new election", width: dialogs.width, () => {
    if @form.show() {
      opened = some(@finish()) catch e {
        // There's no table to reload in yet.
        @problem = match e {
          storage.ChangedOutside(refusal) => "{refusal} Quit and open it again."
          else => "{e}"
        }

        none
      }
    }

    if not @problem.is_empty() { ui.text(@problem, style: styles.warning) }
    if ui.is_pressed(:escape) { ui.quit() }
    forms.help("quits")
  })

  opened
}

fn Setup.finish(edit self) -> App {
  claim if succeeds {
    storage.save(result.folder, result.standings.election) returned _
  }

  created = Election.new(@form.contest())
  storage.save_or_undo(@folder, none, created, edit @known)
  var desk = App.new(@folder, @known, Standings.new(created))
  desk.mode = :precinct_form(PrecinctForm {})
  desk
}
