// What the desk's screen shows, and what each key does.
import extra/term_ui as ui
import ./app { App }
import ./dialogs
import ./entry { Entry }
import ./fitting
import ./forms { ContestForm, PrecinctForm }
import ./naming { one_line }
import ./reload_keys
import ./returns_table
import ./seats_panel
import ./styles
import ./wording

const page_rows = 10

// This runs again after every key, so the state only changes inside a handler.
pub fn show(edit state: App) {
  ui.intercept_keys(_ => {
    state.notice = none
    false
  })

  ui.with_size((columns, rows) => {
    title_line(state)
    var max_parties = rows * 3 / 10
    if fitting.retraction_warning(state.standings, state.calls, columns) is some(warning) {
      ui.text(warning, style: styles.warning)

      // A long list of parties gives up these rows, so that the table keeps its own.
      max_parties = max(max_parties - fitting.rows_for(warning, columns), 0)
    }

    ui.panel(wording.progress(state.standings), height: :fill, padding: (1, 0), () => {
      ui.canvas((edit frame) => returns_table.draw(edit frame, state))
      ui.column(height: :at_most(max(rows / 7, 1)), () => remarks(state))
    })

    seats_panel.show(state.standings, columns, max_parties)
  })

  match copy state.mode {
    :browsing => browse_keys(edit state)
    :typing(typed) => typing_keys(edit state, typed) catch e { state.warn("{e}") }
    :finding(query) => find_line(edit state, query)
    :reading_back(pending) => return dialogs.read_back(edit state, pending)
    :removing => return dialogs.confirm_removal(edit state)
    :confirming_reload(asked) => return reload_keys.in_question(edit state, asked)
    :previewing => return dialogs.preview(edit state)
    :contest_form(form) => return dialogs.contest_form(edit state, form)
    :precinct_form(form) => return dialogs.precinct_form(edit state, form)
  }

  if state.notice is none { ui.key_help() } else { dialogs.show_notice(state.notice) }
}

// Three of the keys are listed here, so that the rest fit on one line of 80 columns.
fn title_line(state: App) {
  election = state.standings.election

  // The table may cut two names to the same letters, so the cell that's being typed is named here.
  title = if state.mode is :typing(_) {
    "{election.precincts[state.row].name}: {election.contest.parties[state.column]}"
  } else {
    election.contest.title
  }

  ui.row(padding: (1, 0), () => {
    ui.label(one_line(title), style: styles.strong, width: :fill)
    if state.mode is :browsing { ui.label("r reload  c contest  q quit", style: styles.muted) }
  })
}

// What there is to say about the selected precinct.
fn remarks(state: App) {
  precinct = state.precinct() else return ui.label("There are no precincts yet.")
  name = one_line(precinct.name)
  flags = state.standings.flags[state.row].map(flag => flag.describe(state.standings.election))
  if not flags.is_empty() {
    ui.text("? {name}: {flags.join(" ")}", style: styles.unsettled)
  } else if precinct.reports.get(precinct.reports.size - 2) is some(earlier) {
    numbers = earlier.votes.map(count => count.with_commas()).join(" / ")
    ui.label("{name} earlier reported {numbers}.", style: styles.muted)
  } else {
    voters = precinct.outstanding().with_noun("voter", "voters")
    ui.label("{name} has {voters} outstanding.", style: styles.muted)
  }
}

fn browse_keys(edit state: App) {
  rows = state.standings.election.precincts.size
  if ui.is_pressed(:up) { state.move(-1, 0) }
  if ui.is_pressed(:down) { state.move(1, 0) }
  if ui.is_pressed(:left) { state.move(0, -1) }
  if ui.is_pressed(:right) { state.move(0, 1) }
  if ui.is_pressed(:page_up) { state.move(-page_rows, 0) }
  if ui.is_pressed(:page_down) { state.move(page_rows, 0) }
  if ui.is_pressed(:home) { state.move(-rows, 0) }
  if ui.is_pressed(:end) { state.move(rows, 0) }

  if state.precinct() is some(precinct) {
    digit_keys(edit state)
    if ui.is_pressed(:enter, help: "report") { state.start_typing() }
    if ui.is_pressed(:char('/'), help: "find") { state.mode = :finding("") }
    if state.report() is some(report) and ui.is_pressed(:char('v'), help: "verify") {
      dialogs.attempt(edit state, "Not changed.", (edit draft) => draft.toggle_verified(report))
    }

    removal = if state.report() is none { "remove" } else { "withdraw" }
    if ui.is_pressed(:char('x'), help: removal) { state.mode = :removing }
    if ui.is_pressed(:char('e'), help: "edit") {
      state.mode = :precinct_form(PrecinctForm.from_precinct(state.row, precinct))
    }
  }

  if ui.is_pressed(:char('a'), help: "add") { state.mode = :precinct_form(PrecinctForm {}) }
  if ui.is_pressed(:char('c')) {
    state.mode = :contest_form(ContestForm.from_contest(state.standings.election.contest))
  }

  if ui.is_pressed(:char('b'), help: "bulletin") { state.mode = :previewing }
  if ui.is_pressed(:char('d')) { state.dismiss() }
  reload_keys.in_table(edit state)
  if ui.is_pressed(:char('q')) { ui.quit() }
}

fn digit_keys(edit state: App) {
  for digit, char in "0123456789".char_list() {
    if ui.is_pressed(:char(char)) { state.type_digit(digit) }
  }
}

// No key leaves the row, so that a slip can't lose a report or move it to another precinct.
fn typing_keys(edit state: App, typed: Entry) {
  digit_keys(edit state)
  if ui.is_pressed(:enter, help: "next party") or ui.is_pressed(:tab) { state.next_cell(typed) }

  if ui.is_pressed(:left) { state.move(0, -1) }
  if ui.is_pressed(:right) { state.move(0, 1) }
  if ui.is_pressed(:backspace, help: "erase") { state.erase_digit() }
  if ui.is_pressed(:escape, help: "discard") { state.discard() }
}

// Enter is refused while nothing matches, or the next report would go into the wrong row.
fn find_line(edit state: App, take query: Text) {
  is_entered = forms.input("find", edit query, hint: "part of a precinct's name")
  state.mode = :finding(query)
  if ui.has_changed("query", query) or is_entered {
    if not state.find(query) {
      state.warn("No precinct has that in its name.")
    } else if is_entered {
      state.mode = :browsing
    }
  }

  if ui.is_pressed(:escape, help: "close") { state.mode = :browsing }
}
