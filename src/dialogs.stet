// The dialogs that open over the desk.
import unicode
import extra/term_ui as ui
import ./app { App, Notice, ReadBack }
import ./bulletin
import ./election { Precinct }
import ./entry { Entry }
import ./forms { ContestForm, PrecinctForm }
import ./naming { one_line }
import ./storage
import ./styles

pub const width: ui.Length = :fixed(64)

pub fn show_notice(notice: Notice?) {
  shown = notice else return
  ui.text(
    one_line(shown.text),
    style: if shown.is_warning { styles.warning } else { styles.settled },
  )
}

fn with_advice(refusal: storage.ChangedOutside) -> Text { "{refusal} In the table, r reloads it." }

// Makes a change that has to be saved. If that fails, it warns with `outcome` and the reason.
pub fn attempt<E: Shown>(
  edit state: App,
  outcome: Str,
  change: fn(edit App) fails storage.ChangedOutside | E,
) {
  change(edit state) catch e {
    reason = if e is storage.ChangedOutside(refusal) { with_advice(refusal) } else { "{e}" }
    state.warn("{outcome} {reason}")
  }
}

// Reads a report back, so that the reporter can check it with the caller.
pub fn read_back(edit state: App, pending: ReadBack) {
  precinct = state.precinct() else panic("a report is typed into a precinct's row")
  ui.dialog("read back", "Read back: {one_line(precinct.name)}", width: width, () => {
    attempt(edit state, "Not filed.", (edit draft) => read_back_keys(edit draft, pending))
    show_notice(state.notice)
    ui.key_help()
    ui.separator()

    // Only this part scrolls, and the numbers come last, so that a long list of parties can't push
    // a warning out of sight.
    ui.scroll("report {pending.votes}", height: :fit, () => {
      for flag in pending.if_final {
        condition = if pending.if_partial.has(flag) { "" } else { "If it's final: " }
        ui.text("? {condition}{flag.describe(state.standings.election)}", style: styles.unsettled)
      }

      ui.text(totals_table(state.standings.election.contest.parties, precinct, pending.votes))
    })
  })
}

fn totals_table(parties: [Text], precinct: Precinct, votes: [Size]) -> Text {
  var rows = List<List<Text>>()
  for party, count in votes {
    var row: List<Text> = [one_line(parties[party]), count.with_commas()]
    if precinct.reports.last() is some(earlier) {
      row.push("replaces {earlier.votes[party].with_commas()}")
    }

    rows.push(row)
  }

  rows.push([
    "Total",
    votes.sum().with_commas(),
    "of {precinct.registered.with_commas()} registered",
  ])
  unicode.format_table(rows, [:left, :right]).trim_end()
}

fn read_back_keys(edit state: App, pending: ReadBack) {
  if ui.is_pressed(:char('f'), help: "file as final") { state.file(pending.votes, is_final: true) }
  if ui.is_pressed(:char('p'), help: "as partial") { state.file(pending.votes, is_final: false) }
  if pending.if_final.first_where(flag => flag is :swapped(_, _)) is some(:swapped(a, b)) {
    if ui.is_pressed(:char('s'), help: "swap them") { state.swap_columns(pending.votes, a, b) }
  }

  if ui.is_pressed(:escape, help: "go back") {
    state.mode = :typing(Entry.from_votes(pending.votes))
  }
}

// Asks a question, and returns true at a yes. A no goes back to the table.
pub fn confirm(edit state: App, title: Str, question: Str) -> Bool {
  var is_yes = false
  ui.dialog("confirm", title, width: width, () => {
    ui.text(question)
    is_yes = ui.is_pressed(:char('y'), help: "yes")
    if ui.is_pressed(:escape, help: "no") or ui.is_pressed(:char('n')) { state.mode = :browsing }
    show_notice(state.notice)
    ui.key_help()
  })

  is_yes
}

pub fn confirm_removal(edit state: App) {
  precinct = state.precinct() else panic("a precinct is selected")
  question = match precinct.reports.size {
    0 => "Remove this precinct? Its voters will no longer be outstanding."
    1 => "Withdraw its report? Its voters will be outstanding again."
    else => "Withdraw its last report? The one before will count again."
  }

  if confirm(edit state, one_line(precinct.name), question) {
    attempt(edit state, "Not changed.", (edit draft) => draft.remove(precinct))
  }
}

pub fn preview(edit state: App) {
  ui.dialog("bulletin", "Bulletin", width: :fill, height: :fill, () => {
    ui.scroll("text", () => ui.text(bulletin.text(state.standings, "It's dated when it's saved.")))
    if ui.is_pressed(:enter, help: "save") {
      state.save_bulletin() catch e {
        state.warn(match e {
          storage.ChangedOutside(refusal) => "Not saved. {with_advice(refusal)}"
          else => "It may not be saved, so try again. {e}"
        })
      }
    }

    if ui.is_pressed(:escape, help: "close") { state.mode = :browsing }
    show_notice(state.notice)
    ui.key_help()
  })
}

pub fn contest_form(edit state: App, take form: ContestForm) {
  ui.dialog("contest", "The contest", width: width, () => {
    is_submitted = form.show()
    state.mode = :contest_form(form)
    if is_submitted {
      attempt(edit state, "Not changed.", (edit draft) => draft.submit_contest(form))
    }

    footer(edit state)
  })
}

pub fn precinct_form(edit state: App, take form: PrecinctForm) {
  title = if form.row is none { "Add precincts" } else { "Edit this precinct" }
  ui.dialog("precinct {state.standings.election.precincts.size}", title, width: width, () => {
    is_submitted = form.show()
    state.mode = :precinct_form(form)
    if is_submitted {
      attempt(edit state, "Not saved.", (edit draft) => draft.submit_precinct(form))
    }

    footer(edit state)
  })
}

fn footer(edit state: App) {
  if ui.is_pressed(:escape) { state.mode = :browsing }
  show_notice(state.notice)
  forms.help("closes this")
}
