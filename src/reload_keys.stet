// The two keys that reload the saved election: r in the table, and y if that has asked a question.
// Each has a function to itself, so that a claim in main.stet can say that no other key reloads.
import extra/term_ui as ui
import ./app { App, ReloadQuestion }
import ./dialogs
import ./naming { one_line }
import ./storage { KnownBytes }

pub fn in_table(edit state: App) {
  if ui.is_pressed(:char('r')) { reload_or_warn(edit state, agreed: none) }
}

pub fn in_question(edit state: App, asked: ReloadQuestion) {
  more = if asked.others > 0 { " and {asked.others.with_commas()} more" } else { "" }
  question = "Reload, and drop a report for {one_line(asked.first)}{more}?"
  if dialogs.confirm(edit state, "The saved election", question) {
    reload_or_warn(edit state, agreed: asked.file)
  }
}

fn reload_or_warn(edit state: App, agreed: KnownBytes?) {
  state.reload(agreed) catch e {
    state.mode = :browsing
    state.warn("Not reloaded. {e}")
  }
}
