// Draws the table of precincts and parties. It scrolls both ways to keep the selection in view.
import unicode
import extra/tui { Frame, Style }
import ./app { App }
import ./naming { one_line }
import ./styles

const status_width = 11
const gap = 2

// The widths of the columns, and the range of parties that there's room for.
type Layout {
  name_width: Int,
  voters_width: Int,
  party_width: Int,
  first_party: Size,
  end_party: Size,
}

// One row's text.
type Line { name: Text, voters: Text = "", status: Text = "", cells: List<Text>, style: Style }

// The range of `count` items to show, if there's room for `room` of them around the selected one.
fn window(count: Size, room: Int, selected: Size) -> (Size, Size) {
  shown = min(count, max(room, 1))
  first = (selected - shown / 2).clamp(0, count - shown)
  (first, first + shown)
}

// Names may be cut short, but a column is always wide enough for its numbers.
fn Layout.new(state: App, lines: [Line], columns: Size) -> Layout {
  parties = state.standings.election.contest.parties
  name_width = (columns / 5).clamp(8, 30)
  var voters_width = 6, party_width = 6
  for name in parties {
    party_width = max(party_width, min(unicode.display_width(one_line(name)), 12))
  }

  for line in lines {
    voters_width = max(voters_width, line.voters.size)
    for cell in line.cells { party_width = max(party_width, cell.char_count()) }
  }

  room = (columns - name_width - voters_width - status_width - 2 * gap) / (party_width + gap)
  (first_party, end_party) = window(parties.size, room, state.column)
  Layout { name_width, voters_width, party_width, first_party, end_party }
}

fn Layout.start_of(self, party: Size) -> Int {
  @name_width
    + @voters_width
    + status_width
    + 2 * gap
    + (party - @first_party) * (@party_width + gap)
}

// Each cell has a frame of its own, so that it can't move another even on a terminal that gives one
// of its characters some other width.
fn put_cell(edit frame: Frame, x: Size, y: Size, text: Str, style: Style) {
  var cell = Frame.new((tui.display_width(text), 1))
  cell.put(0, 0, text, style)
  frame.put_frame(x, y, cell)
}

fn Layout.put(self, edit frame: Frame, y: Size, line: Line, selected: Size? = none) {
  put_cell(edit frame, 0, y, unicode.fit(line.name, @name_width), line.style)
  frame.put(@name_width, y, " {line.voters.pad_start(@voters_width)}  {line.status}", line.style)
  for party in @first_party..@end_party {
    cell = unicode.pad_start(unicode.truncate(line.cells[party], @party_width), @party_width)
    x = @start_of(party)
    style = if selected == some(party) { styles.selected } else { line.style }
    put_cell(edit frame, x, y, unicode.truncate(cell, frame.columns - x), style)
  }
}

fn precinct_line(state: App, row: Size) -> Line {
  precinct = state.standings.election.precincts[row]
  var line = Line {
    name: one_line(precinct.name),
    voters: precinct.registered.with_commas(),
    status: "waiting",
    cells: state.standings.votes.map(_ => "·"),
    style: styles.muted,
  }

  if precinct.reports.last() is some(report) {
    is_flagged = not state.standings.flags[row].is_empty()
    sign = if is_flagged { " ?" } else if report.is_verified { " ✓" } else { "" }
    line.status = "{if report.is_final { "final" } else { "partial" }}{sign}"
    line.cells = report.votes.map(count => count.with_commas())
    line.style = if is_flagged { styles.unsettled } else { styles.plain }
  }

  if row == state.row and state.mode is :typing(typed) {
    line.status = "typing"
    line.cells =
      typed.cells.map(cell => if cell is some(count) { count.with_commas() } else { "_" })
  }

  if row == state.row { line.style = Style { ..line.style, bold: true, dim: false } }
  line
}

pub fn draw(edit frame: Frame, state: App) {
  election = state.standings.election
  (first, end) = window(election.precincts.size, frame.rows - 2, state.row)
  var lines = List.filled_by(end - first, at => precinct_line(state, first + at))
  totals = state.standings.votes.map(count => count.with_commas())
  lines.push(Line { name: "Total", cells: totals, style: styles.strong })

  layout = Layout.new(state, lines, frame.columns)
  heading = Line {
    name: "Precinct",
    voters: "Voters",
    status: "Report",
    cells: election.contest.parties.map(name => one_line(name)),
    style: styles.strong,
  }

  layout.put(edit frame, 0, heading)
  for at, line in lines {
    is_selected = first + at == state.row and state.row < end
    layout.put(edit frame, at + 1, line, if is_selected { state.column } else { none })
  }

  if layout.first_party > 0 {
    frame.put(layout.start_of(layout.first_party) - gap, 0, "‹", styles.strong)
  }

  if layout.end_party < totals.size { frame.put(frame.columns - 1, 0, "›", styles.strong) }
}
