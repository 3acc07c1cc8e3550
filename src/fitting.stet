// Fits the standings' wording to the screen, so that long names and lists leave room for the table.
// The bulletin has it all in full.
import unicode
import extra/tui { Run }
import ./calls { Calls }
import ./standings { Standings }
import ./wording { ListForm }

// A sentence that needs more rows than this has its list shortened.
const max_sentence_rows = 2

// No name is cut to fewer columns than the heading "Party" has.
const min_name_width = 5

pub fn rows_for(text: Str, width: Size) -> Size { tui.wrap([Run { text }], width).size }

// The columns that are left for a name in a row that also has this text.
fn name_width(width: Size, beside: Str) -> Size {
  max(width - unicode.display_width(beside), min_name_width)
}

// The whole sentence if it fits, or else the brief one, whose name fits in a row with `beside`.
fn fit_sentence(width: Size, beside: Str, sentence: fn(ListForm) -> Text?) -> Text? {
  whole = try sentence(:whole)
  if rows_for(whole, width) <= max_sentence_rows { return whole }
  sentence(:brief(name_width(width, beside)))
}

pub fn retraction_warning(current: Standings, calls: Calls, width: Size) -> Text? {
  fit_sentence(width, wording.retraction_opening, form => {
    wording.retraction_text(current, calls, form).map(text => "{text} Press d to dismiss.")
  })
}

pub fn threshold_line(current: Standings, width: Size) -> Text? {
  count = " and {current.in_doubt().size.with_commas()} others."
  fit_sentence(width, count, form => wording.threshold_text(current, form))
}

// This line isn't held to two rows, as the others are. It keeps its lists while its length is
// within two rows of the whole screen, though it may wrap to three in the panel's `width`.
pub fn last_seat_line(current: Standings, columns: Size, width: Size) -> Text {
  whole = wording.last_seat_text(current)
  if unicode.display_width(whole) <= max_sentence_rows * columns { return whole }

  // The threshold's line takes rows from the same panel, so only then are the names cut too. There
  // can be two of them, and each gets half a row.
  cut_to: Size? = if current.threshold().is_set() { width / 2 } else { none }
  wording.last_seat_text(current, :brief(cut_to))
}

// The table of parties, with names cut short if the numbers wouldn't otherwise fit.
pub fn party_table(current: Standings, width: Size) -> Text {
  var rows = wording.party_rows(current)
  numbers = unicode.format_table(
    rows.map(row => copy row[1..]),
    List.filled(rows[0].size - 1, unicode.Align.right),
  )
  room = name_width(width, beside: "  {numbers.lines()[0]}")
  for edit row in rows { row[0] = unicode.truncate(row[0], room) }
  wording.party_table(rows)
}
