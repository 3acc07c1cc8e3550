// Draws each party's seats, who gets in, and the margin for the last seat.
import unicode
import extra/term_ui as ui
import extra/tui { Run }
import ./fitting
import ./standings { Standings }
import ./styles
import ./wording

// The screen has room for this many rows of sentences below a full list of parties.
const footer_rows = 3

// The parties with the most votes come first, and there's a row for at most `max_parties`.
pub fn show(current: Standings, columns: Size, max_parties: Size) {
  width = max(columns - 4, 0)
  footer = footer_text(current, columns, width)

  // A long list of parties gives up rows to the threshold's line, so that the table keeps its own.
  overflow = if current.threshold().is_set() {
    max(fitting.rows_for(footer, width) - footer_rows, 0)
  } else {
    0
  }

  ranking = current.ranking()
  shown = ranking.first_items(max(max_parties - overflow, 0))
  table = fitting.party_table(current, width)
  lines = table.lines()

  // The symbols are left out unless there's room for one for each seat, inside the border.
  room = columns - unicode.display_width(lines[0]) - 6
  has_symbols = current.awards.all(award => award.seats < room)

  ui.panel(wording.headline(current), padding: (1, 0), () => {
    legend = if has_symbols { "  ■ certain  □ in play  ◇ tied" } else { "" }
    ui.styled_text(
      [Run { text: lines[0], style: styles.strong }, Run { text: legend, style: styles.muted }],
      wraps: false,
    )
    for at, party in shown {
      var runs: List<Run> = [Run { text: "{lines[at + 1]}  " }]
      if has_symbols { runs.append(seat_symbols(current, party)) }
      ui.styled_text(runs, wraps: false)
    }

    if shown.size < ranking.size {
      ui.label(
        "and {ranking.size - shown.size} more, which the bulletin lists",
        style: styles.muted,
      )
    }

    ui.text(footer)
  })
}

// The threshold's line, if there is one, and the last seat's. `width` is the room inside the
// panel's border.
fn footer_text(current: Standings, columns: Size, width: Size) -> Text {
  last_seat = fitting.last_seat_line(current, columns, width)
  who_gets_in = fitting.threshold_line(current, width) else return last_seat
  "{who_gets_in}\n{last_seat}"
}

fn seat_symbols(current: Standings, party: Size) -> List<Run> {
  award = current.awards[party]
  certain = current.certain[party]
  tie = if award.is_tied { "◇" } else { "" }
  [
    Run { text: "■".repeat(certain), style: styles.settled },
    Run { text: "□".repeat(award.seats - certain) + tie, style: styles.unsettled },
  ]
}
