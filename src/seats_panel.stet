// Draws each party's seats, and the margin for the last one.
import unicode
import extra/term_ui as ui
import extra/tui { Run }
import ./standings { Standings }
import ./styles

// The parties with the most votes come first, and there's a row for at most `max_parties`.
pub fn show(current: Standings, columns: Size, max_parties: Size) {
  ranking = current.ranking()
  shown = ranking.first_items(max_parties)
  table = current.party_table(max_width: columns - 4)
  lines = table.lines()

  // The marks are left out unless there's room for one for each seat, inside the border.
  room = columns - unicode.display_width(lines[0]) - 6
  has_marks = current.shares.all(share => share.seats < room)

  ui.panel(current.headline(), padding: (1, 0), () => {
    legend = if has_marks { "  ■ certain  □ in play  ◇ tied" } else { "" }
    ui.styled_text(
      [Run { text: lines[0], style: styles.strong }, Run { text: legend, style: styles.muted }],
      wraps: false,
    )
    for at, party in shown {
      var runs: List<Run> = [Run { text: "{lines[at + 1]}  " }]
      if has_marks { runs.append(marks(current, party)) }
      ui.styled_text(runs, wraps: false)
    }

    if shown.size < ranking.size {
      ui.label(
        "and {ranking.size - shown.size} more, which the bulletin lists",
        style: styles.muted,
      )
    }

    // A long list of names would take the table's room.
    is_brief = unicode.display_width(current.last_seat_text()) > 2 * columns
    ui.text(current.last_seat_text(is_brief))
  })
}

fn marks(current: Standings, party: Size) -> List<Run> {
  share = current.shares[party]
  certain = current.certain[party]
  tie = if share.is_tied { "◇" } else { "" }
  [
    Run { text: "■".repeat(certain), style: styles.settled },
    Run { text: "□".repeat(share.seats - certain) + tie, style: styles.unsettled },
  ]
}
