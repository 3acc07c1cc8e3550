// The text of a bulletin. It says what the numbers rest on, since it's read away from the desk.
import ./naming { one_line }
import ./standings { Standings }

pub fn text(current: Standings, dateline: Str) -> Text {
  election = current.election
  threshold_line = current.threshold_text().map(line => line + "\n") else ""
  var page = """
    {one_line(election.contest.title)}
    {dateline}

    {current.headline()}.
    {current.progress()}.

    {current.party_table()}
    {threshold_line}{current.last_seat_text()}

    A certain seat would survive every outstanding voter going against its
    party, if the reports filed so far are right.

    """

  if current.doubts.any(doubts => not doubts.is_empty()) {
    page.add("\nCounted, but flagged and not verified:\n")
  }

  for row, doubts in current.doubts {
    for doubt in doubts {
      page.add("- {one_line(election.precincts[row].name)}: {doubt.describe(election)}\n")
    }
  }

  page
}
