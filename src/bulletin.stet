// The text of a bulletin. It says what the numbers rest on, since it's read away from the desk.
import ./naming { one_line }
import ./standings { Standings }
import ./wording

pub fn text(current: Standings, dateline: Str) -> Text {
  election = current.election
  threshold_line = wording.threshold_text(current).map(line => line + "\n") else ""
  var page = """
    {one_line(election.contest.title)}
    {dateline}

    {wording.headline(current)}.
    {wording.progress(current)}.

    {wording.party_table(wording.party_rows(current))}
    {threshold_line}{wording.last_seat_text(current)}

    A certain seat would survive every outstanding voter going against its
    party, if the reports filed so far are right.

    """

  if current.flags.any(flags => not flags.is_empty()) {
    page.add("\nCounted, but flagged and not verified:\n")
  }

  for row, flags in current.flags {
    for flag in flags {
      page.add("- {one_line(election.precincts[row].name)}: {flag.describe(election)}\n")
    }
  }

  page
}
