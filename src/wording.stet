// The sentences and the table that the screen and the bulletin both use for the standings.
import unicode
import ./calls { Calls }
import ./naming { one_line }
import ./standings { Standings }
import ./threshold { Percent }

// A line of headings, and then a line for each party in the order of `ranking`. Names are cut short
// if the numbers wouldn't otherwise fit in `max_width`.
pub fn party_table(current: Standings, max_width: Int? = none) -> Text {
  var rows = current.ranking().map(party => party_row(current, party))
  rows.insert(
    0,
    if shows_chances(current) {
      ["Party", "Votes", "Share", "Mark", "Seats now", "Certain"]
    } else {
      ["Party", "Votes", "Seats now", "Certain"]
    },
  )
  right = List.filled(rows[0].size - 1, unicode.Align.right)
  if max_width is some(width) {
    numbers = unicode.format_table(rows.map(row => copy row[1..]), right)
    room = width - unicode.display_width("  {numbers.lines()[0]}")
    for edit row in rows { row[0] = unicode.truncate(row[0], max(room, "Party".size)) }
  }

  unicode.format_table(rows, [unicode.Align.left] + right)
}

pub fn party_row(current: Standings, party: Size) -> List<Text> {
  share = current.shares[party]
  now = if share.is_tied { "{share.seats} + tie" } else { "{share.seats}" }
  var cells: List<Text> = [
    one_line(current.election.contest.parties[party]),
    current.votes[party].with_commas(),
  ]
  if shows_chances(current) {
    percent = Percent(100).mul_div(current.votes[party], current.votes.sum(), :down)
      else panic("there's a vote")
    cells.append(["{percent}%", current.marks[party].word])
  }

  cells + [now, "{current.certain[party]}"]
}

fn shows_chances(current: Standings) -> Bool {
  current.threshold().is_set() and current.last_seat is not :no_votes
}

pub fn headline(current: Standings) -> Text {
  seats = current.election.contest.seats
  open = seats - current.certain.sum()
  state = match current.last_seat {
    :tied(_) if current.outstanding == 0 => "tied"
    :all_below_threshold if current.outstanding == 0 => "unfilled"
    else => "still in play"
  }

  "{current.certain.sum()} of {seats.with_noun("seat", "seats")} certain, {open} {state}"
}

pub fn progress(current: Standings) -> Text {
  reports = current.election.precincts.filter_map(precinct => precinct.reports.last()?.is_final)
  final = reports.count(is_final => is_final)
  precincts = current.election.precincts.size.with_noun("precinct", "precincts")
  voters = current.outstanding.with_noun("voter", "voters")
  "{final.with_commas()} of {precincts} final, {(reports.size - final).with_commas()} partial, {voters} outstanding"
}

fn party_names(
  current: Standings,
  parties: [Size],
  conjunction: Str,
  is_brief: Bool = false,
  max_name_width: Int? = none,
) -> Text {
  require parties.size > 0

  listed(
    parties.map(party => current.election.contest.parties[party]),
    conjunction,
    is_brief,
    max_name_width,
  )
}

// Writes a list such as "Red, Blue and Green", or briefly "Red and 2 others".
fn listed(parties: [Text], conjunction: Str, is_brief: Bool, max_name_width: Int?) -> Text {
  require parties.size > 0

  var names = parties.map(name => one_line(name))
  if max_name_width is some(width) { names = names.map(name => unicode.truncate(name, width)) }
  if names.size == 1 { return names[0] }
  if is_brief {
    return "{names[0]} {conjunction} {(names.size - 1).with_noun("other", "others")}"
  }

  "{names[..names.size - 1].join(", ")} {conjunction} {names[names.size - 1]}"
}

// The line that says who gets in, or none if there's no threshold. With `brief_width`, its list is
// one name and a count, which together fit in so many columns.
pub fn threshold_text(current: Standings, brief_width: Int? = none) -> Text? {
  if not current.threshold().is_set() { return none }
  label = "Threshold {current.threshold().percentage()}%"
  if not shows_chances(current) { return "{label}." }

  opening =
    "{label}: {current.threshold().bar(current.votes.sum()).with_noun("vote", "votes")} so far."
  in_doubt = current.ranking().filter(party => current.marks[party] is :over | :under)
  if in_doubt.is_empty() { return opening }
  room = brief_width.map(
    width => max(width - " and {in_doubt.size.with_commas()} others.".size, "Party".size)
  )
  "{opening} In doubt: {party_names(current, in_doubt, "and", room is not none, room)}."
}

pub fn last_seat_text(
  current: Standings,
  is_brief: Bool = false,
  max_name_width: Int? = none,
) -> Text {
  match current.last_seat {
    :no_votes => "No votes have been counted."
    :all_below_threshold => "No party has reached the threshold."
    :tied(tie) => {
      seats = if tie.seats == 1 { "seat" } else { "{tie.seats} seats" }
      "Last {seats}: a tie between {party_names(current, tie.parties, "and", is_brief, max_name_width)}."
    }
    :held(lead) => {
      level = if lead.holders.size > 1 { ", level with one each" } else { "" }
      prize = if lead.holders.size > 1 { "one" } else { "it" }
      gain = if current.threshold().is_set() { "gain a seat" } else { "take {prize}" }
      votes = lead.votes.with_noun("more vote", "more votes")
      "Last seat: {party_names(current, lead.holders, "and", is_brief, max_name_width)}{level}. "
        + "{party_names(current, lead.challengers, "or", is_brief, max_name_width)} would {gain} with {votes}."
    }
  }
}

// With `brief_width`, it has one name and a count, and that name ends within so many columns.
pub fn retraction_text(current: Standings, calls: Calls, brief_width: Int? = none) -> Text? {
  names = current.retracted(calls)
  if names.is_empty() { return none }
  opening = "A seat that was certain for "
  room = brief_width.map(width => max(width - opening.size, "Party".size))
  "{opening}{listed(names, "and", room is not none, room)} no longer is."
}
