// The sentences and the table that the screen and the bulletin both use for the standings.
import unicode
import ./calls { Calls }
import ./naming { one_line }
import ./standings { Standings }
import ./threshold { Percent }

// A row of headings, and then a row for each party in the order of `ranking`.
pub fn party_rows(current: Standings) -> List<List<Text>> {
  headings: List<Text> = if shows_chances(current) {
    ["Party", "Votes", "Share", "Mark", "Seats now", "Certain"]
  } else {
    ["Party", "Votes", "Seats now", "Certain"]
  }

  var rows = current.ranking().map(party => party_row(current, party))
  rows.insert(0, headings)
  rows
}

// Lines up the rows, with the names on the left and the numbers on the right.
pub fn party_table(rows: [List<Text>]) -> Text {
  right = List.filled(rows[0].size - 1, unicode.Align.right)
  unicode.format_table(rows, [unicode.Align.left] + right)
}

fn party_row(current: Standings, party: Size) -> List<Text> {
  award = current.awards[party]
  now = if award.is_tied { "{award.seats} + tie" } else { "{award.seats}" }
  var cells: List<Text> = [
    one_line(current.election.contest.parties[party]),
    current.votes[party].with_commas(),
  ]
  if shows_chances(current) {
    percent = Percent(100).mul_div(current.votes[party], current.votes.sum(), :down)
      else panic("there's a vote")
    cells.append(["{percent}%", current.marks[party].word])
  }

  cells + [now, "{current.certain[party]}"]
}

fn shows_chances(current: Standings) -> Bool {
  current.threshold().is_set() and current.last_seat is not :no_votes
}

pub fn headline(current: Standings) -> Text {
  seats = current.election.contest.seats
  open = seats - current.certain.sum()
  state = match current.last_seat {
    :tied(_) if current.outstanding == 0 => "tied"
    :all_below_threshold if current.outstanding == 0 => "unfilled"
    else => "still in play"
  }

  "{current.certain.sum()} of {seats.with_noun("seat", "seats")} certain, {open} {state}"
}

pub fn progress(current: Standings) -> Text {
  reports = current.election.precincts.filter_map(precinct => precinct.reports.last()?.is_final)
  final = reports.count(is_final => is_final)
  precincts = current.election.precincts.size.with_noun("precinct", "precincts")
  voters = current.outstanding.with_noun("voter", "voters")
  "{final.with_commas()} of {precincts} final, {(reports.size - final).with_commas()} partial, {voters} outstanding"
}

// How a sentence lists names.
pub type ListForm =
  | whole                     // "Red, Blue and Green"
  | brief(name_width: Size?)  // "Red and 2 others", with the name cut to the width, if there is one

fn listed(names: [Text], conjunction: Str, form: ListForm) -> Text {
  require names.size > 0

  var shown = names.map(name => one_line(name))
  if form is :brief(some(width)) { shown[0] = unicode.truncate(shown[0], width) }
  last = shown.size - 1
  if last == 0 { return shown[0] }
  match form {
    :whole => "{shown[..last].join(", ")} {conjunction} {shown[last]}"
    :brief(_) => "{shown[0]} {conjunction} {last.with_noun("other", "others")}"
  }
}

fn party_names(current: Standings, parties: [Size], conjunction: Str, form: ListForm) -> Text {
  listed(parties.map(party => current.election.contest.parties[party]), conjunction, form)
}

// The line that says who gets in, or none if there's no threshold.
pub fn threshold_text(current: Standings, form: ListForm = :whole) -> Text? {
  threshold = current.threshold()
  if not threshold.is_set() { return none }
  label = "Threshold {threshold.percentage()}%"
  if not shows_chances(current) { return "{label}." }

  opening = "{label}: {threshold.bar(current.votes.sum()).with_noun("vote", "votes")} so far."
  in_doubt = current.in_doubt()
  if in_doubt.is_empty() { return opening }
  "{opening} In doubt: {party_names(current, in_doubt, "and", form)}."
}

pub fn last_seat_text(current: Standings, form: ListForm = :whole) -> Text {
  match current.last_seat {
    :no_votes => "No votes have been counted."
    :all_below_threshold => "No party has reached the threshold."
    :tied(tie) => {
      seats = if tie.seats == 1 { "seat" } else { "{tie.seats} seats" }
      "Last {seats}: a tie between {party_names(current, tie.parties, "and", form)}."
    }
    :held(lead) => {
      level = if lead.holders.size > 1 { ", level with one each" } else { "" }
      prize = if lead.holders.size > 1 { "one" } else { "it" }
      gain = if current.threshold().is_set() { "gain a seat" } else { "take {prize}" }
      votes = lead.votes.with_noun("more vote", "more votes")
      "Last seat: {party_names(current, lead.holders, "and", form)}{level}. "
        + "{party_names(current, lead.challengers, "or", form)} would {gain} with {votes}."
    }
  }
}

pub const retraction_opening = "A seat that was certain for "

// The sentence for the certain seats that were taken back, or none if there aren't any.
pub fn retraction_text(current: Standings, calls: Calls, form: ListForm = :whole) -> Text? {
  names = current.retracted(calls)
  if names.is_empty() { return none }
  "{retraction_opening}{listed(names, "and", form)} no longer is."
}
