// Everything that's worked out from the reports, and the sentences that the screen and the bulletin
// both use for it.
import unicode
import ./allocation { Share, is_allocation }
import ./calls { Calls }
import ./certainty { can_fall_to, is_ending }
import ./chances { Mark }
import ./doubts { Doubt }
import ./election { Election }
import ./margin { LastSeat }
import ./naming { one_line }
import ./threshold { Percent, Threshold, qualifying, reaches }

// `votes`, `shares`, `certain` and `marks` have an item for each party, and `doubts` one for each
// precinct.
pub type Standings {
  pub readonly election: Election,
  pub readonly votes: List<Size>,
  pub readonly outstanding: Size,
  pub readonly shares: List<Share>,
  pub readonly certain: List<Size>,
  pub readonly marks: List<Mark>,
  pub readonly last_seat: LastSeat,
  pub readonly doubts: List<List<Doubt>>,
}
  claim @certain.size == @election.contest.parties.size and @votes.size == @certain.size

pub fn Standings.new(take election: Election) -> Standings {
  claim result.election == election
  claim result.votes == election.totals() and result.outstanding == election.outstanding()
  claim result.shares == allocation.allocate(
    qualifying(election.contest.threshold, result.votes),
    election.contest.seats,
  )
  claim result.certain.size == result.votes.size and result.marks.size == result.votes.size
  claim result.last_seat == margin.last_seat(
    result.votes, election.contest.seats, result.shares, election.contest.threshold,
  )
  claim result.doubts == doubts.find_all(election)

  // A seat that's called certain is never lost.
  claim every ending: List<Size> {
    every won: List<Size> {
      if is_ending(result.votes, result.outstanding, ending)
          and is_allocation(
            qualifying(election.contest.threshold, ending),
            election.contest.seats,
            won,
          ) {
        every party, count in result.certain { won[party] >= count }
      }
    }
  }

  // Any other seat could be. A larger roll than this is refused when it's typed or opened.
  claim if election.precincts.sum(precinct => precinct.registered) < Size.largest() {
    every party, count in result.certain {
      can_fall_to(
        result.votes, election.contest.seats, result.outstanding, party, count,
        election.contest.threshold,
      )
    }
  }

  // A party below the threshold has no seat, and no share in a tie.
  claim every party, share in result.shares {
    reaches(election.contest.threshold, result.votes[party], result.votes.sum())
      or (share.seats == 0 and not share.is_tied)
  }

  // A party that's in never ends below the threshold, and one that's out never reaches it.
  claim every ending: List<Size> {
    every party, mark in result.marks {
      if is_ending(result.votes, result.outstanding, ending) and mark is :surely_in | :surely_out {
        reaches(election.contest.threshold, ending[party], ending.sum()) == (mark is :surely_in)
      }
    }
  }

  // One that's over or under could really end either way.
  claim if election.precincts.sum(precinct => precinct.registered) < Size.largest() {
    every party, mark in result.marks {
      chances.is_true_mark(
        election.contest.threshold, result.votes, result.outstanding, party, mark,
      )
    }
  }

  // A party's certain seats are among those that it has now, and are all of them once the count
  // ends.
  claim every party, count in result.certain { count <= result.shares[party].seats }
  claim if result.outstanding == 0 {
    every party, count in result.certain { count == result.shares[party].seats }
  }

  // The desk never calls more seats than there are.
  claim result.certain.sum() <= election.contest.seats

  seats = election.contest.seats
  threshold = election.contest.threshold
  votes = election.totals()
  outstanding = election.outstanding()
  shares = allocation.allocate(threshold.apply(votes), seats)
  certain = List.filled_by(
    votes.size,
    party => certainty.certain_seats(votes, seats, outstanding, party, threshold),
  )
  proof certainty.may_end_now(votes, outstanding)
  prove every party, share in shares {
    if qualifying(threshold, votes).any(count => count > 0) {
      allocation.can_get(qualifying(threshold, votes), seats, party, share.seats)
    }
  }

  last_seat = margin.last_seat(votes, seats, shares, threshold)
  flags = doubts.find_all(election)
  Standings {
    election,
    votes,
    outstanding,
    shares,
    certain,
    marks: List.filled_by(votes.size, party => chances.mark(threshold, votes, outstanding, party)),
    last_seat,
    doubts: flags,
  }
}

pub fn Standings.threshold(self) -> Threshold { @election.contest.threshold }

// The parties, from the most votes to the fewest.
pub fn Standings.ranking(self) -> List<Size> {
  List.filled_by(@votes.size, party => Size(party)).sorted_by(party => -@votes[party])
}

// A line of headings, and then a line for each party in the order of `ranking`. Names are cut short
// if the numbers wouldn't otherwise fit in `max_width`.
pub fn Standings.party_table(self, max_width: Int? = none) -> Text {
  var rows = @ranking().map(party => @cells(party))
  rows.insert(
    0,
    if @shows_chances() {
      ["Party", "Votes", "Share", "Mark", "Seats now", "Certain"]
    } else {
      ["Party", "Votes", "Seats now", "Certain"]
    },
  )
  right = List.filled(rows[0].size - 1, unicode.Align.right)
  if max_width is some(width) {
    numbers = unicode.format_table(rows.map(row => copy row[1..]), right)
    room = width - unicode.display_width("  {numbers.lines()[0]}")
    for edit row in rows { row[0] = unicode.truncate(row[0], max(room, "Party".size)) }
  }

  unicode.format_table(rows, [unicode.Align.left] + right)
}

fn Standings.cells(self, party: Size) -> List<Text> {
  share = @shares[party]
  now = if share.is_tied { "{share.seats} + tie" } else { "{share.seats}" }
  var cells: List<Text> = [one_line(@election.contest.parties[party]), @votes[party].with_commas()]
  if @shows_chances() {
    percent = Percent(100).mul_div(@votes[party], @votes.sum(), :down) else panic("there's a vote")
    cells.append(["{percent}%", @marks[party].word])
  }

  cells + [now, "{@certain[party]}"]
}

fn Standings.shows_chances(self) -> Bool { @threshold().is_set() and @last_seat is not :no_votes }

pub fn Standings.headline(self) -> Text {
  seats = @election.contest.seats
  open = seats - @certain.sum()
  state = match @last_seat {
    :tied(_) if @outstanding == 0 => "tied"
    :all_below_threshold if @outstanding == 0 => "unfilled"
    else => "still in play"
  }

  "{@certain.sum()} of {seats.with_noun("seat", "seats")} certain, {open} {state}"
}

pub fn Standings.progress(self) -> Text {
  reports = @election.precincts.filter_map(precinct => precinct.reports.last()?.is_final)
  final = reports.count(is_final => is_final)
  precincts = @election.precincts.size.with_noun("precinct", "precincts")
  voters = @outstanding.with_noun("voter", "voters")
  "{final.with_commas()} of {precincts} final, {(reports.size - final).with_commas()} partial, {voters} outstanding"
}

fn Standings.names(
  self,
  parties: [Size],
  conjunction: Str,
  is_brief: Bool = false,
  max_name_width: Int? = none,
) -> Text {
  require parties.size > 0

  names = parties.map(party => @election.contest.parties[party])
  listed(names, conjunction, is_brief, max_name_width)
}

// Writes a list such as "Red, Blue and Green", or briefly "Red and 2 others".
fn listed(parties: [Text], conjunction: Str, is_brief: Bool, max_name_width: Int?) -> Text {
  require parties.size > 0

  var names = parties.map(name => one_line(name))
  if max_name_width is some(width) { names = names.map(name => unicode.truncate(name, width)) }
  if names.size == 1 { return names[0] }
  if is_brief {
    return "{names[0]} {conjunction} {(names.size - 1).with_noun("other", "others")}"
  }

  "{names[..names.size - 1].join(", ")} {conjunction} {names[names.size - 1]}"
}

// The line that says who gets in, or none if there's no threshold. With `brief_width`, its list is
// one name and a count, which together fit in so many columns.
pub fn Standings.threshold_text(self, brief_width: Int? = none) -> Text? {
  if not @threshold().is_set() { return none }
  label = "Threshold {@threshold().percentage()}%"
  if not @shows_chances() { return "{label}." }

  opening = "{label}: {@threshold().bar(@votes.sum()).with_noun("vote", "votes")} so far."
  in_doubt = @ranking().filter(party => @marks[party] is :over | :under)
  if in_doubt.is_empty() { return opening }
  room = brief_width.map(
    width => max(width - " and {in_doubt.size.with_commas()} others.".size, "Party".size)
  )
  "{opening} In doubt: {@names(in_doubt, "and", room is not none, room)}."
}

pub fn Standings.last_seat_text(self, is_brief: Bool = false, max_name_width: Int? = none) -> Text {
  match @last_seat {
    :no_votes => "No votes have been counted."
    :all_below_threshold => "No party has reached the threshold."
    :tied(tie) => {
      seats = if tie.seats == 1 { "seat" } else { "{tie.seats} seats" }
      "Last {seats}: a tie between {@names(tie.parties, "and", is_brief, max_name_width)}."
    }
    :held(lead) => {
      level = if lead.holders.size > 1 { ", level with one each" } else { "" }
      prize = if lead.holders.size > 1 { "one" } else { "it" }
      gain = if @threshold().is_set() { "gain a seat" } else { "take {prize}" }
      votes = lead.votes.with_noun("more vote", "more votes")
      "Last seat: {@names(lead.holders, "and", is_brief, max_name_width)}{level}. "
        + "{@names(lead.challengers, "or", is_brief, max_name_width)} would {gain} with {votes}."
    }
  }
}

// The parties that have fewer certain seats than were called for them, in the order of `ranking`,
// and then those that are gone.
pub fn Standings.retracted(self, calls: Calls) -> List<Text> {
  require calls.present.size == @certain.size

  claim every name: Text {
    result.has(name)
      == ((any party, call in calls.present { call.party == name and @certain[party] < call.seats })
        or any call in calls.gone { call.party == name })
  }

  fallen = @ranking().filter(party => @certain[party] < calls.present[party].seats)
  fallen.map(party => calls.present[party].party) + calls.gone.map(call => call.party)
}

// With `brief_width`, it has one name and a count, and that name ends within so many columns.
pub fn Standings.retraction_text(self, calls: Calls, brief_width: Int? = none) -> Text? {
  names = @retracted(calls)
  if names.is_empty() { return none }
  opening = "A seat that was certain for "
  room = brief_width.map(width => max(width - opening.size, "Party".size))
  "{opening}{listed(names, "and", room is not none, room)} no longer is."
}
