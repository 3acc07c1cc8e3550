// Looks for reports that are possible but unlikely. These are rules of thumb, so they only flag a
// report, and never change what's counted.
import ./election { Election, Report }
import ./naming { one_line }

pub type Flag =
  | swapped(Size, Size)  // These two parties' columns look swapped.
  | fell(party: Size, from: Size, to: Size)
  | changes_final
  | same_as(row: Size)
  | nearly_everyone(percent: Int)
  | odd_turnout(percent: Int, elsewhere: Int)

// Fewer votes than this are too few to show a pattern.
const min_sample = 50
const min_swapped_gap = 20
const max_likely_turnout = 95

// What the precincts have reported as a whole. It's gathered once, to check them all against.
type Pattern {
  totals: List<Size>,
  final_votes: Size = 0,
  final_registered: Size = 0,
  rows_by_votes: Map<List<Size>, List<Size>> = Map(),
}

fn Pattern.new(election: Election) -> Pattern {
  var pattern = Pattern { totals: election.totals() }
  for row, precinct in election.precincts {
    report = precinct.reports.last() else continue
    pattern.rows_by_votes.get_or_insert(report.votes, []).push(row)
    if report.is_final {
      pattern.final_votes += report.votes.sum()
      pattern.final_registered += precinct.registered
    }
  }

  pattern
}

// Returns the flags for each precinct's last report. They're all worked out again after each
// change, since the first report of the night can only look odd once others are in.
pub fn find_all(election: Election) -> List<List<Flag>> {
  pattern = Pattern.new(election)
  List.filled_by(election.precincts.size, row => flags_for(election, row, pattern))
}

fn flags_for(election: Election, row: Size, pattern: Pattern) -> List<Flag> {
  precinct = election.precincts[row]
  report = precinct.reports.last() else return []
  if report.is_verified { return [] }

  var flags = List<Flag>()
  elsewhere =
    List.filled_by(report.votes.size, party => Size(pattern.totals[party] - report.votes[party]))
  if swap_against(elsewhere, report.votes) is some(flag) { flags.push(flag) }
  if swap_in_last(precinct.reports, elsewhere) is some(flag) { _ = flags.push_unique(flag) }
  flags.append(changes_in_last(precinct.reports))

  if report.votes.sum() >= min_sample {
    twins = pattern.rows_by_votes.get(report.votes) else panic("every last report is indexed")
    if twins.first_where(twin => twin != row) is some(twin) { flags.push(:same_as(twin)) }
  }

  if turnout_flag(report, precinct.registered, pattern) is some(flag) { flags.push(flag) }
  flags
}

fn is_well_ahead(leader: Size, other: Size) -> Bool {
  leader * 2 >= other * 3 and leader - other >= min_swapped_gap
}

// Looks for two parties whose order is clearly the reverse of the usual one, and whose shares would
// be at least twice as close to the usual ones if they were swapped. It returns the best such pair.
fn swap_against(usual: [Size], votes: [Size]) -> Flag? {
  usual_total = usual.sum()
  total = votes.sum(count => i128(count))  // The roll doesn't limit a report that was replaced.
  if usual_total < min_sample or total < min_sample { return none }

  // These are shares over a common denominator, so nothing is rounded.
  expected = usual.map(count => i128(count) * total)
  shares = votes.map(count => i128(count) * usual_total)
  var best: Flag? = none, best_gain: i128 = 0
  for a in 0..votes.size {
    for b in 0..votes.size {
      if not (is_well_ahead(usual[a], usual[b]) and is_well_ahead(votes[b], votes[a])) { continue }
      as_typed = (shares[a] - expected[a]).abs() + (shares[b] - expected[b]).abs()
      if_swapped = (shares[b] - expected[a]).abs() + (shares[a] - expected[b]).abs()
      if if_swapped * 2 <= as_typed and as_typed - if_swapped > best_gain {
        best = :swapped(min(a, b), max(a, b))
        best_gain = as_typed - if_swapped
      }
    }
  }

  best
}

// Looks for a total that fell, where none would have if two columns were swapped.
fn swap_since(earlier: [Size], votes: [Size]) -> Flag? {
  parties = List.filled_by(votes.size, party => Size(party))
  [fallen] = parties.filter(party => votes[party] < earlier[party]) else return none
  partners =
    parties.filter(party => votes[party] >= earlier[fallen] and votes[fallen] >= earlier[party])
  partner = try partners.max_by(party => earlier[party])
  :swapped(min(fallen, partner), max(fallen, partner))
}

// Checks the last of a precinct's reports against the latest that didn't look swapped itself, so
// that a correction isn't told to put the mistake back.
fn swap_in_last(reports: [Report], elsewhere: [Size]) -> Flag? {
  var trusted = 0, found: Flag? = none
  for at in 1..reports.size {
    earlier = reports[trusted]
    found = swap_since(earlier.votes, reports[at].votes)
    if found is not none
        and not earlier.is_verified
        and swap_against(elsewhere, earlier.votes) == found {
      found = none
    }

    if found is none or reports[at].is_verified { trusted = at }
  }

  found
}

// A partial count should only grow, and a final one shouldn't change at all. A verified report
// answers for those before it.
fn changes_in_last(reports: [Report]) -> List<Flag> {
  require reports.size > 0

  last = reports.size - 1
  first = reports.find_last_where(report => report.is_verified) else 0
  votes = reports[last].votes
  for at in first..last {
    // A final report is reopened by filing the same numbers as partial.
    is_repeated = reports[at].votes == reports[at + 1].votes
    if reports[at].is_final and not is_repeated and reports[at].votes != votes {
      return [:changes_final]
    }
  }

  var flags = List<Flag>()
  for party, count in votes {
    var highest = count
    for earlier in reports[first..last] { highest = max(highest, earlier.votes[party]) }
    if count < highest { flags.push(:fell(party, highest, count)) }
  }

  flags
}

// This rounds down, so it's only for showing a turnout, and not for comparing one.
fn percent(part: Size, whole: Size) -> Int { Int(i128(part) * 100 / whole) }

// A digit that's dropped or doubled shows in the turnout.
fn turnout_flag(report: Report, registered: Size, pattern: Pattern) -> Flag? {
  if registered < min_sample { return none }
  votes: Size = report.votes.sum()
  if i128(votes) * 100 > i128(registered) * max_likely_turnout {
    return :nearly_everyone(percent(votes, registered))
  }

  if not report.is_final { return none }

  other_votes: Size = pattern.final_votes - votes
  other_registered: Size = pattern.final_registered - registered
  if other_votes < min_sample { return none }

  // These are the two turnouts over a common denominator.
  here = i128(votes) * other_registered
  elsewhere = i128(other_votes) * registered
  if here * 2 < elsewhere or here * 2 > elsewhere * 3 {
    return :odd_turnout(percent(votes, registered), percent(other_votes, other_registered))
  }

  none
}

pub fn Flag.describe(self, election: Election) -> Text {
  parties = election.contest.parties
  match self {
    :swapped(a, b) => "{one_line(parties[a])} and {one_line(parties[b])} look swapped."
    :fell(party, from, to) =>
      "{one_line(parties[party])} fell from {from.with_commas()} to {to.with_commas()}."
    :changes_final => "This changes a report that was final."
    :same_as(row) => "These are the same numbers as {one_line(election.precincts[row].name)}'s."
    :nearly_everyone(percent) => "Turnout is {percent}%."
    :odd_turnout(percent, elsewhere) => "Turnout is {percent}%, against {elsewhere}% elsewhere."
  }
}
