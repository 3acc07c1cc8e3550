// The contest, its precincts and the reports that have been filed for them.
import json { Json }
import ./allocation { Seats }
import ./naming
import ./threshold { Threshold }

pub data Contest { title: Text, seats: Seats, parties: List<Text>, threshold: Threshold = 0 }

// A precinct's totals so far, one for each party. It's verified if the desk has called back and
// confirmed them.
pub data Report { votes: List<Size>, is_final: Bool, is_verified: Bool = false }

// Only the last of the reports counts. The earlier ones are kept to check it against.
pub data Precinct { name: Text, registered: Size, reports: List<Report> = [] }

pub fn Precinct.votes_for(self, party: Size) -> Size {
  if @reports.last() is some(report) { report.votes[party] } else { 0 }
}

// The voters who could still add to this precinct's count.
pub fn Precinct.outstanding(self) -> Size {
  report = @reports.last() else return @registered
  if report.is_final { 0 } else { @registered - report.votes.sum() }
}

pub fn Precinct.is_verified(self) -> Bool { @reports.last() is some(report) and report.is_verified }

fn Precinct.is_possible(self) -> Bool {
  report = @reports.last() else return true
  report.votes.sum(count => i128(count)) <= @registered
}

pub type Election { pub readonly contest: Contest, pub readonly precincts: List<Precinct> }
  claim @contest.parties.size >= 2, "needs at least two parties"
  claim every precinct in @precincts {
    every report in precinct.reports { report.votes.size == @contest.parties.size }
  },
    "has a report without exactly one total for each party"
  claim every precinct in @precincts { precinct.is_possible() },
    "has a precinct with more votes than registered voters"

  // No change leaves a report verified against a number of voters that its precinct no longer has.
  claim every method {
    @precincts.size != old @precincts.size or every row, precinct in @precincts {
      precinct.registered == (old @precincts)[row].registered
        or every report in precinct.reports { not report.is_verified }
    }
  }

pub Election is Json { is_saved = true }

// Why a change wasn't made.
pub type Refusal =
  | blank_name
  | repeated_name(Text)
  | too_few_parties
  | columns_in_use
  | too_many_voters
  | over_registered(votes: i128, registered: Size)

pub Refusal is Shown {
  fn text(self) -> Text {
    match self {
      :blank_name => "A name can't be blank."
      :repeated_name(name) => "The name {naming.one_line(name)} is used twice."
      :too_few_parties => "There have to be at least two parties."
      :columns_in_use => "Once a report is filed, parties can only be renamed."
      :too_many_voters => "That's more registered voters than can be added up."
      :over_registered(votes, registered) =>
        "That makes {votes} votes from only {registered} registered voters."
    }
  }
}

// Says that no name is blank, and that none is repeated, even in another spelling.
spec fn are_good_names(names: [Text]) -> Bool {
  every at, name in names {
    not naming.key(name).is_empty()
      and every earlier in 0..at { naming.key(names[earlier]) != naming.key(name) }
  }
}

spec fn is_good_roll(precincts: [Precinct]) -> Bool {
  are_good_names(precincts.map(precinct => precinct.name))
    and precincts.sum(precinct => precinct.registered) < Size.largest()
}

spec fn is_good_contest(contest: Contest) -> Bool {
  contest.parties.size >= 2 and are_good_names([contest.title]) and are_good_names(contest.parties)
}

fn check_names(names: [Text]) {
  claim succeeds == are_good_names(names)

  var seen = Set<Text>()
  for at, name in names {
    invariant every known: Text {
      seen.has(known) == any earlier in 0..at { naming.key(names[earlier]) == known }
    }

    key = naming.key(name)
    if key.is_empty() { fail Refusal.blank_name }
    if not seen.add(key) { fail Refusal.repeated_name(name) }
  }
}

// Every total of votes is at most the sum of the registered voters, so they all fit if that does.
fn check_roll(precincts: [Precinct]) {
  claim succeeds == is_good_roll(precincts)

  check_names(precincts.map(precinct => precinct.name))
  if precincts.sum(precinct => i128(precinct.registered)) >= Size.largest() {
    fail Refusal.too_many_voters
  }
}

fn check_within_roll(votes: [Size], registered: Size) {
  claim fails == (votes.sum() > registered)

  total = votes.sum(count => i128(count))
  if total > registered { fail Refusal.over_registered(total, registered) }
}

fn check_contest(contest: Contest) {
  claim succeeds == is_good_contest(contest)

  if contest.parties.size < 2 { fail Refusal.too_few_parties }
  check_names([contest.title])
  check_names(contest.parties)
}

pub fn Election.new(take contest: Contest) -> Election {
  claim succeeds == is_good_contest(old contest)
  claim if succeeds {
    result.contest == old contest and result.precincts.is_empty()
  }

  check_contest(contest)
  Election { contest, precincts: [] }
}

// The file may have been written by hand, so its names and numbers are checked as typed ones are.
pub fn Election.from_saved(saved: [u8]) -> Election {
  claim if succeeds {
    is_good_contest(result.contest) and is_good_roll(result.precincts)
  }

  found = json.decode_saved<Election>(saved)
  check_contest(found.contest)
  check_roll(found.precincts)
  found
}

// Says that there are as many columns as before, and that each has its old name or a new one.
spec fn keeps_columns(before: [Text], after: [Text]) -> Bool {
  after.size == before.size and every column, name in after {
    naming.key(name) == naming.key(before[column])
      or every earlier in before { naming.key(name) != naming.key(earlier) }
  }
}

// Returns false if a party has been added, dropped or moved. One that's renamed keeps its column.
fn Contest.has_columns_of(self, before: Contest) -> Bool {
  claim if result { keeps_columns(before.parties, @parties) }
  claim if are_good_names(before.parties) and keeps_columns(before.parties, @parties) { result }

  if @parties.size != before.parties.size { return false }
  keys = before.parties.map(name => naming.key(name))
  for column, name in @parties {
    if keys.find(naming.key(name)) is some(was) and was != column { return false }
  }

  true
}

spec fn Election.has_reports(self) -> Bool {
  @precincts.any(precinct => not precinct.reports.is_empty())
}

pub fn Election.set_contest(edit self, take contest: Contest) {
  claim @precincts == old @precincts
  claim @contest == if succeeds { old contest } else { old @contest }
  claim if succeeds { is_good_contest(@contest) }

  // Once a report is filed, no party's name ends up over another party's votes.
  spec is_in_place =
    not (old self).has_reports() or keeps_columns(old @contest.parties, (old contest).parties)
  claim if succeeds { is_in_place }

  // Nothing else is refused.
  claim if is_good_contest(old @contest) and is_good_contest(old contest) and is_in_place {
    succeeds
  }

  check_contest(contest)

  // Reports know a party only by its column, so moving a name would give it another party's votes.
  if @precincts.any(precinct => not precinct.reports.is_empty()) {
    if not contest.has_columns_of(@contest) { fail Refusal.columns_in_use }
  }

  @contest = contest
}

// Says that each precinct with any reports is in `later` under the same name, with at least as
// many.
pub spec fn Election.loses_no_report(self, later: Election) -> Bool {
  every had in @precincts {
    had.reports.is_empty() or any kept in later.precincts {
      naming.key(kept.name) == naming.key(had.name) and kept.reports.size >= had.reports.size
    }
  }
}

// A reload matches precincts by name, with the next two functions. Working out every name's key is
// slow, and a spelling is seldom new, so they use keys only for what the exact spelling leaves
// open. They're separate because one name can stop at its first match, while all of them need an
// index.

// The row of the precinct that has this whole name, in any spelling.
pub fn Election.find_precinct(self, name: Str) -> Size? {
  if @precincts.find_where(precinct => precinct.name == name) is some(row) { return row }
  wanted = naming.key(name)
  @precincts.find_where(precinct => naming.key(precinct.name) == wanted)
}

// The names of the precincts that have fewer reports in `later`, or have some and aren't in it.
pub fn Election.losing_reports(self, later: Election) -> List<Text> {
  claim if result.is_empty() { @loses_no_report(later) }
  claim if is_good_roll(later.precincts) and @loses_no_report(later) { result.is_empty() }

  // A precinct is settled if `later` spells it the same way, with at least as many reports.
  by_spelling = Map.of(later.precincts, precinct => (precinct.name, precinct.reports.size))
  unsettled = @precincts.filter_map(precinct => {
    had = precinct.reports.size
    if (by_spelling.get(precinct.name) else 0) < had { (precinct.name, had) } else { none }
  })

  if unsettled.is_empty() { return [] }
  by_key = Map.of(later.precincts, precinct => (naming.key(precinct.name), precinct.reports.size))
  unsettled
    .filter(((name, had)) => (by_key.get(naming.key(name)) else 0) < had)
    .map(((name, _)) => name)
}

pub fn Election.add_precinct(edit self, name: Str, registered: Size) {
  spec wanted = old @precincts + [Precinct { name, registered }]
  claim succeeds == is_good_roll(wanted)
  claim @precincts == if succeeds { wanted } else { old @precincts }
  claim @contest == old @contest

  var precincts = copy @precincts
  precincts.push(Precinct { name, registered })
  check_roll(precincts)
  @precincts = precincts
}

// Says that the contest and all the other precincts, with their reports, are as they were.
spec fn Election.differs_only_at(self, before: Election, row: Size) -> Bool {
  @contest == before.contest
    and @precincts.size == before.precincts.size
    and every other, precinct in @precincts { other == row or precinct == before.precincts[other] }
}

pub fn Election.change_precinct(edit self, row: Size, name: Str, registered: Size) {
  require row < @precincts.size

  // A new number of voters takes "verified" off every report there, and changes nothing else in
  // them.
  spec was = (old @precincts)[row]
  spec reports = was.reports.map(report => Report {
    ..report,
    is_verified: report.is_verified and registered == was.registered,
  })

  spec wanted = Precinct { name, registered, reports }
  claim succeeds
    == (wanted.is_possible() and is_good_roll((old @precincts).with_item_at(row, wanted)))
  claim if fails { identical(self, old self) }
  claim @differs_only_at(old self, row)
  claim if succeeds { @precincts[row] == wanted }

  if @precincts[row].reports.last() is some(report) { check_within_roll(report.votes, registered) }
  var precincts = copy @precincts
  precincts[row] = Precinct { name, registered, reports: @precincts[row].reports }
  if registered != @precincts[row].registered {
    precincts[row].reports =
      @precincts[row].reports.map(report => Report { ..report, is_verified: false })
  }

  check_roll(precincts)
  @precincts = precincts
}

pub fn Election.remove_precinct(edit self, row: Size) {
  require row < @precincts.size, @precincts[row].reports.is_empty()

  claim @contest == old @contest
  claim @precincts == (old @precincts).without(row)

  // No vote goes with it.
  claim every party in 0..@contest.parties.size { @counted(party) == (old self).counted(party) }

  _ = @precincts.remove(row)
}

spec fn last_reported(precinct: Precinct, party: Size) -> Int {
  report = precinct.reports.last() else return 0
  report.votes.get(party) else 0
}

spec fn Election.counted(self, party: Size) -> Int {
  @precincts.sum(precinct => last_reported(precinct, party))
}

fn Election.total(self, party: Size) -> Size {
  require party < @contest.parties.size

  claim result == @counted(party)

  @precincts.sum(precinct => precinct.votes_for(party))
}

pub fn Election.totals(self) -> List<Size> {
  claim result.size == @contest.parties.size
  claim every party, total in result { total == @counted(party) }

  List.filled_by(@contest.parties.size, party => @total(party))
}

// The voters who have been counted, or whom a final report shows to have stayed at home.
spec fn accounted_for(precinct: Precinct) -> Int {
  match precinct.reports.last() {
    none => 0
    some(report) => if report.is_final { precinct.registered } else { report.votes.sum() }
  }
}

pub fn Election.outstanding(self) -> Size {
  claim result == @precincts.sum(precinct => precinct.registered - accounted_for(precinct))

  // No voter is both counted for a party and outstanding.
  claim every party in 0..@contest.parties.size {
    @counted(party) + result <= @precincts.sum(precinct => precinct.registered)
  }

  @precincts.sum(precinct => precinct.outstanding())
}

// Says that this is the same precinct as `before`, but with these reports.
spec fn Precinct.is_with_reports(self, before: Precinct, reports: [Report]) -> Bool {
  @name == before.name and @registered == before.registered and @reports == reports
}

pub fn Election.file(edit self, row: Size, report: Report) {
  require row < @precincts.size, report.votes.size == @contest.parties.size

  spec was = (old @precincts)[row]
  claim fails == (report.votes.sum() > was.registered)
  claim if fails { identical(self, old self) }
  claim @differs_only_at(old self, row)
  claim if succeeds { @precincts[row].is_with_reports(was, was.reports + [report]) }

  // The report's votes take the place of the precinct's earlier ones.
  claim if succeeds {
    every party, count in report.votes {
      @counted(party) == (old self).counted(party) - last_reported(was, party) + count
    }
  }

  check_within_roll(report.votes, @precincts[row].registered)
  @precincts[row].reports.push(report)
}

// Takes back a precinct's last report, so that the one before it counts again.
pub fn Election.withdraw(edit self, row: Size) {
  require row < @precincts.size, not @precincts[row].reports.is_empty()

  spec was = (old @precincts)[row]
  spec kept = was.reports[..was.reports.size - 1]
  claim fails == (kept.last() is some(report) and report.votes.sum() > was.registered)
  claim if fails { identical(self, old self) }
  claim @differs_only_at(old self, row)
  claim if succeeds { @precincts[row].is_with_reports(was, kept) }

  var precinct = copy @precincts[row]
  _ = precinct.reports.pop()
  if precinct.reports.last() is some(earlier) {
    check_within_roll(earlier.votes, precinct.registered)
  }

  @precincts[row] = precinct
}

pub fn Election.toggle_verified(edit self, row: Size) {
  require row < @precincts.size, not @precincts[row].reports.is_empty()

  spec was = (old @precincts)[row]
  spec last = was.reports.size - 1
  spec toggled = Report { ..was.reports[last], is_verified: not was.reports[last].is_verified }
  claim @differs_only_at(old self, row)
  claim @precincts[row].is_with_reports(was, was.reports.with_item_at(last, toggled))

  edit reports = @precincts[row].reports
  edit report = reports[reports.size - 1]
  report.is_verified = not report.is_verified
}
