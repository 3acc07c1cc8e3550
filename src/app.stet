// The state of the desk, and what the reporter can do to it. It knows nothing about the screen.
import system
import unicode
import zone
import ./calls { Calls }
import ./election { Election, Precinct, Report }
import ./entry { Entry }
import ./flags { Flag }
import ./forms { ContestForm, PrecinctForm }
import ./naming
import ./standings { Standings }
import ./storage

// A report that's read back before it's filed, and the flags that it would get.
pub data ReadBack { votes: List<Size>, if_final: List<Flag>, if_partial: List<Flag> }

// A reload that waits for a yes, since it would drop a report in `first`, and in `others` more
// precincts. `file` has the bytes that the reporter is asked about.
pub data ReloadQuestion { first: Text, others: Size, file: storage.KnownBytes }

pub type Mode =
  | browsing
  | typing(Entry)
  | reading_back(ReadBack)
  | removing
  | confirming_reload(ReloadQuestion)
  | finding(Text)
  | previewing
  | contest_form(ContestForm)
  | precinct_form(PrecinctForm)

// A message that's shown until the next key.
pub data Notice { text: Text, is_warning: Bool = false }

pub type App {
  pub readonly folder: Path,
  known: storage.KnownBytes,
  // This is frozen because the whole App is copied for each key.
  pub readonly standings: Frozen<Standings>,
  // What has been called since the last dismissal. A party that has fewer seats now is announced.
  pub readonly calls: Calls,
  pub row: Size = 0,
  pub column: Size = 0,
  // The column in which the report that's being typed was begun.
  starting_column: Size = 0,
  pub mode: Mode = :browsing,
  pub notice: Notice? = none,
}
  // Every certain seat has been called, and only a dismissal forgets a call.
  claim @calls.covers(@standings.election.contest.parties, @standings.certain)
  claim every method except [dismiss] {
    @calls == old @calls or @calls.remembers(old @calls, @standings.election.contest.parties)
  }

pub fn App.new(folder: Path, take known: storage.KnownBytes, take current: Standings) -> App {
  calls = Calls.new(current.election.contest.parties, current.certain)
  App { folder, known, calls, standings: Frozen.of(current) }
}

// The selected precinct, or none if the table is empty.
pub fn App.precinct(self) -> Precinct? { @standings.election.precincts.get(@row) }

pub fn App.report(self) -> Report? { (try @precinct()).reports.last() }

pub fn App.warn(edit self, text: Str) { @notice = Notice { text, is_warning: true } }

pub fn App.dismiss(edit self) {
  claim @calls.gone.is_empty()
  claim every party, call in @calls.present { call.seats == @standings.certain[party] }

  @calls = Calls.new(@standings.election.contest.parties, @standings.certain)
}

// Moves the selection, which stops at the table's edges.
pub fn App.move(edit self, rows: Int, columns: Int) {
  @row = (@row + rows).clamp(0, max(@standings.election.precincts.size - 1, 0))
  @column = (@column + columns).clamp(0, @standings.votes.size - 1)
  if edit @mode is :typing(typed) { typed.leave_cell() }
}

// Selects the precinct with this name, or else the first that has it as part of its name. Returns
// false if there's none.
pub fn App.find(edit self, query: Str) -> Bool {
  wanted = naming.key(query)
  names = @standings.election.precincts.map(precinct => naming.key(precinct.name))
  found = names.find(wanted) else names.find_where(name => name.contains(wanted))
  @row = found else return false
  @column = 0
  true
}

// Every change goes through here, and reaches the screen only once it's on the disk.
fn App.commit(edit self, changed: Election, message: Str) {
  claim if succeeds { storage.save(@folder, changed) returned _ }
  claim if succeeds { storage.save.calls.size == 1 }  // Nothing is then saved over it.
  claim if succeeds { @standings.election == changed }
  claim if fails {
    @standings.election == old @standings.election and @mode == old @mode
  }

  after = Standings.new(changed)
  storage.save_or_undo(@folder, @standings.election, changed, edit @known)

  @notice = Notice { text: message }
  @set_standings(after)
  @mode = :browsing
}

// The seats that were called are remembered, so that any which `after` takes back are announced.
fn App.set_standings(edit self, take after: Standings) {
  @calls.update(after.election.contest.parties, after.certain)
  @standings = Frozen.of(after)
}

pub type NothingToReload {}

pub NothingToReload is Shown {
  fn text(self) -> Text { "The saved election is missing." }
}

// Reads the saved election, and takes it in place of the desk's own. If that would drop a report,
// it leaves a question instead, unless the file is still the one that was `agreed` to.
pub fn App.reload(edit self, agreed: storage.KnownBytes?) {
  claim never uses files except [files.read]

  // It's refused just when opening wouldn't find an election, and then nothing changes, not even
  // the bytes that may be saved over.
  claim storage.load.calls.size == 1 and succeeds == (storage.load(@folder) returned some(_))
  claim if fails { identical(self, old self) }

  // No precinct is left with fewer reports, unless the file that was taken is the agreed one.
  claim (old @standings.election).loses_no_report(@standings.election) or agreed == some(@known)

  // It asks only about a file that would drop one and isn't agreed to, and that changes nothing
  // else.
  claim if succeeds and @mode is :confirming_reload(asked) {
    identical(self, App { ..old self, mode: @mode })
      and any storage.load(_, loaded) returned found {
        identical(loaded, asked.file)
          and agreed != some(loaded)
          and found is some(saved)
          and not @standings.election.loses_no_report(saved)
      }
  }

  // Otherwise the standings, and the bytes that the desk knows, come from the file alone.
  claim if succeeds and @mode is not :confirming_reload(_) {
    (any storage.load(_, loaded) returned found {
      found == some(@standings.election) and identical(loaded, @known)
    }) and any Standings.new returned fresh { identical(fresh, @standings.value) }
  }

  // The file's bytes mustn't become known unless they're taken, or they could be saved over.
  var file = storage.KnownBytes.new()
  saved = storage.load(@folder, edit file) else fail NothingToReload {}
  if agreed != some(file) and @question_about(saved, file) is some(question) {
    @mode = :confirming_reload(question)
  } else {
    @take_reloaded(saved, file)
  }
}

// What to ask before `saved` is reloaded, or none if that would drop no report.
fn App.question_about(self, saved: Election, file: storage.KnownBytes) -> ReloadQuestion? {
  losing = @standings.election.losing_reports(saved)
  first = try losing.first()
  ReloadQuestion { first, others: losing.size - 1, file }
}

// The desk stays open, so unlike opening it again, this doesn't forget the seats that it has
// called.
fn App.take_reloaded(edit self, take saved: Election, take file: storage.KnownBytes) {
  @row = if @precinct() is some(selected) { saved.find_precinct(selected.name) else 0 } else { 0 }
  @column = 0
  @set_standings(Standings.new(saved))
  @known = file
  @mode = :browsing
  @notice = Notice { text: "Reloaded the election." }
}

// A correction starts from the precinct's last report.
pub fn App.start_typing(edit self) {
  @starting_column = @column
  @mode = :typing(
    if @report() is some(report) {
      Entry.from_votes(report.votes)
    } else {
      Entry.blank(@standings.votes.size)
    }
  )
}

pub fn App.discard(edit self) {
  @column = @starting_column
  @mode = :browsing
}

pub fn App.type_digit(edit self, digit: Size) {
  if @mode is :browsing { @start_typing() }
  if edit @mode is :typing(typed) {
    if not typed.type_digit(@column, digit) { @warn("That number is too large.") }
  }
}

pub fn App.erase_digit(edit self) {
  if edit @mode is :typing(typed) { typed.erase_digit(@column) }
}

// Goes on to the next party, or to the read-back after the last one.
pub fn App.next_cell(edit self, typed: Entry) {
  if @column + 1 < typed.cells.size { return @move(0, 1) }
  if typed.cells.find(none) is some(blank) {
    @move(0, blank - @column)
    return @warn("{@standings.election.contest.parties[blank]} needs a total, even if it's 0.")
  }

  @read_back(typed.cells.filter_map(cell => cell))
}

fn App.with_report(self, votes: [Size], is_final: Bool) -> Election {
  var changed = copy @standings.election
  changed.file(@row, Report { votes, is_final })
  changed
}

fn App.read_back(edit self, votes: [Size]) {
  if_final = flags.find_all(@with_report(votes, true))[@row]
  if_partial = flags.find_all(@with_report(votes, false))[@row]
  @mode = :reading_back(ReadBack { votes, if_final, if_partial })
}

pub fn App.swap_columns(edit self, take votes: List<Size>, a: Size, b: Size) {
  votes.swap(a, b)
  @read_back(votes)
}

pub fn App.file(edit self, votes: [Size], is_final: Bool) {
  // These votes become the selected precinct's last report, which nobody has verified yet.
  claim if succeeds {
    @row == old @row and @report() == some(Report { votes, is_final, is_verified: false })
  }

  claim if succeeds { storage.save(@folder, @standings.election) returned _ }

  changed = @with_report(votes, is_final)
  @commit(changed, "Filed {changed.precincts[@row].name}.")
  @column = 0
}

pub fn App.toggle_verified(edit self, report: Report) {
  var changed = copy @standings.election
  changed.toggle_verified(@row)
  @commit(
    changed,
    if report.is_verified { "No longer marked as verified." } else { "Marked as verified." },
  )
}

// Withdraws the precinct's last report, or removes the precinct if it has none.
pub fn App.remove(edit self, precinct: Precinct) {
  var changed = copy @standings.election
  if precinct.reports.is_empty() {
    changed.remove_precinct(@row)
    @commit(changed, "Removed {precinct.name}.")
    @move(0, 0)
  } else {
    changed.withdraw(@row)
    @commit(changed, "Withdrew the last report for {precinct.name}.")
  }
}

pub fn App.submit_contest(edit self, form: ContestForm) {
  var changed = copy @standings.election
  changed.set_contest(form.contest())
  @commit(changed, "Changed the contest.")
  @column = 0  // The selected party may be gone.
}

// After a new precinct, the form stays open for the next one.
pub fn App.submit_precinct(edit self, form: PrecinctForm) {
  name = unicode.trim(form.name)
  var changed = copy @standings.election
  if form.row is some(row) {
    changed.change_precinct(row, name, form.registered())
    is_unverified =
      @standings.election.precincts[row].is_verified() and not changed.precincts[row].is_verified()
    remark = if is_unverified { " Its report is no longer verified." } else { "" }
    @commit(changed, "Changed {name}.{remark}")
  } else {
    changed.add_precinct(name, form.registered())
    @commit(changed, "Added {name}.")
    @row = changed.precincts.size - 1
    @mode = :precinct_form(PrecinctForm {})
  }
}

pub fn App.save_bulletin(edit self) {
  // A bulletin names its time zone, so its date is still right in UTC.
  local = zone.local(system.time_zone()) catch zone.UnknownZone(_) { zone.Zone.new_utc() }
  name = storage.save_bulletin(@folder, @known, @standings, local, Clock.now())
  @notice = Notice { text: "Saved {name}." }
  @mode = :browsing
}
