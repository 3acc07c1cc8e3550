// The warning that a certain seat was taken back, and the calls that it's worked out from.
import json
import ../calls { Calls }
import ../election { Election }
import ../samples { final, town, two_in, village, with_postal }
import ../standings { Standings }
import ../storage { edit_outside, set_full }
import ../wording
import ./desk { Desk }
import ./screens { reloaded, retraction }
import /test/keyboard { clear_field, down, escape, set_parties, to_row }

with storage

test "the desk is told when a correction takes back a call" {
  var desk = Desk.new(two_in())
  expect desk.press("3\r\r\rp").contains("A seat that was certain for Red no longer is.")
}

test "a precinct that was forgotten puts seats back in play" {
  var desk = Desk.new(two_in())
  expect desk.press("aPostal\r9,000\r").contains("certain for Red no longer is.")
}

test "a retraction stays until d is pressed in the table" {
  var desk = Desk.corrected()
  for keys in [down, "/d", escape, "7d", escape, "ad" + escape, "xdn", "bd" + escape] {
    expect desk.press(keys).contains("{retraction("Red")} Press d to dismiss.")
  }

  saved = desk.press("b\r")
  expect saved.contains("Saved bulletin-") and saved.contains(retraction("Red"))
  expect not desk.press("d").contains("no longer is")
  filed = desk.press("20\r20\rf")
  expect filed.contains("Filed South.") and not filed.contains("no longer is")
}

test "a party that regains its seats drops out of the retraction" {
  var desk = Desk.corrected()
  expect desk.press("xy").contains(retraction("Blue"))
  expect desk.press(down).contains(retraction("Blue"))
}

test "a retraction follows a renamed party, and stays if parties are added, dropped or moved" {
  var desk = Desk.corrected()
  expect desk.press(set_parties("Rose; Blue")).contains(retraction("Rose"))
  expect desk.press("xyxy").contains(retraction("Rose and Blue"))
  expect desk.press(set_parties("ROSE; Navy")).contains(retraction("ROSE and Navy"))

  (parties, warned) = each(
    ("Rose; Navy; Green", "Rose and Navy"),
    ("Navy; Rose", "Navy and Rose"),
    ("Navy; Green", "Navy and ROSE"),
  )
  screen = desk.press(set_parties(parties))
  expect screen.contains("Changed the contest.") and screen.contains(retraction(warned))
}

test "a retraction outlasts a reload" {
  var desk = Desk.corrected()
  screen = desk.press("r")
  expect screen.contains(reloaded) and screen.contains(retraction("Red"))
  expect not desk.press("dr").contains("no longer is")
}

test "a certain seat that a reload takes back is announced until it's certain again" {
  called = village(50, [final([500, 200])])
  var desk = Desk.saved(called)
  edit_outside(with_postal(called))
  expect desk.press("r").contains(retraction("Red and Blue"))
  edit_outside(called)
  expect not desk.press("r").contains("no longer is")
}

// A village whose North is final with these parties' votes.
fn north_with(parties: [(Text, Size)]) -> Election {
  village(50, [final(parties.map(party => party.1))], parties.map(party => party.0))
}

// Reloads the edited election, and returns the names in the warning, if there is one.
fn warned_after(edit desk: Desk, edited: Election) -> Text? {
  edit_outside(edited)
  screen = desk.press("r")
  expect screen.contains(reloaded)
  (try screen.cut_text("A seat that was certain for ").1).cut_text(" no longer is.").0
}

fn called_desk() -> Desk { Desk.saved(north_with([("Red", 500), ("Blue", 200)])) }

test "a reload that adds a party announces the seats that it takes back" {
  var desk = called_desk()
  warned = warned_after(edit desk, north_with([("Red", 500), ("Blue", 200), ("Green", 290)]))
  expect warned == some("Red and Blue") and desk.app().standings.certain == [1, 0, 1]
}

test "a party's calls follow its name to another column" {
  var desk = called_desk()
  expect warned_after(edit desk, north_with([("Blue", 500), ("Red", 200)])) == some("Red")
  expect desk.app().standings.certain == [2, 1]

  desk = called_desk()
  expect warned_after(edit desk, north_with([("Blue", 200), ("Red", 500)])) is none
}

test "adding a party doesn't dismiss a warning" {
  var desk = called_desk()
  two = north_with([("Red", 500), ("Blue", 200)])
  three = north_with([("Red", 500), ("Blue", 200), ("Green", 0)])
  expect warned_after(edit desk, with_postal(two)) == some("Red and Blue")
  expect warned_after(edit desk, with_postal(three)) == some("Red and Blue")
  expect not desk.press("d").contains("no longer is")
}

test "a party that's dropped is warned of until it's back with its seat" {
  three = north_with([("Red", 500), ("Blue", 200), ("Green", 290)])
  var desk = Desk.saved(three)
  expect warned_after(edit desk, north_with([("Red", 500), ("Blue", 200)])) == some("Green")
  expect desk.app().standings.certain == [2, 1]
  expect warned_after(edit desk, three) == some("Red and Blue")
}

// The calls after each of these lists of parties in turn, with no seat certain any more.
fn calls_after(lists: [List<Text>]) -> Text {
  var calls = Calls.new(["Red", "Blue", "Green", "Gold"], [3, 2, 1, 0])
  for parties in lists { calls.update(parties, List.filled(parties.size, 0)) }
  present = calls.present.map(call => "{call.party} {call.seats}").join(", ")
  "{present} |{calls.gone.map(call => " {call.party} {call.seats}").join(",")}"
}

test "a new name is a renaming only in the column of a name that goes in the same change" {
  expect calls_after([["Rose", "Green", "Pink"]]) == "Rose 3, Green 1, Pink 0 | Blue 2"
  expect calls_after([["Red", "Blue"], ["Red", "Blue", "Pink"]])
    == "Red 3, Blue 2, Pink 0 | Green 1"
  expect calls_after([["Rose", "Blue"], ["Red", "Blue"]]) == "Red 3, Blue 2 | Green 1"
}

test "a name that's being warned of isn't new, and takes its own calls to another's column" {
  expect calls_after([["Red", "Blue"], ["Red", "GREEN"]]) == "Red 3, GREEN 1 | Blue 2"
  expect calls_after([["Red", "Blue"], ["Red", "Gold"]]) == "Red 3, Gold 2 | Green 1"
}

type Third = Size where it <= 333

fn standings_of(counts: [[Third; 3]; 3]) -> Standings {
  Standings.new(town(counts.map(votes => final(votes.map(count => Size(count))))))
}

test "a warning names just the parties that have fewer certain seats than they had" (
  earlier: [[Third; 3]; 3],
  later: [[Third; 3]; 3],
) {
  (before, after) = (standings_of(earlier), standings_of(later))
  warning = wording.retraction_text(
    after,
    Calls.new(before.election.contest.parties, before.certain),
  ) else ""
  for party, name in before.election.contest.parties {
    expect warning.contains(name) == (after.certain[party] < before.certain[party])
  }
}

// The most certain seats that each party has had, by its name.
type History { most: Map<Text, Size> = Map() }

fn History.record(edit self, now: Standings) {
  for party, name in now.election.contest.parties {
    @most[name] = max(@most.get(name) else 0, now.certain[party])
  }
}

fn History.rename(edit self, from: Str, to: Str) {
  if @most.swap_remove(from) is some(seats) { @most[to] = seats }
}

// Checks that the screen warns of just the parties that have fewer now. One that's gone has none.
fn History.check(self, now: Standings, screen: Str) {
  fallen = @most.keys().filter(name => {
    certain = now.election.contest.parties.find(name).map(party => now.certain[party])
    (certain else 0) < (@most.get(name) else 0)
  })

  warning = screen.cut_text("was certain for ").1.map(rest => rest.cut_text(" no longer").0)
  warned = (warning else "").replace(" and ", " ").replace(",", "").words().map(name => copy name)
  expect warned.sorted() == fallen.sorted()
}

type Row = Size where it < 4
type Tenths = Size where it <= 3

type Event =
  | report(Row, [Tenths; 3], Bool)
  | withdraw(Row)
  | withdraw_all
  | rename_party
  | reverse_parties
  | add_or_drop_party
  | dismiss
  | reload(Row, Bool)
  | other(u8)

const other_keys: List<Text> = [
  down,
  "/d",
  "7d",
  "ad",
  "bd\r",
  "v",
  "e\r{clear_field}9000\r",
  "c\r{clear_field}2\r\r\r",
]

// The keys for each change that the event makes. `fresh` is a name that no party has had.
fn Event.keys(self, current: Election, fresh: Str) -> List<Text> {
  parties = current.contest.parties
  withdrawals = List.filled_by(4, row => current.precincts[row].reports.map(_ => "{to_row(row)}xy"))
  match self {
    :report(row, tenths, is_final) => {
      unit = current.precincts[row].registered / 10
      totals = tenths.first_items(parties.size).map(count => "{count * unit}\r").join("")
      ["{to_row(row)}{totals}{if is_final { "f" } else { "p" }}"]
    }
    :withdraw(row) => withdrawals[row].first_items(1)
    :withdraw_all => withdrawals.join([])
    :rename_party => [set_parties(([copy fresh] + parties[1..]).join(";"))]
    :reverse_parties => [set_parties(parties.reversed().join(";"))]
    :add_or_drop_party => {
      names = if parties.size == 2 { parties + [copy fresh] } else { copy parties[..2] }
      [set_parties(names.join(";"))]
    }
    :dismiss => ["d"]
    :reload(_, _) => ["ry"]
    :other(choice) => [other_keys[choice % other_keys.size]]
  }
}

// The election with one precinct's reports gone, and perhaps its parties' names in reverse.
fn rewritten(current: Election, row: Size, is_reversed: Bool) -> Election {
  var edited = copy current
  for _ in current.precincts[row].reports { edited.withdraw(row) }
  if not is_reversed { return edited }
  parties = current.contest.parties
  Election.from_saved(
    json.encode(edited).replace(json.encode(parties), json.encode(parties.reversed()))
  )
}

type Events = List<(Event, u8)> where it.size <= 30

test "the screen names just the parties that have had more certain seats since a dismissal" (
  events: Events,
) {
  var desk = Desk.new(town(List.filled(3, final([400, 300, 200]))))
  var history = History {}
  history.record(desk.app().standings)

  // The last event takes back every seat, so even a short run has to announce some.
  for at, (event, luck) in events + [(:withdraw_all, 0)] {
    before = copy desk.app().standings.election
    if event is :reload(row, is_reversed) { edit_outside(rewritten(before, row, is_reversed)) }
    set_full(luck % 8 == 7)
    if event is :dismiss { history = History {} }
    for keys in event.keys(before, "P{at}x") {
      _ = desk.press(keys)
      now = desk.app().standings
      if event is :rename_party {
        history.rename(before.contest.parties[0], now.election.contest.parties[0])
      }

      history.record(now)
    }

    screen = desk.press(escape + escape)
    history.check(desk.app().standings, screen)
  }
}

type Votes = Size where it <= 200

// What someone does to the list of parties in the file. A u8 picks a column.
type PartyEdit =
  | add(u8, Votes)
  | drop(u8)
  | bring_back(u8, Votes)
  | swap(u8, u8)
  | swap_names(u8, u8)
  | rename(u8)
  | rename_and_add(u8, Votes)
  | respell_and_reverse
  | recount(u8, Votes)
  | dismiss

type PartyEdits = List<PartyEdit> where it.size <= 12

test "whatever a reload does to the parties, each is warned of while it has fewer certain seats" (
  edits: PartyEdits,
) {
  var parties: List<(Text, Size)> = [("Red", 200), ("Blue", 190), ("Lime", 180)]
  var dropped = List<Text>(), history = History {}
  var desk = Desk.saved(north_with(parties))
  history.record(desk.app().standings)
  for at, change in edits {
    count = parties.size
    has_room = count < 5
    match change {
      :add(to, votes) => if has_room { parties.insert(to % (count + 1), ("A{at}i", votes)) }
      :drop(column) => if count > 2 { dropped.push(parties.remove(column % count).0) }
      :bring_back(to, votes) => if has_room and dropped.pop() is some(name) {
        parties.insert(to % (count + 1), (name, votes))
      }
      :swap(a, b) => parties.swap(a % count, b % count)
      :swap_names(a, b) => {
        (first, second) = (copy parties[a % count].0, copy parties[b % count].0)
        parties[a % count].0 = second
        parties[b % count].0 = first
      }
      :rename(column) | :rename_and_add(column, _) => {
        history.rename(parties[column % count].0, "R{at}i")
        parties[column % count].0 = "R{at}i"
        if change is :rename_and_add(_, votes) and has_room { parties.push(("A{at}i", votes)) }
      }
      :respell_and_reverse => {
        parties.reverse()
        for edit party in parties {
          respelled = party.0.replace("i", "İ")
          history.rename(party.0, respelled)
          party.0 = respelled
        }
      }
      :recount(column, votes) => parties[column % count].1 = votes
      :dismiss => {
        _ = desk.press("d")
        history = History {}
        history.record(desk.app().standings)
      }
    }

    edit_outside(north_with(parties))
    screen = desk.press("r")
    expect screen.contains(reloaded)
    history.record(desk.app().standings)
    history.check(desk.app().standings, screen)
  }
}
