// What stays in sight when there are many parties or long names, or the screen is small.
import ../bulletin
import ../election { Contest, Election }
import ../samples { crowded, final, level, town, two_in, village }
import ../storage { set_full, write_outside }
import ./desk { Desk }
import ./screens { missing, retraction, unwrapped }
import /test/keyboard { down, escape, page_down, set_threshold }

with storage

test "a screen of any size can be drawn" (
  columns: u8,
  rows: u8,
  has_retraction: Bool,
  has_threshold: Bool,
) {
  var desk = if has_retraction { Desk.corrected() } else { Desk.new(two_in()) }
  if has_threshold { _ = desk.press(set_threshold("28")) }
  desk.resize(columns, rows)
  _ = desk.frame()
}

test "a report's flags leave room to type its correction" {
  var desk = Desk.new(crowded("List", level(20, 200), level(20, 100)))
  expect desk.press("55").contains("typing 55")
}

test "a crowd of challengers leaves room for the margin and the table" {
  var desk = Desk.new(crowded("People of District", level(40, 0), level(1, 4) + level(39, 0)))
  screen = desk.press("")
  expect screen.contains("1 more vote.") and screen.contains("North 100,000 partial 4")
}

test "a failed save is seen at the end of a long read-back" {
  var desk = Desk.new(crowded("List", level(40, 1), level(40, 1)))
  expect desk.press("\r".repeat(41) + page_down.repeat(3)).contains("Total 40 of 100,000")
  set_full(true)
  expect desk.press("p").contains("Not filed.")
}

test "one long name doesn't hide every party's seats" {
  var start = two_in()
  long = "Partei für Arbeit, Rechtsstaat, Tierschutz und Elitenförderung"
  start.set_contest(Contest { ..start.contest, parties: ["Red", "Blue", long] })
  var desk = Desk.new(start)
  expect desk.press("").contains("Red 680 3 1")
}

test "names that the table cuts short can be told apart before typing or verifying" {
  var start = town([final([560, 280, 130])])
  parties: List<Text> = ["Democratic Party", "Democratic Alliance", "Green"]
  start.set_contest(Contest { ..start.contest, parties })
  for row in 0..2 {
    start.change_precinct(row, "Riverton Precinct {row + 1}", 1000)
  }

  var desk = Desk.new(start)
  expect desk.press("").contains("? Riverton Precinct 1: Turnout is 97%.")
  expect desk.press(down + "7\r").contains("Riverton Precinct 2: Democratic Alliance")
}

test "the threshold's line names a party that the panel leaves out" {
  votes = level(6, 15_000) + [4_600, 4_700, 10]
  var desk = Desk.new(crowded("List", votes, votes))
  screen = desk.press(set_threshold("5"))
  expect screen.contains("and 3 more, which the bulletin lists")
  expect screen.contains("Threshold 5%: 4,966 votes so far. In doubt: List 7 and List 6.")
}

type Crowd = Size where 2 <= it <= 80
type Stem = Size where 1 <= it <= 65

test "with any parties, the screen has the seats, the margin, what's typed and a failed save" (
  parties: Crowd,
  stem: Stem,
  earlier: u8,
  later: u8,
  lead: u8,
  pages: Bool,
) {
  votes = level(1, Size(later) + lead) + level(parties - 1, later)
  var desk = Desk.new(crowded("N".repeat(stem), level(parties, earlier), votes))
  current = desk.app().standings
  screen = unwrapped(desk.press("55"))
  expect screen.contains("typing 55") and screen.contains("North: {"N".repeat(stem)} 0")

  now = "{current.awards[0].seats}{if current.awards[0].is_tied { " + tie" } else { "" }}"
  expect screen.contains(" {votes[0]} {now} {current.certain[0]} ")
  if current.last_seat is :held(margin) {
    expect screen.contains("with {margin.votes.with_commas()} more vote")
  }

  _ = desk.press("\r".repeat(parties) + page_down.repeat(if pages { 9 } else { 0 }))
  set_full(true)
  expect desk.press("p").contains("Not filed.")
}

test "with any parties, a retraction hides neither the margin, what's typed nor a failed save" (
  parties: Crowd,
  stem: Stem,
  later: u8,
  lead: u8,
) {
  var start = crowded("N".repeat(stem), level(parties, 600), level(parties, 600))
  start.set_contest(Contest { ..start.contest, seats: parties + 2 })
  start.file(0, final(level(parties, 600)))
  var desk = Desk.new(start)
  desk.app().file(level(2, Size(later) + lead) + level(parties - 2, later), is_final: false)

  write_outside("theirs")
  for (keys, expected) in [("v", "In the table, r reloads it."), ("55", "typing 55")] {
    screen = unwrapped(desk.press(keys))
    expect screen.contains(expected)
    expect screen.contains("was certain for N")
    expect screen.contains("no longer is. Press d to dismiss.")
    expect screen.contains("N {parties - 1} no longer")
      or screen.contains("and {(parties - 1).with_noun("other", "others")} no longer")
    match desk.app().standings.last_seat {
      :held(margin) => expect screen.contains("with {margin.votes.with_commas()} more vote")
      :tied(_) => expect screen.contains("a tie between")
      :no_votes => expect screen.contains("No votes")
      :all_below_threshold => panic("this election has no threshold")
    }
  }
}

test "the threshold's line hides neither what's typed, the margin, a retraction nor a failed save" {
  parties = each(2, 4, 7, 40)
  stem = each("N", "N".repeat(16), "N".repeat(45), "N\n".repeat(9), "N界 ".repeat(60))
  var start = crowded(stem, level(parties, 1200), level(parties, 1200))
  start.set_contest(Contest { ..start.contest, seats: parties + 2, threshold: 1.25 })
  start.change_precinct(0, "North", 1200 * parties)
  var desk = Desk.new(start)

  // Every total falls, so the flags take up all of their rows too.
  desk.app().file(level(2, each(10, 13)) + level(parties - 2, 10), is_final: false)

  write_outside("theirs")
  for (keys, expected) in [("v", "In the table, r reloads it."), ("55", "typing 55")] {
    screen = unwrapped(desk.press(keys))
    expect screen.contains(expected)
    expect screen.contains("no longer is. Press d to dismiss.")
    expect screen.contains("Threshold 1.25%: ")

    in_doubt = (screen.cut_text("so far. In doubt: N").1 else "").cut_text(" Last ").0
    expect in_doubt.ends_with(" {parties - 1}.")
      or in_doubt.ends_with("and {(parties - 1).with_noun("other", "others")}.")
    if desk.app().standings.last_seat is :held(margin) {
      expect screen.contains("would gain a seat with {margin.votes} more vote")
    } else {
      expect screen.contains("a tie between")
    }
  }
}

fn district(number: Int) -> Text { "The United Democratic People's Party of District {number}" }

// Five parties with long names. North is final with these votes, and South has 500 voters.
fn districts(votes: [Size]) -> Election {
  village(500, [final(votes)], List.filled_by(5, party => district(party + 1)))
}

test "a long list for the last seat is shortened, and its name is cut only with a threshold" {
  var desk = Desk.new(districts([400, 50, 50, 50, 50]))
  whole = "{district(2)}, {district(3)}, {district(4)} or {district(5)}"
  expect unwrapped(desk.press("")).contains(
    "Last seat: {district(1)}. {district(2)} or 3 others would take it with 84 more votes."
  )
  expect bulletin.text(desk.app().standings, "Tonight").contains(whole)

  cut = "The United Democratic People's Party …"
  expect missing(unwrapped(desk.press(set_threshold("5"))), [
    "Threshold 5%: 30 votes so far. In doubt: {district(2)} and 3 others.",
    "Last seat: {cut}. {cut} or 3 others would gain a seat with 84 more votes.",
  ]) == []
  expect bulletin.text(desk.app().standings, "Tonight").contains(whole)
}

test "a long warning is shortened, and takes its rows from the list of parties" {
  var start = districts([200, 190, 180, 170, 160])
  start.remove_precinct(1)
  start.set_contest(Contest { ..start.contest, seats: 5 })
  var desk = Desk.new(start)
  screen = desk.press("aPostal\r5000\r{escape}")
  expect screen.contains("{retraction("{district(1)} and 4 others")} Press d to dismiss.")
  expect screen.contains("and 1 more, which the bulletin lists")
}
