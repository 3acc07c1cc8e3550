// Which spellings are one name, and how a name with odd characters is shown.
import json
import extra/tui
import ../bulletin
import ../election { Contest, Election, Refusal }
import ../samples { council, final, open_race, town, village, with_postal }
import ../standings { Standings }
import ../storage { write_outside }
import ../threshold { Threshold }
import ./desk { Desk }
import ./screens
import /test/keyboard { clear_field, down, end, escape, home, pasted }

with storage

// Kadıköy is final, and İzmir and Old Town are waiting.
fn turkish_desk() -> Desk {
  var start = Election.new(open_race().contest)
  start.add_precinct("Kadıköy", 1000)
  start.add_precinct("İzmir", 2000)
  start.add_precinct("Old Town", 500)
  start.file(0, final([500, 200]))
  Desk.saved(start)
}

test "Find takes any i for another, and any white space for a space" {
  var desk = turkish_desk()
  for (query, name) in [("izmir", "İzmir"), ("KADIKÖY", "Kadıköy"), ("old  town", "Old Town")] {
    _ = desk.press("/{query}\r")
    expect desk.selection() == some((name, 0)) and desk.app().mode is :browsing
  }
}

test "a precinct isn't taken again with another i, or other white space" {
  var desk = turkish_desk()
  before = copy desk.app().standings.election
  expect desk.press("aKADIKÖY\r1000\r").contains("The name KADIKÖY is used twice.")
  for name in ["Old\u{a0}Town", "Old\tTown", "Old  Town"] {
    expect desk.press("{escape}a{pasted(name)}\r500\r").contains("Town is used twice.")
  }

  expect desk.press("{escape}{down}e{clear_field}Kadiköy\r\r")
    .contains("The name Kadiköy is used twice.")
  expect desk.app().standings.election == before
  expect desk.press("{escape}aKadıkoy\r1000\r").contains("Added Kadıkoy.")
}

test "a saved election that spells one name in two ways isn't reloaded" {
  var desk = turkish_desk()
  edited = json.encode(with_postal(desk.app().standings.election)).replace("Postal", "IZMIR")
  write_outside(edited)
  expect desk.press("r").contains("Not reloaded. The name IZMIR is used twice.")
}

// Each row has the ways to write one letter, or a space. No two rows are the same letter.
const spellings: List<List<Text>> = [
  ["i", "I", "ı", "İ", "I\u{307}", "i\u{307}"],
  [" ", "  ", "\t", "\u{a0}", " \u{202f}\n", "\u{3000}"],
  ["í", "Í", "ı\u{301}", "İ\u{301}"],
  ["ị", "Ị", "ı\u{323}", "İ\u{323}"],
  ["z", "Z"],
  ["ż", "Ż", "z\u{307}"],
  ["o", "O"],
  ["ö", "Ö", "o\u{308}"],
]

type Letter = Size where it < 8

// Each letter comes with a choice among its spellings.
type Word = List<(Letter, u8)> where it.size <= 4

fn written(word: [(Letter, u8)]) -> Text {
  parts = word.map(((letter, way)) => spellings[letter][way % spellings[letter].size])
  "<{parts.join("")}>"
}

// What a reader sees in a word, to whom a run of spaces is one.
fn letters(word: [(Letter, u8)]) -> List<Letter> {
  var seen = List<Letter>()
  for (letter, _) in word {
    if letter != 1 or seen.last() != some(1) { seen.push(letter) }
  }

  seen
}

fn is_repeat(attempt: fn() fails Refusal | json.Error) -> Bool {
  attempt() catch Refusal.repeated_name(_) { return true }
  false
}

// Checks each way that a precinct or a party can get a name, or be looked up by one.
fn check_compared(first: Str, second: Str, is_same: Bool) {
  var start = town([final([3, 2, 1])])
  start.change_precinct(0, first, 1000)
  start.set_contest(Contest { ..council(), parties: [first, "Blue", "Green"] })
  expect (start.find_precinct(second) == some(0)) == is_same

  var added = copy start, renamed = copy start
  expect is_repeat(() => added.add_precinct(second, 5)) == is_same
  expect is_repeat(() => renamed.change_precinct(1, second, 5)) == is_same

  both = Contest { ..council(), parties: [first, second, "Green"] }
  expect is_repeat(() => { _ = Election.new(both) }) == is_same
  expect is_repeat(() => renamed.set_contest(both)) == is_same

  moved = Contest { ..council(), parties: ["Rose", second, "Green"] }
  var regrouped = copy start
  if is_same {
    expect regrouped.set_contest(moved) fails Refusal.columns_in_use
  } else {
    expect regrouped.set_contest(moved) succeeds
  }

  for replaced in ["South", "Blue"] {
    saved = json.encode(start).replace(json.encode(replaced), json.encode(second))
    expect is_repeat(() => { _ = Election.from_saved(saved) }) == is_same
  }
}

test "names are the same just when they have the same letters, however those are written" (
  word: Word,
  other: Word,
  shift: u8,
) {
  respelled = word.map(((letter, way)) => (letter, way +% shift))
  check_compared(written(word), written(respelled), is_same: true)
  check_compared(written(word), written(other), is_same: letters(word) == letters(other))
}

test "each spelling of a letter is the same as its others, and as no other letter's" {
  for letter, ways in spellings {
    for other_letter, other_ways in spellings {
      for way in ways {
        for other in other_ways {
          check_compared("<{way}>", "<{other}>", letter == other_letter)
        }
      }
    }
  }
}

// North is final, and a precinct with this name has the reverse of its numbers.
fn with_harbor(name: Str, party: Str = "Red") -> Desk {
  var start = village(1000, [final([500, 200]), final([200, 500])], [party, "Blue"])
  start.change_precinct(1, name, 1000)
  Desk.saved(start)
}

test "a tab in a precinct's name is one space, and moves none of its row" {
  var desk = with_harbor("7\tHarbor")
  expect desk.is_saved()
  table = desk.frame().text()
  expect table.contains("│ Precinct        Voters  Report         Red    Blue ")
  expect table.contains("│ 7 Harbor         1,000  final ?        200     500 ")
  expect desk.press("b").contains("- 7 Harbor: Red and Blue look swapped.")

  desk = with_harbor("7\t2\t1\tHarbor")
  expect desk.frame().text().contains("│ 7 2 1 Harbor     1,000  final ?        200     500 ")
}

test "a tab in a party's name is one space, and its heading stays over its votes" {
  var desk = with_harbor("Harbor", party: "Red\tList")
  table = desk.frame().text()
  expect table.contains("│ Precinct        Voters  Report      Red List      Blue ")
  expect table.contains("│ Harbor           1,000  final ?          200       500 ")
  expect table.contains("│ Red List    700 ")
}

test "a tab is one space in a form and in Find, and a name that's left alone keeps it" {
  var desk = with_harbor("7\tHarbor")
  for (keys, expected) in [
    ("/{pasted("7\tHar")}", "\n7 Har"),
    ("\ra{pasted("8\tHarbor")}", "Name      8 Harbor"),
    ("{escape}e", "Name      7 Harbor"),
  ] {
    _ = desk.press(keys)
    expect desk.frame().text().contains(expected)
  }

  expect desk.press("\r0\r").contains("Changed 7 Harbor.")
  expect desk.selection() == some(("7\tHarbor", 0))
}

test "a name's line breaks don't stretch the retraction over the table" {
  var desk = Desk.new(village(50, [final([500, 200])], ["R{"\n".repeat(20)}ed", "Blue"]))
  screen = desk.press("xy7")
  expect screen.contains("ed and Blue no longer is.") and screen.contains("typing 7")
}

test "a name's line breaks don't stretch a refused reload's reason over the table" {
  var desk = Desk.saved(open_race())
  name = `N` + `\n`.repeat(20)
  write_outside(json.encode(open_race()).replace("North", name).replace("South", name))
  screen = desk.press("r")
  expect screen.contains("Not reloaded. The name N") and screen.contains("North 1,000 final 500")
}

// A bulletin whose title, leading party and flagged precinct all have this inside their names.
fn bulletin_with_names(inner: Str) -> Text {
  name = "A{inner}B"
  var election = town([final([970, 0, 0])])
  election.set_contest(Contest { title: name, seats: 5, parties: [name, "Blue", "Green"] })
  election.change_precinct(0, name, 1000)
  bulletin.text(Standings.new(election), "Tonight")
}

test "a name's line breaks and escape codes don't reach the bulletin" {
  page = bulletin_with_names("\n\x1b[2J")
  expect page.starts_with("A��[2JB\nTonight\n") and page.count("A��[2JB") == 4
}

test "no name can add a line to a bulletin, or anything that's unsafe to print" {
  lines = bulletin_with_names("").lines().size
  for first in 0..0x3000 by 0x100 {
    var inner = ""
    for code in first..first + 0x100 {
      inner.push_char(Char.of(u32(code)) else panic("these are all characters"))
    }

    page = bulletin_with_names(inner)
    expect page.lines().size == lines
    expect page.char_list().filter(char => char != '\n' and char.is_unsafe_to_print()) == []
  }
}

// Characters that a name may have, each with the plain text that it has to look like.
const looks: List<(Text, Text)> = [
  ("\t", " "),
  ("\t\t\t", "   "),
  ("\n", "�"),
  ("\r", "�"),
  ("\x08", "�"),
  ("\x1b[2J", "�[2J"),
  ("\u{85}", "�"),
  ("\u{2028}", "�"),
  ("\u{202e}", "�"),
  ("\u{200f}", ""),
  ("界", "界"),
  ("e\u{301}", "e\u{301}"),
  ("👩\u{200d}👧", "👩\u{200d}👧"),
  ("Harbor", "Harbor"),
]

type Pieces = List<u8> where it.size <= 16

// A name, and the one that it has to look like.
fn odd_and_plain(pieces: Pieces) -> (Text, Text) {
  chosen = pieces.map(piece => looks[piece % looks.size])
  ("<{chosen.map(pair => pair.0).join("")}>", "<{chosen.map(pair => pair.1).join("")}>")
}

// Every screen that shows a name outside a field, and a saved bulletin, when the title, a precinct
// and a party all have this one.
fn tour(name: Str, has_threshold: Bool) -> List<Text> {
  var start = village(50, [final([200, 500]), final([40, 10])])
  start.change_precinct(0, name, 1000)
  threshold: Threshold = if has_threshold { 30 } else { 0 }
  start.set_contest(Contest { title: name, seats: 3, parties: [name, "Blue"], threshold })
  start.add_precinct("East", 50)
  var desk = Desk.saved(start), screens = List<Text>()
  for keys in [
    "",
    "x",
    "n500\r",
    "200\r",
    "f",
    "xy",
    "xy",
    "b",
    "{escape}{end}40\r10\rf",
    "{home}40\r10\r",
    "f",
    end,
  ] {
    _ = desk.press(keys)
    screens.push(desk.frame().text())
  }

  twice = json.encode(start).replace(`"South"`, json.encode(name))
  for (edited, keys) in [
    (twice, "r"),
    (json.encode(village(50)), "r"),
    (json.encode(village(50)), "y"),
  ] {
    write_outside(edited)
    _ = desk.press(keys)
    screens.push(desk.frame().text())
  }

  screens + [bulletin.text(Standings.new(start), "Tonight")]
}

test "on every screen, a name looks just like one with plain characters in place of its odd ones" (
  pieces: Pieces,
  has_threshold: Bool,
) {
  (odd, plain) = odd_and_plain(pieces)
  expected = tour(plain, has_threshold)
  for at, screen in tour(odd, has_threshold) { expect screen == expected[at] }
}

// The column of the screen at which this text ends.
fn column_after(line: Str, text: Str) -> Size {
  expect line.contains(text)
  tui.display_width(line.cut_text(text).0 + text)
}

test "whatever the names, each cell of the table is whole and under its heading" (
  precinct: Pieces,
  party: Pieces,
) {
  var desk = with_harbor(odd_and_plain(precinct).0, odd_and_plain(party).0)
  lines = desk.frame().text().lines().map(line => copy line)
  (heading, harbor) = (lines[2], lines[4])
  expect column_after(harbor, " 1,000") == column_after(heading, "Voters")
  expect column_after(harbor, " final ? ") == column_after(heading, " Report  ")
  expect column_after(harbor, " 200 ") == column_after(heading.replace("…", ">"), "> ")
  expect column_after(harbor, " 500 ") == column_after(heading, " Blue ")
}
