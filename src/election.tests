import ./samples { council, final, partial, town }

test "a correction replaces the earlier report, and withdrawing it brings that back" {
  var election = town([final([300, 200, 100]), final([1, 2, 3])])
  election.file(0, final([310, 190, 100]))
  expect election.totals() == [311, 192, 103]
  election.withdraw(0)
  expect election.totals() == [301, 202, 103]
}

test "voters are outstanding until their precinct's report is final" {
  expect town().outstanding() == 3200
  expect town([partial([300, 200, 100])]).outstanding() == 2600
  expect town([final([300, 200, 100])]).outstanding() == 2200
}

test "no change leaves a precinct with more votes than voters" {
  var election = town([final([500, 500, 0])])
  expect election.file(0, partial([500, 500, 1])) fails Refusal.over_registered(1001, 1000)
  expect election.change_precinct(0, "North", 999) fails Refusal.over_registered(1000, 999)

  election.file(0, final([50, 50, 0]))
  election.change_precinct(0, "North", 100)
  expect election.withdraw(0) fails Refusal.over_registered(1000, 100)
}

test "names have to be there, and to differ" {
  var election = town()
  expect election.add_precinct("NORTH", 5) fails Refusal.repeated_name("NORTH")
  expect election.change_precinct(1, " ", 5) fails Refusal.blank_name
  expect Election.new(Contest { ..council(), parties: ["A", "a"] }) fails Refusal.repeated_name("a")
  expect Election.new(Contest { ..council(), parties: ["A"] }) fails Refusal.too_few_parties
  expect election == town()
}

test "a roll that's too large to add up is refused" {
  var election = town()
  expect election.add_precinct("Everyone", Size.largest()) fails Refusal.too_many_voters
}

test "after a report, a party can be renamed but not moved or dropped" {
  var election = town([final([3, 2, 1])])
  moved = Contest { ..council(), parties: ["Blue", "Red", "Green"] }
  dropped = Contest { ..council(), parties: ["Red", "Blue"] }
  expect election.set_contest(moved) fails Refusal.columns_in_use
  expect election.set_contest(dropped) fails Refusal.columns_in_use
  election.set_contest(Contest { ..council(), parties: ["Rose", "Blue", "Green"] })

  election.withdraw(0)
  election.set_contest(dropped)
  expect election.totals() == [0, 0]
}

type Row = Size where it < 3
type Step = file(Row, [u8; 3], Bool) | withdraw(Row)

test "the totals are those of each precinct's last report" (steps: List<Step>) {
  var election = town(), log = List<(Row, Report)>()
  for step in steps {
    match step {
      :file(row, counts, is_final) => {
        report = Report { votes: counts.map(count => Size(count)), is_final }
        election.file(row, report)
        log.push((row, report))
      }
      :withdraw(row) => if log.find_last_where(entry => entry.0 == row) is some(at) {
        election.withdraw(row)
        _ = log.remove(at)
      }
    }

    var totals: List<Size> = [0, 0, 0], outstanding = 3200
    for row in 0..3 {
      (_, report) = log.last_where(entry => entry.0 == row) else continue
      for party, count in report.votes { totals[party] += count }
      outstanding -= if report.is_final { 1000 } else { report.votes.sum() }
    }

    expect election.totals() == totals and election.outstanding() == outstanding
  }
}

// Each row has the ways to write one letter, or a space. No two rows are the same letter.
const spellings: List<List<Text>> = [
  ["i", "I", "ı", "İ", "I\u{307}", "i\u{307}"],
  [" ", "  ", "\t", "\u{a0}", " \u{202f}\n", "\u{3000}"],
  ["í", "Í", "ı\u{301}", "İ\u{301}"],
  ["ị", "Ị", "ı\u{323}", "İ\u{323}"],
  ["z", "Z"],
  ["ż", "Ż", "z\u{307}"],
  ["o", "O"],
  ["ö", "Ö", "o\u{308}"],
]

type Letter = Size where it < 8

// Each letter comes with a choice among its spellings.
type Word = List<(Letter, u8)> where it.size <= 4

fn written(word: [(Letter, u8)]) -> Text {
  parts = word.map(((letter, way)) => spellings[letter][way % spellings[letter].size])
  "<{parts.join("")}>"
}

// What a reader sees in a word, to whom a run of spaces is one.
fn letters(word: [(Letter, u8)]) -> List<Letter> {
  var seen = List<Letter>()
  for (letter, _) in word {
    if letter != 1 or seen.last() != some(1) { seen.push(letter) }
  }

  seen
}

fn is_repeat(attempt: fn() fails Refusal | json.Error) -> Bool {
  attempt() catch Refusal.repeated_name(_) { return true }
  false
}

// Checks each way that a precinct or a party can get a name, or be looked up by one.
fn check_compared(first: Str, second: Str, is_same: Bool) {
  var start = town([final([3, 2, 1])])
  start.change_precinct(0, first, 1000)
  start.set_contest(Contest { ..council(), parties: [first, "Blue", "Green"] })
  expect (start.find_precinct(second) == some(0)) == is_same

  var added = copy start, renamed = copy start
  expect is_repeat(() => added.add_precinct(second, 5)) == is_same
  expect is_repeat(() => renamed.change_precinct(1, second, 5)) == is_same

  both = Contest { ..council(), parties: [first, second, "Green"] }
  expect is_repeat(() => { _ = Election.new(both) }) == is_same
  expect is_repeat(() => renamed.set_contest(both)) == is_same

  moved = Contest { ..council(), parties: ["Rose", second, "Green"] }
  expect moved.has_columns_of(start.contest) != is_same

  for replaced in ["South", "Blue"] {
    saved = json.encode(start).replace(json.encode(replaced), json.encode(second))
    expect is_repeat(() => { _ = Election.from_saved(saved) }) == is_same
  }
}

test "names are the same just when they have the same letters, however those are written" (
  word: Word,
  other: Word,
  shift: u8,
) {
  respelled = word.map(((letter, way)) => (letter, way +% shift))
  check_compared(written(word), written(respelled), is_same: true)
  check_compared(written(word), written(other), is_same: letters(word) == letters(other))
}

test "each spelling of a letter is the same as its others, and as no other letter's" {
  for letter, ways in spellings {
    for other_letter, other_ways in spellings {
      for way in ways {
        for other in other_ways {
          check_compared("<{way}>", "<{other}>", letter == other_letter)
        }
      }
    }
  }
}
