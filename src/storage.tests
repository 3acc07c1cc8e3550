import ./election { Refusal, Report }
import ./samples { county, final, partial, reopened, town }
import ./threshold { Threshold }

with storage

test "an election is read back as it was saved" {
  expect reopened() is none
  var saved = town([partial([3, 2, 1])])
  saved.file(0, final([30, 20, 10]))
  saved.toggle_verified(0)
  var known = KnownBytes.new()
  save(".", saved, edit known)
  expect reopened() == some(saved)
}

type Change = file([u8; 3], Bool) | set_roll(u8) | rename(Text)

test "any election that the desk can make opens again" (changes: List<Change>) {
  var saved = town([final([500, 400, 0]), partial([0, 0, 0])])
  for change in changes {
    {
      match change {
        :file(counts, is_final) =>
          saved.file(0, Report { votes: counts.map(count => Size(count)), is_final })
        :set_roll(voters) => saved.change_precinct(0, "North", voters)
        :rename(name) => saved.change_precinct(1, name, 1000)
      }
    } catch Refusal(_) {}
  }

  var known = KnownBytes.new()
  save(".", saved, edit known)
  expect reopened() == some(saved)
}

fn edited(from: Str, to: Str) -> Election {
  Election.from_saved(json.encode(town([final([3, 2, 1])])).replace(from, to))
}

test "a file that was edited by hand is held to the same rules" {
  expect edited("[3,2,1]", "[4,2,1]").totals() == [4, 2, 1]
  expect edited("[3,2,1]", each("[3,2]", "[-3,2,1]", "[998,2,1]")) fails json.Error { .. }
  expect edited(`"seats":5`, `"seats":0`) fails json.Error { .. }
  expect edited(`"reports"`, `"repotrs"`) fails json.Error { .. }
  expect edited("South", "north") fails Refusal.repeated_name("north")
  expect edited("1000", "{Size.largest()}") fails Refusal.too_many_voters
}

test "every threshold is saved exactly" {
  for units in 0..=5000 {
    saved = county(5, Threshold.units(units), [3, 2])
    expect Election.from_saved(json.pretty(json.encode(saved))) == saved
  }
}

fn threshold_in(field: Str) -> Threshold {
  contest = `"title": "Board", "seats": 3, "parties": ["Red", "Blue"]`
  Election.from_saved("\{\"contest\": \{{contest}{field}}, \"precincts\": []}").contest.threshold
}

test "a threshold can be written by hand or left out, and a bad one is refused" {
  expect threshold_in("") == 0
  expect threshold_in(`, "threshold": 5`) == 5 and threshold_in(`, "threshold": 4.5`) == 4.5
  bad = each("50.01", "5.125", "-1", "1e30", "5.0000000000000000001", `"five"`, "true")
  expect threshold_in(", \"threshold\": {bad}") fails json.Error { .. }
}

test "a bulletin is dated in local time, and another in the same second doesn't replace it" {
  local = zone.parse_posix("CET-1") else panic("that's a zone")
  now = Moment.epoch() + 23h + 30m
  first = save_bulletin(".", KnownBytes.new(), Standings.new(town()), local, now)
  second = save_bulletin(".", KnownBytes.new(), Standings.new(town([final([3, 2, 1])])), local, now)
  expect first == "bulletin-1970-01-02-003000.txt" and second == "bulletin-1970-01-02-003000-2.txt"
  expect io.read_text("./{first}").contains("Bulletin of 2 January 1970, 00:30:00 CET")
  expect io.read_text("./{first}").contains("0 of 4 precincts")
  expect io.read_text("./{second}").contains("1 of 4 precincts")
}
