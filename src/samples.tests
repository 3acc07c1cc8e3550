// Elections for the tests to start from.
import ./allocation { Seats }
import ./election { Contest, Election, Report }
import ./storage
import ./threshold { Threshold }

pub fn council() -> Contest {
  Contest { title: "Council", seats: 5, parties: ["Red", "Blue", "Green"] }
}

pub fn final(take votes: List<Size>) -> Report { Report { votes, is_final: true } }
pub fn partial(take votes: List<Size>) -> Report { Report { votes, is_final: false } }

// Four precincts with 3,200 voters in all. The first ones have filed these reports.
pub fn town(reports: [Report] = []) -> Election {
  var town = Election.new(council())
  for name in ["North", "South", "East"] { town.add_precinct(name, 1000) }
  town.add_precinct("West", 200)
  for row, report in reports { town.file(row, report) }
  town
}

// These parties contest 3 seats. North has 1,000 voters, and South has this many.
pub fn village(south: Size, reports: [Report] = [], parties: [Text] = ["Red", "Blue"]) -> Election {
  var village = Election.new(Contest { title: "Council", seats: 3, parties })
  village.add_precinct("North", 1000)
  village.add_precinct("South", south)
  for row, report in reports { village.file(row, report) }
  village
}

// The election that a desk would find if it opened the working folder now.
pub fn reopened() -> Election? {
  var known = storage.KnownBytes.new()
  storage.load(".", edit known)
}

// South's partial report has been verified against a roll of 2,000 voters.
pub fn verified_village() -> Election {
  var verified = village(2000, [final([300, 280]), partial([150, 45])])
  verified.toggle_verified(1)
  verified
}

// North is final, but South's 2,000 voters leave no seat certain.
pub fn open_race() -> Election { village(2000, [final([500, 200])]) }

pub fn with_postal(take election: Election) -> Election {
  election.add_precinct("Postal", 5000)
  election
}

// North is final with these votes, and the outstanding voters are South's.
pub fn county(
  seats: Seats,
  threshold: Threshold,
  votes: [Size],
  outstanding: Size = 0,
) -> Election {
  parties: List<Text> = ["Red", "Blue", "Green", "Gold"]
  var county =
    Election.new(Contest { title: "Council", seats, parties: parties[..votes.size], threshold })
  county.add_precinct("North", 30_000)
  county.add_precinct("South", outstanding)
  county.file(0, final(votes))
  county
}

// North and South of the town are final.
pub fn two_in() -> Election { town([final([350, 170, 80]), final([330, 190, 90])]) }

// North has reported these votes, and then those. Each party's name is the stem and its number.
pub fn crowded(stem: Str, earlier: [Size], later: [Size]) -> Election {
  parties = List.filled_by(later.size, party => "{stem} {party}")
  var large = Election.new(Contest { title: "Large", seats: 9, parties })
  large.add_precinct("North", 100_000)
  large.file(0, partial(earlier))
  large.file(0, partial(later))
  large
}

// The same votes for each of so many parties.
pub fn level(parties: Size, votes: Size) -> List<Size> { List.filled(parties, votes) }

// The file of the example election.
pub const example: [u8] = embed "../example/returns.json"
