// Everything that's worked out from the reports.
import ./allocation { Award, is_allocation }
import ./calls { Calls }
import ./certainty { can_fall_to, is_ending }
import ./chances { Mark }
import ./election { Election }
import ./flags { Flag }
import ./margin { LastSeat }
import ./threshold { Threshold, qualifying, reaches }

// `votes`, `awards`, `certain` and `marks` have an item for each party, and `flags` one for each
// precinct.
pub type Standings {
  pub readonly election: Election,
  pub readonly votes: List<Size>,
  pub readonly outstanding: Size,
  pub readonly awards: List<Award>,
  pub readonly certain: List<Size>,
  pub readonly marks: List<Mark>,
  pub readonly last_seat: LastSeat,
  pub readonly flags: List<List<Flag>>,
}
  claim @certain.size == @election.contest.parties.size and @votes.size == @certain.size

pub fn Standings.new(take election: Election) -> Standings {
  claim result.election == election
  claim result.votes == election.totals() and result.outstanding == election.outstanding()
  claim result.awards == allocation.allocate(
    qualifying(election.contest.threshold, result.votes),
    election.contest.seats,
  )
  claim result.certain.size == result.votes.size and result.marks.size == result.votes.size
  claim result.last_seat == margin.last_seat(
    result.votes, election.contest.seats, result.awards, election.contest.threshold,
  )
  claim result.flags == flags.find_all(election)

  // A seat that's called certain is never lost.
  claim every ending: List<Size> {
    every won: List<Size> {
      if is_ending(result.votes, result.outstanding, ending)
          and is_allocation(
            qualifying(election.contest.threshold, ending),
            election.contest.seats,
            won,
          ) {
        every party, count in result.certain { won[party] >= count }
      }
    }
  }

  // Any other seat could be. A larger roll than this is refused when it's typed or opened.
  claim if election.precincts.sum(precinct => precinct.registered) < Size.largest() {
    every party, count in result.certain {
      can_fall_to(
        result.votes, election.contest.seats, result.outstanding, party, count,
        election.contest.threshold,
      )
    }
  }

  // A party below the threshold has no seat, and no part in a tie.
  claim every party, award in result.awards {
    reaches(election.contest.threshold, result.votes[party], result.votes.sum())
      or (award.seats == 0 and not award.is_tied)
  }

  // A party that's in never ends below the threshold, and one that's out never reaches it.
  claim every ending: List<Size> {
    every party, mark in result.marks {
      if is_ending(result.votes, result.outstanding, ending) and mark is :surely_in | :surely_out {
        reaches(election.contest.threshold, ending[party], ending.sum()) == (mark is :surely_in)
      }
    }
  }

  // One that's over or under could really end either way.
  claim if election.precincts.sum(precinct => precinct.registered) < Size.largest() {
    every party, mark in result.marks {
      chances.is_true_mark(
        election.contest.threshold, result.votes, result.outstanding, party, mark,
      )
    }
  }

  // A party's certain seats are among those that it has now, and are all of them once the count
  // ends.
  claim every party, count in result.certain { count <= result.awards[party].seats }
  claim if result.outstanding == 0 {
    every party, count in result.certain { count == result.awards[party].seats }
  }

  // The desk never calls more seats than there are.
  claim result.certain.sum() <= election.contest.seats

  seats = election.contest.seats
  threshold = election.contest.threshold
  votes = election.totals()
  outstanding = election.outstanding()
  awards = allocation.allocate(threshold.apply(votes), seats)
  certain = List.filled_by(
    votes.size,
    party => certainty.certain_seats(votes, seats, outstanding, party, threshold),
  )
  proof certainty.may_end_now(votes, outstanding)
  prove every party, award in awards {
    if qualifying(threshold, votes).any(count => count > 0) {
      allocation.can_get(qualifying(threshold, votes), seats, party, award.seats)
    }
  }

  last_seat = margin.last_seat(votes, seats, awards, threshold)
  found = flags.find_all(election)
  Standings {
    election,
    votes,
    outstanding,
    awards,
    certain,
    marks: List.filled_by(votes.size, party => chances.mark(threshold, votes, outstanding, party)),
    last_seat,
    flags: found,
  }
}

pub fn Standings.threshold(self) -> Threshold { @election.contest.threshold }

// The parties, from the most votes to the fewest.
pub fn Standings.ranking(self) -> List<Size> {
  List.filled_by(@votes.size, party => Size(party)).sorted_by(party => -@votes[party])
}

// The parties that could end on either side of the threshold, in the order of `ranking`.
pub fn Standings.in_doubt(self) -> List<Size> {
  @ranking().filter(party => @marks[party] is :over | :under)
}

// The parties that have fewer certain seats than were called for them, in the order of `ranking`,
// and then those that are gone.
pub fn Standings.retracted(self, calls: Calls) -> List<Text> {
  require calls.present.size == @certain.size

  claim every name: Text {
    result.has(name)
      == ((any party, call in calls.present { call.party == name and @certain[party] < call.seats })
        or any call in calls.gone { call.party == name })
  }

  fallen = @ranking().filter(party => @certain[party] < calls.present[party].seats)
  fallen.map(party => calls.present[party].party) + calls.gone.map(call => call.party)
}
