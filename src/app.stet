// The state of the desk, and what the reporter can do to it. It knows nothing about the screen.
import ./election { Precinct }
import ./standings { Standings }

pub data App {
  // This is frozen because the whole App is copied for each key.
  standings: Frozen<Standings>,
  row: Size = 0,
  column: Size = 0,
}

pub fn App.new(take current: Standings) -> App { App { standings: Frozen.of(current) } }

// The selected precinct, or none if the table is empty.
pub fn App.precinct(self) -> Precinct? { @standings.election.precincts.get(@row) }

// Moves the selection, which stops at the table's edges.
pub fn App.move(edit self, rows: Int, columns: Int) {
  @row = (@row + rows).clamp(0, max(@standings.election.precincts.size - 1, 0))
  @column = (@column + columns).clamp(0, @standings.votes.size - 1)
}
