// The files in an election's folder.
import io
import json
import ./election { Election }

// Returns none if no election has been set up there.
pub fn load(folder: Path) -> Election? {
  saved = io.read("{folder}/returns.json") catch io.Error { reason: :missing, .. } { return none }
  Election.from_saved(saved)
}

pub fn save(folder: Path, current: Election) {
  claim if succeeds { io.save returned _ }

  io.save("{folder}/returns.json", json.pretty(json.encode(current)) + "\n")
}
