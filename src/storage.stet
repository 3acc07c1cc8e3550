// The files in an election's folder.
import io
import json
import zone { Zone }
import ./bulletin
import ./election { Election }
import ./standings { Standings }

// Returns none if no election has been set up there.
pub fn load(folder: Path) -> Election? {
  saved = io.read("{folder}/returns.json") catch io.Error { reason: :missing, .. } { return none }
  Election.from_saved(saved)
}

pub fn save(folder: Path, current: Election) {
  claim if succeeds { io.save returned _ }

  io.save("{folder}/returns.json", json.pretty(json.encode(current)) + "\n")
}

// Saves a bulletin under its date and time, and returns the file's name.
pub fn save_bulletin(folder: Path, current: Standings, local: Zone, now: Moment) -> Text {
  // No file is ever replaced.
  claim never uses files except [io.save_new]

  text = bulletin.text(current, local.format("Bulletin of %-d %B %Y, %H:%M:%S %Z", now))
  stem = local.format("bulletin-%Y-%m-%d-%H%M%S", now)
  var number = 1
  loop {
    name = if number == 1 { "{stem}.txt" } else { "{stem}-{number}.txt" }
    io.save_new("{folder}/{name}", text) catch io.Error { reason: :exists, .. } {
      number += 1
      continue
    }

    return name
  }
}
