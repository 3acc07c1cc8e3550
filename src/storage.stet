// The files in an election's folder.
import io
import json
import zone { Zone }
import ./bulletin
import ./election { Election }
import ./standings { Standings }

fn returns_file(folder: Path) -> Path { "{folder}/returns.json" }

// Returns none if no election has been set up there.
pub fn load(folder: Path) -> Election? {
  claim if succeeds and result is some(found) {
    any io.read(file, _) returned saved {
      file == returns_file(folder) and json.means_as_saved(json.unmarked(saved), found)
    }
  }

  // A file that can't be read isn't taken for a new election, which would be saved over it.
  claim if succeeds and result is none { io.read failed io.Error { reason: :missing, .. } }

  saved = io.read(returns_file(folder)) catch io.Error { reason: :missing, .. } { return none }
  Election.from_saved(saved)
}

pub fn save(folder: Path, current: Election) {
  // This election is written durably, to the file that `load` reads, and nothing else is written.
  claim succeeds == (io.save returned _)
  claim before io.save(file, _, durable) { file == returns_file(folder) and durable }
  claim before io.save(_, saved, _) { json.means_as_saved(saved, current) }
  claim never uses files except [io.save]

  io.save(returns_file(folder), json.pretty(json.encode(current)) + "\n")
}

// A save failed, but the file may have its change anyway.
pub type InDoubt {}

pub InDoubt is Shown {
  fn text(self) -> Text {
    "The disk is failing, and may have kept this change. Try it again."
  }
}

// There's no earlier election to put back if this fails after it has made the file.
pub fn save_first(folder: Path, created: Election) {
  claim if succeeds { save(folder, created) returned _ and save.calls.size == 1 }

  save(folder, created) catch failure {
    is_missing = (load(folder) is none) catch _ { false }
    if not is_missing { fail InDoubt {} }
    fail failure
  }
}

// A save can fail after it has replaced the file. The earlier election is then put back, or a
// change that the desk was refused would count after a restart.
pub fn save_change(folder: Path, earlier: Election, changed: Election) {
  claim if succeeds { last save(folder, changed) returned _ }
  claim if succeeds { save.calls.size == 1 }

  save(folder, changed) catch failure {
    {
      if load(folder) != some(earlier) { save(folder, earlier) }
    } catch _ {
      fail InDoubt {}
    }

    fail failure
  }
}

// Saves a bulletin under its date and time, and returns the file's name.
pub fn save_bulletin(folder: Path, current: Standings, local: Zone, now: Moment) -> Text {
  // No file is ever replaced.
  claim never uses files except [io.save_new]

  // It's the bulletin for these standings.
  claim if succeeds { io.save_new returned _ }
  claim before io.save_new(_, saved, _) {
    any bulletin.text(about, _) returned page { identical(about, current) and saved == page.bytes }
  }

  text = bulletin.text(current, local.format("Bulletin of %-d %B %Y, %H:%M:%S %Z", now))
  stem = local.format("bulletin-%Y-%m-%d-%H%M%S", now)
  var number = 1
  loop {
    name = if number == 1 { "{stem}.txt" } else { "{stem}-{number}.txt" }
    io.save_new("{folder}/{name}", text) catch io.Error { reason: :exists, .. } {
      number += 1
      continue
    }

    return name
  }
}
