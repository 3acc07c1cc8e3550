// The files in an election's folder.
import io
import json
import zone { Zone }
import ./bulletin
import ./election { Election }
import ./standings { Standings }

fn returns_file(folder: Path) -> Path { "{folder}/returns.json" }

// The bytes that returns.json may have, as far as the desk knows. Any others came from outside.
// They're frozen because the screen's whole state is copied for each key.
pub type KnownBytes {
  // What the file had when it was last read or saved, or none if it was missing.
  seen: Frozen<List<u8>>?,
  // The saves that have failed since then. Any of them may have reached the file.
  failed_saves: List<Frozen<List<u8>>> = [],
}

pub fn KnownBytes.new() -> KnownBytes { KnownBytes { seen: none } }

fn KnownBytes.has(self, found: [u8]) -> Bool {
  (@seen is some(seen) and seen.value == found) or @failed_saves.any(tried => tried.value == found)
}

fn KnownBytes.election(self) -> Election? { Election.from_saved((try @seen).value) }

fn read_returns(folder: Path) -> Frozen<List<u8>>? {
  Frozen.of(io.read(returns_file(folder)) catch io.Error { reason: :missing, .. } { return none })
}

// Returns none if no election has been set up there.
pub fn load(folder: Path, edit known: KnownBytes) -> Election? {
  claim if succeeds and result is some(found) {
    any io.read(file, _) returned saved {
      file == returns_file(folder) and json.means_as_saved(json.unmarked(saved), found)
    }
  }

  // A file that can't be read isn't taken for a new election, which would be saved over it.
  claim if succeeds and result is none { io.read failed io.Error { reason: :missing, .. } }

  // The desk then knows just the bytes that were read.
  claim every bytes: List<u8> {
    if succeeds {
      known.has(bytes) == any io.read returned found { found == bytes }
    }
  }

  known = KnownBytes { seen: read_returns(folder) }
  known.election()
}

pub type ChangedOutside {}

pub ChangedOutside is Shown {
  fn text(self) -> Text { "returns.json was changed outside this desk." }
}

// Reads the file again, and fails if it was changed from outside.
fn read_if_known(folder: Path, known: KnownBytes) -> Frozen<List<u8>>? {
  seen = read_returns(folder) catch io.Error { reason: :changed | :is_folder | :not_file, .. } {
    fail ChangedOutside {}
  }

  if seen is some(found) and not known.has(found.value) { fail ChangedOutside {} }
  seen
}

// Narrows `known` to what the file has now, which settles whether a failed save has reached it.
// It fails as `read_if_known` does, and never makes other bytes known.
fn refresh_known(folder: Path, edit known: KnownBytes) {
  claim every bytes: List<u8> {
    if known.has(bytes) { (old known).has(bytes) }
  }

  known = KnownBytes { seen: read_if_known(folder, known) }
}

pub fn save(folder: Path, current: Election, edit known: KnownBytes) {
  // This election is written durably, to the file that `load` reads, and nothing else is written.
  claim succeeds == (io.save returned _)
  claim before io.save(file, _, durable) { file == returns_file(folder) and durable }
  claim before io.save(_, saved, _) { json.means_as_saved(saved, current) }
  claim never uses files except [io.read, io.save]

  // The file is read first, and is only replaced if it's missing or has bytes that the desk knew.
  claim before io.save(file, _, _) {
    io.read(file) failed io.Error { reason: :missing, .. }
      or (last io.read(file) returned found and (old known).has(found))
  }

  // Only bytes that the desk itself tried to save become known, and those always do.
  claim every bytes: List<u8> {
    if io.save(_, bytes) called {
      known.has(bytes)
    } else {
      (old known).has(bytes) or not known.has(bytes)
    }
  }

  // Encoding is slow, so it comes first, or an edit made meanwhile would be lost.
  saved = Frozen.of((json.pretty(json.encode(current)) + "\n").into_bytes())
  refresh_known(folder, edit known)
  known.failed_saves.push(saved)
  io.save(returns_file(folder), saved.value)
  known = KnownBytes { seen: saved }
}

// A save failed, but the file may have its change anyway.
pub type MaybeSaved {}

pub MaybeSaved is Shown {
  fn text(self) -> Text {
    "The disk is failing, and may have kept this change. Try it again."
  }
}

// A save can fail after it has replaced the file. The `earlier` election is then put back, or a
// change that the desk was refused would count after a restart. A new election has no earlier one.
pub fn save_or_undo(
  folder: Path,
  earlier: read Election?,
  changed: Election,
  edit known: KnownBytes,
) {
  claim if succeeds { last save(folder, changed) returned _ }
  claim if succeeds { save.calls.size == 1 }

  save(folder, changed, edit known) catch io.Error(failure) {
    if known.failed_saves.is_empty() { fail failure }  // It failed before anything was written.
    undo(folder, earlier, edit known) catch e {
      if e is ChangedOutside(_) { fail ChangedOutside {} }
      fail MaybeSaved {}
    }

    fail failure
  }
}

// Leaves the file with the `earlier` election, or fails.
fn undo(folder: Path, earlier: read Election?, edit known: KnownBytes) {
  refresh_known(folder, edit known)
  if known.election() == earlier { return }
  restored = earlier else fail MaybeSaved {}
  save(folder, restored, edit known)
}

// Saves a bulletin under its date and time, and returns the file's name.
pub fn save_bulletin(
  folder: Path,
  known: KnownBytes,
  current: Standings,
  local: Zone,
  now: Moment,
) -> Text {
  // No file is ever replaced.
  claim never uses files except [io.read, io.save_new]

  // Nothing is written unless the returns file is missing or has bytes that the desk knows.
  claim before io.save_new(_, _, _) {
    io.read(returns_file(folder)) failed io.Error { reason: :missing, .. }
      or (last io.read(returns_file(folder)) returned found and known.has(found))
  }

  // It's the bulletin for these standings.
  claim if succeeds { io.save_new returned _ }
  claim before io.save_new(_, saved, _) {
    any bulletin.text(about, _) returned page { identical(about, current) and saved == page.bytes }
  }

  _ = read_if_known(folder, known)
  text = bulletin.text(current, local.format("Bulletin of %-d %B %Y, %H:%M:%S %Z", now))
  stem = local.format("bulletin-%Y-%m-%d-%H%M%S", now)
  var number = 1
  loop {
    name = if number == 1 { "{stem}.txt" } else { "{stem}-{number}.txt" }
    io.save_new("{folder}/{name}", text) catch io.Error { reason: :exists, .. } {
      number += 1
      continue
    }

    return name
  }
}
