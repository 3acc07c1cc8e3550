// The working folder on a fake disk, for a test that says `with storage`, and what can befall it.
import system { FakeDisk, FakeEnv }

with Env = FakeEnv.new(), Fs, Disk, FileInfo, FileControl = FakeDisk.new()

pub fn all_files() -> Map<Text, List<u8>> { Fs.files }
pub fn on_disk() -> List<u8>? { Fs.files.get("returns.json") }

// These change returns.json as someone other than the desk would.
pub fn write_outside(bytes: [u8]) { Fs.write_file("returns.json", bytes) }
pub fn edit_outside(edited: Election) { write_outside(json.encode(edited)) }

pub fn set_unreadable(is_unreadable: Bool) {
  Fs.denied = if is_unreadable { ["returns.json"] } else { [] }
}

pub fn set_full(is_full: Bool) {
  Fs.free_bytes = if is_full { 0 } else { 1_000_000 }
}

// Each number is how many of the disk's changes work before the next one fails.
pub type Faults = List<Gap> where it.size <= 2
pub type Gap = Int where 0 <= it <= 7

pub fn set_faults(faults: Faults) { Fs.failing_changes = faults.map(gap => Int(gap)) }
