import system { FakeDisk }

with Fs, Disk, FileInfo, FileControl = FakeDisk.new()

// Submits a new election, and returns what the desk is told if that fails.
fn set_up() -> Text? {
  form = ContestForm { title: "Board", seats: "3", parties: "Red; Blue" }
  _ = Setup { folder: ".", form }.finish() catch e { return "{e}" }
  none
}

test "the desk is told if a failed setup has left its file" {
  faults = "lost_request(Disk.sync_yielding, 2), errors(Disk.sync, 1, failed(full))"
  expect simulate(replay: faults, set_up) is some(problem) and problem.contains("may have kept")
}

test "however the disk fails, a setup is saved, or isn't, or says that it may be" {
  problem = simulate(set_up)
  is_in_doubt = problem is some(text) and text.contains("may have kept")
  if is_in_doubt { expect set_up() is none }
  expect (open(".") is :desk(_)) == (problem is none or is_in_doubt)
}
