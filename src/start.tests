with storage

fn filled_in() -> Setup {
  Setup { folder: ".", form: ContestForm { title: "Board", seats: "3", parties: "Red; Blue" } }
}

// Submits a new election, and returns what the desk is told if that fails.
fn Setup.submit(edit self) -> Text? {
  _ = @finish() catch e { return "{e}" }
  none
}

test "the desk is told if a failed setup has left its file" {
  faults = "lost_request(Disk.sync_yielding, 2), errors(Disk.sync, 1, failed(full))"
  var setup = filled_in()
  problem = simulate(replay: faults, () => setup.submit())
  expect problem is some(text) and text.contains("may have kept")
}

test "however the disk fails, a setup is saved, or isn't, or says that it may be" {
  var setup = filled_in()
  problem = simulate(() => setup.submit())
  is_in_doubt = problem is some(text) and text.contains("may have kept")
  if is_in_doubt { expect setup.submit() is none }
  expect (open(".") is :desk(_)) == (problem is none or is_in_doubt)
}
