const torn = Witness { name: "notes", role: :document, fill: :partial, size: 0 }

// Judges a moment when the document, which goes from 100 bytes to 120, is half-written.
fn beside(role: Role, fill: Fill, size: Int?) -> Crash {
  other = Witness { name: "other", role, fill, size }
  crash(Scene { witnesses: [torn, other], old_size: 100, new_size: 120, missed_events: false })
}

test "a finished backup of the right size is a copy" {
  expect beside(:backup, :finished, 100) == :safe(1)
  expect beside(:backup, :unsure, 100) == :uncertain(1)
  expect beside(:backup, :finished, 60) == :uncertain(1)
  expect beside(:backup, :finished, 0) == :dangerous
}

test "a lock file is no copy, even with the document's size" {
  expect beside(:lock, :finished, each(100, 120, 7)) == :dangerous
  expect beside(:lock, :finished, none) == :dangerous
}

test "an unrelated file is ruled out only by its size" {
  expect beside(:unrelated, :finished, 7) == :dangerous
  expect beside(:unrelated, :finished, each(100, 120)) == :uncertain(1)
  expect beside(:unrelated, :finished, none) == :uncertain(1)
}

test "an empty folder is dangerous, unless events were lost" {
  empty = Scene { witnesses: [], old_size: 100, new_size: 120, missed_events: false }
  expect crash(empty) == :dangerous
  expect crash(Scene { ..empty, missed_events: true }) == :blind
}

expect reading(torn, false) == :incomplete and reading(none, false) == :missing
expect overall([:safe(0), :uncertain(0), :dangerous], false, true) == :dangerous
expect overall([:safe(0)], false, true) == :uncertain
