import ./script
import ./witnesses

// Returns how full a's file was after each step of a's first save.
fn fills(text: Str) -> List<Fill> {
  (past, spans) = script.play(text)
  save = evidence.gather(past, spans[0], 500ms)
  save.entries.filter_map(entry => witnesses.describe(save, entry.id, entry.step.index)?.fill)
}

test "a truncated file is partial until its last write" {
  expect fills("have a 1 100; written a; seen a 1 0; written a; closed a; seen a 1 120")
    == [:partial, :unsure, :finished]
}

test "one that's overwritten piece by piece may still be the old version" {
  expect fills("have a 1 100; written a; written a; written a; closed a; seen a 1 100")
    == [:unsure, :unsure, :unsure, :finished]
}

test "and so may one that's been refilled to the old size" {
  refill = "written a; seen a 1 99; written a; seen a 1 100; written a; seen a 1 110; written a"
  expect fills("have a 1 100; {refill}; closed a; seen a 1 120")
    == [:partial, :unsure, :unsure, :unsure, :finished]
}

test "an append isn't shown to be partial" {
  expect fills(
    "have a 1 100; written a; seen a 1 105; written a; written a; closed a; seen a 1 120"
  ) == [:unsure, :unsure, :unsure, :finished]
}

test "nor is a file that stays open between saves" {
  text = "have a 1 100; written a; seen a 1 100; wait 900; written a; written a; seen a 1 100"
  expect fills(text) == [:unsure, :unsure, :unsure]
}

test "a file that's closed and written again may not have been finished" {
  expect fills("have a 1 100; written a; closed a; seen a 1 50; written a; closed a; seen a 1 120")
    == [:unsure, :unsure, :unsure, :finished]
}

test "an empty file that's replaced at once may be a placeholder" {
  expect fills("created a; closed a; seen a 1 0; moved_in a") == [:unsure, :unsure]
}
