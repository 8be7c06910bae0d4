import ./evidence
import ./script

// Returns the names in the steps of each save.
fn steps(text: Str) -> List<Text> {
  (past, spans) = script.play(text)
  spans.map(
    span => evidence.gather(past, span, 500ms).entries.map(entry => entry.step.name).join(" ")
  )
}

test "saves in quick succession each get their own lock" {
  once = "created a.lock; written a; closed a; removed a.lock"
  again = "created a.lock; removed a; created a; closed a; removed a.lock"
  expect steps("have a 1 5; {once}; {again}") == ["a.lock a a a.lock", "a.lock a a a a.lock"]
}

test "numbered files each get their own steps" {
  text = "created f.1.png; created f.2.png; created f.2.png~; closed f.1.png; closed f.2.png"
  expect steps(text)[1] == "f.2.png f.2.png~ f.2.png"
}

test "a slow temporary file is part of the save, and an old lock isn't" {
  text =
    "have a 1 5; created a.lock; wait 900; created x.tmp; wait 900; written x.tmp; renamed x.tmp a"
  expect steps(text) == ["x.tmp x.tmp a a"]
}
