import ./script

// Returns the names in the steps of each save.
fn steps(text: Str) -> List<Text> {
  (past, spans) = script.play(text)
  spans.map(span => gather(past, span, 500ms).entries.map(entry => entry.step.name).join(" "))
}

fn bystander(text: Str) -> Text? {
  (past, spans) = script.play("have a 1 100; {text}; written a; closed a; seen a 1 120")
  span = spans.last_where(span => span.document == "a") else panic("a is saved")
  copy gather(past, span, 500ms).find_bystander()?.name
}

test "saves in quick succession each get their own lock" {
  once = "created a.lock; written a; closed a; removed a.lock"
  again = "created a.lock; removed a; created a; closed a; removed a.lock"
  expect steps("have a 1 5; {once}; {again}") == ["a.lock a a a.lock", "a.lock a a a a.lock"]
}

test "numbered files each get their own steps" {
  text = "created f.1.png; created f.2.png; created f.2.png~; closed f.1.png; closed f.2.png"
  expect steps(text)[1] == "f.2.png f.2.png~ f.2.png"
}

test "a slow temporary file is part of the save, and an old lock isn't" {
  text =
    "have a 1 5; created a.lock; wait 900; created x.tmp; wait 900; written x.tmp; renamed x.tmp a"
  expect steps(text) == ["x.tmp x.tmp a a"]
}

test "what else in the folder may hold a copy" {
  expect bystander("have b 2 100") == "b"
  expect bystander("have old/ 2 0; have old/a.bak 3 7") == "old/a.bak"
  expect bystander("{each("created", "moved_in", "found_late")} d/; seen d 2 0") == "d/"
  expect bystander("found_late d/; wait 900") == "d/"
}

test "and what can't" {
  expect bystander("have b 2 7; have d/ 3 0; have b.lock 4 100") is none
  expect bystander("have link 1 100") is none
  expect bystander("have log 2 7; written log; written log; seen log 2 9") is none
}
