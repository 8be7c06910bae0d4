import ./script

fn bystander(text: Str) -> Text? {
  (past, spans) = script.play("have a 1 100; {text}; written a; closed a; seen a 1 120")
  span = spans.last_where(span => span.document == "a") else panic("a is saved")
  copy find(evidence.gather(past, span, 500ms))?.name
}

test "what else in the folder may hold a copy" {
  expect bystander("have b 2 100") == "b"
  expect bystander("have old/ 2 0; have old/a.bak 3 7") == "old/a.bak"
  expect bystander("{each("created", "moved_in", "found_late")} d/; seen d 2 0") == "d/"
  expect bystander("found_late d/; wait 900") == "d/"
}

test "and what can't" {
  expect bystander("have b 2 7; have d/ 3 0; have b.lock 4 100") is none
  expect bystander("have link 1 100") is none
  expect bystander("have log 2 7; written log; written log; seen log 2 9") is none
}
