import ./script
import ./timeline { Save }

// Returns the saves of a document of 100 bytes, each judged as soon as it's due.
fn saves(text: Str) -> List<Save> {
  var tracker = Tracker.new(Rules {}), findings = List<Finding>()
  for event in script.events("have a 1 100; {text}") {
    findings.append(tracker.take_due(event.at - 1ms))
    tracker.note(event)
  }

  (findings + tracker.take_all()).filter_map(it => if it is :save(save) { save } else { none })
}

test "what a save may have left unfinished isn't safe to read during the next" {
  next = "wait {each(9000, 900_000)}; created a.tmp; written a.tmp; closed a.tmp; renamed a.tmp a"
  [_, second] = saves("lost a; seen a 1 40; {next}; seen a 2 120")[..] else panic("two saves")
  expect second.rows.map(row => row.reading) == [:unknown, :unknown, :unknown, :complete]
  expect second.verdict == :safe
}
