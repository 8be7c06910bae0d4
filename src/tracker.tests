import ./script
import ./timeline { Save }

// Returns the saves of a document of 100 bytes, each judged as soon as it's due.
fn saves(text: Str, start: Str = "have a 1 100") -> List<Save> {
  var tracker = Tracker.new(Rules {}), findings = List<Finding>()
  for event in script.events("{start}; {text}") {
    findings.append(tracker.take_due(event.at - 1ms))
    tracker.note(event)
  }

  script.saves_among(findings + tracker.take_all())
}

test "what a save may have left unfinished isn't safe to read during the next" {
  next = "wait {each(9000, 900_000)}; created a.tmp; written a.tmp; closed a.tmp; renamed a.tmp a"
  [_, second] = saves("lost a; seen a 1 40; {next}; seen a 2 120")[..] else panic("two saves")
  expect second.rows.map(row => row.reading) == [:unknown, :unknown, :unknown, :complete]
  expect second.verdict == :uncertain
}

test "if the last whole version was never inspected, any file may hold it" {
  unfinished = "moved_in a; lost a b; seen a 3 40"
  next = "wait 9000; removed a; created a; written a; closed a; seen a 4 120"
  last = saves("have b 2 7; {unfinished}; {next}", start: "found a").last()
  expect last?.verdict == :uncertain
}

const overwrite = "written a; seen a 1 0; written a; closed a; seen a 1 110"

test "a second handle's close isn't taken for the end of a save, if the saver carries on" {
  rest = each("written a; seen a 1 150", "written a; seen a 1 110", "written a; seen a 1 105")
  [first, second] =
    saves("{overwrite}; wait {each(600, 1000, 2900)}; {rest}; closed a")[..] else panic("two saves")
  expect first.misgiving == :resumed and first.rows.all(row => row.reading is not :complete)
  expect second.rows.last()?.size == 105 or second.rows.last()?.reading == :complete
}

test "but a save is finished if the next starts afresh, or comes much later" {
  next = each(
    "wait 1000; written a; seen a 1 0; wait 900; written a",
    "wait 1000; written a; seen a 1 50; written a",
    "wait 1000; removed a; created a; written a",
    "wait 3000; written a",
  )
  first = saves("{overwrite}; {next}; seen a 1 150; closed a")[0]
  expect first.misgiving is none and first.rows.last()?.reading == :complete
}

test "another document's backup doesn't vouch for a first save" {
  first =
    "created b; written b; closed b; seen b 4 9; removed b.md~; wait 1000; written b; closed b"
  expect saves("have b.md 2 5; have b.md~ 3 5; {first}")[0].misgiving == :resumed
}

test "nor does it become ours when that document is swapped out or moved aside later" {
  backup = "created a.md.bak; written a.md.bak; closed a.md.bak; seen a.md.bak 3 100"
  next = each("created t; written t; closed t; swapped t a.md; removed t", "renamed a.md a.md~")
  all = saves("have a.md 2 100; {backup}; {overwrite}; wait 1000; {next}")
  expect all.first_where(save => save.document == "a")?.verdict == :uncertain
}
