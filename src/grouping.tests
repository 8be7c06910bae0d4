import ./script

// Returns each save that's over some time after the last event, as "name began-ended" in ms.
fn saves(text: Str, later: Duration, rules: Rules = Rules {}) -> List<Text> {
  var past = History.new(), grouper = Grouper.new(rules), spans = List<Span>(), now = 0s
  for event in script.events(text) {
    now = event.at
    spans.append(grouper.take_due(past, now))
    for step in past.apply(event) { grouper.note(past, step) }
  }

  spans.append(grouper.take_due(past, now + later))
  spans.map(span => "{span.document} {span.began.ms()}-{span.ended.ms()}")
}

test "a save that ends with a rename is over once the document has been quiet" {
  text = "have a 1 5; created a.tmp; written a.tmp; closed a.tmp; renamed a.tmp a"
  expect saves(text, 499ms) == []
  expect saves(text, 500ms) == ["a 50-50"]
}

test "one that ends with a close is held for longer, in case its saver carries on" {
  text = "have a 1 5; written a; written a; closed a"
  expect saves(text, 2999ms) == []
  expect saves(text, 3s) == ["a 20-40"]
  expect saves("{text}; wait 600; written a; closed a", 500ms) == ["a 20-40"]
  expect saves("{text}; wait 600; written a; closed a", 3s) == ["a 20-40", "a 650-660"]
}

test "a close with no write doesn't join a save to the next" {
  once = "closed a; written a; closed a"
  expect saves("have a 1 5; {once}; wait 1000; {once}", 3s) == ["a 30-40", "a 1060-1070"]
}

test "a document that's reopened at once is in the same save" {
  expect saves("have a 1 5; written a; closed a; written a; closed a", 3s) == ["a 20-50"]
}

test "each replacement is a save of its own" {
  once = "created a.tmp; written a.tmp; closed a.tmp; renamed a.tmp a"
  expect saves("have a 1 5; {once}; {once}", 1s) == ["a 50-50", "a 90-90"]
}

test "overlapping saves are told apart" {
  text = "have a 1 5; have b 2 5; written a; written b; closed a; written b; closed b"
  expect saves(text, 3s) == ["a 30-50", "b 40-70"]
}

test "a pause doesn't split a save" {
  expect saves("have a 1 5; removed a; wait 2000; created a; closed a", 3s) == ["a 20-2040"]
  text = "have a 1 5; written a; seen a 1 0; wait 60000; written a; closed a"
  expect saves(text, 3s) == ["a 20-60040"]
}

test "a file that stays open is reported in the end" {
  expect saves("have a 1 5; written a; seen a 1 9", 2s) == []
  expect saves("have a 1 5; written a; seen a 1 9", 3s) == ["a 20-20"]
  expect saves("have a 1 5; written a; seen a 1 0", 5m) == ["a 20-20"]
}

test "a new file's next save is separate" {
  text = "created a; closed a; wait 1000; written a; closed a"
  expect saves(text, 3s) == ["a 10-20", "a 1030-1040"]
}

test "locks and backups aren't documents, unless one is chosen" {
  text = "created a.lock; closed a.lock; created a~; closed a~; created a; closed a"
  expect saves(text, 9s) == ["a 50-60"]
  expect saves(text, 9s, Rules { document: "a.lock" }) == ["a.lock 10-20"]
}

test "nor is a name that comes and goes, however often" {
  temporary = "created t; written t; closed t; wait 1000"
  expect saves("{temporary}; removed t; {temporary}; removed t", 9s) == []
  once = "{temporary}; renamed t a"
  expect saves("have a 1 5; {once}; {once}", 9s) == ["a 1050-1050", "a 2090-2090"]
  expect saves("have a 1 5; {temporary}; swapped t a; removed t", 9s) == ["a 1050-1050"]
}

test "a first save is kept when the next one begins by deleting it" {
  text = "created a; closed a; wait 1000; removed a; wait 1000; created a; closed a"
  expect saves(text, 9s) == ["a 10-20", "a 1030-2050"]
}

test "or by swapping it" {
  text = "created a; closed a; wait 1000; created t; written t; closed t; swapped t a; removed t"
  expect saves(text, 9s) == ["a 10-20", "a 1060-1060"]
}
