import ./script

fn after(text: Str) -> History {
  var history = History.new()
  for event in script.events(text) { _ = history.apply(event) }
  history
}

fn History.life(self, id: Int) -> List<Action> { @files[id].steps.map(step => step.action) }

test "a file is followed through a rename, and inspected under its new name" {
  history = after("have a 1 5; created t; written t; closed t; renamed t a; seen a 2 9")
  expect history.life(0) == [:found, :replaced]
  expect history.life(1) == [:created, :written, :closed, :renamed("t")]
  expect history.files[1].steps.map(step => step.size else -1) == [-1, 9, 9, 9]
  expect history.holder("a")?.id == 1 and history.holder("t") is none
  expect family.search(history, "a~").ids == [0, 1]
}

test "a swap keeps both files" {
  history = after("have a 1 5; have b 2 6; swapped a b")
  expect history.holder("a")?.id == 1 and history.holder("b")?.id == 0
}

test "a rename to a free name and back is no swap" {
  expect after("have a 1 5; swapped a b").life(0) == [:found, :renamed("a"), :renamed("b")]
}

test "a folder takes its files along" {
  history = after("have d/ 1 0; have d/a 2 5; have dd 3 5; renamed d/ e")
  expect history.holder("e/a")?.id == 1 and history.holder("dd")?.id == 2
  expect after("have d/ 1 0; have d/a 2 5; moved_out d/").life(1) == [:found, :moved_out]
}

test "a look that contradicts the events is an unseen change" {
  expect after("have a 1 5; closed a; seen a 1 5").life(0) == [:found, :closed]
  expect after("have a 1 5; touched a; closed a; seen a 1 5 99").life(0) == [:found, :closed]
  expect after("have a 1 5; closed a; seen a 1 5 99").life(0) == [:found, :closed, :unseen]
  expect after("have a 1 5; seen a 1 6").life(0) == [:found, :unseen]
  expect after("have a 1 5; seen a 2 5").life(0) == [:found, :vanished]
}

test "a write reaches every hard link, and one that came before the link was known is unseen" {
  history = after("have a 1 5; have b 1 5; written b; closed b; seen b 1 9; removed b; written a")
  expect history.life(0) == [:found, :written, :closed, :written]
  expect history.files[0].steps[2].size == 9 and history.life(1).last() == :removed
  expect after("have a 1 5; created b; written b; seen b 1 0").life(0) == [:found, :unseen]
  expect after("have a 1 5; removed a; created b; written b; seen b 1 0").life(0)
    == [:found, :removed]
}

test "after lost events, what isn't listed has vanished" {
  history = after("have a 1 5; have b 2 5; lost b c; found_late b; found_late c")
  expect history.last_loss == 30ms
  expect history.life(0) == [:found, :vanished]
  expect history.life(1) == [:found] and history.life(2) == [:unseen]
}

test "forgetting keeps the state of each file that's still there" {
  var history = after("have a 1 5; created t; removed t; written a; closed a; wait 900; written a")
  history.forget_before(500ms)
  expect history.files.keys() == [0] and history.life(0) == [:closed, :written]
  expect family.search(history, "t").ids == [] and family.search(history, "a").ids == [0]
}

test "no two files share a name, even after events that contradict each other" {
  history = after("moved_in d; created d/a/; created d/a/a; swapped d/a d")
  names_now = history.files.values().filter_map(file => file.state(99)?.name)
  expect names_now.sorted() == ["d", "d/a"]
}

test "a write that leaves no mark is another file's, unless this one is then closed" {
  var history = after("have a 1 5")
  _ = history.apply(Event { at: 1s, name: "a", change: :written, outcome: script.look(1, 5) })
  expect history.life(0) == [:found]
  _ = history.apply(Event { at: 2s, name: "a", change: :closed })
  expect history.life(0) == [:found, :unseen, :closed]
}
