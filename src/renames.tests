// A document that's renamed keeps its old version.
import ./grouping { Rules }
import ./method { Way }
import ./pauses { Pause }
import ./scenes { headlines, play, says }
import ./script
import ./timeline { Save }
import ./verdict { Verdict }
import ./world { World }

const gaps: List<Text> = ["at_once", "", "wait 1000"]

test "a document that's renamed and then overwritten is in danger" {
  (files, renaming, name) =
    each(("doc.txt", "doc.txt new.txt", "new.txt"), ("a/text.xml", "a b", "b/text.xml"))
  disk = play("rename {renaming}; {each(gaps)}; write {name} 4893", files)
  expect headlines(disk) == ["{files} went", "{name}, dangerous: overwrite in place"]
  expect says(disk.saves(name)[0], "DANGEROUS: the folder held no complete copy from 0.0 to 150.0")
}

test "unless it's backed up in between" {
  disk = play("rename doc.txt new.txt; {each(gaps)}; write new.txt~ 4890; write new.txt 4893")
  expect headlines(disk)
    == ["doc.txt went", "new.txt, safe: copy to a backup, then overwrite in place"]
  expect says(disk.saves("new.txt")[0], "the folder held a complete copy throughout")
}

test "a new temporary file that's renamed to a free name is still a first save" {
  name = each("t", "new.txt.tmp")
  again = each("", "write new.txt 4893")
  disk = play("write {name} 4890; rename {name} new.txt; {again}")
  expect headlines(disk) == ["new.txt, safe: write a temporary file, and rename it to the new name"]
}

test "so is one that's written so slowly that it passes for a document" {
  ending = each(
    "close t; rename t new.txt",
    "rename t new.txt; put new.txt 300 9; close new.txt",
    "rename t new.txt; close new.txt; write new.txt 50",
    "rename t new.txt; close new.txt; open new.txt; wait 1000; put new.txt 0 50; close new.txt",
  )
  steps = "open t; put t 0 100; {each("", "close t")}; wait 4000; put t 100 200; {ending}"
  disk = play(steps, rules: Rules { document: each(none, some("new.txt")) })
  expect disk.saves("new.txt").map(save => save.method.way) == [:new_by_rename]
}

test "and one that's renamed into place before it's finished is one save, whatever its name was" {
  making = each("remove t; open t", "remove t; open t; put t 0 9; wait 4000")
  disk = play("{making}; rename t doc.txt; put doc.txt 0 4893; close doc.txt", "doc.txt t")
  expect disk.saves("doc.txt").map(save => save.method.way) == [:rename_over]
}

test "even if it's slow, and the document is written again at once" {
  disk = play("open t; wait 4000; put t 0 4893; close t; rename t doc.txt; write doc.txt 4896")
  expect disk.saves("doc.txt").map(save => save.was_reopened) == [true]
}

test "a document that was made during the watch keeps its version too" {
  making = each(
    "write a 100; wait 4000",
    "write t 100; rename t a; wait 4000",
    "write a 9; wait 4000; write t 100; rename t a",
  )
  steps = each("rename a b; write b 200", "open a; rename a b; put b 0 50; put b 50 150; close b")
  disk = play("{making}; {steps}")
  expect disk.saves("b").last()?.verdict == :dangerous
}

test "even if it's never seen to shrink" {
  (making, size) = each(("write a 100", 50), ("write t 100; rename t a", 150))
  disk = play("{making}; wait 4000; put a 0 50; rename a b; put b 50 {size}; close b")
  expect disk.saves("b").map(save => save.verdict) == [:uncertain]
}

test "one that takes another's place, and is overwritten before it's inspected, says so" {
  (past, spans) = script.play("have a 1 5; found b; renamed b a; written a; closed a; seen a 2 9")
  span = spans.first_where(span => span.document == "a") else panic("a is saved")
  expect timeline.examine(past, span, Rules {}) is some(:save(save))
    and says(save, "Doubt    a changed again too soon to inspect")
}

// Even with no pause, a scene leaves 50 ms between two calls.
type Gap = at_once | paced(Pause)

fn Gap.step(self) -> Text {
  if self is :paced(pause) { "wait {pause.ms}" } else { "at_once" }
}

// A hop takes the document to a name that it has never had, and may go by way of another.
type Hop = direct | by_its_folder | by_a_plain_name | by_a_scratch_name | there_and_back
type Overwrite = after_the_hop | around_the_hop | closed_after_the_hop

data Leg { hop: Hop, gap: Gap, overwrite: Overwrite?, rest: Gap }
type Legs = List<Leg> where 1 <= it.size <= 4

// Returns the steps, and the last name of the only document, which begins as d/doc.txt.
fn journey(legs: [Leg]) -> (Text, Text) {
  var steps = "", folder = "d", file = "doc.txt"
  for at, leg in legs {
    from = "{folder}/{file}"
    var hop = "rename {folder} d{at}"
    if leg.hop is :by_its_folder { folder = "d{at}" } else { file = "new{at}.txt" }
    to = "{folder}/{file}"
    match leg.hop {
      :by_its_folder => {}
      :direct => hop = "rename {from} {to}"
      :by_a_plain_name | :by_a_scratch_name => {
        stop = "{folder}/via{at}{if leg.hop is :by_a_scratch_name { ".tmp" } else { "" }}"
        hop = "rename {from} {stop}; rename {stop} {to}"
      }
      :there_and_back => hop = "rename {from} {to}; rename {to} {from}; rename {from} {to}"
    }

    size = 4900 + at
    start = "open {from}; put {from} 0 100"
    steps.add(match leg.overwrite {
      none => hop
      some(:after_the_hop) => "{hop}; {leg.gap.step()}; write {to} {size}"
      some(:around_the_hop) => "{start}; {hop}; {leg.gap.step()}; put {to} 100 {size}; close {to}"
      some(:closed_after_the_hop) => "{start}; put {from} 100 {size}; {hop}; close {to}"
    })

    steps.add("; {leg.rest.step()}; ")
  }

  (steps, "{folder}/{file}")
}

// Returns the times at which the only copy was emptied.
fn emptyings(disk: World) -> List<Int> {
  runs = disk.snapshots.chunks_by(truth => truth.files.any((_, text) => text == ""))
  runs.filter(run => run[0].files.any((_, text) => text == "")).map(run => run[0].time)
}

fn covers(save: Save, time: Int) -> Bool {
  save.rows[0].at.ms() <= time <= save.rows[save.rows.size - 1].at.ms()
}

test "however a document is renamed, each overwrite is reported, and none as safe" (legs: Legs) {
  disk = play(journey(legs).0, "d/doc.txt")
  saves = disk.all_saves()
  expect saves.all(save => not save.is_first and save.verdict is not :safe)
  for time in emptyings(disk) { expect saves.count(save => covers(save, time)) == 1 }
}

test "and one that follows a rename is dangerous, however short the gap" (legs: Legs) {
  whole = legs.map(leg => Leg { ..leg, overwrite: leg.overwrite.map(_ => :after_the_hop) })
  disk = play(journey(whole).0, "d/doc.txt")
  expect disk.all_saves().map(save => (save.verdict, save.method.way))
    == emptyings(disk).map(_ => (Verdict.dangerous, Way.overwrite))
}

test "even if --document follows only its last name" (leg: Leg) {
  (steps, last) = journey([leg])
  disk = play(steps, "d/doc.txt", Rules { document: last })
  expect disk.all_saves().map(save => save.verdict) == emptyings(disk).map(_ => Verdict.dangerous)
}
