import ./scenes { by_rename, play }
import ./triggers { Outcome }
import ./world { World }

fn card_of(disk: World, document: Str = "doc.txt") -> Scorecard {
  disk.scorecards().first_where(card => card.document == document) else panic("it was saved")
}

// The first letter of a trigger's outcome in each save.
fn Scorecard.marks_of(self, trigger: Trigger) -> Text {
  @scores[Int(trigger)].trials.map(trial => "{trial.outcome().name[..1]}").join("")
}

fn Scorecard.marks(self) -> Text { Trigger.all.map(trigger => @marks_of(trigger)).join(" ") }

test "two saves by a rename" {
  card = card_of(play("{by_rename(4893)}; wait 4000; {by_rename(4896)}"))
  expect card.marks() == "mm gg gg gg gg mm" and card.quiet_time == 100ms
  expect card.advice == :use(:rename)
}

test "saves in place and by a rename" {
  card =
    card_of(play("write doc.txt 4893; wait 4000; {by_rename(4896)}; wait 4000; write doc.txt 4899"))
  expect card.marks() == "gmg mgm ggg ggg ege gmm" and card.quiet_time == 200ms
  expect card.advice == :use(:close_or_rename)
}

test "a save that's closed halfway" {
  card = card_of(play("die doc.txt 1000; wait 250; put doc.txt 1000 3893; close doc.txt"))
  expect card.marks() == "u m u g e u" and card.quiet_time == 1s
  expect card.advice == :use(:quiet)
}

test "saves that shrink the document in place" {
  card = card_of(play("write doc.txt 4866; wait 4000; write doc.txt 4842"))
  expect card.marks() == "uu mm uu uu ee uu" and card.quiet_time == 200ms
  expect card.advice == :try_out(:close)
}

test "a document that comes back is heard from its going, and is another file with the same number" {
  disk = play("remove doc.txt; wait 4000; write doc.txt 4893")
  expect disk.saves("doc.txt")[0].rows.all(row => row.inode == 1)
  card = card_of(disk)
  expect card.marks() == "g m g g e m" and card.quiet_time == 10s
  expect card.advice == :use(:close)
}

test "a write through another hard link isn't heard under the document's name" {
  disk = play("write other.txt 4893", links: [("doc.txt", "other.txt")])
  expect card_of(disk).marks() == "m m m m m g" and card_of(disk).quiet_time == 100ms
  expect card_of(disk).advice == :use(:file_itself)
  expect card_of(disk, "other.txt").advice == :use(:close)
}

const renamed_open = "open doc.txt.tmp; put doc.txt.tmp 0 900; rename doc.txt.tmp doc.txt; put doc.txt 900 3993; close doc.txt"

test "a file that's renamed while it's open" {
  card = card_of(play(renamed_open))
  expect card.marks() == "g u u g u m" and card.quiet_time == 200ms
  expect card.advice == :use(:close)
}

test "a save through a memory map is uncertain for every trigger" {
  mapped = "map doc.txt; close doc.txt"
  card = card_of(play("{renamed_open}; wait 4000; {mapped}"))
  expect card.marks() == "gu uu uu gu uu mu" and card.advice == :try_out(:close)
  expect card_of(play(mapped)).advice == :no_trigger
}

test "a folder's rename isn't heard" {
  steps =
    "mkdir a.pkg.new; write a.pkg.new/doc.txt 4893; rename a.pkg a.pkg.old; rename a.pkg.new a.pkg"
  card = card_of(play(steps, "a.pkg/doc.txt"), "a.pkg/doc.txt")
  expect card.marks() == "m m m m m m" and card.advice == :no_trigger
}

test "a swap and a move from outside are renames" {
  steps = each(
    "write t 4893; swap t doc.txt; remove t",
    "write t 4893; swap doc.txt t; remove t",
    "move_in doc.txt 9",
  )
  expect card_of(play(steps)).marks() == "m g g g g m"
}

test "each write in a folded row counts" {
  card = card_of(play("put doc.txt 4890 1; put doc.txt 4891 1; put doc.txt 4892 1; close doc.txt"))
  expect card.scores.first_where(score => score.trigger is :any_event)?.trials.first()
    == Trial { uncertain: 3, new_version: 1 }
}

fn file_itself(steps: Str) -> Text { card_of(play(steps)).marks_of(:file_itself) }

test "the file itself is followed under any name, and through links, for however long" {
  away = each("rename doc.txt keep", "link doc.txt keep", "link doc.txt k; link k keep; remove k")
  pause = "wait {each(4000, 200_000)}"
  back = "rename keep doc.txt; {pause}; write doc.txt 5000"
  expect file_itself("{away}; {by_rename(4893)}; {pause}; {back}") == "mmg"
}

test "it fires on whatever the document is when it's closed" {
  aside = "rename doc.txt keep; write doc.txt 4893; wait 200000"
  expect file_itself("{aside}; open doc.txt; close keep; put doc.txt 0 5000; close doc.txt") == "me"
  expect file_itself("rename doc.txt doc.txt~; write doc.txt 4893; close doc.txt~") == "g"
}

test "a new document's first file is the one that was created" {
  disk = play("write new 5; wait 4000; write new 6; wait 4000; remove new; write new 7")
  expect card_of(disk, "new").marks().ends_with(" ggm")

  // Nobody could have watched it before it had the name.
  expect card_of(play("write t 5; rename t new"), "new").marks_of(:file_itself) == "m"
}

test "a close that's in no timeline counts for no save" {
  expect card_of(play("close doc.txt; wait 1000; {by_rename(4893)}; wait 1000; close doc.txt"))
      .marks()
    == "m g g g g m"
}

// Returns quiet's marks, after a save whose pause makes the wait 10 s.
fn quiet_after_slow_save(steps: Str) -> Text {
  card = card_of(play("remove doc.txt; wait 4000; write doc.txt 4893; {steps}"))
  expect card.quiet_time == 10s
  card.marks_of(:quiet)
}

test "the next save restarts the wait, unless it has just ended" {
  (pause, marks) = each((4000, "mg"), (9949, "mg"), (9950, "gg"), (300_000, "gg"))
  expect quiet_after_slow_save("wait {pause}; write doc.txt 4896") == marks
}

test "a later save's pause lengthens the waits of saves long before" {
  quick = "{by_rename(4893)}; wait 4000; {by_rename(4896)}; wait 300000"
  card = card_of(play("{quick}; remove doc.txt; wait 4000; write doc.txt 4899"))
  expect card.marks_of(:quiet) == "mgg"
}

test "a wait that ends while the next save writes its temporary file is good" {
  expect quiet_after_slow_save("wait 9800; {by_rename(4896)}") == "gg"
}

test "one that ends during or after a save through a hard link reads that save" {
  (pause, marks) = each((9800, "me"), (4000, "mg"), (11_000, "gm"))
  expect quiet_after_slow_save("link doc.txt other; wait {pause}; write other 4896") == marks
}

test "a wait misses a document that has gone, even unheard, but not one that's back" {
  expect quiet_after_slow_save("wait 4000; remove doc.txt") == "m"
  expect quiet_after_slow_save("wait 4000; rename doc.txt doc.txt~; rename doc.txt~ doc.txt") == "g"
  disk = play("remove d/a; wait 4000; write d/a 4893; wait 4000; rename d e", "d/a")
  expect card_of(disk, "d/a").marks_of(:quiet) == "m"
}

test "a close that's in no timeline restarts the wait" {
  expect quiet_after_slow_save("wait 6000; close doc.txt; wait 6000; write doc.txt 4896") == "mg"
}

test "and may start one that ends in the middle of a save" {
  disk = play("close doc.txt; write other 4893; close doc.txt", links: [("doc.txt", "other")])
  expect card_of(disk).marks_of(:quiet) == "e"
}

test "a temporary file's pauses don't lengthen the wait" {
  steps = "open t; wait 2000; put t 0 5000; close t; rename t doc.txt"
  expect card_of(play(steps)).quiet_time == 100ms
}
