import ./scenes { play }
import ./triggers { Outcome }
import ./world { World }

fn card_of(disk: World, document: Str = "doc.txt") -> Scorecard {
  disk.scorecards().first_where(card => card.document == document) else panic("it was saved")
}

// A word for each trigger, with the first letter of its outcome in each save.
fn Scorecard.marks(self) -> Text {
  @scores.map(score => score.trials.map(trial => "{trial.outcome().name[..1]}").join("")).join(" ")
}

fn by_rename(size: Int) -> Text { "write doc.txt.tmp {size}; rename doc.txt.tmp doc.txt" }

test "two saves by a rename" {
  card = card_of(play("{by_rename(4893)}; wait 4000; {by_rename(4896)}"))
  expect card.marks() == "mm gg gg gg mm" and card.advice == :use(:rename)
}

test "saves in place and by a rename" {
  card =
    card_of(play("write doc.txt 4893; wait 4000; {by_rename(4896)}; wait 4000; write doc.txt 4899"))
  expect card.marks() == "gmg mgm ggg ege gmm" and card.advice == :use(:close_or_rename)
}

test "a save that's closed halfway" {
  card = card_of(play("die doc.txt 1000; wait 250; put doc.txt 1000 3893; close doc.txt"))
  expect card.marks() == "u m u e u" and card.advice == :try_out(:close)
}

test "saves that shrink the document in place" {
  card = card_of(play("write doc.txt 4866; wait 4000; write doc.txt 4842"))
  expect card.marks() == "uu mm uu ee uu" and card.advice == :try_out(:close)
}

test "a document that comes back is heard from its going, and is another file with the same number" {
  disk = play("remove doc.txt; wait 4000; write doc.txt 4893")
  expect disk.saves("doc.txt")[0].rows.all(row => row.inode == 1)
  card = card_of(disk)
  expect card.marks() == "g m g e m" and card.advice == :use(:close)
}

test "a write through another hard link isn't heard under the document's name" {
  disk = play("write other.txt 4893", links: [("doc.txt", "other.txt")])
  expect card_of(disk).marks() == "m m m m g" and card_of(disk).advice == :use(:file_itself)
  expect card_of(disk, "other.txt").advice == :use(:close)
}

const renamed_open = "open doc.txt.tmp; put doc.txt.tmp 0 900; rename doc.txt.tmp doc.txt; put doc.txt 900 3993; close doc.txt"

test "a file that's renamed while it's open" {
  card = card_of(play(renamed_open))
  expect card.marks() == "g u u u m" and card.advice == :use(:close)
}

test "a save through a memory map is uncertain for every trigger" {
  mapped = "map doc.txt; close doc.txt"
  card = card_of(play("{renamed_open}; wait 4000; {mapped}"))
  expect card.marks() == "gu uu uu uu mu" and card.advice == :try_out(:close)
  expect card_of(play(mapped)).advice == :no_trigger
}

test "a folder's rename isn't heard" {
  steps =
    "mkdir a.pkg.new; write a.pkg.new/doc.txt 4893; rename a.pkg a.pkg.old; rename a.pkg.new a.pkg"
  card = card_of(play(steps, "a.pkg/doc.txt"), "a.pkg/doc.txt")
  expect card.marks() == "m m m m m" and card.advice == :no_trigger
}

test "a swap and a move from outside are renames" {
  steps = each(
    "write t 4893; swap t doc.txt; remove t",
    "write t 4893; swap doc.txt t; remove t",
    "move_in doc.txt 9",
  )
  expect card_of(play(steps)).marks() == "m g g g m"
}

test "each write in a folded row counts" {
  card = card_of(play("put doc.txt 4890 1; put doc.txt 4891 1; put doc.txt 4892 1; close doc.txt"))
  expect card.scores.first_where(score => score.trigger is :any_event)?.trials.first()
    == Trial { uncertain: 3, new_version: 1 }
}

fn file_itself(steps: Str) -> Text {
  "{card_of(play(steps)).marks().words().last() else panic("there are marks")}"
}

test "the file itself is followed under any name, and through links, for however long" {
  away = each("rename doc.txt keep", "link doc.txt keep", "link doc.txt k; link k keep; remove k")
  pause = "wait {each(4000, 200_000)}"
  back = "rename keep doc.txt; {pause}; write doc.txt 5000"
  expect file_itself("{away}; {by_rename(4893)}; {pause}; {back}") == "mmg"
}

test "it fires on whatever the document is when it's closed" {
  aside = "rename doc.txt keep; write doc.txt 4893; wait 200000"
  expect file_itself("{aside}; open doc.txt; close keep; put doc.txt 0 5000; close doc.txt") == "me"
  expect file_itself("rename doc.txt doc.txt~; write doc.txt 4893; close doc.txt~") == "g"
}

test "a new document's first file is the one that was created" {
  disk = play("write new 5; wait 4000; write new 6; wait 4000; remove new; write new 7")
  expect card_of(disk, "new").marks().ends_with(" ggm")
}

test "a close that's in no timeline counts for no save" {
  expect card_of(play("close doc.txt; wait 1000; {by_rename(4893)}; wait 1000; close doc.txt"))
      .marks()
    == "m g g g m"
}
