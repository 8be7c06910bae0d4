// A document that goes, and comes back.
import ./grouping { Rules }
import ./scenes { headlines, play, rail, says }
import ./timeline { Row, Save }

test "a slow delete-and-write is one dangerous save" {
  gap = each(4000, 50_000)
  disk = play("remove doc.txt; wait {gap}; write doc.txt 4893")
  expect headlines(disk)
    == ["doc.txt went", "doc.txt, dangerous: delete the original, and write a new file"]
  save = disk.saves("doc.txt")[0]
  expect says(save, "DANGEROUS: the folder held no complete copy from 0.0 to {gap + 200}.0 ms")
  expect says(save, "Reading  safe from {gap + 250}.0 ms (IN_CLOSE_WRITE)")
}

test "after a minute, it's a removal and a first save" {
  expect headlines(play("remove doc.txt; wait {each(60_000, 70_000)}; write doc.txt 4893"))
    == ["doc.txt went", "doc.txt, safe: write a new file"]
}

test "a slow saver that's killed leaves nothing that's safe to read" {
  rest = "wait 4000; die doc.txt 100"
  [deleted] = play("remove doc.txt; {rest}").saves("doc.txt")[..] else panic("one save")
  expect deleted.verdict == :dangerous and says(deleted, "Reading  uncertain")

  [moved] = play("rename doc.txt doc.txt~; {rest}").saves("doc.txt")[..] else panic("one save")
  expect moved.method.way == :aside_then_write and says(moved, "Reading  uncertain")
  expect rail(moved) == "...." and moved.rows.all(row => row.witness?.name == "doc.txt~")
}

// Returns all that's said of doc.txt's saves, apart from times.
fn untimed(steps: Str, gap: Int, files: Str = "doc.txt", rules: Rules = Rules {}) -> List<Save> {
  saves = play(steps.replace("GAP", "wait {gap}"), files, rules).saves("doc.txt")
  saves.map(save => Save { ..save, rows: save.rows.map(row => Row { ..row, index: 0, at: 0s }) })
}

const goings: List<Text> = [
  "remove doc.txt",
  "rename doc.txt doc.txt~",
  "write doc.txt~ 4890; remove doc.txt",
  "open doc.txt; remove doc.txt",
  "remove doc.txt; GAP; open doc.txt; close doc.txt; remove doc.txt",
]

const comings: List<Text> = [
  "write doc.txt 4893",
  "die doc.txt 100",
  "write doc.txt 100; remove doc.txt~",
  "write t 4893; rename t doc.txt",
  "open doc.txt; put doc.txt 0 100; wait 5000; put doc.txt 100 4800; close doc.txt",
]

test "the length of the gap changes nothing but the times" {
  (files, before) = each(("doc.txt", ""), ("", "write doc.txt 4890; wait 1000"))
  after = each("", "wait 1000; remove doc.txt; GAP; write doc.txt 4896")
  gap = each(3500, 59_000)
  for going in goings {
    for coming in comings {
      steps = "{before}; {going}; GAP; {coming}; {after}"
      expect untimed(steps, gap, files) == untimed(steps, 1000, files)
    }
  }
}

test "even if the document soon goes again for good, or only comes back unchanged" {
  steps = each(
    "remove doc.txt; GAP; write doc.txt 4893; wait 1000; remove doc.txt",
    "remove doc.txt; GAP; write doc.txt 4893; wait 1000; rename doc.txt final.txt",
    "rename doc.txt doc.txt~; GAP; rename doc.txt~ doc.txt",
  )
  expect untimed(steps, 9000) == untimed(steps, 1000)
}

test "a longer --patience allows a longer gap, even past the longest save" {
  steps = "write doc.txt~ 4890; remove doc.txt; GAP; write doc.txt 4893"
  (patience, gap) = each((90s, 89_000), (10m, 420_000))
  expect untimed(steps, gap, rules: Rules { patience }) == untimed(steps, 1000)
  expect untimed(steps, patience.ms(), rules: Rules { patience })[0].is_first
}

test "a name that was left behind once is still a temporary one when it's used again" {
  once = "wait 4000; write t 4893; rename t doc.txt"
  disk = play("remove t; {once}; {once}", "doc.txt t")
  expect disk.saves("t") == [] and disk.saves("doc.txt").size == 2
}

test "and a scratch file is no document, however often it comes back" {
  once = "write t 10; wait {each(0, 1000)}; remove t; wait {each(4000, 30_000)}; "
  expect headlines(play(once.repeat(15))) == []
}
