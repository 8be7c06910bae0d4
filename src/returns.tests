// A document that goes, and comes back.
import ./scenes { headlines, play, rail, says }

test "a slow delete-and-write is one dangerous save" {
  gap = each(4000, 50_000)
  disk = play("remove doc.txt; wait {gap}; write doc.txt 4893")
  expect headlines(disk)
    == ["doc.txt went", "doc.txt, dangerous: delete the original, and write a new file"]
  save = disk.saves("doc.txt")[0]
  expect says(save, "DANGEROUS: the folder held no complete copy from 0.0 to {gap + 200}.0 ms")
  expect says(save, "Reading  safe from {gap + 250}.0 ms (IN_CLOSE_WRITE)")
}

test "after a minute, it's a removal and a first save" {
  expect headlines(play("remove doc.txt; wait {each(60_000, 70_000)}; write doc.txt 4893"))
    == ["doc.txt went", "doc.txt, safe: write a new file"]
}

test "a slow saver that's killed leaves nothing that's safe to read" {
  rest = "wait 4000; die doc.txt 100"
  [deleted] = play("remove doc.txt; {rest}").saves("doc.txt")[..] else panic("one save")
  expect deleted.verdict == :dangerous and says(deleted, "Reading  uncertain")

  [moved] = play("rename doc.txt doc.txt~; {rest}").saves("doc.txt")[..] else panic("one save")
  expect moved.method.way == :aside_then_write and says(moved, "Reading  uncertain")
  expect rail(moved) == "...." and moved.rows.all(row => row.witness?.name == "doc.txt~")
}
