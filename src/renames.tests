// A document that's renamed keeps its old version.
import ./scenes { headlines, play, says }

// A scene pauses for 50 ms after each call, so the first of these leaves 1 ms.
const gaps: List<Text> = ["wait -49", "", "wait 1000"]

test "a document that's renamed and then overwritten is in danger" {
  (files, renaming, name) =
    each(("doc.txt", "doc.txt new.txt", "new.txt"), ("a/text.xml", "a b", "b/text.xml"))
  disk = play("rename {renaming}; {each(gaps)}; write {name} 4893", files)
  expect headlines(disk) == ["{files} went", "{name}, dangerous: overwrite in place"]
  expect says(disk.saves(name)[0], "DANGEROUS: the folder held no complete copy from 0.0 to 150.0")
}

test "unless it's backed up in between" {
  disk = play("rename doc.txt new.txt; {each(gaps)}; write new.txt~ 4890; write new.txt 4893")
  expect headlines(disk)
    == ["doc.txt went", "new.txt, safe: copy to a backup, then overwrite in place"]
  expect says(disk.saves("new.txt")[0], "the folder held a complete copy throughout")
}

test "a new temporary file that's renamed to a free name is still a first save" {
  name = each("t", "new.txt.tmp")
  again = each("", "write new.txt 4893")
  disk = play("write {name} 4890; rename {name} new.txt; {again}")
  expect headlines(disk) == ["new.txt, safe: write a temporary file, and rename it to the new name"]
}
