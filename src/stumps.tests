// What a killed save leaves, and the saves that follow it.
import ./scenes { by_rename, headlines, play, rail, says }

const killed = "rename doc.txt doc.txt~; die doc.txt 100"

test "a save that puts a stump over the last good copy is uncertain" {
  second_save = "rename doc.txt doc.txt~; write doc.txt 4893; remove doc.txt~"
  third_save = by_rename(4896)
  disk = play("{killed}; wait 4000; {second_save}; wait 4000; {third_save}")
  [first, second, third] = disk.saves("doc.txt")[..] else panic("three saves")
  expect first.verdict == :safe and says(first, "Reading  uncertain")
  expect second.verdict == :uncertain and rail(second) == "???.."
  expect second.rows[3].witness?.name == "doc.txt"
  expect says(second, "Reading  safe from 250.0 ms (IN_CLOSE_WRITE)")
  expect says(second, "doc.txt~ may hold a copy") and says(second, "Doubt    the save before")
  expect not says(third, "Doubt")
  expect third.verdict == :safe and says(third, "Reading  safe throughout")
}

// The whole versions here have 4,890 bytes or more, and the stumps have 100 or fewer.
test "whatever is done with a stump, it's never relied on, and hides no whole copy" {
  death = each(
    killed,
    "die doc.txt 100",
    "rename doc.txt kept; die doc.txt 100",
    "write kept 4890; die doc.txt 100",
  )
  pause = each(1000, 150_000)
  for handling in [
    "",
    "rename doc.txt doc.txt~",
    "rename doc.txt aside; wait 4000",
    "write doc.txt~ 100",
    "remove doc.txt~; link doc.txt doc.txt~; wait 200; remove doc.txt",
    "rename doc.txt doc.txt~; die doc.txt 50; wait 4000",
    "write doc.txt~ 100; die doc.txt 50; wait 4000",
  ] {
    for ending in [
      "write doc.txt 4893",
      "write t 4893; rename t doc.txt",
      "rename doc.txt~ doc.txt",
    ] {
      disk = play("{death}; wait {pause}; {handling}; {ending}")
      for save in disk.saves("doc.txt") {
        for row in save.rows {
          files = disk.between(row.at.ms(), row.at.ms() + 1)[0].files
          if row.crash is :safe(_) { expect files[row.witness?.name else ""].size >= 4890 }
          if row.crash is :dangerous { expect files.all((_, text) => text.size < 4890) }
          if row.reading is :complete { expect files["doc.txt"].size >= 4890 }
        }
      }
    }
  }
}

test "a moment that rests on a stump or its backup alone is uncertain" {
  (next, marks) = each(
    ("write doc.txt~ 100; write doc.txt 4893", "?????."),
    ("write t 4893; rename t doc.txt", "??.."),
  )
  expect rail(play("die doc.txt 100; wait 4000; {next}").saves("doc.txt")[1]) == marks
}

test "a stump is still in doubt if it comes back as a first save" {
  steps = "die doc.txt 100; rename doc.txt doc.txt~; wait 200000; rename doc.txt~ doc.txt"
  expect says(play(steps).saves("doc.txt")[1], "Reading  uncertain")
}

test "the doubt ends with a save that ends safe to read" {
  steps = "write doc.txt 100; wait 4000; rename doc.txt doc.txt~; write doc.txt 200"
  third = play("{steps}; wait 4000; rename doc.txt~ doc.txt").saves("doc.txt")[2]
  expect third.verdict == :safe and says(third, "Reading  safe throughout")
}

test "a leftover temporary file that's reused brings no doubt to the document" {
  steps = "write t 100; wait 4000; rename t doc.txt; wait 4000; write u 200; rename u doc.txt"
  expect play(steps, "doc.txt t").saves("doc.txt").map(save => save.verdict) == [:safe, :safe]
}

test "nor does its own doubt hide the document's last whole version" {
  stalled = "write kept 4890; open t; put t 0 100; wait 4000; rename t doc.txt; wait 310000"
  disk = play("{stalled}; remove doc.txt; write doc.txt 200")
  expect disk.saves("doc.txt").map(save => save.verdict) == [:uncertain, :uncertain]
}

test "a stump isn't relied on if it's moved aside before its saver dies" {
  stalled = "open doc.txt; put doc.txt 0 100; wait 1000"
  disk = play("{stalled}; rename doc.txt doc.txt~; close doc.txt~; write doc.txt 4893")
  expect not says(disk.saves("doc.txt")[0], "safe in doc.txt~")
}

test "a document that's refilled past its last whole version's size isn't known to be partial" {
  doubted = "write doc.txt 10; wait 4000; open doc.txt; put doc.txt 0 500; wait 4000"
  refill = "open doc.txt; put doc.txt 0 10; put doc.txt 10 600; close doc.txt"
  save = play("{doubted}; {refill}", "").saves("doc.txt")[2]
  expect says(save, "held no complete copy from 0.0 to 50.0 ms")
}

test "a stump is still in doubt though a slow temporary name is swapped onto it" {
  slow = "open t; wait 4000; put t 0 4893; swap t doc.txt; close doc.txt; remove t"
  disk = play("die doc.txt 100; {slow}")
  expect disk.saves("doc.txt")[1].verdict == :uncertain
}
