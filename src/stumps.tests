// What a killed save leaves, and the saves that follow it.
import ./scenes { headlines, play, rail, says }

const killed = "rename doc.txt doc.txt~; die doc.txt 100"

test "a save that puts a stump over the last good copy is uncertain" {
  second_save = "rename doc.txt doc.txt~; write doc.txt 4893; remove doc.txt~"
  third_save = "write doc.txt.tmp 4896; rename doc.txt.tmp doc.txt"
  disk = play("{killed}; wait 4000; {second_save}; wait 4000; {third_save}")
  [first, second, third] = disk.saves("doc.txt")[..] else panic("three saves")
  expect first.verdict == :safe and says(first, "Reading  uncertain")
  expect second.verdict == :uncertain and rail(second) == "?????.."
  expect second.rows[5].witness?.name == "doc.txt"
  expect says(second, "Reading  safe from 250.0 ms (IN_CLOSE_WRITE)")
  expect third.verdict == :safe and says(third, "Reading  safe throughout")
}

// The whole versions here have 4,890 bytes or more, and the stumps have 100 or fewer.
test "whatever is done with a stump, it's never relied on, and hides no whole copy" {
  death = each(
    killed,
    "die doc.txt 100",
    "rename doc.txt kept; die doc.txt 100",
    "write kept 4890; die doc.txt 100",
  )
  pause = each(1000, 150_000)
  for handling in [
    "",
    "rename doc.txt doc.txt~",
    "rename doc.txt aside; wait 4000",
    "write doc.txt~ 100",
    "remove doc.txt~; link doc.txt doc.txt~; wait 200; remove doc.txt",
    "rename doc.txt doc.txt~; die doc.txt 50; wait 4000",
    "write doc.txt~ 100; die doc.txt 50; wait 4000",
  ] {
    for ending in [
      "write doc.txt 4893",
      "write t 4893; rename t doc.txt",
      "rename doc.txt~ doc.txt",
    ] {
      disk = play("{death}; wait {pause}; {handling}; {ending}")
      for save in disk.saves("doc.txt") {
        for row in save.rows {
          files = disk.between(row.at.ms(), row.at.ms() + 1)[0].files
          if row.crash is :safe(_) { expect files[row.witness?.name else ""].size >= 4890 }
          if row.crash is :dangerous { expect files.all((_, text) => text.size < 4890) }
          if row.reading is :complete { expect files["doc.txt"].size >= 4890 }
        }
      }
    }
  }
}
