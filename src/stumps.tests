// What a killed save leaves, and the saves that follow it.
import ./scenes { headlines, play, rail, says }

const killed = "rename doc.txt doc.txt~; die doc.txt 100"

test "a save that puts a stump over the last good copy is uncertain" {
  second_save = "rename doc.txt doc.txt~; write doc.txt 4893; remove doc.txt~"
  third_save = "write doc.txt.tmp 4896; rename doc.txt.tmp doc.txt"
  disk = play("{killed}; wait 4000; {second_save}; wait 4000; {third_save}")
  [first, second, third] = disk.saves("doc.txt")[..] else panic("three saves")
  expect first.verdict == :safe and says(first, "Reading  uncertain")
  expect second.verdict == :uncertain and rail(second) == "?????.."
  expect second.rows[5].witness?.name == "doc.txt"
  expect says(second, "Reading  safe from 250.0 ms (IN_CLOSE_WRITE)")
  expect third.verdict == :safe and says(third, "Reading  safe throughout")
}
