// A file with an unrelated name that holds the whole new version, while the document doesn't.
import ./scenes { play, rail, says }
import ./timeline { Save }
import ./verdict { Verdict }

fn save_of(steps: Str) -> Save {
  play(steps, "doc.txt sub/other.lock").saves("doc.txt").last() else panic("doc.txt is saved")
}

test "a draft that was moved in may hold a copy, if the saver dies while copying it" {
  save = save_of("move_in work123 9780; wait 1000; die doc.txt 100")
  expect save.verdict == :uncertain and not rail(save).contains("!")
  expect save.rows[0].witness?.name == "work123" and says(save, "work123 may hold a copy")
}

const arrivals: List<Text> = [
  "write work123 9780",
  "move_in work123 9780",
  "move_in sub/work123 9780",
  "move_in first 9780; rename first work123",
  "move_in doc.txt.tmp 9780; rename doc.txt.tmp work123",
]

test "however a draft arrives, and however the copying stops short, no moment is dangerous" {
  start = "open doc.txt; put doc.txt 0 50; put doc.txt 50 50"
  copying = each(
    "die doc.txt 100",
    "remove doc.txt; die doc.txt 100",
    start,
    "{start}; close doc.txt; put doc.txt 100 5000; close doc.txt",
  )
  pause = each(0, 1000, 50_000)
  for arrival in arrivals {
    expect save_of("{arrival}; wait {pause}; {copying}").verdict == :uncertain
  }
}

test "but a file is no draft of a save that finished" {
  expect save_of("{each(arrivals)}; write doc.txt 4893").verdict == :dangerous
}

test "nor if it's shorter than what the save left, or older than the old version" {
  expect save_of("move_in work123 99; die doc.txt 100").verdict == :dangerous

  // One that came only just before the save may be, all the same.
  (pause, is_dangerous) = each((200, false), (1000, true))
  earlier = "move_in work123 9780; move_in doc.txt 4893; wait {pause}"
  expect (save_of("{earlier}; remove doc.txt; die doc.txt 100").verdict is :dangerous)
    == is_dangerous
}

// The folder has had a scratch file of another size since before the old version, or the watch.
fn verdict_with_scratch(steps: Str) -> Verdict {
  files = each("doc.txt", "doc.txt work123")
  disk = play("write work123 7; wait 4000; write doc.txt 4891; wait 4000; {steps}", files)
  (disk.saves("doc.txt").last() else panic("doc.txt is saved")).verdict
}

test "an old file that's written and closed may be a draft, as a new one may" {
  pause = each(0, 1000, 59_000)
  copying = each("die doc.txt 100", "remove doc.txt; die doc.txt 100")
  steps = "write work123 9780; {each("", "rename work123 other")}; wait {pause}; {copying}"
  expect verdict_with_scratch(steps) == :uncertain
  [save] = play(steps, "doc.txt work123").saves("doc.txt")[..] else panic("there's one save")
  expect save.verdict == :uncertain and says(save, "may hold a copy")
}

test "even if only its saver's death closes it" {
  expect verdict_with_scratch("open work123; put work123 0 9780; die doc.txt 100; close work123")
    == :uncertain
}

test "but not a log that stays open, even if it was closed earlier" {
  earlier = each("", "put work123 7 10; close work123")
  expect verdict_with_scratch("{earlier}; put work123 7 9780; die doc.txt 100") == :dangerous
}

test "nor an old file that was written long ago, or before the old version" {
  between = each("wait 70000", "wait 300000", "write doc.txt 4892; wait 4000")
  touch = each("", "close work123; wait 1000")
  expect verdict_with_scratch("write work123 9780; {between}; {touch}; die doc.txt 100")
    == :dangerous
}

test "nor one that's too short, or beside a save that finished" {
  expect verdict_with_scratch("write work123 99; die doc.txt 100") == :dangerous
  expect verdict_with_scratch("write work123 9780; write doc.txt 4893") == :dangerous
}
