// Linux reports no write or close of a file that has no name, but it does report a truncation. That
// comes under the name that the file had, or under # and its inode's number.
import ./report
import ./scenes { by_rename, headlines, play, safe_rename }

test "a scratch file with no name is no document, and holds no copy" {
  scratch = "cut_nameless #9977947; open tmpx1; remove tmpx1; cut_nameless tmpx1"
  disk = play("{scratch}; wait 4000; write doc.txt 4893")
  expect headlines(disk) == ["doc.txt, dangerous: overwrite in place"]
  expect disk.scorecards().map(card => card.document) == ["doc.txt"]
}

test "truncating the version that a save replaced is no second save" {
  disk = play("{by_rename(4893)}; wait 1000; cut_nameless doc.txt")
  expect headlines(disk) == [safe_rename]
  expect disk.scorecards().map(card => card.advice) == [:use(:rename)]
}

test "but truncating the new one is" {
  expect headlines(play("{by_rename(4893)}; wait 1000; cut doc.txt; {each("", "close doc.txt")}"))
    == [safe_rename, "doc.txt, uncertain: overwrite in place"]
}

test "it's uncertain which was truncated if the new one is being written, or wasn't yet inspected" {
  disk = play(
    each(
      "open t; put t 0 4893; rename t doc.txt; wait 200; cut_nameless doc.txt; close doc.txt",
      "pace 1; move_in doc.txt 4893; cut_nameless doc.txt",
    )
  )
  expect disk.saves("doc.txt").map(save => save.verdict) == [:uncertain]
}

table Saving    | steps: Str {
  in_place      | "write doc.txt SIZE"
  renamed_over  | "write t SIZE; NOW; rename t doc.txt"
  swapped       | "write t SIZE; swap t doc.txt; NOW; remove t"
  moved_aside   | "rename doc.txt doc.txt~; NOW; write doc.txt SIZE; NOW; remove doc.txt~"
  deleted_first | "remove doc.txt; NOW; write doc.txt SIZE"
  backed_up     | "remove doc.bak; write doc.bak 4890; NOW; write doc.txt 4890"
}

table Former | file: Str {
  document   | "doc.txt"
  temporary  | "t"
  aside      | "doc.txt~"
  backup     | "doc.bak"
  bystander  | "other"
  unnamed    | "#77"
}

data Round { saving: Saving, cuts: List<Former>, is_long_after: Bool }
type Rounds = List<Round> where it.size <= 4

// Returns all that's printed. The truncations come at each NOW, and take no time of the saver's.
fn printed(rounds: [Round], has_cuts: Bool) -> List<Text> {
  var steps = ""
  for at, round in rounds {
    cuts = if has_cuts { round.cuts.first_items(3) } else { [] }
    now = cuts.map(cut => "cut_nameless {cut.file}; ").join("")
    lull = "wait 150; pace 1; {now} pace 50; wait {150 - cuts.size}"
    saving = "{round.saving.steps}; NOW".replace("NOW", lull).replace("SIZE", "{4893 + at}")
    steps.add("{saving}; wait {if round.is_long_after { 4000 } else { 0 }}; ")
  }

  disk = play(steps, "doc.txt other=7")
  headlines(disk) + disk.all_saves().map(save => report.save_report(1, save))
}

test "whatever name it once had, a file that has none changes no report" (rounds: Rounds) {
  expect printed(rounds, has_cuts: true) == printed(rounds, has_cuts: false)
}
