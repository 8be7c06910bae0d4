// Linux reports no write or close of a file that has no name, but it does report a truncation. That
// comes under the name that the file had, or under # and its inode's number.
import ./scenes { headlines, play }

const by_rename = "doc.txt, safe: write a temporary file, and rename it over the original"
const renaming = "write doc.txt.tmp 4893; rename doc.txt.tmp doc.txt"

test "a scratch file with no name is no document, and holds no copy" {
  scratch = "cut_nameless #9977947; open tmpx1; remove tmpx1; cut_nameless tmpx1"
  disk = play("{scratch}; wait 4000; write doc.txt 4893")
  expect headlines(disk) == ["doc.txt, dangerous: overwrite in place"]
  expect disk.scorecards().map(card => card.document) == ["doc.txt"]
}

test "truncating the version that a save replaced is no second save" {
  disk = play("{renaming}; wait 1000; cut_nameless doc.txt")
  expect headlines(disk) == [by_rename]
  expect disk.scorecards().map(card => card.advice) == [:use(:rename)]
}

test "but truncating the new one is" {
  expect headlines(play("{renaming}; wait 1000; cut doc.txt; {each("", "close doc.txt")}"))
    == [by_rename, "doc.txt, uncertain: overwrite in place"]
}
