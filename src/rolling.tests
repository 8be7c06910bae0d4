// Rolling backups, which are kept under a document's numbered names.
import ./pauses { AnyPause }
import ./scenes { headlines, play }

const first = "a.blend, safe: write a temporary file, and rename it to the new name"
const later = "a.blend, safe: move the original aside, and rename a temporary file into place"

test "three saves as Blender makes them are three saves of the document" {
  room = each("rename a.blend1 a.blend2", "remove a.blend1")
  once = "write a.blend@ 4890; {room}; rename a.blend a.blend1; rename a.blend@ a.blend"
  expect headlines(play("{once}; wait {each(1000, 4000)}; ".repeat(3))) == [first, later, later]
}

table Document  | file: Str {
  blender       | "a.blend"
  ends_in_digit | "song.mp3"
  in_subfolder  | "v1.0/notes.tar.gz"
}

type Depth = Int where 1 <= it <= 11
type Rests = List<AnyPause> where it.size <= 5

data Roller {
  document: Document,
  depth: Depth,
  existing: Depth?,      // how many of the document and its backups are there at the start
  removes_oldest: Bool,  // or else it's renamed over
  uses_temporary: Bool,
  rests: Rests,
}

test "however backups are rolled, each save is the document's, and nothing else is said" (
  roller: Roller,
) {
  document = roller.document.file
  chain =
    List.filled_by(roller.depth + 1, at => if at == 0 { "{document}" } else { "{document}{at}" })
  var once = if roller.uses_temporary { "write {document}@ 4890; " } else { "" }
  if roller.removes_oldest { once.add("remove {chain[roller.depth]}; ") }
  for at in reverse 0..roller.depth { once.add("rename {chain[at]} {chain[at + 1]}; ") }
  once.add(
    if roller.uses_temporary { "rename {document}@ {document}" } else { "write {document} 4890" }
  )

  files = "v1.0/other {chain.first_items(roller.existing else 0).join(" ")}"
  disk = play(roller.rests.map(rest => "{once}; wait {rest.ms}").join("; "), files)
  saves = disk.saves(document)
  expect saves.size == roller.rests.size and disk.findings.size == saves.size
  for index, save in saves {
    expect save.verdict == :safe and save.is_first == (index == 0 and roller.existing is none)
  }
}

fn fonts(steps: Str) -> Text { headlines(play(steps, "font.woff font.woff2")).join("; ") }

test "a file that's written under a numbered name is still a document" {
  expect fonts("write font.woff2 4893") == "font.woff2, uncertain: overwrite in place"
  expect fonts("write font.woff3 10") == "font.woff3, safe: write a new file"
  expect fonts("remove font.woff2") == "font.woff2 went"
  temporary = each("t", "font.woff24711")
  expect fonts("write {temporary} 10; rename {temporary} font.woff2")
    == "font.woff2, safe: write a temporary file, and rename it over the original"
}

test "even if a backup was there before" {
  disk = play("rename a.blend a.blend1; remove a.blend1; wait 4000; write a.blend1 4893", "a.blend")
  expect disk.saves("a.blend1").map(save => save.verdict) == [:dangerous]
}

test "a new document that's moved aside for good was still saved" {
  expect headlines(play("write a.blend 10; rename a.blend a.blend1"))
    == ["a.blend, safe: write a new file", "a.blend went"]
}

test "other names with digits aren't numbered names" {
  (from, to) =
    each(("take", "take2"), ("a.txt", "a2.txt"), ("a.txt", "a.txt2b"), ("a.mp3", "a.mp4"))
  expect headlines(play("write {from} 10; rename {from} {to}"))
    == ["{to}, safe: write a temporary file, and rename it to the new name"]
}

test "--document follows a numbered name like any other" {
  disk =
    play("write a.blend 10; rename a.blend a.blend1", "a.blend1", Rules { document: "a.blend1" })
  expect headlines(disk)
    == ["a.blend1, safe: write a temporary file, and rename it over the original"]
}

test "a file that's written under a numbered name, and soon passed on, was saved where it was written" {
  expect fonts("write font.woff3 10; rename font.woff3 font.woff4")
    == "font.woff3, safe: write a new file"
}

test "removing the oldest backup makes room, even if its name isn't used again" {
  saving = "write a.blend@ 4890; rename a.blend a.blend3; rename a.blend@ a.blend"
  steps = each("remove a.blend1; {saving}", "{saving}; remove a.blend1")
  expect headlines(play(steps, "a.blend a.blend1 a.blend2")) == [later]
}
