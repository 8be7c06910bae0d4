// What --ignore leaves out, and what it mustn't change.
import ./grouping { Rules }
import ./scenes { headlines, ignoring, play }

const by_rename = "write a temporary file, and rename it over the original"

test "a build, a log and git's files get no reports and no tables" {
  noise = "write app.log 60; write .git/index 60; write build/out.bin 60"
  rename = "rename doc.txt.tmp doc.txt"
  disk = play(
    "{noise}; write doc.txt.tmp 4893; {rename}; wait 4000; {noise}; write doc.txt.tmp 4896; {rename}",
    "doc.txt app.log .git/index build/out.bin",
    ignoring("*.log .git build/"),
  )

  expect headlines(disk) == ["doc.txt, safe: {by_rename}", "doc.txt, safe: {by_rename}"]
  expect disk.scorecards().map(card => (card.document, card.advice)) == [("doc.txt", :use(:rename))]
}

test "a pattern is tried on each part of a path, or from its start if it has a slash" {
  ignored = ".log sub/a.log cache/x.dat sub/cache/y.dat out/v1/p.dat out/v2/deep/s.dat"
  reported = "a.LOG cached/z.dat out/v10/q.dat sub/out/v1/r.dat"
  steps = "{ignored} {reported}".words().map(name => "write {name} 60").join("; ")

  // The model disk has a folder only if there's a file in it.
  files = "{ignored} {reported}".words().map(name => "{name}.old").join(" ")
  disk = play(steps, files, ignoring("*.log cache out/v?"))
  expect headlines(disk) == reported.words().map(name => "{name}, safe: write a new file")
}

test "the name that --document gives is never ignored" {
  expect play("write doc.txt 4893", rules: ignoring("*")).findings.is_empty()
  disk = play("write doc.txt 4893", rules: Rules { ..ignoring("*"), document: "doc.txt" })
  expect headlines(disk) == ["doc.txt, dangerous: overwrite in place"]
}

test "only a document that isn't ignored gets a line when it goes" {
  steps = "remove a.log; rename b.log b.txt; rename doc.txt doc.log"
  expect headlines(play(steps, "doc.txt a.log b.log", ignoring("*.log"))) == ["doc.txt went"]
}

test "a save through an ignored temporary file keeps its method, whatever that's called" {
  name = each("doc.txt.tmp", "draft", "build/doc.txt")
  steps = "write {name} 4893; wait {each(0, 4000)}; rename {name} doc.txt"
  disk = play(steps, "doc.txt build/out.bin", ignoring("*.tmp draft build"))
  expect headlines(disk) == ["doc.txt, safe: {by_rename}"]
}

test "a write through an ignored hard link is still the document's save" {
  disk = play("write other 4893", rules: ignoring("other"), links: [("doc.txt", "other")])
  expect headlines(disk) == ["doc.txt, dangerous: overwrite in place"]
}

test "an ignored file may still be the copy" {
  rules = ignoring("*~ cache")
  expect headlines(play("write doc.txt~ 4890; write doc.txt 4893", rules: rules))
    == ["doc.txt, safe: copy to a backup, then overwrite in place"]
  expect headlines(play("write doc.txt 4893", "doc.txt cache/copy", rules))
    == ["doc.txt, uncertain: overwrite in place"]
}

test "what an ignored file's save may have left unfinished isn't safe to read under another name" {
  steps = "die a.log 100; wait 4000; rename a.log doc.txt; wait 4000; write doc.txt.lock 1; write doc.txt 4893"
  disk = play(steps, "a.log", ignoring("*.log"))
  expect disk.saves("doc.txt")[0].rows[0].reading == :unknown
}
