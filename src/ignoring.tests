// What --ignore leaves out, and what it mustn't change.
import ./grouping { Rules }
import ./patterns { Pattern }
import ./report
import ./scenes { by_rename, headlines, ignoring, play, safe_rename }
import ./timeline { Save }
import ./truth { Stories }
import ./words { Line }
import ./world { QueueLimit, World }

test "a build, a log and git's files get no reports and no tables" {
  noise = "write app.log 60; write .git/index 60; write build/out.bin 60"
  disk = play(
    "{noise}; {by_rename(4893)}; wait 4000; {noise}; {by_rename(4896)}",
    "doc.txt app.log=30 .git/index=30 build/out.bin=30",
    ignoring("*.log .git build/"),
  )

  expect headlines(disk) == [safe_rename, safe_rename]
  expect disk.scorecards().map(card => (card.document, card.advice)) == [("doc.txt", :use(:rename))]
}

test "a pattern is tried on each part of a path, or from its start if it has a slash" {
  ignored = ".log sub/a.log cache/x.dat sub/cache/y.dat out/v1/p.dat out/v2/deep/s.dat"
  reported = "a.LOG cached/z.dat out/v10/q.dat sub/out/v1/r.dat"
  steps = "{ignored} {reported}".words().map(name => "write {name} 60").join("; ")

  // The model disk has a folder only if there's a file in it.
  files = "{ignored} {reported}".words().map(name => "{name}.old").join(" ")
  disk = play(steps, files, ignoring("*.log cache out/v?"))
  expect headlines(disk) == reported.words().map(name => "{name}, safe: write a new file")
}

test "the name that --document gives is never ignored" {
  expect play("write doc.txt 4893", rules: ignoring("*")).findings.is_empty()
  disk = play("write doc.txt 4893", rules: Rules { ..ignoring("*"), document: "doc.txt" })
  expect headlines(disk) == ["doc.txt, dangerous: overwrite in place"]
}

test "only a document that isn't ignored gets a line when it goes" {
  steps = "remove a.log; rename b.log b.txt; rename doc.txt doc.log"
  expect headlines(play(steps, "doc.txt a.log b.log", ignoring("*.log"))) == ["doc.txt went"]
}

test "a save through an ignored temporary file keeps its method, whatever that's called" {
  name = each("doc.txt.tmp", "scratch", "build/doc.txt")
  steps = "write {name} 4893; wait {each(0, 4000)}; rename {name} doc.txt"
  disk = play(steps, "doc.txt build/out.bin", ignoring("*.tmp scratch build"))
  expect headlines(disk) == [safe_rename]
}

test "a write through an ignored hard link is still the document's save" {
  disk = play("write other 4893", rules: ignoring("other"), links: [("doc.txt", "other")])
  expect headlines(disk) == ["doc.txt, dangerous: overwrite in place"]
}

test "an ignored file may still be the copy" {
  rules = ignoring("*~ cache")
  expect headlines(play("write doc.txt~ 4890; write doc.txt 4893", rules: rules))
    == ["doc.txt, safe: copy to a backup, then overwrite in place"]
  expect headlines(play("write doc.txt 4893", "doc.txt cache/copy", rules))
    == ["doc.txt, uncertain: overwrite in place"]
}

test "what an ignored file's save may have left unfinished isn't safe to read under another name" {
  steps = "die a.log 100; wait 4000; rename a.log doc.txt; wait 4000; write doc.txt.lock 1; write doc.txt 4893"
  disk = play(steps, "a.log", ignoring("*.log"))
  expect disk.saves("doc.txt")[0].rows[0].reading == :unknown
}

fn report_of(disk: World) -> Text { report.save_report(1, disk.saves("doc.txt")[0]) }

// Returns the time and the event of each row that's drawn.
fn drawn(disk: World, document: Str = "doc.txt") -> List<Text> {
  page = words.read_page(disk.saves(document)[0])
  page.lines.map(line => "{line.time - page.start}.0 {line.event}")
}

test "an ignored lock gets no rows, and times still count from it" {
  steps =
    "write doc.txt.lock 12; write doc.txt 4893; remove doc.txt.lock; wait 4000; remove app.log"
  disk = play(steps, "doc.txt app.log=30", ignoring("*.lock *.log"))
  expect headlines(disk) == ["doc.txt, dangerous: overwrite in place"]
  expect report_of(disk) == """
    Save 1: doc.txt, 1.0 s into the watch
      Method   overwrite in place
      Crash    DANGEROUS: the folder held no complete copy from 250.0 to 400.0 ms
      Reading  safe from 450.0 ms (IN_CLOSE_WRITE), so wait for that
      Flush    can't be seen from file events, so none of this says what a power cut leaves

         ms  event             inode      bytes  after a crash                        a plugin reads
      250.0  write doc.txt ×3      1  0 → 3,262  █ NO COMPLETE COPY                   █ a partial file
      400.0  write doc.txt         1      4,893  ▒ uncertain: doc.txt may be partial  ▒ uncertain
      450.0  close doc.txt         1      4,893  │ safe in doc.txt                    │ the new version

    """
}

test "a rename or a swap gets a row if either name isn't ignored" {
  (steps, rows): (Str, List<Text>) = each(
    ("rename doc.txt.tmp doc.txt", ["250.0 rename doc.txt.tmp → doc.txt"]),
    ("rename doc.txt.tmp doc.tmp; rename doc.tmp doc.txt", ["300.0 rename doc.tmp → doc.txt"]),
    ("swap doc.txt.tmp doc.txt; remove doc.txt.tmp", ["250.0 swap doc.txt.tmp ↔ doc.txt"]),
    (
      "rename doc.txt doc.tmp; rename doc.txt.tmp doc.txt; remove doc.tmp",
      ["250.0 rename doc.txt → doc.tmp", "300.0 rename doc.txt.tmp → doc.txt"],
    ),
  )

  disk = play("write doc.txt.tmp 4893; {steps}", rules: ignoring("*.tmp"))
  expect disk.saves("doc.txt")[0].verdict == :safe and drawn(disk) == rows
}

test "a renamed document's saves go by its new name, without its ignored temporary file" {
  renaming = by_rename(4893).replace("doc", "new")
  steps = "rename doc.txt new.txt; wait 4000; {renaming}; wait 4000; write new.txt 4896"
  disk = play(steps, rules: ignoring("*.tmp"))
  expect headlines(disk)
    == ["doc.txt went", safe_rename.replace("doc", "new"), "new.txt, dangerous: overwrite in place"]
  expect disk.findings[0] == :gone("doc.txt", :renamed("doc.txt"), "new.txt")
  expect drawn(disk, "new.txt") == ["250.0 rename new.txt.tmp → new.txt"]
  expect disk.scorecards().map(card => (card.document, card.advice))
    == [("new.txt", :use(:close_or_rename))]
}

test "a folder's rename is shown by the document, and not by an ignored file that goes with it" {
  steps = "mkdir new; write new/a 4893; rename book old; rename new book"
  disk = play(steps, each("book/a book/a~", "book/a~ book/a"), ignoring("*~ new"))
  expect drawn(disk, "book/a") == ["250.0 rename book/a → old/a", "300.0 rename new/a → book/a"]
}

test "danger isn't drawn as lasting once an ignored file has ended it" {
  steps = "remove doc.txt; write doc.txt.tmp 4893; rename doc.txt.tmp doc.txt"
  disk = play(steps, rules: ignoring("*.tmp"))
  text = report_of(disk)
  expect drawn(disk) == ["0.0 remove doc.txt", "300.0 rename doc.txt.tmp → doc.txt"]
  expect text.contains("no complete copy from 0.0 to 200.0 ms\n")
  expect text.contains("  █ NO COMPLETE COPY, until 200.0 ms  █ no file\n")
}

test "nor is safety, once an ignored copy has gone" {
  steps = "rename doc.txt doc.txt~; remove doc.txt~; write doc.txt 4893"
  text = report_of(play(steps, rules: ignoring("*~")))
  expect text.contains("no complete copy from 50.0 to 250.0 ms\n")
  expect text.contains("│ safe in doc.txt~, until 50.0 ms ") and not text.contains("remove")
}

table Clutter | pattern: Str {
  backups     | "*.bak"
  asides      | "*~"
  temporaries | "x?"
  locks       | "*lock*"
  subfolder   | "sub/"
  inner       | "sub/*o*"
  document    | "doc"
  namesakes   | "doc.*"
  everything  | "*"
}

// Returns the names in a line's event, as in "rename a → b" or "a changed unseen".
fn names_in(line: Line) -> List<Text> {
  match line.event.words().list()[..] {
    [_, from, "→" | "↔", to] => [from, to]
    [name, _, "unseen"] | [_, "lock", name, ..] | ["move", _, name] | [_, name, ..] => [name]
    else => panic("not an event")
  }
}

fn is_ignored(line: Line, rules: Rules) -> Bool { names_in(line).all(name => rules.ignores(name)) }

// Reads one column as a user would. A verdict holds until the next line, unless it says otherwise.
fn check_column(drawn: [Line], all: [Line], cell: fn(Line) -> Text, start: Int) {
  for at, line in drawn {
    text = cell(line)
    (verdict, until) = text.cut_text(", until ")
    end = until.map(time => start + words.whole_ms(time.trim_suffix(" ms")))
    next = drawn.get(at + 1)?.time else Int.max_value()
    change = all.first_where(it => line.time < it.time < next and cell(it) != verdict)
    expect end == change?.time
    expect all.any(it => it.time == line.time and cell(it) == verdict)
  }
}

fn check_page(save: Save, unfiltered: Save, rules: Rules) {
  page = words.read_page(save)
  whole = words.read_page(unfiltered)
  expect page.text.cut_text("\n\n").0 == whole.text.cut_text("\n\n").0
  expect not page.lines.any(line => is_ignored(line, rules))
  kept =
    whole.lines.filter(line => not is_ignored(line, rules)).map(line => (line.time, line.event))
  shown = page.lines.map(line => (line.time, line.event))
  expect shown.filter(line => kept.has(line)) == kept

  // An event that changes several files has one row, which may have been the ignored one's.
  for row in save.rows.filter(row => not row.is_hidden) {
    expect unfiltered.rows.any(it => {
      it == row or (it.index == row.index and it.name != row.name and rules.ignores(it.name))
    })
  }

  check_column(page.lines, whole.lines, line => line.crash, page.start)
  check_column(page.lines, whole.lines, line => line.reading, page.start)
}

test "all but the ignored is reported just as it is without --ignore" (
  stories: Stories,
  clutter: [Clutter; 2],
  queue_limit: QueueLimit?,
) {
  ignored = clutter.map(it => Pattern(it.pattern))
  for story in stories {
    rules = Rules { document: if story.follows_one { "doc" } else { none }, ignored }
    (disk, _) = truth.observe(story, queue_limit, tries_triggers: true, ignored: ignored)
    (whole, _) = truth.observe(story, queue_limit, tries_triggers: true)
    expect disk.scorecards() == whole.scorecards().filter(card => not rules.ignores(card.document))
    kept = whole.findings.filter(finding => not rules.ignores(finding.document()))
    expect disk.findings.size == kept.size
    for at, finding in disk.findings {
      if (finding, kept[at]) is (:save(save), :save(unfiltered)) {
        check_page(save, unfiltered, rules)
      } else {
        expect finding == kept[at]
      }
    }
  }
}
