// Many files whose names begin alike, as a build's do.
import ./report
import ./scenes { headlines, play }
import ./words
import ./world { World }

// Repeats the steps, each time with eight other hex digits for N.
fn build(steps: Str, count: Int) -> Text {
  List
    .filled_by(count, at => steps.replace("N", ((at + 1) * 2654435761 % 4294967296).hex(8)))
    .join("; ")
}

fn lines(disk: World) -> Int {
  disk.findings.sum(finding => match finding {
    :save(save) => report.save_report(1, save).lines().size
    :gone(_, _, _) => 1
  })
}

test "dotted names print no more lines than dashed ones" {
  dotted = play(build("die chunk.N.js 100", 40))
  expect headlines(dotted).count(line => line.ends_with("safe: write a new file")) == 40
  expect lines(dotted) == lines(play(build("die chunk-N.js 100", 40)))
}

test "a dotted document's own backup and temporary file count" {
  steps = """
    write plan.v2.bak 3000; write plan.v2.txt 3003; wait 4000;
    write plan.v2.txt.a1b2c3 3006; rename plan.v2.txt.a1b2c3 plan.v2.txt
    """
  expect headlines(play(steps, "plan.v2.txt=3000")) == [
    "plan.v2.txt, safe: copy to a backup, then overwrite in place",
    "plan.v2.txt, safe: write a temporary file, and rename it over the original",
  ]
}

table Part | word: Str {
  minified | "min"
  script   | "js"
  version  | "v2"
}

type Parts = List<Part> where it.size <= 2

// F is the file's name, and S is its stem.
table Making          | steps: Str {
  directly            | "die F 100"
  by_own_temporary    | "die F.tmp 100; rename F.tmp F"
  by_shared_temporary | "die S.tmp 100; rename S.tmp F"
  by_random_temporary | "die S.tN.tmp 100; rename S.tN.tmp F"
  under_a_lock        | "die F.lock 1; die F 100; remove F.lock"
  with_a_map          | "die F 100; die F.map 50"
}

fn dotted(parts: [Part]) -> Text { parts.map(part => ".{part.word}").join("") }

fn Making.of(self, stem: Str, rest: Str) -> World {
  play("pace 2; {build(@steps.replace("F", "S{rest}").replace("S", stem), 40)}")
}

test "wherever a build's names differ, its reports are as long as if they shared no stem" (
  before: Parts,
  after: Parts,
  making: Making,
) {
  crowd = making.of("chunk", "{dotted(before)}.N{dotted(after)}")
  apart = making.of("chunk-N", "{dotted(before)}.x{dotted(after)}")
  expect crowd.findings.size == apart.findings.size and lines(crowd) == lines(apart)
}

table Habit          | steps: Str {
  short_backup       | "write TITLE.bak 4890; write DOC 4893"
  whole_backup       | "write DOC~ 4890; write DOC 4893; remove DOC~"
  dated_backup       | "write DOC.2027.bak 4890; write DOC 4893"
  locked             | "write .~lock.DOC# 9; write DOC 4893; remove .~lock.DOC#"
  with_a_swap_file   | "write .DOC.swp 9; remove DOC; write DOC 4893"
  with_a_journal     | "write DOC-journal 9; write DOC 4893; remove DOC-journal"
  copied_from_draft  | "write DOC.a1b2c3 4893; write DOC 4893; remove DOC.a1b2c3"
  renamed_into_place | "write TITLE.a1b2c3.txt 4893; rename TITLE.a1b2c3.txt DOC"
}

// Any one of the others may hold a copy, or own a backup that doesn't spell out the whole name.
test "a document's save is judged beside a crowd as it is beside one of them" {
  title = each("plan", "plan.v2")
  steps = each(Habit.all).steps.replace("TITLE", title).replace("DOC", "{title}.txt")
  [one, many] = [1, 40].map(count => {
    others = build("plan.N.js=7", count).replace(";", "")
    play(steps, "{title}.txt {others}").saves("{title}.txt")
  })[..] else panic("there are two")

  expect many.map(save => (save.method, save.verdict))
    == one.map(save => (save.method, save.verdict))
  if not steps.starts_with("write plan.bak") { expect many[0].rows.size == one[0].rows.size }
}

test "beside a crowd, only a backup that spells out the whole name is relied on" {
  files = "plan.txt=3000 {List.filled_by(40, at => "plan.{at}.js=7").join(" ")}"
  short = play("write plan.bak 3000; write plan.txt 3003", files)
  expect headlines(short) == ["plan.txt, uncertain: overwrite in place"]
  save = short.saves("plan.txt")[0]
  expect words.read_page(save).lines[0].crash == "▒ uncertain: plan.bak may hold a copy"
  expect save.rows.all(row => row.name == "plan.txt")

  expect headlines(play("write plan.txt.bak 3000; write plan.txt 3003", files))
    == ["plan.txt, safe: copy to a backup, then overwrite in place"]
}

test "its backup counts among a crowd of names that are made from its own" {
  crowd = build("die doc.txt.N.{each("tmp", "lock", "bak", "js")} 7", 40)
  disk = play("pace 2; {crowd}; write doc.txt~ 4890; write doc.txt 4893")
  [save] = disk.saves("doc.txt")[..] else panic("one save")
  expect save.verdict == :safe and save.rows.last()?.reading == :complete
}

test "and one of them that's left out of the save may still hold a copy" {
  crowd = build("die doc.N.tmp 0", 40)
  disk = play("pace 2; write doc.0.tmp 4000; {crowd}; write doc.txt 4893")
  expect headlines(disk) == ["doc.txt, uncertain: overwrite in place"]
}
