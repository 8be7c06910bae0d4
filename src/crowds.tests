// Many files whose names begin alike, as a build's do.
import ./report
import ./scenes { headlines, play }
import ./world { World }

// Writes a file for each number, with no pauses to speak of. N in the steps is its hex digits.
fn build(steps: Str, count: Int) -> Text {
  List
    .filled_by(count, at => steps.replace("N", ((at + 1) * 2654435761 % 4294967296).hex(8)))
    .join("; ")
}

fn lines(disk: World) -> Int {
  disk.findings.sum(finding => match finding {
    :save(save) => report.save_report(1, save).lines().size
    :gone(_, _, _) => 1
  })
}

test "dotted names print no more lines than dashed ones" {
  dotted = play(build("die chunk.N.js 100", 40))
  expect headlines(dotted).count(line => line.ends_with("safe: write a new file")) == 40
  expect lines(dotted) == lines(play(build("die chunk-N.js 100", 40)))
}

test "a dotted document's own backup and temporary file count" {
  steps = """
    write plan.v2.bak 3000; write plan.v2.txt 3003; wait 4000;
    write plan.v2.txt.a1b2c3 3006; rename plan.v2.txt.a1b2c3 plan.v2.txt
    """
  expect headlines(play(steps, "plan.v2.txt=3000")) == [
    "plan.v2.txt, safe: copy to a backup, then overwrite in place",
    "plan.v2.txt, safe: write a temporary file, and rename it over the original",
  ]
}
