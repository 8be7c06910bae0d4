import ./scenes { rail }
import ./script

fn findings(text: Str) -> List<Finding> {
  (past, spans) = script.play(text)
  spans.filter_map(span => examine(past, span, Rules {}))
}

// Returns the save of a document of 100 bytes.
fn save_of(text: Str) -> Save {
  saves = script.saves_among(findings("have a 1 100; {text}"))
  saves.first_where(save => save.document == "a") else panic("a wasn't saved")
}

const overwrite = "written a; seen a 1 0; written a; closed a; seen a 1 120"

test "overwriting in place is dangerous until the last write" {
  save = save_of(overwrite)
  expect rail(save) == "!?." and save.verdict == :dangerous
  expect save.rows.map(row => row.reading) == [:incomplete, :unknown, :complete]
}

test "a rename over the original is safe throughout" {
  save = save_of("created t; written t; closed t; renamed t a; seen a 2 120")
  expect rail(save) == "...." and save.verdict == :safe
  expect save.rows.all(row => row.reading is :complete)
}

test "a file that's renamed while it's open is finished only if it's closed with no more writes" {
  early = "created t; written t; renamed t a; seen a 2 120"
  expect save_of("{early}; closed a").rows.all(row => row.reading is :complete)
  expect save_of(early).rows.last()?.reading == :unknown
  expect rail(save_of("{early}; wait 1000; written a; closed a; seen a 2 150")) == "..??."
}

test "so is one that's renamed before its first write, unless it's a link to a finished file" {
  (size, reading) = each((0, Reading.unknown), (120, Reading.complete))
  [:save(save)] = findings("created t; renamed t a; seen a 2 {size}")[..] else panic("a save")
  expect save.rows.last()?.reading == reading
}

test "one that's renamed while it's open, and is then written afresh, may have been whole" {
  early = "created t; written t; renamed t a; seen a 2 40; wait 1000"
  expect rail(save_of("{early}; {overwrite.replace("a 1 ", "a 2 ")}")) == "..?!?."

  // The kernel may merge the emptying with the writes, so that the file only seems to grow.
  expect rail(save_of("{early}; written a; closed a; seen a 2 120")) == "..??."
}

test "a document that's moved aside is safe, but missing" {
  save = save_of("renamed a a~; created a; written a; closed a; seen a 2 120; removed a~")
  expect rail(save) == "....." and save.rows[0].witness?.name == "a~"
  expect save.rows.map(row => row.reading)
    == [:missing, :incomplete, :unknown, :complete, :complete]
}

test "and if it's moved back before it's written, that's a plain overwrite" {
  expect rail(save_of("renamed a a~; renamed a~ a; {overwrite}")) == "!?."
}

test "but once it's overwritten under its other name, it's no longer the document" {
  reused = "renamed a b; written b; closed b; seen b 1 30"
  expect rail(save_of("{reused}; created a; written a; closed a; seen a 2 120")) == ".????."
}

test "deleting first is dangerous, unless the new version is ready" {
  expect rail(save_of("removed a; created a; written a; closed a; seen a 2 120")) == "!!?."
  ready = "created t; written t; closed t; removed a; renamed t a; seen a 2 120"
  expect save_of(ready).verdict == :safe
}

test "a backup protects only while it's there" {
  backup = "created a~; written a~; closed a~; seen a~ 2 100"
  expect save_of("{backup}; {overwrite}; removed a~").verdict == :safe
  expect rail(save_of("{backup}; removed a~; {overwrite}")) == "....!?."
}

test "a backup of the version before is no proof, even if this one was already written" {
  temporary = "created t; written t; closed t; seen t 3 100"
  backup = "created a~; written a~; closed a~; seen a~ 2 100"
  later = "wait 9000; written a; seen a 3 0; written a; closed a; seen a 3 120"
  [_, :save(second)] = findings("have a 1 100; {temporary}; {backup}; renamed t a; {later}")[..]
    else panic("two saves")
  expect rail(second) == "??."
}

test "a backup that may be another document's is no proof" {
  (name, verdict) = each(("a.bak", Verdict.safe), ("a.md.bak", Verdict.uncertain))
  backup = "created {name}; written {name}; closed {name}; seen {name} 2 100"
  expect save_of("have a.md 3 {each(70, 100)}; {backup}; {overwrite}").verdict == verdict
}

test "nor is one that two documents could share" {
  has_neighbor = each(false, true)
  neighbor = if has_neighbor { "have n.md 3 70" } else { "" }
  backup = "created n.bak; written n.bak; closed n.bak; seen n.bak 2 100"
  saving = overwrite.replace(" a", " n.txt")
  [:save(save)] =
    findings("have n.txt 1 100; {neighbor}; {backup}; {saving}")[..] else panic("a save")
  expect save.verdict == if has_neighbor { :uncertain } else { :safe }
}

test "a lock file of the document's size is no backup" {
  save = save_of("created a.lock; written a.lock; closed a.lock; seen a.lock 2 100; {overwrite}")
  expect rail(save) == "...!?." and save.rows[0].is_lock
}

test "but a backup isn't ruled out because the document's own name has a lock's word in it" {
  backup = "created door-lock.bak; written door-lock.bak; closed door-lock.bak"
  saving = overwrite.replace(" a", " door-lock.txt")
  [:save(save)] = findings(
    "have door-lock.txt 1 100; {backup}; seen door-lock.bak 2 100; {saving}"
  )[..] else panic("a save")
  expect save.verdict == :uncertain
}

test "a hard link is no backup against a write in place" {
  expect rail(save_of("created a~; seen a~ 1 100; {overwrite}")) == ".!?."
  relinked = "created a~; seen a~ 1 100; removed a; created a; written a; closed a; seen a 2 120"
  expect save_of(relinked).verdict == :safe
}

test "nor is one that's emptied once the document is gone" {
  emptied = "created a~; seen a~ 1 100; removed a; written a~; closed a~; seen a~ 1 0"
  expect rail(save_of("{emptied}; created a; written a; closed a; seen a 2 120")) == "..!!!?."
}

test "a write through a hard link changes the document" {
  save = save_of("have b 1 100; written b; seen b 1 0; written b; closed b; seen b 1 120")
  expect rail(save) == "!?." and save.method.way == :overwrite
}

test "and a write to the document changes the link" {
  later = "wait 9000; removed a; created a; written a; closed a; seen a 2 130"
  last = findings("have a 1 100; have b 1 100; {overwrite}; {later}").last()
  expect last is some(:save(save)) and rail(save) == "???."
}

test "an old backup, or a file of the same size, leaves it open" {
  other = each("have a~ 2 60", "have a~ 2 100", "have b 2 100")
  expect rail(save_of("{other}; {overwrite}")) == "??."
}

test "so does a new file that may be the draft of a document whose full size isn't known" {
  draft = "created t; written t; closed t; seen t 2 150"
  expect save_of("{draft}; {overwrite}").verdict == :dangerous
  expect save_of("{draft}; {overwrite}; written a; closed a; seen a 1 150").verdict == :uncertain
}

test "however long the application took to get from the draft to the document" {
  draft = "created t; written t; closed t; seen t 2 150; wait 2000"
  rest = each(
    "removed a; created a; closed a; seen a 3 0; written a; closed a; seen a 3 150",
    "written a; seen a 1 0; written a; closed a; seen a 1 40",
  )
  expect save_of("{draft}; {rest}").verdict == :uncertain
}

test "or if the draft was once the document" {
  earlier = "renamed a t; created a; written a; closed a; seen a 2 7; wait 9000"
  again = "removed a; created a; closed a; seen a 3 0; written a; closed a; seen a 3 100"
  last = findings("have a 1 100; {earlier}; {again}").last()
  expect last is some(:save(save)) and save.verdict == :uncertain
}

test "or came in a folder, so that it was only found by a listing" {
  draft = "moved_in d/; seen d 3 0; found_late d/t; seen d/t 2 500; wait 1000"
  expect save_of("{draft}; {overwrite.replace("120", "40")}").verdict == :uncertain
}

test "or is an old file that was rewritten through a memory map" {
  draft = "have t 2 500; closed t; seen t 2 500 9; wait 1000"
  expect save_of("{draft}; {overwrite.replace("120", "40")}").verdict == :uncertain
}

test "but a longer file that was there all along is no draft" {
  expect save_of("have b 2 500; {overwrite.replace("120", "40")}").verdict == :dangerous
}

test "a file that's linked to the new version may hold a copy, whatever its size was" {
  linking = "have t 2 50; removed a; created a; seen a 2 50"
  expect save_of("{linking}; written a; closed a; seen a 2 120").verdict == :uncertain
}

test "any file may be the draft of a version that was never inspected" {
  expect save_of("have b 2 7; removed a; created a; written a; closed a").verdict == :uncertain
}

test "and a scratch file may have held it, if it was emptied again before it could be inspected" {
  save = save_of("have t 2 0; written t; {overwrite}; written t; closed t; seen t 2 0")
  expect save.verdict == :uncertain
}

test "a backup that was gone too soon makes the verdict uncertain" {
  brief = "created a~; written a~; closed a~"
  save = save_of("{brief}; {overwrite}; removed a~")
  expect rail(save) == "...??.." and save.uninspected == ["a~"]
  expect save_of("{brief}; created t; written t; renamed t a; seen a 2 9; removed a~").verdict
    == :uncertain
}

test "lost events make every moment uncertain" {
  save = save_of("{overwrite}; lost a")
  expect rail(save) == "??" and save.verdict == :uncertain
  expect save.rows.all(row => row.reading is :unknown)
}

test "overlapping saves get their own verdicts, if the other document was inspected" {
  (look, marks) = each(("seen b 2 0", "!?."), ("", "??."))
  save = save_of(
    "have b 2 50; written b; {look}; written a; seen a 1 0; written b; written a; closed b; seen b 2 55; closed a; seen a 1 120"
  )
  expect rail(save) == marks
}

test "a run of writes is one row" {
  save = save_of(
    "written a; seen a 1 0; written a; written a; seen a 1 80; written a; closed a; seen a 1 120"
  )
  expect save.rows.map(row => row.count) == [3, 1, 1]
}

test "a first save is one, however long its temporary file waited for the rename" {
  text = "created t; written t; closed t; wait {each(0, 1000)}; renamed t a; seen a 1 9"
  [:save(save)] = findings(text)[..] else panic("one save")
  expect save.document == "a" and save.method.way == :new_by_rename
}

test "what isn't a save" {
  expect findings("created t; written t; closed t; removed t") == []
  expect findings("have a 1 5; touched a; closed a; seen a 1 5 9") == []
  expect findings("have a 1 5; renamed a b; renamed b a") == []
  expect findings("have a 1 5; removed a") == [:gone("a", :removed, "a")]
  expect findings("have a 1 5; renamed a b") == [:gone("a", :renamed("a"), "b")]
}

test "the first of two quick saves isn't measured against the second" {
  first = "written a; seen a 1 0; written a; seen a 1 30; written a; closed a; seen a 1 30"
  save = save_of("{first}; {overwrite}")
  expect rail(save) == "!????." and save.was_reopened
}

test "nor does its backup vouch for the second" {
  backup = "created a~; written a~; closed a~; seen a~ 2 100"
  expect rail(save_of("{backup}; {overwrite}; {overwrite}")) == "......??."
}

test "a backup from a time when events were lost may be out of date" {
  backup = each("lost a a~; found_late a~", "created a~; written a~; closed a~; lost a a~")
  expect save_of("{backup}; seen a~ 2 100; wait 900; {overwrite}").verdict == :uncertain
}

test "a document that's left empty isn't called safe to read" {
  save = save_of("written a; closed a; seen a 1 0")
  expect save.verdict == :uncertain and save.rows.all(row => row.reading is :unknown)
}

test "nor is an empty file that only tries the name out, as zip's does" {
  trial = "created a; closed a; seen a 1 0; removed a"
  [:save(save)] = findings("{trial}; created t; written t; closed t; renamed t a; seen a 1 120")[..]
    else panic("one save")
  expect save.is_first and save.rows.count(row => row.reading is :complete) == 1
}

test "nor is one that's left shorter, as it is by a saver that's killed after its first write" {
  opening = each("written a; seen a 1 0", "removed a; created a", "renamed a a~; created a")
  inode = if opening.starts_with("written") { 1 } else { 2 }
  save = save_of("{opening}; written a; closed a; seen a {inode} 40")
  expect save.misgiving == :shorter and save.rows.all(row => row.reading is not :complete)
}

test "or shorter than an earlier close left it" {
  expect save_of("{overwrite}; written a; closed a; seen a 1 110").misgiving == :shorter
}

test "or shorter than it was seen to be while it was open" {
  expect save_of("written a; seen a 1 900; written a; closed a; seen a 1 500").misgiving == :shorter
}

test "a shorter document is finished if its saver renames it or drops a backup" {
  save = save_of(
    each(
      "created t; written t; closed t; renamed t a; seen a 2 40",
      "moved_in a; seen a 2 40",
      "renamed a a~; created a; written a; closed a; seen a 2 40; removed a~",
      "created a~; written a~; closed a~; seen a~ 2 100; written a; closed a; seen a 1 40; removed a~",
    )
  )
  expect save.verdict == :safe and save.rows.last()?.reading == :complete
}
