import ./evidence
import ./script

fn method_of(text: Str) -> Method {
  (past, spans) = script.play(text)
  identify(evidence.gather(past, spans[0], 500ms))
}

// The way of a save that starts with a document of 100 bytes.
fn way(text: Str) -> Way { method_of("have a 1 100; {text}").way }

const temporary = "created x.tmp; written x.tmp; closed x.tmp"
const direct = "created a; written a; closed a"

test "first saves" {
  expect method_of(direct).way == :new_file
  expect method_of("{temporary}; renamed x.tmp a").way == :new_by_rename
}

test "saves in place" {
  expect way("written a; closed a; seen a 1 90") == :overwrite
  expect way("written a; seen a 1 0; written a; closed a; seen a 1 120") == :overwrite
  expect way("written a; closed a; seen a 1 120") == :overwrite_or_append
}

test "saves that replace the file" {
  expect way("{temporary}; renamed x.tmp a") == :rename_over
  expect way("{temporary}; swapped x.tmp a; removed x.tmp") == :swap
  expect way("renamed a a~; {direct}") == :aside_then_write
  expect way("{temporary}; renamed a a~; renamed x.tmp a") == :aside_then_rename
  expect way("removed a; {direct}") == :delete_then_write
  expect way("{temporary}; removed a; renamed x.tmp a") == :delete_then_rename
  expect way("moved_in a") == :move_in
}

test "backups are named, and locks aren't" {
  overwrite = "written a; closed a; seen a 1 90"
  expect method_of("have a 1 100; created a~; written a~; closed a~; {overwrite}").title()
    == "copy to a backup, then overwrite in place"
  expect method_of("have a 1 100; created a~; seen a~ 1 100; {overwrite}").backup == :linked
  expect method_of("have a 1 100; created a.lock; written a.lock; {overwrite}").backup == :no_backup
}

test "nor is another document's backup" {
  backup = "created a.md.bak; written a.md.bak; closed a.md.bak"
  saving = "written a.txt; closed a.txt"
  expect method_of("have a.txt 1 100; have a.md 2 70; {backup}; {saving}").backup == :no_backup
}

test "no method is named if events are missing" {
  expect way("written a; lost a; closed a") == :unknown
  expect way("closed a; seen a 1 100 7") == :unknown
}
