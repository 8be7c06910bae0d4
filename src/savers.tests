import system { Disks, FakeDisk, FakeStdout }
import unix { FakeWatch }
import ./grouping { Rules }
import ./session { Session }

with Fs, Disk, Disks, FileInfo, FileControl = FakeDisk.new(),
  Watch = FakeWatch.new(),
  Stdout, Console = FakeStdout.new()

test "each saver adds its line, and leaves nothing else behind" {
  saver = each(Saver.all)
  save(saver, "top", 0s)
  before = io.read_text("top/imitation.txt")
  save(saver, "top", 0s)
  expect io.read_text("top/imitation.txt") == "{before}Saved by {saver.name}.\n"
  expect io.list_names("top") == [document]
}

table expected(saver: Saver) -> Str {
  :overwrite or :locked => "0 0 1 imitation.txt overwrite in place"
  :backup               => "1 0 0 imitation.txt copy to a backup, then overwrite in place"
  :linked               => "0 0 1 imitation.txt hard-link a backup, then overwrite in place"
  :rename               => "1 0 0 imitation.txt write a temporary file, and rename it over the original"
  :swap                 => "1 0 0 imitation.txt write a temporary file, and swap it with the original"
  :aside                => "1 0 0 imitation.txt move the original aside, and write a new file"
  :delete               => "0 0 1 imitation.txt delete the original, and write a new file"
}

test "the watcher works out what each saver did" {
  saver = each(Saver.all)
  create_document("top")
  var watch = Session.start("top", Rules {})
  tasks.cancel_when(
    () => watch.run(),
    () => {
      save(saver, "top", 40ms) catch _ { panic("the disk works") }
    },
  )
  [_, _, line] = watch.tally.summary().lines()[..] else panic("there's one kind of save")
  expect line.words().list().join(" ") == expected(saver)
}

test "and what to wait for with each, if it's asked" {
  saver = each(Saver.all)
  is_asked = each(true, false)
  create_document("top")
  var watch = Session.start("top", Rules {}, tries_triggers: is_asked)
  tasks.cancel_when(
    () => watch.run(),
    () => {
      save(saver, "top", 40ms) catch _ { panic("the disk works") }
    },
  )
  advice = if saver is :rename | :swap { "Advice: use rename" } else { "Advice: use close" }
  reports = watch.trigger_reports()
  expect if is_asked {
    reports.size == 1 and reports[0].ends_with(advice)
  } else {
    reports.is_empty()
  }
}
