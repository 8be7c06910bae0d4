import io
import system { Disks, FakeDisk, FakeStdout }
import unix { FakeWatch }
import ./scenes

fn disk() -> FakeDisk {
  var made = FakeDisk.new()
  for name in ["a", "b"] {
    made.files["top/{name}"] = "{name.repeat(if name == "a" { 50 } else { 70 })}".bytes
  }

  made
}

with Fs, Disk, Disks, FileInfo, FileControl = disk(),
  Watch = FakeWatch.new(),
  Stdout, Console = FakeStdout.new()

fn pause(time: Duration = 40ms) { _ = tasks.sleep(time) }

fn watched(work: concurrent fn()) -> Text {
  var session = Session.start("top", Rules {})
  tasks.cancel_when(() => session.run(), work)
  session.tally.summary()
}

fn overwrite(path: Path, size: Int) {
  pause()
  {
    file = io.open_to_write(path)
    file.resize(0)
    for part in 0..2 {
      pause()
      file.write_at(part * size, "x".repeat(size))
    }

    pause()
    file.close()  // The fake disk doesn't report the close of a file that's only dropped.
  } catch _ {
    panic("the disk works")
  }
}

fn delete_and_write(path: Path, size: Int) {
  io.remove(path) catch _ { panic("the disk works") }
  overwrite(path, size)
}

test "two applications save at the same time" {
  // If b ends up shorter than it was, and than a, then a may be its draft.
  (size, counts) = each((8, "1          0"), (40, "0          1"))
  summary = watched(() => {
    _ = tasks.all(() => overwrite("top/a", 31), () => delete_and_write("top/b", size))
  })

  expect summary == """
    2 saves in all
    safe  uncertain  dangerous  document  method
       0          {counts}  b         delete the original, and write a new file
       0          0          1  a         overwrite in place
    """
}

test "a save is reported without waiting for the end, even after old events are forgotten" {
  _ = watched(() => {
    for round in 1..=3 {
      overwrite("top/a", 30 + round)
      pause(3100ms)
      expect Stdout.out.utf8_lossy().lines().count(line => line.contains("DANGEROUS")) == round
      pause(5m)
    }
  })
}

test "the watch ends by itself if its folder's path leads elsewhere, though no event says so" {
  io.make_folders("project/docs")
  var session = Session.start("project/docs", Rules {})
  io.rename("project", "old")
  if each(false, true) { io.make_folders("project/docs") }
  tasks.cancel_when(() => session.run(), () => pause(2s))
  expect session.has_lost_folder()
}

test "a log that stays open is shown once" {
  summary = watched(() => {
    {
      file = io.open_to_write("top/a")
      for _ in 0..3 {
        file.add("line")
        pause(10s)
      }
    } catch _ {
      panic("the disk works")
    }
  })

  expect summary.starts_with("3 saves")
  expect Stdout.out.utf8_lossy().lines().count(line => line.starts_with("Save")) == 1
}

test "lost events are announced at once, and spoil the save around them" {
  summary = watched(() => {
    overwrite("top/a", 31)
    Watch.emit(-1, :events_lost, false, 0, "")
    pause()
    expect Stdout.out.utf8_lossy().starts_with("Events were lost.")
  })

  expect summary.ends_with("0          1          0  a         unknown")
}

test "events that are lost at any time in the watch leave a trigger only to be tried" {
  is_loss_first = each(true, false)
  var session = Session.start("top", Rules {}, tries_triggers: true)
  tasks.cancel_when(
    () => session.run(),
    () => {
      if is_loss_first { Watch.emit(-1, :events_lost, false, 0, "") }
      pause(5m)
      _ = tasks.all(() => overwrite("top/a", 31), () => overwrite("top/b", 41))
      pause(5m)
      if not is_loss_first { Watch.emit(-1, :events_lost, false, 0, "") }
      pause()
    },
  )

  expect session.trigger_reports().size == 2
  for text in session.trigger_reports() {
    expect text.contains("1      0       0          0  close\n")
    expect text.ends_with("Advice: try close, but check what you read")
  }
}

test "saves are numbered and counted without an ignored file that's saved at the same time" {
  var session = Session.start("top", scenes.ignoring("a"), tries_triggers: true)
  tasks.cancel_when(
    () => session.run(),
    () => {
      for size in [41, 42] {
        _ = tasks.all(() => overwrite("top/a", size - 10), () => overwrite("top/b", size))
        pause(4s)
      }
    },
  )

  titles = Stdout.out.utf8_lossy()
    .lines()
    .filter(line => line.starts_with("Save"))
    .map(line => "{line.cut(',').0}")
  expect titles == ["Save 1: b", "Save 2: b"]
  expect session.tally.summary() == """
    2 saves in all
    safe  uncertain  dangerous  document  method
       0          0          2  b         overwrite in place
    """
  expect session.trigger_reports().map(text => "{text.cut(',').0}") == ["Triggers for b"]
}
