// Checks the verdicts against the truth. Two model applications save to a model disk at once, while
// the watcher falls behind at random, and the kernel merges and drops events. It renames no
// folder, and src/watcher.tests does that.
import ./grouping { Rules }
import ./habits { Application, Copying, Habit, Hitch, Lock, Renaming, Small, Way }
import ./patterns { Pattern }
import ./plugins
import ./timeline { Row, Save }
import ./world { Conditions, QueueLimit, Snapshot, Turn, World }

pub type Habits = List<Habit> where 1 <= it.size <= 3
pub type FewHabits = List<Habit> where it.size <= 2

pub table Neighbor | document: Str {
  unrelated        | "book"
  in_subfolder     | "sub/book.txt"
  namesake         | "sub/doc"
  same_stem        | "doc.txt"
}

pub data Story {
  habits: Habits,
  is_new: Bool,  // the document isn't there until its first save
  neighbor: Neighbor,
  neighbor_habits: FewHabits,
  neighbor_delay: Small,
  turns: List<Turn>,
  follows_one: Bool,
}

// A test gets only a few hundred runs, and most mistakes need thousands of stories to show.
pub type Stories = [Story; 16]

pub fn observe(
  story: Story,
  queue_limit: QueueLimit? = none,
  tries_triggers: Bool = false,
  ignored: List<Pattern> = [],
) -> (World, List<Application>) {
  neighbor = story.neighbor.document
  applications: List<Application> = [
    habits.plan("doc", "abcd", 1000, story.habits, exists: not story.is_new),
    habits.plan(neighbor, "wxyz", 981 + story.neighbor_delay * 10, story.neighbor_habits),
  ]

  var files: List<(Text, Text)> = [
    (neighbor, habits.first_version("w")),
    ("sub/readme", "#".repeat(40)),
    habits.scratch_file("a"),
    habits.scratch_file("w"),
  ]

  if not story.is_new { files.push(("doc", habits.first_version("a"))) }
  rules = Rules { document: if story.follows_one { "doc" } else { none }, ignored }
  conditions = Conditions { turns: story.turns, queue_limit, rules, tries_triggers }
  (world.run(files, applications.flat_map(it => it.operations), conditions), applications)
}

// `trusted` is the latest version that was there at the start, or was called safe to read. Every
// file is empty at first, and that's no copy of it.
fn check_crash(application: Application, save: Save, row: Row, truth: Snapshot, trusted: Text?) {
  // The next save may begin while this one's last rows are still being added.
  end = save.rows.last_where(it => it.name == save.document and it.action is not :closed)
    else panic("a save changes its document")
  attempt = application.attempt_at(min(row.at, end.at).ms())
  if row.crash is :dangerous and not save.is_first {
    expect not truth.files.any((_, text) => text == attempt.before or text == attempt.after)
    expect not truth.files.any((_, text) => text == trusted and text != "")
    expect not (truth.files.get(save.document) is some(text) and text.starts_with(attempt.before))
  }

  // The very file that's named has to be the copy, and what a killed save left is none.
  if row.crash is :safe(_) {
    text = truth.files.get(row.witness?.name else "")
    expect text is some(held)
      and ((held == attempt.before and not attempt.starts_torn) or held == attempt.after)
  }

  expect not application.locks.has(row.witness?.name else "")
}

fn check_reading(application: Application, row: Row, truth: Snapshot) {
  attempt = application.attempt_at(truth.time)
  text = truth.files.get(application.document)
  is_whole = (text == attempt.before and not attempt.starts_torn) or text == attempt.after
  match row.reading {
    :complete => expect is_whole
    :incomplete => expect text is not none and not is_whole
    :missing => expect text is none
    :unknown => {}
  }
}

// The old version is the one from before the save's first row, and the new one is there at its end.
fn check_versions(disk: World, application: Application, save: Save) {
  before = disk.text(save.document, save.rows[0].at.ms() - 1)
  after = disk.text(save.document, save.rows[save.rows.size - 1].at.ms())
  for index, row in save.rows {
    if row.reading is not :complete { continue }
    for truth in disk.during(save, index) {
      expect (copy truth.files.get(save.document))
        == if row.is_old_version { before } else { after }
      attempt = application.attempt_at(truth.time)
      expect row.is_old_version or after != before or attempt.after == attempt.before
    }
  }
}

// A dropped event may be the one that began or ended the save, so those near it count too.
fn check_losses(disk: World, save: Save) {
  start = save.rows[0].at.ms()
  end = save.rows[save.rows.size - 1].at.ms()
  if disk.dropped.any(notice => start - 250 <= notice.time <= end + 250) {
    expect save.verdict == :uncertain and save.method.way == :unknown and save.has_lost_events
    expect save.rows.all(row => row.crash is :blind and row.reading is :unknown)
  }

  if disk.dropped.is_empty() {
    expect not save.has_lost_events

    // A swap can't be told from a rename there and back, if its file is replaced before any look.
    // A neighbor's timeline may show just the first half of that, which is the file vanishing.
    has_hidden_swap =
      save.rows.any(row => row.action is :unseen | :vanished and disk.swaps.has(row.at.ms()))
    expect not save.has_unseen_changes or (disk.lags() and has_hidden_swap)
  }
}

fn check(disk: World, application: Application) {
  var trusted = disk.text(application.document, 0)
  for save in disk.saves(application.document) {
    check_losses(disk, save)
    if save.is_first { expect save.verdict != :dangerous }
    if disk.dropped.is_empty() {
      expect save.is_first == (disk.text(save.document, save.rows[0].at.ms() - 1) is none)
    }

    if save.method.backup is not :no_backup {
      backup = "{save.document}.bak"
      expect application.operations.any(it => it.name == backup)
    }

    check_versions(disk, application, save)
    for index, row in save.rows {
      if row.crash is :blind { continue }
      for truth in disk.during(save, index) {
        check_crash(application, save, row, truth, trusted)
        check_reading(application, row, truth)
      }
    }

    last = save.rows[save.rows.size - 1]
    if last.reading is :complete { trusted = disk.text(save.document, last.at.ms()) }
  }
}

test "no verdict is false, however the watcher lags" (stories: Stories) {
  for story in stories {
    (disk, applications) = observe(story)
    expect not disk.saves("doc").is_empty() or story.habits.all(habit => habit.hitch is :dies)
    for application in applications { check(disk, application) }
  }
}

test "or when events are lost" (stories: Stories, queue_limit: QueueLimit) {
  for story in stories {
    (disk, applications) = observe(story, queue_limit)
    for application in applications { check(disk, application) }
  }
}

test "a plugin fares as the table of triggers says" (stories: Stories, queue_limit: QueueLimit?) {
  for story in stories {
    plugins.check(
      observe(story, queue_limit, tries_triggers: true).0,
      observe(story, queue_limit).0,
    )
  }
}

// Watches one application that has the folder to itself, and checks what comes out.
fn watch_alone(chosen: [Habit], turns: [Turn] = []) -> World {
  application = habits.plan("doc", "abcd", 1000, chosen)
  files: List<(Text, Text)> = [("doc", habits.first_version("a"))]
  disk = world.run(files, application.operations, Conditions { turns: copy turns })
  check(disk, application)
  disk
}

// Calling everything uncertain would pass the tests above.
test "a watcher that keeps up finds the danger, and the safety" {
  habit = Habit {
    way: each(Way.truncate, :rename, :swap, :aside, :aside_then_rename, :delete),
    copying: each(Copying.no_copy, :copy_to_backup, :link_to_backup),
    lock: if each(false, true) { Lock.plain } else { none },
    keeps_copy: true,
    sets_length_last: each(false, true),
    size: each(2, 3, 4),
  }

  disk = watch_alone([habit])
  [save] = disk.saves("doc")[..] else panic("there's one save")
  is_safe = disk.snapshots.all(truth => {
    truth.files.any((_, text) => text == "aaa" or text == "b".repeat(habit.size))
  })

  expect save.verdict == if is_safe { :safe } else { :dangerous }

  // Only a document that was written directly and shrank is left in doubt.
  is_doubted = habit.size < 3 and habit.way is :truncate | :delete
  expect save.rows.last()?.reading == if is_doubted { :unknown } else { :complete }
}

test "no interruption makes a half-written document safe to read, within the stated limit" {
  hitch =
    each(Hitch.dies, :stalls(:past_quiet), :is_closed(:past_quiet), :is_closed(:past_patience))
  turn = each(Turn.all)
  for way in Way.all {
    for renaming in Renaming.all {
      for hitch_after in 1..=3 {
        // The next save has a lock, so that its timeline starts with what this one left.
        _ = watch_alone(
          [Habit { way, renaming, hitch, hitch_after }, Habit { way, lock: :plain }],
          [turn],
        )
      }
    }
  }
}
