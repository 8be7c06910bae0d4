// Checks the verdicts against the truth. A model application saves to a model disk whose contents
// the test can read, while the watcher falls behind at random, and the kernel merges and drops
// events.
import unix { ChangeKind }
import ./events { Look }
import ./feed { Feed }
import ./grouping { Rules }
import ./script
import ./timeline { Finding, Save }
import ./tracker { Tracker }

type Way = truncate | overwrite | append | rename | swap | aside | aside_then_rename | delete
type Copying = no_copy | copy_to_backup | copy_to_any_name | link_to_backup
type Small = Int where 1 <= it <= 4

data Habit {
  way: Way,
  copying: Copying,
  has_lock: Bool,
  keeps_copy: Bool,
  sets_length_last: Bool,
  size: Small,
  pauses: Bool,
}

data Notice { time: Int, name: Text, kind: ChangeKind, move_id: Int }

// What a crash or a reader would really have found.
data Truth { has_copy: Bool, has_old_bytes: Bool, is_readable: Bool }

type World {
  contents: Map<Int, Text> = Map(),  // by inode
  inodes: Map<Text, Int> = Map(),
  versions: List<Text> = [],  // the old one and the new one
  truths: List<Truth> = [],   // by the millisecond
  queue: List<Notice> = [],
  queue_limit: Int,
  has_overflowed: Bool = false,
  turns: List<Bool>,  // whether the watcher gets to run, after each operation in turn
  feed: Feed = Feed.new(),
  tracker: Tracker = Tracker.new(Rules { document: "doc" }),
  findings: List<Finding> = [],
}

fn World.now(self) -> Duration { Duration.from_ms(@truths.size) }
fn World.text(self, name: Str) -> Text { @contents[@inodes[name]] }

fn World.notify(edit self, name: Str, kind: ChangeKind, move_id: Int = 0) {
  if @queue.last() is some(last)
      and (last.name, last.kind, last.move_id) == ("{name}", kind, move_id) {
    return
  }

  if @queue.size >= @queue_limit { @has_overflowed = true }
  if not @has_overflowed {
    @queue.push(Notice { time: @truths.size, name, kind, move_id })
  }
}

// Ends an operation.
fn World.tick(edit self) {
  texts = @inodes.keys().map(name => @text(name))
  @truths.push(Truth {
    has_copy: texts.any(text => @versions.has(text)),
    has_old_bytes: texts.any(text => text.starts_with(@versions[0])),
    is_readable: @inodes.has("doc") and @versions.has(@text("doc")),
  })

  if @turns.is_empty() or @turns[@truths.size % @turns.size] { @watch() }
}

fn World.look(self, name: Str) -> Look? { script.look(try @inodes.get(name), @text(name).size) }

// Each event gets the time when it really happened, so that a row can be set beside the truth.
fn World.watch(edit self) {
  for notice in replace(edit @queue, []) {
    @feed.add_change(Duration.from_ms(notice.time), notice.name, notice.kind, false, notice.move_id)
  }

  if replace(edit @has_overflowed, false) {
    @feed.add_loss(@now(), Set.of(@inodes.keys()))
    for name in @inodes.keys() { @feed.add_found(@now(), name, false, is_late: true) }
  }

  looks = Map.of(@inodes.keys(), name => (name, @look(name)))
  for event in @feed.catch_up(@now(), name => looks.get(name) else none) { @tracker.note(event) }
  @findings.append(@tracker.take_due(@now() - feed.hold))
}

fn World.rest(edit self, ms: Int) {
  for _ in 0..3 { @watch() }
  for _ in 0..ms { @truths.push(@truths[@truths.size - 1]) }
  @watch()
}

// Inode numbers are reused at once, as on ext4.
fn World.create(edit self, name: Str) {
  var inode = 1
  while @inodes.values().has(inode) { inode += 1 }
  @inodes[name] = inode
  @contents[inode] = ""
  @did(name, :created)
}

fn World.did(edit self, name: Str, kind: ChangeKind) {
  @notify(name, kind)
  @tick()
}

fn World.set(edit self, name: Str, text: Str) {
  @contents[@inodes[name]] = text
  @did(name, :written)
}

// Writes one byte at a time, over whatever is there.
fn World.fill(edit self, name: Str, text: Str, sets_length: Bool, start: Int = 0) {
  for end in start + 1..=text.size {
    before = @text(name)
    @set(name, "{text[..end]}{before[min(end, before.size)..]}")
  }

  if sets_length or @text(name) != text { @set(name, text) }
  @did(name, :closed_after_write)
}

fn World.write_new(edit self, name: Str, text: Str, sets_length: Bool = false) {
  @remove(name)
  @create(name)
  @fill(name, text, sets_length)
}

fn World.remove(edit self, name: Str) {
  if @inodes.swap_remove(name) is not none { @did(name, :removed) }
}

fn World.rename(edit self, from: Str, to: Str, swaps: Bool = false) {
  moving = @inodes[from]
  if swaps { @inodes[from] = @inodes[to] } else { @inodes.swap_remove(from) }
  @inodes[to] = moving
  move_id = @truths.size * 2
  @notify(from, :moved_away, move_id)
  @notify(to, :moved_here, move_id)
  if swaps {
    @notify(to, :moved_away, move_id + 1)
    @notify(from, :moved_here, move_id + 1)
  }

  @tick()
}

fn World.save(edit self, habit: Habit, letter: Str) {
  before = @text("doc")
  after = "{if habit.way is :append { before[..] } else { "" }}{letter.repeat(habit.size)}"
  @versions = [before, after]
  if habit.has_lock { @write_new("doc.lock", "#".repeat(before.size)) }
  copy_name = if habit.copying is :copy_to_any_name { "elsewhere" } else { "doc.bak" }
  match habit.copying {
    :no_copy => {}
    :copy_to_backup | :copy_to_any_name => @write_new(copy_name, before)
    :link_to_backup => {
      @remove(copy_name)
      @inodes[copy_name] = @inodes["doc"]
      @did(copy_name, :created)
    }
  }

  if habit.way is :rename | :swap | :aside_then_rename {
    @write_new("x1", after, habit.sets_length_last)
  }

  if habit.way is :aside | :aside_then_rename { @rename("doc", "doc~") }
  if habit.way is :truncate { @set("doc", "") }
  match habit.way {
    :truncate | :overwrite => @fill("doc", after, habit.sets_length_last)
    :append => @fill("doc", after, habit.sets_length_last, start: before.size)
    :rename | :aside_then_rename => @rename("x1", "doc")
    :swap => @rename("x1", "doc", swaps: true)
    :aside | :delete => @write_new("doc", after, habit.sets_length_last)
  }

  for name in ["x1", "doc~", "doc.lock"] { @remove(name) }
  if not habit.keeps_copy { @remove(copy_name) }
  if habit.pauses { @rest(600) }
}

// Saves once for each habit, and returns the world and what the watcher made of it.
fn observe(habits: [Habit], turns: [Bool], queue_limit: Int) -> (World, List<Save>) {
  var world = World { turns: copy turns, queue_limit, versions: ["aaa"] }
  world.inodes["doc"] = 1
  world.contents[1] = "aaa"
  world.feed.add_found(0s, "doc", false, is_late: false)
  world.tick()
  world.rest(600)
  for index, habit in habits { world.save(habit, "bcd"[index..index + 1]) }
  world.rest(600)

  findings = world.findings + world.tracker.take_all()
  saves = findings.filter_map(finding => if finding is :save(save) { save } else { none })
  (world, saves)
}

fn check(world: World, save: Save) {
  for index, row in save.rows {
    start = row.at.ms()
    for time in start..(save.rows.get(index + 1)?.at.ms() else (start + 1)) {
      if row.crash is :blind { break }
      truth = world.truths[time]
      if row.crash is :dangerous { expect not truth.has_copy and not truth.has_old_bytes }
      if row.crash is :safe(_) { expect truth.has_copy }
      if row.reading is :complete { expect truth.is_readable }
      if row.reading is :missing | :incomplete { expect not truth.is_readable }
    }

    expect row.witness?.name != "doc.lock"
  }
}

type Habits = List<Habit> where 1 <= it.size <= 3

test "no verdict is false, however the watcher lags" (habits: Habits, turns: List<Bool>) {
  (world, saves) = observe(habits, turns, queue_limit: 1000)
  expect not saves.is_empty()
  for save in saves { check(world, save) }
}

test "or when events are lost" (habits: Habits, turns: List<Bool>, room: Small) {
  (world, saves) = observe(habits, turns, queue_limit: room * 2)
  for save in saves { check(world, save) }
}

// Calling everything uncertain would pass the tests above.
test "a watcher that keeps up finds the danger, and the safety" {
  habit = Habit {
    way: each(Way.truncate, :rename, :swap, :aside, :aside_then_rename, :delete),
    copying: each(Copying.no_copy, :copy_to_backup, :link_to_backup),
    has_lock: each(false, true),
    keeps_copy: true,
    sets_length_last: each(false, true),
    size: each(2, 3, 4),
    pauses: true,
  }

  (world, saves) = observe([habit], [], queue_limit: 1000)
  expect saves.size == 1
  expect saves[0].verdict
    == if world.truths.all(truth => truth.has_copy) { :safe } else { :dangerous }
}
