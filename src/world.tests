// A model disk whose contents a test can read, and a kernel that merges and drops its events. The
// real Feed and Tracker watch it, and fall behind as the test chooses.
import unix { ChangeKind }
import ./events { Look }
import ./feed { Feed }
import ./grouping { Rules }
import ./listener { Scorecard }
import ./names
import ./script
import ./timeline { Finding, Save }
import ./tracker { Tracker }

pub type Call =
  | create
  | write(at: Int, bytes: Text)
  | resize(Int)
  | change_unheard  // as through a memory map
  | close
  | remove  // if it's there
  | rename(to: Text)
  | swap(other: Text)
  | link(to: Text)
  | move_in(text: Text)  // from outside the folder
  | make_folder
  | resize_nameless  // by a handle to a file that has lost this name, or never had it

// One system call. Times are in milliseconds, and no two calls share one.
pub data Operation { time: Int, name: Text, call: Call }

// What the watcher does after an operation. If it's overtaken, it reads the kernel's queue, and the
// next operation comes before it gets to look at the files.
pub type Turn = runs | sleeps | is_overtaken

// How many events the kernel's queue holds, if it's short enough for a save to overflow it.
pub type QueueLimit = Int where 2 <= it <= 8

pub data Conditions {
  turns: List<Turn> = [],
  queue_limit: QueueLimit? = none,
  rules: Rules = Rules {},
  links: List<(Text, Text)> = [],  // each first file that has a second name, and that name
  tries_triggers: Bool = true,
}

pub data Notice { time: Int, name: Text, kind: ChangeKind, move_id: Int, is_folder: Bool }

// What every file held, from this time until the next snapshot.
pub data Snapshot { time: Int, files: Map<Text, Text> }

// Unlike an inode's number, a serial number is never reused.
type Content { text: Text, modified: Int, serial: Int }

type Disk { inodes: Map<Text, Int> = Map(), contents: Map<Int, Content> = Map(), made: Int = 0 }

pub type World {
  pub readonly snapshots: List<Snapshot> = [],
  pub readonly notices: List<Notice> = [],  // what a plugin that keeps up would get
  pub readonly dropped: List<Notice> = [],
  pub readonly swaps: List<Int> = [],  // their times
  pub readonly findings: List<Finding> = [],
  conditions: Conditions,
  now: Int = 0,
  disk: Disk = Disk {},
  first_serials: Map<Text, Int> = Map(),
  closes: Map<Text, List<Int>> = Map(),  // of each name's first file, once it has had the name
  folders: List<Text> = [],
  watched: Set<Text> = Set(),
  queue: List<Notice> = [],
  has_overflowed: Bool = false,
  read_at: Int? = none,  // when the watcher read the queue, if it has yet to look at the files
  feed: Feed = Feed.new(),
  tracker: Tracker,
}

// The watch begins with these files, and goes on for a while after the last operation.
pub fn run(files: [(Text, Text)], operations: [Operation], conditions: Conditions) -> World {
  var world = World {
    conditions,
    tracker: Tracker.new(conditions.rules, conditions.tries_triggers),
  }

  for (name, text) in files {
    world.disk.create(name, text, 0)
    if name.cut_last('/') is (folder, some(_)) { world.folders.push_unique("{folder}") }
  }

  for (name, link) in conditions.links { world.disk.inodes[link] = world.disk.inodes[name] }
  world.list("", is_late: false)
  world.take_snapshot()
  turns = conditions.turns
  for index, operation in operations.sorted_by(operation => operation.time) {
    world.wait_until(operation.time)
    world.perform(operation.name, operation.call)
    world.take_snapshot()
    world.look()
    turn = if turns.is_empty() { Turn.runs } else { turns[index % turns.size] }
    if turn is not :sleeps { world.read() }
    if turn is :runs { world.look() }
  }

  world.wait_until(world.now + 4000)
  world.findings.append(world.tracker.take_all())
  world
}

pub fn World.lags(self) -> Bool { @conditions.turns.any(turn => turn is not :runs) }

pub fn World.all_saves(self) -> List<Save> { script.saves_among(@findings) }

pub fn World.saves(self, document: Str) -> List<Save> {
  @all_saves().filter(save => save.document == document)
}

pub fn World.scorecards(self) -> List<Scorecard> { @tracker.scorecards() }

pub fn World.closes_of_first_file(self, name: Str) -> List<Int> { copy @closes.get(name) else [] }

// Returns the states that the disk was in, from `start` until just before `end`.
pub fn World.between(self, start: Int, end: Int) -> [Snapshot] {
  first = @snapshots.partition_point(snapshot => snapshot.time <= start) - 1
  @snapshots[first..max(first, @snapshots.partition_point(snapshot => snapshot.time < end))]
}

// Returns the states of the disk that a row speaks for.
pub fn World.during(self, save: Save, index: Int) -> [Snapshot] {
  start = save.rows[index].at.ms()
  @between(start, save.rows.get(index + 1)?.at.ms() else (start + 1))
}

pub fn World.text(self, name: Str, time: Int) -> Text? {
  copy @between(time, time + 1)[0].files.get(name)
}

// Inode numbers are reused at once, as on ext4.
fn Disk.create(edit self, name: Str, text: Str, now: Int) {
  var inode = 1
  while @inodes.values().has(inode) { inode += 1 }
  @inodes[name] = inode
  @made += 1
  @contents[inode] = Content { text, modified: now, serial: @made }
}

fn Disk.text(self, name: Str) -> Text { @contents[@inodes[name]].text }

fn Disk.serial(self, name: Str) -> Int { @contents[@inodes[name]].serial }

fn Disk.look(self, name: Str) -> Look {
  inode = @inodes.get(name) else return Look { ..script.look(0, 0), is_regular: false }
  script.look(inode, @contents[inode].text.size, @contents[inode].modified)
}

fn World.take_snapshot(edit self) {
  files = Map.of(@disk.inodes.keys(), name => (name, @disk.text(name)))
  @snapshots.push(Snapshot { time: @now, files })
}

// Nothing is known of a new folder's files until the watcher has got to it.
fn World.is_in_view(self, name: Str) -> Bool {
  (folder, some(_)) = name.cut_last('/') else return true
  @watched.has(folder)
}

fn World.perform(edit self, name: Str, call: Call) {
  for known in @disk.inodes.keys().filter(known => @is_in_view(known)) {
    _ = @first_serials.get_or_insert(known, @disk.serial(known))
  }

  match call {
    :create => {
      @disk.create(name, "", @now)
      @notify(name, :created)
    }
    :write(at, bytes) => {
      before = @disk.text(name)
      @set(name, "{before[..at]}{bytes}{before[min(at + bytes.size, before.size)..]}")
    }
    :resize(size) => @set(name, @disk.text(name).first_bytes(size))
    :change_unheard => @disk.contents[@disk.inodes[name]].modified = @now
    :close => {
      for first_name, serial in @first_serials {
        if serial == @disk.serial(name) { @closes.get_or_insert(first_name, []).push(@now) }
      }

      @notify(name, :closed_after_write)
    }
    :remove => if @disk.inodes.swap_remove(name) is not none { @notify(name, :removed) }
    :rename(to) if @folders.has(name) => @rename_folder(name, to)
    :rename(to) => {
      @disk.inodes[to] = @disk.inodes.swap_remove(name) else panic("it's there")
      @notify_move(name, to, @now * 2)
    }
    :swap(other) => {
      @swaps.push(@now)
      moving = @disk.inodes[name]
      @disk.inodes[name] = @disk.inodes[other]
      @disk.inodes[other] = moving
      @notify_move(name, other, @now * 2)
      @notify_move(other, name, @now * 2 + 1)
    }
    :link(to) => {
      @disk.inodes[to] = @disk.inodes[name]
      @notify(to, :created)
    }
    :move_in(text) => {
      @disk.create(name, text, @now)
      @notify(name, :moved_here, @now * 2)
    }
    :resize_nameless => @notify(name, :written)
    :make_folder => if not @folders.has(name) {
      @folders.push(name)
      @notify(name, :created)
    }
  }
}

// It has no subfolders, and its watch goes with it.
fn World.rename_folder(edit self, from: Str, to: Str) {
  for name in @disk.inodes.keys().filter(name => names.is_below(name, from)) {
    @disk.inodes["{to}{name.trim_prefix(from)}"] =
      @disk.inodes.swap_remove(name) else panic("it's there")
  }

  @folders.push(to)
  @notify_move(from, to, @now * 2)
  @folders.retain(folder => folder != from)
  if @watched.swap_remove(from) { @watched.add(to) }
}

fn World.set(edit self, name: Str, take text: Text) {
  @disk.contents[@disk.inodes[name]] = Content { text, modified: @now, serial: @disk.serial(name) }
  @notify(name, :written)
}

fn World.notify_move(edit self, from: Str, to: Str, move_id: Int) {
  @notify(from, :moved_away, move_id)
  @notify(to, :moved_here, move_id)
}

fn World.notify(edit self, name: Str, kind: ChangeKind, move_id: Int = 0) {
  if not @is_in_view(name) { return }
  notice = Notice { time: @now, name, kind, move_id, is_folder: @folders.has(name) }
  @notices.push(notice)
  if @conditions.queue_limit is some(limit) and @queue.size >= limit { @has_overflowed = true }
  if @has_overflowed {
    @dropped.push(notice)
  } else if not (@queue.last() is some(last) and Notice { ..last, time: @now } == notice) {
    @queue.push(notice)
  }
}

// The watcher catches up whenever the applications pause.
fn World.wait_until(edit self, time: Int) {
  while time - @now > 100 {
    for _ in 0..3 {
      @look()
      @read()
    }

    @look()
    @now += 100
  }

  @now = time
}

// Each event gets the time when it really happened, so that a row can be set beside the truth.
fn World.read(edit self) {
  @read_at = @now
  for notice in replace(edit @queue, []) {
    at = Duration.from_ms(notice.time)
    @feed.add_change(at, notice.name, notice.kind, notice.is_folder, notice.move_id)
    if notice.is_folder and notice.kind is :moved_here { @list(notice.name, is_late: true) }
  }

  if replace(edit @has_overflowed, false) {
    @feed.add_loss(Duration.from_ms(@now), Set.of(@disk.inodes.keys() + @folders))
    @list("", is_late: true)
  }

  for folder in @folders.filter(folder => not @watched.has(folder)) { @list(folder, is_late: true) }
}

fn World.list(edit self, top: Str, is_late: Bool) {
  for name in @folders + @disk.inodes.keys() {
    if top != "" and name != top and not names.is_below(name, top) { continue }
    @feed.add_found(Duration.from_ms(@now), name, @folders.has(name), is_late)
    if @folders.has(name) {
      @watched.add(name)
      @feed.want(name)
    }
  }
}

fn World.look(edit self) {
  read_at = @read_at.take() else return
  arrived = @feed.catch_up(Duration.from_ms(@now), name => {
    if @disk.inodes.has(name) or @folders.has(name) { @disk.look(name) } else { none }
  })

  for event in arrived { @tracker.note(event) }
  @findings.append(@tracker.take_due(Duration.from_ms(read_at) - feed.hold))
}
