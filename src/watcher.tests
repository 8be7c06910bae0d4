// Renames, swaps, makes and removes folders on a fake disk, between any two steps of the watcher.
// Run it with `--for 2m` after a change to how folders are followed.
import sim
import system { Disks, FakeDisk }
import unix { FakeWatch }
import ./scenes
import ./script
import ./timeline { Finding }
import ./tracker { Tracker }

fn disk() -> FakeDisk {
  var made = FakeDisk.new()
  made.files["top/a"] = "12345".bytes
  made.files["top/sub/b"] = "123".bytes
  made
}

with Fs, Disk, Disks, FileInfo, FileControl = disk(), Watch = FakeWatch.new()

// Returns the events up to the next lull, in words.
fn Watcher.news(edit self) -> List<Text> {
  var all = @poll(1s)
  while not @is_idle() { all.append(@poll(1s)) }
  all.map(event => match event.change {
    :seen(look) => if look.is_regular {
      "{event.name} has {look.size}"
    } else {
      "{event.name} is seen"
    }
    :lost(_) => "lost"
    :listed(_, _) => "{event.name} is listed"
    else => "{event.name} {event.change}"
  })
}

test "it starts with all that's there" {
  var watcher = Watcher.open("top")
  expect watcher.news()
    == ["a found", "sub found", "sub/b found", "sub is seen", "a has 5", "sub/b has 3"]
}

test "even if there's so much that noting it takes a while" {
  start = Clock.monotonic()
  for taken in [0s, 0s, 1s] { Clock.monotonic.answer_next(start + taken) }
  var watcher = Watcher.open("top")
  expect watcher.news().has("a found")
}

test "a renamed folder is still watched, under its new name" {
  var watcher = Watcher.open("top")
  _ = watcher.news()
  io.rename("top/sub", "top/moved")
  io.remove("top/moved/b")
  expect watcher.news() == [
    `sub renamed("moved")`,
    "moved/b removed",
    "sub is listed",
    "moved is listed",
    "moved found_late",
    "moved is seen",
  ]
}

test "after any moves of folders, a change is put under the name that its folder had just then" {
  io.make_folders("top/other")
  io.save("top/other/b", "1")
  var watcher = Watcher.open("top")
  _ = watcher.news()
  for _ in 0..2 {
    (one, other): (Path, Path) = each(("top/sub", "top/other"), ("top/other", "top/sub"))
    if each(true, false) {
      expect io.swap(one, other, durable: false)
    } else {
      io.rename(one, "top/aside", durable: false)
      io.rename("top/aside", one, durable: false)
    }
  }

  name = each("sub/b", "other/b")
  io.remove(path_of("top", name), durable: false)
  expect watcher.news().filter(line => line.ends_with("removed")) == ["{name} removed"]
}

test "a new folder's first files are found by listing it" {
  var watcher = Watcher.open("top")
  _ = watcher.news()
  io.make_folders("top/new")
  io.save("top/new/c", "1")
  expect watcher.news() == ["new created", "new/c found_late", "new is seen", "new/c has 1"]
}

test "after lost events it looks at everything again" {
  var watcher = Watcher.open("top")
  _ = watcher.news()
  Fs.files["top/a"] = "1".bytes
  Watch.emit(-1, :events_lost, false, 0, "")
  news = watcher.news()
  expect news[0] == "lost" and news.has("a has 1")
}

test "it needs a folder" {
  expect Watcher.open("nowhere") fails io.Error { reason: :missing, .. }
  expect Watcher.open("top/a") fails io.Error { reason: :not_folder, .. }
}

test "a subfolder that can't be read is found, but never inspected" {
  Watch.add.answer_next(:ok(1))
  Watch.add.answer_next(:failed(:denied))
  var watcher = Watcher.open("top")
  expect watcher.news() == ["a found", "sub found", "a has 5"]
}

test "it gets a warning, unless it's ignored and the chosen document isn't in it" {
  (rules, warnings) = each(
    (Rules {}, 1),
    (scenes.ignoring("b"), 1),
    (scenes.ignoring("s*/"), 0),
    (Rules { ..scenes.ignoring("sub"), document: "a" }, 0),
    (Rules { ..scenes.ignoring("sub"), document: "sub/b" }, 1),
  )

  Watch.add.answer_next(:ok(1))
  Watch.add.answer_next(:failed(:denied))
  var watcher = Watcher.open("top", rules)
  expect Log.line.calls.size == warnings

  // It's still uninspected, so it may still hold a copy.
  expect watcher.news() == ["a found", "sub found", "a has 5"]
}

// A watch whose turns a test can come between.
type Bench { watcher: Watcher, tracker: Tracker, news: List<unix.Change>? = none }

fn Bench.start() -> Bench {
  sim.set_max_delay(0ms)
  var bench = Bench { watcher: Watcher.open("top"), tracker: Tracker.new(Rules {}) }
  _ = bench.settle(1s)
  bench
}

fn Bench.read(edit self) {
  handle = @watcher.handle
  var news: List<unix.Change> = @news.take() else []
  if tasks.limit_waits(1us, () => Watch.read(handle)) is :ok(changes) { news.extend(changes) }
  @news = news
}

// The rest of a turn, which may come after the disk has changed again.
fn Bench.act(edit self) {
  if @news is none { @read() }
  @watcher.take_in(@news.take() else panic("it has read"))
  for event in @watcher.catch_up() { @tracker.note(event) }
}

fn Bench.settle(edit self, time: Duration) -> List<Finding> {
  for _ in 0..6 {
    @read()
    @act()
    _ = tasks.sleep(time / 6)
  }

  @tracker.take_due(@watcher.now() - feed.hold)
}

// Overwrites these files, and returns a line for each finding.
fn Bench.overwrite(edit self, files: [Text]) -> List<Text> {
  var findings = List<Finding>()
  for name in files {
    file = io.open_to_write(path_of("top", name))
    file.resize(0)
    findings.append(@settle(50ms))
    file.write_at(0, "x".repeat(20))
    file.close()
    findings.append(@settle(4s))
  }

  findings.map(finding => match finding {
    :save(save) => "{save.document}: {save.method.title()}"
    :gone(document, _, _) => "{document} went"
  })
}

test "a folder that's renamed and put back gets no saves, however the renames are read" {
  var bench = Bench.start()
  io.rename("top/sub", "top/sub.old")
  for _ in 0..each(0..4) {
    bench.read()
    bench.act()
  }

  io.rename("top/sub.old", "top/sub")
  expect bench.settle(4s) == []
  expect bench.overwrite(["sub/b"]) == ["sub/b: overwrite in place"]
}

table Spot | folder: Str {
  sub      | "top/sub"
  other    | "top/other"
  free     | "top/free"
  in_sub   | "top/sub/in"
  in_free  | "top/free/in"
  outside  | "away/out"
}

type Chore = rename | swap | make | add_file | clear | rename_over_empty

// What the watcher gets to do before the next chore.
type Turn = sleeps | reads | acts | keeps_up

// The picks choose among the spots that make sense just then.
data Stint { chore: Chore, pick: u8, second_pick: u8, turn: Turn }
type Burst = List<Stint> where 4 <= it.size <= 12

fn Spot.path(self) -> Path { system.any_path(@folder) }

fn Spot.is_free(self) -> Bool {
  not io.exists(@path()) and io.exists(system.any_path(@folder.cut_last('/').0))
}

fn Spot.overlaps(self, other: Spot) -> Bool {
  @folder.starts_with(other.folder) or other.folder.starts_with(@folder)
}

fn pick(spots: [Spot], number: u8) -> Spot? {
  if spots.is_empty() { none } else { spots[Int(number) % spots.size] }
}

fn Stint.perform(self, spots: [Spot], number: Int) {
  fitting = spots.filter(it => if @chore is :make { it.is_free() } else { io.exists(it.path()) })
  spot = pick(fitting, @pick) else return
  apart = spots.filter(it => not it.overlaps(spot))
  match @chore {
    :rename => if pick(apart.filter(it => it.is_free()), @second_pick) is some(to) {
      io.rename(spot.path(), to.path(), durable: false)
    }
    :swap => if pick(apart.filter(it => io.exists(it.path())), @second_pick) is some(to) {
      expect io.swap(spot.path(), to.path(), durable: false)
    }
    :rename_over_empty => {
      empty = apart.filter(it => io.exists(it.path()) and io.list_names(it.path()).is_empty())
      if pick(empty, @second_pick) is some(to) { io.rename(spot.path(), to.path(), durable: false) }
    }
    :make => io.make_folders(spot.path(), durable: false)
    :clear => io.remove_tree(spot.path(), durable: false)
    :add_file => {
      file = io.open_to_write("{spot.path()}/new{number}", durable: false)
      file.write_at(0, "123")
      file.close()
    }
  }
}

fn files_now() -> List<Text> {
  Fs.files.keys().filter_map(path => path.strip_prefix("top/").map(name => "{name}"))
}

// Returns the saves that a burst seemed to make. Each has to be of a file that had that name, and
// each file that's left has to get its own next save, and no other.
fn saves_in(burst: [Stint], spots: [Spot]) -> List<Text> {
  io.make_folders("away")
  io.make_folders("top/other")
  io.save("top/other/c", "1")
  var bench = Bench.start(), existed = Set.of(files_now())
  for number, stint in burst {
    stint.perform(spots, number)
    existed.extend(files_now())
    if stint.turn is :reads | :keeps_up { bench.read() }
    if stint.turn is :acts | :keeps_up { bench.act() }
  }

  saved = script.saves_among(bench.settle(4s)).map(save => copy save.document)
  for name in saved { expect existed.has(name) }
  expect bench.overwrite(files_now()) == files_now().map(name => "{name}: overwrite in place")
  saved
}

test "whatever is done to folders, each save is of a file that was there by that name" (
  burst: Burst,
) {
  _ = saves_in(burst, Spot.all)
}

// Each step is a chore, its two picks and a turn.
test "as in these bursts, which once went wrong" {
  steps = each(
    "make 0 0 reads; make 0 0 reads; make 0 0 keeps_up; swap 0 2 reads",
    "make 2 0 reads; swap 0 0 reads; swap 2 0 reads; swap 0 0 sleeps",
    "make 0 0 acts; swap 0 5 reads; make 0 0 keeps_up; add_file 2 0 sleeps",
    "make 2 0 keeps_up; swap 2 0 keeps_up; add_file 0 0 acts; make 0 0 acts; rename 0 0 keeps_up",
    "make 2 0 sleeps; rename 0 0 sleeps; swap 2 0 sleeps; swap 0 0 keeps_up; swap 0 0 keeps_up; make 5 0 sleeps; swap 0 22 sleeps",
    "make 2 0 sleeps; swap 2 0 sleeps; rename 0 0 keeps_up; swap 0 0 keeps_up; rename 2 1 sleeps; clear 0 0 keeps_up",
    "make 2 0 acts; swap 2 0 reads; swap 22 0 reads; swap 0 5 sleeps; add_file 2 0 acts",
    "make 2 0 sleeps; swap 2 1 sleeps; swap 0 0 keeps_up; swap 1 5 sleeps; add_file 2 0 reads",
    "make 0 0 keeps_up; rename_over_empty 0 0 keeps_up; rename 1 0 keeps_up",
    "rename 0 0 sleeps; rename 0 0 sleeps; make 0 0 acts; rename_over_empty 0 0 reads; rename 0 0 sleeps; clear 5 0 reads; make 0 0 acts",
    "make 1 0 keeps_up; make 0 0 reads; make 0 0 keeps_up; swap 0 2 reads; add_file 0 0 keeps_up; clear 0 0 reads",
  )

  _ = saves_in(steps.split(';').map(step => read_stint(step.words().list())), Spot.all)
}

fn read_stint(words: [Str]) -> Stint {
  Stint {
    chore: Chore.from_name(words[0]) else panic("not a chore"),
    pick: u8(script.number(words[1])),
    second_pick: u8(script.number(words[2])),
    turn: Turn.from_name(words[3]) else panic("not a turn"),
  }
}

test "and merely renaming or swapping the watched ones saves nothing" (burst: Burst) {
  moves = burst.filter(stint => stint.chore is :rename | :swap)
  expect saves_in(moves, Spot.all.filter(spot => spot is not :outside)) == []
}
