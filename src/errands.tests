// Checks the reports against the truth, for whole-file operations in any order. The applications in
// src/truth.tests keep to a method, so the sequences that nobody planned are tried here. Run it
// with `--for 5m` after a change to how a save is found or judged.
import ./habits { Small }
import ./pauses { Pause }
import ./plugins
import ./timeline { Row, Save }
import ./world { Call, Conditions, Operation, Snapshot, Turn, World }

table Place | file: Str {
  document  | "doc"
  temporary | "t"
  elsewhere | "keep"
}

const backup = "doc.bak"

type Writing = in_place | afresh | touched_first | tried_first | left_open

// A backup is known by its name and size, so only the document's own contents are given that name.
type Task =
  | write(Place, Small, Writing)
  | duplicate(from: Place, to: Place, Writing)
  | rename(from: Place, to: Place)
  | remove(Place)
  | link(from: Place, to: Place)
  | back_up
  | link_backup
  | empty_backup
  | move_aside
  | restore

data Errand { task: Task, rest: Pause }
type Errands = List<Errand> where it.size <= 7

// Turns errands into system calls, and skips those that make no sense just then.
type User {
  operations: List<Operation> = [],
  holders: Map<Text, Int> = Map.of_pairs([("doc", 0)]),  // each name's place in `texts`
  texts: List<Text> = ["aaa"],
  pauses: List<Int> = [],  // the times between errands, when every file is whole
  has_left_open: Bool = false,
  now: Int = 1000,
}

fn User.call(edit self, name: Str, take call: Call) {
  @operations.push(Operation { time: @now, name, call })
  @now += 2
}

fn User.remove(edit self, name: Str) {
  if @holders.swap_remove(name) is not none { @call(name, :remove) }
}

fn User.write(edit self, name: Str, text: Str, writing: Writing) {
  if writing is :afresh | :touched_first | :tried_first { @remove(name) }
  if @holders.get(name) is some(id) {
    @texts[id] = text
    @call(name, :resize(0))
  } else {
    @holders[name] = @texts.size
    @texts.push(text)
    @call(name, :create)
    if writing is :touched_first { @call(name, :close) }
    if writing is :tried_first {
      for call in [Call.close, :remove, :create] { @call(name, call) }
    }
  }

  for at in 0..text.size { @call(name, :write(at, text[at..at + 1])) }
  if writing is :left_open and @holders.get(name) != @holders.get("doc") {
    @has_left_open = true
  } else {
    @call(name, :close)
  }
}

fn User.can_move(self, from: Str, to: Str) -> Bool {
  @holders.has(from) and @holders.get(from) != @holders.get(to)
}

fn User.duplicate(edit self, from: Str, to: Str, writing: Writing) {
  if @can_move(from, to) { @write(to, @texts[@holders[from]], writing) }
}

fn User.rename(edit self, from: Str, to: Str) {
  if not @can_move(from, to) { return }
  @holders[to] = @holders.swap_remove(from) else panic("it's there")
  @call(from, :rename(to))
}

// No watcher can tell that a name was a link if it's gone before any look, so this waits for one.
fn User.link(edit self, from: Str, to: Str) {
  if not @can_move(from, to) { return }
  @remove(to)
  @holders[to] = @holders[from]
  @call(from, :link(to))
  @pauses.push(@now - 1)
  @now += 200
}

fn plan(errands: [Errand]) -> User {
  var user = User {}
  for index, errand in errands {
    letter = "bcdefgh"[index..index + 1]
    match errand.task {
      :write(place, size, writing) => user.write(place.file, letter.repeat(size), writing)
      :duplicate(from, to, writing) => user.duplicate(from.file, to.file, writing)
      :rename(from, to) => user.rename(from.file, to.file)
      :remove(place) => user.remove(place.file)
      :link(from, to) => user.link(from.file, to.file)
      :link_backup => user.link("doc", backup)
      :empty_backup => if user.holders.has(backup) { user.write(backup, "", :in_place) }
      :back_up => user.duplicate("doc", backup, :afresh)
      :move_aside => user.rename("doc", backup)
      :restore => user.rename(backup, "doc")
    }

    user.pauses.push(user.now - 1)
    user.now += errand.rest.ms
  }

  user
}

// Returns what the document held before a save, and after each errand that the save has a part of.
fn versions(disk: World, user: User, save: Save) -> List<Text> {
  start = save.rows[0].at.ms()
  last = save.rows[save.rows.size - 1].at.ms()
  end = user.pauses.first_where(time => time > last) else last
  times = user.pauses.filter(time => start <= time <= end) + [start - 1]
  times.filter_map(time => disk.text("doc", time))
}

fn check_row(save: Save, row: Row, truth: Snapshot, whole: [Text]) {
  // Every file is empty at first, and that's no copy of a version that a later errand empties.
  if row.crash is :dangerous and not save.is_first {
    expect not truth.files.any((_, text) => text != "" and whole.has(text))
  }

  if row.crash is :safe(_) {
    expect truth.files.get(row.witness?.name else "") is some(text) and whole.has(text)
  }

  if row.reading is :complete {
    expect truth.files.get("doc") is some(text) and whole.has(text)
  }

  if row.reading is :missing { expect not truth.files.has("doc") }
}

// Whenever an errand changes what the document holds, there's a report of that time. But a name
// that comes and goes may be a temporary one, and a file that's never closed finishes no save.
fn check_coverage(disk: World, user: User) {
  if user.has_left_open or user.operations.any(it => it.call == :link("doc")) { return }
  gaps = user.pauses.filter(time => disk.text("doc", time) is none)
  var start = 0
  for end in user.pauses {
    is_passing = gaps.any(gap => gap < end) and gaps.any(gap => gap > end)
    if (disk.text("doc", start), disk.text("doc", end)) is (some(before), some(after))
        and before != after
        and not is_passing {
      expect disk.saves("doc").any(save => save.rows.any(row => start < row.at.ms() < end))
    }

    start = end
  }
}

// And whatever new text the document ends with, some save was seen to write it, under some name.
fn check_last_version(disk: World, user: User) {
  text = disk.text("doc", user.now) else return
  if text is "" | "aaa" or user.has_left_open or user.operations.any(it => it.call is :link(_)) {
    return
  }

  expect Place.all.flat_map(place => disk.saves(place.file)).any(save => {
    save.rows.any(row => disk.text(save.document, row.at.ms()) == text)
  })
}

// The document is there at the start, and the errands take less than a minute, so there's always a
// version to lose.
fn check(errands: [Errand], turns: [Turn]) {
  user = plan(errands)
  disk = world.run([("doc", "aaa")], user.operations, Conditions { turns: copy turns })
  check_coverage(disk, user)
  check_last_version(disk, user)
  for save in disk.saves("doc") {
    expect not save.is_first
    expect not save.has_unseen_changes or disk.lags()
    whole = versions(disk, user, save)
    for index, row in save.rows {
      for truth in disk.during(save, index) { check_row(save, row, truth, whole) }
    }
  }
}

test "no report is false, in whatever order files are written, copied, linked, renamed and removed" (
  lists: [Errands; 32],
  turns: List<Turn>,
) {
  for errands in lists { check(errands, turns) }
}

fn check_plugins(errands: [Errand], turns: List<Turn>) {
  [asked, unasked] = [true, false].map(tries_triggers => {
    world.run([("doc", "aaa")], plan(errands).operations, Conditions { turns, tries_triggers })
  })[..] else panic("there are two")

  plugins.check(asked, unasked)
}

test "and a plugin fares as the table of triggers says" (lists: [Errands; 32], turns: List<Turn>) {
  for errands in lists { check_plugins(errands, turns) }
}

test "even if the document is linked to its old version again, and then emptied through a link" {
  errands: List<Errand> = [
    Errand { task: :link(:document, :elsewhere), rest: :no_pause },
    Errand { task: :move_aside, rest: :no_pause },
    Errand { task: :link(:elsewhere, :document), rest: :past_quiet },
    Errand { task: :empty_backup, rest: :no_pause },
  ]

  check_plugins(errands, [])
}
