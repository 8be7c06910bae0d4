// Watches a folder and those below it. It lists folders and inspects names, and opens no file.
//
// std's TreeWatch won't do here. It holds back a removal that leaves the folder empty for up to
// 200 ms, which would hide how long a deleted document was gone.
import file_details
import io
import system
import tasks
import unix { Watch }
import ./events { Event, Inode, Look }
import ./feed { Feed }
import ./grouping { Rules }
import ./names

// One read has room for more changes than this, however long their names. So a read that returns
// fewer has emptied the kernel's queue.
const full_read = 64

// How often to see that the top folder is still there. Linux says that it was removed only once
// nobody is using it, and says nothing if a folder above it is renamed.
const checkup = 500ms

// The folders below one that's being renamed.
type Moving { move_id: Int, from: Text, folders: Map<Int, Text> }

// The folders that the latest rename landed on. If it's half of a swap, they go to where it's from.
type Displaced { from: Text, folders: Map<Int, Text> }

pub type Watcher {
  top: Path,
  first_seen: unix.Metadata,  // of the top folder
  rules: Rules,
  handle: unix.Watcher,
  started: MonotonicTime,
  folders: Map<Int, Text> = Map(),  // the name of each watch's folder, which is empty for the top
  // The folders to explore when the queue is next empty, and whether each had a part in a move.
  arrivals: Map<Text, Bool> = Map(),
  // What the last exploring found holds only once the queue has been emptied again, since an unread
  // event may show that a folder had only just got the name that it was found under.
  explored: List<Text> = [],  // the moved folders that it was for
  unconfirmed: Map<Int, Text> = Map(),  // the watches that it found
  missing: Map<Int, Text> = Map(),  // and those that weren't where they were taken to be
  stand_ins: Int = 0,  // ids from -1 down, which hold new folders' places until they're watched
  moving: Moving? = none,
  displaced: Displaced? = none,
  feed: Feed = Feed.new(),
  pub readonly delivered: Duration = 0s,  // every event before this time has been returned
  pub readonly has_ended: Bool = false,   // the top folder was removed or moved
}

pub fn Watcher.open(top: Path, take rules: Rules = Rules {}) -> Watcher {
  first_seen = file_details.metadata(top, follow: true) else fail io.error(top, :missing)
  if first_seen.kind is not :folder { fail io.error(top, :not_folder) }

  handle = match Watch.open() {
    :ok(opened) => opened
    :failed(reason) => fail io.error(top, reason)
  }

  var watcher = Watcher { top, first_seen, rules, handle, started: Clock.monotonic() }
  watcher.add_finds(watcher.explore(""), is_late: false)
  watcher.confirm()

  // This takes the first looks. At 0s no event is ready yet, however long the listing took.
  _ = watcher.feed.catch_up(0s, name => look_at(top, name))
  watcher
}

pub fn Watcher.is_idle(self) -> Bool { @feed.is_idle() and @unconfirmed.is_empty() }

// Waits for changes, for at most `patience`, and returns the events that are ready.
pub fn Watcher.poll(edit self, patience: Duration) -> List<Event> {
  asked = @now()
  wait = if @is_idle() { min(patience, checkup) } else { 1us }
  changes: List<unix.Change> = match tasks.limit_waits(wait, () => Watch.read(@handle)) {
    :ok(changes) => changes
    :timed_out => []
    :canceled => return []
    :failed(reason) => fail io.error(@top, reason)
    :malformed => fail io.error(@top, :other)
  }

  // A cancel mustn't make a folder seem unreadable.
  tasks.uncanceled(forever, () => @take_in(changes))
  if changes.size >= full_read { return [] }
  @delivered = asked - feed.hold
  @catch_up()
}

// Returns the events that are still held back.
pub fn Watcher.drain(edit self) -> List<Event> { @feed.drain() }

fn Watcher.now(self) -> Duration { Clock.monotonic() - @started }

// Whether the path still leads to the folder that's watched. A removed one has no links, though on
// some disks no folder has any. A look that fails shows nothing either way.
fn Watcher.is_top_there(self) -> Bool {
  found = file_details.metadata(@top, follow: true) catch _ { return true }
  folder = found else return false
  (folder.device, folder.inode) == (@first_seen.device, @first_seen.inode)
    and (folder.links > 0 or @first_seen.links == 0)
}

// Call this when the kernel's queue has been emptied. Once the top folder has gone, its path may
// lead to another's files.
fn Watcher.catch_up(edit self) -> List<Event> {
  top = @top
  is_there = @is_top_there()
  if not is_there { @has_ended = true }
  @confirm()
  ready = @feed.catch_up(@now(), name => if is_there { look_at(top, name) } else { none })
  arrivals = replace(edit @arrivals, Map())

  // A cancel mustn't make a folder seem unreadable.
  if is_there and not arrivals.is_empty() {
    tasks.uncanceled(forever, () => @explore_all(arrivals))
  }

  ready
}

// What a missing watch has said was put under the wrong name, so that's listed again.
fn Watcher.confirm(edit self) {
  @explored.clear()
  for id, folder in replace(edit @missing, Map()) {
    @folders.swap_remove(id)
    @arrivals[folder] = true
  }

  for id, folder in replace(edit @unconfirmed, Map()) { @folders[id] = folder }
  if not @arrivals.is_empty() { return }
  for number in 1..=replace(edit @stand_ins, 0) { @folders.swap_remove(-number) }
}

// Events can't always show where a moved folder's files went, as when it's swapped with one that
// isn't watched. So its listing also says which names are no longer there.
fn Watcher.explore_all(edit self, arrivals: Map<Text, Bool>) {
  for name, was_moved in arrivals {
    found = if is_link(@top, name) { none } else { @explore_below(name) }
    listing = found else []
    if was_moved {
      @explored.push(name)
      for id, rest in @tree(name) {
        folder = "{name}{rest}"
        if id >= 0 and @unconfirmed.get(id) != folder { @missing[id] = folder }
      }

      @feed.add_listing(@now(), name, Set.of(listing.map(entry => entry.name)))
      if found is not none {
        @feed.add_found(@now(), name, is_folder: true, is_late: true)
      }
    }

    @add_finds(listing, is_late: true)
  }
}

fn Watcher.take_in(edit self, changes: [unix.Change]) {
  at = @now()
  var has_loss = false
  for change in changes {
    if change.kind is :events_lost {
      has_loss = true
      continue
    }

    @hear_from(change.id)
    folder = @folders.get(change.id) else continue
    if change.name.is_empty() {
      if change.kind is :watch_ended and folder.is_empty() { @has_ended = true }
      continue
    }

    name = join(folder, system.decode_file_name(change.name))
    @feed.add_change(at, name, change.kind, change.is_folder, change.move_id)
    if change.is_folder { @follow_folder(name, change) }
  }

  if has_loss {
    listing = @explore_again()
    @feed.add_loss(@now(), Set.of(listing.map(entry => entry.name)))
    @add_finds(listing, is_late: true)
  }
}

// A new watch's first event comes after all those from before it began, so its name holds. An old
// one that was just found under another name may be going by the wrong one, so both are listed
// again.
fn Watcher.hear_from(edit self, id: Int) {
  found = copy @unconfirmed.get(id) else return
  known = copy @folders.get_or_insert(id, found)
  if known == found { return }
  for name in [known, found] { @arrivals[name] = true }
}

// A change to a folder's name spoils what was just found under it, and calls for another look.
fn Watcher.plan_exploring(edit self, name: Str, kind: unix.ChangeKind) {
  @unconfirmed.retain((_, folder) => not names.is_within(folder, name))
  @missing.retain((_, folder) => not names.is_within(folder, name))
  for folder in @explored {
    if names.is_within(folder, name) { @arrivals[folder] = true }
  }

  if kind is :created { _ = @arrivals.get_or_insert(name, false) }
  if kind is :moved_here | :moved_away { @arrivals[name] = true }
}

// A watch stays with its folder, so a rename changes the names that its changes stand for.
fn Watcher.follow_folder(edit self, name: Str, change: unix.Change) {
  if change.kind is :metadata_changed { return }
  @plan_exploring(name, change.kind)
  if change.kind is :moved_away | :removed {
    leaving = @tree(name)
    for id, _ in leaving { @folders.swap_remove(id) }
    if change.kind is :moved_away {
      @moving = Moving { move_id: change.move_id, from: name, folders: leaving }
    }
  } else if change.kind is :moved_here
      and @moving.take() is some(moved)
      and moved.move_id == change.move_id {
    earlier = @displaced.take()
    is_swap =
      earlier is some(it) and it.from == name and it.folders.any((id, _) => moved.folders.has(id))
    @displaced = Displaced { from: moved.from, folders: @tree(name) }
    for id, rest in moved.folders {
      stays = is_swap and earlier?.folders.has(id) == false
      @folders[id] = "{if stays { moved.from[..] } else { name }}{rest}"
    }
  } else {
    @stand_ins += 1
    @folders[-@stand_ins] = name
  }
}

// Returns the watches of a folder and those below it, by what follows its name in theirs.
fn Watcher.tree(self, top: Str) -> Map<Int, Text> {
  var found = Map<Int, Text>()
  for id, folder in @folders {
    if names.is_within(folder, top) { found[id] = folder.trim_prefix(top) }
  }

  found
}

type Listed { name: Text, is_folder: Bool }

fn Watcher.add_finds(edit self, listing: [Listed], is_late: Bool) {
  at = @now()
  for entry in listing { @feed.add_found(at, entry.name, entry.is_folder, is_late) }
}

// Watches a folder and those below it, and returns what they hold. Each watch begins before its
// listing, so that nothing can arrive unseen between the two.
fn Watcher.explore(edit self, folder: Str) -> List<Listed> {
  path = path_of(@top, folder)
  match Watch.add(@handle, path) {
    :ok(id) => @unconfirmed[id] = folder
    :failed(reason) => fail io.error(path, reason)
  }

  var listing = List<Listed>()
  for entry in io.list(path) {
    name = join(folder, entry.name)
    listing.push(Listed { name, is_folder: entry.stat.kind is :folder })
    if entry.stat.kind is :folder { listing.append(@explore_below(name) else []) }
  }

  if not folder.is_empty() { @feed.want(folder) }
  listing
}

// The lost events may have said that the top folder went. Another in its place may have the same
// inode number, but gets a new watch.
fn Watcher.explore_again(edit self) -> List<Listed> {
  watched = replace(edit @folders, Map())
  @arrivals.clear()
  @unconfirmed.clear()
  @missing.clear()
  listing = @explore("") catch e {
    if @is_top_there() { fail e }
    []
  }

  @confirm()
  if @folders.any((id, folder) => folder.is_empty() and watched.has(id)) { return listing }
  @has_ended = true
  @folders.clear()
  []
}

// A folder that can't be watched is never inspected, so it goes on counting as a place for a copy.
fn Watcher.explore_below(edit self, folder: Str) -> List<Listed>? {
  @explore(folder) catch e {
    if e.reason is not :missing | :not_folder and not @rules.ignores_folder(folder) {
      Log.line("can't watch {e}")
    }

    return none
  }
}

fn join(folder: Str, name: Str) -> Text {
  if folder.is_empty() { name } else { "{folder}/{name}" }
}

fn path_of(top: Path, name: Str) -> Path {
  if name.is_empty() { top } else { top.inside(name) else panic("the system gave this name") }
}

// A folder's name may have been given to a symbolic link by the time that it's explored.
fn is_link(top: Path, name: Str) -> Bool {
  (file_details.metadata(path_of(top, name), follow: false) catch _ { none })?.kind == :link
}

// Whatever stops a look, the file stays uninspected, and the verdicts allow for that.
fn look_at(top: Path, name: Str) -> Look? {
  found = try (file_details.metadata(path_of(top, name), follow: false) catch _ { none })
  Look {
    inode: Inode { device: found.device, number: found.inode },
    size: found.size,
    modified: found.modified,
    is_regular: found.kind is :file,
  }
}
