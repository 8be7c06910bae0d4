// Watches a folder and those below it. It lists folders and inspects names, and opens no file.
//
// std's TreeWatch won't do here. It holds back a removal that leaves the folder empty for up to
// 200 ms, which would hide how long a deleted document was gone.
import file_details
import io
import system
import tasks
import unix { Watch }
import ./events { Event, Inode, Look }
import ./feed { Feed }
import ./folders { Cause, Folders }
import ./grouping { Rules }

// One read has room for more changes than this, however long their names. So a read that returns
// fewer has emptied the kernel's queue.
const full_read = 64

// How often to see that the top folder is still there. Linux says that it was removed only once
// nobody is using it, and says nothing if a folder above it is renamed.
const checkup = 500ms

pub type Watcher {
  top: Path,
  first_seen: unix.Metadata,  // of the top folder
  rules: Rules,
  handle: unix.Watcher,
  started: MonotonicTime,
  folders: Folders = Folders.new(),
  feed: Feed = Feed.new(),
  pub readonly delivered: Duration = 0s,  // every event before this time has been returned
  pub readonly has_ended: Bool = false,   // the top folder was removed or moved
}

pub fn Watcher.open(top: Path, take rules: Rules = Rules {}) -> Watcher {
  first_seen = file_details.metadata(top, follow: true) else fail io.error(top, :missing)
  if first_seen.kind is not :folder { fail io.error(top, :not_folder) }

  handle = match Watch.open() {
    :ok(opened) => opened
    :failed(reason) => fail io.error(top, reason)
  }

  var watcher = Watcher { top, first_seen, rules, handle, started: Clock.monotonic() }
  watcher.add_finds(watcher.watch_and_list(""), is_late: false)
  watcher.folders.confirm()

  // This takes the first looks. At 0s no event is ready yet, however long the listing took.
  _ = watcher.feed.catch_up(0s, name => look_at(top, name))
  watcher
}

pub fn Watcher.is_idle(self) -> Bool { @feed.is_idle() and not @folders.awaits_confirming() }

// Waits for changes, for at most `patience`, and returns the events that are ready.
pub fn Watcher.poll(edit self, patience: Duration) -> List<Event> {
  asked = @now()
  wait = if @is_idle() { min(patience, checkup) } else { 1us }
  changes: List<unix.Change> = match tasks.limit_waits(wait, () => Watch.read(@handle)) {
    :ok(changes) => changes
    :timed_out => []
    :canceled => return []
    :failed(reason) => fail io.error(@top, reason)
    :malformed => fail io.error(@top, :other)
  }

  // A cancel mustn't make a folder seem unreadable.
  tasks.uncanceled(forever, () => @take_in(changes))
  if changes.size >= full_read { return [] }
  @delivered = asked - feed.hold
  @catch_up()
}

// Returns the events that are still held back.
pub fn Watcher.drain(edit self) -> List<Event> { @feed.drain() }

fn Watcher.now(self) -> Duration { Clock.monotonic() - @started }

// Whether the path still leads to the folder that's watched. A removed one has no links, though on
// some disks no folder has any. A look that fails shows nothing either way.
fn Watcher.is_top_there(self) -> Bool {
  found = file_details.metadata(@top, follow: true) catch _ { return true }
  folder = found else return false
  (folder.device, folder.inode) == (@first_seen.device, @first_seen.inode)
    and (folder.links > 0 or @first_seen.links == 0)
}

// Call this when the kernel's queue has been emptied. Once the top folder has gone, its path may
// lead to another's files.
fn Watcher.catch_up(edit self) -> List<Event> {
  top = @top
  is_there = @is_top_there()
  if not is_there { @has_ended = true }
  @folders.confirm()
  ready = @feed.catch_up(@now(), name => if is_there { look_at(top, name) } else { none })
  due = @folders.take_due()

  // A cancel mustn't make a folder seem unreadable.
  if is_there and not due.is_empty() { tasks.uncanceled(forever, () => @list_due(due)) }

  ready
}

// Events can't always show where a moved folder's files went, as when it's swapped with one that
// isn't watched. So its listing also says which names are no longer there.
fn Watcher.list_due(edit self, due: Map<Text, Cause>) {
  for name, cause in due {
    found = if is_link(@top, name) { none } else { @try_watch_and_list(name) }
    listing = found else []
    if cause is :moved {
      @folders.note_missing_from(name)
      @feed.add_listing(@now(), name, Set.of(listing.map(entry => entry.name)))
      if found is not none {
        @feed.add_found(@now(), name, is_folder: true, is_late: true)
      }
    }

    @add_finds(listing, is_late: true)
  }
}

fn Watcher.take_in(edit self, changes: [unix.Change]) {
  at = @now()
  var has_loss = false
  for change in changes {
    if change.kind is :events_lost {
      has_loss = true
      continue
    }

    @folders.hear_from(change.id)
    folder = @folders.name(change.id) else continue
    if change.name.is_empty() {
      if change.kind is :watch_ended and folder.is_empty() { @has_ended = true }
      continue
    }

    name = join(folder, system.decode_file_name(change.name))
    @feed.add_change(at, name, change.kind, change.is_folder, change.move_id)
    if change.is_folder { @folders.follow(name, change) }
  }

  if has_loss {
    listing = @start_over()
    @feed.add_loss(@now(), Set.of(listing.map(entry => entry.name)))
    @add_finds(listing, is_late: true)
  }
}

// Watches and lists everything again, after a loss. The lost events may have said that the top
// folder went. Another in its place may have the same inode number, but gets a new watch.
fn Watcher.start_over(edit self) -> List<Listed> {
  watched = @folders.forget_all()
  listing = @watch_and_list("") catch e {
    if @is_top_there() { fail e }
    []
  }

  @folders.confirm()
  if @folders.has_top_among(watched) { return listing }
  @has_ended = true
  _ = @folders.forget_all()
  []
}

type Listed { name: Text, is_folder: Bool }

fn Watcher.add_finds(edit self, listing: [Listed], is_late: Bool) {
  at = @now()
  for entry in listing { @feed.add_found(at, entry.name, entry.is_folder, is_late) }
}

// Watches a folder and those below it, and returns what they hold. Each watch begins before its
// listing, so that nothing can arrive unseen between the two.
fn Watcher.watch_and_list(edit self, folder: Str) -> List<Listed> {
  path = path_of(@top, folder)
  match Watch.add(@handle, path) {
    :ok(id) => @folders.note_found(id, folder)
    :failed(reason) => fail io.error(path, reason)
  }

  var listing = List<Listed>()
  for entry in io.list(path) {
    name = join(folder, entry.name)
    listing.push(Listed { name, is_folder: entry.stat.kind is :folder })
    if entry.stat.kind is :folder { listing.append(@try_watch_and_list(name) else []) }
  }

  if not folder.is_empty() { @feed.want(folder) }
  listing
}

// The same for a subfolder, with a warning in place of a failure. One that can't be watched is
// never inspected, so it goes on counting as a place for a copy.
fn Watcher.try_watch_and_list(edit self, folder: Str) -> List<Listed>? {
  @watch_and_list(folder) catch e {
    if e.reason is not :missing | :not_folder and not @rules.ignores_folder(folder) {
      Log.line("can't watch {e}")
    }

    return none
  }
}

fn join(folder: Str, name: Str) -> Text {
  if folder.is_empty() { name } else { "{folder}/{name}" }
}

fn path_of(top: Path, name: Str) -> Path {
  if name.is_empty() { top } else { top.inside(name) else panic("the system gave this name") }
}

// A folder's name may have been given to a symbolic link by the time that it's listed.
fn is_link(top: Path, name: Str) -> Bool {
  (file_details.metadata(path_of(top, name), follow: false) catch _ { none })?.kind == :link
}

// Whatever stops a look, the file stays uninspected, and the verdicts allow for that.
fn look_at(top: Path, name: Str) -> Look? {
  found = try (file_details.metadata(path_of(top, name), follow: false) catch _ { none })
  Look {
    inode: Inode { device: found.device, number: found.inode },
    size: found.size,
    modified: found.modified,
    is_regular: found.kind is :file,
  }
}
