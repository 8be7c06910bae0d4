// Puts the kernel's changes and our own looks at files into one trustworthy order.
//
// A look always comes later than the change that prompted it, so it may show a later state, or
// another file. It's kept only once the changes that were made meanwhile have all been read, and
// none of them spoils it. Until then it's pending.
//
// The same goes for a listing after the first. It gives a late find for each name that's there. If
// the folder had a part in a move, the listing is an event too, which shows what's no longer there.
import unix { ChangeKind }
import ./events { Change, Event, Look }
import ./names

// How long an event waits for the rest of its rename.
pub const hold = 20ms

type PendingLook { position: Int, follows_write: Bool }

// Two renames, to a name and back. Linux reports a swap that way too, and then the name stays in
// use.
type Crossing { there: Int, back: Int, is_in_use: Bool? = none }

// A position counts from the start of the watch, so it stays valid as events are released.
pub type Feed {
  held: List<Event?> = [],
  released: Int = 0,
  moves: Map<Int, Int> = Map(),     // the position of each rename's first half
  latest: Int? = none,              // the position of the latest change, if that was a rename
  wanted: Map<Text, Bool> = Map(),  // the names to look at, and whether each was last written to
  pending_looks: Map<Text, PendingLook> = Map(),
  writes: Map<Text, List<Int>> = Map(),    // the positions of those that await their outcome
  late_finds: Map<Text, Int> = Map(),      // the positions of the pending ones, by name
  listings: Map<Text, Int> = Map(),        // the same, by folder
  crossings: Map<Text, Crossing> = Map(),  // by that name, until it's known whether it's in use
}

pub fn Feed.new() -> Feed { Feed {} }

pub fn Feed.is_idle(self) -> Bool { @held.is_empty() and @wanted.is_empty() }

pub fn Feed.add_change(
  edit self,
  at: Duration,
  name: Str,
  kind: ChangeKind,
  is_folder: Bool = false,
  move_id: Int = 0,
) {
  if is_folder and kind is :moved_away | :moved_here { @spoil_all() }
  @unlist(name, kind, is_folder)
  if @pending_looks.get(name) is some(look) and spoils(kind, look.follows_write) { @spoil(name) }
  if @crossings.get(name) is some(crossing) { @decide(name, crossing.was_in_use_before(kind)) }

  if kind is :removed | :moved_away {
    @wanted.swap_remove(name)
  } else if not is_folder {
    @wanted[name] = kind is :written
  }

  if kind is :written {
    @writes.get_or_insert(name, []).push(@released + @held.size)
  } else {
    @writes.swap_remove(name)
  }

  if kind is not :moved_away | :moved_here { @latest = none }
  change: Change = match kind {
    :created => :created
    :written => :written
    :closed_after_write => :closed
    :metadata_changed => :touched
    :removed => :removed
    :moved_away => {
      @moves[move_id] = @released + @held.size
      :moved_out
    }
    :moved_here => {
      if @moves.swap_remove(move_id) is some(position) { return @finish_rename(position, name) }
      :moved_in
    }
    :watch_ended | :events_lost | :unreadable => panic("not a change to one name")
  }

  @held.push(Event { at, name, change, is_folder })
}

// Adds a name from a listing. A folder is looked at only once it's watched, through `want`.
pub fn Feed.add_found(edit self, at: Duration, name: Str, is_folder: Bool, is_late: Bool) {
  if is_late and @late_finds.has(name) { return }
  if is_late { @late_finds[name] = @released + @held.size }
  @held.push(Event { at, name, change: if is_late { :found_late } else { :found }, is_folder })
  if not is_folder { @want(name) }
}

// Says that these are all the names below a folder. Each of them is still added by `add_found`.
pub fn Feed.add_listing(edit self, at: Duration, folder: Str, take present: Set<Text>) {
  @listings[folder] = @released + @held.size
  @held.push(Event { at, name: folder, change: :listed(present, []), is_folder: true })
}

pub fn Feed.add_loss(edit self, at: Duration, take present: Set<Text>) {
  @spoil_all()
  @drop_listings(_ => true)
  @latest = none
  @held.push(Event { at, name: "", change: :lost(present) })
}

pub fn Feed.want(edit self, name: Str) { _ = @wanted.get_or_insert(name, false) }

// Call this when the kernel's queue has been emptied, at `now`. It returns the events that can no
// longer change, and looks at the names that have changed since the last call.
pub fn Feed.catch_up(edit self, now: Duration, look_at: fn(Str) -> Look?) -> List<Event> {
  @late_finds.clear()
  @listings.clear()
  for name, look in replace(edit @pending_looks, Map()) { @note_outcome(name, look.position) }
  var count = @held.find_where(event => event is some(it) and now - it.at < hold) else @held.size
  for name, crossing in copy @crossings {
    if crossing.is_in_use is none {
      count = min(count, crossing.there - @released)
    } else {
      @decide(name, crossing.is_in_use)
    }
  }

  ready = @release(count)
  for name, follows_write in replace(edit @wanted, Map()) {
    found = look_at(name)
    if edit @crossings.get(name) is some(crossing) { crossing.is_in_use = found is not none }
    look = found else {
      @writes.swap_remove(name)
      continue
    }

    @pending_looks[name] = PendingLook { position: @released + @held.size, follows_write }
    @held.push(Event { at: now, name, change: :seen(look) })
  }

  ready
}

// Returns all that's held, apart from the looks that couldn't be confirmed.
pub fn Feed.drain(edit self) -> List<Event> {
  @spoil_all()
  @release(@held.size)
}

// Gives a look that's confirmed to the writes before it, if they're still held.
fn Feed.note_outcome(edit self, name: Str, position: Int) {
  writes = @writes.swap_remove(name) else return
  :seen(look) = copy @event(position).change else panic("a look is there")
  for write in writes {
    if write > position {
      @writes.get_or_insert(name, []).push(write)
    } else if write >= @released {
      @event(write).outcome = look
    }
  }
}

fn Feed.release(edit self, count: Int) -> List<Event> {
  if count == 0 { return [] }
  rest = @held.split_off(count)
  @released += count
  released = @released
  @moves.retain((_, position) => position >= released)
  if @latest is some(position) and position < released { @latest = none }
  replace(edit @held, rest).filter_map(event => event)
}

// A look between two writes shows a size that the file really had while it was being written.
fn spoils(kind: ChangeKind, follows_write: Bool) -> Bool {
  match kind {
    :closed_after_write | :metadata_changed => false
    :written => not follows_write
    else => true
  }
}

fn Feed.spoil(edit self, name: Str) {
  if @pending_looks.swap_remove(name) is some(look) { @held[look.position - @released] = none }
}

// A listing may have run ahead of this change. If so, the change tells better how the name came,
// and what was listed below it may be another folder's. That's listed again wherever it ends up.
fn Feed.unlist(edit self, name: Str, kind: ChangeKind, is_folder: Bool) {
  if kind is not :created | :removed | :moved_away | :moved_here { return }
  if @late_finds.swap_remove(name) is some(position) and kind is :created | :moved_here {
    @held[position - @released] = none
  }

  if is_folder { @drop_listings(it => names.is_within(it, name)) }
  for folder, position in @listings {
    if not names.is_below(name, folder) { continue }
    if edit @held[position - @released] is some(Event { change: :listed(_, changing), .. }) {
      changing.push(name)
    }
  }
}

// Drops the pending listings of these names, and the late finds of them.
fn Feed.drop_listings(edit self, is_spoiled: fn(Str) -> Bool) {
  for name, position in @late_finds {
    if is_spoiled(name) { @held[position - @released] = none }
  }

  for name, position in @listings {
    if is_spoiled(name) { @held[position - @released] = none }
  }

  @late_finds.retain((name, _) => not is_spoiled(name))
  @listings.retain((name, _) => not is_spoiled(name))
}

fn Feed.spoil_all(edit self) {
  @writes.clear()
  for name in @crossings.keys() { @decide(name, none) }
  for name in @pending_looks.keys() {
    @spoil(name)
    @want(name)
  }
}

fn Feed.event(edit self, position: Int) -> edit Event {
  @held[position - @released] else panic("an event is held until it's released")
}

fn Feed.finish_rename(edit self, position: Int, to: Str) {
  from = copy @event(position).name
  @event(position).change = :renamed(to)
  if @latest.take() is some(there)
      and @event(there).name == to
      and @event(there).change == :renamed(from)
      and @clear_between(there, position, from, to) {
    @crossings[from] = Crossing { there, back: position }

    // No folder that holds anything can be replaced by a rename.
    if @event(there).is_folder { @decide(from, true) } else { @want(from) }
  } else {
    @latest = position
  }
}

// Two renames are no swap if anything came to or from these names in between. A listing may come
// between a swap's halves, but can't follow the joined event, so it's dropped. Another will be
// made.
fn Feed.clear_between(edit self, there: Int, back: Int, one: Str, other: Str) -> Bool {
  var listings = List<Int>()
  for at in there + 1 - @released..back - @released {
    event = @held[at] else continue
    if not (names.is_within(event.name, one) or names.is_within(event.name, other)) { continue }
    match event.change {
      :seen(_) => {}
      :found_late | :listed(_, _) => listings.push(at)
      else => return false
    }
  }

  for at in listings { @held[at] = none }
  true
}

// A file can be moved to a name whether or not it's in use, and the look may have found that file.
fn Crossing.was_in_use_before(self, kind: ChangeKind) -> Bool? {
  if kind is not :moved_here { return kind is not :created }
  if @is_in_use == false { false } else { none }
}

// Joins the renames of a crossing into one event, unless they're known to have left the name free.
fn Feed.decide(edit self, name: Str, is_in_use: Bool?) {
  crossing = @crossings.swap_remove(name) else panic("only a crossing is decided")
  if is_in_use == false { return }
  back = @event(crossing.back).at
  @event(crossing.there).change = if is_in_use == true {
    :swapped(name)
  } else {
    :crossed(name, back)
  }

  @held[crossing.back - @released] = none
}
