// Follows each file through its renames, and keeps the steps of its life.
import sorted { SortedMap }
import system
import ./events { Event, Inode, Look }
import ./family
import ./names

pub type Action =
  | found
  | unseen  // it appeared or changed, and no event said so
  | created
  | written
  | closed
  | moved_in
  | renamed(from: Text)
  | swapped(from: Text)
  | removed
  | replaced
  | moved_out
  | vanished  // it left, and no event said so

// A file is settled once it's closed or renamed, which is how an application says that it's done.
// But one that's renamed between a write and its close is still open.
pub type Phase = fresh | open | settled | gone

// One thing that happened to a file, and the state that it left the file in.
pub data Step {
  index: Int,  // orders the steps of all files. Steps that one event caused share it.
  at: Duration,
  action: Action,
  name: Text,
  phase: Phase,
  version: Int,  // the index at which these contents began, or 0 if they predate the watch
  size: Int?,
}

// A document's last version that wasn't in doubt.
pub type Trusted = no_version | uninspected | sized(Int)

// Contents that a save of `document` didn't show to be finished, or a backup of them.
pub data Doubt {
  document: Text,
  version: Int,
  trusted: Trusted,
  ended_for: Text? = none,  // a document that was since saved soundly with these contents
}

pub data File {
  id: Int,
  steps: List<Step>,
  is_folder: Bool,
  inode: Inode? = none,
  is_regular: Bool? = none,
  modified: system.FileTime? = none,
  doubts: List<Doubt> = [],
  last_close: Int? = none,        // the index of that step
  has_stray_write: Bool = false,  // one came under its name since it last changed, and left no mark
}

pub fn File.last(self) -> read Step { @steps[@steps.size - 1] }

// Returns the position of the latest step up to `index`.
pub fn File.position(self, index: Int) -> Int? {
  claim if result is some(at) {
    0 <= at < @steps.size
      and @steps[at].index <= index
      and (at + 1 == @steps.size or @steps[at + 1].index > index)
  }

  claim if result is none { @steps.is_empty() or @steps[0].index > index }

  if (try @steps.first()).index > index { return none }
  if @last().index <= index { return @steps.size - 1 }
  count = @steps.partition_point(step => step.index <= index)
  if count == 0 { none } else { count - 1 }
}

// Whether the file was in the folder after any of the steps from `first` to `last`.
pub fn File.is_there_between(self, first: Int, last: Int) -> Bool {
  claim every index in first..=last { result or @state(index) is none }

  (some(birth), some(latest)) = (@steps.first(), @steps.last()) else return false
  birth.index <= last and (latest.phase is not :gone or latest.index > first)
}

// Returns the latest step up to `index`, if the file was in the folder then.
pub fn File.state(self, index: Int) -> read Step? {
  claim if @position(index) is some(at) and @steps[at].phase is not :gone {
    result == @steps[at]
  } else {
    result is none
  }

  step = @steps[try @position(index)]
  if step.phase is :gone { none } else { step }
}

// Returns the size after one of the file's steps. One that was created and closed with no write
// between is known to be empty, even if it wasn't inspected.
pub fn File.size_after(self, step: Step) -> Int? {
  if step.size is not none { return step.size }
  [birth, second, ..] = @steps[..] else return none
  if birth.action is :created and second.action is :closed and step.version == birth.version {
    0
  } else {
    none
  }
}

// Inode numbers are reused, so two files are links to one only if they were there together.
pub fn File.is_link_to(self, other: File) -> Bool {
  birth = @steps[0]
  @inode is not none
    and @inode == other.inode
    and (other.state(birth.index) is not none or @state(other.steps[0].index) is not none)
}

// Returns the latest doubt about what the file held, as `document`, after the step at `index`.
pub fn File.doubt_at(self, document: Str, index: Int) -> read Doubt? {
  version = (try @state(index)).version
  @doubts.last_where(doubt => doubt.version == version and doubt.ended_for != document)
}

pub type History {
  pub readonly files: Map<Int, File> = Map(),
  pub readonly last_loss: Duration? = none,
  holders: Map<Text, Int> = Map(),
  // under the `names.key` of each name they've had
  by_key: SortedMap<Text, Set<Int>> = SortedMap.new(),
  // by a document's name, those passed on to its numbered ones
  rolled: Map<Text, Set<Int>> = Map(),
  // The ids of the files that are there. Each hard link has an id of its own.
  inodes: Map<Inode, List<Int>> = Map(),
  file_count: Int = 0,
  pub readonly index: Int = 0,  // of the latest event's last steps
  now: Duration = 0s,
  added: List<Step> = [],
}

pub fn History.new() -> History { History {} }

pub fn History.holder(self, name: Str) -> read File? { @files.get(try @holders.get(name)) }

// Returns the file that had a name just after the step at `index`, unless it was a folder's.
pub fn History.holder_at(self, name: Str, index: Int) -> read File? {
  for id in try @by_key.get(names.key(name)) {
    file = @files[id]
    if not file.is_folder and file.state(index) is some(step) and step.name == name { return file }
  }

  none
}

// Whether any file that's remembered has had this name.
pub fn History.knows_name(self, name: Str) -> Bool {
  ids = @by_key.get(names.key(name)) else return false
  ids.any(id => @files[id].steps.any(step => step.name == name))
}

// Returns the ids of the files that have had a name whose key begins with `prefix`, or is
// `or_key`. The oldest comes first.
pub fn History.ids_under(self, prefix: Str, or_key: Str? = none) -> List<Int> {
  var all = List<Int>()
  if or_key is some(key) and @by_key.get(key) is some(ids) { all = ids.keys() }
  for (_, ids) in sorted.with_prefix(@by_key.iter(), prefix).pairs() { all.append(ids.keys()) }
  all.sort()
  all.dedup()
  all
}

// Whether more than `limit` keys begin with `prefix`, of those whose latest file counts.
pub fn History.has_more_under(self, prefix: Str, limit: Int, counts: fn(File) -> Bool) -> Bool {
  var count = 0
  for (_, ids) in sorted.with_prefix(@by_key.iter(), prefix).pairs() {
    if counts(@files[ids.key_at(ids.size - 1)]) { count += 1 }
    if count > limit { return true }
  }

  false
}

// Returns the ids of the files that went to one of a document's numbered names, from its own or
// from another.
pub fn History.rolled_from(self, document: Str) -> List<Int> {
  @rolled.get(document)?.keys() else []
}

// Returns the steps that the event added.
pub fn History.apply(edit self, event: Event) -> List<Step> {
  // A loss is always noted, and nothing else hides it.
  claim if event.change is :lost(_) { @last_loss == event.at } else { @last_loss == old @last_loss }

  @index += 1
  @now = event.at
  name = event.name
  match event.change {
    :found => @discover(event, :found)
    :found_late => @discover(event, :unseen)
    :created => @discover(event, :created)
    :written => @write(event)
    :closed => @close(event)
    :touched => if @holders.get(name) is some(id) {
      for link in @links(id) { @file(link).modified = none }
    }
    :removed => @end(name, :removed)
    :moved_in => @begin(name, event.is_folder, :moved_in)
    :moved_out => for inner in @tree(name) { @end(inner, :moved_out) }
    :renamed(to) => @rename(name, to, event.is_folder)
    :swapped(other) => @swap(name, other, event.is_folder)
    :crossed(other, back) => @cross(name, other, back)
    :seen(look) => @inspect(name, look)
    :listed(present, changing) => for known in @below(name) {
      if not present.has(known) and not changing.any(it => names.is_within(known, it)) {
        @end(known, :vanished)
      }
    }
    :lost(present) => {
      @last_loss = event.at
      for known in @holders.keys() {
        if not present.has(known) { @end(known, :vanished) }
      }
    }
  }

  replace(edit @added, [])
}

// Remembers that the save from step `first` to `last` may have left its document unfinished.
pub fn History.doubt(edit self, document: Str, old_name: Str, first: Int, last: Int) {
  file = @holder_at(document, last) else return
  version = file.state(last)?.version else panic("a holder is there")
  original = @holder_at(old_name, first - 1)
  trusted: Trusted = if original?.doubt_at(document, first - 1) is some(earlier) {
    earlier.trusted
  } else if original?.state(first - 1)?.size is some(size) {
    :sized(size)
  } else if original is none {
    :no_version
  } else {
    :uninspected
  }

  doubt = Doubt { document, version, trusted }
  @file(file.id).doubts.push(doubt)
}

// Ends any doubt about what a document held after the step at `index`.
pub fn History.trust(edit self, document: Str, index: Int) {
  file = @holder_at(document, index) else return
  version = copy file.state(index)?.version
  for edit doubt in @file(file.id).doubts {
    if doubt.version == version { doubt.ended_for = document }
  }
}

// If a document is in doubt after the step at `index`, so is each backup that was made from it.
pub fn History.doubt_backups(edit self, document: Str, index: Int) {
  original = @holder_at(document, index) else return
  doubt = copy original.doubt_at(document, index) else return
  size = copy original.state(index)?.size
  for id in family.search(self, document).ids {
    step = copy @files[id].state(index) else continue
    is_copy = step.version > doubt.version and step.size == size
    if is_copy and names.relation(step.name, document) is :backup {
      @file(id).doubts.push_unique(Doubt { ..doubt, document, version: step.version })
    }
  }
}

// Drops what happened before `time`, apart from the state that it left.
pub fn History.forget_before(edit self, time: Duration) {
  claim @last_loss == old @last_loss

  @files.retain((_, file) => file.last().phase is not :gone or file.last().at >= time)
  for _, edit file in @files {
    stale = file.steps.partition_point(step => step.at < time)
    if stale > 1 { file.steps.remove_range(0, stale - 1) }
    earliest = file.steps[0].version
    file.doubts.retain(doubt => doubt.version >= earliest)
  }

  @by_key.clear()
  @rolled.clear()
  for id in @files.keys() {
    arrivals = @files[id].steps.chunks_by(step => step.name[..]).map(run => copy run[0])
    for step in arrivals { @note_name(id, step.action, step.name) }
  }
}

fn History.note_name(edit self, id: Int, action: Action, name: Str) {
  @by_key.get_or_insert(names.key(name), Set()).add(id)
  :renamed(from) = action else return
  for document in names.unnumbered(name) {
    if from == document or names.is_numbered(from, document) {
      @rolled.get_or_insert(document, Set()).add(id)
    }
  }
}

fn History.file(edit self, id: Int) -> edit File {
  @files.get(id) else panic("a file is kept for as long as it has a name")
}

// A listing may run ahead of the events, so a name that's already known is no news.
fn History.discover(edit self, event: Event, action: Action) {
  if not @holders.has(event.name) { @begin(event.name, event.is_folder, action) }
}

// Returns a file, and those that are known to be hard links to it.
fn History.links(self, id: Int) -> List<Int> {
  inode = @files[id].inode else return [id]
  copy @inodes[inode]
}

// Linux reports the truncation of a file that has no name, under the one that it had. So a write
// counts only if some file has the name, and unless that one is then seen to be just as it was.
fn History.write(edit self, event: Event) {
  id = copy @holders.get(event.name) else return
  if event.outcome is some(look) and @files[id].is_untouched_in(look) {
    @file(id).has_stray_write = true
  } else {
    @change(event, :written)
  }
}

// Linux reports no close of a file that has no name. So a stray write may have been this file's
// after all, if the disk's clock is coarse, or the look before it came while it was under way.
fn History.close(edit self, event: Event) {
  if @holder(event.name)?.has_stray_write == true { @change(event, :unseen) }
  @change(event, :closed)
}

// The kernel names only the link that was used, but they all change.
fn History.change(edit self, event: Event, action: Action) {
  if @holders.get(event.name) is some(id) {
    for link in @links(id) { @add_step(link, action, copy @files[link].last().name) }
  } else {
    @begin(event.name, event.is_folder, :unseen)
  }
}

fn History.begin(edit self, name: Str, is_folder: Bool, action: Action) {
  id = @file_count
  @file_count += 1
  @files[id] = File { id, steps: [], is_folder }
  @give_name(id, action, name)
}

fn History.give_name(edit self, id: Int, action: Action, name: Str) {
  @end(name, :replaced)
  @holders[name] = id
  @note_name(id, action, name)
  @add_step(id, action, name)
}

fn History.end(edit self, name: Str, action: Action) {
  id = @holders.swap_remove(name) else return
  @add_step(id, action, name)
  inode = @files[id].inode else return
  @inodes[inode].retain(link => link != id)
  if @inodes[inode].is_empty() { @inodes.swap_remove(inode) }
}

fn History.rename(edit self, from: Str, to: Str, is_folder: Bool) {
  if not @holders.has(from) { return @begin(to, is_folder, :moved_in) }
  moving = @lift(from)
  for (old_name, id) in moving {
    @give_name(id, :renamed(old_name), "{to}{old_name.trim_prefix(from)}")
  }
}

// Linux reports a swap as a rename there and back. If the other name was free, that's what it was.
fn History.bounce(edit self, one: Str, other: Str, is_folder: Bool, back: Duration) {
  @rename(one, other, is_folder)
  @index += 1
  @now = back
  @rename(other, one, is_folder)
}

fn History.swap(edit self, one: Str, other: Str, is_folder: Bool) {
  if not @holders.has(one) or not @holders.has(other) {
    return @bounce(one, other, is_folder, @now)
  }

  going = @lift(one)
  coming = @lift(other)
  @land(coming, other, one, going)
  @land(going, one, other, coming)
}

// A file in a swapped folder is only renamed, unless the other folder had one of the same name.
fn History.land(edit self, files: [(Text, Int)], from: Str, to: Str, displaced: [(Text, Int)]) {
  taken = Set.of(displaced.map(file => copy file.0))
  for (old_name, id) in files {
    name = "{to}{old_name.trim_prefix(from)}"
    @give_name(id, if taken.has(name) { :swapped(old_name) } else { :renamed(old_name) }, name)
  }
}

// If both names were in use, there's no telling which file is now where.
fn History.cross(edit self, one: Str, other: Str, back: Duration) {
  if not @holders.has(one) or not @holders.has(other) { return @bounce(one, other, false, back) }
  for name in [one, other] {
    @end(name, :vanished)
    @begin(name, false, :unseen)
  }
}

// Returns `top`, and every name below it if it's a folder.
fn History.tree(self, top: Str) -> List<Text> {
  if not (@holder(top) else return []).is_folder { return [top] }
  [top] + @below(top)
}

fn History.below(self, folder: Str) -> List<Text> {
  @ids_under(names.key_prefix(folder)).filter_map(id => {
    name = @files[id].last().name
    if @holders.get(name) == id and names.is_below(name, folder) { copy name } else { none }
  })
}

// Takes the names from the files of a tree, and returns them.
fn History.lift(edit self, top: Str) -> List<(Text, Int)> {
  var lifted = List<(Text, Int)>()
  for name in @tree(top) {
    lifted.push((name, @holders.swap_remove(name) else panic("a tree has only known names")))
  }

  lifted
}

fn History.add_step(edit self, id: Int, action: Action, name: Str) {
  var step = Step { index: @index, at: @now, action, name, phase: :settled, version: 0, size: none }
  edit file = @files.get(id) else panic("a file is kept for as long as it has a name")
  match action {
    :found => {}
    :unseen | :moved_in | :created | :written => {
      step.version = @index
      file.modified = none
      file.has_stray_write = false
      if action is :created { step.phase = :fresh }
      if action is :written { step.phase = :open }
    }
    :closed | :renamed(_) | :swapped(_) | :removed | :replaced | :moved_out | :vanished => {
      step.version = file.last().version
      step.size = file.last().size
      if action is :removed | :replaced | :moved_out | :vanished { step.phase = :gone }
      if action is :renamed(_) | :swapped(_) and file.last().phase is :open { step.phase = :open }
    }
  }

  // A close with no further write shows that the file was finished when it was renamed.
  if action is :closed {
    file.last_close = step.index
    for edit earlier in reverse file.steps {
      if earlier.action is not :renamed(_) | :swapped(_) { break }
      earlier.phase = :settled
    }
  }

  if not file.is_folder { @added.push(step) }
  file.steps.push(step)
}

fn History.inspect(edit self, name: Str, look: Look) {
  known = @holder(name) else return
  if known.inode is some(inode) and inode != look.inode {
    is_folder = known.is_folder
    @end(name, :vanished)
    @begin(name, is_folder, :unseen)
  }

  id = @holders.get(name) else panic("the name still has a holder")
  if @files[id].inode is none { @inodes.get_or_insert(look.inode, []).push(id) }
  @record(id, look)

  // The write reached every link, even if it came before this one was known to be a link.
  version = @files[id].last().version
  if @files[id].state(version)?.action != :written { return }
  for link in @links(id) {
    if link != id { @record(link, look) }
  }
}

// A look that contradicts the events shows that some change went unreported, as one that's made
// through a memory map does.
fn History.record(edit self, id: Int, look: Look) {
  if @files[id].is_contradicted_by(look) { @add_step(id, :unseen, copy @files[id].last().name) }
  edit file = @file(id)
  file.inode = look.inode
  file.is_regular = look.is_regular
  file.modified = look.modified

  // Renames and closes don't change the size, so it holds back to the last write.
  version = file.last().version
  for edit step in reverse file.steps {
    if step.version != version { break }
    step.size = look.size
  }
}

// One that's being written may have been seen in the middle of this very write.
fn File.is_untouched_in(self, look: Look) -> Bool {
  @last().phase is not :open
    and (@inode, @last().size, @modified)
      == (some(look.inode), some(look.size), some(look.modified))
}

fn File.is_contradicted_by(self, look: Look) -> Bool {
  if @is_folder or @last().phase is not :settled { return false }
  (@last().size is some(size) and size != look.size)
    or (@modified is some(time) and time != look.modified)
}
