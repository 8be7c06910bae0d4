// The map of watched folders: which name each of the kernel's watches stands for. It uses no port.
//
// A watch stays with its folder, so the map follows the changes to folders' names as they're read.
// Those can't tell it everything, so it's also checked against the disk, in three steps:
// 1. `follow` makes a folder due to be listed when it's created or moved.
// 2. Once the kernel's queue is empty, the watcher lists what `take_due` returns. The watches that
//    it finds, and those that it doesn't, go into a survey.
// 3. An unread change may show that a folder had only just got the name that it was found under.
//    Then that part of the survey is dropped, and is due again. The rest goes into the map with
//    `confirm`, once the queue has been emptied again.
import unix { Change, ChangeKind }
import ./names

// Why a folder is due to be listed.
pub type Cause = created | moved

// What the latest listings showed. Its maps give the name of each watch's folder.
type Survey {
  moved: List<Text> = [],  // the folders that were listed because of a move
  found: Map<Int, Text> = Map(),
  missing: Map<Int, Text> = Map(),  // the watches that weren't found where the map has them
}

// The folders below one that's being renamed.
type Moving { move_id: Int, from: Text, folders: Map<Int, Text> }

// The folders that the latest rename landed on. If it's half of a swap, they go to where it's from.
type Displaced { from: Text, folders: Map<Int, Text> }

pub type Folders {
  by_watch: Map<Int, Text> = Map(),  // the name of each watch's folder, which is empty for the top
  stand_ins: Int = 0,  // ids from -1 down, which hold new folders' places until they're watched
  due: Map<Text, Cause> = Map(),
  survey: Survey = Survey {},
  moving: Moving? = none,
  displaced: Displaced? = none,
}

pub fn Folders.new() -> Folders { Folders {} }

pub fn Folders.awaits_confirming(self) -> Bool { not @survey.found.is_empty() }

pub fn Folders.name(self, id: Int) -> read Text? { @by_watch.get(id) }

// Call this for each change, before asking for its watch's name. A new watch's first change comes
// after all those from before it began, so the name that it was found under holds. An old one that
// was just found under another name may be going by the wrong one, so both are listed again.
pub fn Folders.hear_from(edit self, id: Int) {
  found = copy @survey.found.get(id) else return
  known = copy @by_watch.get_or_insert(id, found)
  if known == found { return }
  for name in [known, found] { @due[name] = :moved }
}

// Takes a change to the folder that has this name.
pub fn Folders.follow(edit self, name: Str, change: Change) {
  if change.kind is :metadata_changed { return }
  @plan_listing(name, change.kind)
  if change.kind is :moved_away | :removed {
    leaving = @tree(name)
    for id, _ in leaving { @by_watch.swap_remove(id) }
    if change.kind is :moved_away {
      @moving = Moving { move_id: change.move_id, from: name, folders: leaving }
    }
  } else if change.kind is :moved_here
      and @moving.take() is some(moved)
      and moved.move_id == change.move_id {
    earlier = @displaced.take()
    is_swap =
      earlier is some(it) and it.from == name and it.folders.any((id, _) => moved.folders.has(id))
    @displaced = Displaced { from: moved.from, folders: @tree(name) }
    for id, rest in moved.folders {
      stays = is_swap and earlier?.folders.has(id) == false
      @by_watch[id] = "{if stays { moved.from[..] } else { name }}{rest}"
    }
  } else {
    @stand_ins += 1
    @by_watch[-@stand_ins] = name
  }
}

// A change to a folder's name spoils what the survey has under it.
fn Folders.plan_listing(edit self, name: Str, kind: ChangeKind) {
  @survey.found.retain((_, folder) => not names.is_within(folder, name))
  @survey.missing.retain((_, folder) => not names.is_within(folder, name))
  for folder in @survey.moved {
    if names.is_within(folder, name) { @due[folder] = :moved }
  }

  if kind is :created { _ = @due.get_or_insert(name, :created) }
  if kind is :moved_here | :moved_away { @due[name] = :moved }
}

pub fn Folders.take_due(edit self) -> Map<Text, Cause> { replace(edit @due, Map()) }

pub fn Folders.note_found(edit self, id: Int, name: Str) { @survey.found[id] = name }

// Call this once a folder that's due to a move has been listed, even if it wasn't there.
pub fn Folders.note_missing_from(edit self, name: Str) {
  @survey.moved.push(name)
  for id, rest in @tree(name) {
    folder = "{name}{rest}"
    if id >= 0 and @survey.found.get(id) != folder { @survey.missing[id] = folder }
  }
}

// What a missing watch has said was put under the wrong name, so that's listed again.
pub fn Folders.confirm(edit self) {
  survey = replace(edit @survey, Survey {})
  for id, folder in survey.missing {
    @by_watch.swap_remove(id)
    @due[folder] = :moved
  }

  for id, folder in survey.found { @by_watch[id] = folder }
  if not @due.is_empty() { return }
  for number in 1..=replace(edit @stand_ins, 0) { @by_watch.swap_remove(-number) }
}

// Empties the map, and returns the watches that it had.
pub fn Folders.forget_all(edit self) -> Set<Int> {
  @due.clear()
  @survey = Survey {}
  Set.of(replace(edit @by_watch, Map()).keys())
}

pub fn Folders.has_top_among(self, watches: Set<Int>) -> Bool {
  @by_watch.any((id, folder) => folder.is_empty() and watches.has(id))
}

// Returns the watches of a folder and those below it, by what follows its name in theirs.
fn Folders.tree(self, top: Str) -> Map<Int, Text> {
  var found = Map<Int, Text>()
  for id, folder in @by_watch {
    if names.is_within(folder, top) { found[id] = folder.trim_prefix(top) }
  }

  found
}
