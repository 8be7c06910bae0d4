// Names the way that a save was done.
import ./evidence { Evidence }
import ./history { Action, File }
import ./names

pub table Way         | title: Str {
  new_file            | "write a new file"
  new_by_rename       | "write a temporary file, and rename it to the new name"
  overwrite           | "overwrite in place"
  overwrite_or_append | "overwrite or append in place"
  rename_over         | "write a temporary file, and rename it over the original"
  swap                | "write a temporary file, and swap it with the original"
  aside_then_write    | "move the original aside, and write a new file"
  aside_then_rename   | "move the original aside, and rename a temporary file into place"
  delete_then_write   | "delete the original, and write a new file"
  delete_then_rename  | "delete the original, and rename a temporary file into place"
  move_in             | "move a file in from outside the folder"
  unknown             | "unknown"
}

pub type Backup = no_backup | copied | linked

pub data Method { way: Way, backup: Backup = :no_backup }

pub fn Method.title(self) -> Text {
  match @backup {
    :no_backup => @way.title
    :copied => "copy to a backup, then {@way.title}"
    :linked => "hard-link a backup, then {@way.title}"
  }
}

// How the original lost the document's name, and how its successor got it.
type Departure = never_there | replaced | swapped | aside | deleted
type Arrival = created | renamed | moved_in

table way_of(departure: Departure, arrival: Arrival) -> Way {
  :never_there | :created              => :new_file
  :never_there | :renamed              => :new_by_rename
  :never_there | :moved_in             => :move_in
  :replaced    | :moved_in             => :move_in
  :replaced    | _                     => :rename_over
  :swapped     | _                     => :swap
  :aside       | :created              => :aside_then_write
  :aside       | :renamed or :moved_in => :aside_then_rename
  :deleted     | :created              => :delete_then_write
  :deleted     | :renamed or :moved_in => :delete_then_rename
}

pub fn identify(save: Evidence) -> Method {
  if save.has_lost_events() or save.has_unseen_changes() { return Method { way: :unknown } }
  way: Way = if not save.is_in_place() {
    way_of(departure(save), arrival(save))
  } else if may_be_append(save) {
    :overwrite_or_append
  } else {
    :overwrite
  }

  Method { way, backup: backup(save) }
}

fn may_be_append(save: Evidence) -> Bool {
  if not save.is_in_place() { return false }
  before = save.old_size else return true
  save.entries.all(entry => {
    entry.id != save.original?.id
      or entry.step.action is not :written
      or entry.step.index > save.finished
      or entry.step.size is none
      or (entry.step.size is some(size) and size > before)
  })
}

// Returns what a file did with the document's name during the save.
fn actions(save: Evidence, file: File) -> List<Action> {
  file.steps
    .filter(
      step => save.span.first <= step.index <= save.span.last and save.span.is_on_document(step)
    )
    .map(step => step.action)
}

fn departure(save: Evidence) -> Departure {
  original = save.original else return :never_there
  for action in actions(save, original) {
    match action {
      :replaced => return :replaced
      :swapped(_) => return :swapped
      :renamed(_) | :moved_out => return :aside
      :removed | :vanished => return :deleted
      :found | :unseen | :created | :written | :closed | :moved_in => {}
    }
  }

  panic("the original isn't the successor, so it lost the name")
}

fn arrival(save: Evidence) -> Arrival {
  successor = save.successor else panic("only a save that left a document has a method")
  match actions(save, successor)[0] {
    :renamed(_) | :swapped(_) => :renamed
    :moved_in => :moved_in
    else => :created
  }
}

// Looks for a file with a backup's name that was made before the document was touched.
fn backup(save: Evidence) -> Backup {
  original = save.original else return :no_backup
  for entry in save.entries {
    step = entry.step
    if step.index >= save.span.first or save.versions.has(entry.id) { continue }
    if names.relation(step.name, save.span.document) is not :backup { continue }
    if save.family.may_back_up_another(step.name) { continue }
    if step.action is :written { return :copied }
    inode = save.past.files[entry.id].inode
    if step.action is :created and inode is not none and inode == original.inode { return :linked }
  }

  :no_backup
}
