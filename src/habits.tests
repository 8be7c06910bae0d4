// A model application, which saves its document in whichever ways a test chooses.
import ./names
import ./pauses { AnyPause, Pause }
import ./world { Call, Operation }

pub type Way =
  | truncate
  | overwrite
  | append
  | rename
  | swap
  | aside
  | aside_then_rename
  | delete
  | copy_over  // write a temporary file, and then copy that into the document

pub type Copying =
  | no_copy
  | copy_to_backup
  | short_backup  // its last byte is never written
  | copy_to_any_name
  | copy_to_subfolder
  | copy_to_new_folder
  | link_to_backup

pub table Lock | prefix: Str | suffix: Str {
  plain        | ""          | ".lock"
  office       | ".~lock."   | "#"
  emacs        | ".#"        | ""
  vim          | "."         | ".swp"
  backed_up    | ""          | ".lock~"
}

pub type Small = Int where 1 <= it <= 4

// What happens partway through writing the new version. A second handle that's opened and closed
// causes the same event as the saver's own close.
pub type Hitch = no_hitch | stalls(Pause) | is_closed(then: Pause) | dies

// When a temporary file is given the document's name.
pub type Renaming = once_closed | before_closing | midway

// Where the draft that's copied over the document comes from.
pub type Drafting = new_file | moved_in | old_file

pub data Habit {
  way: Way,
  copying: Copying = :no_copy,
  lock: Lock? = none,
  keeps_copy: Bool = false,
  drafting: Drafting = :new_file,
  sets_length_last: Bool = false,
  keeps_start: Bool = false,  // the edit is at the end, so the first writes repeat the old bytes
  size: Small = 4,
  renaming: Renaming = :once_closed,
  hitch: Hitch = :no_hitch,
  hitch_after: Small = 1,        // bytes
  rest: Pause = :past_patience,  // after the save
}

// One real save. It lasts until the next begins.
pub data Attempt { began: Int, before: Text, after: Text, starts_torn: Bool }

pub type Application {
  pub readonly document: Text,
  pub readonly operations: List<Operation> = [],
  pub readonly attempts: List<Attempt> = [],
  pub readonly locks: Set<Text> = Set(),
  letters: Text,  // one for each version
  text: Text,
  exists: Bool,
  is_torn: Bool,  // there's no whole version under the document's name
  now: Int,
}

pub fn first_version(letters: Str) -> Text { letters[..1].repeat(3) }

// The name and contents of a file that an application keeps for its drafts.
pub fn scratch_file(letters: Str) -> (Text, Text) { ("work-{letters[..1]}", "") }

// It makes a call every 2 ms, so one that starts at an odd time can overlap one that doesn't.
pub fn plan(
  document: Str,
  letters: Str,
  start: Int,
  habits: [Habit],
  exists: Bool = true,
) -> Application {
  text = if exists { first_version(letters) } else { "" }
  var application = Application { document, letters, text, exists, is_torn: not exists, now: start }
  for index, habit in habits {
    letter = letters[index + 1..index + 2]
    application.save(if application.exists { habit } else { habit.for_new_document() }, letter)
  }

  application
}

fn Habit.for_new_document(self) -> Habit {
  way: Way = if @way is :rename | :swap | :aside_then_rename { :rename } else { :delete }
  Habit { ..self, way, copying: :no_copy }
}

pub fn Application.attempt_at(self, time: Int) -> read Attempt {
  @attempts.last_where(attempt => attempt.began <= time) else @attempts[0]
}

fn Application.call(edit self, name: Str, take call: Call) {
  @operations.push(Operation { time: @now, name, call })
  @now += 2
}

// Returns a name in the document's folder.
fn Application.beside(self, name: Str) -> Text {
  "{@document.trim_suffix(names.base(@document))}{name}"
}

// Writes one byte at a time, over whatever is there.
fn Application.write(edit self, name: Str, text: Str, start: Int, end: Int) {
  for at in start..end { @call(name, :write(at, text[at..at + 1])) }
}

fn Application.create(edit self, name: Str) {
  @call(name, :remove)
  @call(name, :create)
}

fn Application.write_new(edit self, name: Str, text: Str) {
  @create(name)
  @write(name, text, 0, text.size)
  @call(name, :close)
}

// Returns false if the application died.
fn Application.write_version(edit self, text: Str, habit: Habit, temporary: Str) -> Bool {
  uses_rename = habit.way is :rename | :swap | :aside_then_rename
  var name: Text = if uses_rename { copy temporary } else { copy @document }
  match habit.way {
    :overwrite | :append => {}
    :truncate | :copy_over => @call(name, :resize(0))
    :aside | :delete | :rename | :swap | :aside_then_rename => @create(name)
  }

  old_size = @text.size
  start = if habit.way is :append { old_size } else { 0 }
  middle = min(start + habit.hitch_after, text.size - 1)
  @write(name, text, start, middle)
  if uses_rename and habit.renaming is :midway { @publish(edit name, habit.way) }
  match habit.hitch {
    :no_hitch => {}
    :stalls(pause) => @now += pause.ms
    :is_closed(pause) => {
      @call(name, :close)
      if pause is :past_patience and name == @document {
        @leave(text[..middle], habit.way, was_renamed: uses_rename)
        @begin(text, at: @now + pause.ms)
      }

      @now += pause.ms
    }
    :dies => if middle > start {
      @call(name, :close)  // The kernel does this.
      if name == @document { @leave(text[..middle], habit.way, was_renamed: uses_rename) }
      return false
    }
  }

  @write(name, text, middle, text.size)
  if habit.sets_length_last or (habit.way is :overwrite and text.size < old_size) {
    @call(name, :resize(text.size))
  }

  if uses_rename and habit.renaming is :before_closing { @publish(edit name, habit.way) }
  @call(name, :close)
  if uses_rename and habit.renaming is :once_closed { @publish(edit name, habit.way) }
  true
}

// This is the limit of rule 4, as NOTES.md states it. A half-written document that's closed and
// left alone passes for the new version if it's no shorter than it was, or was renamed into place.
fn Application.leave(edit self, written: Str, way: Way, was_renamed: Bool) {
  rest = if way is :overwrite { @text[min(written.size, @text.size)..] } else { "" }
  left = "{written}{rest}"
  @is_torn = left.size < @text.size and not was_renamed
  if not @is_torn { @attempts[@attempts.size - 1].after = left }
  @text = left
  @exists = true
}

fn Application.publish(edit self, edit name: Text, way: Way) {
  if way is :aside_then_rename { @call(@document, :rename("{@document}~")) }
  @call(name, if way is :swap { :swap(@document) } else { :rename(@document) })
  name = @document
}

// Returns the copy's name.
fn Application.make_copy(edit self, copying: Copying) -> Text? {
  own = @letters[..1]
  name = match copying {
    :no_copy => return none
    :copy_to_backup | :short_backup | :link_to_backup => "{@document}.bak"
    :copy_to_any_name => "elsewhere-{own}"
    :copy_to_subfolder => "sub/kept-{own}"
    :copy_to_new_folder => "new-{own}/kept"
  }

  if copying is :copy_to_new_folder { @call("new-{own}", :make_folder) }
  if copying is :link_to_backup {
    @call(name, :remove)
    @call(@document, :link(name))
  } else {
    size = if copying is :short_backup { @text.size - 1 } else { @text.size }
    @write_new(name, copy @text[..size])
  }

  name
}

fn Application.begin(edit self, after: Str, at: Int) {
  @attempts.push(Attempt { began: at, before: @text, after, starts_torn: @is_torn })
}

fn Application.save(edit self, habit: Habit, letter: Str) {
  document = @document
  before = @text
  kept = before.first_bytes(if habit.keeps_start { habit.size - 1 } else { 0 })
  after = if habit.way is :append {
    "{before}{letter.repeat(habit.size)}"
  } else {
    "{kept}{letter.repeat(habit.size - kept.size)}"
  }

  // The limit goes by how long the document was, so the watcher gets time to see that.
  if habit.hitch is :dies | :is_closed(:past_patience) { @now += AnyPause.past_quiet.ms }
  @begin(after, at: @now)
  temporary = @beside("x{@letters[..1]}")
  var leftovers: List<Text> = [temporary, "{document}~"]
  if habit.lock is some(lock) {
    name = @beside("{lock.prefix}{names.base(document)}{lock.suffix}")
    @write_new(name, "#".repeat(before.size))
    @locks.add(name)
    leftovers.push(name)
  }

  if @make_copy(habit.copying) is some(name) and not habit.keeps_copy { leftovers.push(name) }
  if habit.way is :copy_over {
    match habit.drafting {
      :new_file => @write_new(temporary, after)
      :moved_in => @call(temporary, :move_in(after))
      :old_file => {
        (name, _) = scratch_file(@letters)
        @call(name, :resize(0))
        @write(name, after, 0, after.size)
        @call(name, :close)
      }
    }
  }

  if habit.way is :aside { @call(document, :rename("{document}~")) }
  if @write_version(after, habit, temporary) {
    for name in leftovers { @call(name, :remove) }
    @text = after
    @is_torn = false
    @exists = true
  } else {
    @now += AnyPause.past_quiet.ms
  }

  @now += habit.rest.ms
}
