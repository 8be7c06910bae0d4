// Small imitations of the ways that applications save.
import file_details
import io
import tasks

pub const document = "imitation.txt"

pub table Saver | description: Str {
  overwrite     | "empties the document and writes it again"
  locked        | "overwrites it while holding a lock file that has the document's very size"
  backup        | "copies it to a backup, overwrites it, and removes the backup"
  linked        | "hard-links a backup and then overwrites the document, which ruins both"
  rename        | "writes and flushes a temporary file, and renames it over the document"
  swap          | "writes a temporary file, swaps the two, and removes the old one"
  aside         | "renames it to a backup, writes a new file, and removes the backup"
  delete        | "deletes it and writes a new file"
}

pub fn create_document(folder: Path) {
  io.make_folders(folder, durable: false)
  write("{folder}/{document}", "All work and no play makes Jack a dull boy.\n".repeat(100), 0s)
}

// Saves the document with one more line, and waits for `pace` after each step. If there's no
// document yet, it only creates one.
pub fn save(saver: Saver, folder: Path, pace: Duration) {
  path: Path = "{folder}/{document}"
  backup: Path = "{folder}/{document}~"
  temporary: Path = "{folder}/{document}.tmp"
  lock: Path = "{folder}/{document}.lock"
  before = io.read(path) catch io.Error { reason: :missing, .. } { return create_document(folder) }
  after = concat([before, "Saved by {saver.name}.\n"])
  match saver {
    :overwrite => write(path, after, pace)
    :locked => {
      write(lock, "#".repeat(before.size), pace)
      write(path, after, pace)
      io.remove(lock, durable: false)
    }
    :backup => {
      io.remove(backup, durable: false)  // An interrupted `linked` may have left a link here.
      write(backup, before, pace)
      write(path, after, pace)
      io.remove(backup, durable: false)
    }
    :linked => {
      io.remove(backup, durable: false)
      file_details.make_hard_link(path, backup)
      pause(path, pace)
      write(path, after, pace)
      io.remove(backup, durable: false)
    }
    :rename => {
      write(temporary, after, pace)
      io.sync(temporary)
      io.rename(temporary, path)
    }
    :swap => {
      write(temporary, after, pace)
      if not io.swap(temporary, path, durable: false) { fail io.error(path, :unsupported) }
      pause(path, pace)
      io.remove(temporary, durable: false)
    }
    :aside => {
      io.rename(path, backup, durable: false)
      pause(path, pace)
      write(path, after, pace)
      io.remove(backup, durable: false)
    }
    :delete => {
      io.remove(path, durable: false)
      pause(path, pace)
      write(path, after, pace)
    }
  }
}

// Empties or creates a file, and writes it in three pieces.
fn write(path: Path, contents: [u8], pace: Duration) {
  file = io.open_to_write(path, durable: false)
  if file.size() > 0 { file.resize(0) }
  pause(path, pace)
  for piece in contents.chunks(contents.size / 3 + 1) {
    file.add(piece)
    pause(path, pace)
  }

  file.close()
  pause(path, pace)
}

// An interrupted saver stops where it is, as a crashed application would.
fn pause(path: Path, pace: Duration) {
  if pace > 0s and tasks.sleep(pace) is not :woke { fail io.error(path, :canceled) }
}
