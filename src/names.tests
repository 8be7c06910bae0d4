import ./scenes { headlines, play, says }

// These are written out, and not read from the code, so that a slip in its lists fails a test.
const lock_beginnings: List<Text> = [".~lock.", ".#", "~$"]

const lock_endings: List<Text> = [
  ".lock", "-lock", "_lock", ".lockfile", ".lck", ".lk", ".pid", ".dwl", ".dwl2", ".laccdb", "-shm",
  ".swp", ".swo", ".swx", ".swpx", ".kate-swp",
]

const backup_endings: List<Text> = ["~", ".bak", "-bak", ".bk", ".backup", ".old", ".orig"]
const scratch_beginnings: List<Text> = [".goutputstream-", ".tmp", "#"]
const scratch_endings: List<Text> = [".tmp", ".temp", ".part", ".autosave", "-journal", "-wal"]

test "no lock protects a save, though it has the document's size and a backup's suffix" {
  backup = each([""] + backup_endings)
  endings = lock_endings + lock_endings.map(ending => ending.upper_ascii())
  for lock in endings.map(it => "doc.txt{it}") + lock_beginnings.map(it => "{it}doc.txt") {
    disk = play("write {lock}{backup} 4890; write doc.txt 4893")
    expect headlines(disk) == ["doc.txt, dangerous: overwrite in place"]
    for verb in ["create", "write", "close"] {
      expect says(disk.saves("doc.txt")[0], "{verb} lock {lock}{backup} ")
    }
  }
}

test "scratch files" {
  for ending in scratch_endings { expect label("notes{ending}") == :scratch }
  for beginning in scratch_beginnings { expect label("{beginning}notes") == :scratch }
}

test "the lock files of well-known applications are locks" {
  name = each(
    ".~lock.notes.txt#",
    ".#notes.txt",
    "~$tes.txt",
    "notes.txt.lock",
    ".notes.txt.swp",
    "LOCK",
    "notes.LCK",
    "sub/.lock",
    "notes.txt.lock~",
    "notes.txt.lock.bak",
    "notes.txt.bak.lock",
    "~$notes.txt.bak",
  )
  expect label(name) == :lock
  expect relation(name, "notes.txt") == :lock
}

test "backups" {
  name = each("notes.txt~", "notes.bak", "notes.txt.BAK", "notes.txt.~1~", "old/notes.txt.orig")
  expect label(name) == :backup
  expect relation(name, "notes.txt") == :backup
}

test "other names that may hold a copy" {
  name = each(
    "notes.txt.gz",
    "notes.txt1",
    "#notes.txt#",
    "notes.tmp",
    "notes (copy).txt",
    "old/notes.txt",
    "Backup of notes.txt",
    "notes.txt-journal",
  )
  expect relation(name, "notes.txt") == :named_after
}

test "other documents and their backups are unrelated" {
  name = each("notes.pdf", "footnotes.txt", "notes2.txt", "todo.txt~", "sedA1b2C3", "é", "~")
  expect relation(name, "notes.txt") == :unrelated
}

test "a document may itself be named like a lock" {
  expect relation("Cargo.lock.bak", "Cargo.lock") == :backup
  expect relation("Cargo.lock.lock", "Cargo.lock") == :lock
}

test "a lock is a lock, and a backup a backup, even if the document's name is a part of the suffix" {
  document = each("notes.txt", "a", "k", "o", "ck", "lo", "sw", "my notes", "a.b.c")
  for backup in backup_endings {
    expect relation("{document}{backup}", document) == :backup
    for lock in lock_endings {
      expect relation("{document}{lock}", document) == :lock
      expect relation("{document}{lock}{backup}", document) == :lock
    }
  }

  for lock in lock_beginnings { expect relation("{lock}{document}", document) == :lock }
}

test "no backup of a document is ruled out as a lock, whatever the document is called" {
  for word in lock_endings + lock_beginnings + backup_endings + scratch_endings + ["lock"] {
    for title in ["{word}", "door{word}", "{word}door", "Door{word}{word}"] {
      document = "{title}.txt"
      if label(document) is not :plain { continue }
      for backup in backup_endings {
        expect relation("{document}{backup}", document) == :backup
        expect relation("{title}{backup}", document) != :lock
      }
    }
  }
}

test "the keys of a document's files begin alike, and those in a subfolder don't" {
  name = each("a/.~lock.notes.txt#", "a/.notes.txt.swp", "a/notes~")
  expect (key_beginnings(name).first() else key(name)) == key("a/notes")
  expect not key("a/notes.d/b").starts_with(key("a/notes"))
}

test "a key shows which folders its name is below" {
  name = each("a", "ab/c", "a.txt", "a/b", "a/.b~", "a/b/c", "b/a/c")
  folder = each("a", "a/b")
  expect key(name).starts_with(key_prefix(folder)) == is_below(name, folder)
}

test are_peers {
  "a.txt", "b.txt"                 => true
  "frame.001.png", "frame.002.png" => true
  "notes.2.txt", "notes.txt"       => false
  "a.txt", "b.md"                  => false
}

test "no name makes it panic" (name: Text, document: Text) {
  _ = relation(name, document)
  _ = key_beginnings(name)
  _ = are_peers(name, document)
}

expect label("clock") == :plain and label("package-lock.json") == :plain
expect is_below("a/b", "a") and not is_below("ab/c", "a") and not is_below("a", "a")
