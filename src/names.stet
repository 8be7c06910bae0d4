// What a file's name suggests about its job. A name is a path below the watched folder.

pub type Label = lock | backup | scratch | plain

// How a file's name relates to one document.
pub type Relation = lock | backup | named_after | unrelated

// An editor's swap file counts as a lock. It marks the document as open, and isn't a copy of it.
const lock_prefixes: List<Text> = [".~lock.", ".#", "~$"]

const lock_suffixes: List<Text> = [
  ".lock", "-lock", "_lock", ".lockfile", ".lck", ".lk", ".pid", ".dwl", ".dwl2", ".laccdb", "-shm",
  ".swp", ".swo", ".swx", ".swpx", ".kate-swp",
]

const backup_suffixes: List<Text> = ["~", ".bak", "-bak", ".bk", ".backup", ".old", ".orig"]
const scratch_prefixes: List<Text> = [".goutputstream-", ".tmp", "#"]
const scratch_suffixes: List<Text> = [".tmp", ".temp", ".part", ".autosave", "-journal", "-wal"]

const decoration = ascii_set(".#~$")
const digits = ascii_set("0123456789")

pub fn base(name: Str) -> Str {
  (folder, last) = name.cut_last('/')
  last else folder
}

pub fn is_below(name: Str, folder: Str) -> Bool {
  name.starts_with(folder) and name.get(folder.size) == '/'
}

pub fn is_within(name: Str, folder: Str) -> Bool { name == folder or is_below(name, folder) }

// The claims spell the names out again, so that a slip in the lists above can't change them too.
spec fn is_named_like_lock(lower: Str) -> Bool {
  lower == "lock"
    or [".~lock.", ".#", "~$"].any(prefix => lower.starts_with(prefix))
    or [
      ".lock", "-lock", "_lock", ".lockfile", ".lck", ".lk", ".pid", ".dwl", ".dwl2", ".laccdb",
      "-shm", ".swp", ".swo", ".swx", ".swpx", ".kate-swp",
    ].any(suffix => lower.ends_with(suffix))
}

spec fn is_named_like_backup(lower: Str) -> Bool {
  ["~", ".bak", "-bak", ".bk", ".backup", ".old", ".orig"].any(suffix => lower.ends_with(suffix))
}

pub fn label(name: Str) -> Label {
  spec folded = base(name).lower_ascii()
  claim if is_named_like_lock(folded) { result is :lock }
  claim (result is :lock | :backup) == (is_named_like_lock(folded) or is_named_like_backup(folded))

  lower = base(name).lower_ascii()
  backed_up = backup_suffixes.filter_map(suffix => lower.strip_suffix(suffix)).first()

  // The backup of a lock file is still no copy of the document.
  if is_lock(lower) or (backed_up is some(inner) and is_lock(inner)) { return :lock }
  if backed_up is not none { return :backup }
  if has_affix(lower, scratch_prefixes, scratch_suffixes) { :scratch } else { :plain }
}

fn is_lock(lower: Str) -> Bool {
  lower == "lock" or has_affix(lower, lock_prefixes, lock_suffixes)
}

fn has_affix(text: Str, prefixes: [Text], suffixes: [Text]) -> Bool {
  prefixes.any(prefix => text.starts_with(prefix)) or suffixes.any(suffix => text.ends_with(suffix))
}

fn undecorated(name: Str) -> Str { base(name).trim_prefix(".~lock.").trim_chars(decoration) }

// Returns "notes" for notes.txt, .notes.txt.swp and .~lock.notes.txt#.
fn stem(name: Str) -> Str { undecorated(name).cut('.').0 }

// Returns a key that sorts a document beside its locks, backups and temporary files. The extra
// slash keeps a subfolder's files apart from them.
pub fn key(name: Str) -> Text { "{name.trim_suffix(base(name))}/{undecorated(name)}" }

// Returns what a key begins with exactly if its name is below this folder.
pub fn key_prefix(folder: Str) -> Text { "{folder}/" }

// Returns what the key has before each dot, shortest first, as plan and plan.v2 for plan.v2.txt.
pub fn key_beginnings(name: Str) -> List<Text> {
  whole = key(name)
  var all = List<Text>()
  for at in whole.size - undecorated(name).size..whole.size {
    if whole[at] == '.' { all.push(whole[..at]) }
  }

  all
}

// Whether two names have the same extension, and neither has the other's title in it. A title is a
// name without its extension. So a.txt and b.txt are peers, and so are frame.001.png and
// frame.002.png, but notes.2.txt may be made from notes.txt.
pub fn are_peers(name: Str, document: Str) -> Bool {
  (title, some(extension)) = undecorated(name).cut_last('.') else return false
  (own_title, some(own_extension)) = undecorated(document).cut_last('.') else return false
  extension == own_extension
    and find_word(title, own_title, may_be_numbered: false) is none
    and find_word(own_title, title, may_be_numbered: false) is none
}

// Whether a name is the document's whole name, with its extension, plus digits, as a.blend1 is.
pub fn is_numbered(name: Str, document: Str) -> Bool {
  number = name.strip_prefix(document) else return false
  (title, some(extension)) = base(document).cut_last('.') else return false
  title != "" and extension != "" and number != "" and number.trim_chars(digits) == ""
}

// Returns the names of which this is a numbered name.
pub fn unnumbered(name: Str) -> List<Text> {
  var all = List<Text>(), rest: Text = name
  while rest.pop() is some('0'..='9') {
    if is_numbered(name, rest) { all.push(rest) }
  }

  all
}

pub fn relation(name: Str, document: Str) -> Relation {
  claim if label(name) is :lock and label(document) is not :lock {
    result is :lock or (result is :named_after and is_short_backup(name, document))
  }

  claim if result is :lock { label(name) is :lock or base(name).contains(base(document)) }

  alone = label(name)
  if alone is :lock and label(document) is not :lock {
    // door-lock.bak may be the backup of a lock, or of door-lock.txt.
    return if is_short_backup(name, document) { :named_after } else { :lock }
  }

  own = base(name)
  whole = base(document)

  // Only what is added to the document's name counts, so Cargo.lock.bak is a backup of Cargo.lock.
  at = find_word(own, whole, may_be_numbered: true)
  has_whole = at is not none
  added = if at is some(start) {
    label("{own[..start]}x{own[start + whole.size..]}")
  } else {
    alone
  }

  if added is :lock { return :lock }
  if not has_whole and find_word(own, stem(document), may_be_numbered: false) is none {
    return :unrelated
  }

  if added is :backup { return :backup }

  // notes-2.txt may be a copy of notes.txt, but notes.pdf is another document.
  if has_whole or added is :scratch or own.cut_last('.').1 == whole.cut_last('.').1 {
    :named_after
  } else {
    :unrelated
  }
}

// Whether a name is the document's, with a backup's suffix in place of its extension.
fn is_short_backup(name: Str, document: Str) -> Bool {
  suffix = base(name).strip_prefix(base(document).cut_last('.').0) else return false
  backup_suffixes.has(suffix.lower_ascii())
}

// Returns where `word` is first found in `text`, and not just as a part of a longer word.
fn find_word(text: Str, word: Str, may_be_numbered: Bool) -> Int? {
  if word.is_empty() or not text.contains(word) { return none }
  for start in 0..text.size {
    if not text.bytes[start..].starts_with(word) { continue }
    if text.get(start - 1) is some(before) and (before.is_letter() or before.is_digit()) {
      continue
    }

    after = text.get(start + word.size) else return start
    if not after.is_letter() and (may_be_numbered or not after.is_digit()) { return start }
  }

  none
}
