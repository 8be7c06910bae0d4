// Finds the files that belong to a document, such as its locks, backups and temporary files. It
// takes three steps, so that a build's thousands of files aren't each compared with all the others.
// 1. `search` looks up the files in the document's folder whose names begin as its own does.
// 2. `nearest` keeps only some of each kind, if there are very many.
// 3. `Family.is_relative` asks of each whether its name is really made from the document's.
//
// A file that's left out has no part in the save, but src/bystanders.stet may find a copy in it.
import ./grouping { Span }
import ./history { File, History }
import ./names

// More other documents than this make a crowd, and a beginning that they share is no clue to whose
// a file is.
const most_namesakes = 32

// How many names a save can have of each kind: locks, backups, temporary files and others.
const most_of_a_kind = 32

// A document's files, for one of its saves.
pub type Family {
  document: Text,
  pub readonly ids: List<Int>,  // oldest first. Step 3 is slow, so it's left to whoever needs one.
  neighbors: Set<Text>,         // the names of the other documents that the search found
  is_in_crowd: Bool,
}

// `old_version` is none if it's a first save.
pub fn Family.of(past: History, span: Span, old_version: Int?) -> Family {
  found = search(past, span.document)
  Family {
    document: span.document,
    ids: nearest(past, found.ids, span),
    neighbors: find_neighbors(past, found.ids, span.document, old_version),
    is_in_crowd: found.is_in_crowd,
  }
}

// In a crowd the search is narrowed, so it doesn't find every document that shares a stem.
pub data Search { ids: List<Int>, is_in_crowd: Bool }

// Goes by the shortest beginning of the document's name that no crowd shares, as plan or else
// plan.v2 for plan.v2.txt. If there's none, it goes by the whole name.
pub fn search(past: History, document: Str) -> Search {
  whole = names.key(document)
  beginnings = names.key_beginnings(document)
  if beginnings.is_empty() {
    return Search { ids: past.ids_under("{whole}.", or_key: whole), is_in_crowd: false }
  }

  for at, beginning in beginnings {
    if not is_crowded(past, beginning, whole) {
      return Search { ids: past.ids_under("{beginning}.", or_key: beginning), is_in_crowd: at > 0 }
    }
  }

  Search { ids: past.ids_under(whole), is_in_crowd: true }
}

// A name counts by what its latest file became, so a document's temporary files make no crowd.
fn is_crowded(past: History, beginning: Str, whole: Str) -> Bool {
  past.has_more_under("{beginning}.", most_namesakes, file => {
    name = file.last().name
    names.label(name) is :plain and not names.key(name).starts_with(whole)
  })
}

// A few files such as notes.txt.1 or notes.2.tmp are the document's own, but thousands aren't. So
// of each kind, only the names that were used nearest to the save have a part in it.
fn nearest(past: History, ids: [Int], span: Span) -> List<Int> {
  var kept = List<Int>(), by_label = Map<names.Label, Set<Text>>()
  for id in ids.sorted_by(id => (past.files[id].last().index - span.first).abs()) {
    file = past.files[id]
    if not file.steps.any(step => step.name == span.document) {
      edit chosen = by_label.get_or_insert(names.label(file.last().name), Set())
      if chosen.size >= most_of_a_kind and not chosen.has(file.last().name) { continue }
      chosen.add(file.last().name)
    }

    kept.push(id)
  }

  kept.sorted()
}

// Whether a file has had the document's name, or one that's made from it and isn't a peer's.
pub fn Family.is_relative(self, file: File) -> Bool {
  not file.is_folder and file.steps.any(step => {
    step.name == @document
      or (not names.are_peers(step.name, @document)
        and names.relation(step.name, @document) is not :unrelated)
  })
}

// notes.bak is as much the backup of notes.md as of notes.txt, and sizes can't tell, since a backup
// may be short or compressed. One that spells out a whole name belongs to the longest such.
pub fn Family.may_back_up_another(self, backup: Str) -> Bool {
  if @is_in_crowd and not backup.starts_with(@document) { return true }
  @neighbors.any(other => {
    is_closer = backup.starts_with(other) and other.size > @document.size
    (is_closer or not backup.starts_with(@document)) and names.relation(backup, other) is :backup
  })
}

// Only a backup made between the old version and the save can count, so a document matters only if
// it was there since. That spares reading the names of the many files that a busy saver leaves.
fn find_neighbors(past: History, ids: [Int], document: Str, old_version: Int?) -> Set<Text> {
  since = old_version else return Set()
  var neighbors = Set<Text>()
  for id in ids {
    file = past.files[id]
    if file.is_folder or (file.last().phase is :gone and file.last().index <= since) { continue }
    if file.steps.any(step => step.name == document) { continue }

    // It may have been moved aside by a save of its own, so each of its names counts.
    for run in file.steps.chunks_by(step => step.name[..]) {
      if names.label(run[0].name) is :plain { neighbors.add(run[0].name) }
    }
  }

  neighbors
}
