// Gathers the files and steps of one save, and says what was known of each file at each moment. It
// looks back on a save that's over, so a later write can show that a file wasn't finished.
import ./family { Family }
import ./grouping { Span }
import ./history { Doubt, File, History, Step }
import ./misgivings { Misgiving }
import ./names
import ./roles

pub data Entry { id: Int, step: Step }

pub data Evidence {
  past: read History,
  span: Span,
  quiet: Duration,
  original: read File?,   // what had the document's name before the save
  successor: read File?,  // and after it
  finished: Int,          // the step that first finished the new version, or else the span's last
  old_size: Int?,
  new_size: Int?,
  family: Family,
  entries: List<Entry> = [],   // the save's steps in order, with those of its locks and backups
  cast: List<Int> = [],        // the files that were there, of those named after the document
  versions: Set<Int> = Set(),  // those that had its very name
  left_sizes: Set<Int?> = Set(),
  misgiving: Misgiving? = none,
}

pub fn gather(past: History, span: Span, quiet: Duration) -> Evidence {
  claim identical(result.past, past) and result.span == span and result.quiet == quiet

  // The sizes are those of the files that had the document's name before and after the save. The
  // length of a symbolic link is no document's size.
  claim if result.original is some(file) {
    file.state(span.first - 1) is some(step)
      and step.name == span.old_name()
      and result.old_size == (if file.is_regular == false { none } else { step.size })
  }

  claim if result.successor is some(file) {
    file.state(span.last)?.name == span.document
      and result.new_size == file.state(result.finished)?.size
  }

  claim result.misgiving is not none or misgivings.may_trust_shrinking(result)

  // Only a file that had the document's name during the save counts as a version of it.
  claim every id in result.versions {
    past.files.get(id) is some(file) and any step in file.steps {
      span.first <= step.index <= span.last
        and (step.name == span.document
          or (step.action is :renamed(from) | :swapped(from) and from == span.document))
    }
  }

  original = past.holder_at(span.old_name(), span.first - 1)
  old_step = original?.state(span.first - 1)
  successor = past.holder_at(span.document, span.last)
  finish = successor?.steps.first_where(step => {
    step.name == span.document and step.phase is :settled and span.first <= step.index <= span.last
  })

  finished = finish?.index else span.last
  var evidence = Evidence {
    past,
    span,
    quiet,
    original,
    successor,
    finished,
    old_size: if original?.is_regular == false { none } else { old_step?.size },
    new_size: successor?.state(finished)?.size,
    family: Family.of(past, span, old_step?.version),
  }

  relatives = copy evidence.family.ids
  evidence.entries = evidence.find_entries(relatives)
  for id in relatives { evidence.enlist(id) }
  evidence.left_sizes = evidence.find_left_sizes()
  evidence.misgiving = misgivings.find(evidence)
  evidence
}

pub fn Evidence.start(self) -> Int { @entries[0].step.index }
pub fn Evidence.end(self) -> Int { @entries[@entries.size - 1].step.index }

// Returns the original's last step before the save, which shows the old version.
pub fn Evidence.old_step(self) -> read Step? { @original?.state(@span.first - 1) }

pub fn Evidence.is_in_place(self) -> Bool { @original is some(file) and file.id == @successor?.id }

// Whether the document was closed, and then written again before it had been quiet.
pub fn Evidence.was_reopened(self) -> Bool {
  @successor?.state(@finished)?.version != @successor?.state(@span.last)?.version
}

pub fn Evidence.is_still_open(self) -> Bool { @successor?.state(@span.last)?.phase != :settled }

// Returns the doubt about the old version, if the save before didn't end safe to read.
pub fn Evidence.old_doubt(self) -> read Doubt? {
  @original?.doubt_at(@span.document, @span.first - 1)
}

// Whether a file held what an earlier save may have left unfinished, with no sound save since.
pub fn Evidence.is_in_doubt(self, file: File, step: Step) -> Bool {
  file.doubts.any(doubt => {
    doubt.version == step.version
      and doubt.ended_for != @span.document
      and (file.id == @original?.id
        or (doubt.document == @span.document and (@original is none or @old_doubt() is not none)))
  })
}

pub fn Evidence.has_lost_events(self) -> Bool {
  @past.last_loss is some(time) and time >= min(@entries[0].step.at, @span.began) - @quiet
}

pub fn Evidence.has_unseen_changes(self) -> Bool {
  @entries.any(
    entry => entry.step.action is :unseen | :vanished and roles.role(self, entry) is not :lock
  )
}

// Whether a file that's no lock went without its size being seen. One that was closed as soon as it
// was created is known to be empty.
pub spec fn was_too_brief(save: Evidence, id: Int) -> Bool {
  save.past.files.get(id) is some(file)
    and file.steps.last() is some(last)
    and last.phase is :gone
    and last.size is none
    and not (file.steps[0].action is :created
      and file.steps.get(1)?.action == :closed
      and last.version == file.steps[0].version)
    and (save.versions.has(id) or names.relation(last.name, save.span.document) is not :lock)
}

// Returns the names of the save's files that were gone before they could be inspected.
pub fn Evidence.uninspected(self) -> List<Text> {
  claim if result.is_empty() {
    every id in @cast { not was_too_brief(self, id) }
  }

  @cast.filter_map(id => {
    file = @past.files[id]
    last = Entry { id, step: file.last() }
    if last.step.phase is :gone
        and file.size_after(last.step) is none
        and roles.role(self, last) is not :lock {
      last.step.name
    } else {
      none
    }
  })
}

// Whether the document's name was still, or again, on its old contents after the step at `index`.
pub fn Evidence.shows_old_version(self, index: Int) -> Bool {
  index < @span.first
    or (@original?.state(index) is some(step)
      and step.name == @span.document
      and step.version < @span.first)
    or @is_relinked_before_writing(index)
}

// Whether the name had been linked to the original again, and the save had yet to write to it.
fn Evidence.is_relinked_before_writing(self, index: Int) -> Bool {
  (some(file), some(original)) = (@successor, @original) else return false
  step = file.state(index) else return false
  file.is_link_to(original)
    and step.name == @span.document
    and step.version == file.steps[0].version
    and step.version != file.state(@span.last)?.version
    and not original.steps.any(it => it.action is :written and @span.first <= it.index <= index)
}

// Whether a step gave the document's name, used it or took it away.
pub fn Evidence.is_on_document(self, step: Step) -> Bool {
  step.name == @span.document
    or (step.action is :renamed(from) | :swapped(from) and from == @span.document)
}

pub spec fn old_version(save: Evidence) -> Int? {
  if save.span.first > Int.min_value() {
    save.original?.state(save.span.first - 1)?.version
  } else {
    none
  }
}

// Returns the document's size at each close or rename in the save, and at its end.
fn Evidence.find_left_sizes(self) -> Set<Int?> {
  file = @successor else return Set()
  ends = file.steps.filter(step => {
    @span.first <= step.index <= @span.last and (step.phase is :settled or step.index == @span.last)
  })

  Set.of(ends.map(step => file.size_after(step)))
}

pub spec fn follows_unfinished_save(save: Evidence) -> Bool {
  save.original is some(file) and any doubt in file.doubts {
    doubt.version == old_version(save) and doubt.ended_for != save.span.document
  }
}

pub fn Evidence.may_be_append(self) -> Bool {
  if not @is_in_place() { return false }
  before = @old_size else return true
  @entries.all(entry => {
    entry.id != @original?.id
      or entry.step.action is not :written
      or entry.step.index > @finished
      or entry.step.size is none
      or (entry.step.size is some(size) and size > before)
  })
}

pub fn Evidence.was_present(self, file: File) -> Bool {
  file.steps[0].index <= @end()
    and (file.last().phase is not :gone or file.last().index >= @start())
}

fn Evidence.enlist(edit self, id: Int) {
  file = @past.files[id]
  if not @was_present(file) or not @family.is_relative(file) { return }
  @cast.push(id)
  had_name =
    file.steps.any(step => @span.first <= step.index <= @span.last and @is_on_document(step))
  if had_name { @versions.add(id) }
}

// Returns the span's steps, with those that led up to it and those that tidied up after it.
fn Evidence.find_entries(self, relatives: [Int]) -> List<Entry> {
  var previous: Step? = none, next = Int.max_value()
  for id in relatives {
    for step in @past.files[id].steps {
      if step.index < @span.first
          and step.index > (previous?.index else 0)
          and (@is_on_document(step) or step.name == @span.former) {
        previous = step
      }

      if @span.last < step.index < next and @is_on_document(step) { next = step.index }
    }
  }

  after = previous?.index else 0
  var near = List<Entry>()
  for id in relatives {
    file = @past.files[id]
    if file.last().index <= after or file.steps[0].index >= next or not @family.is_relative(file) {
      continue
    }

    for step in file.steps {
      if after < step.index < next and step.action is not :found { near.push(Entry { id, step }) }
    }
  }

  near.sort_by_int(entry => entry.step.index)
  var first = near.partition_point(entry => entry.step.index < @span.first)
  var end = near.partition_point(entry => entry.step.index <= @span.last)
  while end < near.size and @is_tidying(near[end], @span.ended) { end += 1 }

  // The temporary file belongs to the save however long it took, and the rest if it had no pause.
  var earliest = 0
  if previous is some(step) and step.action is not :found {
    while earliest < first and @is_tidying(near[earliest], step.at) { earliest += 1 }
  }

  if near.find_where(entry => entry.id == @successor?.id) is some(birth) {
    first = min(first, birth)
  }

  while first > earliest and near[first].step.at - near[first - 1].step.at < @quiet { first -= 1 }
  copy near[first..end]
}

// Whether a step tidies up after a save that ended at this time.
fn Evidence.is_tidying(self, entry: Entry, ended: Duration) -> Bool {
  if entry.step.at - ended >= @quiet { return false }
  match entry.step.action {
    :closed | :removed | :replaced | :moved_out | :vanished | :renamed(_) | :swapped(_) => true
    :written => names.relation(entry.step.name, @span.document) is :lock
    :found | :unseen | :created | :moved_in => false
  }
}
