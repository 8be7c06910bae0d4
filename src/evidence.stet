// Gathers what's known of one save. It looks back on a save that's over, so a later write can show
// that a file wasn't finished.
//
// src/casting.stet picks the save's steps and files, and src/misgivings.stet weighs its last close.
// src/witnesses.stet then describes each file at each moment, by src/roles.stet and src/fills.stet,
// and src/bystanders.stet searches the rest of the folder.
import ./casting { Entry }
import ./family { Family }
import ./grouping { Span }
import ./history { Doubt, File, History, Step }
import ./misgivings { Misgiving }
import ./names
import ./roles

pub data Evidence {
  past: read History,
  span: Span,
  quiet: Duration,
  original: read File?,   // what had the document's name before the save
  successor: read File?,  // and after it
  finished: Int,          // the step that first finished the new version, or else the span's last
  old_size: Int?,
  new_size: Int?,
  family: Family,
  entries: List<Entry>,   // the save's steps in order, with those of its locks and backups
  cast: List<Int>,        // the files that were there, of those named after the document
  versions: Set<Int>,     // those that had its very name
  left_sizes: Set<Int?>,  // the sizes that the document may have been left with
  misgiving: Misgiving?,
}

pub fn gather(past: History, span: Span, quiet: Duration) -> Evidence {
  claim identical(result.past, past) and result.span == span and result.quiet == quiet

  // The sizes are those of the files that had the document's name before and after the save. The
  // length of a symbolic link is no document's size.
  claim if result.original is some(file) {
    file.state(span.first - 1) is some(step)
      and step.name == span.old_name()
      and result.old_size == (if file.is_regular == false { none } else { step.size })
  }

  claim if result.successor is some(file) {
    file.state(span.last)?.name == span.document
      and result.new_size == file.state(result.finished)?.size
  }

  claim result.misgiving is not none or misgivings.may_trust_shrinking(result)

  // Only a file that had the document's name during the save counts as a version of it.
  claim every id in result.versions {
    past.files.get(id) is some(file) and any step in file.steps {
      span.first <= step.index <= span.last
        and (step.name == span.document
          or (step.action is :renamed(from) | :swapped(from) and from == span.document))
    }
  }

  original = past.holder_at(span.old_name(), span.first - 1)
  old_step = original?.state(span.first - 1)
  successor = past.holder_at(span.document, span.last)
  finish = successor?.steps.first_where(step => {
    step.name == span.document and step.phase is :settled and span.first <= step.index <= span.last
  })

  finished = finish?.index else span.last
  family = Family.of(past, span, old_step?.version)
  entries = casting.find_entries(past, span, family, successor?.id, quiet)
  cast = casting.find_cast(past, family, entries)
  versions = casting.find_versions(past, span, cast)
  var save = Evidence {
    past,
    span,
    quiet,
    original,
    successor,
    finished,
    old_size: if original?.is_regular == false { none } else { old_step?.size },
    new_size: successor?.state(finished)?.size,
    family,
    entries,
    cast,
    versions,
    left_sizes: if successor is some(file) { find_left_sizes(file, span) } else { Set() },
    misgiving: none,
  }

  // This is the only field that's filled in afterward, since it's judged from the others.
  save.misgiving = misgivings.find(save)
  save
}

// Returns the document's size at each close or rename in the save, and at its end.
fn find_left_sizes(file: File, span: Span) -> Set<Int?> {
  ends = file.steps.filter(step => {
    span.first <= step.index <= span.last and (step.phase is :settled or step.index == span.last)
  })

  Set.of(ends.map(step => file.size_after(step)))
}

pub fn Evidence.start(self) -> Int { @entries[0].step.index }
pub fn Evidence.end(self) -> Int { @entries[@entries.size - 1].step.index }

// Returns the original's last step before the save, which shows the old version.
pub fn Evidence.old_step(self) -> read Step? { @original?.state(@span.first - 1) }

pub fn Evidence.is_in_place(self) -> Bool { @original is some(file) and file.id == @successor?.id }

// Whether the document was closed, and then written again before it had been quiet.
pub fn Evidence.was_reopened(self) -> Bool {
  @successor?.state(@finished)?.version != @successor?.state(@span.last)?.version
}

pub fn Evidence.is_still_open(self) -> Bool { @successor?.state(@span.last)?.phase != :settled }

// Returns the doubt about the old version, if the save before didn't end safe to read.
pub fn Evidence.old_doubt(self) -> read Doubt? {
  @original?.doubt_at(@span.document, @span.first - 1)
}

pub spec fn old_version(save: Evidence) -> Int? {
  if save.span.first > Int.min_value() {
    save.original?.state(save.span.first - 1)?.version
  } else {
    none
  }
}

pub spec fn follows_unfinished_save(save: Evidence) -> Bool {
  save.original is some(file) and any doubt in file.doubts {
    doubt.version == old_version(save) and doubt.ended_for != save.span.document
  }
}

// Whether a file held what an earlier save may have left unfinished, with no sound save since.
pub fn Evidence.is_in_doubt(self, file: File, step: Step) -> Bool {
  file.doubts.any(doubt => {
    doubt.version == step.version
      and doubt.ended_for != @span.document
      and (file.id == @original?.id
        or (doubt.document == @span.document and (@original is none or @old_doubt() is not none)))
  })
}

pub fn Evidence.has_lost_events(self) -> Bool {
  @past.last_loss is some(time) and time >= min(@entries[0].step.at, @span.began) - @quiet
}

pub fn Evidence.has_unseen_changes(self) -> Bool {
  @entries.any(
    entry => entry.step.action is :unseen | :vanished and roles.role(self, entry) is not :lock
  )
}

// Whether a file that's no lock went without its size being seen. One that was closed as soon as it
// was created is known to be empty.
pub spec fn was_too_brief(save: Evidence, id: Int) -> Bool {
  save.past.files.get(id) is some(file)
    and file.steps.last() is some(last)
    and last.phase is :gone
    and last.size is none
    and not (file.steps[0].action is :created
      and file.steps.get(1)?.action == :closed
      and last.version == file.steps[0].version)
    and (save.versions.has(id) or names.relation(last.name, save.span.document) is not :lock)
}

// Returns the names of the save's files that were gone before they could be inspected.
pub fn Evidence.uninspected(self) -> List<Text> {
  claim if result.is_empty() {
    every id in @cast { not was_too_brief(self, id) }
  }

  @cast.filter_map(id => {
    file = @past.files[id]
    last = Entry { id, step: file.last() }
    if last.step.phase is :gone
        and file.size_after(last.step) is none
        and roles.role(self, last) is not :lock {
      last.step.name
    } else {
      none
    }
  })
}

// Whether the document's name was still, or again, on its old contents after the step at `index`.
pub fn Evidence.shows_old_version(self, index: Int) -> Bool {
  index < @span.first
    or (@original?.state(index) is some(step)
      and step.name == @span.document
      and step.version < @span.first)
    or @is_relinked_before_writing(index)
}

// Whether the name had been linked to the original again, and the save had yet to write to it.
fn Evidence.is_relinked_before_writing(self, index: Int) -> Bool {
  (some(file), some(original)) = (@successor, @original) else return false
  step = file.state(index) else return false
  file.is_link_to(original)
    and step.name == @span.document
    and step.version == file.steps[0].version
    and step.version != file.state(@span.last)?.version
    and not original.steps.any(it => it.action is :written and @span.first <= it.index <= index)
}
