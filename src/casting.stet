// Picks the steps and the files of one save, from its document's family.
import ./family { Family }
import ./grouping { Span }
import ./history { File, History, Step }
import ./names

// A step, and whose it is.
pub data Entry { id: Int, step: Step }

// Returns the span's steps, with those that led up to it and those that tidied up after it.
// `successor` is the id of the file that the save left under the document's name.
pub fn find_entries(
  past: History,
  span: Span,
  family: Family,
  successor: Int?,
  quiet: Duration,
) -> List<Entry> {
  var previous: Step? = none, next = Int.max_value()
  for id in family.ids {
    for step in past.files[id].steps {
      if step.index < span.first
          and step.index > (previous?.index else 0)
          and (span.is_on_document(step) or step.name == span.former) {
        previous = step
      }

      if span.last < step.index < next and span.is_on_document(step) { next = step.index }
    }
  }

  after = previous?.index else 0
  var near = List<Entry>()
  for id in family.ids {
    file = past.files[id]
    if file.last().index <= after or file.steps[0].index >= next or not family.is_relative(file) {
      continue
    }

    for step in file.steps {
      if after < step.index < next and step.action is not :found { near.push(Entry { id, step }) }
    }
  }

  near.sort_by_int(entry => entry.step.index)
  var first = near.partition_point(entry => entry.step.index < span.first)
  var end = near.partition_point(entry => entry.step.index <= span.last)
  while end < near.size and is_tidying(near[end].step, span.document, span.ended, quiet) {
    end += 1
  }

  // The temporary file belongs to the save however long it took, and the rest if it had no pause.
  var earliest = 0
  if previous is some(step) and step.action is not :found {
    while earliest < first and is_tidying(near[earliest].step, span.document, step.at, quiet) {
      earliest += 1
    }
  }

  if near.find_where(entry => entry.id == successor) is some(birth) { first = min(first, birth) }

  while first > earliest and near[first].step.at - near[first - 1].step.at < quiet { first -= 1 }
  copy near[first..end]
}

// Whether a step tidies up after a save that ended at this time.
fn is_tidying(step: Step, document: Str, ended: Duration, quiet: Duration) -> Bool {
  if step.at - ended >= quiet { return false }
  match step.action {
    :closed | :removed | :replaced | :moved_out | :vanished | :renamed(_) | :swapped(_) => true
    :written => names.relation(step.name, document) is :lock
    :found | :unseen | :created | :moved_in => false
  }
}

// Returns the relatives that were there for any of these steps.
pub fn find_cast(past: History, family: Family, entries: [Entry]) -> List<Int> {
  family.ids.filter(
    id => was_present(past.files[id], entries) and family.is_relative(past.files[id])
  )
}

// A file that goes at the first of the steps was still there for it.
pub fn was_present(file: File, entries: [Entry]) -> Bool {
  file.steps[0].index <= entries[entries.size - 1].step.index
    and (file.last().phase is not :gone or file.last().index >= entries[0].step.index)
}

// Returns those of the cast that had the document's very name during the save.
pub fn find_versions(past: History, span: Span, cast: [Int]) -> Set<Int> {
  Set.of(cast.filter(id => {
    past.files[id].steps.any(
      step => span.first <= step.index <= span.last and span.is_on_document(step)
    )
  }))
}
