// Says whether to doubt the close that a save ended with.
import ./evidence { Evidence }
import ./history { File, Step }
import ./names

// Why a close may not have been the end of a save. The kernel reports the same event when it closes
// a dead application's file, and when anyone closes a second handle.
pub type Misgiving = shorter | resumed

// A document that's shorter than it was, before the save or during it, may be trusted only if it
// was put in place, or a file was then removed.
pub spec fn may_trust_shrinking(save: Evidence) -> Bool {
  file = save.successor else return true
  last = file.state(save.span.last) else return true
  size = last.size else return true
  last.phase is not :settled
    or ((save.original is none or (save.old_size is some(before) and before <= size))
      and every step in file.steps {
        if save.span.first <= step.index < last.index and step.size is some(seen) { seen <= size }
      })
    or (any step in file.steps {
      last.version <= step.index <= last.index
        and step.action is :renamed(_) | :swapped(_) | :moved_in
    })
    or any entry in save.entries {
      entry.step.action is :removed and file.state(entry.step.index)?.version == last.version
    }
}

pub fn find(save: Evidence) -> Misgiving? {
  claim result is not none or may_trust_shrinking(save)

  file = try save.successor
  last = try file.state(save.span.last)
  if last.phase is not :settled or has_dropped_backup(save, file, last.version) { return none }
  if save.span.is_resumed and not starts_afresh(file, last) { return :resumed }
  if is_shorter(save, file, last) and not was_put_in_place(file, last) { :shorter } else { none }
}

// An application that throws its backup away is alive, and takes the new version to be finished.
fn has_dropped_backup(save: Evidence, file: File, version: Int) -> Bool {
  if save.original is none { return false }
  save.entries.any(entry => {
    entry.step.action is :removed
      and file.state(entry.step.index) is some(step)
      and step.phase is :settled
      and step.version == version
      and (entry.id == save.original?.id
        or (names.relation(entry.step.name, save.span.document) is :backup
          and not save.family.may_back_up_another(entry.step.name)))
  })
}

// Whether the first writes after this step were seen to empty the file, or to cut and refill it.
fn starts_afresh(file: File, last: Step) -> Bool {
  full = last.size else return false
  var least = full
  for step in file.steps[file.steps.partition_point(step => step.index <= last.index)..] {
    if step.action is :closed and step.version != last.version { break }
    size = step.size else continue
    if (size == 0 and least > 0) or (size > least and least < full) { return true }
    least = min(least, size)
  }

  false
}

// Whether the file may have ended up shorter than the document was, before or during the save.
fn is_shorter(save: Evidence, file: File, last: Step) -> Bool {
  size = last.size else return false
  if save.original is not none and not (save.old_size is some(before) and before <= size) {
    return true
  }

  file.steps.any(step => {
    save.span.first <= step.index < last.index and (step.size else 0) > size
  })
}

fn was_put_in_place(file: File, last: Step) -> Bool {
  file.steps.any(step => {
    last.version <= step.index <= last.index
      and step.action is :renamed(_) | :swapped(_) | :moved_in
  })
}
