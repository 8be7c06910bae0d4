// Judges how full a file was after one of its steps: partial, finished, or not known to be either.
import ./evidence { Evidence, follows_unfinished_save }
import ./history { File, Step }
import ./verdict { Fill }

// Whether a doubt was recorded of these contents, and no save has ended it. Names don't matter.
spec fn is_left_over(save: Evidence, file: File, step: Step) -> Bool {
  any doubt in file.doubts {
    doubt.version == step.version
      and doubt.ended_for != save.span.document
      and (file.id == save.original?.id
        or (doubt.document == save.span.document and follows_unfinished_save(save)))
  }
}

// Whether the events show that a file was finished after one of its steps. Unless it's the old
// version, it was closed or renamed, wasn't written again in the save, and its close isn't doubted.
// If it had the document's name, it kept it.
pub spec fn is_shown_finished(save: Evidence, file: File, position: Int) -> Bool {
  file.steps.get(position) is some(step)
    and step.phase is not :open
    and not is_left_over(save, file, step)
    and ((file.id == save.original?.id and step.version < save.span.first)
      or (step.phase is not :fresh
        and (file.id != save.successor?.id or save.misgiving is none)
        and (file.id == save.successor?.id or not save.versions.has(file.id))
        and save.entries.last() is some(last)
        and file.steps.get(file.position(last.step.index) else position)?.version == step.version))
}

// Whether they show that it was no version: it was written again, and was new or too short for one.
pub spec fn is_shown_partial(save: Evidence, file: File, position: Int) -> Bool {
  file.steps.get(position) is some(step)
    and file.steps.get(position + 1) is some(next)
    and next.action is :written
    and ((step.phase is :fresh and (step.size is none or step.size == 0))
      or ((step.size else next.size) is some(size)
        and save.new_size is some(after)
        and size < after
        and (save.original is none or (save.old_size is some(before) and size < before))))
}

pub fn fill(save: Evidence, file: File, position: Int) -> Fill {
  claim if result is :finished { is_shown_finished(save, file, position) }
  claim if result is :partial { is_shown_partial(save, file, position) }

  step = file.steps[position]
  if save.is_in_doubt(file, step) { return :unsure }
  if file.id == save.original?.id and step.version < save.span.first {
    return if step.phase is :open { :unsure } else { :finished }
  }

  next = file.steps.get(position + 1)
  is_written_next = next is some(it) and it.action is :written and it.index <= save.end()
  match step.phase {
    :fresh => if is_written_next and (step.size else 0) == 0 { :partial } else { :unsure }
    :open => if is_written_next and is_torn(save, file, position) { :partial } else { :unsure }
    :settled | :gone => {
      is_rewritten = file.steps[file.position(save.end()) else position].version != step.version

      // A version that lost the document's name was unfinished then, or it would have ended the
      // save.
      is_doubted = if file.id == save.successor?.id {
        save.misgiving is not none
      } else {
        save.versions.has(file.id)
      }

      if is_rewritten or is_doubted or is_suspiciously_empty(save, file, position) {
        :unsure
      } else {
        :finished
      }
    }
  }
}

// Whether a file was neither the old version nor the new, between this write and the next. Writes
// alone don't show that, since they may only repeat the bytes that were there.
fn is_torn(save: Evidence, file: File, position: Int) -> Bool {
  step = file.steps[position]

  // The sizes that we compare with are those of the first time that the document was written.
  if step.index > save.finished { return false }

  // A rename may have published a whole version, which the next write starts afresh.
  if step.action is :renamed(_) | :swapped(_) { return false }
  if step.size is not none { return is_short(save, step.size) }

  // A write that wasn't inspected is judged by those on either side.
  earlier = file.steps.get(position - 1) else return false
  (earlier.phase is :fresh or (earlier.phase is :open and is_short(save, earlier.size)))
    and is_short(save, file.steps[position + 1].size)
}

// Whether a size is known to be less than that of each version.
fn is_short(save: Evidence, size: Int?) -> Bool {
  (some(bytes), some(after)) = (size, save.new_size) else return false
  if save.old_doubt()?.trusted is some(:sized(earlier)) and bytes >= earlier { return false }
  bytes < after and (save.original is none or (save.old_size is some(before) and bytes < before))
}

// An application that dies just after emptying a file leaves it closed, as if it were saved. Others
// rename a file before they write it, or reserve a name with an empty file and then replace or
// remove it.
fn is_suspiciously_empty(save: Evidence, file: File, position: Int) -> Bool {
  step = file.steps[position]
  if file.size_after(step) != 0 { return false }
  if save.versions.has(file.id) and save.old_size is some(size) and size > 0 { return true }
  is_unwritten = file.state(step.version)?.action == :created
  if is_unwritten and file.steps.all(it => it.action is not :closed or it.version != step.version) {
    return true
  }

  file.steps.get(position + 1) is some(next)
    and next.action is :replaced | :removed
    and next.at - step.at < save.quiet
}
