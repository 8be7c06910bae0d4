// Searches the files that have no part in a save for one that may hold a copy of its document.
import ./casting
import ./evidence { Evidence }
import ./history { File }
import ./names
import ./roles
import ./verdict { Role, Witness }

// Looks through the rest of the folder for a file that may have held a copy at any time in the
// save. Only a save that would otherwise be called dangerous needs this.
pub fn find(save: Evidence) -> Witness? {
  claim if result is some(witness) {
    witness.fill is :unsure and verdict.holds_copy(witness, save.old_size, save.new_size) is :maybe
  }

  // No file is passed over, unless it's a link to a document that's written in place.
  claim if result is none {
    every id, file in save.past.files {
      (file.steps.first() is some(first) and first.index > save.end())
        or (file.steps.last() is some(last) and last.phase is :gone and last.index < save.start())
        or save.cast.has(id)
        or (save.is_in_place() and file.inode is not none and file.inode == save.original?.inode)
        or as_bystander(save, file) is none
    }
  }

  cast = Set.of(save.cast)
  for id, file in save.past.files {
    if not casting.was_present(file, save.entries) or cast.has(id) { continue }
    if save.is_in_place() and save.original is some(original) and file.is_link_to(original) {
      continue
    }

    if as_bystander(save, file) is some(witness) { return witness }
  }

  none
}

// Whether a step shows that a file from outside the cast was no copy just then.
spec fn is_cleared(save: Evidence, file: File, position: Int) -> Bool {
  file.steps.get(position) is some(step)
    and (names.relation(step.name, save.span.document) is :lock
      or (step.size is some(size)
        and size != save.old_size
        and size != save.new_size
        and not roles.could_be_draft(save, file, step))
      or (step.size is none
        and step.phase is :fresh
        and file.steps.get(position + 1)?.action == :written)
      or (step.size is none and file.size_after(step) == 0))
}

fn as_bystander(save: Evidence, file: File) -> Witness? {
  claim if result is some(witness) {
    witness.fill is :unsure and verdict.holds_copy(witness, save.old_size, save.new_size) is :maybe
  }

  // A folder is cleared only if it's watched, and a file only if each of its states in the save is.
  claim if result is none and file.is_folder { file.inode is not none }
  claim if result is none and not file.is_folder and file.is_regular != false {
    first = file.position(save.start()) else 0
    every position in first..file.steps.size {
      is_cleared(save, file, position) or any at in first..=position {
        file.steps[at].phase is :gone or (at > first and file.steps[at].index > save.end())
      }
    }
  }

  if file.is_folder {
    // Files may have come and gone in a folder before it was watched.
    birth = file.steps[0]
    is_new =
      birth.action is :created | :moved_in | :unseen and birth.at >= save.span.began - save.quiet
    if file.inode is not none and not is_new { return none }
    return Witness { name: "{file.last().name}/", role: :unrelated, fill: :unsure, size: none }
  }

  if file.is_regular == false { return none }
  for position in (file.position(save.start()) else 0)..file.steps.size {
    step = file.steps[position]
    if step.phase is :gone { break }

    // A new file is empty until it's written.
    is_growing = step.phase is not :settled and file.steps.get(position + 1)?.action == :written
    if is_growing and step.phase is :fresh and step.size is none { continue }
    role: Role = match names.relation(step.name, save.span.document) {
      :lock => :lock
      :backup | :named_after => :named_after
      :unrelated => if roles.may_be_other_version(save, file, step) {
        :named_after
      } else {
        :unrelated
      }
    }

    witness = Witness { name: step.name, role, fill: :unsure, size: file.size_after(step) }
    if verdict.holds_copy(witness, save.old_size, save.new_size) is not :no { return witness }
    if not is_growing and (file.steps.get(position + 1) else break).index > save.end() { break }
  }

  none
}
