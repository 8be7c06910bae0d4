// Describes each file of a save at one moment, by its role, its fill and its size. That's all that
// src/verdict.stet goes by.
import ./casting { Entry }
import ./evidence { Evidence }
import ./fills
import ./history { File, Step }
import ./names
import ./roles
import ./verdict { Witness }

// Whether a file's contents were in this state after the step at `index`, or when their first name
// was removed.
spec fn is_current(source: File, position: Int, index: Int) -> Bool {
  source.position(index) is some(at)
    and (position == at or (position == at - 1 and source.steps.get(at)?.phase == :gone))
}

// Whether a witness says nothing of a file that the events don't show.
pub spec fn testifies(save: Evidence, id: Int, index: Int, witness: Witness) -> Bool {
  save.past.files.get(id)?.state(index) is some(step)
    and witness.name == step.name
    and (witness.role is not :document or save.versions.has(source_of(save, id, index).id))
    and (witness.role is not :backup or names.relation(step.name, save.span.document) is :backup)
    and (witness.role is not :lock or names.relation(step.name, save.span.document) is :lock)
    and (witness.role is not :unrelated
      or not (save.past.files.get(source_of(save, id, index).id) is some(file)
        and roles.could_be_draft(save, file, step)))
    and any position, held in source_of(save, id, index).steps {
      is_current(source_of(save, id, index), position, index)
        and (witness.fill is not :finished
          or fills.is_shown_finished(save, source_of(save, id, index), position))
        and (witness.fill is not :partial
          or fills.is_shown_partial(save, source_of(save, id, index), position))
        and (witness.size == held.size or (held.size is none and witness.size == 0))
    }
}

// Describes a file of the cast just after the step at `index`, if it was in the folder then.
pub fn describe(save: Evidence, id: Int, index: Int) -> Witness? {
  claim if result is some(witness) { testifies(save, id, index, witness) }
  claim if result is none {
    save.past.files[id].state(index) is none or save.past.files[id].is_regular == false
  }

  file = save.past.files[id]
  step = try file.state(index)
  if file.is_regular == false and not save.versions.has(id) { return none }
  source = source_of(save, id, index)
  var position = source.position(index) else panic("a link is made after its source")
  if source.steps[position].phase is :gone and position > 0 { position -= 1 }
  role = roles.role(save, Entry { id: source.id, step })

  // If the document is written again, a copy from before its first writing may be out of date.
  is_outdated = index > save.finished and save.was_reopened() and source.id != save.successor?.id
  is_leftover = step.name != save.span.document and save.is_in_doubt(source, source.steps[position])
  is_doubtful = is_outdated or is_leftover or was_reused(save, source, source.steps[position])
  Witness {
    name: step.name,
    role: if is_doubtful and role is :document | :backup { :named_after } else { role },
    fill: fills.fill(save, source, position),
    size: source.size_after(source.steps[position]),
  }
}

// Describes what a plugin would find under the document's name just after the step at `index`.
pub fn describe_document(save: Evidence, index: Int) -> Witness? {
  claim if result is some(witness) {
    witness.name == save.span.document
      and any id in save.cast { testifies(save, id, index, witness) }
  }

  id = try save.cast.first_where(id => save.past.files[id].state(index)?.name == save.span.document)
  describe(save, id, index)
}

// A hard link has the original's contents, until it's written to alone.
fn source_of(save: Evidence, id: Int, index: Int) -> read File {
  claim identical(result, save.past.files[id])
    or (save.original is some(file)
      and identical(result, file)
      and file.inode is not none
      and file.inode == save.past.files[id].inode)

  file = save.past.files[id]
  original = save.original else return file
  version = file.state(index)?.version else return file
  is_shared = version == file.steps[0].version or original.state(version)?.version == version
  if file.is_link_to(original) and is_shared { original } else { file }
}

// Whether a file was written under another name once it had lost the document's, and never came
// back.
fn was_reused(save: Evidence, file: File, step: Step) -> Bool {
  save.versions.has(file.id)
    and file.id != save.successor?.id
    and step.version >= save.span.first
    and file.state(step.version)?.name != save.span.document
}
