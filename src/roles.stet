// Says what part a file plays in a save: a version of the document, a lock, a backup, some other
// file that may hold a copy, or none of those.
import ./casting { Entry }
import ./evidence { Evidence, follows_unfinished_save, old_version }
import ./history { File, Step }
import ./names
import ./verdict { Role }

// How long before a save an old file can have been written, and still be its draft.
const oldest_draft = 1m

// Whether the save may have stopped short, and a file is longer than what it left, and came into
// the folder after the old version, or was written and closed since then and within a minute.
pub spec fn could_be_draft(save: Evidence, file: File, step: Step) -> Bool {
  (save.misgiving is not none
      or save.is_still_open()
      or save.was_reopened()
      or save.new_size is none)
    and (step.size is some(size) and size > 0 and size > (save.new_size else 0))
    and ((file.steps.first() is some(birth)
        and birth.action is :created | :moved_in | :unseen
        and birth.index > (old_version(save) else 0))
      or (file.state(step.version) is some(writing)
        and writing.action is :written
        and file.last_close is some(close)
        and (old_version(save) else 0) < writing.index < close
        and writing.at >= save.span.began - 1m))
}

pub fn role(save: Evidence, entry: Entry) -> Role {
  claim (result is :document) == save.versions.has(entry.id)
  claim (result is :lock)
    == (not save.versions.has(entry.id)
      and names.relation(entry.step.name, save.span.document) is :lock)
  claim if result is :unrelated {
    not could_be_draft(save, save.past.files[entry.id], entry.step)
  }

  // A backup is named like one, and was seen being written, with no loss since, while the
  // document's name was on an old version that isn't in doubt.
  claim if result is :backup {
    names.relation(entry.step.name, save.span.document) is :backup
      and save.original?.state(save.span.first - 1) is some(before)
      and not follows_unfinished_save(save)
      and save.past.files.get(entry.id)?.state(entry.step.version) is some(writing)
      and writing.action is :written
      and before.version < writing.index < save.span.first
      and save.original?.state(writing.index)?.name == save.span.document
      and not (save.past.last_loss is some(time) and time >= writing.at)
  }

  if save.versions.has(entry.id) { return :document }
  match names.relation(entry.step.name, save.span.document) {
    :lock => :lock
    :backup
      if was_written_from_original(save, entry)
        and not save.family.may_back_up_another(entry.step.name) => :backup
    :backup | :named_after => :named_after
    :unrelated => if may_be_other_version(save, save.past.files[entry.id], entry.step) {
      :named_after
    } else {
      :unrelated
    }
  }
}

// Whether we saw a file being written while the old version was intact and was the document, and
// have missed nothing since.
fn was_written_from_original(save: Evidence, entry: Entry) -> Bool {
  before = save.old_step() else return false
  writing = save.past.files[entry.id].state(entry.step.version) else return false
  writing.action is :written
    and save.old_doubt() is none
    and before.version < writing.index < save.span.first
    and save.original?.state(writing.index)?.name == save.span.document
    and not (save.past.last_loss is some(time) and time >= writing.at)
}

// Whether a file may hold a version, though its name is unrelated and its size may be neither the
// old one nor the new. If the old version is in doubt, the last whole one may be an earlier one.
pub fn may_be_other_version(save: Evidence, file: File, step: Step) -> Bool {
  if may_be_draft(save, file, step) or save.is_in_doubt(file, step) { return true }
  match save.old_doubt()?.trusted {
    none | some(:no_version) => false
    some(:uninspected) => true
    some(:sized(size)) => step.size == size
  }
}

// Some applications write the new version elsewhere, and then link or copy it into the document. If
// we may not know its full size, that draft could be any longer file that's newer than the old
// version, or any that has a size that the document may have been left with.
fn may_be_draft(save: Evidence, file: File, step: Step) -> Bool {
  if save.versions.any(id => file.is_link_to(save.past.files[id])) { return true }
  knows_new_size = save.new_size is not none
    and save.misgiving is none
    and not save.was_reopened()
    and not save.is_still_open()
  if knows_new_size { return false }
  birth = file.steps[0]
  is_new = birth.action is :created | :moved_in | :unseen
    and (birth.index > (save.old_step()?.version else 0)
      or (if stays_open(file, step) { birth.at } else { step.at }) >= save.span.began - save.quiet)
  ((step.size else 0) > (save.new_size else 0) and (is_new or was_just_rewritten(save, file, step)))
    or save.left_sizes.has(step.size)
    or save.left_sizes.has(none)
}

// Whether what a file held was written since the old version, and not long before the save. It has
// to have been closed too, or any log would count.
fn was_just_rewritten(save: Evidence, file: File, step: Step) -> Bool {
  writing = file.state(step.version) else return false
  writing.action is :written | :unseen
    and not stays_open(file, writing)
    and writing.index > (save.old_step()?.version else 0)
    and writing.at >= save.span.began - oldest_draft
}

fn stays_open(file: File, step: Step) -> Bool {
  step.phase is :open and not (file.last_close is some(close) and close > step.index)
}
