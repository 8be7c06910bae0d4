// Says whether a name is a document's or a temporary file's. The rules are all here, and
// src/grouping.stet acts on them.
//
// A name such as a.tmp is never followed as a document's (`Rules.follows`). Any other has to be
// told by what's done with it:
// 1. While it's busy, its `Standing` says whether a rename or a swap shows it to be temporary.
// 2. Once its saves are over, a `Ruling` says whether they were a document's.
// 3. A name can mislead, so a file that's renamed is also judged by its own steps. If it was a
//    document it keeps its old version, and otherwise the rename is a save of the new name.
import ./grouping { Rules, Span }
import ./history { File, History, Step }
import ./moves { Move }
import ./names
import ./rolling

// What's known of a name during one of its saves.
pub type Standing {
  // A file came to the name, or turned up there with no event. The name hasn't been confirmed
  // since, and no later save has begun with a write to that file.
  pub readonly is_new: Bool = false,
  appeared: Duration? = none,  // when the name did, if it has been busy ever since
  traded_with: Text? = none,   // the document that it was swapped with, if it seems temporary
}

// A name is a document's if it isn't busy, or once something has confirmed it.
pub fn Standing.of_document() -> Standing { Standing {} }

// Returns the standing of a next save that begins with a write, or with a file's coming.
pub fn Standing.after_arrival(self, step: Step) -> Standing {
  if step.action is :written { return Standing { appeared: @appeared } }
  Standing { is_new: true, appeared: @appeared else step.at }
}

// The same, for one that begins with the file's going. Only a document gets replaced.
pub fn Standing.after_departure(self, step: Step) -> Standing {
  if step.action is :replaced { return Standing.of_document() }
  Standing { is_new: @is_new, appeared: @appeared }
}

// Whether a rename shows the name that it leaves to be a temporary one. A document that has come
// back isn't new, but a leftover temporary file looks like one, and shows itself by taking a
// document's place.
pub fn Standing.is_temporary_in_rename(
  self,
  now: Duration,
  rules: Rules,
  is_return: Bool,
  takes_place: Bool,
) -> Bool {
  @may_be_temporary(now, rules) and (takes_place or not is_return)
}

// Whether a rename confirms the name that it leaves. Only a document is moved aside to a numbered
// name. And a name that a renamed document was written under is its own, unless it now goes back.
pub fn confirms_name(
  past: History,
  file: File,
  earlier: Move?,
  rename: Step,
  rules: Rules,
) -> Bool {
  rolling.is_roll(past, rename, rules)
    or (earlier is some(it) and it.home != rename.name and it.first_write(file) is not none)
}

// A swap treats its two names alike, so the one that seems temporary is the one that appeared
// later.
pub fn Standing.seems_temporary_in_swap(
  self,
  other: Standing,
  now: Duration,
  rules: Rules,
) -> Bool {
  is_elder = (@appeared, other.appeared) is (some(own), some(others)) and own <= others
  @may_be_temporary(now, rules) and not is_elder
}

pub fn Standing.note_trade(edit self, document: Str) { @traded_with = document }

// Whether a step settles that, by giving the name up while the document is still there.
pub fn Standing.is_temporary_after_swap(self, step: Step, is_missing: fn(Str) -> Bool) -> Bool {
  @traded_with is some(document)
    and not is_missing(document)
    and step.action is not :replaced | :swapped(_)
}

// Whether the name's earlier save may yet turn out to be a temporary file's. A new name is
// confirmed once a file rests there, `patience` after that save.
pub fn Standing.is_undecided(
  self,
  earlier: Span,
  now: Duration,
  rules: Rules,
  has_rested: Bool,
) -> Bool {
  @is_young(now, rules) or (@is_new and (now - earlier.ended < rules.patience or not has_rested))
}

// Whether the name came and went. Ask once its save is over.
pub fn Standing.was_passing(self, past: History, name: Str) -> Bool {
  @is_new and past.holder(name) is none
}

fn Standing.may_be_temporary(self, now: Duration, rules: Rules) -> Bool {
  @is_new or @is_young(now, rules)
}

fn Standing.is_young(self, now: Duration, rules: Rules) -> Bool {
  @appeared is some(time) and now - time < rules.patience
}

// What a name's saves were, once they're over.
pub data Ruling {
  is_document: Bool,
  is_trial: Bool,  // it went in the very save that it came in, so no version was finished
}

// A name that came and went is a temporary one, unless its coming was a document's return.
pub fn rule_on(saves: [Span], was_passing: Bool, is_return: Bool) -> Ruling {
  Ruling { is_document: not was_passing or is_return, is_trial: was_passing and saves.size == 1 }
}

// If a file that's renamed from a name that isn't temporary was a document there, returns the last
// step at which it was known to be. A name that isn't followed has no standing, so the file has to
// have rested there.
pub fn document_until(file: File, from: Str, rename: Step, rules: Rules) -> Int? {
  if rules.follows(from) {
    return if was_unfinished(file, rename) { none } else { rename.index }
  }

  if names.label(from) is :plain { last_rest(file, from, rules.quiet) } else { none }
}

// Whether a file was created, and was still empty or being written for the first time when it was
// renamed. Whatever its name, it then has no version to keep.
fn was_unfinished(file: File, rename: Step) -> Bool {
  steps = file.steps[..file.steps.partition_point(step => step.index < rename.index)]
  steps[0].action is :created
    and steps.all(step => step.phase is not :settled)
    and (steps.size > 1 or (steps[0].size else 0) == 0)
}

// Returns the latest step that left a file at rest under this name, with something in it.
fn last_rest(file: File, name: Str, quiet: Duration) -> Int? {
  for at in reverse 1..file.steps.size {
    step = file.steps[at - 1]
    if step.name == name and step.size != 0 and is_at_rest(step, file.steps[at].at, quiet) {
      return step.index
    }
  }

  none
}

// Whether a step left its file finished, and long enough before `now` for any save to be over.
fn is_at_rest(step: Step, now: Duration, quiet: Duration) -> Bool {
  step.phase is :settled and (step.action is :found or now - step.at >= quiet)
}

// Whether a span that brought a file to a free name only renamed a document. One that had been at
// rest under a document's name was only renamed too, unless its writing was never reported.
pub fn only_renames_document(span: Span, file: File, quiet: Duration) -> Bool {
  if span.is_mere_rename { return true }
  before = file.state(span.first - 1) else return false
  if span.temporary_from is some(start) and before.version >= start { return false }
  is_at_rest(before, span.began, quiet)
    and names.label(before.name) is :plain
    and before.version == file.state(span.last)?.version
}

// Whether what seemed to be a document keeps its old version through a rename. One that takes
// another document's place may have been that one's temporary file all along.
pub fn keeps_version(file: File, rename: Step, was_free: Bool, rules: Rules) -> Bool {
  was_free or not looks_temporary(file, rename.index, rename.index, rules)
}

// Whether a span took a temporary file for a renamed document, as it does if that's written slowly.
// The file's sizes are known only once the span is over.
pub fn was_slow_temporary(past: History, span: Span, rules: Rules) -> Bool {
  (span.former is not none or span.is_mere_rename)
    and past.holder_at(span.document, span.last) is some(file)
    and looks_temporary(file, span.first, span.last, rules)
}

// Whether a file has only just been finished, if at all, or else is new, has had no other name, and
// has only grown. It's judged as of its first finish from step `from` on, or else as of step `to`.
fn looks_temporary(file: File, from: Int, to: Int, rules: Rules) -> Bool {
  finish = file.steps.first_where(step => step.index >= from and step.phase is :settled)
  end = min(finish?.index else to, to)
  steps = file.steps[..file.steps.partition_point(step => step.index <= end)]
  first = steps.first_where(step => step.phase is :settled) else return true
  last = steps[steps.size - 1]
  if first.action is :found or last.at - first.at > rules.longest_absence() { return false }
  if first.version == last.version { return last.at - first.at < rules.quiet }
  if steps.any(step => step.index < from and step.action is :renamed(_) | :swapped(_)) {
    return false
  }

  was = first.size else return true
  last.size != was
    and not steps.any(step => step.index > first.index and step.size is some(size) and size < was)
}
