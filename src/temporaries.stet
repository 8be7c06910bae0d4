// Says whether a name is a document's or a temporary file's. The rules are all here, and
// src/grouping.stet acts on them.
//
// A name such as a.tmp is never followed as a document's (`Rules.follows`). Any other has to be
// told by what's done with it:
// 1. While it's busy, its `Standing` says whether a rename or a swap shows it to be temporary.
// 2. Once its saves are over, a `Ruling` says whether they were a document's.
import ./grouping { Rules, Span }
import ./history { File, History, Step }
import ./moves { Move }
import ./rolling

// What's known of a name during one of its saves.
pub type Standing {
  // A file came to the name while it was free. It hasn't been confirmed since, and no later save
  // has begun with a write to that file.
  pub readonly is_new: Bool = false,
  appeared: Duration? = none,  // when the name did, if it has been busy ever since
  traded_with: Text? = none,   // the document that it was swapped with, if it seems temporary
}

// A name is a document's if it isn't busy, or once something has confirmed it.
pub fn Standing.of_document() -> Standing { Standing {} }

// Returns the standing of a next save that begins with a write, or with a file's coming.
pub fn Standing.after_arrival(self, step: Step) -> Standing {
  if step.action is :written { return Standing { appeared: @appeared } }
  Standing { is_new: true, appeared: @appeared else step.at }
}

// The same, for one that begins with the file's going. Only a document gets replaced.
pub fn Standing.after_departure(self, step: Step) -> Standing {
  if step.action is :replaced { return Standing.of_document() }
  Standing { is_new: @is_new, appeared: @appeared }
}

// Whether a rename shows the name that it leaves to be a temporary one. A document that has come
// back isn't new, but a leftover temporary file looks like one, and shows itself by taking a
// document's place.
pub fn Standing.is_temporary_in_rename(
  self,
  now: Duration,
  rules: Rules,
  is_return: Bool,
  takes_place: Bool,
) -> Bool {
  @may_be_temporary(now, rules) and (takes_place or not is_return)
}

// Whether a rename confirms the name that it leaves. Only a document is moved aside to a numbered
// name. And a name that a renamed document was written under is its own, unless it now goes back.
pub fn confirms_name(
  past: History,
  file: File,
  earlier: Move?,
  rename: Step,
  rules: Rules,
) -> Bool {
  rolling.is_roll(past, rename, rules)
    or (earlier is some(it) and it.home != rename.name and it.first_write(file) is not none)
}

// A swap treats its two names alike, so the one that seems temporary is the one that appeared
// later.
pub fn Standing.seems_temporary_in_swap(
  self,
  other: Standing,
  now: Duration,
  rules: Rules,
) -> Bool {
  is_elder = (@appeared, other.appeared) is (some(own), some(others)) and own <= others
  @may_be_temporary(now, rules) and not is_elder
}

pub fn Standing.note_trade(edit self, document: Str) { @traded_with = document }

// Whether a step settles that, by giving the name up while the document is still there.
pub fn Standing.is_temporary_after_swap(self, step: Step, is_missing: fn(Str) -> Bool) -> Bool {
  @traded_with is some(document)
    and not is_missing(document)
    and step.action is not :replaced | :swapped(_)
}

// Whether the name's earlier save may yet turn out to be a temporary file's. A new name is
// confirmed once a file rests there, `patience` after that save.
pub fn Standing.is_undecided(
  self,
  earlier: Span,
  now: Duration,
  rules: Rules,
  has_rested: Bool,
) -> Bool {
  @is_young(now, rules) or (@is_new and (now - earlier.ended < rules.patience or not has_rested))
}

// Whether the name came and went. Ask once its save is over.
pub fn Standing.was_passing(self, past: History, name: Str) -> Bool {
  @is_new and past.holder(name) is none
}

fn Standing.may_be_temporary(self, now: Duration, rules: Rules) -> Bool {
  @is_new or @is_young(now, rules)
}

fn Standing.is_young(self, now: Duration, rules: Rules) -> Bool {
  @appeared is some(time) and now - time < rules.patience
}

// What a name's saves were, once they're over.
pub data Ruling {
  is_document: Bool,
  is_trial: Bool,  // it went in the very save that it came in, so no version was finished
}

// A name that came and went is a temporary one, unless its coming was a document's return.
pub fn rule_on(saves: [Span], was_passing: Bool, is_return: Bool) -> Ruling {
  Ruling { is_document: not was_passing or is_return, is_trial: was_passing and saves.size == 1 }
}
