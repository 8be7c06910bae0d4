// Decides where one save ends and the next begins. Each document has its own clock, so saves of
// different documents may overlap, and a busy log holds nothing up.
import ./absences { Absences }
import ./history { File, History, Step }
import ./moves { Move, Moves }
import ./names
import ./patterns { Pattern }
import ./rolling

pub data Rules {
  quiet: Duration = 500ms,  // how long a finished document is left alone before its save is over
  patience: Duration = 3s,  // the same, for one that's new, missing or may still be open
  document: Text? = none,   // the only name to follow, whatever it looks like
  ignored: List<Pattern> = [],
}

// A document that never rests is reported in pieces of this length.
pub const longest_save = 5m

// A document that comes back within this time, or within `patience`, is the same document.
const longest_absence = 1m

// The first and last steps that a save took on the document's own name.
pub data Span {
  document: Text,
  first: Int,
  last: Int,
  began: Duration,
  ended: Duration,
  is_resumed: Bool = false,  // it may still have been open, and was written again within `patience`
  drafted: Int? = none,  // the first step under a temporary name, which gets no report of its own
  ends_missing: Bool = false,  // its last step left the name free
  former: Text? = none,  // the name that the save began under, if it was renamed partway
  is_mere_rename: Bool = false,  // it only brought a document from another name
}

// Returns the name that the document had just before the save.
pub fn Span.old_name(self) -> Str {
  if @former is some(name) { name } else { @document }
}

type Ongoing {
  span: Span,
  is_new: Bool,         // a name that's new may yet turn out to be a temporary file's
  appeared: Duration?,  // when the name did, if it has been busy ever since
  is_finished: Bool,
  traded_with: Text? = none,  // the document that it was swapped with, if it seems temporary
  is_blank: Bool = false,     // the file was created, and hasn't been written
  is_moved: Bool = false,     // a document has just been renamed to it, so a write is a new save
  may_be_open: Bool = true,   // a close may be another handle's, so only a rename rules this out
}

// A save that the next one has ended.
type CutOff { span: Span, due: Duration }

pub type Grouper {
  rules: Rules,
  ongoing: Map<Text, Ongoing> = Map(),
  cut_off: List<CutOff> = [],
  absences: Absences,
  moves: Moves,
}

pub fn Grouper.new(rules: Rules) -> Grouper {
  longest = max(longest_absence, rules.patience)
  Grouper { rules, absences: Absences.new(longest), moves: Moves.new(longest) }
}

pub fn Grouper.is_idle(self) -> Bool { @ongoing.is_empty() and @cut_off.is_empty() }

pub fn Grouper.note(edit self, past: History, step: Step) {
  match step.action {
    :found => {}
    :closed => if @ongoing.get(step.name) is some(save) and not save.has_rested(step.at, @rules) {
      @extend(step.name, step, is_finished: true)
    }
    :written => @arrive(step, is_new: false)
    :unseen | :created | :moved_in => @arrive(step, is_new: true)
    :renamed(from) => {
      if rolling.is_roll(past, step, @rules) { @confirm(from) }
      file = past.holder_at(step.name, step.index) else panic("the step gave it the name")
      move = @note_move(file, from, step)
      is_temporary = @is_temporary(from, step) and @rules.follows(step.name)
      draft = if is_temporary { @discard(from) } else { none }
      if not is_temporary { @depart(from, step) }
      @arrive(step, is_new: true)
      if draft is some(it) and edit @ongoing.get(step.name) is some(save) {
        save.span.drafted = it.span.drafted else it.span.first
      }

      if move is some(it) { @take_over(past, file, it, step) }
    }
    :swapped(other) => {
      is_traded = @is_temporary_in_swap(step, other)
      @depart(step.name, step)
      @extend(step.name, step, is_finished: step.phase is :settled)
      if is_traded and edit @ongoing.get(step.name) is some(save) { save.traded_with = other }
    }
    :removed | :replaced | :moved_out | :vanished => @depart(step.name, step)
  }
}

// Returns the saves that are over, in the order that they began.
pub fn Grouper.take_due(edit self, past: History, now: Duration) -> List<Span> {
  var over = List<Text>(), due = List<Span>()
  for name, save in @ongoing {
    if @is_over(save, past, now) { over.push(name) }
  }

  passing = @conclude(over, past, edit due)
  for save in replace(edit @cut_off, []) {
    span = save.span
    is_early = now < save.due and not passing.has(span.document)
    if is_early or @is_undecided(span, now) {
      @cut_off.push(save)
      continue
    }

    @confirm(span.document)
    due.push(span)
  }

  @admit(past, due, passing)
}

pub fn Grouper.take_all(edit self, past: History) -> List<Span> {
  var all = List<Span>()
  passing = @conclude(@ongoing.keys(), past, edit all)
  @admit(past, all + replace(edit @cut_off, []).map(save => save.span), passing)
}

// Ends these documents' saves, and returns the names that came and went.
fn Grouper.conclude(
  edit self,
  documents: [Text],
  past: History,
  edit spans: List<Span>,
) -> Set<Text> {
  var passing = Set<Text>()
  for name in documents {
    save = @ongoing.swap_remove(name) else panic("only an ongoing save is concluded")
    if save.is_new and past.holder(name) is none { passing.add(name) }
    spans.push(save.span)
  }

  passing
}

fn Grouper.admit(edit self, past: History, over: [Span], passing: Set<Text>) -> List<Span> {
  var admitted = List<Span>()
  reviewed = over.map(span => @moves.review(past, span, @rules.quiet))
  for name, spans in reviewed.group_by(span => copy span.document) {
    admitted.append(@absences.admit(spans.sorted_by(span => span.first), passing.has(name)))
  }

  admitted.retain(span => not rolling.only_rolls_backup(past, span, @rules))
  admitted.sorted_by(span => span.first)
}

fn Grouper.is_new(self, name: Str) -> Bool { @ongoing.get(name)?.is_new == true }

// Whether a rename shows a new name to be a temporary one. A document that has come back isn't new,
// but a leftover temporary file looks like one, and shows itself by taking a document's place.
fn Grouper.is_temporary(self, from: Str, step: Step) -> Bool {
  save = @ongoing.get(from) else return false
  save.may_be_temporary(step.at, @rules)
    and (@ongoing.has(step.name) or not @absences.is_return(save.span))
}

// Returns none if the file that's renamed is no document, and wasn't one lately.
fn Grouper.note_move(edit self, file: File, from: Str, step: Step) -> Move? {
  earlier = @moves.get(file, step.at)

  // A name that a document was written under is no temporary one, unless it now goes back.
  if earlier is some(it) and it.home != step.name and it.first_write(file) is not none {
    @confirm(from)
  }

  move = if @reported_under(from, file, step) is some(reported) {
    Move { home: from, reported, at: step.at }
  } else {
    Move { ..try earlier, at: step.at }
  }

  @moves.add(file, move)
  move
}

// If a file leaves a document's name, returns the step up to which that name's saves cover it.
fn Grouper.reported_under(self, name: Str, file: File, step: Step) -> Int? {
  if not @rules.follows(name) {
    return if names.label(name) is :plain {
      moves.last_rest(file, name, @rules.quiet)
    } else {
      none
    }
  }

  if @is_temporary(name, step) or moves.was_unfinished(file, step) { return none }
  if @ongoing.get(name) is some(save) and not save.is_finished {
    save.span.first - 1
  } else {
    step.index
  }
}

// Lets a document keep its old version under its new name. Its next write is another save, unless
// one is under way, and then that goes on from its first write. But a draft that takes another
// document's place is that one's temporary file.
fn Grouper.take_over(edit self, past: History, file: File, move: Move, step: Step) {
  is_draft = @moves.is_draft(file, step.index, step.index, @rules.quiet)
  edit save = @ongoing.get(step.name) else return
  was_free = save.span.first == step.index and past.holder_at(step.name, step.index - 1) is none
  if is_draft and not was_free { return }
  write = move.first_write(file) else {
    save.is_moved = true
    save.span.is_mere_rename = true
    return
  }

  if was_free and file.state(write.index - 1) is some(before) {
    save.span = Span { ..save.span, first: write.index, began: write.at, former: before.name }
  }
}

// A swap treats its two names alike, so the temporary one is the one that appeared later.
fn Grouper.is_temporary_in_swap(self, step: Step, other: Str) -> Bool {
  save = @ongoing.get(step.name) else return false
  is_elder =
    (save.appeared, @ongoing.get(other)?.appeared) is (some(own), some(others)) and own <= others
  save.may_be_temporary(step.at, @rules) and @rules.follows(other) and not is_elder
}

// Whether a save that was cut off may yet turn out to be a temporary name's. A new name is taken
// for a document's once a file rests there, `patience` after its first save.
fn Grouper.is_undecided(self, span: Span, now: Duration) -> Bool {
  next = @ongoing.get(span.document) else return false
  next.is_young(now, @rules)
    or (next.is_new and (now - span.ended < @rules.patience or not next.has_rested(now, @rules)))
}

// Notes that a name is a document's, and no temporary one.
fn Grouper.confirm(edit self, name: Str) {
  edit save = @ongoing.get(name) else return
  save.is_new = false
  save.appeared = none
  save.traded_with = none
}

// Drops all that was done under a temporary name, and returns its latest save.
fn Grouper.discard(edit self, name: Str) -> Ongoing? {
  @cut_off.retain(save => save.span.document != name)
  @ongoing.swap_remove(name)
}

// Forgets the documents that have been gone too long, and returns the earliest time at which a save
// that's yet to be taken can begin.
pub fn Grouper.expire(edit self, now: Duration) -> Duration {
  starts = @cut_off.map(save => save.span.began) + @ongoing.map((_, save) => save.span.began)
  oldest = min(starts.min() else now, now)
  @absences.expire(oldest)
  @moves.expire(now)
  min(@absences.oldest() else oldest, oldest)
}

fn Grouper.arrive(edit self, step: Step, is_new: Bool) {
  appeared = @ongoing.get(step.name)?.appeared
  if @ongoing.get(step.name) is some(save) and (save.is_moved or save.has_rested(step.at, @rules)) {
    is_resumed =
      step.action is :written and save.may_be_open and step.at - save.span.ended < @rules.patience

    // The first writes of the next save may show whether it only carries on with this one.
    @cut_off.push(CutOff { span: Span { ..save.span, is_resumed }, due: step.at + @rules.quiet })
    @ongoing.swap_remove(step.name)
  }

  @extend(step.name, step, step.phase is :settled, is_new, appeared)
}

// Replacing a finished document begins another save, however soon. Writing to it again may not,
// since some applications close and reopen a file within one save. Nor does removing an empty file
// that only tried the name out.
fn Grouper.depart(edit self, name: Str, step: Step) {
  if @ongoing.get(name)?.traded_with is some(document)
      and @ongoing.get(document)?.span.ends_missing != true
      and step.action is not :replaced | :swapped(_) {
    _ = @discard(name)
    return
  }

  is_new = @is_new(name) and step.action is not :replaced
  appeared = if step.action is :replaced { none } else { @ongoing.get(name)?.appeared }
  if @ongoing.get(name) is some(save)
      and (save.is_finished or save.is_moved)
      and not (save.is_blank and step.action is :removed and not save.has_rested(step.at, @rules)) {
    @cut_off.push(CutOff { span: save.span, due: save.span.ended + @rules.quiet })
    @ongoing.swap_remove(name)
  }

  @extend(name, step, is_finished: false, is_new, appeared)
}

fn Grouper.extend(
  edit self,
  name: Str,
  step: Step,
  is_finished: Bool,
  is_new: Bool = false,
  appeared: Duration? = none,
) {
  if not @rules.follows(name) { return }
  span = Span {
    document: name,
    first: step.index,
    last: step.index,
    began: step.at,
    ended: step.at,
  }

  since: Duration? = if is_new { appeared else step.at } else { appeared }
  edit save = @ongoing.get_or_insert(name, Ongoing { span, is_new, appeared: since, is_finished })
  save.span.last = step.index
  save.span.ended = step.at
  save.span.ends_missing = step.phase is :gone or step.name != name
  save.is_finished = is_finished
  if step.action is not :closed { save.is_blank = step.action is :created }
  save.may_be_open = not (is_finished and step.action is :renamed(_) | :swapped(_))
}

pub fn Rules.follows(self, name: Str) -> Bool {
  if @document is some(chosen) { name == chosen } else { names.label(name) is :plain }
}

// An ignored file is followed and judged like any other, since it may be a document's temporary
// file or its only copy. It's only left out of what's shown.
pub fn Rules.ignores(self, name: Str) -> Bool {
  claim if @document == name or @ignored.is_empty() { not result }

  @document != name and @ignored.any(pattern => pattern.matches(name))
}

// Whether every file that's below a folder is ignored along with it.
pub fn Rules.ignores_folder(self, folder: Str) -> Bool {
  @ignores(folder) and not (@document is some(chosen) and names.is_below(chosen, folder))
}

fn Ongoing.is_young(self, now: Duration, rules: Rules) -> Bool {
  @appeared is some(time) and now - time < rules.patience
}

fn Ongoing.may_be_temporary(self, now: Duration, rules: Rules) -> Bool {
  @is_new or @is_young(now, rules)
}

fn Ongoing.has_rested(self, now: Duration, rules: Rules) -> Bool {
  @is_finished and now - @span.ended >= rules.quiet
}

fn Grouper.is_over(self, save: Ongoing, past: History, now: Duration) -> Bool {
  if now - save.span.began >= longest_save { return true }
  if not save.may_be_open and not save.is_new { return save.has_rested(now, @rules) }
  now - save.span.ended >= max(@rules.patience, @rules.quiet)
    and not is_being_refilled(save.span, past)
    and not is_being_refilled(@absences.joined(save.span), past)
}

// Whether the document is still open, and shorter than it was.
fn is_being_refilled(span: Span, past: History) -> Bool {
  now = (past.holder(span.document) else return false).last()
  if now.phase is :settled { return false }
  original = past.holder_at(span.old_name(), span.first - 1) else return false
  now.size is some(size) and original.state(span.first - 1)?.size is some(was) and size < was
}
