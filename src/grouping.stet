// Decides where one save ends and the next begins. Each document has its own clock, so saves of
// different documents may overlap, and a busy log holds nothing up.
import ./absences { Absences }
import ./history { File, History, Step }
import ./moves { Move, Moves }
import ./names
import ./patterns { Pattern }
import ./rolling
import ./temporaries { Standing }

pub data Rules {
  quiet: Duration = 500ms,  // how long a finished document is left alone before its save is over
  patience: Duration = 3s,  // the same, for one that's new, missing or may still be open
  document: Text? = none,   // the only name to follow, whatever it looks like
  ignored: List<Pattern> = [],
}

// A document that never rests is reported in pieces of this length.
pub const longest_save = 5m

// The first and last steps that a save took on the document's own name.
pub data Span {
  document: Text,
  first: Int,
  last: Int,
  began: Duration,
  ended: Duration,
  is_resumed: Bool = false,  // it may still have been open, and was written again within `patience`
  temporary_from: Int? = none,  // the first step under a temporary name, which gets no report
  ends_missing: Bool = false,  // its last step left the name free
  former: Text? = none,  // the name that the save began under, if it was renamed partway
  is_mere_rename: Bool = false,  // it only brought a document from another name
}

// Returns the name that the document had just before the save.
pub fn Span.old_name(self) -> Str {
  if @former is some(name) { name } else { @document }
}

// Whether a step gave the document's name, used it or took it away.
pub fn Span.is_on_document(self, step: Step) -> Bool {
  step.name == @document or (step.action is :renamed(from) | :swapped(from) and from == @document)
}

// A name's save that isn't over. The flags say where it ends, and the standing says whose it is.
type Ongoing {
  span: Span,
  standing: Standing,
  is_finished: Bool,
  is_blank: Bool = false,    // the file was created, and hasn't been written
  is_moved: Bool = false,    // a document has just been renamed to it, so a write is a new save
  may_be_open: Bool = true,  // a close may be another handle's, so only a rename rules this out
}

// A save that the next one has ended.
type CutOff { span: Span, due: Duration }

pub type Grouper {
  rules: Rules,
  ongoing: Map<Text, Ongoing> = Map(),
  cut_off: List<CutOff> = [],
  absences: Absences,
  moves: Moves,
}

pub fn Grouper.new(rules: Rules) -> Grouper {
  longest = rules.longest_absence()
  Grouper { rules, absences: Absences.new(longest), moves: Moves.new(longest) }
}

pub fn Grouper.is_idle(self) -> Bool { @ongoing.is_empty() and @cut_off.is_empty() }

pub fn Grouper.note(edit self, past: History, step: Step) {
  match step.action {
    :found => {}
    :closed => if @ongoing.get(step.name) is some(save) and not save.has_rested(step.at, @rules) {
      @extend(step.name, step, is_finished: true)
    }
    :written | :unseen | :created | :moved_in => @arrive(step)
    :renamed(from) => @note_rename(past, from, step)
    :swapped(other) => @note_swap(other, step)
    :removed | :replaced | :moved_out | :vanished => @depart(step.name, step)
  }
}

// Returns the saves that are over, in the order that they began.
pub fn Grouper.take_due(edit self, past: History, now: Duration) -> List<Span> {
  var over = List<Text>(), due = List<Span>()
  for name, save in @ongoing {
    if @is_over(save, past, now) { over.push(name) }
  }

  passing = @conclude(over, past, edit due)
  for save in replace(edit @cut_off, []) {
    span = save.span
    is_early = now < save.due and not passing.has(span.document)
    if is_early or @is_undecided(span, now) {
      @cut_off.push(save)
      continue
    }

    @confirm(span.document)
    due.push(span)
  }

  @admit(past, due, passing)
}

pub fn Grouper.take_all(edit self, past: History) -> List<Span> {
  var all = List<Span>()
  passing = @conclude(@ongoing.keys(), past, edit all)
  @admit(past, all + replace(edit @cut_off, []).map(save => save.span), passing)
}

// Ends these documents' saves, and returns the names that came and went.
fn Grouper.conclude(
  edit self,
  documents: [Text],
  past: History,
  edit spans: List<Span>,
) -> Set<Text> {
  var passing = Set<Text>()
  for name in documents {
    save = @ongoing.swap_remove(name) else panic("only an ongoing save is concluded")
    if save.standing.was_passing(past, name) { passing.add(name) }
    spans.push(save.span)
  }

  passing
}

fn Grouper.admit(edit self, past: History, over: [Span], passing: Set<Text>) -> List<Span> {
  var admitted = List<Span>()
  reviewed = over.map(span => if temporaries.was_slow_temporary(past, span, @rules) {
    Span { ..span, former: none, is_mere_rename: false }
  } else {
    span
  })

  for name, unsorted in reviewed.group_by(span => copy span.document) {
    spans = unsorted.sorted_by(span => span.first)
    ruling = temporaries.rule_on(spans, passing.has(name), @absences.is_return(spans[0]))
    admitted.append(@absences.admit(spans, ruling))
  }

  admitted.retain(span => not rolling.only_rolls_backup(past, span, @rules))
  admitted.sorted_by(span => span.first)
}

fn Grouper.standing(self, name: Str) -> Standing {
  @ongoing.get(name)?.standing else Standing.of_document()
}

fn Grouper.note_rename(edit self, past: History, from: Str, step: Step) {
  file = past.holder_at(step.name, step.index) else panic("the step gave it the name")
  earlier = @moves.get(file, step.at)
  if temporaries.confirms_name(past, file, earlier, step, @rules) { @confirm(from) }
  is_temporary = @ongoing.get(from) is some(leaving)
    and leaving.standing.is_temporary_in_rename(
      step.at,
      @rules,
      is_return: @absences.is_return(leaving.span),
      takes_place: @ongoing.has(step.name),
    )

  // There's no move if the file is no document, and wasn't one lately.
  var move = earlier.map(it => Move { ..it, at: step.at })
  if not is_temporary and temporaries.document_until(file, from, step, @rules) is some(until) {
    move = Move { home: from, reported: @last_reported(from, until), at: step.at }
  }

  if is_temporary and @rules.follows(step.name) {
    @publish(from, step)
  } else {
    @depart(from, step)
    @arrive(step)
  }

  if move is some(it) {
    @moves.add(file, it)
    @take_over(past, file, it, step)
  }
}

// Returns the last step up to `index` that's in a finished save of this name.
fn Grouper.last_reported(self, name: Str, index: Int) -> Int {
  save = @ongoing.get(name) else return index
  if save.is_finished { index } else { save.span.first - 1 }
}

// What was done under a temporary name is a part of its document's save.
fn Grouper.publish(edit self, temporary: Str, step: Step) {
  dropped = (@discard(temporary) else panic("a temporary name is a busy one")).span
  @arrive(step)
  @ongoing[step.name].span.temporary_from = dropped.temporary_from else dropped.first
}

fn Grouper.note_swap(edit self, other: Str, step: Step) {
  is_traded = @rules.follows(other)
    and @standing(step.name).seems_temporary_in_swap(@standing(other), step.at, @rules)
  @depart(step.name, step)
  @extend(step.name, step, is_finished: step.phase is :settled)
  if is_traded and edit @ongoing.get(step.name) is some(save) { save.standing.note_trade(other) }
}

// Lets a document keep its old version under its new name. Its next write is another save, unless
// one is under way, and then that goes on from its first write.
fn Grouper.take_over(edit self, past: History, file: File, move: Move, step: Step) {
  edit save = @ongoing.get(step.name) else return
  was_free = save.span.first == step.index and past.holder_at(step.name, step.index - 1) is none
  if not temporaries.keeps_version(file, step, was_free, @rules) { return }
  write = move.first_write(file) else {
    save.is_moved = true
    save.span.is_mere_rename = true
    return
  }

  if was_free and file.state(write.index - 1) is some(before) {
    save.span = Span { ..save.span, first: write.index, began: write.at, former: before.name }
  }
}

fn Grouper.is_undecided(self, span: Span, now: Duration) -> Bool {
  next = @ongoing.get(span.document) else return false
  next.standing.is_undecided(span, now, @rules, has_rested: next.has_rested(now, @rules))
}

// Notes that a name is a document's, and no temporary one.
fn Grouper.confirm(edit self, name: Str) {
  if edit @ongoing.get(name) is some(save) { save.standing = Standing.of_document() }
}

// Drops all that was done under a temporary name, and returns its latest save.
fn Grouper.discard(edit self, name: Str) -> Ongoing? {
  @cut_off.retain(save => save.span.document != name)
  @ongoing.swap_remove(name)
}

// Forgets the documents that have been gone too long, and returns the earliest time at which a save
// that's yet to be taken can begin.
pub fn Grouper.expire(edit self, now: Duration) -> Duration {
  starts = @cut_off.map(save => save.span.began) + @ongoing.map((_, save) => save.span.began)
  oldest = min(starts.min() else now, now)
  @absences.expire(oldest)
  @moves.expire(now)
  min(@absences.oldest() else oldest, oldest)
}

fn Grouper.arrive(edit self, step: Step) {
  standing = @standing(step.name).after_arrival(step)
  if @ongoing.get(step.name) is some(save) and (save.is_moved or save.has_rested(step.at, @rules)) {
    is_resumed =
      step.action is :written and save.may_be_open and step.at - save.span.ended < @rules.patience

    // The first writes of the next save may show whether it only carries on with this one.
    @cut_off.push(CutOff { span: Span { ..save.span, is_resumed }, due: step.at + @rules.quiet })
    @ongoing.swap_remove(step.name)
  }

  @extend(step.name, step, step.phase is :settled, standing)
}

// Replacing a finished document begins another save, however soon. Writing to it again may not,
// since some applications close and reopen a file within one save. Nor does removing an empty file
// that only tried the name out.
fn Grouper.depart(edit self, name: Str, step: Step) {
  before = @standing(name)
  if before.is_temporary_after_swap(step, other => @ongoing.get(other)?.span.ends_missing == true) {
    _ = @discard(name)
    return
  }

  if @ongoing.get(name) is some(save)
      and (save.is_finished or save.is_moved)
      and not (save.is_blank and step.action is :removed and not save.has_rested(step.at, @rules)) {
    @cut_off.push(CutOff { span: save.span, due: save.span.ended + @rules.quiet })
    @ongoing.swap_remove(name)
  }

  @extend(name, step, is_finished: false, before.after_departure(step))
}

// Adds a step to a name's save. If there's none, it begins one with this standing.
fn Grouper.extend(
  edit self,
  name: Str,
  step: Step,
  is_finished: Bool,
  take standing: Standing = Standing.of_document(),
) {
  if not @rules.follows(name) { return }
  span = Span {
    document: name,
    first: step.index,
    last: step.index,
    began: step.at,
    ended: step.at,
  }

  edit save = @ongoing.get_or_insert(name, Ongoing { span, standing, is_finished })
  save.span.last = step.index
  save.span.ended = step.at
  save.span.ends_missing = step.phase is :gone or step.name != name
  save.is_finished = is_finished
  if step.action is not :closed { save.is_blank = step.action is :created }
  save.may_be_open = not (is_finished and step.action is :renamed(_) | :swapped(_))
}

// A document that comes back within this time is the same document.
pub fn Rules.longest_absence(self) -> Duration { max(1m, @patience) }

pub fn Rules.follows(self, name: Str) -> Bool {
  if @document is some(chosen) { name == chosen } else { names.label(name) is :plain }
}

// An ignored file is followed and judged like any other, since it may be a document's temporary
// file or its only copy. It's only left out of what's shown.
pub fn Rules.ignores(self, name: Str) -> Bool {
  claim if @document == name or @ignored.is_empty() { not result }

  @document != name and @ignored.any(pattern => pattern.matches(name))
}

// Whether every file that's below a folder is ignored along with it.
pub fn Rules.ignores_folder(self, folder: Str) -> Bool {
  @ignores(folder) and not (@document is some(chosen) and names.is_below(chosen, folder))
}

fn Ongoing.has_rested(self, now: Duration, rules: Rules) -> Bool {
  @is_finished and now - @span.ended >= rules.quiet
}

fn Grouper.is_over(self, save: Ongoing, past: History, now: Duration) -> Bool {
  if now - save.span.began >= longest_save { return true }
  if not save.may_be_open and not save.standing.is_new { return save.has_rested(now, @rules) }
  now - save.span.ended >= max(@rules.patience, @rules.quiet)
    and not is_being_refilled(save.span, past)
    and not is_being_refilled(@absences.joined(save.span), past)
}

// Whether the document is still open, and shorter than it was.
fn is_being_refilled(span: Span, past: History) -> Bool {
  now = (past.holder(span.document) else return false).last()
  if now.phase is :settled { return false }
  original = past.holder_at(span.old_name(), span.first - 1) else return false
  now.size is some(size) and original.state(span.first - 1)?.size is some(was) and size < was
}
