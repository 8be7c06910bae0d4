// Gives each moment of a save its verdicts.
import ./evidence { Entry, Evidence, Misgiving }
import ./grouping { Span }
import ./history { Action, History }
import ./method { Method }
import ./names
import ./verdict { Crash, Reading, Scene, Verdict, Witness }

// Why a file makes a moment safe, or leaves it uncertain.
pub type Reason =
  | is_version
  | has_old_size
  | may_be_copy
  | is_empty
  | was_not_inspected
  | may_be_partial

pub data Grounds { name: Text, reason: Reason }

// One step, and the state from then until the next row. A row may stand for a run of writes.
pub data Row {
  at: Duration,
  action: Action,
  name: Text,
  is_lock: Bool,
  inode: Int?,
  size: Int?,
  later_size: Int? = none,  // the last that was seen in a run of writes
  count: Int = 1,
  crash: Crash,
  witness: Grounds?,  // the file that decided `crash`
  reading: Reading,
  is_old_version: Bool,  // whether the document's own name was still untouched
}

pub data Save {
  document: Text,
  method: Method,
  rows: List<Row>,
  verdict: Verdict,
  is_first: Bool,  // there was no earlier version to lose
  is_still_open: Bool,
  was_reopened: Bool,
  misgiving: Misgiving?,
  has_lost_events: Bool,
  has_unseen_changes: Bool,
  uninspected: List<Text>,
}

pub type Finding = save(Save) | gone(document: Text, action: Action, name: Text)

// Returns none if the span was no save, but a mere rename or the like.
pub fn examine(past: History, span: Span, quiet: Duration) -> Finding? {
  save = evidence.gather(past, span, quiet)
  successor = save.successor else {
    exit = (try save.original).state(span.last) else (try save.original).last()
    return :gone(span.document, exit.action, exit.name)
  }

  if successor.is_regular == false or not is_save(save) { return none }
  has_lost_events = save.has_lost_events()
  has_unseen_changes = save.has_unseen_changes()
  missed_events = has_lost_events or has_unseen_changes
  is_first = save.original is none
  var rows = judge(save, missed_events, none)
  if not is_first
      and rows.any(row => row.crash is :dangerous)
      and save.find_bystander() is some(file) {
    rows = judge(save, missed_events, file)
  }

  // Until a first version is finished there's nothing to lose, so only the end of its save counts.
  at_stake = if is_first { rows.last_items(1) } else { rows[..] }
  uninspected = save.uninspected()
  :save(Save {
    document: span.document,
    method: method.identify(save),
    verdict: verdict.overall(at_stake.map(row => row.crash), missed_events, uninspected.size > 0),
    rows,
    is_first,
    is_still_open: save.is_still_open(),
    was_reopened: save.was_reopened(),
    misgiving: save.misgiving,
    has_lost_events,
    has_unseen_changes,
    uninspected,
  })
}

fn is_save(save: Evidence) -> Bool {
  successor = save.successor else return false
  span = save.span
  if save.original is some(original) {
    return original.id != successor.id
      or original.state(span.last)?.version != original.state(span.first - 1)?.version
  }

  // A file that had long been at rest under a document's name has only been renamed.
  before = successor.state(span.first - 1) else return true
  is_rested = before.action is :found or span.began - before.at >= save.quiet
  not (is_rested
    and before.phase is :settled
    and names.label(before.name) is :plain
    and before.version == successor.state(span.last)?.version)
}

fn judge(save: Evidence, missed_events: Bool, bystander: Witness?) -> List<Row> {
  var rows = List<Row>()
  for moment in save.entries.chunks_by(entry => entry.step.index) {
    // A rename is shown by the file that arrives, and not by the one that it displaces.
    entry = moment.max_by(it => (it.step.phase is not :gone, it.step.name == save.span.document))
      else panic("a moment has a step")
    add_row(edit rows, judge_moment(save, entry, missed_events, bystander))
  }

  rows
}

fn judge_moment(save: Evidence, entry: Entry, missed_events: Bool, bystander: Witness?) -> Row {
  step = entry.step

  // The document itself comes first, so that it's the copy that gets named if it's complete.
  var witnesses = save.cast.filter_map(id => save.witness(id, step.index))
  witnesses.sort_by(file => (file.name != save.span.document, file.role is not :document))
  if bystander is some(file) { witnesses.push(file) }
  scene = Scene { witnesses, old_size: save.old_size, new_size: save.new_size, missed_events }
  crash = verdict.crash(scene)
  Row {
    at: step.at,
    action: step.action,
    name: step.name,
    is_lock: save.role(entry) is :lock,
    inode: save.past.files[entry.id].inode?.number,
    size: if step.phase is :gone { none } else { step.size },
    crash,
    witness: grounds(scene, crash),
    reading: verdict.reading(save.document(step.index), missed_events),
    is_old_version: save.shows_old_version(step.index),
  }
}

fn grounds(scene: Scene, crash: Crash) -> Grounds? {
  :safe(index) | :uncertain(index) = crash else return none
  file = scene.witnesses[index]
  reason: Reason = if crash is :safe(_) {
    if file.role is :backup { :has_old_size } else { :is_version }
  } else if file.role is not :document {
    :may_be_copy
  } else if file.size == 0 {
    :is_empty
  } else if file.fill is :finished {
    :was_not_inspected
  } else {
    :may_be_partial
  }

  Grounds { name: file.name, reason }
}

// A write joins the same file's row if only writes came between, and no verdict or reason changed.
fn add_row(edit rows: List<Row>, take row: Row) {
  for edit earlier in reverse rows {
    if not (row.action is :written and earlier.action is :written and earlier.agrees_with(row)) {
      break
    }

    if earlier.name == row.name {
      earlier.count += 1
      earlier.size = earlier.size else row.size
      earlier.later_size = row.size else earlier.later_size
      return
    }
  }

  rows.push(row)
}

fn Row.agrees_with(self, other: Row) -> Bool {
  @crash == other.crash
    and @witness == other.witness
    and @reading == other.reading
    and @is_old_version == other.is_old_version
}
