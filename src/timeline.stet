// Gives each moment of a save its verdicts.
import ./bystanders
import ./casting { Entry }
import ./evidence { Evidence }
import ./grouping { Rules, Span }
import ./history { Action, History, Step }
import ./method { Method }
import ./misgivings { Misgiving }
import ./names
import ./roles
import ./temporaries
import ./verdict { Crash, Reading, Scene, Verdict, Witness }
import ./witnesses

// Why a file makes a moment safe, or leaves it uncertain.
pub type Reason =
  | is_version
  | has_old_size
  | may_be_copy
  | is_empty
  | was_not_inspected
  | may_be_partial

pub data Grounds { name: Text, reason: Reason }

// One step, and the state from then until the next row. A row may stand for a run of writes.
pub data Row {
  index: Int,  // of its first step
  at: Duration,
  action: Action,
  name: Text,
  is_lock: Bool,
  inode: Int?,
  size: Int?,
  later_size: Int? = none,  // the last that was seen in a run of writes
  count: Int = 1,
  crash: Crash,
  witness: Grounds?,  // the file that decided `crash`
  reading: Reading,
  is_old_version: Bool,     // whether the document's own name was still untouched
  is_hidden: Bool = false,  // it's an ignored file's, so it counts but isn't drawn
}

pub data Save {
  document: Text,
  method: Method,
  rows: List<Row>,
  verdict: Verdict,
  is_first: Bool,         // there was no earlier version to lose
  starts_in_doubt: Bool,  // the save before didn't end safe to read
  is_still_open: Bool,
  was_reopened: Bool,
  misgiving: Misgiving?,
  has_lost_events: Bool,
  has_unseen_changes: Bool,
  uninspected: List<Text>,
}

pub type Finding = save(Save) | gone(document: Text, action: Action, name: Text)

pub fn Finding.document(self) -> Str {
  match self {
    :save(save) => save.document
    :gone(document, _, _) => document
  }
}

// Returns none if the span was no save, but a mere rename or the like.
pub fn examine(past: History, span: Span, rules: Rules) -> Finding? {
  claim if result is some(finding) { finding.document() == span.document }

  // Each row rests on the events, and there's no alarm while another file may hold a copy.
  claim if result is some(:save(found)) {
    gathered = evidence.gather(past, span, rules.quiet)
    every row in found.rows {
      is_founded(gathered, row)
        and (row.crash is not :dangerous or found.is_first or bystanders.find(gathered) is none)
    }
  }

  // Missed events leave nothing certain, and nor is a save safe if a file was gone too soon.
  claim if result is some(:save(found)) and has_gap(evidence.gather(past, span, rules.quiet)) {
    found.verdict is :uncertain
      and found.method.way is :unknown
      and every row in found.rows { row.crash is :blind and row.reading is :unknown }
  }

  claim if result is some(:save(found)) and found.verdict is :safe {
    gathered = evidence.gather(past, span, rules.quiet)
    every id in gathered.cast { not evidence.was_too_brief(gathered, id) }
  }

  // The verdict on the whole save is that of its rows.
  claim if result is some(:save(found)) and not found.is_first {
    (found.verdict is :dangerous) == (any row in found.rows { row.crash is :dangerous })
      and (found.verdict is not :safe or every row in found.rows { row.crash is :safe(_) })
  }

  save = evidence.gather(past, span, rules.quiet)
  successor = save.successor else {
    exit = (try save.original).state(span.last) else (try save.original).last()
    return :gone(span.document, exit.action, exit.name)
  }

  if successor.is_regular == false or not is_save(save) { return none }
  has_lost_events = save.has_lost_events()
  has_unseen_changes = save.has_unseen_changes()
  missed_events = has_lost_events or has_unseen_changes
  is_first = save.original is none
  var rows = judge(save, missed_events, none, rules)
  if not is_first
      and rows.any(row => row.crash is :dangerous)
      and bystanders.find(save) is some(file) {
    rows = judge(save, missed_events, file, rules)
  }

  // Until a first version is finished there's nothing to lose, so only the end of its save counts.
  at_stake = if is_first { rows.last_items(1) } else { rows[..] }
  uninspected = save.uninspected()
  :save(Save {
    document: span.document,
    method: method.identify(save),
    verdict: verdict.overall(at_stake.map(row => row.crash), missed_events, uninspected.size > 0),
    rows,
    is_first,
    starts_in_doubt: save.old_doubt() is not none,
    is_still_open: save.is_still_open(),
    was_reopened: save.was_reopened(),
    misgiving: save.misgiving,
    has_lost_events,
    has_unseen_changes,
    uninspected,
  })
}

fn is_save(save: Evidence) -> Bool {
  successor = save.successor else return false
  span = save.span
  if save.original is some(original) {
    return original.id != successor.id
      or original.state(span.last)?.version != save.old_step()?.version
  }

  not temporaries.only_renames_document(span, successor, save.quiet)
}

// Whether events were lost since just before the save, or one of its files changed without any.
spec fn has_gap(save: Evidence) -> Bool {
  (save.past.last_loss is some(time) and time >= save.span.began - save.quiet)
    or any entry in save.entries {
      entry.step.action is :unseen | :vanished
        and (save.versions.has(entry.id)
          or names.relation(entry.step.name, save.span.document) is not :lock)
    }
}

// Whether a row's verdicts rest on what the events show of the files that were there.
spec fn is_founded(save: Evidence, row: Row) -> Bool {
  (row.crash is not :safe(_) or names_a_copy(save, row))
    and (row.crash is not :dangerous or rules_out_cast(save, row.index))
    and (row.reading is not :complete or shows_finished_document(save, row.index))
}

spec fn names_a_copy(save: Evidence, row: Row) -> Bool {
  any id in save.cast {
    witnesses.describe(save, id, row.index) is some(file)
      and witnesses.testifies(save, id, row.index, file)
      and row.witness?.name == file.name
      and file.fill is :finished
      and file.size is not none
      and (file.role is :document or (file.role is :backup and file.size == save.old_size))
  }
}

spec fn rules_out_cast(save: Evidence, index: Int) -> Bool {
  every id in save.cast {
    if witnesses.describe(save, id, index) is some(file) {
      witnesses.testifies(save, id, index, file)
        and (file.role is :lock
          or file.fill is :partial
          or (file.size is not none
            and file.size != save.old_size
            and file.size != save.new_size
            and (file.size == 0 or file.role is :unrelated)))
    }
  }
}

spec fn shows_finished_document(save: Evidence, index: Int) -> Bool {
  witnesses.describe_document(save, index) is some(file)
    and file.name == save.span.document
    and file.fill is :finished
    and file.size is not none
    and any id in save.cast { witnesses.testifies(save, id, index, file) }
}

// What holds of every row, given what `examine` found out about the save as a whole.
spec fn is_fair(save: Evidence, row: Row, missed_events: Bool, bystander: Witness?) -> Bool {
  is_founded(save, row)
    and (not missed_events or (row.crash is :blind and row.reading is :unknown))
    and (bystander is none or row.crash is not :dangerous)
}

spec fn is_possible_copy(save: Evidence, bystander: Witness?) -> Bool {
  if bystander is some(file) {
    verdict.holds_copy(file, save.old_size, save.new_size) is :maybe
  } else {
    true
  }
}

fn judge(save: Evidence, missed_events: Bool, bystander: Witness?, rules: Rules) -> List<Row> {
  proved require is_possible_copy(save, bystander)
  claim every row in result { is_fair(save, row, missed_events, bystander) }

  var rows = List<Row>(), stage = set_stage(save, save.start())
  for moment in save.entries.chunks_by(entry => entry.step.index) {
    // A rename is shown by the file that arrives, and not by the one that it displaces. A
    // folder's rename moves several files, and an ignored one mustn't hide the rest.
    entry = moment.max_by(
      it => (
        not is_hidden(it.step, rules),
        it.step.phase is not :gone,
        it.step.name == save.span.document,
      )
    ) else panic("a moment has a step")
    if not (stage.first <= entry.step.index <= stage.last) {
      stage = set_stage(save, entry.step.index)
    }

    row = judge_moment(save, stage, entry, missed_events, bystander)
    add_row(edit rows, Row { ..row, is_hidden: is_hidden(entry.step, rules) })
  }

  rows
}

// A rename or a swap is shown unless both of its names are ignored.
fn is_hidden(step: Step, rules: Rules) -> Bool {
  if step.action is :renamed(from) | :swapped(from) and not rules.ignores(from) { return false }
  rules.ignores(step.name)
}

// The part of the cast that's there during some steps. A database may make thousands of journals in
// one save, and asking about them all at each step would take minutes.
type Stage { first: Int, last: Int, cast: List<Int> }

const stage_steps = 256

spec fn leaves_none_out(save: Evidence, stage: Stage) -> Bool {
  (every id in stage.cast { save.cast.has(id) }) and every id in save.cast {
    stage.cast.has(id)
      or save.past.files.get(id)?.is_there_between(stage.first, stage.last) == false
  }
}

fn set_stage(save: Evidence, first: Int) -> Stage {
  claim leaves_none_out(save, result) and result.first <= first <= result.last

  last = first + stage_steps
  Stage {
    first,
    last,
    cast: save.cast.filter(id => save.past.files[id].is_there_between(first, last)),
  }
}

fn judge_moment(
  save: Evidence,
  stage: Stage,
  entry: Entry,
  missed_events: Bool,
  bystander: Witness?,
) -> Row {
  proved require is_possible_copy(save, bystander)
  proved require leaves_none_out(save, stage) and stage.first <= entry.step.index <= stage.last
  claim is_fair(save, result, missed_events, bystander)

  step = entry.step

  // The document itself comes first, so that it's the copy that gets named if it's complete.
  var present = stage.cast.filter_map(id => witnesses.describe(save, id, step.index))
  present.sort_by(file => (file.name != save.span.document, file.role is not :document))
  if bystander is some(file) { present.push(file) }
  scene = Scene {
    witnesses: present,
    old_size: save.old_size,
    new_size: save.new_size,
    missed_events,
  }

  crash = verdict.crash(scene)
  Row {
    index: step.index,
    at: step.at,
    action: step.action,
    name: step.name,
    is_lock: roles.role(save, entry) is :lock,
    inode: save.past.files[entry.id].inode?.number,
    size: if step.phase is :gone { none } else { step.size },
    crash,
    witness: grounds(scene, crash),
    reading: verdict.reading(witnesses.describe_document(save, step.index), missed_events),
    is_old_version: save.shows_old_version(step.index),
  }
}

fn grounds(scene: Scene, crash: Crash) -> Grounds? {
  :safe(index) | :uncertain(index) = crash else return none
  file = scene.witnesses[index]
  reason: Reason = if crash is :safe(_) {
    if file.role is :backup { :has_old_size } else { :is_version }
  } else if file.role is not :document {
    :may_be_copy
  } else if file.size == 0 {
    :is_empty
  } else if file.fill is :finished {
    :was_not_inspected
  } else {
    :may_be_partial
  }

  Grounds { name: file.name, reason }
}

spec fn has_same_verdicts(one: Row, other: Row) -> Bool {
  (one.crash, one.witness, one.reading, one.is_old_version)
    == (other.crash, other.witness, other.reading, other.is_old_version)
}

// A write joins the same file's row if only writes came between, and no verdict or reason changed.
fn add_row(edit rows: List<Row>, take row: Row) {
  // The last row always has the verdicts and the reason of the latest step, and no others change.
  claim rows.size == (old rows).size or rows.size == (old rows).size + 1
  claim rows.last() is some(last) and has_same_verdicts(last, row)
  claim every at, earlier in old rows {
    rows[at].index == earlier.index and has_same_verdicts(rows[at], earlier)
  }

  claim if rows.size > (old rows).size { rows[rows.size - 1] == row }

  for edit earlier in reverse rows {
    if not (row.action is :written and earlier.action is :written and earlier.agrees_with(row)) {
      break
    }

    if earlier.name == row.name {
      earlier.count += 1
      earlier.size = earlier.size else row.size
      earlier.later_size = row.size else earlier.later_size
      return
    }
  }

  rows.push(row)
}

fn Row.agrees_with(self, other: Row) -> Bool {
  @crash == other.crash
    and @witness == other.witness
    and @reading == other.reading
    and @is_old_version == other.is_old_version
}
