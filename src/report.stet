// Words and draws the findings.
import printf
import unicode
import ./history { Action }
import ./listener { Scorecard }
import ./timeline { Row, Save }
import ./triggers { Outcome, Trigger }
import ./verdict { Verdict }

const flush_notice = "can't be seen from file events, so none of this says what a power cut leaves"

pub const loss_notice =
  "Events were lost. Saves around now are uncertain, and some may be missing.\n"

// Names are the application's, so they may hold anything.
pub fn shown(name: Str) -> Text { printf.replace_control_chars(name) }

pub fn gone(document: Str, action: Action, name: Str) -> Text {
  what = match action {
    :removed => "was removed"
    :moved_out => "was moved out of the folder"
    :renamed(_) | :swapped(_) => "was renamed to {shown(name)}"
    else => "is gone"
  }

  "{shown(document)} {what}, and nothing took its place.\n"
}

pub fn growing_notice(document: Str) -> Text {
  "While {shown(document)} stays open and only grows, its further writes are just counted.\n"
}

pub fn save_report(number: Int, save: Save) -> Text {
  var text = "Save {number}: {shown(save.document)}, {save.rows[0].at.float_seconds().to_fixed(1)} s into the watch\n"
  text.add("  Method   {save.method.title()}\n")
  text.add("  Crash    {crash_summary(save)}\n")
  text.add("  Reading  {reading_summary(save)}\n")
  for doubt in doubts(save) { text.add("  Doubt    {doubt}\n") }
  text.add("  Flush    {flush_notice}\n\n")
  for line in draw(save).lines() { text.add("  {line}\n") }
  text
}

fn crash_summary(save: Save) -> Text {
  match save.verdict {
    :dangerous => "DANGEROUS: the folder held no complete copy {stretches(save, row => row.crash is :dangerous)}"
    :safe if save.is_first => "safe: there was no earlier version to lose"
    :safe => "safe: the folder held a complete copy throughout"
    :uncertain => {
      unsure = save.rows.any(row => row.crash is :uncertain(_)) and not save.is_first
      if not unsure { return "uncertain: the evidence has gaps" }
      "uncertain: the folder may have held no complete copy {stretches(save, row => row.crash is :uncertain(_))}"
    }
  }
}

// Says when a condition held, as in "from 0.0 to 40.2 ms".
fn stretches(save: Save, holds: fn(Row) -> Bool) -> Text {
  var parts = List<Text>(), since: Text? = none
  for row in save.rows {
    now = offset(save, row)
    if holds(row) {
      since = since else now
    } else if since.take() is some(start) {
      parts.push(
        if start == now { "at {now} ms, too briefly to time" } else { "from {start} to {now} ms" }
      )
    }
  }

  if since is some(start) { parts.push("from {start} ms on") }
  if parts.size > 2 { "{parts[0]}, and {parts.size - 1} more times" } else { parts.join(", and ") }
}

// Returns the first row from which the new version stays safe to read, or else the number of rows.
fn ready_position(rows: [Row]) -> Int {
  claim 0 <= result <= rows.size
  claim every row in rows[result..] { row.reading is :complete and not row.is_old_version }
  claim result == 0 or rows[result - 1].reading is not :complete or rows[result - 1].is_old_version

  (rows.find_last_where(row => row.reading is not :complete or row.is_old_version) else -1) + 1
}

fn reading_summary(save: Save) -> Text {
  position = ready_position(save.rows)
  ready = save.rows.get(position) else return unready_summary(save)
  signal = signal_of(save, ready)
  time = "{offset(save, ready)} ms{if signal is some(name) { " ({name})" } else { "" }}"
  if not save.is_first and save.rows.all(row => row.reading is :complete) {
    "safe throughout, and new from {time}"
  } else if signal is not none
      and save.rows[..position].any(row => signal_of(save, row) == signal) {
    "safe from {time}, but that event also came earlier, so wait until it's quiet"
  } else {
    "safe from {time}, so wait for that"
  }
}

fn unready_summary(save: Save) -> Text {
  if save.misgiving is not none
      and save.rows.last_where(row => signal_of(save, row) is not none) is some(row)
      and signal_of(save, row) is some(signal) {
    return "uncertain: it may not have been finished at {offset(save, row)} ms ({signal})"
  }

  "uncertain: nothing showed that the new version was finished"
}

// The event that a plugin would get for this row, if it's one that says that the document is ready.
fn signal_of(save: Save, row: Row) -> Text? {
  if row.name != save.document { return none }
  match row.action {
    :closed => "IN_CLOSE_WRITE"
    :renamed(_) | :swapped(_) | :moved_in => "IN_MOVED_TO"
    else => none
  }
}

fn doubts(save: Save) -> List<Text> {
  var all = List<Text>()
  if save.has_lost_events { all.push("events were lost, so steps may be missing") }
  if save.has_unseen_changes { all.push("a file changed with no event to say how") }
  if save.starts_in_doubt {
    all.push("the save before may not have left a complete copy")
  }

  if save.is_still_open { all.push("{shown(save.document)} wasn't seen to be closed") }
  if save.was_reopened {
    all.push(
      "it was written again after a close or a rename, so this may be several saves (see --quiet)"
    )
  }

  match save.misgiving {
    none => {}
    some(:shorter) =>
      all.push("it may have been cut short by its saver's death, which closes a file too")
    some(:resumed) =>
      all.push("it was soon written again, so its saver may only have paused (see --patience)")
  }

  last = save.rows.last_where(row => row.name == save.document)
  if last?.size == 0 and last?.reading != :complete {
    all.push("{shown(save.document)} was left empty")
  }

  for name in save.uninspected {
    all.push_unique("{shown(name)} was gone too soon to inspect")
  }

  if all.is_empty() and last is some(row) and row.size is none and row.reading is :unknown {
    all.push("{shown(save.document)} changed again too soon to inspect")
  }

  if save.method.way is :overwrite | :overwrite_or_append
      and save.verdict is :uncertain
      and save.rows.any(row => row.crash is :uncertain(_) and row.witness?.name == save.document) {
    all.push("a write in place can tear the document, even if none was caught doing it")
  }

  if save.rows.any(row => row.action is :moved_out and not row.is_lock) {
    all.push("a file left the folder, and may be a copy elsewhere")
  }

  all
}

fn draw(save: Save) -> Text {
  var table: List<List<Text>> = [
    ["ms", "event", "inode", "bytes", "after a crash", "a plugin reads"],
  ]
  for at, row in save.rows {
    if row.is_hidden { continue }
    table.push([
      offset(save, row),
      event_text(row),
      if row.inode is some(inode) { "{inode}" } else { "" },
      size_text(row),
      verdict_cell(save, at, it => crash_text(save, it)),
      verdict_cell(save, at, it => reading_text(it)),
    ])
  }

  unicode.format_table(table, [:right, :left, :right, :right])
}

// A verdict is read as holding until the next row that's drawn, so it says if a hidden one ends it.
fn verdict_cell(save: Save, at: Int, words: fn(Row) -> Text) -> Text {
  text = words(save.rows[at])
  for later in save.rows[at + 1..] {
    if not later.is_hidden { break }
    if words(later) != text { return "{text}, until {offset(save, later)} ms" }
  }

  text
}

fn offset(save: Save, row: Row) -> Text {
  ((row.at - save.rows[0].at).float_seconds() * 1000.0).to_fixed(1)
}

fn size_text(row: Row) -> Text {
  size = row.size else return ""
  later = row.later_size else size
  if later == size { size.with_commas() } else { "{size.with_commas()} → {later.with_commas()}" }
}

fn event_text(row: Row) -> Text {
  name = if row.is_lock { "lock {row.name}" } else { row.name }
  match row.action {
    :found => "find {name}"
    :unseen => "{name} changed unseen"
    :created => "create {name}"
    :written => if row.count == 1 { "write {name}" } else { "write {name} ×{row.count}" }
    :closed => "close {name}"
    :moved_in => "move in {name}"
    :renamed(from) => "rename {from} → {row.name}"
    :swapped(from) => "swap {from} ↔ {row.name}"
    :removed => "remove {name}"
    :replaced => "replace {name}"
    :moved_out => "move out {name}"
    :vanished => "{name} vanished unseen"
  }
}

// The first characters make a rail down the timeline, which is thickest where the danger is.
fn crash_text(save: Save, row: Row) -> Text {
  if save.is_first and row.crash is :dangerous | :uncertain(_) { return "┊ nothing to lose yet" }
  if row.crash is :dangerous { return "█ NO COMPLETE COPY" }
  file = row.witness else return "▒ uncertain"
  match file.reason {
    :is_version => "│ safe in {file.name}"
    :has_old_size => "│ safe in {file.name}, by its size"
    :may_be_copy => "▒ uncertain: {file.name} may hold a copy"
    :is_empty => "▒ uncertain: {file.name} is empty"
    :was_not_inspected => "▒ uncertain: {file.name} wasn't inspected"
    :may_be_partial => "▒ uncertain: {file.name} may be partial"
  }
}

fn reading_text(row: Row) -> Text {
  match row.reading {
    :complete => if row.is_old_version { "│ the old version" } else { "│ the new version" }
    :incomplete => "█ a partial file"
    :missing => "█ no file"
    :unknown => "▒ uncertain"
  }
}

// Counts the saves of each document by method and verdict.
pub type Tally { pub readonly saves: Int = 0, counts: Map<(Text, Text), Map<Verdict, Int>> = Map() }

pub fn Tally.new() -> Tally { Tally {} }

pub fn Tally.add(edit self, save: Save) {
  @saves += 1
  @counts.get_or_insert((save.document, save.method.title()), Map()).increment(save.verdict)
}

pub fn Tally.summary(self) -> Text {
  if @saves == 0 {
    return "No saves were seen. A document that's named like a lock or a backup needs --document."
  }

  var table: List<List<Text>> = [["safe", "uncertain", "dangerous", "document", "method"]]
  for (document, method), counts in @counts {
    table.push(Verdict.all.map(verdict => "{counts.get(verdict) else 0}") + [document, method])
  }

  "{@saves.with_noun("save", "saves")} in all\n{unicode.format_table(table, [:right, :right, :right]).trim_end()}"
}

pub fn trigger_report(card: Scorecard) -> Text {
  var table: List<List<Text>> = [Outcome.all.map(outcome => "{outcome}") + ["trigger"]]
  for score in card.scores {
    counts = Outcome.all.map(outcome => "{score.trials.count(trial => trial.outcome() == outcome)}")
    table.push(counts + [trigger_title(card, score.trigger)])
  }

  advice = match card.advice {
    :use(trigger) => "use {trigger_title(card, trigger)}"
    :try_out(trigger) => "try {trigger_title(card, trigger)}, but check what you read"
    :no_trigger => "no trigger was seen to work"
  }

  saves = card.scores[0].trials.size.with_noun("save", "saves")
  lines = unicode.format_table(table, [:right, :right, :right, :right])
  "Triggers for {shown(card.document)}, over {saves}\n{lines}Advice: {advice}"
}

fn trigger_title(card: Scorecard, trigger: Trigger) -> Text {
  if trigger is not :quiet { return trigger.title }
  time = card.quiet_time
  "{trigger.title} for {if time < 1s { "{time.ms()} ms" } else { "{time.seconds()} s" }}"
}
