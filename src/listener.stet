// Stands in for a plugin, and works out what each trigger would have read. It only reads the
// history and the saves, so it can't change a verdict.
import ./events { Event }
import ./grouping { Rules, Span }
import ./history { History, Step }
import ./originals { Originals }
import ./timeline { Row, Save }
import ./triggers { Advice, Score, Sight, Trial, Trigger }

pub data Scorecard { document: Text, scores: List<Score>, advice: Advice }

// What Linux reported under a document's name. `other` is a creation, a write, a removal or a
// rename away. A watch on the first file that had the name gets `original_closed`.
type Signal = closed | moved_to | other | original_closed

// Its index is that of the steps that the event caused.
type Cue { index: Int, at: Duration, signal: Signal }

// The triggers that fire at an event.
const instant: List<Trigger> = [:close, :rename, :close_or_rename, :any_event, :file_itself]

table fires(trigger: Trigger, signal: Signal) -> Bool {
  :close or :close_or_rename  | :closed                        => true
  :rename or :close_or_rename | :moved_to                      => true
  :any_event                  | :closed or :moved_to or :other => true
  :file_itself                | :original_closed               => true
  _                           | _                              => false
}

// One save, as a plugin met it.
type Round { trials: Map<Trigger, Trial> }

// What was heard under one name.
type Channel { cues: List<Cue> = [] }

pub type Listener {
  rules: Rules,
  channels: Map<Text, Channel> = Map(),
  originals: Originals = Originals.new(),
  rounds: Map<Text, List<Round>> = Map(),
  index: Int = 0,  // the history's, after the latest event
}

pub fn Listener.new(rules: Rules) -> Listener { Listener { rules } }

// Takes each event just after the history has. It goes by the event's own names, since the steps
// also reach hard links and the files in a renamed folder.
pub fn Listener.note(edit self, past: History, event: Event, steps: [Step]) {
  for step in steps { @tune_in(past, step) }
  first = replace(edit @index, past.index) + 1
  cue = Cue { index: first, at: event.at, signal: :other }
  match event.change {
    :created | :written | :removed | :moved_out => @hear(event.name, cue)
    :closed => {
      @hear(event.name, Cue { ..cue, signal: :closed })
      file = past.holder(event.name) else panic("a file that's closed has its name")
      for name in @originals.names_of(file) { @hear(name, Cue { ..cue, signal: :original_closed }) }
    }
    :moved_in => @hear(event.name, Cue { ..cue, signal: :moved_to })
    :renamed(to) => @hear_rename(event.name, to, cue)
    :swapped(other) | :crossed(other, _) => {
      @hear_rename(event.name, other, cue)
      at = if event.change is :crossed(_, back) { back } else { event.at }
      @hear_rename(other, event.name, Cue { ..cue, index: past.index, at })
    }
    :seen(_) => if past.holder(event.name) is some(file) { @originals.note_inode(past, file) }
    :found | :found_late | :touched | :lost(_) => {}
  }
}

pub fn Listener.add_save(edit self, span: Span, save: Save) {
  has_gaps = save.has_lost_events or save.has_unseen_changes
  last = max(span.last, save.rows[save.rows.size - 1].index)
  cues = @channels[save.document].cues_between(save.rows[0].index, last)
  trials = Map.of(instant, trigger => (trigger, try_instant(trigger, cues, save.rows, has_gaps)))
  @rounds.get_or_insert(save.document, []).push(Round { trials })
}

// No save that's yet to be added may begin before `time`.
pub fn Listener.forget_before(edit self, past: History, time: Duration) {
  @originals.forget(past)
  for _, edit channel in @channels { channel.cues = channel.cues.filter(cue => cue.at >= time) }
}

// Returns one for each document, in the order of their first reports.
pub fn Listener.scorecards(self, has_lost_events: Bool) -> List<Scorecard> {
  @rounds.map((document, rounds) => {
    scores =
      instant.map(trigger => Score { trigger, trials: rounds.map(round => round.trials[trigger]) })
    Scorecard { document, advice: triggers.advise(scores, has_lost_events), scores }
  })
}

// Starts to listen to a name when a file first has it.
fn Listener.tune_in(edit self, past: History, step: Step) {
  if @channels.has(step.name) or not @rules.follows(step.name) { return }
  @channels[step.name] = Channel {}

  // Only a rename there and back leaves the name free again, and needs the slower search.
  file = past.holder(step.name)
    else past.holder_at(step.name, step.index)
    else panic("the step gave it the name")
  @originals.add(step.name, file)
}

fn Listener.hear(edit self, name: Str, cue: Cue) {
  if edit @channels.get(name) is some(channel) { channel.cues.push(cue) }
}

fn Listener.hear_rename(edit self, from: Str, to: Str, cue: Cue) {
  @hear(from, cue)
  @hear(to, Cue { ..cue, signal: :moved_to })
}

fn Channel.cues_between(self, first: Int, last: Int) -> [Cue] {
  @cues[
    @cues.partition_point(cue => cue.index < first)..@cues.partition_point(cue => cue.index <= last)
  ]
}

fn try_instant(trigger: Trigger, cues: [Cue], rows: [Row], has_gaps: Bool) -> Trial {
  firings = cues.filter(cue => fires(trigger, cue.signal))
  Trial.of(firings.map(cue => sight(row_at(rows, cue.index))), has_gaps)
}

// A write is folded into an earlier row only if every row since has its verdicts.
fn row_at(rows: [Row], index: Int) -> read Row {
  rows[rows.partition_point(row => row.index <= index) - 1]
}

fn sight(row: Row) -> Sight {
  match row.reading {
    :complete => if row.is_old_version { :old_version } else { :new_version }
    :incomplete | :missing => :broken
    :unknown => :uncertain
  }
}
