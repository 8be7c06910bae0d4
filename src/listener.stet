// Stands in for a plugin, and works out what each trigger would have read. It only reads the
// history and the saves, so it can't change a verdict.
import ./events { Event }
import ./grouping { Rules, Span }
import ./history { History }
import ./timeline { Row, Save }
import ./triggers { Advice, Score, Sight, Trial, Trigger }

pub data Scorecard { document: Text, scores: List<Score>, advice: Advice }

// What Linux reported under a document's name. `other` is a creation, a write, a removal or a
// rename away.
type Signal = closed | moved_to | other

// Its index is that of the steps that the event caused.
type Cue { index: Int, at: Duration, signal: Signal }

// The triggers that fire at an event.
const instant: List<Trigger> = [:close, :rename, :close_or_rename, :any_event]

table fires(trigger: Trigger, signal: Signal) -> Bool {
  :close or :close_or_rename  | :closed                        => true
  :rename or :close_or_rename | :moved_to                      => true
  :any_event                  | :closed or :moved_to or :other => true
  _                           | _                              => false
}

// One save, as a plugin met it.
type Round { trials: Map<Trigger, Trial> }

// What was heard under one name.
type Channel { cues: List<Cue> = [] }

pub type Listener {
  rules: Rules,
  channels: Map<Text, Channel> = Map(),
  rounds: Map<Text, List<Round>> = Map(),
  index: Int = 0,  // the history's, after the latest event
}

pub fn Listener.new(rules: Rules) -> Listener { Listener { rules } }

// Takes each event just after the history has. It goes by the event's own names, since the steps
// also reach hard links and the files in a renamed folder.
pub fn Listener.note(edit self, past: History, event: Event) {
  first = replace(edit @index, past.index) + 1
  cue = Cue { index: first, at: event.at, signal: :other }
  match event.change {
    :created | :written | :removed | :moved_out => @hear(event.name, cue)
    :closed => @hear(event.name, Cue { ..cue, signal: :closed })
    :moved_in => @hear(event.name, Cue { ..cue, signal: :moved_to })
    :renamed(to) => @hear_rename(event.name, to, cue)
    :swapped(other) | :crossed(other, _) => {
      @hear_rename(event.name, other, cue)
      at = if event.change is :crossed(_, back) { back } else { event.at }
      @hear_rename(other, event.name, Cue { ..cue, index: past.index, at })
    }
    :found | :found_late | :touched | :seen(_) | :lost(_) => {}
  }
}

pub fn Listener.add_save(edit self, span: Span, save: Save) {
  has_gaps = save.has_lost_events or save.has_unseen_changes
  last = max(span.last, save.rows[save.rows.size - 1].index)
  cues = @channels.get_or_insert(save.document, Channel {}).cues_between(save.rows[0].index, last)
  trials = Map.of(instant, trigger => (trigger, try_instant(trigger, cues, save.rows, has_gaps)))
  @rounds.get_or_insert(save.document, []).push(Round { trials })
}

// No save that's yet to be added may begin before `time`.
pub fn Listener.forget_before(edit self, time: Duration) {
  for _, edit channel in @channels { channel.cues = channel.cues.filter(cue => cue.at >= time) }
}

// Returns one for each document, in the order of their first reports.
pub fn Listener.scorecards(self, has_lost_events: Bool) -> List<Scorecard> {
  @rounds.map((document, rounds) => {
    scores =
      instant.map(trigger => Score { trigger, trials: rounds.map(round => round.trials[trigger]) })
    Scorecard { document, advice: triggers.advise(scores, has_lost_events), scores }
  })
}

fn Listener.hear(edit self, name: Str, cue: Cue) {
  if not @channels.has(name) and not @rules.follows(name) { return }
  @channels.get_or_insert(name, Channel {}).cues.push(cue)
}

fn Listener.hear_rename(edit self, from: Str, to: Str, cue: Cue) {
  @hear(from, cue)
  @hear(to, Cue { ..cue, signal: :moved_to })
}

fn Channel.cues_between(self, first: Int, last: Int) -> [Cue] {
  @cues[
    @cues.partition_point(cue => cue.index < first)..@cues.partition_point(cue => cue.index <= last)
  ]
}

fn try_instant(trigger: Trigger, cues: [Cue], rows: [Row], has_gaps: Bool) -> Trial {
  firings = cues.filter(cue => fires(trigger, cue.signal))
  Trial.of(firings.map(cue => sight(row_at(rows, cue.index))), has_gaps)
}

// A write is folded into an earlier row only if every row since has its verdicts.
fn row_at(rows: [Row], index: Int) -> read Row {
  rows[rows.partition_point(row => row.index <= index) - 1]
}

fn sight(row: Row) -> Sight {
  match row.reading {
    :complete => if row.is_old_version { :old_version } else { :new_version }
    :incomplete | :missing => :broken
    :unknown => :uncertain
  }
}
