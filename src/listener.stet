// Stands in for a plugin, and works out what each trigger would have read. It only reads the
// history and the saves, so it can't change a verdict.
import ./events { Event }
import ./grouping { Rules, Span }
import ./history { History, Step }
import ./lulls { Contents, Lulls, Wait }
import ./originals { Originals }
import ./timeline { Row, Save }
import ./triggers { Advice, Score, Sight, Trial, Trigger }

pub data Scorecard { document: Text, quiet_time: Duration, scores: List<Score>, advice: Advice }

// What Linux reported under a document's name. `other` is a creation, a write, a removal or a
// rename away. A watch on the first file that had the name gets `original_closed`.
type Signal = closed | moved_to | other | original_closed

// Its index is that of the steps that the event caused.
type Cue { index: Int, at: Duration, signal: Signal }

// Whether a trigger fires at the event itself, which quiet never does.
table fires(trigger: Trigger, signal: Signal) -> Bool {
  :close or :close_or_rename  | :closed                        => true
  :rename or :close_or_rename | :moved_to                      => true
  :any_event                  | :closed or :moved_to or :other => true
  :file_itself                | :original_closed               => true
  _                           | _                              => false
}

type Stretch { since: Duration, sight: Sight }

// One save, as a plugin met it.
type Round {
  first: Int,       // the step that first touched the document
  began: Duration,  // at that step
  ended: Duration,  // with its timeline
  has_gaps: Bool,
  trials: List<Trial>,  // one for each trigger, of the firings at events
  longest_pause: Duration,
  stretches: List<Stretch>,
  left: Contents,
}

// What was heard under one name.
type Channel { cues: List<Cue> = [], lulls: Lulls = Lulls.new() }

pub type Listener {
  rules: Rules,
  channels: Map<Text, Channel> = Map(),
  originals: Originals = Originals.new(),
  rounds: Map<Text, List<Round>> = Map(),
  index: Int = 0,  // the history's, after the latest event
}

pub fn Listener.new(rules: Rules) -> Listener { Listener { rules } }

// Takes each event just after the history has. It goes by the event's own names, since the steps
// also reach hard links and the files in a renamed folder.
pub fn Listener.note(edit self, past: History, event: Event, steps: [Step]) {
  for step in steps {
    @tune_in(past, step)
    @note_contents(past, step.name, step.at)
    if step.action is :renamed(from) | :swapped(from) { @note_contents(past, from, step.at) }
  }

  first = replace(edit @index, past.index) + 1
  cue = Cue { index: first, at: event.at, signal: :other }
  match event.change {
    :created | :written | :removed | :moved_out => @hear(event.name, cue)
    :closed => {
      @hear(event.name, Cue { ..cue, signal: :closed })
      file = past.holder(event.name) else panic("a file that's closed has its name")
      for name in @originals.names_of(file) { @hear(name, Cue { ..cue, signal: :original_closed }) }
    }
    :moved_in => @hear(event.name, Cue { ..cue, signal: :moved_to })
    :renamed(to) => @hear_rename(event.name, to, cue)
    :swapped(other) | :crossed(other, _) => {
      @hear_rename(event.name, other, cue)
      at = if event.change is :crossed(_, back) { back } else { event.at }
      @hear_rename(other, event.name, Cue { ..cue, index: past.index, at })
    }
    :seen(_) => if past.holder(event.name) is some(file) { @originals.note_inode(past, file) }
    :found | :found_late | :touched | :listed(_, _) | :lost(_) => {}
  }
}

pub fn Listener.add_save(edit self, past: History, span: Span, save: Save) {
  has_gaps = save.has_lost_events or save.has_unseen_changes
  last = max(span.last, save.rows[save.rows.size - 1].index)
  cues = @channels[save.document].cues_between(save.rows[0].index, last)
  file = past.holder_at(save.document, span.last) else panic("a save leaves a document")
  version = file.state(span.last)?.version else panic("a holder is there")
  @rounds.get_or_insert(save.document, []).push(Round {
    first: span.first,
    began: span.began,
    ended: max(span.ended, save.rows[save.rows.size - 1].at),
    has_gaps,
    trials: Trigger.all.map(trigger => try_at_events(trigger, cues, save.rows, has_gaps)),
    longest_pause: longest_pause(cues),
    stretches: save.rows
      .chunks_by(row => sight(row))
      .map(run => Stretch { since: run[0].at, sight: sight(run[0]) }),
    left: Contents { id: file.id, version },
  })
}

// No save that's yet to be added may begin before `time`.
pub fn Listener.forget_before(edit self, past: History, time: Duration) {
  @originals.forget(past)
  for name, edit channel in @channels {
    channel.cues = channel.cues.filter(cue => cue.at >= time)
    saved: List<Contents> = @rounds.get(name)?.map(round => round.left) else []
    channel.lulls.forget_before(time, Set.of(saved))
  }
}

pub spec fn backs(card: Scorecard, trigger: Trigger) -> Bool {
  any score in card.scores {
    score.trigger == trigger and every trial in score.trials { triggers.is_sound(trial) }
  }
}

// Returns one for each document, in the order of their first reports.
pub fn Listener.scorecards(self, has_lost_events: Bool) -> List<Scorecard> {
  claim every card in result {
    if card.advice is :use(trigger) { not has_lost_events and backs(card, trigger) }
  }

  @rounds.map((document, reported) => {
    rounds = reported.sorted_by(round => round.first)
    quiet_time =
      lulls.quiet_time(rounds.map(round => round.longest_pause).max() else panic("it was saved"))
    scores = Trigger.all.map(trigger => {
      if trigger is :quiet {
        Score { trigger, trials: try_quiet(quiet_time, rounds, @channels[document].lulls) }
      } else {
        Score { trigger, trials: rounds.map(round => round.trials[Int(trigger)]) }
      }
    })

    Scorecard { document, quiet_time, advice: triggers.advise(scores, has_lost_events), scores }
  })
}

// Starts to listen to a name when a file first has it.
fn Listener.tune_in(edit self, past: History, step: Step) {
  if @channels.has(step.name) or not @rules.follows(step.name) { return }
  @channels[step.name] = Channel {}

  // Only a rename there and back leaves the name free again, and needs the slower search.
  file = past.holder(step.name)
    else past.holder_at(step.name, step.index)
    else panic("the step gave it the name")
  @originals.add(step.name, file)
}

fn Listener.note_contents(edit self, past: History, name: Str, at: Duration) {
  edit channel = @channels.get(name) else return
  contents = past.holder(name).map(file => Contents { id: file.id, version: file.last().version })
  channel.lulls.note_contents(at, contents)
}

fn Listener.hear(edit self, name: Str, cue: Cue) {
  edit channel = @channels.get(name) else return
  channel.cues.push(cue)
  if fires(:any_event, cue.signal) { channel.lulls.note_event(cue.at) }
}

fn Listener.hear_rename(edit self, from: Str, to: Str, cue: Cue) {
  @hear(from, cue)
  @hear(to, Cue { ..cue, signal: :moved_to })
}

fn Channel.cues_between(self, first: Int, last: Int) -> [Cue] {
  start = @cues.partition_point(cue => cue.index < first)
  @cues[start..@cues.partition_point(cue => cue.index <= last)]
}

fn longest_pause(cues: [Cue]) -> Duration {
  events = cues.filter(cue => fires(:any_event, cue.signal))
  var longest = 0s
  for at in 1..events.size { longest = max(longest, events[at].at - events[at - 1].at) }
  longest
}

// Returns a trial for each round.
fn try_quiet(time: Duration, rounds: [Round], heard: Lulls) -> List<Trial> {
  var sights = List.filled(rounds.size, List<Sight>())
  for wait in heard.waits(time) {
    // The next save's timeline may have begun, with its lock or its temporary file.
    next = rounds.partition_point(round => round.began < wait.fired)
    contents = heard.contents_before(wait.fired)
    for at in [next - 1, next] {
      found = rounds.get(at)?.sight_after(wait, contents) else continue
      sights[at].push(found)
      break
    }
  }

  List.filled_by(rounds.size, at => Trial.of(sights[at], rounds[at].has_gaps))
}

// Returns none if the wait is no part of this save. One that outlasts the timeline reads what the
// last row says, for as long as the document is what the save left.
fn Round.sight_after(self, wait: Wait, contents: Contents?) -> Sight? {
  if wait.began > @ended or (wait.fired > @ended and contents != @left) { return none }
  @stretches.last_where(stretch => stretch.since < wait.fired)?.sight
}

spec fn is_woken(trigger: Trigger, signal: Signal) -> Bool {
  match trigger {
    :close => signal is :closed
    :rename => signal is :moved_to
    :close_or_rename => signal is :closed | :moved_to
    :quiet => false
    :any_event => signal is not :original_closed
    :file_itself => signal is :original_closed
  }
}

fn try_at_events(trigger: Trigger, cues: [Cue], rows: [Row], has_gaps: Bool) -> Trial {
  // It's sound exactly if every firing was safe to read, and one of them was on the new version.
  claim triggers.is_sound(result)
    == (not has_gaps
      and (every cue in cues {
        not is_woken(trigger, cue.signal) or row_at(rows, cue.index).reading is :complete
      })
      and any cue in cues {
        is_woken(trigger, cue.signal) and not row_at(rows, cue.index).is_old_version
      })

  firings = cues.filter(cue => fires(trigger, cue.signal))
  sights = firings.map(cue => sight(row_at(rows, cue.index)))
  Trial.of(sights, has_gaps)
}

// A write is folded into an earlier row only if every row since has its verdicts.
fn row_at(rows: [Row], index: Int) -> read Row {
  rows[rows.partition_point(row => row.index <= index) - 1]
}

fn sight(row: Row) -> Sight {
  match row.reading {
    :complete => if row.is_old_version { :old_version } else { :new_version }
    :incomplete | :missing => :broken
    :unknown => :uncertain
  }
}
