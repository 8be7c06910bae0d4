// Turns events into findings as time passes. It uses no port, so a test can run it on a model.
import ./events { Event }
import ./grouping { Grouper, Rules, Span }
import ./history { History }
import ./listener { Listener, Scorecard }
import ./timeline { Finding }

// How far before a save its lock, backup or temporary file can still be shown.
pub const memory = 1m

pub type Tracker {
  rules: Rules,
  grouper: Grouper,
  listener: Listener?,  // if triggers were asked for
  past: History = History.new(),
  forgot: Duration = 0s,
}

pub fn Tracker.new(take rules: Rules, tries_triggers: Bool = false) -> Tracker {
  Tracker {
    grouper: Grouper.new(rules),
    listener: if tries_triggers { Listener.new(rules) } else { none },
    rules,
  }
}

pub fn Tracker.is_idle(self) -> Bool { @grouper.is_idle() }

pub fn Tracker.note(edit self, event: Event) {
  steps = @past.apply(event)
  for step in steps { @grouper.note(@past, step) }
  if edit @listener is some(it) { it.note(@past, event, steps) }
}

// Judges the saves that are over. Every event before `now` has to have been noted.
pub fn Tracker.take_due(edit self, now: Duration) -> List<Finding> {
  claim every finding in result { not (old @rules).ignores(finding.document()) }

  findings = @examine(@grouper.take_due(@past, now))
  if now - @forgot >= memory {
    @forgot = now
    horizon = @grouper.expire(now) - memory - @rules.quiet
    @past.forget_before(horizon)
    if edit @listener is some(it) { it.forget_before(@past, horizon) }
  }

  findings
}

pub fn Tracker.take_all(edit self) -> List<Finding> {
  claim every finding in result { not (old @rules).ignores(finding.document()) }

  @examine(@grouper.take_all(@past))
}

// Says how each trigger did in the saves that have been taken.
pub fn Tracker.scorecards(self) -> List<Scorecard> {
  // Nobody is told to use a trigger after a loss, or one that any save showed to be unsound.
  claim every card in result {
    if card.advice is :use(trigger) { @past.last_loss is none and listener.backs(card, trigger) }
  }

  (@listener else return []).scorecards(has_lost_events: @past.last_loss is not none)
}

fn Tracker.examine(edit self, spans: [Span]) -> List<Finding> {
  var findings = List<Finding>()
  for span in spans {
    @past.doubt_backups(span.old_name(), span.first - 1)
    finding = timeline.examine(@past, span, @rules) else continue

    // What one save may have left half-written is the next one's old version.
    if finding is :save(save) {
      if save.rows.last()?.reading == :complete {
        @past.trust(span.document, span.last)
      } else {
        @past.doubt(span.document, span.old_name(), span.first, span.last)
      }
    }

    // An ignored file's doubt is kept, since it may yet be renamed to a document's name.
    if @rules.ignores(span.document) { continue }
    if finding is :save(save) and edit @listener is some(it) { it.add_save(@past, span, save) }
    findings.push(finding)
  }

  findings
}
