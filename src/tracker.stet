// Turns events into findings as time passes. It uses no port, so a test can run it on a model.
import ./events { Event }
import ./grouping { Grouper, Rules, Span }
import ./history { History }
import ./timeline { Finding }

// How far before a save its lock, backup or temporary file can still be shown.
pub const memory = 1m

pub type Tracker {
  rules: Rules,
  grouper: Grouper,
  past: History = History.new(),
  forgot: Duration = 0s,
}

pub fn Tracker.new(take rules: Rules) -> Tracker { Tracker { grouper: Grouper.new(rules), rules } }

pub fn Tracker.is_idle(self) -> Bool { @grouper.is_idle() }

pub fn Tracker.note(edit self, event: Event) {
  for step in @past.apply(event) { @grouper.note(@past, step) }
}

// Judges the saves that are over. Every event before `now` has to have been noted.
pub fn Tracker.take_due(edit self, now: Duration) -> List<Finding> {
  findings = @examine(@grouper.take_due(@past, now))
  if now - @forgot >= memory {
    @forgot = now
    @past.forget_before(@grouper.expire(now) - memory - @rules.quiet)
  }

  findings
}

pub fn Tracker.take_all(edit self) -> List<Finding> { @examine(@grouper.take_all(@past)) }

fn Tracker.examine(edit self, spans: [Span]) -> List<Finding> {
  var findings = List<Finding>()
  for span in spans {
    @past.doubt_backups(span.document, span.first - 1)
    finding = timeline.examine(@past, span, @rules.quiet) else continue

    // What one save may have left half-written is the next one's old version.
    if finding is :save(save) {
      if save.rows.last()?.reading == :complete {
        @past.trust(span.document, span.last)
      } else {
        @past.doubt(span.document, span.first, span.last)
      }
    }

    findings.push(finding)
  }

  findings
}
