// Runs a plugin with each trigger on the model disk. It gets the kernel's own events, and reads
// what the disk really holds, so it shares nothing with the listener.
import ./listener { Scorecard }
import ./timeline { Save }
import ./triggers { Outcome, Trigger }
import ./world { World }

// Returns the times at which a plugin would read the document.
fn firings(disk: World, card: Scorecard, trigger: Trigger) -> List<Int> {
  heard = disk.notices.filter(it => it.name == card.document)
  match trigger {
    :close => heard.filter(it => it.kind is :closed_after_write).map(it => it.time)
    :rename => heard.filter(it => it.kind is :moved_here).map(it => it.time)
    :close_or_rename => firings(disk, card, :close) + firings(disk, card, :rename)
    :quiet => {
      wait = card.quiet_time.ms()
      last = heard.filter(it => not heard.any(next => it.time < next.time < it.time + wait))
      last.map(it => it.time + wait)
    }
    :any_event => heard.map(it => it.time)
    :file_itself => disk.closes_of_first_file(card.document)
  }
}

fn start(save: Save) -> Int { save.rows[0].at.ms() }
fn end(save: Save) -> Int { save.rows[save.rows.size - 1].at.ms() }

fn during(save: Save, times: [Int]) -> List<Int> {
  times.filter(time => start(save) <= time <= end(save))
}

// Works out how firings at events count for a save, from README.md's words on the four outcomes.
fn outcome_by_timeline(save: Save, times: [Int]) -> Outcome {
  rows =
    during(save, times).filter_map(time => copy save.rows.last_where(row => row.at.ms() <= time))
  if rows.any(row => row.reading is :missing | :incomplete) { return :early }
  if rows.any(row => row.reading is :unknown) { return :uncertain }
  if rows.any(row => not row.is_old_version) { :good } else { :missed }
}

// The plugin got the new version, and nothing but that or the old one.
fn check_good(disk: World, save: Save, times: [Int]) {
  before = disk.text(save.document, start(save) - 1)
  after = disk.text(save.document, end(save))
  expect times.any(time => time >= start(save) and disk.text(save.document, time) == after)
  for time in during(save, times) {
    expect disk.text(save.document, time) is some(text) and (text == before or text == after)
  }
}

fn check_quiet(disk: World, card: Scorecard, save: Save, outcome: Outcome) {
  events = during(save, firings(disk, card, :any_event))
  wait = card.quiet_time.ms()
  for at in 1..events.size { expect wait > 2 * (events[at] - events[at - 1]) }

  // A wait that ends at the very time of an event comes before it.
  times = firings(disk, card, :quiet).map(time => time - 1)
  if outcome is :good { check_good(disk, save, times) }

  // If nothing at all happens after the save until the wait is over, the last row decides.
  fired = (events.last() else return) + wait
  if during(save, times).is_empty() and not disk.notices.any(it => end(save) < it.time < fired) {
    expect outcome == outcome_by_timeline(save, [end(save)])
  }
}

// `unasked` is the same watch without triggers.
pub fn check(disk: World, unasked: World) {
  expect disk.findings == unasked.findings and unasked.scorecards().is_empty()
  cards = disk.scorecards()
  expect cards.sum(card => card.scores[0].trials.size) == disk.all_saves().size
  for card in cards {
    if card.advice is :use(trigger) {
      expect disk.dropped.is_empty()
      expect card.scores[Int(trigger)].trials.all(trial => trial.outcome() is :good)
    }

    for at, save in disk.saves(card.document) {
      for score in card.scores {
        outcome = score.trials[at].outcome()
        if save.rows.all(row => row.crash is :blind) {
          expect outcome == :uncertain
        } else if not disk.dropped.is_empty() {
          continue
        } else if score.trigger is :quiet {
          check_quiet(disk, card, save, outcome)
        } else {
          times = firings(disk, card, score.trigger)
          expect outcome == outcome_by_timeline(save, times)
          if outcome is :good { check_good(disk, save, times) }
        }
      }
    }
  }
}
