// One watch from start to end. It passes events on, and prints each save once it's over.
import tasks
import ./events { Event }
import ./grouping { Rules }
import ./report { Tally }
import ./timeline { Finding, Save }
import ./tracker { Tracker, memory }
import ./watcher { Watcher }

// How often to ask whether a save is over.
const tick = 50ms

pub type Session {
  watcher: Watcher,
  tracker: Tracker,
  pub readonly tally: Tally = Tally.new(),
  checked: Duration = 0s,
  growing: Set<Text> = Set(),  // the files whose appends are only counted
}

pub fn Session.start(folder: Path, take rules: Rules, tries_triggers: Bool = false) -> Session {
  claim never uses files except [Watch, Fs.list_with_stat, Fs.stat_path, FileInfo.stat]

  var session = Session {
    watcher: Watcher.open(folder, rules),
    tracker: Tracker.new(rules, tries_triggers),
  }

  // This confirms the first sizes, before anyone is told to go ahead and save.
  session.take_in(session.watcher.poll(0s))
  session
}

pub fn Session.has_lost_folder(self) -> Bool { @watcher.has_ended }

// Returns one for each saved document, if triggers were asked for.
pub fn Session.trigger_reports(self) -> List<Text> {
  @tracker.scorecards().map(card => report.trigger_report(card))
}

// Watches until the task is canceled or the folder is gone, and then reports what's unfinished.
pub fn Session.run(edit self) {
  claim never uses files except [Watch, Fs.list_with_stat, Fs.stat_path, FileInfo.stat]
  claim never uses programs

  while not tasks.is_canceled() and not @watcher.has_ended {
    @take_in(@watcher.poll(if @tracker.is_idle() { memory } else { tick }))
    @report_due()
  }

  // What happened just before the end still counts, but a busy folder mustn't keep us here.
  tasks.uncanceled(1s, () => {
    @take_in(@watcher.poll(1ms))
    while not @watcher.is_idle() and not tasks.is_canceled() { @take_in(@watcher.poll(1ms)) }
  })

  @take_in(@watcher.drain())
  for finding in @tracker.take_all() { @report(finding) }
}

fn Session.take_in(edit self, arrived: [Event]) {
  for event in arrived {
    if event.change is :lost(_) { Console.print(report.loss_notice) }
    @tracker.note(event)
  }
}

fn Session.report_due(edit self) {
  now = @watcher.delivered
  if now - @checked < tick { return }
  @checked = now
  for finding in @tracker.take_due(now) { @report(finding) }
}

fn Session.report(edit self, finding: Finding) {
  match finding {
    :gone(document, action, name) => Console.print(report.gone(document, action, name))
    :save(save) => @report_save(save)
  }
}

// A log that stays open is shown once. It may be this program's own output, and then each report
// would prompt another.
fn Session.report_save(edit self, save: Save) {
  @tally.add(save)
  is_growing = save.is_still_open and save.method.way is :overwrite_or_append
  if not is_growing { @growing.swap_remove(save.document) }
  if is_growing and not @growing.add(save.document) { return }
  Console.print(report.save_report(@tally.saves, save))
  if is_growing { Console.print(report.growing_notice(save.document)) }
}
