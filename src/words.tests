// Reads the printed reports as a user would, and checks what they say against the model disk. Its
// rarest finds took minutes, so run it with `--for 5m` after a change to how a save is judged.
import unix { ChangeKind }
import ./habits { Application, Habit }
import ./report
import ./timeline { Save }
import ./truth { Stories, Story }
import ./world { Notice, QueueLimit, Snapshot, World }

// A line of the timeline. Its time counts from the start of the watch.
pub data Line { time: Int, event: Text, crash: Text, reading: Text }

pub data Page { save: Save, text: Text, start: Int, end: Int, lines: List<Line> }

pub fn whole_ms(text: Str) -> Int {
  text.trim_suffix(".0").to_int() else panic("not a time: {text}")
}

// Two spaces or more part the columns.
pub fn read_page(save: Save) -> Page {
  text = report.save_report(1, save)
  start = save.rows[0].at.ms()
  table = text.cut_text("a plugin reads\n").1 else panic("there's a timeline")
  lines = table.lines().map(line => {
    cells = line.split_text("  ").filter(cell => not cell.is_blank()).map(cell => "{cell.trim()}")
    [time, event, .., crash, reading] = cells[..] else panic("a line has four columns")
    Line { time: start + whole_ms(time), event, crash, reading }
  })

  Page { save, text, start, end: lines[lines.size - 1].time, lines }
}

// Returns what follows a label at the start of a line, once for each such line.
fn Page.entries(self, label: Str) -> List<Text> {
  @text.lines().filter_map(line => "{(try line.strip_prefix("  {label} ")).trim()}")
}

fn Page.until(self, index: Int) -> Int { @lines.get(index + 1)?.time else (@end + 1) }

// Works out from the timeline's rail what the Crash line has to say.
fn Page.times_of(self, mark: Str) -> Text {
  var parts = List<Text>(), at = 0
  for run in @lines.chunks_by(line => line.crash.starts_with(mark)) {
    at += run.size
    if not run[0].crash.starts_with(mark) { continue }
    ending = if @lines.get(at) is some(next) { "to {next.time - @start}.0 ms" } else { "ms on" }
    parts.push("from {run[0].time - @start}.0 {ending}")
  }

  if parts.size > 2 { "{parts[0]}, and {parts.size - 1} more times" } else { parts.join(", and ") }
}

fn check_crash_line(page: Page) {
  is_uninspected = page.text.contains("too soon")
  expected = if page.save.is_first {
    is_safe = page.lines[page.lines.size - 1].crash.starts_with("│") and not is_uninspected
    if is_safe {
      "safe: there was no earlier version to lose"
    } else {
      "uncertain: the evidence has gaps"
    }
  } else if page.lines.any(line => line.crash.starts_with("█")) {
    "DANGEROUS: the folder held no complete copy {page.times_of("█")}"
  } else if page.lines.any(line => line.crash.starts_with("▒ uncertain:")) {
    "uncertain: the folder may have held no complete copy {page.times_of("▒")}"
  } else if page.lines.all(line => line.crash.starts_with("│")) and not is_uninspected {
    "safe: the folder held a complete copy throughout"
  } else {
    "uncertain: the evidence has gaps"
  }

  expect page.entries("Crash") == [expected]
}

// src/truth.tests checks the rows, so this only has to check that each is put into the right words.
fn check_timeline(page: Page) {
  expect page.lines.size == page.save.rows.size
  for index, row in page.save.rows {
    line = page.lines[index]
    expect line.time == row.at.ms() and line.event.contains(row.name)
    name = row.witness?.name else ""
    match row.crash {
      :safe(_) => expect line.crash.trim_suffix(", by its size") == "│ safe in {name}"
      :uncertain(_) | :dangerous if page.save.is_first =>
        expect line.crash == "┊ nothing to lose yet"
      :uncertain(_) => expect line.crash.starts_with("▒ uncertain: {name} ")
      :blind => expect line.crash == "▒ uncertain"
      :dangerous => expect line.crash == "█ NO COMPLETE COPY"
    }

    expect line.reading == match row.reading {
      :complete => if row.is_old_version { "│ the old version" } else { "│ the new version" }
      :incomplete => "█ a partial file"
      :missing => "█ no file"
      :unknown => "▒ uncertain"
    }
  }
}

// With a watcher that keeps up, a reason has to be true of every write in a run.
fn check_reasons(disk: World, page: Page) {
  for index, line in page.lines {
    for truth in disk.between(line.time, page.until(index)) {
      name = page.save.rows[index].witness?.name else continue
      if line.crash.ends_with("is empty") { expect truth.files.get(name) == "" }
      if line.crash.ends_with("may hold a copy") { expect name != page.save.document }
      if line.crash.ends_with("by its size") { expect name.ends_with(".bak") }
      if line.crash.ends_with("may be partial") { expect truth.files.has(name) }
    }
  }

  writes = page.lines
    .filter(line => line.event.words().get(1) == page.save.document)
    .filter_map(line => (try line.event.strip_prefix("write ")).cut_text("×").1?.to_int() else 1)

  // A timeline that ends with a run of writes doesn't say when that run ended.
  if not page.lines[page.lines.size - 1].event.starts_with("write") {
    expect writes.sum() == disk.events(page, :written).size
  }
}

// Returns the times of the events of one kind that a plugin would get on the document.
fn World.events(self, page: Page, kind: ChangeKind) -> List<Int> {
  @notices
    .filter(it => it.name == page.save.document and it.kind == kind)
    .map(it => it.time)
    .filter(time => page.start <= time <= page.end)
}

// A plugin does as the Reading line says, and has to get the new version.
fn check_reading_line(disk: World, application: Application, page: Page) {
  [advice] = page.entries("Reading")[..] else panic("there's one Reading line")
  document = page.save.document
  if advice.starts_with("uncertain") {
    expect page.lines[page.lines.size - 1].reading != "│ the new version"
    return
  }

  rest = advice.cut_text("from ").1 else panic("it gives a time")
  time = page.start + whole_ms(rest.cut(' ').0)
  for truth in disk.between(time, page.end + 1) {
    expect truth.files.get(document) == disk.text(document, page.end)
  }

  expect disk.text(document, time) == application.attempt_at(time).after
    or (disk.text(document, time) == application.attempt_at(time).before
      and advice.contains("quiet"))

  is_close = rest.contains("(IN_CLOSE_WRITE)")
  expect is_close or rest.contains("(IN_MOVED_TO)")
  times = disk.events(page, if is_close { :closed_after_write } else { :moved_here })
  expect times.has(time)
  expect (times[0] == time) == not advice.contains("also came earlier")
  if advice.starts_with("safe throughout") {
    for truth in disk.between(page.start, time) {
      expect truth.files.get(document) == disk.text(document, page.start - 1)
    }
  }
}

// Whether a watcher that lags never saw the size of what the save before left.
fn follows_uninspected(disk: World, save: Save) -> Bool {
  saves = disk.saves(save.document)
  earlier = saves.last_where(it => it.rows[0].index < save.rows[0].index) else return false
  disk.lags() and earlier.rows.last_where(row => row.name == save.document)?.size is none
}

// Each doubt is true, and a save that has one of these causes says so.
fn check_doubts(disk: World, page: Page) {
  doubts = page.entries("Doubt").join("\n")
  document = page.save.document
  expect doubts.contains("events were lost") == page.save.has_lost_events
  expect doubts.contains("no event to say how") == page.save.has_unseen_changes
  for name in page.save.uninspected { expect doubts.contains("{name} was gone too soon") }
  if not disk.dropped.is_empty() { return }

  writes = disk.events(page, :written)
  closes = disk.events(page, :closed_after_write)
  endings = closes + disk.events(page, :moved_here)
  if writes.last() is some(write) {
    expect doubts.contains("wasn't seen to be closed") == not closes.any(time => time > write)
  }

  is_rewritten = endings.any(ending => writes.any(write => write > ending))
  if doubts.contains("written again after") { expect is_rewritten }
  if closes.any(close => writes.any(it => it < close) and writes.any(it => it > close)) {
    expect doubts.contains("written again after")
  }

  if doubts.contains("may only have paused") {
    expect disk.notices.any(it => {
      it.name == document
        and it.kind is :written
        and page.start < it.time < page.end + 3000
        and not writes.has(it.time)
    })
  }

  knows_old_size = not doubts.contains("gone too soon") and not follows_uninspected(disk, page.save)
  if doubts.contains("cut short") and knows_old_size {
    size = (disk.text(document, page.end) else "").size
    expect disk.between(page.start - 1, page.end)
      .any(it => (it.files.get(document)?.size else 0) > size)
  }

  if doubts.contains("was left empty") { expect disk.text(document, page.end) == "" }

  // Nobody is left to guess why the document wasn't safe to read in the end.
  if page.entries("Reading")[0].starts_with("uncertain") { expect doubts != "" }
}

fn check_flush(page: Page) {
  expect page.text.lines()
      .filter(line => line.lower_ascii().contains("flush") or line.contains("sync"))
    == ["  Flush    can't be seen from file events, so none of this says what a power cut leaves"]
}

test "what's printed is true" (stories: Stories, queue_limit: QueueLimit?) {
  for story in stories {
    (disk, applications) = truth.observe(story, queue_limit)
    for application in applications {
      for save in disk.saves(application.document) {
        page = read_page(save)
        check_timeline(page)
        check_crash_line(page)
        check_reading_line(disk, application, page)
        check_doubts(disk, page)
        check_flush(page)
        if story.turns.all(turn => turn is :runs) and disk.dropped.is_empty() {
          check_reasons(disk, page)
        }
      }
    }
  }
}

test "an overwrite of a version whose size was never seen may have been cut short" {
  story = Story {
    habits: [
      Habit { way: :rename, size: 1, hitch: :stalls(:past_patience), rest: :no_pause },
      Habit { way: :truncate, size: 1 },
    ],
    is_new: true,
    neighbor: :unrelated,
    neighbor_habits: [],
    neighbor_delay: 1,
    turns: [:sleeps],
    follows_one: false,
  }

  (disk, _) = truth.observe(story)
  [_, second] = disk.saves("doc")[..] else panic("two saves")
  expect second.misgiving == :shorter and follows_uninspected(disk, second)
  check_doubts(disk, read_page(second))
}
