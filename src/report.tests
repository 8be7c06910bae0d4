import ./grouping { Grouper, Rules, Span }
import ./history { History }
import ./scenes { by_rename }
import ./script
import ./timeline
import ./tracker { Tracker }

fn first_save(text: Str) -> Save {
  (past, spans) = script.play(text)
  some(:save(save)) = timeline.examine(past, spans[0], Rules {}) else panic("there's a save")
  save
}

fn report_of(text: Str) -> Text { save_report(1, first_save(text)) }

const overwrite = "have a 7 1000; written a; seen a 7 0; written a; closed a; seen a 7 1200"

test "an overwrite" {
  expect report_of(overwrite) == """
    Save 1: a, 0.0 s into the watch
      Method   overwrite in place
      Crash    DANGEROUS: the folder held no complete copy from 0.0 to 10.0 ms
      Reading  safe from 20.0 ms (IN_CLOSE_WRITE), so wait for that
      Flush    can't be seen from file events, so none of this says what a power cut leaves

        ms  event    inode  bytes  after a crash                  a plugin reads
       0.0  write a      7      0  █ NO COMPLETE COPY             █ a partial file
      10.0  write a      7  1,200  ▒ uncertain: a may be partial  ▒ uncertain
      20.0  close a      7  1,200  │ safe in a                    │ the new version

    """
}

test "a rename over the original" {
  text = report_of("have a 7 10; created t; written t; closed t; renamed t a; seen a 8 12")
  expect text.contains("Crash    safe: the folder held a complete copy throughout\n")
  expect text.contains("Reading  safe throughout, and new from 30.0 ms (IN_MOVED_TO)\n")
  expect text.contains("rename t → a")
}

test "a plugin isn't told to wait for an event that also came too soon" {
  expect report_of("{overwrite}; written a; closed a; seen a 7 1300").contains(
    "Reading  safe from 40.0 ms (IN_CLOSE_WRITE), but that event also came earlier, so wait until it's quiet\n"
  )
}

test "a close that may not have been the end is still named" {
  expect report_of(overwrite.replace("1200", "300"))
    .contains("Reading  uncertain: it may not have been finished at 20.0 ms (IN_CLOSE_WRITE)\n")
}

test "a first save has nothing to lose" {
  text = report_of("created a; written a; closed a; seen a 7 10")
  expect text.contains("no earlier version to lose") and not text.contains("NO COMPLETE COPY")
}

test "each doubt is named" {
  expect report_of("{overwrite}; lost a").contains("Doubt    events were lost")
  expect report_of("have a 7 10; written a; seen a 7 10").contains("a wasn't seen to be closed")
  expect report_of("have a 7 10; created a~; written a~; moved_in a; removed a~; seen a 8 12")
    .contains("Doubt    a~ was gone too soon to inspect")
}

test "a name can't send escapes to the terminal" {
  expect not report_of(overwrite.replace(" a", " a\u{1b}[2J")).contains("\u{1b}")
  expect not gone("a\u{1b}", :renamed("a"), "b\u{1b}").contains("\u{1b}")
}

test "the summary counts verdicts" {
  var tally = Tally.new()
  expect tally.summary().starts_with("No saves were seen.")
  tally.add(first_save(overwrite))
  tally.add(first_save(overwrite))
  expect tally.summary() == """
    2 saves in all
    safe  uncertain  dangerous  document  method
       0          0          2  a         overwrite in place
    """
}

test "a run of writes shows how the file grew" {
  text = report_of(overwrite.replace("seen a 7 0;", "seen a 7 0; written a; seen a 7 600;"))
  expect text.contains("write a ×2      7  0 → 600  █")
}

test "a run of writes is split where its reason changes" {
  refill = "written a; seen a 7 0; written a; seen a 7 600; written a; written a; seen a 7 900"
  text = report_of("have a 7 0; {refill}; closed a")
  expect text.contains("0.0  write a         7          0  ▒ uncertain: a is empty ")
  expect text.contains("10.0  write a ×3      7  600 → 900  ▒ uncertain: a may be partial ")
}

test "a rename is shown by the file that arrives, even if that's the older one" {
  text = report_of("have a~ 8 12; have a 7 10; renamed a~ a")
  expect text.contains("rename a~ → a") and text.contains("new from 0.0 ms (IN_MOVED_TO)\n")
}

// Returns the Crash line's times for rows at these times, of which those marked ! are dangerous.
fn times_of(marks: Str, times: [Int]) -> Text {
  save = first_save(overwrite)
  rows = List.filled_by(times.size, at => {
    Row { ..save.rows[if marks[at] == '!' { 0 } else { 2 }], at: Duration.from_ms(times[at]) }
  })

  crash_summary(Save { ..save, rows }).trim_prefix("DANGEROUS: the folder held no complete copy ")
}

test times_of {
  ".!!.", [5, 6, 7, 9]         => "from 1.0 to 4.0 ms"
  ".!.", [0, 3, 3]             => "at 3.0 ms, too briefly to time"
  "!.!", [0, 1, 2]             => "from 0.0 to 1.0 ms, and from 2.0 ms on"
  "!.!.!.", [0, 1, 2, 3, 4, 5] => "from 0.0 to 1.0 ms, and 2 more times"
}

test "each row gives its own reason" {
  backup = "have a 7 10; created a~; written a~; closed a~; seen a~ 8 10"
  expect report_of("{backup}; written a; closed a; seen a 7 12")
    .contains("│ safe in a~, by its size ")
  expect report_of("have a 7 10; written a; closed a").contains("▒ uncertain: a wasn't inspected ")
  expect report_of("have b 8 1000; {overwrite}").contains("▒ uncertain: b may hold a copy ")
}

fn doubts_of(text: Str) -> Text { doubts(first_save("have a 7 10; {text}")).join("; ") }

test doubts_of {
  "written a; seen a 7 0; written a; closed a; seen a 7 12" => ""
  "written a; closed a; seen a 7 12"                        => "a write in place can tear the document, even if none was caught doing it"
  "moved_out a; moved_in a; seen a 8 12"                    => "a file left the folder, and may be a copy elsewhere"
  "moved_in a; seen a 8 0"                                  => "a was left empty"
  "closed a; seen a 7 10 99"                                => "a file changed with no event to say how"
}

test gone {
  "a", :removed, "a"      => "a was removed, and nothing took its place.\n"
  "a", :moved_out, "a"    => "a was moved out of the folder, and nothing took its place.\n"
  "a", :renamed("a"), "b" => "a was renamed to b, and nothing took its place.\n"
  "a", :vanished, "a"     => "a is gone, and nothing took its place.\n"
}

table Name | text: Str {
  document | "a"
  backup   | "a~"
  lock     | "a.lock"
  other    | "b"
  folder   | "d"
  inner    | "d/a"
}

type Noise =
  | plain(Name, verb: u8)
  | move(Name, Name, swaps: Bool)
  | look(Name, inode: Bool, size: u8)
  | pause(u8)

fn Noise.text(self) -> Text {
  verbs = [
    "created", "written", "written", "closed", "removed", "moved_in", "moved_out", "found_late",
    "lost",
  ]
  match self {
    :plain(name, verb) =>
      "{verbs[verb % verbs.size]} {name.text}{if name is :folder { "/" } else { "" }}"
    :move(from, to, swaps) => "{if swaps { "swapped" } else { "renamed" }} {from.text} {to.text}"
    :look(name, inode, size) => "seen {name.text} {if inode { 1 } else { 2 }} {size % 4}"
    :pause(tenths) => "wait {Int(tenths) * 100}"
  }
}

// Lost events can leave any gap, so no order of events is impossible.
test "any events at all can be reported on" (noise: List<Noise>) {
  var past = History.new(), grouper = Grouper.new(Rules {})
  for event in script.events("have a 1 2; {noise.map(item => item.text()).join("; ")}") {
    for span in grouper.take_due(past, event.at) { report_on(past, span) }
    past.forget_before(grouper.expire(event.at) - 1s)
    for step in past.apply(event) { grouper.note(past, step) }
  }

  for span in grouper.take_all(past) { report_on(past, span) }
}

test "and triggers can be tried on them" (noise: List<Noise>) {
  var tracker = Tracker.new(Rules {}, tries_triggers: true)
  events = script.events("have a 1 2; {noise.map(item => item.text()).join("; ")}")
  for event in events {
    _ = tracker.take_due(event.at)
    tracker.note(event)
  }

  _ = tracker.take_all()
  has_loss = events.any(event => event.change is :lost(_))
  for card in tracker.scorecards() {
    expect not (trigger_report(card).contains("Advice: use") and has_loss)
  }
}

fn report_on(past: History, span: Span) {
  if timeline.examine(past, span, Rules {}) is some(:save(save)) {
    expect save_report(1, save).contains("Flush    can't be seen")
  }
}

fn triggers_after(steps: Str) -> Text { trigger_report(scenes.play(steps).scorecards()[0]) }

test "the table of triggers" {
  steps = "{by_rename(4893)}; wait 4000; {by_rename(4896)}"
  expect triggers_after(steps) == """
    Triggers for doc.txt, over 2 saves
    good  early  missed  uncertain  trigger
       0      0       2          0  close
       2      0       0          0  rename
       2      0       0          0  close or rename
       2      0       0          0  quiet for 100 ms
       2      0       0          0  any event
       0      0       2          0  the file itself
    Advice: use rename
    """
}

test "a trigger that's only to be tried" {
  expect triggers_after("write doc.txt 4866") == """
    Triggers for doc.txt, over 1 save
    good  early  missed  uncertain  trigger
       0      0       0          1  close
       0      0       1          0  rename
       0      0       0          1  close or rename
       0      0       0          1  quiet for 200 ms
       0      1       0          0  any event
       0      0       0          1  the file itself
    Advice: try close, but check what you read
    """
}

test "the advice says how long to wait, or that nothing worked" {
  halves = "die doc.txt 1000; wait 250; put doc.txt 1000 3893; close doc.txt"
  expect triggers_after(halves).ends_with("\nAdvice: use quiet for 1 s")
  expect triggers_after("map doc.txt; close doc.txt")
    .ends_with("\nAdvice: no trigger was seen to work")
}
