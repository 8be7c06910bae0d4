// A short way to write events in tests, and to pick out what comes of them.
import system
import ./events { Change, Event, Inode, Look }
import ./grouping { Grouper, Rules, Span }
import ./history { History }
import ./timeline { Finding, Save }

pub fn look(number: Int, size: Int, modified: Int = 0) -> Look {
  Look {
    inode: Inode { device: 1, number },
    size,
    modified: system.FileTime.from_seconds(modified),
    is_regular: true,
  }
}

// Reads events such as "written a; seen a INODE SIZE; wait MS; renamed a b", which come 10 ms
// apart. "have a INODE SIZE" is a file that was there at the start, and a folder's name ends in /.
pub fn events(script: Str) -> List<Event> {
  var all = List<Event>(), at = 0s
  for line in script.replace("\n", ";").split(';') {
    words = line.words().list()
    [verb, subject, ..] = words[..] else continue
    if verb == "wait" {
      at += Duration.from_ms(number(subject))
      continue
    }

    if verb is not "seen" { at += 10ms }
    name = subject.trim_suffix("/")
    is_folder = subject.ends_with("/")
    if verb == "have" { all.push(Event { at, name, change: :found, is_folder }) }
    all.push(Event { at, name, change: change(verb, words[1..]), is_folder })
  }

  all
}

// Returns the history that a script leaves, and the spans of its saves.
pub fn play(script: Str) -> (History, List<Span>) {
  var past = History.new(), grouper = Grouper.new(Rules {})
  for event in events(script) {
    for step in past.apply(event) { grouper.note(past, step) }
  }

  spans = grouper.take_all(past)
  (past, spans)
}

pub fn saves_among(findings: [Finding]) -> List<Save> {
  findings.filter_map(finding => if finding is :save(save) { save } else { none })
}

fn change(verb: Str, words: [Str]) -> Change {
  match verb {
    "have" | "seen" =>
      :seen(look(number(words[1]), number(words[2]), number(words.get(3) else "0")))
    "found" => :found
    "found_late" => :found_late
    "created" => :created
    "written" => :written
    "closed" => :closed
    "touched" => :touched
    "removed" => :removed
    "moved_in" => :moved_in
    "moved_out" => :moved_out
    "renamed" => :renamed(words[1])
    "swapped" => :swapped(words[1])
    "lost" => :lost(Set.of(words.map(word => "{word}")))
    else => panic("not a verb")
  }
}

pub fn number(word: Str) -> Int { word.to_int() else panic("not a number") }
