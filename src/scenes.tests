// A short way to write what a saver does on the model disk, and to read what's reported.
import ./grouping { Rules }
import ./patterns { Pattern }
import ./report
import ./script { number }
import ./timeline { Save }
import ./world { Call, Conditions, Operation, World }

// It pauses for `pace` ms after each call.
type Saver { names: Set<Text>, operations: List<Operation> = [], now: Int = 1000, pace: Int = 50 }

// Watches steps such as "remove a; wait MS; write a SIZE; rename a b". "die a SIZE" is killed after
// one write, and after "at_once" the next call comes just 1 ms after the last. The folder begins
// with these files, of 4,890 bytes each unless it says NAME=SIZE.
pub fn play(
  steps: Str,
  files: Str = "doc.txt",
  rules: Rules = Rules {},
  links: List<(Text, Text)> = [],
) -> World {
  names = files.words().map(file => "{file.cut('=').0}")
  folders = names.map(name => "{name.cut('/').0}")
  var saver = Saver { names: Set.of(names + folders + links.map(link => copy link.1)) }
  for step in steps.split(';') { saver.perform(step.words().list()) }
  sizes = files.words().map(file => number(file.cut('=').1 else "4890"))
  contents = List.filled_by(names.size, at => (names[at], "o".repeat(sizes[at])))
  world.run(contents, saver.operations, Conditions { rules, links })
}

// The steps of a save of doc.txt by a rename, and the headline that it gets.
pub fn by_rename(size: Int) -> Text { "write doc.txt.tmp {size}; rename doc.txt.tmp doc.txt" }

pub const safe_rename = "doc.txt, safe: write a temporary file, and rename it over the original"

pub fn ignoring(patterns: Str) -> Rules {
  Rules { ignored: patterns.words().map(text => Pattern(text)) }
}

// Returns a line for each finding.
pub fn headlines(disk: World) -> List<Text> {
  disk.findings.map(finding => match finding {
    :save(save) => "{save.document}, {save.verdict}: {save.method.title()}"
    :gone(document, _, _) => "{document} went"
  })
}

// One mark for each row: . for safe, ? for uncertain and ! for dangerous.
pub fn rail(save: Save) -> Text {
  save.rows
    .map(row => match row.crash {
      :safe(_) => "."
      :uncertain(_) | :blind => "?"
      :dangerous => "!"
    })
    .join("")
}

pub fn says(save: Save, words: Str) -> Bool { report.save_report(1, save).contains(words) }

fn Saver.perform(edit self, words: [Str]) {
  match words {
    [] => {}
    ["wait", time] => @now += number(time)
    ["at_once"] => @now = @operations[@operations.size - 1].time + 1
    ["pace", time] => @pace = number(time)
    ["write", name, size] => @write(name, number(size), parts: 3)
    ["die", name, size] => @write(name, number(size), parts: 1)
    ["open", name] => @open(name)
    ["put", name, at, size] => @call(name, :write(number(at), "n".repeat(number(size))))
    ["cut_nameless", name] => @call(name, :resize_nameless)
    ["cut", name] => @call(name, :resize(0))
    ["map", name] => @call(name, :change_unheard)
    ["mkdir", name] => if @names.add(name) { @call(name, :make_folder) }
    ["close", name] => @call(name, :close)
    ["remove", name] => if @names.swap_remove(name) { @call(name, :remove) }
    ["rename", from, to] => if @names.swap_remove(from) {
      @names = Set.of(@names.map(name => moved(name, from, to)) + [to])
      @call(from, :rename(to))
    }
    ["link", from, to] => {
      @names.add(to)
      @call(from, :link(to))
    }
    ["move_in", name, size] => {
      @names.add(name)
      @call(name, :move_in("n".repeat(number(size))))
    }
    ["swap", one, other] => @call(one, :swap(other))
    else => panic("not a step")
  }
}

fn Saver.call(edit self, name: Str, take call: Call) {
  @operations.push(Operation { time: @now, name, call })
  @now += @pace
}

fn Saver.open(edit self, name: Str) {
  is_new = @names.add(name)
  @call(name, if is_new { :create } else { :resize(0) })
}

fn Saver.write(edit self, name: Str, size: Int, parts: Int) {
  @open(name)
  for part in 0..parts {
    start = size * part / parts
    @call(name, :write(start, "n".repeat(size * (part + 1) / parts - start)))
  }

  @call(name, :close)
}

// A folder takes its files along.
fn moved(name: Str, from: Str, to: Str) -> Text {
  if name.strip_prefix("{from}/") is some(rest) { "{to}/{rest}" } else { name }
}
