// how-it-saves watch FOLDER
// how-it-saves practice [SAVER...]
// how-it-saves imitate SAVER --in FOLDER
import cli
import io
import sockets
import tasks
import ./grouping { Rules }
import ./patterns { Pattern }
import ./practice
import ./report
import ./savers { Saver }
import ./session { Session }

// Watches an application save, and shows when the document is at risk and when it's safe to read.
data Options { command: Subcommand }

type Subcommand =
  | watch(folder: cli.File, WatchOptions)  // report on each save in a folder, until Ctrl-C
  | practice(savers: List<Saver>, PracticeOptions)  // watch the imitation savers, or those named
  | imitate(saver: Saver, ImitateOptions)  // save imitation.txt once, as one of those savers

data WatchOptions {
  document: Document?,    // follow only this file, given by its path within the folder
  ignore: List<Ignored>,  // leave out what matches, as with '*.log', .git or 'out/v?'
  quiet: Pause = 500ms,   // a save is over once its document has been left alone this long
  patience: Pause = 3s,   // the same, for a document that's new, missing or may still be open
  duration: Pause?,       // stop after this long
  triggers: Bool,         // end by saying what a plugin should wait for
}

data PracticeOptions {
  pace: Pace = default_pace,  // how long a saver waits after each step
  triggers: Bool,             // after each saver, say what a plugin should wait for
}

data ImitateOptions {
  folder: cli.File,           // where imitation.txt is kept
  pace: Pace = default_pace,  // how long to wait after each step
}

const default_pace = 40ms

type Pace = Duration where it >= 0s, "can't be negative"
type Pause = Duration where it > 0s, "has to be more than 0s"

type Document = Text
  where is_inner_path(it), "has to be a path within the folder, such as notes.txt"

type Ignored = Text
  where is_inner_path(it.trim_suffix("/")),
    "has to be a name or a path within the folder, such as *.log or out/v?"

Options is cli.Cli { command as "COMMAND" }

WatchOptions is cli.Cli {
  document as "--document NAME"
  ignore as "--ignore PATTERN"
  quiet as "--quiet TIME"
  patience as "--patience TIME"
  duration as "--for TIME"
}

PracticeOptions is cli.Cli { pace as "--pace TIME" }
ImitateOptions is cli.Cli { folder as "--in FOLDER", pace as "--pace TIME" }

fn is_inner_path(name: Str) -> Bool { name.split('/').all(part => part is not "" | "." | "..") }

fn watch(folder: cli.File, options: WatchOptions) -> u8 {
  // It lists folders and inspects names, and never opens a file.
  claim never uses files except [Watch, Fs.list_with_stat, Fs.stat_path, FileInfo.stat]
  claim never uses programs

  rules = Rules {
    quiet: options.quiet,
    patience: options.patience,
    document: options.document,
    ignored: options.ignore.map(text => Pattern(text)),
  }

  var session = Session.start(folder.path(), rules, options.triggers)
  Console.print(
    "Watching \"{report.shown(folder.text())}\". Save a few times, then press Ctrl-C.\n"
  )
  tasks.cancel_when(() => session.run(), () => { _ = tasks.sleep(options.duration else forever) })
  Console.print(session.tally.summary())
  for text in session.trigger_reports() { Console.print("\n{text}") }
  if session.has_lost_folder() {
    io.report(1, "how-it-saves: {folder} was removed or moved")
  } else {
    0
  }
}

fn run(command: Subcommand) -> u8 {
  match command {
    :watch(folder, options) => watch(folder, options)
    :practice(chosen, options) => {
      practice.run(
        if chosen.is_empty() { Saver.all[..] } else { chosen[..] },
        options.pace,
        options.triggers,
      )
      0
    }
    :imitate(saver, options) => {
      savers.save(saver, options.folder.path(), options.pace)
      0
    }
  }
}

fn main() -> u8 {
  options = cli.read<Options>("how-it-saves") catch e { return cli.report(e) }

  // A signal is the usual way to end a watch, so it doesn't change the exit code.
  (exit_code, _) = sockets.until_signal([:int, :term, :hup], 1m, () => {
    run(options.command) catch e { io.report(1, "how-it-saves: {e}") }
  })

  exit_code
}
