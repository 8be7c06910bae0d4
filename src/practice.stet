// Runs the imitation savers as children, and watches each of them as it would any application.
import error
import exec { any_argument }
import io
import tasks
import ./grouping { Rules }
import ./savers { Saver }
import ./session { Session }

pub fn run(chosen: [Saver], pace: Duration, tries_triggers: Bool) {
  io.with_temp_folder(top => {
    for saver in chosen {
      if tasks.is_canceled() { break }
      Console.print("== {saver.name}: a saver that {saver.description}\n")
      watch_saver(saver, top, pace, tries_triggers)
    }
  })
}

fn watch_saver(saver: Saver, folder: Path, pace: Duration, tries_triggers: Bool) {
  savers.create_document(folder)

  // The savers' pauses mustn't be taken for the end of a save.
  var watch = Session.start(folder, Rules { quiet: 1s + pace * 4 }, tries_triggers)
  (watch_failure, saver_failure) = tasks.race(
    () => failure_of(() => watch.run()),
    () => failure_of(() => run_child(saver, folder, pace)),
  )

  if tasks.is_canceled() { return }
  if (watch_failure else saver_failure) is some(reason) {
    fail error.other("{saver.name}: {reason}")
  }

  for text in watch.trigger_reports() { Console.print("{text}\n") }
}

fn run_child(saver: Saver, folder: Path, pace: Duration) {
  time = "{pace.micros()}us"
  _ = exec.output(
    "/proc/self/exe imitate {any_argument(saver.name)} --in {any_argument(folder)} --pace {any_argument(time)}"
  )
}

// A side of a race can't fail, so its failure becomes its result.
fn failure_of<E: Shown>(work: fn() fails E) -> Text? {
  work() catch e { return "{e}" }
  none
}
