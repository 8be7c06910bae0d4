// The pauses that tests draw from, by which of the watcher's default times they outlast.

pub table AnyPause | ms: Int {
  no_pause         | 0
  past_quiet       | 1000
  past_patience    | 4000
  past_memory      | 130_000
}

// Most models count on the watcher to remember all that they did.
pub type Pause = AnyPause where it is not :past_memory
