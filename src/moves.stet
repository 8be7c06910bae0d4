// Follows documents through their renames, so that they aren't taken for temporary files.
import ./grouping { Span }
import ./history { File, History, Step }

// A document left the name `home`. Its writes up to step `reported` belong to that name's saves.
pub data Move { home: Text, reported: Int, at: Duration }

pub type Moves { longest: Duration, by_file: Map<Int, Move> = Map() }

pub fn Moves.new(longest: Duration) -> Moves { Moves { longest } }

pub fn Moves.add(edit self, file: File, take move: Move) { @by_file[file.id] = move }

pub fn Moves.get(self, file: File, now: Duration) -> Move? {
  move = try @by_file.get(file.id)
  if now - move.at <= @longest { move } else { none }
}

pub fn Moves.expire(edit self, now: Duration) {
  longest = @longest
  @by_file.retain((_, move) => now - move.at <= longest)
}

// Returns the first write that's no part of a save under the old name.
pub fn Move.first_write(self, file: File) -> read Step? {
  since = file.steps.partition_point(step => step.index <= @reported)
  file.steps[since..].first_where(step => step.action is :written | :unseen)
}

// Whether a file was created, and was still empty or being written for the first time when it was
// renamed. Whatever its name, it then has no version to keep.
pub fn was_unfinished(file: File, rename: Step) -> Bool {
  steps = file.steps[..file.steps.partition_point(step => step.index < rename.index)]
  steps[0].action is :created
    and steps.all(step => step.phase is not :settled)
    and (steps.size > 1 or (steps[0].size else 0) == 0)
}

// Returns the latest step that left a file at rest under this name, with something in it.
pub fn last_rest(file: File, name: Str, quiet: Duration) -> Int? {
  for at in reverse 1..file.steps.size {
    step = file.steps[at - 1]
    is_rested = step.action is :found or file.steps[at].at - step.at >= quiet
    if is_rested and step.name == name and step.phase is :settled and step.size != 0 {
      return step.index
    }
  }

  none
}

// A temporary file that's written slowly gets taken for a document, but has no old version to keep.
// Its sizes are known only once the span is over.
pub fn Moves.review(self, past: History, take span: Span, quiet: Duration) -> Span {
  if span.former is none and not span.is_mere_rename { return span }
  file = past.holder_at(span.document, span.last) else return span
  if @is_draft(file, span.first, span.last, quiet) {
    Span { ..span, former: none, is_mere_rename: false }
  } else {
    span
  }
}

// Whether a file has only just been finished, if at all, or else is new, has had no other
// name, and has only grown.
pub fn Moves.is_draft(self, file: File, from: Int, to: Int, quiet: Duration) -> Bool {
  finish = file.steps.first_where(step => step.index >= from and step.phase is :settled)
  end = min(finish?.index else to, to)
  steps = file.steps[..file.steps.partition_point(step => step.index <= end)]
  first = steps.first_where(step => step.phase is :settled) else return true
  last = steps[steps.size - 1]
  if first.action is :found or last.at - first.at > @longest { return false }
  if first.version == last.version { return last.at - first.at < quiet }
  if steps.any(step => step.index < from and step.action is :renamed(_) | :swapped(_)) {
    return false
  }

  was = first.size else return true
  last.size != was
    and not steps.any(step => step.index > first.index and step.size is some(size) and size < was)
}
