// Remembers which files were lately renamed from a document's name.
import ./history { File, Step }

// A document left the name `home`. Its writes up to step `reported` belong to that name's saves.
pub data Move { home: Text, reported: Int, at: Duration }

pub type Moves { longest: Duration, by_file: Map<Int, Move> = Map() }

pub fn Moves.new(longest: Duration) -> Moves { Moves { longest } }

pub fn Moves.add(edit self, file: File, take move: Move) { @by_file[file.id] = move }

pub fn Moves.get(self, file: File, now: Duration) -> Move? {
  move = try @by_file.get(file.id)
  if now - move.at <= @longest { move } else { none }
}

pub fn Moves.expire(edit self, now: Duration) {
  longest = @longest
  @by_file.retain((_, move) => now - move.at <= longest)
}

// Returns the first write that's no part of a save under the old name.
pub fn Move.first_write(self, file: File) -> read Step? {
  since = file.steps.partition_point(step => step.index <= @reported)
  file.steps[since..].first_where(step => step.action is :written | :unseen)
}
