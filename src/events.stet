// What the watcher saw, in the order that it happened.
import system

pub data Inode { device: Int, number: Int }

// The result of inspecting a name. A link or a pipe isn't regular.
pub data Look { inode: Inode, size: Int, modified: system.FileTime, is_regular: Bool }

pub type Change =
  | found       // in the first listing
  | found_late  // in a later listing, so whatever made it was missed
  | created
  | written
  | closed   // after being open for writing
  | touched  // its mode, owner, times or number of links changed
  | removed
  | moved_in  // from outside the folder
  | moved_out
  | renamed(to: Text)
  | swapped(other: Text)
  | crossed(other: Text, back: Duration)  // swapped, or else renamed to the other name and back
  | seen(Look)
  // All that a listing found below this folder. What wasn't present has gone, unless a change is
  // yet to come to its name or to one above it.
  | listed(present: Set<Text>, changing: List<Text>)
  | lost(present: Set<Text>)  // events were lost, and these names were there afterward

// `at` is when the watcher got the event, counted from the start of the watch.
pub data Event {
  at: Duration,
  name: Text,
  change: Change,
  is_folder: Bool = false,
  outcome: Look? = none,  // the look after a write, if nothing but writes came in between
}
