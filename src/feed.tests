import ./script

fn Feed.look(edit self, now: Duration, size: Int) -> List<Event> {
  @catch_up(now, _ => script.look(1, size))
}

// Returns the changes that come out once all is quiet and every file has 9 bytes.
fn Feed.settle(edit self) -> List<Change> {
  (@look(1s, 9) + @look(2s, 9)).map(event => event.change)
}

fn seen(size: Int) -> Change { :seen(script.look(1, size)) }

test "the halves of a rename are joined, even across reads" {
  var feed = Feed.new()
  feed.add_change(0s, "t", :moved_away, move_id: 4)
  expect feed.look(1ms, 0) == []
  feed.add_change(2ms, "a", :moved_here, move_id: 4)
  expect feed.settle() == [:renamed("a"), seen(9)]
  expect feed.is_idle()
}

test "a half with no other is a move in or out" {
  var feed = Feed.new()
  feed.add_change(0s, "a", :moved_away, move_id: 4)
  feed.add_change(0s, "a", :moved_here, move_id: 5)
  expect feed.settle() == [:moved_out, :moved_in, seen(9)]
}

fn there_and_back() -> Feed {
  var feed = Feed.new()
  feed.add_change(0s, "t", :moved_away, move_id: 4)
  feed.add_change(0s, "a", :moved_here, move_id: 4)
  feed.add_change(0s, "a", :moved_away, move_id: 5)
  feed.add_change(0s, "t", :moved_here, move_id: 5)
  feed
}

test "a rename there and back is a swap" {
  var feed = there_and_back()
  expect feed.settle() == [:swapped("a"), seen(9), seen(9)]
}

test "unless it left the other name free" {
  var feed = there_and_back()
  expect feed.catch_up(1s, _ => none) == []
  expect feed.settle() == [:renamed("a"), :renamed("t")]
}

test "the next change to that name may tell, if it comes before the look" {
  (kind, change) = each(
    (ChangeKind.removed, Change.swapped("a")),
    (ChangeKind.created, Change.renamed("a")),
    (ChangeKind.moved_here, Change.crossed("a", 0s)),
  )
  var feed = there_and_back()
  feed.add_change(1ms, "a", kind, move_id: 6)
  expect feed.settle()[0] == change
}

test "a look is dropped if the file may have been replaced or rewritten before it" {
  var feed = Feed.new()
  feed.add_change(0s, "a", :closed_after_write)
  _ = feed.look(0s, 5)
  feed.add_change(1ms, "a", each(:moved_here, :written, :removed))
  expect not feed.settle().has(seen(5))
}

test "or if events were lost meanwhile" {
  var feed = Feed.new()
  feed.add_change(0s, "a", :closed_after_write)
  _ = feed.look(0s, 5)
  feed.add_loss(1ms, Set())
  expect feed.settle() == [:closed, :lost(Set()), seen(9)]
}

test "a look between two writes is kept" {
  var feed = Feed.new()
  feed.add_change(0s, "a", :written)
  _ = feed.look(0s, 0)
  feed.add_change(1ms, "a", :written)
  expect feed.settle() == [:written, seen(0), :written, seen(9)]
}

test "a look that was never confirmed isn't passed on" {
  var feed = Feed.new()
  feed.add_change(0s, "a", :written)
  _ = feed.look(0s, 0)
  expect feed.drain().map(event => event.change) == [:written]
}

test "a write carries the look after it, unless more than writes came in between" {
  next = each(ChangeKind.written, :metadata_changed, :closed_after_write, :moved_here)
  var feed = Feed.new()
  feed.add_change(0s, "a", :written)
  _ = feed.look(0s, 5)
  feed.add_change(1ms, "a", next)
  expect feed.look(1s, 9)[0].outcome?.size == if next is :written { 5 } else { none }
}

test "a swap of folders is joined even if one was listed between its halves" {
  var feed = Feed.new()
  feed.add_change(0s, "b", :moved_away, is_folder: true, move_id: 4)
  feed.add_change(0s, "a", :moved_here, is_folder: true, move_id: 4)
  feed.add_listing(0s, "a", Set.of(["a/x"]))
  feed.add_found(0s, "a/x", is_folder: false, is_late: true)
  expect feed.catch_up(1ms, _ => none) == []
  feed.add_change(2ms, "a", :moved_away, is_folder: true, move_id: 5)
  feed.add_change(2ms, "b", :moved_here, is_folder: true, move_id: 5)
  expect feed.settle() == [:swapped("a")]
}
