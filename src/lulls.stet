// Remembers when one name was busy, and what it held in between. How long to wait for quiet isn't
// known until the watch ends, so this covers all of the watch, and keeps as little as it can.

// One version of one file.
pub data Contents { id: Int, version: Int }

// From the event that started it, through those that restarted it.
pub data Wait { began: Duration, fired: Duration }

const shortest_wait = 100ms

// Events so close together that no wait could end between them.
type Burst { began: Duration, ended: Duration }

type Holding { since: Duration, contents: Contents? }

pub type Lulls { bursts: List<Burst> = [], holdings: List<Holding> = [] }

pub fn Lulls.new() -> Lulls { Lulls {} }

// Returns the first of 100 ms, 200 ms, 500 ms, 1 s and so on that's more than twice the pause.
pub fn quiet_time(longest_pause: Duration) -> Duration {
  claim result > longest_pause * 2

  var unit = shortest_wait
  loop {
    for factor in [1, 2, 5] {
      if unit * factor > longest_pause * 2 { return unit * factor }
    }

    unit = unit * 10
  }
}

pub fn Lulls.note_event(edit self, at: Duration) {
  if edit @bursts.last() is some(burst) and at - burst.ended < shortest_wait {
    burst.ended = at
  } else {
    @bursts.push(Burst { began: at, ended: at })
  }
}

pub fn Lulls.note_contents(edit self, at: Duration, contents: Contents?) {
  @holdings.push(Holding { since: at, contents })
}

// Returns every wait of this length. Nothing changes after the watch, so the last may end later.
pub fn Lulls.waits(self, time: Duration) -> List<Wait> {
  require time >= shortest_wait

  var all = List<Wait>()
  for burst in @bursts {
    if edit all.last() is some(wait) and burst.began < wait.fired {
      wait.fired = burst.ended + time
    } else {
      all.push(Wait { began: burst.began, fired: burst.ended + time })
    }
  }

  all
}

pub fn Lulls.contents_before(self, time: Duration) -> Contents? {
  @holdings.get(@holdings.partition_point(holding => holding.since < time) - 1)?.contents
}

// Drops what the name held before `time`, apart from the contents that saves left.
pub fn Lulls.forget_before(edit self, time: Duration, saved: Set<Contents>) {
  for edit holding in @holdings {
    if holding.since < time and holding.contents is some(it) and not saved.has(it) {
      holding.contents = none
    }
  }

  @holdings.dedup_by(holding => holding.contents)
}
