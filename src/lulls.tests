test quiet_time {
  0s     => 100ms
  49ms   => 100ms
  50ms   => 200ms
  100ms  => 500ms
  300ms  => 1s
  500ms  => 2s
  4050ms => 10s
  5s     => 20s
  1m     => 200s
}

test "a wait ends once the time has passed since the latest event" (gaps: List<u8>, extra: u8) {
  time = 100 + Int(extra)
  var lulls = Lulls.new(), now = 0, expected = List<Int>()
  for at, gap in gaps {
    lulls.note_event(Duration.from_ms(now))
    if gap >= time or at == gaps.size - 1 { expected.push(now + time) }
    now += gap
  }

  expect lulls.waits(Duration.from_ms(time)).map(wait => wait.fired.ms()) == expected
}

test "a busy name leaves little behind, but for what was saved" {
  var lulls = Lulls.new()
  for version in 0..1000 {
    lulls.note_event(Duration.from_ms(version))
    lulls.note_contents(Duration.from_ms(version), Contents { id: 1, version })
  }

  saved = Contents { id: 1, version: 500 }
  lulls.forget_before(999ms, Set.of([saved]))
  expect lulls.bursts.size == 1 and lulls.holdings.size == 4
  expect [500ms, 501ms, 502ms, 1s].map(time => lulls.contents_before(time)?.version else -1)
    == [-1, 500, -1, 999]
}
