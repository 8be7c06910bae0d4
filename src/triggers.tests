// Reads a letter for each firing: broken, uncertain, old or new. A ? is a gap, and a - is nothing.
fn trial(letters: Str) -> Trial {
  sights = letters.bytes.filter_map(letter => match letter {
    'b' => some(Sight.broken)
    'u' => some(Sight.uncertain)
    'o' => some(Sight.old_version)
    'n' => some(Sight.new_version)
    else => none
  })

  Trial.of(sights, has_gaps: letters.contains("?"))
}

fn outcome(letters: Str) -> Outcome { trial(letters).outcome() }

test outcome {
  "nub" => :early
  "nu"  => :uncertain
  "on"  => :good
  "o"   => :missed
  "-"   => :missed
  "?"   => :uncertain
  "?b"  => :uncertain
  "?n"  => :uncertain
}

// Commas part the first few triggers, and each has a word for each save.
fn advice(text: Str, has_lost_events: Bool = false) -> Advice {
  var scores = List<Score>()
  for at, saves in text.split(',').list() {
    scores.push(Score { trigger: Trigger.all[at], trials: saves.words().map(word => trial(word)) })
  }

  advise(scores, has_lost_events)
}

test "the first trigger that's always good is the one to use, unless events were lost" {
  expect advice("n -, n un, n on, n n") == :use(:close_or_rename)
  expect advice("n -, n un, n on, n n", has_lost_events: true) == :try_out(:close_or_rename)
}

test "the one to try has the fewest uncertain firings, and is the first on a tie" {
  expect advice("uuu n, u u, u u") == :try_out(:rename)
  expect advice("n bn, n -, uu uu") == :try_out(:close_or_rename)
}

test "a save with gaps rules out using one, and has no say in which to try" {
  expect advice("n ?uuu, n ?") == :try_out(:close)
}

test "there's none if each failed once, or every save has gaps" {
  expect advice(each("n -, b n", "? ?u, ? ?", "")) == :no_trigger
}
