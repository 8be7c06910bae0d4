fn fits(pattern: Str, name: Str) -> Bool { Pattern(pattern).matches(name) }

test fits {
  "*.log", ".log"                => true
  "*.log", "sub/a.log"           => true
  "*.log", "a.log/b"             => true
  "*.log", "a.LOG"               => false
  "*.log", "a.log.1"             => false
  "?git", ".git"                 => true
  "a?", "a"                      => false
  "a?b", "a/b"                   => false
  "a*b", "a/b"                   => false
  "cache", "sub/cache/y.dat"     => true
  "cache", "cached/z.dat"        => false
  "build/", "sub/build"          => true
  "out/v?", "out/v1"             => true
  "out/v?/", "out/v2/deep/s.dat" => true
  "out/v?", "out/v10/q.dat"      => false
  "out/v?", "sub/out/v1/r.dat"   => false
  "out/*", "out"                 => false
  "**/c", "a/b/c"                => false
  "[ab]", "a"                    => false
  "such[file", "such[file"       => true
  `{a,b}`, "a"                   => false
  "!a", "!a"                     => true
  `a\*`, `a\b`                   => true
  `a\*`, "a*"                    => false
  "?", "€"                       => true
  "*??", "€"                     => false
}

// A slow model, from the rules for patterns in README.md.
fn spells(pattern: [Char], text: [Char]) -> Bool {
  first = pattern.first() else return text.is_empty()
  if first == '*' and spells(pattern[1..], text) { return true }
  next = text.first() else return false
  match first {
    '*' => next != '/' and spells(pattern, text[1..])
    '?' => next != '/' and spells(pattern[1..], text[1..])
    else => next == first and spells(pattern[1..], text[1..])
  }
}

fn model(pattern: Str, name: Str) -> Bool {
  wanted = pattern.strip_suffix("/") else pattern
  parts = name.split('/').map(part => "{part}")
  tried = if wanted.has('/') {
    List.filled_by(parts.size, last => parts[..last + 1].join("/"))
  } else {
    parts
  }

  tried.any(text => spells(wanted.char_list(), text.char_list()))
}

// Returns every text of one to `most` of these characters.
fn texts(alphabet: Str, most: Int) -> List<Text> {
  shorter: List<Text> = if most > 1 { texts(alphabet, most - 1) } else { [] }
  (shorter + [""]).flat_map(start => alphabet.char_list().map(last => "{start}{last}"))
}

test "every short pattern matches just the names that the model says" {
  names = texts(`a€\/`, 4).filter(name => not name.split('/').has(""))
  for text in texts(`*?a€\/`, 4) {
    pattern = Pattern(text)
    for name in names {
      expect (text, name, pattern.matches(name)) == (text, name, model(text, name))
    }
  }
}
