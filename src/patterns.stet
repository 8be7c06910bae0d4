// The patterns of --ignore. A name is a path below the watched folder.
import glob

// Its parts are matched one at a time, so no wildcard can stand for a slash.
pub type Pattern { parts: List<Text> }

// The library takes a backslash for an escape, and here it stands for itself.
pub fn Pattern.new(text: Str) -> Pattern {
  Pattern { parts: text.trim_suffix("/").split('/').map(part => part.replace("\\", "\\\\")) }
}

// Whether it matches a name, or a folder above it.
pub fn Pattern.matches(self, name: Str) -> Bool {
  if @parts[..] is [only] {
    return name.split('/').any(part => glob.matches_wildcard(only, part))
  }

  var rest = name.split('/')
  for wanted in @parts {
    if not glob.matches_wildcard(wanted, rest.next() else return false) { return false }
  }

  true
}
