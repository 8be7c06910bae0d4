// Tells a document's rolling backups, such as a.blend1, from documents such as font.woff2.
import ./grouping { Rules, Span }
import ./history { History, Step }
import ./names

// Whether a span only brought a backup to a numbered name, passed one on or removed one.
pub fn only_rolls_backup(past: History, span: Span, rules: Rules) -> Bool {
  owners = names.unnumbered(span.document).filter(owner => rules.follows(owner))
  if owners.is_empty() { return false }
  index = if span.ends_missing { span.last - 1 } else { span.last }
  file = past.holder_at(span.document, index) else return false

  // If the file was written after it got the name, this step is that write.
  arrival = file.steps.last_where(step => step.index <= index and step.action is not :closed)
  owners.any(owner => {
    (arrival is some(step) and is_roll(past, step, owner))
      or (file.state(span.last) is some(step) and is_roll(past, step, owner))
  })
}

// Whether a step moved a file to one of a document's numbered names, from its own or from another.
fn is_roll(past: History, step: Step, document: Str) -> Bool {
  :renamed(from) = step.action else return false

  // font.woff24711 is a numbered name of font.woff, but it may be font.woff2's temporary file.
  if not names.is_numbered(step.name, document) or names.is_numbered(from, step.name) {
    return false
  }

  from == document or (names.is_numbered(from, document) and past.knows_name(document))
}
