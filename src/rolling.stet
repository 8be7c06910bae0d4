// Tells a document's rolling backups, such as a.blend1, from documents such as font.woff2.
import ./grouping { Rules, Span }
import ./history { History, Step }
import ./names

// Whether a step moved a file to one of a document's numbered names, from its own or from another.
pub fn is_roll(past: History, step: Step, rules: Rules) -> Bool {
  :renamed(from) = step.action else return false

  // font.woff24711 is a numbered name of font.woff, but it may be font.woff2's temporary file.
  if names.is_numbered(from, step.name) { return false }
  names.unnumbered(step.name).any(document => {
    rules.follows(document)
      and (from == document or (names.is_numbered(from, document) and past.knows_name(document)))
  })
}

// Whether a span only brought a backup to a numbered name, passed one on or removed one.
pub fn only_rolls_backup(past: History, span: Span, rules: Rules) -> Bool {
  if names.unnumbered(span.document).is_empty() { return false }
  index = if span.ends_missing { span.last - 1 } else { span.last }
  file = past.holder_at(span.document, index) else return false

  // If the file was written after it got the name, this step is that write.
  arrival = file.steps.last_where(step => step.index <= index and step.action is not :closed)
  if arrival is some(step) and is_roll(past, step, rules) { return true }
  departure = file.state(span.last) else return makes_room(past, span, rules)
  is_roll(past, departure, rules)
}

// Whether a numbered name went at about the time that its document's backups were rolled.
fn makes_room(past: History, span: Span, rules: Rules) -> Bool {
  documents = names.unnumbered(span.document)
  rolled = documents.flat_map(document => past.rolled_from(document))
  rolled.any(id => past.files[id].steps.any(step => {
    span.ended - rules.patience < step.at < span.ended + rules.patience
      and documents.any(document => names.is_numbered(step.name, document))
      and is_roll(past, step, rules)
  }))
}
