// The rules that turn evidence into verdicts. They know nothing of events or of time.

// How much of a file's contents had been written. `partial` and `finished` both need evidence.
pub type Fill = partial | unsure | finished

pub type Role =
  | document  // a version of the document, whatever it's called just now
  | lock
  | backup       // named like a backup, and written while the old version was intact
  | named_after  // any other file whose name or timing ties it to the document
  | unrelated

// A file that was in the folder at some moment. It has no size if it couldn't be inspected.
pub data Witness { name: Text, role: Role, fill: Fill, size: Int? }

// The evidence about one moment of a save. The sizes are the document's, before and after it.
pub data Scene { witnesses: List<Witness>, old_size: Int?, new_size: Int?, missed_events: Bool }

pub type Holds = no | maybe | yes

// What a crash would leave. A case that holds an index names the witness that decided it.
pub type Crash = safe(Int) | uncertain(Int) | blind | dangerous

pub type Verdict = safe | uncertain | dangerous

// What a plugin would get by reading the document.
pub type Reading = complete | incomplete | missing | unknown

// Whether a file holds a complete copy of the document.
pub fn holds_copy(file: Witness, old_size: Int?, new_size: Int?) -> Holds {
  if file.role is :lock or file.fill is :partial { return :no }
  size = file.size else return :maybe
  if file.role is :document {
    return if file.fill is :finished { :yes } else { :maybe }
  }

  if file.role is :backup and file.fill is :finished and size > 0 and size == old_size {
    return :yes
  }

  if size == old_size or size == new_size { return :maybe }
  if size == 0 { return :no }

  // A file that's named after the document may be an older version, or a compressed one.
  if file.role is :unrelated and old_size is not none { :no } else { :maybe }
}

// Whether the evidence shows that a file is no complete copy.
spec fn is_ruled_out(file: Witness, scene: Scene) -> Bool {
  file.role is :lock
    or file.fill is :partial
    or (file.role is not :document
      and file.size is some(size)
      and size != scene.old_size
      and size != scene.new_size
      and (size == 0 or (file.role is :unrelated and scene.old_size is not none)))
}

// Whether the evidence shows that a file is a complete copy.
spec fn is_vouched_for(file: Witness, scene: Scene) -> Bool {
  file.fill is :finished
    and file.size is some(size)
    and (file.role is :document or (file.role is :backup and size > 0 and size == scene.old_size))
}

pub fn crash(scene: Scene) -> Crash {
  // Each answer is given exactly when the evidence supports it.
  claim (result is :blind) == scene.missed_events
  claim (result is :dangerous)
    == (not scene.missed_events and every file in scene.witnesses { is_ruled_out(file, scene) })
  claim (result is :safe(_))
    == (not scene.missed_events and any file in scene.witnesses { is_vouched_for(file, scene) })
  claim if result is :uncertain(index) { 0 <= index < scene.witnesses.size }

  // Nobody is told to rely on a lock file, or on a file that's unfinished or was never inspected.
  claim if result is :safe(index) {
    0 <= index < scene.witnesses.size
      and scene.witnesses[index].role is not :lock
      and scene.witnesses[index].fill is :finished
      and scene.witnesses[index].size is not none
  }

  // There's no alarm while a file that could be the document was too brief to inspect, or has the
  // document's size.
  claim every file in scene.witnesses {
    if file.role is not :lock
        and file.fill is not :partial
        and (file.size is none or file.size == scene.old_size or file.size == scene.new_size) {
      result is not :dangerous
    }
  }

  if scene.missed_events { return :blind }
  if scene.find(:yes) is some(index) { return :safe(index) }
  if scene.find(:maybe) is some(index) { return :uncertain(index) }
  :dangerous
}

fn Scene.find(self, wanted: Holds) -> Int? {
  @witnesses.find_where(file => holds_copy(file, @old_size, @new_size) == wanted)
}

// `file` is the one that has the document's name, if any has.
pub fn reading(file: Witness?, missed_events: Bool) -> Reading {
  claim (result is :complete)
    == (not missed_events and file is some(it) and it.fill is :finished and it.size is not none)
  claim if missed_events { result is :unknown }

  if missed_events { return :unknown }
  present = file else return :missing
  match present.fill {
    :partial => :incomplete
    :finished if present.size is not none => :complete
    :finished | :unsure => :unknown
  }
}

// The verdict on a whole save. Danger that was seen stands, whatever else is in doubt.
pub fn overall(moments: [Crash], missed_events: Bool, has_uninspected_files: Bool) -> Verdict {
  claim (result is :dangerous)
    == (not missed_events and any moment in moments { moment is :dangerous })
  claim (result is :safe)
    == (not missed_events
      and not has_uninspected_files
      and every moment in moments { moment is :safe(_) })

  if missed_events { return :uncertain }
  if moments.any(moment => moment is :dangerous) { return :dangerous }
  if has_uninspected_files or moments.any(moment => moment is not :safe(_)) { return :uncertain }
  :safe
}
