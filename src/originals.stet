// Follows the first file that had each name, as a watch on the file itself would. Such a watch
// stays with the inode, so it outlives the name if there's another hard link.
import ./events { Inode }
import ./history { File, History }

pub type Originals {
  names: Map<Int, List<Text>> = Map(),  // by a file's id, those that it was the first to have
  // The ids of the latest file with each inode. They include links that are gone, but had a name
  // first.
  links: Map<Inode, Set<Int>> = Map(),
}

pub fn Originals.new() -> Originals { Originals {} }

pub fn Originals.add(edit self, name: Str, file: File) {
  @names.get_or_insert(file.id, []).push(name)
}

// Call this whenever a file has been inspected.
pub fn Originals.note_inode(edit self, past: History, file: File) {
  inode = file.inode else panic("it was inspected")
  edit ids = @links.get_or_insert(inode, Set())
  if ids.has(file.id) { return }

  // A new file may get an old one's number.
  if not ids.any(id => past.files.get(id) is some(other) and file.is_link_to(other)) { ids.clear() }

  ids.retain(id => @names.has(id) or past.files.get(id)?.state(past.index) is not none)
  ids.add(file.id)
}

// Returns the names whose first file is this one, or a link to it.
pub fn Originals.names_of(self, file: File) -> List<Text> {
  ids: List<Int> = if file.inode is some(inode) { @links[inode].keys() } else { [file.id] }
  ids.flat_map(id => copy @names.get(id) else [])
}

// Drops the inodes that the history has forgotten.
pub fn Originals.forget(edit self, past: History) {
  @links.retain((_, ids) => ids.any(id => past.files.has(id)))
}
