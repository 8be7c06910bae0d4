# Notes

## Open questions
None.

## Rules that must always hold
1. A moment is called dangerous only when the evidence shows no complete copy in the folder.
2. A lock file is never taken for a backup.
3. Lost events, or a file that was gone too soon to inspect, make the verdict uncertain.
4. I'm never told that a missing or half-written document is safe to read. The limit: a close
   looks the same whether the saver finished, died, or only paused while a second handle was closed.
   So a half-written document passes for finished if it's closed or moved in from outside, and either
   - its backup is then removed, or
   - it was renamed into place or is as long as it was ever seen to be in that save, and no write
     carries on with it before the report. That comes after `--patience`, after `--quiet` if the file
     was closed and then renamed, or when the watch ends.

   A file that was there when the watch began is taken to be whole. And a write is seen only once it
   ends, so the row before a long one lasts too long.
5. It never claims to have seen a flush to disk.
6. Watching leaves the application's files untouched.
7. A save is called safe only if there was nothing to lose, or every moment had a copy that isn't in
   doubt. Renaming a document never makes its overwrite look safe.
8. I'm told to use a trigger only if no events were lost and, in every save of that document, it fired
   on the new version and never when reading was unsafe or uncertain. After a loss, I'm at most told to
   try one.
9. Asking for triggers changes no save's verdicts.
10. An ignored file never gets a report or a table of its own. Every save of any other document is
    reported, with the same method and verdicts as if nothing were ignored.
11. Other files' names never hold up my document's report.
12. Every save that's reported is of a file that was in the folder under that name.

## Other rules

### Documents and temporary files
- Every regular file is a document, unless it's named like a lock, a backup or a temporary file.
  src/names.stet lists those names. An editor's swap file counts as a lock. A file with no name in the
  folder is no document and holds no copy.
- A file with a lock's name that is renamed to the document's, as git's are, is the new version.
- A document keeps its old version when it or its folder is renamed, even by way of other names within
  a minute. A rename to a free name is no save. If it's renamed partway through an overwrite, that's a
  save of the new name, from its first write. But if it then takes another document's place, it was
  that one's temporary file.
- A temporary file or a backup that's renamed to a free name is a first save. So is a file that's written
  just before or during that rename, if it has had no other name, was first finished within a minute,
  and has only been seen to grow. That's how a slow temporary file looks.
- A file that comes back, and is renamed within `--patience`, is a temporary one if it takes another
  document's place, as a reused doc.txt.new does, and otherwise the same document. So a scratch name
  that once outlasted `--patience` is reported at each later use, until it has been gone for a minute,
  unless it's renamed over a document or swapped with one.
- A new name that goes within `--patience` gets no line. Its saves are reported only if it comes back
  in that same time, and stays. Of two names that are swapped, the newer is a temporary one if it's new
  and then goes first.
- An empty file that's created and removed within `--quiet` only tried the name out, and is no save.
- A document's whole name, with its extension, plus digits is one of its numbered names. Renaming it to
  one moves it aside, however new it is. That's no save of the numbered name. Nor is passing a file from
  one numbered name to another, or removing one that got there so or to make room, and those get no
  line. A file that's written under such a name is a document, and `--document` follows any name. A
  document with no extension has no numbered names, so renaming take to take2 is an ordinary rename.

### Where a save begins and ends
- Each document has its own clock, so saves of different documents may overlap. A save is over after
  `--quiet` if it ended with a rename, and otherwise it's reported after `--patience`. One that's open
  and shorter than it was is waited for. A save is cut after 5 minutes, so that a file that never rests
  is still reported. A file that stays open and only grows is shown once, and then only counted.
- Replacing a finished document always starts a new save. Writing to it again within `--quiet`
  doesn't, and the second writing is never called dangerous.
- A document that goes and doesn't come back within `--patience` gets one line, and isn't a save. If it
  comes back while it's remembered, the save is judged as if the gap were short.
- A write through one hard link is a save of every document that's linked to it. The timeline shows
  it under the document's name, though a plugin that watches the folder gets the link's.
- Linux reports a swap just as it does a rename onto a name and back. They're told apart by whether
  that name is still in use. If it's replaced again before it can be inspected, the save is uncertain.
- Renaming a folder that can be followed, or renaming it and putting it back, saves none of its files.
  Nor does swapping two, apart from the names that are in both.

### Which files belong to a document
- Files that differ only between dots, such as frame.001.png and frame.002.png or plan.v2.txt and
  plan.v3.txt, are left out of each other's timelines. Either may still hold a copy of the other.
- If more than 32 other documents begin as one does, up to a dot, that beginning ties no file to it. So
  among chunk.HEX.js files, chunk.lock is in nobody's timeline, and a backup is relied on only if it
  begins with the document's whole name.
- Of the names that are made from a document's, a save has only the 32 nearest to it in time of each kind:
  locks, backups, temporary files and others. The rest count as unrelated files that may hold a copy.
- A backup that could be another document's by its name, as notes.bak could with both notes.txt and
  notes.md, isn't relied on, or named in the method. And door-lock.bak may be the backup of
  door-lock.txt or of a lock, so it leaves a moment uncertain.

### What a crash would leave
- A complete copy is the old or the new document itself, under any name, or a finished file that is
  named like its backup, was made from this version, and has its size. Anything else that could be a
  copy, such as an older backup or another file of the same size, makes the moment uncertain, and
  neither safe nor dangerous.
- A first save is never dangerous, since there's nothing to lose. In any other, danger that was seen
  stands even if another moment is uncertain.
- A file that's gone too soon makes a verdict uncertain if it is the document or is named after it. An
  unrelated one only stops a moment from being called dangerous, and a lock file changes nothing.
- No moment is called dangerous if a copy may be where it can't be ruled out:
  - in a subfolder that can't be watched, even an ignored one
  - in a file that was being written and whose size wasn't seen, as a busy log's may not be
  - in any file, if the new size was never seen, or the old one isn't known because the save replaces a
    symbolic link
  - in a longer file, if the save may not have reached its full size. That may be its draft if it was
    made, or written and closed, since the old version and within about a minute. An old log that stays
    open may not.
- A file is known to be partial only if it's written again, and was just created or was seen to be
  shorter than both versions, and than the last whole one if the old one is in doubt. So a write in
  place that's too fast for that, or that never shortens the file, is uncertain and not dangerous.
  So is the moment after an open file is renamed.

### When a file is finished
- A file that's renamed while it's still open isn't finished until it's closed. If no write comes
  between, it counts as finished from the rename, unless that took the document's name from it.
- A document that's closed shorter than it was may have been cut short, so it isn't called safe,
  unless it was renamed into place after its last write, or its backup is then removed. That goes for
  a real save that shrinks the document in place too, since the events are the same, and for one whose
  old size was never seen. A save that leaves an empty file where there were contents is uncertain.
- Nor is a document called safe if it's closed and then written again within `--patience`, unless its
  backup was removed or the new writes are seen to start it afresh. That includes the first of two quick
  saves in place.
- The old version is whatever the document held when the save began. If the save before didn't end
  safe to read, what it left is in doubt under any name, and so is a backup made from it. They aren't
  safe to read, and a moment that rests on them alone is uncertain. So is one with a file that has the
  size of the last version that wasn't in doubt, or any other file if that size wasn't seen. The doubt
  ends with a save that ends safe to read.

### Triggers
- A file that was gone too soon to inspect doesn't give a save gaps, though its Crash line may say "the
  evidence has gaps". Pauses in a save with gaps count toward TIME, which goes on 20 s, 50 s, 100 s,
  always in seconds.
- An event that's in no save's timeline counts for no save, so a close with no write, long after a
  rename, doesn't make close good. It does restart a wait for quiet.
- A wait for quiet counts for at most one save: the latest to have touched the document when the wait
  ends, even through another hard link. If it ends at the very time of an event, it comes first. If the
  document goes for good before it ends, the save is missed, and not early.
- A change of mode, owner or times is no event for a trigger. A swap is a rename each way. Once a
  document's folder has been replaced, a plugin is taken to watch the one that has its path.
- The file itself is heard from when it gets the document's name. It's followed through renames and
  hard links, but not once it has left the folder. One that came and went in a new folder before that
  could be watched doesn't count.

### Ignoring
- A file is ignored by the name that it has at each event. A document that's renamed to an ignored name
  still gets its line, and a write through an ignored hard link is still its save. A new file that's
  renamed to an ignored document's name within `--patience` is that one's temporary file, and no save.
  Renaming an ignored document that's at rest to a free name that isn't ignored prints nothing.
- The Crash and Reading lines count an ignored file's events. Lost events are announced, and make saves
  uncertain, even if they were all an ignored file's.

### The commands
- Symbolic links within the folder aren't followed. A subfolder that can't be watched gets a warning,
  unless it's ignored and `--document` isn't in it.
- `watch` exits with 0 when it's stopped, with 1 if its folder can't be watched or has gone, and with 2
  for a wrong option. The verdicts don't affect the code.
- The folder has gone once it's removed or moved, or the path that was given leads elsewhere, as it may
  if a folder above is renamed or a link is changed. The watch then ends within 2 seconds, whoever is
  still using the folder, and earlier saves keep their reports and summary.
- `imitate` changes only imitation.txt and its `~`, `.tmp` and `.lock`. `practice` works in a
  temporary folder, which it removes.
