# Notes

## Open questions
- **What is a complete copy, to a watcher that never opens a file?** We take it to be the old or the
  new document itself, under any name, or a finished file that is named like its backup, was made
  from this version, and has its size. Anything else that could be a copy, such as an older backup or
  another file of the same size, makes the moment uncertain, and neither safe nor dangerous.
- **Does every file that's gone too soon make a verdict uncertain?** We say yes if it is the document
  or is named after it. An unrelated one only stops a moment from being called dangerous, and a lock
  file changes nothing.
- **Which crash?** We judge a crash of the application. What a power cut leaves depends on flushes,
  which a watcher can't see.

## Rules that must always hold
1. A moment is called dangerous only when the evidence shows no complete copy in the folder.
2. A lock file is never taken for a backup.
3. Lost events, or a file that was gone too soon to inspect, make the verdict uncertain.
4. I'm never told that a missing or half-written document is safe to read.
5. It never claims to have seen a flush to disk.
6. Watching leaves the application's files untouched.
