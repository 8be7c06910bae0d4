# Reviews

## 2027-01-07, of bfa60fb
Tried on the real kernel: vim, sed, perl, git, cp, cargo doc and `practice`; some fifty scenes of links,
backups, killed savers, replaced folders, odd names and `--ignore`; a watch piped into its own folder;
and large builds. 5,100 random runs of file and folder operations, 100 of them for several minutes, gave
no panic. Those were checked for nothing else. No verdict was wrong beyond the gaps that are listed last.

### Bug 1: files that share a name up to the first dot stall the watch for minutes, even if ignored
**Input.** Watch a crate that has 1,000 public functions and a doc.txt, with `--ignore target`. Run
`cargo doc`, which takes 2 s and writes fn.NAME.html for each. 4 s later, write doc.txt.tmp and rename
it over doc.txt. Or watch a folder that has an empty build/, with `--ignore build`, and in place of cargo:

    import hashlib, time
    for i in range(1000):
        with open(f"build/chunk.{hashlib.md5(b'%d' % i).hexdigest()[:8]}.js", "w") as f: f.write("x" * 100)
        time.sleep(0.001)

**Right answer.** doc.txt's save is reported within a second, as it is (0.6 s) if the same files are
named chunk-HASH.js. A build beside the document is what `--ignore` is for.

**What it did.** After `cargo doc`, the report came 197 s late, and put a save made at 7 s at "94.8 s
into the watch". With the script it came 2 s late for 250 files, about 20 s for 500 and 166 s for 1,000,
with one core busy. For 2,000 it hadn't come after 200 s. Ctrl-C during the stall for 1,000 did nothing
for 60 s. Then the program died of the signal, with no report of the save and no summary. Without
`--ignore`, 250 such files printed 96,000 lines.

### Bug 2: a long numbered series stalls it too, and costs the document its verdict
**Input.** Watch with `--ignore build`. Write build/frame.00000.png to build/frame.29999.png, 1 ms apart
and of 100 to 30,099 bytes, which took 49 s. 4 s later, save doc.txt as above.

**Right answer.** A safe save by rename, at once. That's what it gives for frame_00000.png and so on,
with 3 s of CPU in all. Rendering 30,000 frames is 20 minutes of film.

**What it did.** It used 272 s of CPU, fell behind and lost events. The report came 224 s late, with
"Method unknown" and "uncertain". 10,000 frames made it 14 s late. Deleting and rewriting 30,000 old
files, build/f0.c and so on, each at a size of its own, also lost events, and made it 39 s late.

### Bug 3: saves are missed, with no warning, once a folder above the watched one is renamed
**Input.** Run `watch --for 6s project/docs`, and meanwhile do either of these, with short pauses.

    mv project renamed; mkdir renamed/docs/sub; echo hello > renamed/docs/sub/new.txt
    mv project project.old; cp -r project.old project; echo hello there > project/docs/doc.txt

**Right answer.** The save is reported, or the user is told. NOTES.md says that a subfolder that can't
be watched gets a warning, and that `watch` exits with 1 if its folder goes away.

**What it did.** Both times it printed only "No saves were seen", and exited with 0.

### For the owner to decide
These look deliberate, or are named as gaps. Each was seen, and could mislead a user. Unless it's new,
doc.txt began with 4,890 bytes.
- **A killed saver can get "safe to read" and "use close".** Overwrite doc.txt, and die after 5,000
  bytes. A first save that dies is "safe" too. This is the limit of rule 4.
- **A backup is believed by its name and size.** `cp doc.txt.bak doc.txt.old` from an older version of
  the same size, or `truncate -s 4890 doc.txt.bak`, makes the overwrite that follows "safe".
- **It can say DANGEROUS beside a real copy.** It did for a whole draft in doc.txt.swp that was then
  copied over doc.txt, and for a backup made by `gzip -c doc.txt > .history/1.gz`.
- **With `--ignore`, a new document can arrive without a word.** Write out/i.html, wait 4 s and move it
  to site/, with `--ignore out`: "No saves were seen". This is the third question in NOTES.md. And with
  `--ignore '*.prev'`, create doc.txt, and 1 s later move it to doc.txt.prev and write it again. Two saves
  get one report, which says that there was no earlier version to lose.
- **A report can say to wait for an event that the plugin won't get.** Write b.new/c.xml, and then
  `mv b b.old; mv b.new b`. It says "safe from 328.8 ms (IN_MOVED_TO), so wait for that". That event is
  the folder's, in its parent, and the table of the same run has rename as missed.
- **A document that's replaced by a symbolic link gets no report and no line**, as with
  `ln -sf v2.dat doc.txt`, though its contents are gone.
- **`touch -m doc.txt` is reported as an overwrite in place**, since Linux calls it a write. Beside a
  save by rename, it turned the advice into "use close or rename".

## 2027-01-07, a second review, of ebd3359
The code is as it was, so the three bugs above weren't tried again. Tried on the real kernel: sqlite3, zip,
patch, gcc, strip, gofmt, install and tar; unnamed files, memory maps and large writes; saves that take
up to six minutes; odd patterns and times; a folder given as `.`, `..` or a link; and a busy log, 10,000
quick saves, 5,000 hard links and 40,000 folders. Those eight tools got fair reports.

2,000 random bursts of file and folder operations were each followed by a slow overwrite of every file,
whose reports were checked by name and method. None panicked, and 42 had a wrong or uncertain one. Those
led to bug 3, but not all were traced. Some had no rename and back, but a swap of folders, or a watcher
that was held still meanwhile.

Below, doc.txt begins with 4,890 bytes, and `slowly` writes a file in place over 300 ms:

    slowly() { { sleep 0.1; seq 1000; sleep 0.1; seq 1000; sleep 0.1; } > "$1"; }

### Bug 1: a document that's renamed and then overwritten is called safe, with nothing to lose
**Input.** `mv doc.txt new.txt; slowly new.txt`, as an application might if it names a file after its
title. Renaming the document's folder does the same: `mv a b; slowly b/doc.txt`.

**Right answer.** Not safe, by rule 7. The only copy was emptied, and the watcher saw that. With
`sleep 1` after the `mv`, it says "overwrite in place" and "DANGEROUS ... from 0.0 to 207.7 ms".

**What it did.** It said that doc.txt was renamed to new.txt, and then "write a temporary file, and rename
it to the new name" and "safe: there was no earlier version to lose". In a like run, the rows showed
the file going from 4,890 bytes to 0, beside "nothing to lose yet".

### Bug 2: if anything is working in the watched folder, its removal isn't noticed
**Input.** `cd docs; how-it-saves watch .`, and from elsewhere
`rm -r docs; mkdir docs; sleep 1; seq 5 > docs/doc.txt`. It's the same with the folder's whole path, if
another process has it as its working folder, as a shell or the application may.

**Right answer.** "was removed or moved", and exit code 1, as NOTES.md says and as it does when nothing
is working there. Or else a report of the save.

**What it did.** It printed "doc.txt was removed, and nothing took its place", and went on watching
nothing. At Ctrl-C it said "No saves were seen", and exited with 0. Unlike in the first review's bug 3,
it's the watched folder itself that goes.

### Bug 3: a folder that's renamed and put back gets saves of files that don't exist
**Input.** With book/text.xml there from the start, roll a save back:
`mv book book.old; mv book.old book`. 4 s later, overwrite book/text.xml, with pauses of 50 ms.

**Right answer.** One save, of book/text.xml. That's what it gives with 50 ms between the renames.

**What it did.** In 20 runs of 20 it reported three saves: book.old/text.xml by an unknown method,
book/text.xml, and a DANGEROUS overwrite of book.old/text.xml, 4 s after that name had gone. If the real
save deletes the file and writes it again, it's "uncertain", where it's otherwise DANGEROUS.

### Bug 4: truncating a file that has no name is taken for a write to one in the folder
**Input.** Any of these, in Python, in the watched folder.
1. `with tempfile.TemporaryFile(dir=".") as f: f.write(b"abc"); f.truncate(0)`. Later, overwrite
   doc.txt with pauses of 50 ms.
2. `fd, p = tempfile.mkstemp(dir="."); os.unlink(p); os.ftruncate(fd, 100); os.close(fd)`, and then the same.
3. Open doc.txt, write doc.txt.tmp and rename it over doc.txt. 1 s later, truncate the old handle.

**Right answer.** In 1 and 2, one save, which is DANGEROUS, as it is in 1 without the `truncate`. In 3,
one safe save and "use rename", since nothing touched the new doc.txt.

**What it did.**
1. It said "uncertain: #9977978 may hold a copy", of a file that was never in the folder. That lasts: four
   overwrites in the next 220 s were all uncertain.
2. The same, and the scratch file got a report of a save and a table of triggers.
3. It reported a second save, "overwrite in place", and advised "try quiet for 100 ms".

### Bug 5: during one large write, the timeline says that a half-written document is the old version
**Input.** doc.txt has 600 MB. Write doc.txt.lock, wait 50 ms, overwrite doc.txt by one call, as in
`open("doc.txt", "r+b").write(data)`, and remove the lock. Meanwhile read its first and last bytes.

**Right answer.** Uncertain for the time that the write may have taken. Rule 4 says that a half-written
document is never called safe to read, and this isn't among its limits.

**What it did.** The reader got a new first byte and an old last one from 61 to 203 ms. The rows said "safe
in doc.txt" and "the old version" until 211.3 ms, and the Crash line put the risk "at 211.3 ms, too briefly
to time". With 100 MB, the rows were wrong for about 33 ms. README.md does say that times are when each
event came, but also that a row's verdicts hold until the next.

### Bug 6: a save through a memory map gets no report if the saver then sets the file's mode
**Input.** Map doc.txt, change 100 bytes, unmap and close it, and at once `os.chmod("doc.txt", 0o644)`.
An `fchmod` just before the close does the same.

**Right answer.** A save by an unknown method, uncertain, as it gives without the `chmod`. The file was
closed after writing, and its time of modification had changed.

**What it did.** "No saves were seen".

### For the owner to decide
- **A watched link that's pointed elsewhere goes quiet.** Watch `current`, a link to docs, point it at v2,
  and save current/doc.txt: "No saves were seen", and exit code 0. It may be right to stay with docs.
- **Renaming many folders holds up reports, even if they're ignored.** Renaming 3,000 folders of 30 files
  each took under a second, and made the next save's report 30 s late.
- **A temporary file that takes minutes loses its first rows, with no word of that.** One that was written
  over 200 s and then renamed was shown from its third write, as a save of 100 s. NOTES.md doesn't give
  that limit. The method and verdict were right.
