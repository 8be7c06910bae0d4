# Reviews

## 2027-01-07, of bfa60fb
Tried on the real kernel: vim, sed, perl, git, cp, cargo doc and `practice`; some fifty scenes of links,
backups, killed savers, replaced folders, odd names and `--ignore`; a watch piped into its own folder;
and large builds. 5,100 random runs of file and folder operations, 100 of them for several minutes, gave
no panic. Those were checked for nothing else. No verdict was wrong beyond the gaps that are listed last.

### Bug 1: files that share a name up to the first dot stall the watch for minutes, even if ignored
**Input.** Watch a crate that has 1,000 public functions and a doc.txt, with `--ignore target`. Run
`cargo doc`, which takes 2 s and writes fn.NAME.html for each. 4 s later, write doc.txt.tmp and rename
it over doc.txt. Or watch a folder that has an empty build/, with `--ignore build`, and in place of cargo:

    import hashlib, time
    for i in range(1000):
        with open(f"build/chunk.{hashlib.md5(b'%d' % i).hexdigest()[:8]}.js", "w") as f: f.write("x" * 100)
        time.sleep(0.001)

**Right answer.** doc.txt's save is reported within a second, as it is (0.6 s) if the same files are
named chunk-HASH.js. A build beside the document is what `--ignore` is for.

**What it did.** After `cargo doc`, the report came 197 s late, and put a save made at 7 s at "94.8 s
into the watch". With the script it came 2 s late for 250 files, about 20 s for 500 and 166 s for 1,000,
with one core busy. For 2,000 it hadn't come after 200 s. Ctrl-C during the stall for 1,000 did nothing
for 60 s. Then the program died of the signal, with no report of the save and no summary. Without
`--ignore`, 250 such files printed 96,000 lines.

### Bug 2: a long numbered series stalls it too, and costs the document its verdict
**Input.** Watch with `--ignore build`. Write build/frame.00000.png to build/frame.29999.png, 1 ms apart
and of 100 to 30,099 bytes, which took 49 s. 4 s later, save doc.txt as above.

**Right answer.** A safe save by rename, at once. That's what it gives for frame_00000.png and so on,
with 3 s of CPU in all. Rendering 30,000 frames is 20 minutes of film.

**What it did.** It used 272 s of CPU, fell behind and lost events. The report came 224 s late, with
"Method unknown" and "uncertain". 10,000 frames made it 14 s late. Deleting and rewriting 30,000 old
files, build/f0.c and so on, each at a size of its own, also lost events, and made it 39 s late.

### Bug 3: saves are missed, with no warning, once a folder above the watched one is renamed
**Input.** Run `watch --for 6s project/docs`, and meanwhile do either of these, with short pauses.

    mv project renamed; mkdir renamed/docs/sub; echo hello > renamed/docs/sub/new.txt
    mv project project.old; cp -r project.old project; echo hello there > project/docs/doc.txt

**Right answer.** The save is reported, or the user is told. NOTES.md says that a subfolder that can't
be watched gets a warning, and that `watch` exits with 1 if its folder goes away.

**What it did.** Both times it printed only "No saves were seen", and exited with 0.

### For the owner to decide
These look deliberate, or are named as gaps. Each was seen, and could mislead a user. Unless it's new,
doc.txt began with 4,890 bytes.
- **A killed saver can get "safe to read" and "use close".** Overwrite doc.txt, and die after 5,000
  bytes. A first save that dies is "safe" too. This is the limit of rule 4.
- **A backup is believed by its name and size.** `cp doc.txt.bak doc.txt.old` from an older version of
  the same size, or `truncate -s 4890 doc.txt.bak`, makes the overwrite that follows "safe".
- **It can say DANGEROUS beside a real copy.** It did for a whole draft in doc.txt.swp that was then
  copied over doc.txt, and for a backup made by `gzip -c doc.txt > .history/1.gz`.
- **With `--ignore`, a new document can arrive without a word.** Write out/i.html, wait 4 s and move it
  to site/, with `--ignore out`: "No saves were seen". This is the third question in NOTES.md. And with
  `--ignore '*.prev'`, create doc.txt, and 1 s later move it to doc.txt.prev and write it again. Two saves
  get one report, which says that there was no earlier version to lose.
- **A report can say to wait for an event that the plugin won't get.** Write b.new/c.xml, and then
  `mv b b.old; mv b.new b`. It says "safe from 328.8 ms (IN_MOVED_TO), so wait for that". That event is
  the folder's, in its parent, and the table of the same run has rename as missed.
- **A document that's replaced by a symbolic link gets no report and no line**, as with
  `ln -sf v2.dat doc.txt`, though its contents are gone.
- **`touch -m doc.txt` is reported as an overwrite in place**, since Linux calls it a write. Beside a
  save by rename, it turned the advice into "use close or rename".
