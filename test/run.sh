#!/bin/sh
# Tries the built program, $PROGRAM, against the real kernel. It runs in an empty folder.
set -eu

watcher=
options=
trap '[ -z "$watcher" ] || kill -KILL "$watcher" 2> /dev/null' EXIT

fail() { echo "$scene: $1"; cat out; exit 1; }
expect() { grep -qF -- "$1" out || fail "expected '$1'"; }
refuse() { ! grep -qF -- "$1" out || fail "didn't expect '$1'"; }

await() {
  for _ in $(seq 600); do
    if grep -qF -- "$1" out; then return; fi
    sleep 0.05
  done
  fail "never printed '$1'"
}

# Starts a scene with a folder that holds one document.
prepare() { scene=$1; rm -rf work; mkdir work; seq 1000 > work/doc.txt; }
start() { : > out; "$PROGRAM" watch work --quiet "${1:-5s}" --patience "${2:-10s}" $options > out & watcher=$!; await Watching; }
stop() { kill -TERM "$watcher"; wait "$watcher" || fail "exit code $?"; watcher=; }
step() { sleep 0.3; }

# Holds the watcher still, so that it gets to a save only when that's over.
freeze() { kill -STOP "$watcher"; step; }
thaw() { kill -CONT "$watcher"; step; }

scene=practice
"$PROGRAM" practice --pace 150ms > out
[ "$(awk '/^==/ { name = $2 } /^  Crash/ { printf "%s%s ", name, $2 }' out)" = "overwrite:DANGEROUS: \
locked:DANGEROUS: backup:safe: linked:DANGEROUS: rename:safe: swap:safe: aside:safe: \
delete:DANGEROUS: " ] || fail "wrong verdicts"
[ "$(grep -c "^  Flush    can't be seen" out)" = 8 ] || fail "each save says that flushes are unseen"
! grep -v -e '^==' -e "^  Flush    can't be seen" out | grep -qi -e flush -e sync || fail "a flush is claimed"

prepare "sed, twice"
start; sed -i s/1/one/ work/doc.txt; step; sed -i s/2/two/ work/doc.txt; stop
expect "2          0          0  doc.txt   write a temporary file, and rename it over the original"

prepare "the only document is deleted, and the gap is timed"
start; rm work/doc.txt; step; seq 5 > work/doc.txt; stop
expect "delete the original, and write a new file"
grep -q "DANGEROUS.* from 0.0 to [0-9][0-9][0-9]" out || fail "the gap was about 300 ms"

prepare "it comes back after the line that says it went"
start 500ms 1s; rm work/doc.txt; await "doc.txt was removed"; seq 2000 > work/doc.txt; step; stop
expect "0          0          1  doc.txt   delete the original, and write a new file"

prepare "a killed save's stump is renamed over the last good copy"
start; for lines in 30 2000; do mv work/doc.txt work/doc.txt~; step; seq $lines > work/doc.txt; step; done; stop
expect "1          1          0  doc.txt   move the original aside, and write a new file"

prepare "backups are rolled"
start
for lines in 2000 3000 4000; do
  seq $lines > work/doc.txt@
  [ ! -e work/doc.txt1 ] || mv work/doc.txt1 work/doc.txt2
  mv work/doc.txt work/doc.txt1; mv work/doc.txt@ work/doc.txt; step
done
stop; expect "3 saves in all"; refuse "nothing took its place"

prepare "a backup that's gone too soon"
start; freeze; cp work/doc.txt work/doc.txt~; seq 5 > work/doc.txt; rm work/doc.txt~; thaw; stop
expect "Crash    uncertain"; expect "doc.txt~ was gone too soon to inspect"

prepare "a saver that's killed after its first write"
start; sh -c 'exec > work/doc.txt; sleep 0.3; seq 300; kill -KILL $$' 2> /dev/null || true; step; stop
expect "Reading  uncertain"; expect "it may have been cut short"; refuse "│ the new version"

prepare "a second handle is closed while the saver pauses"
start 500ms
{ seq 2000; step; : >> work/doc.txt; sleep 1; seq 2000; } > work/doc.txt; stop
expect "so its saver may only have paused"
[ "$(grep -c "│ the new version" out)" = 1 ] || fail "only the last close is safe"

prepare "a save that's rolled back"
seq 5 > work/doc.txt~
start; freeze; mv work/doc.txt work/doc.txt~; mv work/doc.txt~ work/doc.txt; thaw; stop
expect "No saves were seen"

prepare "a copy in a subfolder"
mkdir work/old; cp work/doc.txt work/old/copy
start; rm work/doc.txt; step; seq 5 > work/doc.txt; stop
expect "old/copy may hold a copy"; refuse DANGEROUS

prepare "a document that's a symbolic link to a file beside it"
mv work/doc.txt work/real; ln -s real work/doc.txt
start; rm work/doc.txt; step; seq 5 > work/doc.txt; stop
expect "real may hold a copy"; refuse DANGEROUS

prepare "a folder that's saved by renames"
mkdir work/book; seq 10 > work/book/text
start; mkdir work/book.tmp; step; seq 20 > work/book.tmp/text; step
mv work/book work/book.old; mv work/book.tmp work/book; rm -r work/book.old; stop
expect "1          0          0  book/text  move the original aside, and rename a temporary file"

prepare "or by a swap, and the old one is cleared out before the watcher gets to it"
mkdir work/book; seq 10 > work/book/text
start; mkdir work/book.tmp; step; seq 20 > work/book.tmp/text; step; freeze
python3 -c 'import ctypes; assert ctypes.CDLL(None).renameat2(-100, b"work/book", -100, b"work/book.tmp", 2) == 0'
rm -r work/book.tmp; thaw; stop
expect "1          0          0  book/text  write a temporary file, and swap it"; expect "1 save in all"

for gap in 0 0.001 0.002 0.005 0.05; do
  prepare "a folder is renamed, and put back after $gap s"
  mkdir work/book; seq 10 > work/book/text.xml
  start; python3 -c '
import os, sys, time
os.rename("work/book", "work/book.old"); time.sleep(float(sys.argv[1])); os.rename("work/book.old", "work/book")' $gap
  step; { step; seq 20; step; } > work/book/text.xml; stop
  expect "0          0          1  book/text.xml  overwrite in place"; expect "1 save in all"
done

prepare "a new folder's name goes to a link before the watcher gets to it"
start; freeze; mkdir work/new; seq 5 > work/new/text; mv work/new work/v2; ln -s v2 work/new; thaw; stop
expect "Save 1: v2/text"; expect "1 save in all"

prepare "the kernel's queue overflows"
start; freeze; rm work/doc.txt
yes "work/1.tmp work/2.tmp" | head -n "$(cat /proc/sys/fs/inotify/max_queued_events)" | xargs touch
seq 5 > work/doc.txt; thaw; await "Events were lost"; stop
expect "0          1          0  doc.txt   unknown"; refuse DANGEROUS

prepare "numbered frames are rendered, and each report is about its own"
start; for frame in $(seq -w 300); do echo "$frame" > "work/frame.$frame.png"; done; stop
expect "300 saves in all"; [ "$(grep -c "create frame" out)" = 300 ] || fail "frames are mixed"

prepare "a database makes and removes 15,000 journals in one save"
start; python3 -c '
import os
for _ in range(15000):
    with open("work/doc.txt-journal", "w") as journal: journal.write("old page")
    with open("work/doc.txt", "r+") as database: database.write("new page")
    os.remove("work/doc.txt-journal")'
began=$(date +%s); stop; took=$(($(date +%s) - began))
tail -n 3 out > summary; mv summary out
expect "doc.txt"; [ "$took" -lt 30 ] || fail "the report took $took s"

prepare "watching touches nothing"
touch -a -d 2001-01-01 work/doc.txt  # Reading the file would move so old a time.
start; mv work/doc.txt work/doc.txt~; before=$(stat -c '%x %y %z' work/doc.txt~)
seq 5 > work/doc.txt; stop
[ "$(stat -c '%x %y %z' work/doc.txt~)" = "$before" ] || fail "a time changed"
[ "$(ls -A work | wc -l)" = 2 ] || fail "a file was added"

prepare "odd names"
start; echo a > "work/$(printf 'a\033[2J\377\nb')"; stop
expect "write a new file"; refuse "$(printf '\033')"

scene="practice, with triggers"
"$PROGRAM" practice --pace 150ms --triggers linked swap > out
[ "$(grep -e '^==' -e ^Advice out | cut -d ' ' -f 2,3 | xargs)" = "linked: a use close swap: a use rename" ] ||
  fail "wrong advice"

options=--triggers

prepare "a save in place, and one by a rename"
start; { step; seq 2000; step; } > work/doc.txt; step; sed -i s/1/one/ work/doc.txt; stop
expect "Triggers for doc.txt, over 2 saves"; expect "Advice: use close or rename"
expect "1      0       1          0  the file itself"

prepare "a new file isn't the file itself, whatever its inode's number"
start; rm work/doc.txt; step; seq 2000 > work/doc.txt; stop
expect "0      0       1          0  the file itself"; expect "Advice: use close"

prepare "a save through another hard link"
ln work/doc.txt work/other.txt
start; seq 2000 > work/other.txt; stop
grep -A 8 "^Triggers for doc.txt" out | grep -qx "Advice: use the file itself" || fail "doc.txt's advice"
grep -A 8 "^Triggers for other.txt" out | grep -qx "Advice: use close" || fail "other.txt's advice"

prepare "a save through a memory map"
touch -d 2001-01-01 work/doc.txt
start; python3 -c '
import mmap
with open("work/doc.txt", "r+b") as file, mmap.mmap(file.fileno(), 0) as pages: pages[0] = 65'
stop; expect "0      0       0          1  rename"; expect "Advice: no trigger was seen to work"

prepare "scratch files with no name are truncated"
start; python3 -c '
import os, tempfile
with tempfile.TemporaryFile(dir="work") as file: file.write(b"abc"); file.truncate(0)
handle, name = tempfile.mkstemp(dir="work"); os.unlink(name); os.ftruncate(handle, 100)'
sleep 1; { step; seq 2000; step; } > work/doc.txt; stop
expect "0          0          1  doc.txt   overwrite in place"; expect "1 save in all"

prepare "so is the version that a save replaced"
start; python3 -c '
import os, time
with open("work/doc.txt", "r+") as old:
    os.system("sed -i s/1/one/ work/doc.txt"); time.sleep(1); old.truncate(0)'
step; stop; expect "1 save in all"; expect "Advice: use rename"

prepare "a save by renaming folders"
mkdir work/book; seq 10 > work/book/text
start; mkdir work/book.new; step; seq 20 > work/book.new/text; step
mv work/book work/book.old; mv work/book.new work/book; stop
[ "$(grep -c "^   0      0       1          0  " out)" = 6 ] || fail "all six are missed"

prepare "100,000 writes and closes in one save"
start; python3 -c '
import time
for count in range(100000):
    with open("work/doc.txt", "a") as file: file.write("line")
    if count % 100 == 0: time.sleep(0.001)'
began=$(date +%s); stop; took=$(($(date +%s) - began))
tail -n 9 out > summary; mv summary out
expect "Triggers for doc.txt"; [ "$took" -lt 30 ] || fail "the report took $took s"

set -f  # The patterns aren't for the shell.
options="--triggers --ignore *.log --ignore .git --ignore build/ --ignore *.tmp"

prepare "a build, a log, git's files and the temporary file are ignored"
mkdir work/.git work/build; echo old > work/gone.log
start; rm work/gone.log
for lines in 2000 3000; do
  for name in app.log .git/index build/out.bin doc.txt.tmp; do seq $lines > work/$name; done
  step; mv work/doc.txt.tmp work/doc.txt; step
done
stop; expect "Save 2: doc.txt"; expect "2 saves in all"; expect "Advice: use rename"
refuse .log; refuse .git; refuse build/
[ "$(grep -c "doc.txt.tmp" out)" = 2 ] || fail "only the renames name the temporary file"

prepare "an ignored file may hold a copy"
cp work/doc.txt work/copy.log
start; rm work/doc.txt; step; seq 2000 > work/doc.txt; stop
expect "copy.log may hold a copy"; refuse DANGEROUS

prepare "a build writes 5,000 ignored files around a save"
mkdir work/build
start; python3 -c '
import time
for count in range(5000):
    with open(f"work/build/{count}.o", "w") as file: file.write("code")
    if count % 100 == 0: time.sleep(0.01)'
sed -i s/1/one/ work/doc.txt; stop
expect "Save 1: doc.txt"; expect "1 save in all"; refuse build/
