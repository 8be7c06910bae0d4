#!/bin/sh
# Saves one document in many ways, some of which go wrong, and checks the reports.
. "$(dirname "$0")/helpers.sh"

prepare "sed, twice"
start; sed -i s/1/one/ work/doc.txt; step; sed -i s/2/two/ work/doc.txt; stop
expect "2          0          0  doc.txt   write a temporary file, and rename it over the original"

prepare "the only document is deleted, and the gap is timed"
start; rm work/doc.txt; step; seq 5 > work/doc.txt; stop
expect "delete the original, and write a new file"
grep -q "DANGEROUS.* from 0.0 to [0-9][0-9][0-9]" out || fail "the gap was about 300 ms"

prepare "it comes back after the line that says it went"
start_with --quiet 500ms --patience 1s; rm work/doc.txt; await "doc.txt was removed"; seq 2000 > work/doc.txt; step; stop
expect "0          0          1  doc.txt   delete the original, and write a new file"

prepare "a killed save's stump is renamed over the last good copy"
start; for lines in 30 2000; do mv work/doc.txt work/doc.txt~; step; seq $lines > work/doc.txt; step; done; stop
expect "1          1          0  doc.txt   move the original aside, and write a new file"

prepare "backups are rolled"
start
for lines in 2000 3000 4000; do
  seq $lines > work/doc.txt@
  [ ! -e work/doc.txt1 ] || mv work/doc.txt1 work/doc.txt2
  mv work/doc.txt work/doc.txt1; mv work/doc.txt@ work/doc.txt; step
done
stop; expect "3 saves in all"; refuse "nothing took its place"

prepare "a backup that's gone too soon"
start; freeze; cp work/doc.txt work/doc.txt~; seq 5 > work/doc.txt; rm work/doc.txt~; thaw; stop
expect "Crash    uncertain"; expect "doc.txt~ was gone too soon to inspect"

prepare "a saver that's killed after its first write"
start; sh -c 'exec > work/doc.txt; sleep 0.3; seq 300; kill -KILL $$' 2> /dev/null || true; step; stop
expect "Reading  uncertain"; expect "it may have been cut short"; refuse "│ the new version"

prepare "a second handle is closed while the saver pauses"
start_with --quiet 500ms --patience 10s
{ seq 2000; step; : >> work/doc.txt; sleep 1; seq 2000; } > work/doc.txt; stop
expect "so its saver may only have paused"
[ "$(grep -c "│ the new version" out)" = 1 ] || fail "only the last close is safe"

prepare "a save that's rolled back"
seq 5 > work/doc.txt~
start; freeze; mv work/doc.txt work/doc.txt~; mv work/doc.txt~ work/doc.txt; thaw; stop
expect "No saves were seen"

prepare "a copy in a subfolder"
mkdir work/old; cp work/doc.txt work/old/copy
start; rm work/doc.txt; step; seq 5 > work/doc.txt; stop
expect "old/copy may hold a copy"; refuse DANGEROUS

prepare "a document that's a symbolic link to a file beside it"
mv work/doc.txt work/real; ln -s real work/doc.txt
start; rm work/doc.txt; step; seq 5 > work/doc.txt; stop
expect "real may hold a copy"; refuse DANGEROUS

prepare "watching touches nothing"
touch -a -d 2001-01-01 work/doc.txt  # Reading the file would move so old a time.
start; mv work/doc.txt work/doc.txt~; before=$(stat -c '%x %y %z' work/doc.txt~)
seq 5 > work/doc.txt; stop
[ "$(stat -c '%x %y %z' work/doc.txt~)" = "$before" ] || fail "a time changed"
[ "$(ls -A work | wc -l)" = 2 ] || fail "a file was added"

prepare "odd names"
start; echo a > "work/$(printf 'a\033[2J\377\nb')"; stop
expect "write a new file"; refuse "$(printf '\033')"
