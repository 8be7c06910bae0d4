#!/bin/sh
# Checks the tables and the advice of --triggers.
. "$(dirname "$0")/helpers.sh"

prepare "a save in place, and one by a rename"
start --triggers; { step; seq 2000; step; } > work/doc.txt; step; sed -i s/1/one/ work/doc.txt; stop
expect "Triggers for doc.txt, over 2 saves"; expect "Advice: use close or rename"
expect "1      0       1          0  the file itself"

prepare "a new file isn't the file itself, whatever its inode's number"
start --triggers; rm work/doc.txt; step; seq 2000 > work/doc.txt; stop
expect "0      0       1          0  the file itself"; expect "Advice: use close"

prepare "a save through another hard link"
ln work/doc.txt work/other.txt
start --triggers; seq 2000 > work/other.txt; stop
grep -A 8 "^Triggers for doc.txt" out | grep -qx "Advice: use the file itself" || fail "doc.txt's advice"
grep -A 8 "^Triggers for other.txt" out | grep -qx "Advice: use close" || fail "other.txt's advice"

prepare "a save through a memory map"
touch -d 2001-01-01 work/doc.txt
start --triggers; python3 -c '
import mmap
with open("work/doc.txt", "r+b") as file, mmap.mmap(file.fileno(), 0) as pages: pages[0] = 65'
stop; expect "0      0       0          1  rename"; expect "Advice: no trigger was seen to work"

prepare "scratch files with no name are truncated"
start --triggers; python3 -c '
import os, tempfile
with tempfile.TemporaryFile(dir="work") as file: file.write(b"abc"); file.truncate(0)
handle, name = tempfile.mkstemp(dir="work"); os.unlink(name); os.ftruncate(handle, 100)'
sleep 1; { step; seq 2000; step; } > work/doc.txt; stop
expect "0          0          1  doc.txt   overwrite in place"; expect "1 save in all"

prepare "so is the version that a save replaced"
start --triggers; python3 -c '
import os, time
with open("work/doc.txt", "r+") as old:
    os.system("sed -i s/1/one/ work/doc.txt"); time.sleep(1); old.truncate(0)'
step; stop; expect "1 save in all"; expect "Advice: use rename"

prepare "a save by renaming folders"
mkdir work/book; seq 10 > work/book/text
start --triggers; mkdir work/book.new; step; seq 20 > work/book.new/text; step
mv work/book work/book.old; mv work/book.new work/book; stop
[ "$(grep -c "^   0      0       1          0  " out)" = 6 ] || fail "all six are missed"
