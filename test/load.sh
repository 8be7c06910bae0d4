#!/bin/sh
# Floods the watcher. These scenes share one script, so that they take turns at the machine.
. "$(dirname "$0")/helpers.sh"

prepare "the kernel's queue overflows"
start; freeze; rm work/doc.txt
yes "work/1.tmp work/2.tmp" | head -n "$(cat /proc/sys/fs/inotify/max_queued_events)" | xargs touch
seq 5 > work/doc.txt; thaw; await "Events were lost"; stop
expect "0          1          0  doc.txt   unknown"; refuse DANGEROUS

prepare "numbered frames are rendered, and each report is about its own"
start; for frame in $(seq -w 300); do echo "$frame" > "work/frame.$frame.png"; done; stop
expect "300 saves in all"; [ "$(grep -c "create frame" out)" = 300 ] || fail "frames are mixed"

prepare "a database makes and removes 15,000 journals in one save"
start; python3 -c '
import os
for _ in range(15000):
    with open("work/doc.txt-journal", "w") as journal: journal.write("old page")
    with open("work/doc.txt", "r+") as database: database.write("new page")
    os.remove("work/doc.txt-journal")'
began=$(date +%s); stop; took=$(($(date +%s) - began))
tail -n 3 out > summary; mv summary out
expect "doc.txt"; [ "$took" -lt 30 ] || fail "the report took $took s"

prepare "100,000 writes and closes in one save"
start --triggers; python3 -c '
import time
for count in range(100000):
    with open("work/doc.txt", "a") as file: file.write("line")
    if count % 100 == 0: time.sleep(0.001)'
began=$(date +%s); stop; took=$(($(date +%s) - began))
tail -n 9 out > summary; mv summary out
expect "Triggers for doc.txt"; [ "$took" -lt 30 ] || fail "the report took $took s"

prepare "a build writes 5,000 ignored files around a save"
mkdir work/build
start --triggers --ignore '*.log' --ignore .git --ignore build/ --ignore '*.tmp'
python3 -c '
import time
for count in range(5000):
    with open(f"work/build/{count}.o", "w") as file: file.write("code")
    if count % 100 == 0: time.sleep(0.01)'
sed -i s/1/one/ work/doc.txt; stop
expect "Save 1: doc.txt"; expect "1 save in all"; refuse build/
