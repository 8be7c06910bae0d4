#!/bin/sh
# Renames, swaps and makes folders below the watched one.
. "$(dirname "$0")/helpers.sh"

prepare "a folder that's saved by renames"
mkdir work/book; seq 10 > work/book/text
start; mkdir work/book.tmp; step; seq 20 > work/book.tmp/text; step
mv work/book work/book.old; mv work/book.tmp work/book; rm -r work/book.old; stop
expect "1          0          0  book/text  move the original aside, and rename a temporary file"

prepare "or by a swap, and the old one is cleared out before the watcher gets to it"
mkdir work/book; seq 10 > work/book/text
start; mkdir work/book.tmp; step; seq 20 > work/book.tmp/text; step; freeze
python3 -c 'import ctypes; assert ctypes.CDLL(None).renameat2(-100, b"work/book", -100, b"work/book.tmp", 2) == 0'
rm -r work/book.tmp; thaw; stop
expect "1          0          0  book/text  write a temporary file, and swap it"; expect "1 save in all"

for gap in 0 0.001 0.002 0.005 0.05; do
  prepare "a folder is renamed, and put back after $gap s"
  mkdir work/book; seq 10 > work/book/text.xml
  start; python3 -c '
import os, sys, time
os.rename("work/book", "work/book.old"); time.sleep(float(sys.argv[1])); os.rename("work/book.old", "work/book")' $gap
  step; { step; seq 20; step; } > work/book/text.xml; stop
  expect "0          0          1  book/text.xml  overwrite in place"; expect "1 save in all"
done

prepare "a new folder's name goes to a link before the watcher gets to it"
start; freeze; mkdir work/new; seq 5 > work/new/text; mv work/new work/v2; ln -s v2 work/new; thaw; stop
expect "Save 1: v2/text"; expect "1 save in all"
