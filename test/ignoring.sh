#!/bin/sh
# Checks what --ignore leaves out, and what it mustn't.
. "$(dirname "$0")/helpers.sh"

prepare "a build, a log, git's files and the temporary file are ignored"
mkdir work/.git work/build; echo old > work/gone.log
start --triggers --ignore '*.log' --ignore .git --ignore build/ --ignore '*.tmp'
rm work/gone.log
for lines in 2000 3000; do
  for name in app.log .git/index build/out.bin doc.txt.tmp; do seq $lines > work/$name; done
  step; mv work/doc.txt.tmp work/doc.txt; step
done
stop; expect "Save 2: doc.txt"; expect "2 saves in all"; expect "Advice: use rename"
refuse .log; refuse .git; refuse build/
[ "$(grep -c "doc.txt.tmp" out)" = 2 ] || fail "only the renames name the temporary file"

prepare "an ignored file may hold a copy"
cp work/doc.txt work/copy.log
start --triggers --ignore '*.log' --ignore .git --ignore build/ --ignore '*.tmp'
rm work/doc.txt; step; seq 2000 > work/doc.txt; stop
expect "copy.log may hold a copy"; refuse DANGEROUS
