#!/bin/sh
# Has `practice` run its savers, and checks what it says of each.
. "$(dirname "$0")/helpers.sh"

scene=practice
"$PROGRAM" practice --pace 150ms > out
[ "$(awk '/^==/ { name = $2 } /^  Crash/ { printf "%s%s ", name, $2 }' out)" = "overwrite:DANGEROUS: \
locked:DANGEROUS: backup:safe: linked:DANGEROUS: rename:safe: swap:safe: aside:safe: \
delete:DANGEROUS: " ] || fail "wrong verdicts"
[ "$(grep -c "^  Flush    can't be seen" out)" = 8 ] || fail "each save says that flushes are unseen"
! grep -v -e '^==' -e "^  Flush    can't be seen" out | grep -qi -e flush -e sync || fail "a flush is claimed"

scene="practice, with triggers"
"$PROGRAM" practice --pace 150ms --triggers linked swap > out
[ "$(grep -e '^==' -e ^Advice out | cut -d ' ' -f 2,3 | xargs)" = "linked: a use close swap: a use rename" ] ||
  fail "wrong advice"
