#!/bin/sh
# Commits batches of 100,000 transactions with a thousand priorities, in shapes that would take
# quadratic time if each pair of writers were looked at.
set -eu

# $1 names the shape, and $2 is awk that prints transaction i of n, whose priority is p unless it
# sets another. Everyone has to be accepted. It leaves their names, in order, in the file `order`.
try_batch() {
  awk -v n=100000 'function t(steps) { print "transaction " i " priority " p "\n" steps "\nend" }
    BEGIN { for (i = 0; i < n; i++) { p = i * 7 % 1000; '"$2"' } }' > script
  "$PROGRAM" init "$1" > /dev/null
  "$PROGRAM" submit "$1" script > /dev/null
  timeout 30 "$PROGRAM" commit "$1" > out
  head -n 1 out | grep -qF 'Batch 1: 100000 accepted' || { echo "$1: $(head -n 1 out)"; exit 1; }
  awk 'NR > 3 { print $2 }' out > order
}

seq 0 99999 | awk '{ print $1 * 7 % 1000, $1 }' | sort -k 1,1n -k 2,2n | cut -d ' ' -f 2 > ranked

try_batch one-record 't("write k " i)'
cmp ranked order
test "$("$PROGRAM" show one-record)" = 'k@1 99857'

# The highest has read the record, so it has to go first.
try_batch one-reader 't((i == 99857 ? "read k@0\n" : "") "write k " i)'
{ echo 99857; grep -vx 99857 ranked; } | cmp - order

# Reads leave just one order, which is from the highest down.
try_batch chain 'p = -int(i / 100); t("read k" (i + 1) "@0\nwrite k" i " v\nwrite k " i)'
seq 0 99999 | cmp - order

# The higher half has read what the lower half writes.
try_batch two-halves 't((p < 500 ? "write note v" : "read note@0") "\nwrite k " i)'
{ tail -n 50000 ranked; head -n 50000 ranked; } | cmp - order

# Each 1,000 are a knot, which is the largest that's untangled.
try_batch many-knots '
  p = -(i % 1000)
  t("read k" (i % 1000 == 999 ? "" : i + 1) "@0\nwrite k" i " v\nwrite knot" int(i / 1000) " v")'
seq 0 99999 | cmp - order

# All but the last are one knot, where each call only goes to its highest writer if the other goes
# ahead of a lower standing on `sheet`.
try_batch fair-knot '
  g = int(i / 3)
  if (i == n - 1) { p = 9; t("write sheet right") }
  else if (i % 3 == 0) { p = 5; t("read weather" g "@0\nwrite call" g " right") }
  else if (i % 3 == 1) { p = 3; t("write call" g " wrong\nwrite sheet wrong") }
  else { p = 0; t("write weather" g " right\nwrite sheet wrong") }'
test "$("$PROGRAM" show fair-knot | grep -c ' right$')" -eq 66667
