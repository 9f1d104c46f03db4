#!/bin/sh
# Commits batches of 100,000 transactions with a thousand priorities, in shapes that would take
# quadratic time if each pair of writers were looked at.
set -eu
. "$(dirname "$0")/batches.sh"

# $1 names the database, and $2 is awk that prints transaction i, whose priority is p unless it sets
# another. Everyone has to be accepted. It leaves their names, in order, in the file `order`.
try_order() {
  try_batch "$1" 'Batch 1: 100000 accepted, 0 rejected.' "p = i * 7 % 1000; $2"
  awk 'NR > 3 { print $2 }' out > order
}

seq 0 99999 | awk '{ print $1 * 7 % 1000, $1 }' | sort -k 1,1n -k 2,2n | cut -d ' ' -f 2 > ranked

try_order one-record 't(i, p, "write k " i)'
cmp ranked order
test "$("$PROGRAM" show one-record)" = 'k@1 99857'

# The highest has read the record, so it has to go first.
try_order one-reader 't(i, p, (i == 99857 ? "read k@0\n" : "") "write k " i)'
{ echo 99857; grep -vx 99857 ranked; } | cmp - order

# Reads leave just one order, which is from the highest down.
try_order chain 'p = -int(i / 100); t(i, p, "read k" (i + 1) "@0\nwrite k" i " v\nwrite k " i)'
seq 0 99999 | cmp - order

# The higher half has read what the lower half writes.
try_order two-halves 't(i, p, (p < 500 ? "write note v" : "read note@0") "\nwrite k " i)'
{ tail -n 50000 ranked; head -n 50000 ranked; } | cmp - order

# Each 1,000 are a knot, which is the largest that's untangled.
try_order many-knots '
  p = -(i % 1000)
  next_key = "k" (i % 1000 == 999 ? "" : i + 1)
  t(i, p, "read " next_key "@0\nwrite k" i " v\nwrite knot" int(i / 1000) " v")'
seq 0 99999 | cmp - order

# All but the last are one knot, where each call only goes to its highest writer if the other goes
# ahead of a lower standing on `sheet`.
try_order fair-knot '
  g = int(i / 3)
  if (i == n - 1) t(i, 9, "write sheet right")
  else if (i % 3 == 0) t(i, 5, "read weather" g "@0\nwrite call" g " right")
  else if (i % 3 == 1) t(i, 3, "write call" g " wrong\nwrite sheet wrong")
  else t(i, 0, "write weather" g " right\nwrite sheet wrong")'
test "$("$PROGRAM" show fair-knot | grep -c ' right$')" -eq 66667
