#!/bin/sh
# Commits 100,000 transactions that have no cycle among them, and a few intruders whose cycles run
# through all of them. Only the intruders are rejected, and that mustn't take quadratic time.
set -eu

# $1 names the shape, $2 is awk that prints transaction i of n, and $3 prints intruder i of $4.
try_batch() {
  awk -v n=100000 -v intruders="$4" '
    function t(name, p, steps) { print "transaction " name " priority " p "\n" steps "\nend" }
    function any(limit) { return int(rand() * limit) }
    function layer(k) { return "read s" k "@0\nwrite s" (k + 1) " v\nwrite sheet v" }
    BEGIN {
      srand(1)
      for (i = 0; i < n; i++) { '"$2"' }
      for (i = 0; i < intruders; i++) { '"$3"' }
    }' > script
  "$PROGRAM" init "$1" > /dev/null
  "$PROGRAM" submit "$1" script > /dev/null
  timeout 20 "$PROGRAM" commit "$1" > out || { echo "$1: the commit never finished"; exit 1; }
  head -n 1 out | grep -qF "Batch 1: 100000 accepted, $4 rejected." || { head -n 1 out; exit 1; }
  test "$(grep -c '^  x[0-9]* would close a cycle' out)" -eq "$4"
}

try_batch one 't("t" i, i * 7 % 1000, layer(i % 3))' 't("x", -1, "read sheet@0\nwrite s0 v")' 1

try_batch hundred 't("t" i, i * 7 % 1000, layer(i % 3))' \
  't("x" i, -1, "read sheet@0\nwrite s0 v")' 100

# From here on the intruders are tried in among the rest, and not after them.
try_batch drawn 't("t" i, any(1000), layer(any(3)))' \
  't("x" i, any(990), "read sheet@0\nwrite s0 v")' 100

# No two are alike, and each cycle is over fifty long.
try_batch deep 't("t" i, any(1000), layer(any(50)) "\nread own" i "@0\nwrite own" i " v")' \
  't("x" i, any(900), "read s50@0\nwrite s0 v")' 100

try_batch scans '
  k = any(3)
  t("t" i, any(1000), "scan g" k "/@0:0\nwrite g" (k + 1) "/" i " v")' \
  't("x" i, any(990), "scan g3/@0:0\nwrite g0/x v")' 100

# Any transaction that reads a lower record than it writes.
try_batch any-pair '
  k = any(20)
  t("t" i, any(1000), "read s" k "@0\nwrite s" (k + 1 + any(20 - k)) " v")' \
  't("x" i, any(900), "read s20@0\nwrite s" any(10) " v")' 100

# Rivals for another record are rejected all the way through, and mustn't hold up the rest.
try_batch rivals '
  if (i == 0) t("winner", 1000, "read k@0\nwrite k v")
  else t("t" i, any(1000), layer(any(3)))' '
  if (i == 0) t("x", -1, "read sheet@0\nwrite s0 v")
  else t("x" i, any(1000), "read k@0\nwrite k v")' 30000
