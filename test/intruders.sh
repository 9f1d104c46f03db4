#!/bin/sh
# Commits 100,000 transactions that have no cycle among them, and a few intruders whose cycles run
# through all of them. Only the intruders are rejected, and that mustn't take quadratic time.
set -eu
. "$(dirname "$0")/batches.sh"
commit_seconds=20
awk_functions='function layer(k) { return "read s" k "@0\nwrite s" (k + 1) " v\nwrite sheet v" }'

# $1 names the database, $2 is awk that prints transaction i, and $3 prints intruder i of $4.
try_intruders() {
  try_batch "$1" "Batch 1: 100000 accepted, $4 rejected." "$2" "for (i = 0; i < $4; i++) { $3 }"
  test "$(grep -c '^  x[0-9]* would close a cycle' out)" -eq "$4"
}

try_intruders one 't("t" i, i * 7 % 1000, layer(i % 3))' 't("x", -1, "read sheet@0\nwrite s0 v")' 1

try_intruders hundred 't("t" i, i * 7 % 1000, layer(i % 3))' \
  't("x" i, -1, "read sheet@0\nwrite s0 v")' 100

# From here on the intruders are tried in among the rest, and not after them.
try_intruders drawn 't("t" i, any(1000), layer(any(3)))' \
  't("x" i, any(990), "read sheet@0\nwrite s0 v")' 100

# No two are alike, and each cycle is over fifty long.
try_intruders deep 't("t" i, any(1000), layer(any(50)) "\nread own" i "@0\nwrite own" i " v")' \
  't("x" i, any(900), "read s50@0\nwrite s0 v")' 100

try_intruders scans '
  k = any(3)
  t("t" i, any(1000), "scan g" k "/@0:0\nwrite g" (k + 1) "/" i " v")' \
  't("x" i, any(990), "scan g3/@0:0\nwrite g0/x v")' 100

# Any transaction that reads a lower record than it writes.
try_intruders any-pair '
  k = any(20)
  t("t" i, any(1000), "read s" k "@0\nwrite s" (k + 1 + any(20 - k)) " v")' \
  't("x" i, any(900), "read s20@0\nwrite s" any(10) " v")' 100

# Rivals for another record are rejected all the way through, and mustn't hold up the rest.
try_intruders rivals '
  if (i == 0) t("winner", 1000, "read k@0\nwrite k v")
  else t("t" i, any(1000), layer(any(3)))' '
  if (i == 0) t("x", -1, "read sheet@0\nwrite s0 v")
  else t("x" i, any(1000), "read k@0\nwrite k v")' 30000
