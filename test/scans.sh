#!/bin/sh
# Commits large batches of scans beside a million records, in shapes that would take quadratic time
# if each scan looked at its group's records or its group's writers.
set -eu
. "$(dirname "$0")/batches.sh"

# big/ has 100,000 records, and each of 100,000 small groups has nine.
try_batch million 'Batch 1: 100000 accepted, 0 rejected.' '
  steps = "write big/" i " v"
  for (k = 0; k < 9; k++) steps = steps "\nwrite small/" i "/" k " v"
  t(i, 0, steps)'

# Takes the same arguments as try_batch, and starts the database as a copy of `million`.
try_beside_million() {
  cp -r million "$1"
  try_batch "$@"
}

try_beside_million busy-group \
  'Batch 2: 200000 accepted, 0 rejected. First-come validation would accept 100000.' \
  't("w" i, 0, "write big/" i " w"); t("s" i, 0, "scan big/@1:100000")'

try_beside_million all-rivals 'Batch 2: 1 accepted, 99999 rejected.' \
  't(i, 0, "scan big/@1:100000\nwrite big/new" i " v")'

try_beside_million own-groups 'Batch 2: 100000 accepted, 0 rejected.' \
  't(i, 0, "scan small/" i "/@1:9\nwrite small/" i "/new v")'
timeout 30 "$PROGRAM" list own-groups small/ $(seq -f 'small/%.0f/' 20000) > out
test "$(head -n 1 out) $(grep -c '/@2:10$' out) $(wc -l < out)" = 'small/@2:1000000 20000 1220001'

try_beside_million all-stale 'Batch 2: 0 accepted, 100000 rejected.' 't(i, 0, "scan big/@1:" i)'

try_beside_million one-giant 'Batch 2: 1 accepted, 99999 rejected.' '
  if (i == 0) {
    print "transaction giant"
    for (k = 1; k < n; k++) print "scan small/" k "/@1:9\nwrite small/" k "/giant v"
    print "end"
  } else t(i, 0, "scan small/" i "/@1:9\nwrite small/" i "/new v")'

# The group and the key are two million levels deep.
try_beside_million deep-key 'Batch 2: 1 accepted, 1 rejected.' '
  if (i < 2) {
    group = "/"
    for (k = 0; k < 21; k++) group = group group
    t(i, 0, "scan " group "@0:0\nwrite " group i " v")
  }'
