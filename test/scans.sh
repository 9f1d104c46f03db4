#!/bin/sh
# Commits large batches of scans beside a million records, in shapes that would take quadratic time
# if each scan looked at its group's records or its group's writers.
set -eu

# Submits what the awk in $2 prints for each i of n to the database $1, and commits it.
commit() {
  awk -v n=100000 'function t(name, steps) { print "transaction " name "\n" steps "\nend" }
    BEGIN { for (i = 0; i < n; i++) { '"$2"' } }' | "$PROGRAM" submit "$1" > /dev/null
  timeout 30 "$PROGRAM" commit "$1" > out
}

# $1 names the shape, $2 is its awk, and $3 is the expected summary.
try_batch() {
  rm -rf db
  cp -r million db
  commit db "$2"
  head -n 1 out | grep -qF "Batch 2: $3." || { echo "$1: $(head -n 1 out)"; exit 1; }
}

# big/ has 100,000 records, and each of 100,000 small groups has nine.
"$PROGRAM" init million > /dev/null
commit million '
  steps = "write big/" i " v"
  for (k = 0; k < 9; k++) steps = steps "\nwrite small/" i "/" k " v"
  t(i, steps)'

try_batch busy-group 't("w" i, "write big/" i " w"); t("s" i, "scan big/@1:100000")' \
  '200000 accepted, 0 rejected. First-come validation would accept 100000'

try_batch all-rivals 't(i, "scan big/@1:100000\nwrite big/new" i " v")' '1 accepted, 99999 rejected'

try_batch own-groups 't(i, "scan small/" i "/@1:9\nwrite small/" i "/new v")' \
  '100000 accepted, 0 rejected'
timeout 30 "$PROGRAM" list db small/ $(seq -f 'small/%.0f/' 20000) > out
test "$(head -n 1 out) $(grep -c '/@2:10$' out) $(wc -l < out)" = 'small/@2:1000000 20000 1220001'

try_batch all-stale 't(i, "scan big/@1:" i)' '0 accepted, 100000 rejected'

try_batch one-giant '
  if (i == 0) {
    print "transaction giant"
    for (k = 1; k < n; k++) print "scan small/" k "/@1:9\nwrite small/" k "/giant v"
    print "end"
  } else t(i, "scan small/" i "/@1:9\nwrite small/" i "/new v")' '1 accepted, 99999 rejected'

# The group and the key are two million levels deep.
try_batch deep-key '
  if (i < 2) {
    group = "/"
    for (k = 0; k < 21; k++) group = group group
    t(i, "scan " group "@0:0\nwrite " group i " v")
  }' '1 accepted, 1 rejected'
