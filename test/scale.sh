#!/bin/sh
# Commits batches of 100,000 transactions, in shapes that would each take quadratic time or memory
# if the graph or the search were the plain one.
set -eu
. "$(dirname "$0")/batches.sh"

try_batch chain 'Batch 1: 100000 accepted, 0 rejected.' \
  't(i, 0, "read k" (i + 1) "@0\nwrite k" i " v")'
test "$("$PROGRAM" show chain | wc -l)" -eq 100000

try_batch ring 'Batch 1: 99999 accepted, 1 rejected.' \
  't(i, 0, "read k" i "@0\nwrite k" ((i + 1) % n) " v")'
awk -v n=100000 'BEGIN {
  printf "Rejected:\n  %d would close a cycle: ", n - 1
  for (i = n - 1; i >= 0; i--) printf "%d -> ", i
  print n - 1
  for (i = n - 1; i >= 0; i--)
    printf "    %d (priority 0) read k%d, which %d writes\n", i, i, (i + n - 1) % n
}' > whole-ring
sed -n '/^Rejected:/,$p' out | cmp whole-ring -

try_batch busy-record 'Batch 1: 100000 accepted, 0 rejected.' \
  't(i, 0, i % 2 ? "read k@0" : "write k v")'

try_batch all-rivals 'Batch 1: 1 accepted, 99999 rejected.' 't(i, 0, "read k@0\nwrite k v")'

try_batch one-giant 'Batch 1: 1 accepted, 99999 rejected.' '
  if (i == 0) {
    print "transaction giant\nwrite sheet v"
    for (k = 1; k < n; k++) print "read k" k "@0"
    print "end"
  } else t(i, 0, "read sheet@0\nwrite k" i " v")'

# Each of 50,000 transactions loses to a chain of 50,000 others, so the report would be over 100 GB.
# Withdrawing has to work without it.
awk -v n=50000 'BEGIN {
  for (i = 0; i < n; i++) print "transaction " i "\nread k" (i + 1) "@0\nwrite k" i " v\nend"
  for (i = 0; i < n; i++) print "transaction late" i "\nread k0@0\nwrite k" n " v\nend"
}' > script
"$PROGRAM" init too-large > /dev/null
"$PROGRAM" submit too-large script > /dev/null
timeout 30 "$PROGRAM" withdraw too-large late0 > out
timeout 30 "$PROGRAM" withdraw too-large $(seq -f 'late%.0f' 49999) >> out
seq -f 'late%.0f is withdrawn from batch 1.' 0 49999 | cmp - out
timeout 30 "$PROGRAM" commit too-large > out
expect_summary too-large 'Batch 1: 50000 accepted, 0 rejected.'
