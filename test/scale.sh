#!/bin/sh
# Commits batches of 100,000 transactions, in shapes that would each take quadratic time or memory
# if the graph or the search were the plain one.
set -eu

# $1 names the shape, $2 is awk that prints transaction i of n, and $3 is the expected summary.
try_batch() {
  awk -v n=100000 'function t(name, steps) { print "transaction " name "\n" steps "\nend" }
    BEGIN { for (i = 0; i < n; i++) { '"$2"' } }' > script
  "$PROGRAM" init "$1" > /dev/null
  "$PROGRAM" submit "$1" script > /dev/null
  timeout 30 "$PROGRAM" commit "$1" > out
  head -n 1 out | grep -qF "Batch 1: $3." || { echo "$1: $(head -n 1 out)"; exit 1; }
}

try_batch chain 't(i, "read k" (i + 1) "@0\nwrite k" i " v")' '100000 accepted, 0 rejected'
test "$("$PROGRAM" show chain | wc -l)" -eq 100000

try_batch ring 't(i, "read k" i "@0\nwrite k" ((i + 1) % n) " v")' '99999 accepted, 1 rejected'
awk -v n=100000 'BEGIN {
  printf "Rejected:\n  %d would close a cycle: ", n - 1
  for (i = n - 1; i >= 0; i--) printf "%d -> ", i
  print n - 1
  for (i = n - 1; i >= 0; i--)
    printf "    %d (priority 0) read k%d, which %d writes\n", i, i, (i + n - 1) % n
}' > whole-ring
sed -n '/^Rejected:/,$p' out | cmp whole-ring -

try_batch busy-record 't(i, i % 2 ? "read k@0" : "write k v")' '100000 accepted, 0 rejected'

try_batch all-rivals 't(i, "read k@0\nwrite k v")' '1 accepted, 99999 rejected'

try_batch one-giant '
  if (i == 0) {
    print "transaction giant\nwrite sheet v"
    for (k = 1; k < n; k++) print "read k" k "@0"
    print "end"
  } else t(i, "read sheet@0\nwrite k" i " v")' '1 accepted, 99999 rejected'

# Each of 50,000 transactions loses to a chain of 50,000 others, so the report would be over 100 GB.
# Withdrawing has to work without it.
awk -v n=50000 'BEGIN {
  for (i = 0; i < n; i++) print "transaction " i "\nread k" (i + 1) "@0\nwrite k" i " v\nend"
  for (i = 0; i < n; i++) print "transaction late" i "\nread k0@0\nwrite k" n " v\nend"
}' > script
"$PROGRAM" init too-large > /dev/null
"$PROGRAM" submit too-large script > /dev/null
timeout 30 "$PROGRAM" withdraw too-large late0 > out
timeout 30 "$PROGRAM" withdraw too-large $(seq -f 'late%.0f' 49999) >> out
seq -f 'late%.0f is withdrawn from batch 1.' 0 49999 | cmp - out
timeout 30 "$PROGRAM" commit too-large > out
head -n 1 out | grep -qF 'Batch 1: 50000 accepted, 0 rejected.'
