#!/bin/sh
# Eight directors submit at once while batches are being committed. Every transaction has to be
# accepted exactly once, in the batch that its receipt named.
set -eu

"$PROGRAM" init db > /dev/null
workers=
for director in 1 2 3 4 5 6 7 8; do
  for turn in 1 2 3 4 5 6 7 8 9 10; do
    name=$director-$turn
    printf 'transaction %s\nwrite %s done\nend\n' "$name" "$name" | "$PROGRAM" submit db
    if [ $(((director + turn) % 5)) -eq 0 ]; then "$PROGRAM" commit db >> "commits.$director"; fi
  done > "receipts.$director" &
  workers="$workers $!"
done

for worker in $workers; do wait "$worker"; done
"$PROGRAM" commit db > commits.last

sed 's/ is in batch \(.*\)\.$/@\1 done/' receipts.* | sort > expected
test "$(wc -l < expected)" -eq 80
"$PROGRAM" show db | sort | diff expected -
test "$(cat commits.* | grep -c '^  [0-9]*\. ')" -eq 80
