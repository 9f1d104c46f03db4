#!/bin/sh
# Sixteen directors keep looking at the schedule, so that at every moment one of them is reading it.
# A submit and a commit still have to get their turns.
set -eu

"$PROGRAM" init db > /dev/null
awk 'BEGIN {
  print "transaction setup"
  for (i = 0; i < 50000; i++) print "write scene/" i " at dawn"
  print "end"
}' | "$PROGRAM" submit db > /dev/null
"$PROGRAM" commit db > /dev/null

trap 'touch finished; wait' EXIT
deadline=$(($(date +%s) + 50))
for director in $(seq 16); do
  while [ ! -e finished ] && [ "$(date +%s)" -lt "$deadline" ]; do
    "$PROGRAM" show db scene/1 2>&1 || echo failed
  done > "seen.$director" &
done

for director in $(seq 16); do
  until [ -s "seen.$director" ]; do sleep 0.1; done
done

printf 'transaction ana\nwrite scene/1 at noon\nend\n' > ana
timeout 20 "$PROGRAM" submit db ana > /dev/null || { echo 'submit never finished'; exit 1; }
timeout 20 "$PROGRAM" commit db > /dev/null || { echo 'commit never finished'; exit 1; }
touch finished
wait

# Each reader saw the record as it was either before the commit or after it.
"$PROGRAM" show db scene/1 > seen.last
test "$(sort -u seen.*)" = "$(printf 'scene/1@1 at dawn\nscene/1@2 at noon')"
