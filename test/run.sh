#!/bin/sh
# Tries the built program, $PROGRAM, on a real disk. It runs in an empty folder.
set -eu

"$PROGRAM" init db > /dev/null
printf 'transaction ana\nwrite scene/1 dawn\nend\n' > ana
test "$("$PROGRAM" submit db ana)" = 'ana is in batch 1.'
test "$("$PROGRAM" show db scene/1)" = 'scene/1@0'
"$PROGRAM" commit db | grep -q '^Batch 1: 1 accepted, 0 rejected'
test "$("$PROGRAM" show db)" = 'scene/1@1 dawn'

# Whatever has taken a report's place is named as damage.
for replace in 'mkdir db/reports/1' 'mkfifo db/reports/1' 'ln -s 1 db/reports/1' \
  'rmdir db/reports; touch db/reports'; do
  rm -r db/reports
  mkdir db/reports
  eval "$replace"
  code=0
  "$PROGRAM" report db > out 2> error || code=$?
  test "$code $(cat out error)" = "2 reorder: the database's file reports/1 is damaged or missing"
done
