#!/bin/sh
# Tries the built program, $PROGRAM, on a real disk. It runs in an empty folder.
set -eu

"$PROGRAM" init db > /dev/null
printf 'transaction ana\nwrite scene/1 dawn\nend\n' > ana
test "$("$PROGRAM" submit db ana)" = 'ana is in batch 1.'
test "$("$PROGRAM" show db scene/1)" = 'scene/1@0'
"$PROGRAM" commit db | grep -q '^Batch 1: 1 accepted, 0 rejected'
test "$("$PROGRAM" show db)" = 'scene/1@1 dawn'

# Whatever has taken a report's place is named as damage.
for replace in 'mkdir db/reports/1' 'mkfifo db/reports/1' 'ln -s 1 db/reports/1' \
  'rmdir db/reports; touch db/reports'; do
  rm -r db/reports
  mkdir db/reports
  eval "$replace"
  code=0
  "$PROGRAM" report db > out 2> error || code=$?
  test "$code $(cat out error)" = "2 reorder: the database's file reports/1 is damaged or missing"
done

# A copy that's made of hard links goes its own way.
"$PROGRAM" init data > /dev/null
printf 'transaction ana\nwrite call/mara 06:00\nend\n' | "$PROGRAM" submit data > /dev/null
"$PROGRAM" commit data > /dev/null
cp -al data trial
printf 'transaction ben\nwrite x 1\nend\n' | "$PROGRAM" submit data > /dev/null
printf 'transaction cyrus\nwrite y 22\nend\n' | "$PROGRAM" submit trial > /dev/null
for folder in data trial; do "$PROGRAM" commit $folder > /dev/null; done
test "$("$PROGRAM" show data)" = "$(printf 'call/mara@1 06:00\nx@2 1')"
test "$("$PROGRAM" show trial)" = "$(printf 'call/mara@1 06:00\ny@2 22')"
