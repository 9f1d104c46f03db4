#!/bin/sh
# Tries the built program, $PROGRAM, on a real disk. It runs in an empty folder.
set -eu

"$PROGRAM" init db > /dev/null
printf 'transaction ana\nwrite scene/1 dawn\nend\n' > ana
test "$("$PROGRAM" submit db ana)" = 'ana is in batch 1.'
test "$("$PROGRAM" show db scene/1)" = 'scene/1@0'
"$PROGRAM" commit db | grep -q '^Batch 1: 1 accepted, 0 rejected'
test "$("$PROGRAM" show db)" = 'scene/1@1 dawn'
