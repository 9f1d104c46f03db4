#!/bin/sh
# While a million transactions are being committed, their folder is put away or its link is
# repointed, and a new database takes its name. The commit has to finish where it began.
set -eu

"$PROGRAM" init million > /dev/null
awk 'BEGIN { for (i = 0; i < 1000000; i++) print "transaction t" i "\nwrite sheet " i "\nend" }' \
  | "$PROGRAM" submit million > /dev/null

# $1 makes `data` from the folder `monday`, and $2 frees that name again.
try_replacing() {
  rm -rf data monday tuesday out
  cp -r million monday
  eval "$1"
  "$PROGRAM" commit data > out &
  commit=$!
  while flock -n data true && kill -0 "$commit"; do sleep 0.01; done
  sleep 0.3

  eval "$2"
  "$PROGRAM" init data > /dev/null
  printf 'transaction ana\nwrite call/mara 06:00\nend\n' | "$PROGRAM" submit data > /dev/null
  "$PROGRAM" commit data > /dev/null
  wait "$commit"

  echo 'call/mara@1 06:00' > expected
  "$PROGRAM" show data | diff expected -
  "$PROGRAM" report data | grep -q '^Batch 1: 1 accepted'
  test "$("$PROGRAM" show monday)" = 'sheet@1 999999'
  "$PROGRAM" report monday | cmp out -
}

try_replacing 'mv monday data' 'mv data monday'
try_replacing 'ln -s monday data' 'mkdir tuesday; ln -sfn tuesday data'
