# Reviews

## 2027-01-08, at cb0922b

### Bugs, worst first

**1. The lowest standing gets the last word, though every record could go to its highest writer.**
Submit this to a new database, and commit:

    transaction ana priority 7
      read weather@0
      write sheet ana
    end
    transaction ben priority 5
      write call/mara 07:00
      write sheet ben
    end
    transaction di
      write call/mara 09:00
      write weather rain
    end
    transaction cy priority 9
      write sheet cy
    end

- Right: `call/mara` is Ben's 07:00. The order ana, di, ben, cy keeps Ana's read true, and leaves each
  record to its highest writer. One wait has to give way. Ana's for Ben decides nothing, since Cy
  overwrites `sheet` either way, and NOTES.md says that "one that can't have the last word anyway
  doesn't take it from the next highest".
- Seen: the order is ben, ana, di, cy, and `call/mara` is Di's 09:00, with no warning. That's the
  ticket's own complaint, and neither Ben nor Di read anything. It's the same if Ana writes
  `call/mara` too.
- The program does follow the two rounds in NOTES.md, so it's the promise there that's broken. In 6
  of 3,000 random batches a record went to a lower standing, though some order avoided that for all.

**2. One transaction, which is rejected, turns a commit of 0.7 seconds into one of over two minutes.**
Submit what this prints to a new database, and commit:

    awk 'BEGIN {
      for (i = 0; i < 100000; i++) {
        print "transaction t" i " priority " i * 7 % 1000
        print "read s" i % 3 "@0\nwrite s" (i % 3 + 1) " v\nwrite sheet v\nend"
      }
      print "transaction x priority -1\nread sheet@0\nwrite s0 v\nend"
    }'

- Right: seconds. The ticket asks for that where 100,000 transactions with a thousand priorities all
  write one record. Without x the batch has no cycle and takes 0.7 seconds. x has the lowest standing,
  and loses a cycle of two.
- Seen: 100,000 accepted and x rejected, after 131 seconds. Two like it, with random priorities, were
  stopped at 150. 25,000 take 3.5 seconds, and 50,000 take 26.
- It's older than the last ticket: 74890f7 takes 3.8 seconds for 25,000. README.md warns of quadratic
  time, but its worst figure is 52 seconds, and it doesn't say that one transaction is enough.

**3. Minor: a folder that's spelled `data/.` is refused.** `preview data/.` should work, as `data/` and
`.` do. It exits with 2, and says that the path is invalid. `init new/.` fails in the same way, and
leaves an empty folder.

### For the owner to decide
Each of these was seen. They follow from README.md or NOTES.md, but could hurt a user.
- **Reading a record costs the last word on it.** Ana (5) reads and writes `call/mara`, and Di (0) just
  writes it. Di's value stands, and the report doesn't say so. This is the open question in NOTES.md.
- **One more bystander can change who has the last word.** Ana (5) reads `weather` and writes
  `call/mara`. Di (0) writes `call/mara` and `sheet`, Zed (-1) `weather` and `notes`, and Flo (1) `notes`
  and `sheet`. Boss (9) reads and writes `sheet`. With 995 others (-2) who only write `sheet`, Ana's
  value stands. With 996 the knot is over 1,000, and Di's does. No other record differs.
- **An old `head` loses confirmed work without a warning.** One from before the latest `submit` drops
  that submission. With the one from `init` put back after batch 1, `show` prints nothing, and a
  `commit` that has "nothing to commit" deletes the log, which was the only copy of the records.
- **Restoring a backup uses version numbers again.** List a group at batch 2, restore batch 1, and commit
  another value for its record. The old read and the old scan are both accepted, though the value that
  they saw has gone. README.md now says so.
- **Some invisible characters aren't odd spaces.** A key with a soft hyphen (U+00AD), U+200C or U+200D
  is accepted, and makes a second record that looks like the first.

### Tried, with nothing else found
- 3,020 random batches, with scans, deletes, retries, withdrawals, ties and extreme priorities, against
  a new model of NOTES.md. They had about 2,000 knots, four of them over 1,000. Every order and record
  agreed, and so did `preview`, `commit` and `report`.
- Six directors at once, with some 700 commands killed. Nothing confirmed was lost, nothing was half
  saved, and nothing withdrawn was committed.
- Files cut short, a linked folder and linked files, one database inside another, pipes as scripts, the
  program's output as its input, and output to a full disk.
- Keywords and # as keys and values, CR LF, byte-order marks, odd Unicode, and numbers at their limits.
- A million writers of one record (9 seconds), 250,000 knots of two (2), a thousand writers of the same
  thousand records (1), and 100,000 in a random tangle (67).

## 2027-01-08, at 2788c5b
This looked where the review above didn't. The code hasn't changed, so its three bugs still stand.

### Bug

**4. A commit whose folder is replaced destroys the database that takes its place, and reports success.**
This is worse than the three above, since confirmed work is lost. Here the day's folder is put away,
and a new one started, while a commit of two seconds or so is running:

    awk 'BEGIN {
      for (i = 0; i < 1000000; i++) print "transaction t" i "\nwrite sheet " i "\nend"
    }' > big
    reorder init data; reorder submit data big > /dev/null
    reorder commit data > out &
    sleep 0.5; mv data monday; reorder init data
    printf 'transaction ana\nwrite call/mara 06:00\nend\n' | reorder submit data
    reorder commit data; wait $!
    reorder show data call/mara sheet

- Right: `call/mara@1 06:00` and `sheet@0`. Ana's commit was confirmed, and rules 6 and 7 in NOTES.md
  say that it's kept. The first commit should either finish in `monday`, or fail and change nothing.
- Seen: every command exits with 0, and it prints `call/mara@0` and `sheet@1 999999`. Ana's record and
  her batch's report have gone without a warning. In `monday`, the million are still uncommitted.
- If each of the million writes a record of its own, the commit still exits with 0, but `data` is then
  refused, since "log.1 is damaged or missing", and nothing repairs it (three times out of three).
- The same damage is done if `data` is a link that's pointed at another database during the commit, or
  if a backup is moved into its place. A backup that's copied into a new, empty `data`, as README.md
  advises, is left with the million's `sheet`, so the restore is silently undone.

### For the owner to decide
Each of these was seen.
- **Using a hard-linked copy ruins the original.** After `cp -al data trial`, submit one transaction to
  `data` and another to `trial`. Both are confirmed, and `data` is then refused as damaged. A backup
  that's made or restored with hard links is such a copy, and README.md doesn't warn of it.
- **Stale reads earn the last word.** After `di` is rejected as stale six times, an unrelated change
  under that name at priority 0 overwrites Ana's at 5. The report doesn't show an accepted standing.
- **Sending a script again can undo the last word.** Di (0) loses `call/mara` to Ana (5). If Di sends
  it again, unsure that it arrived, just after the commit, the next batch puts her 09:00 back.
- **An accent can double-book.** Ana scans and books `booking/café/` with U+00E9, and Ben with `e` and
  U+0301. Both are accepted, and `show` prints two keys that look the same.
- **A value with a right-to-left mark (U+200F) is refused,** as "a control character". Pasted Hebrew or
  Arabic may have one.
- **A stranger's file named `log.0` is deleted** without a warning, if it's put in the folder after
  `init` and isn't the log in use.
- **Two batches with no cycles are slower than README.md suggests.** The `many-knots` batch of
  test/last-word.sh took 4.3 seconds, where it says under 2. A million like it took 43, where it gives 7
  for a million, and 74890f7 previews them in 2.4. And 2,000 who each scan and write in a group that's
  one level deeper than the last took 14 seconds to preview.

### Tried, with nothing else found
- 3,860 errors (EIO, ENOSPC, EINTR, EACCES) injected into the built program's system calls, one at a
  time, over twelve commands. Each change was whole or absent, the exit code agreed, and a retry worked.
- 150 random histories that were handed from e305cdd to 343b609, 74890f7 and this build, against this
  build alone. Verdicts and records agreed. An older build read a newer database rightly or refused it.
- Two batches of a million with no contest print what 74890f7 does, as quickly.
- A report of 4.5 GB and a value of 2.3 GB, saved and read back.
- Commits among up to 32 busy submitters or 16 readers. Nobody waited over 6 seconds.
- SIGINT, SIGTERM and SIGHUP during a slow commit, and then `withdraw`. Closed input and output.
- 100 backups by `cp -r` during commits, which all opened.
- Names like `--`, `-h` and `help`, odd batch numbers, and folders with `..`, `/./`, a line break or
  bytes that aren't UTF-8.
- 100,000 bookings with wide and narrow scans, and 100,000 transfers (under 3 seconds each).
