# Reviews

## 2027-01-08, at cb0922b

### Bugs, worst first

**1. The lowest standing gets the last word, though every record could go to its highest writer.**
Submit this to a new database, and commit:

    transaction ana priority 7
      read weather@0
      write sheet ana
    end
    transaction ben priority 5
      write call/mara 07:00
      write sheet ben
    end
    transaction di
      write call/mara 09:00
      write weather rain
    end
    transaction cy priority 9
      write sheet cy
    end

- Right: `call/mara` is Ben's 07:00. The order ana, di, ben, cy keeps Ana's read true, and leaves each
  record to its highest writer. One wait has to give way. Ana's for Ben decides nothing, since Cy
  overwrites `sheet` either way, and NOTES.md says that "one that can't have the last word anyway
  doesn't take it from the next highest".
- Seen: the order is ben, ana, di, cy, and `call/mara` is Di's 09:00, with no warning. That's the
  ticket's own complaint, and neither Ben nor Di read anything. It's the same if Ana writes
  `call/mara` too.
- The program does follow the two rounds in NOTES.md, so it's the promise there that's broken. In 6
  of 3,000 random batches a record went to a lower standing, though some order avoided that for all.

**2. One transaction, which is rejected, turns a commit of 0.7 seconds into one of over two minutes.**
Submit what this prints to a new database, and commit:

    awk 'BEGIN {
      for (i = 0; i < 100000; i++) {
        print "transaction t" i " priority " i * 7 % 1000
        print "read s" i % 3 "@0\nwrite s" (i % 3 + 1) " v\nwrite sheet v\nend"
      }
      print "transaction x priority -1\nread sheet@0\nwrite s0 v\nend"
    }'

- Right: seconds. The ticket asks for that where 100,000 transactions with a thousand priorities all
  write one record. Without x the batch has no cycle and takes 0.7 seconds. x has the lowest standing,
  and loses a cycle of two.
- Seen: 100,000 accepted and x rejected, after 131 seconds. Two like it, with random priorities, were
  stopped at 150. 25,000 take 3.5 seconds, and 50,000 take 26.
- It's older than the last ticket: 74890f7 takes 3.8 seconds for 25,000. README.md warns of quadratic
  time, but its worst figure is 52 seconds, and it doesn't say that one transaction is enough.

**3. Minor: a folder that's spelled `data/.` is refused.** `preview data/.` should work, as `data/` and
`.` do. It exits with 2, and says that the path is invalid. `init new/.` fails in the same way, and
leaves an empty folder.

### For the owner to decide
Each of these was seen. They follow from README.md or NOTES.md, but could hurt a user.
- **Reading a record costs the last word on it.** Ana (5) reads and writes `call/mara`, and Di (0) just
  writes it. Di's value stands, and the report doesn't say so. This is the open question in NOTES.md.
- **One more bystander can change who has the last word.** Ana (5) reads `weather` and writes
  `call/mara`. Di (0) writes `call/mara` and `sheet`, Zed (-1) `weather` and `notes`, and Flo (1) `notes`
  and `sheet`. Boss (9) reads and writes `sheet`. With 995 others (-2) who only write `sheet`, Ana's
  value stands. With 996 the knot is over 1,000, and Di's does. No other record differs.
- **An old `head` loses confirmed work without a warning.** One from before the latest `submit` drops
  that submission. With the one from `init` put back after batch 1, `show` prints nothing, and a
  `commit` that has "nothing to commit" deletes the log, which was the only copy of the records.
- **Restoring a backup uses version numbers again.** List a group at batch 2, restore batch 1, and commit
  another value for its record. The old read and the old scan are both accepted, though the value that
  they saw has gone. README.md now says so.
- **Some invisible characters aren't odd spaces.** A key with a soft hyphen (U+00AD), U+200C or U+200D
  is accepted, and makes a second record that looks like the first.

### Tried, with nothing else found
- 3,020 random batches, with scans, deletes, retries, withdrawals, ties and extreme priorities, against
  a new model of NOTES.md. They had about 2,000 knots, four of them over 1,000. Every order and record
  agreed, and so did `preview`, `commit` and `report`.
- Six directors at once, with some 700 commands killed. Nothing confirmed was lost, nothing was half
  saved, and nothing withdrawn was committed.
- Files cut short, a linked folder and linked files, one database inside another, pipes as scripts, the
  program's output as its input, and output to a full disk.
- Keywords and # as keys and values, CR LF, byte-order marks, odd Unicode, and numbers at their limits.
- A million writers of one record (9 seconds), 250,000 knots of two (2), a thousand writers of the same
  thousand records (1), and 100,000 in a random tangle (67).
