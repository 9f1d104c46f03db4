# Notes

## Open questions about the spec
None.

## Rules that must always hold
1. At an accepted transaction's place in the order, everything that it read is still true, and each
   group that it scanned holds exactly the records that `list` printed with that stamp.
2. A batch with no stale reads or scans and no cycles loses nobody. A cycle may mix reads and scans.
3. No transaction that's rejected for a cycle could be added back without creating one. The cycle
   that's printed for it is real, and has nobody of lower standing.
4. Every transaction in a batch gets one verdict, unless it's withdrawn. After the commit, every
   record is just what running the accepted ones, whole and in the printed order, would leave.
5. Who has the last word never changes who is accepted or rejected.
6. A knot leaves each record to a writer of the highest standing whenever its reads and scans allow
   that for all of its records, whatever its size and whatever clashes the batch has elsewhere.
7. What a command has confirmed survives a crash, a power cut and any command that runs at the same
   time. No batch is ever half saved.
8. A transaction whose withdrawal was confirmed is never committed unless it's submitted again.
   Withdrawing changes no record, no count of rejections and no other transaction.
9. A command never changes or damages a database other than the one that it was run on.

## Other rules that a user would notice

### The order, and knots
An accepted transaction *waits* for the accepted ones who read or scanned what it writes, and for
those of lower standing who write or delete a record that it does. Equal standings add no wait. Each
place in the order goes to the earliest arrival that has nobody left to wait for.

Those whose waits lead from each to all the others are a knot. Only a wait for a lower standing,
between two in one knot, ever gives way. These steps decide which do, and src/knots.stet has the
same numbers.

1. A knot of over 1,000 is lined up from the back. Each turn goes to the highest standing, and then
   the latest arrival, whose reads and scans nobody who's left overwrites. Those of different
   standing write each record in that order. This can give up a wait that might have been kept.
2. In a knot of up to 1,000, the waits are granted in two rounds, each from the highest standing
   down, with ties in order of arrival. In the first, a transaction gets all of its waits on a
   record, or none if one would close a cycle. In the second, it gets each other wait that closes no
   cycle.
3. A knot that has left a record to a lower standing than its highest accepted writer is lined up
   from the back afresh. This time nobody gets a turn before one of the highest writers of each
   record that it writes, unless it's one itself or there's one outside the knot. If that gets
   stuck, the first order stands.
4. Otherwise a knot of over 1,000 takes the new line. In a smaller one, each record's last writer in
   that line gets its waits on that record, and the two rounds are then run afresh.

### Verdicts
- Standing breaks cycles, so one transaction can cost several of lower standing their places, and
  first-come validation may then accept more.
- Every read and scan is of the records as they were before the batch, wherever its line is.
  Staleness is judged at the commit. A version that doesn't exist yet is stale too, and so is a
  stamp that no group could have, such as `0:3`.
- A read of version 0 is true whenever the record is missing, even if it has existed in between.
  Likewise a scan isn't made stale by a record that has come and gone.
- Conflicts go by key and not by value, so writing the value that's already there still counts. So
  does deleting a missing record from a group that someone else scanned.
- A rejection shows one stale read, one stale scan or one cycle, which may not be the only one or
  the shortest. Where a read and a scan would both do, it shows the read.

### Scripts
- A script joins the batch whole or not at all. It's refused if a transaction has no `end`, reads a
  record twice, writes one twice or scans a group twice, or if two have the same name.
- Sending a transaction again while its batch is open changes nothing, whatever the order of its
  lines. One with that name and another priority, or other reads, scans or writes, is refused. Once
  it's withdrawn, its name may come back with any contents, as the latest arrival.
- A key has no @. `read`, `write`, `delete` and `show` always mean one record, even if its key ends
  with `/`. A value can't be empty, and loses the blanks around it.
- Scripts are UTF-8. Outside comments they have no control characters but tabs, and none that change
  the direction of text, such as U+202E. A value alone may have the marks U+200E, U+200F and U+061C,
  as pasted Hebrew or Arabic does, and they're printed unchanged.
- A line ends with LF or CR LF. Any other line break between two pieces of text is refused, even in
  a comment.
- An odd space is any Unicode white space but a space or a tab, or U+200B, U+2060 or U+FEFF. The
  exact key of a record that exists when the script is submitted may have one, so that the record
  stays within reach. A name or a scanned group never may.
- A script is refused for its first odd space only if it has no other mistake, and before its names
  are compared with the open batch. That goes for a transaction that's in the batch already, too.
  The message gives the line's number and the character's code.

### Commands
- A batch stays open until someone runs `commit`. Committing an empty one does nothing, so it keeps
  its number, even if it's empty because everyone was withdrawn.
- `submit` finds its database before it reads the script. If there's none yet, it looks again after.
- Anyone may withdraw any transaction, and the rest keep their order of arrival. A name that's given
  twice counts once, at its first place. `withdraw` never plans the batch, so it works on any.
- `list` checks its groups before it looks for the database. It and `show` allow odd spaces.
- `/` is the group of the keys that begin with a slash. No group holds every record.

### Files
- If the disk fails while a change is being saved, all or none of it may be there. `preview` and
  `report` show which.
- A damaged database is refused, and nothing repairs or changes it. A folder that has log.0, log.1
  or reports but no head counts as one, so `init` refuses it too.
- If there's a report for the batch after the open one, the head is out of date, and every command
  but `init` refuses the database as damaged. A report for the open batch itself is what an
  interrupted commit leaves, and does no harm.
- Each batch's report is kept forever.
- Directors protect the folder rather than its files. Each new log or report gets its maker's
  default permissions, so to share the folder, use a umask that lets the group write.
