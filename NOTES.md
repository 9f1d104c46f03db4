# Notes

## Open questions about the spec
None.

## Rules that must always hold
1. Everything that an accepted transaction read is still true at its place in the chosen order.
2. A batch with no stale reads or scans and no cycles loses nobody. A cycle may mix reads and scans.
3. No transaction that's rejected for a cycle could be added back without creating one, and the
   cycle that's printed for it is real.
4. Nobody loses a cycle to a transaction of lower standing.
5. Every transaction in a batch gets one verdict, unless it's withdrawn. All of an accepted one's
   writes are made, and none of a rejected one's.
6. What a command has confirmed survives a crash or a power cut, and no batch is ever half saved.
7. Directors who submit at the same time never lose each other's transactions.
8. A transaction whose withdrawal was confirmed is never committed unless it's submitted again, even
   after a crash or with a commit running at the same time.
9. Withdrawing changes no record, no count of rejections and no other transaction.
10. At an accepted transaction's place in the order, each group that it scanned holds exactly the
    records that `list` printed with that stamp: none added, changed or gone.
11. Who has the last word never changes who is accepted or rejected. Reads and scans come first, and
    nobody is rejected to give another the last word.
12. After a commit, every record is just what running the accepted transactions in the printed order
    would leave.
13. A command never changes or damages a database other than the one that it was run on.
14. A knot leaves each record to a writer of the highest standing whenever its reads and scans allow
    that for all of its records, whatever its size and whatever clashes the batch has elsewhere.

## Other rules that a user would notice
- A batch stays open until someone runs `commit`. Committing an empty one does nothing.
- Priority and past rejections are added, so a transaction that keeps losing wins in the end.
- A retry is known by its name. Every rejection counts, for a stale read as well as for a cycle, and
  the count starts again once that name is accepted.
- Standing breaks cycles, so one transaction can cost several of lower standing their places, and
  first-come validation may then accept more.
- Each place in the order goes to the earliest arrival that has nobody left to wait for. An accepted
  transaction waits for the accepted ones who read or scanned what it writes, and for those of lower
  standing who write or delete a record that it does.
- Accepted transactions whose waits lead from each to all the others are a *knot*. Only a wait for a
  lower standing, between two in one knot, ever gives way.
- In a knot of up to 1,000, those waits are granted in two rounds, each from the highest standing
  down, with ties in order of arrival. In the first, a transaction gets all of its waits on a record,
  or none if one would close a cycle. So one that can't have the last word anyway doesn't take it from
  the next highest. In the second, it gets each other wait that closes no cycle.
- That would be too slow for a larger knot, so it's lined up from the back. Each turn goes to the
  highest standing, and then the latest arrival, whose reads and scans nobody who's left overwrites.
  Those of different standing write each record in that order. This can give up a wait that might have
  been kept, but the knot's last turn goes to the highest who can have it.
- If those rules leave a record to a lower standing than its highest accepted writer, that knot is
  lined up from the back again. This time nobody gets a turn before one of the highest writers of each
  record that it writes, unless it's one itself or there's one outside the knot. If that gets stuck, the
  first order stands. Otherwise a knot of over 1,000 takes the new line. In a smaller one, each record's
  last writer in the line gets its waits on that record, and the two rounds are then run afresh.
- A script joins the batch whole or not at all. It's refused if a transaction has no `end`, reads a
  record twice, writes one twice or scans a group twice, or if two have the same name.
- Sending a transaction again while its batch is open changes nothing, whatever the order of its
  lines. One with that name and another priority, or other reads, scans or writes, is refused. Once
  it's withdrawn or the batch is committed, sending it again is a new request.
- A batch has no limit on its size, and every cycle is printed whole. The way out of a batch that's
  too large to explain is `withdraw`, which never plans it.
- `withdraw` takes out everyone it names or nobody, and the rest keep their order of arrival. A name
  that's given twice counts once, at its first place. Anyone may withdraw any transaction.
- A batch with everyone withdrawn is empty, and keeps its number.
- Every read and scan is of the records as they were before the batch, wherever its line is.
  Staleness is judged at the commit. A version that doesn't exist yet is stale too, and so is a stamp
  that no group could have, such as `0:3`.
- Conflicts go by key and not by value, so writing the value that's already there still counts. So
  does deleting a missing record from a group that someone else scanned.
- A read of version 0 is true whenever the record is missing, even if it has existed in between.
  Likewise a scan isn't made stale by a record that has come and gone.
- `/` is the group of the keys that begin with a slash. No group holds every record.
- `list` checks its groups before it looks for the database, and allows odd spaces, as `show` does. A
  scan never allows one, even if its group is the exact key of a record.
- Keys are compared byte by byte, and have no @. A value can't be empty, and loses the blanks around
  it. Scripts are UTF-8, with no control characters but tabs outside comments.
- A line ends with LF or CR LF. Any other line break between two pieces of text is refused, even in a
  comment.
- A script is refused for its first odd space only if it has no other mistake, and before its names
  are compared with the open batch. That goes for a transaction that's in the batch already, too.
- A rejection shows one stale read, one stale scan or one cycle, which may not be the only one or the
  shortest. Where a read and a scan would both do, it shows the read.
- If the disk fails while a change is being saved, all or none of it may be there. `preview` and
  `report` show which.
- A damaged database is refused and left as it is. Nothing repairs it. A folder that has log.0,
  log.1 or reports but no head counts as one, so `init` refuses it too.
- `submit` finds its database before it reads the script. If there's none yet, it looks again after.
- The folder may be reached through a symbolic link, but a link in place of one of its own files, or
  of `reports`, is refused. It could lead into another database.
- Each batch's report is kept forever.
- Directors work on one machine, and protect the folder rather than its files. Each new log or report
  gets its maker's default permissions, so to share the folder, use a umask that lets the group write.
