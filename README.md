# reorder

`reorder` is a small database for records that many people change at once, such as tomorrow's
shooting schedule on a film. Each person submits a *transaction*, which says what they read and what
they want to write. Taking those as they come would reject anyone whose read had just been
overwritten. `reorder` collects them into a *batch* instead, and puts readers ahead of whoever
overwrites what they read. Where that makes a cycle, someone has to lose, and the report says who
and why.

## Running it

From the top of this project, build the program, make a database and load a schedule:

    stet build -o reorder
    ./reorder init data
    ./reorder submit data examples/schedule.txt
    ./reorder commit data

Each record now has *version* 1, the number of the batch that last wrote it. A record that doesn't
exist has version 0. Five assistant directors look up what they need with `./reorder show data`, and
write the transactions in examples/changes.txt:

    # The assistant directors' changes, in the order that they arrive.
    transaction ana-diner-closes
      read location/diner@1
      write location/diner open until 16:00
    end

    transaction ben-scene-14-earlier
      read location/diner@1
      read scene/14@1
      write scene/14 13:00 in the diner
    end

    # These two each rely on what the other changes.
    transaction cy-mara-later
      read scene/12@1
      write cast/mara called at 08:30
    end

    transaction di-scene-12-earlier priority 1
      read cast/mara@1
      write scene/12 08:00 on the rooftop
    end

    # Eli looked before the rooftop was booked.
    transaction eli-books-rooftop
      read location/rooftop@0
      write location/rooftop open from 10:00
    end

Submit them, and commit the batch:

    ./reorder submit data examples/changes.txt
    ./reorder commit data

The commit prints:

    Batch 2: 3 accepted, 2 rejected. First-come validation would accept 2.

    Order:
      1. ben-scene-14-earlier (first-come would reject it)
      2. ana-diner-closes
      3. di-scene-12-earlier (first-come would reject it)

    Rejected:
      cy-mara-later would close a cycle: cy-mara-later -> di-scene-12-earlier -> cy-mara-later
        cy-mara-later (priority 0) read scene/12, which di-scene-12-earlier writes
        di-scene-12-earlier (priority 1) read cast/mara, which cy-mara-later writes
      eli-books-rooftop is stale: it read location/rooftop@0, which is now location/rooftop@1

Ben goes ahead of Ana, so what he read about the diner is still true. Cy and Di can't both go first,
and Di has the higher priority. Eli's read is *stale*, since the record has another version now. To
try again, Cy and Eli read the records afresh and submit under the same names.

## Commands

| Command | What it does |
|-|-|
| `init DATABASE` | Makes an empty database in that folder, unless there's one already |
| `submit DATABASE [SCRIPT]` | Adds the transactions in a file, or in standard input, to the open batch |
| `withdraw DATABASE NAMES...` | Takes those transactions out of the open batch, or none if any isn't in it |
| `preview DATABASE` | Prints what a commit would do now |
| `commit DATABASE` | Orders the open batch, commits it durably and prints the report |
| `report DATABASE [BATCH]` | Prints the report on that batch again, or on the latest |
| `show DATABASE [KEYS...]` | Prints those records, or all of them, as `KEY@VERSION VALUE` |
| `list DATABASE GROUPS...` | Prints each group as `GROUP@STAMP`, and then its records, all as of one moment |

Commands may run at the same time. Put `--` before an argument that starts with a dash. The exit
code is 0 for success, even if a commit rejects someone, 1 for a request that's refused, 2 for a
wrong command line or a problem with a file, and 3 if the command was carried out but its output was
lost.

## Transactions

A transaction begins with `transaction NAME` or `transaction NAME priority NUMBER`, and finishes
with `end`. Each line between is `read KEY@VERSION`, `scan GROUP@STAMP`, `write KEY VALUE` or
`delete KEY`. A file of transactions is a *script*. Names and keys are single words, and a value is
the rest of its line. A line that begins with `#` is a comment.

A transaction's *standing* is its priority, which is 0 if it's left out, plus the times that its
name has been rejected since it was last accepted. Transactions are admitted from the highest
standing down, with ties in order of arrival, and one that would close a cycle with those already
admitted is rejected.

When accepted transactions write or delete the same record, the higher standing goes later, and so
has the *last word*. But reads and scans come first. If Ana has read a record that Di writes, Ana
goes ahead of Di, even if that gives Di the last word. Where standings and reads pull against each
other, so that each of several would have to go after the rest, they are a *knot*. A knot gets a
*fair* order whenever it has one, which keeps its reads and scans true and leaves each of its
records to a writer of the highest standing. NOTES.md has the exact rules.

## Groups

A *group* is written like a key and ends with `/`. It holds every record whose key begins with it.
Its *stamp* is `VERSION:COUNT`, the highest version among its records and how many they are, or
`0:0` if it's empty. A `scan` gives the stamp that `list` printed, and relies on the whole group as
a `read` does on one record, so it's stale if the stamp has changed. That prevents a double booking,
as in examples/bookings.txt:

    # Ana and Ben each listed the diner's bookings, and found 14:00 free.
    transaction ana
      scan booking/diner/@0:0
      write booking/diner/14/scene-20 the proposal
    end

    transaction ben
      scan booking/diner/@0:0
      write booking/diner/14/scene-21 the robbery
    end

    # Cy relies on 16:00 alone.
    transaction cy
      scan booking/diner/16/@0:0
      write booking/diner/16/scene-22 the getaway
    end

Try it in a new database:

    ./reorder init diner
    ./reorder list diner booking/diner/
    ./reorder submit diner examples/bookings.txt
    ./reorder commit diner

The commit prints:

    Batch 1: 2 accepted, 1 rejected. First-come validation would accept 2.

    Order:
      1. ana
      2. cy

    Rejected:
      ben would close a cycle: ben -> ana -> ben
        ben (priority 0) scanned booking/diner/, where ana writes booking/diner/14/scene-20
        ana (priority 0) scanned booking/diner/, where ben writes booking/diner/14/scene-21

Narrower groups cost fewer rejections. A batch accepts at most one of those who scan a group and
write in it, so Ben would have lost whichever hour he booked.

## Limits

**The last word**
- A report doesn't say when an accepted write is overwritten in its own batch. Whoever is later in
  the order wins, and between equal standings that isn't always the later to arrive.
- Stale rejections raise a name's standing for the last word too.
- A script that's sent again after its commit is a new request, and can undo the last word.
- A knot with no fair order may end differently once it has over 1,000 members.

**Names and keys**
- Keys are compared byte by byte. Two spellings of an accent, or an invisible U+00AD, U+200C or
  U+200D, make different records that look alike.
- A script is refused if a name, a key or a group has an *odd space*, such as a pasted no-break
  space.

**Files and backups**
- Use a database from one machine. On a network share, the lock may not keep out other machines.
- Keep nothing else in its folder. A stranger's file named `log.0` or `log.1` may be deleted.
- A symbolic link in place of one of the database's files, or of `reports`, is refused. A link to
  the folder itself is fine.
- Don't replace the files in the folder while a command runs, since it may overwrite or damage them.
- Restore a backup whole, into an empty folder. An old copy of the file `head` can go unnoticed if
  it's at most one commit behind, and then undoes whatever was done since. After that, even an empty
  `commit` can delete the only log, which holds all the records.
- Version numbers are used again after a restore, so an earlier read or scan can pass though its
  records differ. Look them up afresh.
- A database from an earlier build opens as it is. But a build from before scans may refuse one that
  this build has used, so give everyone this build.

**Size and speed, as measured on one ordinary machine**
- Each command reads the whole database into memory, which takes up to 2 seconds and 900 MB for two
  million short records. Other commands wait for a commit.
- A million transactions with no cycles commit in about 4 seconds, or in 10 to 30 if they're all in
  knots of 1,000.
- Where cycles reject much of a batch, the time can be quadratic. 10,000 such transactions take
  under a second, and 100,000 can take a minute.
- A batch has no limit on its size, and every cycle is printed whole. If 5,000 transactions each
  lose to a chain of 5,000, the report is 1.5 GB and needs 3 GB of memory. If a report doesn't fit,
  stop the `commit`, and `withdraw` some of the batch.

## What's proved, checked and tested

**Checked on every commit.** A *plan* is a batch's order and the reason for each rejection. The
search that makes one is only tested, so each plan is checked before anything is saved. It's proved
that no commit skips the check, and that a plan which passes keeps these rules (src/rules.stet and
src/guarantees.stet):
- At its place in the order, every accepted transaction's reads are still true, and each group that
  it scanned holds exactly the records that it held at any earlier time when it had that stamp.
- A batch with no stale reads or scans and no cycles loses nobody.
- No transaction rejected for a cycle could be added back, in any order. Its cycle is real, and each
  of the others in it is accepted, and has a higher standing or an equal one and arrived earlier.
- Each transaction gets one verdict, and one that's rejected as stale really is.

It's also proved that all plans which pass accept the same transactions, so the last word can't
change who is accepted.

**Proved** (src/database.stet, src/groups.stet, src/report.stet and src/main.stet):
- `submit` only succeeds if each of its transactions was handed over to be saved, or is in the open
  batch already. It adds nothing else, a refused script saves nothing, and no two in a batch share a
  name.
- `withdraw` takes out just those it names. It's refused, and saves nothing, just when one of them
  isn't in the open batch.
- A commit leaves each record just as running the accepted transactions in order would. It adds one
  to each rejected name's count of rejections, and clears each accepted name's. No other command
  changes a record or a count.
- The report that `commit` keeps and prints gives the whole of the plan that it commits, and is
  right about first-come validation.
- The stamp that's worked out for a group is its records' highest version and their number.
- No command prints its result until saving has finished. Each opens at most one folder, and only
  changes files through that.

These proofs are about commands that don't panic, and don't cover restoring a backup. They start
from a script that has been read and a database that has been loaded, and stop where a change or a
report is handed to src/storage.stet.

**Only tested.** The tests show that:
- The search finds a plan that passes, in the order that NOTES.md gives, and with the right last
  words. It's compared with a slow model, except for knots of over 1,000, which have tests of their
  own. If it ever found no plan, `commit` would panic and save nothing.
- What's confirmed survives, and nothing is half saved, when a kill, a power cut or a disk error is
  simulated at each file operation.
- A file that's changed, cut short, missing or swapped for another of the database's is reported,
  and so is a `head` that's two or more commits old. A report on the same batch number from another
  copy of the database isn't noticed.
- Commands that run at once act as if they took turns. Each finishes where it began if its folder is
  renamed or a link to it is repointed, and a copy that's made of hard links is a database of its
  own.
- Scripts are read rightly, odd spaces are found, and receipts, errors, `preview`, `report`, `show`
  and `list` print what they should.
- The parts work together. Drawn histories of many batches go through both the commands and a model
  that shares no code with them (src/model.tests).

`stet prove` checks the proofs, and `stet test --scripts` runs the tests.
