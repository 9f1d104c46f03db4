# reorder

An optimistic storage engine that collects transactions into batches, and chooses each batch's order
to save those that first-come validation would reject. Readers go ahead of whoever overwrites what
they read. Where that makes a cycle, priority and past rejections decide who loses.

## Running it

`stet build -o reorder` builds it. Here five assistant directors change tomorrow's schedule:

    ./reorder init data
    ./reorder submit data examples/schedule.txt
    ./reorder commit data
    ./reorder submit data examples/changes.txt
    ./reorder commit data

The second commit prints:

    Batch 2: 3 accepted, 2 rejected. First-come validation would accept 2.

    Order:
      1. ben-scene-14-earlier (first-come would reject it)
      2. ana-diner-closes
      3. di-scene-12-earlier (first-come would reject it)

    Rejected:
      cy-mara-later would close a cycle: cy-mara-later -> di-scene-12-earlier -> cy-mara-later
        cy-mara-later (priority 0) read scene/12, which di-scene-12-earlier writes
        di-scene-12-earlier (priority 1) read cast/mara, which cy-mara-later writes
      eli-books-rooftop is stale: it read location/rooftop@0, which is now location/rooftop@1

| Command | What it does |
|-|-|
| `init DATABASE` | Makes an empty database in that folder, unless there's one already |
| `submit DATABASE [SCRIPT]` | Adds the transactions in a file, or in standard input, to the open batch |
| `withdraw DATABASE NAMES...` | Takes those transactions out of the open batch, or none if any isn't in it |
| `preview DATABASE` | Prints what a commit would do now |
| `commit DATABASE` | Orders the open batch, commits it durably and prints the outcome |
| `report DATABASE [BATCH]` | Prints the outcome of that batch again, or of the latest |
| `show DATABASE [KEYS...]` | Prints those records, or all of them, as `KEY@VERSION VALUE` |
| `list DATABASE GROUPS...` | Prints each group as `GROUP@STAMP`, and then its records, all as of one moment |

A withdrawn transaction gets no verdict, and its name keeps its count of past rejections. The name may
be submitted again, with any contents, as the latest arrival. Put `--` before names or groups that
start with a dash.

Commands may run at the same time on one machine. On a network share, the lock may not keep out
other machines. The exit code is 0 for success, even if a commit rejects someone, 1 for a request
that's refused, 2 for a wrong command line or a problem with a file, and 3 if the command was carried
out but its output was lost.

## Scripts

    # Lines like this one are comments.
    transaction ana-rooftop priority 2
      read location/rooftop@1
      scan booking/rooftop/@3:2
      write scene/12 06:00 on the rooftop
      delete scene/13
    end

Names and keys are single words, and a value is the rest of its line. The priority is 0 if it's left
out. A `read` gives the version that `show` printed, which is the number of the batch that last wrote
the record, or 0 if there's no such record. If that's no longer its version, the read is stale.

A script is refused if a name or a key has an *odd space*, as pasted text may. That's any Unicode
white space but a space or a tab, or U+200B, U+2060 or U+FEFF. The message gives the line's number and
the character's code. The exact key of a record that exists when the script is submitted is let
through, so that the record can still be read, written and deleted. A scanned group, like a name, can
never have one.

A value may have the marks of direction U+200E, U+200F and U+061C anywhere, as pasted Hebrew or Arabic
does, and `show` and `list` print them unchanged. They're refused in names, keys and groups, and the
other characters that change the direction of text, such as U+202E, are refused in values too.

A transaction's *standing* is its priority plus the times that its name has been rejected since it
was last accepted. Transactions are admitted from the highest standing down, with ties in order of
arrival, and one that would close a cycle with those already admitted is rejected. To try again, read
the records afresh and submit under the same name.

## The last word

When accepted transactions write or delete the same record, the one of lower standing goes earlier, so
the higher standing has the last word. If Ana sets `call/mara` to 06:00 with priority 5, and Di then
sets it to 09:00 with priority 0, both are accepted and it's 06:00. Each place in the order goes to the
earliest arrival that has nobody left to wait for. Equal standings add no wait, so between them the
later in the order has the last word, and that isn't always the later to arrive.

**Reads and scans come first.** If Ana had also read `call/mara`, or anything else that Di writes, she
would have to go ahead of Di for that read to be true. Both are still accepted, and Di's 09:00 stands.
The same can happen by way of other transactions. Those who would all wait for each other are a *knot*.
If a knot has an order that keeps its reads and scans true and leaves each of its records to a writer of
the highest standing, it gets such an order. NOTES.md says whose wait gives way. The report's order
always shows who wrote last.

## Groups

A *group* is written like a key and ends with `/`. It holds every record whose key begins with it, at
any depth. Its *stamp* is `VERSION:COUNT`: the highest version among its records, and how many they
are, or `0:0` if it's empty. `read`, `write`, `delete` and `show` always mean one record, even if its
key ends with `/`.

A `scan` gives the stamp that `list` printed, and relies on the whole group as a `read` does on one
record. It's stale if the stamp is different at the commit. Otherwise the transaction has to precede
every other that writes or deletes a key in the group. It may write there itself.

That prevents a double booking. Here `list` prints `booking/diner/@0:0`, so Ana and Ben both find the
diner free. Each scans that group, and books 14:00:

    ./reorder init diner
    ./reorder list diner booking/diner/
    ./reorder submit diner examples/bookings.txt
    ./reorder commit diner

The commit prints:

    Batch 1: 2 accepted, 1 rejected. First-come validation would accept 2.

    Order:
      1. ana
      2. cy

    Rejected:
      ben would close a cycle: ben -> ana -> ben
        ben (priority 0) scanned booking/diner/, where ana writes booking/diner/14/scene-20
        ana (priority 0) scanned booking/diner/, where ben writes booking/diner/14/scene-21

Narrower groups cost fewer rejections. A batch accepts at most one of those who scan a group and write
in it, so Ben would have lost whichever hour he booked. Cy scanned just `booking/diner/16/`, and gets
16:00.

## Backups

A command keeps to the folder that it began on. If that's renamed meanwhile, or a link to it is
repointed, the command finishes there, and whatever has taken the name is untouched. **Don't replace
the files inside a folder while a command runs,** since it can't tell, and may overwrite or damage them.

A copy that's made of hard links, as by `cp -al`, is a database of its own. Changing either one leaves
the other as it was.

Restore a backup whole, into an empty folder. If there's a report for the batch after the open one,
the file `head` is out of date, and every command but `init` refuses the database as damaged. A report
for the open batch itself is what an interrupted commit leaves, and does no harm. So a head that's at
most one commit behind goes unnoticed, and undoes whatever was done since, unless its log has gone.

A database from a build that had no scans opens as it is. Once this build has saved a transaction
there, that build may refuse it as damaged, so give every director the new one.

## What's proved, checked and tested

**Checked on every commit.** A *plan* is a batch's order and the reason for each rejection. The search
that makes one is only tested, so each plan is checked before anything is saved. It's proved that no
commit skips the check, and that a plan passes it just when it keeps these rules (src/rules.stet and
src/guarantees.stet):
- Every accepted transaction's reads are still true at its place in the chosen order.
- At that place, each group that it scanned holds exactly the records that it held at any earlier time
  when it had that stamp: none added, changed or gone.
- A batch with no stale reads or scans and no cycles loses nobody. A cycle may mix reads and scans.
- No transaction rejected for a cycle could be added back, in any order. Its cycle is real, and the
  others in it are all accepted. Each has a higher standing, or an equal one and arrived earlier.
- Each transaction gets one verdict, and one that's rejected as stale did read a stale version or
  scan with a stale stamp.

It's also proved that any two plans which pass accept the same transactions, so who has the last word
can't change who is accepted.

**Proved** (src/database.stet, src/groups.stet, src/report.stet and src/main.stet):
- The stamp that's worked out for a group is its records' highest version and their number. That
  `list` prints that stamp and those records is only tested.
- `submit` only succeeds if each transaction was handed over to be saved, or is in the open batch
  already with the same priority, reads, scans and writes. A refused script saves nothing. No two in a
  batch share a name, and the open batch turns a transaction away just when a different one has its
  name.
- `submit` saves nothing if an odd space was found, unless it's in the key of a record that exists.
  Finding them is only tested.
- A commit leaves each record just as running the accepted transactions in order would, and a
  submission only adds its script's transactions to the open batch. No other command saves either
  kind of change.
- `withdraw` only succeeds if the withdrawal of just those names was handed over to be saved. It's
  refused, and saves nothing, just when one of them isn't in the open batch. It never plans the batch.
- A withdrawal leaves none of its names in the open batch, and the rest in their order. It changes no
  other transaction, no record, no count of rejections, and not the batch's number.
- A commit adds one to each rejected name's count of past rejections, clears each accepted name's,
  and leaves the rest alone. A transaction joins a batch with just its name's count.
- A report gives the whole of its plan (src/wording.stet): each place in the order, each rejection,
  and each member of each cycle, with a record that it read and the next one writes, or a group that
  it scanned and a key that the next one writes there. What it says of first-come validation is right
  too.
- What `commit` keeps and prints is the report on the very plan that it commits.
- `commit`, `submit` and `withdraw` don't print their results until saving has finished.
- A command opens at most one folder, and only changes files through that, never by their paths.

These proofs are about commands that don't panic. They start from a script that has been read and a
database that has been loaded, and stop where a change or a report is handed to src/storage.stet. So
what each change does is proved, but that the next command finds it done is only tested.

They don't cover restoring a backup, after which version numbers are used again. A read or a scan from
before the restore can then pass though its records differ, so look them up afresh.

**Only tested:**
- That the search always finds a plan that passes, and that its order is the one in NOTES.md. It's
  compared with a slow model. If it ever found none, `commit` would panic and save nothing.
- That the highest standing has the last word, except in a knot where no order gives it that on every
  record. The check on each commit doesn't look at this. Small knots are compared with all of their
  orders. Knots of over 1,000 have tests of their own, but no model.
- That what's confirmed survives, including a withdrawal, and that nothing is half saved, when a kill,
  a power cut or a disk error is simulated at each file operation. All that's proved here is that
  making a folder or replacing a file never skips its sync.
- That a file which is changed, cut short, missing or swapped for another of the database's is
  reported. A report is known by its checksum and its title, so one on the same batch number from
  another copy of the database isn't noticed.
- That a command finishes where it began, when its folder is replaced at each file operation,
  and that hard-linked copies never change each other.
- That a head which is two or more commits old is refused, and that commits which overtake a reader
  aren't taken for one.
- That commands which run at once act as if they took turns, as a withdrawal and a commit have to, and
  that readers don't keep a change waiting. All that's proved here is that no lock is shared.
- Reading scripts and finding their odd spaces, that a script's transactions arrive in its order, the
  wording of receipts and errors, and what `preview`, `report`, `show` and `list` print.
- That the parts work together. Drawn histories of many batches, with retries, repeats, withdrawals,
  deletes, scans, stale reads, long cycles and power cuts, go through the commands and through a model
  that shares no code with them (src/model.tests). The model reads each printed cycle back, and checks
  that it's real.

## Size

These timings are from one ordinary machine. Each command reads the whole database into memory, which
takes up to 2 seconds and 900 MB for two million short records. Other commands wait for a commit.

Planning is close to linear for a batch with no cycles: a million transactions commit in 2 to 4
seconds, unless they're in knots (see below). Each rejection for a cycle adds at worst a few passes over
the batch. 100,000 transactions commit in half a second with one such rejection, in 1 to 3 seconds with
a hundred (test/intruders.sh), and in 7 with a thousand.

So it can be quadratic where cycles reject much of a batch. Batches that were tangled throughout took
0.3 seconds for 10,000 transactions, and about 50 for 100,000. One transaction is enough for that, if it
outranks the rest and tens of thousands lose to it. Two transactions of 40,000 records each, in the
cycles of 40,000 others, took up to 46 seconds.

In planning, a scanned group counts as one record, however many it holds. With a million records, each
of these commits in under 2 seconds (test/scans.sh): 100,000 transactions scan a group of 100,000
records while 100,000 others write in it; 100,000 each scan that group and add to it; and 100,000 each
scan and write in a small group of their own. But a write counts once for each scanned group that holds
it, so 2,000 who each scan and write one level deeper than the last took 11 seconds.

100,000 transactions with a thousand priorities that all write one record commit in under a second,
even where reads go against their standings. A hundred knots of 1,000 each, which are the largest that
get the careful rule in NOTES.md, take under 3 seconds, and a thousand of them ten times as long. One
knot of 100,000 takes about a second (test/last-word.sh).

A report can be quadratic too, since every rejection's cycle is printed whole. With 5,000 transactions
that each lose to a chain of 5,000 others, it's 1.5 GB, and takes up to 10 seconds and 3 GB of memory. A
batch whose report doesn't fit in memory can't be committed until enough is withdrawn from it. Stop
any `commit` that's still trying, since `withdraw` waits its turn. A withdrawal writes the whole
database out again, so it's a little slower than a small `submit`: 0.6 seconds against 0.5, for a batch
of a million.
