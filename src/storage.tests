import bytes
import file_details
import io
import random
import system { FakeDisk }
import ./database { Change, Database }
import ./samples { change }

with Fs, Disk, FileInfo, FileControl = FakeDisk.new()

fn save(take next: Change) { Store.open(find("db")).save(next) }

// Leaves a snapshot and two changes in log.1.
fn fill() {
  create("db")
  save(:submitted([change("ana", "", "a b c d e f g h")]))
  save(:committed([0]))
  save(:submitted([change("ben", "a", "b")]))
}

test "reads back what was saved, from a log that stays within twice the data's size" {
  create("db")
  var expected = Database.new(), logs_used = Set<Int>()
  for round in 0..60 {
    next: Change = match round % 3 {
      2 => :committed([1])
      else => :submitted([change("t{round % 7}", "a", "k{round % 4} k{round % 5}")])
    }

    expected.apply(next)
    save(next)
    expect read(find("db")) == expected

    log = read_head(find("db")).log
    logs_used.add(log)
    expect io.list_names("db") == ["head", "log.{log}"]
    expect io.read("db/log.{log}").size <= 2 * bytes.encode(expected).size
  }

  expect logs_used.size == 2
}

test "a withdrawal is saved in a snapshot, so that it's never replayed" {
  fill()
  var expected = read(find("db"))
  next = Change.withdrawn(Set.of(["ben"]))
  expected.apply(next)
  save(next)
  expect read(find("db")) == expected
  expect read_log(find("db"), read_head(find("db"))) == bytes.encode(expected)
}

test "only `create` makes a database, and it never replaces one" {
  expect find("db") fails Fault.no_database
  io.make_folders("db")
  expect read(find("db")) fails Fault.no_database
  expect Store.open(find("db")) fails Fault.no_database

  fill()
  before = read(find("db"))
  create("db")
  expect read(find("db")) == before
}

test "what a crash left past the end of the log is ignored, and then written over" {
  fill()
  var expected = read(find("db"))
  io.save("db/log.1", io.read("db/log.1") + List.filled(500, u8(7)))
  expect read(find("db")) == expected

  next = Change.submitted([change("cy", "", "c")])
  expected.apply(next)
  save(next)
  expect read(find("db")) == expected
}

test "a file with a changed byte, or that's cut short or missing, is reported as damaged" {
  fill()
  name = each("head", "log.1")
  intact = io.read("db/{name}")
  for at in 0..intact.size {
    var changed = copy intact
    changed[at] ^= 1
    for contents in [changed[..], intact[..at]] {
      io.save("db/{name}", contents)
      expect read(find("db")) fails Fault.damaged(file) and file == name
    }
  }

  io.remove("db/{name}")
  expect Store.open(find("db")) fails Fault.damaged(file) and file == name
}

test "`create` doesn't hide a lost head, whichever log is in use" {
  fill()
  if each(false, true) { io.rename("db/log.1", "db/log.0") }
  io.remove("db/head")
  expect create("db") fails Fault.damaged("head")
}

// The names come from a database's own folder, so this covers any file that's added later.
test "whichever of a database's files is all that's left, `create` won't start again" {
  create("db")
  var names = Set<Text>()
  for _ in 0..3 {
    save(:submitted([change("ana", "", "a")]))
    names.extend(io.list_names("db"))
    Store.open(find("db")).save_report("ana was accepted")
    save(:committed([0]))
    names.extend(io.list_names("db"))
  }

  expect names.has("log.0") and names.has("log.1") and names.has("reports")
  name = each(names.keys())
  io.make_folders("remains")
  io.save("remains/{name}", "all that's left")
  expect create("remains") fails Fault.damaged("head")
  expect io.list_names("remains") == [name]
}

// The other log may be all that's left to recover from.
test "a damaged database is left as it is" {
  fill()
  io.rename("db/log.1", "db/log.0")
  expect Store.open(find("db")) fails Fault.damaged("log.1")
  expect io.list_names("db") == ["head", "log.0"]
}

test "a report only counts once its batch is committed, and is then missed if it's lost" {
  create("db")
  save(:submitted([change("ana", "", "a")]))
  Store.open(find("db")).save_report("Batch 1: from a commit that crashed")
  expect read_report(find("db"), 1) is none and read_report(find("db"), none) is none

  Store.open(find("db")).save_report("Batch 1: from the next try")
  save(:committed([0]))
  expect read_report(find("db"), 1) == "Batch 1: from the next try"

  io.remove("db/reports/1")
  expect read_report(find("db"), 1) fails Fault.damaged("reports/1")
}

test "reading needs no permission to write" {
  fill()
  before = read(find("db"))
  for name in io.list_names("db") { file_details.chmod("db/{name}", 0o444) }
  file_details.chmod("db", 0o555)
  expect read(find("db")) == before
}

test "a full disk leaves the database as it was" {
  fill()
  before = read(find("db"))
  Fs.free_bytes = 0
  expect save(:committed([0])) fails Fault.unconfirmed(io.Error { reason: :full, .. })
  expect read(find("db")) == before
}

// These are all the files in a database that has no reports.
fn contents_of(folder: Str) -> List<(Text, List<u8>)> {
  io.list_names("./{folder}").map(name => (copy name, io.read("./{folder}/{name}")))
}

// Copies are made of copies, at any point, and the long record makes most changes fit in the log.
test "among copies that are made of hard links, a change is only ever made to one" (seed: u32) {
  create("db")
  save(:submitted([change("ana", "", "long".repeat(50))]))
  var rng = random.new(seed), folders: List<Text> = ["db"]
  var expected: List<Database> = [read(find("db"))]
  for step in 0..20 {
    at = rng.below(folders.size)
    if rng.chance(0.25) {
      io.make_folders("./copy{step}")
      for name in io.list_names("./{folders[at]}") {
        file_details.make_hard_link("./{folders[at]}/{name}", "./copy{step}/{name}")
      }

      folders.push("copy{step}")
      expected.push(copy expected[at])
      continue
    }

    next: Change = match rng.below(4) {
      0 if not expected[at].batch.is_empty() => :committed([0])
      1 => :withdrawn(Set.of(["t{step - 1}"]))
      else => :submitted([change("t{step}", "", "k".repeat(rng.between(1, 9)))])
    }

    before = folders.map(folder => contents_of(folder))
    expected[at].apply(next)
    Store.open(find("./{folders[at]}")).save(next)
    for other, folder in folders {
      expect other == at or contents_of(folder) == before[other]
      expect read(find("./{folder}")) == expected[other]
    }
  }
}
