// Short ways for tests to write transactions and records.
import ./transactions { Record, Records, Stamp, Transaction }

// Each word of `reads` and `writes` is a key. It reads version 1, and writes its own name.
pub fn change(name: Str, reads: Str, writes: Str, priority: Int = 0) -> Transaction {
  var transaction = Transaction { name, priority }
  for key in reads.words() { transaction.reads[key] = 1 }
  for key in writes.words() { transaction.writes[key] = :set(name) }
  transaction
}

// Each word of `groups` is a group that it saw as empty, unless it's given another stamp.
pub fn scanner(
  name: Str,
  groups: Str,
  writes: Str,
  version: Size = 0,
  count: Size = 0,
) -> Transaction {
  var transaction = change(name, "", writes)
  for group in groups.words() { transaction.scans[group] = Stamp { version, count } }
  transaction
}

// The records a to e are at version 1, and `moved` is at version 2. The stamp of g/ is 2:3.
pub fn sample_records() -> Records {
  var records = Records()
  for key in "a b c d e g/1 g/2".words() { records[key] = Record { value: "first", version: 1 } }
  for key in "moved g/3".words() { records[key] = Record { value: "second", version: 2 } }
  records
}
