// Short ways for tests to write transactions and records.
import ./transactions { Record, Records, Transaction }

// Each word of `reads` and `writes` is a key. It reads version 1, and writes its own name.
pub fn change(name: Str, reads: Str, writes: Str, priority: Int = 0) -> Transaction {
  var transaction = Transaction { name, priority }
  for key in reads.words() { transaction.reads[key] = 1 }
  for key in writes.words() { transaction.writes[key] = :set(name) }
  transaction
}

// The records a to e are at version 1, and `moved` is at version 2.
pub fn sample_records() -> Records {
  var records = Records()
  for key in "a b c d e".words() { records[key] = Record { value: "first", version: 1 } }
  records["moved"] = Record { value: "second", version: 2 }
  records
}
