// What a commit request is, and the records that it reads and writes.

// The number of the batch that last wrote a record. A record that doesn't exist has version 0.
pub type Version = Size

pub data Record { value: Text, version: Version }
pub type Records = Map<Text, Record>

// The highest version among a group's records, and how many they are.
pub data Stamp { version: Version, count: Size }

pub fn Stamp.text(self) -> Text { "{@version}:{@count}" }

pub type Write = set(Text) | delete

// `reads` has the version of each record that its author saw, and `scans` the stamp of each group.
// The database fills in `past_rejections` when the transaction joins a batch.
pub data Transaction {
  name: Text,
  priority: Int = 0,
  reads: Map<Text, Version> = Map(),
  scans: Map<Text, Stamp> = Map(),
  writes: Map<Text, Write> = Map(),
  past_rejections: Size = 0,
}

// They agree in all that a script can say.
pub spec fn is_same_request(a: Transaction, b: Transaction) -> Bool {
  a.name == b.name
    and a.priority == b.priority
    and a.reads == b.reads
    and a.scans == b.scans
    and a.writes == b.writes
}

pub spec fn has_request(batch: [Transaction], sent: Transaction) -> Bool {
  any member in batch { is_same_request(member, sent) }
}

pub spec fn has_name(batch: [Transaction], name: Str) -> Bool {
  any member in batch { member.name == name }
}

pub spec fn has_distinct_names(batch: [Transaction]) -> Bool {
  every later in 0..batch.size {
    every earlier in 0..later { batch[earlier].name != batch[later].name }
  }
}

pub fn version_of(records: Records, key: Str) -> Version { records.get(key)?.version else 0 }

// Who wins a cycle, and who has the last word. Each rejection is worth a point of priority, so
// nobody has to lose forever.
pub fn Transaction.standing(self) -> i128 { i128(@priority) + @past_rejections }

// Returns a record that has changed since this transaction read it.
pub fn Transaction.stale_read(self, records: Records) -> Str? {
  claim (result is none) == every key, version in @reads { version_of(records, key) == version }

  for key, version in @reads {
    if version_of(records, key) != version { return key }
  }

  none
}

// Returns a record that this transaction read and `writer` overwrites.
pub fn Transaction.read_overwritten_by(self, writer: Transaction) -> Str? {
  claim (result is not none) == any key, _ in @reads { writer.writes.has(key) }
  claim if result is some(key) { @reads.has(key) and writer.writes.has(key) }

  shared_key(@reads, writer.writes)
}

// It goes through the smaller side, since one large transaction can be in a great many cycles.
pub fn shared_key<A, B>(seen: Map<Text, A>, written: Map<Text, B>) -> Str? {
  claim (result is not none) == any key, _ in seen { written.has(key) }
  claim if result is some(key) { seen.has(key) and written.has(key) }

  if seen.size <= written.size {
    for key, _ in seen {
      if written.has(key) { return key }
    }
  } else {
    for key, _ in written {
      if seen.has(key) { return key }
    }
  }

  none
}
