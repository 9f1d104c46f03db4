// What a commit request is, and the records that it reads and writes.

// The number of the batch that last wrote a record. A record that doesn't exist has version 0.
pub type Version = Size

pub data Record { value: Text, version: Version }
pub type Records = Map<Text, Record>

pub type Write = set(Text) | delete

// `reads` has the version of each record that its author saw.
pub data Transaction {
  name: Text,
  priority: Int = 0,
  reads: Map<Text, Version> = Map(),
  writes: Map<Text, Write> = Map(),
}
