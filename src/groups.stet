// Groups of records, and the stamps that show whether a group has changed.
import ./transactions { Records, Stamp, Transaction, Version }

pub spec fn holds(group: Str, key: Str) -> Bool { group.ends_with("/") and key.starts_with(group) }

pub spec fn writes_in(writer: Transaction, group: Str) -> Bool {
  any key, _ in writer.writes { holds(group, key) }
}

// It gives the highest version among the group's records, or 0, and how many they are.
pub spec fn is_stamp(records: Records, group: Str, stamp: Stamp) -> Bool {
  stamp.count == records.keys().count(key => holds(group, key))
    and (every key, record in records {
      if holds(group, key) { record.version <= stamp.version }
    })
    and (stamp.version == 0
      or any key, record in records { holds(group, key) and record.version == stamp.version })
}

// Some groups to look for. Knowing their sizes saves hashing a deep key at each of its slashes,
// which would take quadratic time.
pub type Groups { pub readonly names: Set<Text>, sizes: Set<Int> }
  claim every name in @names { @sizes.has(name.size) }

pub fn Groups.new() -> Groups { Groups { names: Set(), sizes: Set() } }

pub fn Groups.add(edit self, group: Str) {
  @names.add(group)
  @sizes.add(group.size)
}

// Returns those that hold the key, from the widest to the narrowest.
pub fn Groups.holding(self, key: Str) -> List<Str> {
  from key
  claim every group: Text {
    result.has(group) == (@names.has(group) and holds(group, key))
  }

  claim every later in 0..result.size {
    every earlier in 0..later { result[earlier].size < result[later].size }
  }

  var found = List<Str>()
  for at, byte in key.bytes {
    if byte == '/' and @sizes.has(at + 1) and @names.has(key[..at + 1]) {
      found.push(key[..at + 1])
    }
  }

  found
}

// Stamps them all in one pass over the records.
pub fn Groups.stamps(self, records: Records) -> Map<Text, Stamp> {
  claim every group in @names {
    result.get(group) is some(stamp) and is_stamp(records, group, stamp)
  }

  var stamps = Map<Text, Stamp>()
  for group in @names { stamps[group] = Stamp { version: 0, count: 0 } }
  for at in 0..records.size {
    invariant every group in @names {
      stamps.get(group) is some(stamp)
        and stamp.count == records.keys()[..at].count(key => holds(group, key))
        and (every done in 0..at {
          if holds(group, records.key_at(done)) { records.value_at(done).version <= stamp.version }
        })
        and (stamp.version == 0 or any done in 0..at {
          holds(group, records.key_at(done)) and records.value_at(done).version == stamp.version
        })
    }

    @count_record(edit stamps, records.key_at(at), records.value_at(at).version)
  }

  stamps
}

fn Groups.count_record(self, edit stamps: Map<Text, Stamp>, key: Str, version: Version) {
  claim every group, before in old stamps {
    stamps.get(group) is some(after)
      and if @names.has(group) and holds(group, key) {
        after.version == max(before.version, version) and after.count == before.count + 1
      } else {
        after == before
      }
  }

  holders = @holding(key)
  for at, holder in holders {
    invariant every group, before in old stamps {
      stamps.get(group) is some(after)
        and if holders[..at].has(group) {
          after.version == max(before.version, version) and after.count == before.count + 1
        } else {
          after == before
        }
    }

    edit stamp = stamps[holder]
    stamp = Stamp { version: max(stamp.version, version), count: stamp.count + 1 }
  }
}

// The keys of the records that each one holds, in byte order.
pub fn Groups.contents(self, records: Records) -> Map<Text, List<Text>> {
  var contents = Map<Text, List<Text>>()
  for group in @names { contents[group] = [] }
  for key, _ in records {
    for group in @holding(key) { contents[group].push(key) }
  }

  for group in @names { contents[group].sort() }
  contents
}
