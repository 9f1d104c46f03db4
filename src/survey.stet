// What a batch needs to know about the groups that it scans. It's worked out for the whole batch,
// since a great many transactions may scan one large group.
import ./groups { Groups, holds, is_stamp, writes_in }
import ./transactions { Records, Stamp, Transaction, shared_key }

// `stamps` has each scanned group's stamp before the batch. `written` leaves out those who write in
// none of them, so that a batch without scans pays nothing for it.
pub data Survey { stamps: Map<Text, Stamp>, written: Map<Size, WrittenGroups> }

// The scanned groups that a transaction writes in, each with the position of one such write.
pub type WrittenGroups = Map<Text, Size>

const no_groups: WrittenGroups = Map()

pub fn Survey.written_by(self, writer: Size) -> read WrittenGroups {
  @written.get(writer) else no_groups
}

pub spec fn Survey.has_stamps_of(self, records: Records, batch: [Transaction]) -> Bool {
  every scanner in batch {
    every group, _ in scanner.scans {
      @stamps.get(group) is some(stamp) and is_stamp(records, group, stamp)
    }
  }
}

pub spec fn Survey.has_writes_of(self, batch: [Transaction]) -> Bool {
  every index, writer in batch {
    are_writes_of(writer, @written_by(index)) and every scanner in batch {
      every group, _ in scanner.scans { @written_by(index).has(group) == writes_in(writer, group) }
    }
  }
}

pub spec fn are_writes_of(writer: Transaction, positions: WrittenGroups) -> Bool {
  every group, at in positions {
    at < writer.writes.size and holds(group, writer.writes.key_at(at))
  }
}

pub fn Survey.of(records: Records, batch: [Transaction]) -> Survey {
  claim result.has_stamps_of(records, batch) and result.has_writes_of(batch)

  scanned = scanned_groups(batch)
  if scanned.names.is_empty() { return Survey { stamps: Map(), written: Map() } }

  var written = Map<Size, WrittenGroups>()
  for index, writer in batch {
    invariant every done, positions in written {
      done < index and are_writes_of(batch[done], positions)
    }

    invariant every done in 0..index {
      every group in scanned.names {
        (written.get(done) is some(positions) and positions.has(group))
          == writes_in(batch[done], group)
      }
    }

    positions = written_groups(scanned, writer)
    if not positions.is_empty() { written[index] = positions }
  }

  Survey { stamps: scanned.stamps(records), written }
}

fn scanned_groups(batch: [Transaction]) -> Groups {
  claim every scanner in batch {
    every group, _ in scanner.scans { result.names.has(group) }
  }

  var scanned = Groups.new()
  for scanner in batch {
    for group, _ in scanner.scans { scanned.add(group) }
  }

  scanned
}

fn written_groups(scanned: Groups, writer: Transaction) -> WrittenGroups {
  claim are_writes_of(writer, result)
  claim every group in scanned.names { result.has(group) == writes_in(writer, group) }

  var positions = WrittenGroups()
  for at in 0..writer.writes.size {
    invariant every group in scanned.names {
      every done in 0..at {
        if holds(group, writer.writes.key_at(done)) { positions.has(group) }
      }
    }

    for group in scanned.holding(writer.writes.key_at(at)) {
      if not positions.has(group) { positions[group] = at }
    }
  }

  positions
}

// Returns a group that has changed since that member of the batch scanned it.
pub fn Survey.stale_scan(self, scanner: Transaction) -> Str? {
  claim (result is none) == every group, seen in scanner.scans { @stamps.get(group) == seen }

  for group, seen in scanner.scans {
    if @stamps[group] != seen { return group }
  }

  none
}

// Returns a group that the one scanned, and a key in it that the other writes.
pub fn Survey.overwritten_scan(
  self,
  batch: [Transaction],
  scanner: Size,
  writer: Size,
) -> (Str, Str)? {
  require scanner < batch.size, writer < batch.size
  claim if @has_writes_of(batch) {
    (result is not none) == any group, _ in batch[scanner].scans { writes_in(batch[writer], group) }
  }

  claim if @has_writes_of(batch) and result is some((group, key)) {
    batch[scanner].scans.has(group) and batch[writer].writes.has(key) and holds(group, key)
  }

  group = try shared_key(batch[scanner].scans, @written_by(writer))
  (group, batch[writer].writes.key_at(@written_by(writer)[group]))
}
