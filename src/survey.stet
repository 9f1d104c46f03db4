// What a batch needs to know about the groups that it scans. It's worked out for the whole batch,
// since a great many transactions may scan one large group.
import ./groups { Groups, holds, is_stamp, writes_in }
import ./transactions { Records, Stamp, Transaction, shared_key }

// `stamps` has each scanned group's stamp before the batch. `written` has, for each transaction,
// the scanned groups that it writes in, each with the position of one such key among its writes.
pub data Survey { stamps: Map<Text, Stamp>, written: List<Map<Text, Size>> }

pub spec fn Survey.has_stamps_of(self, records: Records, batch: [Transaction]) -> Bool {
  every scanner in batch {
    every group, _ in scanner.scans {
      @stamps.get(group) is some(stamp) and is_stamp(records, group, stamp)
    }
  }
}

pub spec fn Survey.has_writes_of(self, batch: [Transaction]) -> Bool {
  @written.size == batch.size and every index, writer in batch {
    are_writes_of(writer, @written[index]) and every scanner in batch {
      every group, _ in scanner.scans { @written[index].has(group) == writes_in(writer, group) }
    }
  }
}

pub spec fn are_writes_of(writer: Transaction, positions: Map<Text, Size>) -> Bool {
  every group, at in positions {
    at < writer.writes.size and holds(group, writer.writes.key_at(at))
  }
}

pub fn Survey.of(records: Records, batch: [Transaction]) -> Survey {
  claim result.has_stamps_of(records, batch) and result.has_writes_of(batch)

  scanned = scanned_groups(batch)
  if scanned.names.is_empty() {
    return Survey { stamps: Map(), written: List.filled(batch.size, Map<Text, Size>()) }
  }

  Survey {
    stamps: scanned.stamps(records),
    written: batch.map(writer => written_groups(scanned, writer)),
  }
}

fn scanned_groups(batch: [Transaction]) -> Groups {
  claim every scanner in batch {
    every group, _ in scanner.scans { result.names.has(group) }
  }

  var scanned = Groups.new()
  for scanner in batch {
    for group, _ in scanner.scans { scanned.add(group) }
  }

  scanned
}

fn written_groups(scanned: Groups, writer: Transaction) -> Map<Text, Size> {
  claim are_writes_of(writer, result)
  claim every group in scanned.names { result.has(group) == writes_in(writer, group) }

  var positions = Map<Text, Size>()
  for at in 0..writer.writes.size {
    for group in scanned.holding(writer.writes.key_at(at)) {
      if not positions.has(group) { positions[group] = at }
    }
  }

  positions
}

// Returns a group that has changed since that member of the batch scanned it.
pub fn Survey.stale_scan(self, scanner: Transaction) -> Str? {
  claim (result is none) == every group, seen in scanner.scans { @stamps.get(group) == seen }

  for group, seen in scanner.scans {
    if @stamps[group] != seen { return group }
  }

  none
}

// Returns a group that the one scanned, and a key in it that the other writes.
pub fn Survey.overwritten_scan(
  self,
  batch: [Transaction],
  scanner: Size,
  writer: Size,
) -> (Str, Str)? {
  claim if @has_writes_of(batch) {
    (result is not none) == any group, _ in batch[scanner].scans { writes_in(batch[writer], group) }
  }

  claim if @has_writes_of(batch) and result is some((group, key)) {
    batch[scanner].scans.has(group) and batch[writer].writes.has(key) and holds(group, key)
  }

  group = try shared_key(batch[scanner].scans, @written[writer])
  (group, batch[writer].writes.key_at(@written[writer][group]))
}
