// What a batch needs to know about the groups that it scans. It's worked out for the whole batch,
// since a great many transactions may scan one large group.
import ./groups { Groups, is_stamp }
import ./transactions { Records, Stamp, Transaction }

// `stamps` has each scanned group's stamp before the batch.
pub data Survey { stamps: Map<Text, Stamp> }

pub spec fn Survey.has_stamps_of(self, records: Records, batch: [Transaction]) -> Bool {
  every scanner in batch {
    every group, _ in scanner.scans {
      @stamps.get(group) is some(stamp) and is_stamp(records, group, stamp)
    }
  }
}

pub fn Survey.of(records: Records, batch: [Transaction]) -> Survey {
  claim result.has_stamps_of(records, batch)

  scanned = scanned_groups(batch)
  if scanned.names.is_empty() { return Survey { stamps: Map() } }

  Survey { stamps: scanned.stamps(records) }
}

fn scanned_groups(batch: [Transaction]) -> Groups {
  claim every scanner in batch {
    every group, _ in scanner.scans { result.names.has(group) }
  }

  var scanned = Groups.new()
  for scanner in batch {
    for group, _ in scanner.scans { scanned.add(group) }
  }

  scanned
}

// Returns a group that has changed since that member of the batch scanned it.
pub fn Survey.stale_scan(self, scanner: Transaction) -> Str? {
  claim (result is none) == every group, seen in scanner.scans { @stamps.get(group) == seen }

  for group, seen in scanner.scans {
    if @stamps[group] != seen { return group }
  }

  none
}
