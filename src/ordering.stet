// Puts the accepted transactions in an order where readers come before those who overwrite them,
// and the higher standing has the last word on a record wherever that leaves room. Where it
// doesn't, src/knots.stet decides who gives way.
import ./conflicts { Conflicts }
import ./knots
import ./waits { Waits }

// Each place goes to the earliest arrival that has nobody left to wait for. Reads and scans mustn't
// make a cycle among the accepted transactions.
pub fn arrange(conflicts: Conflicts, standings: [i128], is_accepted: [Bool]) -> List<Size> {
  reads = waits_for_readers(conflicts, is_accepted)
  var contests = contests_among(conflicts, standings, is_accepted)
  if contests.is_empty() { return line_up_by_arrival(reads, is_accepted) }

  // Writers go from the lowest standing up, except where that would tie a knot.
  knot_of = knots.find(with_waits_for_writers(reads, standings, contests))
  turns = knots.settle(conflicts, standings, contests, reads, knot_of)
  for edit writers in contests { writers.sort_by_int(writer => turns[writer]) }
  line_up_by_arrival(with_waits_for_writers(reads, standings, contests), is_accepted)
}

fn line_up_by_arrival(waits: Waits, is_accepted: [Bool]) -> List<Size> {
  waits.line_up((a, b) => a < b).filter(index => is_accepted[index])
}

// A *contest* is a record's accepted writers, from the lowest up, if they differ in standing.
fn contests_among(
  conflicts: Conflicts,
  standings: [i128],
  is_accepted: [Bool],
) -> List<List<Size>> {
  var contests = List<List<Size>>()
  for record in conflicts.transaction_count..conflicts.first_group {
    everyone = conflicts.forward.successors(record)
    first = everyone.first_where(writer => is_accepted[writer]) else continue
    if not everyone.any(it => is_accepted[it] and standings[it] != standings[first]) { continue }

    var writers: List<Size> = everyone.filter(it => is_accepted[it]).map(it => Size(it))
    writers.sort_by(writer => standings[writer])
    contests.push(writers)
  }

  contests
}

// Makes each contest's writers go in the order that they're listed, but for neighbors of equal
// standing.
fn with_waits_for_writers(take waits: Waits, standings: [i128], contests: [List<Size>]) -> Waits {
  for writers in contests {
    peers = writers.chunks_by(writer => standings[writer])
    for at in 1..peers.size { waits.add_wait_for_all(peers[at - 1], peers[at]) }
  }

  waits
}

// Each accepted writer of an item waits for its accepted readers, but never for itself. So if one
// both reads and writes an item, it takes that item's place between the readers and the writers.
// Only one can, since two would be a cycle.
fn waits_for_readers(conflicts: Conflicts, is_accepted: [Bool]) -> Waits {
  node_count = conflicts.forward.node_count
  var waits = Waits.new(conflicts.transaction_count, node_count)
  var last_item_read = List<Int?>.filled(is_accepted.size, none)
  for item in conflicts.transaction_count..node_count {
    readers = conflicts.backward.successors(item).filter(reader => is_accepted[reader])
    writers = conflicts.forward.successors(item).filter(writer => is_accepted[writer])
    for reader in readers { last_item_read[reader] = item }

    editor = writers.first_where(writer => last_item_read[writer] == item)
    middle = if editor is some(transaction) { Int(transaction) } else { item }
    for reader in readers {
      if reader != middle { waits.add(reader, middle) }
    }

    for writer in writers {
      if writer != middle { waits.add(middle, writer) }
    }
  }

  waits
}
