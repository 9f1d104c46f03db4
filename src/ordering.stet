// Puts the accepted transactions in an order where readers come before those who overwrite them,
// and the higher standing has the last word on a record wherever that leaves room.
import ./conflicts { Conflicts }
import ./knots
import ./waits { Waits }

// Untangling takes cubic time, and one reader can tie a whole batch into a knot. A larger knot than
// this is settled in one pass, which may give up a wait that could have been kept.
const max_untangled = 1_000

// Each place goes to the earliest arrival that has nobody left to wait for. Reads and scans mustn't
// make a cycle among the accepted transactions.
pub fn arrange(conflicts: Conflicts, standings: [i128], is_accepted: [Bool]) -> List<Size> {
  reads = waits_for_readers(conflicts, is_accepted)
  var contests = contests_among(conflicts, standings, is_accepted)
  if contests.is_empty() { return line_up_by_arrival(reads, is_accepted) }

  turns = settle_turns(conflicts, standings, reads, contests)
  for edit writers in contests { writers.sort_by_int(writer => turns[writer]) }
  line_up_by_arrival(with_waits_for_writers(reads, standings, contests), is_accepted)
}

fn line_up_by_arrival(waits: Waits, is_accepted: [Bool]) -> List<Size> {
  waits.line_up((a, b) => a < b).filter(index => is_accepted[index])
}

// The accepted writers of each record where they differ in standing, from the lowest up.
fn contests_among(
  conflicts: Conflicts,
  standings: [i128],
  is_accepted: [Bool],
) -> List<List<Size>> {
  var contests = List<List<Size>>()
  for record in conflicts.transaction_count..conflicts.first_group {
    everyone = conflicts.forward.successors(record)
    first = everyone.first_where(writer => is_accepted[writer]) else continue
    if not everyone.any(it => is_accepted[it] and standings[it] != standings[first]) { continue }

    var writers: List<Size> = everyone.filter(it => is_accepted[it]).map(it => Size(it))
    writers.sort_by(writer => standings[writer])
    contests.push(writers)
  }

  contests
}

// Makes each contest's writers go in the order that they're listed, but for neighbors of equal
// standing.
fn with_waits_for_writers(take waits: Waits, standings: [i128], contests: [List<Size>]) -> Waits {
  for writers in contests {
    peers = writers.chunks_by(writer => standings[writer])
    for at in 1..peers.size { waits.add_wait_for_all(peers[at - 1], peers[at]) }
  }

  waits
}

// Numbers the transactions so that each comes after all whom it waits for, except where a
// wait has to give way in a knot.
fn settle_turns(
  conflicts: Conflicts,
  standings: [i128],
  reads: Waits,
  contests: [List<Size>],
) -> List<Int> {
  waits = with_waits_for_writers(reads, standings, contests).graph()
  knot_of = waits.strongly_connected_components().labels  // A lower label goes later.
  line = line_up_from_back(reads.reversed_where((_, _) => true), standings, knot_of)

  var turns = List.filled(standings.size, 0), next_turn = 0
  for knot in line.chunks_by(index => knot_of[index]) {
    give_turns(edit turns, next_turn, settle(conflicts, standings, knot, keeps_last_words: false))
    next_turn += knot.size
  }

  // Those that left a record to a lower standing are settled again, if they have a fair order.
  var is_unfair = List.filled(waits.node_count, false)
  for writers in contests {
    last = writers.max_by(writer => turns[writer]) else panic("a contest has writers")
    if standings[last] < standings[writers[writers.size - 1]] { is_unfair[knot_of[last]] = true }
  }

  if not is_unfair.has(true) { return turns }
  for knot in fair_lines(reads, standings, contests, knot_of, is_unfair) {
    first_turn = knot.map(index => turns[index]).min() else panic("a knot has members")
    give_turns(edit turns, first_turn, settle(conflicts, standings, knot, keeps_last_words: true))
  }

  turns
}

fn give_turns(edit turns: [Int], first_turn: Int, knot: [Size]) {
  for at, index in knot { turns[index] = first_turn + at }
}

fn settle(
  conflicts: Conflicts,
  standings: [i128],
  line: [Size],
  keeps_last_words: Bool,
) -> List<Size> {
  if not 1 < line.size <= max_untangled { return copy line }
  knots.untangle(conflicts, standings, line, keeps_last_words)
}

// Returns a fair order for each of the wanted knots that has one. That's an order which keeps its
// reads and scans true, and leaves none of its records to a lower standing than the highest writer.
//
// From the back, a lower writer can't have a turn until one of the highest has had one. Giving
// someone a turn only ever frees others, so a knot only gets stuck if it has no fair order.
fn fair_lines(
  reads: Waits,
  standings: [i128],
  contests: [List<Size>],
  knot_of: [u32],
  is_wanted: [Bool],
) -> List<List<Size>> {
  // Edges between knots are left out, so that one which gets stuck holds up no other.
  var backward = reads.reversed_where((a, b) => knot_of[a] == knot_of[b] and is_wanted[knot_of[a]])
  for writers in contests {
    top = writers[writers.size - 1]
    first_highest = writers.partition_point(writer => standings[writer] < standings[top])
    (lower, highest) = (writers[..first_highest], writers[first_highest..])

    // If one of the highest is in another knot, it keeps its waits, and the record is safe.
    knot = knot_of[top]
    if not is_wanted[knot] or highest.any(writer => knot_of[writer] != knot) { continue }
    backward.add_wait_for_any(highest, lower.filter(writer => knot_of[writer] == knot))
  }

  line = line_up_from_back(backward, standings, knot_of).filter(it => is_wanted[knot_of[it]])

  var sizes = List.filled(is_wanted.size, 0), lines = List<List<Size>>()
  for label in knot_of[..standings.size] { sizes[label] += 1 }
  for knot in line.chunks_by(index => knot_of[index]) {
    if knot.size == sizes[knot_of[knot[0]]] { lines.push(copy knot) }
  }

  lines
}

// Knot by knot from the back, each turn goes to the highest standing, and then the latest arrival,
// that `backward` allows. The line is returned from the front.
fn line_up_from_back(backward: Waits, standings: [i128], knot_of: [u32]) -> List<Size> {
  var line = backward.line_up((a, b) => {
    if knot_of[a] != knot_of[b] { return knot_of[a] < knot_of[b] }
    (standings[a], a) > (standings[b], b)
  })

  line.reverse()
  line
}

// The conflicts among the accepted transactions, with no way from one back to itself. If one both
// reads and writes an item, it takes that item's place between the readers and the writers.
// Only one can, since two would be a cycle.
fn waits_for_readers(conflicts: Conflicts, is_accepted: [Bool]) -> Waits {
  node_count = conflicts.forward.node_count
  var waits = Waits.new(conflicts.transaction_count, node_count)
  var last_item_read = List<Int?>.filled(is_accepted.size, none)
  for item in conflicts.transaction_count..node_count {
    readers = conflicts.backward.successors(item).filter(reader => is_accepted[reader])
    writers = conflicts.forward.successors(item).filter(writer => is_accepted[writer])
    for reader in readers { last_item_read[reader] = item }

    editor = writers.first_where(writer => last_item_read[writer] == item)
    middle = if editor is some(transaction) { Int(transaction) } else { item }
    for reader in readers {
      if reader != middle { waits.add(reader, middle) }
    }

    for writer in writers {
      if writer != middle { waits.add(middle, writer) }
    }
  }

  waits
}
