// Puts the accepted transactions in an order where readers come before those who overwrite them,
// and the higher standing has the last word on a record wherever that leaves room.
import graph { Graph }
import ./conflicts { Conflicts, graph_of }
import ./knots

// Untangling takes cubic time, and one reader can tie a whole batch into a knot. A larger knot than
// this is settled in one pass, which may give up a wait that could have been kept.
const max_untangled = 1_000

// Each place goes to the earliest arrival that has nobody left to wait for. Reads and scans mustn't
// make a cycle among the accepted transactions.
pub fn arrange(conflicts: Conflicts, standings: [i128], is_accepted: [Bool]) -> List<Size> {
  reads = accepted_graph(conflicts, is_accepted)
  var contests = contests_among(conflicts, standings, is_accepted)
  if contests.is_empty() { return line_up(reads, is_accepted, (a, b) => a < b) }

  waits = with_turns(reads, standings, contests)
  turns = settle_turns(conflicts, standings, is_accepted, reads, waits)
  for edit writers in contests { writers.sort_by_int(writer => turns[writer]) }
  line_up(with_turns(reads, standings, contests), is_accepted, (a, b) => a < b)
}

// The accepted writers of each record where they differ in standing, from the lowest up.
fn contests_among(
  conflicts: Conflicts,
  standings: [i128],
  is_accepted: [Bool],
) -> List<List<Size>> {
  var contests = List<List<Size>>()
  for record in conflicts.transaction_count..conflicts.first_group {
    everyone = conflicts.forward.successors(record)
    first = everyone.first_where(writer => is_accepted[writer]) else continue
    if not everyone.any(it => is_accepted[it] and standings[it] != standings[first]) { continue }

    var writers: List<Size> = everyone.filter(it => is_accepted[it]).map(it => Size(it))
    writers.sort_by(writer => standings[writer])
    contests.push(writers)
  }

  contests
}

// Makes each contest's writers go in the order that they're listed, but for neighbors of equal
// standing. A new node between one standing and the next saves an edge for each pair.
fn with_turns(reads: Graph, standings: [i128], contests: [List<Size>]) -> Graph {
  var edges = List<(Int, Int)>(), node_count = reads.node_count
  for node in 0..reads.node_count {
    for next in reads.successors(node) { edges.push((node, next)) }
  }

  for writers in contests {
    peers = writers.chunks_by(writer => standings[writer])
    for at in 1..peers.size {
      for earlier in peers[at - 1] { edges.push((earlier, node_count)) }
      for later in peers[at] { edges.push((node_count, later)) }
      node_count += 1
    }
  }

  graph_of(node_count, edges)
}

// Numbers the accepted transactions so that each comes after all whom it `waits` for, except where
// a wait has to give way in a knot.
fn settle_turns(
  conflicts: Conflicts,
  standings: [i128],
  is_accepted: [Bool],
  reads: Graph,
  waits: Graph,
) -> List<Int> {
  knot_of = waits.strongly_connected_components().labels  // A lower label goes later.

  // Knot by knot from the back, each turn goes to the highest standing that reads and scans allow.
  var line = line_up(reads.reversed(), is_accepted, (a, b) => {
    (knot_of[b], standings[a], a) > (knot_of[a], standings[b], b)
  })

  line.reverse()
  var turns = List.filled(standings.size, 0), next_turn = 0
  for knot in line.chunks_by(index => knot_of[index]) {
    is_small = 1 < knot.size <= max_untangled
    settled = if is_small { knots.untangle(conflicts, standings, knot) } else { copy knot }
    for index in settled {
      turns[index] = next_turn
      next_turn += 1
    }
  }

  turns
}

// Gives each place to the preferred one of the accepted transactions that wait for nobody.
fn line_up(
  precedes: Graph,
  is_accepted: [Bool],
  is_preferred: fn(Size, Size) -> Bool,
) -> List<Size> {
  var waiting_for = List.filled(precedes.node_count, 0)
  for node in precedes.targets { waiting_for[node] += 1 }

  count = is_accepted.size
  var ready = Heap<Size>(), order = List<Size>()
  for node, waits in waiting_for {
    if waits == 0 {
      ready.push(node, (a, b) => goes_first(a, b, count, is_preferred))
    }
  }

  while ready.pop((a, b) => goes_first(a, b, count, is_preferred)) is some(node) {
    if node < count and is_accepted[node] { order.push(node) }
    for next in precedes.successors(node) {
      waiting_for[next] -= 1
      if waiting_for[next] == 0 {
        ready.push(next, (a, b) => goes_first(a, b, count, is_preferred))
      }
    }
  }

  order
}

// Any other node takes no place in the order, so it goes ahead of every transaction that's ready.
fn goes_first(
  a: Size,
  b: Size,
  transaction_count: Size,
  is_preferred: fn(Size, Size) -> Bool,
) -> Bool {
  if max(a, b) < transaction_count { is_preferred(a, b) } else { a > b }
}

// The conflicts among the accepted transactions, with no way from one back to itself. If one both
// reads and writes a record, it takes that record's place between the readers and the writers.
// Only one can, since two would be a cycle.
fn accepted_graph(conflicts: Conflicts, is_accepted: [Bool]) -> Graph {
  node_count = conflicts.forward.node_count
  var edges = List<(Int, Int)>(), last_record_read = List<Int?>.filled(is_accepted.size, none)
  for record in conflicts.transaction_count..node_count {
    readers = conflicts.backward.successors(record).filter(reader => is_accepted[reader])
    writers = conflicts.forward.successors(record).filter(writer => is_accepted[writer])
    for reader in readers { last_record_read[reader] = record }

    editor = writers.first_where(writer => last_record_read[writer] == record)
    middle = if editor is some(transaction) { Int(transaction) } else { record }
    for reader in readers {
      if reader != middle { edges.push((reader, middle)) }
    }

    for writer in writers {
      if writer != middle { edges.push((middle, writer)) }
    }
  }

  graph_of(node_count, edges)
}
