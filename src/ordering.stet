// Puts the accepted transactions in an order where readers come before those who overwrite them,
// and the higher standing has the last word on a record wherever that leaves room.
import graph { Graph }
import ./conflicts { Conflicts, graph_of }
import ./knots

// Untangling takes cubic time, and one reader can tie a whole batch into a knot. A larger knot than
// this is settled in one pass, which may give up a wait that could have been kept.
const max_untangled = 1_000

// Each place goes to the earliest arrival that has nobody left to wait for. Reads and scans mustn't
// make a cycle among the accepted transactions.
pub fn arrange(conflicts: Conflicts, standings: [i128], is_accepted: [Bool]) -> List<Size> {
  reads = accepted_graph(conflicts, is_accepted)
  var contests = contests_among(conflicts, standings, is_accepted)
  if contests.is_empty() { return line_up_by_arrival(reads, is_accepted) }

  turns = settle_turns(conflicts, standings, is_accepted, reads, contests)
  for edit writers in contests { writers.sort_by_int(writer => turns[writer]) }
  line_up_by_arrival(with_turns(reads, standings, contests), is_accepted)
}

// The accepted writers of each record where they differ in standing, from the lowest up.
fn contests_among(
  conflicts: Conflicts,
  standings: [i128],
  is_accepted: [Bool],
) -> List<List<Size>> {
  var contests = List<List<Size>>()
  for record in conflicts.transaction_count..conflicts.first_group {
    everyone = conflicts.forward.successors(record)
    first = everyone.first_where(writer => is_accepted[writer]) else continue
    if not everyone.any(it => is_accepted[it] and standings[it] != standings[first]) { continue }

    var writers: List<Size> = everyone.filter(it => is_accepted[it]).map(it => Size(it))
    writers.sort_by(writer => standings[writer])
    contests.push(writers)
  }

  contests
}

// Makes each contest's writers go in the order that they're listed, but for neighbors of equal
// standing. A new node between one standing and the next saves an edge for each pair.
fn with_turns(reads: Graph, standings: [i128], contests: [List<Size>]) -> Graph {
  var edges = List<(Int, Int)>(), node_count = reads.node_count
  for node in 0..reads.node_count {
    for next in reads.successors(node) { edges.push((node, next)) }
  }

  for writers in contests {
    peers = writers.chunks_by(writer => standings[writer])
    for at in 1..peers.size {
      for earlier in peers[at - 1] { edges.push((earlier, node_count)) }
      for later in peers[at] { edges.push((node_count, later)) }
      node_count += 1
    }
  }

  graph_of(node_count, edges)
}

// Numbers the accepted transactions so that each comes after all whom it waits for, except where a
// wait has to give way in a knot.
fn settle_turns(
  conflicts: Conflicts,
  standings: [i128],
  is_accepted: [Bool],
  reads: Graph,
  contests: [List<Size>],
) -> List<Int> {
  waits = with_turns(reads, standings, contests)
  knot_of = waits.strongly_connected_components().labels  // A lower label goes later.
  backward = reads.reversed()
  line = line_up_from_back(backward, backward.node_count, standings, is_accepted, knot_of)

  var turns = List.filled(standings.size, 0), next_turn = 0
  for knot in line.chunks_by(index => knot_of[index]) {
    give_turns(edit turns, next_turn, settle(conflicts, standings, knot, keeps_last_words: false))
    next_turn += knot.size
  }

  // Those that left a record to a lower standing are settled again, if they have a fair order.
  var is_unfair = List.filled(waits.node_count, false)
  for writers in contests {
    last = writers.max_by(writer => turns[writer]) else panic("a contest has writers")
    if standings[last] < standings[writers[writers.size - 1]] { is_unfair[knot_of[last]] = true }
  }

  if not is_unfair.has(true) { return turns }
  for knot in fair_lines(backward, standings, contests, knot_of, is_unfair) {
    first_turn = knot.map(index => turns[index]).min() else panic("a knot has members")
    give_turns(edit turns, first_turn, settle(conflicts, standings, knot, keeps_last_words: true))
  }

  turns
}

fn give_turns(edit turns: [Int], first_turn: Int, knot: [Size]) {
  for at, index in knot { turns[index] = first_turn + at }
}

fn settle(
  conflicts: Conflicts,
  standings: [i128],
  line: [Size],
  keeps_last_words: Bool,
) -> List<Size> {
  if not 1 < line.size <= max_untangled { return copy line }
  knots.untangle(conflicts, standings, line, keeps_last_words)
}

// Returns a fair order for each of the wanted knots that has one. That's an order which keeps its
// reads and scans true, and leaves none of its records to a lower standing than the highest writer.
//
// From the back, a lower writer can't have a turn until one of the highest has had one. Giving
// someone a turn only ever frees others, so a knot only gets stuck if it has no fair order.
fn fair_lines(
  backward: Graph,
  standings: [i128],
  contests: [List<Size>],
  knot_of: [u32],
  is_wanted: [Bool],
) -> List<List<Size>> {
  // Edges between knots are left out, so that one which gets stuck holds up no other.
  var edges = List<(Int, Int)>(), node_count = backward.node_count
  for node in 0..backward.node_count {
    if not is_wanted[knot_of[node]] { continue }
    for next in backward.successors(node) {
      if knot_of[next] == knot_of[node] { edges.push((node, next)) }
    }
  }

  for writers in contests {
    top = writers[writers.size - 1]
    first_highest = writers.partition_point(writer => standings[writer] < standings[top])
    (lower, highest) = (writers[..first_highest], writers[first_highest..])

    // If one of the highest is in another knot, it keeps its waits, and the record is safe.
    knot = knot_of[top]
    if not is_wanted[knot] or highest.any(writer => knot_of[writer] != knot) { continue }
    for writer in highest { edges.push((writer, node_count)) }
    for writer in lower {
      if knot_of[writer] == knot { edges.push((node_count, writer)) }
    }

    node_count += 1
  }

  is_member = List.filled_by(standings.size, index => is_wanted[knot_of[index]])
  gated = graph_of(node_count, edges)
  line = line_up_from_back(gated, backward.node_count, standings, is_member, knot_of)

  var sizes = List.filled(is_wanted.size, 0), lines = List<List<Size>>()
  for label in knot_of[..standings.size] { sizes[label] += 1 }
  for knot in line.chunks_by(index => knot_of[index]) {
    if knot.size == sizes[knot_of[knot[0]]] { lines.push(copy knot) }
  }

  lines
}

// Knot by knot from the back, each turn goes to the highest standing, and then the latest arrival,
// that `backward` allows. The line is returned from the front.
fn line_up_from_back(
  backward: Graph,
  first_gate: Size,
  standings: [i128],
  is_member: [Bool],
  knot_of: [u32],
) -> List<Size> {
  var line = line_up(backward, first_gate, is_member, (a, b) => {
    (knot_of[b], standings[a], a) > (knot_of[a], standings[b], b)
  })

  line.reverse()
  line
}

fn line_up_by_arrival(precedes: Graph, is_accepted: [Bool]) -> List<Size> {
  line_up(precedes, precedes.node_count, is_accepted, (a, b) => a < b)
}

// Gives each place to the preferred one of the accepted transactions that wait for nobody. The
// nodes from `first_gate` on wait for any one of those before them, and not for all.
fn line_up(
  precedes: Graph,
  first_gate: Size,
  is_accepted: [Bool],
  is_preferred: fn(Size, Size) -> Bool,
) -> List<Size> {
  var waiting_for = List.filled(precedes.node_count, 0)
  for node in precedes.targets { waiting_for[node] += 1 }
  for gate in first_gate..precedes.node_count { waiting_for[gate] = 1 }

  count = is_accepted.size
  var ready = Heap<Size>(), order = List<Size>()
  for node, waits in waiting_for {
    if waits == 0 {
      ready.push(node, (a, b) => goes_first(a, b, count, is_preferred))
    }
  }

  while ready.pop((a, b) => goes_first(a, b, count, is_preferred)) is some(node) {
    if node < count and is_accepted[node] { order.push(node) }
    for next in precedes.successors(node) {
      waiting_for[next] -= 1
      if waiting_for[next] == 0 {
        ready.push(next, (a, b) => goes_first(a, b, count, is_preferred))
      }
    }
  }

  order
}

// Any other node takes no place in the order, so it goes ahead of every transaction that's ready.
fn goes_first(
  a: Size,
  b: Size,
  transaction_count: Size,
  is_preferred: fn(Size, Size) -> Bool,
) -> Bool {
  if max(a, b) < transaction_count { is_preferred(a, b) } else { a > b }
}

// The conflicts among the accepted transactions, with no way from one back to itself. If one both
// reads and writes an item, it takes that item's place between the readers and the writers.
// Only one can, since two would be a cycle.
fn accepted_graph(conflicts: Conflicts, is_accepted: [Bool]) -> Graph {
  node_count = conflicts.forward.node_count
  var edges = List<(Int, Int)>(), last_item_read = List<Int?>.filled(is_accepted.size, none)
  for item in conflicts.transaction_count..node_count {
    readers = conflicts.backward.successors(item).filter(reader => is_accepted[reader])
    writers = conflicts.forward.successors(item).filter(writer => is_accepted[writer])
    for reader in readers { last_item_read[reader] = item }

    editor = writers.first_where(writer => last_item_read[writer] == item)
    middle = if editor is some(transaction) { Int(transaction) } else { item }
    for reader in readers {
      if reader != middle { edges.push((reader, middle)) }
    }

    for writer in writers {
      if writer != middle { edges.push((middle, writer)) }
    }
  }

  graph_of(node_count, edges)
}
