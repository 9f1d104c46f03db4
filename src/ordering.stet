// Puts the accepted transactions in an order where readers come before those who overwrite them.
import graph { Graph }
import ./conflicts { Conflicts, graph_of }

// Each place goes to the earliest arrival that has nobody left to wait for. There mustn't be a
// cycle among the accepted transactions.
pub fn readers_first(conflicts: Conflicts, is_accepted: [Bool]) -> List<Size> {
  precedes = accepted_graph(conflicts, is_accepted)
  var waiting_for = List.filled(precedes.node_count, 0)
  for node in precedes.targets { waiting_for[node] += 1 }

  // A record takes no place in the order, so it goes ahead of every transaction that's ready.
  count = conflicts.transaction_count
  var ready = Heap<Size>(), order = List<Size>()
  for node, waits in waiting_for {
    if waits == 0 { ready.push(node, (a, b) => goes_first(a, b, count)) }
  }

  while ready.pop((a, b) => goes_first(a, b, count)) is some(node) {
    if node < count and is_accepted[node] { order.push(node) }
    for next in precedes.successors(node) {
      waiting_for[next] -= 1
      if waiting_for[next] == 0 { ready.push(next, (a, b) => goes_first(a, b, count)) }
    }
  }

  order
}

fn goes_first(a: Size, b: Size, transaction_count: Size) -> Bool {
  (a < transaction_count, a) < (b < transaction_count, b)
}

// The conflicts among the accepted transactions, with no way from one back to itself. If one both
// reads and writes a record, it takes that record's place between the readers and the writers.
// Only one can, since two would be a cycle.
fn accepted_graph(conflicts: Conflicts, is_accepted: [Bool]) -> Graph {
  node_count = conflicts.forward.node_count
  var edges = List<(Int, Int)>(), last_record_read = List<Int?>.filled(is_accepted.size, none)
  for record in conflicts.transaction_count..node_count {
    readers = conflicts.backward.successors(record).filter(reader => is_accepted[reader])
    writers = conflicts.forward.successors(record).filter(writer => is_accepted[writer])
    for reader in readers { last_record_read[reader] = record }

    editor = writers.first_where(writer => last_record_read[writer] == record)
    middle = if editor is some(transaction) { Int(transaction) } else { record }
    for reader in readers {
      if reader != middle { edges.push((reader, middle)) }
    }

    for writer in writers {
      if writer != middle { edges.push((middle, writer)) }
    }
  }

  graph_of(node_count, edges)
}
