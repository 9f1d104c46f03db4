// Finds, in one pass, candidates that are sure to be admitted, so that they need no search.
//
// A transaction that waits for nobody is on no cycle, so it's peeled off, which may free others.
// When nobody is free, the lowest in the ranking is dropped. So whoever is peeled off is on no
// cycle with those who outrank it, since none of them had been dropped.
import ./conflicts { Conflicts }

// Says which transactions close no cycle with those ahead of them in the ranking, apart from the
// `rejected`. It may miss some, but none that's ahead of the first to close one.
pub fn find_safe(conflicts: Conflicts, ranking: [Size], rejected: [Size]) -> List<Bool> {
  var peeling = Peeling.new(conflicts), is_safe = List.filled(conflicts.transaction_count, false)
  for loser in rejected { peeling.remove(conflicts, loser) }
  for lowest in reverse ranking {
    while peeling.free.pop() is some(transaction) {
      if peeling.is_gone[transaction] { continue }
      is_safe[transaction] = true
      peeling.remove(conflicts, transaction)
    }

    if not peeling.is_gone[lowest] { peeling.remove(conflicts, lowest) }
  }

  is_safe
}

// An item `waits` for its readers who are left, and a transaction for the items that it writes.
type Peeling { waits: List<Int>, is_gone: List<Bool>, free: List<Size> = [] }

fn Peeling.new(conflicts: Conflicts) -> Peeling {
  graph = conflicts.backward
  var peeling = Peeling {
    waits: List.filled_by(graph.node_count, node => graph.successors(node).size),
    is_gone: List.filled(conflicts.transaction_count, false),
  }

  for transaction in 0..conflicts.transaction_count {
    if peeling.waits[transaction] == 0 { peeling.free.push(transaction) }
  }

  for item in conflicts.transaction_count..graph.node_count {
    peeling.release_writers(conflicts, item)
  }

  peeling
}

fn Peeling.remove(edit self, conflicts: Conflicts, transaction: Size) {
  @is_gone[transaction] = true
  for item in conflicts.forward.successors(transaction) {
    @waits[item] -= 1
    @release_writers(conflicts, item)
  }
}

// Nobody waits for its own read, so an item's last reader is released ahead of its other writers.
fn Peeling.release_writers(edit self, conflicts: Conflicts, item: Size) {
  if @waits[item] > 1 { return }

  last_reader = conflicts.backward.successors(item).first_where(reader => not @is_gone[reader])
  for writer in conflicts.forward.successors(item) {
    if last_reader is some(reader) and writer != reader { continue }
    @waits[writer] -= 1
    if @waits[writer] == 0 { @free.push(writer) }
  }
}
