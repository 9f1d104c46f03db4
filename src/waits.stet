// A graph of who waits for whom, and the line that it makes.
import graph { Graph }
import ./conflicts { graph_of }

// The first nodes are the batch's transactions, and the rest only pass waits on. An edge leads from
// a node to one that waits for it. A node waits for all that lead to it, unless it's one of the
// `gates`, which wait for any one.
pub type Waits {
  transaction_count: Size,
  node_count: Size,
  edges: List<(Int, Int)> = [],
  gates: List<Size> = [],
}

pub fn Waits.new(transaction_count: Size, node_count: Size) -> Waits {
  Waits { transaction_count, node_count }
}

pub fn Waits.add(edit self, awaited: Int, waiter: Int) { @edges.push((awaited, waiter)) }

// Each of the `waiters` has to wait until all of the `awaited` have gone.
pub fn Waits.add_wait_for_all(edit self, awaited: [Size], waiters: [Size]) {
  _ = @add_node_between(awaited, waiters)
}

// Each of the `waiters` has to wait until any one of the `awaited` has gone.
pub fn Waits.add_wait_for_any(edit self, awaited: [Size], waiters: [Size]) {
  gate = @add_node_between(awaited, waiters)
  @gates.push(gate)
}

// The node saves an edge for each pair.
fn Waits.add_node_between(edit self, awaited: [Size], waiters: [Size]) -> Size {
  node = @node_count
  @node_count += 1
  for earlier in awaited { @add(earlier, node) }
  for later in waiters { @add(node, later) }
  node
}

// Turns around the waits that `is_kept` chooses by their two ends, and leaves out the rest.
pub fn Waits.reversed_where(self, is_kept: fn(Int, Int) -> Bool) -> Waits {
  require @gates.is_empty()

  var reversed = Waits.new(@transaction_count, @node_count)
  for (awaited, waiter) in @edges {
    if is_kept(awaited, waiter) { reversed.add(waiter, awaited) }
  }

  reversed
}

pub fn Waits.graph(self) -> Graph { graph_of(@node_count, @edges) }

// Gives each place to the preferred one of the transactions that have nobody left to wait for. Any
// whose wait never ends are left out.
pub fn Waits.line_up(self, is_preferred: fn(Size, Size) -> Bool) -> List<Size> {
  precedes = @graph()
  var waiting_for = List.filled(@node_count, 0)
  for node in precedes.targets { waiting_for[node] += 1 }
  for gate in @gates { waiting_for[gate] = 1 }

  var ready = Heap<Size>(), line = List<Size>()
  for node, count in waiting_for {
    if count == 0 { ready.push(node, (a, b) => @goes_first(a, b, is_preferred)) }
  }

  while ready.pop((a, b) => @goes_first(a, b, is_preferred)) is some(node) {
    if node < @transaction_count { line.push(node) }
    for next in precedes.successors(node) {
      waiting_for[next] -= 1
      if waiting_for[next] == 0 { ready.push(next, (a, b) => @goes_first(a, b, is_preferred)) }
    }
  }

  line
}

// Any other node takes no place in the line, so it goes ahead of every transaction that's ready.
fn Waits.goes_first(self, a: Size, b: Size, is_preferred: fn(Size, Size) -> Bool) -> Bool {
  if max(a, b) < @transaction_count { is_preferred(a, b) } else { a > b }
}
