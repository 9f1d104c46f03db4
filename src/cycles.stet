// Admits transactions one at a time, unless one would close a cycle with those admitted so far.
import graph { Graph }
import ./conflicts { Conflicts }

// It searches from both ends, an edge from each in turn, and stops once either runs out. So a long
// chain or a busy record on just one side costs little.
pub type Admissions { transaction_count: Size, ahead: Search, behind: Search }

pub fn Admissions.new(conflicts: Conflicts) -> Admissions {
  components = conflicts.forward.strongly_connected_components().labels
  Admissions {
    transaction_count: conflicts.transaction_count,
    ahead: Search.new(conflicts.forward, conflicts.transaction_count, components),
    behind: Search.new(conflicts.backward, conflicts.transaction_count, components),
  }
}

// Returns the cycle that the candidate would close, starting with itself, or else admits it. Each
// transaction may be tried once.
pub fn Admissions.admit_or_find_cycle(edit self, candidate: Size) -> List<Size>? {
  if @find_cycle(candidate) is some(ring) { return ring }

  for record in @ahead.edges[candidate] { @behind.edges[record].push(candidate) }
  for record in @behind.edges[candidate] { @ahead.edges[record].push(candidate) }
  none
}

// Both searches start at the candidate's records without looking for each other there, since a
// record that it reads and writes is only part of a cycle if someone else is too.
fn Admissions.find_cycle(edit self, candidate: Size) -> List<Size>? {
  @ahead.start(candidate)
  @behind.start(candidate)
  loop {
    (from, successor) = try @ahead.next_edge()
    if @behind.has_reached(successor) { return @ring_through(from, successor) }
    @ahead.reach(successor, from)

    (to, predecessor) = try @behind.next_edge()
    if @ahead.has_reached(predecessor) { return @ring_through(predecessor, to) }
    @behind.reach(predecessor, to)
  }
}

// The transactions on the cycle that goes through the edge where the two searches met.
fn Admissions.ring_through(self, from: Size, to: Size) -> List<Size> {
  var ring: List<Size> = [@ahead.origin]
  ring.append(@ahead.trail(from).reversed())
  ring.append(@behind.trail(to))
  ring.retain(node => node < @transaction_count)
  ring
}

// A breadth-first search in one direction. A record only has edges to admitted transactions.
// `visits` is never cleared, so a visit only counts if it has the current origin.
type Search {
  edges: List<List<Size>>,
  visits: List<Visit?>,
  origin: Size = 0,
  queue: Deque<Size> = Deque(),
  edges_taken: Size = 0,  // of the node at the front of the queue
}

data Visit { origin: Size, from: Size }

// An edge between two strongly connected components is on no cycle, so it's left out. That's why a
// batch with no cycles takes linear time.
fn Search.new(graph: Graph, transaction_count: Size, components: [u32]) -> Search {
  var edges = List.filled(graph.node_count, List<Size>())
  for transaction in 0..transaction_count {
    for record in graph.successors(transaction) {
      if components[record] == components[transaction] { edges[transaction].push(record) }
    }
  }

  Search { edges, visits: List<Visit?>.filled(graph.node_count, none) }
}

fn Search.start(edit self, origin: Size) {
  @origin = origin
  @queue.clear()
  @edges_taken = 0
  for at in 0..@edges[origin].size { @reach(@edges[origin][at], origin) }
}

fn Search.has_reached(self, node: Size) -> Bool { @visits[node]?.origin == @origin }

fn Search.reach(edit self, node: Size, from: Size) {
  if @has_reached(node) { return }
  @visits[node] = Visit { origin: @origin, from }
  @queue.push_back(node)
}

fn Search.next_edge(edit self) -> (Size, Size)? {
  loop {
    node = try @queue.first()
    if @edges[node].get(@edges_taken) is some(neighbor) {
      @edges_taken += 1
      return (node, neighbor)
    }

    _ = @queue.pop_front()
    @edges_taken = 0
  }
}

// The way back from a node that was reached, up to but not including the origin.
fn Search.trail(self, end: Size) -> List<Size> {
  var trail = List<Size>(), node = end
  while node != @origin {
    trail.push(node)
    node = @visits[node]?.from else panic("a trail only has nodes that were reached")
  }

  trail
}
