// Admits transactions one at a time, unless one would close a cycle with those admitted so far.
import graph { Graph }
import ./conflicts { Conflicts }
import ./lookahead

// Tries the candidates in order, and returns the cycle that each one who's rejected would close,
// starting with itself.
//
// One transaction can put a whole batch on its cycles, and make every search a long one. Looking
// ahead takes linear time, and clears everyone up to their component's next rejection. That's no
// use where rejections are frequent, so it waits until the searches since the last one have cost as
// much.
pub fn admit_in_order(conflicts: Conflicts, ranking: [Size]) -> List<List<Size>> {
  components = conflicts.forward.strongly_connected_components()
  tangles = conflicts.within(components)

  // A step of a search takes about as long as looking ahead over two nodes or edges.
  lookahead_cost = (tangles.forward.node_count + tangles.forward.targets.size) / 2
  var admissions = Admissions.new(tangles), rings = List<List<Size>>()
  var is_safe = List.filled(conflicts.transaction_count, false)
  var wasted_steps = List.filled(components.count, 0)
  for candidate in ranking {
    edit wasted = wasted_steps[components.labels[candidate]]
    if is_safe[candidate] {
      admissions.admit(candidate)
    } else if admissions.find_cycle(candidate) is some(ring) {
      rings.push(ring)
      wasted = 0
    } else {
      admissions.admit(candidate)
      wasted += admissions.steps
      if wasted <= lookahead_cost { continue }
      is_safe = lookahead.find_safe(tangles, ranking, rings.map(ring => ring[0]))
      wasted = 0
    }
  }

  rings
}

// It searches from both ends, an edge from each in turn, and stops once either runs out. So a long
// chain or a busy item on just one side costs little.
type Admissions {
  transaction_count: Size,
  ahead: Search,
  behind: Search,
  steps: Int = 0,  // that the latest search took
}

fn Admissions.new(conflicts: Conflicts) -> Admissions {
  Admissions {
    transaction_count: conflicts.transaction_count,
    ahead: Search.new(conflicts.forward, conflicts.transaction_count),
    behind: Search.new(conflicts.backward, conflicts.transaction_count),
  }
}

fn Admissions.admit(edit self, candidate: Size) {
  for item in @ahead.edges[candidate] { @behind.edges[item].push(candidate) }
  for item in @behind.edges[candidate] { @ahead.edges[item].push(candidate) }
}

// Each transaction may be tried once.
//
// Both searches start at the candidate's items without looking for each other there, since an
// item that it reads and writes is only part of a cycle if someone else is too.
fn Admissions.find_cycle(edit self, candidate: Size) -> List<Size>? {
  @ahead.start(candidate)
  @behind.start(candidate)
  @steps = 0
  loop {
    @steps += 2
    (from, successor) = try @ahead.next_edge()
    if @behind.has_reached(successor) { return @ring_through(from, successor) }
    @ahead.reach(successor, from)

    (to, predecessor) = try @behind.next_edge()
    if @ahead.has_reached(predecessor) { return @ring_through(predecessor, to) }
    @behind.reach(predecessor, to)
  }
}

// The transactions on the cycle that goes through the edge where the two searches met.
fn Admissions.ring_through(self, from: Size, to: Size) -> List<Size> {
  var ring: List<Size> = [@ahead.origin]
  ring.append(@ahead.trail(from).reversed())
  ring.append(@behind.trail(to))
  ring.retain(node => node < @transaction_count)
  ring
}

// A breadth-first search in one direction. An item only has edges to admitted transactions.
// `visits` is never cleared, so a visit only counts if it has the current origin.
type Search {
  edges: List<List<Size>>,
  visits: List<Visit?>,
  origin: Size = 0,
  queue: Deque<Size> = Deque(),
  edges_taken: Size = 0,  // of the node at the front of the queue
}

data Visit { origin: Size, from: Size }

fn Search.new(graph: Graph, transaction_count: Size) -> Search {
  var edges = List.filled(graph.node_count, List<Size>())
  for transaction in 0..transaction_count {
    for item in graph.successors(transaction) { edges[transaction].push(item) }
  }

  Search { edges, visits: List<Visit?>.filled(graph.node_count, none) }
}

fn Search.start(edit self, origin: Size) {
  @origin = origin
  @queue.clear()
  @edges_taken = 0
  for at in 0..@edges[origin].size { @reach(@edges[origin][at], origin) }
}

fn Search.has_reached(self, node: Size) -> Bool { @visits[node]?.origin == @origin }

fn Search.reach(edit self, node: Size, from: Size) {
  if @has_reached(node) { return }
  @visits[node] = Visit { origin: @origin, from }
  @queue.push_back(node)
}

fn Search.next_edge(edit self) -> (Size, Size)? {
  loop {
    node = try @queue.first()
    if @edges[node].get(@edges_taken) is some(neighbor) {
      @edges_taken += 1
      return (node, neighbor)
    }

    _ = @queue.pop_front()
    @edges_taken = 0
  }
}

// The way back from a node that was reached, up to but not including the origin.
fn Search.trail(self, end: Size) -> List<Size> {
  var trail = List<Size>(), node = end
  while node != @origin {
    trail.push(node)
    node = @visits[node]?.from else panic("a trail only has nodes that were reached")
  }

  trail
}
