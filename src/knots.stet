// Decides whose waits give way in a knot, where accepted transactions all wait for each other. The
// steps are numbered as they are in NOTES.md.
//
// A wait for a reader or a scanner never gives way, or what it saw wouldn't be true at its place.
// So it has to be a wait for a lower standing. An order is *fair* if it keeps reads and scans true,
// and leaves none of the knot's records to a lower standing than its highest writer.
import bitset { BitSet }
import ./conflicts { Conflicts }
import ./waits { Waits }

// Untangling takes cubic time, and one reader can tie a whole batch into a knot. A larger knot than
// this is only lined up, which may give up a wait that could have been kept.
pub const max_untangled = 1_000

// Labels each node with its knot, which may have just one member. A lower label goes later.
pub fn find(waits: Waits) -> List<u32> { waits.graph().strongly_connected_components().labels }

// Gives each transaction a turn that's after those of all whom it waits for, except where a wait
// gives way. `reads` has the waits for readers and scanners. Each of the `contests` has a record's
// writers, from the lowest standing up.
pub fn settle(
  conflicts: Conflicts,
  standings: [i128],
  contests: [List<Size>],
  reads: Waits,
  knot_of: [u32],
) -> List<Int> {
  // Step 1. Lining everyone up also gives each knot a run of turns, which its members never leave.
  line = line_up_from_back(reads.reversed_where((_, _) => true), standings, knot_of)
  var turns = List.filled(line.size, 0)
  for turn, member in line { turns[member] = turn }

  // Step 2. A small knot is untangled instead.
  for knot in line.chunks_by(member => knot_of[member]) {
    if 1 < knot.size <= max_untangled { reorder(edit turns, untangle(conflicts, standings, knot)) }
  }

  // Step 3. An unfair knot is lined up afresh, if it has a fair order.
  is_unfair = find_unfair(standings, contests, knot_of, turns)
  if not is_unfair.has(true) { return turns }
  lines = fair_lines(standings, contests, reads, knot_of, is_unfair)

  // Step 4. A large knot takes its new line, and a small one just that line's last words.
  for fair_line in lines {
    if fair_line.size > max_untangled {
      reorder(edit turns, fair_line)
    } else {
      reorder(edit turns, untangle_keeping_last_words(conflicts, standings, fair_line))
    }
  }

  turns
}

// Deals out a knot's run of turns again, in this order.
fn reorder(edit turns: [Int], knot: [Size]) {
  first_turn = knot.map(member => turns[member]).min() else panic("a knot has members")
  for at, member in knot { turns[member] = first_turn + at }
}

// Knot by knot from the back, each turn goes to the highest standing, and then the latest arrival,
// that `backward` allows. The line is returned from the front.
fn line_up_from_back(backward: Waits, standings: [i128], knot_of: [u32]) -> List<Size> {
  var line = backward.line_up((a, b) => {
    if knot_of[a] != knot_of[b] { return knot_of[a] < knot_of[b] }
    (standings[a], a) > (standings[b], b)
  })

  line.reverse()
  line
}

// Says, by their labels, which knots have left a record to a lower standing.
fn find_unfair(
  standings: [i128],
  contests: [List<Size>],
  knot_of: [u32],
  turns: [Int],
) -> List<Bool> {
  var is_unfair = List.filled(knot_of.size, false)
  for writers in contests {
    last = writers.max_by(writer => turns[writer]) else panic("a contest has writers")
    if standings[last] < standings[writers[writers.size - 1]] { is_unfair[knot_of[last]] = true }
  }

  is_unfair
}

// Returns a fair order for each of the unfair knots that has one.
//
// From the back, a lower writer can't have a turn until one of the highest has had one. Giving
// someone a turn only ever frees others, so a knot only gets stuck if it has no fair order.
fn fair_lines(
  standings: [i128],
  contests: [List<Size>],
  reads: Waits,
  knot_of: [u32],
  is_unfair: [Bool],
) -> List<List<Size>> {
  // Waits between knots are left out, so that one which gets stuck holds up no other.
  var backward = reads.reversed_where((a, b) => knot_of[a] == knot_of[b] and is_unfair[knot_of[a]])
  for writers in contests {
    top = writers[writers.size - 1]
    first_highest = writers.partition_point(writer => standings[writer] < standings[top])
    (lower, highest) = (writers[..first_highest], writers[first_highest..])

    // If one of the highest is in another knot, it keeps its waits, and the record is safe.
    knot = knot_of[top]
    if not is_unfair[knot] or highest.any(writer => knot_of[writer] != knot) { continue }
    backward.add_wait_for_any(highest, lower.filter(writer => knot_of[writer] == knot))
  }

  line = line_up_from_back(backward, standings, knot_of).filter(it => is_unfair[knot_of[it]])

  // A knot that got stuck has members who aren't in the line.
  var sizes = List.filled(knot_of.size, 0), lines = List<List<Size>>()
  for label in knot_of[..standings.size] { sizes[label] += 1 }
  for knot in line.chunks_by(member => knot_of[member]) {
    if knot.size == sizes[knot_of[knot[0]]] { lines.push(copy knot) }
  }

  lines
}

// Returns the members in an order that keeps the waits which are granted. Each of the rest would
// close a cycle with those.
fn untangle(conflicts: Conflicts, standings: [i128], members: [Size]) -> List<Size> {
  var knot = SmallKnot.new(conflicts, standings, members)
  knot.run_first_round(conflicts)
  knot.run_second_round(conflicts)
  knot.order()
}

// The same, except that each record's last writer in the line keeps the last word.
fn untangle_keeping_last_words(
  conflicts: Conflicts,
  standings: [i128],
  fair_line: [Size],
) -> List<Size> {
  var knot = SmallKnot.new(conflicts, standings, fair_line)
  knot.grant_last_words(conflicts, fair_line)
  knot.run_first_round(conflicts)
  knot.run_second_round(conflicts)
  knot.order()
}

// A knot that's being untangled. Its sets hold ranks, which are positions in `ranking`.
type SmallKnot {
  ranking: List<Size>,         // its members from the highest standing down, and then by arrival
  lower: List<BitSet>,         // for each rank, those of lower standing
  writers: Map<Size, BitSet>,  // of each record, and of no group
  granted: Granted,
}

// The waits for readers and scanners are granted from the start.
fn SmallKnot.new(conflicts: Conflicts, standings: [i128], members: [Size]) -> SmallKnot {
  ranking = members.sorted_by(member => (-standings[member], member))
  var readers = Map<Size, BitSet>(), writers = Map<Size, BitSet>()
  var lower = List.filled(ranking.size, BitSet.new())
  for rank, member in ranking {
    first_lower = ranking.partition_point(it => standings[it] >= standings[member])
    _ = lower[rank].add_range(first_lower, ranking.size)
    for item in conflicts.forward.successors(member) {
      readers.get_or_insert(item, BitSet.new()).add(rank)
    }

    for item in conflicts.backward.successors(member) {
      if conflicts.is_record(item) { writers.get_or_insert(item, BitSet.new()).add(rank) }
    }
  }

  var granted = Granted.new(ranking.size)
  for rank, member in ranking {
    var awaited = BitSet.new()
    for item in conflicts.backward.successors(member) {
      if readers.get(item) is some(ahead) { awaited.add_all(ahead) }
    }

    granted.add(rank, awaited)
  }

  SmallKnot { ranking, lower, writers, granted }
}

// Those whom a writer of this item waits for because of its standing. A group has none.
fn SmallKnot.lower_writers(self, rank: Size, item: Size) -> BitSet {
  var found = copy @writers.get(item) else return BitSet.new()
  found.retain_all(@lower[rank])
  found
}

// Each record's last writer in the line gets its waits on that record. The line keeps all of those,
// and the waits for readers too, so none closes a cycle.
fn SmallKnot.grant_last_words(edit self, conflicts: Conflicts, fair_line: [Size]) {
  var last_writer = Map<Size, Size>()
  for member in fair_line {
    for item in conflicts.backward.successors(member) { last_writer[item] = member }
  }

  for rank, member in @ranking {
    var awaited = BitSet.new()
    for item in conflicts.backward.successors(member) {
      if last_writer[item] == member { awaited.add_all(@lower_writers(rank, item)) }
    }

    @granted.add(rank, awaited)
  }
}

// A member gets all of its waits on a record, or none if one would close a cycle. Otherwise one
// that can't have the last word anyway could pull the next highest ahead, and leave it to the
// lowest.
fn SmallKnot.run_first_round(edit self, conflicts: Conflicts) {
  for rank, member in @ranking {
    var awaited = BitSet.new()
    for item in conflicts.backward.successors(member) {
      wanted = @lower_writers(rank, item)
      if not wanted.has_any(@granted.behind[rank]) { awaited.add_all(wanted) }
    }

    @granted.add(rank, awaited)
  }
}

// A member gets each other wait that closes no cycle.
fn SmallKnot.run_second_round(edit self, conflicts: Conflicts) {
  for rank, member in @ranking {
    var awaited = BitSet.new()
    for item in conflicts.backward.successors(member) {
      awaited.add_all(@lower_writers(rank, item))
    }

    awaited.remove_all(@granted.behind[rank])
    @granted.add(rank, awaited)
  }
}

// Whoever has to precede another has more behind it.
fn SmallKnot.order(self) -> List<Size> {
  ranks = List<Size>.filled_by(@ranking.size, rank => rank)
  ranks.sorted_by(rank => -@granted.behind[rank].count()).map(rank => @ranking[rank])
}

// `behind` has, for each rank, itself and all who wait for it, whether directly or through others.
// So a wait for any of those would close a cycle. `ahead` has itself and all whom it waits for.
type Granted { behind: List<BitSet>, ahead: List<BitSet> }

fn Granted.new(size: Size) -> Granted {
  alone = List.filled_by(size, rank => BitSet.of([rank]))
  Granted { behind: alone, ahead: alone }
}

fn Granted.add(edit self, waiter: Size, awaited: BitSet) {
  var leaders = copy @ahead[waiter]
  for rank in awaited.iter() {
    if not leaders.has(rank) { leaders.add_all(@ahead[rank]) }
  }

  leaders.remove_all(@ahead[waiter])
  if leaders.is_empty() { return }
  followers = copy @behind[waiter]
  for rank in leaders.iter() { @behind[rank].add_all(followers) }
  for rank in followers.iter() { @ahead[rank].add_all(leaders) }
}
