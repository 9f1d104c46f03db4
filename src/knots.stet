// Decides whose waits give way in a knot, where accepted transactions all wait for each other.
//
// A wait for a reader or a scanner never does, or what it saw wouldn't be true at its place. So
// it has to be a wait for a lower standing.
import bitset { BitSet }
import ./conflicts { Conflicts }

// Returns the members in an order that keeps the waits which are granted. Each of the rest would
// close a cycle with those.
//
// With `keeps_last_words`, the members have to be in an order that keeps reads and scans true. The
// last of them to write each record then gets its waits on that record before any other is granted.
pub fn untangle(
  conflicts: Conflicts,
  standings: [i128],
  members: [Size],
  keeps_last_words: Bool = false,
) -> List<Size> {
  ranking = members.sorted_by(member => (-standings[member], member))
  var readers = Map<Size, BitSet>(), writers = Map<Size, BitSet>()
  for rank, member in ranking {
    for item in conflicts.forward.successors(member) {
      readers.get_or_insert(item, BitSet.new()).add(rank)
    }

    for item in conflicts.backward.successors(member) {
      if conflicts.is_record(item) { writers.get_or_insert(item, BitSet.new()).add(rank) }
    }
  }

  var granted = Granted.new(ranking.size)
  for rank, member in ranking {
    var waits = BitSet.new()
    for item in conflicts.backward.successors(member) {
      if readers.get(item) is some(ahead) { waits.add_all(ahead) }
    }

    granted.add(rank, waits)
  }

  promised = if keeps_last_words { last_writers(conflicts, members) } else { Map<Size, Size>() }
  for round in Round.all {
    if round is :promises and promised.is_empty() { continue }
    for rank, member in ranking {
      first_lower = ranking.partition_point(it => standings[it] >= standings[member])
      var lower = BitSet.new(), waits = BitSet.new()
      _ = lower.add_range(first_lower, ranking.size)
      for item in conflicts.backward.successors(member) {
        if round is :promises and promised[item] != member { continue }
        var wanted = copy writers.get(item) else continue
        wanted.retain_all(lower)
        if round is :last_words and wanted.has_any(granted.behind[rank]) { continue }
        waits.add_all(wanted)
      }

      waits.remove_all(granted.behind[rank])
      granted.add(rank, waits)
    }
  }

  // Whoever has to precede another has more behind it.
  ranks = List<Size>.filled_by(ranking.size, rank => rank)
  ranks.sorted_by(rank => -granted.behind[rank].count()).map(rank => ranking[rank])
}

// After any promises, a member gets all of its waits on a record or none. Otherwise one that can't
// have the last word anyway could pull the next highest ahead, and leave it to the lowest.
type Round = promises | last_words | leftovers

fn last_writers(conflicts: Conflicts, line: [Size]) -> Map<Size, Size> {
  var last = Map<Size, Size>()
  for member in line {
    for item in conflicts.backward.successors(member) { last[item] = member }
  }

  last
}

// Members are known here by their rank. `behind` has, for each one, itself and all who wait for it,
// whether directly or through others. `ahead` has itself and all whom it waits for.
type Granted { behind: List<BitSet>, ahead: List<BitSet> }

fn Granted.new(size: Size) -> Granted {
  alone = List.filled_by(size, rank => BitSet.of([rank]))
  Granted { behind: alone, ahead: alone }
}

fn Granted.add(edit self, waiter: Size, awaited: BitSet) {
  var leaders = copy @ahead[waiter]
  for rank in awaited.iter() {
    if not leaders.has(rank) { leaders.add_all(@ahead[rank]) }
  }

  leaders.remove_all(@ahead[waiter])
  if leaders.is_empty() { return }
  followers = copy @behind[waiter]
  for rank in leaders.iter() { @behind[rank].add_all(followers) }
  for rank in followers.iter() { @ahead[rank].add_all(leaders) }
}
