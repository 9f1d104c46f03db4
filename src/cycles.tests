import random
import ./conflicts { Conflicts }
import ./lookahead
import ./samples { change }
import ./survey { Survey }
import ./transactions { Transaction }

// Tries them in order of arrival, and returns the cycles that were found.
fn cycles_in(batch: [Transaction]) -> List<List<Size>> {
  everyone = List<Size>.filled_by(batch.size, index => index)
  admit_in_order(Conflicts.of(Survey.of(Map(), batch), batch, everyone), everyone)
}

test "reading and writing one record is a cycle only if someone else does too" {
  editor = change("editor", "a", "a")
  expect cycles_in([change("reader", "a", ""), change("writer", "", "a"), editor]).is_empty()
  expect cycles_in([editor, editor, editor]) == [[1, 0], [2, 0]]
}

test "a cycle is listed in the order of who must precede whom" {
  batch = [
    change("0", "a", "d"),
    change("1", "c", "b"),
    change("2", "b", "a"),
    change("3", "d", "c"),
  ]
  expect cycles_in(batch) == [[3, 0, 2, 1]]
}

test "a transaction that wasn't admitted keeps nobody else out" {
  batch = [change("0", "a", "b"), change("1", "b c", "a d"), change("2", "d", "c")]
  expect cycles_in(batch) == [[1, 0]]
}

test "a long ring only loses its last member" {
  size = 5_000
  batch = List.filled_by(size, at => change("{at}", "k{at}", "k{(at + 1) % size}"))
  expect cycles_in(batch) == [List<Size>.filled_by(size, at => size - 1 - at)]
}

// Most read a lower record than they write, so searches are long and rejections are few. Some read
// and write one record, which is only a cycle if another does too.
test "looking ahead changes no cycle, and clears everyone up to the next one" (seed: u32) {
  var rng = random.new(seed), batch = List<Transaction>()
  key_count = rng.between(2, 40)
  for at in 0..rng.below(300) {
    low = rng.below(key_count)
    high = low + rng.between(1, 3)
    batch.push(match rng.below(40) {
      0 => change("{at}", "k{high}", "k{rng.below(high)}")
      1 => change("{at}", "k{low}", "k{low}")
      2..=9 => change("{at}", "k{low} own{at}", "k{high} own{at}")
      else => change("{at}", "k{low}", "k{high}")
    })
  }

  var ranking = List<Size>.filled_by(batch.size, index => index)
  rng.shuffle(edit ranking)
  conflicts = Conflicts.of(Survey.of(Map(), batch), batch, ranking)
  tangles = conflicts.within(conflicts.forward.strongly_connected_components())

  // This searches for everyone, and looks ahead after each rejection only to compare.
  var admissions = Admissions.new(tangles), rings = List<List<Size>>()
  var is_safe = lookahead.find_safe(tangles, ranking, []), was_ever_safe = copy is_safe
  for candidate in ranking {
    if admissions.find_cycle(candidate) is some(ring) {
      expect not was_ever_safe[candidate]
      rings.push(ring)
      is_safe = lookahead.find_safe(tangles, ranking, rings.map(it => it[0]))
      for index in ranking {
        was_ever_safe[index] = was_ever_safe[index] or is_safe[index]
      }
    } else {
      expect is_safe[candidate]
      admissions.admit(candidate)
    }
  }

  expect admit_in_order(conflicts, ranking) == rings
}
