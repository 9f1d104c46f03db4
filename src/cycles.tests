import ./conflicts { Conflicts }
import ./samples { change }
import ./survey { Survey }
import ./transactions { Transaction }

// Tries them in order of arrival, and returns the cycles that were found.
fn cycles_in(batch: [Transaction]) -> List<List<Size>> {
  everyone = List<Size>.filled_by(batch.size, index => index)
  conflicts = Conflicts.of(Survey.of(Map(), batch), batch, everyone)
  var admissions = Admissions.new(conflicts), rings = List<List<Size>>()
  for candidate in everyone {
    if admissions.admit_or_find_cycle(candidate) is some(ring) { rings.push(ring) }
  }

  rings
}

test "reading and writing one record is a cycle only if someone else does too" {
  editor = change("editor", "a", "a")
  expect cycles_in([change("reader", "a", ""), change("writer", "", "a"), editor]).is_empty()
  expect cycles_in([editor, editor, editor]) == [[1, 0], [2, 0]]
}

test "a cycle is listed in the order of who must precede whom" {
  batch = [
    change("0", "a", "d"),
    change("1", "c", "b"),
    change("2", "b", "a"),
    change("3", "d", "c"),
  ]
  expect cycles_in(batch) == [[3, 0, 2, 1]]
}

test "a transaction that wasn't admitted keeps nobody else out" {
  batch = [change("0", "a", "b"), change("1", "b c", "a d"), change("2", "d", "c")]
  expect cycles_in(batch) == [[1, 0]]
}

test "a long ring only loses its last member" {
  size = 5_000
  batch = List.filled_by(size, at => change("{at}", "k{at}", "k{(at + 1) % size}"))
  expect cycles_in(batch) == [List<Size>.filled_by(size, at => size - 1 - at)]
}
