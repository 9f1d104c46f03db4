fn earliest_first(waits: Waits) -> List<Size> { waits.line_up((a, b) => a < b) }

test "a wait for all ends with the last of them, and a wait for any with the first" {
  var for_all = Waits.new(4, 4), for_any = Waits.new(4, 4)
  for_all.add_wait_for_all([2, 3], [0, 1])
  for_any.add_wait_for_any([2, 3], [0, 1])
  expect earliest_first(for_all) == [2, 3, 0, 1]
  expect earliest_first(for_any) == [2, 0, 1, 3]
}

test "those whose waits never end are left out of the line" {
  var waits = Waits.new(4, 4)
  for (awaited, waiter) in [(0, 1), (1, 0), (1, 2)] { waits.add(awaited, waiter) }
  expect earliest_first(waits) == [3]
}

test "only the chosen waits are turned around" {
  var waits = Waits.new(4, 4)
  for (awaited, waiter) in [(0, 1), (3, 2)] { waits.add(awaited, waiter) }
  expect earliest_first(waits.reversed_where((awaited, _) => awaited == 0)) == [1, 0, 2, 3]
}
