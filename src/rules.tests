import ./samples { change, sample_records, scanner }
import ./transactions { Transaction }

fn passes(batch: [Transaction], order: [Size], verdicts: [Verdict]) -> Bool {
  check(sample_records(), batch, Plan { order, verdicts })
}

test "a reader has to come before whoever overwrites its read" {
  batch = [change("writer", "", "a"), change("reader", "a", "")]
  expect passes(batch, [1, 0], [:accepted(1), :accepted(0)])
  expect not passes(batch, [0, 1], [:accepted(0), :accepted(1)])
}

test "a scanner has to come before every other who writes in its group" {
  batch = [change("writer", "", "x/y/z"), scanner("scanner", "x/", "x/own")]
  expect passes(batch, [1, 0], [:accepted(1), :accepted(0)])
  expect not passes(batch, [0, 1], [:accepted(0), :accepted(1)])
  expect not passes(batch, [0], [:accepted(0), :cycle([1, 0])])
}

test "the order and the verdicts have to agree, and cover everyone" {
  batch = [change("ana", "", "a"), change("ben", "", "b")]
  expect passes([], [], [])
  expect not passes(batch, [0], [:accepted(0)])
  expect not passes(batch, [0], [:accepted(0), :accepted(1)])
  expect not passes(batch, [0, 1, 0], [:accepted(0), :accepted(1)])
  expect not passes(batch, [0, 1, 2], [:accepted(0), :accepted(1)])
}

test "a stale read has to be rejected, and has to be stale" {
  batch = [change("late", "a moved", "b")]
  expect passes(batch, [], [:stale("moved")])
  expect not passes(batch, [0], [:accepted(0)])
  expect not passes(batch, [], [:stale(each("a", "b"))])
}

test "a stale scan has to be rejected, and has to be stale" {
  batch = [scanner("late", "empty/ g/", "b")]
  expect passes(batch, [], [:stale_scan("g/")])
  expect not passes(batch, [0], [:accepted(0)])
  expect not passes(batch, [], [:stale_scan(each("empty/", "other/"))])
  expect not passes(batch, [], [:stale("g/")])
}

test "a cycle has to be real, and lost to accepted transactions that outrank the loser" {
  batch = [change("ana", "a", "b"), change("ben", "b", "a"), change("cy", "c", "c")]
  expect passes(batch, [0, 2], [:accepted(0), :cycle([1, 0]), :accepted(1)])
  expect not passes(batch, [1, 2], [:cycle([0, 1]), :accepted(0), :accepted(1)])
  expect not passes(batch, [2], [:cycle([0, 1]), :cycle([1, 0]), :accepted(0)])

  ring = each<List<Size>>([], [2], [2, 0], [1, 0], [2, 3])
  expect not passes(batch, [0], [:accepted(0), :cycle([1, 0]), :cycle(ring)])
}
