import random
import ./model { Request }
import ./rules { Plan }
import ./samples { change, sample_records, scanner }
import ./transactions { Transaction }

fn plan_for(batch: [Transaction]) -> Plan { choose(sample_records(), batch) }

test "readers go ahead of writers, and the rest keep their order of arrival" {
  batch = [
    change("writer", "", "a"),
    change("bystander", "c", "c"),
    change("editor", "a", "a"),
    change("reader", "a", "b"),
    change("last", "", "d"),
  ]

  expect plan_for(batch).order == [1, 3, 2, 0, 4]
  expect plan_for([]) == Plan { order: [], verdicts: [] }
}

test "a stale transaction wins no cycle, whatever its priority" {
  batch = [change("late", "moved a", "b", 9), change("ben", "b", "a")]
  expect plan_for(batch).verdicts == [:stale("moved"), :accepted(0)]
}

test "a record that was read as missing is stale once it exists, and the other way around" {
  batch = [
    Transaction { name: "still missing", reads: Map.of_pairs([("new", 0)]) },
    Transaction { name: "exists now", reads: Map.of_pairs([("a", 0)]) },
    change("deleted since", "new", ""),
  ]

  expect plan_for(batch).verdicts == [:accepted(0), :stale("a"), :stale("new")]
}

test "a scan is stale just when either part of its stamp is different" {
  (version, count) = (each(0..=3), each(0..=4))
  expect plan_for([scanner("ana", "g/", "", version, count)]).verdicts
    == [if version == 2 and count == 3 { :accepted(0) } else { :stale_scan("g/") }]
}

test "scanning groups inside each other, and writing there, is a cycle only with someone else" {
  editor = scanner("editor", "x/ x/y/", "x/y/1 x/y/2 x/y/")
  expect plan_for([change("writer", "", "x/y/3"), editor, scanner("looker", "x/y/", "")]).order
    == [2, 1, 0]
  expect plan_for([editor, scanner("rival", "x/y/", "x/3")]).verdicts
    == [:accepted(0), :cycle([1, 0])]
}

test "reading the record that has a group's name isn't scanning the group" {
  reader = Transaction { name: "reader", reads: Map.of_pairs([("x/", 0)]) }
  expect plan_for([change("writer", "", "x/1"), scanner("scanner", "x/", ""), reader]).order
    == [1, 0, 2]
  expect plan_for([change("writer", "", "x/"), scanner("scanner", "x/", ""), reader]).order
    == [1, 2, 0]
}

fn rival(priority: Int, past_rejections: Size) -> Transaction {
  Transaction { ..change("rival", "a", "a", priority), past_rejections }
}

test "a cycle goes to priority plus past rejections, and then to the first to arrive" {
  expect plan_for([rival(0, 0), rival(1, 0)]).order == [1]
  expect plan_for([rival(2, 0), rival(0, 2)]).order == [0]
  expect plan_for([rival(2, 0), rival(0, 3)]).order == [1]
  expect plan_for([rival(Int.min_value(), 0), rival(0, 0)]).order == [1]
  expect plan_for([rival(Int.max_value(), 0), rival(Int.max_value(), 1)]).order == [1]
}

fn writer(priority: Int, past_rejections: Size) -> Transaction {
  Transaction { ..change("writer", "", "a", priority), past_rejections }
}

test "the last word goes to priority plus past rejections, and then to the last to arrive" {
  expect plan_for([writer(1, 0), writer(0, 0)]).order == [1, 0]
  expect plan_for([writer(2, 0), writer(0, 2)]).order == [0, 1]
  expect plan_for([writer(0, 3), writer(2, 0)]).order == [1, 0]
  expect plan_for([writer(0, 0), writer(Int.min_value(), 0)]).order == [1, 0]
  expect plan_for([writer(Int.max_value(), 1), writer(Int.max_value(), 0)]).order == [1, 0]
}

test "equal standings add no wait, and neither do different records in one group" {
  expect plan_for([change("ana", "", "a b"), change("ben", "", "a"), change("cy", "b", "")]).order
    == [1, 2, 0]
  in_group = [scanner("cy", "x/", ""), change("ana", "", "x/1", 5), change("di", "", "x/2")]
  expect plan_for(in_group).order == [0, 1, 2]
}

test "a rejected transaction makes nobody wait, and links nobody" {
  loser = change("loser", each("moved", "c"), "a b c", 3)
  batch = [change("ana", "", "a", 5), loser, change("di", "", "b"), change("cy", "c", "c", 9)]
  expect plan_for(batch).order == [0, 2, 3]
}

test "a higher standing that read the record goes first, and the rest still take turns" {
  batch = [change("ben", "", "a", 3), change("ana", "a", "a", 5), change("di", "", "a")]
  expect plan_for(batch).order == [1, 2, 0]
}

// The model knows nothing of graphs. It keeps running the first member whose writes would spoil no
// other waiting member's reads, and returns none if it gets stuck.
fn model_order(batch: [Transaction], members: [Size]) -> List<Size>? {
  var waiting = members.sorted(), order = List<Size>()
  while not waiting.is_empty() {
    at = try waiting.find_where(writer => waiting.all(reader => {
      reader == writer or not batch[writer].writes.any((key, _) => relies_on(batch[reader], key))
    }))

    order.push(waiting.remove(at))
  }

  order
}

fn relies_on(reader: Transaction, key: Str) -> Bool {
  reader.reads.has(key) or reader.scans.any((group, _) => key.starts_with(group))
}

fn model_plan(batch: [Transaction]) -> List<Size> {
  var untried = List<Size>.filled_by(batch.size, index => index), order = List<Size>()
  while untried.find_max_by(i => (batch[i].priority + batch[i].past_rejections, -i)) is some(best) {
    candidate = untried.remove(best)
    if batch[candidate].reads.has("moved") { continue }
    if model_order(batch, order + [candidate]) is some(longer) { order = longer }
  }

  accepted = order.sorted()
  standings = accepted.map(i => i128(batch[i].priority) + batch[i].past_rejections)
  model.final_order(accepted.map(i => request_for("{i}", batch[i])), standings)
    .map(at => accepted[at])
}

// Only its keys and groups matter to the order.
fn request_for(name: Str, transaction: Transaction) -> Request {
  var request = Request { name }
  for key, _ in transaction.reads { request.reads[key] = 0 }
  for group, _ in transaction.scans { request.scans[group] = "" }
  for key, _ in transaction.writes { request.writes[key] = none }
  request
}

test "matches the model on every batch of three transactions over two records" {
  key_sets = ["", "a", "b", "a b"]
  shapes = key_sets.flat_map(reads => key_sets.map(writes => change("", reads, writes)))
  batch = [shapes[each(0..16)], shapes[each(0..16)], shapes[each(0..16)]]
  expect plan_for(batch).order == model_plan(batch)
}

test "matches the model on every batch of three transactions over a group inside another" {
  shapes = ["", "x/", "x/y/", "x/ x/y/"].flat_map(groups => {
    ["", "x/1", "x/y/1", "x/y/ x/y/1"].map(writes => scanner("", groups, writes))
  })

  batch = [shapes[each(0..16)], shapes[each(0..16)], shapes[each(0..16)]]
  expect plan_for(batch).order == model_plan(batch)
}

test "matches the model on every batch of three standings over two records" {
  shapes = ["", "a", "b"].flat_map(reads => ["a", "b", "a b"].map(it => change("", reads, it)))
  var batch = [shapes[each(0..9)], shapes[each(0..9)], shapes[each(0..9)]]
  for priorities in [[0, 1, 2], [2, 1, 0], [1, 2, 0], [1, 0, 1], [0, 1, 0]] {
    for at, priority in priorities { batch[at].priority = priority }
    expect plan_for(batch).order == model_plan(batch)
  }
}

// Few keys make short cycles, and many keys make long ones.
test "matches the model on random batches" (seed: u32) {
  var rng = random.new(seed), records = sample_records(), batch = List<Transaction>()
  key_count = 1 + rng.below(30)
  for key in 0..key_count { records["k{key}"] = copy records["a"] }
  for _ in 0..rng.below(30) {
    var transaction = change("", if rng.below(10) == 0 { "moved" } else { "" }, "", rng.below(3))
    transaction.past_rejections = rng.below(3)
    for _ in 0..rng.below(4) { transaction.reads["k{rng.below(key_count)}"] = 1 }
    for _ in 0..rng.below(4) { transaction.writes["k{rng.below(key_count)}"] = :delete }
    batch.push(transaction)
  }

  expect choose(records, batch).order == model_plan(batch)
}

// Many writers and few readers make knots that have to be settled again.
test "matches the model on random batches that are mostly knots" (seed: u32) {
  var rng = random.new(seed), batch = List<Transaction>()
  key_count = rng.between(4, 20)
  for _ in 0..rng.between(4, 16) {
    var transaction = Transaction { name: "", priority: rng.below(6) }
    if rng.chance(0.4) { transaction.reads["k{rng.below(key_count)}"] = 0 }
    for _ in 0..2 { transaction.writes["k{rng.below(key_count)}"] = :delete }
    batch.push(transaction)
  }

  expect choose(Map(), batch).order == model_plan(batch)
}

// These are too large for the model, so the check is the judge. With about one link for each
// transaction, cycles are long and cross each other.
test "finds a plan that passes the check for a large, sparse batch" (seed: u32) {
  var rng = random.new(seed), batch = List<Transaction>()
  key_count = rng.between(150, 600)
  for _ in 0..300 {
    var transaction = Transaction { name: "", priority: rng.below(3) }
    for _ in 0..rng.between(1, 2) { transaction.reads["k{rng.below(key_count)}"] = 0 }
    for _ in 0..rng.between(1, 2) { transaction.writes["k{rng.below(key_count)}"] = :delete }
    batch.push(transaction)
  }

  expect rules.check(Map(), batch, propose(Map(), batch))
}
