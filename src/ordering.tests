// These say what must never happen to the last word, without working out the right order.
import random { Rng }
import ./model
import ./planner
import ./transactions { Stamp, Transaction }

fn spoils(writer: Transaction, reader: Transaction) -> Bool {
  writer.writes.any((key, _) => {
    reader.reads.has(key) or reader.scans.any((group, _) => key.starts_with(group))
  })
}

fn defers_to(lower: Transaction, higher: Transaction) -> Bool {
  lower.priority < higher.priority and lower.writes.any((key, _) => higher.writes.has(key))
}

// For each place in the order, the places that it would wait for if no wait gave way.
fn waits_in(run: [Transaction]) -> List<List<Size>> {
  places = List<Size>.filled_by(run.size, place => place)
  run.map(waiter => places.filter(at => spoils(waiter, run[at]) or defers_to(run[at], waiter)))
}

// The accepted transactions, in their order.
fn run_of(batch: [Transaction]) -> List<Transaction> {
  planner.choose(Map(), batch).order.map(index => copy batch[index])
}

fn draw_batch(edit rng: Rng, size: Size, key_count: Size) -> List<Transaction> {
  var batch = List<Transaction>()
  for at in 0..size {
    var transaction = Transaction { name: "{at}", priority: rng.below(size) / 3 }
    if rng.chance(0.5) {
      transaction.reads["{rng.below(key_count)}/{rng.below(2)}"] = 0
    }

    if rng.chance(0.2) {
      transaction.scans["{rng.below(key_count)}/"] = Stamp { version: 0, count: 0 }
    }

    for _ in 0..2 {
      transaction.writes["{rng.below(key_count)}/{rng.below(2)}"] = :delete
    }

    batch.push(transaction)
  }

  batch
}

test "nobody goes ahead of a lower standing's write unless waits that are kept force it" (
  seed: u32,
) {
  var rng = random.new(seed)
  (size, key_count) = (rng.between(2, 40), rng.between(1, 12))
  run = run_of(draw_batch(edit rng, size, key_count))
  waits = waits_in(run)
  kept = List.filled_by(run.size, place => waits[place].filter(at => at < place))
  for place, awaited in waits {
    for at in awaited.filter(at => at > place) { expect model.is_held_up_by(kept, at, place) }
  }
}

// They all write `sheet`, and the highest reads it, so they're one knot.
fn crowd(size: Size) -> List<Transaction> {
  var batch = List.filled_by(size, at => Transaction { name: "{at}", priority: at * 7 % 50 })
  for edit transaction in batch { transaction.writes["sheet"] = :delete }
  batch[size - 1].priority = 99
  batch[size - 1].reads["sheet"] = 0
  batch
}

test "one reader in a crowd of writers goes first, and disturbs nobody else" {
  batch = crowd(each(max_untangled, max_untangled + 1))
  writers = batch[..batch.size - 1].sorted_by(writer => writer.priority)
  expect run_of(batch) == [batch[batch.size - 1]] + writers
}

test "in a large knot, the last word goes to the highest whose reads let it be last" {
  var batch = crowd(max_untangled + 1)
  batch[0].writes["note"] = :delete
  for edit transaction in batch {
    if transaction.priority > 40 { transaction.reads["note"] = 0 }
  }

  expect run_of(batch).last()?.priority == 40
}

test "a large knot costs nobody outside it the last word" {
  var batch = crowd(max_untangled + 1)
  batch[max_untangled].writes["note"] = :delete
  batch.push(Transaction {
    name: "outsider",
    priority: 70,
    writes: Map.of_pairs([("note", :delete)]),
  })

  expect run_of(batch)[0].name == "outsider"
}

test "in a large batch, only a wait that's on a cycle gives way" {
  var rng = random.new(each(1, 2, 3))
  run = run_of(draw_batch(edit rng, 2_000, 600))
  waits = waits_in(run)
  knots =
    Graph.of_lists(waits.map(awaited => awaited.map(at => Int(at)))).strongly_connected_components()
  expect knots.to_lists().any(members => members.size > max_untangled) and knots.count > 20
  for place, awaited in waits {
    expect awaited.all(at => at <= place or knots.labels[at] == knots.labels[place])
  }
}
