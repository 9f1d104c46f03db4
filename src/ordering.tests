// These say what must never happen to the last word, without working out the right order.
import graph { Components, Graph }
import random { Rng }
import ./knots { max_untangled }
import ./model
import ./planner
import ./transactions { Stamp, Transaction, Write }

fn spoils(writer: Transaction, reader: Transaction) -> Bool {
  writer.writes.any((key, _) => {
    reader.reads.has(key) or reader.scans.any((group, _) => key.starts_with(group))
  })
}

fn defers_to(lower: Transaction, higher: Transaction) -> Bool {
  lower.priority < higher.priority and lower.writes.any((key, _) => higher.writes.has(key))
}

// For each place in the order, the places that it would wait for if no wait gave way.
fn waits_in(run: [Transaction]) -> List<List<Size>> {
  places = List<Size>.filled_by(run.size, place => place)
  run.map(waiter => places.filter(at => spoils(waiter, run[at]) or defers_to(run[at], waiter)))
}

fn knots_in(waits: [List<Size>]) -> Components {
  Graph.of_lists(waits.map(awaited => awaited.map(at => Int(at)))).strongly_connected_components()
}

// The accepted transactions, in their order.
fn run_of(batch: [Transaction]) -> List<Transaction> {
  planner.choose(Map(), batch).order.map(index => copy batch[index])
}

fn draw_batch(edit rng: Rng, size: Size, key_count: Size) -> List<Transaction> {
  var batch = List<Transaction>()
  for at in 0..size {
    var transaction = Transaction { name: "{at}", priority: rng.below(size) / 3 }
    if rng.chance(0.5) {
      transaction.reads["{rng.below(key_count)}/{rng.below(2)}"] = 0
    }

    if rng.chance(0.2) {
      transaction.scans["{rng.below(key_count)}/"] = Stamp { version: 0, count: 0 }
    }

    for _ in 0..2 {
      transaction.writes["{rng.below(key_count)}/{rng.below(2)}"] = :delete
    }

    batch.push(transaction)
  }

  batch
}

test "nobody goes ahead of a lower standing's write unless waits that are kept force it" (
  seed: u32,
) {
  var rng = random.new(seed)
  (size, key_count) = (rng.between(2, 40), rng.between(1, 12))
  run = run_of(draw_batch(edit rng, size, key_count))
  waits = waits_in(run)
  kept = List.filled_by(run.size, place => waits[place].filter(at => at < place))
  for place, awaited in waits {
    for at in awaited.filter(at => at > place) { expect model.is_held_up_by(kept, at, place) }
  }
}

// They all write `sheet`, and the highest reads it, so they're one knot.
fn crowd(size: Size) -> List<Transaction> {
  var batch = List.filled_by(size, at => Transaction { name: "{at}", priority: at * 7 % 50 })
  for edit transaction in batch { transaction.writes["sheet"] = :delete }
  batch[size - 1].priority = 99
  batch[size - 1].reads["sheet"] = 0
  batch
}

test "one reader in a crowd of writers goes first, and disturbs nobody else" {
  batch = crowd(each(max_untangled, max_untangled + 1))
  writers = batch[..batch.size - 1].sorted_by(writer => writer.priority)
  expect run_of(batch) == [batch[batch.size - 1]] + writers
}

test "in a large knot, the last word goes to the highest whose reads let it be last" {
  var batch = crowd(max_untangled + 1)
  batch[0].writes["note"] = :delete
  for edit transaction in batch {
    if transaction.priority > 40 { transaction.reads["note"] = 0 }
  }

  expect run_of(batch).last()?.priority == 40
}

test "a large knot costs nobody outside it the last word" {
  var batch = crowd(max_untangled + 1)
  batch[max_untangled].writes["note"] = :delete
  batch.push(Transaction {
    name: "outsider",
    priority: 70,
    writes: Map.of_pairs([("note", :delete)]),
  })

  expect run_of(batch)[0].name == "outsider"
}

test "in a large batch, only a wait that's on a cycle gives way" {
  var rng = random.new(each(1, 2, 3))
  run = run_of(draw_batch(edit rng, 2_000, 600))
  waits = waits_in(run)
  knots = knots_in(waits)
  expect knots.to_lists().any(members => members.size > max_untangled) and knots.count > 20
  for place, awaited in waits {
    expect awaited.all(at => at <= place or knots.labels[at] == knots.labels[place])
  }
}

// The places of those who write a record last, though a higher standing wrote it too.
fn usurpers_in(run: [Transaction]) -> List<Size> {
  var highest = Map<Text, Int>(), last = Map<Text, Size>()
  for place, writer in run {
    for key, _ in writer.writes {
      highest[key] = max(highest.get(key) else writer.priority, writer.priority)
      last[key] = place
    }
  }

  last.filter((key, place) => run[place].priority < highest[key]).values()
}

// Tries every order of those who are `left` that keeps their reads and scans true. The `others` are
// outside the knot, so they keep their waits, and one who's as high can have the last word instead.
fn has_fair_order(placed: [Transaction], left: [Transaction], others: [Transaction]) -> Bool {
  if left.is_empty() {
    return placed.all(writer => writer.writes.all((key, _) => {
      last = placed.last_where(it => it.writes.has(key)) else panic("it writes that itself")
      last.priority >= writer.priority
        or others.any(it => it.writes.has(key) and it.priority >= writer.priority)
    }))
  }

  left.any(next => {
    rest = left.filter(it => it.name != next.name)
    not rest.any(reader => spoils(next, reader)) and has_fair_order(placed + [next], rest, others)
  })
}

// Everyone writes a few of the same records, so that waits cross.
fn draw_rivals(edit rng: Rng) -> List<Transaction> {
  var batch = draw_batch(edit rng, rng.between(3, 7), rng.between(2, 4))
  for edit transaction in batch { transaction.priority = rng.below(5) }
  batch
}

test "a record only goes to a lower standing if its knot has no order that avoids that for all" (
  seed: u32,
) {
  var rng = random.new(seed)
  for _ in 0..30 {
    run = run_of(draw_rivals(edit rng))
    knots = knots_in(waits_in(run))
    for usurper in usurpers_in(run) {
      var members = List<Transaction>(), others = List<Transaction>()
      for place, transaction in run {
        edit side = if knots.labels[place] == knots.labels[usurper] { members } else { others }
        side.push(transaction)
      }

      expect not has_fair_order([], members, others)
    }
  }
}

// It's drawn in an order that keeps its reads and scans true, and leaves each record to a highest
// writer. Then it's shuffled.
fn draw_fair_batch(edit rng: Rng, size: Size) -> List<Transaction> {
  var batch = List.filled_by(size, at => Transaction { name: "{at}", priority: rng.below(9) })
  var highest = Map<Text, Int>()
  for at in reverse 0..size {
    for _ in 0..6 {
      key = "{rng.between(at, size) / 2}/{rng.below(2)}"
      if highest.get_or_insert(key, batch[at].priority) >= batch[at].priority {
        batch[at].writes[key] = :delete
      }
    }
  }

  var written = Set<Text>()
  for edit transaction in batch {
    for _ in 0..6 {
      group = "{rng.below(size) / 2}/"
      if written.has("{group}0") { continue }
      if written.has("{group}1") or rng.chance(0.5) {
        transaction.reads["{group}0"] = 0
      } else {
        transaction.scans[group] = Stamp { version: 0, count: 0 }
      }
    }

    written.extend(transaction.writes.keys())
  }

  rng.shuffle(edit batch)
  batch
}

// Ivy has to go ahead of Jo, so their knot has no fair order.
fn with_clash(take batch: List<Transaction>) -> List<Transaction> {
  writes: Map<Text, Write> = Map.of_pairs([("call", :delete)])
  batch.push(Transaction { name: "ivy", priority: 5, reads: Map.of_pairs([("call", 0)]), writes })
  batch.push(Transaction { name: "jo", writes })
  batch
}

test "knots that have fair orders get them, whatever clashes beside them" (seed: u32) {
  var rng = random.new(seed)
  batch = with_clash(draw_fair_batch(edit rng, rng.between(2, 100)))
  run = run_of(batch)
  expect run.size == batch.size and usurpers_in(run).map(at => run[at].name) == ["jo"]
}

test "a large knot that has a fair order gets one" {
  var rng = random.new(each(1, 2, 3))
  run = run_of(with_clash(draw_fair_batch(edit rng, 2_500)))
  expect knots_in(waits_in(run)).to_lists().any(members => members.size > max_untangled)
  expect usurpers_in(run).map(at => run[at].name) == ["jo"]
}
