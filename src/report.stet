// Describes a plan: the chosen order, and the reason for each rejection.
import ./rules { Plan }
import ./transactions { Records, Transaction, version_of }

// `records` are as they were before the batch.
pub fn describe(title: Str, records: Records, batch: [Transaction], plan: Plan) -> Text {
  passes = passes_first_come(records, batch)
  rejected_count = batch.size - plan.order.size
  var text = "{title}: {plan.order.size} accepted, {rejected_count} rejected."
  text.add(" First-come validation would accept {passes.count(has_passed => has_passed)}.\n")

  if not plan.order.is_empty() { text.add("\nOrder:\n") }
  for place, index in plan.order {
    remark = if passes[index] { "" } else { " (first-come would reject it)" }
    text.add("  {place + 1}. {batch[index].name}{remark}\n")
  }

  if rejected_count > 0 { text.add("\nRejected:\n") }
  for index, verdict in plan.verdicts {
    match verdict {
      :accepted(_) => {}
      :stale(key) => add_stale_read(edit text, records, batch[index], key)
      :cycle(ring) => add_cycle(edit text, batch, ring)
    }
  }

  text
}

// Which transactions an engine would accept if it validated each one as it arrived.
fn passes_first_come(records: Records, batch: [Transaction]) -> List<Bool> {
  var written = Set<Text>(), passes = List<Bool>()
  for transaction in batch {
    is_valid = transaction.stale_read(records) is none
      and not transaction.reads.any((key, _) => written.has(key))
    passes.push(is_valid)
    if not is_valid { continue }
    for key, _ in transaction.writes { written.add(key) }
  }

  passes
}

fn add_stale_read(edit text: Text, records: Records, transaction: Transaction, key: Str) {
  text.add("  {transaction.name} is stale: it read {key}@{transaction.reads[key]},")
  text.add(" which is now {key}@{version_of(records, key)}\n")
}

fn add_cycle(edit text: Text, batch: [Transaction], ring: [Size]) {
  loser = batch[ring[0]].name
  text.add("  {loser} would close a cycle: ")
  for member in ring { text.add("{batch[member].name} -> ") }
  text.add("{loser}\n")

  for at, member in ring {
    reader = batch[member]
    writer = batch[ring[(at + 1) % ring.size]]
    key = reader.read_overwritten_by(writer) else panic("the plan's cycles have been checked")
    text.add("    {reader.name} ({standing(reader)}) read {key}, which {writer.name} writes\n")
  }
}

fn standing(transaction: Transaction) -> Text {
  if transaction.past_rejections == 0 { return "priority {transaction.priority}" }
  rejections = transaction.past_rejections.with_noun("past rejection", "past rejections")
  "priority {transaction.priority} + {rejections}"
}
