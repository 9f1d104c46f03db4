// Describes a plan: the chosen order, and the reason for each rejection.
import ./rules { Plan, is_fresh, must_precede }
import ./survey { Survey }
import ./transactions { Records, Transaction, version_of }
import ./wording

// `records` are as they were before the batch.
pub fn describe(title: Str, records: Records, batch: [Transaction], plan: Plan) -> Text {
  spec surveyed = Survey.of(records, batch)
  claim result.bytes
    == wording.summary(title, batch, plan, passes_first_come(records, surveyed, batch))
      + wording.order(batch, plan, passes_first_come(records, surveyed, batch))
      + wording.rejections(records, surveyed, batch, plan)

  survey = Survey.of(records, batch)
  passes = passes_first_come(records, survey, batch)
  rejected_count = batch.size - plan.order.size
  var text = "{title}: {plan.order.size} accepted, {rejected_count} rejected."
  text.add(" First-come validation would accept {passes.count(has_passed => has_passed)}.\n")
  add_order(edit text, batch, plan, passes)
  add_rejections(edit text, records, survey, batch, plan)
  text
}

fn add_order(edit text: Text, batch: [Transaction], plan: Plan, passes: [Bool]) {
  claim text.bytes == (old text).bytes + wording.order(batch, plan, passes)

  if not plan.order.is_empty() { text.add("\nOrder:\n") }
  for place, index in plan.order {
    remark = if passes[index] { "" } else { " (first-come would reject it)" }
    text.add("  {place + 1}. {batch[index].name}{remark}\n")
  }
}

fn add_rejections(
  edit text: Text,
  records: Records,
  survey: Survey,
  batch: [Transaction],
  plan: Plan,
) {
  claim text.bytes == (old text).bytes + wording.rejections(records, survey, batch, plan)

  if plan.order.size < batch.size { text.add("\nRejected:\n") }
  for index, verdict in plan.verdicts {
    match verdict {
      :accepted(_) => {}
      :stale(key) => add_stale_read(edit text, records, batch[index], key)
      :stale_scan(group) => add_stale_scan(edit text, survey, batch[index], group)
      :cycle(ring) => add_cycle(edit text, survey, batch, ring)
    }
  }
}

// Which transactions an engine would accept if it validated each one as it arrived.
fn passes_first_come(records: Records, survey: Survey, batch: [Transaction]) -> List<Bool> {
  proved require survey.has_stamps_of(records, batch) and survey.has_writes_of(batch)
  claim result.size == batch.size and every index, has_passed in result {
    has_passed == is_valid_on_arrival(records, batch, result, index)
  }

  var written = Set<Text>(), written_groups = Set<Text>(), passes = List<Bool>()
  for index, transaction in batch {
    invariant passes.size == index
    invariant every key: Text {
      written.has(key)
        == any earlier in 0..index { passes[earlier] and batch[earlier].writes.has(key) }
    }

    invariant every group: Text {
      written_groups.has(group)
        == any earlier in 0..index { passes[earlier] and survey.written_by(earlier).has(group) }
    }

    invariant every done, has_passed in passes {
      has_passed == is_valid_on_arrival(records, batch, passes, done)
    }

    is_valid = transaction.stale_read(records) is none
      and survey.stale_scan(transaction) is none
      and not transaction.reads.any((key, _) => written.has(key))
      and not transaction.scans.any((group, _) => written_groups.has(group))
    prove is_valid == is_valid_on_arrival(records, batch, passes, index)
    passes.push(is_valid)
    if not is_valid { continue }
    for key, _ in transaction.writes { written.add(key) }
    for group, _ in survey.written_by(index) { written_groups.add(group) }
  }

  passes
}

// Its reads and scans are fresh, and no earlier arrival that passed overwrites one.
spec fn is_valid_on_arrival(
  records: Records,
  batch: [Transaction],
  passes: [Bool],
  index: Size,
) -> Bool {
  index < batch.size
    and index <= passes.size
    and is_fresh(records, batch[index])
    and every earlier in 0..index {
      not (passes[earlier] and must_precede(batch, index, earlier))
    }
}

fn add_stale_read(edit text: Text, records: Records, transaction: Transaction, key: Str) {
  claim text.bytes == (old text).bytes + wording.stale_read(records, transaction, key)

  text.add("  {transaction.name} is stale: it read {key}@{transaction.reads[key]},")
  text.add(" which is now {key}@{version_of(records, key)}\n")
}

fn add_stale_scan(edit text: Text, survey: Survey, transaction: Transaction, group: Str) {
  claim text.bytes == (old text).bytes + wording.stale_scan(survey, transaction, group)

  text.add("  {transaction.name} is stale: it scanned {group}@{transaction.scans[group].text()},")
  text.add(" which is now {group}@{survey.stamps[group].text()}\n")
}

fn add_cycle(edit text: Text, survey: Survey, batch: [Transaction], ring: [Size]) {
  claim text.bytes == (old text).bytes + wording.cycle(survey, batch, ring)

  add_ring(edit text, batch, ring)
  spec start = text.bytes
  for at in 0..ring.size {
    invariant text.bytes
      == start + range_list(0, at).flat_map(done => wording.link_line(survey, batch, ring, done))

    add_link(edit text, survey, batch, ring, at)
  }
}

fn add_ring(edit text: Text, batch: [Transaction], ring: [Size]) {
  claim text.bytes == (old text).bytes + wording.ring_line(batch, ring)

  loser = batch[ring[0]].name
  text.add("  {loser} would close a cycle: ")
  for member in ring { text.add("{batch[member].name} -> ") }
  text.add("{loser}\n")
}

fn add_link(edit text: Text, survey: Survey, batch: [Transaction], ring: [Size], at: Size) {
  claim text.bytes == (old text).bytes + wording.link_line(survey, batch, ring, at)

  next = ring[(at + 1) % ring.size]
  reader = batch[ring[at]]
  writer = batch[next]
  if reader.read_overwritten_by(writer) is some(key) {
    text.add("    {reader.name} ({standing_text(reader)}) read {key}, which {writer.name} writes\n")
    return
  }

  (group, key) =
    survey.overwritten_scan(batch, ring[at], next) else panic("the plan's cycles have been checked")
  text.add("    {reader.name} ({standing_text(reader)}) scanned {group},")
  text.add(" where {writer.name} writes {key}\n")
}

fn standing_text(transaction: Transaction) -> Text {
  claim result.bytes == wording.standing_text(transaction)

  if transaction.past_rejections == 0 { return "priority {transaction.priority}" }
  rejections = transaction.past_rejections.with_noun("past rejection", "past rejections")
  "priority {transaction.priority} + {rejections}"
}
