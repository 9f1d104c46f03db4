// What follows for any plan that passes the check, in the words of SPEC.md.
import ./database { record_after }
import ./rules { Plan, is_cycle, is_fresh, is_sound, must_precede }
import ./transactions { Records, Transaction, Version }

// Every accepted transaction's reads are still true at its place in the chosen order: once those
// ahead of it have run, each record that it read is as it was, at the version that it saw.
pub proof fn reads_are_still_true(
  records: Records,
  batch: [Transaction],
  plan: Plan,
  new_version: Version,
  place: Size,
  key: Text,
) {
  require is_sound(records, batch, plan), place < plan.order.size
  require batch[plan.order[place]].reads.has(key)
  claim rules.is_current(records, key, batch[plan.order[place]].reads[key])
  claim record_after(records, batch, plan.order[..place], new_version, key) == records.get(key)
}

// A batch with no stale reads and no cycles loses nobody.
pub proof fn loses_nobody(records: Records, batch: [Transaction], plan: Plan, index: Size) {
  require is_sound(records, batch, plan), index < batch.size
  require every transaction in batch { is_fresh(records, transaction) }
  require every ring: List<Size> { not is_cycle(batch, ring) }
  claim plan.order.has(index)

  prove rules.is_justified(records, batch, plan, index)
}

// A transaction that's rejected for a cycle can't be added back. Whatever `places` it and the
// accepted ones were given, one of them wouldn't be ahead of someone who overwrites what it read.
pub proof fn cannot_be_added_back(
  records: Records,
  batch: [Transaction],
  plan: Plan,
  loser: Size,
  places: [Int],
) {
  require is_sound(records, batch, plan), loser < batch.size, places.size == batch.size
  require plan.verdicts[loser] is :cycle(_)
  claim not keeps_readers_ahead(batch, plan.order + [loser], places)

  if plan.verdicts[loser] is :cycle(ring) {
    cycle_has_no_order(batch, plan.order + [loser], places, ring)
  }
}

pub spec fn keeps_readers_ahead(batch: [Transaction], members: [Size], places: [Int]) -> Bool {
  places.size == batch.size and every reader in members {
    every writer in members {
      if must_precede(batch, reader, writer) { places[reader] < places[writer] }
    }
  }
}

proof fn cycle_has_no_order(batch: [Transaction], members: [Size], places: [Int], ring: [Size]) {
  require is_cycle(batch, ring), every member in ring { members.has(member) }
  claim not keeps_readers_ahead(batch, members, places)

  // Places would only rise along the ring, so its last member couldn't be ahead of its first.
  if keeps_readers_ahead(batch, members, places) {
    prove every at in 0..ring.size {
      ring[at] < batch.size and places[ring[0]] <= places[ring[at]]
    }
  }
}
