// What follows for any plan that passes the check, in the words of SPEC.md.
import ./database { Database, record_after }
import ./groups { holds, is_stamp }
import ./rules { Plan, is_cycle, is_fresh, is_sound, must_precede }
import ./transactions { Records, Stamp, Transaction, Version }

// Every accepted transaction's reads are still true at its place in the chosen order: once those
// ahead of it have run, each record that it read is as it was, at the version that it saw.
pub proof fn reads_are_still_true(
  records: Records,
  batch: [Transaction],
  plan: Plan,
  new_version: Version,
  place: Size,
  key: Text,
) {
  require is_sound(records, batch, plan), place < plan.order.size
  require batch[plan.order[place]].reads.has(key)
  claim rules.is_current(records, key, batch[plan.order[place]].reads[key])
  claim record_after(records, batch, plan.order[..place], new_version, key) == records.get(key)
}

// At an accepted transaction's place in the order, each group that it scanned holds exactly the
// records that it held whenever it was `listed` with that stamp: none added, changed or gone.
pub proof fn scans_are_still_true(
  listed: Database,
  now: Database,
  plan: Plan,
  new_version: Version,
  place: Size,
  group: Text,
  key: Text,
) {
  require is_sound(now.records, now.batch, plan), place < plan.order.size, now.follows(listed)
  require now.batch[plan.order[place]].scans.has(group), holds(group, key)
  require is_stamp(listed.records, group, now.batch[plan.order[place]].scans[group])
  claim record_after(now.records, now.batch, plan.order[..place], new_version, key)
    == listed.records.get(key)

  same_stamp_means_same_records(listed, now, group, now.batch[plan.order[place]].scans[group], key)
}

proof fn same_stamp_means_same_records(
  listed: Database,
  now: Database,
  group: Text,
  stamp: Stamp,
  key: Text,
) {
  require now.follows(listed), holds(group, key)
  require is_stamp(listed.records, group, stamp), is_stamp(now.records, group, stamp)
  claim now.records.get(key) == listed.records.get(key)

  // A record that was added or changed would have raised the version.
  prove every held, record in now.records {
    if holds(group, held) { listed.records.get(held) == record }
  }

  // So one that has gone would have lowered the count.
  pigeonhole(
    now.records.keys().filter(held => holds(group, held)),
    held => held,
    listed.records.keys().filter(held => holds(group, held)),
  )
}

// A batch with no stale reads or scans and no cycles loses nobody.
pub proof fn loses_nobody(records: Records, batch: [Transaction], plan: Plan, index: Size) {
  require is_sound(records, batch, plan), index < batch.size
  require every transaction in batch { is_fresh(records, transaction) }
  require every ring: List<Size> { not is_cycle(batch, ring) }
  claim plan.order.has(index)

  prove rules.is_justified(records, batch, plan, index)
}

// A transaction that's rejected for a cycle can't be added back. Whatever `places` it and the
// accepted ones were given, one of them wouldn't be ahead of someone who overwrites what it read
// or scanned.
pub proof fn cannot_be_added_back(
  records: Records,
  batch: [Transaction],
  plan: Plan,
  loser: Size,
  places: [Int],
) {
  require is_sound(records, batch, plan), loser < batch.size, places.size == batch.size
  require plan.verdicts[loser] is :cycle(_)
  claim not keeps_readers_ahead(batch, plan.order + [loser], places)

  if plan.verdicts[loser] is :cycle(ring) {
    cycle_has_no_order(batch, plan.order + [loser], places, ring)
  }
}

pub spec fn keeps_readers_ahead(batch: [Transaction], members: [Size], places: [Int]) -> Bool {
  places.size == batch.size and every reader in members {
    every writer in members {
      if must_precede(batch, reader, writer) { places[reader] < places[writer] }
    }
  }
}

proof fn cycle_has_no_order(batch: [Transaction], members: [Size], places: [Int], ring: [Size]) {
  require is_cycle(batch, ring), every member in ring { members.has(member) }
  claim not keeps_readers_ahead(batch, members, places)

  // Places would only rise along the ring, so its last member couldn't be ahead of its first.
  if keeps_readers_ahead(batch, members, places) {
    prove every at in 0..ring.size {
      ring[at] < batch.size and places[ring[0]] <= places[ring[at]]
    }
  }
}

// The rules leave no choice of who is accepted. So however the order is chosen, and whoever has the
// last word, a commit accepts and rejects the same transactions.
pub proof fn accepts_the_same(
  records: Records,
  batch: [Transaction],
  one: Plan,
  other: Plan,
  index: Size,
) {
  require is_sound(records, batch, one), is_sound(records, batch, other), index < batch.size
  require one.order.has(index)
  claim other.order.has(index)
  decreases (
    Int.max_value() + Int.max_value() - batch[index].priority - batch[index].past_rejections,
    index,
  )

  if other.verdicts[index] is :cycle(ring) {
    // Those it lost to outrank it, so both plans accept them, and `one` would hold the whole cycle.
    prove every at in 1..ring.size { one.order.has(ring[at]) } by {
      accepts_the_same(records, batch, other, one, ring[at])
    }

    spec places =
      one.verdicts.map(verdict => if verdict is :accepted(place) { Int(place) } else { 0 })
    cycle_has_no_order(batch, one.order, places, ring)
  }
}
