// What makes a plan for a batch right, and the check that every plan has to pass. A transaction is
// known by its index in the batch, which is in order of arrival.
import ./groups { is_stamp, writes_in }
import ./survey { Survey }
import ./transactions { Records, Transaction, version_of }

pub type Verdict =
  | accepted(place: Size)    // where it is in the chosen order
  | stale(key: Text)         // a record that it read and that has changed since
  | stale_scan(group: Text)  // a group that it scanned and that has changed since
  | cycle(ring: List<Size>)  // itself, and then the accepted transactions that lead back to it

pub data Plan { order: List<Size>, verdicts: List<Verdict> }

// The rules. These only appear in claims, and call none of the code that they judge.

pub spec fn is_current(records: Records, key: Str, version: Int) -> Bool {
  if records.get(key) is some(record) { record.version == version } else { version == 0 }
}

pub spec fn is_fresh(records: Records, transaction: Transaction) -> Bool {
  (every key, version in transaction.reads { is_current(records, key, version) })
    and every group, stamp in transaction.scans { is_stamp(records, group, stamp) }
}

pub spec fn must_precede(batch: [Transaction], reader: Size, writer: Size) -> Bool {
  reader < batch.size
    and writer < batch.size
    and reader != writer
    and ((any key, _ in batch[reader].reads { batch[writer].writes.has(key) })
      or any group, _ in batch[reader].scans { writes_in(batch[writer], group) })
}

pub spec fn is_cycle(batch: [Transaction], ring: [Size]) -> Bool {
  ring.size > 0
    and must_precede(batch, ring[ring.size - 1], ring[0])
    and every at in 1..ring.size { must_precede(batch, ring[at - 1], ring[at]) }
}

// Standing decides, and then who arrived first.
pub spec fn outranks(batch: [Transaction], winner: Size, loser: Size) -> Bool {
  if winner >= batch.size or loser >= batch.size { return false }
  lead = batch[winner].priority
    + batch[winner].past_rejections
    - batch[loser].priority
    - batch[loser].past_rejections
  lead > 0 or (lead == 0 and winner < loser)
}

// Each transaction has a verdict, and the order lists just the accepted ones, once each.
pub spec fn is_complete(batch: [Transaction], plan: Plan) -> Bool {
  plan.verdicts.size == batch.size
    and (every place, index in plan.order {
      index < batch.size and plan.verdicts[index] is :accepted(at) and at == place
    })
    and every index, verdict in plan.verdicts {
      if verdict is :accepted(place) { place < plan.order.size and plan.order[place] == index }
    }
}

// Whatever a transaction read was current before the batch, and nobody ahead of it writes that.
pub spec fn keeps_reads_true(records: Records, batch: [Transaction], order: [Size]) -> Bool {
  (every index in order {
    index < batch.size and every key, seen in batch[index].reads { is_current(records, key, seen) }
  })
    and every place in 0..order.size {
      every earlier in 0..place {
        every key, _ in batch[order[place]].reads { not batch[order[earlier]].writes.has(key) }
      }
    }
}

// Each group that a transaction scanned had that stamp before the batch, and nobody ahead of it
// writes there.
pub spec fn keeps_scans_true(records: Records, batch: [Transaction], order: [Size]) -> Bool {
  (every index in order {
    index < batch.size
      and every group, seen in batch[index].scans { is_stamp(records, group, seen) }
  })
    and every place in 0..order.size {
      every earlier in 0..place {
        every group, _ in batch[order[place]].scans { not writes_in(batch[order[earlier]], group) }
      }
    }
}

// The others in the ring are all accepted, and all outrank the loser.
pub spec fn is_lost_cycle(batch: [Transaction], order: [Size], loser: Size, ring: [Size]) -> Bool {
  is_cycle(batch, ring)
    and ring[0] == loser
    and every at in 1..ring.size { order.has(ring[at]) and outranks(batch, ring[at], loser) }
}

pub spec fn is_justified(records: Records, batch: [Transaction], plan: Plan, index: Size) -> Bool {
  index < batch.size and index < plan.verdicts.size and match plan.verdicts[index] {
    :accepted(_) => true
    :stale(key) => batch[index].reads.get(key) is some(seen) and not is_current(records, key, seen)
    :stale_scan(group) =>
      batch[index].scans.get(group) is some(seen) and not is_stamp(records, group, seen)
    :cycle(ring) => is_lost_cycle(batch, plan.order, index, ring)
  }
}

pub spec fn is_sound(records: Records, batch: [Transaction], plan: Plan) -> Bool {
  is_complete(batch, plan)
    and keeps_reads_true(records, batch, plan.order)
    and keeps_scans_true(records, batch, plan.order)
    and every index in 0..batch.size { is_justified(records, batch, plan, index) }
}

// The check. It makes no search, since a plan carries the evidence for each rejection.

pub fn check(records: Records, batch: [Transaction], plan: Plan) -> Bool {
  claim result == is_sound(records, batch, plan)

  if not check_places(batch, plan) or not check_reads(records, batch, plan.order) { return false }

  survey = Survey.of(records, batch)
  if not check_scans(records, survey, batch, plan.order) { return false }
  for index, verdict in plan.verdicts {
    invariant every done in 0..index { is_justified(records, batch, plan, done) }

    has_evidence = match verdict {
      :accepted(_) => true
      :stale(key) => batch[index].reads.get(key) is some(seen) and seen != version_of(records, key)
      :stale_scan(group) =>
        batch[index].scans.get(group) is some(seen) and seen != survey.stamps[group]
      :cycle(ring) => check_ring(survey, batch, plan, index, ring)
    }

    if not has_evidence { return false }
  }

  true
}

fn check_places(batch: [Transaction], plan: Plan) -> Bool {
  claim result == is_complete(batch, plan)

  if plan.verdicts.size != batch.size { return false }
  for place, index in plan.order {
    if plan.verdicts.get(index) != :accepted(place) { return false }
  }

  for index, verdict in plan.verdicts {
    if verdict is :accepted(place) and plan.order.get(place) != index { return false }
  }

  true
}

fn check_reads(records: Records, batch: [Transaction], order: [Size]) -> Bool {
  claim result == keeps_reads_true(records, batch, order)

  var written = Set<Text>()
  for place, index in order {
    invariant every earlier in 0..place {
      every key, _ in batch[order[earlier]].writes { written.has(key) }
    }

    invariant every key in written {
      any earlier in 0..place { batch[order[earlier]].writes.has(key) }
    }

    transaction = batch[index]
    for key, version in transaction.reads {
      if written.has(key) or version_of(records, key) != version { return false }
    }

    for key, _ in transaction.writes { written.add(key) }
  }

  true
}

fn check_scans(records: Records, survey: Survey, batch: [Transaction], order: [Size]) -> Bool {
  proved require survey.has_stamps_of(records, batch) and survey.has_writes_of(batch)
  proved require every index in order { index < batch.size }
  claim result == keeps_scans_true(records, batch, order)

  if survey.stamps.is_empty() { return true }  // This only saves a pass over the batch.

  var written = Set<Text>()
  for place, index in order {
    invariant every earlier in 0..place {
      every group, _ in survey.written_by(order[earlier]) { written.has(group) }
    }

    invariant every group in written {
      any earlier in 0..place { survey.written_by(order[earlier]).has(group) }
    }

    for group, seen in batch[index].scans {
      if written.has(group) or survey.stamps[group] != seen { return false }
    }

    for group, _ in survey.written_by(index) { written.add(group) }
  }

  true
}

fn check_ring(survey: Survey, batch: [Transaction], plan: Plan, loser: Size, ring: [Size]) -> Bool {
  proved require is_complete(batch, plan) and survey.has_writes_of(batch)
  claim result == is_lost_cycle(batch, plan.order, loser, ring)

  if ring.first() != loser { return false }
  for at in 1..ring.size {
    winner = ring[at]
    if plan.verdicts.get(winner) is not some(:accepted(_)) { return false }
    if (batch[winner].standing(), loser) <= (batch[loser].standing(), winner) { return false }
    if not check_link(survey, batch, ring[at - 1], winner) { return false }
  }

  check_link(survey, batch, ring[ring.size - 1], loser)
}

fn check_link(survey: Survey, batch: [Transaction], reader: Size, writer: Size) -> Bool {
  proved require survey.has_writes_of(batch)
  claim result == must_precede(batch, reader, writer)

  reader != writer
    and (batch[reader].read_overwritten_by(batch[writer]) is not none
      or survey.overwritten_scan(batch, reader, writer) is not none)
}
