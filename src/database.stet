// The engine's state, and the three changes that can be made to it.
import bytes { Bytes }
import ./transactions {
  Record, Records, Transaction, Version, has_distinct_names, has_name, has_request,
}

// `batch` is the open batch, in order of arrival. `past_rejections` counts, for each name, the
// rejections since it was last accepted.
pub type Database {
  pub readonly records: Records = Map(),
  pub readonly batch: List<Transaction> = [],
  pub readonly batches_committed: Size = 0,
  past_rejections: Map<Text, Size> = Map(),
}
  // So a write always gives a record a version that it has never had, and that isn't 0.
  claim every _, record in @records { 1 <= record.version <= @batches_committed }

pub type Change =
  | submitted(transactions: List<Transaction>)
  | committed(order: List<Size>)
  | withdrawn(names: Set<Text>)

pub Database is Bytes { is_saved = true }
pub Change is Bytes { is_saved = true }

pub data NameTaken { name: Text }

pub fn Database.new() -> Database {
  claim result.could_be_batch(result.batch) and every name: Text { result.rejections_of(name) == 0 }

  Database {}
}

pub fn Database.open_batch_number(self) -> Size { @batches_committed + 1 }

// How often that name has been rejected since it was last accepted.
pub spec fn Database.rejections_of(self, name: Str) -> Int { @past_rejections.get(name) else 0 }

// Each of these has a name of its own, and carries that name's count of rejections.
pub spec fn Database.could_be_batch(self, members: [Transaction]) -> Bool {
  has_distinct_names(members)
    and every member in members { member.past_rejections == @rejections_of(member.name) }
}

pub spec fn Database.could_join(self, added: [Transaction]) -> Bool {
  @could_be_batch(added) and every member in added { not has_name(@batch, member.name) }
}

// Returns those that aren't in the open batch yet, with their past rejections filled in. Sending
// the same one again does no harm, but a different one can't take its name.
pub fn Database.newcomers(self, take submitted: List<Transaction>) -> List<Transaction> {
  // Nothing that was sent is dropped: it's a newcomer, or the very same request is there already.
  claim if succeeds {
    every sent in old submitted { has_request(@batch, sent) or has_request(result, sent) }
  }

  // Each newcomer was sent, takes nobody's name, and is given its own name's count of rejections.
  claim if succeeds {
    every added in result {
      has_request(old submitted, added)
        and not has_name(@batch, added.name)
        and added.past_rejections == @rejections_of(added.name)
    }
  }

  claim if succeeds and has_distinct_names(old submitted) { @could_join(result) }

  claim if fails NameTaken(taken) {
    has_name(@batch, taken.name) and has_name(old submitted, taken.name)
  }

  // It's refused just when a different request has the name, so sending one again is always safe.
  claim if @could_be_batch(@batch) {
    fails == any sent in old submitted {
      has_name(@batch, sent.name) and not has_request(@batch, sent)
    }
  }

  var index_by_name = Map<Text, Size>(), newcomers = List<Transaction>()
  for index, transaction in @batch {
    invariant every name, at in index_by_name { at < index and @batch[at].name == name }
    invariant every at in 0..index { index_by_name.has(@batch[at].name) }

    index_by_name[transaction.name] = index
  }

  for edit transaction in submitted {
    transaction.past_rejections = @past_rejections.get(transaction.name) else 0
  }

  spec stamped = submitted
  prove stamped.size == old submitted.size and every at, sent in old submitted {
    identical(stamped[at], Transaction { ..sent, past_rejections: stamped[at].past_rejections })
      and stamped[at].past_rejections == @rejections_of(sent.name)
  }

  for at, transaction in take submitted {
    invariant every added in newcomers {
      has_name(stamped[..at], added.name)
        and not index_by_name.has(added.name)
        and added.past_rejections == @rejections_of(added.name)
    }

    invariant if has_distinct_names(stamped) { has_distinct_names(newcomers) }

    prove if index_by_name.get(transaction.name) is some(index) and @could_be_batch(@batch) {
      has_name(@batch, (old submitted)[at].name)
        and has_request(@batch, (old submitted)[at]) == (@batch[index] == transaction)
    }

    match index_by_name.get(transaction.name) {
      some(index) => if @batch[index] != transaction { fail NameTaken { name: transaction.name } }
      none => newcomers.push(transaction)
    }
  }

  newcomers
}

// Returns the first of these names that isn't in the open batch.
pub fn Database.first_absent(self, names: [Text]) -> Text? {
  claim (result is none) == every name in names { has_name(@batch, name) }

  present = Set.of(@batch.map(transaction => transaction.name))
  names.first_where(name => not present.has(name))
}

// Each record is either as it was then, or was written by a batch that has been committed since.
pub spec fn Database.follows(self, earlier: Database) -> Bool {
  @batches_committed >= earlier.batches_committed and every key, record in @records {
    record.version > earlier.batches_committed or earlier.records.get(key) == record
  }
}

// Makes a new change, or one that's read back from the log.
pub fn Database.apply(edit self, take change: Change) {
  claim match old change {
    :submitted(added) => identical(self, Database { ..old self, batch: @batch })
      and identical(@batch, old @batch + added)
    :committed(order) => @batch.is_empty()
      and @batches_committed == old @batches_committed + 1
      and every key: Text {
        @records.get(key) == record_after(old @records, old @batch, order, @batches_committed, key)
      }
    :withdrawn(names) => identical(self, Database { ..old self, batch: @batch })
      and identical(@batch, (old @batch).filter(member => not names.has(member.name)))
  }

  claim if old change is :committed(order) and has_distinct_names(old @batch) {
    every name: Text {
      @rejections_of(name) == (old self).rejections_after(order, name)
    }
  }

  // It follows every state that it has ever been in, which is why a stamp can be trusted.
  claim @follows(self)
  claim every earlier: Database {
    if (old self).follows(earlier) { @follows(earlier) }
  }

  // Nobody who is withdrawn is left for a commit to find, and everyone else is still there.
  claim if old change is :withdrawn(names) {
    (every name in names { not has_name(@batch, name) })
      and every member in old @batch { names.has(member.name) or has_request(@batch, member) }
  }

  // So the conditions on the open batch, here and in `newcomers`, hold after any history of the
  // changes that main may save.
  claim match old change {
    :submitted(added) => if (old self).could_be_batch(old @batch) and (old self).could_join(added) {
      @could_be_batch(@batch)
    }
    :committed(_) => @could_be_batch(@batch)
    :withdrawn(_) => if (old self).could_be_batch(old @batch) { @could_be_batch(@batch) }
  }

  match take change {
    :submitted(added) => @batch.append(added)
    :committed(order) => {
      @batches_committed += 1
      run_in_order(edit @records, @batch, order, @batches_committed)
      for transaction in @batch { @past_rejections.get_or_insert(transaction.name, 0) += 1 }
      for index in order { _ = @past_rejections.swap_remove(@batch[index].name) }
      @batch.clear()
    }
    :withdrawn(names) => @batch.retain(transaction => not names.has(transaction.name))
  }
}

// A commit starts an accepted name's count again, adds one to a rejected name's, and leaves the
// rest alone.
pub spec fn Database.rejections_after(self, order: [Size], name: Str) -> Int {
  if any index in order { index < @batch.size and @batch[index].name == name } { return 0 }
  if has_name(@batch, name) { @rejections_of(name) + 1 } else { @rejections_of(name) }
}

// What a record is once the transactions in `order` have run, one after the other.
pub spec fn record_after(
  records: Records,
  batch: [Transaction],
  order: [Size],
  version: Version,
  key: Str,
) -> Record? {
  last = order.last() else return records.get(key)
  match batch.get(last)?.writes.get(key) {
    some(:set(value)) => Record { value, version }
    some(:delete) => none
    none => record_after(records, batch, order[..order.size - 1], version, key)
  }
}

fn run_in_order(edit records: Records, batch: [Transaction], order: [Size], version: Version) {
  claim every key: Text {
    records.get(key) == record_after(old records, batch, order, version, key)
  }

  for place, index in order {
    invariant every key: Text {
      records.get(key) == record_after(old records, batch, order[..place], version, key)
    }

    for key, write in batch[index].writes {
      match write {
        :set(value) => records[key] = Record { value, version }
        :delete => _ = records.swap_remove(key)
      }
    }
  }
}
