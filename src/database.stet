// The engine's state, and the two changes that can be made to it.
import bytes { Bytes }
import ./transactions { Record, Records, Transaction, Version, has_name, has_request }

// `batch` is the open batch, in order of arrival. `past_rejections` counts, for each name, the
// rejections since it was last accepted.
pub type Database {
  pub readonly records: Records = Map(),
  pub readonly batch: List<Transaction> = [],
  pub readonly batches_committed: Size = 0,
  past_rejections: Map<Text, Size> = Map(),
}
  // So a write always gives a record a version that it has never had, and that isn't 0.
  claim every _, record in @records { 1 <= record.version <= @batches_committed }

pub type Change = submitted(transactions: List<Transaction>) | committed(order: List<Size>)

pub Database is Bytes { is_saved = true }
pub Change is Bytes { is_saved = true }

pub data NameTaken { name: Text }

pub fn Database.new() -> Database { Database {} }

pub fn Database.open_batch_number(self) -> Size { @batches_committed + 1 }

// Returns those that aren't in the open batch yet, with their past rejections filled in. Sending
// the same one again does no harm, but a different one can't take its name.
pub fn Database.newcomers(self, take submitted: List<Transaction>) -> List<Transaction> {
  // Nothing that was sent is dropped: it's a newcomer, or the very same request is there already.
  claim if succeeds {
    every sent in old submitted { has_request(@batch, sent) or has_request(result, sent) }
  }

  // Each newcomer was sent, and takes nobody's name.
  claim if succeeds {
    every added in result {
      has_request(old submitted, added) and not has_name(@batch, added.name)
    }
  }

  claim if fails NameTaken(taken) {
    has_name(@batch, taken.name) and has_name(old submitted, taken.name)
  }

  var index_by_name = Map<Text, Size>(), newcomers = List<Transaction>()
  for index, transaction in @batch {
    invariant every name, at in index_by_name { at < index and @batch[at].name == name }

    index_by_name[transaction.name] = index
  }

  for edit transaction in submitted {
    transaction.past_rejections = @past_rejections.get(transaction.name) else 0
  }

  for transaction in take submitted {
    match index_by_name.get(transaction.name) {
      some(index) => if @batch[index] != transaction { fail NameTaken { name: transaction.name } }
      none => newcomers.push(transaction)
    }
  }

  newcomers
}

// Makes a new change, or one that's read back from the log.
pub fn Database.apply(edit self, take change: Change) {
  claim match old change {
    :submitted(added) => identical(self, Database { ..old self, batch: @batch })
      and identical(@batch, old @batch + added)
    :committed(order) => @batch.is_empty()
      and @batches_committed == old @batches_committed + 1
      and every key: Text {
        @records.get(key) == record_after(old @records, old @batch, order, @batches_committed, key)
      }
  }

  match take change {
    :submitted(added) => @batch.append(added)
    :committed(order) => {
      @batches_committed += 1
      run_in_order(edit @records, @batch, order, @batches_committed)
      for transaction in @batch { @past_rejections.get_or_insert(transaction.name, 0) += 1 }
      for index in order { _ = @past_rejections.swap_remove(@batch[index].name) }
      @batch.clear()
    }
  }
}

// What a record is once the transactions in `order` have run, one after the other.
pub spec fn record_after(
  records: Records,
  batch: [Transaction],
  order: [Size],
  version: Version,
  key: Str,
) -> Record? {
  last = order.last() else return records.get(key)
  match batch.get(last)?.writes.get(key) {
    some(:set(value)) => Record { value, version }
    some(:delete) => none
    none => record_after(records, batch, order[..order.size - 1], version, key)
  }
}

fn run_in_order(edit records: Records, batch: [Transaction], order: [Size], version: Version) {
  claim every key: Text {
    records.get(key) == record_after(old records, batch, order, version, key)
  }

  for place, index in order {
    invariant every key: Text {
      records.get(key) == record_after(old records, batch, order[..place], version, key)
    }

    for key, write in batch[index].writes {
      match write {
        :set(value) => records[key] = Record { value, version }
        :delete => _ = records.swap_remove(key)
      }
    }
  }
}
