// Decides which of a batch's transactions are accepted, and in what order.
import ./conflicts { Conflicts }
import ./cycles
import ./ordering
import ./rules { Plan, Verdict }
import ./survey { Survey }
import ./transactions { Records, Transaction }

pub fn choose(records: Records, batch: [Transaction]) -> Plan {
  claim rules.is_sound(records, batch, result)

  plan = propose(records, batch)
  if not rules.check(records, batch, plan) { panic("the plan breaks a rule, so nothing was saved") }
  plan
}

// Transactions are admitted from the highest standing down, and none is ever put out again. So
// each cycle that rejects one still stands at the end.
fn propose(records: Records, batch: [Transaction]) -> Plan {
  survey = Survey.of(records, batch)
  var verdicts = List<Verdict?>.filled(batch.size, none), candidates = List<Size>()
  for index, transaction in batch {
    if transaction.stale_read(records) is some(key) {
      verdicts[index] = :stale(key)
    } else if survey.stale_scan(transaction) is some(group) {
      verdicts[index] = :stale_scan(group)
    } else {
      candidates.push(index)
    }
  }

  conflicts = Conflicts.of(survey, batch, candidates)
  standings = batch.map(transaction => transaction.standing())
  candidates.sort_by(index => -standings[index])  // A tie stays in order of arrival.
  for ring in take cycles.admit_in_order(conflicts, candidates) {
    loser = ring[0]
    verdicts[loser] = :cycle(ring)
  }

  order = ordering.arrange(conflicts, standings, verdicts.map(verdict => verdict is none))
  for place, index in order { verdicts[index] = :accepted(place) }
  Plan { order, verdicts: verdicts.map(verdict => verdict else panic("a cycle was admitted")) }
}
