import ./samples { change }
import ./transactions { Record, Transaction }

fn Database.submit(edit self, transactions: List<Transaction>) {
  @apply(:submitted(@newcomers(transactions)))
}

test "a commit makes the accepted writes in order, and no others" {
  var database = Database.new()
  database.submit([change("ana", "", "a b"), change("ben", "", "a"), change("cy", "", "c")])
  expect database.records.is_empty()

  database.apply(:committed([1, 0]))
  by_ana = Record { value: "ana", version: 1 }
  expect database.records == Map.of_pairs([("a", by_ana), ("b", by_ana)])
  expect database.batch.is_empty()

  database.submit([
    Transaction { name: "cut", writes: Map.of_pairs([("a", :delete), ("never made", :delete)]) },
    change("ben", "", "b"),
  ])

  database.apply(:committed([0, 1]))
  expect database.records == Map.of_pairs([("b", Record { value: "ben", version: 2 })])
}

test "rejections add up under a name until it's accepted" {
  var database = Database.new(), seen = List<Size>()
  for is_accepted in [false, false, true, false] {
    database.submit([change("ana", "", "a")])
    seen.push(database.batch[0].past_rejections)
    database.apply(:committed(if is_accepted { [0] } else { [] }))
  }

  expect seen == [0, 1, 2, 0]
}

test "a count outlasts the batches that its name sits out, and can't be sent in" {
  var database = Database.new()
  database.submit([change("ana", "", "a"), change("ben", "", "b"), change("cy", "", "c")])
  database.apply(:committed([2]))
  database.submit([change("ben", "", "b")])
  database.apply(:committed([0]))

  database.submit(["ana", "ben", "cy", "di"].map(name => Transaction { name, past_rejections: 9 }))
  expect database.batch.map(transaction => transaction.past_rejections) == [1, 0, 0, 0]
}

test "a name in the open batch can be sent again, but not changed" {
  var database = Database.new()
  database.submit([change("ana", "", "a")])
  database.apply(:committed([]))
  database.submit([change("ana", "", "a b")])
  database.submit([change("ben", "", "b"), change("ana", "", "b a")])
  expect database.batch.map(transaction => transaction.name) == ["ana", "ben"]
  expect database.submit([change("ana", "", "c")]) fails NameTaken { name: "ana" }
}

test "a withdrawal leaves the records, the counts and the others as they were" {
  var database = Database.new()
  database.submit([change("ana", "", "a"), change("ben", "", "b"), change("cy", "", "c")])
  database.apply(:committed([2]))
  database.submit([change("ben", "", "b"), change("di", "c", "d"), change("eli", "", "e")])
  expected = copy database

  database.apply(:withdrawn(Set.of(["ben", "di", "eli"])))
  database.submit([change("ana", "", "c"), change("ben", "", "b"), change("cy", "", "a")])
  database.submit([change("di", "c", "d"), change("eli", "", "e")])
  expect database.first_absent(["eli", "ana"]) is none

  database.apply(:withdrawn(Set.of(["cy", "ana"])))
  expect database == expected
  expect database.first_absent(["eli", "cy", "ana"]) == "cy"
}
