import ./conflicts { Conflicts }
import ./samples { change, scanner }
import ./survey { Survey }
import ./transactions { Transaction }

// The whole batch is one knot.
fn untangled(batch: [Transaction]) -> Text {
  everyone = List<Size>.filled_by(batch.size, index => index)
  conflicts = Conflicts.of(Survey.of(Map(), batch), batch, everyone)
  standings = batch.map(member => member.standing())
  untangle(conflicts, standings, everyone).map(index => batch[index].name).join(" ")
}

test "a reader or a scanner stays ahead of a lower standing who overwrites what it saw" {
  expect untangled([change("di", "", "a"), change("ana", "a", "a", 5)]) == "ana di"
  expect untangled([change("di", "", "a b"), change("ana", "b", "a", 5)]) == "ana di"
  expect untangled([change("di", "", "a x/1", -1), scanner("ana", "x/", "a")]) == "ana di"
}

test "if the highest can't have the last word, the next highest has it" {
  batch = [change("ben", "", "a", 3), change("ana", "b", "a", 5), change("di", "", "a b")]
  expect untangled(batch) == "ana di ben"
}

test "where either of two waits could give way, the higher standing keeps its own" {
  batch = [change("ana", "c", "a", 5), change("ben", "", "a b", 3), change("di", "", "b c")]
  expect untangled(batch) == "ben ana di"
}

test "a wait that closes no cycle is kept, even by one who can't have the last word" {
  batch = [change("ana", "b", "a", 5), change("ben", "", "a", 3), change("di", "", "a b", 4)]
  expect untangled(batch) == "ben ana di"
}

test "only the wait that clashes gives way, and not another that's on a cycle through it" {
  batch = [
    change("ana", "a b", "a", 9),
    change("ben", "c", "d", 5),
    change("cy", "", "b d", 3),
    change("di", "", "a c"),
  ]

  expect untangled(batch) == "ana cy ben di"
}
