import ./planner
import ./samples { change, sample_records, scanner }
import ./transactions { Transaction }

fn report_on(batch: [Transaction]) -> Text {
  describe("Batch 3", sample_records(), batch, planner.choose(sample_records(), batch))
}

test "gives the order, marks who was saved, and explains each rejection" {
  batch = [
    Transaction { ..change("ana", "a", "b"), past_rejections: 1 },
    change("ben", "b", "c", 2),
    change("cy", "d c", "e a"),
    change("di", "a moved", "d"),
  ]

  expect report_on(batch) == """
    Batch 3: 2 accepted, 2 rejected. First-come validation would accept 2.

    Order:
      1. ben (first-come would reject it)
      2. ana

    Rejected:
      cy would close a cycle: cy -> ben -> ana -> cy
        cy (priority 0) read c, which ben writes
        ben (priority 2) read b, which ana writes
        ana (priority 0 + 1 past rejection) read a, which cy writes
      di is stale: it read moved@1, which is now moved@2

    """
}

test "a stale scan shows both stamps, and fails first-come validation too" {
  expect report_on([scanner("ana", "g/", "a", 1, 4)]) == """
    Batch 3: 0 accepted, 1 rejected. First-come validation would accept 0.

    Rejected:
      ana is stale: it scanned g/@1:4, which is now g/@2:3

    """
}

test "a cycle may mix reads and scans, and a scanner can be saved from first-come validation" {
  batch = [change("ana", "a", "b x/y/1"), scanner("ben", "w/ x/", "a"), scanner("cy", "x/y/", "")]
  expect report_on(batch) == """
    Batch 3: 2 accepted, 1 rejected. First-come validation would accept 1.

    Order:
      1. cy (first-come would reject it)
      2. ana

    Rejected:
      ben would close a cycle: ben -> ana -> ben
        ben (priority 0) scanned x/, where ana writes x/y/1
        ana (priority 0) read a, which ben writes

    """
}

test "leaves out a section that would be empty" {
  expect not report_on([change("ana", "a", "a")]).contains("Rejected:")
  expect not report_on([change("di", "moved", "a")]).contains("Order:")
}

test "a long cycle is printed whole" {
  batch = [
    Transaction { ..change("ana", "a", "e"), past_rejections: 1200 },
    Transaction { ..change("ben", "b", "a", -1), past_rejections: 2 },
    change("cy", "c", "b"),
    change("di", "d", "c"),
    change("eli", "e", "d"),
  ]

  expect report_on(batch).cut_text("Rejected:\n").1 == """
      eli would close a cycle: eli -> ana -> ben -> cy -> di -> eli
        eli (priority 0) read e, which ana writes
        ana (priority 0 + 1,200 past rejections) read a, which ben writes
        ben (priority -1 + 2 past rejections) read b, which cy writes
        cy (priority 0) read c, which di writes
        di (priority 0) read d, which eli writes

    """
}
