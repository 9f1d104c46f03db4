// Databases that earlier builds wrote still open.
import server/scenarios
import ../main { old_database, output_of, with_saved_database }

// Before standing gave the last word, a build committed ana (priority 5) and then di, who both
// write call/mara. It left the same two in the open batch.
const old_order: [(Str, [u8])] = embed "../../test/old-order/"

test "a database from an earlier build opens, with its reports and its open batch" with scenarios {
  with_saved_database(old_database, () => {
    expect output_of("show db")
      == "scene/12@1 09:00 on the rooftop\nscene/12\u{a0}07:00@2 on the rooftop\n"
    expect output_of("report db 1").starts_with("Batch 1: 1 accepted, 0 rejected.")
    expect output_of("report db 2").starts_with("Batch 2: 1 accepted, 1 rejected.")
    expect output_of("commit db") == """
      Batch 3: 1 accepted, 1 rejected. First-come validation would accept 1.

      Order:
        1. ben

      Rejected:
        cy\u{a0} would close a cycle: cy\u{a0} -> ben -> cy\u{a0}
          cy\u{a0} (priority 0) read cast/mara, which ben writes
          ben (priority 0 + 1 past rejection) read scene/12, which cy\u{a0} writes

      """
  })
}

test "an earlier build's records can be listed and scanned at once" with scenarios {
  with_saved_database(old_database, () => {
    expect output_of("list db scene/").starts_with("scene/@2:2\n  scene/12@1 09:00 on the rooftop")
    _ = output_of("submit db", "transaction di\nscan scene/@2:2\nscan cast/@0:0\nend")
    expect output_of("commit db").contains("  1. di (first-come would reject it)\n  2. ben\n")
  })
}

test "an earlier batch keeps its order, and an open one is committed by standing" with scenarios {
  with_saved_database(old_order, () => {
    expect output_of("show db") == "call/mara@1 09:00\n"
    expect output_of("commit db").ends_with("Order:\n  1. di\n  2. ana\n")
    expect output_of("show db") == "call/mara@2 06:00\n"
    expect output_of("report db 1").ends_with("Order:\n  1. ana\n  2. di\n")
  })
}
