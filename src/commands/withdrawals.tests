// Taking transactions out of the open batch.
import server/scenarios { run_command }
import ../main { not_in_batch, old_database, output_of, with_database, with_saved_database }

const three_changes = """
  transaction ana
  read scene/12@0
  write cast/mara called at 08:30
  end
  transaction ben
  read cast/mara@0
  write scene/12 08:00 on the rooftop
  end
  transaction cy
  write location/diner open until 4\u{a0}pm
  end
  """

test "a withdrawn transaction gets no verdict, and a refused withdrawal takes nobody"
    with scenarios {
  with_database(() => {
    _ = output_of("submit db", three_changes)
    expect run_command("withdraw db cy zed abe") == not_in_batch("zed")
    expect run_command("withdraw db").exit_code == 2
    expect output_of("withdraw db ana ana") == "ana is withdrawn from batch 1.\n"
    expect run_command("withdraw db ana") == not_in_batch("ana")
    expect output_of("commit db") == """
      Batch 1: 2 accepted, 0 rejected. First-come validation would accept 2.

      Order:
        1. ben
        2. cy

      """
    expect run_command("withdraw db ben") == not_in_batch("ben")
  })
}

test "a batch with everyone withdrawn is empty, and keeps its number" with scenarios {
  with_database(() => {
    _ = output_of("submit db", three_changes)
    expect output_of("withdraw db cy ana cy ben")
      == ["cy", "ana", "ben"].map(name => "{name} is withdrawn from batch 1.\n").join("")
    expect output_of("commit db") == "Batch 1 is empty, so there's nothing to commit.\n"
    expect output_of("submit db ana") == "ana is in batch 1.\n"
  })
}

test "a withdrawn name comes back as the latest arrival, with its count unchanged" with scenarios {
  with_saved_database(old_database, () => {
    _ = output_of("withdraw db ben")
    _ = output_of("submit db", "transaction di\nend\ntransaction ben priority -1\nend")
    expect output_of("preview db").ends_with("  1. cy\u{a0}\n  2. di\n  3. ben\n")

    _ = output_of("withdraw db ben")
    _ = output_of("submit db", "transaction ben\nread scene/12@1\ndelete cast/mara\nend")
    expect output_of("commit db").contains("ben (priority 0 + 1 past rejection) read scene/12")
  })
}

test "any name in the open batch can be withdrawn" with scenarios {
  with_saved_database(old_database, () => {
    _ = output_of("submit db", "transaction --help\nend")
    expect output_of("withdraw db -- --help 'cy\u{a0}'")
      == "--help is withdrawn from batch 3.\ncy\u{a0} is withdrawn from batch 3.\n"
  })
}
