// Submitting, previewing, committing and reporting, and how each is refused.
import server/scenarios { run_command, start_command }
import ../main { damaged, failure, name_taken, no_database, output_of, with_database, with_files }

fn script_for_ana(priority: Int, steps: Str) -> Text {
  "transaction ana priority {priority}\n{steps.replace(", ", "\n")}\nend"
}

test "a submitted transaction joins the open batch, and changes no record yet" with scenarios {
  with_database(() => {
    expect output_of("submit db ana") == "ana is in batch 1.\n"
    expect output_of("submit db", "transaction cy\r\nend\r\ntransaction di\nend")
      == "cy is in batch 1.\ndi is in batch 1.\n"
    expect output_of("show db") == ""
    expect output_of("show db b a") == "b@0\na@0\n"
  })
}

test "a commit does what its preview said, and opens the next batch" with scenarios {
  outcome = """
    1 accepted, 1 rejected. First-come validation would accept 1.

    Order:
      1. ben (first-come would reject it)

    Rejected:
      ana would close a cycle: ana -> ben -> ana
        ana (priority 0) read a, which ben writes
        ben (priority 1) read b, which ana writes

    """

  with_database(() => {
    for name in ["ana", "ben", "ana"] { _ = output_of("submit db {name}") }
    expect output_of("preview db") == "Batch 1, if it's committed now: {outcome}"
    expect output_of("show db") == ""
    expect output_of("commit db") == "Batch 1: {outcome}"
    expect output_of("show db") == "a@1 by ben\n"
    expect output_of("commit db") == "Batch 2 is empty, so there's nothing to commit.\n"

    expect output_of("submit db ana") == "ana is in batch 2.\n"
    expect output_of("commit db").ends_with("ana is stale: it read a@0, which is now a@1\n")
    expect output_of("show db") == "a@1 by ben\n"
  })
}

test "a transaction that keeps losing wins in the end" with scenarios {
  with_database(() => {
    for version, winner in ["star", "star", "star", "extra", "star"] {
      for (name, priority) in [("star", 2), ("extra", 0)] {
        steps = "read a@{version}\nwrite a {name}\nend"
        _ = output_of("submit db", "transaction {name} priority {priority}\n{steps}")
      }

      _ = output_of("commit db")
      expect output_of("show db") == "a@{version + 1} {winner}\n"
    }
  })
}

test "each committed batch's report can be printed again" with scenarios {
  with_database(() => {
    not_committed = failure(1, "that batch hasn't been committed")
    expect run_command("report db") == not_committed

    _ = output_of("submit db ana")
    first = output_of("commit db")
    _ = output_of("submit db ben")
    second = output_of("commit db")
    expect output_of("report db 1") == first
    expect output_of("report db 2") == second
    expect output_of("report db") == second
    for number in [-1, 0, 3] { expect run_command("report db {number}") == not_committed }

    scenarios.write_file("db/reports/1", second)
    expect run_command("report db 1") == damaged("reports/1")
  })
}

test "a script that's refused adds none of its transactions" with scenarios {
  with_database(() => {
    _ = output_of("submit db ana")
    expect run_command("submit db", input: "transaction ben\nend\ntransaction ana\nend\n")
      == name_taken("ana")
    expect run_command("submit db", input: "transaction ben\nend\ntransaction cy\nwrite a cut sh")
      == failure(1, "line 3: this transaction has no `end`")
    expect output_of("submit db ben") == "ben is in batch 1.\n"
  })
}

test "a transaction that differs in any way from the one with its name is refused" with scenarios {
  first = "read a@0, read b@0, write c v, delete d"
  (priority, steps) = each<(Int, Str)>(
    (0, first),
    (2, first),
    (1, "read a@0, write c v, delete d"),
    (1, "read a@0, read b@1, write c v, delete d"),
    (1, "read a@0, read e@0, write c v, delete d"),
    (1, "read a@0, read b@0, read e@0, write c v, delete d"),
    (1, "read a@0, read b@0, write c v"),
    (1, "read a@0, read b@0, write c w, delete d"),
    (1, "read a@0, read b@0, delete c, delete d"),
    (1, "read a@0, read b@0, write c v, delete d, delete e"),
  )

  with_database(() => {
    _ = output_of("submit db", script_for_ana(1, first))
    expect run_command("submit db", input: script_for_ana(priority, steps)) == name_taken("ana")

    // The first one is still there, and the order of its lines doesn't matter.
    reordered = script_for_ana(1, "delete d, write c v, read b@0, read a@0")
    expect output_of("submit db", reordered) == "ana is in batch 1.\n"
    expect output_of("commit db").starts_with("Batch 1: 1 accepted, 0 rejected.")
  })
}

test "a transaction is the same one only with the same scans, in any order" with scenarios {
  with_database(() => {
    _ = output_of("submit db", script_for_ana(0, "scan a/@0:0, scan b/@1:2"))
    for other in ["", "scan b/@2:2", "scan b/@1:1", "scan c/@1:2", "read b/@1"] {
      expect run_command("submit db", input: script_for_ana(0, "scan a/@0:0, {other}"))
        == name_taken("ana")
    }

    _ = output_of("submit db", script_for_ana(0, "scan b/@1:2, scan a/@0:0"))
    expect output_of("commit db").starts_with("Batch 1: 0 accepted, 1 rejected.")
  })
}

test "each failure has its message and exit code" with scenarios {
  with_database(() => {
    expect run_command("show db a@1")
      == failure(1, `"a@1" isn't a key, which is one word with no @`)
    expect run_command("submit typo ana") == no_database()
    expect run_command("submit db typo") == failure(2, `"typo": no such file or folder`)
    expect run_command("show").exit_code == 2

    process = start_command("show db a")
    process.close_output()
    expect process.wait_for_exit(1m) == 3

    scenarios.write_file("db/head", "scribble")
    expect run_command("show db") == damaged("head")
  })
}

const ring_of_three = """
  # Each of the three relies on what another changes.\r
  transaction ana\r
  \tread scene/12@0\r
  \twrite cast/mara called at 08:30\r
  end\r
  \r
  transaction ben\r
    read cast/mara@0\r
    write location/diner open until  16:00 # ask for Sal\t\r
  end\r
  transaction cy\r
    read location/diner@0\r
    write scene/12 17:00 in the diner\r
  end\r

  """

test "the loser of a cycle tries again, and wins the next one" with scenarios {
  first_report = """
    Batch 1: 2 accepted, 1 rejected. First-come validation would accept 2.

    Order:
      1. ben (first-come would reject it)
      2. ana

    Rejected:
      cy would close a cycle: cy -> ben -> ana -> cy
        cy (priority 0) read location/diner, which ben writes
        ben (priority 0) read cast/mara, which ana writes
        ana (priority 0) read scene/12, which cy writes

    """

  with_files([("changes.txt", ring_of_three)], () => {
    expect output_of("init shoot/tuesday") == "The database is ready.\n"
    expect output_of("submit shoot/tuesday changes.txt")
      == "ana is in batch 1.\nben is in batch 1.\ncy is in batch 1.\n"
    expect output_of("commit shoot/tuesday") == first_report

    di_steps = "read scene/12@0\ndelete location/diner\nend\n"
    retry = "transaction cy\nread location/diner@1\nwrite scene/12 15:00 in the diner\nend\n"
    expect output_of("submit shoot/tuesday", "transaction di\n{di_steps}{retry}")
      == "di is in batch 2.\ncy is in batch 2.\n"

    refused = "transaction eli\nwrite weather rain\nend\ntransaction di priority 3\n{di_steps}"
    expect run_command("submit shoot/tuesday", input: refused) == name_taken("di")
    expect output_of("commit shoot/tuesday") == """
      Batch 2: 1 accepted, 1 rejected. First-come validation would accept 1.

      Order:
        1. cy (first-come would reject it)

      Rejected:
        di would close a cycle: di -> cy -> di
          di (priority 0) read scene/12, which cy writes
          cy (priority 0 + 1 past rejection) read location/diner, which di writes

      """
    expect output_of("report shoot/tuesday/. 1") == first_report
    expect output_of("show shoot/tuesday scene/12 weather location/diner cast/") == """
      scene/12@2 15:00 in the diner
      weather@0
      location/diner@1 open until  16:00 # ask for Sal
      cast/@0

      """
  })
}
