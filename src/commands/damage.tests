// A database whose files are changed, swapped or out of date is refused.
import server/scenarios { CommandResult, run_command }
import ../main {
  commit_batches, damaged, failure, files_in, old_database, output_of, with_database, with_files,
  with_saved_database,
}

fn bytes_of(path: Str) -> List<u8> { scenarios.read_file_bytes(path) else panic("it's missing") }

fn old_head(report_number: Int) -> CommandResult {
  failure(2, "the database is damaged, since its head is older than reports/{report_number}")
}

test "another batch's report, or four zero bytes, isn't printed as a report" with scenarios {
  with_saved_database(old_database, () => {
    scenarios.write_file("db/reports/1", each(bytes_of("db/reports/2"), List.filled(4, u8(0))))
    expect run_command("report db 1") == damaged("reports/1")
  })
}

test "whichever file takes another's place, it's named as damaged and not believed" with scenarios {
  with_database(() => {
    commit_batches(11)
    files = files_in("db")
    expect files.size == 13
    stand_ins = files.values() + List.filled_by(9, size => List.filled(size, u8(0)))
    for name, intact in files {
      for contents in stand_ins {
        if contents == intact { continue }
        scenarios.write_file("db/{name}", contents)
        expect run_command("report db {name.strip_prefix("reports/") else ""}") == damaged(name)
      }

      scenarios.write_file("db/{name}", intact)
    }
  })
}

test "the head from two commits ago doesn't bring back the old schedule" with scenarios {
  with_database(() => {
    commit_batches(1)
    head = bytes_of("db/head")
    for name in ["ana", "ben"] {
      _ = output_of("submit db {name}")
      _ = output_of("commit db")
    }

    scenarios.write_file("db/head", head)
    expect run_command("show db") == old_head(3)
  })
}

// The history goes through both logs, so some of the heads name one that has gone or been replaced.
test "no command uses or changes a database whose head is two or more commits old" with scenarios {
  command = each(
    "submit db cy",
    "withdraw db ana",
    "preview db",
    "commit db",
    "report db 1",
    "report db",
    "show db",
    "list db a/",
  )
  with_database(() => {
    var heads: List<(Int, List<u8>)> = [(0, bytes_of("db/head"))]
    for number in 1..=12 {
      value = "x".repeat(if number % 4 == 1 { 1000 } else { 1 })
      _ = output_of("submit db", "transaction ana\nwrite a {value}\nend")
      heads.push((number - 1, bytes_of("db/head")))
      _ = output_of("commit db")
      heads.push((number, bytes_of("db/head")))

      for (committed, head) in heads.filter(((committed, _)) => committed <= number - 2) {
        scenarios.write_file("db/head", head)
        before = files_in("db")
        expect [old_head(committed + 2), damaged("log.0"), damaged("log.1")].has(
          run_command(command)
        )
        expect output_of("init db") == "The database is ready.\n"
        expect files_in("db") == before
      }

      scenarios.write_file("db/head", heads[heads.size - 1].1)
    }
  })
}

test "`init` doesn't start again on top of reports that a commit would replace" with scenarios {
  files: [(Str, [u8])] = [("db/reports/1", "Day 1: two scenes were shot.")]
  with_files(files, () => {
    for command in ["show db", "init db"] { expect run_command(command) == damaged("head") }
  })
}
