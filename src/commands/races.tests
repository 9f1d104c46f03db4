// Commands that run at the same time act as if they took turns.
import tasks
import server/scenarios { check_concurrent }
import ../main {
  commit_batches, interrupt_at_each_operation, output_of, views, with_database, with_files,
  with_open_cycle,
}

table Concurrent | arguments: Str {
  init           | "init db"
  submit_again   | "submit db ana"
  submit_new     | "submit db cy"
  withdraw       | "withdraw db ben"
  commit         | "commit db"
  preview        | "preview db"
  report         | "report db"
}

test "two commands at once act as if one ran after the other" (
  first: Concurrent,
  second: Concurrent,
) with scenarios {
  with_open_cycle(() => check_concurrent(first.arguments, second.arguments, reads: views))
}

test "a command that runs while the log is being replaced acts as if it took turns" with scenarios {
  other = each(Concurrent.all).arguments
  (first, second) = each((other, "commit db"), ("commit db", other))
  with_open_cycle(() => {
    _ = output_of("submit db cy")
    check_concurrent(first, second, reads: views)
  })
}

test "a reader that's overtaken by two commits doesn't take them for damage" with scenarios {
  with_database(() => {
    commit_batches(1)
    (shown, _) = interrupt_at_each_operation(
      () => output_of("show db c"),
      _ => for _ in 0..2 {
        _ = output_of("submit db cy")
        _ = output_of("commit db")
      },
    )

    expect shown is "c@0\n" | "c@2 by cy\n" | "c@3 by cy\n"
  })
}

test "`list` shows all its groups as of one moment, even beside a commit" with scenarios {
  (first, second) = each(("list db a/ b/", "commit db"), ("commit db", "list db a/ b/"))
  with_database(() => {
    _ = output_of("submit db", "transaction ana\nscan a/@0:0\nwrite a/1 v\nwrite b/1 v\nend")
    check_concurrent(first, second, reads: views)
  })
}

// A slow `init` mustn't put an empty database over one that someone else has made and used since.
test "directors who each init, submit and commit at once lose nothing" with scenarios {
  with_files([], () => {
    receipts = simulate(only: [], () => tasks.map(["ana", "ben", "cy"], name => {
      _ = output_of("init db")
      receipt = output_of("submit db", "transaction {name}\nwrite {name} done\nend")
      _ = output_of("commit db")
      receipt
    }))

    // Each record's version is the batch that its receipt named.
    expect output_of("show db")
      == receipts.join("").replace(" is in batch ", "@").replace(".\n", " done\n")
  })
}
