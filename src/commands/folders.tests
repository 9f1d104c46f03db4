// A command keeps to its own database, when its folder is replaced or copied by hard links.
import file_details
import io
import server/scenarios { start_command }
import ../main {
  files_in, interrupt_at_each_operation, kill_commit_at_each_operation, output_of, scripts, views,
  with_database, with_files, with_open_cycle,
}

fn rename(from: Path, to: Path) {
  scenarios.main_host().run_function(() => io.rename(from, to))
}

fn symlink(target: Path, at: Path) {
  scenarios.main_host().run_function(() => file_details.make_symlink(target, at))
}

// Commits a long record, and leaves ana in the open batch. With a `step` that deletes that record,
// the next commit starts a new log.
fn make_day(folder: Str, day: Str, step: Str) {
  _ = output_of("init {folder}")
  _ = output_of("submit {folder}", "transaction {day}\nwrite long/1 {day.repeat(100)}\nend")
  _ = output_of("commit {folder}")
  _ = output_of("submit {folder}", "transaction ana\nwrite {day} v\n{step}\nend")
}

const every_command: [(Str, Str)] = [
  ("init DB", ""),
  ("submit DB cy", ""),
  ("withdraw DB ana", ""),
  ("preview DB", ""),
  ("commit DB", ""),
  ("commit DB", "delete long/1"),
  ("report DB", ""),
  ("show DB", ""),
  ("list DB long/", ""),
]

fn copy_by_hard_links(from: Path, to: Path) {
  scenarios.main_host().run_function(() => {
    io.make_folders("{to}/reports")
    for name in io.list_names(from).filter(name => name != "reports") {
      file_details.make_hard_link("{from}/{name}", "{to}/{name}")
    }

    for name in io.list_names("{from}/reports") {
      file_details.make_hard_link("{from}/reports/{name}", "{to}/reports/{name}")
    }
  })
}

// The twin shows what the command does when it's left alone. The first file operation is the one
// that finds the database, so it's the earliest that the command could know which is meant.
test "whenever its folder is replaced, a command keeps to the database it began on" with scenarios {
  (command, step) = each(every_command)
  is_link = each(false, true)
  with_files(scripts, () => {
    for folder in ["monday", "twin"] { make_day(folder, "monday", step) }
    make_day("tuesday", "tuesday", "")
    untouched = files_in("tuesday")
    expected = output_of(command.replace("DB", "twin"))

    if is_link { symlink("monday", "db") } else { rename("monday", "db") }
    (printed, was_replaced) = interrupt_at_each_operation(
      () => output_of(command.replace("DB", "db")),
      _ => {
        rename("db", if is_link { "old-link" } else { "monday" })
        if is_link { symlink("tuesday", "db") } else { rename("tuesday", "db") }
      },
      first: 2,
    )

    if not was_replaced { return }
    expect printed == expected and files_in("monday") == files_in("twin")
    expect files_in(if is_link { "tuesday" } else { "db" }) == untouched
  })
}

test "whenever its empty folder is replaced, `init` leaves the other database alone"
    with scenarios {
  with_files([("db/stranger", "a file")], () => {
    make_day("tuesday", "tuesday", "")
    untouched = files_in("tuesday")
    (_, was_replaced) = interrupt_at_each_operation(
      () => output_of("init db"),
      _ => {
        rename("db", "monday")
        rename("tuesday", "db")
      },
    )

    if was_replaced { expect files_in("db") == untouched }
  })
}

// Its reads are of the database that it was run on.
test "a script that's slow to arrive joins the database that `submit` began on" with scenarios {
  with_database(() => {
    process = start_command("submit db")
    process.type_text("transaction ana\n")
    scenarios.wait(1s)
    rename("db", "monday")
    _ = output_of("init db")
    process.type_text("end\n")
    process.close_input()
    expect process.wait_for_exit(1m) == 0
    expect output_of("preview monday").ends_with("  1. ana\n")
    expect output_of("commit db") == "Batch 1 is empty, so there's nothing to commit.\n"
  })
}

test "`submit` can be started before the `init` that its script waits for" with scenarios {
  with_files([], () => {
    process = start_command("submit db")
    scenarios.wait(1s)
    _ = output_of("init db")
    process.type_text("transaction ana\nend\n")
    process.close_input()
    expect process.wait_for_exit(1m) == 0 and process.stdout() == "ana is in batch 1.\n"
  })
}

// The copy shares whatever the killed commit left, such as its report or a longer log.
test "a hard-linked copy goes its own way, wherever the last commit was killed" with scenarios {
  with_open_cycle(() => {
    kill_commit_at_each_operation()
    copy_by_hard_links("db", "trial")
    for (folder, other) in [("db", "trial"), ("trial", "db")] {
      before = views.map(view => output_of(view.replace("db", other)))
      _ = output_of("submit {folder}", "transaction {folder}\nwrite {folder} v\nend")
      expect output_of("commit {folder}").contains(". {folder}\n")
      expect views.map(view => output_of(view.replace("db", other))) == before
    }
  })
}
