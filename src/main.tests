// These tests run the real main on a simulated machine.
import sim
import server/scenarios { CommandResult, run_command, start_command }

pub const scripts: [(Str, [u8])] = [
  ("ana", "transaction ana\nread a@0\nwrite b by ana\nend\n"),
  ("ben", "transaction ben priority 1\nread b@0\nwrite a by ben\nend\n"),
  ("cy", "transaction cy\nwrite c by cy\ndelete long\nend\n"),
]

// This was written by a build that allowed odd spaces, so it has some in keys and in a name.
pub const old_database: [(Str, [u8])] = embed "../test/old-database/"

// Ana, Ben and Di are a knot that has a fair order, and Ivy and Jo are one that has none.
pub const two_knots = """
  transaction ana priority 7
  read weather@0
  write sheet Ana's draft
  end
  transaction ben priority 5
  write call/mara 07:00
  write sheet Ben's draft
  end
  transaction di
  write call/mara 09:00
  write weather rain
  end
  transaction cy priority 9
  write sheet Cy's draft
  end
  transaction ivy priority 5
  read call/noor@0
  write call/noor 06:00
  end
  transaction jo
  write call/noor 08:15
  end
  """

// Together these print all that a database holds.
pub const views: [Text] = ["show db", "preview db", "report db"]

// Runs a test's commands on a simulated machine that has the real main, and these files.
pub fn with_files(files: [(Str, [u8])], scene: fn()) {
  scenarios.run(main, autostart: false, files: files, scene)
}

// The machine has those scripts, and an empty database in db.
pub fn with_database(scene: fn()) {
  with_files(scripts, () => {
    expect output_of("init db") == "The database is ready.\n"
    scene()
  })
}

// Like `with_database`, but db starts with these files.
pub fn with_saved_database(files: [(Str, [u8])], scene: fn()) {
  with_files(scripts, () => {
    for (name, contents) in files { scenarios.write_file("db/{name}", contents) }
    scene()
  })
}

// Commits a long record, and leaves a cycle in the open batch. A commit then only adds to the log,
// unless cy's script is submitted too, which deletes that record.
pub fn with_open_cycle(scene: fn()) {
  with_database(() => {
    _ = output_of("submit db", "transaction setup\nwrite long {"x".repeat(600)}\nend")
    _ = output_of("commit db")
    _ = output_of("submit db ana")
    _ = output_of("submit db ben")
    scene()
  })
}

// The command has to succeed.
pub fn output_of(arguments: Str, input: Str = "") -> Text {
  outcome = run_command(arguments, input: input)
  expect outcome.exit_code == 0 and outcome.stderr == ""
  outcome.stdout
}

// Commits that many batches to db. The long record keeps one log in use, and "Batch 1" is the
// start of "Batch 10".
pub fn commit_batches(count: Size) {
  for number in 1..=count {
    value = "x".repeat(if number == 1 { 5000 } else { 1 })
    _ = output_of("submit db", "transaction t{number}\nwrite k{number} {value}\nend")
    _ = output_of("commit db")
  }
}

pub fn files_in(folder: Str) -> Map<Text, List<u8>> {
  scenarios.main_host().edit_disk(disk => {
    Map.of_pairs(disk.files.filter_map((path, contents) => {
      (copy try path.strip_prefix("{folder}/"), copy contents)
    }))
  })
}

pub fn failure(exit_code: u8, message: Str) -> CommandResult {
  CommandResult { exit_code, stderr: "reorder: {message}\n" }
}

pub fn no_database() -> CommandResult {
  failure(2, "there's no database there, and `init` makes one")
}

pub fn damaged(file: Str) -> CommandResult {
  failure(2, "the database's file {file} is damaged or missing")
}

pub fn name_taken(name: Str) -> CommandResult {
  failure(1, "the open batch has a different transaction named {name}")
}

pub fn not_in_batch(name: Str) -> CommandResult {
  failure(1, "the open batch has no transaction named {name}")
}

pub fn odd_space(line_number: Int, code: Str) -> CommandResult {
  failure(1, "line {line_number}: a name or a key can't have the odd space {code}")
}

// No command gets this far, which is checked so that no operation is left out.
const operation_limit = 80

// Runs the test once for each of the command's file operations, from the `first` on, and pauses the
// command before that one while `interrupt` runs. It also tries letting the command finish. Returns
// the command's result, and whether it was interrupted.
pub fn interrupt_at_each_operation<T>(
  command: concurrent fn() -> T,
  interrupt: concurrent fn(Int),
  first: Int = 1,
) -> (T, Bool) {
  operation = each(first..=operation_limit)

  // The pause is short, since a long wait for the lock would print a notice.
  (outcome, interruption) = sim.pause_at_file_operation(operation, 1s, command, interrupt)
  if operation == operation_limit { expect interruption is none }
  (outcome, interruption is not none)
}

pub fn kill_commit_at_each_operation() {
  _ = interrupt_at_each_operation(() => run_command("commit db"), process => sim.kill(process))
}

const readme: [u8] = embed "../README.md"
const schedule: [u8] = embed "../examples/schedule.txt"
const changes: [u8] = embed "../examples/changes.txt"
const bookings: [u8] = embed "../examples/bookings.txt"

fn indented(text: Str) -> Text {
  text.lines().map(line => if line == "" { "\n" } else { "    {line}\n" }).join("")
}

test "the README's example prints what it says" with scenarios {
  with_database(() => {
    expect run_command("submit db", input: schedule).exit_code == 0
    _ = output_of("commit db")
    expect run_command("submit db", input: changes).exit_code == 0
    quoted = indented(output_of("commit db"))
    expect readme.contains("prints:\n\n{quoted}\n|")
    expect output_of("show db") == """
      cast/mara@1 called at 07:30
      location/diner@2 open until 16:00
      location/rooftop@1 open from 08:00
      scene/12@2 08:00 on the rooftop
      scene/14@2 13:00 in the diner

      """
  })
}

test "the README's double booking is prevented as it says" with scenarios {
  with_database(() => {
    expect output_of("list db booking/diner/") == "booking/diner/@0:0\n"
    expect run_command("submit db", input: bookings).exit_code == 0
    expect readme.contains("prints:\n\n{indented(output_of("commit db"))}\nNarrower")
  })
}

test "a submitted transaction joins the open batch, and changes no record yet" with scenarios {
  with_database(() => {
    expect output_of("submit db ana") == "ana is in batch 1.\n"
    expect output_of("submit db", "transaction cy\r\nend\r\ntransaction di\nend")
      == "cy is in batch 1.\ndi is in batch 1.\n"
    expect output_of("show db") == ""
    expect output_of("show db b a") == "b@0\na@0\n"
  })
}

test "a commit does what its preview said, and opens the next batch" with scenarios {
  outcome = """
    1 accepted, 1 rejected. First-come validation would accept 1.

    Order:
      1. ben (first-come would reject it)

    Rejected:
      ana would close a cycle: ana -> ben -> ana
        ana (priority 0) read a, which ben writes
        ben (priority 1) read b, which ana writes

    """

  with_database(() => {
    for name in ["ana", "ben", "ana"] { _ = output_of("submit db {name}") }
    expect output_of("preview db") == "Batch 1, if it's committed now: {outcome}"
    expect output_of("show db") == ""
    expect output_of("commit db") == "Batch 1: {outcome}"
    expect output_of("show db") == "a@1 by ben\n"
    expect output_of("commit db") == "Batch 2 is empty, so there's nothing to commit.\n"

    expect output_of("submit db ana") == "ana is in batch 2.\n"
    expect output_of("commit db").ends_with("ana is stale: it read a@0, which is now a@1\n")
    expect output_of("show db") == "a@1 by ben\n"
  })
}

test "a transaction that keeps losing wins in the end" with scenarios {
  with_database(() => {
    for version, winner in ["star", "star", "star", "extra", "star"] {
      for (name, priority) in [("star", 2), ("extra", 0)] {
        steps = "read a@{version}\nwrite a {name}\nend"
        _ = output_of("submit db", "transaction {name} priority {priority}\n{steps}")
      }

      _ = output_of("commit db")
      expect output_of("show db") == "a@{version + 1} {winner}\n"
    }
  })
}

test "each committed batch's report can be printed again" with scenarios {
  with_database(() => {
    not_committed = failure(1, "that batch hasn't been committed")
    expect run_command("report db") == not_committed

    _ = output_of("submit db ana")
    first = output_of("commit db")
    _ = output_of("submit db ben")
    second = output_of("commit db")
    expect output_of("report db 1") == first
    expect output_of("report db 2") == second
    expect output_of("report db") == second
    for number in [-1, 0, 3] { expect run_command("report db {number}") == not_committed }

    scenarios.write_file("db/reports/1", second)
    expect run_command("report db 1") == damaged("reports/1")
  })
}

test "a script that's refused adds none of its transactions" with scenarios {
  with_database(() => {
    _ = output_of("submit db ana")
    expect run_command("submit db", input: "transaction ben\nend\ntransaction ana\nend\n")
      == name_taken("ana")
    expect run_command("submit db", input: "transaction ben\nend\ntransaction cy\nwrite a cut sh")
      == failure(1, "line 3: this transaction has no `end`")
    expect output_of("submit db ben") == "ben is in batch 1.\n"
  })
}

fn script_for_ana(priority: Int, steps: Str) -> Text {
  "transaction ana priority {priority}\n{steps.replace(", ", "\n")}\nend"
}

test "a transaction that differs in any way from the one with its name is refused" with scenarios {
  first = "read a@0, read b@0, write c v, delete d"
  (priority, steps) = each<(Int, Str)>(
    (0, first),
    (2, first),
    (1, "read a@0, write c v, delete d"),
    (1, "read a@0, read b@1, write c v, delete d"),
    (1, "read a@0, read e@0, write c v, delete d"),
    (1, "read a@0, read b@0, read e@0, write c v, delete d"),
    (1, "read a@0, read b@0, write c v"),
    (1, "read a@0, read b@0, write c w, delete d"),
    (1, "read a@0, read b@0, delete c, delete d"),
    (1, "read a@0, read b@0, write c v, delete d, delete e"),
  )

  with_database(() => {
    _ = output_of("submit db", script_for_ana(1, first))
    expect run_command("submit db", input: script_for_ana(priority, steps)) == name_taken("ana")

    // The first one is still there, and the order of its lines doesn't matter.
    reordered = script_for_ana(1, "delete d, write c v, read b@0, read a@0")
    expect output_of("submit db", reordered) == "ana is in batch 1.\n"
    expect output_of("commit db").starts_with("Batch 1: 1 accepted, 0 rejected.")
  })
}

test "a transaction is the same one only with the same scans, in any order" with scenarios {
  with_database(() => {
    _ = output_of("submit db", script_for_ana(0, "scan a/@0:0, scan b/@1:2"))
    for other in ["", "scan b/@2:2", "scan b/@1:1", "scan c/@1:2", "read b/@1"] {
      expect run_command("submit db", input: script_for_ana(0, "scan a/@0:0, {other}"))
        == name_taken("ana")
    }

    _ = output_of("submit db", script_for_ana(0, "scan b/@1:2, scan a/@0:0"))
    expect output_of("commit db").starts_with("Batch 1: 0 accepted, 1 rejected.")
  })
}

test "each failure has its message and exit code" with scenarios {
  with_database(() => {
    expect run_command("show db a@1")
      == failure(1, `"a@1" isn't a key, which is one word with no @`)
    expect run_command("submit typo ana") == no_database()
    expect run_command("submit db typo") == failure(2, `"typo": no such file or folder`)
    expect run_command("show").exit_code == 2

    process = start_command("show db a")
    process.close_output()
    expect process.wait_for_exit(1m) == 3

    scenarios.write_file("db/head", "scribble")
    expect run_command("show db") == damaged("head")
  })
}
