// What the tests in src/commands/ share. They run the real main on a simulated machine, and have a
// file for each subject.
import sim
import server/scenarios { CommandResult, run_command }

pub const scripts: [(Str, [u8])] = [
  ("ana", "transaction ana\nread a@0\nwrite b by ana\nend\n"),
  ("ben", "transaction ben priority 1\nread b@0\nwrite a by ben\nend\n"),
  ("cy", "transaction cy\nwrite c by cy\ndelete long\nend\n"),
]

// This was written by a build that allowed odd spaces, so it has some in keys and in a name.
pub const old_database: [(Str, [u8])] = embed "../test/old-database/"

// Ana, Ben and Di are a knot that has a fair order, and Ivy and Jo are one that has none.
pub const two_knots = """
  transaction ana priority 7
  read weather@0
  write sheet Ana's draft
  end
  transaction ben priority 5
  write call/mara 07:00
  write sheet Ben's draft
  end
  transaction di
  write call/mara 09:00
  write weather rain
  end
  transaction cy priority 9
  write sheet Cy's draft
  end
  transaction ivy priority 5
  read call/noor@0
  write call/noor 06:00
  end
  transaction jo
  write call/noor 08:15
  end
  """

// Together these print all that a database holds.
pub const views: [Text] = ["show db", "preview db", "report db"]

// Runs a test's commands on a simulated machine that has the real main, and these files.
pub fn with_files(files: [(Str, [u8])], scene: fn()) {
  scenarios.run(main, autostart: false, files: files, scene)
}

// The machine has those scripts, and an empty database in db.
pub fn with_database(scene: fn()) {
  with_files(scripts, () => {
    expect output_of("init db") == "The database is ready.\n"
    scene()
  })
}

// Like `with_database`, but db starts with these files.
pub fn with_saved_database(files: [(Str, [u8])], scene: fn()) {
  with_files(scripts, () => {
    for (name, contents) in files { scenarios.write_file("db/{name}", contents) }
    scene()
  })
}

// Commits a long record, and leaves a cycle in the open batch. A commit then only adds to the log,
// unless cy's script is submitted too, which deletes that record.
pub fn with_open_cycle(scene: fn()) {
  with_database(() => {
    _ = output_of("submit db", "transaction setup\nwrite long {"x".repeat(600)}\nend")
    _ = output_of("commit db")
    _ = output_of("submit db ana")
    _ = output_of("submit db ben")
    scene()
  })
}

// The command has to succeed.
pub fn output_of(arguments: Str, input: Str = "") -> Text {
  outcome = run_command(arguments, input: input)
  expect outcome.exit_code == 0 and outcome.stderr == ""
  outcome.stdout
}

// Commits that many batches to db. The long record keeps one log in use, and "Batch 1" is the
// start of "Batch 10".
pub fn commit_batches(count: Size) {
  for number in 1..=count {
    value = "x".repeat(if number == 1 { 5000 } else { 1 })
    _ = output_of("submit db", "transaction t{number}\nwrite k{number} {value}\nend")
    _ = output_of("commit db")
  }
}

pub fn files_in(folder: Str) -> Map<Text, List<u8>> {
  scenarios.main_host().edit_disk(disk => {
    Map.of_pairs(disk.files.filter_map((path, contents) => {
      (copy try path.strip_prefix("{folder}/"), copy contents)
    }))
  })
}

pub fn failure(exit_code: u8, message: Str) -> CommandResult {
  CommandResult { exit_code, stderr: "reorder: {message}\n" }
}

pub fn no_database() -> CommandResult {
  failure(2, "there's no database there, and `init` makes one")
}

pub fn damaged(file: Str) -> CommandResult {
  failure(2, "the database's file {file} is damaged or missing")
}

pub fn name_taken(name: Str) -> CommandResult {
  failure(1, "the open batch has a different transaction named {name}")
}

pub fn not_in_batch(name: Str) -> CommandResult {
  failure(1, "the open batch has no transaction named {name}")
}

pub fn odd_space(line_number: Int, code: Str) -> CommandResult {
  failure(1, "line {line_number}: a name or a key can't have the odd space {code}")
}

// No command gets this far, which is checked so that no operation is left out.
const operation_limit = 80

// Runs the test once for each of the command's file operations, from the `first` on, and pauses the
// command before that one while `interrupt` runs. It also tries letting the command finish. Returns
// the command's result, and whether it was interrupted.
pub fn interrupt_at_each_operation<T>(
  command: concurrent fn() -> T,
  interrupt: concurrent fn(Int),
  first: Int = 1,
) -> (T, Bool) {
  operation = each(first..=operation_limit)

  // The pause is short, since a long wait for the lock would print a notice.
  (outcome, interruption) = sim.pause_at_file_operation(operation, 1s, command, interrupt)
  if operation == operation_limit { expect interruption is none }
  (outcome, interruption is not none)
}

pub fn kill_commit_at_each_operation() {
  _ = interrupt_at_each_operation(() => run_command("commit db"), process => sim.kill(process))
}
