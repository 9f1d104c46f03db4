// The `reorder` command. Each subcommand returns its output, which is only printed once the
// database has been saved and unlocked.
import cli
import file_details
import io
import system
import ./database { NameTaken }
import ./groups { Groups }
import ./planner
import ./report
import ./rules
import ./script
import ./storage { Store }
import ./transactions { Record, has_name, has_request }

// Collects transactions into batches, and commits each batch in an order that saves those it can.
data Options { command: Command }

type Command =
  | init(database: cli.File)                    // make an empty database in this folder
  | submit(database: cli.File, Submit)          // add a script's transactions to the open batch
  | withdraw(database: cli.File, names: Names)  // take these transactions out of the open batch
  | preview(database: cli.File)                 // print what a commit would do now
  | commit(database: cli.File)                  // order and commit the open batch
  | report(database: cli.File, Report)          // print again what a commit printed
  | show(database: cli.File, keys: List<Text>)  // print these records, or all, as KEY@VERSION VALUE
  | list(database: cli.File, groups: Names)     // print these groups, with their stamps and records

type Names = List<Text> where it.size > 0

data Submit {
  script: cli.File?,  // standard input if it's left out
}

data Report {
  batch: Int?,  // the latest if it's left out
}

Options is cli.Cli { command as "COMMAND" }
Submit is cli.Cli { script as "SCRIPT" }
Report is cli.Cli { batch as "BATCH" }

// No command, now or later, commits an order unless it's from a plan that keeps the rules for the
// very records and batch that it's applied to.
claim before Store.save(store, change) {
  if change is :committed(order) {
    last planner.choose returned plan
      and plan.order == order
      and rules.is_sound(store.database.records, store.database.batch, plan)
  }
}

// Nor does one add a transaction whose name is taken, or whose count of rejections is wrong.
claim before Store.save(store, change) {
  if change is :submitted(added) { store.database.could_join(added) }
}

// There's no way to write a file that goes around those rules: only these functions of
// src/storage.stet may change one. What they do inside is left to the two claims that follow.
claim never uses files except [
  files.read,
  storage.create,
  storage.find,
  storage.read,
  Store.open,
  Store.save,
  Store.save_report,
]

// A command opens just one folder.
claim before io.Folder.open_to_edit(_) { not (io.Folder.open_to_edit returned _) }

// The list above says who may change files. This one says how, and binds src/storage.stet too: only
// through that open folder, and never by a path, which may have come to name another database. A
// path is used just to read the script, and to make or open the folder.
claim never uses files except [
  io.reader_or_stdin,
  io.Reader.each_line,
  io.make_folders,
  io.Folder.open_to_edit,
  io.Folder.exists,
  io.Folder.lock,
  io.Folder.make_folders,
  io.Folder.open,
  io.Folder.open_to_write,
  io.Folder.read,
  io.Folder.remove,
  io.Folder.save,
  io.Folder.sync,
  io.File.read_exact,
  io.File.resize,
  io.File.sync,
  io.File.write_at,
  file_details.metadata_in,
]

// No folder is made, and no file is replaced, in the quick way that a power cut could undo.
claim before io.make_folders(_, is_durable) { is_durable }
claim before io.Folder.make_folders(durable: is_durable) { is_durable }
claim before io.Folder.save(durable: is_durable) { is_durable }

// Every command waits its turn. Holders of a shared lock can overlap without end, and so keep out
// whoever wants to save a change.
claim before io.Folder.lock(shared: is_shared) { not is_shared }

data BadKey { key: Text }
data BadGroup { group: Text }
data NotCommitted {}
data NotInBatch { name: Text }

fn init(folder: Path) -> Text {
  storage.create(folder)
  "The database is ready.\n"
}

fn submit(folder: Path, script_path: Path?) -> Text {
  // A receipt is only given once each request is in the open batch, or has been saved to it.
  claim if succeeds {
    last script.Parser.finish returned parsed
      and any Store.open returned opened {
        every sent in parsed.transactions {
          has_request(opened.database.batch, sent)
            or (last Store.save(_, change) returned _
              and change is :submitted(added)
              and has_request(added, sent))
        }
      }
  }

  // It never commits, and adds nothing that wasn't in the script.
  claim before Store.save(_, change) {
    last script.Parser.finish returned parsed
      and change is :submitted(added)
      and every member in added { has_request(parsed.transactions, member) }
  }

  // Its odd spaces have been judged against the very records that it's saved beside.
  claim before Store.save(saver, _) {
    last script.Parser.finish returned parsed and every odd in parsed.odd_spaces {
      odd.key is some(key) and saver.database.records.has(key)
    }
  }

  // A script that's refused saves nothing, and any other is saved in one change, under one lock.
  claim if fails script.Mistake or fails script.OddSpace or fails NameTaken {
    Store.save never called
  }

  claim Store.open.calls.size <= 1 and Store.save.calls.size <= 1

  // The folder may be replaced while a slow script arrives, so it's found now. If that fails, it's
  // tried again below, since a mistake in the script is reported first.
  found: io.Folder? = storage.find(folder) catch _ { none }

  // The script is read before the lock is taken, so that a slow pipe keeps nobody else waiting.
  var parser = script.Parser.new()
  io.reader_or_stdin(script_path).each_line(line => parser.add_line(line))
  given = parser.finish()

  store = Store.open(found else storage.find(folder))
  given.check_spaces(store.database.records)
  submitted = take given.transactions
  number = store.database.open_batch_number()
  receipt = submitted.map(transaction => "{transaction.name} is in batch {number}.\n").join("")
  newcomers = store.database.newcomers(submitted)
  if not newcomers.is_empty() { store.save(:submitted(newcomers)) }
  receipt
}

fn withdraw(folder: Path, names: [Text]) -> Text {
  // A receipt is only given once the withdrawal of every name has been saved.
  claim if succeeds {
    last Store.save(_, change) returned _
      and change is :withdrawn(gone)
      and every name in names { gone.has(name) }
  }

  // It saves no other change, and takes out nobody else.
  claim before Store.save(_, change) {
    change is :withdrawn(gone) and every name in gone { names.has(name) }
  }

  // It's refused just when a name isn't in the open batch, and then it saves nothing.
  claim every Store.open returned opened {
    (fails NotInBatch) == any name in names { not has_name(opened.database.batch, name) }
  }

  claim if fails NotInBatch { Store.save never called }
  claim Store.open.calls.size <= 1 and Store.save.calls.size <= 1

  // It's the way out of a batch that's too large to plan or explain.
  claim planner.choose never called and report.describe never called

  store = Store.open(storage.find(folder))
  if store.database.first_absent(names) is some(name) { fail NotInBatch { name } }

  number = store.database.open_batch_number()
  leaving = Set.of(names)
  receipt = leaving.map(name => "{name} is withdrawn from batch {number}.\n").join("")
  store.save(:withdrawn(leaving))
  receipt
}

fn preview(folder: Path) -> Text {
  state = storage.read(storage.find(folder))
  plan = planner.choose(state.records, state.batch)
  title = "Batch {state.open_batch_number()}, if it's committed now"
  report.describe(title, state.records, state.batch, plan)
}

fn commit(folder: Path) -> Text {
  // Before an order is committed, the report on that very plan has been kept.
  claim before Store.save(saver, change) {
    last planner.choose returned chosen
      and change == :committed(chosen.order)
      and last Store.save_report(_, kept) returned _
      and kept == report.describe(
        "Batch {saver.database.batches_committed + 1}",
        saver.database.records,
        saver.database.batch,
        chosen,
      )
  }

  // Unless the batch is empty, it only returns once the commit is saved, and returns that report.
  claim if succeeds {
    (any Store.open returned opened { opened.database.batch.is_empty() })
      or (Store.save returned _ and last Store.save_report(_, kept) returned _ and result == kept)
  }

  store = Store.open(storage.find(folder))
  state = store.database
  number = state.open_batch_number()
  if state.batch.is_empty() {
    return "Batch {number} is empty, so there's nothing to commit.\n"
  }

  plan = planner.choose(state.records, state.batch)
  text = report.describe("Batch {number}", state.records, state.batch, plan)
  store.save_report(text)
  store.save(:committed(plan.order))
  text
}

fn show(folder: Path, keys: [Text]) -> Text {
  if keys.first_where(key => not script.is_key(key)) is some(key) { fail BadKey { key } }

  state = storage.read(storage.find(folder))
  var output = ""
  for key in if keys.is_empty() { state.records.keys().sorted() } else { copy keys } {
    match state.records.get(key) {
      some(record) => add_record(edit output, key, record)
      none => output.add("{key}@0\n")
    }
  }

  output
}

fn list(folder: Path, names: [Text]) -> Text {
  var wanted = Groups.new()
  for group in names {
    if not script.is_group(group) { fail BadGroup { group } }
    wanted.add(group)
  }

  state = storage.read(storage.find(folder))
  stamps = wanted.stamps(state.records)
  contents = wanted.contents(state.records)
  var output = ""
  for group in names {
    output.add("{group}@{stamps[group].text()}\n")
    for key in contents[group] {
      output.add("  ")
      add_record(edit output, key, state.records[key])
    }
  }

  output
}

fn add_record(edit output: Text, key: Str, record: Record) {
  output.add("{key}@{record.version} {record.value}\n")
}

fn run(command: Command) -> Text {
  claim if command is not :submit(_, _) | :withdraw(_, _) | :commit(_) { Store.save never called }
  claim if succeeds and command is :submit(_, _) { last submit returned text and result == text }
  claim if succeeds and command is :withdraw(_, _) {
    last withdraw returned text and result == text
  }

  claim if succeeds and command is :commit(_) { last commit returned text and result == text }

  match command {
    :init(folder) => init(folder.path())
    :submit(folder, options) => submit(folder.path(), options.script?.path())
    :withdraw(folder, names) => withdraw(folder.path(), names)
    :preview(folder) => preview(folder.path())
    :commit(folder) => commit(folder.path())
    :report(folder, options) => storage.read_report(storage.find(folder.path()), options.batch)
      else fail NotCommitted {}
    :show(folder, keys) => show(folder.path(), keys)
    :list(folder, names) => list(folder.path(), names)
  }
}

const refused: u8 = 1
const cannot_use_files: u8 = 2
const output_lost: u8 = 3

fn stop(exit_code: u8, message: Str) -> u8 {
  io.report(exit_code, "reorder: {system.unquoted_line(message)}")
}

fn main() -> u8 {
  // Nothing is confirmed early. Apart from help, it only prints what a finished command returned.
  claim before io.write_stdout(printed) { last run returned text and printed == text.bytes }
  claim never uses Stdout except [io.write_stdout, cli.read, cli.report]

  options = cli.read<Options>("reorder") catch e { return cli.report(e) }
  output = run(options.command) catch e {
    return match e {
      script.Mistake(mistake) =>
        stop(refused, "line {mistake.line_number}: {mistake.problem.message}")
      script.OddSpace(odd) => {
        code = "U+{Int(odd.character).hex(4).upper_ascii()}"
        stop(refused, "line {odd.line_number}: a name or a key can't have the odd space {code}")
      }
      NameTaken(taken) =>
        stop(refused, "the open batch has a different transaction named {taken.name}")
      NotInBatch(absent) => stop(refused, "the open batch has no transaction named {absent.name}")
      BadKey(bad) => stop(refused, "\"{bad.key}\" isn't a key, which is one word with no @")
      BadGroup(bad) =>
        stop(refused, "\"{bad.group}\" isn't a group, which is like a key and ends with /")
      NotCommitted(_) => stop(refused, "that batch hasn't been committed")
      storage.Fault(:no_database) =>
        stop(cannot_use_files, "there's no database there, and `init` makes one")
      storage.Fault(:damaged(file)) =>
        stop(cannot_use_files, "the database's file {file} is damaged or missing")
      storage.Fault(:old_head(file)) =>
        stop(cannot_use_files, "the database is damaged, since its head is older than {file}")
      storage.Fault(:unconfirmed(cause)) =>
        stop(cannot_use_files, "{cause}, so the change may or may not have been saved")
      io.Error(problem) => stop(cannot_use_files, "{problem}")
    }
  }

  io.write_stdout(output) catch e {
    return stop(output_lost, "the command was carried out, but its output was lost: {e}")
  }

  0
}
