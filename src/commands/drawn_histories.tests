// Takes drawn histories (src/histories.tests) through both the commands and the model.
import random { Rng }
import server/scenarios { CommandResult, run_command }
import ../histories { Step }
import ../main { failure, name_taken, not_in_batch, odd_space, output_of, with_database }
import ../model { Model }

// Takes the step in both the program and the model. `reports` has what each commit printed.
fn take_step(edit rng: Rng, edit model: Model, edit reports: List<Text>, step: Step) {
  number = model.past.size + 1
  match step {
    :submit(requests) => {
      receipts = requests.map(request => "{request.name} is in batch {number}.\n")
      expected = match model.submit(requests) {
        some(name) => name_taken(name)
        none => CommandResult { stdout: receipts.join("") }
      }

      text = histories.script_text(edit rng, requests)
      expect run_command("submit db", input: text) == expected
    }
    :submit_cut_short(requests) => {
      text = histories.script_text(edit rng, requests) + "transaction cut"
      expect run_command("submit db", input: text)
        == failure(1, "line {text.lines().size}: this transaction has no `end`")
    }
    :submit_pasted(requests) => {
      text = histories.script_text(edit rng, requests) + "transaction pasted\ndelete a\u{a0}\nend"
      expect run_command("submit db", input: text) == odd_space(text.lines().size - 1, "U+00A0")
    }
    :withdraw(names) => {
      var receipts = List<Text>()
      for name in names {
        _ = receipts.push_unique("{name} is withdrawn from batch {number}.\n")
      }

      expected = match model.withdraw(names) {
        some(name) => not_in_batch(name)
        none => CommandResult { stdout: receipts.join("") }
      }

      expect run_command("withdraw db {names.join(" ")}") == expected
    }
    :preview =>
      model.expect_report("Batch {number}, if it's committed now", output_of("preview db"))
    :commit if model.open.is_empty() => {
      expect output_of("commit db") == "Batch {number} is empty, so there's nothing to commit.\n"
    }
    :commit => {
      printed = output_of("commit db")
      model.expect_report("Batch {number}", printed)
      model.commit()
      reports.push(printed)
    }
    :init => { expect output_of("init db") == "The database is ready.\n" }
    :power_cut => scenarios.power_loss()
  }
}

fn listing(model: Model, keys: [Text]) -> Text {
  lines = keys.map(key => match model.record(key) {
    some((version, value)) => "{key}@{version} {value}\n"
    none => "{key}@0\n"
  })

  lines.join("")
}

// `listed` has the records that were printed under each stamp so far, which must never differ.
fn expect_groups(model: Model, edit listed: Map<Text, Text>) {
  var expected = ""
  for group in histories.groups {
    heading = "{group}@{model.stamp(group)}\n"
    records = model.keys_in(group).map(key => "  {listing(model, [key])}").join("")
    expect listed.get_or_insert(heading, records) == records
    expected.add(heading + records)
  }

  expect output_of("list db {histories.groups.join(" ")}") == expected
}

// Returns all that its commits printed.
fn follow_history(seed: u32, step_count: Size) -> Text {
  var rng = random.new(seed), model = Model.new(), reports = List<Text>()
  var listed = Map<Text, Text>()
  for _ in 0..step_count {
    step = histories.next_step(edit rng, model)
    take_step(edit rng, edit model, edit reports, step)
    existing = histories.keys.filter(key => model.record(key) is not none)
    expect output_of("show db") == listing(model, existing.sorted())
    if step is :commit { expect_groups(model, edit listed) }
  }

  take_step(edit rng, edit model, edit reports, :commit)
  expect output_of("show db {histories.keys.join(" ")}") == listing(model, histories.keys)
  for at, printed in reports { expect output_of("report db {at + 1}") == printed }
  reports.join("")
}

test "the commands match the model through a drawn history" (seed: u32) with scenarios {
  with_database(() => { _ = follow_history(seed, 50) })
}

// This also shows that the draws aren't so tame that the model has nothing to catch.
test "a long history matches too, and has long cycles, stale reads and retries" with scenarios {
  with_database(() => {
    printed = follow_history(each(1, 2, 3), 500)
    expect printed.lines().any(line => line.count(" -> ") >= 5)
    expect printed.lines().any(line => line.contains("is stale") and line.ends_with("@0"))
    expect printed.contains("is stale: it scanned") and printed.contains(") scanned ")
    for part in ["Batch 50", "+ 2 past rejections", "(first-come would reject it)"] {
      expect printed.contains(part)
    }
  })
}
