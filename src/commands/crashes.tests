// A kill, a power cut or a disk error leaves a change whole or absent.
import server/scenarios { check_all_or_nothing, run_command }
import ../main {
  kill_commit_at_each_operation, not_in_batch, output_of, views, with_database, with_files,
  with_open_cycle,
}

fn log_in_use() -> Text {
  if scenarios.read_file_bytes("db/log.0") is none { "log.1" } else { "log.0" }
}

test "a change that the disk refuses gets no receipt, and can be sent again" with scenarios {
  with_database(() => {
    scenarios.set_disk_fault(:full)
    outcome = run_command("submit db ana")
    expect outcome.exit_code == 2 and outcome.stdout == ""
    expect outcome.stderr.ends_with(", so the change may or may not have been saved\n")

    scenarios.set_disk_fault(:ok)
    expect output_of("submit db ana") == "ana is in batch 1.\n"
    expect output_of("commit db").starts_with("Batch 1: 1 accepted, 0 rejected.")
  })
}

test "the crash tests below reach both ways of saving a commit" with scenarios {
  deletes_long_record = each(false, true)
  with_open_cycle(() => {
    if deletes_long_record { _ = output_of("submit db cy") }
    before = log_in_use()
    _ = output_of("commit db")
    expect (log_in_use() != before) == deletes_long_record
  })
}

test "whatever fails, `init` makes a whole database or none" with scenarios {
  with_files([], () => check_all_or_nothing("init db", reads: views))
}

test "whatever fails, the first script is submitted or it isn't" with scenarios {
  with_database(() => check_all_or_nothing("submit db ana", reads: views))
}

test "whatever fails, a later script is submitted or it isn't" with scenarios {
  with_open_cycle(() => check_all_or_nothing("submit db cy", reads: views))
}

test "whatever fails, a commit that adds to the log is all or nothing" with scenarios {
  with_open_cycle(() => check_all_or_nothing("commit db", reads: views))
}

test "whatever fails, a commit that starts a new log is all or nothing" with scenarios {
  with_open_cycle(() => {
    _ = output_of("submit db cy")
    check_all_or_nothing("commit db", reads: views)
  })
}

test "whatever fails, a withdrawal takes out everyone it names or nobody" with scenarios {
  with_open_cycle(() => {
    _ = output_of("submit db cy")
    check_all_or_nothing("withdraw db ben cy", reads: views)
  })
}

test "a commit that's killed at any point can't bring back a later withdrawal" with scenarios {
  with_open_cycle(() => {
    kill_commit_at_each_operation()
    withdrawal = run_command("withdraw db ben")
    scenarios.power_loss()
    _ = output_of("commit db")
    if withdrawal.exit_code == 0 {
      expect output_of("show db a b") == "a@0\nb@2 by ana\n"
      expect not output_of("report db 2").contains("ben")
    } else {
      expect withdrawal == not_in_batch("ben")
      expect output_of("show db a b") == "a@2 by ben\nb@0\n"
    }
  })
}
