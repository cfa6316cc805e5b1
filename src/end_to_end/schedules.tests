// What a schedule's steps bring about.
import server/scenarios { CommandResult, run_command, write_file }
import ../main { after_payday, refused, with_tool }

const example_accounts: [u8] = embed "../../examples/accounts.batch"
const example_payday: [u8] = embed "../../examples/payday.batch"
const example_schedule: [u8] = embed "../../examples/payday.schedule"
const example_trace: [u8] = embed "../../examples/payday.trace"

test "a schedule brings about an abandoned write, a pause and a dropped error" with scenarios {
  with_tool(() => {
    write_file("accounts", example_accounts)
    write_file("payday", example_payday)
    write_file("schedule", example_schedule)
    expect run_command("run db accounts").exit_code == 0
    expect run_command("run db payday --schedule schedule --trace")
      == CommandResult { stdout: example_trace.utf8_lossy() }
    expect run_command("show db").stdout
      == "balance[1] = 0\nbalance[2] = 30\nbonus = 20\npayee = 2\nstaff = 3\n"
  })
}

test "a stop keeps only what was committed, and steps for that part are then skipped"
    with scenarios {
  with_tool(() => {
    write_file("first", "w1 run open\nw2 run pay\ncommit\nw1 run choose\nstop\n")
    expect run_command("run db payday --schedule first") == CommandResult {
      ..refused(4, "stopped by line 5 of the schedule"),
      stdout: "committed 1 of 4\n",
    }

    expect run_command("show db").stdout == "balance[1] = 100\npayee = 1\n"

    write_file("second", "w1 run open\nw1 step\n")
    expect run_command("run db payday --schedule second").stdout.starts_with("""
      already committed 1 of 4
      skip line 1: the transaction is final
      skip line 2: w1 has no transaction
      """)
    expect run_command("show db").stdout == after_payday
  })
}

test "the rest of a schedule is ignored once the batch is complete or has failed" with scenarios {
  (body, exit_code) = each(("set n = 1", 0), (`fail "oops"`, 1))
  with_tool(() => {
    write_file("one", "batch one txn a \{ {body} }")
    write_file("schedule", "w1 run a\ncommit\nstop\n")
    expect run_command("run db one --schedule schedule").exit_code == exit_code
  })
}
