// These tests run the real main on a simulated machine, and follow a batch from its first run to
// its end. The other subjects each have a file in end_to_end/, and share the helpers here.
import server/scenarios { CommandResult, run_command, write_file }

const payday = `
  batch payday
  txn open { set balance[1] = 100  set payee = 1 }
  txn choose { set payee = payee + 1 }
  txn pay { set balance[1] = balance[1] - 30  set balance[payee] = 30 }
  txn overdraw { if balance[1] < 80 { abort "too little" } set balance[1] = 0 }
  `

pub const after_payday = "balance[1] = 70\nbalance[2] = 30\npayee = 2\n"

pub fn with_tool(scene: fn()) {
  scenarios.run(main, autostart: false, files: [("payday", payday)], scene)
}

pub fn refused(exit_code: Int, message: Str) -> CommandResult {
  CommandResult { exit_code, stderr: "speculate: {message}\n" }
}

// Runs a batch under a schedule, whose steps are separated by commas.
pub fn run_scheduled(source: Str, steps: Str, options: Str = "") -> CommandResult {
  write_file("given", source)
  write_file("schedule", steps.replace(",", "\n"))
  run_command("run db given --schedule schedule {options}".trim())
}

test "a run reports its reruns, aborts and commits" with scenarios {
  with_tool(() => {
    expect run_command("run db payday --workers 2 --commit-every 2") == CommandResult {
      stdout: """
        committed 2 of 4
        rerun #4 overdraw on w1: it read balance[1] = 100 from #1 open, but validation found balance[1] = 70 from #3 pay
        abort #4 overdraw: too little
        committed 4 of 4
        batch payday: 3 applied, 1 aborted, 1 rerun, 0 pauses

        """,
    }

    expect run_command("show db") == CommandResult { stdout: after_payday }
    expect run_command("show db payee x")
      == CommandResult { ..refused(1, "there's no record x"), stdout: "payee = 2\n" }
  })
}

test "an empty batch is complete at once" with scenarios {
  with_tool(() => {
    write_file("empty", "batch empty")
    expect run_command("run db empty").exit_code == 0
    expect run_command("status db").stdout == "empty: complete, committed 0 of 0\n"
  })
}

test "a batch that's run again changes nothing" with scenarios {
  with_tool(() => {
    expect run_command("run db payday").exit_code == 0
    expect run_command("run db payday") == CommandResult {
      stdout: "already committed 4 of 4\nbatch payday: 0 applied, 0 aborted, 0 reruns, 0 pauses\n",
    }

    write_file("edited", payday.replace("30", "40"))
    expect run_command("run db edited")
      == refused(2, "batch payday can't run: a different batch was completed under that name")
    expect run_command("show db").stdout == after_payday
  })
}

test "a real error stops the batch, and keeps only what came before it" with scenarios {
  with_tool(() => {
    write_file("bad", `batch bad txn a { set n = 0 } txn b { set m = 1 / n } txn c { set n = 1 }`)
    ran = run_command("run db bad")
    expect ran.exit_code == 1 and ran.stderr == "speculate: #2 b failed: line 1: division by zero\n"
    expect run_command("show db") == CommandResult { stdout: "n = 0\n" }
  })
}

test "a batch whose first transaction fails leaves no trace" with scenarios {
  with_tool(() => {
    write_file("huge", `batch huge txn a { set n = 9223372036854775807 + 1 }`)
    expect run_command("run db huge").stderr
      == "speculate: #1 a failed: line 1: a result doesn't fit in 64 bits\n"
    expect run_command("status db") == CommandResult {}
  })
}

test "a batch that failed holds others up, and goes on once it's mended or cut short"
    with scenarios {
  (rest, result) = each((`txn b { set n = n + 1 }`, "n = 2\n"), ("", "n = 1\n"))
  opening = `batch bad txn a { set n = 1 + exists n }`
  with_tool(() => {
    write_file("bad", opening + ` txn b { fail "oops" }`)
    expect run_command("run db bad").exit_code == 1
    expect run_command("run db payday")
      == refused(2, "batch payday can't run: batch bad has to be finished or abandoned first")

    write_file("bad", "{opening.replace("+", "-")} {rest}")
    expect run_command("run db bad") == refused(
      2,
      "batch bad can't run: it has changed at or before #1, which is already committed",
    )

    write_file("bad", "{opening} {rest}")
    expect run_command("run db bad").exit_code == 0
    expect run_command("show db").stdout == result
    expect run_command("run db payday").exit_code == 0
  })
}

test "an abandoned batch keeps its prefix, and lets others run" with scenarios {
  with_tool(() => {
    write_file("bad", `batch bad txn a { set n = 1 } txn b { fail "oops" }`)
    expect run_command("run db bad").exit_code == 1
    expect run_command("status db").stdout == "bad: unfinished, committed 1 of 2\n"
    expect run_command("abandon db bad")
      == CommandResult { stdout: "bad: abandoned, committed 1 of 2\n" }

    expect run_command("run db bad")
      == refused(2, "batch bad can't run: it was abandoned, so its name can't be used again")
    expect run_command("run db payday").exit_code == 0
    expect run_command("show db n").stdout == "n = 1\n"
    expect run_command("status db").stdout
      == "bad: abandoned, committed 1 of 2\npayday: complete, committed 4 of 4\n"

    expect run_command("abandon db payday") == refused(2, "batch payday is already complete")
    expect run_command("abandon db x") == refused(2, "batch x has committed nothing here")
  })
}

test "a batch holds others up from its stop, through its error, until it's abandoned"
    with scenarios {
  shop = `
    batch shop
    txn open { set stock = 5 }
    txn sell { set stock = stock - 2 }
    txn share { set each = 12 / (stock - 3) }
    txn close { set closed = 1 }
    `
  items = `
    batch items
    txn open {
      if stock != 3 or exists closed { fail "wrong" }
      set term = 9223372036854775807
      for i in 1..5000 { set item[i] = 1 }
    }
    `
  steps = "w1 step, w1 start open, w1 start sell, w2 validate sell, w1 finish, commit, "
    + "w2 run sell, stop"
  with_tool(() => {
    expect run_scheduled(shop, steps) == CommandResult {
      ..refused(4, "stopped by line 8 of the schedule"),
      stdout: """
        skip line 1: w1 has no transaction
        skip line 3: w1 is busy
        skip line 4: the transaction hasn't begun
        committed 1 of 4

        """,
    }

    write_file("items", items)
    expect run_command("run db items")
      == refused(2, "batch items can't run: batch shop has to be finished or abandoned first")

    write_file("shop", shop)
    expect run_command("run db shop --workers 1") == CommandResult {
      ..refused(1, "#3 share failed: line 4: division by zero"),
      stdout: """
        already committed 1 of 4
        committed 2 of 4
        batch shop: 1 applied, 0 aborted, 0 reruns, 0 pauses

        """,
    }

    expect run_command("abandon db shop")
      == CommandResult { stdout: "shop: abandoned, committed 2 of 4\n" }
    expect run_command("run db items") == CommandResult {
      stdout: "committed 1 of 1\nbatch items: 1 applied, 0 aborted, 0 reruns, 0 pauses\n",
    }
  })
}
