// These tests run the real main on a simulated machine.
import server/scenarios { CommandResult, run_command, write_file }
import ./model { Plan }

const payday = `
  batch payday
  txn open { set balance[1] = 100  set payee = 1 }
  txn choose { set payee = payee + 1 }
  txn pay { set balance[1] = balance[1] - 30  set balance[payee] = 30 }
  txn overdraw { if balance[1] < 80 { abort "too little" } set balance[1] = 0 }
  `

const after_payday = "balance[1] = 70\nbalance[2] = 30\npayee = 2\n"

fn with_tool(scene: fn()) {
  scenarios.run(main, autostart: false, files: [("payday", payday)], scene)
}

fn refused(exit_code: Int, message: Str) -> CommandResult {
  CommandResult { exit_code, stderr: "speculate: {message}\n" }
}

fn listing(records: Map<Text, Int>) -> Text {
  records.keys().sorted().map(key => "{key} = {records[key]}\n").join("")
}

type Few = Int where 1 <= it <= 5

test "what's stored is the model's result" (plan: Plan, workers: Few, group: Few, seed: u8)
    with scenarios {
  history = model.history_of(plan)
  with_tool(() => {
    write_file("generated", model.source_of(plan))
    ran = run_command("run db generated --workers {workers} --commit-every {group} --seed {seed}")
    expect ran.exit_code == if history.size == plan.size + 2 { 0 } else { 1 }
    expect run_command("show db") == CommandResult { stdout: listing(history[history.size - 1]) }
  })
}

test "a run reports its reruns, aborts and commits" with scenarios {
  with_tool(() => {
    expect run_command("run db payday --workers 2 --commit-every 2") == CommandResult {
      stdout: """
        committed 2 of 4
        rerun #4 overdraw on w1: it read balance[1] = 100 from #1 open, but validation found balance[1] = 70 from #3 pay
        abort #4 overdraw: too little
        committed 4 of 4
        batch payday: 3 applied, 1 aborted, 1 rerun, 0 pauses

        """,
    }

    expect run_command("show db") == CommandResult { stdout: after_payday }
    expect run_command("show db payee x")
      == CommandResult { ..refused(1, "there's no record x"), stdout: "payee = 2\n" }
  })
}

test "a real error stops the batch, and keeps only what came before it" with scenarios {
  with_tool(() => {
    write_file("bad", `batch bad txn a { set n = 0 } txn b { set m = 1 / n } txn c { set n = 1 }`)
    ran = run_command("run db bad")
    expect ran.exit_code == 1 and ran.stderr == "speculate: #2 b failed: line 1: division by zero\n"
    expect run_command("show db") == CommandResult { stdout: "n = 0\n" }
  })
}

test "bad input and a bad store have their own exit codes" with scenarios {
  with_tool(() => {
    write_file("typo", "batch b\ntxn t \{ set n 1 }")
    expect run_command("run db typo") == refused(2, "typo:2:15: expected `=`")
    expect run_command("run db absent") == refused(2, "absent: no such file or folder")
    expect run_command("run db payday --workers 0").exit_code == 2
    expect run_command("show db") == refused(3, "db/: no such file or folder")

    write_file("other/store", "something else")
    expect run_command("run other payday") == refused(3, "the store is damaged at byte 0")
  })
}

test "a batch that's run again changes nothing" with scenarios {
  with_tool(() => {
    expect run_command("run db payday").exit_code == 0
    expect run_command("run db payday") == CommandResult {
      stdout: "already committed 4 of 4\nbatch payday: 0 applied, 0 aborted, 0 reruns, 0 pauses\n",
    }

    expect run_command("show db").stdout == after_payday
  })
}

test "a batch that failed holds others up, and goes on once it's mended or cut short"
    with scenarios {
  (rest, result) = each((`txn b { set n = n + 1 }`, "n = 2\n"), ("", "n = 1\n"))
  opening = `batch bad txn a { set n = 1 + exists n }`
  with_tool(() => {
    write_file("bad", opening + ` txn b { fail "oops" }`)
    expect run_command("run db bad").exit_code == 1
    expect run_command("run db payday")
      == refused(2, "batch payday can't run: batch bad has to be finished or abandoned first")

    write_file("bad", "{opening} {rest}")
    expect run_command("run db bad").exit_code == 0
    expect run_command("show db").stdout == result
    expect run_command("run db payday").exit_code == 0
  })
}

test "an abandoned batch keeps its prefix, and lets others run" with scenarios {
  with_tool(() => {
    write_file("bad", `batch bad txn a { set n = 1 } txn b { fail "oops" }`)
    expect run_command("run db bad").exit_code == 1
    expect run_command("status db").stdout == "bad: unfinished, committed 1 of 2\n"
    expect run_command("abandon db bad")
      == CommandResult { stdout: "bad: abandoned, committed 1 of 2\n" }

    expect run_command("run db bad")
      == refused(2, "batch bad can't run: it was abandoned, so its name can't be used again")
    expect run_command("run db payday").exit_code == 0
    expect run_command("show db n").stdout == "n = 1\n"
    expect run_command("status db").stdout
      == "bad: abandoned, committed 1 of 2\npayday: complete, committed 4 of 4\n"

    expect run_command("abandon db payday") == refused(2, "batch payday is already complete")
    expect run_command("abandon db x") == refused(2, "batch x has committed nothing here")
  })
}
