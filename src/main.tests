// These tests run the real main on a simulated machine, and so do those in end_to_end/.
import server/scenarios { CommandResult, run_command, write_file }
import ./framing

const payday = `
  batch payday
  txn open { set balance[1] = 100  set payee = 1 }
  txn choose { set payee = payee + 1 }
  txn pay { set balance[1] = balance[1] - 30  set balance[payee] = 30 }
  txn overdraw { if balance[1] < 80 { abort "too little" } set balance[1] = 0 }
  `

const after_payday = "balance[1] = 70\nbalance[2] = 30\npayee = 2\n"

pub fn with_tool(scene: fn()) {
  scenarios.run(main, autostart: false, files: [("payday", payday)], scene)
}

pub fn refused(exit_code: Int, message: Str) -> CommandResult {
  CommandResult { exit_code, stderr: "speculate: {message}\n" }
}

// Runs a batch under a schedule, whose steps are separated by commas.
pub fn run_scheduled(source: Str, steps: Str, options: Str = "") -> CommandResult {
  write_file("given", source)
  write_file("schedule", steps.replace(",", "\n"))
  run_command("run db given --schedule schedule {options}".trim())
}

test "a run reports its reruns, aborts and commits" with scenarios {
  with_tool(() => {
    expect run_command("run db payday --workers 2 --commit-every 2") == CommandResult {
      stdout: """
        committed 2 of 4
        rerun #4 overdraw on w1: it read balance[1] = 100 from #1 open, but validation found balance[1] = 70 from #3 pay
        abort #4 overdraw: too little
        committed 4 of 4
        batch payday: 3 applied, 1 aborted, 1 rerun, 0 pauses

        """,
    }

    expect run_command("show db") == CommandResult { stdout: after_payday }
    expect run_command("show db payee x")
      == CommandResult { ..refused(1, "there's no record x"), stdout: "payee = 2\n" }
  })
}

test "a real error stops the batch, and keeps only what came before it" with scenarios {
  with_tool(() => {
    write_file("bad", `batch bad txn a { set n = 0 } txn b { set m = 1 / n } txn c { set n = 1 }`)
    ran = run_command("run db bad")
    expect ran.exit_code == 1 and ran.stderr == "speculate: #2 b failed: line 1: division by zero\n"
    expect run_command("show db") == CommandResult { stdout: "n = 0\n" }
  })
}

test "bad input and a bad store have their own exit codes" with scenarios {
  with_tool(() => {
    write_file("typo", "batch b\ntxn t \{ set n 1 }")
    expect run_command("run db typo") == refused(2, "typo:2:15: expected `=`")
    expect run_command("run db absent") == refused(2, "absent: no such file or folder")
    expect run_command("run db payday --workers 0").exit_code == 2
    expect run_command("show db") == refused(3, "db/: no such file or folder")

    write_file("other/store", "something else")
    expect run_command("run other payday") == refused(3, "the store is damaged at byte 0")
    write_file("other/store", framing.new_file("something else").0)
    expect run_command("show other") == refused(3, "this version can't read the store")
  })
}

test "a batch that's run again changes nothing" with scenarios {
  with_tool(() => {
    expect run_command("run db payday").exit_code == 0
    expect run_command("run db payday") == CommandResult {
      stdout: "already committed 4 of 4\nbatch payday: 0 applied, 0 aborted, 0 reruns, 0 pauses\n",
    }

    write_file("edited", payday.replace("30", "40"))
    expect run_command("run db edited")
      == refused(2, "batch payday can't run: a different batch was completed under that name")
    expect run_command("show db").stdout == after_payday
  })
}

test "a batch that failed holds others up, and goes on once it's mended or cut short"
    with scenarios {
  (rest, result) = each((`txn b { set n = n + 1 }`, "n = 2\n"), ("", "n = 1\n"))
  opening = `batch bad txn a { set n = 1 + exists n }`
  with_tool(() => {
    write_file("bad", opening + ` txn b { fail "oops" }`)
    expect run_command("run db bad").exit_code == 1
    expect run_command("run db payday")
      == refused(2, "batch payday can't run: batch bad has to be finished or abandoned first")

    write_file("bad", "{opening.replace("+", "-")} {rest}")
    expect run_command("run db bad") == refused(
      2,
      "batch bad can't run: it has changed at or before #1, which is already committed",
    )

    write_file("bad", "{opening} {rest}")
    expect run_command("run db bad").exit_code == 0
    expect run_command("show db").stdout == result
    expect run_command("run db payday").exit_code == 0
  })
}

test "an abandoned batch keeps its prefix, and lets others run" with scenarios {
  with_tool(() => {
    write_file("bad", `batch bad txn a { set n = 1 } txn b { fail "oops" }`)
    expect run_command("run db bad").exit_code == 1
    expect run_command("status db").stdout == "bad: unfinished, committed 1 of 2\n"
    expect run_command("abandon db bad")
      == CommandResult { stdout: "bad: abandoned, committed 1 of 2\n" }

    expect run_command("run db bad")
      == refused(2, "batch bad can't run: it was abandoned, so its name can't be used again")
    expect run_command("run db payday").exit_code == 0
    expect run_command("show db n").stdout == "n = 1\n"
    expect run_command("status db").stdout
      == "bad: abandoned, committed 1 of 2\npayday: complete, committed 4 of 4\n"

    expect run_command("abandon db payday") == refused(2, "batch payday is already complete")
    expect run_command("abandon db x") == refused(2, "batch x has committed nothing here")
  })
}

const example_accounts: [u8] = embed "../examples/accounts.batch"
const example_payday: [u8] = embed "../examples/payday.batch"
const example_schedule: [u8] = embed "../examples/payday.schedule"
const example_trace: [u8] = embed "../examples/payday.trace"

test "a schedule brings about an abandoned write, a pause and a dropped error" with scenarios {
  with_tool(() => {
    write_file("accounts", example_accounts)
    write_file("payday", example_payday)
    write_file("schedule", example_schedule)
    expect run_command("run db accounts").exit_code == 0
    expect run_command("run db payday --schedule schedule --trace")
      == CommandResult { stdout: example_trace.utf8_lossy() }
    expect run_command("show db").stdout
      == "balance[1] = 0\nbalance[2] = 30\nbonus = 20\npayee = 2\nstaff = 3\n"
  })
}

test "a stop keeps only what was committed, and steps for that part are then skipped"
    with scenarios {
  with_tool(() => {
    write_file("first", "w1 run open\nw2 run pay\ncommit\nw1 run choose\nstop\n")
    expect run_command("run db payday --schedule first") == CommandResult {
      ..refused(4, "stopped by line 5 of the schedule"),
      stdout: "committed 1 of 4\n",
    }

    expect run_command("show db").stdout == "balance[1] = 100\npayee = 1\n"

    write_file("second", "w1 run open\nw1 step\n")
    expect run_command("run db payday --schedule second").stdout.starts_with("""
      already committed 1 of 4
      skip line 1: the transaction is final
      skip line 2: w1 has no transaction
      """)
    expect run_command("show db").stdout == after_payday
  })
}

test "the rest of a schedule is ignored once the batch is complete or has failed" with scenarios {
  (body, exit_code) = each(("set n = 1", 0), (`fail "oops"`, 1))
  with_tool(() => {
    write_file("one", "batch one txn a \{ {body} }")
    write_file("schedule", "w1 run a\ncommit\nstop\n")
    expect run_command("run db one --schedule schedule").exit_code == exit_code
  })
}

test "keys are shown in the order of their bytes" with scenarios {
  with_tool(() => {
    write_file("keys", `batch keys txn a { set a[2] = 1  set a[10] = 2  set B = 3 }`)
    expect run_command("run db keys").exit_code == 0
    expect run_command("show db").stdout == "B = 3\na[10] = 2\na[2] = 1\n"
  })
}

test "a pattern shows its records in order of number, and isn't a miss if it has none"
    with scenarios {
  with_tool(() => {
    write_file(
      "keys",
      `
        batch keys txn a {
        set a[10] = 1  set a[2] = 2  set a[-1] = 3  set a[-20] = 4  set a = 5  set ab[1] = 6
        set a[10, 1] = 7  set a[2, 10] = 8  set a[2, 9] = 9  set a[10, 9] = 10
        }
        `,
    )
    expect run_command("run db keys").exit_code == 0
    expect run_command("show db a[*] b[*] a a[3,*] a[*,9] a[*,*,*]") == CommandResult {
      stdout: "a[-20] = 4\na[-1] = 3\na[2] = 2\na[10] = 1\na = 5\na[2,9] = 9\na[10,9] = 10\n",
    }

    expect run_command("show db a[*,*]").stdout
      == "a[2,9] = 9\na[2,10] = 8\na[10,1] = 7\na[10,9] = 10\n"
    expect run_command("show db a[02,*] ab[*] a[3]")
      == CommandResult { ..refused(1, "there's no record a[02,*] or a[3]"), stdout: "ab[1] = 6\n" }
  })
}

test "a mistake in the schedule is found before the store is touched" with scenarios {
  with_tool(() => {
    write_file("typo", "w1 run open\ncommit\nw1 run chose\n")
    expect run_command("run db payday --schedule typo")
      == refused(2, "typo:3: the batch has no transaction chose")
    expect run_command("show db") == refused(3, "db/: no such file or folder")
  })
}

test "an empty batch is complete at once" with scenarios {
  with_tool(() => {
    write_file("empty", "batch empty")
    expect run_command("run db empty").exit_code == 0
    expect run_command("status db").stdout == "empty: complete, committed 0 of 0\n"
  })
}

test "a batch whose first transaction fails leaves no trace" with scenarios {
  with_tool(() => {
    write_file("huge", `batch huge txn a { set n = 9223372036854775807 + 1 }`)
    expect run_command("run db huge").stderr
      == "speculate: #1 a failed: line 1: a result doesn't fit in 64 bits\n"
    expect run_command("status db") == CommandResult {}
  })
}

test "a batch is refused whole for a loop with too few locals" with scenarios {
  source = `
    batch bad
    txn open { set stock[1, 1] = 1 }
    txn clear { for item in stock[*, *] { delete stock[1, item] } }
    `
  with_tool(() => {
    write_file("bad.batch", source)
    expect run_command("run db bad.batch --workers 1")
      == refused(2, "bad.batch:3:13: a loop needs one local for each `*`")
  })
}

test "the refusal of an unknown statement lists every kind" with scenarios {
  with_tool(() => {
    write_file("word.batch", "batch word\ntxn fill \{ repeat 3 \{ set x = 1 } }\n")
    expect run_command("run db word.batch --workers 1")
      == refused(2, "word.batch:2:12: expected let, set, delete, if, for, abort, fail or }")
  })
}

test "a batch is refused whole for a range with two locals" with scenarios {
  source = `
    batch two
    txn open { set x = 1 }
    txn fill { for a, b in 1..3 { set x = a } }
    `
  with_tool(() => {
    write_file("two.batch", source)
    expect run_command("run db two.batch --workers 1")
      == refused(2, "two.batch:3:12: a loop over a range has just one local")
  })
}

test "a batch whose comment hides code behind a lone CR is refused, and can be mended"
    with scenarios {
  with_tool(() => {
    write_file("pay", "batch pay # January\rtxn a \{ set x = 1 }")
    expect run_command("run db pay")
      == refused(2, "pay:1:20: a lone CR doesn't end a line, so this comment hides what follows")

    write_file(
      "open.batch",
      """
        batch open
        txn open \{
          set rate = 5  # per cent\r  for id in 1..40000 \{ set account[id] = 1 }
        }
        """,
    )
    ran = run_command("run db open.batch")
    expect ran.exit_code == 2 and ran.stdout == "" and ran.stderr.contains("open.batch:3:")
    expect run_command("show db") == refused(3, "db/: no such file or folder")

    write_file(
      "open.batch",
      """
        batch open  # mended\r\r
        txn open \{\r
          set rate = 5  # per cent\r
          for id in 1..40000 \{ set account[id] = 1 }\r}  # the end\r
        """,
    )
    expect run_command("run db open.batch") == CommandResult {
      stdout: "committed 1 of 1\nbatch open: 1 applied, 0 aborted, 0 reruns, 0 pauses\n",
    }
  })
}

test "a schedule whose comment hides a step behind a lone CR is refused" with scenarios {
  with_tool(() => {
    write_file("steps", "w1 run open\ncommit  # for now\rstop\n")
    expect run_command("run db payday --schedule steps")
      == refused(2, "steps:2: a lone CR doesn't end a line, so this comment hides what follows")
    expect run_command("show db") == refused(3, "db/: no such file or folder")
  })
}
