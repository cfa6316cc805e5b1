// These tests run the real main on a simulated machine, and so do those in end_to_end/.
import server/scenarios { CommandResult, run_command, write_file }
import ./framing

const payday = `
  batch payday
  txn open { set balance[1] = 100  set payee = 1 }
  txn choose { set payee = payee + 1 }
  txn pay { set balance[1] = balance[1] - 30  set balance[payee] = 30 }
  txn overdraw { if balance[1] < 80 { abort "too little" } set balance[1] = 0 }
  `

const after_payday = "balance[1] = 70\nbalance[2] = 30\npayee = 2\n"

pub fn with_tool(scene: fn()) {
  scenarios.run(main, autostart: false, files: [("payday", payday)], scene)
}

pub fn refused(exit_code: Int, message: Str) -> CommandResult {
  CommandResult { exit_code, stderr: "speculate: {message}\n" }
}

test "a run reports its reruns, aborts and commits" with scenarios {
  with_tool(() => {
    expect run_command("run db payday --workers 2 --commit-every 2") == CommandResult {
      stdout: """
        committed 2 of 4
        rerun #4 overdraw on w1: it read balance[1] = 100 from #1 open, but validation found balance[1] = 70 from #3 pay
        abort #4 overdraw: too little
        committed 4 of 4
        batch payday: 3 applied, 1 aborted, 1 rerun, 0 pauses

        """,
    }

    expect run_command("show db") == CommandResult { stdout: after_payday }
    expect run_command("show db payee x")
      == CommandResult { ..refused(1, "there's no record x"), stdout: "payee = 2\n" }
  })
}

test "a real error stops the batch, and keeps only what came before it" with scenarios {
  with_tool(() => {
    write_file("bad", `batch bad txn a { set n = 0 } txn b { set m = 1 / n } txn c { set n = 1 }`)
    ran = run_command("run db bad")
    expect ran.exit_code == 1 and ran.stderr == "speculate: #2 b failed: line 1: division by zero\n"
    expect run_command("show db") == CommandResult { stdout: "n = 0\n" }
  })
}

test "bad input and a bad store have their own exit codes" with scenarios {
  with_tool(() => {
    write_file("typo", "batch b\ntxn t \{ set n 1 }")
    expect run_command("run db typo") == refused(2, "typo:2:15: expected `=`")
    expect run_command("run db absent") == refused(2, "absent: no such file or folder")
    expect run_command("run db payday --workers 0").exit_code == 2
    expect run_command("show db") == refused(3, "db/: no such file or folder")

    write_file("other/store", "something else")
    expect run_command("run other payday") == refused(3, "the store is damaged at byte 0")
    write_file("other/store", framing.new_file("something else").0)
    expect run_command("show other") == refused(3, "this version can't read the store")
  })
}

test "a batch that's run again changes nothing" with scenarios {
  with_tool(() => {
    expect run_command("run db payday").exit_code == 0
    expect run_command("run db payday") == CommandResult {
      stdout: "already committed 4 of 4\nbatch payday: 0 applied, 0 aborted, 0 reruns, 0 pauses\n",
    }

    write_file("edited", payday.replace("30", "40"))
    expect run_command("run db edited")
      == refused(2, "batch payday can't run: a different batch was completed under that name")
    expect run_command("show db").stdout == after_payday
  })
}

test "a batch that failed holds others up, and goes on once it's mended or cut short"
    with scenarios {
  (rest, result) = each((`txn b { set n = n + 1 }`, "n = 2\n"), ("", "n = 1\n"))
  opening = `batch bad txn a { set n = 1 + exists n }`
  with_tool(() => {
    write_file("bad", opening + ` txn b { fail "oops" }`)
    expect run_command("run db bad").exit_code == 1
    expect run_command("run db payday")
      == refused(2, "batch payday can't run: batch bad has to be finished or abandoned first")

    write_file("bad", "{opening.replace("+", "-")} {rest}")
    expect run_command("run db bad") == refused(
      2,
      "batch bad can't run: it has changed at or before #1, which is already committed",
    )

    write_file("bad", "{opening} {rest}")
    expect run_command("run db bad").exit_code == 0
    expect run_command("show db").stdout == result
    expect run_command("run db payday").exit_code == 0
  })
}

test "an abandoned batch keeps its prefix, and lets others run" with scenarios {
  with_tool(() => {
    write_file("bad", `batch bad txn a { set n = 1 } txn b { fail "oops" }`)
    expect run_command("run db bad").exit_code == 1
    expect run_command("status db").stdout == "bad: unfinished, committed 1 of 2\n"
    expect run_command("abandon db bad")
      == CommandResult { stdout: "bad: abandoned, committed 1 of 2\n" }

    expect run_command("run db bad")
      == refused(2, "batch bad can't run: it was abandoned, so its name can't be used again")
    expect run_command("run db payday").exit_code == 0
    expect run_command("show db n").stdout == "n = 1\n"
    expect run_command("status db").stdout
      == "bad: abandoned, committed 1 of 2\npayday: complete, committed 4 of 4\n"

    expect run_command("abandon db payday") == refused(2, "batch payday is already complete")
    expect run_command("abandon db x") == refused(2, "batch x has committed nothing here")
  })
}

const example_accounts: [u8] = embed "../examples/accounts.batch"
const example_payday: [u8] = embed "../examples/payday.batch"
const example_schedule: [u8] = embed "../examples/payday.schedule"
const example_trace: [u8] = embed "../examples/payday.trace"

test "a schedule brings about an abandoned write, a pause and a dropped error" with scenarios {
  with_tool(() => {
    write_file("accounts", example_accounts)
    write_file("payday", example_payday)
    write_file("schedule", example_schedule)
    expect run_command("run db accounts").exit_code == 0
    expect run_command("run db payday --schedule schedule --trace")
      == CommandResult { stdout: example_trace.utf8_lossy() }
    expect run_command("show db").stdout
      == "balance[1] = 0\nbalance[2] = 30\nbonus = 20\npayee = 2\nstaff = 3\n"
  })
}

test "a stop keeps only what was committed, and steps for that part are then skipped"
    with scenarios {
  with_tool(() => {
    write_file("first", "w1 run open\nw2 run pay\ncommit\nw1 run choose\nstop\n")
    expect run_command("run db payday --schedule first") == CommandResult {
      ..refused(4, "stopped by line 5 of the schedule"),
      stdout: "committed 1 of 4\n",
    }

    expect run_command("show db").stdout == "balance[1] = 100\npayee = 1\n"

    write_file("second", "w1 run open\nw1 step\n")
    expect run_command("run db payday --schedule second").stdout.starts_with("""
      already committed 1 of 4
      skip line 1: the transaction is final
      skip line 2: w1 has no transaction
      """)
    expect run_command("show db").stdout == after_payday
  })
}

test "the rest of a schedule is ignored once the batch is complete or has failed" with scenarios {
  (body, exit_code) = each(("set n = 1", 0), (`fail "oops"`, 1))
  with_tool(() => {
    write_file("one", "batch one txn a \{ {body} }")
    write_file("schedule", "w1 run a\ncommit\nstop\n")
    expect run_command("run db one --schedule schedule").exit_code == exit_code
  })
}

test "keys are shown in the order of their bytes" with scenarios {
  with_tool(() => {
    write_file("keys", `batch keys txn a { set a[2] = 1  set a[10] = 2  set B = 3 }`)
    expect run_command("run db keys").exit_code == 0
    expect run_command("show db").stdout == "B = 3\na[10] = 2\na[2] = 1\n"
  })
}

test "a pattern shows its records in order of number, and isn't a miss if it has none"
    with scenarios {
  with_tool(() => {
    write_file(
      "keys",
      `
        batch keys txn a {
        set a[10] = 1  set a[2] = 2  set a[-1] = 3  set a[-20] = 4  set a = 5  set ab[1] = 6
        set a[10, 1] = 7  set a[2, 10] = 8  set a[2, 9] = 9  set a[10, 9] = 10
        }
        `,
    )
    expect run_command("run db keys").exit_code == 0
    expect run_command("show db a[*] b[*] a a[3,*] a[*,9] a[*,*,*]") == CommandResult {
      stdout: "a[-20] = 4\na[-1] = 3\na[2] = 2\na[10] = 1\na = 5\na[2,9] = 9\na[10,9] = 10\n",
    }

    expect run_command("show db a[*,*]").stdout
      == "a[2,9] = 9\na[2,10] = 8\na[10,1] = 7\na[10,9] = 10\n"
    expect run_command("show db a[02,*] ab[*] a[3]")
      == CommandResult { ..refused(1, "there's no record a[02,*] or a[3]"), stdout: "ab[1] = 6\n" }
  })
}

test "a mistake in the schedule is found before the store is touched" with scenarios {
  with_tool(() => {
    write_file("typo", "w1 run open\ncommit\nw1 run chose\n")
    expect run_command("run db payday --schedule typo")
      == refused(2, "typo:3: the batch has no transaction chose")
    expect run_command("show db") == refused(3, "db/: no such file or folder")
  })
}

test "an empty batch is complete at once" with scenarios {
  with_tool(() => {
    write_file("empty", "batch empty")
    expect run_command("run db empty").exit_code == 0
    expect run_command("status db").stdout == "empty: complete, committed 0 of 0\n"
  })
}

test "a batch whose first transaction fails leaves no trace" with scenarios {
  with_tool(() => {
    write_file("huge", `batch huge txn a { set n = 9223372036854775807 + 1 }`)
    expect run_command("run db huge").stderr
      == "speculate: #1 a failed: line 1: a result doesn't fit in 64 bits\n"
    expect run_command("status db") == CommandResult {}
  })
}

// Runs a batch under a schedule, whose steps are separated by commas.
fn run_scheduled(source: Str, steps: Str, options: Str = "") -> CommandResult {
  write_file("given", source)
  write_file("schedule", steps.replace(",", "\n"))
  run_command("run db given --schedule schedule {options}".trim())
}

test "a wrong sum is rerun for its first wrong key, and its error is dropped" with scenarios {
  source = `
    batch first
    txn open { set balance[10] = 7  set balance[3] = 5 }
    txn audit {
      set mean = sum(balance[*]) / count(balance[*])
    }
    txn check { if mean != 6 { fail "wrong mean" } }
    `
  with_tool(() => {
    steps = "w1 run audit, w1 run open, commit, w1 run audit, w1 run check, commit"
    expect run_scheduled(source, steps) == CommandResult {
      stdout: """
        committed 1 of 3
        rerun #2 audit on w1: in balance[*] it read no balance[3] from the store, but validation found balance[3] = 5 from #1 open; its error is dropped (line 4: division by zero)
        committed 3 of 3
        batch first: 3 applied, 0 aborted, 1 rerun, 0 pauses

        """,
    }
  })
}

test "a pattern pauses at a warning on a key that has no record" with scenarios {
  source = `
    batch seats
    txn shut { set shut = 1  set seat[2, 9] = 1 }
    txn book { if not exists shut { set seat[2, 1] = 7 } }
    txn tally { set taken = count(seat[1 + 1, *]) }
    `
  steps = "w1 run book, w1 run shut, w1 validate book, w2 run tally, w1 run book, "
    + "w2 start tally, w2 step, w2 step, commit"
  with_tool(() => {
    expect run_scheduled(source, steps, "--trace") == CommandResult {
      stdout: """
        begin #2 book on w1
        read #2 book on w1: no shut from the store
        publish #2 book on w1: seat[2,1] = 7
        begin #1 shut on w1
        publish #1 shut on w1: shut = 1, seat[2,9] = 1
        invalidate #2 book: it read no shut from the store, but validation found shut = 1 from #1 shut
        begin #3 tally on w2
        pause #3 tally on w2: seat[2,1] has a warning from #2 book
        rerun #2 book on w1: it read no shut from the store, but validation found shut = 1 from #1 shut
        read #2 book on w1: shut = 1 from #1 shut
        publish #2 book on w1: no writes
        resume #3 tally on w2
        read #3 tally on w2: seat[2,*]
        publish #3 tally on w2: taken = 1
        apply #1 shut
        apply #2 book
        apply #3 tally
        committed 3 of 3
        batch seats: 3 applied, 0 aborted, 1 rerun, 1 pause

        """,
    }
  })
}

test "a pattern's cause names who had deleted a record, whether or not that was final"
    with scenarios {
  source = `
    batch again
    txn open { set x[1] = 1 }  txn close { delete x[1] }  txn reopen { set x[1] = 2 }
    txn tally { set n = count(x[*]) }
    `
  first_commit = each("", "commit")
  with_tool(() => {
    steps = "w1 run open, w1 run close, {first_commit}, w1 run tally, w1 run reopen, commit"
    expect run_scheduled(source, steps).stdout.contains(
      "in x[*] it read no x[1] from #2 close, but validation found x[1] = 2 from #3 reopen\n"
    )
  })
}

test "a sum that really overflows stops the batch" with scenarios {
  with_tool(() => {
    write_file(
      "edge",
      `
        batch edge
        txn open { set x[1] = 9223372036854775807  set x[2] = 1  set x[3] = -1 }
        txn fits { if sum(x[*]) != x[1] { fail "wrong" } }
        txn over { delete x[3]  set total = sum(x[*]) }
        `,
    )
    expect run_command("run db edge --workers 1") == CommandResult {
      ..refused(1, "#3 over failed: line 4: a result doesn't fit in 64 bits"),
      stdout: "committed 2 of 3\nbatch edge: 2 applied, 0 aborted, 0 reruns, 0 pauses\n",
    }
  })
}

test "a loop pays interest on every account, and an abort in one undoes it all" with scenarios {
  source = `
    batch month
    txn open {
      set balance[10] = 250  set balance[2] = 100  set balance[-1] = 40  set balance[7] = 0
      set balance[2, 1] = 999  set balance = 5  set balances[1] = 1  set count = 0
    }
    txn interest {
      for id in balance[*] {
        if balance[id] == 0 { delete balance[id] } else {
          set balance[id] = balance[id] + balance[id] / 10
          set count = count + 1
          set rank[count] = id
        }
      }
      set accounts = count(balance[*])
      set sum = sum(balance[*])
      set loans = count(loan[*]) + sum(loan[*])
    }
    txn fee {
      for id in balance[*] {
        if balance[id] > 200 { abort "over the limit" }
        set balance[id] = balance[id] - 1
      }
    }
    `
  with_tool(() => {
    write_file("month", source)
    expect run_command("run db month --workers 1") == CommandResult {
      stdout: """
        abort #3 fee: over the limit
        committed 3 of 3
        batch month: 2 applied, 1 aborted, 0 reruns, 0 pauses

        """,
    }

    expect run_command("show db balance[*] loan[*] rank[*] balance[2,*] accounts sum loans")
      == CommandResult {
        stdout: """
          balance[-1] = 44
          balance[2] = 110
          balance[10] = 275
          rank[1] = -1
          rank[2] = 2
          rank[3] = 10
          balance[2,1] = 999
          accounts = 3
          sum = 429
          loans = 0

          """,
      }
  })
}

test "loops nest, go in order of number, and keep the keys that they began with" with scenarios {
  source = `
    batch shops
    txn open {
      set stock[10, 1] = 1  set stock[2, 10] = 20  set stock[2, 9] = 300  set stock[10, 9] = 4000
      set shop[2] = 0  set shop[10] = 0  set shop[11] = 0  set trail = 0
    }
    txn tally {
      for s, i in stock[*, *] { set trail = trail * 10000 + s * 100 + i }
      if trail != 209021010011009 { fail "wrong order" }
      for s in shop[*] { for i in stock[s, *] { set shop[s] = shop[s] + stock[s, i] } }
      if shop[2] != 320 or shop[10] != 4001 or shop[11] != 0 { fail "wrong totals" }
      let in = 8
      if sum(stock[*, in + 1]) != 4300 or count(stock[*]) != 0 { fail "wrong match" }
    }
    txn fixed {
      set trail = 0
      for s in shop[*] { set trail = trail * 100 + s  delete shop[10]  set shop[s + 100] = 1 }
      if trail != 21011 or count(shop[*]) != 5 or sum(shop[*]) != 323 { fail "wrong keys" }
    }
    `
  with_tool(() => {
    write_file("shops", source)
    expect run_command("run db shops --workers 1") == CommandResult {
      stdout: """
        committed 3 of 3
        batch shops: 3 applied, 0 aborted, 0 reruns, 0 pauses

        """,
    }
  })
}

test "another value only makes a sum wrong, but a record that vanishes makes a count wrong"
    with scenarios {
  source = `
    batch audit
    txn open { set balance[1] = 10  set balance[2] = 20 }
    txn pay { set balance[2] = 25 }
    txn heads { set heads = count(balance[*])  for id in balance[*] { set seen[id] = 1 } }
    txn total { set total = sum(balance[*]) }
    txn close { delete balance[1] }
    txn left { set left = count(balance[*]) }
    txn check { if heads != 2 or total != 35 or left != 1 { fail "wrong" } }
    `
  steps = "w1 run open, commit, w1 run heads, w1 run total, w1 run left, w1 run pay, "
    + "w1 run close, commit, w1 run total, commit, w1 run left, w1 run check, commit"
  with_tool(() => {
    expect run_scheduled(source, steps) == CommandResult {
      stdout: """
        committed 1 of 7
        committed 3 of 7
        rerun #4 total on w1: in balance[*] it read balance[2] = 20 from #1 open, but validation found balance[2] = 25 from #2 pay
        committed 5 of 7
        rerun #6 left on w1: in balance[*] it read balance[1] = 10 from #1 open, but validation found no balance[1] from #5 close
        committed 7 of 7
        batch audit: 7 applied, 0 aborted, 2 reruns, 0 pauses

        """,
    }
  })
}

test "a batch is refused whole for a loop with too few locals" with scenarios {
  source = `
    batch bad
    txn open { set stock[1, 1] = 1 }
    txn clear { for item in stock[*, *] { delete stock[1, item] } }
    `
  with_tool(() => {
    write_file("bad.batch", source)
    expect run_command("run db bad.batch --workers 1")
      == refused(2, "bad.batch:3:13: a loop needs one local for each `*`")
  })
}

test "the refusal of an unknown statement lists every kind" with scenarios {
  with_tool(() => {
    write_file("word.batch", "batch word\ntxn fill \{ repeat 3 \{ set x = 1 } }\n")
    expect run_command("run db word.batch --workers 1")
      == refused(2, "word.batch:2:12: expected let, set, delete, if, for, abort, fail or }")
  })
}

test "ranges and pattern loops nest in each other, and an abort in one undoes it all"
    with scenarios {
  source = `
    batch loans
    txn open { set term[7] = 3  set principal[7] = 100  set term[8] = 0  set principal[8] = 0  set term[10] = 2  set principal[10] = 51 }
    txn plan {
      for loan in term[*] {
        for month in 1..term[loan] { set due[loan, month] = principal[loan] / term[loan] }
        if term[loan] > 0 { set due[loan, term[loan]] = due[loan, term[loan]] + principal[loan] % term[loan] }
      }
    }
    txn forecast { for month in 1..count(term[*]) + 1 { set income[month] = 0  for loan in due[*, month] { set income[month] = income[month] + due[loan, month] } } }
    txn holiday { for month in 1..3 { if month == 3 { abort "too long" }  delete due[7, month] } }
    `
  with_tool(() => {
    write_file("loans", source)
    expect run_command("run db loans --workers 1") == CommandResult {
      stdout: """
        abort #4 holiday: too long
        committed 4 of 4
        batch loans: 3 applied, 1 aborted, 0 reruns, 0 pauses

        """,
    }

    expect run_command("show db due[*,*] income[*]") == CommandResult {
      stdout: """
        due[7,1] = 33
        due[7,2] = 33
        due[7,3] = 34
        due[10,1] = 25
        due[10,2] = 26
        income[1] = 58
        income[2] = 59
        income[3] = 34
        income[4] = 0

        """,
    }
  })
}

test "a range's ends are fixed as it begins, and may be any numbers" with scenarios {
  source = `
    batch edges
    txn open { set low = -2  set high = 1  set turns = 0 }
    txn fixed { for n in low..high { set high = 5  set low = 5  set turns = turns + 1  set seen[turns] = n } }
    txn short {
      for n in 3..2 { fail "it ran" }
      for n in 9223372036854775807..-9223372036854775808 { fail "it ran" }
      for n in 2 * 2 .. 3 + 1 { set once[n] = 1 }
    }
    txn ends {
      for n in 9223372036854775806..9223372036854775807 { set end[n] = 1 }
      for n in -9223372036854775808..-9223372036854775807 { set end[n] = 2 }
    }
    txn nested { for high in 1..high - 3 { for b in high..2 { set pair[high, b] = high * 10 + b } } }
    `
  with_tool(() => {
    write_file("edges", source)
    expect run_command("run db edges --workers 1") == CommandResult {
      stdout: """
        committed 5 of 5
        batch edges: 5 applied, 0 aborted, 0 reruns, 0 pauses

        """,
    }

    expect run_command("show db seen[*] once[*] end[*] pair[*,*]") == CommandResult {
      stdout: """
        seen[1] = -2
        seen[2] = -1
        seen[3] = 0
        seen[4] = 1
        once[4] = 1
        end[-9223372036854775808] = 2
        end[-9223372036854775807] = 2
        end[9223372036854775806] = 1
        end[9223372036854775807] = 1
        pair[1,1] = 11
        pair[1,2] = 12
        pair[2,2] = 22

        """,
    }
  })
}

test "a range isn't a read, but its ends are" with scenarios {
  source = `
    batch squares
    txn open { set first = 2  set last = 4 }
    txn fill { for n in first..last { set square[n] = n * n } }
    `
  with_tool(() => {
    expect run_scheduled(source, "w1 run open, commit, w1 run fill, commit", "--trace")
      == CommandResult {
        stdout: """
          begin #1 open on w1
          publish #1 open on w1: first = 2, last = 4
          apply #1 open
          committed 1 of 2
          begin #2 fill on w1
          read #2 fill on w1: first = 2 from #1 open
          read #2 fill on w1: last = 4 from #1 open
          publish #2 fill on w1: square[2] = 4, square[3] = 9, square[4] = 16
          apply #2 fill
          committed 2 of 2
          batch squares: 2 applied, 0 aborted, 0 reruns, 0 pauses

          """,
      }
  })
}

test "an error in a range stops the batch" with scenarios {
  source = `
    batch share
    txn open { set pot = 12 }
    txn split {
      for n in -2..2 {
        set part[n] = pot / n
      }
    }
    `
  with_tool(() => {
    write_file("share", source)
    expect run_command("run db share --workers 1") == CommandResult {
      ..refused(1, "#2 split failed: line 5: division by zero"),
      stdout: "committed 1 of 2\nbatch share: 1 applied, 0 aborted, 0 reruns, 0 pauses\n",
    }
  })
}

test "a batch is refused whole for a range with two locals" with scenarios {
  source = `
    batch two
    txn open { set x = 1 }
    txn fill { for a, b in 1..3 { set x = a } }
    `
  with_tool(() => {
    write_file("two.batch", source)
    expect run_command("run db two.batch --workers 1")
      == refused(2, "two.batch:3:12: a loop over a range has just one local")
  })
}

test "counting takes no step of a schedule" with scenarios {
  source = `
    batch steps
    txn open { set x[100000] = 7 }
    txn find { for n in 1..200000 { if n % 100000 == 0 { set seen[n] = exists x[n] } } }
    `
  with_tool(() => {
    steps = "w1 start find, w1 step, w2 run open, w1 step, w1 step, stop"
    expect run_scheduled(source, steps, "--trace").stdout == """
      begin #2 find on w1
      read #2 find on w1: no x[100000] from the store
      begin #1 open on w2
      publish #1 open on w2: x[100000] = 7
      read #2 find on w1: no x[200000] from the store
      publish #2 find on w1: seen[100000] = 0, seen[200000] = 0

      """
  })
}

test "a schedule's step defers a range that a wrong guess made endless" with scenarios {
  set_time_limit(120s)
  source = `
    batch endless
    txn open { set term = 9223372036854775807 }
    txn shorten { set term = 2 }
    txn plan { for month in 1..term { set last = month } }
    `
  with_tool(() => {
    steps = "w1 run open, w1 run plan, w1 run plan, w1 run shorten, commit, w1 run plan"
    expect run_scheduled(source, steps, "--workers 1 --trace") == CommandResult {
      stdout: """
        begin #1 open on w1
        publish #1 open on w1: term = 9223372036854775807
        begin #3 plan on w1
        read #3 plan on w1: term = 9223372036854775807 from #1 open
        defer #3 plan on w1: it has counted for long ahead of its turn
        skip line 3: the transaction is deferred until those before it are final
        begin #2 shorten on w1
        publish #2 shorten on w1: term = 2
        apply #1 open
        apply #2 shorten
        committed 2 of 3
        resume #3 plan on w1
        invalidate #3 plan: it read term = 9223372036854775807 from #1 open, but validation found term = 2 from #2 shorten
        rerun #3 plan on w1: it read term = 9223372036854775807 from #1 open, but validation found term = 2 from #2 shorten
        read #3 plan on w1: term = 2 from #2 shorten
        publish #3 plan on w1: last = 2
        apply #3 plan
        committed 3 of 3
        batch endless: 3 applied, 0 aborted, 1 rerun, 0 pauses

        """,
    }
  })
}

test "a batch whose comment hides code behind a lone CR is refused, and can be mended"
    with scenarios {
  with_tool(() => {
    write_file("pay", "batch pay # January\rtxn a \{ set x = 1 }")
    expect run_command("run db pay")
      == refused(2, "pay:1:20: a lone CR doesn't end a line, so this comment hides what follows")

    write_file(
      "open.batch",
      """
        batch open
        txn open \{
          set rate = 5  # per cent\r  for id in 1..40000 \{ set account[id] = 1 }
        }
        """,
    )
    ran = run_command("run db open.batch")
    expect ran.exit_code == 2 and ran.stdout == "" and ran.stderr.contains("open.batch:3:")
    expect run_command("show db") == refused(3, "db/: no such file or folder")

    write_file(
      "open.batch",
      """
        batch open  # mended\r\r
        txn open \{\r
          set rate = 5  # per cent\r
          for id in 1..40000 \{ set account[id] = 1 }\r}  # the end\r
        """,
    )
    expect run_command("run db open.batch") == CommandResult {
      stdout: "committed 1 of 1\nbatch open: 1 applied, 0 aborted, 0 reruns, 0 pauses\n",
    }
  })
}

test "a schedule whose comment hides a step behind a lone CR is refused" with scenarios {
  with_tool(() => {
    write_file("steps", "w1 run open\ncommit  # for now\rstop\n")
    expect run_command("run db payday --schedule steps")
      == refused(2, "steps:2: a lone CR doesn't end a line, so this comment hides what follows")
    expect run_command("show db") == refused(3, "db/: no such file or folder")
  })
}

test "pattern loops from a wrong guess give up the only worker" with scenarios {
  set_time_limit(120s)
  source = `
    batch items
    txn open { for i in 1..2000 { set item[i] = 1 } }
    txn clear { for i in item[*] { delete item[i] } }
    txn t { for a in item[*] { for b in item[*] { for c in item[*] { set n = 1 } } } }
    `
  (steps, workers) = each(("w1 run open, w1 start t, w1 step", 1), ("w1 run open, w1 run t", 4))
  with_tool(() => {
    expect run_scheduled(source, steps, "--workers {workers}") == CommandResult {
      stdout: """
        rerun #3 t on w1: in item[*] it read item[1] = 1 from #1 open, but validation found no item[1] from #2 clear
        committed 3 of 3
        batch items: 3 applied, 0 aborted, 1 rerun, 0 pauses

        """,
    }
  })
}

test "a schedule's step defers loops over records that only a wrong guess wrote" with scenarios {
  set_time_limit(120s)
  source = `
    batch closed
    txn shut { set closed = 1 }
    txn big {
      if not exists closed {
        for i in 1..500 { set x[i] = 1 }
        for a in x[*] { for b in x[*] { for c in x[*] { for d in x[*] { set y = a } } } }
      }
    }
    txn check { if exists y or count(x[*]) != 0 { fail "wrong" } }
    `
  with_tool(() => {
    expect run_scheduled(source, "w1 run big", "--workers 1") == CommandResult {
      stdout: """
        rerun #2 big on w1: it read no closed from the store, but validation found closed = 1 from #1 shut
        committed 3 of 3
        batch closed: 3 applied, 0 aborted, 1 rerun, 0 pauses

        """,
    }
  })
}

test "a long run that's known to be right doesn't vouch for a later one" with scenarios {
  set_time_limit(120s)
  source = `
    batch limits
    txn raise { for i in 1..5000000 { }  set limit = 9223372036854775807 }
    txn lower { set limit = 3 }
    txn tally { for i in 1..limit { } }
    `
  with_tool(() => {
    expect run_scheduled(source, "w1 run raise, w1 run tally", "--workers 1") == CommandResult {
      stdout: """
        rerun #3 tally on w1: it read limit = 9223372036854775807 from #1 raise, but validation found limit = 3 from #2 lower
        committed 3 of 3
        batch limits: 3 applied, 0 aborted, 1 rerun, 0 pauses

        """,
    }
  })
}

test "a wrong reading is caught in a loop that reads its pattern again and again" with scenarios {
  source = `
    batch books
    txn open { set invoice[1] = 10  set invoice[2] = 20  set balance[1] = 10  set balance[2] = 30 }
    txn late { set invoice[3] = 30  set balance[2] = 50 }
    txn number { for i in 1..3 { set invoice[count(invoice[*]) + 1] = i } }
    txn shares { for id in 1..2 { set share[id] = count(balance[*]) * 600 / sum(balance[*]) * count(balance[*]) } }
    txn check { if count(invoice[*]) != 6 or sum(invoice[*]) != 66 or share[1] != 40 or share[2] != 40 { fail "wrong" } }
    `
  with_tool(() => {
    steps = "w1 run open, w1 run number, w1 run shares, w1 run late"
    expect run_scheduled(source, steps, "--workers 1") == CommandResult {
      stdout: """
        rerun #3 number on w1: in invoice[*] it read no invoice[3] from the store, but validation found invoice[3] = 30 from #2 late
        rerun #4 shares on w1: in balance[*] it read balance[2] = 30 from #1 open, but validation found balance[2] = 50 from #2 late
        committed 5 of 5
        batch books: 5 applied, 0 aborted, 2 reruns, 0 pauses

        """,
    }
  })
}

test "a schedule's step sees a long loop through, and traces each of its reads" with scenarios {
  source = `batch b txn a {} txn t { for i in 1..2500 { set n = count(x[*]) } }`
  with_tool(() => {
    expect run_scheduled(source, "w1 run t, stop", "--trace").stdout
      == "begin #2 t on w1\n{"read #2 t on w1: x[*]\n".repeat(2500)}publish #2 t on w1: n = 0\n"
  })
}
