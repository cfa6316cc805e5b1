// Input that's refused before anything runs.
import server/scenarios { CommandResult, run_command, write_file }
import ../framing
import ../main { refused, with_tool }

test "bad input and a bad store have their own exit codes" with scenarios {
  with_tool(() => {
    write_file("typo", "batch b\ntxn t \{ set n 1 }")
    expect run_command("run db typo") == refused(2, "typo:2:15: expected `=`")
    expect run_command("run db absent") == refused(2, "absent: no such file or folder")
    expect run_command("run db payday --workers 0").exit_code == 2
    expect run_command("show db") == refused(3, "db/: no such file or folder")

    write_file("other/store", "something else")
    expect run_command("run other payday") == refused(3, "the store is damaged at byte 0")
    write_file("other/store", framing.new_file("something else").0)
    expect run_command("show other") == refused(3, "this version can't read the store")
  })
}

test "the refusal of an unknown statement lists every kind" with scenarios {
  with_tool(() => {
    write_file("word.batch", "batch word\ntxn fill \{ repeat 3 \{ set x = 1 } }\n")
    expect run_command("run db word.batch --workers 1")
      == refused(2, "word.batch:2:12: expected let, set, delete, if, for, abort, fail or }")
  })
}

test "a batch is refused whole for a loop with too few locals" with scenarios {
  source = `
    batch bad
    txn open { set stock[1, 1] = 1 }
    txn clear { for item in stock[*, *] { delete stock[1, item] } }
    `
  with_tool(() => {
    write_file("bad.batch", source)
    expect run_command("run db bad.batch --workers 1")
      == refused(2, "bad.batch:3:13: a loop needs one local for each `*`")
  })
}

test "a batch is refused whole for a range with two locals" with scenarios {
  source = `
    batch two
    txn open { set x = 1 }
    txn fill { for a, b in 1..3 { set x = a } }
    `
  with_tool(() => {
    write_file("two.batch", source)
    expect run_command("run db two.batch --workers 1")
      == refused(2, "two.batch:3:12: a loop over a range has just one local")
  })
}

test "a mistake in the schedule is found before the store is touched" with scenarios {
  with_tool(() => {
    write_file("typo", "w1 run open\ncommit\nw1 run chose\n")
    expect run_command("run db payday --schedule typo")
      == refused(2, "typo:3: the batch has no transaction chose")
    expect run_command("show db") == refused(3, "db/: no such file or folder")
  })
}

test "a batch whose comment hides code behind a lone CR is refused, and can be mended"
    with scenarios {
  with_tool(() => {
    write_file("pay", "batch pay # January\rtxn a \{ set x = 1 }")
    expect run_command("run db pay")
      == refused(2, "pay:1:20: a lone CR doesn't end a line, so this comment hides what follows")

    write_file(
      "open.batch",
      """
        batch open
        txn open \{
          set rate = 5  # per cent\r  for id in 1..40000 \{ set account[id] = 1 }
        }
        """,
    )
    ran = run_command("run db open.batch")
    expect ran.exit_code == 2 and ran.stdout == "" and ran.stderr.contains("open.batch:3:")
    expect run_command("show db") == refused(3, "db/: no such file or folder")

    write_file(
      "open.batch",
      """
        batch open  # mended\r\r
        txn open \{\r
          set rate = 5  # per cent\r
          for id in 1..40000 \{ set account[id] = 1 }\r}  # the end\r
        """,
    )
    expect run_command("run db open.batch") == CommandResult {
      stdout: "committed 1 of 1\nbatch open: 1 applied, 0 aborted, 0 reruns, 0 pauses\n",
    }
  })
}

test "a schedule whose comment hides a step behind a lone CR is refused" with scenarios {
  with_tool(() => {
    write_file("steps", "w1 run open\ncommit  # for now\rstop\n")
    expect run_command("run db payday --schedule steps")
      == refused(2, "steps:2: a lone CR doesn't end a line, so this comment hides what follows")
    expect run_command("show db") == refused(3, "db/: no such file or folder")
  })
}
