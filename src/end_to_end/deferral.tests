// Loops that run for long ahead of their turn.
import server/scenarios { CommandResult, run_command, write_file }
import ../main { run_scheduled, with_tool }

test "a schedule's step sees a long loop through, and traces each of its reads" with scenarios {
  source = `batch b txn a {} txn t { for i in 1..2500 { set n = count(x[*]) } }`
  with_tool(() => {
    expect run_scheduled(source, "w1 run t, stop", "--trace").stdout
      == "begin #2 t on w1\n{"read #2 t on w1: x[*]\n".repeat(2500)}publish #2 t on w1: n = 0\n"
  })
}

test "a schedule's step defers a range that a wrong guess made endless" with scenarios {
  set_time_limit(120s)
  source = `
    batch endless
    txn open { set term = 9223372036854775807 }
    txn shorten { set term = 2 }
    txn plan { for month in 1..term { set last = month } }
    `
  with_tool(() => {
    steps = "w1 run open, w1 run plan, w1 run plan, w1 run shorten, commit, w1 run plan"
    expect run_scheduled(source, steps, "--workers 1 --trace") == CommandResult {
      stdout: """
        begin #1 open on w1
        publish #1 open on w1: term = 9223372036854775807
        begin #3 plan on w1
        read #3 plan on w1: term = 9223372036854775807 from #1 open
        defer #3 plan on w1: it has counted for long ahead of its turn
        skip line 3: the transaction is deferred until those before it are final
        begin #2 shorten on w1
        publish #2 shorten on w1: term = 2
        apply #1 open
        apply #2 shorten
        committed 2 of 3
        resume #3 plan on w1
        invalidate #3 plan: it read term = 9223372036854775807 from #1 open, but validation found term = 2 from #2 shorten
        rerun #3 plan on w1: it read term = 9223372036854775807 from #1 open, but validation found term = 2 from #2 shorten
        read #3 plan on w1: term = 2 from #2 shorten
        publish #3 plan on w1: last = 2
        apply #3 plan
        committed 3 of 3
        batch endless: 3 applied, 0 aborted, 1 rerun, 0 pauses

        """,
    }
  })
}

test "a schedule's step defers loops over records that only a wrong guess wrote" with scenarios {
  set_time_limit(120s)
  source = `
    batch closed
    txn shut { set closed = 1 }
    txn big {
      if not exists closed {
        for i in 1..500 { set x[i] = 1 }
        for a in x[*] { for b in x[*] { for c in x[*] { for d in x[*] { set y = a } } } }
      }
    }
    txn check { if exists y or count(x[*]) != 0 { fail "wrong" } }
    `
  with_tool(() => {
    expect run_scheduled(source, "w1 run big", "--workers 1") == CommandResult {
      stdout: """
        rerun #2 big on w1: it read no closed from the store, but validation found closed = 1 from #1 shut
        committed 3 of 3
        batch closed: 3 applied, 0 aborted, 1 rerun, 0 pauses

        """,
    }
  })
}

test "pattern loops from a wrong guess give up the only worker" with scenarios {
  set_time_limit(120s)
  source = `
    batch items
    txn open { for i in 1..2000 { set item[i] = 1 } }
    txn clear { for i in item[*] { delete item[i] } }
    txn t { for a in item[*] { for b in item[*] { for c in item[*] { set n = 1 } } } }
    `
  (steps, workers) = each(("w1 run open, w1 start t, w1 step", 1), ("w1 run open, w1 run t", 4))
  with_tool(() => {
    expect run_scheduled(source, steps, "--workers {workers}") == CommandResult {
      stdout: """
        rerun #3 t on w1: in item[*] it read item[1] = 1 from #1 open, but validation found no item[1] from #2 clear
        committed 3 of 3
        batch items: 3 applied, 0 aborted, 1 rerun, 0 pauses

        """,
    }
  })
}

test "a long run that's known to be right doesn't vouch for a later one's range" with scenarios {
  set_time_limit(120s)
  source = `
    batch limits
    txn raise { for i in 1..5000000 { }  set limit = 9223372036854775807 }
    txn lower { set limit = 3 }
    txn tally { for i in 1..limit { } }
    `
  with_tool(() => {
    expect run_scheduled(source, "w1 run raise, w1 run tally", "--workers 1") == CommandResult {
      stdout: """
        rerun #3 tally on w1: it read limit = 9223372036854775807 from #1 raise, but validation found limit = 3 from #2 lower
        committed 3 of 3
        batch limits: 3 applied, 0 aborted, 1 rerun, 0 pauses

        """,
    }
  })
}

fn store_term_and_items() {
  write_file(
    "items",
    `batch items txn open { set term = 9223372036854775807  for i in 1..5000 { set item[i] = 1 } }`,
  )
  expect run_command("run db items").exit_code == 0
}

test "a long run that's known to be right doesn't vouch for a later one's pattern loops"
    with scenarios {
  set_time_limit(120s)
  source = `
    batch gate
    txn raise { for i in 1..5000000 { }  set go = 1 }
    txn lower { set go = 0 }
    txn tally { if go { for a in item[*] { for b in item[*] { for c in item[*] { } } } } }
    `
  steps = "w1 run raise, w1 run tally"
  with_tool(() => {
    store_term_and_items()
    expect run_scheduled(source, steps, "--workers 1") == CommandResult {
      stdout: """
        rerun #3 tally on w1: it read go = 1 from #1 raise, but validation found go = 0 from #2 lower
        committed 3 of 3
        batch gate: 3 applied, 0 aborted, 1 rerun, 0 pauses

        """,
    }
  })
}

test "once one run is deferred, a schedule's step defers much shorter loops" with scenarios {
  set_time_limit(120s)
  source = `
    batch wait
    txn shorten { set term = 1 }
    txn plan { for month in 1..term { } }
    txn twice { for i in item[*] { }  for j in item[*] { }  set done = 1 }
    `
  steps = "w1 run plan, w1 run twice, w1 run shorten, commit, w1 run plan, w1 run plan, commit, "
    + "w1 run twice, commit"
  with_tool(() => {
    store_term_and_items()
    expect run_scheduled(source, steps, "--trace") == CommandResult {
      stdout: """
        begin #2 plan on w1
        read #2 plan on w1: term = 9223372036854775807 from the store
        defer #2 plan on w1: it has counted for long ahead of its turn
        begin #3 twice on w1
        read #3 twice on w1: item[*]
        defer #3 twice on w1: it has counted for long ahead of its turn
        begin #1 shorten on w1
        publish #1 shorten on w1: term = 1
        apply #1 shorten
        committed 1 of 3
        resume #2 plan on w1
        invalidate #2 plan: it read term = 9223372036854775807 from the store, but validation found term = 1 from #1 shorten
        rerun #2 plan on w1: it read term = 9223372036854775807 from the store, but validation found term = 1 from #1 shorten
        read #2 plan on w1: term = 1 from #1 shorten
        publish #2 plan on w1: no writes
        apply #2 plan
        committed 2 of 3
        resume #3 twice on w1
        read #3 twice on w1: item[*]
        publish #3 twice on w1: done = 1
        apply #3 twice
        committed 3 of 3
        batch wait: 3 applied, 0 aborted, 1 rerun, 0 pauses

        """,
    }
  })
}
