// What patterns store, and the pauses and reruns that they cause.
import server/scenarios { CommandResult, run_command, write_file }
import ../main { refused, run_scheduled, with_tool }

test "a loop pays interest on every account, and an abort in one undoes it all" with scenarios {
  source = `
    batch month
    txn open {
      set balance[10] = 250  set balance[2] = 100  set balance[-1] = 40  set balance[7] = 0
      set balance[2, 1] = 999  set balance = 5  set balances[1] = 1  set count = 0
    }
    txn interest {
      for id in balance[*] {
        if balance[id] == 0 { delete balance[id] } else {
          set balance[id] = balance[id] + balance[id] / 10
          set count = count + 1
          set rank[count] = id
        }
      }
      set accounts = count(balance[*])
      set sum = sum(balance[*])
      set loans = count(loan[*]) + sum(loan[*])
    }
    txn fee {
      for id in balance[*] {
        if balance[id] > 200 { abort "over the limit" }
        set balance[id] = balance[id] - 1
      }
    }
    `
  with_tool(() => {
    write_file("month", source)
    expect run_command("run db month --workers 1") == CommandResult {
      stdout: """
        abort #3 fee: over the limit
        committed 3 of 3
        batch month: 2 applied, 1 aborted, 0 reruns, 0 pauses

        """,
    }

    expect run_command("show db balance[*] loan[*] rank[*] balance[2,*] accounts sum loans")
      == CommandResult {
        stdout: """
          balance[-1] = 44
          balance[2] = 110
          balance[10] = 275
          rank[1] = -1
          rank[2] = 2
          rank[3] = 10
          balance[2,1] = 999
          accounts = 3
          sum = 429
          loans = 0

          """,
      }
  })
}

test "loops nest, go in order of number, and keep the keys that they began with" with scenarios {
  source = `
    batch shops
    txn open {
      set stock[10, 1] = 1  set stock[2, 10] = 20  set stock[2, 9] = 300  set stock[10, 9] = 4000
      set shop[2] = 0  set shop[10] = 0  set shop[11] = 0  set trail = 0
    }
    txn tally {
      for s, i in stock[*, *] { set trail = trail * 10000 + s * 100 + i }
      if trail != 209021010011009 { fail "wrong order" }
      for s in shop[*] { for i in stock[s, *] { set shop[s] = shop[s] + stock[s, i] } }
      if shop[2] != 320 or shop[10] != 4001 or shop[11] != 0 { fail "wrong totals" }
      let in = 8
      if sum(stock[*, in + 1]) != 4300 or count(stock[*]) != 0 { fail "wrong match" }
    }
    txn fixed {
      set trail = 0
      for s in shop[*] { set trail = trail * 100 + s  delete shop[10]  set shop[s + 100] = 1 }
      if trail != 21011 or count(shop[*]) != 5 or sum(shop[*]) != 323 { fail "wrong keys" }
    }
    `
  with_tool(() => {
    write_file("shops", source)
    expect run_command("run db shops --workers 1") == CommandResult {
      stdout: """
        committed 3 of 3
        batch shops: 3 applied, 0 aborted, 0 reruns, 0 pauses

        """,
    }
  })
}

test "a sum that really overflows stops the batch" with scenarios {
  with_tool(() => {
    write_file(
      "edge",
      `
        batch edge
        txn open { set x[1] = 9223372036854775807  set x[2] = 1  set x[3] = -1 }
        txn fits { if sum(x[*]) != x[1] { fail "wrong" } }
        txn over { delete x[3]  set total = sum(x[*]) }
        `,
    )
    expect run_command("run db edge --workers 1") == CommandResult {
      ..refused(1, "#3 over failed: line 4: a result doesn't fit in 64 bits"),
      stdout: "committed 2 of 3\nbatch edge: 2 applied, 0 aborted, 0 reruns, 0 pauses\n",
    }
  })
}

test "a pattern pauses at a warning on a key that has no record" with scenarios {
  source = `
    batch seats
    txn shut { set shut = 1  set seat[2, 9] = 1 }
    txn book { if not exists shut { set seat[2, 1] = 7 } }
    txn tally { set taken = count(seat[1 + 1, *]) }
    `
  steps = "w1 run book, w1 run shut, w1 validate book, w2 run tally, w1 run book, "
    + "w2 start tally, w2 step, w2 step, commit"
  with_tool(() => {
    expect run_scheduled(source, steps, "--trace") == CommandResult {
      stdout: """
        begin #2 book on w1
        read #2 book on w1: no shut from the store
        publish #2 book on w1: seat[2,1] = 7
        begin #1 shut on w1
        publish #1 shut on w1: shut = 1, seat[2,9] = 1
        invalidate #2 book: it read no shut from the store, but validation found shut = 1 from #1 shut
        begin #3 tally on w2
        pause #3 tally on w2: seat[2,1] has a warning from #2 book
        rerun #2 book on w1: it read no shut from the store, but validation found shut = 1 from #1 shut
        read #2 book on w1: shut = 1 from #1 shut
        publish #2 book on w1: no writes
        resume #3 tally on w2
        read #3 tally on w2: seat[2,*]
        publish #3 tally on w2: taken = 1
        apply #1 shut
        apply #2 book
        apply #3 tally
        committed 3 of 3
        batch seats: 3 applied, 0 aborted, 1 rerun, 1 pause

        """,
    }
  })
}

test "a wrong sum is rerun for its first wrong key, and its error is dropped" with scenarios {
  source = `
    batch first
    txn open { set balance[10] = 7  set balance[3] = 5 }
    txn audit {
      set mean = sum(balance[*]) / count(balance[*])
    }
    txn check { if mean != 6 { fail "wrong mean" } }
    `
  with_tool(() => {
    steps = "w1 run audit, w1 run open, commit, w1 run audit, w1 run check, commit"
    expect run_scheduled(source, steps) == CommandResult {
      stdout: """
        committed 1 of 3
        rerun #2 audit on w1: in balance[*] it read no balance[3] from the store, but validation found balance[3] = 5 from #1 open; its error is dropped (line 4: division by zero)
        committed 3 of 3
        batch first: 3 applied, 0 aborted, 1 rerun, 0 pauses

        """,
    }
  })
}

test "another value only makes a sum wrong, but a record that vanishes makes a count wrong"
    with scenarios {
  source = `
    batch audit
    txn open { set balance[1] = 10  set balance[2] = 20 }
    txn pay { set balance[2] = 25 }
    txn heads { set heads = count(balance[*])  for id in balance[*] { set seen[id] = 1 } }
    txn total { set total = sum(balance[*]) }
    txn close { delete balance[1] }
    txn left { set left = count(balance[*]) }
    txn check { if heads != 2 or total != 35 or left != 1 { fail "wrong" } }
    `
  steps = "w1 run open, commit, w1 run heads, w1 run total, w1 run left, w1 run pay, "
    + "w1 run close, commit, w1 run total, commit, w1 run left, w1 run check, commit"
  with_tool(() => {
    expect run_scheduled(source, steps) == CommandResult {
      stdout: """
        committed 1 of 7
        committed 3 of 7
        rerun #4 total on w1: in balance[*] it read balance[2] = 20 from #1 open, but validation found balance[2] = 25 from #2 pay
        committed 5 of 7
        rerun #6 left on w1: in balance[*] it read balance[1] = 10 from #1 open, but validation found no balance[1] from #5 close
        committed 7 of 7
        batch audit: 7 applied, 0 aborted, 2 reruns, 0 pauses

        """,
    }
  })
}

test "a pattern's cause names who had deleted a record, whether or not that was final"
    with scenarios {
  source = `
    batch again
    txn open { set x[1] = 1 }  txn close { delete x[1] }  txn reopen { set x[1] = 2 }
    txn tally { set n = count(x[*]) }
    `
  first_commit = each("", "commit")
  with_tool(() => {
    steps = "w1 run open, w1 run close, {first_commit}, w1 run tally, w1 run reopen, commit"
    expect run_scheduled(source, steps).stdout.contains(
      "in x[*] it read no x[1] from #2 close, but validation found x[1] = 2 from #3 reopen\n"
    )
  })
}

test "a key that a transaction deletes after a scan can still make that scan wrong" with scenarios {
  source = `
    batch own
    txn first { set flag = 1 }
    txn guess { if not exists flag { set x[1] = 5  set x[2] = 7 } }
    txn flip { set x[1] = 1  delete x[1]  set a = sum(x[*])  set x[1] = 3  delete x[2]  set b = sum(x[*]) }
    `
  steps = "w1 run guess, w1 run flip, w1 run first, w1 validate guess, w1 validate flip, "
    + "w1 run guess, w1 validate flip, w1 run flip, commit"
  with_tool(() => {
    expect run_scheduled(source, steps, "--trace") == CommandResult {
      stdout: """
        begin #2 guess on w1
        read #2 guess on w1: no flag from the store
        publish #2 guess on w1: x[1] = 5, x[2] = 7
        begin #3 flip on w1
        read #3 flip on w1: x[*]
        read #3 flip on w1: x[*]
        publish #3 flip on w1: x[1] = 3, a = 7, no x[2], b = 3
        begin #1 first on w1
        publish #1 first on w1: flag = 1
        invalidate #2 guess: it read no flag from the store, but validation found flag = 1 from #1 first
        validate #3 flip on w1: a warning leaves it open
        rerun #2 guess on w1: it read no flag from the store, but validation found flag = 1 from #1 first
        read #2 guess on w1: flag = 1 from #1 first
        publish #2 guess on w1: no writes
        invalidate #3 flip: in x[*] it read x[2] = 7 from #2 guess, but validation found no x[2] from the store
        rerun #3 flip on w1: in x[*] it read x[2] = 7 from #2 guess, but validation found no x[2] from the store
        read #3 flip on w1: x[*]
        read #3 flip on w1: x[*]
        publish #3 flip on w1: x[1] = 3, a = 0, no x[2], b = 3
        apply #1 first
        apply #2 guess
        apply #3 flip
        committed 3 of 3
        batch own: 3 applied, 0 aborted, 2 reruns, 0 pauses

        """,
    }
  })
}

test "a wrong scan is caught in a loop that reads its pattern again and again" with scenarios {
  source = `
    batch books
    txn open { set invoice[1] = 10  set invoice[2] = 20  set balance[1] = 10  set balance[2] = 30 }
    txn late { set invoice[3] = 30  set balance[2] = 50 }
    txn number { for i in 1..3 { set invoice[count(invoice[*]) + 1] = i } }
    txn shares { for id in 1..2 { set share[id] = count(balance[*]) * 600 / sum(balance[*]) * count(balance[*]) } }
    txn check { if count(invoice[*]) != 6 or sum(invoice[*]) != 66 or share[1] != 40 or share[2] != 40 { fail "wrong" } }
    `
  with_tool(() => {
    steps = "w1 run open, w1 run number, w1 run shares, w1 run late"
    expect run_scheduled(source, steps, "--workers 1") == CommandResult {
      stdout: """
        rerun #3 number on w1: in invoice[*] it read no invoice[3] from the store, but validation found invoice[3] = 30 from #2 late
        rerun #4 shares on w1: in balance[*] it read balance[2] = 30 from #1 open, but validation found balance[2] = 50 from #2 late
        committed 5 of 5
        batch books: 5 applied, 0 aborted, 2 reruns, 0 pauses

        """,
    }
  })
}
