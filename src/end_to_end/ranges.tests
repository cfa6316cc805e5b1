// What ranges store, and the steps that they take.
import server/scenarios { CommandResult, run_command, write_file }
import ../main { refused, run_scheduled, with_tool }

test "ranges and pattern loops nest in each other, and an abort in one undoes it all"
    with scenarios {
  source = `
    batch loans
    txn open { set term[7] = 3  set principal[7] = 100  set term[8] = 0  set principal[8] = 0  set term[10] = 2  set principal[10] = 51 }
    txn plan {
      for loan in term[*] {
        for month in 1..term[loan] { set due[loan, month] = principal[loan] / term[loan] }
        if term[loan] > 0 { set due[loan, term[loan]] = due[loan, term[loan]] + principal[loan] % term[loan] }
      }
    }
    txn forecast { for month in 1..count(term[*]) + 1 { set income[month] = 0  for loan in due[*, month] { set income[month] = income[month] + due[loan, month] } } }
    txn holiday { for month in 1..3 { if month == 3 { abort "too long" }  delete due[7, month] } }
    `
  with_tool(() => {
    write_file("loans", source)
    expect run_command("run db loans --workers 1") == CommandResult {
      stdout: """
        abort #4 holiday: too long
        committed 4 of 4
        batch loans: 3 applied, 1 aborted, 0 reruns, 0 pauses

        """,
    }

    expect run_command("show db due[*,*] income[*]") == CommandResult {
      stdout: """
        due[7,1] = 33
        due[7,2] = 33
        due[7,3] = 34
        due[10,1] = 25
        due[10,2] = 26
        income[1] = 58
        income[2] = 59
        income[3] = 34
        income[4] = 0

        """,
    }
  })
}

test "a range's ends are fixed as it begins, and may be any numbers" with scenarios {
  source = `
    batch edges
    txn open { set low = -2  set high = 1  set turns = 0 }
    txn fixed { for n in low..high { set high = 5  set low = 5  set turns = turns + 1  set seen[turns] = n } }
    txn short {
      for n in 3..2 { fail "it ran" }
      for n in 9223372036854775807..-9223372036854775808 { fail "it ran" }
      for n in 2 * 2 .. 3 + 1 { set once[n] = 1 }
    }
    txn ends {
      for n in 9223372036854775806..9223372036854775807 { set end[n] = 1 }
      for n in -9223372036854775808..-9223372036854775807 { set end[n] = 2 }
    }
    txn nested { for high in 1..high - 3 { for b in high..2 { set pair[high, b] = high * 10 + b } } }
    `
  with_tool(() => {
    write_file("edges", source)
    expect run_command("run db edges --workers 1") == CommandResult {
      stdout: """
        committed 5 of 5
        batch edges: 5 applied, 0 aborted, 0 reruns, 0 pauses

        """,
    }

    expect run_command("show db seen[*] once[*] end[*] pair[*,*]") == CommandResult {
      stdout: """
        seen[1] = -2
        seen[2] = -1
        seen[3] = 0
        seen[4] = 1
        once[4] = 1
        end[-9223372036854775808] = 2
        end[-9223372036854775807] = 2
        end[9223372036854775806] = 1
        end[9223372036854775807] = 1
        pair[1,1] = 11
        pair[1,2] = 12
        pair[2,2] = 22

        """,
    }
  })
}

test "an error in a range stops the batch" with scenarios {
  source = `
    batch share
    txn open { set pot = 12 }
    txn split {
      for n in -2..2 {
        set part[n] = pot / n
      }
    }
    `
  with_tool(() => {
    write_file("share", source)
    expect run_command("run db share --workers 1") == CommandResult {
      ..refused(1, "#2 split failed: line 5: division by zero"),
      stdout: "committed 1 of 2\nbatch share: 1 applied, 0 aborted, 0 reruns, 0 pauses\n",
    }
  })
}

test "a range isn't a read, but its ends are" with scenarios {
  source = `
    batch squares
    txn open { set first = 2  set last = 4 }
    txn fill { for n in first..last { set square[n] = n * n } }
    `
  with_tool(() => {
    expect run_scheduled(source, "w1 run open, commit, w1 run fill, commit", "--trace")
      == CommandResult {
        stdout: """
          begin #1 open on w1
          publish #1 open on w1: first = 2, last = 4
          apply #1 open
          committed 1 of 2
          begin #2 fill on w1
          read #2 fill on w1: first = 2 from #1 open
          read #2 fill on w1: last = 4 from #1 open
          publish #2 fill on w1: square[2] = 4, square[3] = 9, square[4] = 16
          apply #2 fill
          committed 2 of 2
          batch squares: 2 applied, 0 aborted, 0 reruns, 0 pauses

          """,
      }
  })
}

test "a range takes no step of a schedule" with scenarios {
  source = `
    batch steps
    txn open { set x[100000] = 7 }
    txn find { for n in 1..200000 { if n % 100000 == 0 { set seen[n] = exists x[n] } } }
    `
  with_tool(() => {
    steps = "w1 start find, w1 step, w2 run open, w1 step, w1 step, stop"
    expect run_scheduled(source, steps, "--trace").stdout == """
      begin #2 find on w1
      read #2 find on w1: no x[100000] from the store
      begin #1 open on w2
      publish #1 open on w2: x[100000] = 7
      read #2 find on w1: no x[200000] from the store
      publish #2 find on w1: seen[100000] = 0, seen[200000] = 0

      """
  })
}
