import ./attempt { Read }
import ./batch

test "a rerun names the read, both of its values and their writers, and any dropped error" {
  transactions = batch.parse(`batch b txn hire {} txn share {}`).transactions
  var report = Report.new(transactions, is_tracing: false)
  cause = Cause {
    guess: Read { key: "staff", found: Found { value: none, writer: none } },
    found: Found { value: 3, writer: 0 },
    dropped: Fault { problem: :missing("staff"), line: 4 },
  }

  expect report.add(Event { position: 1, change: :reran(2, cause) })
    == "rerun #2 share on w2: it read no staff from the store, but validation found staff = 3 from #1 hire"
      + "; its error is dropped (line 4: there's no record staff)"
  expect report.totals() == "0 applied, 0 aborted, 1 rerun, 0 pauses"
}

test "routine events are counted, but only a trace shows them" {
  transactions = batch.parse(`batch b txn hire {} txn share {}`).transactions
  is_tracing = each(true, false)
  var report = Report.new(transactions, is_tracing)
  events = [
    Event { position: 1, change: :paused(1, "staff", 0) },
    Event { position: 0, change: :settled(none) },
    Event { position: 1, change: :settled("nobody") },
  ]

  lines: List<Text> = [
    "pause #2 share on w1: staff has a warning from #1 hire",
    "apply #1 hire",
    "abort #2 share: nobody",
  ]
  expect events.filter_map(event => report.add(event))
    == if is_tracing { lines[..] } else { lines[2..] }
  expect report.totals() == "1 applied, 1 aborted, 0 reruns, 1 pause"
}
