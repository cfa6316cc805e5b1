// What the store holds after crashes, damage and commands that overlap.
import server/scenarios {
  CommandResult, check_all_or_nothing, check_concurrent, power_loss, read_file_bytes, run_command,
  write_file,
}
import ../main { refused, with_tool }

// Each transaction appends its own digit to n, so n shows exactly which ran, and in what order.
const digits = `
  batch digits
  txn one { set n = 1 + 10 * exists n  set last = 1 }
  txn two { set n = n * 10 + 2  set last = 2 }
  txn three { set n = n * 10 + 3  set last = 3 }
  `

const digit_prefixes = ["", "last = 1\nn = 1\n", "last = 2\nn = 12\n", "last = 3\nn = 123\n"]

// How many of those transactions the store holds. It fails the test if that isn't a whole prefix.
fn stored_digits() -> Int {
  shown = run_command("show db")
  expect shown.exit_code == 0 or shown.stderr.ends_with("no such file or folder\n")
  count = digit_prefixes.find_where(prefix => prefix == shown.stdout)
    else panic("the store holds {shown.stdout}")
  expect run_command("status db").stdout.ends_with("committed {count} of 3\n") == (count > 0)
  count
}

fn reported_digits(ran: CommandResult) -> Int {
  [1, 2, 3].filter(count => ran.stdout.contains("committed {count} of 3\n")).max() else 0
}

test "whatever fails, what was reported stays, and the batch can be finished" with scenarios {
  set_time_limit(120s)
  with_tool(() => {
    write_file("digits", digits)
    reported = simulate(() => {
      first = reported_digits(run_command("run db digits --commit-every 1"))
      max(first, reported_digits(run_command("run db digits --commit-every 1")))
    })

    if each(true, false) { power_loss() }
    expect stored_digits() >= reported

    expect run_command("run db digits").exit_code == 0
    power_loss()
    expect stored_digits() == 3
  })
}

test "what `status` and `show` print after a crash survives a power cut" with scenarios {
  set_time_limit(120s)
  with_tool(() => {
    write_file("digits", digits)
    _ = simulate(() => run_command("run db digits --commit-every 1"))
    seen = stored_digits()
    power_loss()
    expect stored_digits() == seen
  })
}

test "a commit that's shown survives, though its sync failed and it couldn't be cut off"
    with scenarios {
  faults = "error(Disk.sync_yielding, 5, failed(other)), error(Disk.size, 1, failed(other))"
    + ", late_power_loss(after_failed_sync, 1)"
  with_tool(() => {
    write_file("digits", digits)
    _ = simulate(replay: faults, () => run_command("run db digits --commit-every 1"))
    expect stored_digits() == 1
    power_loss()
    expect stored_digits() == 1
  })
}

test "whatever fails, one commit is stored whole or not at all" with scenarios {
  set_time_limit(120s)
  command = each("run db digits", "abandon db digits")
  with_tool(() => {
    write_file("digits", digits)
    write_file("halfway", "w1 run one\ncommit\nstop")
    expect run_command("run db digits --schedule halfway").exit_code == 4
    check_all_or_nothing(command, reads: ["show db", "status db"])
  })
}

// Only a crash may excuse a bad last commit. Otherwise a reported one would vanish without a word.
test "damage to the end of a store is refused, however its last command ended" with scenarios {
  last =
    each("run db digits", "run db digits --schedule further", "run db broken", "abandon db digits")
  with_tool(() => {
    write_file("digits", digits)
    write_file("broken", digits.replace("set last = 3", `fail "oops"`))
    write_file("halfway", "w1 run one\ncommit\nstop")
    write_file("further", "w1 run two\ncommit\nstop")
    expect run_command("run db digits --schedule halfway").exit_code == 4
    expect run_command(last).stdout
      .lines()
      .any(line => not line.starts_with("already") and line.contains("committed"))

    var file = read_file_bytes("db/store") else panic("there's no store")
    file[file.size - 1] ^= 1
    write_file("db/store", file)
    for command in ["show db", "status db", "run db digits", "abandon db digits"] {
      expect run_command(command) == refused(3, "the store is damaged at byte 18")
    }

    expect read_file_bytes("db/store") == file
  })
}

table Concurrent | arguments: Str {
  digits         | "run db digits --commit-every 1"
  double         | "run db double"
  abandon        | "abandon db digits"
  show           | "show db"
}

test "two commands at once act as if one ran after the other" with scenarios {
  set_time_limit(120s)
  first = each(Concurrent.all)
  second = each(Concurrent.all)
  with_tool(() => {
    write_file("digits", digits)
    write_file("double", `batch double txn double { if exists n { set n = n * 2 } }`)
    expect run_command("run db payday").exit_code == 0
    check_concurrent(first.arguments, second.arguments, reads: ["show db", "status db"])
  })
}

test "two runs that both create the store apply their batch once" with scenarios {
  with_tool(() => {
    write_file("digits", digits)
    check_concurrent("run db digits", "run db digits", reads: ["show db", "status db"])
  })
}

// The built program left this when it was killed. It has a snapshot, and two commits after that.
// A change to the layout could take those for a torn end, and drop them without a word.
const interrupted_store: [u8] = embed "../golden/interrupted.store"

test "a store that an earlier build left is read whole, and its batch goes on" with scenarios {
  with_tool(() => {
    write_file("db/store", interrupted_store)
    expect run_command("status db").stdout
      == "first: complete, committed 1 of 1\nsecond: unfinished, committed 2 of 3\n"

    committed = `txn one { set n = 1  delete gone } txn two { set n = n * 10 + 2 }`
    write_file("second", "batch second {committed} txn three \{ set n = n * 10 + 3 }")
    expect run_command("run db second").exit_code == 0
    expect run_command("show db").stdout == "kept[2,-7] = -5\nn = 123\n"
  })
}
