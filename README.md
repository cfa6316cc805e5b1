# speculate

Use `speculate` when a batch of transactions has to be applied in a given order, but you can't tell which
records each will touch until it runs. A payment may look up its payee, for example, after an earlier
transaction has changed who that is.

Its workers run the transactions out of order, and rerun any that read the wrong thing. What it stores is
exactly what running them one at a time would give, and it reports every rerun with its cause. The
workers take turns on one core, and you can script them, so a run can be repeated exactly.

## Run a batch
Run these commands in the project's folder. The first builds the program as tmp/main. The second runs
[a batch that opens two accounts](examples/accounts.batch), and keeps its records in the new folder tmp/db.

    stet build
    tmp/main run tmp/db examples/accounts.batch

Next, run [a payday](examples/payday.batch) of four transactions. Its
[schedule](examples/payday.schedule) has the workers start `pay` and `share` too early.

    tmp/main run tmp/db examples/payday.batch --schedule examples/payday.schedule

It prints the report below. If you add `--trace`, it prints [every step](examples/payday.trace) instead.

    rerun #2 pay on w1: it read payee = 1 from the store, but validation found payee = 2 from #1 hire
    abort #3 audit: nothing was paid to 1
    committed 3 of 4
    rerun #4 share on w1: it read staff = 0 from the store, but validation found staff = 3 from #1 hire; its error is dropped (line 16: division by zero)
    committed 4 of 4
    batch payday: 3 applied, 1 aborted, 2 reruns, 1 pause

Now look at the records.

    tmp/main show tmp/db

The payment went to the new payee, as it does in the given order:

    balance[1] = 0
    balance[2] = 30
    bonus = 20
    payee = 2
    staff = 3

## Commands
| Command | What it does |
|-|-|
| `run STORE BATCH` | Runs a batch, or the rest of one. STORE is a folder, which is made if it's missing |
| `show STORE [KEY...]` | Prints those records, or all of them. A KEY may be a pattern, such as `'stock[2,*]'` |
| `status STORE` | Prints how far each batch has got |
| `abandon STORE NAME` | Gives up the rest of an unfinished batch. What it committed stays |

| Option of `run` | What it does |
|-|-|
| `--schedule FILE` | Tells the workers what to do first |
| `--workers N` | Sets the number of workers, which is 4 by default |
| `--commit-every N` | Commits once N more transactions are final, which is 1,000 by default |
| `--trace` | Prints every step |
| `--seed N` | Makes the workers dawdle at random, as that number decides |

The exit code is 0 for success, 1 if a transaction really failed or `show` missed a key, 2 for input
that's refused, 3 if the store can't be read or written or any output is lost, and 4 after a
schedule's `stop`. A closed pipe ends a command quietly, with 141.

An error that the given order also meets stops the batch at that transaction, and those before it stay
stored. After an error or a crash, run the same command again, and it goes on from the last commit. You
may first edit the transactions that aren't committed. The store takes no other batch until that one is
finished or abandoned. A batch is known by its name, so running a complete one again changes nothing.

## How it works
A worker that has run a transaction *publishes* its writes as *provisional versions*. A transaction reads
the version from the nearest one before it in the batch, or else the stored record. That's only a guess,
since an earlier transaction may not have run yet, so *validation* repeats the read later.

If a read proves wrong, its transaction has to *rerun*. Until it has, its writes are *warnings*, and a
later transaction that would read one *pauses*. A transaction is *final* once all those before it are,
and its reads still hold. Only final transactions are committed to the disk.

## Batches
A batch file has the batch's name, and then its transactions in their order.

    batch transfers

    txn open { set balance[1] = 100  set balance[2] = 0  set payee = 2 }

    txn pay {
      let to = payee                     # a local, which lasts to the end of its block
      if not exists balance[to] {
        fail "no such account"           # an error: the batch stops here
      } else if balance[1] < 30 {
        abort "too little"               # this transaction writes nothing, and the batch goes on
      }

      set balance[1] = balance[1] - 30
      set balance[to] = balance[to] + 30
      delete payee
    }

A record is a 64-bit whole number. Its key is a name with any number of computed subscripts, as in
`stock[shop, item + 1]`. From loosest to tightest, the operators are `or`, `and`, `not`, the six
comparisons, `+ -`, and `* / %`. Zero is false. Reading a missing record, dividing by zero and
overflow are errors, like `fail`.

In a batch or a schedule, a comment runs from `#` to the end of its line, and a line ends only at LF or
CR LF. If a comment has a CR with anything but white space after it on its line, the file is refused with
that line's number, and nothing is stored. Any other CR outside a message is white space.

## Patterns
    txn month_end {
      for id in balance[*] { set balance[id] = balance[id] + balance[id] / 10 }
      set mean = sum(balance[*]) / count(balance[*])
      for shop, item in stock[*, *] { if stock[shop, item] == 0 { delete stock[shop, item] } }
    }

A pattern is a key with `*` for one or more subscripts, as in `stock[shop + 1, *]`. It matches the
records with that name, that many subscripts and the values that are given, and sees the transaction's
own writes and deletes. Its order is ascending by number, first subscript first.

- `count` and `sum` give 0 if nothing matches. A sum only overflows if its exact total doesn't fit.
- `for` runs its block for each match in order, with one new local for each `*`. The keys are fixed as
  it begins, so no wrong guess can make it run forever. An `abort` or an error ends the whole transaction.
- `show` prints a pattern's records in that order. One that matches nothing isn't a miss.

A `*` subscript is refused anywhere else. `count`, `sum`, `for` and `in` can also be used as names.

Each use of a pattern reads it afresh, which is called a *scan*. A scan is one step of a worker, and a
rerun that it causes names its first wrong key:

    rerun #2 audit on w1: in balance[*] it read no balance[3] from the store, but validation found balance[3] = 5 from #1 open

## Ranges
    txn plan {
      for month in 1..term[7] { set due[7, month] = principal[7] / term[7] }
    }

`for NAME in FIRST..LAST` runs its block for each whole number from FIRST up to LAST, both included, and
not at all if FIRST is greater. The ends are any expressions, and are worked out once, in that order,
before the loop begins. Ranges and pattern loops nest in each other. `..` is refused anywhere else.

A range isn't a read, but a wrong guess could make it all but endless, as it could nested pattern loops.
So a transaction that loops for long, while those before it still have to run, is *deferred*, even by a
schedule's step. It keeps its progress and frees its worker, and goes on or reruns once they're final.
NOTES.md says how long that is. With `--trace` it looks like this:

    defer #3 plan on w1: it has counted for long ahead of its turn

## Schedules
A schedule is a file that tells the workers what to do, with one step on each line.

| Line | What happens |
|-|-|
| `w1 start NAME` | Worker 1 begins, reruns or resumes that transaction |
| `w1 step` | It makes the next read, or publishes the writes if there's none left |
| `w1 finish` | It steps until it has published, paused or been deferred. Each frees the worker |
| `w1 run NAME` | `start`, and then `finish` |
| `w1 validate NAME` | It repeats that transaction's reads. A wrong one turns its writes into warnings |
| `commit` | Transactions are validated in order, as far as they hold, and stored |
| `stop` | The run ends, and what isn't committed is dropped |

A step that makes no sense when its turn comes is reported and skipped. When the schedule runs out,
the workers finish the batch by themselves, taking the earliest work first.

## Limits of time and memory
The figures below were measured by hand.

- The batch and the records are held in memory, and a run that commits ends by rewriting the store's one
  file. A million transfers over 100,000 accounts took about 13 seconds and 1.4 GB. Opening a million
  accounts with one range took about 2 seconds and 400 MB.
- Memory also grows with the writes between commits, and a lower `--commit-every` reduces it. Paying 100
  days of interest on 100,000 accounts, with a transaction for each day, took 1 GB by default and
  0.3 GB with `--commit-every 1`.
- If every transaction fights over one record, expect up to about one rerun of each for every worker.
- A scan takes time for each record that it matches, and none for those that later transactions add. A
  deleted record still takes time until the transaction that deleted it is final, unless the reader itself
  both added and deleted it. Paying interest on 100,000 accounts after 100,000 transfers took about 3
  seconds.
- Scanning a pattern again takes that time again, but no more memory. Taking the sum and the count of
  10,000 accounts once for each of them took about 10 seconds and 16 MB. So put a `sum` that a loop doesn't
  change in a `let` before it.
- A range has no limit, so one that really is endless runs until it's killed or the memory runs out. With
  several workers, it can keep the transactions before it from being committed, even with
  `--commit-every 1`.

## What is proved, and what is only tested
`stet prove` checks the proofs, and `stet test --scripts` runs the tests.

### Proved about the result
These hold for every batch, schedule and number of workers. Most are claims on `run_batch`, in
src/driver.stet.
- Each commit leaves exactly the records that running the batch one transaction at a time would, up to
  that point. So no abandoned write gets in, nothing committed is applied again, and no pattern
  overlooks a record or counts a later one.
- A run only succeeds if it has committed the whole batch.
- A transaction's error only fails the batch if the given order has the same error at the same place.
- A batch only resumes if it wasn't abandoned, and its committed transactions still have the same
  *digest*, which is a hash of their text. A batch only begins if no other is unfinished.
- The only other command that commits is `abandon`, and it changes no record and no count.
- A command whose output couldn't be written exits with 3.

What "one at a time" means is written down in src/in_order.stet and src/meaning.stet, apart from the code
that the workers run. The two are proved to agree on arithmetic, overflow, conditions, keys, a
transaction's own writes, patterns and their order, and ranges. They share the function that splits a key
into its name and subscripts, which is proved to give back what the key was made from.

These proofs begin once the batch has been parsed and the store has been loaded, and end where a commit
is handed to the store. So parsing, loading and what the store's file then holds are only tested. Nothing
is proved about time or memory, or that a run gets to its end without a panic.

### Proved about single steps
Each of these is proved of one step. That the engine takes the step whenever it should is only tested.
- A read finds the version from the nearest earlier transaction that has one. A scan is offered the keys
  that earlier transactions have written, and none that only later ones have.
- When a transaction publishes, its new writes replace all of its old ones.
- A transaction that's found wrong leaves no value for others to read. When its writes are turned into
  warnings, none is missed. That the engine has them turned into warnings, and not just removed, is only
  tested.
- A read pauses if, and only if, it meets a warning. A scan meets one if it's on any key that fits the
  pattern and that the scan's own transaction hasn't written. This isn't proved of a step that first takes
  turns of a range, or has to validate or defer a long run.
- To save memory, a transaction that scans a pattern many times keeps only some of the results for
  validation. That hides no mistake: if a result that it dropped was wrong, so is one that it kept.
- When a rerun starts, its cause is recorded. The cause is a read that the transaction really made, and a
  different value for it. For a scan, it names a key that fits the pattern and that the transaction hadn't
  written.
- No commit is made until the lines printed so far have been written.
- A commit is synced to the disk before it's reported. Opening or reading a store syncs its folder or
  saves it anew. That this is enough to survive a crash is only tested.

### Only tested
- The parser is compared with a separate model of the whole language, in src/language.tests, on every pair
  of operators, on extreme values and on generated transactions.
- Generated batches store what that model says, under generated schedules. They're also stopped, resumed
  under other schedules, and run on the records of earlier batches.
- A comment that hides something behind a CR is refused, in generated batches and schedules.
- The digest notices an edit to a committed transaction. The test tries every one-character edit of one.
- The report, `show` and `status` say the right things, and the other exit codes are as given above.
- A pause lasts until the writer has rerun, and each rerun is printed with a true cause.
- When a scan pauses or proves wrong, the report names the first key at fault and who wrote it. A changed
  value doesn't rerun a transaction that only counted the records or looped over their keys.
- The workers finish the batch, with an effort in proportion to its size. Loops that only a wrong guess
  began are deferred or rerun, and a range that ends at the largest number doesn't overflow.
- Scanning a pattern many times takes little memory, and a large scan costs no more for the records that
  later transactions add. A transaction with long loops isn't validated again after each short one before it.
- Whatever `run`, `status` or `show` has reported survives simulated kills, power cuts and disk failures.
  A store from an earlier build still opens, and commands that overlap take turns. A damaged store is
  refused, unless the damage looks just like a crash, as NOTES.md explains.

### Checked as it runs
The store's checksums are checked whenever it's read, and its size is checked before each commit.
