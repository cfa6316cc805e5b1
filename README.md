# speculate

A storage engine that applies a batch of transactions as if in their given order, while workers run
them out of order. Each transaction reads the nearest earlier *provisional version* of a record. When
a read proves wrong, that transaction's writes become *warnings*, at which later readers pause until
it has rerun. The validated prefix of the batch is committed to disk as it grows, and every rerun is
reported with its cause. The workers are scripted and take turns on one core, so a run repeats exactly.

## Try it
`stet build` writes the program to tmp/main.

    tmp/main run tmp/db examples/accounts.batch
    tmp/main run tmp/db examples/payday.batch --schedule examples/payday.schedule
    tmp/main show tmp/db

The second command prints this, and with `--trace` it prints [every step](examples/payday.trace):

    rerun #2 pay on w1: it read payee = 1 from the store, but validation found payee = 2 from #1 hire
    abort #3 audit: nothing was paid to 1
    committed 3 of 4
    rerun #4 share on w1: it read staff = 0 from the store, but validation found staff = 3 from #1 hire; its error is dropped (line 16: division by zero)
    committed 4 of 4
    batch payday: 3 applied, 1 aborted, 2 reruns, 1 pause

| Command | What it does |
|-|-|
| `run STORE BATCH` | Runs a batch, or the rest of one. STORE is a folder, which is made if it's missing |
| `show STORE [KEY...]` | Prints those records, or all of them. A KEY may be a pattern, such as `'stock[2,*]'` |
| `status STORE` | Prints how far each batch has got |
| `abandon STORE NAME` | Gives up the rest of an unfinished batch. What it committed stays |

`run` takes `--schedule FILE`, `--workers N` (4), `--commit-every N` (1,000), `--trace`, and
`--seed N`, which makes the workers dawdle at random.

The exit code is 0 for success, 1 if a transaction really failed or `show` missed a key, 2 for input
that's refused, 3 if the store can't be read or written or any output is lost, and 4 after a
schedule's `stop`. A closed pipe ends a command quietly, with 141.

After a crash or an error, run the same command again, and it goes on from the last commit. You may
first edit the transactions that aren't committed. Until then the store takes no other batch. A batch
is known by its name, so running a complete one again changes nothing.

## Batches
    batch transfers

    txn open { set balance[1] = 100  set balance[2] = 0  set payee = 2 }

    txn pay {
      let to = payee                     # a local, which lasts to the end of its block
      if not exists balance[to] {
        fail "no such account"           # an error: the batch stops here
      } else if balance[1] < 30 {
        abort "too little"               # this transaction writes nothing, and the batch goes on
      }

      set balance[1] = balance[1] - 30
      set balance[to] = balance[to] + 30
      delete payee
    }

A record is a 64-bit whole number. Its key is a name with any number of computed subscripts, as in
`stock[shop, item + 1]`. From loosest to tightest, the operators are `or`, `and`, `not`, the six
comparisons, `+ -`, and `* / %`. Zero is false. Reading a missing record, dividing by zero and
overflow are errors, like `fail`.

In a batch or a schedule, a comment runs from `#` to the end of its line, and a line ends only at LF or
CR LF. If a comment has a CR with anything but white space after it on its line, the file is refused with
that line's number, and nothing is stored. Any other CR outside a message is white space.

## Patterns
    txn month_end {
      for id in balance[*] { set balance[id] = balance[id] + balance[id] / 10 }
      set mean = sum(balance[*]) / count(balance[*])
      for shop, item in stock[*, *] { if stock[shop, item] == 0 { delete stock[shop, item] } }
    }

A pattern is a key with `*` for one or more subscripts, as in `stock[shop + 1, *]`. It matches the
records with that name, that many subscripts and the values that are given, and sees the transaction's
own writes and deletes. Its order is ascending by number, first subscript first.

- `count` and `sum` give 0 if nothing matches. A sum only overflows if its exact total doesn't fit.
- `for` runs its block for each match in order, with one new local for each `*`. The keys are fixed as
  it begins, so no wrong guess can make it run forever. An `abort` or an error ends the whole transaction.
- `show` prints a pattern's records in that order. One that matches nothing isn't a miss.

A `*` subscript is refused anywhere else. `count`, `sum`, `for` and `in` can still be names. Reading a
pattern is one step, and a rerun that it causes names its first wrong key:

    rerun #2 audit on w1: in balance[*] it read no balance[3] from the store, but validation found balance[3] = 5 from #1 open

## Ranges
    txn plan {
      for month in 1..term[7] { set due[7, month] = principal[7] / term[7] }
    }

`for NAME in FIRST..LAST` runs its block for each whole number from FIRST up to LAST, both included, and
not at all if FIRST is greater. The ends are any expressions, and are worked out once, in that order,
before the loop begins. Ranges and pattern loops nest in each other. `..` is refused anywhere else.

A range isn't a read, but a wrong guess could make it all but endless, as it could nested pattern loops.
So a transaction that loops for long, while those before it still have to run, is *deferred*, even by a
schedule's step: it frees its worker, and goes on or reruns once they're final. NOTES.md says how long
that is. With `--trace` it looks like this:

    defer #3 plan on w1: it has counted for long ahead of its turn

## Schedules
| Line | What happens |
|-|-|
| `w1 start NAME` | Worker 1 begins, reruns or resumes that transaction |
| `w1 step` | It makes the next read, or publishes the writes if there's none left |
| `w1 finish` | It steps until it has published, paused or been deferred. Each frees the worker |
| `w1 run NAME` | `start`, and then `finish` |
| `w1 validate NAME` | It repeats that transaction's reads. A wrong one turns its writes into warnings |
| `commit` | The prefix is validated as far as it goes, and stored |
| `stop` | The run ends, and what isn't committed is dropped |

A step that makes no sense when its turn comes is reported and skipped. When the schedule runs out,
the workers finish the batch by themselves, taking the earliest work first.

## How sure it is
**Proved about the result,** for every compiled batch, schedule and number of workers (`run_batch` in
src/driver.stet):
- Each commit leaves exactly the records that running the batch one transaction at a time would, up to
  that point. So no abandoned write gets in, nothing committed is applied again, and no pattern
  overlooks a record or counts a later one.
- A run only succeeds if it has committed the whole batch. A command whose output couldn't be written
  exits with 3. The other exit codes are only tested.
- A transaction's error only fails the batch if the given order has the same error at the same place.
- A batch only resumes if it wasn't abandoned, and its committed transactions still have the same
  *digest*, which is a hash of their text. It only begins if no other is unfinished.
- Nothing else commits but `abandon`, which changes no record and no count.

"One at a time" is defined in src/in_order.stet and src/meaning.stet, apart from the workers'
interpreter. The two are proved to agree on arithmetic, overflow, conditions, keys, a transaction's own
writes, patterns and their order, and ranges, whose block runs once for each number in turn. They share
the function that takes a key apart, which is proved to undo a key's spelling.

These proofs begin once the batch has been parsed and the store has been loaded, and end where a commit
is handed to the store. Parsing, loading, what the store's file then holds, and what the report, `show`
and `status` say are only tested. Nothing is proved about time or memory, or that a run gets to its end
without a panic.

**Proved about single steps.** That the engine takes each step when it should, so that they add up to
the rule over a whole run, is only tested.
- The table of versions gives a reader the nearest earlier one. Writes that are published to it replace
  all of that transaction's old ones. It gives a pattern just the keys that earlier transactions wrote.
- A transaction that's found wrong leaves no value for others to read. That each of its writes stays as
  a warning is proved of the table, and only tested of the engine.
- A reader pauses if, and only if, it meets a warning. For a pattern, that's a warning on any key that
  fits it and that its own transaction hasn't written. This leaves out a step at which long loops have to
  be validated or deferred first.
- However few readings of a pattern a run keeps, one of those is wrong if any that it made is.
- Starting a rerun records its cause, which is a read that it made and a different value. A pattern's
  cause is a key that fits it and that its transaction hadn't written.
- No commit is made until the lines printed so far have been written.
- A commit is synced before it's reported, and opening or reading a store syncs its folder or saves it
  anew. That these calls are enough to survive a crash is only tested.

**Only tested:**
- The parser, against a separate model of the whole language (src/language.tests): every pair of
  operators, extreme values, and generated transactions. The model writes a range's block out for each
  number.
- That a comment which hides something behind a CR is refused, in generated batches and schedules.
- Generated batches against that model, under generated schedules. They stop, resume under other
  schedules, and start from the records of earlier batches.
- That the digest notices any edit to a committed transaction, by trying every one-character edit of one.
- That a pause lasts until the writer has rerun, each rerun is printed with a true cause, and the
  workers finish, with an effort in proportion to the batch.
- That a pattern's pause or rerun names the first such key in its order, and the right writers, and that
  another value alone doesn't rerun a `count` or a loop.
- That counting never overflows, and that loops which the given order doesn't run, over ranges or
  patterns, are deferred or rerun, so that the batch ends.
- That a run keeps few readings of a pattern, that later transactions' records add nothing to a large
  one's cost, and that long loops aren't validated again for each short transaction before them.
- The disk: what `run`, `status` or `show` has reported survives simulated kills, power cuts and disk
  failures, an earlier build's file is still read, and commands that overlap take turns. Damage is
  refused, unless it looks just like a crash (see NOTES.md).

**Checked as it runs:** the store's checksums whenever it's read, and its size before each commit.

The batch and the records are held in memory, and a run that commits ends by rewriting the store's one
file. A million transfers over 100,000 accounts took about 13 seconds and 1.4 GB. If every transaction
fights over one record, expect up to about one rerun of each for every worker.

Reading a pattern takes time for each record that it matches, and none for those that later transactions
add. A deleted record still takes time until the transaction that deleted it is final, unless the reader
itself both added and deleted it. Paying interest on 100,000 accounts after 100,000 transfers took about
3 seconds.

A pattern is read afresh each time, which takes time but no more memory. Taking the sum and the count of
10,000 accounts once for each of them took about 10 seconds and 16 MB. So put a `sum` that a loop doesn't
change in a `let` before it.

Opening a million accounts with one range took about 2 seconds and 400 MB. A range has no limit, so one
that really is endless runs until it's killed or the memory runs out.
