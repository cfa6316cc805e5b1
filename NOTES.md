# Notes

## Open questions about the spec
- **Is a pattern that's used twice read twice?** Here it is: each `count`, `sum` and `for` is a step
  of its own, and so is a later read of one of its records. The result is the same either way, but a
  schedule has to count those steps.
- **What if validation finds both a warning and a wrong key in one pattern?** Here the pattern is one
  read, so the warning leaves all of it undecided. The alternative is to rerun at once, and name a key
  that may not turn out to be the first wrong one.

## Rules that must always hold
1. What's stored is exactly what running the batch in its given order gives, whatever the workers do.
   A pattern overlooks no record that an earlier transaction added or deleted, and counts no later write.
2. A write that a rerun abandoned is never seen in the result, or counted by a pattern.
3. An error that came from a wrong guess never fails the batch, and that includes a wrong count, sum
   or loop.
4. What was reported as committed survives a crash, and a crash leaves a whole prefix of the batch.
5. No transaction is applied twice, however often its batch is run.
6. Every rerun is reported, with the read that caused it. For a pattern, that's a key that really
   differed.
7. A reader that meets a warning pauses until its writer has rerun, and the batch still always ends.

## Other rules that a user would notice
- An error that the given order also meets stops the batch at that transaction, and those before it
  stay stored. No other batch runs until an unfinished one is finished or abandoned.
- A read is only wrong when its value is, and not because another writer now supplies the same value.
- A transaction reads each record once by its key. Later reads by that key see that value, or its own
  write. A pattern is read afresh each time.
- A pattern pauses at a warning on any key that fits it, even one with no record, and names the first
  in its order. It's wrong when a match has appeared or vanished, or, for `sum`, has another value.
  Keys that the transaction had already written play no part in either rule.
- Validation that meets a warning leaves that read undecided, and causes no rerun.
- A rerun is printed as it begins, and a commit is only made once the lines before it are written. So
  reruns and aborts after the last commit may be printed again by the run that resumes the batch.
- The report isn't stored. Its last line counts only this run's work.
- A batch that has committed nothing isn't recorded, and holds up no other.
- Committed transactions have to keep their exact text, from `txn` to the closing brace. If an
  unfinished batch is cut down to just those, running it completes it.
- A complete or abandoned batch's name can't be used for a different batch in that store.
- Names of batches and transactions have letters, digits, `_`, `-` and `.`, and a batch's transactions
  all have different ones. A local can't be reassigned or hide another, but it hides records of its name.
  That goes for a loop's locals too, which begin at its block, after the pattern has been worked out.
- A line, and so a comment, ends only at LF or CR LF. A batch can't begin with a byte-order mark.
- `/` and `%` round toward zero. Comparisons don't chain. A message has no escapes and is one line.
- Blocks nest at most 256 levels deep, and so do expressions.
- `--commit-every` is a minimum, and only applies once the schedule has run out.
- After the schedule, running or validating a long transaction keeps a worker from other tasks for a
  time in proportion to its length. The records that its patterns match, and each time round a loop,
  add to that.
- After the schedule, a transaction that keeps reading patterns is validated now and then as it runs.
  So it may be rerun before it has published anything. A schedule's own steps never do that, so a
  `run` or `finish` there sees a transaction through, however long a wrong guess makes its loops.
- The rest of a schedule is ignored once the batch is complete or has failed.
- `show` with no keys sorts them by their bytes. It spells them with no spaces, as in `stock[2,7]`. A
  pattern that's spelled any other way, as `stock[2, *]` and `stock[02,*]` are, is a key that's missing.
- Every command waits while a run has the store. So a script that reads a long report from a pipe, and
  calls `status` or `show` meanwhile, hangs.
- What `status` or `show` prints counts as reported, so after a crash they save the store's file anew
  before they answer. If the store is full or they may not write it, they only sync it and still
  answer. A commit whose own sync had failed could then be shown, and later lost.
- A batch file doesn't mark its end. One that's cut short between transactions completes, and the whole
  file is then refused under that name.
- A run only notices that its file was replaced by a change of size, before a commit. A backup of the
  same size that's copied in during a run is overwritten.
- A run that can't rewrite the store at its end exits with 3 and reports only that, even if a
  transaction failed too. Its commits stay.
- After a crash, a commit that fails its checksum is taken as torn, and dropped, unless the file shows
  that another followed it. That, or any other damage, makes every command refuse the store, which is
  left as it is.
- Between a crash and the next command, a file that's cut short, or blanked from a commit's header to
  its end, looks like one torn commit. Those commits are dropped without a word, even if they were
  reported, and the batch goes on from before them.
