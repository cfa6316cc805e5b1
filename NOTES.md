# Notes

## Open questions about the spec
None.

## Rules that must always hold
1. What's stored is exactly what running the batch in its given order gives, whatever the workers do.
   A pattern overlooks no record that an earlier transaction added or deleted, and counts no later write.
2. A write that a rerun abandoned is never seen in the result, or counted by a pattern.
3. An error that came from a wrong guess never fails the batch, and that includes a wrong count, sum,
   loop or range.
4. What was reported as committed survives a crash, and a crash leaves a whole prefix of the batch.
5. No transaction is applied twice, however often its batch is run.
6. Every rerun is reported, with the read that caused it. For a pattern, that's a key that really
   differed.
7. A reader that meets a warning pauses until its writer has rerun, and the batch still always ends.
   A loop that the given order doesn't run can't keep it from ending.
8. A loop over a range stores just what its block would, if it were written out once for each number in
   turn.
9. Scanning a pattern again and again doesn't take memory for its records each time, and a wrong scan
   is still caught.

## Other rules that a user would notice

### The language
- Names of batches and transactions have letters, digits, `_`, `-` and `.`, and a batch's transactions
  all have different ones.
- A local can't be reassigned or hide another, but it hides records of its name. A loop's locals begin at
  its block, after the pattern or the range's ends have been worked out.
- `/` and `%` round toward zero. Comparisons don't chain. A message has no escapes and is one line.
- Blocks nest at most 256 levels deep, and so do expressions.
- A batch can't begin with a byte-order mark.
- A comment that hides something behind a CR is reported before any other mistake in a batch. An
  unfinished batch with such a comment inside a committed transaction has to be abandoned.

### Reads and validation
- A transaction reads each record once by its key. Later reads by that key see that value, or its own
  write.
- A read is only wrong when its value is, and not because another writer now supplies the same value. A
  scan is wrong when a match has appeared or vanished, or, for `sum`, has another value.
- A scan pauses at a warning on any key that fits its pattern, even one with no record, and names the
  first in the pattern's order. Keys that the transaction had already written neither pause a scan nor
  make it wrong.
- Validation that meets a warning leaves that read undecided, and causes no rerun. A warning leaves all of
  a scan undecided, even if another of its keys is wrong. Once a run has kept about 2,000 keys from its
  scans, a scan that an earlier one implies is only judged along with that one.

### The workers' timing
- The rest of a schedule is ignored once the batch is complete or has failed. A range takes no step of it.
- After the schedule, running or validating a transaction keeps a worker from other tasks for a time in
  proportion to its length, the records that its patterns match and the turns of its loops. A transaction
  that keeps scanning is validated now and then as it runs, so it may be rerun before it has published.
- A run's loops are *long* after about a thousand short turns. For a schedule's step it's about two
  million, unless another transaction is already deferred. Longer blocks and large patterns count for more.
  That's judged before each turn of a range, and before a scan that begins a loop or is inside one. A
  pattern loop counts in full once it has begun, or beforehand if it would take the run past two million.
- A long run isn't deferred if all those before it have run, their reads hold and none has failed. It's
  validated instead, and goes on or has to rerun. So a schedule's step may end with no read, and may find
  this transaction or an earlier one wrong. A deferral isn't counted as a pause, and only a trace shows it.
- While the runs that aren't final hold more than half a million keys from their scans, a scan that begins
  a loop or is inside one always counts beforehand. After the schedule, free workers then only take the
  earliest transaction that isn't final.

### Commits and the report
- `--commit-every` is a minimum, and only applies once the schedule has run out.
- A rerun is printed as it begins, and a commit is only made once the lines before it are written. So
  reruns and aborts after the last commit may be printed again by the run that resumes the batch.
- The report isn't stored. Its last line counts only this run's work.
- A batch that has committed nothing isn't recorded, and holds up no other.
- Committed transactions have to keep their exact text, from `txn` to the closing brace. If an
  unfinished batch is cut down to just those, running it completes it.
- A complete or abandoned batch's name can't be used for a different batch in that store. A batch file
  doesn't mark its end, so one that's cut short between transactions completes, and the whole file is
  then refused under that name.
- `show` with no keys sorts them by their bytes. It spells them with no spaces, as in `stock[2,7]`. A
  pattern that's spelled any other way, as `stock[2, *]` and `stock[02,*]` are, is a key that's missing.

### The store's file
- Every command waits while a run has the store. So a script that reads a long report from a pipe, and
  calls `status` or `show` meanwhile, hangs.
- What `status` or `show` prints counts as reported, so after a crash they save the store's file anew
  before they answer. If the store is full or they may not write it, they only sync it and still
  answer. A commit whose own sync had failed could then be shown, and later lost.
- A run only notices that its file was replaced by a change of size, before a commit. A backup of the
  same size that's copied in during a run is overwritten.
- A run that can't rewrite the store at its end exits with 3 and reports only that, even if a
  transaction failed too. Its commits stay.
- After a crash, a commit that fails its checksum is taken as torn, and dropped, unless the file shows
  that another followed it. That, or any other damage, makes every command refuse the store, which is
  left as it is.
- Between a crash and the next command, a file that's cut short, or blanked from a commit's header to
  its end, looks like one torn commit. Those commits are dropped without a word, even if they were
  reported, and the batch goes on from before them.
