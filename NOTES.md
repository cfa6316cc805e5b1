# Notes

## Open questions about the spec
- **What does a real error do?** SPEC.md only says that a speculative one never fails the batch. Here
  an error that the given order also meets stops the batch at that transaction, and those before it
  stay stored. A transaction that only wants to decline says `abort`, and the batch goes on.
- **When is a read wrong?** Here, when its value is. A read isn't wrong just because another
  transaction, or another run of the same one, now supplies the same value.
- **What may happen between a crash and the rest of its batch?** Here, no other batch, since the
  result would no longer be that of the given order. The owner of the store finishes the batch or
  abandons it.
- **Does what `status` or `show` prints count as reported?** Here it does, so after a crash they save
  the store's file anew before they answer. If the store is full or they may not write it, they only
  sync it and still answer. A commit whose own sync had failed could then be shown, and later lost.
- **Must a store notice that its end has gone?** Between a crash and the next command, a file that's
  cut short, or blanked from a commit's header to its end, looks just like one torn commit. So here
  those commits are dropped without a word, even if they were reported, and the batch goes on from
  before them. The alternative is to record each commit in a second place, which costs a second sync.
- **Should a batch file mark its end?** Here it doesn't. One that's cut short between transactions, as
  by a pipe whose writer died, completes, and the whole file is then refused under that name. The
  alternative is to require a closing word or a count.
- **May `status` and `show` answer during a run?** Here they wait. So a script that reads a long report
  from a pipe, and calls one of them meanwhile, hangs. The alternative is to read the last commit.
- **Must a run notice that its file was replaced?** Here it only notices a change of size, before a
  commit. A backup of the same size that's copied in during a run is overwritten without a word. The
  alternative is to check the file's contents each time.

## Rules that must always hold
1. What's stored is exactly what running the batch in its given order gives, whatever the workers do.
2. A write that a rerun abandoned is never seen in the result.
3. An error that came from a wrong guess never fails the batch.
4. What was reported as committed survives a crash, and a crash leaves a whole prefix of the batch.
5. No transaction is applied twice, however often its batch is run.
6. Every rerun is reported, with the read that caused it.
7. A reader that meets a warning pauses until its writer has rerun, and the batch still always ends.

## Other rules that a user would notice
- A transaction reads each record once. Later reads see that value, or its own write.
- Validation that meets a warning leaves that read undecided, and causes no rerun.
- A rerun is printed as it begins, and a commit is only made once the lines before it are written. So
  reruns and aborts after the last commit may be printed again by the run that resumes the batch.
- The report isn't stored. Its last line counts only this run's work.
- A batch that has committed nothing isn't recorded, and holds up no other.
- Committed transactions have to keep their exact text, from `txn` to the closing brace. If an
  unfinished batch is cut down to just those, running it completes it.
- A complete or abandoned batch's name can't be used for a different batch in that store.
- Names of batches and transactions have letters, digits, `_`, `-` and `.`, and a batch's transactions
  all have different ones. A local can't be reassigned or hide another, but it hides records of its name.
- A line, and so a comment, ends only at LF or CR LF. A batch can't begin with a byte-order mark.
- `/` and `%` round toward zero. Comparisons don't chain. A message has no escapes and is one line.
- Blocks nest at most 256 levels deep, and so do expressions.
- `--commit-every` is a minimum, and only applies once the schedule has run out.
- After the schedule, running or validating a long transaction keeps a worker from other tasks for a
  time in proportion to its length.
- The rest of a schedule is ignored once the batch is complete or has failed.
- `show` sorts keys by their bytes, and spells them with no spaces, as in `stock[2,7]`.
- Every command waits while a run has the store.
- A run that can't rewrite the store at its end exits with 3 and reports only that, even if a
  transaction failed too. Its commits stay.
- After a crash, a commit that fails its checksum is taken as torn, and dropped, unless the file shows
  that another followed it. That, or any other damage, makes every command refuse the store, which is
  left as it is.
