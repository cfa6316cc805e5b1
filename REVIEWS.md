# Reviews

## 2027-01-07, after ranges were added (123e22a)
I found no wrong result, and three bugs of time or memory. I tried:
- 18,000 random batches with ranges and patterns against a model of my own, under random schedules,
  stops and numbers of workers. About 3,000 had a deferral. All the records and exit codes agreed.
- 35 odd ranges: extreme ends, a misplaced `..`, comments, reused names, and errors in either end.
- A million accounts, 10,000 loans of 360 months, and thousands of long ranges over the same records.
  A batch with no ranges took as long as in the build before them, and left the same bytes.
- Kills during a run, 40 runs at once, a closed store cut at every byte, links, and `show` piped into `run`.

### Bugs
**1. A pattern that's read in a loop is slowed by records that only later transactions add.**

    awk 'BEGIN {
      print "batch l txn charge { for id in 1..40000 { set balance[id] = 100 - sum(fee[*]) } }"
      for (i = 1; i <= 40000; i++) printf "txn f%d { set fee[%d] = 1 }\n", i, i
    }' > fees.batch
    tmp/main run tmp/db1 fees.batch

This should take under a second, as it does with `--workers 1` (0.1 s). The pattern matches nothing,
and README.md says that reading one "takes time for each record that it matches, and none for the
others". With the default options it took **4 minutes**, with no rerun or pause. With 10,000 for both
numbers it took 12 s, and with 20,000 it took 51 s.

**2. A loop that changes a small family and reads it at each turn takes gigabytes.**

    batch w
    txn weekly {
      for day in 1..20000 {
        set window[day] = day  delete window[day - 7]  set week[day] = sum(window[*])
      }
    }

The pattern never matches more than seven records, so by the same sentence this should take a moment.
As 20,000 transactions, the same work takes 0.2 s and 31 MB. This took 20 s and **13.7 GB**. With 5,000
days it took 1 GB and with 10,000 it took 3.9 GB, so a somewhat longer one can't run at all. The block
written out 10,000 times does the same, also in the build before ranges.

Memory grows like that without deletes too. `for i in 1..1000 { set balance[count(balance[*]) + 1] = 0 }`
after a transaction that opens 100,000 accounts took **8 GB**. README.md warns of the time that this
takes, but not of any memory, and it gives 400 MB for a million accounts.

**3. Pattern loops from a wrong guess can hold the only worker after the schedule has run out.**
First run `batch i txn i { for i in 1..2000 { set item[i] = 1 } }`. Then run this with `--workers 1`
and a schedule of the one line `w1 start t`:

    batch s
    txn clear { for i in item[*] { delete item[i] } }
    txn t { for a in item[*] { for b in item[*] { for c in item[*] { set n = 1 } } } }

It should end at once, as it does with `--workers 2`, since in the given order `t` visits nothing.
NOTES.md only lets a schedule's own `run` or `finish` see such loops through. It was still running when
I killed it after 200 s.

### For the owner to decide
NOTES.md or README.md names each of these, and I saw each happen.
- **Reported commits can be lost without a word.** I killed a run after `committed 1659 of 3001`, and
  cut the store's file in half. `status` then said `committed 840 of 3001`, and exited with 0.
- **A backup of the same size that's restored during a run is overwritten,** and the run exits with 0.
- **A batch file that's cut short between transactions completes.** The whole file is then refused, and
  under another name it would apply the first part twice.
- **A range that really is endless runs silently until it's killed.** With four workers, the transaction
  before it was never committed, even with `--commit-every 1`. With one worker it was.
- **A schedule's `run` sees wrong pattern loops through.** Bug 3's batch hangs under `w1 run t`, even
  with four workers.
- **A script hangs if it calls `status` while it reads a long report from a pipe,** since `status` waits
  for the run.
