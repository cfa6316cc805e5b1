# Reviews

## 2027-01-07, after ranges were added (123e22a)
I found no wrong result, and three bugs of time or memory. I tried:
- 18,000 random batches with ranges and patterns against a model of my own, under random schedules,
  stops and numbers of workers. About 3,000 had a deferral. All the records and exit codes agreed.
- 35 odd ranges: extreme ends, a misplaced `..`, comments, reused names, and errors in either end.
- A million accounts, 10,000 loans of 360 months, and thousands of long ranges over the same records.
  A batch with no ranges took as long as in the build before them, and left the same bytes.
- Kills during a run, 40 runs at once, a closed store cut at every byte, links, and `show` piped into `run`.

### Bugs
**1. A pattern that's read in a loop is slowed by records that only later transactions add.**

    awk 'BEGIN {
      print "batch l txn charge { for id in 1..40000 { set balance[id] = 100 - sum(fee[*]) } }"
      for (i = 1; i <= 40000; i++) printf "txn f%d { set fee[%d] = 1 }\n", i, i
    }' > fees.batch
    tmp/main run tmp/db1 fees.batch

This should take under a second, as it does with `--workers 1` (0.1 s). The pattern matches nothing,
and README.md says that reading one "takes time for each record that it matches, and none for the
others". With the default options it took **4 minutes**, with no rerun or pause. With 10,000 for both
numbers it took 12 s, and with 20,000 it took 51 s.

**2. A loop that changes a small family and reads it at each turn takes gigabytes.**

    batch w
    txn weekly {
      for day in 1..20000 {
        set window[day] = day  delete window[day - 7]  set week[day] = sum(window[*])
      }
    }

The pattern never matches more than seven records, so by the same sentence this should take a moment.
As 20,000 transactions, the same work takes 0.2 s and 31 MB. This took 20 s and **13.7 GB**. With 5,000
days it took 1 GB and with 10,000 it took 3.9 GB, so a somewhat longer one can't run at all. The block
written out 10,000 times does the same, also in the build before ranges.

Memory grows like that without deletes too. `for i in 1..1000 { set balance[count(balance[*]) + 1] = 0 }`
after a transaction that opens 100,000 accounts took **8 GB**. README.md warns of the time that this
takes, but not of any memory, and it gives 400 MB for a million accounts.

**3. Pattern loops from a wrong guess can hold the only worker after the schedule has run out.**
First run `batch i txn i { for i in 1..2000 { set item[i] = 1 } }`. Then run this with `--workers 1`
and a schedule of the one line `w1 start t`:

    batch s
    txn clear { for i in item[*] { delete item[i] } }
    txn t { for a in item[*] { for b in item[*] { for c in item[*] { set n = 1 } } } }

It should end at once, as it does with `--workers 2`, since in the given order `t` visits nothing.
NOTES.md only lets a schedule's own `run` or `finish` see such loops through. It was still running when
I killed it after 200 s.

### For the owner to decide
NOTES.md or README.md names each of these, and I saw each happen.
- **Reported commits can be lost without a word.** I killed a run after `committed 1659 of 3001`, and
  cut the store's file in half. `status` then said `committed 840 of 3001`, and exited with 0.
- **A backup of the same size that's restored during a run is overwritten,** and the run exits with 0.
- **A batch file that's cut short between transactions completes.** The whole file is then refused, and
  under another name it would apply the first part twice.
- **A range that really is endless runs silently until it's killed.** With four workers, the transaction
  before it was never committed, even with `--commit-every 1`. With one worker it was.
- **A schedule's `run` sees wrong pattern loops through.** Bug 3's batch hangs under `w1 run t`, even
  with four workers.
- **A script hangs if it calls `status` while it reads a long report from a pipe,** since `status` waits
  for the run.

## 2027-01-07, a second look at the same code (7c15d56)
I found no wrong result and no false report, and three more bugs of time or memory. The three above are
still open. I tried what that review didn't:
- The report. For 64,000 random batches, under random schedules, stops and resumes, I rebuilt the table of
  versions from `--trace`. Its reads by key, 70,000 pauses, 200,000 causes of reruns and totals all agreed
  with that table, and so did the stored records.
- 2,100 mixes of large workloads, some run backward by a schedule, timed against one worker.
- Odd numbers, messages, line ends, names, paths and options, and closed or full outputs.
- Twelve `show`s at once after a kill, kills during `status`, a limit on the file's size, a private store's
  permissions, and a store's folder that's swapped during a run.

### Bugs
**4. A loop that takes both the `sum` and the `count` of one family takes gigabytes,** though it never
changes that family.

    batch m
    txn open { for id in 1..10000 { set balance[id] = id } }
    txn gaps { for id in balance[*] { set gap[id] = balance[id] - sum(balance[*]) / count(balance[*]) } }

This should take seconds and a few megabytes. With `sum` in place of `count` it reads just as much, and
takes 9 s and 14 MB. README.md warns of that time, but not of any memory. I killed this at **17 GB**,
after 29 s. With 2,000 accounts it took 0.6 GB and with 4,000 it took 2.3 GB, even with one worker.

**5. A transaction with nested pattern loops slows down the short ones before it.**

    awk 'BEGIN {
      print "batch m txn open { set n = 0  for i in 1..1000 { set team[i] = 1 } }"
      print "txn scan { set rate = 7  for i in 1..3000000 { if exists waiver[i] { set rate = 0 } } }"
      for (i = 1; i <= 200000; i++) printf "txn t%d { set n = n + 1  set log[n] = exists rate }\n", i
      print "txn audit { for a in team[*] { for b in team[*] { if exists game[a, b] { set k = 1 } } } }"
    }' > audit.batch
    tmp/main run tmp/db5 audit.batch

This should take seconds, as README.md has the workers finish "with an effort in proportion to the batch".
It takes 2 s with `--workers 1`, 4 s without `audit`, and 4.5 s with `1..1000` for each `team[*]`, which
reads the same games. With the default options it took **3 minutes**, with no more reruns or pauses than
in the last two of those.

**6. Once a schedule has had one transaction deferred, its later steps get slower and slower.**

    awk 'BEGIN {
      print "batch d txn open { for i in 1..1100 { set a[i] = 0 } }"
      for (i = 1; i <= 1000; i++) printf "txn t%d { for i in 1..1100 { set a[i] = a[i] + 1 } }\n", i
      print "txn last { for i in 1..3000000 { set z = i } }"
    }' > days.batch
    { echo "w1 run last"; echo "w1 run open"; seq -f "w1 run t%g" 1000; } > days.schedule
    tmp/main run tmp/db6 days.batch --schedule days.schedule

This should take about 2 s, as it does without the schedule's first line, since `last` shares no record
with the others. It took **158 s**, with no rerun or pause.

### For the owner to decide
- **A comment that ends in a lone CR hides the transactions after it, and the batch still succeeds.**
  NOTES.md names this. `printf 'batch pay # January\rtxn a { set x = 1 }\r'` makes a batch that prints
  `committed 0 of 0` and exits with 0. With its line ends mended, it's refused, as its name is taken. One
  such comment in an ordinary file skips the next line without a word.
- **Memory grows with the writes between commits, and not only with the batch and the records,** which are
  all that README.md mentions. 100 days of interest on 100,000 accounts, a transaction each, took 1.1 GB,
  against 0.2 GB with `--commit-every 1`. Those 100 are by default one commit, so a crash loses all the work.
