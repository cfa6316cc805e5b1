#!/bin/sh
# Runs loops that read patterns through the built program, $PROGRAM. It starts in an empty folder.
set -euf

# The arguments are a limit in seconds, a batch that fails unless its results are right, and options.
run() {
  limit=$1 batch=$2
  shift 2
  timeout "$limit" "$PROGRAM" run db "$batch" "$@" > report
  tail -n 1 report | grep -q "^batch $batch: .* applied, 0 aborted"
}

# This takes a tenth of a second, and far more than its limit if the deleted days are looked at.
echo 'A week that rolls over 20,000 days.'
echo 'batch weekly
  txn roll { for day in 1..20000 { set window[day] = day  delete window[day - 7]  set week[day] = sum(window[*]) } }
  txn check { if week[3] != 6 or week[8] != 35 or week[20000] != 139979 or count(window[*]) != 7 { fail "wrong" } }
' > weekly
run 5 weekly --workers 1
test "$(cat report)" = 'committed 2 of 2
batch weekly: 2 applied, 0 aborted, 0 reruns, 0 pauses'

# Each takes under a second, and minutes if the charge looks at the fees that come after it.
echo 'A charge on 40,000 accounts, for which a later transaction then levies fees.'
echo 'batch open txn open { set rate = 5  for id in 1..40000 { set account[id] = 1 } }' > open
run 20 open
echo 'batch month
  txn charge {
    for id in account[*] { set balance[id] = 100 - sum(fee[*]) }
    if sum(balance[*]) != 4000000 { fail "wrong" }
  }
  txn levy { for id in account[*] { set fee[id] = 1 } }' > month
run 20 month
test "$(cat report)" = 'committed 2 of 2
batch month: 2 applied, 0 aborted, 0 reruns, 0 pauses'
rm -r db

echo 'The same, with a transaction for each fee.'
awk 'BEGIN {
  print "batch fees txn charge { for id in 1..40000 { set balance[id] = 100 - sum(fee[*]) }"
  print "  if sum(balance[*]) != 4000000 { fail \"wrong\" } }"
  for (i = 1; i <= 40000; i++) printf "txn f%d { set fee[%d] = 1 }\n", i, i
}' > fees
run 20 fees
rm -r db

# Each takes about 5 seconds, and minutes if the audit is validated after every few of the others.
audit() {
  awk -v teams="$1" 'BEGIN {
    print "batch audit txn open { set n = 0  for i in 1.." teams " { set team[i] = 1 } }"
    print "txn scan { set rate = 7  for i in 1..3000000 { if exists waiver[i] { set rate = 0 } } }"
    for (i = 1; i <= 200000; i++) printf "txn t%d { set n = n + 1  set log[n] = exists rate }\n", i
    print "txn audit { for a in team[*] { for b in team[*] { if exists game[a, b] { set k = 1 } } } }"
  }' > audit
  shift
  run 60 audit "$@"
  test "$("$PROGRAM" show db n 'log[200000]')" = 'n = 200000
log[200000] = 1'
  rm -r db
}

echo '200,000 short transactions before an audit with nested loops.'
audit 1000

echo 'The same, where a schedule has run the audit ahead of them.'
printf 'w1 run open\nw1 run audit\n' > ahead
audit 700 --schedule ahead
