#!/bin/sh
# Runs long ranges through the built program, $PROGRAM. It starts in an empty folder.
set -euf

# Each takes seconds. The arguments are a batch, the line that its report ends with, and options.
run() {
  batch=$1 totals=$2
  shift 2
  timeout 120 "$PROGRAM" run db "$batch" "$@" > report
  test "$(tail -n 1 report)" = "batch $batch: $totals"
}

echo 'One transaction opens a million accounts, and the next reads them all.'
echo 'batch bank
  txn open { for id in 1..1000000 { set balance[id] = id } }
  txn audit { set total = 0  for id in 1..1000000 { set total = total + balance[id] } }' > bank
run bank '2 applied, 0 aborted, 0 reruns, 0 pauses' --workers 1
awk 'BEGIN { for (i = 1; i <= 1000000; i++) printf "balance[%d] = %d\n", i, i }' > expected
echo 'total = 500000500000' >> expected
"$PROGRAM" show db 'balance[*]' total | diff expected -
rm -r db

echo 'A schedule sees a million turns through, even ahead of their turn.'
echo 'batch early txn first {} txn add { set n = 0  for i in 1..1000000 { set n = n + 1 } }' > early
printf 'w1 run add\nw1 run first\ncommit\nstop\n' > backward
run early '2 applied, 0 aborted, 0 reruns, 0 pauses' --schedule backward

echo 'A hundred loans that each guess an endless term.'
echo 'batch stale txn open { set term = 9223372036854775807 }' > stale
run stale '1 applied, 0 aborted, 0 reruns, 0 pauses'
awk 'BEGIN {
  print "batch loans txn shorten { set term = 2 }"
  for (i = 1; i <= 100; i++) {
    printf "txn t%d { for month in 1..term { set due[%d, month] = month } }\n", i, i
    printf "w1 run t%d\n", i > "ahead"
    printf "due[%d,1] = 1\ndue[%d,2] = 2\n", i, i > "expected"
  }
}' > loans
run loans '101 applied, 0 aborted, 100 reruns, 0 pauses' --schedule ahead --workers 1
"$PROGRAM" show db 'due[*,*]' | diff expected -
