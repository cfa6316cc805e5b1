#!/bin/sh
# Runs loops that read patterns through the built program, $PROGRAM. It starts in an empty folder.
set -euf

# The arguments are a limit in seconds, a batch that fails unless its results are right, and options.
run() {
  limit=$1 batch=$2
  shift 2
  timeout "$limit" "$PROGRAM" run db "$batch" "$@" > report
  tail -n 1 report | grep -q "^batch $batch: .* applied, 0 aborted"
}

# This takes a tenth of a second, and far more than its limit if the deleted days are looked at.
echo 'A week that rolls over 20,000 days.'
echo 'batch weekly
  txn roll { for day in 1..20000 { set window[day] = day  delete window[day - 7]  set week[day] = sum(window[*]) } }
  txn check { if week[3] != 6 or week[8] != 35 or week[20000] != 139979 or count(window[*]) != 7 { fail "wrong" } }
' > weekly
run 5 weekly --workers 1
test "$(cat report)" = 'committed 2 of 2
batch weekly: 2 applied, 0 aborted, 0 reruns, 0 pauses'
