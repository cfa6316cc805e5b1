#!/bin/sh
# Runs a small batch through the built program, $PROGRAM, in an empty folder.
set -eu

echo 'batch b txn one { set n = 1 + exists n } txn two { set n = n + 1 }' > batch
"$PROGRAM" run db batch > report
grep -q '^rerun #2 two' report
test "$("$PROGRAM" show db)" = 'n = 2'
