#!/bin/sh
# Runs large batches through the built program, $PROGRAM, and kills it partway. It starts in an
# empty folder. SIZE is the number of transactions.
set -euf
size=${SIZE:-100000}

# Transfers whose payee is itself a record. awk writes the batch, and runs it in order as it goes.
awk -v size="$size" 'BEGIN {
  srand(1)
  print "batch bank"
  for (i = 0; i < 50; i++) {
    balance[i] = 100; payee[i] = i
    printf "txn open%d { set balance[%d] = 100 set payee[%d] = %d }\n", i, i, i, i
  }
  for (i = 0; i < size; i++) {
    from = int(rand() * 50); next_payee = int(rand() * 50); amount = 1 + int(rand() * 60)
    printf "txn t%d { if balance[%d] < %d { abort \"too little\" }", i, from, amount
    printf " let to = payee[%d] set balance[%d] = balance[%d] - %d", from, from, from, amount
    printf " set balance[to] = balance[to] + %d set payee[to] = %d }\n", amount, next_payee
    if (balance[from] >= amount) {
      to = payee[from]; balance[from] -= amount; balance[to] += amount; payee[to] = next_payee
    }
  }
  for (i = 0; i < 50; i++) {
    printf "balance[%d] = %d\npayee[%d] = %d\n", i, balance[i], i, payee[i] > "unsorted"
  }
}' > bank
LC_ALL=C sort unsorted > expected

echo 'Sixteen workers that dawdle.'
"$PROGRAM" run dawdling bank --workers 16 --seed 7 > report
grep -q '^rerun ' report
"$PROGRAM" show dawdling | diff expected -

echo 'A schedule that runs the whole batch backward.'
awk -v size="$size" 'BEGIN { for (i = size - 1; i >= 0; i--) print "w1 run t" i }' > backward
"$PROGRAM" run reversed bank --schedule backward > report
"$PROGRAM" show reversed | diff expected -

echo 'A run that is killed, and then finished.'
mkfifo pipe
"$PROGRAM" run killed bank --commit-every 100 > pipe &
victim=$!
exec 3< pipe  # This stays open and unread, so the run blocks long before its end.
grep -q '^committed [0-9][0-9][0-9][0-9] ' <&3
kill -9 "$victim"
wait "$victim" 2> /dev/null || true
exec 3<&-
"$PROGRAM" status killed | grep -q '^bank: unfinished, committed [0-9][0-9][0-9][0-9]'
"$PROGRAM" run killed bank > report
"$PROGRAM" show killed | diff expected -

echo 'One transaction with as many locals, branches and records.'
awk -v size="$size" 'BEGIN {
  print "batch wide txn wide {"
  for (i = 0; i < size; i++) printf "let x%d = %d if not exists r[%d] { let y = x%d set r[y] = y }\n", i, i, i, i
  print "}"
}' > wide
"$PROGRAM" run single wide > report
test "$("$PROGRAM" show single | wc -l)" -eq "$size"

if [ -w /dev/full ]; then
  echo 'Nothing is committed while its reruns cannot be reported.'
  code=0
  "$PROGRAM" run unheard bank > /dev/full 2> errors || code=$?
  test "$code" -eq 3
  grep -q "the report can't be written" errors
  test -z "$("$PROGRAM" status unheard)"

  echo 'Any output that is lost has the exit code for that.'
  for command in 'show dawdling' 'show dawdling payee[0] absent' 'run dawdling bank' --help; do
    code=0
    "$PROGRAM" $command > /dev/full 2> errors || code=$?
    test "$code" -eq 3
    grep -q "the output can't be written" errors
  done
fi
