#!/bin/sh
# Runs patterns over large stores through the built program, $PROGRAM, with the default workers. It
# starts in an empty folder. awk writes each batch, and what it should store.
set -euf

# Each takes seconds, and would take hours if a pattern looked at the records that it doesn't match.
check() {
  timeout 120 "$PROGRAM" run "$1.db" "$1" > report
  "$PROGRAM" show "$1.db" "$2" | diff expected -
}

echo '100,000 transfers among 100,000 accounts, and then interest on them all.'
awk 'BEGIN {
  srand(1); size = 100000
  print "batch bank txn open {"
  for (i = 0; i < size; i++) { balance[i] = 1000; printf "set balance[%d] = 1000\n", i }
  print "}"
  for (i = 0; i < size; i++) {
    from = int(rand() * size); to = int(rand() * size); balance[from] -= 30; balance[to] += 30
    printf "txn t%d { set balance[%d] = balance[%d] - 30", i, from, from
    printf " set balance[%d] = balance[%d] + 30 }\n", to, to
  }
  print "txn interest { for id in balance[*] { set balance[id] = balance[id] + balance[id] / 10 } }"
  for (i = 0; i < size; i++) printf "balance[%d] = %d\n", i, balance[i] + balance[i] / 10 > "expected"
}' > bank
check bank 'balance[*]'

# `stock` is stored with the shop first. `sold` has it last, and is the same transaction's own writes.
echo 'A loop over 10,000 shops that sums the 20 items of each.'
awk 'BEGIN {
  print "batch shops"
  for (shop = 0; shop < 10000; shop++) {
    printf "txn open%d { set shop[%d] = 0", shop, shop
    for (item = 0; item < 20; item++) printf " set stock[%d, %d] = %d", shop, item, shop + item
    print " }"
    printf "shop[%d] = %d\n", shop, 20 * shop + 190 + 20 > "expected"
  }
  print "txn tally { for s, i in stock[*, *] { set sold[i, s] = 1 }"
  print "  for s in shop[*] { set shop[s] = sum(stock[s, *]) + sum(sold[*, s]) } }"
}' > shops
check shops 'shop[*]'

echo "100,000 orders from 20,000 customers, which each count their customer's."
awk 'BEGIN {
  srand(2)
  print "batch orders"
  for (i = 0; i < 100000; i++) {
    customer = int(rand() * 20000)
    printf "txn t%d { set order[%d, %d] = 1 set nth[%d] = count(order[%d, *]) }\n", i, customer, i, i, customer
    printf "nth[%d] = %d\n", i, ++orders[customer] > "expected"
  }
}' > orders
check orders 'nth[*]'

echo 'A short queue that 100,000 records pass through.'
awk 'BEGIN {
  print "batch queue"
  for (i = 0; i < 100000; i++) {
    printf "txn t%d { set job[%d] = 1 delete job[%d] set length[%d] = count(job[*]) }\n", i, i, i - 3, i
    printf "length[%d] = %d\n", i, (i < 3 ? i + 1 : 3) > "expected"
  }
}' > queue
check queue 'length[*]'
