batch payday

txn hire {
  set payee = 2
  set staff = staff + 3
}

# Which balance this writes depends on what it reads.
txn pay { set balance[payee] = balance[payee] + 30 }

txn audit {
  if balance[1] == 0 { abort "nothing was paid to 1" }
  set audited = balance[1]
}

txn share { set bonus = 60 / staff }
