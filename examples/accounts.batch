batch accounts

txn open {
  set balance[1] = 0
  set balance[2] = 0
  set payee = 1
  set staff = 0
}
