fn of(actions: [Action]) -> Transaction {
  code = List.filled_by(actions.size, at => Instruction { action: actions[at], line: at + 1 })
  Transaction { name: "t", code }
}

fn plain(name: Str) -> KeyForm { KeyForm { name } }

test "a value that was read chooses the next record" {
  balance = KeyForm { name: "balance", subscripts: 1 }
  transaction = of([:get(plain("payee")), :get(balance), :set(plain("seen"))])

  first = start(transaction)
  expect first.status == :needs("payee")
  second = resume(transaction, first, 7)
  expect second.status == :needs("balance[7]")
  expect resume(transaction, second, 30).status
    == :ended(:applied([Write { key: "seen", value: 30 }]))
}

test "a record is asked for once, and never after the transaction has written it" {
  a = plain("a")
  b = plain("b")
  transaction = of([:get(a), :get(a), :compute(:add), :set(b), :get(b), :set(a), :delete(b)])
  expect resume(transaction, start(transaction), 4).status
    == :ended(:applied([Write { key: "b", value: none }, Write { key: "a", value: 8 }]))
}

test "an abort or an error leaves no writes" {
  expect start(of([:push(1), :set(plain("a")), :abort("no")])).status == :ended(:aborted("no"))

  transaction = of([:push(1), :set(plain("a")), :get(plain("b"))])
  expect resume(transaction, start(transaction), none).status
    == :ended(:failed(Fault { problem: :missing("b"), line: 3 }))
}

test "arithmetic is exact, or it's an error" {
  expect compute(:divide, -7, 2) == -3 and compute(:remainder, -7, 2) == -1
  expect compute(:remainder, Int.min_value(), -1) == 0
  expect compute(:divide, Int.min_value(), -1) fails Problem.overflow
  expect compute(:add, Int.max_value(), 1) fails Problem.overflow
  expect compute(:subtract, Int.min_value(), 1) fails Problem.overflow
  expect compute(:multiply, 1 << 32, 1 << 31) fails Problem.overflow
  expect compute(each(Operator.divide, Operator.remainder), 1, 0) fails Problem.division_by_zero
}
