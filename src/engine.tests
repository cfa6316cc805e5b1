import ./batch
import ./helpers { run }
import ./transaction { Fault }

// `pay` finds out whom to pay from `choose`, and `audit` reads what it may have paid.
const payday = `
  batch payday
  txn choose { set payee = 2 }
  txn pay { set paid[payee] = 10 }
  txn audit { set first_was_paid = exists paid[1] }
  `

fn records(pairs: [(Text, Int)]) -> Map<Text, Int> { Map.of_pairs(pairs) }

fn Engine.rerun_causes(edit self) -> List<Cause> {
  @take_events().filter_map(e => if e.change is :reran(_, cause) { some(cause) } else { none })
}

test "a wrong read turns writes into warnings, which pause a reader until the rerun" {
  transactions = batch.parse(payday).transactions
  var engine = Engine.new(transactions, 0, records([("payee", 1)]))
  run(edit engine, 1)
  run(edit engine, 0)
  engine.validate(1, 1)
  run(edit engine, 2)
  expect engine.agenda.stages == [:executed, :invalid, :paused]
  expect engine.start(1, 2) fails Refusal.wrong_stage(:paused)

  // The warning stays for as long as the rerun takes.
  engine.start(2, 1)
  engine.step(2)
  expect engine.agenda.stages[2] == :paused
  engine.step(2)
  run(edit engine, 2)
  engine.settle()

  expect engine.prefix.records == records([("payee", 2), ("paid[2]", 10), ("first_was_paid", 0)])
  guess = Read { key: "payee", found: Found { value: 1, writer: none } }
  expect engine.rerun_causes()
    == [Cause { guess, found: Found { value: 2, writer: 0 }, dropped: none }]
}

test "a reader of an abandoned write reruns, even if no worker validates anything" {
  transactions = batch.parse(payday).transactions
  var engine = Engine.new(transactions, 0, records([("payee", 1)]))
  for position in [1, 2, 0, 1, 2] {
    run(edit engine, position)
    engine.settle()
  }

  expect engine.prefix.records == records([("payee", 2), ("paid[2]", 10), ("first_was_paid", 0)])
  expect engine.rerun_causes().map(cause => cause.guess.key) == ["payee", "paid[1]"]
}

test "a read that now meets a warning isn't wrong yet" {
  transactions = batch.parse(payday).transactions
  var engine = Engine.new(transactions, 0, records([("payee", 1)]))
  for position in [1, 2, 0] { run(edit engine, position) }
  engine.validate(1, 1)
  engine.validate(1, 2)
  expect engine.take_events().last() == Event { position: 2, change: :validated(1, :undecided) }
}

test "a write of the value that was guessed causes no rerun" {
  transactions = batch.parse(payday).transactions
  var engine = Engine.new(transactions, 0, records([("payee", 2)]))
  for position in [2, 1, 0] { run(edit engine, position) }
  engine.settle()
  expect engine.prefix.end == 3
}

test "an error from a wrong guess is dropped" {
  transactions = batch.parse(payday).transactions
  var engine = Engine.new(transactions, 0, Map())
  for position in [1, 0, 1, 2] {
    run(edit engine, position)
    engine.settle()
  }

  expect engine.prefix.end == 3
  expect engine.rerun_causes().map(cause => cause.dropped)
    == [Fault { problem: :missing("payee"), line: 3 }]
}

test "a step that makes no sense is refused" {
  transactions = batch.parse(payday).transactions
  var engine = Engine.new(transactions, 1, Map())
  expect engine.step(1) fails Refusal.idle
  expect engine.start(1, 0) fails Refusal.wrong_stage(:final)
  expect engine.validate(1, 1) fails Refusal.wrong_stage(:fresh)

  engine.start(1, 1)
  expect engine.start(1, 2) fails Refusal.busy
  expect engine.validate(1, 2) fails Refusal.busy
  expect engine.start(2, 1) fails Refusal.wrong_stage(:running)
}

// `guess` has run too early. Its writes to x[10] and x[9] become warnings once that's found out.
fn after_wrong_guess(reader: Str, scene: fn(edit Engine)) {
  transactions = batch.parse("""
    batch b
    txn first \{ set flag = 1  set x[20] = 1 }
    txn guess \{ if not exists flag \{ set x[10] = 1  delete x[9] } }
    txn reader \{ {reader} }
    """).transactions
  var engine = Engine.new(transactions, 0, Map())
  run(edit engine, 1)
  scene(edit engine)
}

test "a pattern pauses at its first warning, unless it had already written that key" {
  (reader, key) = each(
    ("set n = count(x[*])  set x[9] = 0", some("x[9]")),
    ("set x[9] = 0  for i in x[*] \{}", some("x[10]")),
    ("set x[9] = 0  delete x[10]  set n = sum(x[*])", none),
    ("set n = count(x[*, *])", none),
  )

  after_wrong_guess(reader, (edit engine) => {
    run(edit engine, 0)
    engine.validate(1, 1)
    run(edit engine, 2)
    pauses = engine.take_events()
      .filter_map(e => if e.change is :paused(_, at, _) { some(at) } else { none })
    expect pauses.first() == key
  })
}

test "a key that had already been written can't make a pattern wrong" {
  (reader, stage) = each(
    ("set x[20] = 5  set n = sum(x[*])", Stage.executed),
    ("set n = sum(x[*])  set x[20] = 5", Stage.invalid),
  )

  after_wrong_guess(reader, (edit engine) => {
    for position in [2, 0] { run(edit engine, position) }
    engine.validate(1, 2)
    expect engine.agenda.stages[2] == stage
  })
}

test "a pattern that now meets a warning isn't wrong yet" {
  after_wrong_guess("set n = count(x[*])", (edit engine) => {
    for position in [2, 0] { run(edit engine, position) }
    engine.validate(1, 1)
    engine.validate(1, 2)
    expect engine.take_events().last() == Event { position: 2, change: :validated(1, :undecided) }
  })
}
