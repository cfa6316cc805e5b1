import ./batch
import ./helpers { family, repeated, run }
import ./transaction { Fault }

// `pay` finds out whom to pay from `choose`, and `audit` reads what it may have paid.
const payday = `
  batch payday
  txn choose { set payee = 2 }
  txn pay { set paid[payee] = 10 }
  txn audit { set first_was_paid = exists paid[1] }
  `

fn records(pairs: [(Text, Int)]) -> Map<Text, Int> { Map.of_pairs(pairs) }

fn Engine.rerun_causes(edit self) -> List<Cause> {
  @take_events().filter_map(e => if e.change is :reran(_, cause) { some(cause) } else { none })
}

test "a wrong read turns writes into warnings, which pause a reader until the rerun" {
  transactions = batch.parse(payday).transactions
  var engine = Engine.new(transactions, 0, records([("payee", 1)]))
  run(edit engine, 1)
  run(edit engine, 0)
  engine.validate(1, 1)
  run(edit engine, 2)
  expect engine.stages == [:executed, :invalid, :paused]
  expect engine.start(1, 2) fails Refusal.wrong_stage(:paused)

  // The warning stays for as long as the rerun takes.
  engine.start(2, 1)
  engine.step(2)
  expect engine.stages[2] == :paused
  engine.step(2)
  run(edit engine, 2)
  engine.settle()

  expect engine.prefix.records == records([("payee", 2), ("paid[2]", 10), ("first_was_paid", 0)])
  guess = Read { key: "payee", found: Found { value: 1, writer: none } }
  expect engine.rerun_causes()
    == [Cause { guess, found: Found { value: 2, writer: 0 }, dropped: none }]
}

test "a reader of an abandoned write reruns, even if no worker validates anything" {
  transactions = batch.parse(payday).transactions
  var engine = Engine.new(transactions, 0, records([("payee", 1)]))
  for position in [1, 2, 0, 1, 2] {
    run(edit engine, position)
    engine.settle()
  }

  expect engine.prefix.records == records([("payee", 2), ("paid[2]", 10), ("first_was_paid", 0)])
  expect engine.rerun_causes().map(cause => cause.guess.key) == ["payee", "paid[1]"]
}

test "a read that now meets a warning isn't wrong yet" {
  transactions = batch.parse(payday).transactions
  var engine = Engine.new(transactions, 0, records([("payee", 1)]))
  for position in [1, 2, 0] { run(edit engine, position) }
  engine.validate(1, 1)
  engine.validate(1, 2)
  expect engine.take_events().last() == Event { position: 2, change: :validated(1, :undecided) }
}

test "a write of the value that was guessed causes no rerun" {
  transactions = batch.parse(payday).transactions
  var engine = Engine.new(transactions, 0, records([("payee", 2)]))
  for position in [2, 1, 0] { run(edit engine, position) }
  engine.settle()
  expect engine.prefix.end == 3
}

test "an error from a wrong guess is dropped" {
  transactions = batch.parse(payday).transactions
  var engine = Engine.new(transactions, 0, Map())
  for position in [1, 0, 1, 2] {
    run(edit engine, position)
    engine.settle()
  }

  expect engine.prefix.end == 3
  expect engine.rerun_causes().map(cause => cause.dropped)
    == [Fault { problem: :missing("payee"), line: 3 }]
}

test "a step that makes no sense is refused" {
  transactions = batch.parse(payday).transactions
  var engine = Engine.new(transactions, 1, Map())
  expect engine.step(1) fails Refusal.idle
  expect engine.start(1, 0) fails Refusal.wrong_stage(:final)
  expect engine.validate(1, 1) fails Refusal.wrong_stage(:fresh)

  engine.start(1, 1)
  expect engine.start(1, 2) fails Refusal.busy
  expect engine.validate(1, 2) fails Refusal.busy
  expect engine.start(2, 1) fails Refusal.wrong_stage(:running)
}

// `guess` has run too early. Its writes to x[10] and x[9] become warnings once that's found out.
fn after_wrong_guess(reader: Str, scene: fn(edit Engine)) {
  transactions = batch.parse("""
    batch b
    txn first \{ set flag = 1  set x[20] = 1 }
    txn guess \{ if not exists flag \{ set x[10] = 1  delete x[9] } }
    txn reader \{ {reader} }
    """).transactions
  var engine = Engine.new(transactions, 0, Map())
  run(edit engine, 1)
  scene(edit engine)
}

test "a pattern pauses at its first warning, unless it had already written that key" {
  (reader, key) = each(
    ("set n = count(x[*])  set x[9] = 0", some("x[9]")),
    ("set x[9] = 0  for i in x[*] \{}", some("x[10]")),
    ("set x[9] = 0  delete x[10]  set n = sum(x[*])", none),
    ("set n = count(x[*, *])", none),
  )

  after_wrong_guess(reader, (edit engine) => {
    run(edit engine, 0)
    engine.validate(1, 1)
    run(edit engine, 2)
    pauses = engine.take_events()
      .filter_map(e => if e.change is :paused(_, at, _) { some(at) } else { none })
    expect pauses.first() == key
  })
}

test "a key that had already been written can't make a pattern wrong" {
  (reader, stage) = each(
    ("set x[20] = 5  set n = sum(x[*])", Stage.executed),
    ("set n = sum(x[*])  set x[20] = 5", Stage.invalid),
  )

  after_wrong_guess(reader, (edit engine) => {
    for position in [2, 0] { run(edit engine, position) }
    engine.validate(1, 2)
    expect engine.stages[2] == stage
  })
}

test "a pattern that now meets a warning isn't wrong yet" {
  after_wrong_guess("set n = count(x[*])", (edit engine) => {
    for position in [2, 0] { run(edit engine, position) }
    engine.validate(1, 1)
    engine.validate(1, 2)
    expect engine.take_events().last() == Event { position: 2, change: :validated(1, :undecided) }
  })
}

// How many keys the runs that aren't final have kept from their patterns.
fn Engine.keys_kept(self) -> Int {
  @attempts.values().flat_map(attempt => copy attempt.reads).sum(guess => match guess {
    :record(_) => 0
    :family(scan) => scan.own.size + scan.found.values.size + scan.found.writers.size
  })
}

fn balances(count: Size) -> Map<Text, Int> {
  records(List.filled_by(count, at => ("balance[{at + 1}]", at)))
}

test "a loop that reads a pattern at each turn doesn't keep its records each time" {
  statement = each(
    `for day in 1..900 { set window[day] = day  delete window[day - 7]  set week[day] = sum(window[*]) }`,
    `for id in balance[*] { set gap[id] = balance[id] - sum(balance[*]) / count(balance[*]) }`,
    `for i in 1..100 { set balance[count(balance[*]) + 1] = 0 }`,
    `for i in 1..500 { set invoice[count(invoice[*]) + 1] = 0 }`,
  )

  transactions = batch.parse("batch b txn t \{ {statement} }").transactions
  var engine = Engine.new(transactions, 0, balances(300))
  run(edit engine, 0)
  expect engine.keys_kept() < 5000
  engine.settle()
  expect engine.prefix.end == 1
}

// Each is deferred at its inner loop, if not before, and keeps what it has read by then.
test "many wrong loops over a large pattern don't each keep its records" {
  set_time_limit(120s)
  loops = `if not exists closed { for a in balance[*] { for b in balance[*] { set n = 1 } } }`
  guessers = repeated(150, at => "txn t{at} \{ {loops} }")
  transactions = batch.parse("batch b txn shut \{ set closed = 1 } {guessers}").transactions
  var engine = Engine.new(transactions, 0, balances(5000))
  for position in 1..=150 { run(edit engine, position) }
  expect engine.keys_kept() < 510_000

  while not engine.prefix.is_finished() {
    run(edit engine, engine.prefix.end)
    engine.settle()
  }

  expect engine.prefix.end == 151 and not engine.prefix.records.has("n")
}

table Use | text: Str {
  count   | "set n = n * 3 % 1000003 + count(balance[*])"
  sum     | "set n = n * 3 % 1000003 + sum(balance[*])"
  visit   | "for id in balance[*] \{ set n = n * 3 % 1000003 + id }"
  add     | "set balance[1000 + i] = i"
  change  | "set balance[i] = n % 1000"
  remove  | "delete balance[i + 30]"
}

// What an earlier transaction does to one of a few records, which the loop may write too.
data Upset { record: Few, value: Few?, steps_before: Few }
type Few = Int where 0 <= it <= 3

fn Upset.text(self) -> Text {
  key = "balance[{@record * 35}]"
  if @value is some(value) { "set {key} = {value}" } else { "delete {key}" }
}

// The earlier transactions publish while the loop is under way, and may undo what one another did.
test "however a loop uses a pattern, it keeps few readings, and a wrong one is caught" (
  uses_in_turn: [Use; 4],
  upsets: List<Upset>,
  steps_before: u8,
) {
  set_time_limit(120s)
  earlier = repeated(upsets.size, at => "txn t{at} \{ {upsets[at].text()} }")
  block = uses_in_turn.map(one => one.text).join(" ")
  transactions = batch.parse(
    "batch b {earlier} txn loop \{ set n = 0  for i in 1..60 \{ {block} } }"
  ).transactions
  var engine = Engine.new(transactions, 0, balances(100)), in_order = copy engine
  engine.start(2, upsets.size)
  for at, upset in upsets {
    for _ in 0..upset.steps_before + if at == 0 { Int(steps_before) } else { 0 } {
      if engine.jobs.has(2) { engine.step(2, long_patience) }
    }

    run(edit engine, at)
  }

  while engine.jobs.has(2) { engine.step(2, long_patience) }
  expect engine.keys_kept() < 3000

  engine.settle()
  if not engine.prefix.is_finished() { run(edit engine, upsets.size) }
  engine.settle()
  for position in 0..transactions.size { run(edit in_order, position) }
  in_order.settle()
  expect engine.prefix.end == transactions.size and engine.prefix.records == in_order.prefix.records
  expect engine.kept == 0
}

type Later = adds | deletes | guesses_wrong

// What it costs to run and validate a reader, once these later transactions have run.
fn work_of_reader(reader: Use, later: [Later]) -> Int {
  writers = repeated(later.size, at => {
    statement = if later[at] is :deletes { "delete balance[i]" } else { "set balance[i] = 1" }
    guard = if later[at] is :guesses_wrong { "not exists n" } else { "1" }
    "txn t{at} \{ if {guard} \{ for i in {at * 100}..{at * 100 + 299} \{ {statement} } } }"
  })

  transactions = batch.parse("""
    batch b txn first \{ set n = 0  set balance[1] = 2  set balance[250] = 2 }
    txn reader \{ let i = 1 {reader.text} } {writers}
    """).transactions
  var engine = Engine.new(transactions, 0, balances(120))
  for position in 2..transactions.size { run(edit engine, position) }
  run(edit engine, 0)
  for position in 2..transactions.size { engine.validate(1, position) }

  work_before = engine.work()
  run(edit engine, 1)
  engine.validate(1, 1)
  engine.work() - work_before
}

test "what later transactions have written adds nothing to a pattern's cost" (later: [Later; 3]) {
  reader = each(Use.count, Use.sum, Use.visit)
  expect work_of_reader(reader, later) == work_of_reader(reader, [])
}
