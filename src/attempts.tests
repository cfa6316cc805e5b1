// That the runs which aren't final keep few keys from their patterns, each alone and all together.
import ./batch
import ./crew { Crew }
import ./engine { Engine, long_patience }
import ./helpers { Use, balances, family, finish, repeated, run }

// This counts the keys themselves, and doesn't trust `kept_keys`.
fn Attempts.keys_in_scans(self) -> Int {
  @by_position.values().flat_map(attempt => copy attempt.reads).sum(guess => match guess {
    :record(_) => 0
    :scan(scan) => scan.own.size + scan.found.values.size + scan.found.writers.size
  })
}

test "a loop that reads a pattern at each turn doesn't keep its records each time" {
  statement = each(
    `for day in 1..900 { set window[day] = day  delete window[day - 7]  set week[day] = sum(window[*]) }`,
    `for id in balance[*] { set gap[id] = balance[id] - sum(balance[*]) / count(balance[*]) }`,
    `for i in 1..100 { set balance[count(balance[*]) + 1] = 0 }`,
    `for i in 1..500 { set invoice[count(invoice[*]) + 1] = 0 }`,
  )

  transactions = batch.parse("batch b txn t \{ {statement} }").transactions
  var engine = Engine.new(transactions, 0, balances(300))
  run(edit engine, 0)
  expect engine.attempts.keys_in_scans() < 5000
  engine.settle()
  expect engine.prefix.end == 1
}

// What an earlier transaction does to one of a few records, which the loop may write too.
data Upset { record: Few, value: Few?, steps_before: Few }
type Few = Int where 0 <= it <= 3

fn Upset.text(self) -> Text {
  key = "balance[{@record * 35}]"
  if @value is some(value) { "set {key} = {value}" } else { "delete {key}" }
}

// The earlier transactions publish while the loop is under way, and may undo what one another did.
test "however a loop uses a pattern, it keeps few scans, and a wrong one is caught" (
  uses_in_turn: [Use; 4],
  upsets: List<Upset>,
  steps_before: u8,
) {
  set_time_limit(120s)
  earlier = repeated(upsets.size, at => "txn t{at} \{ {upsets[at].text()} }")
  block = uses_in_turn.map(one => one.text).join(" ")
  transactions = batch.parse(
    "batch b {earlier} txn loop \{ set n = 0  for i in 1..60 \{ {block} } }"
  ).transactions
  var engine = Engine.new(transactions, 0, balances(100)), in_order = copy engine
  engine.start(2, upsets.size)
  for at, upset in upsets {
    for _ in 0..upset.steps_before + if at == 0 { Int(steps_before) } else { 0 } {
      if engine.jobs.has(2) { engine.step(2, long_patience) }
    }

    run(edit engine, at)
  }

  while engine.jobs.has(2) { engine.step(2, long_patience) }
  expect engine.attempts.keys_in_scans() < 3000

  engine.settle()
  if not engine.prefix.is_finished() { run(edit engine, upsets.size) }
  engine.settle()
  for position in 0..transactions.size { run(edit in_order, position) }
  in_order.settle()
  expect engine.prefix.end == transactions.size and engine.prefix.records == in_order.prefix.records
  expect engine.attempts.kept_keys == 0
}

// Each is deferred at its inner loop, if not before, and keeps what it has read by then.
test "many wrong loops over a large pattern don't each keep its records" {
  set_time_limit(120s)
  loops = `if not exists closed { for a in balance[*] { for b in balance[*] { set n = 1 } } }`
  guessers = repeated(150, at => "txn t{at} \{ {loops} }")
  transactions = batch.parse("batch b txn shut \{ set closed = 1 } {guessers}").transactions
  var engine = Engine.new(transactions, 0, balances(5000))
  for position in 1..=150 { run(edit engine, position) }
  expect engine.attempts.keys_in_scans() < 510_000

  while not engine.prefix.is_finished() {
    run(edit engine, engine.prefix.end)
    engine.settle()
  }

  expect engine.prefix.end == 151 and not engine.prefix.records.has("n")
}

// They're all either done or deferred long before `slow` is.
test "transactions that each read a large pattern don't pile up behind a slow one" {
  set_time_limit(120s)
  statement = each("set total = sum(b[*])", "for i in b[*] \{ set total = count(c[*]) }")
  transactions = batch.parse("""
    batch b txn slow \{ for i in 1..4000 \{ set n = count(b[*, *]) {"+ 1 ".repeat(1500)} } }
    {repeated(150, at => "txn t{at} \{ {statement} }")}
    """).transactions
  var engine = Engine.new(transactions, 0, family("b", 5000))
  var crew = Crew.new(4, none), readers = Set<Size>()
  while engine.prefix.end == 0 {
    crew.play_round(edit engine)
    for event in engine.take_events() {
      if event.change is :scanned(_, _) { readers.add(event.position) }
    }
  }

  expect 4 < readers.size < 110
  finish(edit engine, 4, none, rounds: 2_000_000)
}
