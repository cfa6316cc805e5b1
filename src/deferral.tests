// When a run is deferred, and that loops from a wrong guess can't keep a batch from ending.
import random
import ./batch
import ./crew { Crew }
import ./helpers { CrewSize, Over, act_at_random, family, finish, repeated, run }
import ./story { check_story }

const loans = `
  batch loans
  txn rate { set term = years * 12000 }
  txn plan { for month in 1..term { set last = month } }
  `

test "a long range is deferred ahead of its turn, and then goes on from where it was" {
  transactions = batch.parse(loans).transactions
  var engine = Engine.new(transactions, 0, Map.of_pairs([("years", 1), ("term", 12000)]))
  run(edit engine, 1)
  run(edit engine, 0)
  expect engine.agenda.stages == [:executed, :deferred] and engine.deferrals.waiting == 1
  expect engine.start(1, 1) fails Refusal.wrong_stage(:deferred)

  engine.settle()
  run(edit engine, 1)
  engine.settle()
  expect engine.prefix.records["last"] == 12000 and engine.deferrals.waiting == 0
  expect engine.take_events().count(event => event.change is :fetched(_, _)) == 2
}

test "a long range isn't deferred if all before it have run, unless one of those guessed wrong" {
  transactions =
    batch.parse(loans.replace("txn rate", "txn cut \{ set years = 1 } txn rate")).transactions
  years = each(1, 1 << 40)
  var engine = Engine.new(transactions, 0, Map.of_pairs([("years", years)]))
  for position in [1, 0, 2] { run(edit engine, position) }
  expected: List<Stage> = if years == 1 {
    [:executed, :executed, :executed]
  } else {
    [:executed, :invalid, :deferred]
  }

  expect engine.agenda.stages == expected
}

// Its cost passes the usual patience in the first loop, or the long patience if that has a long
// block.
test "a run is deferred before a pattern that would prolong its loops, and for no other" {
  (statements, stage) = each(
    ("for i in b[*] \{ set c[i] = b[i] }  set n = sum(b[*])", Stage.executed),
    ("set n = count(b[*]) + sum(b[*]) + count(b[*])", Stage.executed),
    ("for i in b[*] \{ set c[i] = count(d[*]) }", Stage.deferred),
    ("for i in b[*] \{}  for i in d[*] \{}", Stage.deferred),
    ("for i in b[*] \{ {"set n = 1 ".repeat(4000)} }", Stage.deferred),
  )

  transactions = batch.parse("batch b txn first \{} txn t \{ {statements} }").transactions
  var engine = Engine.new(transactions, 0, family("b", 2000))
  run(edit engine, 1)
  expect engine.agenda.stages[1] == stage
}

// Nothing is settled, as under a schedule with no `commit`. One transaction may be left out.
test "long runs don't each validate all those before them again" {
  loops = repeated(40, at => "txn t{at} \{ for i in b[*] \{}  for i in b[*] \{} }")
  transactions = batch.parse("batch b {loops}").transactions
  var engine = Engine.new(transactions, 0, family("b", 1500))
  run(edit engine, 0)
  (cost_of_one, left_out) = (engine.total_cost, each(1, 20, 40))
  for position in 1..40 {
    if position != left_out { run(edit engine, position) }
  }

  expect engine.total_cost <= 2 * 40 * cost_of_one
}

// Each would take 30 to the power of 8 turns. `slow` reads for long enough that they all begin.
test "loops that only a wrong guess began are given up, and don't hold up the batch" {
  loops = "{repeated(8, at => "for i{at} in b[*] \{")} set n = 1 {"}".repeat(8)}"
  guard = each("go", "count(open[*])")
  transactions = batch.parse("""
    batch b
    txn slow \{ set go = 0 {repeated(100, at => "+ exists c[{at}]")}  delete open[1] }
    {repeated(5, at => "txn t{at} \{ if {guard} \{ {loops} } }")}
    txn after \{ set done = exists n }
    """).transactions
  var initial: Map<Text, Int> = Map.of_pairs([("go", 1), ("open[1]", 1)])
  for at in 0..30 { initial["b[{at}]"] = 1 }
  var engine = Engine.new(transactions, 0, initial)
  finish(edit engine, each(2, 4, 9), each(none, some(1)))
  expect engine.prefix.records["done"] == 0

  story = engine.take_events()
  check_story(story, transactions, initial)
  expect story.any(event => event.change is :reran(_, _))
}

// The workers all begin with an endless range, which leaves none for the transaction that ends it.
test "ranges that only a wrong guess made endless don't hold up the batch" {
  statement = each(
    "for i in 1..term \{}",
    "for i in -term..0 \{ set due[i] = 1 }",
    "for i in 1..term \{ set due[i] = exists paid[i] }",
    "for i in 1..term \{ set due[i] = count(b[*]) }",
    "for i in b[*] \{ for j in 1..term \{ for k in 1..0 \{} } }",
    "if term > 3 \{ for i in 0..{Int.max_value()} \{ set n = i } }",
  )
  transactions = batch.parse("""
    batch b txn shorten \{ set term = 3 } {repeated(4, at => "txn t{at} \{ {statement} }")}
    """).transactions
  initial: Map<Text, Int> = Map.of_pairs([("term", Int.max_value()), ("b[1]", 1)])
  size = each(1, 4)
  var engine = Engine.new(transactions, 0, initial), alone = Engine.new(transactions, 0, initial)
  for worker in 1..=size { engine.start(worker, worker) }
  finish(edit engine, size, each(none, some(1)), rounds: 10_000)
  finish(edit alone, 1, none)
  expect engine.prefix.fault is none and engine.prefix.records == alone.prefix.records

  story = engine.take_events()
  check_story(story, transactions, initial)
  expect story.count(event => event.change is :reran(_, cause) and cause.guess.key == "term")
    == size
}

// Forty loops of these kinds in turn, which either nest, or follow one another and each double what
// the next goes over. They'd all but never end.
fn endless_loops(kinds: [Over], is_nested: Bool) -> Text {
  loops = repeated(40, at => {
    over = match kinds[at % kinds.size] {
      :stored => "b[*]"
      :own => "x[*]"
      :range => "1..count(x[*])"
    }

    doubling = "set b[2 * i{at} + 1] = 1  set x[2 * i{at}] = 1  set x[2 * i{at} + 1] = 1"
    "for i{at} in {over} \{ {if is_nested { "" } else { "{doubling}  set b[2 * i{at}] = 1 }" }}"
  })

  "set x[1] = 1  set x[2] = 1  {loops} {if is_nested { "}".repeat(40) } else { "" }}"
}

test "loops of any kind that only a wrong guess runs cost little, whatever the workers do" (
  first: Over,
  others: List<Over>,
  is_nested: Bool,
  size: CrewSize,
  seed: u8,
  steps: u8,
) {
  set_time_limit(120s)
  loops = endless_loops([first] + others, is_nested)
  transactions = batch.parse("""
    batch b txn shut \{ set closed = 1 }
    {repeated(size, at => "txn t{at} \{ if not exists closed \{ {loops} } }")}
    """).transactions
  initial: Map<Text, Int> = Map.of_pairs([("b[1]", 1), ("b[2]", 1)])
  var engine = Engine.new(transactions, 0, initial), dice = random.new(seed)
  for worker in 1..=size { engine.start(worker, worker) }
  var crew = Crew.new(size, if seed % 2 == 0 { some(seed) } else { none }), turn = 0
  while not engine.prefix.is_finished() {
    turn += 1
    if turn <= steps {
      act_at_random(edit engine, edit dice, size)
    } else {
      crew.play_round(edit engine)
    }

    expect engine.total_cost < 100_000 * size and turn < 100_000
  }

  expect engine.prefix.records == Map.of_pairs([("b[1]", 1), ("b[2]", 1), ("closed", 1)])
  check_story(engine.take_events(), transactions, initial)
}

test "an endless range after a real error doesn't keep the batch from stopping" {
  transactions = batch.parse("""
    batch b txn broken \{ set x = {repeated(50, at => "exists c[{at}] +")} missing }
    txn endless \{ for i in 0..{Int.max_value()} \{} }
    """).transactions
  var engine = Engine.new(transactions, 0, Map())
  if each(false, true) {
    run(edit engine, 0)
    engine.start(1, 1)
    engine.step(1)
  }

  finish(edit engine, 2, none)
  expect engine.prefix.end == 0 and engine.prefix.fault?.problem == :missing("missing")
}
