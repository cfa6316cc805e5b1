// What the workers are charged for their work, and that their effort stays in proportion.
import ./batch
import ./crew { Crew }
import ./engine { Engine, long_patience, usual_patience }
import ./helpers { Over, Use, balances, repeated, run }
import ./transaction { Transaction }

// A transaction with a pattern or a range may repeat its instructions this many times.
const family_size = 1500

fn may_repeat(source: Transaction) -> Bool {
  source.code.any(instruction => instruction.action is :scan(_, _) | :range(_))
}

// Lets four workers finish the batch. Running or validating a transaction can take as long as it
// has instructions, and all of that together has to stay in proportion to the batch.
fn check_effort(edit engine: Engine, transactions: [Transaction]) {
  lengths = transactions.map(one => one.code.size * if may_repeat(one) { family_size } else { 1 })
  var crew = Crew.new(4, none), effort = 0
  while not engine.prefix.is_finished() {
    crew.play_round(edit engine)
    for event in engine.take_events() {
      if event.change is :began(_) | :reran(_, _) | :validated(_, _) | :invalidated(_) {
        effort += lengths[event.position]
      }
    }
  }

  expect engine.prefix.fault is none
  expect effort <= 30 * lengths.sum()
}

fn opening_records() -> Map<Text, Int> { Map.of_pairs([("rate", 1), ("fees", 0), ("last", 0)]) }

type Part = long_levy | long_audit | long_stamp | long_formula | chain | unrelated

fn Part.source(self, name: Str) -> Text {
  reads = repeated(1500, at => "+ exists b[{at}]")
  match self {
    :long_levy => "txn {name} \{ set fees = rate {reads} }"
    :long_audit => "txn {name} \{ set total = 0 {reads} }"
    :long_stamp => "txn {name} \{ {repeated(1500, at => "set c[{at}] = last")} }"
    :long_formula => "txn {name} \{ set total = last {"+ 1 ".repeat(2500)} }"
    :chain => repeated(
      500,
      at => "txn {name}{at} \{ set fees = rate + fees  if rate > 1 \{ set last = {at} } }",
    )
    :unrelated => repeated(500, at => "txn {name}{at} \{ set own[{at}] = rate }")
  }
}

// Everything else runs before the first transaction, and so with the old rate.
fn run_all_but_first(edit engine: Engine, patience: Int = usual_patience) {
  for position in 1..engine.agenda.stages.size { run(edit engine, position, patience) }
}

// While `levy` reruns, each fee pauses at the one before it. They then go on one at a time.
test "a long audit isn't validated again for each of the fees before it" {
  transactions = batch.parse("""
    batch month
    txn reprice \{ set rate = 2 {repeated(4000, at => "+ exists b[{at}]")} }
    txn levy \{ set fees = rate {repeated(3000, at => "+ exists b[{at}]")} }
    {repeated(800, at => "txn fee{at} \{ set fees = rate + fees }")}
    txn audit \{ set total = 0 {repeated(4000, at => "+ exists b[{at}]")} }
    """).transactions
  var engine = Engine.new(transactions, 0, opening_records())
  check_effort(edit engine, transactions)
}

test "effort stays in proportion, however long and short transactions are mixed" {
  set_time_limit(120s)
  parts = [each(Part.all).source("a"), each(Part.all).source("b"), each(Part.all).source("c")]
  transactions = batch.parse("batch b txn reprice \{ set rate = 2 } {parts.join(" ")}").transactions

  var engine = Engine.new(transactions, 0, opening_records())
  run_all_but_first(edit engine)
  check_effort(edit engine, transactions)
}

test "a large pattern or range isn't gone through again for each of the fees before it" {
  audit = each(
    "set total = count(b[*])",
    "set total = sum(b[*]) + fees",
    "for i in b[*] \{ set c[i] = b[i] }",
    "for i in b[*] \{ set c[i] = last }",
    "for i in 0..{family_size - 1} \{ set c[i] = b[i] }",
    "for i in 0..{family_size - 1} \{ set c[i] = last }",
  )
  transactions = batch.parse("""
    batch b txn reprice \{ set rate = 2 } {Part.chain.source("fee")} txn audit \{ {audit} }
    """).transactions
  var records = opening_records()
  for at in 0..family_size { records["b[{at}]"] = 1 }
  var engine = Engine.new(transactions, 0, records)
  run_all_but_first(edit engine)
  check_effort(edit engine, transactions)
}

// An audit whose loops have these kinds, and whose innermost block reads a new record each time.
fn nested_audit(kinds: [Over], turns: Int) -> Text {
  loops = repeated(kinds.size, at => match kinds[at] {
    :stored => "for i{at} in b[*] \{"
    :own => "for i{at} in x[*] \{"
    :range => "for i{at} in 1..{turns} \{"
  })

  key = "game[{List.filled_by(kinds.size, at => "i{at}").join(", ")}]"
  "for i in 1..{turns} \{ set x[i] = 1 } {loops} set seen = exists {key} {"}".repeat(kinds.size)}"
}

// How often that audit is validated while 500 fees before it rerun, and how many rounds they take.
fn validations_and_rounds(kinds: [Over], turns: Int) -> (Int, Int) {
  audit = nested_audit(kinds, turns)
  transactions = batch.parse("""
    batch b txn reprice \{ set rate = 2 } {Part.chain.source("fee")} txn audit \{ {audit} }
    """).transactions
  var records = opening_records()
  for at in 0..turns { records["b[{at}]"] = 1 }
  var engine = Engine.new(transactions, 0, records)
  run_all_but_first(edit engine, long_patience)

  var crew = Crew.new(4, none), validations = 0
  while not engine.prefix.is_finished() {
    crew.play_round(edit engine)
    validations += engine.take_events()
      .count(event => event.position == transactions.size - 1 and event.change is :validated(_, _))
  }

  (validations, crew.round)
}

test "validating long loops of any kind takes up a worker for as long as their reads do" (
  kinds: [Over; 3],
  is_deep: Bool,
) {
  set_time_limit(120s)
  (depth, turns) = if is_deep { (3, 14) } else { (2, 36) }
  (validations, rounds) = validations_and_rounds(kinds[..depth], turns)

  // A round is worth 32 instructions to each worker, and a read takes at least 4 of them here.
  expect 0 < validations and (validations - 4) * turns.pow(depth) <= 4 * 8 * rounds
}

// Both audits are short runs, so validating one is only charged for its ranges and the scans that
// it kept. The fees take about two rounds each, and the audit is validated about every tenth round.
// Charged for all its loops, the first would be validated just 12 times. Each validation is a line
// of the trace, which mustn't change, so the counts are exact.
test "validating short nested loops isn't charged for the scans that they dropped" {
  expect validations_and_rounds([:range, :own, :stored], 7) == (117, 1003)
  expect validations_and_rounds([:stored, :stored], 18) == (96, 1003)
}

type Later = adds | deletes | guesses_wrong

// What it costs to run and validate a reader, once these later transactions have run.
fn cost_of_reader(reader: Use, later: [Later]) -> Int {
  writers = repeated(later.size, at => {
    statement = if later[at] is :deletes { "delete balance[i]" } else { "set balance[i] = 1" }
    guard = if later[at] is :guesses_wrong { "not exists n" } else { "1" }
    "txn t{at} \{ if {guard} \{ for i in {at * 100}..{at * 100 + 299} \{ {statement} } } }"
  })

  transactions = batch.parse("""
    batch b txn first \{ set n = 0  set balance[1] = 2  set balance[250] = 2 }
    txn reader \{ let i = 1 {reader.text} } {writers}
    """).transactions
  var engine = Engine.new(transactions, 0, balances(120))
  for position in 2..transactions.size { run(edit engine, position) }
  run(edit engine, 0)
  for position in 2..transactions.size { engine.validate(1, position) }

  cost_before = engine.total_cost
  run(edit engine, 1)
  engine.validate(1, 1)
  engine.total_cost - cost_before
}

test "what later transactions have written adds nothing to a pattern's cost" (later: [Later; 3]) {
  reader = each(Use.count, Use.sum, Use.visit)
  expect cost_of_reader(reader, later) == cost_of_reader(reader, [])
}
