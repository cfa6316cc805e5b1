import ./batch
import ./engine { long_patience, usual_patience }
import ./events { Change, Event }
import ./helpers { CrewSize, Over, act_at_random, family, finish, repeated, run }
import ./model { Plan, Recipe }
import ./story { check_story }
import ./transaction { Transaction }

// Takes blind steps from position `first`, lets a crew finish, and checks and returns what
// happened.
fn check_run(plan: Plan, first: Size, size: Worker, seed: Int, steps: Int) -> List<Event> {
  transactions = batch.parse(plan.source()).transactions
  history = plan.history
  var engine = Engine.new(transactions, first, history[first]), dice = random.new(seed)
  for _ in 0..steps {
    act_at_random(edit engine, edit dice, size)
    expect engine.prefix.records == history[engine.prefix.end]
  }

  finish(edit engine, size, if seed % 2 == 0 { some(seed) } else { none })
  expect engine.prefix.end == history.size - 1
  expect engine.prefix.records == history[engine.prefix.end]
  expect (engine.prefix.fault is not none) == plan.has_error()
  story = engine.take_events()
  check_story(story, transactions, history[first], first)
  story
}

// The batch runs on what an earlier one left, and some of it may be committed already.
test "any schedule ends in the model's result" (
  earlier: Recipe?,
  recipe: Recipe,
  is_resumed: Bool,
  size: CrewSize,
  seed: u8,
  steps: u8,
) {
  plan = recipe.plan(earlier?.plan().result() else Map())
  first = if is_resumed { Int(seed) % plan.history.size } else { 0 }
  _ = check_run(plan, first, size, seed, steps)
}

// All that happens in 300 runs of ten transactions, each with 400 blind steps. Generated inputs
// lean toward short runs, in which little goes wrong.
fn changes_in_many_runs(has_patterns: fn(Int) -> Bool, has_ranges: Bool) -> List<Change> {
  var changes = List<Change>()
  for seed in 0..300 {
    fails_at = u8(seed % 40)
    plan = Recipe { seed, size: 9, fails_at, has_patterns: has_patterns(seed), has_ranges }.plan()
    changes.append(check_run(plan, 0, 3, seed, 400).map(event => event.change))
  }

  changes
}

test "busy runs meet many warnings and wrong errors, and end in the model's result" {
  changes = changes_in_many_runs(_ => false, has_ranges: false)
  expect changes.count(change => change is :paused(_, _, _)) > 50
  expect changes.count(change => change is :validated(_, :undecided)) > 10
  expect changes.count(change => change is :reran(_, cause) and cause.dropped is not none) > 50
}

test "busy runs with patterns meet each kind of wrong key, and end in the model's result" {
  set_time_limit(120s)
  causes = changes_in_many_runs(_ => true, has_ranges: false)
    .filter_map(change => if change is :reran(_, cause) { some(cause) } else { none })
    .filter(cause => cause.pattern is not none)

  expect causes.count(cause => cause.guess.found.value is none) > 50
  expect causes.count(
    cause => cause.guess.found.value is none and cause.guess.found.writer is not none
  ) > 2
  expect causes.count(cause => cause.found.value is none) > 10
  expect causes.count(
    cause => cause.guess.found.value is not none and cause.found.value is not none
  ) > 10
  expect causes.count(cause => cause.dropped is not none) > 20
}

test "busy runs with ranges meet wrong guesses, and end in the model's result" {
  set_time_limit(120s)
  changes = changes_in_many_runs(seed => seed % 3 == 0, has_ranges: true)
  expect changes.count(change => change is :paused(_, _, _)) > 50
  expect changes.count(change => change is :deferred(_)) > 50
  expect changes.count(change => change is :reran(_, cause) and cause.dropped is not none) > 50
}

test "one worker never has to rerun anything" (recipe: Recipe, seed: Int?) {
  transactions = batch.parse(recipe.plan().source()).transactions
  var engine = Engine.new(transactions, 0, Map())
  finish(edit engine, 1, seed)
  expect not engine.take_events().any(event => event.change is :reran(_, _))
}

test "every worker takes work, as long as there's some" {
  transactions = batch.parse(`batch b txn a {} txn b {} txn c {} txn d {} txn e {}`).transactions
  size = each(1..=6)
  var engine = Engine.new(transactions, 0, Map()), crew = Crew.new(size, none)
  crew.play_round(edit engine)
  expect engine.jobs.size == min(size, 5)
}

test "a crew that fights over one record reruns and pauses, and still counts right" {
  steps = repeated(40, at => "txn t{at} \{ set n = n + 1 }")
  transactions = batch.parse("batch b {steps}").transactions
  initial: Map<Text, Int> = Map.of_pairs([("n", 0)])
  var engine = Engine.new(transactions, 0, initial)
  finish(edit engine, each(4, 64, Int.max_value()), each(0..5))
  expect engine.prefix.records["n"] == 40

  story = engine.take_events()
  check_story(story, transactions, initial)
  expect story.any(event => event.change is :reran(_, _))
  expect story.any(event => event.change is :paused(_, _, _))
}

// A transaction with a pattern or a range may repeat its instructions this many times.
const family_size = 1500

fn may_repeat(source: Transaction) -> Bool {
  source.code.any(instruction => instruction.action is :scan(_, _) | :range(_))
}

// Lets four workers finish the batch. Running or validating a transaction can take as long as it
// has instructions, and all of that together has to stay in proportion to the batch.
fn check_effort(edit engine: Engine, transactions: [Transaction]) {
  lengths = transactions.map(one => one.code.size * if may_repeat(one) { family_size } else { 1 })
  var crew = Crew.new(4, none), effort = 0
  while not engine.prefix.is_finished() {
    crew.play_round(edit engine)
    for event in engine.take_events() {
      if event.change is :began(_) | :reran(_, _) | :validated(_, _) | :invalidated(_) {
        effort += lengths[event.position]
      }
    }
  }

  expect engine.prefix.fault is none
  expect effort <= 30 * lengths.sum()
}

fn opening_records() -> Map<Text, Int> { Map.of_pairs([("rate", 1), ("fees", 0), ("last", 0)]) }

// While `levy` reruns, each fee pauses at the one before it. They then go on one at a time.
test "a long audit isn't validated again for each of the fees before it" {
  transactions = batch.parse("""
    batch month
    txn reprice \{ set rate = 2 {repeated(4000, at => "+ exists b[{at}]")} }
    txn levy \{ set fees = rate {repeated(3000, at => "+ exists b[{at}]")} }
    {repeated(800, at => "txn fee{at} \{ set fees = rate + fees }")}
    txn audit \{ set total = 0 {repeated(4000, at => "+ exists b[{at}]")} }
    """).transactions
  var engine = Engine.new(transactions, 0, opening_records())
  check_effort(edit engine, transactions)
}

type Part = long_levy | long_audit | long_stamp | long_formula | chain | unrelated

fn Part.source(self, name: Str) -> Text {
  reads = repeated(1500, at => "+ exists b[{at}]")
  match self {
    :long_levy => "txn {name} \{ set fees = rate {reads} }"
    :long_audit => "txn {name} \{ set total = 0 {reads} }"
    :long_stamp => "txn {name} \{ {repeated(1500, at => "set c[{at}] = last")} }"
    :long_formula => "txn {name} \{ set total = last {"+ 1 ".repeat(2500)} }"
    :chain => repeated(
      500,
      at => "txn {name}{at} \{ set fees = rate + fees  if rate > 1 \{ set last = {at} } }",
    )
    :unrelated => repeated(500, at => "txn {name}{at} \{ set own[{at}] = rate }")
  }
}

// Everything else runs before the first transaction, and so with the old rate.
fn run_all_but_first(edit engine: Engine, patience: Int = usual_patience) {
  for position in 1..engine.stages.size { run(edit engine, position, patience) }
}

test "effort stays in proportion, however long and short transactions are mixed" {
  set_time_limit(120s)
  parts = [each(Part.all).source("a"), each(Part.all).source("b"), each(Part.all).source("c")]
  transactions = batch.parse("batch b txn reprice \{ set rate = 2 } {parts.join(" ")}").transactions

  var engine = Engine.new(transactions, 0, opening_records())
  run_all_but_first(edit engine)
  check_effort(edit engine, transactions)
}

test "a large pattern or range isn't gone through again for each of the fees before it" {
  audit = each(
    "set total = count(b[*])",
    "set total = sum(b[*]) + fees",
    "for i in b[*] \{ set c[i] = b[i] }",
    "for i in b[*] \{ set c[i] = last }",
    "for i in 0..{family_size - 1} \{ set c[i] = b[i] }",
    "for i in 0..{family_size - 1} \{ set c[i] = last }",
  )
  transactions = batch.parse("""
    batch b txn reprice \{ set rate = 2 } {Part.chain.source("fee")} txn audit \{ {audit} }
    """).transactions
  var records = opening_records()
  for at in 0..family_size { records["b[{at}]"] = 1 }
  var engine = Engine.new(transactions, 0, records)
  run_all_but_first(edit engine)
  check_effort(edit engine, transactions)
}

// They're all either done or deferred long before `slow` is.
test "transactions that each read a large pattern don't pile up behind a slow one" {
  set_time_limit(120s)
  statement = each("set total = sum(b[*])", "for i in b[*] \{ set total = count(c[*]) }")
  transactions = batch.parse("""
    batch b txn slow \{ for i in 1..4000 \{ set n = count(b[*, *]) {"+ 1 ".repeat(1500)} } }
    {repeated(150, at => "txn t{at} \{ {statement} }")}
    """).transactions
  var engine = Engine.new(transactions, 0, family("b", 5000))
  var crew = Crew.new(4, none), readers = Set<Size>()
  while engine.prefix.end == 0 {
    crew.play_round(edit engine)
    for event in engine.take_events() {
      if event.change is :scanned(_, _) { readers.add(event.position) }
    }
  }

  expect 4 < readers.size < 110
  finish(edit engine, 4, none, rounds: 2_000_000)
}

// An audit whose loops have these kinds, and whose innermost block reads a new record each time.
fn nested_audit(kinds: [Over], turns: Int) -> Text {
  loops = repeated(kinds.size, at => match kinds[at] {
    :stored => "for i{at} in b[*] \{"
    :own => "for i{at} in x[*] \{"
    :range => "for i{at} in 1..{turns} \{"
  })

  key = "game[{List.filled_by(kinds.size, at => "i{at}").join(", ")}]"
  "for i in 1..{turns} \{ set x[i] = 1 } {loops} set seen = exists {key} {"}".repeat(kinds.size)}"
}

// How often that audit is validated while 500 fees before it rerun, and how many rounds they take.
fn validations_and_rounds(kinds: [Over], turns: Int) -> (Int, Int) {
  audit = nested_audit(kinds, turns)
  transactions = batch.parse("""
    batch b txn reprice \{ set rate = 2 } {Part.chain.source("fee")} txn audit \{ {audit} }
    """).transactions
  var records = opening_records()
  for at in 0..turns { records["b[{at}]"] = 1 }
  var engine = Engine.new(transactions, 0, records)
  run_all_but_first(edit engine, long_patience)

  var crew = Crew.new(4, none), validations = 0
  while not engine.prefix.is_finished() {
    crew.play_round(edit engine)
    validations += engine.take_events()
      .count(event => event.position == transactions.size - 1 and event.change is :validated(_, _))
  }

  (validations, crew.round)
}

test "validating long loops of any kind takes up a worker for as long as their reads do" (
  kinds: [Over; 3],
  is_deep: Bool,
) {
  set_time_limit(120s)
  (depth, turns) = if is_deep { (3, 14) } else { (2, 36) }
  (validations, rounds) = validations_and_rounds(kinds[..depth], turns)

  // A round is worth 32 instructions to each worker, and a read takes at least 4 of them here.
  expect 0 < validations and (validations - 4) * turns.pow(depth) <= 4 * 8 * rounds
}

// The numbers are those of the build before long loops were charged in full.
test "short nested loops keep their traces" {
  expect validations_and_rounds([:range, :own, :stored], 7) == (117, 1003)
  expect validations_and_rounds([:stored, :stored], 18) == (96, 1003)
}
