// That the workers finish any batch with the model's result, and tell a true story of it.
import ./batch
import ./events { Change, Event }
import ./helpers { CrewSize, act_at_random, finish, repeated }
import ./model { Plan, Recipe }
import ./story { check_story }

// Takes blind steps from position `first`, lets a crew finish, and checks and returns what
// happened.
fn check_run(plan: Plan, first: Size, size: Worker, seed: Int, steps: Int) -> List<Event> {
  transactions = batch.parse(plan.source()).transactions
  history = plan.history
  var engine = Engine.new(transactions, first, history[first]), dice = random.new(seed)
  for _ in 0..steps {
    act_at_random(edit engine, edit dice, size)
    expect engine.prefix.records == history[engine.prefix.end]
  }

  finish(edit engine, size, if seed % 2 == 0 { some(seed) } else { none })
  expect engine.prefix.end == history.size - 1
  expect engine.prefix.records == history[engine.prefix.end]
  expect (engine.prefix.fault is not none) == plan.has_error()
  story = engine.take_events()
  check_story(story, transactions, history[first], first)
  story
}

// The batch runs on what an earlier one left, and some of it may be committed already.
test "any schedule ends in the model's result" (
  earlier: Recipe?,
  recipe: Recipe,
  is_resumed: Bool,
  size: CrewSize,
  seed: u8,
  steps: u8,
) {
  plan = recipe.plan(earlier?.plan().result() else Map())
  first = if is_resumed { Int(seed) % plan.history.size } else { 0 }
  _ = check_run(plan, first, size, seed, steps)
}

// All that happens in 300 runs of ten transactions, each with 400 blind steps. Generated inputs
// lean toward short runs, in which little goes wrong.
fn changes_in_many_runs(has_patterns: fn(Int) -> Bool, has_ranges: Bool) -> List<Change> {
  var changes = List<Change>()
  for seed in 0..300 {
    fails_at = u8(seed % 40)
    plan = Recipe { seed, size: 9, fails_at, has_patterns: has_patterns(seed), has_ranges }.plan()
    changes.append(check_run(plan, 0, 3, seed, 400).map(event => event.change))
  }

  changes
}

test "busy runs meet many warnings and wrong errors, and end in the model's result" {
  changes = changes_in_many_runs(_ => false, has_ranges: false)
  expect changes.count(change => change is :paused(_, _, _)) > 50
  expect changes.count(change => change is :validated(_, :undecided)) > 10
  expect changes.count(change => change is :reran(_, cause) and cause.dropped is not none) > 50
}

test "busy runs with patterns meet each kind of wrong key, and end in the model's result" {
  set_time_limit(120s)
  causes = changes_in_many_runs(_ => true, has_ranges: false)
    .filter_map(change => if change is :reran(_, cause) { some(cause) } else { none })
    .filter(cause => cause.pattern is not none)

  expect causes.count(cause => cause.guess.found.value is none) > 50
  expect causes.count(
    cause => cause.guess.found.value is none and cause.guess.found.writer is not none
  ) > 2
  expect causes.count(cause => cause.found.value is none) > 10
  expect causes.count(
    cause => cause.guess.found.value is not none and cause.found.value is not none
  ) > 10
  expect causes.count(cause => cause.dropped is not none) > 20
}

test "busy runs with ranges meet wrong guesses, and end in the model's result" {
  set_time_limit(120s)
  changes = changes_in_many_runs(seed => seed % 3 == 0, has_ranges: true)
  expect changes.count(change => change is :paused(_, _, _)) > 50
  expect changes.count(change => change is :deferred(_)) > 50
  expect changes.count(change => change is :reran(_, cause) and cause.dropped is not none) > 50
}

test "one worker never has to rerun anything" (recipe: Recipe, seed: Int?) {
  transactions = batch.parse(recipe.plan().source()).transactions
  var engine = Engine.new(transactions, 0, Map())
  finish(edit engine, 1, seed)
  expect not engine.take_events().any(event => event.change is :reran(_, _))
}

test "every worker takes work, as long as there's some" {
  transactions = batch.parse(`batch b txn a {} txn b {} txn c {} txn d {} txn e {}`).transactions
  size = each(1..=6)
  var engine = Engine.new(transactions, 0, Map()), crew = Crew.new(size, none)
  crew.play_round(edit engine)
  expect engine.jobs.size == min(size, 5)
}

test "a crew that fights over one record reruns and pauses, and still counts right" {
  steps = repeated(40, at => "txn t{at} \{ set n = n + 1 }")
  transactions = batch.parse("batch b {steps}").transactions
  initial: Map<Text, Int> = Map.of_pairs([("n", 0)])
  var engine = Engine.new(transactions, 0, initial)
  finish(edit engine, each(4, 64, Int.max_value()), each(0..5))
  expect engine.prefix.records["n"] == 40

  story = engine.take_events()
  check_story(story, transactions, initial)
  expect story.any(event => event.change is :reran(_, _))
  expect story.any(event => event.change is :paused(_, _, _))
}
