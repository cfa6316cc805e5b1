import ./batch
import ./events { Event }
import ./model { Recipe }

type CrewSize = Int where 1 <= it <= 5

// Lets a crew finish the batch, and fails the test if that takes too long.
fn finish(edit engine: Engine, size: Worker, seed: Int?) {
  var crew = Crew.new(size, seed)
  for _ in 0..2000 {
    if not engine.prefix.is_finished() { crew.play_round(edit engine) }
  }

  expect engine.prefix.is_finished()
}

// One worker action, chosen blindly, and often refused.
fn act_at_random(edit engine: Engine, edit dice: random.Rng, size: Worker) {
  worker = 1 + dice.below(size)
  position = dice.below(engine.stages.size)
  match dice.below(10) {
    0..=2 => engine.start(worker, position)
    3..=7 => engine.step(worker)
    8 => engine.validate(worker, position)
    else => engine.settle()
  } catch _ {}
}

// The batch runs on what an earlier one left, and some of it may be committed already.
test "any schedule ends in the model's result" (
  earlier: Recipe?,
  recipe: Recipe,
  is_resumed: Bool,
  size: CrewSize,
  seed: u8,
  steps: u8,
) {
  plan = recipe.plan(earlier?.plan().result() else Map())
  transactions = batch.parse(plan.source()).transactions
  history = plan.history
  first = if is_resumed { Int(seed) % history.size } else { 0 }
  var engine = Engine.new(transactions, first, history[first]), dice = random.new(seed)
  for _ in 0..steps {
    act_at_random(edit engine, edit dice, size)
    expect engine.prefix.records == history[engine.prefix.end]
  }

  finish(edit engine, size, if seed % 2 == 0 { some(Int(seed)) } else { none })
  expect engine.prefix.end == history.size - 1
  expect engine.prefix.records == history[engine.prefix.end]
  expect (engine.prefix.fault is not none) == plan.has_error()
  check_story(engine.take_events(), transactions.size, history[first])
}

// What an onlooker knows of one transaction, from the events alone.
data Watched { reads: List<Text> = [], writes: Map<Text, Int?> = Map(), is_warning: Bool = false }

// Each read sees the nearest earlier write, or pauses if that's a warning. Each rerun follows a
// read that its transaction made, and whose value has changed.
fn check_story(story: [Event], count: Size, initial: Map<Text, Int>) {
  var all = List.filled(count, Watched {})
  for event in story {
    at = event.position
    match event.change {
      :fetched(_, seen) => {
        writer = nearest_writer(all[..at], seen.key)
        expect seen.found.writer == writer
        value = if writer is some(w) { all[w].writes[seen.key] } else { initial.get(seen.key) }
        expect seen.found.value == value
        expect not (writer is some(w) and all[w].is_warning)
        all[at].reads.push("{seen}")
      }
      :paused(_, key, writer) =>
        expect nearest_writer(all[..at], key) == writer and all[writer].is_warning
      :published(_, outcome) => {
        all[at].writes = Map.of(outcome.writes(), write => (write.key, write.value))
        all[at].is_warning = false
      }
      :invalidated(cause) => {
        expect cause.found.writer == nearest_writer(all[..at], cause.guess.key)
        all[at].is_warning = true
      }
      :reran(_, cause) => {
        expect all[at].is_warning and all[at].reads.has("{cause.guess}")
        expect cause.found.value != cause.guess.found.value
        all[at].reads.clear()
      }
      :began(_) => expect all[at] == Watched {}
      :settled(_) => expect not all[at].is_warning
      :resumed(_) | :validated(_, _) => {}
    }
  }
}

fn nearest_writer(earlier: [Watched], key: Str) -> Size? {
  earlier.find_last_where(watched => watched.writes.has(key))
}

test "one worker never has to rerun anything" (recipe: Recipe, seed: Int?) {
  transactions = batch.parse(recipe.plan().source()).transactions
  var engine = Engine.new(transactions, 0, Map())
  finish(edit engine, 1, seed)
  expect not engine.take_events().any(event => event.change is :reran(_, _))
}

test "a crew that fights over one record reruns and pauses, and still counts right" {
  steps = List.filled_by(40, at => "txn t{at} \{ set n = n + 1 }")
  transactions = batch.parse("batch b {steps.join(" ")}").transactions
  initial: Map<Text, Int> = Map.of_pairs([("n", 0)])
  var engine = Engine.new(transactions, 0, initial)
  finish(edit engine, each(4, 64, Int.max_value()), each(0..5))
  expect engine.prefix.records["n"] == 40

  story = engine.take_events()
  check_story(story, 40, initial)
  expect story.any(event => event.change is :reran(_, _))
  expect story.any(event => event.change is :paused(_, _, _))
}
