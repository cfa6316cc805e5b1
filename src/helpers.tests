// What the tests of the engine and its workers share.
import random
import ./crew { Crew }
import ./engine { Engine, usual_patience }
import ./events { Worker }

pub type CrewSize = Int where 1 <= it <= 5

// What a loop goes over: stored records, its transaction's own, or a range.
pub type Over = stored | own | range

pub fn repeated(count: Size, text: fn(Int) -> Text) -> Text {
  List.filled_by(count, text).join(" ")
}

// Records from `name[0]` up, which are all 1.
pub fn family(name: Str, size: Size) -> Map<Text, Int> {
  Map.of_pairs(List.filled_by(size, at => ("{name}[{at}]", 1)))
}

// Worker 1 runs a transaction until it publishes, pauses or is deferred.
pub fn run(edit engine: Engine, position: Size, patience: Int = usual_patience) {
  engine.start(1, position)
  while engine.jobs.has(1) { engine.step(1, patience) }
}

// Lets a crew finish the batch, and fails the test if that takes too long.
pub fn finish(edit engine: Engine, size: Worker, seed: Int?, rounds: Int = 2000) {
  var crew = Crew.new(size, seed)
  for _ in 0..rounds {
    if not engine.prefix.is_finished() { crew.play_round(edit engine) }
  }

  expect engine.prefix.is_finished()
}

// One worker action, chosen blindly, and often refused.
pub fn act_at_random(edit engine: Engine, edit dice: random.Rng, size: Worker) {
  worker = 1 + dice.below(size)
  position = dice.below(engine.agenda.stages.size)
  match dice.below(10) {
    0..=2 => engine.start(worker, position)
    3..=5 => engine.step(worker)
    6 | 7 => engine.step(worker, patience: 20)
    8 => engine.validate(worker, position)
    else => engine.settle()
  } catch _ {}
}

pub fn balances(count: Size) -> Map<Text, Int> {
  Map.of_pairs(List.filled_by(count, at => ("balance[{at + 1}]", at)))
}

// A statement that uses those balances. It may refer to the record `n` and the local `i`.
pub table Use | text: Str {
  count       | "set n = n * 3 % 1000003 + count(balance[*])"
  sum         | "set n = n * 3 % 1000003 + sum(balance[*])"
  visit       | "for id in balance[*] \{ set n = n * 3 % 1000003 + id }"
  add         | "set balance[1000 + i] = i"
  change      | "set balance[i] = n % 1000"
  remove      | "delete balance[i + 30]"
}
