// Workers that choose their own work, and take turns at it.
import random
import ./engine { Engine }
import ./events { Worker }
import ./prefix { same_commit }

// A task ties up its worker for a round for every so many instructions that its transaction has.
// Otherwise idle workers could validate or rerun a long one after each short one that's before it.
const instructions_per_round = 32

pub type Crew {
  size: Worker,
  dice: random.Rng?,
  round: Int = 0,
  free_at: Map<Worker, Int> = Map(),  // the first round in which each may take another task
}

// With no seed the workers keep in step. With one, a busy worker sits out about half of its turns.
pub fn Crew.new(size: Worker, seed: Int?) -> Crew {
  Crew { size, dice: seed.map(number => random.new(number)) }
}

// Busy workers take a step, the prefix grows if it can, and free workers take the earliest tasks.
pub fn Crew.play_round(edit self, edit engine: Engine) {
  claim same_commit(engine.prefix, old engine.prefix)

  @round += 1
  for worker in engine.jobs.keys().sorted() {
    if edit @dice is some(dice) and dice.below(2) == 0 { continue }
    engine.step(worker) catch _ { panic("a busy worker couldn't step") }
  }

  engine.settle()
  if engine.prefix.is_finished() { return }

  for worker in 1..=@size {
    if engine.jobs.has(worker) or @round < (@free_at.get(worker) else 0) { continue }
    task = engine.next_task() else break
    length = engine.prefix.batch[task.position()].code.size
    @free_at[worker] = @round + length / instructions_per_round
    match task {
      :start(position) => engine.start(worker, position)
      :validate(position) => engine.validate(worker, position)
    } catch _ {
      panic("the engine refused a task that it offered")
    }
  }
}
