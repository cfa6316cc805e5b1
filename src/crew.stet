// Workers that choose their own work, and take turns at it.
import random
import ./costs
import ./engine { Engine }
import ./events { Worker }
import ./prefix { same_commit }

pub type Crew {
  size: Worker,
  dice: random.Rng?,
  round: Int = 0,
  free_at: Map<Worker, Int> = Map(),  // the first round in which each may take another task
  back_at: Map<Worker, Int> = Map(),  // and do anything at all, after a large pattern or range
}

// With no seed the workers keep in step. With one, a busy worker sits out about half of its turns.
pub fn Crew.new(size: Worker, seed: Int?) -> Crew {
  Crew { size, dice: seed.map(number => random.new(number)) }
}

// Busy workers take a step, the prefix grows if it can, and free workers take the earliest tasks.
pub fn Crew.play_round(edit self, edit engine: Engine) {
  claim same_commit(engine.prefix, old engine.prefix)

  @round += 1
  for worker in engine.jobs.keys().sorted() {
    if @is_away(worker) { continue }
    if edit @dice is some(dice) and dice.below(2) == 0 { continue }
    cost_before = engine.total_cost
    stepped = engine.step(worker) catch _ { panic("a busy worker couldn't step") }
    if stepped is :scanned { engine.check_running(worker) }
    @charge(worker, engine.total_cost - cost_before)
  }

  engine.settle()
  if engine.prefix.is_finished() { return }

  for worker in 1..=@size {
    if engine.jobs.has(worker) or @round < (@free_at.get(worker) else 0) or @is_away(worker) {
      continue
    }

    task = engine.next_task() else break
    length = engine.prefix.batch[task.position()].code.size
    @free_at[worker] = @round + costs.in_rounds(length)
    cost_before = engine.total_cost
    match task {
      :start(position) => engine.start(worker, position)
      :validate(position) => engine.validate(worker, position)
    } catch _ {
      panic("the engine refused a task that it offered")
    }

    @charge(worker, engine.total_cost - cost_before)
  }
}

// What a pattern or a range costs is only known afterward, so its worker sits that time out then.
fn Crew.charge(edit self, worker: Worker, cost: Int) {
  if cost > 0 { @back_at[worker] = @round + costs.in_rounds(cost) }
}

fn Crew.is_away(self, worker: Worker) -> Bool { @round < (@back_at.get(worker) else 0) }
