// Takes one batch through the engine and into the store, and prints the report.
import ./batch { Batch }
import ./crew { Crew }
import ./engine { Engine }
import ./events { Worker }
import ./progress
import ./report { Report }
import ./schedule { Step }
import ./store { Commit, Store }
import ./transaction { Fault }

pub type GroupSize = Int where it >= 1

pub data Settings { workers: Worker, seed: Int?, commit_every: GroupSize, is_tracing: Bool }

pub type Ending = complete | stopped(line: Int) | failed(position: Size, Fault)

// The workers follow the schedule for as long as it lasts, and then choose their own work.
pub fn run_batch(edit store: Store, batch: Batch, steps: [Step], settings: Settings) -> Ending {
  first = progress.first_to_run(store.contents.batches, batch)
  if first > 0 {
    Console.print("already committed {first} of {batch.transactions.size}")
  }

  var engine = Engine.new(batch.transactions, first, store.contents.records)
  var report = Report.new(batch.transactions, settings.is_tracing)
  for step in steps {
    if engine.prefix.is_finished() { break }
    match step.order {
      :work(worker, work) => schedule.perform(edit engine, worker, work) catch refusal {
        Console.print("skip line {step.line}: {schedule.explain(refusal, worker)}")
      }
      :commit => engine.settle()
      :stop => return :stopped(step.line)
    }

    print_events(edit engine, edit report)
    if step.order is :commit { commit(edit store, edit engine, batch) }
  }

  var crew = Crew.new(settings.workers, settings.seed)
  while not engine.prefix.is_finished() {
    crew.play_round(edit engine)
    print_events(edit engine, edit report)
    if engine.prefix.end - committed(store, batch) >= settings.commit_every {
      commit(edit store, edit engine, batch)
    }
  }

  commit(edit store, edit engine, batch)
  Console.print("batch {batch.name}: {report.totals()}")
  if engine.prefix.fault is some(fault) { :failed(engine.prefix.end, fault) } else { :complete }
}

fn print_events(edit engine: Engine, edit report: Report) {
  for event in engine.take_events() {
    if report.add(event) is some(line) { Console.print(line) }
  }
}

fn committed(store: Store, batch: Batch) -> Size {
  store.contents.batches.get(batch.name)?.committed else 0
}

// Stores the part of the validated prefix that isn't stored yet.
fn commit(edit store: Store, edit engine: Engine, batch: Batch) {
  end = engine.prefix.end
  reached = progress.of(batch, end)
  if store.contents.batches.get(batch.name) == reached { return }
  if end == 0 and not reached.is_complete() { return }  // It needn't hold up other batches yet.

  // The reruns go out first, so that a crash can't leave a commit whose reruns nobody heard of.
  // If output is lost, the runtime says so as the program exits.
  _ = Stdout.flush()
  store.commit(Commit { batch: batch.name, progress: reached, writes: engine.take_unsaved() })
  Console.print("committed {end} of {batch.transactions.size}")
  _ = Stdout.flush()
}
