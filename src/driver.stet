// Takes one batch through the engine and into the store, and prints the report.
import ./batch { Batch }
import ./crew { Crew }
import ./engine { Engine }
import ./events { Worker }
import ./report { Report }
import ./store { Commit, Store }
import ./transaction { Fault }

pub type GroupSize = Int where it >= 1

pub data Settings { workers: Worker, seed: Int?, commit_every: GroupSize, is_tracing: Bool }

pub type Ending = complete | failed(position: Size, Fault)

pub fn run_batch(edit store: Store, batch: Batch, settings: Settings) -> Ending {
  var engine = Engine.new(batch.transactions, 0, store.contents.records)
  var report = Report.new(batch.transactions, settings.is_tracing)
  var crew = Crew.new(settings.workers, settings.seed), committed: Size = 0
  while not engine.prefix.is_finished() {
    crew.play_round(edit engine)
    print_events(edit engine, edit report)
    if engine.prefix.end - committed >= settings.commit_every {
      commit(edit store, edit engine, batch, edit committed)
    }
  }

  commit(edit store, edit engine, batch, edit committed)
  Console.print("batch {batch.name}: {report.totals()}")
  if engine.prefix.fault is some(fault) { :failed(engine.prefix.end, fault) } else { :complete }
}

fn print_events(edit engine: Engine, edit report: Report) {
  for event in engine.take_events() {
    if report.add(event) is some(line) { Console.print(line) }
  }
}

// Stores the part of the validated prefix that isn't stored yet.
fn commit(edit store: Store, edit engine: Engine, batch: Batch, edit committed: Size) {
  end = engine.prefix.end
  if end == committed { return }

  // The reruns go out first, so that a crash can't leave a commit whose reruns nobody heard of.
  // If output is lost, the runtime says so as the program exits.
  _ = Stdout.flush()
  store.commit(Commit { writes: engine.take_unsaved() })
  committed = end
  Console.print("committed {end} of {batch.transactions.size}")
  _ = Stdout.flush()
}
