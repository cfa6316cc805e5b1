// Takes one batch through the engine and into the store, and prints the report.
import ./batch { Batch }
import ./crew { Crew }
import ./engine { Engine }
import ./events { Worker }
import ./in_order { records_after, with_writes }
import ./meaning { effect_on }
import ./prefix { Prefix, same_commit, same_run }
import ./progress
import ./report { Report }
import ./schedule { Step, Work }
import ./store { Commit, Contents, Store }
import ./transaction { Fault }

pub type GroupSize = Int where it >= 1

pub data Settings { workers: Worker, seed: Int?, commit_every: GroupSize, is_tracing: Bool }

pub type Ending = complete | stopped(line: Int) | failed(position: Size, Fault)

spec fn committed(contents: Contents, batch: Batch) -> Int {
  contents.batches.get(batch.name)?.committed else 0
}

// Whether `records` are what a store that held `start` gets by running the batch's uncommitted
// transactions one at a time, up to position `end`.
spec fn is_given_order(
  start: Contents,
  batch: Batch,
  end: Int,
  records: SpecMap<Text, Int>,
) -> Bool {
  first = committed(start, batch)
  first <= end <= batch.transactions.size
    and identical(
      records_after(SpecMap.of(start.records), batch.transactions[first..end]),
      some(records),
    )
}

// The workers follow the schedule for as long as it lasts, and then choose their own work.
pub fn run_batch(edit store: Store, batch: Batch, steps: [Step], settings: Settings) -> Ending {
  spec start = (old store).contents

  // Each commit brings the records to exactly those of the given order, as far as it says it goes.
  claim before Store.commit(target, change) {
    records = with_writes(SpecMap.of(target.contents.records), change.writes)
    change.batch == batch.name and is_given_order(start, batch, change.progress.committed, records)
  }

  // It records the digest of just those transactions, by which a later run knows them.
  claim before Store.commit(_, change) {
    batch.digests.get(change.progress.committed) == change.progress.digest
      and change.progress.total == batch.transactions.size
      and not change.progress.is_abandoned
  }

  // None is made for a batch that mayn't begin or go on.
  claim before Store.commit(_, _) {
    any progress.first_to_run(history, given) returned _ {
      identical(history, start.batches) and identical(given, batch)
    }
  }

  // It's only made once the report so far has been written.
  claim before Store.commit(_, _) {
    after Console.print(_) returned _ { Stdout.flush returned :done }
  }

  claim if succeeds {
    is_given_order(
      start,
      batch,
      committed(store.contents, batch),
      SpecMap.of(store.contents.records),
    )
  }

  claim if succeeds and result is :complete {
    committed(store.contents, batch) == batch.transactions.size
  }

  // The batch only fails where the given order does, and with the same error.
  claim if succeeds and result is :failed(position, fault) {
    position == committed(store.contents, batch)
      and position < batch.transactions.size
      and effect_on(SpecMap.of(store.contents.records), batch.transactions[position])
        == :failed(fault)
  }

  first = progress.first_to_run(store.contents.batches, batch)
  if first > 0 {
    Console.print("already committed {first} of {batch.transactions.size}")
  }

  var engine = Engine.new(batch.transactions, first, store.contents.records)
  var report = Report.new(batch.transactions, settings.is_tracing)
  for step in steps {
    invariant engine.events.is_empty()

    if engine.prefix.is_finished() { break }
    match step.order {
      :work(worker, work) => perform(edit engine, edit report, worker, work) catch refusal {
        Console.print("skip line {step.line}: {schedule.explain(refusal, worker)}")
      }
      :commit => engine.settle()
      :stop => return :stopped(step.line)
    }

    print_events(edit engine, edit report)
    if step.order is :commit { commit(edit store, edit engine, batch) }
  }

  var crew = Crew.new(settings.workers, settings.seed)
  while not engine.prefix.is_finished() {
    invariant began_from(start, engine.prefix, batch)
      and in_step(store.contents, engine.prefix, batch)

    crew.play_round(edit engine)
    print_events(edit engine, edit report)
    if engine.prefix.end - engine.prefix.saved_end >= settings.commit_every {
      commit(edit store, edit engine, batch)
    }
  }

  commit(edit store, edit engine, batch)
  Console.print("batch {batch.name}: {report.totals()}")
  if engine.prefix.fault is some(fault) { :failed(engine.prefix.end, fault) } else { :complete }
}

fn perform(edit engine: Engine, edit report: Report, worker: Worker, work: Work) {
  claim same_commit(engine.prefix, old engine.prefix)

  var next = work
  while schedule.perform(edit engine, worker, next) is some(rest) {
    print_events(edit engine, edit report)
    next = rest
  }
}

fn print_events(edit engine: Engine, edit report: Report) {
  claim engine.events.is_empty()
  claim Console.print.calls.size >= (old engine).events.count(event => event.change is :reran(_, _))

  for event in engine.take_events() {
    if report.add(event) is some(line) { Console.print(line) }
  }
}

// Stores the part of the validated prefix that isn't stored yet.
fn commit(edit store: Store, edit engine: Engine, batch: Batch) {
  proved require in_step(store.contents, engine.prefix, batch)

  // No rerun is still unprinted at a commit, which is only reported once it's on the disk.
  proved require engine.events.is_empty()
  claim before Console.print(_) { Store.commit returned _ }
  claim if succeeds {
    after Console.print(_) returned _ { Stdout.flush returned :done }
  }

  claim if succeeds {
    in_step(store.contents, engine.prefix, batch) and engine.prefix.saved_end == engine.prefix.end
  }

  claim same_run(engine.prefix, old engine.prefix) and engine.events.is_empty()
  claim engine.prefix.end == old engine.prefix.end
    and engine.prefix.fault == old engine.prefix.fault

  end = engine.prefix.end
  reached = progress.of(batch, end)
  if store.contents.batches.get(batch.name) == reached { return }
  if end == 0 and not reached.is_complete() { return }  // It needn't hold up other batches yet.

  // The reruns go out first, so that a crash can't leave a commit whose reruns nobody heard of.
  flush_report()
  store.commit(Commit { batch: batch.name, progress: reached, writes: engine.take_unsaved() })
  Console.print("committed {end} of {batch.transactions.size}")
  flush_report()
}

pub data ReportLost {}

fn flush_report() {
  if Stdout.flush() is :failed(_) { fail ReportLost {} }
}

// Whether the store holds just what the engine has handed over for commits.
spec fn in_step(contents: Contents, prefix: Prefix, batch: Batch) -> Bool {
  prefix.batch == batch.transactions
    and prefix.saved_end == committed(contents, batch)
    and identical(prefix.saved_records(), some(SpecMap.of(contents.records)))
}

spec fn began_from(start: Contents, prefix: Prefix, batch: Batch) -> Bool {
  identical(prefix.initial, SpecMap.of(start.records)) and prefix.first == committed(start, batch)
}
