// A schedule says what the workers do, a step on each line. README.md lists the steps.
import ./batch { Batch, find_hiding_cr, hidden_by_cr }
import ./engine { Engine, Refusal }
import ./events { Worker }
import ./prefix { same_commit }

pub data Step { line: Int, order: Order }

pub type Order = work(Worker, Work) | commit | stop

pub type Work = start(Size) | step | finish | run(Size) | validate(Size)

pub data Mistake { line: Int, message: Text }

pub fn parse(text: Str, batch: Batch, workers: Worker) -> List<Step> fails Mistake {
  var steps = List<Step>()
  for index, content in text.lines() {
    line = index + 1
    (code, comment) = content.cut('#')
    if find_hiding_cr(comment else "") is not none { fail Mistake { line, message: hidden_by_cr } }
    words = code.words().list()
    if words.is_empty() { continue }
    order = parse_order(words, batch, workers) catch wrong {
      fail Mistake { line, message: wrong.message }
    }

    steps.push(Step { line, order })
  }

  steps
}

data Wrong { message: Text }

fn parse_order(words: [Str], batch: Batch, workers: Worker) -> Order {
  match words {
    ["commit"] => :commit
    ["stop"] => :stop
    else => :work(parse_worker(words[0], workers), parse_work(words[1..], batch))
  }
}

fn parse_worker(word: Str, workers: Worker) -> Worker {
  if word.strip_prefix("w")?.to_int() is some(number) and 1 <= number <= workers { return number }
  fail Wrong { message: "expected commit, stop, or a worker from w1 to w{workers}" }
}

fn parse_work(words: [Str], batch: Batch) -> Work {
  match words {
    ["start", name] => :start(position_of(name, batch))
    ["step"] => :step
    ["finish"] => :finish
    ["run", name] => :run(position_of(name, batch))
    ["validate", name] => :validate(position_of(name, batch))
    else => fail Wrong { message: "expected start NAME, step, finish, run NAME or validate NAME" }
  }
}

fn position_of(name: Str, batch: Batch) -> Size {
  batch.positions.get(name) else fail Wrong { message: "the batch has no transaction {name}" }
}

const events_at_once = 1000

// A long `run` or `finish` breaks off to have its events printed, and returns the work that's left.
pub fn perform(edit engine: Engine, worker: Worker, work: Work) -> Work? fails Refusal {
  claim same_commit(engine.prefix, old engine.prefix)

  patience = engine.patience_for_schedule()
  match work {
    :start(position) | :run(position) => engine.start(worker, position)
    :step | :finish => engine.step(worker, patience)
    :validate(position) => engine.validate(worker, position)
  }

  if work is :run(_) | :finish {
    while engine.jobs.has(worker) {
      if engine.events.size >= events_at_once { return :finish }
      engine.step(worker, patience)
    }
  }

  none
}

pub fn explain(refusal: Refusal, worker: Worker) -> Text {
  match refusal {
    :busy => "w{worker} is busy"
    :idle => "w{worker} has no transaction"
    :wrong_stage(stage) => "the transaction {stage.description}"
  }
}
