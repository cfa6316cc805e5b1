// The command line: it reads the files that it's given, and turns failures into exit codes.
import cli
import io
import scan
import system
import ./batch { Batch }
import ./driver { GroupSize, ReportLost, Settings }
import ./events { Worker }
import ./framing { Damaged }
import ./index { Index }
import ./patterns
import ./progress { Conflict, Progress }
import ./report
import ./schedule { Mistake, Step }
import ./store { Commit, Store, Unreadable }

// Runs a batch of transactions speculatively, and stores the result of their given order.
type Command =
  | run(store: cli.File, batch: cli.File, RunOptions)  // run a batch
  | show(store: cli.File, keys: List<Text>)            // print these records or patterns, or all
  | status(store: cli.File)                            // print how far each batch has got
  | abandon(store: cli.File, name: Text)               // give up the rest of an unfinished batch

Command is cli.Cli

data RunOptions {
  schedule: cli.File?,             // what the workers do first
  workers: Worker = 4,             // how many workers there are
  seed: Int?,                      // let the workers dawdle at random, as this seed decides
  commit_every: GroupSize = 1000,  // commit when this many more transactions are validated
  trace: Bool,                     // print every step
}

RunOptions is cli.Cli

table Trouble  | exit_code: u8 {
  batch_failed | 1
  no_record    | 1
  bad_input    | 2
  bad_store    | 3
  no_output    | 3
  stopped      | 4
}

data Failure { trouble: Trouble, message: Text }

// Only store.stet writes files, and only these two commit. So their claims cover every commit.
claim never uses Store.commit except [driver.run_batch, abandon]

claim never uses files except [
  files.read,
  store.read,
  store.open,
  store.open_or_create,
  Store.commit,
  Store.close,
]

fn main() -> u8 {
  // Any other exit code means that all that was printed has been written.
  claim if result != Trouble.no_output.exit_code {
    after Console.print(_) returned _ { Stdout.flush returned :done }
  }

  exit_code = read_and_perform()
  lost = Trouble.no_output.exit_code
  if exit_code != lost and Stdout.flush() is :failed(_) {
    return io.report(lost, "speculate: the output can't be written")
  }

  exit_code
}

// Returns the exit code, and prints why if it isn't 0.
fn read_and_perform() -> u8 {
  // Help goes through `cli.report`, so that it's checked like any other output.
  command = cli.read<Command>("speculate", prints_help: false) catch e { return cli.report(e) }
  perform(command) catch e {
    failure = match e {
      Failure(failure) => failure
      io.Error(error) => Failure { trouble: :bad_store, message: error.unquoted() }
      Damaged(damage) => Failure {
        trouble: :bad_store,
        message: "the store is damaged at byte {damage.offset}",
      }
      ReportLost(_) => Failure {
        trouble: :no_output,
        message: "stopped, as the report can't be written",
      }
      Unreadable(_) => Failure { trouble: :bad_store, message: "this version can't read the store" }
    }

    return io.report(
      failure.trouble.exit_code,
      "speculate: {system.unquoted_line(failure.message)}",
    )
  }

  0
}

fn perform(command: Command) {
  match command {
    :run(folder, file, options) => run(folder.path(), file, options)
    :show(folder, keys) => show(folder.path(), keys)
    :status(folder) => status(folder.path())
    :abandon(folder, name) => abandon(folder.path(), name)
  }
}

fn run(folder: Path, file: cli.File, options: RunOptions) {
  claim if succeeds { driver.run_batch returned :complete }

  given = batch.parse(read_input(file)) catch scan.ParseError(e) {
    fail Failure { trouble: :bad_input, message: "{file.text()}:{e.line}:{e.column}: {e.message}" }
  }

  steps: List<Step> = if options.schedule is some(script) {
    read_schedule(script, given, options.workers)
  } else {
    []
  }

  settings = Settings {
    workers: options.workers,
    seed: options.seed,
    commit_every: options.commit_every,
    is_tracing: options.trace,
  }

  var opened = store.open_or_create(folder)
  ending = driver.run_batch(edit opened, given, steps, settings) catch Conflict(conflict) {
    fail Failure { trouble: :bad_input, message: "batch {given.name} can't run: {conflict}" }
  }

  opened.close()
  match ending {
    :complete => {}
    :stopped(line) => fail Failure {
      trouble: :stopped,
      message: "stopped by line {line} of the schedule",
    }
    :failed(position, fault) => {
      message =
        "{report.label(given.transactions, position)} failed: {report.describe_fault(fault)}"
      fail Failure { trouble: :batch_failed, message }
    }
  }
}

fn read_schedule(file: cli.File, given: Batch, workers: Worker) -> List<Step> {
  schedule.parse(read_input(file), given, workers) catch Mistake(e) {
    fail Failure { trouble: :bad_input, message: "{file.text()}:{e.line}: {e.message}" }
  }
}

fn read_input(file: cli.File) -> Text {
  io.read_text(file.path()) catch e { fail Failure { trouble: :bad_input, message: e.unquoted() } }
}

fn show(folder: Path, keys: [Text]) {
  records = store.read(folder).records
  wanted = if keys.is_empty() { records.keys().sorted() } else { with_matches(keys, records) }
  for key in wanted {
    if records.get(key) is some(value) { Console.print("{key} = {value}") }
  }

  missing = wanted.filter(key => not records.has(key))
  if not missing.is_empty() {
    fail Failure { trouble: :no_record, message: "there's no record {missing.join(" or ")}" }
  }
}

// Replaces each pattern among these keys with the keys that it matches, in its order.
fn with_matches(keys: [Text], records: Map<Text, Int>) -> List<Text> {
  by_pattern = Index.of(keys.filter_map(key => patterns.parse(key)?.shape()), records)
  keys.flat_map(key => {
    pattern = patterns.parse(key) else return [copy key]
    patterns.sorted_by_subscripts(by_pattern.keys_matching(pattern))
  })
}

fn status(folder: Path) {
  for name, reached in store.read(folder).batches { Console.print("{name}: {reached.describe()}") }
}

// What the batch has committed stays.
fn abandon(folder: Path, name: Str) {
  claim before Store.commit(target, change) {
    change.batch == name
      and change.writes.is_empty()
      and target.contents.batches.get(name) is some(known)
      and change.progress == Progress { ..known, is_abandoned: true }
  }

  var opened = store.open(folder)
  reached = opened.contents.batches.get(name)
    else fail Failure { trouble: :bad_input, message: "batch {name} has committed nothing here" }
  if reached.is_complete() {
    fail Failure { trouble: :bad_input, message: "batch {name} is already complete" }
  }

  abandoned = Progress { ..reached, is_abandoned: true }
  opened.commit(Commit { batch: name, progress: abandoned, writes: [] })
  opened.close()
  Console.print("{name}: {abandoned.describe()}")
}
