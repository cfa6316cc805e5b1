// Runs a batch speculatively. The engine chooses nothing: its caller says which worker does what.
part deferral

import ./agenda { Agenda, Stage, Task }
import ./attempt { Found, Matches, Read, Wrong, matches_in }
import ./attempts { Attempts }
import ./costs
import ./events { Cause, Change, Event, Verdict, Worker }
import ./patterns
import ./prefix { Prefix, same_commit }
import ./transaction { Outcome, Query, Transaction, Write }
import ./versions { Versions }
import ./writers { FinalWriters }

// A step that makes no sense just now. It changes nothing.
pub type Refusal = busy | idle | wrong_stage(Stage)

pub type Engine {
  pub readonly prefix: Prefix,
  pub readonly agenda: Agenda,
  pub readonly jobs: Map<Worker, Size> = Map(),  // what each busy worker is running
  pub readonly attempts: Attempts = Attempts.new(),
  versions: Versions,
  final_writers: FinalWriters,
  waiters: Map<Size, List<Size>> = Map(),  // who is paused at each transaction's warnings
  causes: Map<Size, Cause> = Map(),  // one for each invalid transaction
  pub readonly total_cost: Int = 0,  // of all the ranges, scans and validations that were begun
  deferrals: Deferrals = Deferrals {},
  pub readonly events: List<Event> = [],
}
  claim every position, attempt in @attempts.by_position {
    position < @prefix.batch.size and attempt.source == @prefix.batch[position]
  }

  // No rerun is blamed on a read whose value was right.
  claim every _, cause in @causes { cause.found.value != cause.guess.found.value }

  claim every method except [take_unsaved] { same_commit(@prefix, old @prefix) }

// `records` is what the transactions before `first` left.
pub fn Engine.new(batch: [Transaction], first: Size, take records: Map<Text, Int>) -> Engine {
  claim result.prefix.batch == batch and identical(result.prefix.initial, SpecMap.of(old records))
  claim result.prefix.first == first and result.prefix.saved_end == first

  agenda = Agenda.new(batch.size, first)
  shapes = batch[first..].flat_map(transaction => transaction.shapes())
  prefix = Prefix.new(batch, first, records, shapes)
  final_writers = FinalWriters.new(has_patterns: not shapes.is_empty())
  Engine { prefix, agenda, versions: Versions.new(shapes), final_writers }
}

// The earliest work that's waiting for a worker. Later work is likelier to be wasted. While the
// runs that aren't final hold much from their patterns, only the prefix's next transaction is
// offered.
pub fn Engine.next_task(self) -> Task? {
  task = try @agenda.earliest_task()
  if @attempts.is_crowded() and task.position() > @prefix.end { none } else { task }
}

// What has happened since the last call.
pub fn Engine.take_events(edit self) -> List<Event> { replace(edit @events, []) }

// The validated prefix's writes since the last call, which the caller has to commit.
pub fn Engine.take_unsaved(edit self) -> List<Write> { @prefix.take_unsaved() }

// A free worker begins, reruns or resumes a transaction.
pub fn Engine.start(edit self, worker: Worker, position: Size) fails Refusal {
  claim succeeds
    == (not (old @jobs).has(worker)
      and (old @agenda.stages)[position] is :fresh | :invalid | :resumable)
  claim if succeeds and (old @agenda.stages)[position] is :invalid {
    @events == old @events + [Event { position, change: :reran(worker, (old @causes)[position]) }]
  }

  // Its warnings stay up while it reruns.
  claim identical(@versions, old @versions)

  if @jobs.has(worker) { fail Refusal.busy }
  stage = @agenda.stages[position]
  change: Change = match stage {
    :fresh => :began(worker)
    :invalid => :reran(worker, @causes.swap_remove(position) else panic("a rerun has no cause"))
    :resumable => :resumed(worker)
    :running | :paused | :deferred | :executed | :final => fail Refusal.wrong_stage(stage)
  }

  if stage is not :resumable { @attempts.begin(position, @prefix.batch[position]) }
  @jobs[worker] = position
  @move(position, :running, change)
}

pub type Stepped = scanned | other

// A busy worker makes its transaction's next read, or publishes its writes if there's none left.
// A run that has cost more than `patience` may be deferred instead, as deferral.stet says.
pub fn Engine.step(edit self, worker: Worker, patience: Int = usual_patience) -> ignorable Stepped
    fails Refusal {
  // A reader pauses if, and only if, the nearest earlier version is a warning.
  claim if (old @jobs).get(worker) is some(reader)
      and (old @attempts).by_position[reader].machine.status is :needs(key) {
    if (old @versions).latest_before(key, reader)?.version == :warning {
      @agenda.stages[reader] is :paused and identical(@attempts, old @attempts)
    } else {
      @agenda.stages == old @agenda.stages
        and @attempts.by_position[reader].reads.size
          == (old @attempts).by_position[reader].reads.size + 1
    }
  }

  // So does a pattern's, if that's so of any key that fits it and that it hasn't written.
  claim if (old @jobs).get(worker) is some(reader)
      and (old @attempts).by_position[reader].machine.status is :scans(query)
      and not (old self).must_confirm(reader, patience) {
    if any key: Text {
      query.asks_for((old @attempts).by_position[reader].machine.written(), key)
        and meets_warning(old @versions, key, reader)
    } {
      @agenda.stages[reader] is :paused and identical(@attempts, old @attempts)
    } else {
      @agenda.stages == old @agenda.stages
        and @attempts.by_position[reader].scan_count
          == (old @attempts).by_position[reader].scan_count + 1
    }
  }

  position = @jobs.get(worker) else fail Refusal.idle
  if not @reach_step(worker, position, patience) { return :other }
  match copy @attempts.at(position).machine.status {
    :needs(key) => @read_record(worker, position, key)
    :scans(query) => return @scan(worker, position, query)
    :ended(outcome) => @publish(worker, position, outcome)
    :yields(_) => panic("a run hasn't reached its step")
  }

  :other
}

fn Engine.read_record(edit self, worker: Worker, position: Size, take key: Text) {
  match @look_up(key, position) {
    :found(found) => {
      @attempts.supply(position, found)
      @note(position, :fetched(worker, Read { key, found }))
    }
    :warning(writer) => @pause(worker, position, key, writer)
  }
}

fn Engine.scan(edit self, worker: Worker, position: Size, take query: Frozen<Query>) -> Stepped {
  proved require @attempts.by_position.get(position) is some(run)
    and run.machine.status is :scans(next)
    and identical(next, query)

  cost = @cost_of_next_scan(query, position)
  @total_cost += cost
  match @look_up_scan(query, @attempts.at(position).machine.written(), position) {
    :found(found) => {
      @attempts.supply_matches(position, found, cost)
      @note(position, :scanned(worker, query))
      :scanned
    }
    :warning(key, writer) => {
      @pause(worker, position, key, writer)
      :other
    }
  }
}

fn Engine.cost_of_next_scan(self, query: Query, reader: Size) -> Int {
  costs.of_next_scan(@attempts.at(reader).machine, query, reader, @prefix.index, @versions)
}

fn Engine.pause(edit self, worker: Worker, position: Size, key: Str, writer: Size) {
  claim position < @agenda.stages.size and @agenda.stages[position] is :paused

  _ = @jobs.swap_remove(worker)
  @waiters.get_or_insert(writer, []).push(position)
  @move(position, :paused, :paused(worker, key, writer))
}

fn Engine.publish(edit self, worker: Worker, position: Size, take outcome: Outcome) {
  _ = @jobs.swap_remove(worker)
  @versions.publish(position, outcome.writes())
  @agenda.recheck_from(position)
  @move(position, :executed, :published(worker, outcome))
  for waiter in @waiters.swap_remove(position) else [] { @agenda.set_stage(waiter, :resumable) }
}

// A free worker repeats a transaction's reads. That finds a wrong one early, but a pass isn't
// final, since the transactions before it can still change.
pub fn Engine.validate(edit self, worker: Worker, position: Size) fails Refusal {
  if @jobs.has(worker) { fail Refusal.busy }
  if @agenda.stages[position] is not :executed {
    fail Refusal.wrong_stage(@agenda.stages[position])
  }

  @agenda.mark_checked(position)
  @total_cost += @attempts.at(position).cost.to_validate()
  if @check_reads(position) is some(verdict) { @note(position, :validated(worker, verdict)) }
}

const scans_before_first_check = 16

// A worker that has just read a pattern validates its own run each time that its count of those has
// doubled, and gives the run up if a read is wrong.
pub fn Engine.check_running(edit self, worker: Worker) {
  position = @jobs.get(worker) else return
  count = @attempts.at(position).scan_count
  if count < scans_before_first_check or (count & (count - 1)) != 0 { return }
  if @attempts.at(position).machine.status is :ended(_) or @is_confirmed(position) { return }
  if @check_reads(position) is none { _ = @jobs.swap_remove(worker) }
}

// Returns none if a read is wrong, and then the transaction has to rerun.
fn Engine.check_reads(edit self, position: Size) -> Verdict? {
  var verdict = Verdict.holds
  for guess in @attempts.at(position).reads {
    match guess {
      :record(seen) => match @look_up(seen.key, position) {
        :found(found) => if found.value != seen.found.value {
          @invalidate(position, :record(seen), found)
          return none
        }
        :warning(_) => verdict = :undecided
      }
      :scan(scan) => {
        @total_cost += costs.of_kept_scan(scan, position, @prefix.index, @versions)
        match @look_up_scan(scan.query, scan.own, position) {
          :found(now) => if scan.wrong_key(now.values) is some(key) {
            @invalidate(position, :scan(scan, key), @found_in(now, key))
            return none
          }
          :warning(_, _) => verdict = :undecided
        }
      }
    }
  }

  verdict
}

// Extends the validated prefix, up to a transaction that hasn't run, guessed wrong or really fails.
pub fn Engine.settle(edit self) {
  while not @prefix.is_finished() and @agenda.stages[@prefix.end] is :executed {
    position = @prefix.end
    if @prefix.extend(@attempts.at(position)) is some(wrong) {
      return @invalidate(position, wrong, @final_value(wrong.key()))
    }

    if @prefix.fault is none { @retire(position) }
  }

  @release_deferred()
}

// Forgets what was provisional about a transaction that has joined the prefix.
fn Engine.retire(edit self, position: Size) {
  claim every key: Text { @versions.get(key, position) is none }

  attempt = @attempts.remove(position)
  :ended(outcome) = attempt.machine.status else panic("an executed transaction hasn't ended")
  for write in outcome.writes() { @final_writers.add(write.key, position) }
  @versions.withdraw(position)
  @move(position, :final, :settled(if outcome is :aborted(reason) { reason } else { none }))
}

fn Engine.invalidate(edit self, position: Size, wrong: Wrong, found: Found) {
  proved require @attempts.by_position.get(position) is some(run) and run.has_made(wrong)
  proved require found.value != wrong.value()
  claim @causes.get(position) is some(cause) and blames(cause, wrong) and cause.found == found
  claim every key: Text { @versions.get(key, position) is none | some(:warning) }

  attempt = @attempts.remove(position)
  dropped = if attempt.machine.status is :ended(:failed(fault)) { some(fault) } else { none }
  cause = match wrong {
    :record(guess) => Cause { guess, found, dropped }
    :scan(scan, key) => {
      guess = Read { key, found: @found_in(scan.found, key) }
      Cause { guess, found, dropped, pattern: Frozen.of(scan.query.pattern) }
    }
  }

  @versions.warn(position)
  @causes[position] = cause
  @move(position, :invalid, :invalidated(cause))
}

spec fn blames(cause: Cause, wrong: Wrong) -> Bool {
  match wrong {
    :record(guess) => cause.guess == guess and cause.pattern is none
    :scan(scan, key) => cause.guess.key == key
      and cause.guess.found.value == scan.found.values.get(key)
      and cause.pattern == scan.query.pattern
  }
}

type Lookup = found(Found) | warning(writer: Size)

fn Engine.look_up(self, key: Str, reader: Size) -> Lookup {
  tagged = @versions.latest_before(key, reader) else return :found(@final_value(key))
  match tagged.version {
    :provisional(value) => :found(Found { value, writer: tagged.writer })
    :warning => :warning(tagged.writer)
  }
}

spec fn meets_warning(versions: Versions, key: Text, reader: Size) -> Bool {
  versions.latest_before(key, reader)?.version == :warning
}

type ScanLookup = found(Matches) | warning(key: Text, writer: Size)

// Lays the versions that a reader sees over the prefix's matches, or finds the first warning.
fn Engine.look_up_scan(self, query: Query, own: Set<Text>, reader: Size) -> ScanLookup {
  claim if result is :found(found) { found.is_in_scope(query, own) }
  claim match result {
    :found(_) => every key: Text {
      not query.asks_for(own, key) or not meets_warning(@versions, key, reader)
    }
    :warning(key, _) => query.asks_for(own, key) and meets_warning(@versions, key, reader)
  }

  var values = matches_in(@prefix.records, @prefix.index, query, own)
  var writers = Map<Text, Size>(), warnings = List<(Text, Size)>()
  keys = @versions.keys_before(query.pattern, reader)
  for at, key in keys {
    invariant every (warned, _) in warnings {
      query.asks_for(own, warned) and meets_warning(@versions, warned, reader)
    }

    invariant not warnings.is_empty()
      or every done in keys[..at] { own.has(done) or not meets_warning(@versions, done, reader) }

    invariant every other: Text { not values.has(other) or query.asks_for(own, other) }

    if own.has(key) { continue }
    tagged = @versions.latest_before(key, reader) else continue
    writers[key] = tagged.writer
    match tagged.version {
      :provisional(some(value)) => values[key] = value
      :provisional(none) => _ = values.swap_remove(key)
      :warning => warnings.push((key, tagged.writer))
    }
  }

  if warnings.min_by(((key, _)) => patterns.subscripts_of(key)) is some((key, writer)) {
    return :warning(key, writer)
  }

  :found(Matches { values, writers, prefix_end: @prefix.end })
}

// What a read of this one key would have found at the time.
fn Engine.found_in(self, found: Matches, key: Str) -> Found {
  final_writer = @final_writers.latest_before(key, found.prefix_end)
  Found { value: found.values.get(key), writer: found.writers.get(key) else final_writer }
}

fn Engine.final_value(self, key: Str) -> Found {
  Found { value: @prefix.records.get(key), writer: @final_writers.latest_of(key) }
}

fn Engine.move(edit self, position: Size, stage: Stage, take change: Change) {
  @agenda.set_stage(position, stage)
  @note(position, change)
}

fn Engine.note(edit self, position: Size, take change: Change) {
  @events.push(Event { position, change })
}
