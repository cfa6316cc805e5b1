// Puts what the engine did into words. People count positions from 1, as in `#1 first`.
import ./attempt { Found }
import ./events { Cause, Event }
import ./transaction { Fault, Outcome, Transaction }

pub type Report {
  batch: [Transaction],
  is_tracing: Bool,
  reruns: Int = 0,
  pauses: Int = 0,
  applied: Int = 0,
  aborted: Int = 0,
}

pub fn Report.new(batch: [Transaction], is_tracing: Bool) -> Report { Report { batch, is_tracing } }

// Counts an event, and returns its line if it's one to show. Reruns and aborts always are.
pub fn Report.add(edit self, event: Event) -> Text? {
  claim if event.change is :reran(_, _) { result is not none }

  match event.change {
    :reran(_, _) => @reruns += 1
    :paused(_, _, _) => @pauses += 1
    :settled(none) => @applied += 1
    :settled(some(_)) => @aborted += 1
    else => {}
  }

  if @is_tracing or event.change is :reran(_, _) | :settled(some(_)) { @line(event) } else { none }
}

pub fn Report.totals(self) -> Text {
  work = "{@reruns.with_noun("rerun", "reruns")}, {@pauses.with_noun("pause", "pauses")}"
  "{@applied.with_commas()} applied, {@aborted.with_commas()} aborted, {work}"
}

pub fn label(batch: [Transaction], position: Size) -> Text {
  "#{position + 1} {batch[position].name}"
}

fn Report.line(self, event: Event) -> Text {
  subject = label(@batch, event.position)
  match event.change {
    :began(worker) => "begin {subject} on w{worker}"
    :reran(worker, cause) => "rerun {subject} on w{worker}: {@explain(cause)}"
    :paused(worker, key, writer) =>
      "pause {subject} on w{worker}: {key} has a warning from {label(@batch, writer)}"
    :deferred(worker) => "defer {subject} on w{worker}: it has counted for long ahead of its turn"
    :resumed(worker) => "resume {subject} on w{worker}"
    :fetched(worker, seen) => "read {subject} on w{worker}: {@describe_read(seen.key, seen.found)}"
    :scanned(worker, query) => "read {subject} on w{worker}: {query.pattern.spelling()}"
    :published(worker, outcome) => "publish {subject} on w{worker}: {describe_outcome(outcome)}"
    :validated(worker, :holds) => "validate {subject} on w{worker}: its reads hold so far"
    :validated(worker, :undecided) => "validate {subject} on w{worker}: a warning leaves it open"
    :invalidated(cause) => "invalidate {subject}: {@explain(cause)}"
    :settled(none) => "apply {subject}"
    :settled(some(reason)) => "abort {subject}: {reason}"
  }
}

fn Report.explain(self, cause: Cause) -> Text {
  guess = @describe_read(cause.guess.key, cause.guess.found)
  var text = "it read {guess}, but validation found {@describe_read(cause.guess.key, cause.found)}"
  if cause.pattern is some(pattern) { text = "in {pattern.spelling()} {text}" }
  if cause.dropped is some(fault) { text += "; its error is dropped ({describe_fault(fault)})" }
  text
}

fn Report.describe_read(self, key: Str, found: Found) -> Text {
  source = if found.writer is some(writer) { label(@batch, writer) } else { "the store" }
  "{describe_record(key, found.value)} from {source}"
}

fn describe_record(key: Str, value: Int?) -> Text {
  if value is some(number) { "{key} = {number}" } else { "no {key}" }
}

fn describe_outcome(outcome: Outcome) -> Text {
  match outcome {
    :applied([]) => "no writes"
    :applied(writes) => writes.map(write => describe_record(write.key, write.value)).join(", ")
    :aborted(reason) => "would abort ({reason})"
    :failed(fault) => "would fail ({describe_fault(fault)})"
  }
}

pub fn describe_fault(fault: Fault) -> Text {
  problem: Text = match fault.problem {
    :missing(key) => "there's no record {key}"
    :division_by_zero => "division by zero"
    :overflow => "a result doesn't fit in 64 bits"
    :raised(message) => message
  }

  "line {fault.line}: {problem}"
}
