// What it means to run a batch in its given order. The engine's claims are stated in these terms.
import ./transaction { Machine, Outcome, Transaction, Write }

// The records after these transactions have run one at a time, or none if one of them fails.
pub spec fn records_after(
  initial: SpecMap<Text, Int>,
  batch: [Transaction],
) -> SpecMap<Text, Int>? {
  last = batch.last() else return initial
  before = try records_after(initial, batch[..batch.size - 1])
  match try outcome_on(before, last) {
    :applied(writes) => with_writes(before, writes)
    :aborted(_) => before
    :failed(_) => none
  }
}

pub spec fn with_writes(records: SpecMap<Text, Int>, writes: [Write]) -> SpecMap<Text, Int> {
  last = writes.last() else return records
  before = with_writes(records, writes[..writes.size - 1])
  if last.value is some(value) {
    before.with_entry(last.key, value)
  } else {
    before.without(last.key)
  }
}

pub proof fn writes_follow(records: SpecMap<Text, Int>, earlier: [Write], later: [Write]) {
  claim identical(
    with_writes(records, earlier + later),
    with_writes(with_writes(records, earlier), later),
  )

  if later.size > 0 { writes_follow(records, earlier, later[..later.size - 1]) }
}

// How a transaction ends if it runs alone on these records.
pub spec fn outcome_on(records: SpecMap<Text, Int>, source: Transaction) -> Outcome? {
  ending(records, source, try started(source))
}

// How a machine ends if it gets all of its further reads from these records. It would be none for a
// machine that panicked or stalled, so the claims that use it always name the outcome.
pub spec fn ending(records: SpecMap<Text, Int>, source: Transaction, machine: Machine) -> Outcome? {
  decreases max(source.code.size - machine.at, 0)

  match machine.status {
    :ended(outcome) => outcome
    :needs(key) => {
      next = try resumed(source, machine, records.get(key))
      if next.status is :ended(outcome) { return outcome }
      if machine.at < next.at < source.code.size { ending(records, source, next) } else { none }
    }
  }
}

// To a proof, these two are none if the call panics, as it could on code that no parser wrote.
pub fn started(source: Transaction) -> Machine? { transaction.start(source) }

pub fn resumed(source: Transaction, machine: Machine, value: Int?) -> Machine? {
  transaction.resume(source, machine, value)
}
