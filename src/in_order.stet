// What it means to run a batch in its given order. The engine's claims are stated in these terms.
import ./meaning { effect_on }
import ./transaction { Transaction, Write }

// The records after these transactions have run one at a time, or none if one of them fails.
pub spec fn records_after(
  initial: SpecMap<Text, Int>,
  batch: [Transaction],
) -> SpecMap<Text, Int>? {
  last = batch.last() else return initial
  before = try records_after(initial, batch[..batch.size - 1])
  match effect_on(before, last) {
    :applied(writes) => with_writes(before, writes)
    :aborted(_) => before
    :failed(_) | :stuck => none
  }
}

pub spec fn with_writes(records: SpecMap<Text, Int>, writes: [Write]) -> SpecMap<Text, Int> {
  last = writes.last() else return records
  before = with_writes(records, writes[..writes.size - 1])
  if last.value is some(value) {
    before.with_entry(last.key, value)
  } else {
    before.without(last.key)
  }
}

pub proof fn writes_follow(records: SpecMap<Text, Int>, earlier: [Write], later: [Write]) {
  claim identical(
    with_writes(records, earlier + later),
    with_writes(with_writes(records, earlier), later),
  )

  if later.size > 0 { writes_follow(records, earlier, later[..later.size - 1]) }
}
