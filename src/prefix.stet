// The validated prefix: the transactions whose outcomes are final, and the records that they leave.
//
// Nothing else in the engine has to be right for the result to be. An attempt only gets in here if
// every value that it read is the one that the transactions before it really left.
import ./attempt { Attempt, Wrong }
import ./index { Index }
import ./in_order { records_after, with_writes, writes_follow }
import ./meaning { effect_on }
import ./patterns { Shape }
import ./transaction { Fault, Outcome, Transaction, Write }

pub type Prefix {
  pub readonly batch: [Transaction],
  pub readonly first: Size,      // Those before this position were committed by an earlier run.
  pub readonly saved_end: Size,  // where the prefix ended when its writes were last taken
  pub readonly end: Size,
  pub readonly records: Map<Text, Int>,
  pub readonly index: Index,  // of those records
  pub readonly fault: Fault?,  // the error of the transaction at `end`, which stops the batch
  pub readonly unsaved: List<Write> = [],  // the writes since `saved_end`
  pub readonly initial: ProofOnly<SpecMap<Text, Int>>,
}
  claim @first <= @saved_end <= @end <= @batch.size

  claim @index.is_of(@records)

  // The records are those of the given order.
  claim identical(records_after(@initial, @batch[@first..@end]), some(SpecMap.of(@records)))

  // The unsaved writes lead from the last commit to those records.
  claim records_after(@initial, @batch[@first..@saved_end]) is some(saved)
    and identical(with_writes(saved, @unsaved), SpecMap.of(@records))

  // The batch only fails with an error that the given order has too.
  claim if @fault is some(fault) {
    @end < @batch.size and effect_on(SpecMap.of(@records), @batch[@end]) == :failed(fault)
  }

pub fn Prefix.new(
  batch: [Transaction],
  first: Size,
  take records: Map<Text, Int>,
  shapes: [Shape],
) -> Prefix {
  from batch
  require first <= batch.size
  claim result.batch == batch
    and result.first == first
    and result.saved_end == first
    and result.end == first
  claim identical(result.initial, SpecMap.of(old records))

  spec initial = SpecMap.of(records)
  index = Index.of(shapes, records)
  Prefix {
    batch,
    first,
    saved_end: first,
    end: first,
    records,
    index,
    fault: none,
    initial: proof_only(initial),
  }
}

pub spec fn Prefix.saved_records(self) -> SpecMap<Text, Int>? {
  records_after(@initial, @batch[@first..@saved_end])
}

// Whether two prefixes are of one batch, and began from the same records.
pub spec fn same_run(a: Prefix, b: Prefix) -> Bool {
  a.batch == b.batch and a.first == b.first and identical(a.initial, b.initial)
}

// The same, with no commit between them.
pub spec fn same_commit(a: Prefix, b: Prefix) -> Bool {
  same_run(a, b) and a.saved_end == b.saved_end
}

pub fn Prefix.is_finished(self) -> Bool { @end == @batch.size or @fault is not none }

// Makes an attempt at the next transaction final, or else returns its first wrong read.
pub fn Prefix.extend(edit self, attempt: Attempt) -> Wrong? {
  proved require @end < @batch.size and attempt.source == @batch[@end]
  require not @is_finished()
  claim same_commit(self, old self)

  :ended(outcome) = attempt.machine.status else panic("only an attempt that has ended can be final")
  if attempt.wrong_read(@records, @index) is some(wrong) { return wrong }
  if outcome is :failed(fault) {
    @fault = fault
  } else {
    proof if records_after(@initial, @batch[@first..@saved_end]) is some(saved) {
      writes_follow(saved, @unsaved, outcome.writes())
    }

    reindex(edit @index, outcome.writes(), proof_only(SpecMap.of(@records)))
    apply(edit @records, outcome.writes())
    @unsaved.extend(outcome.writes())
    @end += 1
  }

  none
}

pub fn Prefix.take_unsaved(edit self) -> List<Write> {
  claim same_run(self, old self) and @end == old @end and @saved_end == @end
  claim identical(@records, old @records) and @fault == old @fault and result == old @unsaved

  @saved_end = @end
  replace(edit @unsaved, [])
}

pub fn apply(edit records: Map<Text, Int>, writes: [Write]) {
  claim identical(SpecMap.of(records), with_writes(SpecMap.of(old records), writes))

  for at, write in writes {
    invariant identical(SpecMap.of(records), with_writes(SpecMap.of(old records), writes[..at]))

    if write.value is some(value) {
      records[write.key] = value
    } else {
      _ = records.swap_remove(write.key)
    }
  }
}

fn reindex(edit index: Index, writes: [Write], records: ProofOnly<SpecMap<Text, Int>>) {
  proved require every key: Text { index.has(key) == records.has(key) }
  claim every key: Text { index.has(key) == with_writes(records, writes).has(key) }

  for write in writes {
    if write.value is none { index.remove(write.key) } else { index.add(write.key) }
  }
}
