// How far each batch has got, and so where a run of it starts.
import ./batch { Batch, Digest }

// `digest` identifies the transactions that were committed.
pub data Progress { committed: Size, total: Size, digest: Digest, is_abandoned: Bool = false }

pub fn of(batch: Batch, committed: Size) -> Progress {
  Progress { committed, total: batch.transactions.size, digest: batch.digests[committed] }
}

pub fn Progress.is_complete(self) -> Bool { @committed == @total }

pub fn Progress.is_unfinished(self) -> Bool { not @is_complete() and not @is_abandoned }

pub fn Progress.describe(self) -> Text {
  standing = if @is_complete() {
    "complete"
  } else if @is_abandoned {
    "abandoned"
  } else {
    "unfinished"
  }

  "{standing}, committed {@committed} of {@total}"
}

pub type Conflict = abandoned | changed(committed: Size) | name_taken | waits_for(Text)

pub Conflict is Shown {
  fn text(self) -> Text {
    match self {
      :abandoned => "it was abandoned, so its name can't be used again"
      :changed(committed) => "it has changed at or before #{committed}, which is already committed"
      :name_taken => "a different batch was completed under that name"
      :waits_for(other) => "batch {other} has to be finished or abandoned first"
    }
  }
}

// The position of the first transaction that's still to be run.
pub fn first_to_run(history: Map<Text, Progress>, batch: Batch) -> Size fails Conflict {
  // Nothing that's committed is run again, and nothing else is skipped.
  claim if succeeds { result == (history.get(batch.name)?.committed else 0) }

  // A batch begins whenever no other is in the middle, and only then.
  claim if not history.has(batch.name) {
    succeeds == every _, other in history { other.committed == other.total or other.is_abandoned }
  }

  // It goes on just if it wasn't abandoned, and what it committed has the same digest. Nothing can
  // be added to one that's complete.
  claim if history.get(batch.name) is some(known) {
    succeeds
      == (not known.is_abandoned
        and batch.digests.get(known.committed) == known.digest
        and (known.committed != known.total or known.total == batch.transactions.size))
  }

  earlier = history.get(batch.name) else {
    for name, other in history {
      if other.is_unfinished() { fail Conflict.waits_for(name) }
    }

    return 0
  }

  if earlier.is_abandoned { fail Conflict.abandoned }
  is_same = batch.digests.get(earlier.committed) == earlier.digest
  if earlier.is_complete() and not (is_same and earlier.total == batch.transactions.size) {
    fail Conflict.name_taken
  }

  if not is_same { fail Conflict.changed(earlier.committed) }
  earlier.committed
}
