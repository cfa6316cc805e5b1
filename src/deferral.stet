// When a run is long, and what then becomes of it.
//
// One wrong guess can make loops last for centuries, and validation can't tell until the earlier
// transactions have run, for which they may need this very worker. So a long run only goes on with
// its loops once it's *confirmed* as the one that the given order makes. If that can't be known
// yet, it's *deferred*: it frees its worker until those before it are final.
part of engine

type Deferrals {
  waiting: Int = 0,         // how many runs are deferred
  confirmed: Size? = none,  // the latest that was confirmed
  sound_end: Size = 0,      // Those before here have ended rightly, and none stops the batch.
}

// A *patience* is how much a run's ranges and scans may cost before it's long. Workers that choose
// their own work always use this one.
pub const usual_patience = costs.short_run

// Some seconds of work.
pub const long_patience = 2000 * usual_patience

// A schedule's step should do as it's told if it can. But a deferred run keeps all that it has
// written, and several long ones would fill the memory.
pub fn Engine.patience_for_schedule(self) -> Int {
  if @deferrals.waiting == 0 { long_patience } else { usual_patience }
}

// Whether a run is too long to go on from where it has stopped, on what's still a guess.
fn Engine.must_confirm(self, position: Size, patience: Int) -> Bool {
  if @is_confirmed(position) { return false }
  attempt = @attempts.at(position)
  cost = attempt.cost.total()
  match attempt.machine.status {
    :needs(_) | :ended(_) => false
    :yields(length) => cost + length > patience

    // Pattern loops only multiply by way of scans that begin a loop or are inside one. So the first
    // may be as long as its records make it, up to a point. The run then holds those records while
    // it's deferred, so that's only allowed while there's room.
    :scans(query) => {
      limit = if @attempts.is_crowded() { patience } else { long_patience }
      (query.purpose is :visit(_) or attempt.machine.is_in_loop())
        and (cost > patience or cost + @cost_of_next_scan(query, position) > limit)
    }
  }
}

fn Engine.is_confirmed(self, position: Size) -> Bool { @deferrals.confirmed == position }

// Takes a run up to its next step, through any turns of ranges, which aren't steps themselves.
// Returns false if it was long and has had to give up its worker instead.
fn Engine.reach_step(edit self, worker: Worker, position: Size, patience: Int) -> Bool {
  // A short run that's already at its step is left alone.
  claim if (old @attempts).by_position.get(position) is some(run)
      and run.machine.status is not :yields(_)
      and not (old self).must_confirm(position, patience) {
    result and identical(self, old self)
  }

  match @attempts.at(position).machine.status {
    :needs(_) | :ended(_) => return true
    :scans(_) => {}
    :yields(_) =>
      @take_range_turns(position, if @is_confirmed(position) { none } else { some(patience) })
  }

  if not @must_confirm(position, patience) { return true }
  if not @confirm(worker, position) { return false }
  @take_range_turns(position, limit: none)
  true
}

fn Engine.take_range_turns(edit self, position: Size, limit: Int?) {
  @total_cost += @attempts.take_range_turns(position, limit)
}

// Returns false if the run has been deferred, or found wrong.
fn Engine.confirm(edit self, worker: Worker, position: Size) -> Bool {
  if not @check_all_before(position) {
    @deferrals.waiting += 1
    @move(position, :deferred, :deferred(worker))
  } else if @check_reads(position) is not none {
    @deferrals.confirmed = position
    return true
  }

  _ = @jobs.swap_remove(worker)
  false
}

// Whether all the earlier transactions could be final just as they are, and none stops the batch.
fn Engine.check_all_before(edit self, position: Size) -> Bool {
  for earlier in max(@prefix.end, @deferrals.sound_end)..position {
    if @agenda.stages[earlier] is not :executed
        or @attempts.at(earlier).machine.status is :ended(:failed(_))
        or @check_reads(earlier) != :holds {
      return false
    }

    @deferrals.sound_end = earlier + 1
  }

  true
}

// A deferred run may resume once the prefix has reached it.
fn Engine.release_deferred(edit self) {
  if @agenda.stages.get(@prefix.end) is some(:deferred) {
    @deferrals.waiting -= 1
    @agenda.set_stage(@prefix.end, :resumable)
  }
}
