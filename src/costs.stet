// What work costs, in instructions, and how long it ties up a worker.
//
// These are only estimates, but they set the workers' timing. So a change to any of them changes
// the traces of some batches.
import ./attempt { Scan }
import ./index { Index }
import ./transaction { Machine, Query }
import ./versions { Versions }
import ./view { OwnCount }

// Running or validating a transaction ties up a worker for a round for every so many instructions.
// Otherwise idle workers could validate or rerun a long one after each short one that's before it.
const instructions_per_round = 32

pub fn in_rounds(cost: Int) -> Int { cost / instructions_per_round }

// The most that a short run's ranges and scans cost. It's about a thousand short turns of a loop.
pub const short_run = 6000

// What one run has cost so far, on top of its transaction's own length.
pub type RunCost {
  pub readonly ranges: Int = 0,
  pub readonly scans: Int = 0,
  dropped_loops: Int = 0,  // the part of `scans` that's for loops whose scans weren't kept
}

pub fn RunCost.new() -> RunCost { RunCost {} }

pub fn RunCost.total(self) -> Int { @ranges + @scans }

// A turn of a range costs as much as its block is long.
pub fn RunCost.add_turn(edit self, length: Size) { @ranges += length }

pub fn RunCost.add_scan(edit self, query: Query, cost: Int, is_kept: Bool) {
  @scans += cost
  if query.purpose is :visit(_) and not is_kept { @dropped_loops += cost }
}

// What validating the run costs, besides the scans that it kept. Any turn of a loop may have made
// reads, and a kept scan only pays for its own loop's. The dropped loops come to little in a short
// run, whose trace would change if they were charged.
pub fn RunCost.to_validate(self) -> Int {
  @ranges + if @total() > short_run { @dropped_loops } else { 0 }
}

// What the scan that a machine has stopped at will cost. `stored` is the index of the final
// records.
pub fn of_next_scan(
  machine: Machine,
  query: Query,
  reader: Size,
  stored: Index,
  versions: Versions,
) -> Int {
  of_scan(query, machine.view().own_count(query.pattern), reader, stored, versions)
}

// What validating a kept scan costs. It doesn't say which of its own keys were deleted, so they all
// count.
pub fn of_kept_scan(scan: Scan, reader: Size, stored: Index, versions: Versions) -> Int {
  own = OwnCount { all: scan.own.size, looked_at: scan.own.size }
  of_scan(scan.query, own, reader, stored, versions)
}

// A match costs about as much as a key that's spelled out, and a loop's block is repeated for each.
const instructions_per_match = 4

// A pattern that no more keys fit is charged for them all, even those that it needn't look at. That
// costs next to nothing, and a small batch's trace depends on it.
const few_keys = 100

fn of_scan(query: Query, own: OwnCount, reader: Size, stored: Index, versions: Versions) -> Int {
  stored_count = stored.count(query.pattern)
  fitting = stored_count + versions.count(query.pattern) + own.all
  charged = if fitting <= few_keys {
    fitting
  } else {
    stored_count + versions.count_before(query.pattern, reader) + own.looked_at
  }

  1 + charged * (instructions_per_match + if query.purpose is :visit(length) { length } else { 0 })
}
