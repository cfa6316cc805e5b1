// The runs that have begun, and are neither final nor known to be wrong.
import ./attempt { Attempt, Found, Matches }
import ./transaction { Transaction }

pub type Attempts {
  pub readonly by_position: Map<Size, Attempt> = Map(),
  pub readonly kept_keys: Int = 0,
}
  claim @kept_keys == @by_position.values().sum(attempt => attempt.kept_keys)

pub fn Attempts.new() -> Attempts { Attempts {} }

pub fn Attempts.at(self, position: Size) -> read Attempt { @by_position[position] }

// Some tens of megabytes of keys.
const room_in_all_attempts = 500_000

// Whether they've kept so much from their scans that later runs should hold back.
pub fn Attempts.is_crowded(self) -> Bool { @kept_keys > room_in_all_attempts }

pub fn Attempts.begin(edit self, position: Size, source: Transaction) {
  from source

  if @by_position.put(position, Attempt.new(source)) is not none {
    panic("a transaction has two attempts")
  }
}

pub fn Attempts.remove(edit self, position: Size) -> Attempt {
  attempt = @by_position.swap_remove(position) else panic("a transaction has no attempt to remove")
  @kept_keys -= attempt.kept_keys
  attempt
}

pub fn Attempts.supply(edit self, position: Size, found: Found) {
  claim @by_position[position].reads.size == (old @by_position)[position].reads.size + 1

  @by_position[position].supply(found)
}

pub fn Attempts.supply_matches(edit self, position: Size, take found: Matches, cost: Int) {
  proved require @by_position.get(position) is some(run)
    and run.machine.status is :scans(query)
    and found.is_in_scope(query, run.machine.written())
  claim @by_position[position].scan_count == (old @by_position)[position].scan_count + 1

  edit attempt = @by_position[position]
  kept_before = attempt.kept_keys
  attempt.supply_matches(found, cost)
  @kept_keys += attempt.kept_keys - kept_before
}

pub fn Attempts.take_range_turns(edit self, position: Size, limit: Int?) -> Int {
  @by_position[position].take_range_turns(limit)
}
