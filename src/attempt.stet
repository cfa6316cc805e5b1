// One run of a transaction, with every value that it has guessed so far.
import ./costs { RunCost }
import ./index { Index }
import ./meaning { as_effect, effect_on }
import ./patterns { Pattern }
import ./transaction { Machine, Query, Transaction }

// What a read found. `writer` is the position that wrote it, or none if the batch didn't.
pub data Found { value: Int?, writer: Size? }

pub data Read { key: Text, found: Found }

// What a scan found. The keys that aren't in `writers` were as the prefix left them.
pub data Matches {
  values: Map<Text, Int>,
  writers: Map<Text, Size>,  // of the provisional versions that it met, including deletions
  prefix_end: Size,
}

// One read of a pattern. `own` has the keys that fit it, and that the transaction had written by
// then.
pub data Scan { query: Frozen<Query>, own: Set<Text>, found: Matches }

pub type Guess = record(Read) | scan(Frozen<Scan>)

// A guess that has proved wrong. A scan's names its first wrong key.
pub type Wrong = record(Read) | scan(Frozen<Scan>, key: Text)

pub fn Wrong.key(self) -> Str {
  match self {
    :record(guess) => guess.key
    :scan(_, key) => key
  }
}

// The value that was read for that key.
pub fn Wrong.value(self) -> Int? {
  match self {
    :record(guess) => guess.found.value
    :scan(scan, key) => scan.found.values.get(key)
  }
}

pub type Attempt {
  pub readonly source: read Transaction,
  pub readonly machine: Machine,
  pub readonly reads: List<Guess>,
  pub readonly scan_count: Int = 0,  // how often it has read a pattern
  pub readonly cost: RunCost = RunCost.new(),
  pub readonly kept_keys: Int = 0,         // how many scans `reads` has, and keys in them
  has_contradiction: Bool = false,         // whether two of those contradict each other
  last_scans: Map<Pattern, Size> = Map(),  // where each pattern last is in `reads`
}
  // It has seen nothing but what `reads` lists. So wherever those are right, it's on its way to the
  // effect that it would have alone.
  claim every records: SpecMap<Text, Int> {
    if every guess in @reads { guess.is_right(records) } { @machine.follows(@source, records) }
  }

  // A pattern has only been given records that it asked for.
  claim every guess in @reads {
    guess is not :scan(scan) or scan.found.is_in_scope(scan.query, scan.own)
  }

  claim every guess in @reads { guess is not :scan(scan) or @machine.keeps_writes(scan.own) }

  // One whose scans contradict each other will be found wrong, whatever the records are.
  claim every records: SpecMap<Text, Int> {
    not @has_contradiction or any guess in @reads { not guess.is_right(records) }
  }

pub spec fn Matches.is_in_scope(self, query: Query, own: Set<Text>) -> Bool {
  every key: Text { not @values.has(key) or query.asks_for(own, key) }
}

spec fn Guess.is_right(self, records: SpecMap<Text, Int>) -> Bool {
  match self {
    :record(guess) => records.get(guess.key) == guess.found.value
    :scan(scan) => scan.query.is_answered_by(scan.own, scan.found.values, records)
  }
}

pub spec fn Attempt.has_made(self, wrong: Wrong) -> Bool {
  match wrong {
    :record(guess) => @reads.has(:record(guess))
    :scan(scan, key) => scan.query.asks_for(scan.own, key)
      and any guess in @reads { guess is :scan(made) and identical(made, scan) }
  }
}

pub fn Attempt.new(source: Transaction) -> Attempt {
  claim result.source == source

  Attempt { source, machine: transaction.start(source), reads: [] }
}

// Gives the attempt the record that it needs, and runs it up to its next stop.
pub fn Attempt.supply(edit self, found: Found) {
  claim @source == old @source

  :needs(key) = @machine.status else panic("an attempt that needs no record was given one")
  @reads.push(:record(Read { key, found }))
  @machine = transaction.resume(@source, @machine, found.value)
}

// The same for the records that match a pattern, which cost this many instructions.
pub fn Attempt.supply_matches(edit self, take found: Matches, cost: Int) {
  proved require @machine.status is :scans(query) and found.is_in_scope(query, @machine.written())
  claim @source == old @source

  :scans(query) = copy @machine.status else panic("an attempt that needs no matches was given some")
  is_kept = @remember(query, found)
  @cost.add_scan(query, cost, is_kept)
  @machine = transaction.resume_scan(@source, @machine, take found.values)
  @scan_count += 1
}

// Until an attempt has kept this many keys, it keeps each scan that isn't just a repeat. So each
// can be judged by itself, while a warning leaves another undecided.
const room_in_one_attempt = 2000

// What a scan adds to the last one that was kept of its pattern.
type Novelty =
  | repeat         // It asked the same, and found the same.
  | implied        // It's right if that one is.
  | contradiction  // They can't both be right.
  | new            // There's no such scan, or that was a count and this is a sum.

// Adds a scan to `reads`, or drops it, and returns whether it was kept. A loop may scan at each
// turn, and keeping them all would soon fill the memory. So once it's short of room, an attempt
// only adds a count and a sum of each pattern, and one contradiction.
fn Attempt.remember(edit self, query: Frozen<Query>, found: Matches) -> Bool {
  proved require @machine.status is :scans(_) and found.is_in_scope(query, @machine.written())
  claim @source == old @source and identical(@machine, old @machine)
  claim @scan_count == old @scan_count

  // Dropping a scan is safe: if all that was kept is right, then so is this one.
  claim every records: SpecMap<Text, Int> {
    if every guess in @reads { guess.is_right(records) } {
      query.is_answered_by(@machine.written(), found.values, records)
    }
  }

  own_count = @machine.view().own_count(query.pattern).all
  size = 1 + own_count + found.values.size + found.writers.size
  has_room = @kept_keys + size <= room_in_one_attempt

  // The scans that it has kept can't all be right, so this run will be found wrong anyway.
  if @has_contradiction and not has_room { return false }

  novelty = @novelty_of(query, found.values, own_count)
  is_kept = match novelty {
    :repeat => false               // Validating the last one validates this.
    :implied => has_room           // The same, but by itself it could be judged sooner.
    :contradiction | :new => true  // Nothing else would show that it's wrong.
  }

  if is_kept { @keep(query, found, size, novelty) }
  is_kept
}

fn Attempt.novelty_of(self, query: Query, values: Map<Text, Int>, own_count: Int) -> Novelty {
  at = @last_scans.get(query.pattern) else return :new
  :scan(last) = @reads[at] else return :new
  if last.query.pattern != query.pattern { return :new }

  if last.found.values == values {
    if last.query.value == query and last.own.size == own_count { return :repeat }
  } else if not last.agrees_with(query, @machine.written(), values) {
    return :contradiction
  }

  if query.needs_values() and not last.query.needs_values() { :new } else { :implied }
}

fn Attempt.keep(edit self, query: Frozen<Query>, found: Matches, size: Int, novelty: Novelty) {
  proved require @machine.status is :scans(_) and found.is_in_scope(query, @machine.written())

  // A contradiction is only noted if this scan and the kept reads can't all be right.
  proved require novelty is not :contradiction or every records: SpecMap<Text, Int> {
    not query.is_answered_by(@machine.written(), found.values, records)
      or any guess in @reads { not guess.is_right(records) }
  }

  own = @machine.view().own_keys(query.pattern)
  @last_scans[query.pattern] = @reads.size
  @reads.push(:scan(Frozen.of(Scan { query, own, found })))
  @kept_keys += size
  if novelty is :contradiction { @has_contradiction = true }
}

// Whether a later scan of the same pattern can be right if this one is.
fn Scan.agrees_with(self, query: Query, own: Set<Text>, values: Map<Text, Int>) -> Bool {
  claim result == (every key: Text {
    (not values.has(key) or @found.values.has(key))
      and (not @found.values.has(key) or values.has(key) or own.has(key))
      and (@query.purpose is not :sum
        or query.purpose is not :sum
        or not values.has(key)
        or values.get(key) == @found.values.get(key))
  })

  by_value = @query.needs_values() and query.needs_values()
  values.all(
    (key, value) => @found.values.get(key) is some(then) and (not by_value or then == value)
  ) and @found.values.all((key, _) => values.has(key) or own.has(key))
}

// Takes the turns of ranges that come before its next read, or its end. It stops short of one that
// would take its whole cost past the limit. Returns what those turns cost.
pub fn Attempt.take_range_turns(edit self, limit: Int?) -> Int {
  claim @source == old @source
  claim if limit is some(most) {
    @cost.ranges == old @cost.ranges or @cost.ranges + @cost.scans <= most
  }

  claim if @machine.status is :yields(length) {
    limit is some(most) and @cost.ranges + @cost.scans + length > most
  }

  cost_before = @cost.ranges
  while @machine.status is :yields(length) {
    if limit is some(most) and @cost.total() + length > most { break }
    @cost.add_turn(length)
    @machine = transaction.resume_turn(@source, @machine)
  }

  @cost.ranges - cost_before
}

// The first read that these records contradict.
pub fn Attempt.wrong_read(self, records: Map<Text, Int>, index: Index) -> Wrong? {
  proved require index.is_of(records)

  // An attempt that passes has ended just as the transaction would have, alone on these records.
  claim if result is none and @machine.status is :ended(outcome) {
    effect_on(SpecMap.of(records), @source) == as_effect(outcome)
  }

  claim if result is some(wrong) {
    @has_made(wrong) and records.get(wrong.key()) != wrong.value()
  }

  for at, guess in @reads {
    invariant every earlier in @reads[..at] { earlier.is_right(SpecMap.of(records)) }

    match guess {
      :record(seen) => if records.get(seen.key) != seen.found.value { return :record(seen) }
      :scan(scan) => if scan.wrong_key(matches_in(records, index, scan.query, scan.own))
          is some(key) {
        return :scan(scan, key)
      }
    }
  }

  none
}

// The records that a query asks for.
pub fn matches_in(
  records: Map<Text, Int>,
  index: Index,
  query: Query,
  own: Set<Text>,
) -> Map<Text, Int> {
  proved require index.is_of(records)
  claim every key: Text {
    result.get(key) == if query.asks_for(own, key) { records.get(key) } else { none }
  }

  var values = Map<Text, Int>()
  keys = index.keys_matching(query.pattern)
  for at, key in keys {
    invariant every other: Text {
      values.get(other)
        == if keys[..at].has(other) and not own.has(other) { records.get(other) } else { none }
    }

    if not own.has(key) { values[key] = records[key] }
  }

  values
}

pub spec fn Scan.is_wrong_at(self, key: Text, now: Map<Text, Int>) -> Bool {
  @found.values.has(key) != now.has(key)
    or (@query.purpose is :sum and @found.values.get(key) != now.get(key))
}

// The first key, in the pattern's order, that's wrong if the same read now finds these records.
pub fn Scan.wrong_key(self, now: Map<Text, Int>) -> Text? {
  claim if result is some(key) {
    @is_wrong_at(key, now)
  } else {
    every key: Text { not @is_wrong_at(key, now) }
  }

  var keys = List<Text>()
  for key, value in @found.values {
    invariant every other: Text {
      keys.has(other)
        == (@found.values.has(other) and not _rest.has(other) and @is_wrong_at(other, now))
    }

    if not now.has(key) or (@query.needs_values() and now[key] != value) { keys.push(key) }
  }

  for key, _ in now {
    invariant every other: Text {
      keys.has(other)
        == ((@found.values.has(other) or not _rest.has(other)) and @is_wrong_at(other, now))
    }

    if not @found.values.has(key) { keys.push(key) }
  }

  try keys.min_by(key => patterns.subscripts_of(key))
}
