// One run of a transaction, with every value that it has guessed so far.
import ./index { Index }
import ./meaning { as_effect, effect_on }
import ./patterns { Pattern }
import ./transaction { Machine, Query, Transaction }

// What a read found. `writer` is the position that wrote it, or none if the batch didn't.
pub data Found { value: Int?, writer: Size? }

pub data Read { key: Text, found: Found }

// What a read of a pattern found. The keys that aren't in `writers` were as the prefix left them.
pub data Scan {
  query: Frozen<Query>,
  values: Map<Text, Int>,
  writers: Map<Text, Size>,  // of the provisional versions that it met, including deletions
  prefix_end: Size,
}

pub type Guess = record(Read) | family(Frozen<Scan>)

// A guess that has proved wrong. A pattern's names its first wrong key.
pub type Wrong = record(Read) | member(Frozen<Scan>, key: Text)

pub fn Wrong.key(self) -> Str {
  match self {
    :record(guess) => guess.key
    :member(_, key) => key
  }
}

// The value that was read for that key.
pub fn Wrong.value(self) -> Int? {
  match self {
    :record(guess) => guess.found.value
    :member(scan, key) => scan.values.get(key)
  }
}

pub type Attempt {
  pub readonly source: read Transaction,
  pub readonly machine: Machine,
  pub readonly reads: List<Guess>,
  pub readonly scan_count: Int = 0,  // how often it has read a pattern
  pub readonly range_work: Int = 0,  // what the turns of its ranges have cost, in instructions
  pattern_work: Int = 0,  // and what its patterns have
  last_scans: Map<Pattern, Size> = Map(),  // where each pattern last is in `reads`
}
  // It has seen nothing but what `reads` lists. So wherever those are right, it's on its way to the
  // effect that it would have alone.
  claim every records: SpecMap<Text, Int> {
    if every guess in @reads { guess.is_right(records) } { @machine.follows(@source, records) }
  }

  // A pattern has only been given records that it asked for.
  claim every guess in @reads { guess is not :family(scan) or scan.is_in_scope() }

pub spec fn Scan.is_in_scope(self) -> Bool {
  every key: Text { not @values.has(key) or @query.asks_for(key) }
}

spec fn Guess.is_right(self, records: SpecMap<Text, Int>) -> Bool {
  match self {
    :record(guess) => records.get(guess.key) == guess.found.value
    :family(scan) => scan.query.is_answered_by(scan.values, records)
  }
}

pub spec fn Attempt.has_made(self, wrong: Wrong) -> Bool {
  match wrong {
    :record(guess) => @reads.has(:record(guess))
    :member(scan, key) => scan.query.asks_for(key)
      and any guess in @reads { guess is :family(made) and identical(made, scan) }
  }
}

pub fn Attempt.new(source: Transaction) -> Attempt {
  claim result.source == source

  Attempt { source, machine: transaction.start(source), reads: [] }
}

// Gives the attempt the record that it needs, and runs it up to its next stop.
pub fn Attempt.supply(edit self, found: Found) {
  claim @source == old @source

  :needs(key) = @machine.status else panic("an attempt that needs no record was given one")
  @reads.push(:record(Read { key, found }))
  @machine = transaction.resume(@source, @machine, found.value)
}

// The same for the records that match a pattern, which cost this many instructions.
pub fn Attempt.supply_matches(edit self, take scan: Scan, cost: Int) {
  proved require @machine.status is :scans(query) and identical(query, scan.query)
  proved require scan.is_in_scope()
  claim @source == old @source

  @machine = transaction.resume_scan(@source, @machine, scan.values)
  @scan_count += 1
  @pattern_work += cost

  // A loop may read one pattern at each turn, and a copy for each would soon fill the memory.
  if @last_scans.get(scan.query.pattern) is some(at)
      and @reads[at] is :family(earlier)
      and earlier.query == scan.query
      and earlier.values == scan.values {
    return
  }

  @last_scans[scan.query.pattern] = @reads.size
  @reads.push(:family(Frozen.of(scan)))
}

pub fn Attempt.work(self) -> Int { @range_work + @pattern_work }

// Takes the turns of ranges that come before its next read, or its end. It stops short of one that
// would take all of its work past the limit.
pub fn Attempt.count_on(edit self, limit: Int?) {
  claim @source == old @source
  claim if limit is some(most) {
    @range_work == old @range_work or @range_work + @pattern_work <= most
  }

  claim if @machine.status is :yields(cost) {
    limit is some(most) and @range_work + @pattern_work + cost > most
  }

  while @machine.status is :yields(cost) {
    if limit is some(most) and @range_work + @pattern_work + cost > most { return }
    @range_work += cost
    @machine = transaction.resume_turn(@source, @machine)
  }
}

// The first read that these records contradict.
pub fn Attempt.wrong_read(self, records: Map<Text, Int>, index: Index) -> Wrong? {
  proved require index.is_of(records)

  // An attempt that passes has ended just as the transaction would have, alone on these records.
  claim if result is none and @machine.status is :ended(outcome) {
    effect_on(SpecMap.of(records), @source) == as_effect(outcome)
  }

  claim if result is some(wrong) {
    @has_made(wrong) and records.get(wrong.key()) != wrong.value()
  }

  for at, guess in @reads {
    invariant every earlier in @reads[..at] { earlier.is_right(SpecMap.of(records)) }

    match guess {
      :record(seen) => if records.get(seen.key) != seen.found.value { return :record(seen) }
      :family(scan) => if scan.wrong_key(matches_in(records, index, scan.query)) is some(key) {
        return :member(scan, key)
      }
    }
  }

  none
}

// The records that a query asks for.
pub fn matches_in(records: Map<Text, Int>, index: Index, query: Query) -> Map<Text, Int> {
  proved require index.is_of(records)
  claim every key: Text {
    result.get(key) == if query.asks_for(key) { records.get(key) } else { none }
  }

  var values = Map<Text, Int>()
  keys = index.keys_matching(query.pattern)
  for at, key in keys {
    invariant every other: Text {
      values.get(other)
        == if keys[..at].has(other) and not query.own.has(other) {
          records.get(other)
        } else {
          none
        }
    }

    if not query.own.has(key) { values[key] = records[key] }
  }

  values
}

pub spec fn Scan.is_wrong_at(self, key: Text, now: Map<Text, Int>) -> Bool {
  @values.has(key) != now.has(key) or (@query.purpose is :sum and @values.get(key) != now.get(key))
}

// The first key, in the pattern's order, that's wrong if the same read now finds these records.
pub fn Scan.wrong_key(self, now: Map<Text, Int>) -> Text? {
  claim if result is some(key) {
    @is_wrong_at(key, now)
  } else {
    every key: Text { not @is_wrong_at(key, now) }
  }

  var keys = List<Text>()
  for key, value in @values {
    invariant every other: Text {
      keys.has(other) == (@values.has(other) and not _rest.has(other) and @is_wrong_at(other, now))
    }

    if not now.has(key) or (@query.needs_values() and now[key] != value) { keys.push(key) }
  }

  for key, _ in now {
    invariant every other: Text {
      keys.has(other) == ((@values.has(other) or not _rest.has(other)) and @is_wrong_at(other, now))
    }

    if not @values.has(key) { keys.push(key) }
  }

  try keys.min_by(key => patterns.subscripts_of(key))
}
