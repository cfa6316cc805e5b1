// Checks what the engine says that it did, as an onlooker with only its events could. It mustn't
// call the engine, its table of versions or its attempts, or it would share their mistakes.
import ./attempt { Found, Read }
import ./events { Cause, Event, Verdict }
import ./language
import ./transaction { Fault, Query, Transaction }

// Each read sees the nearest earlier write, or pauses until its rerun if that's a warning. Each
// rerun follows a read that its transaction made, and says what that read would now find.
// A run is only deferred ahead of its turn, and resumes in its turn.
pub fn check_story(
  story: [Event],
  transactions: [Transaction],
  initial: Map<Text, Int>,
  first: Size = 0,
) {
  var all = List.filled_by(transactions.size, at => Watched { is_final: at < first })

  // Each run is replayed, since no event says what it had written when it read a pattern.
  var replays = transactions.map(source => transaction.start(source))
  for event in story {
    at = event.position
    expect all[at].waits_for is none
    expect not all[at].is_deferred or event.change is :resumed(_)
    expect (all[at].cause is not none) == (event.change is :reran(_, _))
    while event.change is :fetched(_, _) | :scanned(_, _) and replays[at].status is :yields(_) {
      replays[at] = transaction.resume_turn(transactions[at], replays[at])
    }

    match event.change {
      :fetched(_, seen) => {
        expect seen.found == visible(all[..at], seen.key, initial)
        expect not all[at].reads.any(earlier => earlier.key == seen.key)
        all[at].reads.push(seen)
        replays[at] = transaction.resume(transactions[at], replays[at], seen.found.value)
      }
      :scanned(_, query) => {
        scanned = scan_after(all[..at], query, replays[at].written(), initial)
          else panic("a pattern was read past a warning")
        values = Map.of_pairs(
          scanned.seen.filter_map((key, found) => found.value.map(value => (key, value)))
        )
        replays[at] = transaction.resume_scan(transactions[at], replays[at], values)
        all[at].scans.push(scanned)
      }
      :paused(_, key, writer) => {
        expect nearest_writer(all[..at], key) == writer and all[writer].is_warning
        all[at].waits_for = writer
      }
      :published(_, outcome) => {
        all[at].writes = Map.of(outcome.writes(), write => (write.key, write.value))
        all[at].fault = if outcome is :failed(fault) { some(fault) } else { none }
        all[at].is_warning = false
        for edit other in all {
          if other.waits_for == at { other.waits_for = none }
        }
      }
      :invalidated(cause) => {
        if cause.pattern is some(pattern) {
          expect all[at].scans.any(
            then => then.query.pattern == pattern.value
              and scan_after(all[..at], then.query, then.own, initial) is some(now)
              and then.first_wrong(now) == cause.guess
          )
        } else {
          expect all[at].reads.has(cause.guess)
        }

        expect cause.found.value != cause.guess.found.value
        expect cause.found == visible(all[..at], cause.guess.key, initial)
        expect cause.dropped == all[at].fault
        all[at].is_warning = true
        all[at].cause = cause
      }
      :reran(_, cause) => {
        expect all[at].cause.take() == cause
        all[at].reads.clear()
        all[at].scans.clear()
        all[at].fault = none
        replays[at] = transaction.start(transactions[at])
      }
      :validated(_, verdict) => {
        var expected = Verdict.holds
        for seen in all[at].reads {
          if visible(all[..at], seen.key, initial) is some(found) {
            expect found.value == seen.found.value
          } else {
            expected = :undecided
          }
        }

        for then in all[at].scans {
          if scan_after(all[..at], then.query, then.own, initial) is some(now) {
            expect then.first_wrong(now) is none
          } else {
            expected = :undecided
          }
        }

        expect verdict == expected
      }
      :began(_) => expect all[at] == Watched {}
      :settled(_) => {
        expect not all[at].is_warning
        all[at].is_final = true
      }
      :deferred(_) => {
        expect all[..at].any(earlier => not earlier.is_final)
        all[at].is_deferred = true
      }
      :resumed(_) => if replace(edit all[at].is_deferred, false) {
        expect all[..at].all(earlier => earlier.is_final)
      }
    }
  }
}

// What an onlooker knows of one transaction, from the events alone.
data Watched {
  reads: List<Read> = [],
  scans: List<Scanned> = [],
  writes: Map<Text, Int?> = Map(),
  fault: Fault? = none,
  is_warning: Bool = false,
  is_deferred: Bool = false,
  is_final: Bool = false,
  cause: Cause? = none,     // until its rerun is reported
  waits_for: Size? = none,  // until that writer has published again
}

// What a reader after these transactions finds, or none if that's a warning.
fn visible(earlier: [Watched], key: Str, initial: Map<Text, Int>) -> Found? {
  writer = nearest_writer(earlier, key) else return Found { value: initial.get(key), writer: none }
  if earlier[writer].is_warning { return none }
  Found { value: earlier[writer].writes[key], writer }
}

fn nearest_writer(earlier: [Watched], key: Str) -> Size? {
  earlier.find_last_where(watched => watched.writes.has(key))
}

// A read of a pattern, as if each key that it asks for had been read by itself.
data Scanned { query: Query, own: Set<Text>, seen: Map<Text, Found> }

// This is none if one of those keys has a warning.
fn scan_after(
  earlier: [Watched],
  query: Query,
  own: Set<Text>,
  initial: Map<Text, Int>,
) -> Scanned? {
  var seen = Map<Text, Found>()
  for key in asked_for(
    query,
    own,
    initial.keys() + earlier.flat_map(watched => watched.writes.keys()),
  ) {
    seen[key] = try visible(earlier, key, initial)
  }

  Scanned { query, own, seen }
}

fn asked_for(query: Query, own: Set<Text>, keys: [Text]) -> List<Text> {
  language.matching(keys, query.pattern.name, query.pattern.subscripts)
    .map(((_, key)) => key)
    .filter(key => not own.has(key))
}

// What it read for the first key that's wrong now.
fn Scanned.first_wrong(self, now: Scanned) -> Read? {
  for key in asked_for(@query, @own, @seen.keys() + now.seen.keys()) {
    found = @seen.get(key) else Found { value: none, writer: none }
    value = now.seen.get(key)?.value
    if (found.value is none) != (value is none)
        or (@query.purpose is :sum and found.value != value) {
      return Read { key, found }
    }
  }

  none
}
