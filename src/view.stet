// The records as one run of a transaction sees them: those that it has read, under its own writes.
import ./index { Index }
import ./meaning { matches }
import ./patterns { Pattern, Shape }
import ./transaction { Write }

// `known` has the values. The other fields only sort out which of them the run wrote:
// - `written` has all such keys, which are the ones to publish.
// - The two indexes find those that fit a pattern, and hold no others. They're apart so that a scan
//   needn't look at deleted keys, of which a loop may leave far more than it leaves records.
// - `changes` is the written part of `known`, in the form that meaning.stet uses.
pub type View {
  pub readonly known: Map<Text, Int?> = Map(),
  pub readonly written: Set<Text> = Set(),  // in the order in which they were first written
  set_keys: Index,
  deleted_keys: Index,
  pub readonly changes: ProofOnly<SpecMap<Text, Int?>> = proof_only(SpecMap<Text, Int?>()),
}
  claim @written.keys() == @changes.keys()
  claim every key: Text {
    if @changes.has(key) { @known.get(key) == @changes.get(key) }
  }

  claim every key: Text {
    @set_keys.has(key) == (@changes.get(key) is some(some(_)))
      and @deleted_keys.has(key) == (@changes.get(key) is some(none))
  }

// It will be asked about patterns of these shapes.
pub fn View.new(shapes: [Shape]) -> View {
  View { set_keys: Index.new(shapes), deleted_keys: Index.new(shapes) }
}

pub fn View.add_read(edit self, take key: Text, value: Int?) {
  proved require not @changes.has(key)

  @known[key] = value
}

// A value of none deletes the record.
pub fn View.write(edit self, take key: Text, value: Int?) {
  // An index has to take a key apart, which is slow. So the usual write, of another value to a key
  // that's already set, leaves them alone.
  if @written.add(key) {
    if value is none { @deleted_keys.add(key) } else { @set_keys.add(key) }
  } else if value is none and @known[key] is not none {
    move_key(key, edit @set_keys, edit @deleted_keys)
  } else if value is not none and @known[key] is none {
    move_key(key, edit @deleted_keys, edit @set_keys)
  }

  @changes = proof_only(@changes.with_entry(key, value))
  @known[key] = value
}

fn move_key(key: Str, edit source: Index, edit target: Index) {
  source.remove(key)
  target.add(key)
}

// The last write to each key.
pub fn View.writes(self) -> List<Write> { @written.map(key => Write { key, value: @known[key] }) }

// The written keys that fit a pattern.
pub fn View.own_keys(self, pattern: Pattern) -> Set<Text> {
  claim every key: Text {
    result.has(key) == (@written.has(key) and matches(pattern.name, pattern.subscripts, key))
  }

  Set.of(@set_keys.keys_matching(pattern) + @deleted_keys.keys_matching(pattern))
}

// How many such keys there are, and how many of those a scan has to look at.
pub data OwnCount { all: Int, looked_at: Int }

pub fn View.own_count(self, pattern: Pattern) -> OwnCount {
  looked_at = @set_keys.count(pattern)
  OwnCount { all: looked_at + @deleted_keys.count(pattern), looked_at }
}

// These records, and those that the transaction has set and that match the pattern.
pub fn View.with_own(self, take records: Map<Text, Int>, pattern: Pattern) -> Map<Text, Int> {
  claim every key: Text {
    result.get(key)
      == if matches(pattern.name, pattern.subscripts, key)
          and @changes.get(key) is some(some(value)) {
            some(value)
          } else {
            (old records).get(key)
          }
  }

  keys = @set_keys.keys_matching(pattern)
  for at, key in keys {
    invariant every other: Text {
      records.get(other)
        == if keys[..at].has(other) and @changes.get(other) is some(some(value)) {
          some(value)
        } else {
          (old records).get(other)
        }
    }

    records[key] = @known[key] else panic("a key that was set has no value")
  }

  records
}
