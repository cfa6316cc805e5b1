// Finds the keys that match a pattern, without looking at any others. They're its *family*.
//
// An index is told beforehand which shapes of pattern it will be asked about, and lists a key once
// for each that the key fits. So one with no shapes, as a batch without patterns has, does no work.
import sorted { SortedMap }
import ./meaning { matches }
import ./patterns { Pattern, Shape, parts_of }

// What both kinds of index keep: the shapes, and each family that has any key.
type Families<F> { shapes: Map<Text, List<Shape>>, by_pattern: Map<Pattern, F> }

trait Family { key_count(self) -> Int }

Set<T> is Family {
  fn key_count(self) -> Int { @size }
}

SortedMap<K, V> is Family {
  fn key_count(self) -> Int { @size }
}

fn Families.new<F>(shapes: [Shape]) -> Families<F> {
  var by_name = Map<Text, List<Shape>>()
  for shape in shapes { _ = by_name.get_or_insert(shape.name, []).push_unique(shape) }
  Families { shapes: by_name, by_pattern: Map() }
}

fn Families.has_shapes(self) -> Bool { not @shapes.is_empty() }

fn Families.count<F: Family>(self, pattern: Pattern) -> Int {
  @by_pattern.get(pattern)?.key_count() else 0
}

fn Families.check_kept(self, pattern: Pattern) {
  if not (@shapes.get(pattern.name) is some(kept) and kept.has(pattern.shape())) {
    panic("an index was asked about a shape that it doesn't keep")
  }
}

// Whether this pattern's family is one that's kept, and the key matches it.
spec fn Families.belongs_in(self, pattern: Pattern, key: Text) -> Bool {
  @shapes.get(pattern.name) is some(kept)
    and (any shape in kept { pattern.has_shape(shape) })
    and matches(pattern.name, pattern.subscripts, key)
}

inline fn Families.patterns_matching(self, key: Str) -> List<Pattern> {
  claim every pattern: Pattern { result.has(pattern) == @belongs_in(pattern, key) }

  if not @has_shapes() { return [] }
  parts = parts_of(key) else return []
  kept = @shapes.get(parts.name) else return []
  kept
    .filter(shape => shape.name == parts.name and shape.is_star.size == parts.subscripts.size)
    .map(shape => shape.pattern_for(parts.subscripts))
}

// A plain index, in which a family is a set.
pub type Index {
  families: Families<Set<Text>>,
  held: ProofOnly<SpecSet<Text>> = proof_only(SpecSet<Text>()),
}
  claim every pattern: Pattern {
    every key: Text {
      lists(@families.by_pattern, pattern, key)
        == (@held.has(key) and @families.belongs_in(pattern, key))
    }
  }

spec fn lists(families: Map<Pattern, Set<Text>>, pattern: Pattern, key: Text) -> Bool {
  families.get(pattern) is some(family) and family.has(key)
}

// Whether the key has been added, and not removed since.
pub spec fn Index.has(self, key: Text) -> Bool { @held.has(key) }

pub spec fn Index.is_of(self, records: Map<Text, Int>) -> Bool {
  every key: Text { @has(key) == records.has(key) }
}

pub fn Index.new(shapes: [Shape]) -> Index {
  claim every key: Text { not result.has(key) }

  Index { families: Families.new(shapes) }
}

// An index of these records' keys.
pub fn Index.of(shapes: [Shape], records: Map<Text, Int>) -> Index {
  claim result.is_of(records)

  var index = Index.new(shapes)
  for key, _ in records { index.add(key) }
  index
}

pub fn Index.add(edit self, key: Str) {
  claim every other: Text { @has(other) == (other == key or (old self).has(other)) }

  wanted = @families.patterns_matching(key)
  for at, pattern in wanted {
    invariant every some_pattern: Pattern {
      every other: Text {
        lists(@families.by_pattern, some_pattern, other)
          == (lists(old @families.by_pattern, some_pattern, other)
            or (other == key and wanted[..at].has(some_pattern)))
      }
    }

    @families.by_pattern.get_or_insert(pattern, Set()).add(key)
  }

  @held = proof_only(@held.with_key(key))
}

pub fn Index.remove(edit self, key: Str) {
  claim every other: Text { @has(other) == (other != key and (old self).has(other)) }

  wanted = @families.patterns_matching(key)
  for at, pattern in wanted {
    invariant every some_pattern: Pattern {
      every other: Text {
        lists(@families.by_pattern, some_pattern, other)
          == (lists(old @families.by_pattern, some_pattern, other)
            and not (other == key and wanted[..at].has(some_pattern)))
      }
    }

    edit family = @families.by_pattern.get(pattern) else continue
    _ = family.swap_remove(key)
    if family.is_empty() { _ = @families.by_pattern.swap_remove(pattern) }
  }

  @held = proof_only(@held.without(key))
}

// They're in no particular order.
pub fn Index.keys_matching(self, pattern: Pattern) -> List<Text> {
  claim every key: Text {
    result.has(key) == (@has(key) and matches(pattern.name, pattern.subscripts, key))
  }

  @families.check_kept(pattern)
  if @families.by_pattern.get(pattern) is some(family) { family.keys() } else { [] }
}

pub fn Index.count(self, pattern: Pattern) -> Int { @families.count(pattern) }

// An index in which each key has a rank, and which can find the matches below a rank without
// looking at the rest. It's slower to change than a plain one.
pub type RankedIndex {
  families: Families<RankedFamily>,
  ranks: ProofOnly<SpecMap<Text, Size>> = proof_only(SpecMap<Text, Size>()),
}
  claim every _, family in @families.by_pattern { family.is_valid() }
  claim every pattern: Pattern {
    every entry: (Size, Text) {
      lists_ranked(@families.by_pattern, pattern, entry)
        == (@ranks.get(entry.1) == entry.0 and @families.belongs_in(pattern, entry.1))
    }
  }

type RankedFamily = SortedMap<(Size, Text), ()>

spec fn lists_ranked(
  families: Map<Pattern, RankedFamily>,
  pattern: Pattern,
  entry: (Size, Text),
) -> Bool {
  families.get(pattern) is some(family) and family.has(entry)
}

pub spec fn RankedIndex.rank(self, key: Text) -> Size? { @ranks.get(key) }

pub fn RankedIndex.new(shapes: [Shape]) -> RankedIndex {
  claim every key: Text { result.rank(key) is none }

  RankedIndex { families: Families.new(shapes) }
}

pub fn RankedIndex.has_shapes(self) -> Bool { @families.has_shapes() }

// A rank of none means that the key isn't in the index.
pub fn RankedIndex.move(edit self, key: Str, was: Size?, now: Size?) {
  proved require @rank(key) == was
  claim @has_shapes() == (old self).has_shapes()
  claim every other: Text {
    @rank(other) == if other == key { now } else { (old self).rank(other) }
  }

  wanted = @families.patterns_matching(key)
  for at, pattern in wanted {
    invariant every _, family in @families.by_pattern { family.is_valid() }
    invariant every some_pattern: Pattern {
      every entry: (Size, Text) {
        lists_ranked(@families.by_pattern, some_pattern, entry)
          == if entry.1 == key and wanted[..at].has(some_pattern) {
            now == entry.0
          } else {
            lists_ranked(old @families.by_pattern, some_pattern, entry)
          }
      }
    }

    edit family = @families.by_pattern.get_or_insert(pattern, SortedMap.new())
    if was is some(rank) { _ = family.remove((rank, key)) }
    if now is some(rank) { _ = family.put((rank, key), ()) }
    if family.is_empty() { _ = @families.by_pattern.swap_remove(pattern) }
  }

  @ranks =
    proof_only(if now is some(rank) { @ranks.with_entry(key, rank) } else { @ranks.without(key) })
}

pub fn RankedIndex.keys_below(self, pattern: Pattern, limit: Size) -> List<Text> {
  claim @has_shapes()
  claim every key: Text {
    result.has(key)
      == (@rank(key) is some(rank)
        and rank < limit
        and matches(pattern.name, pattern.subscripts, key))
  }

  @families.check_kept(pattern)
  prove every key: Text {
    if @rank(key) is some(rank) {
      lists_ranked(@families.by_pattern, pattern, (rank, key))
        == matches(pattern.name, pattern.subscripts, key)
    }
  }

  family = @families.by_pattern.get(pattern) else return []
  below = family.iter().less_than((limit, ""))
  spec all = below.entries()
  var keys = List<Text>()
  for entry in below {
    invariant _rest.is_valid() and not _rest.is_reversed()
    invariant keys.size + _rest.entries().size == all.size and _rest.entries() == all[keys.size..]
    invariant every at, key in keys { key == all[at].key.1 }

    keys.push(entry.key.1)
  }

  prove every entry in all { family.has(entry.key) and entry.key.0 < limit }
  prove every key: Text {
    if @rank(key) is some(rank) and rank < limit and family.has((rank, key)) {
      any entry in all { entry.key == (rank, key) }
    }
  }

  keys
}

pub fn RankedIndex.count(self, pattern: Pattern) -> Int { @families.count(pattern) }

pub fn RankedIndex.count_below(self, pattern: Pattern, limit: Size) -> Int {
  family = @families.by_pattern.get(pattern) else return 0
  family.iter().less_than((limit, "")).count()
}
