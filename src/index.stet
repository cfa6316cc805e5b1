// Finds the keys that match a pattern, without looking at any others.
//
// An index is told beforehand which shapes of pattern it will be asked about, and lists a key once
// for each that the key fits. So one with no shapes, as a batch without patterns has, does no work.
import ./meaning { matches }
import ./patterns { Pattern, Shape, parts_of }

pub type Index {
  shapes: Map<Text, List<Shape>>,  // by name
  families: Map<Pattern, Set<Text>> = Map(),
  held: ProofOnly<SpecSet<Text>> = proof_only(SpecSet<Text>()),
}
  claim every pattern: Pattern {
    every key: Text {
      lists(@families, pattern, key) == (@held.has(key) and is_listed_for(@shapes, pattern, key))
    }
  }

spec fn lists(families: Map<Pattern, Set<Text>>, pattern: Pattern, key: Text) -> Bool {
  families.get(pattern) is some(family) and family.has(key)
}

spec fn is_listed_for(shapes: Map<Text, List<Shape>>, pattern: Pattern, key: Text) -> Bool {
  shapes.get(pattern.name) is some(kept)
    and (any shape in kept { pattern.has_shape(shape) })
    and matches(pattern.name, pattern.subscripts, key)
}

// Whether the key has been added, and not removed since.
pub spec fn Index.has(self, key: Text) -> Bool { @held.has(key) }

pub spec fn Index.is_of(self, records: Map<Text, Int>) -> Bool {
  every key: Text { @has(key) == records.has(key) }
}

pub fn Index.new(shapes: [Shape]) -> Index {
  claim every key: Text { not result.has(key) }

  var by_name = Map<Text, List<Shape>>()
  for shape in shapes { _ = by_name.get_or_insert(shape.name, []).push_unique(shape) }
  Index { shapes: by_name }
}

// An index of these records' keys.
pub fn Index.of(shapes: [Shape], records: Map<Text, Int>) -> Index {
  claim result.is_of(records)

  var index = Index.new(shapes)
  for key, _ in records { index.add(key) }
  index
}

pub fn Index.has_shapes(self) -> Bool { not @shapes.is_empty() }

pub fn Index.add(edit self, key: Str) {
  claim every other: Text { @has(other) == (other == key or (old self).has(other)) }

  wanted = @patterns_matching(key)
  for at, pattern in wanted {
    invariant every some_pattern: Pattern {
      every other: Text {
        lists(@families, some_pattern, other)
          == (lists(old @families, some_pattern, other)
            or (other == key and wanted[..at].has(some_pattern)))
      }
    }

    @families.get_or_insert(pattern, Set()).add(key)
  }

  @held = proof_only(@held.with_key(key))
}

pub fn Index.remove(edit self, key: Str) {
  claim every other: Text { @has(other) == (other != key and (old self).has(other)) }

  wanted = @patterns_matching(key)
  for at, pattern in wanted {
    invariant every some_pattern: Pattern {
      every other: Text {
        lists(@families, some_pattern, other)
          == (lists(old @families, some_pattern, other)
            and not (other == key and wanted[..at].has(some_pattern)))
      }
    }

    edit family = @families.get(pattern) else continue
    _ = family.swap_remove(key)
    if family.is_empty() { _ = @families.swap_remove(pattern) }
  }

  @held = proof_only(@held.without(key))
}

// They're in no particular order.
pub fn Index.keys_matching(self, pattern: Pattern) -> List<Text> {
  claim every key: Text {
    result.has(key) == (@has(key) and matches(pattern.name, pattern.subscripts, key))
  }

  if not (@shapes.get(pattern.name) is some(shapes) and shapes.has(pattern.shape())) {
    panic("an index was asked about a shape that it doesn't keep")
  }

  if @families.get(pattern) is some(family) { family.keys() } else { [] }
}

pub fn Index.count(self, pattern: Pattern) -> Int { @families.get(pattern)?.size else 0 }

inline fn Index.patterns_matching(self, key: Str) -> List<Pattern> {
  claim every pattern: Pattern { result.has(pattern) == is_listed_for(@shapes, pattern, key) }

  if not @has_shapes() { return [] }
  parts = parts_of(key) else return []
  shapes = @shapes.get(parts.name) else return []
  shapes
    .filter(shape => shape.name == parts.name and shape.is_star.size == parts.subscripts.size)
    .map(shape => shape.pattern_for(parts.subscripts))
}
