// Finds the keys that match a pattern, without looking at any others.
//
// An index is told beforehand which shapes of pattern it will be asked about, and lists a key once
// for each that the key fits. So one with no shapes, as a batch without patterns has, does no work.
import ./patterns { Pattern, Shape, parts_of }

pub type Index {
  shapes: Map<Text, List<Shape>>,  // by name
  families: Map<Pattern, Set<Text>> = Map(),
}

pub fn Index.new(shapes: [Shape]) -> Index {
  var by_name = Map<Text, List<Shape>>()
  for shape in shapes { _ = by_name.get_or_insert(shape.name, []).push_unique(shape) }
  Index { shapes: by_name }
}

// An index of these records' keys.
pub fn Index.of(shapes: [Shape], records: Map<Text, Int>) -> Index {
  var index = Index.new(shapes)
  for key, _ in records { index.add(key) }
  index
}

pub fn Index.has_shapes(self) -> Bool { not @shapes.is_empty() }

pub fn Index.add(edit self, key: Str) {
  for pattern in @patterns_matching(key) { @families.get_or_insert(pattern, Set()).add(key) }
}

pub fn Index.remove(edit self, key: Str) {
  for pattern in @patterns_matching(key) {
    edit family = @families.get(pattern) else continue
    _ = family.swap_remove(key)
    if family.is_empty() { _ = @families.swap_remove(pattern) }
  }
}

// They're in no particular order.
pub fn Index.keys_matching(self, pattern: Pattern) -> List<Text> {
  if not (@shapes.get(pattern.name) is some(shapes) and shapes.has(pattern.shape())) {
    panic("an index was asked about a shape that it doesn't keep")
  }

  if @families.get(pattern) is some(family) { family.keys() } else { [] }
}

pub fn Index.count(self, pattern: Pattern) -> Int { @families.get(pattern)?.size else 0 }

fn Index.patterns_matching(self, key: Str) -> List<Pattern> {
  if not @has_shapes() { return [] }
  shapes = @shapes.get(key.cut('[').0) else return []
  parts = parts_of(key) else return []
  shapes
    .filter(shape => shape.is_star.size == parts.subscripts.size)
    .map(shape => shape.pattern_for(parts.subscripts))
}
