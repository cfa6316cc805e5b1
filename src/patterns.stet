// Patterns such as `stock[2,*]`, and the keys that they match.
part proofs/patterns

import ./meaning { numbers_in, spelling }

pub const word_bytes = ascii_set_where(c => c is 'a'..='z' | 'A'..='Z' | '0'..='9' | '_')

// A subscript of none is a `*`.
pub data Pattern { name: Text, subscripts: List<Int?> }

// A pattern without its values. `stock[2,*]` and `stock[7,*]` have one shape, and `stock[*,7]`
// another.
pub data Shape { name: Text, is_star: List<Bool> }

// A record's key, taken apart.
pub data KeyParts { name: Text, subscripts: List<Int> }

pub fn Pattern.spelling(self) -> Text {
  parts = @subscripts.map(given => if given is some(number) { "{number}" } else { "*" })
  "{@name}[{parts.join(",")}]"
}

// The pattern that's spelled just so, if there is one.
pub fn parse(text: Str) -> Pattern? {
  (name, rest) = text.cut('[')
  if name.is_empty() or name[0].is_digit() or name.skip(0, word_bytes) < name.size { return none }
  inside = try rest?.strip_suffix("]")
  pattern = Pattern { name, subscripts: inside.split(',').map(part => part.to_int()) }
  if pattern.subscripts.has(none) and pattern.spelling() == text { pattern } else { none }
}

pub spec fn Pattern.has_shape(self, shape: Shape) -> Bool {
  @name == shape.name
    and @subscripts.size == shape.is_star.size
    and every at in 0..@subscripts.size { (@subscripts[at] is none) == shape.is_star[at] }
}

pub fn Pattern.shape(self) -> Shape {
  claim @has_shape(result)

  Shape { name: @name, is_star: @subscripts.map(given => given is none) }
}

// The one pattern of this shape that matches a key with its name and these subscripts.
pub fn Shape.pattern_for(self, subscripts: [Int]) -> Pattern {
  require subscripts.size == @is_star.size
  claim result.has_shape(self)
  claim every at in 0..subscripts.size { @is_star[at] or result.subscripts[at] == subscripts[at] }

  given =
    List.filled_by(subscripts.size, at => if @is_star[at] { none } else { some(subscripts[at]) })
  Pattern { name: @name, subscripts: given }
}

// This is none for a key with no subscripts, which no pattern matches.
pub fn parts_of(key: Str) -> KeyParts? {
  // The meaning of a pattern relies on this, so it's proved to undo a key's spelling.
  claim every made: KeyParts {
    if key == spelling(made.name, made.subscripts) and not made.name.has('[') {
      result == if made.subscripts.is_empty() { none } else { some(made) }
    }
  }

  prove every made: KeyParts {
    made.name.has('[')
      or made.subscripts.is_empty()
      or comes_apart(spelling(made.name, made.subscripts), made)
  } by {
    spelling_comes_apart(made)
  }

  (name, rest) = key.cut('[')
  inside = try rest?.strip_suffix("]")
  parts = inside.split(',').list()
  var subscripts = List<Int>()
  for at, part in parts {
    invariant subscripts.size == at
      and every done in 0..at { parsed_int(parts[done]) == subscripts[done] }

    subscripts.push(try part.to_int())
  }

  KeyParts { name, subscripts }
}

// A pattern's order is that of these lists.
pub fn subscripts_of(key: Str) -> List<Int> {
  claim result == numbers_in(key)

  if parts_of(key) is some(parts) { parts.subscripts } else { [] }
}

pub fn sorted_by_subscripts(keys: [Text]) -> List<Text> {
  keys.map(key => (subscripts_of(key), copy key)).sorted().map(((_, key)) => key)
}
