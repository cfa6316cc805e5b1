import ./transaction { key_of }

type Name = a | ab
type Subscript = Int where -1 <= it <= 1
data Record { name: Name, first: Subscript?, second: Subscript? }

fn Record.subscripts(self) -> List<Int> {
  [@first, @second].filter_map(given => given.map(n => Int(n)))
}

const asked: List<Text> = ["a[*]", "a[*,*]", "a[1,*]", "a[-1,*]", "a[*,0]", "ab[*,1]"]

fn is_match(pattern: Pattern, record: Record) -> Bool {
  subscripts = record.subscripts()
  if pattern.name != record.name.name or pattern.subscripts.size != subscripts.size { return false }
  for at, given in pattern.subscripts {
    if given is some(number) and number != subscripts[at] { return false }
  }

  true
}

test "each pattern finds just the matches that were added and not removed" (
  steps: List<(Record, Bool)>,
) {
  wanted = asked.filter_map(text => patterns.parse(text))
  var index = Index.new(wanted.map(pattern => pattern.shape())), model = Map<Text, Record>()
  for (record, is_added) in steps {
    key = key_of(record.name.name, record.subscripts())
    if is_added {
      index.add(key)
      model[key] = record
    } else {
      index.remove(key)
      _ = model.swap_remove(key)
    }

    for pattern in wanted {
      expect index.keys_matching(pattern).sorted()
        == model.filter((_, held) => is_match(pattern, held)).keys().sorted()
    }
  }
}
