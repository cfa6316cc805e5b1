import ./patterns { Shape }

type Position = Int where 0 <= it <= 3
type Record = a | ab | b
type Step = publish(Position, Map<Record, Int?>) | warn(Position) | withdraw(Position)

test "a reader sees the nearest earlier writer, and nothing of its older runs" (steps: List<Step>) {
  var versions = Versions.new([]), model = List.filled(4, Map<Record, Version>())
  for step in steps {
    match step {
      :publish(writer, values) => {
        versions.publish(writer, values.map((record, value) => Write { key: record.name, value }))
        model[writer].clear()
        for record, value in values { model[writer][record] = :provisional(value) }
      }
      :warn(writer) => if not model[writer].is_empty() {
        versions.warn(writer)
        for record in model[writer].keys() { model[writer][record] = :warning }
      }
      :withdraw(writer) => {
        versions.withdraw(writer)
        model[writer].clear()
      }
    }

    for record in Record.all {
      var expected: Tagged? = none
      for reader in 0..4 {
        expect versions.latest_before(record.name, reader) == expected
        if model[reader].get(record) is some(version) {
          expected = Tagged { writer: reader, version }
        }
      }
    }
  }
}

test "a key is listed for its pattern until its last version goes" {
  shape = Shape { name: "x", is_star: [true] }
  var versions = Versions.new([shape])
  for writer in 0..2 {
    versions.publish(writer, [Write { key: "x[1]", value: none }])
  }

  first = each(0, 1)
  versions.withdraw(first)
  expect versions.keys_before(shape.pattern_for([0]), 2) == ["x[1]"]
  versions.publish(1 - first, [])
  expect versions.count(shape.pattern_for([0])) == 0
}

test "a pattern looks at just the keys that earlier writers have" (
  steps: List<(Position, Set<Position>)>,
) {
  shape = Shape { name: "x", is_star: [true] }
  pattern = shape.pattern_for([0])
  var versions = Versions.new([shape]), model = List.filled(4, List<Text>())
  for (writer, subscripts) in steps {
    model[writer] = subscripts.map(number => "x[{number}]")
    versions.publish(writer, model[writer].map(key => Write { key, value: 1 }))
    for reader in 0..=4 {
      expected = Set.of(model[..reader].flat_map(keys => copy keys)).keys().sorted()
      expect versions.keys_before(pattern, reader).sorted() == expected
      expect versions.count_before(pattern, reader) == expected.size
    }
  }
}
