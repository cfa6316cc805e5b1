type Subscript = Int where 0 <= it <= 2

test "a pattern sees each key's last write, and only looks at those that are set" (
  steps: List<(Subscript, Int?)>,
) {
  shape = Shape { name: "x", is_star: [true] }
  pattern = shape.pattern_for([0])
  var view = View.new([shape]), model = Map<Text, Int?>()
  view.add_read("x[0]", 7)
  for (subscript, value) in steps {
    view.write("x[{subscript}]", value)
    model["x[{subscript}]"] = value

    values = Map.of_pairs(model.filter_map((key, last) => last.map(number => (key, number))))
    expect view.with_own(Map(), pattern) == values
    expect view.own_keys(pattern) == Set.of(model.keys())
    expect view.own_count(pattern) == OwnCount { all: model.size, looked_at: values.size }
  }
}
