// A pattern's count, sum and rows don't depend on the order in which its matches were found.
part of meaning

// `found` has the keys of a pattern's members.
pub proof fn members_in_any_order(
  found: Map<Text, Int>,
  records: SpecMap<Text, Int>,
  changes: SpecMap<Text, Int?>,
  name: Text,
  subscripts: [Int?],
) {
  spec keys = members(records, changes, name, subscripts)

  require every key: Text {
    found.has(key) == (seen(records, changes, key) is not none and matches(name, subscripts, key))
  }

  claim keys.size == found.size
  claim if every key, value in found { seen(records, changes, key) == value } {
    keys.sum(key => seen(records, changes, key) else 0)
      == found.entry_list().sum(entry => entry.value)
  }

  claim identical(
    ascending(keys.map(key => numbers_in(key))),
    ascending(found.keys().map(key => numbers_in(key))),
  )

  members_are(records, changes, name, subscripts)
  same_keys(keys, found.keys())
  permutation_size(keys, found.keys())
  permutation_sum(keys, found.keys(), key => seen(records, changes, key) else 0)
  permutation_map(keys, found.keys(), key => numbers_in(key))
  spec rows = keys.map(key => numbers_in(key))
  spec found_rows = found.keys().map(key => numbers_in(key))
  ascending_sorts(rows)
  permutation_transitive(ascending(rows), rows, found_rows)
  only_one_order(ascending(rows), found_rows)
}

proof fn members_are(
  records: SpecMap<Text, Int>,
  changes: SpecMap<Text, Int?>,
  name: Text,
  subscripts: [Int?],
) {
  spec keys = members(records, changes, name, subscripts)
  claim keys.all_distinct(key => key)
  claim every key: Text {
    keys.has(key) == (seen(records, changes, key) is not none and matches(name, subscripts, key))
  }
}

proof fn same_keys(a: [Text], b: [Text]) {
  require a.all_distinct(key => key), b.all_distinct(key => key)
  require every key in a { b.has(key) }
  require every key in b { a.has(key) }
  claim is_permutation(a, b)
}

// Any sort of the same rows gives what `ascending` does.
pub proof fn only_one_order(ordered: [[Int]], rows: [[Int]]) {
  require is_permutation(ordered, rows), ordered.sorted((a, b) => a < b)
  claim identical(ordered, ascending(rows))

  ascending_sorts(rows)

  // Two sorted lists of the same rows are the same list.
  permutation_sorted(ascending(rows), ordered, (a, b) => a < b)
}

proof fn ascending_sorts(rows: [[Int]]) {
  claim is_permutation(ascending(rows), rows)
  claim ascending(rows).sorted((a, b) => a < b)

  if rows.last() is some(last) {
    ascending_sorts(rows[..rows.size - 1])
    inserting_adds(ascending(rows[..rows.size - 1]), last)
    inserting_keeps_order(ascending(rows[..rows.size - 1]), last)
  }
}

proof fn inserting_adds(rows: [[Int]], row: [Int]) {
  claim is_permutation(inserted(rows, row), rows + [row])
}

proof fn inserting_keeps_order(rows: [[Int]], row: [Int]) {
  require rows.sorted((a, b) => a < b)
  claim inserted(rows, row).sorted((a, b) => a < b)

  if rows.last() is some(last) and row < last {
    inserting_keeps_order(rows[..rows.size - 1], row)
    inserting_adds(rows[..rows.size - 1], row)
  }
}
