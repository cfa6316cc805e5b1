type Record = a | b

test "a record's latest writer is found, as of any point" (written: List<Set<Record>>) {
  has_patterns = each(false, true)
  var writers = FinalWriters.new(has_patterns)
  for writer, records in written {
    for record in records { writers.add(record.name, writer) }
  }

  for record in Record.all {
    expect writers.latest_of(record.name) == written.find_last_where(records => records.has(record))
    if not has_patterns { continue }
    for end in 0..=written.size {
      expect writers.latest_before(record.name, end)
        == written[..end].find_last_where(records => records.has(record))
    }
  }
}
