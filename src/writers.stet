// Which final transactions of this run wrote each record, so that the report can name them.

// A read by key only ever asks for the latest writer. A scan doesn't note its records' final
// writers, since the deleted ones could far outnumber its matches. If it proves wrong, it asks who
// the latest was back then. So only a batch with patterns has to remember the earlier ones.
pub type FinalWriters {
  has_patterns: Bool,
  latest: Map<Text, Size> = Map(),
  earlier: Map<Text, List<Size>> = Map(),  // in the batch's order
}

pub fn FinalWriters.new(has_patterns: Bool) -> FinalWriters { FinalWriters { has_patterns } }

// Writers are added in the batch's order.
pub fn FinalWriters.add(edit self, key: Str, writer: Size) {
  if @has_patterns and @latest.get(key) is some(previous) {
    @earlier.get_or_insert(key, []).push(previous)
  }

  @latest[key] = writer
}

pub fn FinalWriters.latest_of(self, key: Str) -> Size? { @latest.get(key) }

// The latest at the time when the prefix ended at `end`.
pub fn FinalWriters.latest_before(self, key: Str, end: Size) -> Size? {
  require @has_patterns

  latest = try @latest.get(key)
  if latest < end { latest } else { try @earlier.get(key)?.last_where(writer => writer < end) }
}
