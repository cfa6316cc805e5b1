// The table of provisional versions: what each transaction that isn't final yet last wrote.
import sorted
import ./transaction { Write }

// A value of none is a deletion. A warning stands for a write of a transaction that has to rerun.
pub type Version = provisional(Int?) | warning

pub data Tagged { writer: Size, version: Version }

pub type Versions {
  by_key: sorted.SortedMap<(Text, Size), Version>,
  keys_by_writer: Map<Size, List<Text>>,
}

pub fn Versions.new() -> Versions {
  Versions { by_key: sorted.SortedMap.new(), keys_by_writer: Map() }
}

// The version that a reader at this position sees, or none if it has to look in the records.
pub fn Versions.latest_before(self, key: Str, reader: Size) -> Tagged? {
  var earlier = @by_key.iter().less_than((key, reader)).descending()
  entry = try earlier.next()
  if entry.key.0 != key { return none }
  Tagged { writer: entry.key.1, version: entry.value }
}

// Replaces all of a writer's versions, so that none is left from a run that it abandoned.
pub fn Versions.publish(edit self, writer: Size, writes: [Write]) {
  @withdraw(writer)
  for write in writes {
    _ = @by_key.put((write.key, writer), :provisional(write.value))
  }

  @keys_by_writer[writer] = writes.map(write => write.key)
}

// Turns what a writer has published into warnings.
pub fn Versions.warn(edit self, writer: Size) {
  for key in @keys_by_writer[writer] { _ = @by_key.put((key, writer), :warning) }
}

pub fn Versions.withdraw(edit self, writer: Size) {
  keys = @keys_by_writer.swap_remove(writer) else return
  for key in take keys { _ = @by_key.remove((key, writer)) }
}
