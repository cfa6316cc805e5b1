// The table of provisional versions: what each transaction that isn't final yet last wrote.
import sorted
import ./index { Index }
import ./patterns { Shape }
import ./transaction { Write }

// A value of none is a deletion. A warning stands for a write of a transaction that has to rerun.
pub type Version = provisional(Int?) | warning

pub data Tagged { writer: Size, version: Version }

pub type Versions {
  by_key: sorted.SortedMap<(Text, Size), Version>,
  keys_by_writer: Map<Size, List<Text>>,
  pub readonly index: Index,  // of the keys that have any version
}
  claim @by_key.is_valid()

  // Each version is listed under its writer, and each that's listed is there.
  claim every key: Text {
    every writer: Size {
      @by_key.has((key, writer)) == (@keys_by_writer.get(writer) is some(keys) and keys.has(key))
    }
  }

  // No version is hidden from a pattern.
  claim every key: Text {
    every writer: Size { not @by_key.has((key, writer)) or @index.has(key) }
  }

pub spec fn Versions.get(self, key: Text, writer: Size) -> Version? { @by_key.get((key, writer)) }

// Whether the two tables differ only in this writer's versions.
spec fn same_but(a: Versions, b: Versions, writer: Size) -> Bool {
  every key: Text {
    every other: Size { other == writer or a.get(key, other) == b.get(key, other) }
  }
}

pub fn Versions.new(shapes: [Shape]) -> Versions {
  Versions { by_key: sorted.SortedMap.new(), keys_by_writer: Map(), index: Index.new(shapes) }
}

// The version that a reader at this position sees, or none if it has to look in the records.
pub fn Versions.latest_before(self, key: Str, reader: Size) -> Tagged? {
  claim if result is some(found) {
    found.writer < reader and @get(key, found.writer) == found.version
  }

  claim every writer: Size {
    if writer < reader and @get(key, writer) is not none {
      result is some(found) and writer <= found.writer
    }
  }

  var earlier = @by_key.iter().less_than((key, reader)).descending()
  entry = try earlier.next()
  if entry.key.0 != key { return none }
  Tagged { writer: entry.key.1, version: entry.value }
}

// Replaces all of a writer's versions, so that none is left from a run that it abandoned.
pub fn Versions.publish(edit self, writer: Size, writes: [Write]) {
  claim same_but(self, old self, writer)
  claim every write in writes { @get(write.key, writer) is not none }
  claim every key: Text {
    if @get(key, writer) is some(version) {
      any write in writes { write.key == key and version == :provisional(write.value) }
    }
  }

  @withdraw(writer)
  spec before = self
  for at, write in writes {
    invariant same_but(self, before, writer)
    invariant every done in writes[..at] { @get(done.key, writer) is not none }
    invariant every key: Text {
      if @get(key, writer) is some(version) {
        any done in writes[..at] { done.key == key and version == :provisional(done.value) }
      }
    }

    invariant every key: Text {
      every other: Size { @get(key, other) is none or @index.has(key) }
    }

    _ = @by_key.put((write.key, writer), :provisional(write.value))
    @index.add(write.key)
  }

  @keys_by_writer[writer] = writes.map(write => write.key)
}

// Turns what a writer has published into warnings.
pub fn Versions.warn(edit self, writer: Size) {
  claim same_but(self, old self, writer)
  claim every key: Text {
    @get(key, writer)
      == if (old self).get(key, writer) is none { none } else { some(Version.warning) }
  }

  keys = @keys_by_writer.get(writer) else return
  for at, key in keys {
    invariant same_but(self, old self, writer)
    invariant every other: Text {
      @get(other, writer)
        == if keys[..at].has(other) { some(Version.warning) } else { (old self).get(other, writer) }
    }

    _ = @by_key.put((key, writer), :warning)
  }
}

pub fn Versions.withdraw(edit self, writer: Size) {
  claim same_but(self, old self, writer)
  claim every key: Text { @get(key, writer) is none }

  keys = @keys_by_writer.swap_remove(writer) else return
  spec listed = keys
  for at, key in take keys {
    invariant same_but(self, old self, writer)
    invariant every other: Text {
      if @get(other, writer) is not none { listed[at..].has(other) }
    }

    invariant every held: Text {
      every other: Size { @get(held, other) is none or @index.has(held) }
    }

    _ = @by_key.remove((key, writer))
    if @index.has_shapes() and not has_version(@by_key, key) { @index.remove(key) }
  }
}

fn has_version(by_key: sorted.SortedMap<(Text, Size), Version>, key: Str) -> Bool {
  proved require by_key.is_valid()
  claim every writer: Size { result or not by_key.has((key, writer)) }

  var from_key = by_key.iter().at_least((key, 0))
  from_key.next() is some(entry) and entry.key.0 == key
}
