// The table of provisional versions: what each transaction that isn't final yet last wrote.
import sorted
import ./index { RankedIndex }
import ./meaning { matches }
import ./patterns { Pattern, Shape }
import ./transaction { Write }

// A value of none is a deletion. A warning stands for a write of a transaction that has to rerun.
pub type Version = provisional(Int?) | warning

pub data Tagged { writer: Size, version: Version }

type ByKey = sorted.SortedMap<(Text, Size), Version>

pub type Versions {
  by_key: ByKey,
  keys_by_writer: Map<Size, List<Text>>,
  index: RankedIndex,  // of the keys that have any version, by their first writers
}
  claim @by_key.is_valid()

  // Each version is listed under its writer, and each that's listed is there.
  claim every key: Text {
    every writer: Size {
      @by_key.has((key, writer)) == (@keys_by_writer.get(writer) is some(keys) and keys.has(key))
    }
  }

  claim is_indexed(@by_key, @index)

// Whether each key is ranked by its first writer. Without patterns, nothing needs to be.
spec fn is_indexed(by_key: ByKey, index: RankedIndex) -> Bool {
  not index.has_shapes() or every key: Text { is_first_writer(by_key, key, index.rank(key)) }
}

spec fn is_first_writer(by_key: ByKey, key: Text, first: Size?) -> Bool {
  (first is not some(writer) or by_key.has((key, writer))) and every other: Size {
    not by_key.has((key, other)) or (first is some(writer) and writer <= other)
  }
}

pub spec fn Versions.get(self, key: Text, writer: Size) -> Version? { @by_key.get((key, writer)) }

// Whether the two tables differ only in this writer's versions.
spec fn same_but(a: Versions, b: Versions, writer: Size) -> Bool {
  every key: Text {
    every other: Size { other == writer or a.get(key, other) == b.get(key, other) }
  }
}

pub fn Versions.new(shapes: [Shape]) -> Versions {
  Versions { by_key: sorted.SortedMap.new(), keys_by_writer: Map(), index: RankedIndex.new(shapes) }
}

// The version that a reader at this position sees, or none if it has to look in the records.
pub fn Versions.latest_before(self, key: Str, reader: Size) -> Tagged? {
  claim if result is some(found) {
    found.writer < reader and @get(key, found.writer) == found.version
  }

  claim every writer: Size {
    if writer < reader and @get(key, writer) is not none {
      result is some(found) and writer <= found.writer
    }
  }

  var earlier = @by_key.iter().less_than((key, reader)).descending()
  entry = try earlier.next()
  if entry.key.0 != key { return none }
  Tagged { writer: entry.key.1, version: entry.value }
}

// The keys that fit a pattern, and that have a version for this reader to see.
pub fn Versions.keys_before(self, pattern: Pattern, reader: Size) -> List<Text> {
  // No earlier version is hidden from a pattern, and no later one gives it a key to look at.
  claim every key: Text {
    result.has(key)
      == (matches(pattern.name, pattern.subscripts, key)
        and any writer: Size { writer < reader and @get(key, writer) is not none })
  }

  @index.keys_below(pattern, reader)
}

// How many keys `keys_before` gives.
pub fn Versions.count_before(self, pattern: Pattern, reader: Size) -> Int {
  @index.count_below(pattern, reader)
}

// How many keys fit a pattern and have a version, whoever wrote it.
pub fn Versions.count(self, pattern: Pattern) -> Int { @index.count(pattern) }

// Replaces all of a writer's versions, so that none is left from a run that it abandoned.
pub fn Versions.publish(edit self, writer: Size, writes: [Write]) {
  claim same_but(self, old self, writer)
  claim every write in writes { @get(write.key, writer) is not none }
  claim every key: Text {
    if @get(key, writer) is some(version) {
      any write in writes { write.key == key and version == :provisional(write.value) }
    }
  }

  @withdraw(writer)
  spec before = self
  for at, write in writes {
    invariant same_but(self, before, writer)
    invariant every done in writes[..at] { @get(done.key, writer) is not none }
    invariant every key: Text {
      if @get(key, writer) is some(version) {
        any done in writes[..at] { done.key == key and version == :provisional(done.value) }
      }
    }

    invariant is_indexed(@by_key, @index)

    rerank(edit @index, @by_key, write.key, writer, :comes)
    _ = @by_key.put((write.key, writer), :provisional(write.value))
  }

  @keys_by_writer[writer] = writes.map(write => write.key)
}

// Turns what a writer has published into warnings.
pub fn Versions.warn(edit self, writer: Size) {
  claim same_but(self, old self, writer)
  claim every key: Text {
    @get(key, writer)
      == if (old self).get(key, writer) is none { none } else { some(Version.warning) }
  }

  keys = @keys_by_writer.get(writer) else return
  for at, key in keys {
    invariant same_but(self, old self, writer)
    invariant every other: Text {
      @get(other, writer)
        == if keys[..at].has(other) { some(Version.warning) } else { (old self).get(other, writer) }
    }

    _ = @by_key.put((key, writer), :warning)
  }
}

pub fn Versions.withdraw(edit self, writer: Size) {
  claim same_but(self, old self, writer)
  claim every key: Text { @get(key, writer) is none }

  keys = @keys_by_writer.swap_remove(writer) else return
  spec listed = keys
  for at, key in take keys {
    invariant same_but(self, old self, writer)
    invariant every other: Text {
      if @get(other, writer) is not none { listed[at..].has(other) }
    }

    invariant is_indexed(@by_key, @index)

    if @by_key.remove((key, writer)) is not none {
      rerank(edit @index, @by_key, key, writer, :goes)
    }
  }
}

type Movement = comes | goes

// Keeps a key ranked by its first writer, as one writer's version comes to join `others` or goes
// from among them. That only changes the rank if none of the others is earlier.
inline fn rerank(
  edit index: RankedIndex,
  others: ByKey,
  key: Str,
  writer: Size,
  version: Movement,
) {
  if not index.has_shapes() { return }
  first_other = first_writer(others, key)
  if first_other is some(other) and other <= writer { return }
  match version {
    :comes => index.move(key, first_other, writer)
    :goes => index.move(key, writer, first_other)
  }
}

fn first_writer(by_key: ByKey, key: Str) -> Size? {
  proved require by_key.is_valid()
  claim is_first_writer(by_key, key, result)

  var from_key = by_key.iter().at_least((key, 0))
  entry = try from_key.next()
  if entry.key.0 == key { entry.key.1 } else { none }
}
