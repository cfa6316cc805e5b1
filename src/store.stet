// The store: a folder with one file, which is read whole into memory.
//
// A run adds a frame to the file for each commit, and ends by folding them into a new snapshot. So
// the file only has commits after its snapshot during a run, or after one that was interrupted.
import bytes { Bytes }
import io
import ./framing { Damaged, Tail }
import ./in_order { with_writes }
import ./prefix
import ./progress { Progress }
import ./transaction { Write }

pub data Contents { records: Map<Text, Int> = Map(), batches: Map<Text, Progress> = Map() }
Contents is Bytes { is_saved = true }

// A batch's progress is stored with its writes, so that neither is ever ahead of the other.
pub data Commit { batch: Text, progress: Progress, writes: List<Write> }
Commit is Bytes { is_saved = true }

// The folder stays locked until this is dropped, so other commands wait their turn.
pub unique type Store {
  pub readonly contents: Contents,
  file: Path,
  tail: Tail,
  has_commits: Bool = false,
  lock: io.Lock,
}

// What a store holds. A power cut mustn't take back what the caller then reports, so this makes
// sure of what an interrupted run left, as `recover` does. Readers that do so at once save the same
// bytes.
pub fn read(folder: Path) -> Contents {
  claim if succeeds { io.sync_parent returned _ }

  _lock = io.lock("{folder}/", shared: true)
  file = file_in(folder)
  saved = io.read(file)
  frames = framing.split(saved)
  contents = replay(frames)
  if not frames.commits.is_empty() {
    // Bytes whose sync has failed can still read back, and only a new copy saves them. A reader
    // that can't make one still gets its answer.
    _ = save_snapshot(file, contents) catch io.Error { reason: :denied | :read_only | :full, .. } {
      io.sync(file)
    }
  }

  io.sync_parent(file)
  contents
}

pub fn open(folder: Path) -> Store { recover(file_in(folder), io.lock("{folder}/")) }

pub fn open_or_create(folder: Path) -> Store {
  io.make_folders(folder)
  lock = io.lock("{folder}/")
  if not io.exists(file_in(folder)) { _ = save_snapshot(file_in(folder), Contents {}) }
  recover(file_in(folder), lock)
}

// An interrupted run may have left bytes, or a name, that read back but aren't on the disk yet.
// Nothing may be built on those until they are.
fn recover(take file: Path, take lock: io.Lock) -> Store {
  claim if succeeds {
    io.sync_parent(old file) returned _ or io.save(old file, _, true) returned _
  }

  saved = io.read(file)
  frames = framing.split(saved)
  contents = replay(frames)
  var tail = frames.tail
  if frames.commits.is_empty() and tail.offset == saved.size {
    io.sync_parent(file)
  } else {
    tail = save_snapshot(file, contents)
  }

  Store { contents, file, tail, lock }
}

// Returns once the commit is on the disk.
pub fn Store.commit(edit self, commit: Commit) {
  claim if succeeds { io.Appender.add returned _ }
  claim if succeeds {
    after io.Appender.add(_, _) returned _ { io.Appender.sync returned _ }
  }

  claim if succeeds { @contents.batches.get(commit.batch) == commit.progress }
  claim every other: Text {
    other == commit.batch or @contents.batches.get(other) == (old @contents.batches).get(other)
  }

  claim if succeeds {
    identical(
      SpecMap.of(@contents.records),
      with_writes(SpecMap.of(old @contents.records), commit.writes),
    )
  }

  var log = io.open_appender(@file), tail = @tail
  if log.size != tail.offset { fail io.error(@file, :changed) }
  log.add(tail.frame(bytes.encode(commit)))
  log.sync()
  @tail = tail
  @has_commits = true
  @contents.apply(commit)
}

// The commits are safe without this. It frees their room, and lets any later damage to the last of
// them be told from a crash.
pub fn Store.close(take self) {
  if @has_commits { _ = save_snapshot(@file, @contents) }
}

fn file_in(folder: Path) -> Path { "{folder}/store" }

fn save_snapshot(file: Path, contents: Contents) -> Tail {
  claim if succeeds { io.save(file, _, true) returned _ }

  (whole, tail) = framing.new_file(bytes.encode(contents))
  io.save(file, whole)
  tail
}

// A frame has the right checksum, and yet isn't one that this version writes.
pub data Unreadable {}

fn replay(frames: framing.Frames) -> Contents {
  var contents = bytes.try_decode<Contents>(frames.snapshot) else fail Unreadable {}
  for frame in frames.commits {
    contents.apply(bytes.try_decode<Commit>(frame) else fail Unreadable {})
  }

  contents
}

fn Contents.apply(edit self, commit: Commit) {
  prefix.apply(edit @records, commit.writes)
  @batches[commit.batch] = commit.progress
}
