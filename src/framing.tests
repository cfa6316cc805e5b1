// Returns the file, and where the snapshot and each commit ends.
fn file_of(snapshot: [u8], commits: [List<u8>]) -> (List<u8>, List<Size>) {
  (start, first) = new_file(snapshot)
  var file = start, tail = copy first, ends: List<Size> = [start.size]
  for commit in commits {
    file.append(tail.frame(commit))
    ends.push(file.size)
  }

  (file, ends)
}

const two: List<List<u8>> = [copy "first".bytes, copy "second".bytes]

test "frames read back as they were written" (snapshot: List<u8>, commits: List<List<u8>>) {
  (file, _) = file_of(snapshot, commits)
  frames = split(file)
  expect frames.snapshot == snapshot and frames.tail.offset == file.size
  expect frames.commits.map(commit => copy commit) == commits
}

test "a file that's cut short keeps its whole commits, unless the cut is in the snapshot" {
  (file, ends) = file_of("snapshot", two)
  for size in 0..=file.size {
    if size < ends[0] {
      expect split(file[..size]) fails Damaged { .. }
    } else {
      expect split(file[..size]).commits.size == ends.count(end => end <= size) - 1
    }
  }
}

test "a changed bit is damage, unless it's in the last commit, which a crash can tear" {
  (whole, ends) = file_of("snapshot", two)
  for at in 0..whole.size {
    var file = copy whole
    file[at] ^= 1 << u8(at % 8)
    if at < ends[1] {
      expect split(file) fails Damaged { .. }
    } else {
      expect split(file).commits == ["first".bytes]
    }
  }
}

// Whether the file still has these bytes of the whole one.
fn still_has(file: [u8], whole: [u8], start: Size, end: Size) -> Bool {
  file.slice(start, end) == whole[start..end]
}

// A commit had been synced, and may have been reported, if anything was written after it. A header
// shows where its own frame ends, and that those before it have ended.
test "whatever stretch is lost, no commit is dropped if the file shows that another followed it" {
  commits = two + [copy "third".bytes]
  (whole, ends) = file_of("snapshot", commits)
  (fill, start) = (each(u8(0), 0xff), each(ends[0]..whole.size))
  var damaged = copy whole
  for last in start..whole.size {
    damaged[last] = fill
    for size in last + 1..=whole.size {
      file = damaged[..size]
      kept = [0, 1, 2].find_where(at => not still_has(file, whole, ends[at], ends[at + 1])) else 3
      headers = [0, 1, 2].filter(at => still_has(file, whole, ends[at], ends[at] + 16))
      if headers.any(at => at > kept or (at == kept and size > ends[at + 1])) {
        expect split(file) fails Damaged { .. }
      } else {
        expect split(file).commits.map(commit => copy commit) == commits[..kept]
      }
    }
  }
}

// Somewhere in a large commit, or in the zeros that a power cut leaves, a checksum can fit by
// chance.
test "a torn commit is dropped, wherever its bytes happen to pass a header's checksum" {
  (before, tail) = new_file("snapshot")
  (stated_size, at) = (each(u64(0), 1, 1000, 1 << 40, 1 << 63), each(0..20))
  stray = concat([stated_size.le_bytes(), "any!"])
  checksum = Tail { ..tail, offset: tail.offset + 16 + at }.header_checksum(stray)
  payload = concat(["x".repeat(at), stray, checksum.le_bytes(), "rest"])
  (whole, _) = file_of("snapshot", [payload])
  for size in before.size..whole.size { expect split(whole[..size]).commits.is_empty() }

  // Without its own header, it can only be told from a later commit by a size that none could have.
  if stated_size is not 1 | 1000 {
    expect split(concat([before, List.filled(16, u8(0)), payload])).commits.is_empty()
  }
}

test "zeros, or an older file's commits, don't pass for commits" {
  (older, ends) = file_of("snapshot", two)
  (newer, _) = new_file("SNAPSHOT")
  expect split(newer + older[ends[0]..]).commits.is_empty()
  expect split(newer + List.filled(5000, u8(0))).commits.is_empty()
}
