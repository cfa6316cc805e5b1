// Returns the file, and where the snapshot and each commit ends.
fn file_of(snapshot: [u8], commits: [List<u8>]) -> (List<u8>, List<Size>) {
  (start, first) = new_file(snapshot)
  var file = start, tail = copy first, ends: List<Size> = [start.size]
  for commit in commits {
    file.append(tail.frame(commit))
    ends.push(file.size)
  }

  (file, ends)
}

const two: List<List<u8>> = [copy "first".bytes, copy "second".bytes]

test "frames read back as they were written" (snapshot: List<u8>, commits: List<List<u8>>) {
  (file, _) = file_of(snapshot, commits)
  frames = split(file)
  expect frames.snapshot == snapshot and frames.tail.offset == file.size
  expect frames.commits.map(commit => copy commit) == commits
}

test "a file that's cut short keeps its whole commits, unless the cut is in the snapshot" {
  (file, ends) = file_of("snapshot", two)
  for size in 0..=file.size {
    if size < ends[0] {
      expect split(file[..size]) fails Damaged { .. }
    } else {
      expect split(file[..size]).commits.size == ends.count(end => end <= size) - 1
    }
  }
}

test "a changed bit is damage, unless it's in the last commit, which a crash can tear" {
  (whole, ends) = file_of("snapshot", two)
  for at in 0..whole.size {
    var file = copy whole
    file[at] ^= 1 << u8(at % 8)
    if at < ends[1] {
      expect split(file) fails Damaged { .. }
    } else {
      expect split(file).commits == ["first".bytes]
    }
  }
}

test "zeros, or an older file's commits, don't pass for commits" {
  (older, ends) = file_of("snapshot", two)
  (newer, _) = new_file("SNAPSHOT")
  expect split(newer + older[ends[0]..]).commits.is_empty()
  expect split(newer + List.filled(5000, u8(0))).commits.is_empty()
}
