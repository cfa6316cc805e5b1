import system { FakeDisk }

with Fs, Disk, FileInfo, FileControl = FakeDisk.new()

fn setting(key: Str, value: Int?) -> Commit {
  progress = Progress { committed: 1, total: 1, digest: [0; 32] }
  Commit { batch: "b", progress, writes: [Write { key, value }] }
}

// Leaves the store as a run does that's killed after its commits.
fn commit_all(commits: [Commit]) {
  var store = open_or_create("db")
  for commit in commits { store.commit(commit) }
}

test "commits survive a power cut, whether or not the store was closed" {
  commit_all([setting("a", 1), setting("b", 2)])
  var store = open_or_create("db")
  store.commit(setting("a", none))
  if each(true, false) { store.close() } else { _ = take store }

  Disk.restart(each(0..10))
  expect read("db").records == Map.of_pairs([("b", 2)])
}

test "a torn commit is left out, and the next run builds on what came before it" {
  commit_all([setting("a", 1), setting("b", 2)])
  _ = Fs.files["db/store"].pop()
  expect read("db").records == Map.of_pairs([("a", 1)])

  commit_all([setting("c", 3)])
  expect read("db").records == Map.of_pairs([("a", 1), ("c", 3)])
}

// In the first commit of a new store, this value is the header checksum of the 12 bytes before it.
test "a torn commit is left out even if part of it looks like another" {
  writes: List<Write> = [Write { key: "id", value: 0 }, Write { key: "n", value: 3273826072 }]
  commit_all([Commit { ..setting("a", 1), writes }])
  _ = Fs.files["db/store"].pop()
  expect read("db") == Contents {}
}

test "a full disk doesn't keep a reader from an interrupted run's commits, which it syncs" {
  commit_all([setting("a", 1)])
  whole = copy Fs.files["db/store"]
  io.save("db/store", whole[..whole.size - 1])
  io.open_to_write("db/store").add(whole[whole.size - 1..])

  Fs.free_bytes = 0
  expect read("db").records == Map.of_pairs([("a", 1)])
  Disk.restart(0)
  expect Fs.files["db/store"] == whole
}

test "a damaged store is refused, and left as it is" {
  commit_all([setting("a", 1), setting("b", 2)])
  Fs.files["db/store"][20] ^= 1
  damaged = copy Fs.files["db/store"]
  expect read("db") fails Damaged { .. }
  expect commit_all([]) fails Damaged { .. }
  expect Fs.files["db/store"] == damaged
}

test "a killed run's store is refused if a lost block takes several commits with it" {
  commit_all([setting("a", 1), setting("b", 2), setting("c", 3)])
  var damaged = copy Fs.files["db/store"]
  lost = bytes.encode(setting("c", 3)).size + 20  // the last frame, and the end of the one before
  for edit byte in damaged[damaged.size - lost..] { byte = 0 }
  Fs.files["db/store"] = damaged

  expect read("db") fails Damaged { .. }
  expect open("db") fails Damaged { .. }
  expect Fs.files["db/store"] == damaged
}

test "closing frees the room that the commits took" {
  sizes = [1, 50].map(count => {
    var store = open_or_create("db")
    for _ in 0..count { store.commit(setting("a", 1)) }
    store.close()
    Fs.files["db/store"].size
  })

  expect sizes[0] == sizes[1]
}

test "a whole frame that isn't a snapshot is refused" {
  Fs.files["db/store"] = framing.new_file("something else").0
  expect read("db") fails Unreadable {}
}

test "a whole frame that isn't a commit is refused, and not skipped" {
  (file, end) = framing.new_file(bytes.encode(Contents {}))
  var tail = copy end
  Fs.files["db/store"] = file + tail.frame("something else")
  expect read("db") fails Unreadable {}
  expect open("db") fails Unreadable {}
}

test "an open store keeps out even a reader" {
  commit_all([])
  _store = if each(true, false) { open("db") } else { open_or_create("db") }
  expect io.lock("db/", 0s, shared: true) fails io.Error { reason: :busy, .. }
}

test "a commit isn't added to a file that something else has changed" {
  var store = open_or_create("db")
  Fs.files["db/store"].push(0)
  expect store.commit(setting("a", 1)) fails io.Error { reason: :changed, .. }
  expect store.contents == Contents {}
}

// The disk that a run leaves if it's killed after this many changes to it, with nothing synced
// since. The run makes one commit, and closes the store.
fn after_kill(take disk: FakeDisk, changes: Int, commit: Commit) -> FakeDisk {
  disk.snapshot_at = changes
  with Fs, Disk, FileInfo, FileControl = edit disk {
    var store = open_or_create("db")
    store.commit(commit)
    store.close()
  }

  expect changes < most_changes or not disk.has_snapshot()
  disk.at_snapshot()
}

const most_changes = 20

// It takes two kills to leave a commit whose only copy is in a file with an unsynced name: one
// before the commit's sync, and one in the recovery that copies it.
test "what a command finds after runs were killed survives a power cut" {
  set_time_limit(120s)
  once = after_kill(FakeDisk.new(), each(0..=most_changes), setting("a", 1))
  var disk = after_kill(once, each(0..=most_changes), setting("b", 2))
  with Fs, Disk, FileInfo, FileControl = edit disk {
    if not Fs.files.has("db/store") { return }
    found = if each(true, false) { copy open("db").contents } else { read("db") }
    Disk.restart(0)
    expect read("db") == found
  }
}
