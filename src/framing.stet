// The layout of a store's file: a signature, a snapshot, and the commits that were added since.
//
// The snapshot and each commit is a frame: its size, its checksum, a checksum of that header, and
// its bytes. A header's checksum also covers its offset and the snapshot, so that a stale block
// from an older file, which a power cut can expose, doesn't pass for a commit.
import crc

const signature = "speculate store 1\n"
const header_size = 16

// Where the next frame goes.
pub type Tail { pub readonly offset: Size, seed: u32 }

pub data Frames { snapshot: [u8], commits: List<[u8]>, tail: Tail }

pub data Damaged { offset: Size }

// A whole file that holds just this snapshot.
pub fn new_file(snapshot: [u8]) -> (List<u8>, Tail) {
  var tail = Tail { offset: signature.size, seed: 0 }
  file = concat([signature, tail.frame(snapshot)])
  (file, Tail { offset: file.size, seed: crc.crc32c(0, snapshot) })
}

// The bytes that add a frame here. The tail moves past them.
pub fn Tail.frame(edit self, payload: [u8]) -> List<u8> {
  var frame = List<u8>()
  frame.put_le64(u64(payload.size))
  frame.put_le32(crc.crc32c(0, payload))
  frame.put_le32(@header_checksum(frame))
  frame.extend(payload)
  @offset += frame.size
  frame
}

// A snapshot is saved whole, and a commit is synced before the next is written. So a crash can only
// tear the last commit, which is left out. A bad frame anywhere else is damage.
pub fn split(file: [u8]) -> Frames fails Damaged {
  if not file.starts_with(signature) { fail Damaged { offset: 0 } }
  var tail = Tail { offset: signature.size, seed: 0 }
  snapshot = tail.read(file) else fail Damaged { offset: tail.offset }
  tail.seed = crc.crc32c(0, snapshot)

  var commits = List<[u8]>()
  while tail.read(file) is some(commit) { commits.push(commit) }
  if tail.is_followed(file) { fail Damaged { offset: tail.offset } }

  Frames { snapshot, commits, tail }
}

// Whether the file shows that something was written after the frame that's here.
fn Tail.is_followed(self, file: [u8]) -> Bool {
  if @payload_size(file) is some(size) { return file.size - @offset - header_size > size }

  // Its header is lost, so look for a later one. Over a large commit, or the zeros in its place, a
  // checksum can fit by chance. So the size has to be one that a commit could have, too.
  for offset in @offset + 1..file.size {
    if Tail { ..self, offset }.payload_size(file) is some(size) and 0 < size < 1 << 40 {
      return true
    }
  }

  false
}

// The payload of the frame that's here, if it's whole. The tail then moves past it.
fn Tail.read(edit self, file: [u8]) -> [u8]? {
  size = try @payload_size(file)
  payload = try file[@offset + header_size..].slice(0, size)
  if file.le32(@offset + 8) != crc.crc32c(0, payload) { return none }
  @offset += header_size + payload.size
  payload
}

// What the header that's here says, or none if there's no header.
fn Tail.payload_size(self, file: [u8]) -> Size? {
  header = try file.slice(@offset, @offset + header_size)
  if header.le32(12) != @header_checksum(header[..12]) { return none }
  Size.of(try header.le64(0))
}

fn Tail.header_checksum(self, header: [u8]) -> u32 {
  crc.crc32c(crc.crc32c(@seed, u64(@offset).le_bytes()), header)
}
