// Why a key's spelling can be taken apart again.
part of patterns

spec fn comes_apart(key: [u8], made: KeyParts) -> Bool {
  (name, rest) = key.cut('[')
  tail = rest else return false
  if tail.last() != ']' { return false }
  parts = tail[..tail.size - 1].parts(',')
  name == made.name
    and parts.size == made.subscripts.size
    and every at in 0..parts.size { parsed_int(parts[at]) == made.subscripts[at] }
}

proof fn spelling_comes_apart(made: KeyParts) {
  require not made.name.has('['), made.subscripts.size > 0
  claim comes_apart(spelling(made.name, made.subscripts), made)
}
