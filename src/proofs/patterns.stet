// Why a key's spelling can be taken apart again.
part of patterns

spec fn comes_apart(key: [u8], made: KeyParts) -> Bool {
  (name, rest) = key.cut('[')
  tail = rest else return false
  if tail.last() != ']' { return false }
  parts = tail[..tail.size - 1].parts(',')
  name == made.name
    and parts.size == made.subscripts.size
    and every at in 0..parts.size { parsed_int(parts[at]) == made.subscripts[at] }
}

proof fn spelling_comes_apart(made: KeyParts) {
  require not made.name.has('['), made.subscripts.size > 0
  claim comes_apart(spelling(made.name, made.subscripts), made)

  numbers_come_apart(made.subscripts)
  prove every number in made.subscripts { parsed_int(signed_decimal(number)) == number } by {
    int_reads_back(number, 0)
  }
}

proof fn numbers_come_apart(numbers: [Int]) {
  spec spelled = numbers.map(number => signed_decimal(number))

  require numbers.size > 0

  claim spelled.join(",").parts(',') == spelled

  spec earlier = numbers[..numbers.size - 1]
  spec last = signed_decimal(numbers[numbers.size - 1])
  prove not last.has(',')
  parts_join(earlier.map(number => signed_decimal(number)).join(","), ',', last)
  if numbers.size > 1 { numbers_come_apart(earlier) }
}
