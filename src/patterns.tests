import ./transaction { key_of }

test "a key is taken apart into what it was made of" (first: Int, rest: List<Int>) {
  subscripts = [first] + rest
  expect parts_of(key_of("stock", subscripts)) == KeyParts { name: "stock", subscripts }
}

test "a pattern is read from its spelling" (before: List<Int?>, after: List<Int?>) {
  pattern = Pattern { name: "a_1", subscripts: before + [none] + after }
  expect parse(pattern.spelling()) == pattern
}

test "nothing else is a pattern" {
  text = each(
    "a",
    "a[]",
    "a[1]",
    "*",
    "[*]",
    "*[*]",
    " a[*]",
    "1a[*]",
    "a[*",
    "a[*]]",
    "a[**]",
    "a[*,]",
    "a[x,*]",
    "a[1, *]",
    "a[01,*]",
    "a[+1,*]",
    "a[-0,*]",
    "a[9223372036854775808,*]",
  )
  expect parse(text) is none
}
