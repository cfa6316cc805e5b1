import codec
import ./batch { parse }

const three = `batch b txn one { set n = 1 } txn two {} txn three {}`

fn after(committed: Size) -> Map<Text, Progress> {
  Map.of_pairs([("b", of(parse(three), committed))])
}

test "a batch goes on from its last commit" {
  expect first_to_run(Map(), parse(three)) == 0
  committed = each(1..=3)
  expect first_to_run(after(committed), parse(three)) == committed
}

test "only what isn't committed yet may be edited" {
  expect first_to_run(after(1), parse("batch b # mended\n txn one \{ set n = 1 } txn other \{}"))
    == 1
  expect first_to_run(after(2), parse(three.replace("n = 1", "n = 2"))) fails Conflict.changed(2)
  expect first_to_run(after(2), parse(`batch b txn one { set n = 1 }`)) fails Conflict.changed(2)
  expect first_to_run(after(3), parse(three + ` txn four {}`)) fails Conflict.name_taken
}

test "another batch waits until this one is complete or abandoned" {
  other = parse("batch other")
  expect first_to_run(after(3), other) == 0

  var history = after(2)
  expect first_to_run(history, other) fails Conflict.waits_for("b")
  history["b"].is_abandoned = true
  expect first_to_run(history, other) == 0
  expect first_to_run(history, parse(three)) fails Conflict.abandoned
}

const paid = "txn Pay \{ set n = n + 10 # Why\n abort \"No way\" }"

// Every text that's made by adding, changing, removing or swapping one character inside this one.
fn near_misses(text: Str) -> List<Text> {
  var misses = List<Text>()
  for at in 1..text.size - 1 {
    (before, this, rest) = (text[..at], text[at..at + 1], text[at + 1..])
    misses.push(before + rest)
    misses.push(before + rest[..1] + this + rest[1..])
    for byte in u8(9)..=126 {
      misses.push("{before}{Char(byte)}{this}{rest}")
      misses.push("{before}{Char(byte)}{rest}")
    }
  }

  misses.filter(miss => miss != text)
}

test "no change at all to a committed transaction's text goes unnoticed" {
  (before, rest) = each(("", "txn last \{}"), ("txn first \{}", ""))
  history: Map<Text, Progress> =
    Map.of_pairs([("b", of(parse("batch b {before} {paid} {rest} txn open \{}"), 2))])

  var tried = 0
  for miss in near_misses(paid) {
    edited = parse("batch b {before} {miss} {rest} txn open \{}") catch _ { continue }
    expect first_to_run(history, edited) fails Conflict.changed(2)
    tried += 1
  }

  expect tried > 3000
}

test "committed transactions can't change places, but what's between them is free" {
  swapped = parse(`batch b txn two {} txn one { set n = 1 } txn three {}`)
  expect first_to_run(after(2), swapped) fails Conflict.changed(2)
  expect first_to_run(after(3), swapped) fails Conflict.name_taken
  expect first_to_run(after(3), parse(three.replace(" txn", "\n# a note\n  txn") + " # end")) == 3
}

// Stores hold these, so a release that worked them out differently couldn't resume their batches.
// The expected values are from Python's hashlib.
test "a digest is the SHA-256 of the one before it and a transaction's exact text" {
  digests = parse("batch b txn one \{ set n = n + 1  # Note\n} txn two \{}").digests
  expect digests.map(digest => codec.hex(digest)) == [
    "0".repeat(64),
    "807bb3bfc8b68b3d90276bf32c88a965e106e6bee68f9faff4b70f08cd57ec91",
    "21d9da821e6609b44c12b448adf71f4483d9181e88038a05a5d13891b4da625c",
  ]
}
