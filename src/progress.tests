import ./batch { parse }

const three = `batch b txn one { set n = 1 } txn two {} txn three {}`

fn after(committed: Size) -> Map<Text, Progress> {
  Map.of_pairs([("b", of(parse(three), committed))])
}

test "a batch goes on from its last commit" {
  expect first_to_run(Map(), parse(three)) == 0
  committed = each(1..=3)
  expect first_to_run(after(committed), parse(three)) == committed
}

test "only what isn't committed yet may be edited" {
  expect first_to_run(after(1), parse("batch b # mended\n txn one \{ set n = 1 } txn other \{}"))
    == 1
  expect first_to_run(after(2), parse(three.replace("n = 1", "n = 2"))) fails Conflict.changed(2)
  expect first_to_run(after(2), parse(`batch b txn one { set n = 1 }`)) fails Conflict.changed(2)
  expect first_to_run(after(3), parse(three + ` txn four {}`)) fails Conflict.name_taken
}

test "another batch waits until this one is complete or abandoned" {
  other = parse("batch other")
  expect first_to_run(after(3), other) == 0

  var history = after(2)
  expect first_to_run(history, other) fails Conflict.waits_for("b")
  history["b"].is_abandoned = true
  expect first_to_run(history, other) == 0
  expect first_to_run(history, parse(three)) fails Conflict.abandoned
}
