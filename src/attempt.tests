import ./batch
import ./helpers { family }

test "a pattern that's read again is only kept again if it found something else" {
  transactions =
    batch.parse(`batch b txn t { set n = sum(x[*]) + sum(x[*]) + sum(x[*]) }`).transactions
  var attempt = Attempt.new(transactions[0])
  for value in [1, 1, 2] {
    values: Map<Text, Int> = Map.of_pairs([("x[1]", value)])
    attempt.supply_matches(Matches { values, writers: Map(), prefix_end: 0 }, cost: 1)
  }

  expect attempt.reads.size == 2

  // No one value makes all three reads right.
  records: Map<Text, Int> = Map.of_pairs([("x[1]", each(1, 2))])
  expect attempt.wrong_read(records, Index.of(transactions[0].shapes(), records)) is not none
}

test "a scan that an earlier one implies is only kept while there's room" {
  (first, second, size, kept) = each(
    ("sum", "count", 10, 2),
    ("sum", "count", room_in_one_attempt, 1),
    ("count", "sum", room_in_one_attempt, 2),
  )

  transactions =
    batch.parse("batch b txn t \{ set n = {first}(x[*]) + {second}(x[*]) }").transactions
  var attempt = Attempt.new(transactions[0])
  for _ in 0..2 {
    attempt.supply_matches(
      Matches { values: family("x", size), writers: Map(), prefix_end: 0 },
      cost: 1,
    )
  }

  expect attempt.reads.size == kept
}
