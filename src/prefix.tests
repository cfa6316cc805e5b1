import ./attempt { Found, Read }
import ./batch
import ./transaction { Fault }

const source = `batch b txn divide { set share = 60 / people } txn after { delete people }`

// An attempt at a transaction that reads one record, and guesses this value for it.
fn guessing(transaction: Transaction, value: Int?) -> Attempt {
  var guess = Attempt.new(transaction)
  guess.supply(Found { value, writer: none })
  guess
}

test "only an attempt that guessed right becomes final" {
  transactions = batch.parse(source).transactions
  var prefix = Prefix.new(transactions, 0, Map.of_pairs([("people", 3)]), [])

  // The guesses 0 and none end in errors, which mustn't fail the batch.
  value: Int? = each(some(2), some(0), none)
  expect prefix.extend(guessing(transactions[0], value))
    == Wrong.record(Read { key: "people", found: Found { value, writer: none } })
  expect prefix.end == 0 and prefix.fault is none and not prefix.records.has("share")

  expect prefix.extend(guessing(transactions[0], 3)) is none
  expect prefix.extend(Attempt.new(transactions[1])) is none
  expect prefix.is_finished() and prefix.records == Map.of_pairs([("share", 20)])
}

test "an error after right guesses stops the batch" {
  transactions = batch.parse(source).transactions
  var prefix = Prefix.new(transactions, 0, Map.of_pairs([("people", 0)]), [])
  expect prefix.extend(guessing(transactions[0], 0)) is none
  expect prefix.is_finished() and prefix.end == 0
  expect prefix.fault == Fault { problem: :division_by_zero, line: 1 }
}
