// One run of a transaction, with every value that it has guessed so far.
import ./in_order { ending, outcome_on, resumed, started }
import ./transaction { Machine, Outcome, Transaction }

// What a read found. `writer` is the position that wrote it, or none if the batch didn't.
pub data Found { value: Int?, writer: Size? }

pub data Read { key: Text, found: Found }

pub type Attempt {
  pub readonly source: read Transaction,
  pub readonly machine: Machine,
  pub readonly reads: List<Read>,
}
  // It has seen nothing but what `reads` lists.
  claim identical(replayed(@source, @reads), some(@machine))

pub fn Attempt.new(source: Transaction) -> Attempt {
  claim result.source == source

  Attempt { source, machine: transaction.start(source), reads: [] }
}

// Gives the attempt the record that it needs, and runs it up to its next read.
pub fn Attempt.supply(edit self, found: Found) {
  claim @source == old @source

  :needs(key) = @machine.status else panic("an attempt that has ended was given a record")
  @reads.push(Read { key, found })
  @machine = transaction.resume(@source, @machine, found.value)
}

// The first read that these records contradict.
pub fn Attempt.wrong_read(self, records: Map<Text, Int>) -> read Read? {
  // An attempt that passes has ended just as the transaction would have, alone on these records.
  claim if result is none and @machine.status is :ended(outcome) {
    outcome_on(SpecMap.of(records), @source) == outcome
  }

  claim if result is some(guess) { records.get(guess.key) != guess.found.value }

  proof right_guesses_agree(@source, @reads, SpecMap.of(records))
  @reads.first_where(guess => records.get(guess.key) != guess.found.value)
}

// The machine that's left by supplying these reads, if they're the ones that it asks for.
spec fn replayed(source: Transaction, reads: [Read]) -> Machine? {
  last = reads.last() else return started(source)
  before = try replayed(source, reads[..reads.size - 1])
  if before.status != :needs(last.key) { return none }
  resumed(source, before, last.found.value)
}

// An attempt whose guesses were right is on its way to the outcome that it would have alone.
proof fn right_guesses_agree(source: Transaction, reads: [Read], records: SpecMap<Text, Int>) {
  claim if replayed(source, reads) is some(machine) {
    if every guess in reads { records.get(guess.key) == guess.found.value } {
      ending(records, source, machine) == outcome_on(records, source)
    }
  }

  if reads.size > 0 {
    right_guesses_agree(source, reads[..reads.size - 1], records)
  }
}
