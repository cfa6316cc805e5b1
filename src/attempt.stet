// One run of a transaction, with every value that it has guessed so far.
import ./meaning { as_effect, effect_on }
import ./transaction { Machine, Transaction }

// What a read found. `writer` is the position that wrote it, or none if the batch didn't.
pub data Found { value: Int?, writer: Size? }

pub data Read { key: Text, found: Found }

pub type Attempt {
  pub readonly source: read Transaction,
  pub readonly machine: Machine,
  pub readonly reads: List<Read>,
}
  // It has seen nothing but what `reads` lists. So wherever those are right, it's on its way to the
  // effect that it would have alone.
  claim every records: SpecMap<Text, Int> {
    if every guess in @reads { records.get(guess.key) == guess.found.value } {
      @machine.follows(@source, records)
    }
  }

pub fn Attempt.new(source: Transaction) -> Attempt {
  claim result.source == source

  Attempt { source, machine: transaction.start(source), reads: [] }
}

// Gives the attempt the record that it needs, and runs it up to its next read.
pub fn Attempt.supply(edit self, found: Found) {
  claim @source == old @source

  :needs(key) = @machine.status else panic("an attempt that has ended was given a record")
  @reads.push(Read { key, found })
  @machine = transaction.resume(@source, @machine, found.value)
}

// The first read that these records contradict.
pub fn Attempt.wrong_read(self, records: Map<Text, Int>) -> read Read? {
  // An attempt that passes has ended just as the transaction would have, alone on these records.
  claim if result is none and @machine.status is :ended(outcome) {
    effect_on(SpecMap.of(records), @source) == as_effect(outcome)
  }

  claim if result is some(guess) { records.get(guess.key) != guess.found.value }

  @reads.first_where(guess => records.get(guess.key) != guess.found.value)
}
