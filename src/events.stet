// What the engine tells its driver. Workers are numbered from 1, and positions from 0.
import ./attempt { Found, Read }
import ./patterns { Pattern }
import ./transaction { Fault, Outcome, Query }

pub type Worker = Int where it >= 1

// Why a transaction has to rerun.
pub data Cause {
  guess: Read,
  found: Found,                      // what that read finds now
  dropped: Fault?,                   // the error that the abandoned run ended in
  pattern: Frozen<Pattern>? = none,  // the one that the guess was part of
}

pub data Event { position: Size, change: Change }

pub type Change =
  | began(Worker)
  | reran(Worker, Cause)
  | paused(Worker, key: Text, writer: Size)
  | deferred(Worker)
  | resumed(Worker)
  | fetched(Worker, Read)
  | scanned(Worker, Frozen<Query>)
  | published(Worker, Outcome)
  | validated(Worker, Verdict)
  | invalidated(Cause)
  | settled(abort_reason: Text?)

// A read can't be judged while it would meet a warning.
pub type Verdict = holds | undecided
