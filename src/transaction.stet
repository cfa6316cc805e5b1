// A compiled transaction, and the machine that runs it.
//
// The machine never looks at a store. It stops whenever it needs a record, or those that match a
// pattern, and its caller supplies them. That lets a worker be interrupted, or paused, between any
// two reads. It also stops before each turn of a range, which may go on for long with no read.
part proofs/transaction

import ./meaning {
  Effect, Reached, Step, as_effect, effect_after, effect_from, effect_on, exactly, fits, given,
  key_on, numbers_in, ascending, members_in_any_order, only_one_order, matches, members, seen,
  range_turns, spelling, step, use_members, pattern_turns,
}
import ./patterns { Pattern, Shape, subscripts_of }
import ./view { View }

pub data Transaction { name: Text, code: List<Instruction> }

pub data Instruction { action: Action, line: Int }

// Skips only go forward, and a loop's keys or ends are fixed as it begins, so a transaction ends
// whatever it reads.
pub type Action =
  | push(Int)
  | load(Size)  // Pushes the local that's at this depth from the bottom of the stack.
  | drop(Size)
  | compute(Operator)
  | skip(Size)
  | skip_if_zero(Size)
  | get(KeyForm)
  | exists(KeyForm)
  | scan(Frozen<Shape>, Purpose)  // The stack has a number for each subscript, even a `*`.
  | range(length: Size)  // Loops over the next `length` instructions. Its ends are on the stack.
  | yield(cost: Size)  // Begins a range's block, which has that many instructions.
  | repeat  // Ends a loop's block.
  | set(KeyForm)
  | delete(KeyForm)
  | abort(Text)
  | raise(Text)

// A key such as `stock[2,7]`, whose subscripts are on the stack.
pub data KeyForm { name: Text, subscripts: Size = 0 }

// Why a pattern is read. A loop's block is the next `length` instructions.
pub type Purpose = count | sum | visit(length: Size)

// The shape of each pattern that this transaction may read.
pub fn Transaction.shapes(self) -> List<Shape> {
  @code.filter_map(each => if each.action is :scan(shape, _) {
    some(copy shape.value)
  } else {
    none
  })
}

pub table Operator | symbol: Str {
  add              | "+"
  subtract         | "-"
  multiply         | "*"
  divide           | "/"
  remainder        | "%"
  equal            | "=="
  unequal          | "!="
  at_most          | "<="
  at_least         | ">="
  less             | "<"
  greater          | ">"
}

// A value of none deletes the record.
pub data Write { key: Text, value: Int? }

pub type Problem = missing(Text) | division_by_zero | overflow | raised(Text)
pub data Fault { problem: Problem, line: Int }

// Only a transaction that's applied has writes, and it has one for each key that it changed.
pub type Outcome = applied(List<Write>) | aborted(Text) | failed(Fault)

pub fn Outcome.writes(self) -> [Write] {
  match self {
    :applied(writes) => writes
    :aborted(_) | :failed(_) => []
  }
}

// Asks for the records that match a pattern, apart from those that the transaction has written.
// Wherever it's answered, `own` has their keys, and may have others that don't match.
pub data Query { pattern: Pattern, purpose: Purpose }

// A count or a loop only depends on which records there are.
pub fn Query.needs_values(self) -> Bool { @purpose is :sum }

// Whether `found` is the right answer on these records.
pub spec fn Query.is_answered_by(
  self,
  own: Set<Text>,
  found: Map<Text, Int>,
  records: SpecMap<Text, Int>,
) -> Bool {
  every key: Text {
    found.has(key) == (@asks_for(own, key) and records.has(key))
      and (@purpose is not :sum or not found.has(key) or found.get(key) == records.get(key))
  }
}

pub spec fn Query.asks_for(self, own: Set<Text>, key: Text) -> Bool {
  matches(@pattern.name, @pattern.subscripts, key) and not own.has(key)
}

pub type Status = needs(Text) | scans(Frozen<Query>) | yields(cost: Size) | ended(Outcome)

pub type Machine { pub readonly status: Status, pub readonly at: Size, memory: Memory }
  claim if @status is :needs(key) { not @memory.view.changes.has(key) }

type Memory {
  stack: List<Int> = [],
  loops: List<Loop> = [],  // The innermost is last.
  view: View,
}

// A loop that's under way.
data Loop { block: Size, length: Size, turns: Turns }

type Turns =
  // each one's subscripts, and how many have had a turn
  | matches(rows: List<List<Int>>, begun: Size)
  | numbers(next: i128, last: Int)  // `next` ends up past `last`, which may be the largest Int.

// Whether the machine is on its way to the effect that its transaction has alone on these records.
pub spec fn Machine.follows(self, source: Transaction, records: SpecMap<Text, Int>) -> Bool {
  @leads_to(records, source.code, effect_on(records, source))
}

// Only a loop takes a machine back.
pub spec fn Machine.has_advanced(self, earlier: Machine, code: [Instruction]) -> Bool {
  @status is :ended(_) or (@at < code.size and (earlier.at < @at or earlier.memory.loops.size > 0))
}

// A machine that hasn't ended forgets no write.
pub spec fn Machine.keeps_writes(self, earlier: Set<Text>) -> Bool {
  @status is :ended(_) or every key: Text { not earlier.has(key) or @memory.view.written.has(key) }
}

pub fn Machine.is_in_loop(self) -> Bool { not @memory.loops.is_empty() }

pub fn Machine.view(self) -> read View { @memory.view }

// The keys that it has set or deleted so far.
pub fn Machine.written(self) -> read Set<Text> { @memory.view.written }

// Runs a transaction up to its first stop, or to its end.
pub fn start(transaction: Transaction) -> Machine {
  claim every records: SpecMap<Text, Int> { result.follows(transaction, records) }

  run_from(transaction.code, 0, Memory { view: View.new(transaction.shapes()) })
}

// Supplies the record that the machine needs, and runs up to the next stop, or to the end.
pub fn resume(transaction: Transaction, take machine: Machine, value: Int?) -> Machine {
  claim result.has_advanced(old machine, transaction.code)
  claim result.keeps_writes((old machine).written())
  claim every records: SpecMap<Text, Int> {
    if (old machine).follows(transaction, records)
        and (old machine).status is :needs(key)
        and records.get(key) == value {
      result.follows(transaction, records)
    }
  }

  :needs(key) = machine.status else panic("a machine that needs no record was given one")
  at = machine.at
  instruction = transaction.code[at]
  var memory = take machine.memory
  memory.view.add_read(key, value)
  if memory.push_record(instruction.action, key, value) is :raise(problem) {
    return ended(:failed(Fault { problem, line: instruction.line }), at)
  }

  run_from(transaction.code, at + 1, memory)
}

// The same for a machine that needs the records that match a pattern.
pub fn resume_scan(
  transaction: Transaction,
  take machine: Machine,
  take found: Map<Text, Int>,
) -> Machine {
  claim result.has_advanced(old machine, transaction.code)
  claim result.keeps_writes((old machine).written())
  claim every records: SpecMap<Text, Int> {
    if (old machine).follows(transaction, records)
        and (old machine).status is :scans(query)
        and query.is_answered_by((old machine).written(), old found, records) {
      result.follows(transaction, records)
    }
  }

  :scans(query) = machine.status else panic("a machine that needs no matches was given some")
  at = machine.at
  instruction = transaction.code[at]
  var memory = take machine.memory
  visible = memory.view.with_own(found, query.pattern)
  prove every records: SpecMap<Text, Int> {
    if query.is_answered_by(memory.view.written, old found, records) {
      memory.has_found(visible, records, query)
    }
  } by {
    members_in_any_order(
      visible, records, memory.view.changes, query.pattern.name, query.pattern.subscripts,
    )
  }

  match query.purpose {
    :count => memory.stack.push(visible.size)
    :sum => {
      sum = total(visible)
        else return ended(:failed(Fault { problem: :overflow, line: instruction.line }), at)
      memory.stack.push(sum)
    }
    :visit(length) => {
      memory.loops.push(Loop { block: at + 1, length, turns: :matches(rows_of(visible), 0) })
      first = memory.take_turn()
      return run_from(transaction.code, first, memory)
    }
  }

  run_from(transaction.code, at + 1, memory)
}

// The same for a machine that has stopped before a turn of a range, and needs nothing.
pub fn resume_turn(transaction: Transaction, take machine: Machine) -> Machine {
  claim result.has_advanced(old machine, transaction.code)
  claim result.keeps_writes((old machine).written())
  claim every records: SpecMap<Text, Int> {
    if (old machine).follows(transaction, records) { result.follows(transaction, records) }
  }

  :yields(_) = machine.status else panic("a machine that isn't in a range was told to go on")
  at = machine.at
  run_from(transaction.code, at + 1, take machine.memory)
}

fn run_from(code: [Instruction], first: Size, take memory: Memory) -> Machine {
  spec began = old memory
  spec is_behind = every outer in began.loops { first <= outer.block }
  claim result.status is :ended(_)
    or (result.at < code.size and (first <= result.at or not is_behind))
  claim result.keeps_writes(began.view.written)
  claim every records: SpecMap<Text, Int> {
    if began.agrees(records) {
      result.leads_to(records, code, began.effect(records, code, first))
    }
  }

  var at: Size = first
  while at < code.size {
    invariant every records: SpecMap<Text, Int> {
      if began.agrees(records) {
        memory.agrees(records)
          and memory.effect(records, code, at) == began.effect(records, code, first)
      }
    }

    invariant every key: Text {
      not began.view.written.has(key) or memory.view.written.has(key)
    }

    invariant not is_behind
      or (first <= at and every outer in memory.loops { first <= outer.block })

    instruction = code[at]
    match memory.perform(instruction.action) {
      :next => at += 1
      :skip(count) => at += 1 + count
      :begin_range(length, low, high) => {
        memory.loops.push(Loop { block: at + 1, length, turns: :numbers(low, high) })
        at = memory.take_turn()
      }
      :repeat => at = memory.take_turn()
      :yield(cost) => return Machine { status: :yields(cost), at, memory }
      :wait_for(key) => return Machine { status: :needs(key), at, memory }
      :wait_for_matches(query) => return Machine { status: :scans(query), at, memory }
      :abort(reason) => return ended(:aborted(reason), at)
      :raise(problem) => return ended(:failed(Fault { problem, line: instruction.line }), at)
    }
  }

  ended(:applied(memory.view.writes()), at)
}

fn ended(take outcome: Outcome, at: Size) -> Machine {
  Machine { status: :ended(outcome), at, memory: Memory { view: View.new([]) } }
}

type Flow =
  | next
  | skip(Size)
  | begin_range(length: Size, first: Int, last: Int)
  | yield(Size)
  | repeat
  | wait_for(Text)
  | wait_for_matches(Frozen<Query>)
  | abort(Text)
  | raise(Problem)

fn Memory.perform(edit self, action: Action) -> Flow {
  claim if result is :wait_for(key) { not @view.changes.has(key) }
  claim every key: Text { not (old @view.written).has(key) or @view.written.has(key) }
  claim identical(@loops, old @loops)
  claim every records: SpecMap<Text, Int> {
    if (old self).agrees(records) {
      @agrees(records)
        and identical(
          step(records, action, old @stack, old @view.changes),
          @as_step(records, action, result),
        )
    }
  }

  match action {
    :push(number) => @stack.push(number)
    :load(depth) => @stack.push(@stack[depth])
    :drop(count) => @drop(count)
    :compute(operator) => {
      right = @pop()
      left = @pop()
      @stack.push(compute(operator, left, right) catch problem { return :raise(problem) })
    }
    :skip(count) => return :skip(count)
    :skip_if_zero(count) => if @pop() == 0 { return :skip(count) }
    :get(form) | :exists(form) => {
      key = @pop_key(form)
      value = @view.known.get(key) else return :wait_for(key)
      return @push_record(action, key, value)
    }
    :scan(shape, purpose) => return :wait_for_matches(Frozen.of(@pop_query(shape, purpose)))
    :range(length) => {
      last = @pop()
      return :begin_range(length, @pop(), last)
    }
    :yield(cost) => return :yield(cost)
    :repeat => return :repeat
    :set(form) => {
      number = @pop()
      key = @pop_key(form)
      @view.write(key, number)
    }
    :delete(form) => {
      key = @pop_key(form)
      @view.write(key, none)
    }
    :abort(reason) => return :abort(reason)
    :raise(message) => return :raise(:raised(message))
  }

  :next
}

fn Memory.pop(edit self) -> Int { @stack.pop() else panic("the code popped an empty stack") }

fn Memory.drop(edit self, count: Size) { @stack.truncate(@stack.size - count) }

fn Memory.pop_key(edit self, form: KeyForm) -> Text {
  claim key_on(old @stack, form) == result

  key = key_of(form.name, @stack[@stack.size - form.subscripts..])
  @drop(form.subscripts)
  key
}

// Completes a `get` or an `exists`.
fn Memory.push_record(edit self, action: Action, key: Str, value: Int?) -> Flow {
  if action is :exists(_) {
    @stack.push(truth(value is not none))
  } else {
    @stack.push(value else return :raise(:missing(key)))
  }

  :next
}

fn Memory.pop_query(edit self, shape: Shape, purpose: Purpose) -> Query {
  spec rest = (old @stack).size - shape.is_star.size
  claim rest >= 0
    and identical(self, Memory { ..old self, stack: @stack })
    and @stack == (old @stack)[..rest]
  claim result.pattern.name == shape.name
    and result.pattern.subscripts == given(shape, (old @stack)[rest..])
  claim result.purpose == purpose

  pattern = shape.pattern_for(@stack[@stack.size - shape.is_star.size..])
  @drop(shape.is_star.size)
  Query { pattern, purpose }
}

// Begins the innermost loop's next turn, or ends that loop. Returns the instruction to go on from.
fn Memory.take_turn(edit self) -> Size {
  edit inner = @loops.last() else panic("the code repeated a block that's in no loop")
  match edit inner.turns {
    :matches(rows, begun) => if rows.get(begun) is some(row) {
      @stack.extend(row)
      begun += 1
      return inner.block
    }
    :numbers(next, last) => if next <= last {
      @stack.push(Int(next))
      next += 1
      return inner.block
    }
  }

  exit = inner.block + inner.length
  _ = @loops.pop()
  exit
}

// The subscripts of these records, in a pattern's order.
fn rows_of(records: Map<Text, Int>) -> List<List<Int>> {
  claim identical(result[..], ascending(records.keys().map(key => numbers_in(key))))

  var rows = records.keys().map(key => subscripts_of(key))
  rows.sort()
  proof only_one_order(rows, records.keys().map(key => numbers_in(key)))
  rows
}

// Only the whole total has to fit, and not the steps on the way to it.
fn total(records: Map<Text, Int>) -> Int? {
  spec whole = records.entry_list().sum(entry => entry.value)
  claim if fits(whole) { result == whole } else { result is none }

  var exact: i128 = 0
  for _, value in records { exact += value }
  Int.of(exact)
}

// The one spelling of a record's key.
pub fn key_of(name: Str, subscripts: [Int]) -> Text {
  claim result == spelling(name, subscripts)

  if subscripts.is_empty() { return name }
  "{name}[{subscripts.map(number => "{number}").join(",")}]"
}

fn compute(operator: Operator, left: Int, right: Int) -> Int {
  claim match exactly(operator, left, right) {
    none => fails Problem.division_by_zero
    some(value) => if fits(value) { succeeds and result == value } else { fails Problem.overflow }
  }

  if operator is :divide | :remainder and right == 0 { fail Problem.division_by_zero }

  exact: i128 = match operator {
    :add => i128(left) + right
    :subtract => i128(left) - right
    :multiply => i128(left) * right
    :divide => i128(left) / right
    :remainder => i128(left) % right
    :equal => truth(left == right)
    :unequal => truth(left != right)
    :at_most => truth(left <= right)
    :at_least => truth(left >= right)
    :less => truth(left < right)
    :greater => truth(left > right)
  }

  Int.of(exact) else fail Problem.overflow
}

fn truth(holds: Bool) -> Int {
  if holds { 1 } else { 0 }
}
