// What a compiled transaction means when it runs alone: it sees its own changes, and otherwise the
// records. This is for claims. The machine in transaction.stet is proved to agree with it, so the
// two mustn't share their working.
part proofs/meaning

import ./patterns { Shape, parts_of }
import ./transaction {
  Action, Fault, Instruction, KeyForm, Operator, Outcome, Problem, Purpose, Transaction, Write,
}

// Code that no parser would write can get stuck, as by popping an empty stack.
pub spec type Effect = applied([Write]) | aborted(Text) | failed(Fault) | stuck

pub spec fn effect_on(records: SpecMap<Text, Int>, source: Transaction) -> Effect {
  match effect_from(records, source.code, 0, [], SpecMap<Text, Int?>()) {
    :end(effect) => effect
    :block_end(_, _) => :stuck
  }
}

// Code runs to the end of the transaction, or of the loop's block that it's in.
pub spec type Reached = end(Effect) | block_end(stack: [Int], changes: SpecMap<Text, Int?>)

pub spec fn as_effect(outcome: Outcome) -> Effect {
  match outcome {
    :applied(writes) => :applied(writes)
    :aborted(reason) => :aborted(reason)
    :failed(fault) => :failed(fault)
  }
}

// In `changes`, a value of none is a deletion.
pub spec fn effect_from(
  records: SpecMap<Text, Int>,
  code: [Instruction],
  at: Int,
  stack: [Int],
  changes: SpecMap<Text, Int?>,
) -> Reached {
  decreases (max(code.size - at, 0), 1)

  instruction = code.get(at) else return :end(:applied(changes.entry_list()
    .map(entry => Write { key: entry.key, value: entry.value })))
  effect_after(records, code, at, step(records, instruction.action, stack, changes))
}

// The effect once the instruction at `at` has made this step.
pub spec fn effect_after(
  records: SpecMap<Text, Int>,
  code: [Instruction],
  at: Int,
  made: Step,
) -> Reached {
  decreases (max(code.size - at, 0), 0)

  instruction = code.get(at) else return :end(:stuck)
  match made {
    :go_on(skipped, new_stack, new_changes) =>
      effect_from(records, code, at + 1 + skipped, new_stack, new_changes)
    :begin_loop(length, rows, new_stack, new_changes) =>
      pattern_turns(records, code, at + 1, length, rows, 0, new_stack, new_changes)
    :begin_range(length, first, last, new_stack, new_changes) =>
      range_turns(records, code, at + 1, length, first, last, new_stack, new_changes)
    :end_block(new_stack, new_changes) => :block_end(new_stack, new_changes)
    :abort(reason) => :end(:aborted(reason))
    :raise(problem) => :end(:failed(Fault { problem, line: instruction.line }))
    :stuck => :end(:stuck)
  }
}

// Runs a loop's block for each row after those that are `done`, and then the code that follows it.
pub spec fn pattern_turns(
  records: SpecMap<Text, Int>,
  code: [Instruction],
  block: Int,
  length: Size,
  rows: [[Int]],
  done: Int,
  stack: [Int],
  changes: SpecMap<Text, Int?>,
) -> Reached {
  decreases (max(code.size - block, 0), 2 + max(rows.size - done, 0))

  row = rows.get(done) else return effect_from(records, code, block + length, stack, changes)
  match effect_from(records, code, block, stack + row, changes) {
    :block_end(new_stack, new_changes) =>
      pattern_turns(records, code, block, length, rows, done + 1, new_stack, new_changes)
    :end(effect) => :end(effect)
  }
}

// Runs a loop's block for each number from `first` to `last`, and then the code that follows it.
pub spec fn range_turns(
  records: SpecMap<Text, Int>,
  code: [Instruction],
  block: Int,
  length: Size,
  first: Int,
  last: Int,
  stack: [Int],
  changes: SpecMap<Text, Int?>,
) -> Reached {
  decreases (max(code.size - block, 0), 2 + max(last + 1 - first, 0))

  if first > last {
    return effect_from(records, code, block + length, stack, changes)
  }

  match effect_from(records, code, block, stack + [first], changes) {
    :block_end(new_stack, new_changes) =>
      range_turns(records, code, block, length, first + 1, last, new_stack, new_changes)
    :end(effect) => :end(effect)
  }
}

pub spec type Step =
  | go_on(skipped: Size, stack: [Int], changes: SpecMap<Text, Int?>)
  | begin_loop(length: Size, rows: [[Int]], stack: [Int], changes: SpecMap<Text, Int?>)
  | begin_range(length: Size, first: Int, last: Int, stack: [Int], changes: SpecMap<Text, Int?>)
  | end_block(stack: [Int], changes: SpecMap<Text, Int?>)
  | abort(Text)
  | raise(Problem)
  | stuck

pub spec fn step(
  records: SpecMap<Text, Int>,
  action: Action,
  stack: [Int],
  changes: SpecMap<Text, Int?>,
) -> Step {
  size = stack.size
  match action {
    :push(number) => :go_on(0, stack + [number], changes)
    :load(depth) => if depth < size { :go_on(0, stack + [stack[depth]], changes) } else { :stuck }
    :drop(count) => if count <= size { :go_on(0, stack[..size - count], changes) } else { :stuck }
    :compute(operator) => {
      if size < 2 { return :stuck }
      value =
        exactly(operator, stack[size - 2], stack[size - 1]) else return :raise(:division_by_zero)
      if not fits(value) { return :raise(:overflow) }
      :go_on(0, stack[..size - 2] + [value], changes)
    }
    :skip(count) => :go_on(count, stack, changes)
    :skip_if_zero(count) => {
      condition = stack.last() else return :stuck
      :go_on(if condition == 0 { count } else { 0 }, stack[..size - 1], changes)
    }
    :get(form) => {
      key = key_on(stack, form) else return :stuck
      value = seen(records, changes, key) else return :raise(:missing(key))
      :go_on(0, stack[..size - form.subscripts] + [value], changes)
    }
    :exists(form) => {
      key = key_on(stack, form) else return :stuck
      value = one_if(seen(records, changes, key) is not none)
      :go_on(0, stack[..size - form.subscripts] + [value], changes)
    }
    :scan(shape, purpose) => {
      if size < shape.is_star.size { return :stuck }
      rest = size - shape.is_star.size
      keys = members(records, changes, shape.name, given(shape, stack[rest..]))
      use_members(records, purpose, keys, stack[..rest], changes)
    }
    :range(length) => {
      if size < 2 { return :stuck }
      :begin_range(length, stack[size - 2], stack[size - 1], stack[..size - 2], changes)
    }
    :yield(_) => :go_on(0, stack, changes)
    :repeat => :end_block(stack, changes)
    :set(form) => {
      value = stack.last() else return :stuck
      key = key_on(stack[..size - 1], form) else return :stuck
      if not fits(value) { return :stuck }
      :go_on(0, stack[..size - 1 - form.subscripts], changes.with_entry(key, value))
    }
    :delete(form) => {
      key = key_on(stack, form) else return :stuck
      :go_on(0, stack[..size - form.subscripts], changes.with_entry(key, none))
    }
    :abort(reason) => :abort(reason)
    :raise(message) => :raise(:raised(message))
  }
}

pub spec fn seen(records: SpecMap<Text, Int>, changes: SpecMap<Text, Int?>, key: Text) -> Int? {
  if changes.get(key) is some(changed) { changed } else { records.get(key) }
}

pub spec fn use_members(
  records: SpecMap<Text, Int>,
  purpose: Purpose,
  keys: [Text],
  stack: [Int],
  changes: SpecMap<Text, Int?>,
) -> Step {
  match purpose {
    :count => :go_on(0, stack + [keys.size], changes)
    :sum => {
      total = keys.sum(key => seen(records, changes, key) else 0)
      if fits(total) { :go_on(0, stack + [total], changes) } else { :raise(:overflow) }
    }
    :visit(length) =>
      :begin_loop(length, ascending(keys.map(key => numbers_in(key))), stack, changes)
  }
}

// The key of each record that the transaction sees and that matches a pattern.
pub spec fn members(
  records: SpecMap<Text, Int>,
  changes: SpecMap<Text, Int?>,
  name: Text,
  subscripts: [Int?],
) -> [Text] {
  all_keys = records.keys().filter(key => not changes.has(key)) + changes.keys()
  all_keys.filter(key => seen(records, changes, key) is not none and matches(name, subscripts, key))
}

// Whether a key has this name, this many subscripts, and the values that are given.
pub spec fn matches(name: Text, subscripts: [Int?], key: Text) -> Bool {
  parts_of(key) is some(parts)
    and parts.name == name
    and parts.subscripts.size == subscripts.size
    and every at, value in subscripts { value is none or value == parts.subscripts[at] }
}

pub spec fn numbers_in(key: Text) -> [Int] {
  if parts_of(key) is some(parts) { parts.subscripts } else { [] }
}

// These rows in order, by their first numbers first.
pub spec fn ascending(rows: [[Int]]) -> [[Int]] {
  last = rows.last() else return []
  inserted(ascending(rows[..rows.size - 1]), last)
}

spec fn inserted(rows: [[Int]], row: [Int]) -> [[Int]] {
  last = rows.last() else return [row]
  if row < last { inserted(rows[..rows.size - 1], row) + [last] } else { rows + [row] }
}

// A pattern's subscripts, with none for each `*`.
pub spec fn given(shape: Shape, values: [Int]) -> [Int?] {
  range_list(0, values.size)
    .map(at => if shape.is_star.get(at) == true { none } else { values.get(at) })
}

// The result with no limit on its size, or none for a division by zero.
pub spec fn exactly(operator: Operator, a: Int, b: Int) -> Int? {
  match operator {
    :add => a + b
    :subtract => a - b
    :multiply => a * b
    :divide => if b == 0 { none } else { a / b }
    :remainder => if b == 0 { none } else { a % b }
    :equal => one_if(a == b)
    :unequal => one_if(a != b)
    :at_most => one_if(a <= b)
    :at_least => one_if(a >= b)
    :less => one_if(a < b)
    :greater => one_if(a > b)
  }
}

pub spec fn fits(number: Int) -> Bool { -(1 << 63) <= number < 1 << 63 }

spec fn one_if(holds: Bool) -> Int {
  if holds { 1 } else { 0 }
}

// The key whose subscripts are on top of the stack.
pub spec fn key_on(stack: [Int], form: KeyForm) -> Text? {
  if stack.size < form.subscripts { return none }
  key = spelling(form.name, stack[stack.size - form.subscripts..])
  if is_utf8(key) and key.size <= 1 << 48 { key } else { none }  // Every Text is like that.
}

pub spec fn spelling(name: [u8], subscripts: [Int]) -> [u8] {
  if subscripts.size == 0 { return name }
  name + "[" + subscripts.map(number => signed_decimal(number)).join(",") + "]"
}
