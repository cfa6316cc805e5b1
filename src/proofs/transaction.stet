// How the machine's state is read in the terms of meaning.stet.
part of transaction

// Whether all that it has read is what these records hold.
spec fn Memory.agrees(self, records: SpecMap<Text, Int>) -> Bool {
  every key: Text {
    if @view.known.get(key) is some(value) { value == seen(records, @view.changes, key) }
  }
}

// Whether `visible` serves the query's purpose as the pattern's members on these records would.
spec fn Memory.has_found(
  self,
  visible: Map<Text, Int>,
  records: SpecMap<Text, Int>,
  query: Query,
) -> Bool {
  keys = members(records, @view.changes, query.pattern.name, query.pattern.subscripts)
  match query.purpose {
    :count => keys.size == visible.size
    :sum => keys.sum(key => seen(records, @view.changes, key) else 0)
      == visible.entry_list().sum(entry => entry.value)
    :visit(_) => identical(
      ascending(keys.map(key => numbers_in(key))),
      ascending(visible.keys().map(key => numbers_in(key))),
    )
  }
}

spec fn Memory.effect(self, records: SpecMap<Text, Int>, code: [Instruction], at: Int) -> Effect {
  unwind(records, code, @loops, effect_from(records, code, at, @stack, @view.changes))
}

// The effect once these loops, which are under way, have run the rest of their turns.
spec fn unwind(
  records: SpecMap<Text, Int>,
  code: [Instruction],
  loops: [Loop],
  reached: Reached,
) -> Effect {
  decreases loops.size

  match reached {
    :end(effect) => effect
    :block_end(stack, changes) => {
      inner = loops.last() else return :stuck
      rest = match inner.turns {
        :matches(rows, begun) =>
          pattern_turns(records, code, inner.block, inner.length, rows, begun, stack, changes)
        :numbers(next, last) =>
          range_turns(records, code, inner.block, inner.length, next, last, stack, changes)
      }

      unwind(records, code, loops[..loops.size - 1], rest)
    }
  }
}

// The step that an action has made, once any read that it waits for is answered from these records.
spec fn Memory.as_step(self, records: SpecMap<Text, Int>, action: Action, flow: Flow) -> Step {
  match flow {
    :next | :yield(_) => :go_on(0, @stack, @view.changes)
    :skip(count) => :go_on(count, @stack, @view.changes)
    :begin_range(length, first, last) => :begin_range(length, first, last, @stack, @view.changes)
    :repeat => :end_block(@stack, @view.changes)
    :abort(reason) => :abort(reason)
    :raise(problem) => :raise(problem)
    :wait_for(key) => {
      value = answer(records, action, key) else return :raise(:missing(key))
      :go_on(0, @stack + [value], @view.changes)
    }
    :wait_for_matches(query) => @scan_step(records, query)
  }
}

spec fn Memory.scan_step(self, records: SpecMap<Text, Int>, query: Query) -> Step {
  keys = members(records, @view.changes, query.pattern.name, query.pattern.subscripts)
  use_members(records, query.purpose, keys, @stack, @view.changes)
}

// Whether the machine ends in this effect, if it gets its further reads from these records.
spec fn Machine.leads_to(
  self,
  records: SpecMap<Text, Int>,
  code: [Instruction],
  effect: Effect,
) -> Bool {
  match @status {
    :ended(outcome) => effect == as_effect(outcome)
    :needs(key) => {
      instruction = code.get(@at) else return false
      if not @memory.agrees(records) { return false }
      value = answer(records, instruction.action, key)
        else return effect == :failed(Fault { problem: :missing(key), line: instruction.line })
      rest = effect_from(records, code, @at + 1, @memory.stack + [value], @memory.view.changes)
      effect == unwind(records, code, @memory.loops, rest)
    }
    :yields(_) => @memory.agrees(records) and effect == @memory.effect(records, code, @at + 1)
    :scans(query) => {
      made = @memory.scan_step(records, query)
      @memory.agrees(records)
        and effect == unwind(records, code, @memory.loops, effect_after(records, code, @at, made))
    }
  }
}

// What a `get` or an `exists` pushes for a key that the transaction hasn't written.
spec fn answer(records: SpecMap<Text, Int>, action: Action, key: Text) -> Int? {
  if action is not :exists(_) { return records.get(key) }
  if records.has(key) { 1 } else { 0 }
}
