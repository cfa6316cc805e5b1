// A plain model of the transaction language: its trees, how they're written, and what they do. It's
// written from README.md and NOTES.md, and calls nothing of the program's.

// A higher level binds more tightly.
pub table Operator | symbol: Str | level: Int {
  either           | "or"        | 1
  both             | "and"       | 2
  equal            | "=="        | 4
  unequal          | "!="        | 4
  less             | "<"         | 4
  at_most          | "<="        | 4
  greater          | ">"         | 4
  at_least         | ">="        | 4
  plus             | "+"         | 5
  minus            | "-"         | 5
  times            | "*"         | 6
  over             | "/"         | 6
  modulo           | "%"         | 6
}

const not_level = 3
const comparison_level = 4
const operand_level = 7

pub type Expression =
  | number(Int)
  | named(Key)  // a local, or else a record
  | exists(Key)
  | count(Pattern)
  | sum(Pattern)
  | negative(Expression)
  | negation(Expression)
  | binary(Operator, Expression, Expression)

pub data Key { name: Text, subscripts: List<Expression> = [] }

// A subscript of none is a `*`.
pub data Pattern { name: Text, subscripts: List<Expression?> }

pub type Statement =
  | local(Text, Expression)
  | set(Key, Expression)
  | delete(Key)
  | choose(List<Branch>, otherwise: Block?)
  | visit(locals: List<Text>, Pattern, Block)
  | range(local: Text, first: Expression, last: Expression, Block)
  | abort(Text)
  | raise(Text)

pub type Block = List<Statement>
pub data Branch { condition: Expression, body: Block }

// Each statement and each `else if` begins a line.
pub fn block_text(block: Block) -> Text {
  "\{\n{block.map(statement => "{statement_text(statement)}\n").join("")}}"
}

fn statement_text(statement: Statement) -> Text {
  match statement {
    :local(name, value) => "let {name} = {value.text()}"
    :set(key, value) => "set {key.text()} = {value.text()}"
    :delete(key) => "delete {key.text()}"
    :choose(branches, otherwise) => {
      var parts = branches.map(branch => "if {branch.condition.text()} {block_text(branch.body)}")
      if otherwise is some(body) { parts.push(block_text(body)) }
      parts.join(" else\n")
    }
    :visit(names, pattern, body) => "for {names.join(", ")} in {pattern.text()} {block_text(body)}"
    :range(name, first, last, body) =>
      "for {name} in {first.text()}..{last.text()} {block_text(body)}"
    :abort(reason) => "abort \"{reason}\""
    :raise(message) => "fail \"{message}\""
  }
}

// It has only the parentheses that it needs, so a parser has to get every grouping right by itself.
pub fn Expression.text(self, least_level: Int = 0) -> Text {
  (level, text) = match self {
    :number(number) => (operand_level, "{number}")
    :named(key) => (operand_level, key.text())
    :exists(key) => (operand_level, "exists {key.text()}")
    :count(pattern) => (operand_level, "count({pattern.text()})")
    :sum(pattern) => (operand_level, "sum({pattern.text()})")
    :negative(inner) => (operand_level, "-{inner.text(operand_level)}")
    :negation(inner) => (not_level, "not {inner.text(not_level)}")
    :binary(operator, left, right) => {
      own = operator.level
      left_level = if own == comparison_level { own + 1 } else { own }
      (own, "{left.text(left_level)} {operator.symbol} {right.text(own + 1)}")
    }
  }

  if level < least_level { "({text})" } else { text }
}

fn Key.text(self) -> Text {
  if @subscripts.is_empty() { return @name }
  "{@name}[{@subscripts.map(subscript => subscript.text()).join(", ")}]"
}

fn Pattern.text(self) -> Text {
  "{@name}[{@subscripts.map(subscript => subscript?.text() else "*").join(", ")}]"
}

// Those of these keys that match, in the pattern's order, each with what it has for the `*`s.
pub fn matching(keys: [Text], name: Str, given: [Int?]) -> List<(List<Int>, Text)> {
  var found = List<(List<Int>, Text)>()
  for key in keys {
    words = key.replace("[", " ").replace(",", " ").replace("]", "").words().map(word => Text(word))
    if words[0] != name or words.size != 1 + given.size { continue }
    var starred = List<Int>(), is_match = true
    for at, wanted in given {
      number = words[1 + at].to_int() else panic("a subscript isn't a number")
      if wanted is none { starred.push(number) } else if wanted != number { is_match = false }
    }

    if is_match { found.push((starred, key)) }
  }

  found.sorted()
}

pub type Records = Map<Text, Int>

// An error has the text of the line that it's on, and the message that the user gets.
pub type Ending = applied(Records) | aborted(Text) | failed(line: Text, message: Text)

pub fn run(block: Block, records: Records) -> Ending {
  var state = State { records, locals: Map(), line: "" }
  state.run_block(block) catch stop {
    return match stop {
      :abort(reason) => :aborted(reason)
      :error(message) => :failed(state.line, message)
    }
  }

  :applied(state.records)
}

type State { records: Records, locals: Map<Text, Int>, line: Text }
type Stop = abort(Text) | error(Text)

fn State.run_block(edit self, block: Block) {
  outer = copy @locals
  for statement in block { @run_statement(statement) }
  @locals = outer
}

fn State.run_statement(edit self, statement: Statement) {
  if statement is not :choose(_, _) { @line = statement_text(statement).cut('\n').0 }
  match statement {
    :local(name, value) => @locals[name] = @value(value)
    :set(key, value) => {
      spelled = @spell(key)
      @records[spelled] = @value(value)
    }
    :delete(key) => _ = @records.swap_remove(@spell(key))
    :choose(branches, otherwise) => {
      for branch in branches {
        @line = "if {branch.condition.text()} \{"
        if @holds(branch.condition) { return @run_block(branch.body) }
      }

      if otherwise is some(body) { @run_block(body) }
    }
    :visit(names, pattern, body) => for (starred, _) in @matches(pattern) {
      for at, name in names { @locals[name] = starred[at] }
      @run_block(body)
      for name in names { _ = @locals.swap_remove(name) }
    }
    :range(name, first, last, body) => {
      (low, high) = (@value(first), @value(last))
      for number in low..=high { @run_block(written_out(name, number, body)) }
    }
    :abort(reason) => fail Stop.abort(reason)
    :raise(message) => fail Stop.error(message)
  }
}

// One turn of a loop over a range, as it would be written without the loop.
fn written_out(name: Str, number: Int, body: Block) -> Block {
  var block: Block = [:local(name, :number(number))]
  block.extend(body)
  block
}

fn State.holds(self, condition: Expression) -> Bool { @value(condition) != 0 }

fn State.value(self, expression: Expression) -> Int {
  match expression {
    :number(number) => number
    :named(key) => {
      spelled = @spell(key)
      if @locals.get(spelled) is some(value) { return value }
      @records.get(spelled) else fail Stop.error("there's no record {spelled}")
    }
    :exists(key) => one_if(@records.has(@spell(key)))
    :count(pattern) => @matches(pattern).size
    :sum(pattern) => fitting(Int.of(@matches(pattern).sum(((_, key)) => i128(@records[key]))))
    :negative(inner) => fitting(Int(-1).checked_mul(@value(inner)))
    :negation(inner) => one_if(not @holds(inner))
    :binary(operator, left, right) => @combine(operator, @value(left), right)
  }
}

fn State.combine(self, operator: Operator, a: Int, right: Expression) -> Int {
  if operator is :either and a != 0 { return 1 }
  if operator is :both and a == 0 { return 0 }
  b = @value(right)
  if operator is :over | :modulo and b == 0 { fail Stop.error("division by zero") }

  match operator {
    :either | :both => one_if(b != 0)
    :equal => one_if(a == b)
    :unequal => one_if(a != b)
    :less => one_if(a < b)
    :at_most => one_if(a <= b)
    :greater => one_if(a > b)
    :at_least => one_if(a >= b)
    :plus => fitting(a.checked_add(b))
    :minus => fitting(a.checked_sub(b))
    :times => fitting(a.checked_mul(b))
    :over => fitting(a.checked_div(b))
    :modulo => if b == -1 { 0 } else { a - a / b * b }
  }
}

fn State.matches(self, pattern: Pattern) -> List<(List<Int>, Text)> {
  given = pattern.subscripts.map(subscript => subscript.map(expression => @value(expression)))
  matching(@records.keys(), pattern.name, given)
}

fn State.spell(self, key: Key) -> Text {
  var spelled = copy key.name
  for at, subscript in key.subscripts {
    spelled += "{if at == 0 { "[" } else { "," }}{@value(subscript)}"
  }

  if key.subscripts.is_empty() { spelled } else { spelled + "]" }
}

fn fitting(number: Int?) -> Int {
  number else fail Stop.error("a result doesn't fit in 64 bits")
}

fn one_if(holds: Bool) -> Int {
  if holds { 1 } else { 0 }
}
