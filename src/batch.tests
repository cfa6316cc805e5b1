import tasks
import ./attempt { matches_in }
import ./index { Index }
import ./language { Block, Branch, Ending, Expression, Key, Records }
import ./model { Author, Recipe }
import ./prefix
import ./report
import ./transaction { Fault, Outcome, Write }

fn run_alone(compiled: Transaction, records: Records) -> Outcome {
  var machine = transaction.start(compiled)
  loop {
    match machine.status {
      :ended(outcome) => return outcome
      :needs(key) => machine = transaction.resume(compiled, machine, records.get(key))
      :yields(_) => machine = transaction.resume_turn(compiled, machine)
      :scans(query) => {
        found = matches_in(records, Index.of(compiled.shapes(), records), query, machine.written())
        machine = transaction.resume_scan(compiled, machine, found)
      }
    }
  }
}

// Runs these statements as a transaction, where a is 5, b[5] is 7, and there's nothing else.
fn outcome_of(statements: Str) -> Outcome {
  compiled = parse("batch b txn t \{ {statements} }").transactions[0]
  run_alone(compiled, Map.of_pairs([("a", 5), ("b[5]", 7)]))
}

fn sets(key: Str, value: Int?) -> Outcome { :applied([Write { key, value }]) }

fn value_of(expression: Str) -> Int? { outcome_of("set x = {expression}").writes().first()?.value }

fn refusal(text: Str) -> Text {
  _ = parse(text) catch e { return "{e.line}:{e.column} {e.message}" }
  "accepted"
}

test "operators bind as they do in arithmetic" {
  expect value_of("1 + 2 * 3") == 7 and value_of("(1 + 2) * 3") == 9
  expect value_of("10 - 3 - 2") == 5 and value_of("10 -3") == 7 and value_of("- -a") == 5
  expect value_of("17 / 5 * 5 + 17 % 5") == 17 and value_of("-a * 2") == -10
  expect value_of("1 or 0 and 0") == 1 and value_of("not 1 == 2") == 1
  expect value_of("not not a") == 1 and value_of("a and a") == 1 and value_of("0 or a") == 1
  expect value_of("-9223372036854775808") == Int.min_value()
}

test "operators of one level group from the left, and `and` binds more tightly than `or`" {
  expect value_of("0 and 0 or 1") == 1 and value_of("not 0 and 0") == 0
  expect value_of("3 * 5 / 2") == 7 and value_of("3 * 5 % 2") == 1 and value_of("8 / 4 / 2") == 1
}

test "only zero is false" {
  expect outcome_of("if -1 \{ set x = 1 } else \{ set x = 2 }") == sets("x", 1)
  expect value_of("-1 and -2") == 1 and value_of("-1 or c") == 1 and value_of("not -1") == 0
}

test "each comparison gives 1 or 0" {
  (symbol, expected) = each(("<", 100), ("<=", 110), ("==", 10), ("!=", 101), (">=", 11), (">", 1))
  expect value_of("100 * (4 {symbol} a) + 10 * (5 {symbol} a) + (6 {symbol} a)") == expected
}

test "`and` and `or` don't read what they don't need" {
  expect value_of("exists c and c > 0") == 0
  expect value_of("exists b[a] or c") == 1
}

test "keys are worked out as the transaction runs" {
  expect outcome_of("set c[b[a], -1] = b[2 + 3]") == sets("c[7,-1]", 7)
  expect outcome_of("delete b[a]") == sets("b[5]", none)
}

test "one branch is taken, and its locals end with it" {
  a = each(1, 2, 3)
  expect outcome_of("""
    let n = {a}
    if n == 1 \{ let m = 10  set x = m } else if n == 2 \{ let m = 20  set x = m }
    else \{ let k = 3  let m = 10  set x = m * k }
    let m = 1
    set x = x + m + n
    """)
    == sets("x", 11 * a + 1)
}

test "a pattern matches by name, number of subscripts and given values, and sees its own writes" {
  expect value_of("count(b[*])") == 1 and value_of("sum (b[ * ])") == 7
  expect value_of("count(a[*]) + sum(a[*]) + count(b[*, *]) + sum(b[5, *])") == 0
  expect outcome_of("""
    set b[6] = 20  set b[6, 1] = 300  set b[7, 1] = 4000  set bb[1] = 1  delete b[5]
    if count(b[*]) != 1 or sum(b[*]) != 20 or sum(b[*, a - 4]) != 4300 \{ fail "wrong" }
    if sum(b[count(b[*, *]) + 5, *]) != 4000 \{ fail "wrong" }
    abort "right"
    """)
    == :aborted("right")
}

test "a sum only overflows if its exact total doesn't fit" {
  (large, sign) = each((Int.max_value(), 1), (Int.min_value(), -1))
  opening = "set c[1] = {large}  set c[2] = {sign}"
  expect outcome_of("{opening}  set c[3] = {-sign}  set x = sum(c[*])").writes().last()?.value
    == large
  expect outcome_of("{opening}\nset x = sum(c[*])")
    == :failed(Fault { problem: :overflow, line: 2 })
}

test "`count` and `sum` still name records and locals" {
  expect outcome_of(
    "let count = 2  set sum[count] = 3  set sum[2] = count(sum[*]) * count + sum(sum[*]) + sum[2]"
  ) == sets("sum[2]", 8)
}

test "a loop's locals are its `*`s, and begin and end with its block" {
  expect outcome_of("""
    let before = 1
    set b[7, 5, 8] = 0
    for a, b in b[*, a, *] \{ let inner = 9  set x = before * 1000 + a * 100 + b * 10 + inner }
    let after = 2
    delete b[7, 5, 8]
    set x = x * 100 + a * 10 + after
    """)
      .writes()
      .last()
    == Write { key: "x", value: 178952 }
}

test "`for` and `in` still name records and locals" {
  expect outcome_of(
    "set in[3] = 4  for in in in[*] \{ set for = in } for for in in[*] \{ set x = for } set x = x + for"
  )
      .writes()
      .last()
    == Write { key: "x", value: 6 }
}

test "an abort or an error in a loop ends the whole transaction" {
  expect outcome_of(`for i in b[*] { for j in b[*] { abort "no" } } fail "went on"`)
    == :aborted("no")
  expect outcome_of("set b[6] = 1  for i in b[*] \{\ndelete b[6]\nset x = b[i] }")
    == :failed(Fault { problem: :missing("b[6]"), line: 3 })
}

// The numbers that a loop over this range is run for.
fn numbers_of(range: Str) -> List<Int> {
  outcome_of("set turns = 0  for n in {range} \{ set turns = turns + 1  set seen[turns] = n }")
    .writes()[1..]
    .filter_map(write => write.value)
}

test "a range has both of its ends, and counting never overflows" {
  (low, high) = (Int.min_value(), Int.max_value())
  expect numbers_of("-2..1") == [-2, -1, 0, 1] and numbers_of("3..3") == [3]
  expect numbers_of("3..2") == [] and numbers_of("{high}..{low}") == []
  expect numbers_of("{high - 1}..{high}") == [high - 1, high]
  expect numbers_of("{low}..{low + 1}") == [low, low + 1] and numbers_of("{low}..{low}") == [low]
  expect outcome_of("for n in {low}..{high} \{ if n > {low} \{ abort \"seen\" } }")
    == :aborted("seen")
}

test "a range's ends are any expressions, and `..` binds most loosely" {
  expect numbers_of("2 * 2 .. 3 + 2") == [4, 5] and numbers_of("b[a]..b[a]+1") == [7, 8]
  expect numbers_of("not a..0 or a") == [0, 1] and numbers_of("1 < 2..2 < 3") == [1]
  expect numbers_of("count(b[*])..sum(b[*])-a") == [1, 2] and numbers_of("-a..-a") == [-5]
}

test "a comment doesn't make a loop a range, or keep it from being one" {
  expect numbers_of("b[*] # 1..2\n") == [5] and numbers_of("1 # \{\n..2") == [1, 2]
}

test "a range's ends are worked out once, in order, and before its local begins" {
  expect outcome_of("for a in 4..a \{ set x = a }") == sets("x", 5)
  expect outcome_of("for n in 4..a \{ set a = n - 4 }") == sets("a", 1)
  expect outcome_of("\nfor n in c..\nd \{}") == :failed(Fault { problem: :missing("c"), line: 2 })
  expect outcome_of("let k = 1  for n in 2..3 \{ let m = 4 } let n = 5  set x = k * 10 + n")
    == sets("x", 15)
}

test "an error has its statement's line" {
  expect outcome_of("set x = 1\n# a comment\nset y = 1 / (a - 5)")
    == :failed(Fault { problem: :division_by_zero, line: 3 })
  expect outcome_of(`fail "broken"`) == :failed(Fault { problem: :raised("broken"), line: 1 })
  expect outcome_of(`set x = 1 abort "no # thanks"`) == :aborted("no # thanks")
}

test "a mistake is refused, with its place" {
  expect refusal("") == "1:1 expected `batch` and the batch's name"
  expect refusal("batch b set n = 1") == "1:9 expected `txn`"
  expect refusal("batch b txn \{}") == "1:13 expected a name"
  expect refusal("batch b\ntxn t \{}\ntxn t \{}") == "3:1 two transactions are named t"
  expect refusal("batch b txn t \{") == "1:16 expected let, set, delete, if, for, abort, fail or }"
  expect refusal(`batch b txn t { let x = 1 set x = 2 }`) == "1:31 x is already a local's name"
  expect refusal(`batch b txn t { set if = 2 }`) == "1:21 expected a record's or a local's name"
  expect refusal(`batch b txn t { abort "x }`) == "1:27 expected the message's closing quote"
  expect refusal(`batch b txn t { set x = 9223372036854775808 }`)
    == "1:25 expected a whole number that fits in 64 bits"

  opening = each("(", "a[", "- ", "sum(a[*, ")
  expect refusal("batch b txn t \{ set x = {opening.repeat(100_000)}").ends_with("too deeply")
  expect refusal("batch b txn t \{ {"if 1 \{".repeat(100_000)}").ends_with("too deeply")
  over = each("b[*]", "1..2")
  loops = List.filled_by(300, at => "for x{at} in {over} \{").join(" ")
  expect refusal("batch b txn t \{ {loops}").ends_with("too deeply")
}

test "what the language rules out is refused" {
  (statements, message) = each(
    ("set x = 1 < 2 < 3", "expected let, set, delete, if, for, abort, fail or }"),
    ("set x = 1set y = 2", "expected a whole number that fits in 64 bits"),
    ("set 1x = 1", "expected a record's or a local's name"),
    ("let n = 1 let n = 2", "n is already a local's name"),
    ("let n = 1 if n \{ let n = 2 }", "n is already a local's name"),
    ("let n = 1 delete n", "n is already a local's name"),
    ("let n = 1 set x = exists n[0]", "n is already a local's name"),
    ("set x = b[*]", "only count, sum and for take a `*`"),
    ("set b[1, *] = 1", "only count, sum and for take a `*`"),
    ("delete b[*]", "only count, sum and for take a `*`"),
    ("set x = exists b[*]", "only count, sum and for take a `*`"),
    ("set x = sum(b[*, b[*]])", "only count, sum and for take a `*`"),
    ("set x = count(b[5])", "expected a pattern, which has a `*`"),
    ("set x = sum(a)", "expected a pattern, which has a `*`"),
    ("set x = sum(b[* + 1])", "expected `]`"),
    ("set x = sum(b[*] + 1)", "expected `)`"),
    ("let b = 1 set x = count(b[*])", "b is already a local's name"),
    ("for i in b[5] \{}", "expected a pattern, which has a `*`"),
    ("for i in b[*, *] \{}", "a loop needs one local for each `*`"),
    ("for i, j in b[*, 1] \{}", "a loop needs one local for each `*`"),
    ("for in b[*] \{}", "expected `in`"),
    ("for i, i in b[*, *] \{}", "i is already a local's name"),
    ("for i in b[*] \{ for i in b[*] \{} }", "i is already a local's name"),
    ("for i in b[*] \{ set i = 1 }", "i is already a local's name"),
    ("for i, j in 1..3 \{}", "a loop over a range has just one local"),
    ("for i in 1..3 \{ for i in 1..3 \{} }", "i is already a local's name"),
    ("for i in 1..3 \{ set i = 1 }", "i is already a local's name"),
    ("for i in ..3 \{}", "expected a record's or a local's name"),
    ("for i in 1.. \{}", "expected a record's or a local's name"),
    ("for i in 1...3 \{}", "expected a record's or a local's name"),
    ("for i in 1..2..3 \{}", "expected `\{`"),
    ("for i in (1..3) \{}", "expected `)`"),
    ("for i in b[1..3, *] \{}", "expected `]`"),
    ("for i in b[*]..3 \{}", "only count, sum and for take a `*`"),
    ("set x = 1..3", "expected let, set, delete, if, for, abort, fail or }"),
    ("set x = sum(b[1..3, *])", "expected `]`"),
    ("delete b[1..3]", "expected `]`"),
    ("if 1..3 \{}", "expected `\{`"),
    ("abort \"two\nlines\"", "expected the message's closing quote"),
    ("fail \"{Char(u8(27))}[2J\"", "expected the message's closing quote"),
  )

  expect refusal("batch b txn t \{ {statements} }").cut(' ').1 == message
}

test "what the language allows is accepted, up to its limits" {
  expect parse("batch 2027-Q1.pay_day txn 1.a-b_C \{}").positions.keys() == ["1.a-b_C"]
  expect outcome_of(`abort "a \n é"`) == :aborted(`a \n é`)
  expect value_of("{"(".repeat(255)}a{")".repeat(255)}") == 5
  expect outcome_of("{"if a \{".repeat(255)} set x = 1 {"}".repeat(255)}") == sets("x", 1)
  expect value_of("{"(".repeat(256)}a{")".repeat(256)}") fails scan.ParseError { .. }
  expect outcome_of("{"if a \{".repeat(256)} set x = 1 {"}".repeat(256)}") fails scan.ParseError {
    ..,
  }
}

test "each of many locals keeps its own value" {
  locals = List.filled_by(300, at => "let x{at} = {at} if a \{ let y = -1  let z = -2 }").join(" ")
  names = List.filled_by(300, at => "x{at}").join(", ")
  expect outcome_of("{locals} delete c[{names}]")
    == sets("c[{List.filled_by(300, at => "{at}").join(",")}]", none)
}

test "a damaged file is refused, or else it runs" (position: u8, new_byte: Ascii?) {
  var source = copy `let n = b[a] if n > 1 and exists c { delete c[n, 2] } else { abort "x" }`.bytes
  index = Int(position) % source.size
  if new_byte is some(byte) { source[index] = byte } else { _ = source.remove(index) }
  tasks.isolated(limits: tasks.Limits { cpu: :total(1s) }, () => {
    _ = outcome_of(source.utf8_lossy()) catch _ {}
  })
}

// Compiles the block's text, and expects it to end as the model does on each of these records.
fn check_against_model(block: Block, worlds: [Records]) {
  source = "batch b txn t {language.block_text(block)}"
  compiled = parse(source).transactions[0]
  for records in worlds {
    ending: Ending = match run_alone(compiled, records) {
      :applied(writes) => {
        var after = copy records
        prefix.apply(edit after, writes)
        :applied(after)
      }
      :aborted(reason) => :aborted(reason)
      :failed(fault) => :failed(
        source.lines()[fault.line - 1],
        report.describe_fault(fault).trim_prefix("line {fault.line}: "),
      )
    }

    expect (source, records, ending) == (source, records, language.run(block, records))
  }
}

// Every way to give these records these values. A value of none leaves the record out.
fn worlds_of(names: [Str], values: [Int?]) -> List<Records> {
  name = names.first() else return [Map()]
  var worlds = List<Records>()
  for rest in worlds_of(names[1..], values) {
    for value in values {
      var world = copy rest
      if value is some(number) { world[name] = number }
      worlds.push(world)
    }
  }

  worlds
}

fn record(name: Str) -> Expression { :named(Key { name }) }

fn set_x(value: Expression) -> Block { [:set(Key { name: "x" }, value)] }

test "every two operators group as the model's do" {
  worlds = worlds_of(["a", "b", "c"], [-3, 0, 1, 2, 5])
  (a, b, c) = (record("a"), record("b"), record("c"))
  outer = each(language.Operator.all)
  for inner in language.Operator.all {
    check_against_model(set_x(:binary(outer, :binary(inner, a, b), c)), worlds)
    check_against_model(set_x(:binary(outer, a, :binary(inner, b, c))), worlds)
  }
}

const extremes: List<Int?> = [
  none,
  Int.min_value(),
  -(1 << 32),
  -7,
  -1,
  0,
  1,
  2,
  1 << 31,
  1 << 32,
  Int.max_value(),
]

fn with_prefixes(inner: Expression) -> List<Expression> {
  [inner, :negative(inner), :negation(inner)]
}

test "each operator, with `not` and `-` around it, treats extreme values as the model does" {
  worlds = worlds_of(["a", "b"], extremes)
  operator = each(language.Operator.all)
  for left in with_prefixes(record("a")) {
    for right in with_prefixes(record("b")) {
      for whole in with_prefixes(:binary(operator, left, right)) {
        check_against_model(set_x(whole), worlds)
      }
    }
  }
}

test "any two conditions choose the model's branch" {
  branches: List<Branch> = [
    Branch { condition: record("a"), body: set_x(:number(1)) },
    Branch { condition: record("b"), body: set_x(:number(2)) },
  ]

  otherwise: Block? = each(none, some(set_x(:number(3))))
  check_against_model([:choose(branches, otherwise)], worlds_of(["a", "b"], extremes))
}

test "any transaction ends as the model says" (recipe: Recipe) {
  worlds = recipe.plan().history
  var author = Author.new(recipe)
  for _ in 0..30 { check_against_model(author.transaction(), worlds) }
}

table Piece | text: Str {
  statement | " set n = n + 1 "
  message   | " if 0 \{ abort \"# no comment\" } "
  comment   | "# note"
  quoting   | "# a \" b"
  space     | " \t"
  cr        | "\r"
  lf        | "\n"
}

test "a batch is refused just where a lone CR would hide something, and otherwise loses nothing" (
  pieces: List<Piece>,
) {
  // Where a CR ends a comment, an editor may show what follows as a line of its own.
  var line = 1, is_in_comment = false, looks_like_comment = false, shown = 0, hidden_on: Int? = none
  for piece in pieces {
    match piece {
      :lf => {
        line += 1
        is_in_comment = false
        looks_like_comment = false
      }
      :cr => looks_like_comment = false
      :space => {}
      :statement | :message | :comment | :quoting => {
        if is_in_comment and not looks_like_comment { hidden_on = hidden_on else line }
        if piece is :statement and not looks_like_comment { shown += 1 }
        if piece is :comment | :quoting {
          is_in_comment = true
          looks_like_comment = true
        }
      }
    }
  }

  statements = "set n = 0 {pieces.map(piece => piece.text).join("")}\n"
  if hidden_on is some(first) {
    expect refusal("batch b txn t \{ {statements} }").starts_with("{first}:")
  } else {
    expect outcome_of(statements) == sets("n", shown)
  }
}
