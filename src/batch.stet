// Reads a batch file, and compiles its transactions. README.md describes the language.
import scan
import sha256
import ./patterns { Shape, word_bytes }
import ./transaction { Action, Instruction, KeyForm, Operator, Purpose, Transaction }

pub type Digest = [u8; 32]

pub data Batch {
  name: Text,
  transactions: List<Transaction> = [],  // A transaction's position is its index.
  positions: Map<Text, Size> = Map(),    // by name
  digests: List<Digest> = [[0; 32]],     // Item n identifies the text of the first n transactions.
}

const digits = ascii_set("0123456789")
const title_bytes = ascii_set_where(c => word_bytes.has(c) or c is '-' | '.')

const keywords: Set<Text> =
  Set.of("batch txn let set delete if else abort fail exists and or not".words().map(w => Text(w)))

const comparisons: List<Operator> = [:equal, :unequal, :at_most, :at_least, :less, :greater]

type Parser {
  input: scan.Scanner,
  lines: scan.LineIndex,
  line: Int = 1,  // where the current statement begins
  code: List<Instruction> = [],
  locals: Map<Text, Size> = Map(),  // the locals in scope, and their places on the stack
  local_names: List<Text> = [],  // the same in order, so that a block's end needn't visit them all
}

pub fn parse(text: Str) -> Batch fails scan.ParseError {
  check_comments(text)
  input = scan.new(text, scan.Comments { line: "#" })
  var parser = Parser { input, lines: scan.LineIndex.new(text) }
  parser.batch() catch TooDeep { .. } { fail parser.input.error("this is nested too deeply") }
}

pub const hidden_by_cr: Text = "a lone CR doesn't end a line, so this comment hides what follows"

// An editor may show the rest of a comment after a CR as a line of its own, which would never run.
pub fn find_hiding_cr(comment: Str) -> Size? {
  at = try comment.find('\r')
  if comment[at..].is_blank() { none } else { at }
}

const comment_or_message = ascii_set("#\"")
const message_end = ascii_set("\"\n")

// This comes before parsing, since what a comment hides can cause other errors on later lines.
fn check_comments(text: Str) fails scan.ParseError {
  var input = scan.new(text)
  while not input.is_at_end() {
    _ = input.eat_until_one_of(comment_or_message)
    start = input.offset()
    if input.eat("\"") {
      _ = input.eat_until_one_of(message_end)
      _ = input.next()
    } else if find_hiding_cr(input.eat_until('\n')) is some(at) {
      fail input.error_at(start + at, hidden_by_cr)
    }
  }
}

fn Parser.batch(edit self) -> Batch {
  if not @keyword("batch") { fail @input.error("expected `batch` and the batch's name") }
  var batch = Batch { name: @title() }
  while @input.skip_to_token() is not none {
    start = @input.offset()
    if not @keyword("txn") { fail @input.error("expected `txn`") }
    name = @title()
    if batch.positions.has(name) {
      fail @input.error_at(start, "two transactions are named {name}")
    }

    @block()
    earlier = batch.digests[batch.transactions.size]
    batch.digests.push(sha256.sha256(concat([earlier, @input.text_since(start)])))
    batch.positions[name] = batch.transactions.size
    batch.transactions.push(Transaction { name, code: @code })
    @code.clear()
  }

  batch
}

fn Parser.block(edit self) {
  max_depth 256

  outer = @local_names.size
  @input.expect_token("\{")
  while not @input.eat_token("}") { @statement() }
  @end_locals(outer)
}

// The value on top of the stack becomes a local. One with an empty name just keeps its place.
fn Parser.add_local(edit self, name: Str) {
  @locals[name] = @local_names.size
  @local_names.push(name)
}

// Drops all but this many locals.
fn Parser.end_locals(edit self, outer: Size) {
  if @local_names.size > outer {
    @emit(:drop(@local_names.size - outer))
    for name in @local_names.split_off(outer) { _ = @locals.swap_remove(name) }
  }
}

fn Parser.statement(edit self) {
  @note_line()
  if @keyword("let") {
    name = @free_name()
    @input.expect_token("=")
    @expression()
    @add_local(name)
  } else if @keyword("set") {
    form = @key()
    @input.expect_token("=")
    @expression()
    @emit(:set(form))
  } else if @keyword("delete") {
    @emit(:delete(@key()))
  } else if @keyword("if") {
    @branches()
  } else if @keyword("for") {
    @for_loop()
  } else if @keyword("abort") {
    @emit(:abort(@message()))
  } else if @keyword("fail") {
    @emit(:raise(@message()))
  } else {
    fail @input.error("expected let, set, delete, if, for, abort, fail or }")
  }
}

// Compiles what follows an `if`, with its `else if`s and its `else`.
fn Parser.branches(edit self) {
  var exits = List<Size>()
  loop {
    @expression()
    test = @begin_skip(:skip_if_zero(0))
    @block()
    has_else = @keyword("else")
    if has_else { exits.push(@begin_skip(:skip(0))) }
    @end_skip(test)
    if not has_else { break }

    @note_line()
    if not @keyword("if") {
      @block()
      break
    }
  }

  for exit in exits { @end_skip(exit) }
}

// Compiles what follows a `for`.
fn Parser.for_loop(edit self) {
  start = @input.offset() - "for".size
  var names = Set<Text>()
  while names.is_empty() or @input.eat_token(",") {
    name = @free_name()
    if not names.add(name) { fail @already_local(name) }
  }

  if not @keyword("in") { fail @input.error("expected `in`") }
  if @has_range_ahead() {
    @range_loop(start, names.keys())
  } else {
    @pattern_loop(start, names.keys())
  }
}

// Whether there's a `..` before the next block. A range may begin just as a pattern does.
fn Parser.has_range_ahead(self) -> Bool {
  var ahead = copy @input
  while ahead.skip_to_token() is some(next) and next != '{' {
    if ahead.eat("..") { return true }
    _ = ahead.next()
  }

  false
}

// The block begins with its number on the stack.
fn Parser.range_loop(edit self, start: Size, names: [Text]) {
  if names.size != 1 {
    fail @input.error_at(start, "a loop over a range has just one local")
  }

  @expression()
  @input.expect_token("..")
  @expression()

  head = @code.size
  @emit(:range(0))
  @emit(:yield(0))
  @loop_block(names)
  length: Size = @code.size - head - 1
  @code[head].action = :range(length)
  @code[head + 1].action = :yield(length)
}

// The block begins with all of a match's subscripts on the stack.
fn Parser.pattern_loop(edit self, start: Size, names: [Text]) {
  shape = Frozen.of(@pattern())
  if names.size != shape.is_star.count(is_star => is_star) {
    fail @input.error_at(start, "a loop needs one local for each `*`")
  }

  head = @code.size
  @emit(:scan(shape, :visit(0)))
  var unplaced = names.reversed(), locals = List<Text>()
  for is_star in shape.is_star {
    locals.push(if is_star { unplaced.pop() else panic("a `*` has no local") } else { "" })
  }

  @loop_block(locals)
  @code[head].action = :scan(shape, :visit(@code.size - head - 1))
}

fn Parser.loop_block(edit self, locals: [Text]) {
  outer = @local_names.size
  for name in locals { @add_local(name) }
  @block()
  @end_locals(outer)
  @emit(:repeat)
}

// `or` and `and` skip their right side if they can, so that it reads no record.
fn Parser.expression(edit self) {
  max_depth 256

  @conjunction()
  while @keyword("or") {
    @emit(:skip_if_zero(2))
    @emit(:push(1))
    exit = @begin_skip(:skip(0))
    @conjunction()
    @compare_with_zero(:unequal)
    @end_skip(exit)
  }
}

fn Parser.conjunction(edit self) {
  @negation()
  while @keyword("and") {
    test = @begin_skip(:skip_if_zero(0))
    @negation()
    @compare_with_zero(:unequal)
    @emit(:skip(1))
    @end_skip(test)
    @emit(:push(0))
  }
}

fn Parser.negation(edit self) {
  var count = 0
  while @keyword("not") { count += 1 }
  @sum()
  if @operator(comparisons) is some(operator) {
    @sum()
    @emit(:compute(operator))
  }

  for _ in 0..count { @compare_with_zero(:equal) }
}

fn Parser.sum(edit self) {
  @product()
  while @operator([:add, :subtract]) is some(operator) {
    @product()
    @emit(:compute(operator))
  }
}

fn Parser.product(edit self) {
  @operand()
  while @operator([:multiply, :divide, :remainder]) is some(operator) {
    @operand()
    @emit(:compute(operator))
  }
}

fn Parser.operand(edit self) {
  max_depth 256

  _ = @input.skip_to_token()
  start = @input.offset()
  is_negative = @input.eat("-")
  if not @input.eat_while(digits).is_empty() {
    _ = @input.eat_while(word_bytes)  // So 12abc is refused, and isn't read as two words.
    number = @input.text_since(start).to_int()
      else fail @input.error_at(start, "expected a whole number that fits in 64 bits")
    @emit(:push(number))
  } else if is_negative {
    @emit(:push(0))
    @operand()
    @emit(:compute(:subtract))
  } else if @input.eat("(") {
    @expression()
    @input.expect_token(")")
  } else if @keyword("exists") {
    @emit(:exists(@key()))
  } else {
    name = @name()
    if name is "count" | "sum" and @input.eat_token("(") {
      purpose: Purpose = if name == "sum" { :sum } else { :count }
      @emit(:scan(Frozen.of(@pattern()), purpose))
      @input.expect_token(")")
    } else if @locals.get(name) is some(depth) {
      @emit(:load(depth))
    } else {
      @emit(:get(KeyForm { name, subscripts: @subscripts() }))
    }
  }
}

fn Parser.key(edit self) -> KeyForm {
  name = @free_name()
  KeyForm { name, subscripts: @subscripts() }
}

// Compiles a key's subscripts, if it has any, and returns how many there are.
fn Parser.subscripts(edit self) -> Size {
  if not @input.eat_token("[") { return 0 }
  var count: Size = 0
  while count == 0 or @input.eat_token(",") {
    if @input.skip_to_token() == '*' { fail @input.error("only count, sum and for take a `*`") }
    @expression()
    count += 1
  }

  @input.expect_token("]")
  count
}

// Compiles a pattern's subscripts. A 0 keeps the place of each `*`.
fn Parser.pattern(edit self) -> Shape {
  name = @free_name()
  start = @input.offset() - name.size
  var is_star = List<Bool>()
  if @input.eat_token("[") {
    while is_star.is_empty() or @input.eat_token(",") {
      is_any = @input.eat_token("*")
      if is_any { @emit(:push(0)) } else { @expression() }
      is_star.push(is_any)
    }

    @input.expect_token("]")
  }

  if not is_star.has(true) {
    fail @input.error_at(start, "expected a pattern, which has a `*`")
  }

  Shape { name, is_star }
}

fn Parser.keyword(edit self, word: Str) -> Bool { @input.eat_keyword(word, word_bytes) }

fn Parser.operator(edit self, choices: [Operator]) -> Operator? {
  _ = @input.skip_to_token()
  for choice in choices {
    if @input.eat(choice.symbol) { return choice }
  }

  none
}

// The name of a batch or a transaction.
fn Parser.title(edit self) -> Text {
  title = @input.eat_word(title_bytes)
  if title.is_empty() { fail @input.error("expected a name") }
  title
}

// The name of a record or a local.
fn Parser.name(edit self) -> Text {
  name = @input.eat_word(word_bytes)
  if name.is_empty() or name[0].is_digit() or keywords.has(name) {
    fail @input.error_at(@input.offset() - name.size, "expected a record's or a local's name")
  }

  name
}

fn Parser.free_name(edit self) -> Text {
  name = @name()
  if @locals.has(name) { fail @already_local(name) }
  name
}

// The error for a name that has just been read.
fn Parser.already_local(self, name: Str) -> scan.ParseError {
  @input.error_at(@input.offset() - name.size, "{name} is already a local's name")
}

fn Parser.message(edit self) -> Text {
  @input.expect_token("\"")
  message = @input.eat_chars_while(c => c != '"' and c != '\n' and not c.is_unsafe_to_print())
  if not @input.eat("\"") { fail @input.error("expected the message's closing quote") }
  message
}

fn Parser.note_line(edit self) {
  _ = @input.skip_to_token()
  @line = @lines.line_at(@input.offset())
}

fn Parser.emit(edit self, take action: Action) { @code.push(Instruction { action, line: @line }) }

fn Parser.compare_with_zero(edit self, operator: Operator) {
  @emit(:push(0))
  @emit(:compute(operator))
}

// Adds a skip whose length isn't known yet, and returns its index for `end_skip`.
fn Parser.begin_skip(edit self, take skip: Action) -> Size {
  @emit(skip)
  @code.size - 1
}

// Makes that skip land on the next instruction to be added.
fn Parser.end_skip(edit self, at: Size) {
  count = @code.size - at - 1
  edit action = @code[at].action
  action = if action is :skip(_) { :skip(count) } else { :skip_if_zero(count) }
}
