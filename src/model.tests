// Batches for generated tests, drawn from the whole language, and what they do in their given
// order. That's worked out by language.tests, so nothing here calls the program.
import random
import ./language { Block, Branch, Ending, Expression, Key, Operator, Pattern, Records, Statement }

// What a batch is drawn from. With a `fails_at` beyond its size, it has no real error.
pub data Recipe {
  seed: Int,
  size: Count,
  fails_at: u8,
  has_patterns: Bool = false,
  has_ranges: Bool = false,
}

pub type Count = Int where 0 <= it <= 9

pub data Plan {
  blocks: List<Block>,
  history: List<Records>,  // before each transaction and after the last, up to one that fails
  endings: List<Ending>,   // of each transaction, up to and including one that fails
}

// A range can double a family at each turn, and then nested pattern loops rightly take very long.
const most_records = 16

// The first transaction makes the records, so those that run ahead of it meet errors. The others
// are drawn until they suit the records that they'll meet, since most would stop the batch.
pub fn Recipe.plan(self, initial: Records = Map()) -> Plan {
  var author = Author.new(self)
  var plan = Plan { blocks: [], history: [initial], endings: [] }
  plan.add(opening(initial))
  for at in 0..@size {
    var block = author.transaction()
    for _ in 0..50 {
      ending = language.run(block, plan.result())
      is_crowded = @has_ranges and ending is :applied(after) and after.size > most_records
      if (ending is :failed(_, _)) == (at == @fails_at) and not is_crowded { break }
      block = author.transaction()
    }

    plan.add(block)
  }

  plan
}

fn Plan.add(edit self, take block: Block) {
  if not @has_error() {
    ending = language.run(block, @result())
    match ending {
      :applied(after) => @history.push(after)
      :aborted(_) => @history.push(@result())
      :failed(_, _) => {}
    }

    @endings.push(ending)
  }

  @blocks.push(block)
}

pub fn Plan.result(self) -> Records { @history[@history.size - 1] }

pub fn Plan.has_error(self) -> Bool { @endings.last() is some(:failed(_, _)) }

pub fn Plan.source(self, name: Str = "generated") -> Text {
  var source = "batch {name}\n"
  for at, block in @blocks { source += "txn t{at} {language.block_text(block)}\n" }
  source
}

// There are few records, so that transactions meet. Two of the names begin as keywords do.
const usual_keys: List<Key> = [
  Key { name: "c", subscripts: [:number(0)] },
  Key { name: "c", subscripts: [:number(1)] },
  Key { name: "c", subscripts: [:number(2)] },
  Key { name: "order", subscripts: [:number(0), :number(1)] },
  Key { name: "order", subscripts: [:number(1), :number(0)] },
  Key { name: "note" },
]

// A local named `note` hides that record.
const local_names: List<Text> = ["note", "p", "q", "r", "s", "t"]

const large_numbers = [Int.min_value(), Int.max_value(), 1 << 32, -(1 << 31), 12]

// Makes each of the usual records, unless an earlier batch has left it.
pub fn opening(initial: Records) -> Block {
  var block = Block()
  for at, key in usual_keys {
    if not initial.has(Expression.named(key).text().replace(" ", "")) {
      block.push(:set(key, :number((at + 1) % 3)))
    }
  }

  block
}

// Draws transactions that the parser has to accept. `locals` are those in scope.
pub type Author { dice: random.Rng, has_patterns: Bool, has_ranges: Bool, locals: List<Text> = [] }

pub fn Author.new(recipe: Recipe) -> Author {
  Author {
    dice: random.new(recipe.seed),
    has_patterns: recipe.has_patterns,
    has_ranges: recipe.has_ranges,
  }
}

pub fn Author.transaction(edit self) -> Block { @block(depth: 2, most: 4) }

fn Author.block(edit self, depth: Int, most: Int) -> Block {
  outer = @locals.size
  var block = Block()
  if @dice.below(3) == 0 {
    for name in local_names {
      if not @locals.has(name) and @dice.below(2) == 0 { block.push(@local(name)) }
    }
  }

  for _ in 0..@dice.below(most + 1) { block.push(@statement(depth)) }
  @locals.truncate(outer)
  block
}

fn Author.statement(edit self, depth: Int) -> Statement {
  if @has_patterns and depth > 0 and @dice.below(4) == 0 and @loop_statement(depth) is some(drawn) {
    return drawn
  }

  name = local_names[@dice.below(local_names.size)]
  if @has_ranges and depth > 0 and not @locals.has(name) and @dice.below(3) == 0 {
    return @range_statement(name, depth)
  }

  match @dice.below(16) {
    0..=2 if not @locals.has(name) => @local(name)
    3..=6 if depth > 0 => {
      var branches = List<Branch>()
      for _ in 0..=@dice.below(3) {
        branches.push(Branch { condition: @expression(2), body: @block(depth - 1, 2) })
      }

      :choose(branches, if @dice.below(2) == 0 { some(@block(depth - 1, 2)) } else { none })
    }
    7 => :delete(@key(2))
    8 if depth < 2 => :abort("declined # {name}")
    9 if depth < 2 => :raise("broken } {name}")
    else => :set(@key(2), @expression(3))
  }
}

// This is none if too few names are left for its locals.
fn Author.loop_statement(edit self, depth: Int) -> Statement? {
  pattern = @pattern(1)
  stars = pattern.subscripts.count(subscript => subscript is none)
  names = copy local_names.filter(name => not @locals.has(name)).last_items(stars)
  if names.size < stars { return none }

  @locals.extend(names)
  body = @block(depth - 1, 2)
  @locals.truncate(@locals.size - stars)
  :visit(names, pattern, body)
}

// Its ends are never far apart, since the model has to get through it. Some are at the extremes.
fn Author.range_statement(edit self, name: Str, depth: Int) -> Statement {
  middle = if @dice.below(8) > 0 { 0 } else { large_numbers[@dice.below(large_numbers.size)] }
  (first, last) = (@near(middle, :minus), @near(middle, :plus))
  @locals.push(name)
  body = @block(depth - 1, 2)
  _ = @locals.pop()
  :range(name, first, last, body)
}

fn Author.near(edit self, middle: Int, side: Operator) -> Expression {
  offset: Expression = match @dice.below(3) {
    0 => :number(@dice.below(3))
    1 => :binary(:modulo, @expression(1), :number(4))
    else => :binary(Operator.all[@dice.below(8)], @expression(1), @expression(1))  // 0 or 1
  }

  if middle == 0 and side is :plus { offset } else { :binary(side, :number(middle), offset) }
}

fn Author.local(edit self, name: Str) -> Statement {
  value = @expression(2)
  @locals.push(name)
  :local(name, value)
}

fn Author.expression(edit self, depth: Int) -> Expression {
  if @has_patterns and @dice.below(8) == 0 {
    return if @dice.below(2) == 0 { :count(@pattern(depth)) } else { :sum(@pattern(depth)) }
  }

  match @dice.below(if depth > 0 { 16 } else { 8 }) {
    0 if @dice.below(3) == 0 => :number(large_numbers[@dice.below(large_numbers.size)])
    0 | 1 => :number(@dice.below(6) - 2)
    2 | 3 if not @locals.is_empty() => :named(Key { name: @locals[@dice.below(@locals.size)] })
    4 => :exists(@key(depth))
    2..=7 => :named(@key(depth))
    8 => :negative(@expression(depth - 1))
    9 => :negation(@expression(depth - 1))
    else => {
      // Comparisons all give 0 or 1, so they mustn't crowd out the arithmetic.
      operators = Operator.all.last_items(if @dice.below(2) == 0 { 5 } else { Operator.all.size })
      operator = operators[@dice.below(operators.size)]
      :binary(operator, @expression(depth - 1), @expression(depth - 1))
    }
  }
}

// One of the usual keys, in which some subscripts may be computed instead.
fn Author.key(edit self, depth: Int) -> Key {
  keys = usual_keys.filter(key => not @locals.has(key.name))
  var key = copy keys[@dice.below(keys.size)]
  for edit subscript in key.subscripts {
    if depth > 0 and @dice.below(4) == 0 { subscript = @expression(depth - 1) }
  }

  key
}

// A key with a `*` for at least one subscript.
fn Author.pattern(edit self, depth: Int) -> Pattern {
  var key = @key(depth)
  while key.subscripts.is_empty() { key = @key(depth) }
  var subscripts = key.subscripts.map(given => if @dice.below(3) == 0 { none } else { some(given) })
  subscripts[@dice.below(key.subscripts.size)] = none
  Pattern { name: key.name, subscripts }
}

// If this fails, the generated tests have stopped trying part of the language.
test "the batches have every kind of statement, expression and ending" {
  plans = List.filled_by(100, seed => Recipe { seed, size: 9, fails_at: 8 }.plan())
  text = plans.map(plan => plan.source()).join("")
  for operator in Operator.all { expect text.contains(" {operator.symbol} ") }
  for part in [
    "let note",
    "delete",
    "else\nif",
    "else\n\{",
    "not ",
    "-(",
    "exists",
    "c[c[",
    ", c[",
  ] {
    expect text.contains(part)
  }

  endings = plans.flat_map(plan => plan.endings)
  expect endings.size == 1000 and endings.any(ending => ending is :aborted(_))
  for part in ["no record", "by zero", "64 bits", "broken"] {
    expect endings.any(ending => ending is :failed(_, message) and message.contains(part))
  }
}

test "the batches with patterns have every kind of pattern and loop" {
  text = List
    .filled_by(
      100,
      seed => Recipe { seed, size: 9, fails_at: 8, has_patterns: true }.plan().source(),
    )
    .join("")
  for part in [
    "count(c[*])",
    "sum(order[*, 0])",
    "sum(order[1, *])",
    "[*, count(",
    "for s, t in order[*, *]",
    "] \{\nfor ",
    "] \{\ndelete ",
    "] \{\nabort ",
  ] {
    expect text.contains(part)
  }
}

test "the batches with ranges nest them with pattern loops, and have every kind of end" {
  lines = List
    .filled_by(
      100,
      seed => Recipe { seed, size: 9, fails_at: 8, has_patterns: true, has_ranges: true }.plan()
        .source(),
    )
    .join("")
    .lines()
    .map(line => Text(line))
  ranges = lines.filter(line => line.contains(".."))
  for part in ["..c[", "..count(", " or ", "{Int.min_value()} - 0..", "..{Int.max_value()} + "] {
    expect ranges.any(line => line.contains(part))
  }

  (outer, inner) = each(("..", ".."), ("..", "*]"), ("*]", ".."))
  expect (List.filled_by(lines.size - 1, at => at)).any(at => {
    lines[at..at + 2].all(line => line.starts_with("for "))
      and lines[at].contains(outer)
      and lines[at + 1].contains(inner)
  })
}
