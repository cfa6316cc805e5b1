// Batches for generated tests, and a plain model of what they do in their given order. The model is
// written from README.md, and calls nothing of the program's.

pub type Cell = Int where 0 <= it <= 2
pub type Small = Int where -2 <= it <= 3

// The records are c[0], c[1] and c[2], and whichever others a pointer leads to.
pub type Term = number(Small) | cell(Cell) | pointed_to(Cell) | has(Cell)

pub type Statement =
  | put(Cell, Term)
  | add(Cell, Term)
  | put_through(Cell, Term)
  | divide(Cell, Term, Term)
  | remove(Cell)
  | put_either(Term, Cell, Cell)
  | abort_if_less(Term, Term)
  | fail_if_equal(Term, Term)

pub type Statements = List<Statement> where it.size <= 3
pub type Plan = List<Statements> where it.size <= 8

// The first transaction makes the records, so those that run ahead of it meet errors.
const opening: List<Statement> = [:put(0, :number(1)), :put(1, :number(2)), :put(2, :number(0))]

pub fn source_of(plan: Plan) -> Text {
  var source = "batch generated\n"
  for at, statements in with_opening(plan) {
    source += "txn t{at} \{ {statements.map(statement_text).join(" ")} }\n"
  }

  source
}

fn with_opening(plan: Plan) -> List<List<Statement>> {
  var all: List<List<Statement>> = [opening]
  for statements in plan { all.push(statements) }
  all
}

fn term_text(term: Term) -> Text {
  match term {
    :number(n) => "{n}"
    :cell(at) => "c[{at}]"
    :pointed_to(at) => "c[c[{at}]]"
    :has(at) => "exists c[{at}]"
  }
}

fn statement_text(statement: Statement) -> Text {
  match statement {
    :put(at, a) => "set c[{at}] = {term_text(a)}"
    :add(at, a) => "set c[{at}] = c[{at}] + {term_text(a)}"
    :put_through(at, a) => "set c[c[{at}]] = {term_text(a)}"
    :divide(at, a, b) => "set c[{at}] = {term_text(a)} / {term_text(b)}"
    :remove(at) => "delete c[{at}]"
    :put_either(a, yes, no) =>
      "if {term_text(a)} > 1 \{ set c[{yes}] = 0 } else \{ set c[{no}] = 2 }"
    :abort_if_less(a, b) => "if {term_text(a)} < {term_text(b)} \{ abort \"less\" }"
    :fail_if_equal(a, b) => "if {term_text(a)} == {term_text(b)} \{ fail \"equal\" }"
  }
}

// The records before each transaction and after the last, up to the first one that fails.
pub fn history_of(plan: Plan) -> List<Map<Text, Int>> {
  var history: List<Map<Text, Int>> = [Map()]
  for statements in with_opening(plan) {
    before = history[history.size - 1]
    after = run_statements(before, statements) catch stop {
      if stop is :error { return history }
      before
    }

    history.push(after)
  }

  history
}

type Stop = abort | error

fn run_statements(take cells: Map<Text, Int>, statements: [Statement]) -> Map<Text, Int> {
  for statement in statements {
    match statement {
      :put(at, a) => cells["c[{at}]"] = value(cells, a)
      :add(at, a) => cells["c[{at}]"] = cell(cells, at) + value(cells, a)
      :put_through(at, a) => {
        target = cell(cells, at)
        cells["c[{target}]"] = value(cells, a)
      }
      :divide(at, a, b) => {
        if value(cells, b) == 0 { fail Stop.error }
        cells["c[{at}]"] = value(cells, a) / value(cells, b)
      }
      :remove(at) => _ = cells.swap_remove("c[{at}]")
      :put_either(a, yes, no) => if value(cells, a) > 1 {
        cells["c[{yes}]"] = 0
      } else {
        cells["c[{no}]"] = 2
      }
      :abort_if_less(a, b) => if value(cells, a) < value(cells, b) { fail Stop.abort }
      :fail_if_equal(a, b) => if value(cells, a) == value(cells, b) { fail Stop.error }
    }
  }

  cells
}

fn cell(cells: Map<Text, Int>, at: Int) -> Int { cells.get("c[{at}]") else fail Stop.error }

fn value(cells: Map<Text, Int>, term: Term) -> Int {
  match term {
    :number(n) => n
    :cell(at) => cell(cells, at)
    :pointed_to(at) => cell(cells, cell(cells, at))
    :has(at) => if cells.has("c[{at}]") { 1 } else { 0 }
  }
}
