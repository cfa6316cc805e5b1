import ./batch as batches

const source = `batch b txn a { set n = exists x + exists y } txn b {}`

test "each kind of step is read, with its line" {
  text = "w1 start b\n\n# a comment\n  w2  step # another\nw1 finish\nw2 run a\nw1 validate a\ncommit\nstop"
  steps = parse(text, batches.parse(source), 2)
  expect steps.map(step => step.line) == [1, 4, 5, 6, 7, 8, 9]
  expect steps.map(step => step.order) == [
    :work(1, :start(1)),
    :work(2, :step),
    :work(1, :finish),
    :work(2, :run(0)),
    :work(1, :validate(0)),
    :commit,
    :stop,
  ]
}

test "a mistake is refused, with its line" {
  (text, message) = each(
    ("w3 step", "expected commit, stop, or a worker from w1 to w2"),
    ("w0 step", "expected commit, stop, or a worker from w1 to w2"),
    ("commit a", "expected commit, stop, or a worker from w1 to w2"),
    ("w1", "expected start NAME, step, finish, run NAME or validate NAME"),
    ("w1 run c", "the batch has no transaction c"),
  )

  expect parse("commit\n{text}", batches.parse(source), 2) fails Mistake { line: 2, message }
}

test "a step is one read, and a finish is all the rest" {
  given = batches.parse(source)
  var engine = Engine.new(given.transactions, 0, Map())
  for work in [Work.start(0), Work.step, Work.step] { _ = perform(edit engine, 1, work) }
  expect perform(edit engine, 2, :run(1)) is none
  expect engine.agenda.stages == [:running, :executed]

  expect perform(edit engine, 1, :finish) is none
  expect engine.agenda.stages == [:executed, :executed]
  expect perform(edit engine, 1, :finish) fails Refusal.idle

  var other = Engine.new(given.transactions, 0, Map())
  for work in [Work.start(0), Work.finish] { _ = perform(edit other, 1, work) }
  expect other.agenda.stages == [:executed, :fresh]
}

type Letter = hash | cr | space | word

test "a line is refused just if its comment has something after a CR" (letters: List<Letter>) {
  // Only white space comes before the comment, or else the line would have another mistake.
  rest = letters[(letters.find_where(letter => letter is :hash) else letters.size)..]
  line = (letters[..letters.size - rest.size].filter(letter => letter is not :word) + rest)
    .map(letter => match letter {
      :hash => "#"
      :cr => "\r"
      :space => " "
      :word => "stop"
    })
    .join("")
  text = "w1 step\r\ncommit{line}\nstop"
  if rest.find(:cr) is some(at) and rest[at..].any(letter => letter is :hash | :word) {
    expect parse(text, batches.parse(source), 1) fails Mistake { line: 2, .. }
  } else {
    expect parse(text, batches.parse(source), 1).map(step => step.line) == [1, 2, 3]
  }
}

test "a step doesn't hold the events of a long loop until its end" {
  given = batches.parse(`batch b txn a { for i in 1..5000 { set n = count(x[*]) } }`)
  var engine = Engine.new(given.transactions, 0, Map())
  expect perform(edit engine, 1, :run(0)) == :finish
  expect engine.events.size < 2000
}
