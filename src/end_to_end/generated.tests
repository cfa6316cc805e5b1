// Generated batches and schedules, whose results are compared with the model's.
import random
import server/scenarios { CommandResult, power_loss, run_command, write_file }
import ../language { Records }
import ../main { with_tool }
import ../model { Plan, Recipe }

fn listing(records: Map<Text, Int>) -> Text {
  records.keys().sorted().map(key => "{key} = {records[key]}\n").join("")
}

type Few = Int where 1 <= it <= 5

test "what's stored is the model's result" (recipe: Recipe, workers: Few, group: Few, seed: u8)
    with scenarios {
  plan = recipe.plan()
  with_tool(() => {
    write_file("generated", plan.source())
    ran = run_command("run db generated --workers {workers} --commit-every {group} --seed {seed}")
    expect ran.exit_code == if plan.has_error() { 1 } else { 0 }
    expect run_command("show db") == CommandResult { stdout: listing(plan.result()) }
  })
}

// A schedule of every kind of step but `stop`, for three workers.
fn random_schedule(seed: Int, transactions: Int, steps: Size = 60) -> Text {
  var dice = random.new(seed)
  List
    .filled_by(steps, _ => {
      worker = "w{1 + dice.below(3)}"
      name = "t{dice.below(transactions)}"
      match dice.below(9) {
        0 => "commit"
        1 => "{worker} start {name}"
        2 | 3 => "{worker} step"
        4 => "{worker} finish"
        5 | 6 => "{worker} run {name}"
        else => "{worker} validate {name}"
      }
    })
    .join("\n")
}

test "any schedule stores the model's result, and reports each rerun" (recipe: Recipe, seed: u16)
    with scenarios {
  plan = recipe.plan()
  with_tool(() => {
    write_file("generated", plan.source())
    write_file("schedule", random_schedule(seed, plan.blocks.size))
    ran = run_command("run db generated --schedule schedule")
    expect ran.exit_code == if plan.has_error() { 1 } else { 0 }
    expect run_command("show db").stdout == listing(plan.result())

    // A trace of the same run shows how often each transaction really ran to its end.
    traced = run_command("run again generated --schedule schedule --trace").stdout.lines()
    reruns = ran.stdout.lines().filter(line => line.starts_with("rerun "))
    expect traced.filter(line => line.starts_with("rerun ")) == reruns
    for at in 1..=plan.blocks.size {
      runs = traced.count(line => line.starts_with("publish #{at} "))
      expect runs <= 1 + reruns.count(line => line.starts_with("rerun #{at} "))
    }
  })
}

// The number that follows these words on the last line that begins with them.
fn last_count(output: Str, words: Str) -> Int? {
  line = try output.lines().last_where(line => line.starts_with(words))
  line.trim_prefix(words).cut(' ').0.to_int()
}

// Runs what's left of a batch under a new schedule and new options, and checks what that leaves.
// Returns how many transactions are then committed.
fn run_part(name: Str, plan: Plan, first: Int, may_stop: Bool, edit dice: random.Rng) -> Int {
  steps = random_schedule(dice.below(1 << 30), plan.blocks.size, dice.below(60))
  write_file("schedule", if may_stop { "{steps}\nstop" } else { steps })
  options =
    "--workers {3 + dice.below(3)} --commit-every {1 + dice.below(3)} --seed {dice.below(99)}"
  ran = run_command("run db {name} --schedule schedule {options}")
  if dice.below(2) == 0 { power_loss() }

  expect (last_count(ran.stdout, "already committed ") else 0) == first
  end = last_count(ran.stdout, "committed ") else first
  expect first <= end < plan.history.size
  expect run_command("show db") == CommandResult { stdout: listing(plan.history[end]) }
  if may_stop and ran.exit_code == 4 { return end }

  expect end == plan.history.size - 1
  if plan.endings.last() is some(:failed(_, message)) {
    expect ran.exit_code == 1 and ran.stderr.ends_with(": {message}\n")
    expect ran.stderr.starts_with("speculate: #{end + 1} t{end} failed: ")
  } else {
    expect ran.exit_code == 0
  }

  // Each of this run's aborts is reported, and none that only a wrong guess led to.
  var aborts = List<Text>()
  for at in first..end {
    if plan.endings[at] is :aborted(reason) { aborts.push("abort #{at + 1} t{at}: {reason}") }
  }

  expect ran.stdout.lines().filter(line => line.starts_with("abort ")).map(line => Text(line))
    == aborts
  end
}

// Runs each batch on what the last one left, and stops it several times on the way. One that has a
// real error is abandoned. Returns how many runs went on from the middle of a batch.
fn run_in_parts(recipes: [Recipe]) -> Int {
  var records = Records(), status = "", resumed = 0
  for at, recipe in recipes {
    name = "b{at}"
    plan = recipe.plan(records)
    write_file(name, plan.source(name))
    var dice = random.new(recipe.seed), committed = 0
    for may_stop in [true, true, true, false] {
      if 0 < committed < plan.history.size - 1 { resumed += 1 }
      committed = run_part(name, plan, committed, may_stop, edit dice)
    }

    if plan.has_error() { expect run_command("abandon db {name}").exit_code == 0 }
    standing = if plan.has_error() { "abandoned" } else { "complete" }
    status += "{name}: {standing}, committed {committed} of {plan.blocks.size}\n"
    records = plan.result()
  }

  // No earlier batch is applied again, now that later ones have changed its records.
  for at, line in status.lines() {
    expect run_command("run db b{at}").exit_code == if line.contains("abandoned") { 2 } else { 0 }
  }

  expect run_command("status db") == CommandResult { stdout: status }
  expect run_command("show db") == CommandResult { stdout: listing(records) }
  resumed
}

test "batches that stop and go on under other schedules store the model's result" (
  recipes: [Recipe; 3],
) with scenarios {
  set_time_limit(120s)
  with_tool(() => { _ = run_in_parts(recipes) })
}

test "long batches are resumed from their middle, after one that was abandoned" with scenarios {
  set_time_limit(120s)
  recipes = List.filled_by(4, seed => Recipe { seed, size: 9, fails_at: u8(7 + seed) })
  with_tool(() => { expect run_in_parts(recipes) >= 6 })
}
