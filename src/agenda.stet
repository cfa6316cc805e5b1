// The stage that each transaction is at, and so which tasks are waiting for a worker.
import sorted { SortedSet }

// A transaction that pauses keeps its progress but frees its worker. Otherwise every worker could
// end up waiting for a rerun that none was left to do.
pub table Stage | description: Str {
  fresh         | "hasn't begun"
  running       | "is running"
  paused        | "is paused at a warning"
  deferred      | "is deferred until those before it are final"
  resumable     | "is ready to resume"
  executed      | "has run, and no read has proved wrong"
  invalid       | "has to rerun"
  final         | "is final"
}

fn Stage.is_startable(self) -> Bool { self is :fresh | :resumable | :invalid }

pub type Task = start(Size) | validate(Size)

pub fn Task.position(self) -> Size {
  match self {
    :start(position) | :validate(position) => position
  }
}

pub type Agenda {
  pub readonly stages: List<Stage>,
  startable: SortedSet<Size>,
  executed: SortedSet<Size> = SortedSet.new(),
  unchecked_from: Size = 0,  // Those from here on may have missed a new version.
}

// Those before `first` are final already.
pub fn Agenda.new(size: Size, first: Size) -> Agenda {
  stages = List.filled_by(size, at => if at < first { Stage.final } else { Stage.fresh })
  var startable = SortedSet<Size>()
  for position in first..size { _ = startable.add(position) }
  Agenda { stages, startable }
}

pub fn Agenda.set_stage(edit self, position: Size, stage: Stage) {
  was = replace(edit @stages[position], stage)
  if was.is_startable() { _ = @startable.remove(position) }
  if was is :executed { _ = @executed.remove(position) }
  if stage.is_startable() { _ = @startable.add(position) }
  if stage is :executed { _ = @executed.add(position) }
}

// A transaction has published, so it and those after it have to be validated again.
pub fn Agenda.recheck_from(edit self, position: Size) {
  @unchecked_from = min(@unchecked_from, position)
}

// One that's validated out of its turn will still be offered.
pub fn Agenda.mark_checked(edit self, position: Size) {
  if @next_unchecked() == position { @unchecked_from = position + 1 }
}

pub fn Agenda.earliest_task(self) -> Task? {
  to_start = @startable.first()
  if @next_unchecked() is some(position) and not (to_start is some(other) and other < position) {
    return :validate(position)
  }

  :start(try to_start)
}

fn Agenda.next_unchecked(self) -> Size? {
  var later = @executed.iter().at_least(@unchecked_from)
  try later.next()
}
