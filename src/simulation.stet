// Runs a task set under global EDF. It jumps from one event to the next, so its time depends on the
// number of jobs and not of ticks, and its memory on neither.
import ./dispatch { ProcessorCount }
import ./progress { MigrationCost, Processor, Progress }
import ./task_set { RunTicks, Tasks, Ticks }

// All that a schedule depends on.
pub data Setup {
  tasks: Tasks,
  processors: ProcessorCount,
  migration_cost: MigrationCost,
  ticks: RunTicks,
}

pub data JobId { task: Int, job: Int }

// A job's time on a processor. While it `is_paying` for a migration, it gets no work done.
pub data Turn { id: JobId, processor: Processor, moved_from: Processor?, is_paying: Bool }

pub data Miss { id: JobId, tick: Int, work_left: Ticks }

// The ticks from `start` up to `end`, which are all alike. Preemptions and migrations happen at
// `start`, and jobs finish or miss their deadlines at `end`. Each list is in order of task id.
pub data Span {
  start: Int,
  end: Int,
  turns: List<Turn>,
  preempted: List<JobId>,
  finished: List<JobId>,
  misses: List<Miss>,
}

pub type Simulation {
  tasks: List<Progress>,
  processors: ProcessorCount,
  migration_cost: MigrationCost,
  ticks: RunTicks,
  now: Int = 0,
}
  claim every task in @tasks { task.now == @now }

pub fn Simulation.new(setup: Setup) -> Simulation {
  Simulation {
    tasks: setup.tasks.map(task => Progress(task)),
    processors: setup.processors,
    migration_cost: setup.migration_cost,
    ticks: setup.ticks,
  }
}

pub Simulation is Iterator {
  fn next(edit self) -> Span? {
    if @now < @ticks { @step() } else { none }
  }
}

fn Simulation.step(edit self) -> Span {
  proved require @now < @ticks

  start = @now
  assigned = dispatch.assign(@tasks, @processors)
  (turns, preempted) = switch_jobs(edit @tasks, assigned, @migration_cost)
  end = next_event(@tasks, @ticks)
  (finished, misses) = advance_all(edit @tasks, end)
  @now = end
  Span { start, end, turns, preempted, finished, misses }
}

// Returns the jobs that now run, and those that were preempted.
fn switch_jobs(
  edit tasks: [Progress],
  assigned: [Processor?],
  cost: MigrationCost,
) -> (List<Turn>, List<JobId>) {
  var turns = List<Turn>(), preempted = List<JobId>()
  for index, edit task in tasks {
    id = JobId { task: index + 1, job: task.job }
    if assigned[index] is some(processor) {
      moved_from = task.run_on(processor, cost)
      turns.push(Turn { id, processor, moved_from, is_paying: task.owed > 0 })
    } else if task.is_running {
      task.stop()
      preempted.push(id)
    }
  }

  (turns, preempted)
}

fn next_event(tasks: [Progress], end_of_run: Int) -> Int {
  var earliest = end_of_run
  for task in tasks { earliest = min(earliest, task.next_event()) }
  earliest
}

// Returns the jobs that finish at `time`, and those that miss their deadlines then.
fn advance_all(edit tasks: [Progress], time: Int) -> (List<JobId>, List<Miss>) {
  var finished = List<JobId>(), misses = List<Miss>()
  for index, edit task in tasks {
    job = task.job
    if task.advance_to(time) is some(late) {
      id = JobId { task: index + 1, job: late.job }
      misses.push(Miss { id, tick: time, work_left: late.work_left })
    }

    if task.job != job { finished.push(JobId { task: index + 1, job }) }
  }

  (finished, misses)
}
