// A slow, plain account of the spec and of NOTES.md, to compare the simulation with. It keeps every
// job and goes through every tick, and calls none of the program's code.
import random
import ./simulation { JobId, Miss, Setup, Turn }
import ./task_set { Task }

// ## Small runs, to generate

type Few = Int where 1 <= it <= 4
type SmallCost = Int where 0 <= it <= 3
type SmallTicks = Int where 1 <= it <= 14
type SmallLength = Int where 1 <= it <= 90
type SmallTask { period: SmallTicks, execution_time: SmallTicks, deadline: SmallTicks }
type SmallTasks = List<SmallTask> where 1 <= it.size <= 7

pub type SmallRun { tasks: SmallTasks, processors: Few, cost: SmallCost, ticks: SmallLength }

pub fn SmallRun.setup(self) -> Setup {
  Setup {
    tasks: @tasks.map(task => Task {
      period: task.period,
      execution_time: task.execution_time,
      deadline: task.deadline,
    }),
    processors: @processors,
    migration_cost: @cost,
    ticks: @ticks,
  }
}

// Generated sets are mostly idle or swamped, and then few jobs are preempted. These are in between.
pub fn busy_runs() -> List<Setup> {
  var rng = random.new(1)
  List.filled_by(300, _ => {
    processors = 2 + rng.below(3)
    tasks = List.filled_by(processors * 2, _ => {
      period = 3 + rng.below(30)
      Task { period, execution_time: 1 + rng.below(period), deadline: 1 + rng.below(2 * period) }
    })

    Setup { tasks, processors, migration_cost: rng.below(5), ticks: 150 }
  })
}

// ## The model

pub data Job {
  id: JobId,
  release: Int,
  deadline: Int,
  work_left: Int,
  owed: Int = 0,
  last_processor: Int? = none,
  last_tick: Int? = none,
  finished_at: Int? = none,
  migrations: Int = 0,
  preemptions: Int = 0,
}

// `ticks` has what runs in each tick, in order of task id.
pub data History { ticks: List<List<Turn>>, misses: List<Miss>, jobs: List<Job> }

pub fn history_of(setup: Setup) -> History {
  var history = History { ticks: [], misses: [], jobs: all_jobs(setup) }
  for tick in 0..setup.ticks {
    history.ticks.push(run_tick(edit history.jobs, tick, setup))
    for job in history.jobs {
      if job.deadline == tick + 1 and job.work_left > 0 {
        history.misses.push(Miss { id: job.id, tick: job.deadline, work_left: job.work_left })
      }
    }
  }

  history
}

fn all_jobs(setup: Setup) -> List<Job> {
  var jobs = List<Job>()
  for index, task in setup.tasks {
    var release = 0, number = 1
    while release < setup.ticks {
      id = JobId { task: index + 1, job: number }
      jobs.push(Job {
        id,
        release,
        deadline: release + task.deadline,
        work_left: task.execution_time,
      })

      release += task.period
      number += 1
    }
  }

  jobs
}

fn run_tick(edit jobs: List<Job>, tick: Int, setup: Setup) -> List<Turn> {
  var ready = List<Int>()
  for at, job in jobs {
    is_behind = job.id.job > 1 and jobs[at - 1].work_left > 0
    if job.release <= tick and job.work_left > 0 and not is_behind { ready.push(at) }
  }

  ready.sort_by(at => (jobs[at].deadline, jobs[at].id.task))
  chosen = copy ready.first_items(setup.processors)
  for at in ready {
    if not chosen.has(at) and jobs[at].last_tick == tick - 1 { jobs[at].preemptions += 1 }
  }

  var turns = List<Turn>()
  for processor, at in processors_for(jobs, chosen, tick) {
    edit job = jobs[at]
    moved_from = if job.last_processor != processor { job.last_processor } else { none }
    if moved_from is not none {
      job.owed += setup.migration_cost
      job.migrations += 1
    }

    turns.push(Turn { id: job.id, processor, moved_from, is_paying: job.owed > 0 })
    if job.owed > 0 { job.owed -= 1 } else { job.work_left -= 1 }
    if job.work_left == 0 { job.finished_at = tick + 1 }
    job.last_processor = processor
    job.last_tick = tick
  }

  turns.sorted_by(turn => turn.id.task)
}

// Maps each busy processor to its job's position in `jobs`.
fn processors_for(jobs: [Job], chosen: [Int], tick: Int) -> Map<Int, Int> {
  var on = Map<Int, Int>()
  for at in chosen {
    if jobs[at].last_tick == tick - 1 and jobs[at].last_processor is some(last) { on[last] = at }
  }

  for at in chosen {
    if jobs[at].last_processor is some(last) and not on.has(last) { on[last] = at }
  }

  for at in chosen {
    if on.values().has(at) { continue }
    var processor = 1
    while on.has(processor) { processor += 1 }
    on[processor] = at
  }

  on
}
