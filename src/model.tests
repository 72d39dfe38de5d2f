// A slow, plain account of the spec and of NOTES.md, to compare the simulation with. It keeps every
// job and goes through every tick, and calls none of the program's code.
import random
import ./simulation { JobId, Miss, Setup, Turn }
import ./summary { Summary, TaskSummary }
import ./task_set { Task }
import ./timeline { Row }
import ./verdict { Outcome }

// ## Small runs, to generate

type Few = Int where 1 <= it <= 4
type SmallCost = Int where 0 <= it <= 3
type SmallTicks = Int where 1 <= it <= 14
type SmallLength = Int where 1 <= it <= 90
type SmallTask { period: SmallTicks, execution_time: SmallTicks, deadline: SmallTicks }
type SmallTasks = List<SmallTask> where 1 <= it.size <= 7

pub type SmallRun { tasks: SmallTasks, processors: Few, cost: SmallCost, ticks: SmallLength }

pub fn SmallRun.setup(self) -> Setup {
  Setup {
    tasks: @tasks.map(task => Task {
      period: task.period,
      execution_time: task.execution_time,
      deadline: task.deadline,
    }),
    processors: @processors,
    migration_cost: @cost,
    ticks: @ticks,
  }
}

// Generated sets are mostly idle or swamped, and then few jobs are preempted. These are in between.
pub fn busy_runs() -> List<Setup> {
  var rng = random.new(1)
  List.filled_by(300, _ => {
    processors = 2 + rng.below(3)
    tasks = List.filled_by(processors * 2, _ => {
      period = 3 + rng.below(30)
      Task { period, execution_time: 1 + rng.below(period), deadline: 1 + rng.below(2 * period) }
    })

    Setup { tasks, processors, migration_cost: rng.below(5), ticks: 150 }
  })
}

// ## The model

pub data Job {
  id: JobId,
  release: Int,
  deadline: Int,
  work_left: Int,
  owed: Int = 0,
  last_processor: Int? = none,
  last_tick: Int? = none,
  finished_at: Int? = none,
  migrations: Int = 0,
  preemptions: Int = 0,
}

// `ticks` has what runs in each tick, in order of task id.
pub data History { ticks: List<List<Turn>>, misses: List<Miss>, jobs: List<Job> }

pub fn history_of(setup: Setup) -> History {
  var history = History { ticks: [], misses: [], jobs: all_jobs(setup) }
  for tick in 0..setup.ticks {
    history.ticks.push(run_tick(edit history.jobs, tick, setup))
    for job in history.jobs {
      if job.deadline == tick + 1 and job.work_left > 0 {
        history.misses.push(Miss { id: job.id, tick: job.deadline, work_left: job.work_left })
      }
    }
  }

  history
}

fn all_jobs(setup: Setup) -> List<Job> {
  var jobs = List<Job>()
  for index, task in setup.tasks {
    var release = 0, number = 1
    while release < setup.ticks {
      id = JobId { task: index + 1, job: number }
      jobs.push(Job {
        id,
        release,
        deadline: release + task.deadline,
        work_left: task.execution_time,
      })

      release += task.period
      number += 1
    }
  }

  jobs
}

fn run_tick(edit jobs: List<Job>, tick: Int, setup: Setup) -> List<Turn> {
  var ready = List<Int>()
  for at, job in jobs {
    is_behind = job.id.job > 1 and jobs[at - 1].work_left > 0
    if job.release <= tick and job.work_left > 0 and not is_behind { ready.push(at) }
  }

  ready.sort_by(at => (jobs[at].deadline, jobs[at].id.task))
  chosen = copy ready.first_items(setup.processors)
  for at in ready {
    if not chosen.has(at) and jobs[at].last_tick == tick - 1 { jobs[at].preemptions += 1 }
  }

  var turns = List<Turn>()
  for processor, at in processors_for(jobs, chosen, tick) {
    edit job = jobs[at]
    moved_from = if job.last_processor != processor { job.last_processor } else { none }
    if moved_from is not none {
      job.owed += setup.migration_cost
      job.migrations += 1
    }

    turns.push(Turn { id: job.id, processor, moved_from, is_paying: job.owed > 0 })
    if job.owed > 0 { job.owed -= 1 } else { job.work_left -= 1 }
    if job.work_left == 0 { job.finished_at = tick + 1 }
    job.last_processor = processor
    job.last_tick = tick
  }

  turns.sorted_by(turn => turn.id.task)
}

// Maps each busy processor to its job's position in `jobs`.
fn processors_for(jobs: [Job], chosen: [Int], tick: Int) -> Map<Int, Int> {
  var on = Map<Int, Int>()
  for at in chosen {
    if jobs[at].last_tick == tick - 1 and jobs[at].last_processor is some(last) { on[last] = at }
  }

  for at in chosen {
    if jobs[at].last_processor is some(last) and not on.has(last) { on[last] = at }
  }

  for at in chosen {
    if on.values().has(at) { continue }
    var processor = 1
    while on.has(processor) { processor += 1 }
    on[processor] = at
  }

  on
}

// ## What a user should be shown

// Goes through the model's ticks, and begins a row after each miss or change.
pub fn rows_of(setup: Setup, first_tick: Int) -> List<Row> {
  history = history_of(setup)
  var rows = List<Row>()
  for tick in first_tick..setup.ticks {
    turns = history.ticks[tick]
    if tick == first_tick
        or history.misses.any(miss => miss.tick == tick)
        or shown(history.ticks[tick - 1]) != shown(turns) {
      rows.push(Row { start: tick, end: tick, turns, misses: [] })
    }

    edit row = rows[rows.size - 1]
    row.end += 1
    row.misses = history.misses.filter(miss => miss.tick == tick + 1)
  }

  rows
}

fn shown(turns: [Turn]) -> List<(Int, Int, Int, Bool)> {
  turns.map(turn => (turn.id.task, turn.id.job, turn.processor, turn.is_paying))
}

pub fn summary_of(setup: Setup) -> Summary {
  history = history_of(setup)
  Summary {
    jobs_released: history.jobs.size,
    jobs_finished: history.jobs.count(job => job.work_left == 0),
    misses: history.misses.size,
    first_miss_tick: history.misses.map(miss => miss.tick).min(),
    preemptions: history.jobs.sum(job => job.preemptions),
    migrations: history.jobs.sum(job => job.migrations),
    work_ticks: history.ticks.sum(turns => turns.count(turn => not turn.is_paying)),
    migration_ticks: history.ticks.sum(turns => turns.count(turn => turn.is_paying)),
    idle_ticks: history.ticks.sum(turns => setup.processors - turns.size),
    tasks: List.filled_by(
      setup.tasks.size,
      index => summary_of_task(index + 1, history, setup.ticks),
    ),
  }
}

fn summary_of_task(task: Int, history: History, end: Int) -> TaskSummary {
  jobs = history.jobs.filter(job => job.id.task == task)
  var timed = copy jobs
  if edit timed.first_where(job => job.work_left > 0) is some(oldest)
      and history.misses.any(miss => miss.id == oldest.id) {
    oldest.finished_at = end + oldest.work_left + oldest.owed
  }

  TaskSummary {
    task,
    jobs_released: jobs.size,
    jobs_finished: jobs.count(job => job.work_left == 0),
    misses: history.misses.count(miss => miss.id.task == task),
    preemptions: jobs.sum(job => job.preemptions),
    migrations: jobs.sum(job => job.migrations),
    worst_response_time: timed.filter_map(job => (try job.finished_at) - job.release).max(),
    worst_tardiness: timed.filter_map(job => max((try job.finished_at) - job.deadline, 0)).max(),
  }
}

// ## What a study should find

// For one task: how many jobs are unfinished, and the oldest one's work left, unpaid cost, last
// processor and whether it ran in the tick before.
data Backlog { count: Int, oldest: (Int, Int, Int?, Bool)? }

fn backlogs_at(setup: Setup, jobs: [Job], tick: Int) -> List<Backlog> {
  List.filled_by(setup.tasks.size, index => {
    left = jobs.filter(job => job.id.task == index + 1 and job.release < tick and job.work_left > 0)
    job = left.first() else return Backlog { count: 0, oldest: none }
    oldest = (job.work_left, job.owed, job.last_processor, job.last_tick == tick - 1)
    Backlog { count: left.size, oldest }
  })
}

// Keeps the state at every multiple of the hyperperiod.
pub fn outcome_of(setup: Setup) -> Outcome {
  var jobs = all_jobs(setup)
  var seen: List<(Int, List<Backlog>)> = [(0, backlogs_at(setup, jobs, 0))]
  for tick in 1..=setup.ticks {
    _ = run_tick(edit jobs, tick - 1, setup)
    if jobs.any(job => job.deadline == tick and job.work_left > 0) {
      return Outcome { verdict: :misses, ticks: tick }
    }

    if setup.tasks.any(task => tick % task.period != 0) { continue }
    state = backlogs_at(setup, jobs, tick)
    for (earlier, its_state) in seen {
      if its_state == state {
        return Outcome { verdict: :schedulable, ticks: tick, repeats_from: earlier }
      }
    }

    seen.push((tick, state))
  }

  var length = 1  // Every period divides this.
  for task in setup.tasks {
    if length % task.period != 0 { length *= task.period }
  }

  work = setup.tasks.sum(task => length / task.period * task.execution_time)
  must_miss =
    work > setup.processors * length or setup.tasks.any(task => task.execution_time > task.period)
  if must_miss { return Outcome { verdict: :overloaded, ticks: setup.ticks } }

  may_pay = setup.migration_cost > 0 and 1 < setup.processors < setup.tasks.size
  is_settled = is_within_bound(setup) and not may_pay
  Outcome { verdict: if is_settled { :schedulable } else { :undecided }, ticks: setup.ticks }
}

pub fn is_within_bound(setup: Setup) -> Bool {
  allowed = setup.tasks.map(task => min(task.period, task.deadline))
  var one = 1  // Each of those divides this.
  for time in allowed { one *= time / one.gcd(time) }

  densities = List.filled_by(allowed.size, i => setup.tasks[i].execution_time * one / allowed[i])
  largest = densities.max() else panic("a set has a task")
  densities.sum() <= setup.processors * one - (setup.processors - 1) * largest
}
