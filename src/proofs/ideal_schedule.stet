// An ideal schedule for one task, and how far a real one lags behind it. It gives each job a steady
// part of a processor, its density, from its release until it's done, which is always in time.
//
// Only the jobs that are due by the tick `cutoff` count, and a tick's work is counted as `one`.
// None of this is built into the program.
import ../task_set { Task }
import ./density { density, is_whole, time_allowed }
import ./tick_rules { Oldest, after, debt_on }

pub spec fn lag(task: Task, job: Oldest, tick: Int, cutoff: Int, one: Int) -> Int {
  ideal_ticks(task, tick, cutoff) * density(task, one) - work_done(task, job, tick, cutoff) * one
}

spec fn jobs_due(task: Task, cutoff: Int) -> Int {
  if cutoff < task.deadline { 0 } else { (cutoff - task.deadline) / task.period + 1 }
}

spec fn ideal_ticks(task: Task, tick: Int, cutoff: Int) -> Int {
  so_far = tick / task.period * time_allowed(task) + min(tick % task.period, time_allowed(task))
  min(so_far, jobs_due(task, cutoff) * time_allowed(task))
}

spec fn jobs_done(task: Task, job: Oldest, tick: Int) -> Int { (tick - job.age) / task.period }

spec fn work_done(task: Task, job: Oldest, tick: Int, cutoff: Int) -> Int {
  so_far = (jobs_done(task, job, tick) + 1) * task.execution_time - job.work_left
  min(so_far, jobs_due(task, cutoff) * task.execution_time)
}

// Whether this could be the task's oldest unfinished job at that tick.
pub spec fn is_job_at(task: Task, job: Oldest, tick: Int) -> Bool {
  job.age <= tick
    and jobs_done(task, job, tick) * task.period == tick - job.age
    and 1 <= job.work_left <= task.execution_time
}

// Whether it's ready, and one of those that count.
pub spec fn is_urgent(task: Task, job: Oldest, tick: Int, cutoff: Int) -> Bool {
  job.age >= 0 and tick - job.age + task.deadline <= cutoff
}

// A tick adds at most the density to the lag, and takes off the work that was done. A task that has
// nothing urgent isn't behind.
pub proof fn lag_after_a_tick(
  task: Task,
  job: Oldest,
  given: Int?,
  cost: Int,
  tick: Int,
  cutoff: Int,
  one: Int,
) {
  require tick >= 0 and one >= 1 and is_whole(task, one) and is_job_at(task, job, tick)
  require if given is some(processor) { job.age >= 0 and debt_on(job, processor, cost) == 0 }

  spec next = after(task, job, given, cost, 1)
  spec next_lag = lag(task, next, tick + 1, cutoff, one)
  spec works = is_urgent(task, job, tick, cutoff) and given is not none
  claim is_job_at(task, next, tick + 1)
  claim next_lag
    <= lag(task, job, tick, cutoff, one) + density(task, one) - if works { one } else { 0 }
  claim is_urgent(task, job, tick, cutoff) or next_lag <= 0

  real_step(task, job, given, cost, tick, cutoff)

  // The ideal schedule does at most one more tick.
  mul_monotonic(
    ideal_ticks(task, tick + 1, cutoff),
    ideal_ticks(task, tick, cutoff) + 1,
    density(task, one),
  )
  if not is_urgent(task, job, tick, cutoff) {
    jobs = min(jobs_done(task, job, tick), jobs_due(task, cutoff))
    is_idle(task, job, tick, cutoff)
    has_no_lag(
      task,
      jobs,
      ideal_ticks(task, tick + 1, cutoff),
      work_done(task, next, tick + 1, cutoff),
      one,
    )
  }
}

proof fn real_step(task: Task, job: Oldest, given: Int?, cost: Int, tick: Int, cutoff: Int) {
  require is_job_at(task, job, tick)
  require if given is some(processor) { debt_on(job, processor, cost) == 0 }

  spec next = after(task, job, given, cost, 1)
  spec works = is_urgent(task, job, tick, cutoff) and given is not none
  claim is_job_at(task, next, tick + 1)
  claim work_done(task, next, tick + 1, cutoff)
    >= work_done(task, job, tick, cutoff) + if works { 1 } else { 0 }
}

proof fn is_idle(task: Task, job: Oldest, tick: Int, cutoff: Int) {
  require tick >= 0 and is_job_at(task, job, tick) and not is_urgent(task, job, tick, cutoff)

  spec jobs = min(jobs_done(task, job, tick), jobs_due(task, cutoff))
  claim ideal_ticks(task, tick + 1, cutoff) <= jobs * time_allowed(task)
  claim work_done(task, job, tick, cutoff) >= jobs * task.execution_time
}

proof fn has_no_lag(task: Task, jobs: Int, ticks: Int, work: Int, one: Int) {
  require one >= 1 and is_whole(task, one)
  require ticks <= jobs * time_allowed(task) and work >= jobs * task.execution_time

  claim ticks * density(task, one) <= work * one

  mul_monotonic(ticks, jobs * time_allowed(task), density(task, one))
}

// By the cutoff, the ideal schedule has finished every job that counts.
pub proof fn is_behind_if_late(task: Task, job: Oldest, cutoff: Int, one: Int) {
  require cutoff >= 0 and one >= 1 and is_whole(task, one) and is_job_at(task, job, cutoff)

  claim lag(task, job, cutoff, cutoff, one) >= if job.age >= task.deadline { 1 } else { 0 }

  jobs = jobs_due(task, cutoff)
  finishes_in_time(task, cutoff)
  left = jobs * task.execution_time - work_done(task, job, cutoff, cutoff)
  prove lag(task, job, cutoff, cutoff, one) == left * one
  if job.age >= task.deadline {
    mul_monotonic(jobs_done(task, job, cutoff) + 1, jobs, task.execution_time)
  }
}

proof fn finishes_in_time(task: Task, cutoff: Int) {
  require cutoff >= 0

  claim ideal_ticks(task, cutoff, cutoff) == jobs_due(task, cutoff) * time_allowed(task)
}
