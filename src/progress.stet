// How far one task has got. Its jobs run in order, so a few numbers describe any backlog.
//
// Tick t lasts from time t to time t + 1. Jobs and processors are numbered from 1.
import ./task_set { Task, Ticks, max_run_ticks }

pub const max_processors = 256

pub type Processor = Int where 1 <= it <= max_processors
pub type MigrationCost = Int where 0 <= it <= 1_000_000_000

pub fn release_of(task: Task, job: Int) -> Int { (job - 1) * task.period }
pub fn deadline_of(task: Task, job: Int) -> Int { release_of(task, job) + task.deadline }

// The spec's own account of when a job is due, for claims.
pub spec fn due(task: Task, job: Int) -> Int { job * task.period - task.period + task.deadline }

pub type Progress {
  pub readonly task: Task,
  pub readonly now: Int = 0,

  // The oldest job that hasn't finished, which may not be released yet. The next four fields are
  // about that job.
  pub readonly job: Int = 1,
  pub readonly work_left: Int,
  pub readonly owed: Int = 0,  // ticks of migration cost
  pub readonly last_processor: Processor? = none,
  pub readonly is_running: Bool = false,

  // The oldest unfinished job whose deadline is still to come.
  pub readonly at_risk: Int = 1,
}
  claim 1 <= @job <= @at_risk and 1 <= @work_left <= @task.execution_time and @owed >= 0
  claim @now < due(@task, @at_risk)
  claim @at_risk == @job or due(@task, @at_risk - 1) <= @now

  // These keep its numbers far from overflowing.
  claim 0 <= @now <= max_run_ticks and (@job - 2) * @task.period <= @now
  claim not @is_running or (@job - 1) * @task.period <= @now

pub fn Progress.new(task: Task) -> Progress { Progress { task, work_left: task.execution_time } }

// A task's oldest unfinished job, with no mention of which job or tick it is. Its `age` is the time
// since its release, and is negative if that's still to come. At a multiple of the period, the age
// is the period times the number of earlier jobs that are unfinished.
pub data TaskState {
  age: Int,
  work_left: Int,
  owed: Int = 0,
  last_processor: Processor? = none,
  is_running: Bool = false,
}

pub fn Progress.state(self) -> TaskState {
  TaskState {
    age: @now - release_of(@task, @job),
    work_left: @work_left,
    owed: @owed,
    last_processor: @last_processor,
    is_running: @is_running,
  }
}

pub fn Progress.is_ready(self) -> Bool {
  claim result == (@now >= (@job - 1) * @task.period)

  release_of(@task, @job) <= @now
}

pub fn Progress.deadline(self) -> Int {
  claim result == due(@task, @job)

  deadline_of(@task, @job)
}

// Puts the job on a processor. If that's a migration, it returns the processor that the job left.
pub fn Progress.run_on(edit self, processor: Processor, cost: MigrationCost) -> Processor? {
  proved require (@job - 1) * @task.period <= @now

  claim result == if old @last_processor == processor { none } else { old @last_processor }
  claim @owed == old @owed + if result is none { 0 } else { cost }
  claim @is_running and @last_processor == processor

  moved_from = if @last_processor == processor { none } else { @last_processor }
  if moved_from is not none { @owed += cost }
  @last_processor = processor
  @is_running = true
  moved_from
}

pub fn Progress.stop(edit self) { @is_running = false }

// Returns the next time that the job is released, has paid or finishes, or that a deadline passes.
pub fn Progress.next_event(self) -> Int {
  claim result == @next_event_time() and result > @now

  next_deadline = deadline_of(@task, @at_risk)
  if @is_running {
    return min(next_deadline, @now + if @owed > 0 { @owed } else { @work_left })
  }

  if @is_ready() { next_deadline } else { release_of(@task, @job) }
}

pub spec fn Progress.next_event_time(self) -> Int {
  release = (@job - 1) * @task.period
  if @is_running {
    min(due(@task, @at_risk), @now + if @owed > 0 { @owed } else { @work_left })
  } else if release > @now {
    release
  } else {
    due(@task, @at_risk)
  }
}

pub spec fn Progress.work_left_of(self, job: Int) -> Int {
  if job < @job { 0 } else if job == @job { @work_left } else { @task.execution_time }
}

// A job whose deadline has just passed, and the work that it still had to do.
pub data LateJob { job: Int, work_left: Ticks }

// Lets time pass, up to the next event at most. Returns the job that misses its deadline then.
pub fn Progress.advance_to(edit self, time: Int) -> LateJob? {
  proved require @now < time <= @next_event_time() and time <= max_run_ticks

  claim @now == time and @task == old @task

  // A job only gets work done while it runs and owes nothing, and nothing that it owes is forgiven.
  claim if not old @is_running or old @owed > 0 {
    @job == old @job and @work_left == old @work_left
  }

  claim @owed
    == if old @is_running and old @owed > 0 { old @owed - (time - old @now) } else { old @owed }

  // Otherwise it does one tick of work in each tick.
  claim if old @is_running and old @owed == 0 {
    (@job - old @job) * @task.execution_time + old @work_left - @work_left == time - old @now
  }

  // A job is reported exactly if it's unfinished and its deadline has just passed.
  claim every job: Int {
    (result is some(late) and late.job == job)
      == (job >= @job and old @now < due(@task, job) <= time)
  }

  claim if result is some(late) {
    due(@task, late.job) == time and late.work_left == @work_left_of(late.job)
  }

  // No deadline of a job that was unfinished is passed over, even if the job finishes at `time`.
  claim every job: Int { job < old @job or not (old @now < due(@task, job) < time) }

  if @is_running and @owed > 0 {
    @owed -= time - @now
  } else if @is_running {
    @work_left -= time - @now
  }

  @now = time
  if @work_left == 0 {
    @job += 1
    @work_left = @task.execution_time
    @last_processor = none
    @is_running = false
    @at_risk = max(@at_risk, @job)
  }

  late_job = @at_risk
  if deadline_of(@task, late_job) > time { return none }
  @at_risk += 1
  LateJob {
    job: late_job,
    work_left: if late_job == @job { @work_left } else { @task.execution_time },
  }
}
