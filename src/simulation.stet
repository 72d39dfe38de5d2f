// Runs a task set under global EDF. It jumps from one event to the next, so its time depends on the
// number of jobs and not of ticks, and its memory on neither.
part proofs/simulation_terms

import ./dispatch { ProcessorCount, has_prior_right, outranks }
import ./progress { MigrationCost, Processor, Progress, TaskState, due }
import ./proofs/every_run
import ./proofs/run_states
import ./proofs/schedule
import ./task_set { RunTicks, Tasks, Ticks }

// All that a schedule depends on.
pub data Setup {
  tasks: Tasks,
  processors: ProcessorCount,
  migration_cost: MigrationCost,
  ticks: RunTicks,
}

pub data JobId { task: Int, job: Int }

// A job's time on a processor. While it `is_paying` for a migration, it gets no work done.
pub data Turn { id: JobId, processor: Processor, moved_from: Processor?, is_paying: Bool }

pub data Miss { id: JobId, tick: Int, work_left: Ticks }

// The ticks from `start` up to `end`, which are all alike. Preemptions and migrations happen at
// `start`, and jobs finish or miss their deadlines at `end`. Each list is in order of task id.
pub data Span {
  start: Int,
  end: Int,
  turns: List<Turn>,
  preempted: List<JobId>,
  finished: List<JobId>,
  misses: List<Miss>,
}

// Only claims can read `setup` and `spans`, which is all that `next` has returned. They take no
// memory.
pub type Simulation {
  machine: Machine,
  pub readonly setup: ProofOnly<Setup>,
  pub readonly spans: ProofOnly<List<Span>> = proof_only([]),
}
  claim schedule.is_schedule(@setup, @spans)
  claim @machine.is_after(@setup, @spans)

pub fn Simulation.new(setup: Setup) -> Simulation {
  claim result.setup == setup and result.spans.is_empty()
  claim every i in 0..setup.tasks.size { not result.is_late(i) }

  machine = Machine {
    tasks: setup.tasks.map(task => Progress(task)),
    processors: setup.processors,
    migration_cost: setup.migration_cost,
    ticks: setup.ticks,
  }

  Simulation { machine, setup: proof_only(setup) }
}

pub Simulation is Iterator {
  fn next(edit self) -> Span? {
    claim never panics except [Progress.run_on, Progress.next_event]
    claim terminates

    claim @setup == old @setup
    claim (result is none) == (schedule.end_of(old @spans) == @setup.ticks)
    claim @spans == if result is some(span) { old @spans + [span] } else { old @spans }
    claim @follows_late_jobs(old self, result)

    @next_by(@machine.ticks)
  }
}

pub fn Simulation.now(self) -> Int {
  claim result == schedule.end_of(@spans) and 0 <= result <= @setup.ticks

  @machine.now
}

// Returns all that the rest of the schedule depends on, besides the setup.
pub fn Simulation.state(self) -> List<TaskState> {
  claim every_run.has_state_at(@setup, schedule.end_of(@spans), result)
  claim result.size == @setup.tasks.size and every i, job in result {
    job.work_left > 0 and job.owed >= 0 and @is_late(i) == (job.age >= @setup.tasks[i].deadline)
  }

  state = @machine.tasks.map(task => task.state())
  prove every i in 0..state.size {
    every_run.is_same_task_state(run_states.last_state(@setup, @spans)[i], state[i])
  } by {
    has_the_same_state(@setup, @spans, @machine.tasks, i)
  }

  proof every_run.share_a_state(@setup, @spans, state)
  state
}

// Returns the next span, which ends by `tick`, or none once that or the run's end has come.
pub fn Simulation.next_by(edit self, tick: Int) -> Span? {
  // Those two add to what a job owes, which only the limit on a run's size keeps within an Int.
  claim never panics except [Progress.run_on, Progress.next_event]
  claim terminates

  claim @setup == old @setup
  claim (result is none) == (schedule.end_of(old @spans) >= min(tick, @setup.ticks))
  claim if result is some(span) { span.end <= tick }
  claim @spans == if result is some(span) { old @spans + [span] } else { old @spans }
  claim @follows_late_jobs(old self, result)

  until = min(tick, @machine.ticks)
  if @machine.now >= until { return none }
  spec before = @machine.tasks
  span = @machine.step(until)
  prove schedule.shares_processors(@setup, span)
  prove schedule.runs_earliest_deadlines(@setup, @spans, span)
  proof placed_by_the_rules(@setup, @spans, before, span)
  prove schedule.charges_migrations(@setup, @spans, span)
  prove every id: JobId {
    if schedule.work_left(@setup, @spans, id) > schedule.work_in(span, id)
        and span.start < schedule.deadline(@setup, id) <= span.end {
      schedule.is_job(@setup, id)
        and id.job >= @machine.tasks[id.task - 1].job
        and has_miss(span.misses, id.task - 1, id.job)
    }
  }

  prove schedule.reports_misses(@setup, @spans, span)
  @spans = proof_only(@spans + [span])
  span
}

type Machine {
  tasks: List<Progress>,
  processors: ProcessorCount,
  migration_cost: MigrationCost,
  ticks: RunTicks,
  now: Int = 0,
}
  claim every task in @tasks { task.now == @now }
  claim dispatch.have_run_within(@tasks, @processors)

fn Machine.step(edit self, until: Int) -> Span {
  proved require @now < until <= @ticks

  // Each span begins where the last ended, so every tick is in just one.
  claim result.start == old @now < @now == result.end and @now <= until

  // The setup stays as it was.
  claim @processors == old @processors
    and @migration_cost == old @migration_cost
    and @ticks == old @ticks
  claim @tasks.size == (old @tasks).size
    and every i, task in @tasks { task.task == (old @tasks)[i].task }

  // No more jobs run than there are processors, and each has exactly one, to itself.
  claim result.turns.size <= @processors
    and every turn in result.turns { turn.processor <= @processors }
  claim every a in 0..result.turns.size, b in 0..a {
    result.turns[b].id.task < result.turns[a].id.task
      and result.turns[b].processor != result.turns[a].processor
  }

  // Only ready jobs run.
  claim every turn in result.turns {
    1 <= turn.id.task <= @tasks.size
      and turn.id.job == (old @tasks)[turn.id.task - 1].job
      and is_released((old @tasks)[turn.id.task - 1], result.start)
  }

  // If a job is ready in any of these ticks and waits, every processor has one that outranks it.
  claim every i, task in old @tasks {
    if is_released(task, result.end - 1) and not has_turn(result.turns, i) {
      result.turns.size == @processors
        and every turn in result.turns { outranks(old @tasks, turn.id.task - 1, i) }
    }
  }

  // A job that runs is charged if it moves, and pays before it works. One that doesn't is
  // unchanged.
  claim every turn in result.turns {
    is_charged(
      (old @tasks)[turn.id.task - 1],
      turn,
      @migration_cost,
      result.end - result.start,
      @tasks[turn.id.task - 1],
    )
  }

  claim every i, task in @tasks {
    has_turn(result.turns, i) or (has_stood_still((old @tasks)[i], task) and not task.is_running)
  }

  // A job only moves if its last processor stays with one that has a prior right to it, and one
  // that doesn't stay gets the lowest that's left.
  claim every turn in result.turns { is_placed(old @tasks, result.turns, turn) }

  // A job is reported, once, exactly if its deadline passes in this span and it's then unfinished.
  claim every i, task in @tasks {
    every job: Int {
      has_miss(result.misses, i, job)
        == (job >= task.job and result.start < due(task.task, job) <= result.end)
    }
  }

  claim every a in 0..result.misses.size, b in 0..a {
    result.misses[b].id.task < result.misses[a].id.task
  }

  claim every miss in result.misses {
    1 <= miss.id.task <= @tasks.size
      and miss.tick == result.end
      and miss.tick == due(@tasks[miss.id.task - 1].task, miss.id.job)
      and miss.work_left == @tasks[miss.id.task - 1].work_left_of(miss.id.job)
  }

  // A span ends at any unfinished job's deadline, so a job can't finish late unnoticed.
  claim every task in old @tasks { has_no_deadline_before(task, result.end) }
  claim are_finished(result.finished, @tasks, old @tasks, @tasks.size)

  start = @now
  assigned = dispatch.assign(@tasks, @processors)
  (turns, preempted) = switch_jobs(edit @tasks, assigned, @migration_cost)
  end = next_event(@tasks, until)
  (finished, misses) = advance_all(edit @tasks, end)
  @now = end
  Span { start, end, turns, preempted, finished, misses }
}

// Returns the jobs that now run, and those that were preempted.
fn switch_jobs(
  edit tasks: [Progress],
  assigned: [Processor?],
  cost: MigrationCost,
) -> (List<Turn>, List<JobId>) {
  proved require assigned.size == tasks.size
  proved require every i, given in assigned { given is none or is_released(tasks[i], tasks[i].now) }

  claim every i, task in tasks { is_switched((old tasks)[i], assigned[i], cost, task) }
  claim are_turns(result.0, old tasks, assigned, cost)

  var turns = List<Turn>(), preempted = List<JobId>()
  for index, edit task in tasks {
    id = JobId { task: index + 1, job: task.job }
    if assigned[index] is some(processor) {
      moved_from = task.run_on(processor, cost)
      turns.push(Turn { id, processor, moved_from, is_paying: task.owed > 0 })
    } else if task.is_running {
      task.stop()
      preempted.push(id)
    }
  }

  (turns, preempted)
}

fn next_event(tasks: [Progress], until: Int) -> Int {
  claim result <= until and every task in tasks { result <= task.next_event_time() }
  claim result == until or any task in tasks { result > task.now }

  var earliest = until
  for task in tasks { earliest = min(earliest, task.next_event()) }
  earliest
}

// Returns the jobs that finish at `time`, and those that miss their deadlines then.
fn advance_all(edit tasks: [Progress], time: Int) -> (List<JobId>, List<Miss>) {
  proved require every task in tasks { task.now < time <= task.next_event_time() }
  proved require time <= task_set.max_run_ticks

  claim every i, task in tasks { is_advanced((old tasks)[i], time, task) }
  claim are_finished(result.0, tasks, old tasks, tasks.size)
  claim are_misses(result.1, tasks, old tasks, tasks.size, time)

  var finished = List<JobId>(), misses = List<Miss>()
  for index, edit task in tasks {
    invariant every i in 0..index { is_advanced((old tasks)[i], time, tasks[i]) }

    job = task.job
    if task.advance_to(time) is some(late) {
      id = JobId { task: index + 1, job: late.job }
      misses.push(Miss { id, tick: time, work_left: late.work_left })
    }

    if task.job != job { finished.push(JobId { task: index + 1, job }) }
  }

  (finished, misses)
}
