// Adds up a run's statistics, a span at a time.
part proofs/summary_terms

import json { Json }
import ./pacing { Pacer }
import ./progress { TaskState, release_of }
import ./proofs/schedule { misses_in }
import ./simulation { Setup, Simulation, Span, finishes_late }
import ./task_set { Task }

// The worst times count the jobs that finished, and the oldest one that didn't if it has missed its
// deadline. They're none if no job counts.
pub data TaskSummary {
  task: Int,
  jobs_released: Int,
  jobs_finished: Int = 0,
  misses: Int = 0,
  preemptions: Int = 0,
  migrations: Int = 0,
  worst_response_time: Int? = none,
  worst_tardiness: Int? = none,
}

// Every tick of every processor counts once, as work, migration or idle.
pub data Summary {
  jobs_released: Int,
  jobs_finished: Int = 0,
  misses: Int = 0,
  first_miss_tick: Int? = none,
  preemptions: Int = 0,
  migrations: Int = 0,
  work_ticks: Int = 0,
  migration_ticks: Int = 0,
  idle_ticks: Int = 0,
  tasks: List<TaskSummary>,
}

pub TaskSummary is Json { writes_null = true }

pub Summary is Json {
  is_saved = true
  writes_null = true
}

// This holds up its core until it's done, so it's only for a small run.
pub fn summarize(setup: Setup) -> Summary {
  claim result.is_for_whole_run(setup)

  add_up(setup, () => {})
}

// This lets other tasks run as it goes, and fails if it's canceled.
pub fn summarize_paced(setup: Setup) -> Summary {
  claim if succeeds { result.is_for_whole_run(setup) }

  var pacer = Pacer(setup)
  add_up(setup, () => pacer.pace())
}

fn add_up<E>(setup: Setup, pace: fn() fails E) -> Summary fails E {
  claim if succeeds { result.is_for_whole_run(setup) }

  var summary = Summary(setup), simulation = Simulation(setup)
  while simulation.next() is some(span) {
    invariant summary.keeps_up_with(simulation)

    pace()
    spec before = summary
    summary.add(setup, span)
    proof still_adds_up(before, summary, setup, simulation.spans)
  }

  summary.add_unfinished(setup, simulation.state())
  summary
}

// Returns the summary that the run's first span is added to.
fn Summary.new(setup: Setup) -> Summary {
  claim result.adds_up(setup, []) and every task in result.tasks { not task.looks_late() }

  tasks = List.filled_by(setup.tasks.size, index => TaskSummary {
    task: index + 1,
    jobs_released: setup.ticks.ceil_div(setup.tasks[index].period),
  })

  Summary { jobs_released: tasks.sum(task => task.jobs_released), tasks }
}

fn Summary.add(edit self, setup: Setup, span: Span) {
  claim @is_sum_of(old self, setup, span)

  length = span.end - span.start
  @idle_ticks += (setup.processors - span.turns.size) * length
  for at, turn in span.turns {
    invariant @work_ticks + @migration_ticks == old @work_ticks + old @migration_ticks + at * length

    if turn.is_paying { @migration_ticks += length } else { @work_ticks += length }
    if turn.moved_from is not none {
      @migrations += 1
      @tasks[turn.id.task - 1].migrations += 1
    }
  }

  for id in span.preempted {
    @preemptions += 1
    @tasks[id.task - 1].preemptions += 1
  }

  for miss in span.misses {
    @misses += 1
    @tasks[miss.id.task - 1].misses += 1
    if @first_miss_tick is none { @first_miss_tick = miss.tick }
  }

  for id in span.finished {
    @jobs_finished += 1
    @tasks[id.task - 1].jobs_finished += 1
    task = setup.tasks[id.task - 1]
    @tasks[id.task - 1].add_response(task, span.end - release_of(task, id.job))
  }
}

// Call this at the run's end. It takes each late job to finish as early as it could.
fn Summary.add_unfinished(edit self, setup: Setup, state: [TaskState]) {
  proved require state.size == @tasks.size == setup.tasks.size
  proved require every job in state { job.work_left > 0 and job.owed >= 0 }

  claim identical(self, Summary { ..old self, tasks: @tasks }) and @tasks.size == state.size
  claim every i, task in @tasks {
    task.misses == (old @tasks)[i].misses
      and task.looks_late()
        == ((old @tasks)[i].looks_late() or state[i].age >= setup.tasks[i].deadline)
  }

  for index, job in state {
    task = setup.tasks[index]
    if job.age >= task.deadline {
      @tasks[index].add_response(task, job.age + job.owed + job.work_left)
    }
  }
}

fn TaskSummary.add_response(edit self, task: Task, response_time: Int) {
  tardiness = max(response_time - task.deadline, 0)
  @worst_response_time = max(response_time, @worst_response_time else response_time)
  @worst_tardiness = max(tardiness, @worst_tardiness else tardiness)
}
