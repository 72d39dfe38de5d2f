// Adds up a run's statistics, a span at a time.
import json { Json }
import ./progress { deadline_of, release_of }
import ./simulation { Setup, Simulation, Span }

// The worst times are those of the jobs that finished, and are none if no job did.
pub data TaskSummary {
  task: Int,
  jobs_released: Int,
  jobs_finished: Int = 0,
  misses: Int = 0,
  preemptions: Int = 0,
  migrations: Int = 0,
  worst_response_time: Int? = none,
  worst_tardiness: Int? = none,
}

// Every tick of every processor counts once, as work, migration or idle.
pub data Summary {
  jobs_released: Int,
  jobs_finished: Int = 0,
  misses: Int = 0,
  first_miss_tick: Int? = none,
  preemptions: Int = 0,
  migrations: Int = 0,
  work_ticks: Int = 0,
  migration_ticks: Int = 0,
  idle_ticks: Int = 0,
  tasks: List<TaskSummary>,
}

pub TaskSummary is Json { writes_null = true }

pub Summary is Json {
  is_saved = true
  writes_null = true
}

// Returns the summary that the run's first span is added to.
pub fn Summary.new(setup: Setup) -> Summary {
  tasks = List.filled_by(setup.tasks.size, index => TaskSummary {
    task: index + 1,
    jobs_released: setup.ticks.ceil_div(setup.tasks[index].period),
  })

  Summary { jobs_released: tasks.sum(task => task.jobs_released), tasks }
}

pub fn Summary.add(edit self, setup: Setup, span: Span) {
  length = span.end - span.start
  @idle_ticks += (setup.processors - span.turns.size) * length
  for turn in span.turns {
    if turn.is_paying { @migration_ticks += length } else { @work_ticks += length }
    if turn.moved_from is not none {
      @migrations += 1
      @tasks[turn.id.task - 1].migrations += 1
    }
  }

  for id in span.preempted {
    @preemptions += 1
    @tasks[id.task - 1].preemptions += 1
  }

  for miss in span.misses {
    @misses += 1
    @tasks[miss.id.task - 1].misses += 1
    if @first_miss_tick is none { @first_miss_tick = miss.tick }
  }

  for id in span.finished {
    @jobs_finished += 1
    task = setup.tasks[id.task - 1]
    response_time = span.end - release_of(task, id.job)
    @tasks[id.task - 1].add_finished(response_time, max(span.end - deadline_of(task, id.job), 0))
  }
}

fn TaskSummary.add_finished(edit self, response_time: Int, tardiness: Int) {
  @jobs_finished += 1
  @worst_response_time = max(response_time, @worst_response_time else response_time)
  @worst_tardiness = max(tardiness, @worst_tardiness else tardiness)
}

pub fn summarize(setup: Setup) -> Summary {
  var summary = Summary(setup)
  for span in Simulation(setup) { summary.add(setup, span) }
  summary
}
