import ./model { Job, SmallRun }

fn summary_of_task(task: Int, history: model.History) -> TaskSummary {
  jobs = history.jobs.filter(job => job.id.task == task)
  TaskSummary {
    task,
    jobs_released: jobs.size,
    jobs_finished: jobs.count(job => job.work_left == 0),
    misses: history.misses.count(miss => miss.id.task == task),
    preemptions: jobs.sum(job => job.preemptions),
    migrations: jobs.sum(job => job.migrations),
    worst_response_time: jobs.filter_map(job => (try job.finished_at) - job.release).max(),
    worst_tardiness: jobs.filter_map(job => max((try job.finished_at) - job.deadline, 0)).max(),
  }
}

fn expect_same_as_model(setup: Setup) {
  history = model.history_of(setup)
  expect summarize(setup) == Summary {
    jobs_released: history.jobs.size,
    jobs_finished: history.jobs.count(job => job.work_left == 0),
    misses: history.misses.size,
    first_miss_tick: history.misses.map(miss => miss.tick).min(),
    preemptions: history.jobs.sum(job => job.preemptions),
    migrations: history.jobs.sum(job => job.migrations),
    work_ticks: history.ticks.sum(turns => turns.count(turn => not turn.is_paying)),
    migration_ticks: history.ticks.sum(turns => turns.count(turn => turn.is_paying)),
    idle_ticks: history.ticks.sum(turns => setup.processors - turns.size),
    tasks: List.filled_by(setup.tasks.size, index => summary_of_task(index + 1, history)),
  }
}

test "a summary has the model's totals" (run: SmallRun) { expect_same_as_model(run.setup()) }

test "so has that of a set whose jobs often migrate" {
  for setup in model.busy_runs() { expect_same_as_model(setup) }
}
