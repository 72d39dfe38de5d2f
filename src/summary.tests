import ./model { SmallRun }
import ./samples { Times, migrating, tasks_of }

test "a summary has the model's totals" (run: SmallRun) {
  expect summarize(run.setup()) == model.summary_of(run.setup())
}

test "a summary has the model's totals where jobs often migrate" {
  for setup in model.busy_runs() {
    expected = model.summary_of(setup)
    expect summarize(setup) == expected and summarize_paced(setup) == expected
  }
}

// ## Worst times

// Goes through the run's summary at each length, up to its own.
fn expect_sound_worst_times(setup: Setup) {
  var shorter = Summary(setup)
  for ticks in 1..=setup.ticks {
    longer = summarize(Setup { ..setup, ticks })
    for i, task in longer.tasks {
      expect ((task.worst_tardiness else 0) > 0) == (task.misses > 0)
      expect ((task.worst_response_time else 0) > setup.tasks[i].deadline) == (task.misses > 0)

      before = shorter.tasks[i]
      expect (task.worst_tardiness else -1) >= (before.worst_tardiness else -1)
      expect (task.worst_response_time else -1) >= (before.worst_response_time else -1)
    }

    shorter = longer
  }
}

test "a task looks late exactly if it missed, and a longer run never lowers its worst times" (
  run: SmallRun,
) {
  expect_sound_worst_times(run.setup())
}

test "where jobs often migrate, a task looks late exactly if it missed, and no worst time falls" {
  for setup in model.busy_runs().first_items(60) { expect_sound_worst_times(setup) }
}

// Returns each task's misses, jobs finished, worst response time and worst tardiness.
fn figures_of(
  times: [Times],
  ticks: Int,
  processors: Int = 1,
  cost: Int = 0,
) -> List<(Int, Int, Int?, Int?)> {
  setup = Setup { tasks: tasks_of(times), processors, migration_cost: cost, ticks }
  summarize(setup).tasks.map(task => {
    (task.misses, task.jobs_finished, task.worst_response_time, task.worst_tardiness)
  })
}

test "an unfinished job counts toward the worst times once it has missed its deadline" {
  tasks = [(20, 9, 20), (10, 6, 10)]
  expect figures_of(tasks, 20) == [(0, 1, 15, 0), (1, 1, 11, 1)]
  expect figures_of(tasks, 19)[1] == (0, 1, 6, 0)
}

test "only the oldest job of a backlog counts toward the worst times" {
  expect figures_of([(1, 2, 1)], 10) == [(10, 5, 7, 6)]
  expect figures_of([(1, 2, 1)], 11) == [(11, 5, 7, 6)]
}

test "a late job has its migration to pay for before it can finish" {
  expect figures_of(migrating, 7, processors: 2, cost: 4)[2] == (0, 0, none, none)
  expect figures_of(migrating, 8, processors: 2, cost: 4)[2] == (1, 0, 11, 3)
  expect figures_of(migrating, 20, processors: 2, cost: 4)[2] == (1, 1, 11, 3)
}
