import random
import ./model { SmallRun }
import ./samples { dhall, migrating, tasks_of }
import ./task_set { Task }

fn task(period: Ticks, execution_time: Ticks, deadline: Ticks? = none) -> Task {
  Task { period, execution_time, deadline: deadline else period }
}

fn misses_of(setup: Setup) -> List<Miss> {
  Simulation(setup).list().flat_map(span => copy span.misses)
}

fn expect_same_as_model(setup: Setup) {
  var ticks = List<List<Turn>>()
  for span in Simulation(setup) {
    expect span.start == ticks.size
    ticks.push(span.turns)
    for _ in span.start + 1..span.end {
      ticks.push(span.turns.map(turn => Turn { ..turn, moved_from: none }))
    }
  }

  history = model.history_of(setup)
  expect ticks == history.ticks
  expect misses_of(setup) == history.misses
}

test "every tick and every miss is as in the model" (run: SmallRun) {
  expect_same_as_model(run.setup())
}

test "every tick and every miss is as in the model where jobs often migrate" {
  var migrations = 0
  for setup in model.busy_runs() {
    expect_same_as_model(setup)
    migrations += model.history_of(setup).jobs.sum(job => job.migrations)
  }

  expect migrations > 1_000
}

test "stopping at each tick changes nothing" {
  for setup in model.busy_runs().first_items(50) {
    var simulation = Simulation(setup)
    history = model.history_of(setup)
    for tick in 1..=setup.ticks {
      span = simulation.next_by(tick) else panic("the run has this tick")
      expect simulation.now() == tick and simulation.next_by(tick) is none
      expect span.turns == history.ticks[tick - 1]
      expect span.misses == history.misses.filter(miss => miss.tick == tick)
    }

    expect simulation.next_by(setup.ticks + 1) is none
  }
}

test "the state has each task's oldest unfinished job" {
  // Task 3 was preempted on P1 at tick 4, and has paid half of the cost of moving to P2.
  tasks = tasks_of(migrating)
  var simulation = Simulation(Setup { tasks, processors: 2, migration_cost: 2, ticks: 20 })
  while simulation.next_by(6) is not none {}
  expect simulation.state() == [
    TaskState { age: -2, work_left: 2 },
    TaskState { age: -14, work_left: 5 },
    TaskState { age: 6, work_left: 2, owed: 1, last_processor: 2, is_running: true },
  ]
}

test "Dhall's effect: two light tasks make a heavy one miss" {
  tasks = tasks_of(dhall)
  expect misses_of(Setup { tasks, processors: 2, migration_cost: 0, ticks: 11 })
    == [Miss { id: JobId { task: 3, job: 1 }, tick: 11, work_left: 1 }]
}

// Goossens, Funk and Baruah showed that no deadline is missed if U <= m - (m - 1) * (the largest
// task's U). On one processor, that's Liu and Layland's bound.
test "a set that's within the textbook bound misses nothing" {
  periods = [2, 3, 4, 5, 6, 10, 12, 15, 20, 30, 60]
  var rng = random.new(2)
  for _ in 0..300 {
    processors = 1 + rng.below(4)
    var tasks = List<Task>(), total = 0, largest = 0  // in sixtieths
    for _ in 0..30 {
      period = periods[rng.below(periods.size)]
      next = task(period, 1 + rng.below(period))
      share = next.execution_time * 60 / period
      if total + share > 60 * processors - (processors - 1) * max(largest, share) { continue }
      tasks.push(next)
      total += share
      largest = max(largest, share)
    }

    expect misses_of(Setup { tasks, processors, migration_cost: 0, ticks: 120 }).is_empty()
  }
}

test "the longest run takes no longer than its jobs do" {
  tasks = [task(1_000_000_000, 1_000_000_000, 999_999_999)]
  ticks = task_set.max_run_ticks
  misses = misses_of(Setup { tasks, processors: 256, migration_cost: 1_000_000_000, ticks })
  expect misses.size == 10_000 and misses.last()?.tick == ticks - 1
}
