import ./dispatch { ProcessorCount }
import ./task_set { Task, Tasks, max_run_ticks }

test "the longest run that's accepted is within the size, and one more tick isn't" (setup: Setup) {
  ticks = longest_accepted(setup)
  expect ticks <= setup.ticks and is_within(Setup { ..setup, ticks }, max_size)
  expect ticks == setup.ticks or not is_within(Setup { ..setup, ticks: ticks + 1 }, max_size)
}

fn longest(tasks: Tasks, processors: ProcessorCount) -> Int {
  longest_accepted(Setup { tasks, processors, migration_cost: 0, ticks: max_run_ticks })
}

test "more processors make the longest run that's accepted shorter" {
  tasks = List.filled(3, Task { period: 2, execution_time: 1, deadline: 1 })
  expect longest(tasks, 2) == 13_333_332 and longest(tasks, 3) == 11_111_110
  expect longest(List.filled(1_000, Task { period: 1, execution_time: 1, deadline: 1 }), 256) == 79
}
