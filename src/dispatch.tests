import ./task_set { Task, Ticks }

fn due_at(deadline: Ticks) -> Progress {
  Progress(Task { period: 100, execution_time: 1, deadline })
}

fn running(deadline: Ticks, processor: Processor) -> Progress {
  var task = due_at(deadline)
  _ = task.run_on(processor, 0)
  task
}

fn preempted(deadline: Ticks, processor: Processor) -> Progress {
  var task = running(deadline, processor)
  task.stop()
  task
}

test "the earliest deadlines run, and a tie goes to the lower id" {
  expect assign([due_at(9), due_at(7), due_at(9), due_at(3)], 3) == [3, 2, none, 1]
}

test "a task with no job released doesn't run" {
  var finished = running(1, 1)
  _ = finished.advance_to(1)
  expect assign([finished, due_at(500)], 2) == [none, 1]
}

test "a tie preempts a running job with a higher id" {
  expect assign([due_at(5), running(5, 1)], 1) == [1, none]
}

test "a running job keeps its processor, even from an earlier one that last ran there" {
  expect assign([preempted(3, 1), running(9, 1)], 2) == [2, 1]
}

test "a job resumes where it last ran, ahead of a new one" {
  expect assign([due_at(3), preempted(9, 1)], 2) == [2, 1]
}

test "of two jobs that last ran on a processor, the earlier gets it" {
  expect assign([preempted(9, 2), preempted(3, 2)], 2) == [1, 2]
}
