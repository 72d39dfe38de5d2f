test "a job that finishes at its deadline is on time" {
  var progress = Progress(Task { period: 5, execution_time: 3, deadline: 3 })
  expect progress.run_on(1, 0) is none and progress.next_event() == 3
  expect progress.advance_to(3) is none
  expect progress.job == 2 and not progress.is_ready() and progress.next_event() == 5
}

test "a late job is reported once and runs on, and so is the one that waits behind it" {
  var progress = Progress(Task { period: 2, execution_time: 5, deadline: 2 })
  _ = progress.run_on(1, 0)
  expect progress.advance_to(2) == LateJob { job: 1, work_left: 3 }
  expect progress.advance_to(3) is none
  expect progress.advance_to(4) == LateJob { job: 2, work_left: 5 }
  expect progress.advance_to(5) is none and progress.job == 2
}

test "a job that moves again before it has paid owes for both moves" {
  var progress = Progress(Task { period: 99, execution_time: 5, deadline: 99 })
  _ = progress.run_on(1, 3)
  _ = progress.advance_to(1)
  expect progress.run_on(2, 3) == 1
  _ = progress.advance_to(2)
  progress.stop()
  _ = progress.advance_to(10)
  expect progress.run_on(2, 3) is none and progress.owed == 2
  expect progress.run_on(1, 3) == 2 and progress.next_event() == 15
  _ = progress.advance_to(15)
  expect progress.owed == 0 and progress.work_left == 4
}

test "a task's next job starts anywhere for free" {
  var progress = Progress(Task { period: 1, execution_time: 1, deadline: 1 })
  _ = progress.run_on(1, 3)
  _ = progress.advance_to(1)
  expect progress.run_on(2, 3) is none and progress.owed == 0
}
