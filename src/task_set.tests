import ./samples { Times, tasks_of }

fn task(period: Ticks, execution_time: Ticks = 1) -> Task {
  Task { period, execution_time, deadline: period }
}

test "utilization is summed exactly" {
  expect utilization([task(3), task(3), task(3)]).text() == "1.000000"
  expect utilization([task(4, 3), task(10, 7)]).text() == "1.450000"
}

test "a set that's barely overloaded is over 1" {
  expect utilization([task(1_000_000_000, 999_999_999), task(999_999_999)]).text() == "1.000001"
}

test "the heaviest set has a utilization" {
  heaviest = List.filled(max_tasks, task(1, 1_000_000_000))
  expect utilization(heaviest).text() == "1000000000000.000000"
}

type Period = Int where 1 <= it <= 20

test "a hyperperiod ends when all of the tasks next release together" (
  a: Period,
  b: Period,
  c: Period,
) {
  var tick = 1
  while tick % a != 0 or tick % b != 0 or tick % c != 0 { tick += 1 }
  expect hyperperiod([task(a), task(b), task(c)]) == tick
}

test "a hyperperiod that's longer than any run is none" {
  expect hyperperiod([task(1_000_000_000), task(9_999)]) == 9_999_000_000_000
  expect hyperperiod([task(1_000_000_000), task(10_001)]) is none
  expect hyperperiod([task(1_000_000_000), task(9_999), task(999_999_937)]) is none
}

test "a job that would be released as the run ends isn't counted" {
  expect job_count([task(4), task(6)], 12) == 5
  expect job_count([task(4), task(6)], 13) == 7
}

test "a set is overloaded if it needs more than all of the processors, or a task more than one" {
  expect not is_overloaded(List.filled(6, task(3)), 2)
  expect is_overloaded(List.filled(6, task(3)) + [task(1_000_000_000)], 2)
  expect not is_overloaded([task(2, 2)], 1) and is_overloaded([task(2, 3)], 256)
}

test "a set that's exactly on the bound is within it, and one that's barely over isn't" {
  expect is_within_bound(List.filled(5, task(3)), 2)
  expect not is_within_bound(List.filled(5, task(3)) + [task(1_000_000_000)], 2)

  // These two are off by about 10^-18, which a float would lose.
  expect is_within_bound([task(999_999_999, 999_999_998), task(1_000_000_000)], 1)
  expect not is_within_bound([task(1_000_000_000, 999_999_999), task(999_999_999)], 1)
}

test "the densest set is outside the bound" {
  expect not is_within_bound(List.filled(max_tasks, task(1, 1_000_000_000)), 256)
}

type Short = Int where 1 <= it <= 6
type ShortTasks = List<(Period, Short, Period)> where 1 <= it.size <= 5

test "the bound is as it's worked by hand" (rows: ShortTasks, m: Short) {
  one = 232_792_560  // Every Period divides this.
  densities = rows.map(((period, time, deadline)) => time * one / min(period, deadline))
  largest = densities.max() else panic("a set has a task")
  tasks = tasks_of(rows.map(row => Times(row)))
  expect is_within_bound(tasks, m) == (densities.sum() <= m * one - (m - 1) * largest)
}
