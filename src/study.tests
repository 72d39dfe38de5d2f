// Each task is its period, its execution time and its deadline.
import ./task_set { Task, max_run_ticks }

fn rows_of(
  times: [(Int, Int, Int)],
  from: Int,
  to: Int,
  cost: Int = 0,
  max_ticks: Int = max_run_ticks,
) -> List<StudyRow> {
  study = Study {
    id: 1,
    task_set_id: 1,
    migration_cost: cost,
    min_processors: from,
    max_processors: to,
    max_ticks,
  }

  study.rows(times.map(((period, execution_time, deadline)) => {
    Task { period, execution_time, deadline }
  }))
}

fn shown(rows: [StudyRow]) -> Text {
  texts: List<Text> = rows.map(row => {
    from: Text = if row.repeats_from is some(tick) { "{tick}" } else { "null" }
    "({row.processors}, {row.verdict.name}, {row.ticks}, {from}, {row.within_bound})"
  })

  texts.join(", ")
}

const late_miss: [(Int, Int, Int)] = [(4, 3, 8), (4, 3, 8), (4, 3, 8)]

test "a set can be clean for a hyperperiod and miss later" {
  rows = rows_of(late_miss, 1, 3)
  expect shown(rows)
    == "(1, misses, 8, null, false), (2, misses, 32, null, false), (3, schedulable, 4, 0, false)"
  expect fewest_processors(rows) == 3
}

test "a miss or a repeat at the limit itself counts" {
  expect shown(rows_of(late_miss, 2, 2, max_ticks: 31)) == "(2, overloaded, 31, null, false)"
  expect shown(rows_of(late_miss, 2, 2, max_ticks: 32)) == "(2, misses, 32, null, false)"
  expect shown(rows_of(late_miss, 3, 3, max_ticks: 3)) == "(3, undecided, 3, null, false)"
  expect fewest_processors(rows_of(late_miss, 3, 3, max_ticks: 3)) is none
  expect shown(rows_of(late_miss, 3, 3, max_ticks: 4)) == "(3, schedulable, 4, 0, false)"
}

test "a task that needs more than one processor overloads any number" {
  expect shown(rows_of([(2, 3, 100)], 2, 2, max_ticks: 10)) == "(2, overloaded, 10, null, false)"
}

test "a job's last processor is part of the state" {
  tasks = [(3, 2, 2), (3, 2, 3), (3, 2, 7)]
  expect shown(rows_of(tasks, 2, 2)) == "(2, schedulable, 15, 9, false)"
  expect shown(rows_of(tasks, 2, 2, max_ticks: 15)) == "(2, schedulable, 15, 9, false)"
  expect shown(rows_of(tasks, 2, 2, max_ticks: 14)) == "(2, undecided, 14, null, false)"
}

test "the same work left isn't a repeat if a migration is still to be paid for" {
  tasks = [(4, 3, 4), (4, 3, 8), (2, 1, 2)]
  expect shown(rows_of(tasks, 2, 2)) == "(2, schedulable, 16, 12, false)"
  expect shown(rows_of(tasks, 2, 2, cost: 2)) == "(2, misses, 16, null, false)"
}

test "one more processor can cause a miss" {
  rows = rows_of([(4, 2, 4), (2, 1, 1), (2, 1, 4), (6, 4, 7), (4, 2, 4)], 3, 5, cost: 3)
  expect shown(rows)
    == "(3, schedulable, 12, 0, false), (4, misses, 13, null, false), "
      + "(5, schedulable, 12, 0, false)"
  expect fewest_processors(rows) == 3
}

test "the bound stands beside the verdict" {
  thirds = List.filled(5, (3, 1, 3))
  expect shown(rows_of(thirds, 1, 2)) == "(1, misses, 3, null, false), (2, schedulable, 3, 0, true)"
  expect shown(rows_of(thirds + [(1_000_000_000, 1, 1_000_000_000)], 2, 2, max_ticks: 100))
    == "(2, undecided, 100, null, false)"
}

test "a null hyperperiod never repeats" {
  tasks = [(1_000_000_000, 1, 1_000_000_000), (999_999_999, 1, 999_999_999)]
  expect shown(rows_of(tasks, 1, 1)) == "(1, undecided, 10000000000000, null, true)"
}

test "a hyperperiod that's nearly as long as the longest run can still repeat" {
  tasks = [(1_000_000_000, 1, 9), (999_900_000, 1, 9)]
  expect shown(rows_of(tasks, 1, 1)) == "(1, schedulable, 9999000000000, 0, true)"
}
