import tasks as work
import ./samples { Times, late_miss, tasks_of, textbook, thirds }
import ./task_set { max_run_ticks }

fn rows_of(
  times: [Times],
  from: Int,
  to: Int,
  cost: Int = 0,
  max_ticks: Int = max_run_ticks,
) -> List<StudyRow> {
  study = Study {
    id: 1,
    task_set_id: 1,
    migration_cost: cost,
    min_processors: from,
    max_processors: to,
    max_ticks,
  }

  study.rows(tasks_of(times))
}

fn shown(rows: [StudyRow]) -> Text {
  texts: List<Text> = rows.map(row => {
    from: Text = if row.repeats_from is some(tick) { "{tick}" } else { "null" }
    "({row.processors}, {row.verdict.name}, {row.ticks}, {from}, {row.within_bound})"
  })

  texts.join(", ")
}

test "a set can be clean for a hyperperiod and miss later" {
  rows = rows_of(late_miss, 1, 3)
  expect shown(rows)
    == "(1, misses, 8, null, false), (2, misses, 32, null, false), (3, schedulable, 4, 0, false)"
  expect fewest_processors(rows) == 3
}

test "a miss or a repeat at the limit itself counts" {
  expect shown(rows_of(late_miss, 2, 2, max_ticks: 31)) == "(2, overloaded, 31, null, false)"
  expect shown(rows_of(late_miss, 2, 2, max_ticks: 32)) == "(2, misses, 32, null, false)"
  expect shown(rows_of(late_miss, 3, 3, max_ticks: 3)) == "(3, undecided, 3, null, false)"
  expect fewest_processors(rows_of(late_miss, 3, 3, max_ticks: 3)) is none
  expect shown(rows_of(late_miss, 3, 3, max_ticks: 4)) == "(3, schedulable, 4, 0, false)"
}

test "a task that needs more than one processor overloads any number" {
  expect shown(rows_of([(2, 3, 100)], 2, 2, max_ticks: 10)) == "(2, overloaded, 10, null, false)"
}

test "a job's last processor is part of the state" {
  tasks = [(3, 2, 2), (3, 2, 3), (3, 2, 7)]
  expect shown(rows_of(tasks, 2, 2)) == "(2, schedulable, 15, 9, false)"
  expect shown(rows_of(tasks, 2, 2, max_ticks: 15)) == "(2, schedulable, 15, 9, false)"
  expect shown(rows_of(tasks, 2, 2, max_ticks: 14)) == "(2, undecided, 14, null, false)"
}

test "the same work left isn't a repeat if a migration is still to be paid for" {
  tasks = [(4, 3, 4), (4, 3, 8), (2, 1, 2)]
  expect shown(rows_of(tasks, 2, 2)) == "(2, schedulable, 16, 12, false)"
  expect shown(rows_of(tasks, 2, 2, cost: 2)) == "(2, misses, 16, null, false)"
}

test "one more processor can cause a miss" {
  rows = rows_of([(4, 2, 4), (2, 1, 1), (2, 1, 4), (6, 4, 7), (4, 2, 4)], 3, 5, cost: 3)
  expect shown(rows)
    == "(3, schedulable, 12, 0, false), (4, misses, 13, null, false), "
      + "(5, schedulable, 12, 0, false)"
  expect fewest_processors(rows) == 3
}

test "a row that misses or repeats says so, wherever it stands to the bound" {
  expect shown(rows_of(thirds, 1, 2)) == "(1, misses, 3, null, false), (2, schedulable, 3, 0, true)"
  expect shown(rows_of(thirds + [(1_000_000_000, 1, 1_000_000_000)], 2, 2, max_ticks: 100))
    == "(2, undecided, 100, null, false)"
}

test "a null hyperperiod never repeats, but the bound can settle it" {
  tasks = [(1_000_000_000, 1, 1_000_000_000), (999_999_999, 1, 999_999_999)]
  expect shown(rows_of(tasks, 1, 1)) == "(1, schedulable, 10000000000000, null, true)"
  expect fewest_processors(rows_of(tasks, 1, 1)) == 1
}

test "a hyperperiod that's nearly as long as the longest run can still repeat" {
  tasks = [(1_000_000_000, 1, 9), (999_900_000, 1, 9)]
  expect shown(rows_of(tasks, 1, 1)) == "(1, schedulable, 9999000000000, 0, true)"
}

// ## Rows that the limit cuts short

test "the bound settles a textbook set on the counts that it's within" {
  rows = rows_of(textbook, 1, 4, max_ticks: 10_000)
  expect shown(rows)
    == "(1, misses, 103, null, false), (2, undecided, 10000, null, false), "
      + "(3, schedulable, 10000, null, true), (4, schedulable, 10000, null, true)"
  expect fewest_processors(rows) == 3
}

test "the bound settles a set that's exactly on it, unless the schedule has repeated" {
  expect shown(rows_of(thirds, 1, 2, max_ticks: 2))
    == "(1, overloaded, 2, null, false), (2, schedulable, 2, null, true)"
  expect shown(rows_of(thirds, 1, 2, max_ticks: 3))
    == "(1, misses, 3, null, false), (2, schedulable, 3, 0, true)"
}

test "the bound doesn't settle a set that's barely over it" {
  tasks = thirds + [(1_000_000_000, 1, 1_000_000_000)]
  rows = rows_of(tasks, 2, 3, max_ticks: 100)
  expect shown(rows) == "(2, undecided, 100, null, false), (3, schedulable, 100, null, true)"
  expect fewest_processors(rows) == 3
}

test "the bound goes by a deadline that's shorter than its period" {
  tasks = List.filled(4, (100, 10, 20))
  (short, whole) = (rows_of(tasks, 2, 3, max_ticks: 50), rows_of(tasks, 2, 3, max_ticks: 100))
  expect shown(short) == "(2, undecided, 50, null, false), (3, schedulable, 50, null, true)"
  expect shown(whole) == "(2, schedulable, 100, 0, false), (3, schedulable, 100, 0, true)"
  expect fewest_processors(short) == 3 and fewest_processors(whole) == 2
}

test "the bound goes by a period that's shorter than its deadline" {
  expect shown(rows_of(List.filled(3, (4, 2, 8)), 2, 2, max_ticks: 3))
    == "(2, schedulable, 3, null, true)"
}

test "the bound doesn't settle a set whose migrations could make it miss" {
  tasks = [(3, 1, 3), (4, 2, 4), (8, 4, 8)]
  expect shown(rows_of(tasks, 2, 2, cost: 3)) == "(2, misses, 16, null, true)"
  expect shown(rows_of(tasks, 2, 2, cost: 3, max_ticks: 16)) == "(2, misses, 16, null, true)"
  expect shown(rows_of(tasks, 2, 2, cost: 3, max_ticks: 15)) == "(2, undecided, 15, null, true)"
  expect shown(rows_of(tasks, 2, 2, max_ticks: 15)) == "(2, schedulable, 15, null, true)"
}

test "a cost doesn't matter to the bound on one processor, or on one for each task" {
  rows = rows_of([(7, 1, 7), (11, 3, 11), (13, 4, 13)], 1, 4, cost: 1_000_000_000, max_ticks: 5)
  expect shown(rows)
    == "(1, schedulable, 5, null, true), (2, undecided, 5, null, true), "
      + "(3, schedulable, 5, null, true), (4, schedulable, 5, null, true)"
  expect fewest_processors(rows) == 1
}

// ## Rows that the bound settles at once

// Simulating any of these rows would take seconds.
fn within_a_second(times: [Times], from: Int, to: Int, cost: Int = 0) -> Text {
  limits = work.Limits { cpu: :total(1s) }
  work.isolated(limits: limits, () => shown(rows_of(times, from, to, cost)))
}

test "a settled row with a null hyperperiod doesn't wait for its limit" {
  primes: List<Times> = [97, 101, 103, 107, 109, 113, 127, 131].map(p => (p, 10, p))
  expect within_a_second(primes, 2, 4)
    == "(2, schedulable, 137369613, null, true), (3, schedulable, 124881486, null, true), "
      + "(4, schedulable, 114474650, null, true)"
}

test "a settled row whose hyperperiod is only past the longest run doesn't wait for its limit" {
  tasks = [(2, 1, 2), (1_000_000_000, 1, 1_000_000_000)]
  expect within_a_second(tasks, 1, 1) == "(1, schedulable, 66666664, null, true)"
}

test "a settled row with a cost that no job can pay doesn't wait for its limit" {
  tasks = [(4, 1, 4), (1_000_000_000, 1, 1_000_000_000), (999_999_999, 1, 999_999_999)]
  expect within_a_second(tasks, 1, 1, cost: 5) == "(1, schedulable, 99999992, null, true)"
  expect within_a_second(tasks, 3, 3, cost: 5) == "(3, schedulable, 66666656, null, true)"
}
