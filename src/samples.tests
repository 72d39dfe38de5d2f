// The task sets that several files of tests use.
import ./task_set { Task, Tasks }

// A task's period, execution time and deadline.
pub type Times = (Int, Int, Int)

pub fn tasks_of(times: [Times]) -> Tasks {
  times.map(((period, execution_time, deadline)) => Task { period, execution_time, deadline })
}

// On two processors, the light tasks go first and the heavy one misses its first deadline.
pub const dhall: [Times] = [(10, 2, 10), (10, 2, 10), (11, 10, 11)]

// On two processors, task 3's first job is preempted on P1 at tick 4, and resumes on P2 at tick 5.
pub const migrating: [Times] = [(4, 2, 2), (20, 5, 6), (20, 4, 8)]

// On two processors, this is clean for seven hyperperiods.
pub const late_miss: [Times] = [(4, 3, 8), (4, 3, 8), (4, 3, 8)]

// What a study of it finds on 1 to 3 processors, at no cost.
pub const late_miss_rows: Text =
  `[{"processors":1,"verdict":"misses","ticks":8,"repeats_from":null,"within_bound":false},`
    + `{"processors":2,"verdict":"misses","ticks":32,"repeats_from":null,"within_bound":false},`
    + `{"processors":3,"verdict":"schedulable","ticks":4,"repeats_from":0,"within_bound":false}]`

// On two processors, this is exactly on the bound.
pub const thirds: [Times] = [(3, 1, 3), (3, 1, 3), (3, 1, 3), (3, 1, 3), (3, 1, 3)]

// In 10,000 ticks this misses on one processor, and is undecided on two. The bound settles more.
pub const textbook: [Times] = [
  (97, 30, 97),
  (101, 40, 101),
  (103, 35, 103),
  (107, 50, 107),
  (109, 20, 109),
]
