// Periodic tasks, and the figures that describe a set of them.
import big { Nat }
import json { Json }

pub const max_tasks = 1_000

// The longest run. Its count of processor ticks is still exact in a client that reads floats.
pub const max_run_ticks = 10_000_000_000_000

pub type Ticks = Int where 1 <= it <= 1_000_000_000
pub type RunTicks = Int where 1 <= it <= max_run_ticks

// A task releases a job at tick 0, and another after each period. Each job needs `execution_time`
// ticks of work, and is due `deadline` ticks after its release.
pub data Task { period: Ticks, execution_time: Ticks, deadline: Ticks }
pub Task is Json { is_saved = true }

// A task's id is its position in the list, counting from 1.
pub type Tasks = List<Task> where 1 <= it.size <= max_tasks

pub type Utilization = Decimal(6)

// Returns the sum of each execution time over its period. The sum is exact and is then rounded up,
// so three thirds make 1, and a set that's over a bound never seems to be within it.
pub fn utilization(tasks: Tasks) -> Utilization {
  var numerator = Nat.zero(), denominator = nat(1)
  for task in tasks {
    numerator = numerator.mul(nat(task.period)).add(denominator.mul(nat(task.execution_time)))
    denominator = denominator.mul(nat(task.period))
  }

  millionths = numerator.mul(nat(1_000_000)).div_rem(denominator) else panic("no period is 0")
  whole = millionths.quotient.to_u64() else panic("the limits keep the sum within 10^18")
  Utilization.units(Int(whole) + Int(not millionths.remainder.is_zero()))
}

fn nat(number: Ticks) -> Nat { Nat.from_u64(u64(number)) }

// Returns the least common multiple of the periods, or none if that's longer than any run.
pub fn hyperperiod(tasks: Tasks) -> RunTicks? {
  var multiple: RunTicks = 1
  for task in tasks {
    factor = task.period / multiple.gcd(task.period)
    multiple = try RunTicks.of(try multiple.checked_mul(factor))
  }

  multiple
}

// Returns how many jobs are released in the first `ticks` ticks.
pub fn job_count(tasks: Tasks, ticks: RunTicks) -> Int {
  tasks.sum(task => ticks.ceil_div(task.period))
}
