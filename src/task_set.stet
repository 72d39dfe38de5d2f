// Periodic tasks, and the figures that describe a set of them.
import big { Nat }
import json { Json }
import ./dispatch { ProcessorCount }
import ./proofs/density

pub const max_tasks = 1_000

// The longest run. Its count of processor ticks is still exact in a client that reads floats.
pub const max_run_ticks = 10_000_000_000_000

pub type Ticks = Int where 1 <= it <= 1_000_000_000
pub type RunTicks = Int where 1 <= it <= max_run_ticks

// A task releases a job at tick 0, and another after each period. Each job needs `execution_time`
// ticks of work, and is due `deadline` ticks after its release.
pub data Task { period: Ticks, execution_time: Ticks, deadline: Ticks }
pub Task is Json { is_saved = true }

// A task's id is its position in the list, counting from 1.
pub type Tasks = List<Task> where 1 <= it.size <= max_tasks

pub type Utilization = Decimal(6)

// Returns the sum of each execution time over its period. The sum is exact and is then rounded up,
// so three thirds make 1, and a set that's over a bound never seems to be within it.
pub fn utilization(tasks: Tasks) -> Utilization {
  var sum = Fraction.zero()
  for task in tasks { sum.add(task.execution_time, task.period) }

  millionths =
    sum.numerator.mul(nat(1_000_000)).div_rem(sum.denominator) else panic("no period is 0")
  whole = millionths.quotient.to_u64() else panic("the limits keep the sum within 10^18")
  Utilization.units(Int(whole) + Int(not millionths.remainder.is_zero()))
}

// Whether work arrives faster than it can be done, so that a miss must come. A task can only use
// one processor at a time. Rounding up never takes a utilization past a whole number.
pub fn is_overloaded(tasks: Tasks, processors: ProcessorCount) -> Bool {
  utilization(tasks) > Utilization.units(processors * 1_000_000)
    or tasks.any(task => task.execution_time > task.period)
}

// The Goossens–Funk–Baruah test, with no rounding. On m processors, the densities' sum can be up to
// m - (m - 1) * the largest.
pub fn is_within_bound(tasks: Tasks, processors: ProcessorCount) -> Bool {
  claim result == density.meets_bound(tasks, processors)

  var sum = Fraction.zero(), densest = tasks[0]
  for at, task in tasks {
    invariant sum.denominator.value() == density.unit(tasks[..at])
      and sum.numerator.value() == density.total(tasks[..at], density.unit(tasks[..at]))
    invariant tasks.has(densest)
      and every other in tasks[..at] { density.is_at_most(other, densest) }

    proof density.adds_one(tasks[..at], task)
    prove every other in tasks[..at] {
      if not density.is_at_most(task, densest) { density.is_at_most(other, task) }
    }

    sum.add(task.execution_time, task.time_allowed())
    if task.execution_time * densest.time_allowed() > densest.execution_time * task.time_allowed() {
      densest = task
    }
  }

  proof density.densest_decides(tasks, processors, densest)
  sum.add((processors - 1) * densest.execution_time, densest.time_allowed())
  sum.numerator.compare(sum.denominator.mul(nat(processors))) <= 0
}

// A task's density is its execution time over this.
fn Task.time_allowed(self) -> Ticks { min(@period, @deadline) }

type Fraction { numerator: Nat, denominator: Nat }

fn Fraction.zero() -> Fraction { Fraction { numerator: Nat.zero(), denominator: nat(1) } }

fn Fraction.add(edit self, numerator: Size, denominator: Ticks) {
  @numerator = @numerator.mul(nat(denominator)).add(@denominator.mul(nat(numerator)))
  @denominator = @denominator.mul(nat(denominator))
}

fn nat(number: Size) -> Nat { Nat.from_u64(u64(number)) }

// Returns the least common multiple of the periods, or none if that's longer than any run.
pub fn hyperperiod(tasks: Tasks) -> RunTicks? {
  var multiple: RunTicks = 1
  for task in tasks {
    factor = task.period / multiple.gcd(task.period)
    multiple = try RunTicks.of(try multiple.checked_mul(factor))
  }

  multiple
}

// Returns how many jobs are released in the first `ticks` ticks.
pub fn job_count(tasks: Tasks, ticks: RunTicks) -> Int {
  tasks.sum(task => ticks.ceil_div(task.period))
}
