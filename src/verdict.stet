// Settles whether a set is schedulable on some number of processors, in four steps:
// 1. If the hyperperiod is within the limit, follow the schedule to its first miss or repeat.
// 2. See whether the Goossens–Funk–Baruah bound shows that it never misses.
// 3. If the schedule hasn't been followed yet, follow it to its first miss.
// 4. Having reached the limit, say whether the set is overloaded.
import json { Json }
import ./follow { Repeat }
import ./proofs/bound_theorem
import ./proofs/every_run { first_misses_at, has_no_miss_by, never_misses, repeats }
import ./proofs/free_migrations
import ./simulation { Setup, Simulation }
import ./task_set { RunTicks }

pub type Verdict = misses | schedulable | overloaded | undecided
pub Verdict is Json

// One that's schedulable with no `repeats_from` was settled by the bound.
pub data Outcome { verdict: Verdict, ticks: Int, repeats_from: Int? = none }

// What a verdict promises of every run with this set, count and cost, however long it is.
pub spec fn is_true_of(setup: Setup, verdict: Verdict, ticks: Int) -> Bool {
  match verdict {
    :schedulable => never_misses(setup)
    :misses => first_misses_at(setup, ticks)
    :overloaded | :undecided => has_no_miss_by(setup, ticks)
  }
}

// Looks as far as `setup.ticks`, and that tick counts.
pub fn judge(setup: Setup) -> Outcome {
  claim if succeeds { is_true_of(setup, result.verdict, result.ticks) }
  claim if succeeds {
    result.ticks == setup.ticks
      or (result.ticks < setup.ticks and result.verdict is :misses | :schedulable)
  }

  claim if succeeds {
    if result.repeats_from is some(from) {
      result.verdict is :schedulable and repeats(setup, from, result.ticks)
    } else if result.verdict is :schedulable {
      result.ticks == setup.ticks and is_settled_by_bound(setup)
    }
  }

  claim if succeeds and result.verdict is :undecided { not is_settled_by_bound(setup) }

  // Nobody waits for a simulation that could find neither a miss nor a repeat.
  spec may_repeat = task_set.hyperperiod(setup.tasks) is some(length) and length <= setup.ticks
  claim if is_settled_by_bound(setup) and not may_repeat { Simulation.new never called }

  hyperperiod = hyperperiod_within_limit(setup)
  if hyperperiod is some(length) {
    match follow.to_miss_or_repeat(setup, length) {
      :miss(tick) => return misses(tick)
      :repeat(first) => return repeats_forever(setup, first)
      :limit => {}
    }
  }

  if is_settled_by_bound(setup) { return at_limit(setup, :schedulable) }

  // A schedule that can't repeat is only followed now, since the bound would have saved the wait.
  if hyperperiod is none and follow.to_miss(setup) is some(tick) { return misses(tick) }

  is_overloaded = task_set.is_overloaded(setup.tasks, setup.processors)
  at_limit(setup, if is_overloaded { :overloaded } else { :undecided })
}

// Repeats are only looked for at multiples of the hyperperiod, so if this is none, none is found.
fn hyperperiod_within_limit(setup: Setup) -> RunTicks? {
  length = try task_set.hyperperiod(setup.tasks)
  if length <= setup.ticks { length } else { none }
}

// The bound doesn't allow for migration costs, so a set within it can miss if its jobs pay any.
fn is_settled_by_bound(setup: Setup) -> Bool {
  claim if result { never_misses(setup) }

  proof bound_theorem.never_misses_within_bound(setup)
  migrations_cost_nothing(setup) and task_set.is_within_bound(setup.tasks, setup.processors)
}

// A job can't move if there's one processor. Nor does it if each task can have its own, since it's
// never preempted.
fn migrations_cost_nothing(setup: Setup) -> Bool {
  claim result == free_migrations.is_free(setup)

  setup.migration_cost == 0 or setup.processors == 1 or setup.tasks.size <= setup.processors
}

fn misses(tick: Int) -> Outcome { Outcome { verdict: :misses, ticks: tick } }

fn repeats_forever(setup: Setup, repeat: Repeat) -> Outcome {
  proved require repeats(setup, repeat.from, repeat.to) and has_no_miss_by(setup, repeat.to)

  claim is_true_of(setup, result.verdict, result.ticks)

  proof every_run.never_misses_after_repeat(setup, repeat.from, repeat.to)
  Outcome { verdict: :schedulable, ticks: repeat.to, repeats_from: repeat.from }
}

fn at_limit(setup: Setup, verdict: Verdict) -> Outcome { Outcome { verdict, ticks: setup.ticks } }
