import random
import ./model { SmallRun }
import ./task_set { Task }
import ./summary

test "a verdict is the model's" (run: SmallRun) {
  expect judge(run.setup()) == model.outcome_of(run.setup())
}

// These nearly fill their processors and have long deadlines, so some take a while to settle.
fn tight_setups(count: Size) -> List<Setup> {
  periods = [2, 3, 4, 6, 12]
  var rng = random.new(3)
  List.filled_by(count, _ => {
    processors = 2 + rng.below(3)
    var tasks = List<Task>(), room = 12 * processors + rng.below(2)  // in twelfths
    for _ in 0..10 {
      period = periods[rng.below(periods.size)]
      execution_time = 1 + rng.below(period)
      if execution_time * 12 / period > room { continue }
      room -= execution_time * 12 / period
      tasks.push(Task { period, execution_time, deadline: period + rng.below(4 * period) })
    }

    Setup { tasks, processors, migration_cost: rng.below(3) / 2, ticks: 240 }
  })
}

test "the verdict on a set that takes a while to settle is the model's, wherever the limit falls" {
  var late_starts = 0, long_cycles = 0
  for setup in tight_setups(400) {
    expected = model.outcome_of(setup)
    expect judge(setup) == expected

    // A repeat just inside the limit is one that the watch hasn't noticed yet.
    for ticks in max(expected.ticks - 1, 1)..expected.ticks + 26 by 5 {
      expect judge(Setup { ..setup, ticks }) == model.outcome_of(Setup { ..setup, ticks })
    }

    expect judge(Setup { ..setup, ticks: expected.ticks }) == expected
    if expected.repeats_from is some(from) {
      if from > 24 { late_starts += 1 }
      if expected.ticks - from > 12 { long_cycles += 1 }
    }
  }

  expect late_starts >= 10 and long_cycles >= 10
}

test "a much longer run bears out each verdict" {
  var seen = Set<Verdict>()
  for setup in tight_setups(400) {
    outcome = judge(setup)
    first_miss = summary.summarize(Setup { ..setup, ticks: 5_000 }).first_miss_tick
    seen.add(outcome.verdict)
    match outcome.verdict {
      :schedulable => expect first_miss is none
      :misses => expect first_miss == outcome.ticks
      :overloaded => expect first_miss is some(tick) and tick > outcome.ticks
      :undecided => expect first_miss is none or (first_miss is some(tick) and tick > outcome.ticks)
    }
  }

  expect seen.size == Verdict.all.size
}

// Each set has as many tasks as would fit within the bound, whose deadlines may be short or long.
fn setups_within_bound(count: Size) -> List<Setup> {
  var rng = random.new(4)
  List.filled_by(count, _ => {
    var setup = Setup {
      tasks: [Task { period: 2 + rng.below(9), execution_time: 1, deadline: 1 + rng.below(20) }],
      processors: 1 + rng.below(4),
      migration_cost: rng.below(3) * rng.below(8),
      ticks: 1 + rng.below(30),
    }

    for _ in 0..20 {
      period = 2 + rng.below(15)
      deadline = 1 + rng.below(2 * period)
      task = Task { period, execution_time: 1 + rng.below(min(period, deadline)), deadline }
      larger = Setup { ..setup, tasks: setup.tasks + [task] }
      if model.is_within_bound(larger) { setup = larger }
    }

    setup
  })
}

test "a set that the bound settles misses nothing in a much longer run, whatever the cost" {
  var settled = 0, settled_with_cost = 0, late_misses = 0
  for setup in setups_within_bound(1_000) {
    outcome = judge(setup)
    expect outcome == model.outcome_of(setup)

    first_miss = summary.summarize(Setup { ..setup, ticks: 1_000 }).first_miss_tick
    if outcome.verdict is :undecided and first_miss is not none { late_misses += 1 }
    if outcome.verdict is :schedulable and outcome.repeats_from is none {
      expect first_miss is none
      settled += 1
      if setup.migration_cost > 0 { settled_with_cost += 1 }
    }
  }

  expect settled >= 200 and settled_with_cost >= 50 and late_misses >= 10
}

test "a job that runs through many hyperperiods has a new state at each" {
  tasks = [Task { period: 1, execution_time: 1_000, deadline: 5_000 }]
  setup = Setup { tasks, processors: 1, migration_cost: 0, ticks: 5_004 }
  expect judge(setup) == Outcome { verdict: :overloaded, ticks: 5_004 }
  expect judge(Setup { ..setup, ticks: 5_005 }) == Outcome { verdict: :misses, ticks: 5_005 }
}
