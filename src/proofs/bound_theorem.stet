// A proof of Goossens, Funk and Baruah's theorem for the lab's own rules, with deadlines of any
// length. None of this is built into the program.
//
// Suppose that a job misses at the tick `cutoff`. Its task then lags behind ideal_schedule.stet's,
// and no task is ahead of it. But under the bound, the lags never add up to more than 0.
import ../simulation { Setup, Span, Turn }
import ./density { meets_bound, unit }
import ./every_run { Run, never_misses }
import ./free_migrations { is_free, nobody_pays }
import ./ideal_schedule { is_job_at, is_urgent }
import ./run_states { advanced, has_late_job, state_at, turns_at }
import ./schedule { end_of, is_schedule, misses_in }
import ./tick_rules { Oldest, chooses, processor_of }

pub proof fn never_misses_within_bound(setup: Setup) {
  spec applies = meets_bound(setup.tasks, setup.processors) and is_free(setup)
  claim if applies { never_misses(setup) }

  prove every run: Run {
    if applies and run.is_like(setup) { misses_in(run.spans).is_empty() }
  } by {
    if misses_in(run.spans).first() is some(miss) {
      run_states.is_late_at_a_miss(run.setup, run.spans, miss)
      is_never_late_within_bound(run.setup, run.spans, miss.tick)
    }
  }
}

spec fn lags(setup: Setup, state: [Oldest], tick: Int, cutoff: Int) -> [Int] {
  require state.size == setup.tasks.size

  claim result.size == state.size
  claim every i, lag in result {
    lag == ideal_schedule.lag(setup.tasks[i], state[i], tick, cutoff, unit(setup.tasks))
  }

  range_list(0, state.size)
    .map(i => ideal_schedule.lag(setup.tasks[i], state[i], tick, cutoff, unit(setup.tasks)))
}

// Whenever one task falls behind, the set as a whole gets m - 1 times as far ahead.
spec fn is_balanced(lags: [Int], m: Int) -> Bool {
  lags.sum() <= 0 and every lag in lags { lags.sum() + (m - 1) * lag <= 0 }
}

spec fn keeps_up(setup: Setup, state: [Oldest], tick: Int, cutoff: Int) -> Bool {
  state.size == setup.tasks.size
    and (every i, job in state { is_job_at(setup.tasks[i], job, tick) })
    and is_balanced(lags(setup, state, tick, cutoff), setup.processors)
}

proof fn is_never_late_within_bound(setup: Setup, spans: [Span], cutoff: Int) {
  require meets_bound(setup.tasks, setup.processors) and is_free(setup)
  require is_schedule(setup, spans) and 0 <= cutoff <= end_of(spans)

  claim not has_late_job(setup, state_at(setup, spans, cutoff))

  always_keeps_up(setup, spans, cutoff, cutoff)
  density.all_are_whole(setup.tasks)
  state = state_at(setup, spans, cutoff)
  behind = lags(setup, state, cutoff, cutoff)
  prove every i, lag in behind {
    lag >= if state[i].age >= setup.tasks[i].deadline { 1 } else { 0 }
  } by {
    ideal_schedule.is_behind_if_late(setup.tasks[i], state[i], cutoff, unit(setup.tasks))
  }

  prove every lag in behind { lag <= behind.sum() }
}

proof fn always_keeps_up(setup: Setup, spans: [Span], tick: Int, cutoff: Int) {
  require meets_bound(setup.tasks, setup.processors) and is_free(setup)
  require is_schedule(setup, spans) and 0 <= tick <= end_of(spans)
  decreases tick

  claim keeps_up(setup, state_at(setup, spans, tick), tick, cutoff)

  if tick == 0 {
    every_run.starts_afresh(setup, spans)

    // Both schedules start level.
    state = state_at(setup, spans, 0)
    prove every i, lag in lags(setup, state, 0, cutoff) {
      lag == 0 and is_job_at(setup.tasks[i], state[i], 0)
    }
  } else {
    always_keeps_up(setup, spans, tick - 1, cutoff)
    run_states.ticks_by_the_rules(setup, spans, tick - 1)
    free_migrations.never_pays(setup, spans, tick - 1)
    keeps_up_after_a_tick(
      setup,
      state_at(setup, spans, tick - 1),
      turns_at(spans, tick - 1),
      tick - 1,
      cutoff,
    )
  }
}

// Whether each task gets a tick of work that counts.
spec fn workers(setup: Setup, state: [Oldest], turns: [Turn], tick: Int, cutoff: Int) -> [Bool] {
  require state.size == setup.tasks.size

  claim result.size == state.size
  claim every i, works in result {
    works
      == (is_urgent(setup.tasks[i], state[i], tick, cutoff) and processor_of(turns, i) is not none)
  }

  range_list(0, state.size).map(
    i => is_urgent(setup.tasks[i], state[i], tick, cutoff) and processor_of(turns, i) is not none
  )
}

proof fn keeps_up_after_a_tick(
  setup: Setup,
  state: [Oldest],
  turns: [Turn],
  tick: Int,
  cutoff: Int,
) {
  require meets_bound(setup.tasks, setup.processors) and tick >= 0
  require chooses(setup, state, turns) and nobody_pays(setup, state, turns)
  require keeps_up(setup, state, tick, cutoff)

  claim keeps_up(setup, advanced(setup, state, turns, 1), tick + 1, cutoff)

  (one, next) = (unit(setup.tasks), advanced(setup, state, turns, 1))
  (before, after) = (lags(setup, state, tick, cutoff), lags(setup, next, tick + 1, cutoff))
  densities = setup.tasks.map(task => density.density(task, one))
  works = workers(setup, state, turns, tick, cutoff)
  density.all_are_whole(setup.tasks)
  prove every i, task in setup.tasks {
    is_job_at(task, next[i], tick + 1)
      and after[i] <= before[i] + densities[i] - (if works[i] { one } else { 0 })
      and (after[i] <= 0 or is_urgent(task, state[i], tick, cutoff))
  } by {
    ideal_schedule.lag_after_a_tick(
      task,
      state[i],
      processor_of(turns, i),
      setup.migration_cost,
      tick,
      cutoff,
      one,
    )
  }

  prove every i, task in setup.tasks {
    if is_urgent(task, state[i], tick, cutoff) and not works[i] {
      works.count(w => w) >= setup.processors
    }
  } by {
    all_work_if_one_waits(setup, state, turns, tick, cutoff, i)
  }

  stays_balanced(before, after, densities, works, setup.processors, one)
}

// The jobs that are ahead of an urgent one are due no later, so they count too.
proof fn all_work_if_one_waits(
  setup: Setup,
  state: [Oldest],
  turns: [Turn],
  tick: Int,
  cutoff: Int,
  index: Int,
) {
  require chooses(setup, state, turns) and 0 <= index < state.size
  require is_urgent(setup.tasks[index], state[index], tick, cutoff)
    and processor_of(turns, index) is none

  claim workers(setup, state, turns, tick, cutoff).count(works => works) >= setup.processors

  works = workers(setup, state, turns, tick, cutoff)
  counts_turns(works, turns)
}

proof fn counts_turns(works: [Bool], turns: [Turn]) {
  require every a in 0..turns.size, b in 0..a { turns[b].id.task < turns[a].id.task }
  require every turn in turns { 1 <= turn.id.task <= works.size and works[turn.id.task - 1] }
  decreases turns.size

  claim works.count(w => w) >= turns.size

  if turns.last() is some(last) {
    counts_turns(works[..last.id.task - 1], turns[..turns.size - 1])
  }
}

// This is where the bound comes in. A task that's behind either works, and so catches up, or waits
// while all m processors do.
proof fn stays_balanced(
  before: [Int],
  after: [Int],
  densities: [Int],
  works: [Bool],
  m: Int,
  one: Int,
) {
  require before.size == after.size == densities.size == works.size and m >= 1 and one >= 1
  require is_balanced(before, m)
  require every share in densities { densities.sum() + (m - 1) * share <= m * one }
  require every i, lag in after {
    lag <= before[i] + densities[i] - if works[i] { one } else { 0 }
  }

  require every i, lag in after { lag <= 0 or works[i] or works.count(w => w) >= m }

  claim is_balanced(after, m)

  bounds_the_total_lag(before, after, densities, works, one)
  prove every i, lag in after {
    if lag > 0 { after.sum() + (m - 1) * lag <= 0 }
  } by {
    mul_monotonic(lag, before[i] + densities[i] - if works[i] { one } else { 0 }, m - 1)
  }
}

proof fn bounds_the_total_lag(
  before: [Int],
  after: [Int],
  densities: [Int],
  works: [Bool],
  one: Int,
) {
  require before.size == after.size == densities.size == works.size
  require every i, lag in after {
    lag <= before[i] + densities[i] - if works[i] { one } else { 0 }
  }

  claim after.sum() <= before.sum() + densities.sum() - works.count(w => w) * one

  if after.size > 0 {
    n = after.size - 1
    bounds_the_total_lag(before[..n], after[..n], densities[..n], works[..n], one)
  }
}
