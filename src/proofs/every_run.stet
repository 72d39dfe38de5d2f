// Terms for what holds of every run of a set, whatever its length, and proofs that one run can
// settle them. None of this is built into the program.
import ../progress { TaskState }
import ../simulation { Setup, Span }
import ./run_states { has_missed_by, has_late_job, state_at, turns_at }
import ./schedule { end_of, is_schedule, misses_in }
import ./tick_rules { Oldest }

// A run, or the first part of one.
pub spec data Run { setup: Setup, spans: List<Span> }

// Whether it keeps the scheduling rules, with the same set, count and cost as `setup`.
pub spec fn Run.is_like(self, setup: Setup) -> Bool {
  is_schedule(@setup, @spans)
    and @setup.tasks == setup.tasks
    and @setup.processors == setup.processors
    and @setup.migration_cost == setup.migration_cost
}

pub spec fn never_misses(setup: Setup) -> Bool {
  every run: Run {
    if run.is_like(setup) { misses_in(run.spans).is_empty() }
  }
}

pub spec fn has_no_miss_by(setup: Setup, tick: Int) -> Bool {
  every run: Run {
    if run.is_like(setup) { not has_missed_by(run.spans, tick) }
  }
}

pub spec fn first_misses_at(setup: Setup, tick: Int) -> Bool {
  has_no_miss_by(setup, tick - 1) and every run: Run {
    if run.is_like(setup) and tick <= end_of(run.spans) { has_missed_by(run.spans, tick) }
  }
}

pub spec fn has_state_at(setup: Setup, tick: Int, state: [TaskState]) -> Bool {
  every run: Run {
    if run.is_like(setup) and tick <= end_of(run.spans) { is_same_state(run.state_at(tick), state) }
  }
}

pub spec fn repeats(setup: Setup, from: Int, to: Int) -> Bool {
  0 <= from < to and every run: Run {
    if run.is_like(setup) and to <= end_of(run.spans) { run.state_at(from) == run.state_at(to) }
  }
}

pub spec fn Run.state_at(self, tick: Int) -> [Oldest] { state_at(@setup, @spans, tick) }

pub spec fn is_same_state(ours: [Oldest], theirs: [TaskState]) -> Bool {
  ours.size == theirs.size and every i, job in ours { is_same_task_state(job, theirs[i]) }
}

pub spec fn is_same_task_state(ours: Oldest, theirs: TaskState) -> Bool {
  ours.age == theirs.age
    and ours.work_left == theirs.work_left
    and ours.owed == theirs.owed
    and ours.last_processor == theirs.last_processor
    and ours.is_running == theirs.is_running
}

// ## The same state has the same future, in any run and at any tick

proof fn same_next_state(a: Run, a_tick: Int, b: Run, b_tick: Int) {
  require a.is_like(b.setup) and b.is_like(a.setup) and a.state_at(a_tick) == b.state_at(b_tick)
  require 0 <= a_tick < end_of(a.spans) and 0 <= b_tick < end_of(b.spans)

  claim a.state_at(a_tick + 1) == b.state_at(b_tick + 1)

  run_states.ticks_by_the_rules(a.setup, a.spans, a_tick)
  run_states.ticks_by_the_rules(b.setup, b.spans, b_tick)
  (state, ours, theirs) = (a.state_at(a_tick), turns_at(a.spans, a_tick), turns_at(b.spans, b_tick))

  tick_rules.leaves_no_choice(a.setup, state, ours, theirs)
}

pub proof fn starts_afresh(setup: Setup, spans: [Span]) {
  require is_schedule(setup, spans)

  claim state_at(setup, spans, 0) == state_at(setup, [], 0)

  if spans.size > 0 {
    run_states.ends_at_or_after_0(setup, spans[..spans.size - 1])
    starts_afresh(setup, spans[..spans.size - 1])
  }
}

proof fn agree(a: Run, b: Run, tick: Int) {
  require a.is_like(b.setup) and b.is_like(a.setup)
  require 0 <= tick <= min(end_of(a.spans), end_of(b.spans))
  decreases tick

  claim a.state_at(tick) == b.state_at(tick)

  if tick == 0 {
    starts_afresh(a.setup, a.spans)
    starts_afresh(b.setup, b.spans)
  } else {
    agree(a, b, tick - 1)
    same_next_state(a, tick - 1, b, tick - 1)
  }
}

proof fn also_misses(a: Run, b: Run, tick: Int) {
  require a.is_like(b.setup) and b.is_like(a.setup)
  require has_missed_by(a.spans, tick) and tick <= end_of(b.spans)

  claim has_missed_by(b.spans, tick)

  if misses_in(a.spans).first_where(miss => miss.tick <= tick) is some(miss) {
    run_states.is_late_at_a_miss(a.setup, a.spans, miss)
    agree(a, b, miss.tick)
    run_states.has_missed_if_late(b.setup, b.spans, miss.tick)
  }
}

// ## What one run settles for all

pub proof fn share_a_state(setup: Setup, spans: [Span], state: [TaskState]) {
  require is_schedule(setup, spans) and is_same_state(run_states.last_state(setup, spans), state)

  claim has_state_at(setup, end_of(spans), state)

  run_states.ends_at_or_after_0(setup, spans)
  prove every run: Run {
    if run.is_like(setup) and end_of(spans) <= end_of(run.spans) {
      is_same_state(run.state_at(end_of(spans)), state)
    }
  } by {
    agree(Run { setup, spans }, run, end_of(spans))
  }
}

pub proof fn share_a_clean_start(setup: Setup, spans: [Span], tick: Int) {
  require is_schedule(setup, spans) and tick <= end_of(spans) and not has_missed_by(spans, tick)

  claim has_no_miss_by(setup, tick)

  prove every run: Run {
    if run.is_like(setup) { not has_missed_by(run.spans, tick) }
  } by {
    if has_missed_by(run.spans, tick) { also_misses(run, Run { setup, spans }, tick) }
  }
}

pub proof fn share_a_first_miss(setup: Setup, spans: [Span]) {
  require is_schedule(setup, spans) and spans.size > 0 and spans[spans.size - 1].misses.size > 0
  require misses_in(spans[..spans.size - 1]).is_empty()

  claim first_misses_at(setup, end_of(spans))

  tick = end_of(spans)
  prove misses_in(spans)[0].tick == tick
  share_a_clean_start(setup, spans, tick - 1)
  prove every run: Run {
    if run.is_like(setup) and tick <= end_of(run.spans) { has_missed_by(run.spans, tick) }
  } by {
    also_misses(Run { setup, spans }, run, tick)
  }
}

// ## A schedule that repeats before it misses never does

pub proof fn is_a_repeat(setup: Setup, from: Int, to: Int, state: [TaskState]) {
  require 0 <= from < to and has_state_at(setup, from, state) and has_state_at(setup, to, state)

  claim repeats(setup, from, to)
}

pub proof fn never_misses_after_repeat(setup: Setup, from: Int, to: Int) {
  require repeats(setup, from, to) and has_no_miss_by(setup, to)

  claim never_misses(setup)

  prove every run: Run {
    if run.is_like(setup) { misses_in(run.spans).is_empty() }
  } by {
    if misses_in(run.spans).first() is some(miss) {
      run_states.is_late_at_a_miss(run.setup, run.spans, miss)
      is_never_late_after_repeat(run, from, to, miss.tick)
    }
  }
}

proof fn is_never_late_after_repeat(run: Run, from: Int, to: Int, tick: Int) {
  require is_schedule(run.setup, run.spans) and not has_missed_by(run.spans, to)
  require 0 <= from < to and run.state_at(from) == run.state_at(to)
  require 0 <= tick <= end_of(run.spans)
  decreases tick

  claim not has_late_job(run.setup, run.state_at(tick))

  if tick > to {
    goes_on_repeating(run, from, to, tick - to)
    is_never_late_after_repeat(run, from, to, from + tick - to)
  } else if has_late_job(run.setup, run.state_at(tick)) {
    run_states.has_missed_if_late(run.setup, run.spans, tick)
  }
}

proof fn goes_on_repeating(run: Run, from: Int, to: Int, elapsed: Int) {
  require is_schedule(run.setup, run.spans) and run.state_at(from) == run.state_at(to)
  require 0 <= from < to and 0 <= elapsed <= end_of(run.spans) - to
  decreases elapsed

  claim run.state_at(from + elapsed) == run.state_at(to + elapsed)

  if elapsed > 0 {
    goes_on_repeating(run, from, to, elapsed - 1)
    same_next_state(run, from + elapsed - 1, run, to + elapsed - 1)
  }
}
