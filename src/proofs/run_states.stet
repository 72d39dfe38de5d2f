// The state at each tick of a schedule, and proofs that it moves by tick_rules.stet and shows
// the first miss. None of this is built into the program.
import ../simulation { JobId, Miss, Setup, Span, Turn }
import ./schedule { end_of, is_schedule, misses_in }
import ./tick_rules { Oldest, after, finishes, obeys, processor_of, unstarted }

pub spec fn state_at(setup: Setup, spans: [Span], tick: Int) -> [Oldest] {
  claim result.size == setup.tasks.size

  span = spans.last() else return setup.tasks.map(task => unstarted(task, 0))
  past = spans[..spans.size - 1]
  if tick <= span.start { return state_at(setup, past, tick) }
  advanced(setup, state_at(setup, past, span.start), span.turns, tick - span.start)
}

pub spec fn advanced(setup: Setup, state: [Oldest], turns: [Turn], length: Int) -> [Oldest] {
  require state.size == setup.tasks.size

  claim result.size == state.size
  claim every i, job in result {
    job == after(setup.tasks[i], state[i], processor_of(turns, i), setup.migration_cost, length)
  }

  range_list(0, state.size).map(i => {
    after(setup.tasks[i], state[i], processor_of(turns, i), setup.migration_cost, length)
  })
}

pub spec fn last_state(setup: Setup, spans: [Span]) -> [Oldest] {
  state_at(setup, spans, end_of(spans))
}

pub spec fn turns_at(spans: [Span], tick: Int) -> [Turn] {
  span = spans.last() else return []
  if tick < span.start { turns_at(spans[..spans.size - 1], tick) } else { span.turns }
}

pub spec fn has_late_job(setup: Setup, state: [Oldest]) -> Bool {
  state.size == setup.tasks.size and any i, job in state { job.age >= setup.tasks[i].deadline }
}

// ## The state sums up the spans so far

// Returns the number of a task's oldest unfinished job.
pub spec fn oldest_job(setup: Setup, spans: [Span], index: Int) -> Int {
  span = spans.last() else return 1
  past = spans[..spans.size - 1]
  job = last_state(setup, past).get(index) else return 1
  is_done =
    finishes(job, processor_of(span.turns, index), setup.migration_cost, span.end - span.start)
  oldest_job(setup, past, index) + if is_done { 1 } else { 0 }
}

pub spec fn describes(setup: Setup, spans: [Span], index: Int, job: Oldest, number: Int) -> Bool {
  task = setup.tasks.get(index) else return false
  1 <= number <= end_of(spans) + 1
    and job.age == end_of(spans) - (number - 1) * task.period
    and job.work_left >= 1
    and job.owed >= 0
    and every id: JobId {
      if id.task == index + 1 { describes_job(setup, spans, job, number, id) }
    }
}

pub spec fn describes_job(
  setup: Setup,
  spans: [Span],
  job: Oldest,
  number: Int,
  id: JobId,
) -> Bool {
  if id.job < number { return schedule.work_left(setup, spans, id) == 0 }

  is_oldest = id.job == number
  schedule.work_left(setup, spans, id)
      == (if is_oldest { job.work_left } else { schedule.execution_time(setup, id) })
    and schedule.owed(setup, spans, id) == (if is_oldest { job.owed } else { 0 })
    and schedule.last_processor(spans, id) == (if is_oldest { job.last_processor } else { none })
    and schedule.was_running(spans, id) == (is_oldest and job.is_running)
}

pub spec fn is_summed_up(setup: Setup, spans: [Span], index: Int) -> Bool {
  job = last_state(setup, spans).get(index) else return false
  describes(setup, spans, index, job, oldest_job(setup, spans, index))
}

pub proof fn sums_up(setup: Setup, spans: [Span], index: Int) {
  require is_schedule(setup, spans) and 0 <= index < setup.tasks.size

  claim is_summed_up(setup, spans, index)

  if spans.last() is some(span) {
    past = spans[..spans.size - 1]
    sums_up(setup, past, index)
    (job, number) = (last_state(setup, past)[index], oldest_job(setup, past, index))
    still_describes(setup, past, span, index, job, number)
  }
}

// What a span does to a task's jobs, if its oldest unfinished one is `job`.
proof fn runs_oldest(setup: Setup, past: [Span], span: Span, index: Int, job: Oldest, number: Int) {
  require schedule.may_follow(setup, past, span) and describes(setup, past, index, job, number)

  claim every turn in span.turns {
    if turn.id.task == index + 1 {
      debt = tick_rules.debt_on(job, turn.processor, setup.migration_cost)
      turn.id.job == number
        and processor_of(span.turns, index) == turn.processor
        and job.age >= 0
        and schedule.charge_in(setup, span, turn.id) == debt - job.owed
        and schedule.paid_in(span, turn.id) == (if debt > 0 { span.end - span.start } else { 0 })
        and schedule.work_in(span, turn.id) == (if debt > 0 { 0 } else { span.end - span.start })
        and span.end - span.start <= if debt > 0 { debt } else { job.work_left }
    }
  }

  if span.turns.first_where(turn => turn.id.task == index + 1) is some(turn) {
    prove schedule.is_ready(setup, past, turn.id, span.start)
  }
}

proof fn still_describes(
  setup: Setup,
  past: [Span],
  span: Span,
  index: Int,
  job: Oldest,
  number: Int,
) {
  require schedule.may_follow(setup, past, span) and describes(setup, past, index, job, number)

  spec given = processor_of(span.turns, index)
  spec length = span.end - span.start
  spec next = after(setup.tasks[index], job, given, setup.migration_cost, length)
  spec next_number = number + if finishes(job, given, setup.migration_cost, length) { 1 } else { 0 }
  claim describes(setup, past + [span], index, next, next_number)

  runs_oldest(setup, past, span, index, job, number)
}

proof fn one_more_span(setup: Setup, past: [Span], span: Span, id: JobId) {
  claim schedule.work_left(setup, past + [span], id)
    == schedule.work_left(setup, past, id) - schedule.work_in(span, id)
  claim schedule.owed(setup, past + [span], id)
    == schedule.owed(setup, past, id)
      + schedule.charge_in(setup, span, id)
      - schedule.paid_in(span, id)
  claim schedule.last_processor(past + [span], id)
    == if span.turns.first_where(turn => turn.id == id) is some(turn) {
      some(turn.processor)
    } else {
      schedule.last_processor(past, id)
    }

  claim schedule.was_running(past + [span], id) == schedule.runs_in(span, id)
}

// ## Each tick of a span obeys the rules for one tick

pub proof fn ticks_by_the_rules(setup: Setup, spans: [Span], tick: Int) {
  require is_schedule(setup, spans) and 0 <= tick < end_of(spans)

  spec state = state_at(setup, spans, tick)
  claim obeys(setup, state, turns_at(spans, tick))
  claim state_at(setup, spans, tick + 1) == advanced(setup, state, turns_at(spans, tick), 1)

  (past, span) = (spans[..spans.size - 1], spans[spans.size - 1])
  if tick < span.start {
    ticks_by_the_rules(setup, past, tick)
  } else {
    start = last_state(setup, past)
    prove every i in 0..start.size { is_in_step(setup, past, span, start, i) } by {
      starts_in_step(setup, past, span, i)
    }

    obeys_throughout(setup, past, span, start, state, tick - span.start)
  }
}

// What the state at a span's start says about a task, in the span's terms.
spec fn is_in_step(setup: Setup, past: [Span], span: Span, start: [Oldest], index: Int) -> Bool {
  job = start.get(index) else return false
  task = setup.tasks.get(index) else return false
  length = span.end - span.start
  job.owed >= 0
    and (every turn in span.turns {
      if turn.id.task == index + 1 {
        debt = tick_rules.debt_on(job, turn.processor, setup.migration_cost)
        processor_of(span.turns, index) == turn.processor
          and job.age >= 0
          and length <= (if debt > 0 { debt } else { job.work_left })
          and schedule.deadline(setup, turn.id) == span.start - job.age + task.deadline
          and schedule.last_processor(past, turn.id) == job.last_processor
          and schedule.was_running(past, turn.id) == job.is_running
      }
    })
    and if job.age + length > 0 and processor_of(span.turns, index) is none {
      deadline = span.start - job.age + task.deadline
      span.turns.size == setup.processors and every turn in span.turns {
        theirs = schedule.deadline(setup, turn.id)
        theirs < deadline or (theirs == deadline and turn.id.task <= index)
      }
    }
}

proof fn starts_in_step(setup: Setup, past: [Span], span: Span, index: Int) {
  require is_schedule(setup, past) and schedule.may_follow(setup, past, span)
  require 0 <= index < setup.tasks.size

  claim is_in_step(setup, past, span, last_state(setup, past), index)

  sums_up(setup, past, index)
  (job, number) = (last_state(setup, past)[index], oldest_job(setup, past, index))
  runs_oldest(setup, past, span, index, job, number)
  id = JobId { task: index + 1, job: number }
  prove describes_job(setup, past, job, number, id)
  prove describes_job(setup, past, job, number, JobId { ..id, job: number - 1 })
}

// No job finishes or starts inside a span, so after its first tick, each running job stays.
proof fn obeys_throughout(
  setup: Setup,
  past: [Span],
  span: Span,
  start: [Oldest],
  state: [Oldest],
  elapsed: Int,
) {
  require schedule.may_follow(setup, past, span) and start.size == setup.tasks.size
  require every i in 0..start.size { is_in_step(setup, past, span, start, i) }
  require 0 <= elapsed < span.end - span.start
  require state == if elapsed == 0 { start } else { advanced(setup, start, span.turns, elapsed) }

  claim obeys(setup, state, span.turns)

  prove every turn in span.turns {
    1 <= turn.id.task <= start.size and is_in_step(setup, past, span, start, turn.id.task - 1)
  }

  prove tick_rules.chooses(setup, state, span.turns)

  if elapsed == 0 {
    prove every turn in span.turns {
      tick_rules.stays(state, turn) == schedule.stays(past, turn)
        and tick_rules.is_running(state, turn) == schedule.was_running(past, turn.id)
    }

    prove every a in span.turns, b in span.turns {
      tick_rules.is_ahead(setup, state, a.id.task - 1, b.id.task - 1)
        == schedule.is_ahead(setup, a.id, b.id)
    }
  }
}

// ## The first miss is at the first state that's late

pub proof fn is_late_at_a_miss(setup: Setup, spans: [Span], miss: Miss) {
  require is_schedule(setup, spans) and misses_in(spans).has(miss)

  claim 0 < miss.tick <= end_of(spans) and has_late_job(setup, state_at(setup, spans, miss.tick))

  (past, span) = (spans[..spans.size - 1], spans[spans.size - 1])
  ends_at_or_after_0(setup, past)
  if misses_in(past).has(miss) {
    is_late_at_a_miss(setup, past, miss)
  } else {
    prove span.misses.has(miss) and schedule.is_job(setup, miss.id)
    index = miss.id.task - 1
    sums_up(setup, spans, index)
    one_more_span(setup, past, span, miss.id)
    (job, number) = (last_state(setup, spans)[index], oldest_job(setup, spans, index))
    mul_monotonic(number, miss.id.job, setup.tasks[index].period)
    prove job.age >= setup.tasks[index].deadline
  }
}

pub proof fn ends_at_or_after_0(setup: Setup, spans: [Span]) {
  require is_schedule(setup, spans)

  claim end_of(spans) >= 0

  if spans.size > 0 { ends_at_or_after_0(setup, spans[..spans.size - 1]) }
}

pub spec fn has_missed_by(spans: [Span], tick: Int) -> Bool {
  any miss in misses_in(spans) { miss.tick <= tick }
}

pub proof fn has_missed_if_late(setup: Setup, spans: [Span], tick: Int) {
  require is_schedule(setup, spans) and tick <= end_of(spans)
  require has_late_job(setup, state_at(setup, spans, tick))

  claim has_missed_by(spans, tick)

  if spans.last() is some(span) {
    past = spans[..spans.size - 1]
    prove misses_in(spans) == misses_in(past) + span.misses
    if tick <= span.start {
      has_missed_if_late(setup, past, tick)
    } else if has_late_job(setup, last_state(setup, past)) {
      has_missed_if_late(setup, past, span.start)
    } else {
      state = state_at(setup, spans, tick)
      prove every i, job in state {
        if job.age >= setup.tasks[i].deadline { tick == span.end and span.misses.size > 0 }
      } by {
        sums_up(setup, past, i)
        (before, number) = (last_state(setup, past)[i], oldest_job(setup, past, i))
        runs_oldest(setup, past, span, i, before, number)
        id = JobId { task: i + 1, job: number }
        prove schedule.deadline(setup, id) == span.start - before.age + setup.tasks[i].deadline
      }

      prove misses_in(spans)[misses_in(past).size].tick <= tick
    }
  }
}
