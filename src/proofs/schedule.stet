// The scheduling rules, as terms for claims. They only look at a run's setup and at the spans that
// come out of it, and not at the simulator's state. None of this is built into the program.
import ../progress { due }
import ../simulation { JobId, Miss, Setup, Span, Turn }

pub spec fn is_whole_run(setup: Setup, spans: [Span]) -> Bool {
  is_schedule(setup, spans) and end_of(spans) == setup.ticks
}

// Whether these spans are a run of `setup` from tick 0, or the first part of one.
pub spec fn is_schedule(setup: Setup, spans: [Span]) -> Bool {
  span = spans.last() else return true
  past = spans[..spans.size - 1]
  is_schedule(setup, past) and may_follow(setup, past, span)
}

pub spec fn may_follow(setup: Setup, past: [Span], span: Span) -> Bool {
  end_of(past) == span.start < span.end <= setup.ticks
    and shares_processors(setup, span)
    and runs_earliest_deadlines(setup, past, span)
    and places_jobs(setup, past, span)
    and charges_migrations(setup, past, span)
    and reports_misses(setup, past, span)
}

// ## What follows for a whole run

// A job that hasn't had all of its work by its deadline is reported once, and no other ever is.
pub proof fn each_miss_is_reported_once(setup: Setup, spans: [Span], id: JobId) {
  require is_schedule(setup, spans)

  claim misses_in(spans).count(miss => miss.id == id)
    == if deadline(setup, id) <= end_of(spans) and shortfall(setup, spans, id) > 0 { 1 } else { 0 }

  // The report has the deadline's tick, and the work that was left then.
  claim every miss in misses_in(spans) {
    if miss.id == id {
      miss.tick == deadline(setup, id) and miss.work_left == shortfall(setup, spans, id)
    }
  }

  if spans.last() is some(span) {
    past = spans[..spans.size - 1]
    each_miss_is_reported_once(setup, past, id)
    shortfall_is_work_left(setup, past, id)
    prove misses_in(spans) == misses_in(past) + span.misses
    listed_once(span.misses, id)
  }
}

proof fn shortfall_is_work_left(setup: Setup, spans: [Span], id: JobId) {
  require is_schedule(setup, spans)

  claim work_left(setup, spans, id) >= 0
  claim if end_of(spans) <= deadline(setup, id) {
    shortfall(setup, spans, id) == work_left(setup, spans, id)
  }

  if spans.size > 0 { shortfall_is_work_left(setup, spans[..spans.size - 1], id) }
}

proof fn listed_once(misses: [Miss], id: JobId) {
  require every a in 0..misses.size, b in 0..a { misses[b].id.task < misses[a].id.task }

  claim misses.count(miss => miss.id == id) <= 1

  if misses.size > 0 { listed_once(misses[..misses.size - 1], id) }
}

pub spec fn misses_in(spans: [Span]) -> [Miss] { spans.flat_map(span => span.misses) }

// The work that a job needs, less what it got in the ticks before its deadline.
pub spec fn shortfall(setup: Setup, spans: [Span], id: JobId) -> Int {
  execution_time(setup, id)
    - spans.sum(span => min(work_in(span, id), max(deadline(setup, id) - span.start, 0)))
}

// ## The rules for each span

// No more jobs run than there are processors, and each has exactly one, to itself.
pub spec fn shares_processors(setup: Setup, span: Span) -> Bool {
  span.turns.size <= setup.processors
    and (every turn in span.turns { turn.processor <= setup.processors })
    and every a in 0..span.turns.size, b in 0..a {
      span.turns[b].id.task < span.turns[a].id.task
        and span.turns[b].processor != span.turns[a].processor
    }
}

// A job that runs is ready in all of the span's ticks. One that's ready in any of them only waits
// if every processor has a job that outranks it.
pub spec fn runs_earliest_deadlines(setup: Setup, past: [Span], span: Span) -> Bool {
  (every turn in span.turns {
    is_ready(setup, past, turn.id, span.start)
      and work_in(span, turn.id) <= work_left(setup, past, turn.id)
  })
    and every id: JobId {
      if is_ready(setup, past, id, span.end - 1) and not runs_in(span, id) {
        span.turns.size == setup.processors
          and every turn in span.turns { is_ahead(setup, turn.id, id) }
      }
    }
}

// A running job keeps its processor. One that resumes gets its last, unless that stays with a job
// that's running or outranks it. The others get the lowest that are left, in order of rank.
pub spec fn places_jobs(setup: Setup, past: [Span], span: Span) -> Bool {
  every turn in span.turns {
    if not stays(past, turn) {
      not was_running(past, turn.id)
        and (if last_processor(past, turn.id) is some(last) {
          any other in span.turns {
            other.processor == last
              and stays(past, other)
              and (was_running(past, other.id) or is_ahead(setup, other.id, turn.id))
          }
        })
        and every lower in 1..turn.processor {
          any other in span.turns {
            other.processor == lower and (stays(past, other) or is_ahead(setup, other.id, turn.id))
          }
        }
    }
  }
}

// A job migrates exactly if it last ran elsewhere. It pays while it owes anything, and no longer.
pub spec fn charges_migrations(setup: Setup, past: [Span], span: Span) -> Bool {
  every turn in span.turns {
    last = last_processor(past, turn.id)
    debt = owed(setup, past, turn.id) + charge_in(setup, span, turn.id)
    turn.moved_from == (if last == turn.processor { none } else { last })
      and turn.is_paying == (debt > 0)
      and paid_in(span, turn.id) <= debt
  }
}

// A span ends at the deadline of any unfinished job. It then reports the job, once, exactly if it
// still has work left.
pub spec fn reports_misses(setup: Setup, past: [Span], span: Span) -> Bool {
  (every id: JobId {
    if work_left(setup, past, id) > 0 and span.start < deadline(setup, id) <= span.end {
      deadline(setup, id) == span.end
        and (work_in(span, id) == work_left(setup, past, id)
          or any miss in span.misses { miss.id == id })
    }
  })
    and (every miss in span.misses {
      miss.tick == span.end == deadline(setup, miss.id)
        and miss.work_left == work_left(setup, past, miss.id) - work_in(span, miss.id)
    })
    and every a in 0..span.misses.size, b in 0..a {
      span.misses[b].id.task < span.misses[a].id.task
    }
}

// ## What a setup says about a job

pub spec fn is_job(setup: Setup, id: JobId) -> Bool {
  1 <= id.task <= setup.tasks.size and id.job >= 1
}

pub spec fn deadline(setup: Setup, id: JobId) -> Int {
  if is_job(setup, id) { due(setup.tasks[id.task - 1], id.job) } else { 0 }
}

pub spec fn execution_time(setup: Setup, id: JobId) -> Int {
  if is_job(setup, id) { setup.tasks[id.task - 1].execution_time } else { 0 }
}

pub spec fn is_ahead(setup: Setup, a: JobId, b: JobId) -> Bool {
  deadline(setup, a) < deadline(setup, b)
    or (deadline(setup, a) == deadline(setup, b) and a.task < b.task)
}

// ## What the spans so far say about a job

pub spec fn end_of(spans: [Span]) -> Int { spans.last()?.end else 0 }

pub spec fn runs_in(span: Span, id: JobId) -> Bool {
  any turn in span.turns { turn.id == id }
}

pub spec fn work_in(span: Span, id: JobId) -> Int {
  if any turn in span.turns { turn.id == id and not turn.is_paying } {
    span.end - span.start
  } else {
    0
  }
}

pub spec fn paid_in(span: Span, id: JobId) -> Int {
  if any turn in span.turns { turn.id == id and turn.is_paying } {
    span.end - span.start
  } else {
    0
  }
}

pub spec fn charge_in(setup: Setup, span: Span, id: JobId) -> Int {
  if any turn in span.turns { turn.id == id and turn.moved_from is not none } {
    setup.migration_cost
  } else {
    0
  }
}

pub spec fn work_left(setup: Setup, spans: [Span], id: JobId) -> Int {
  execution_time(setup, id) - spans.sum(span => work_in(span, id))
}

pub spec fn owed(setup: Setup, spans: [Span], id: JobId) -> Int {
  spans.sum(span => charge_in(setup, span, id) - paid_in(span, id))
}

pub spec fn last_processor(spans: [Span], id: JobId) -> Int? {
  span = try spans.last()
  if span.turns.first_where(turn => turn.id == id) is some(turn) { return turn.processor }
  last_processor(spans[..spans.size - 1], id)
}

pub spec fn stays(past: [Span], turn: Turn) -> Bool {
  last_processor(past, turn.id) == turn.processor
}

pub spec fn was_running(past: [Span], id: JobId) -> Bool {
  past.last() is some(span) and runs_in(span, id)
}

// A job is ready from its release until it finishes, once its task's job before it has finished.
pub spec fn is_ready(setup: Setup, past: [Span], id: JobId, tick: Int) -> Bool {
  is_job(setup, id)
    and (id.job - 1) * setup.tasks[id.task - 1].period <= tick
    and work_left(setup, past, id) > 0
    and work_left(setup, past, JobId { ..id, job: id.job - 1 }) == 0
}
