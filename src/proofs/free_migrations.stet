// The setups in which no job ever pays for a migration, and a proof that none does. None of this is
// built into the program.
import ../simulation { Setup, Span, Turn }
import ./every_run
import ./run_states { advanced, state_at, turns_at }
import ./schedule { end_of, is_schedule }
import ./tick_rules { Oldest, debt_on, obeys, processor_of }

pub spec fn is_free(setup: Setup) -> Bool {
  setup.migration_cost == 0 or setup.processors == 1 or setup.tasks.size <= setup.processors
}

pub spec fn nobody_pays(setup: Setup, state: [Oldest], turns: [Turn]) -> Bool {
  every i, job in state {
    if processor_of(turns, i) is some(given) { debt_on(job, given, setup.migration_cost) == 0 }
  }
}

pub proof fn never_pays(setup: Setup, spans: [Span], tick: Int) {
  require is_free(setup) and is_schedule(setup, spans) and 0 <= tick < end_of(spans)

  claim nobody_pays(setup, state_at(setup, spans, tick), turns_at(spans, tick))

  stays_clear(setup, spans, tick)
  run_states.ticks_by_the_rules(setup, spans, tick)
}

// It owes nothing, and if it has started, it has no reason to go elsewhere.
spec fn is_clear(setup: Setup, job: Oldest) -> Bool {
  job.owed == 0
    and if job.last_processor is some(last) {
      (if setup.processors == 1 { last == 1 })
        and if setup.tasks.size <= setup.processors { job.is_running and job.age >= 0 }
    }
}

proof fn stays_clear(setup: Setup, spans: [Span], tick: Int) {
  require is_free(setup) and is_schedule(setup, spans) and 0 <= tick <= end_of(spans)
  decreases tick

  claim every job in state_at(setup, spans, tick) { is_clear(setup, job) }

  if tick == 0 {
    every_run.starts_afresh(setup, spans)
  } else {
    stays_clear(setup, spans, tick - 1)
    run_states.ticks_by_the_rules(setup, spans, tick - 1)
    is_clear_after_a_tick(setup, state_at(setup, spans, tick - 1), turns_at(spans, tick - 1))
  }
}

proof fn is_clear_after_a_tick(setup: Setup, state: [Oldest], turns: [Turn]) {
  require is_free(setup) and obeys(setup, state, turns)
  require every job in state { is_clear(setup, job) }

  claim every job in advanced(setup, state, turns, 1) { is_clear(setup, job) }

  prove every turn in turns {
    if setup.processors == 1 { turn.processor == 1 }
  }

  prove every i, job in state {
    if setup.tasks.size <= setup.processors and job.age >= 0 { processor_of(turns, i) is not none }
  } by {
    nobody_waits(setup, state, turns, i)
  }
}

// A job that waited would be behind as many other tasks as there are processors.
proof fn nobody_waits(setup: Setup, state: [Oldest], turns: [Turn], index: Int) {
  require obeys(setup, state, turns) and setup.tasks.size <= setup.processors
  require 0 <= index < state.size and state[index].age >= 0

  claim processor_of(turns, index) is not none

  pigeonhole_in_range(turns, turn => turn.id.task - 1, 0, state.size)
}
