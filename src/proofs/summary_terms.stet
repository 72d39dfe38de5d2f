// The terms that summary.stet's claims use. None of this is built into the program.
part of summary

// Whether a summary has the misses and migrations of these spans, and all of their processor ticks.
spec fn Summary.adds_up(self, setup: Setup, spans: [Span]) -> Bool {
  @misses == misses_in(spans).size
    and @first_miss_tick == misses_in(spans).first()?.tick
    and @tasks.size == setup.tasks.size
    and (every i, task in @tasks {
      task.misses == misses_in(spans).count(miss => miss.id.task == i + 1)
    })
    and @migrations == spans.sum(span => span.turns.count(turn => turn.moved_from is not none))
    and @processor_ticks() == setup.processors * schedule.end_of(spans)
}

// What adding one span does to those figures.
spec fn Summary.is_sum_of(self, before: Summary, setup: Setup, span: Span) -> Bool {
  @misses == before.misses + span.misses.size
    and @first_miss_tick == (before.first_miss_tick else span.misses.first()?.tick)
    and @tasks.size == before.tasks.size
    and (every i, task in @tasks {
      task.misses == before.tasks[i].misses + span.misses.count(miss => miss.id.task == i + 1)
        and task.looks_late() == (before.tasks[i].looks_late() or finishes_late(setup, span, i))
    })
    and @migrations == before.migrations + span.turns.count(turn => turn.moved_from is not none)
    and @processor_ticks() == before.processor_ticks() + setup.processors * (span.end - span.start)
}

spec fn Summary.processor_ticks(self) -> Int { @work_ticks + @migration_ticks + @idle_ticks }

proof fn still_adds_up(before: Summary, after: Summary, setup: Setup, spans: [Span]) {
  require spans.size > 0 and schedule.is_schedule(setup, spans)
  require before.adds_up(setup, spans[..spans.size - 1])
    and after.is_sum_of(before, setup, spans[spans.size - 1])

  claim after.adds_up(setup, spans)
}

spec data Simulated { spans: List<Span> }

pub spec fn Summary.is_for_whole_run(self, setup: Setup) -> Bool {
  @shows_who_is_late() and any run: Simulated {
    schedule.is_whole_run(setup, run.spans) and @adds_up(setup, run.spans)
  }
}

// A task that missed never looks on time, and one that didn't never looks late.
spec fn Summary.shows_who_is_late(self) -> Bool {
  every task in @tasks { task.looks_late() == (task.misses > 0) }
}

spec fn TaskSummary.looks_late(self) -> Bool { @worst_tardiness is some(ticks) and ticks > 0 }

// Partway through a run, a task that missed either looks late already or still has a late job.
spec fn Summary.keeps_up_with(self, simulation: Simulation) -> Bool {
  every i, task in @tasks {
    (task.misses > 0) == (task.looks_late() or simulation.is_late(i))
  }
}
