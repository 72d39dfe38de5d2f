// The terms that simulation.stet's claims use. None of this is built into the program.
part of simulation

// ## How the state sums up the spans so far

spec fn Machine.is_after(self, setup: Setup, spans: [Span]) -> Bool {
  @processors == setup.processors
    and @migration_cost == setup.migration_cost
    and @ticks == setup.ticks
    and @now == schedule.end_of(spans) <= @ticks
    and @tasks.size == setup.tasks.size
    and (every i, task in @tasks { task.task == setup.tasks[i] })
    and every id: JobId { knows_job(@tasks, setup, spans, id) }
}

spec fn knows_job(tasks: [Progress], setup: Setup, spans: [Span], id: JobId) -> Bool {
  if id.task < 1 or id.task > tasks.size or id.job < tasks[id.task - 1].job {
    return schedule.work_left(setup, spans, id) == 0
  }

  task = tasks[id.task - 1]
  is_oldest = id.job == task.job
  schedule.work_left(setup, spans, id) == task.work_left_of(id.job)
    and schedule.owed(setup, spans, id) == (if is_oldest { task.owed } else { 0 })
    and schedule.last_processor(spans, id) == (if is_oldest { task.last_processor } else { none })
    and schedule.was_running(spans, id) == (is_oldest and task.is_running)
}

proof fn has_the_same_state(setup: Setup, spans: [Span], tasks: [Progress], index: Int) {
  require schedule.is_schedule(setup, spans) and 0 <= index < tasks.size == setup.tasks.size
  require every id: JobId { knows_job(tasks, setup, spans, id) }

  spec job = run_states.last_state(setup, spans)[index]
  spec task = tasks[index]
  claim job.age == schedule.end_of(spans) - (task.job - 1) * setup.tasks[index].period
    and job.work_left == task.work_left
    and job.owed == task.owed
    and job.last_processor == task.last_processor
    and job.is_running == task.is_running

  run_states.sums_up(setup, spans, index)
  number = run_states.oldest_job(setup, spans, index)
  id = JobId { task: index + 1, job: min(task.job, number) }
  prove knows_job(tasks, setup, spans, id)
    and run_states.describes_job(setup, spans, job, number, id)
}

proof fn placed_by_the_rules(setup: Setup, past: [Span], before: [Progress], span: Span) {
  require schedule.is_schedule(setup, past)
  require before.size == setup.tasks.size
    and every i, task in before { task.task == setup.tasks[i] }
  require every id: JobId { knows_job(before, setup, past, id) }
  require every turn in span.turns {
    1 <= turn.id.task <= before.size and turn.id.job == before[turn.id.task - 1].job
  }

  require every turn in span.turns { is_placed(before, span.turns, turn) }

  claim schedule.places_jobs(setup, past, span)

  prove every turn in span.turns {
    task = before[turn.id.task - 1]
    schedule.last_processor(past, turn.id) == task.last_processor
      and schedule.was_running(past, turn.id) == task.is_running
      and schedule.stays(past, turn) == has_stayed(before, turn)
  }

  prove every a in span.turns, b in span.turns {
    schedule.is_ahead(setup, a.id, b.id) == outranks(before, a.id.task - 1, b.id.task - 1)
  }

  prove every a in span.turns, b in span.turns {
    if schedule.was_running(past, a.id) and schedule.was_running(past, b.id) and a.id != b.id {
      schedule.last_processor(past, a.id) != schedule.last_processor(past, b.id)
    }
  }
}

// ## Late jobs

// Whether the task has an unfinished job whose deadline has come.
pub spec fn Simulation.is_late(self, index: Int) -> Bool {
  @machine.tasks.get(index) is some(task) and due(task.task, task.job) <= task.now
}

// A task becomes late just by a miss, and stays so until a job of its finishes late.
pub spec fn Simulation.follows_late_jobs(self, before: Simulation, next: Span?) -> Bool {
  every i in 0..@setup.tasks.size {
    if next is some(span) {
      (before.is_late(i) or any miss in span.misses { miss.id.task == i + 1 })
        == (@is_late(i) or finishes_late(@setup, span, i))
    } else {
      @is_late(i) == before.is_late(i)
    }
  }
}

pub spec fn finishes_late(setup: Setup, span: Span, index: Int) -> Bool {
  task = setup.tasks.get(index) else return false
  any id in span.finished { id.task == index + 1 and due(task, id.job) < span.end }
}

// ## What `step` promises

spec fn is_released(task: Progress, tick: Int) -> Bool { (task.job - 1) * task.task.period <= tick }

spec fn has_turn(turns: [Turn], index: Int) -> Bool {
  any turn in turns { turn.id.task == index + 1 }
}

spec fn has_miss(misses: [Miss], index: Int, job: Int) -> Bool {
  any miss in misses { miss.id.task == index + 1 and miss.id.job == job }
}

spec fn has_stood_still(before: Progress, after: Progress) -> Bool {
  after.job == before.job
    and after.work_left == before.work_left
    and after.owed == before.owed
    and after.last_processor == before.last_processor
}

// What a turn of `length` ticks does to its job.
spec fn is_charged(before: Progress, turn: Turn, cost: Int, length: Int, after: Progress) -> Bool {
  has_moved = before.last_processor is some(last) and last != turn.processor
  owed = before.owed + if has_moved { cost } else { 0 }
  work = if owed > 0 { 0 } else { length }
  turn.moved_from == (if has_moved { before.last_processor } else { none })
    and turn.is_paying == (owed > 0)
    and after.owed == owed - (length - work)
    and after.is_running == (after.job == before.job)
    and if work == before.work_left {
      after.job == before.job + 1
        and after.work_left == before.task.execution_time
        and after.last_processor is none
    } else {
      after.job == before.job
        and after.work_left == before.work_left - work
        and after.last_processor == turn.processor
    }
}

spec fn has_stayed(before: [Progress], turn: Turn) -> Bool {
  1 <= turn.id.task <= before.size and before[turn.id.task - 1].last_processor == turn.processor
}

spec fn is_placed(before: [Progress], turns: [Turn], turn: Turn) -> Bool {
  index = turn.id.task - 1
  if has_stayed(before, turn) { return true }
  0 <= index < before.size
    and (if before[index].last_processor is some(last) {
      any other in turns {
        other.processor == last
          and has_stayed(before, other)
          and has_prior_right(before, other.id.task - 1, index)
      }
    })
    and every lower in 1..turn.processor {
      any other in turns {
        other.processor == lower
          and 1 <= other.id.task <= before.size
          and (has_stayed(before, other) or outranks(before, other.id.task - 1, index))
      }
    }
}

spec fn has_no_deadline_before(task: Progress, time: Int) -> Bool {
  every job: Int {
    job < task.job or not (task.now < due(task.task, job) < time)
  }
}

// ## What the helpers of `step` promise it

spec fn owed_on(task: Progress, processor: Int, cost: Int) -> Int {
  task.owed + if task.last_processor is some(last) and last != processor { cost } else { 0 }
}

spec fn is_switched(before: Progress, given: Processor?, cost: Int, after: Progress) -> Bool {
  after.task == before.task
    and after.now == before.now
    and after.job == before.job
    and after.work_left == before.work_left
    and after.is_running == (given is not none)
    and if given is some(processor) {
      after.last_processor == processor and after.owed == owed_on(before, processor, cost)
    } else {
      has_stood_still(before, after)
    }
}

spec fn are_turns(turns: [Turn], before: [Progress], assigned: [Processor?], cost: Int) -> Bool {
  assigned.size <= before.size
    and turns.size == assigned.count(given => given is not none)
    and (every a in 0..turns.size, b in 0..a { turns[b].id.task < turns[a].id.task })
    and (every i, given in assigned { given is none or has_turn(turns, i) })
    and every turn in turns {
      1 <= turn.id.task <= assigned.size
        and assigned[turn.id.task - 1] == turn.processor
        and is_turn_of(before[turn.id.task - 1], turn, cost)
    }
}

spec fn is_turn_of(task: Progress, turn: Turn, cost: Int) -> Bool {
  turn.id.job == task.job
    and turn.moved_from
      == (if task.last_processor == turn.processor { none } else { task.last_processor })
    and turn.is_paying == (owed_on(task, turn.processor, cost) > 0)
}

spec fn is_advanced(before: Progress, time: Int, after: Progress) -> Bool {
  length = time - before.now
  paid = if before.is_running and before.owed > 0 { length } else { 0 }
  work = if before.is_running and before.owed == 0 { length } else { 0 }
  after.task == before.task
    and after.now == time
    and after.owed == before.owed - paid
    and after.is_running == (before.is_running and after.job == before.job)
    and has_no_deadline_before(before, time)
    and if work == before.work_left {
      after.job == before.job + 1
        and after.work_left == before.task.execution_time
        and after.last_processor is none
    } else {
      after.job == before.job
        and after.work_left == before.work_left - work
        and after.last_processor == before.last_processor
    }
}

// Whether these are the jobs that the first `count` tasks have finished.
spec fn are_finished(finished: [JobId], after: [Progress], before: [Progress], count: Int) -> Bool {
  0 <= count <= after.size
    and after.size == before.size
    and (every id in finished {
      1 <= id.task <= count and before[id.task - 1].job == id.job < after[id.task - 1].job
    })
    and every i in 0..count {
      after[i].job == before[i].job or any id in finished { id.task == i + 1 }
    }
}

// Whether these are the misses of the first `count` tasks.
spec fn are_misses(
  misses: [Miss],
  after: [Progress],
  before: [Progress],
  count: Int,
  time: Int,
) -> Bool {
  0 <= count <= after.size
    and after.size == before.size
    and (every a in 0..misses.size, b in 0..a { misses[b].id.task < misses[a].id.task })
    and (every miss in misses {
      1 <= miss.id.task <= count
        and miss.tick == time
        and miss.id.job >= after[miss.id.task - 1].job
        and miss.work_left == after[miss.id.task - 1].work_left_of(miss.id.job)
        and time == due(before[miss.id.task - 1].task, miss.id.job)
    })
    and every i in 0..count {
      every job: Int {
        if job >= after[i].job and before[i].now < due(before[i].task, job) <= time {
          has_miss(misses, i, job)
        }
      }
    }
}
