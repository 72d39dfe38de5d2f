// The scheduling rules for a single tick, in terms of the state alone, and a proof that they leave
// no choice. A task is known here by its index. None of this is built into the program.
import ../simulation { Setup, Turn }
import ../task_set { Task }

// A TaskState, with no limits on its numbers.
pub spec data Oldest { age: Int, work_left: Int, owed: Int, last_processor: Int?, is_running: Bool }

pub spec fn unstarted(task: Task, age: Int) -> Oldest {
  Oldest { age, work_left: task.execution_time, owed: 0, last_processor: none, is_running: false }
}

pub spec fn debt_on(job: Oldest, processor: Int, cost: Int) -> Int {
  job.owed + if job.last_processor is some(last) and last != processor { cost } else { 0 }
}

pub spec fn finishes(job: Oldest, given: Int?, cost: Int, length: Int) -> Bool {
  given is some(processor) and debt_on(job, processor, cost) <= 0 and job.work_left <= length
}

// What comes of `length` ticks that are all alike.
pub spec fn after(task: Task, job: Oldest, given: Int?, cost: Int, length: Int) -> Oldest {
  age = job.age + length
  processor = given else return Oldest { ..job, age, is_running: false }
  if finishes(job, given, cost, length) { return unstarted(task, age - task.period) }

  debt = debt_on(job, processor, cost)
  Oldest {
    age,
    work_left: if debt > 0 { job.work_left } else { job.work_left - length },
    owed: if debt > 0 { debt - length } else { 0 },
    last_processor: processor,
    is_running: true,
  }
}

pub spec fn processor_of(turns: [Turn], index: Int) -> Int? {
  claim (result is none) == every turn in turns { turn.id.task != index + 1 }
  claim result is none
    or any turn in turns { turn.id.task == index + 1 and result == turn.processor }

  turn = try turns.first_where(turn => turn.id.task == index + 1)
  turn.processor
}

pub spec fn is_ahead(setup: Setup, state: [Oldest], a: Int, b: Int) -> Bool {
  if not (0 <= a < state.size and 0 <= b < state.size and state.size == setup.tasks.size) {
    return false
  }

  (left_a, left_b) =
    (setup.tasks[a].deadline - state[a].age, setup.tasks[b].deadline - state[b].age)
  left_a < left_b or (left_a == left_b and a < b)
}

pub spec fn obeys(setup: Setup, state: [Oldest], turns: [Turn]) -> Bool {
  chooses(setup, state, turns) and places(setup, state, turns)
}

pub spec fn chooses(setup: Setup, state: [Oldest], turns: [Turn]) -> Bool {
  state.size == setup.tasks.size
    and turns.size <= setup.processors
    and (every a in 0..turns.size, b in 0..a {
      turns[b].id.task < turns[a].id.task and turns[b].processor != turns[a].processor
    })
    and (every turn in turns {
      1 <= turn.id.task <= state.size and state[turn.id.task - 1].age >= 0
    })
    and every i, job in state {
      if job.age >= 0 and processor_of(turns, i) is none {
        turns.size == setup.processors
          and every turn in turns { is_ahead(setup, state, turn.id.task - 1, i) }
      }
    }
}

pub spec fn stays(state: [Oldest], turn: Turn) -> Bool {
  1 <= turn.id.task <= state.size and state[turn.id.task - 1].last_processor == turn.processor
}

pub spec fn is_running(state: [Oldest], turn: Turn) -> Bool {
  1 <= turn.id.task <= state.size and state[turn.id.task - 1].is_running
}

pub spec fn places(setup: Setup, state: [Oldest], turns: [Turn]) -> Bool {
  every turn in turns { stays(state, turn) or may_move(setup, state, turns, turn) }
}

pub spec fn may_move(setup: Setup, state: [Oldest], turns: [Turn], turn: Turn) -> Bool {
  index = turn.id.task - 1
  0 <= index < state.size
    and not state[index].is_running
    and (if state[index].last_processor is some(last) {
      any other in turns {
        other.processor == last
          and stays(state, other)
          and (is_running(state, other) or is_ahead(setup, state, other.id.task - 1, index))
      }
    })
    and every lower in 1..turn.processor {
      any other in turns {
        other.processor == lower
          and (stays(state, other) or is_ahead(setup, state, other.id.task - 1, index))
      }
    }
}

// ## The state decides which jobs run, and where

pub proof fn leaves_no_choice(setup: Setup, state: [Oldest], ours: [Turn], theirs: [Turn]) {
  require obeys(setup, state, ours) and obeys(setup, state, theirs)

  claim every i in 0..state.size { processor_of(ours, i) == processor_of(theirs, i) }

  prove every turn in ours { task_runs_in(theirs, turn) } by {
    also_runs(setup, state, ours, theirs, turn)
  }

  // The same goes the other way round.
  prove every turn in theirs { task_runs_in(ours, turn) } by {
    also_runs(setup, state, theirs, ours, turn)
  }

  prove every a in ours, b in theirs {
    if a.id.task == b.id.task { a.processor == b.processor }
  } by {
    same_processor(setup, state, ours, theirs, a, b)
  }
}

spec fn task_runs_in(turns: [Turn], turn: Turn) -> Bool {
  any other in turns { other.id.task == turn.id.task }
}

spec fn have_same_tasks(ours: [Turn], theirs: [Turn]) -> Bool {
  (every turn in ours { task_runs_in(theirs, turn) })
    and every turn in theirs { task_runs_in(ours, turn) }
}

// Otherwise all of theirs would be ahead of it, and so would be ours too, which is one too many.
proof fn also_runs(setup: Setup, state: [Oldest], ours: [Turn], theirs: [Turn], turn: Turn) {
  require chooses(setup, state, ours) and chooses(setup, state, theirs) and ours.has(turn)

  claim task_runs_in(theirs, turn)

  if not task_runs_in(theirs, turn) {
    pigeonhole(theirs + [turn], each => each.id.task, ours.map(each => each.id.task))
  }
}

proof fn also_stays(setup: Setup, state: [Oldest], ours: [Turn], theirs: [Turn], a: Turn, b: Turn) {
  require obeys(setup, state, ours)
    and obeys(setup, state, theirs)
    and have_same_tasks(ours, theirs)
  require ours.has(a) and theirs.has(b) and a.id.task == b.id.task and stays(state, a)

  claim stays(state, b)

  if not stays(state, b) {
    if theirs.first_where(each => each.processor == a.processor) is some(rival) {
      if ours.first_where(each => each.id.task == rival.id.task) is some(moved) {
        prove not stays(state, moved) and may_move(setup, state, ours, moved)
      }
    }
  }
}

// The jobs that don't stay fill the same processors in the same order, from the lowest up.
proof fn same_processor(
  setup: Setup,
  state: [Oldest],
  ours: [Turn],
  theirs: [Turn],
  a: Turn,
  b: Turn,
) {
  require obeys(setup, state, ours)
    and obeys(setup, state, theirs)
    and have_same_tasks(ours, theirs)
  require ours.has(a) and theirs.has(b) and a.id.task == b.id.task
  decreases 2 * min(a.processor, b.processor) + if a.processor > b.processor { 1 } else { 0 }

  claim a.processor == b.processor

  if a.processor > b.processor {
    same_processor(setup, state, theirs, ours, b, a)
  } else if stays(state, a) {
    also_stays(setup, state, ours, theirs, a, b)
  } else if stays(state, b) {
    also_stays(setup, state, theirs, ours, b, a)
  } else if a.processor < b.processor {
    prove may_move(setup, state, theirs, b)
    if theirs.first_where(each => each.processor == a.processor) is some(rival) {
      if ours.first_where(each => each.id.task == rival.id.task) is some(moved) {
        // The job that has a's processor in theirs can't be anywhere in ours.
        if stays(state, rival) {
          also_stays(setup, state, theirs, ours, rival, moved)
        } else if stays(state, moved) {
          also_stays(setup, state, ours, theirs, moved, rival)
        } else if moved.processor < a.processor {
          same_processor(setup, state, ours, theirs, moved, rival)
        } else {
          prove may_move(setup, state, ours, moved)
        }
      }
    }
  }
}
