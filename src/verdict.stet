// Settles whether a set is schedulable, by following its schedule until it misses or repeats.
//
// A backlog can grow for millions of hyperperiods, so this keeps just a few states, and simulates
// again to get back the others.
import json { Json }
import ./pacing { PacedRun }
import ./progress { TaskState }
import ./simulation { Setup }
import ./task_set { Tasks }

pub type Verdict = misses | schedulable | overloaded | undecided
pub Verdict is Json

pub data Outcome { verdict: Verdict, ticks: Int, repeats_from: Int? = none }

// Two ticks that have the same state.
data Repeat { from: Int, to: Int }

// Looks as far as `setup.ticks`, and that tick counts.
pub fn judge(setup: Setup) -> Outcome {
  // A hyperperiod that's none is longer than any run, so none of its multiples is reached.
  hyperperiod = task_set.hyperperiod(setup.tasks) else (task_set.max_run_ticks + 1)
  var run = PacedRun(setup), watch = Watch(setup.tasks, run.simulation.state())
  for count in 1..=setup.ticks / hyperperiod {
    tick = count * hyperperiod
    if first_miss_by(edit run, tick) is some(missed_at) { return misses(missed_at) }
    if watch.see(setup.tasks, tick, run.simulation.state()) is some(repeat) {
      return schedulable(first_repeat(setup, hyperperiod, repeat))
    }
  }

  (last_tick, last_state) = (run.simulation.now(), run.simulation.state())
  if first_miss_by(edit run, setup.ticks) is some(missed_at) { return misses(missed_at) }

  // The watch may be late. But once a state has repeated, so has each after it, including the last.
  if not watch.is_latest_new
      and last_seen_before(setup, hyperperiod, last_tick, last_state) is some(from) {
    return schedulable(first_repeat(setup, hyperperiod, Repeat { from, to: last_tick }))
  }

  is_overloaded = task_set.is_overloaded(setup.tasks, setup.processors)
  Outcome { verdict: if is_overloaded { :overloaded } else { :undecided }, ticks: setup.ticks }
}

fn misses(tick: Int) -> Outcome { Outcome { verdict: :misses, ticks: tick } }

fn schedulable(repeat: Repeat) -> Outcome {
  Outcome { verdict: :schedulable, ticks: repeat.to, repeats_from: repeat.from }
}

// Notices a repeat by Brent's method. It compares each state with one that it has marked, and moves
// the mark whenever the tick has doubled.
type Watch {
  marked: List<TaskState>,
  marked_at: Int = 0,
  most_work: Int,

  // A state with more work left than any before it can't be a repeat. That saves a second pass when
  // a backlog keeps growing.
  is_latest_new: Bool = true,
}

fn Watch.new(tasks: Tasks, take first: List<TaskState>) -> Watch {
  Watch { most_work: work_left(tasks, first), marked: first }
}

fn Watch.see(edit self, tasks: Tasks, tick: Int, take state: List<TaskState>) -> Repeat? {
  if state == @marked { return Repeat { from: @marked_at, to: tick } }

  work = work_left(tasks, state)
  @is_latest_new = work > @most_work
  @most_work = max(@most_work, work)
  if tick >= 2 * @marked_at {
    @marked = state
    @marked_at = tick
  }

  none
}

// At a multiple of the hyperperiod, this includes the jobs that are released then.
fn work_left(tasks: Tasks, state: [TaskState]) -> Int {
  var total = 0
  for index, task in tasks {
    total += state[index].work_left + state[index].age / task.period * task.execution_time
  }

  total
}

// Returns the last multiple of the hyperperiod before `tick` that had this state.
fn last_seen_before(setup: Setup, hyperperiod: Int, tick: Int, state: [TaskState]) -> Int? {
  var run = PacedRun(setup), seen_at: Int? = none
  for count in 0..tick / hyperperiod {
    if state_at(edit run, count * hyperperiod) == state { seen_at = count * hyperperiod }
  }

  seen_at
}

// `known` is one turn of the schedule's cycle, so the first repeat is just as long.
fn first_repeat(setup: Setup, hyperperiod: Int, known: Repeat) -> Repeat {
  var behind = PacedRun(setup), ahead = PacedRun(setup)
  for count in 0..known.from / hyperperiod {
    from = count * hyperperiod
    to = from + known.to - known.from
    if state_at(edit behind, from) == state_at(edit ahead, to) { return Repeat { from, to } }
  }

  known
}

// Runs on to `tick`, or until a deadline is missed.
fn first_miss_by(edit run: PacedRun, tick: Int) -> Int? {
  while run.next_by(tick) is some(span) {
    if not span.misses.is_empty() { return span.end }
  }

  none
}

fn state_at(edit run: PacedRun, tick: Int) -> List<TaskState> {
  while run.next_by(tick) is not none {}
  run.simulation.state()
}
