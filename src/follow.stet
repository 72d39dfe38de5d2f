// Follows a schedule as far as `setup.ticks`, and stops at its first miss or repeat.
//
// A backlog can grow for millions of hyperperiods, so this keeps just a few states, and simulates
// again to get back the others.
import ./pacing { PacedRun }
import ./progress { TaskState }
import ./proofs/every_run { first_misses_at, has_no_miss_by, has_state_at, repeats }
import ./proofs/schedule { end_of, misses_in }
import ./simulation { Setup }
import ./task_set { RunTicks, Tasks }

// Two ticks that have the same state.
pub data Repeat { from: Int, to: Int }

pub type Stop = miss(Int) | repeat(Repeat) | limit

pub fn to_miss(setup: Setup) -> Int? {
  var run = PacedRun(setup)
  first_miss_by(edit run, setup.ticks)
}

// Compares the states at multiples of the hyperperiod.
pub fn to_miss_or_repeat(setup: Setup, hyperperiod: RunTicks) -> Stop {
  claim if succeeds {
    match result {
      :miss(tick) => tick <= setup.ticks and first_misses_at(setup, tick)
      :repeat(first) => first.to <= setup.ticks
        and repeats(setup, first.from, first.to)
        and has_no_miss_by(setup, first.to)
      :limit => has_no_miss_by(setup, setup.ticks)
    }
  }

  var run = PacedRun(setup), watch = Watch(setup.tasks, run.simulation.state())
  while run.simulation.now() + hyperperiod <= setup.ticks {
    // Nothing has missed so far, and the mark is a state that every such run passes through.
    invariant misses_in(run.simulation.spans).is_empty()
      and has_state_at(setup, watch.marked_at, watch.marked)

    tick = run.simulation.now() + hyperperiod
    if first_miss_by(edit run, tick) is some(missed_at) { return :miss(missed_at) }
    if watch.see(setup.tasks, tick, run.simulation.state()) is some(repeat) {
      proof every_run.is_a_repeat(setup, repeat.from, repeat.to, watch.marked)
      return :repeat(first_repeat(setup, hyperperiod, repeat))
    }
  }

  (last_tick, last_state) = (run.simulation.now(), run.simulation.state())
  if first_miss_by(edit run, setup.ticks) is some(missed_at) { return :miss(missed_at) }
  if watch.is_latest_new { return :limit }

  // The watch may be late. But once a state has repeated, so has each after it, including the last.
  from = last_seen_before(setup, hyperperiod, last_tick, last_state) else return :limit
  :repeat(first_repeat(setup, hyperperiod, Repeat { from, to: last_tick }))
}

// Notices a repeat by Brent's method. It compares each state with one that it has marked, and moves
// the mark whenever the tick has doubled.
type Watch {
  marked: List<TaskState>,
  marked_at: Int = 0,
  most_work: Int,

  // A state with more work left than any before it can't be a repeat. That saves a second pass when
  // a backlog keeps growing.
  is_latest_new: Bool = true,
}

fn Watch.new(tasks: Tasks, take first: List<TaskState>) -> Watch {
  Watch { most_work: total_work_left(tasks, first), marked: first }
}

fn Watch.see(edit self, tasks: Tasks, tick: Int, take state: List<TaskState>) -> Repeat? {
  if state == @marked { return Repeat { from: @marked_at, to: tick } }

  work = total_work_left(tasks, state)
  @is_latest_new = work > @most_work
  @most_work = max(@most_work, work)
  if tick >= 2 * @marked_at {
    @marked = state
    @marked_at = tick
  }

  none
}

// At a multiple of the hyperperiod, this includes the jobs that are released then.
fn total_work_left(tasks: Tasks, state: [TaskState]) -> Int {
  var total = 0
  for index, task in tasks {
    total += state[index].work_left + state[index].age / task.period * task.execution_time
  }

  total
}

// Returns the last multiple of the hyperperiod before `tick` that had this state.
fn last_seen_before(setup: Setup, hyperperiod: Int, tick: Int, state: [TaskState]) -> Int? {
  proved require hyperperiod >= 1 and tick <= setup.ticks

  claim if succeeds and result is some(from) {
    0 <= from < tick and has_state_at(setup, from, state)
  }

  var run = PacedRun(setup), seen_at: Int? = none, earlier = 0
  while earlier < tick {
    invariant run.simulation.setup == setup and 0 <= end_of(run.simulation.spans) <= earlier

    if state_on_reaching(edit run, earlier) == state { seen_at = earlier }
    earlier += hyperperiod
  }

  seen_at
}

// `known` is one turn of the schedule's cycle, so the first repeat is just as long.
fn first_repeat(setup: Setup, hyperperiod: Int, known: Repeat) -> Repeat {
  proved require hyperperiod >= 1
    and repeats(setup, known.from, known.to)
    and known.to <= setup.ticks

  claim if succeeds {
    repeats(setup, result.from, result.to) and result.to <= known.to
  }

  var behind = PacedRun(setup), ahead = PacedRun(setup), from = 0
  while from < known.from {
    to = from + known.to - known.from
    state = state_on_reaching(edit behind, from)
    if state_on_reaching(edit ahead, to) == state {
      proof every_run.is_a_repeat(setup, from, to, state)
      return Repeat { from, to }
    }

    from += hyperperiod
  }

  known
}

// Runs on to `tick`, or until a deadline is missed.
fn first_miss_by(edit run: PacedRun, tick: Int) -> Int? {
  proved require end_of(run.simulation.spans) <= tick <= run.simulation.setup.ticks
  proved require misses_in(run.simulation.spans).is_empty()

  spec setup = (old run).simulation.setup
  claim run.simulation.setup == old run.simulation.setup
  claim if succeeds {
    if result is some(missed_at) {
      missed_at <= tick and first_misses_at(setup, missed_at)
    } else {
      end_of(run.simulation.spans) == tick
        and misses_in(run.simulation.spans).is_empty()
        and has_no_miss_by(setup, tick)
    }
  }

  while run.next_by(tick) is some(span) {
    if not span.misses.is_empty() {
      proof every_run.share_a_first_miss(setup, run.simulation.spans)
      return span.end
    }
  }

  proof every_run.share_a_clean_start(setup, run.simulation.spans, tick)
  none
}

// Runs on to `tick`, past any miss.
fn state_on_reaching(edit run: PacedRun, tick: Int) -> List<TaskState> {
  proved require end_of(run.simulation.spans) <= tick <= run.simulation.setup.ticks

  claim run.simulation.setup == old run.simulation.setup
  claim if succeeds {
    end_of(run.simulation.spans) == tick and has_state_at(run.simulation.setup, tick, result)
  }

  while run.next_by(tick) is not none {}
  run.simulation.state()
}
