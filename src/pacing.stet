// Simulates a long run without holding up the other requests on its core.
import error
import tasks
import ./proofs/schedule
import ./simulation { Setup, Simulation, Span }

pub type Pacer { batch_size: Int, in_batch: Int = 0 }

pub fn Pacer.new(setup: Setup) -> Pacer {
  // A small set's span takes less time than an offer to yield does. A batch is some microseconds.
  Pacer { batch_size: 200.ceil_div(setup.tasks.size + setup.processors) }
}

// Call this once for each span. It fails if the task has been canceled.
pub fn Pacer.pace(edit self) {
  if @in_batch == @batch_size {
    @in_batch = 0
    if not tasks.yield_now() { fail error.unavailable("the simulation was canceled") }
  }

  @in_batch += 1
}

pub type PacedRun { pub readonly simulation: Simulation, pacer: Pacer }

pub fn PacedRun.new(setup: Setup) -> PacedRun {
  PacedRun { simulation: Simulation(setup), pacer: Pacer(setup) }
}

// Returns the next span, or none at the run's end. It fails if it's canceled, so that part of a run
// is never taken for the whole.
pub fn PacedRun.next(edit self) -> Span? {
  claim if succeeds and result is none {
    schedule.is_whole_run(@simulation.setup, @simulation.spans)
  }

  @pacer.pace()
  @simulation.next()
}

// Like `next`, but it goes no further than `tick`.
pub fn PacedRun.next_by(edit self, tick: Int) -> Span? {
  @pacer.pace()
  @simulation.next_by(tick)
}
