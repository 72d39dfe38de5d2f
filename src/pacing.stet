// Simulates a long run without holding up the other requests on its core.
import error
import tasks
import ./schedule
import ./simulation { Setup, Simulation, Span }

pub type PacedRun { pub readonly simulation: Simulation, batch_size: Int, in_batch: Int = 0 }

pub fn PacedRun.new(setup: Setup) -> PacedRun {
  // A small set's span takes less time than an offer to yield does. A batch is some microseconds.
  batch_size = 200.ceil_div(setup.tasks.size + setup.processors)
  PacedRun { simulation: Simulation(setup), batch_size }
}

// Returns the next span, or none at the run's end. It fails if it's canceled, so that part of a run
// is never taken for the whole.
pub fn PacedRun.next(edit self) -> Span? {
  claim if succeeds and result is none {
    schedule.is_whole_run(@simulation.setup, @simulation.spans)
  }

  @pace()
  @simulation.next()
}

// Like `next`, but it goes no further than `tick`.
pub fn PacedRun.next_by(edit self, tick: Int) -> Span? {
  @pace()
  @simulation.next_by(tick)
}

fn PacedRun.pace(edit self) {
  if @in_batch == @batch_size {
    @in_batch = 0
    if not tasks.yield_now() { fail error.unavailable("the simulation was canceled") }
  }

  @in_batch += 1
}
