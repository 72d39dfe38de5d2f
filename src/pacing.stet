// Simulates a long run without holding up the other requests on its core.
import error
import tasks
import ./simulation { Setup, Simulation, Span }

// Gives `visit` each span in order. It fails if it's canceled, so that part of a run is never
// taken for the whole.
pub fn each_span(setup: Setup, visit: fn(take Span) fails error.Error) {
  // A small set's span takes less time than an offer to yield does. A batch is some microseconds.
  batch_size = 200.ceil_div(setup.tasks.size + setup.processors)
  var in_batch = 0
  for span in Simulation(setup) {
    visit(span)
    in_batch += 1
    if in_batch < batch_size { continue }
    in_batch = 0
    if not tasks.yield_now() { fail error.unavailable("the simulation was canceled") }
  }
}
