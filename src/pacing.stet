// Simulates a long run without holding up the other requests on its core.
import error
import tasks
import ./simulation { Setup, Simulation, Span }

// Gives `visit` each span in order. It fails if it's canceled, so that part of a run is never
// taken for the whole.
pub fn each_span(setup: Setup, visit: fn(take Span) fails error.Error) {
  for span in Simulation(setup) {
    if not tasks.yield_now() { fail error.unavailable("the simulation was canceled") }
    visit(span)
  }
}
