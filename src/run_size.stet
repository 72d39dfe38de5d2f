// The limit on a run's size, which is its jobs times the sum of its tasks and processors. Its time
// to simulate is roughly in proportion, and is some seconds for the largest.
import ./simulation { Setup }
import ./task_set { RunTicks }

pub const max_size = 100_000_000

// This divides, since the product may not fit in an Int.
pub fn is_within(setup: Setup, size: Int) -> Bool {
  task_set.job_count(setup.tasks, setup.ticks) <= size / (setup.tasks.size + setup.processors)
}

// Returns `setup.ticks`, or if that run would be too large, the most ticks that aren't. One tick
// never is.
pub fn longest_accepted(setup: Setup) -> RunTicks {
  var accepted: RunTicks = 1, refused: Int = setup.ticks + 1
  while accepted + 1 < refused {
    ticks = (accepted + refused) / 2
    if is_within(Setup { ..setup, ticks }, max_size) { accepted = ticks } else { refused = ticks }
  }

  accepted
}
