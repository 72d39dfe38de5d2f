// What the routes that simulate a run as they send it have in common.
import error
import server/db
import server/http { SignedIn }
import server/slots
import ./runs { Opened }
import ./task_set { RunTicks }

// A stream's CPU time starts again whenever it sends something, but it may have to simulate the
// whole of the largest run first. It yields all the while, so others don't wait for it.
pub const options = http.Options { cpu: 60s }

const streams = slots.Limit { name: "replays", max_per_key: 4 }

// A long run has more rows than a browser or a spreadsheet can hold, so a reader may ask for just
// some ticks.
pub data Window is http.Query { from: Size? = none, until: RunTicks? = none }

// Returns `from` and `until` for a run of this length, or refuses them.
pub fn Window.within(self, ticks: RunTicks) -> (Size, RunTicks) {
  (first_tick, until) = (@from else 0, @until else ticks)
  error.check(
    first_tick < until <= ticks,
    "from has to be less than until, which can be {ticks} at most.",
  )

  (first_tick, until)
}

// Loads a member's run and calls `send`, which holds no connection to the database.
pub fn with_run(member: SignedIn<Text>, id: Int, send: fn(Opened) fails error.Error) {
  run = error.found(db.snapshot(tx => runs.open(edit tx, member.owner(), id)))
  slots.try_run(streams, member.id, () => send(run)) else fail error.new(
    429,
    "Too many of your timelines and downloads are being sent.",
    code: "too_many_streams",
  )
}
