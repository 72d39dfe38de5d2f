// Works out each run's summary, at once if the run is small, and otherwise in the background.
import json
import tasks
import server/auth
import server/db { Tx }
import server/jobs
import server/jobs_sql { Queue }
import ./access
import ./background { RowQueue, SummaryQueue }
import ./run_size
import ./runs
import ./simulation { Setup }
import ./summary { Summary }

// A run of this size takes some milliseconds.
const max_size_at_once = 100_000

// Call this in the transaction that adds the run, so that a crash can't lose its summary.
pub fn begin(member: auth.Owner, edit tx: Tx, run_id: Int, setup: Setup) {
  claim if succeeds {
    (any save(_, _, id, totals) returned _ {
      id == run_id and totals is some(whole) and whole.is_for_whole_run(setup)
    }) or any enqueue(_, _, id) returned _ { id == run_id }
  }

  if run_size.is_within(setup, max_size_at_once) {
    return save(member, edit tx, run_id, summary.summarize(setup))
  }

  enqueue(member, edit tx, run_id)
}

fn enqueue(member: auth.Owner, edit tx: Tx, run_id: Int) {
  claim if succeeds { jobs_sql.Queue.add_and_get_id returned _ }

  background.check_room(member, edit tx)
  SummaryQueue {}.add_job(member, edit tx, run_id)
}

// The jobs only compute, so more at once wouldn't finish sooner. There's room for two so that one
// member's long runs don't keep another's waiting.
pub fn work() {
  options = jobs.Options {
    give_up: :not_ever,
    max_concurrent: 2,
    max_concurrent_per_owner: 1,
    try_timeout: 1h,
    limits: tasks.Limits { cpu: :total(10m) },
  }

  SummaryQueue {}.run(:exact, compute, save, options)
}

// Returns none if the run has been deleted.
fn compute(member: auth.Owner, job: jobs.Job<Int>) -> Summary? {
  run = try db.snapshot(tx => runs.open(edit tx, member, job.value))
  summary.summarize_paced(run.setup)
}

fn save(member: auth.Owner, edit tx: Tx, run_id: Int, computed: Summary?) {
  totals = computed else return
  tx.execute("update {access.runs(member)} set summary = {json.AsText(totals)} where id = {run_id}")
}
