// The route that shows a run's summary.
import error
import json
import sql { Row }
import server/db { Tx }
import server/http { SignedIn }
import server/verbs { Verbs }
import ./access
import ./background
import ./summary { Summary }
import ./summary_jobs

pub fn add_routes(edit router: http.Router<Text>) {
  router.query("GET /runs/:id/summary", show)
  router.background(summary_jobs.work)
}

data Stored is Row { id: Int, summary: json.AsText<Summary>? }

fn show(member: SignedIn<Text>, edit tx: Tx, id: Int) -> http.Response {
  stored = error.found(tx.find<Stored>(access.runs(member.owner()), id))
  totals = stored.summary else return background.still_computing()
  http.json(200, json.encode(totals.value))
}
