// The routes for studies.
import error
import format
import json { Json }
import sql { Row }
import server/auth
import server/db { Page, Tx }
import server/http { Created, SignedIn }
import server/owned
import server/row
import server/verbs { Verbs }
import ./access
import ./background { RowQueue, StudyQueue }
import ./dispatch { ProcessorCount }
import ./listing { Filter }
import ./progress { MigrationCost }
import ./quota { Quota }
import ./saved_sets
import ./study { Study, StudyRow }
import ./study_jobs
import ./task_set { RunTicks }

const max_counts = 8

pub fn add_routes(edit router: http.Router<Text>) {
  router.change("POST /task-sets/:id/studies", add)
  router.read("GET /studies", list)
  router.query("GET /studies/:id", show)
  router.change("DELETE /studies/:id", delete)
  router.background(study_jobs.work)
}

data NewStudy is Json {
  migration_cost: MigrationCost,
  min_processors: ProcessorCount,
  max_processors: ProcessorCount,
  max_ticks: RunTicks? = none,
}

fn add(member: SignedIn<Text>, edit tx: Tx, id: Int, new: NewStudy) -> Created<Study> {
  _ = saved_sets.find(edit tx, member.owner(), id)
  error.check(
    new.min_processors <= new.max_processors < new.min_processors + max_counts,
    "The range from min_processors to max_processors has to hold 1 to {max_counts} counts.",
  )

  studies = access.studies(member.owner())
  Quota.studies.check_room(edit tx, studies)

  // This comes before the insert, so that a study that's refused uses up no id.
  background.check_room(member.owner(), edit tx)
  added = row.required(tx.execute_one<Study>("""
    insert into {studies} (task_set_id, migration_cost, min_processors, max_processors, max_ticks)
    values ({id}, {new.migration_cost}, {new.min_processors}, {new.max_processors},
      {new.max_ticks else task_set.max_run_ticks})
    returning *
    """))

  StudyQueue {}.add_job(member.owner(), edit tx, added.id)
  Created(added)
}

fn list(member: SignedIn<Text>, filter: Filter, paging: owned.Wanted<100>) -> Page<Study> {
  filter.page(access.studies(member.owner()), paging.page())
}

// `findings` is none while it's being computed.
pub data Stored is Row { study: Study, findings: json.AsText<List<StudyRow>>? }

// Someone else's study gets 404, as if it didn't exist.
pub fn find(edit tx: Tx, member: auth.Owner, id: Int) -> Stored {
  error.found(tx.find<Stored>(access.studies(member), id))
}

data Finished {
  study: format.Flat<Study>,
  rows: List<StudyRow>,
  fewest_processors: ProcessorCount?,
}

Finished is Json { writes_null = true }

fn show(member: SignedIn<Text>, edit tx: Tx, id: Int) -> http.Response {
  stored = find(edit tx, member.owner(), id)
  findings = stored.findings else return background.still_computing()
  http.json(200, json.encode(Finished {
    study: format.Flat(stored.study),
    rows: findings.value,
    fewest_processors: study.fewest_processors(findings.value),
  }))
}

fn delete(member: SignedIn<Text>, edit tx: Tx, id: Int) {
  studies = access.studies(member.owner())
  StudyQueue {}.cancel_jobs(member.owner(), edit tx, studies.read_only().where("id = {id}"))
  tx.must_change("delete from {studies} where id = {id}")
}
