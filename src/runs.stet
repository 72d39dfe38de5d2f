// The routes for runs. Only a run's setup is saved, since its schedule follows from that.
import error
import json { Json }
import sql { Row }
import server/auth
import server/db { Page, Tx }
import server/http { Created, SignedIn }
import server/owned
import server/row
import server/verbs { Verbs }
import ./access
import ./background { RowQueue, SummaryQueue }
import ./dispatch { ProcessorCount }
import ./listing { Filter }
import ./progress { MigrationCost }
import ./quota { Quota }
import ./run_size
import ./saved_sets
import ./simulation { Setup }
import ./summary_jobs
import ./task_set { RunTicks }

pub fn add_routes(edit router: http.Router<Text>) {
  router.change("POST /task-sets/:id/runs", add)
  router.read("GET /runs", list)
  router.query("GET /runs/:id", show)
  router.change("DELETE /runs/:id", delete)
}

pub data Run is Json, Row {
  id: Int,
  task_set_id: Int,
  processors: ProcessorCount,
  migration_cost: MigrationCost,
  ticks: RunTicks,
}

type Hyperperiods = Int where it >= 1

// A run lasts one hyperperiod, unless it gives a length in one of these two ways.
data NewRun is Json {
  processors: ProcessorCount,
  migration_cost: MigrationCost,
  hyperperiods: Hyperperiods? = none,
  ticks: RunTicks? = none,
}

fn NewRun.length(self, hyperperiod: RunTicks?) -> RunTicks {
  if @ticks is some(ticks) {
    error.check(@hyperperiods is none, "Give hyperperiods or ticks, but not both.")
    return ticks
  }

  whole_hyperperiods(@hyperperiods else 1, hyperperiod) else fail error.bad_request(
    "That's over 10^13 ticks. Ask for fewer hyperperiods, or for a number of ticks.",
    code: "too_long",
  )
}

fn whole_hyperperiods(count: Hyperperiods, hyperperiod: RunTicks?) -> RunTicks? {
  RunTicks.of(try count.checked_mul(try hyperperiod))
}

fn add(member: SignedIn<Text>, edit tx: Tx, id: Int, new: NewRun) -> Created<Run> {
  claim if succeeds {
    any summary_jobs.begin(_, _, run_id, _) returned _ { run_id == result.value.id }
  }

  saved = saved_sets.find(edit tx, member.owner(), id)
  setup = Setup {
    tasks: saved.tasks.value,
    processors: new.processors,
    migration_cost: new.migration_cost,
    ticks: new.length(saved.hyperperiod),
  }

  error.check(
    run_size.is_within(setup, run_size.max_size),
    "The run's jobs, times the sum of its tasks and processors, come to over 100 million.",
    code: "too_large",
  )

  runs = access.runs(member.owner())
  Quota.runs.check_room(edit tx, runs)
  run = row.required(tx.execute_one<Run>("""
    insert into {runs} (task_set_id, processors, migration_cost, ticks)
    values ({id}, {setup.processors}, {setup.migration_cost}, {setup.ticks})
    returning *
    """))

  summary_jobs.begin(member.owner(), edit tx, run.id, setup)
  Created(run)
}

pub data Opened { set_name: Text, setup: Setup }

pub fn open(edit tx: Tx, member: auth.Owner, id: Int) -> Opened? {
  run = try tx.find<Run>(access.runs(member), id)
  saved = saved_sets.find(edit tx, member, run.task_set_id)
  setup = Setup {
    tasks: saved.tasks.value,
    processors: run.processors,
    migration_cost: run.migration_cost,
    ticks: run.ticks,
  }

  Opened { set_name: saved.name, setup }
}

fn list(member: SignedIn<Text>, filter: Filter, paging: owned.Wanted<100>) -> Page<Run> {
  filter.page(access.runs(member.owner()), paging.page())
}

// Someone else's run gets 404, as if it didn't exist.
fn show(member: SignedIn<Text>, edit tx: Tx, id: Int) -> Run {
  error.found(tx.find<Run>(access.runs(member.owner()), id))
}

fn delete(member: SignedIn<Text>, edit tx: Tx, id: Int) {
  runs = access.runs(member.owner())
  SummaryQueue {}.cancel_jobs(member.owner(), edit tx, runs.read_only().where("id = {id}"))
  tx.must_change("delete from {runs} where id = {id}")
}
