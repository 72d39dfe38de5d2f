// The routes for saved task sets. A set never changes, so its runs can be simulated again at will.
import error
import json { Json }
import sql { Row }
import server/auth
import server/db { Tx }
import server/http { Created, SignedIn }
import server/row
import server/row_ids { Id }
import server/verbs { Verbs }
import ./access { TaskSets }
import ./background { RowQueue, StudyQueue, SummaryQueue }
import ./quota { Quota }
import ./task_set { RunTicks, Tasks, Utilization }

pub fn add_routes(edit router: http.Router<Text>) {
  // There's room for the most tasks, however they're indented.
  router.with(http.Options { max_body: 256 << 10 }, group => group.change("POST /task-sets", save))
  router.query("GET /task-sets/:id", show)
  router.change("DELETE /task-sets/:id", delete)
}

type Name = Text where 1 <= it.char_count() <= 100

data NewSet is Json { name: Name, tasks: Tasks }

pub data SavedSet is Row {
  id: Id<TaskSets>,
  name: Text,
  task_count: Int,
  utilization: Utilization,
  hyperperiod: RunTicks?,
  tasks: json.AsText<Tasks>,
}

pub SavedSet is Json { writes_null = true }

fn save(member: SignedIn<Text>, edit tx: Tx, new: NewSet) -> Created<SavedSet> {
  sets = access.task_sets(member.owner())
  Quota.task_sets.check_room(edit tx, sets)
  Created(row.required(tx.execute_one<SavedSet>("""
    insert into {sets} (name, task_count, utilization, hyperperiod, tasks)
    values ({new.name}, {new.tasks.size}, {task_set.utilization(new.tasks)},
      {task_set.hyperperiod(new.tasks)}, {json.AsText(new.tasks)})
    returning *
    """)))
}

// Someone else's set gets 404, as if it didn't exist.
pub fn find(edit tx: Tx, member: auth.Owner, id: Int) -> SavedSet {
  error.found(tx.find<SavedSet>(access.task_sets(member), id))
}

fn show(member: SignedIn<Text>, edit tx: Tx, id: Int) -> SavedSet {
  find(edit tx, member.owner(), id)
}

fn delete(member: SignedIn<Text>, edit tx: Tx, id: Int) {
  its_runs = access.runs(member.owner()).read_only().where("task_set_id = {id}")
  SummaryQueue {}.cancel_jobs(member.owner(), edit tx, its_runs)
  its_studies = access.studies(member.owner()).read_only().where("task_set_id = {id}")
  StudyQueue {}.cancel_jobs(member.owner(), edit tx, its_studies)
  tx.must_change("delete from {access.task_sets(member.owner())} where id = {id}")
}
