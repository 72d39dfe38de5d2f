// Works out each study's rows, always in the background.
import json
import tasks
import server/auth
import server/db { Tx }
import server/jobs
import server/jobs_sql { Queue }
import ./access
import ./background { StudyQueue }
import ./saved_sets
import ./study { Study, StudyRow }
import ./task_set { Tasks }

// Most studies are over in a moment, and some take minutes. There's room for several members', so
// that a few long ones don't keep the rest waiting. A study has up to eight rows, and a row may go
// through the largest run four times, which is some 15 minutes in all.
pub fn work() {
  options = jobs.Options {
    give_up: :not_ever,
    max_concurrent: 4,
    max_concurrent_per_owner: 1,
    try_timeout: 12h,
    limits: tasks.Limits { cpu: :total(2h) },
  }

  StudyQueue {}.run(:exact, compute, save, options)
}

// Returns none if the study has been deleted.
fn compute(member: auth.Owner, job: jobs.Job<Int>) -> List<StudyRow>? {
  opened = try db.snapshot(tx => open(edit tx, member, job.value))
  opened.study.rows(opened.tasks)
}

fn save(member: auth.Owner, edit tx: Tx, id: Int, computed: List<StudyRow>?) {
  rows = computed else return
  tx.execute("update {access.studies(member)} set findings = {json.AsText(rows)} where id = {id}")
}

data Opened { study: Study, tasks: Tasks }

fn open(edit tx: Tx, member: auth.Owner, id: Int) -> Opened? {
  found = try tx.find<Study>(access.studies(member), id)
  Opened { study: found, tasks: saved_sets.find(edit tx, member, found.task_set_id).tasks.value }
}
