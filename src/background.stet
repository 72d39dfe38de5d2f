// The queues for large runs' summaries and for studies' rows, and all that they have in common. A
// study can take minutes, so the two are kept apart, but they share a member's limit.
import error
import sql
import server/auth
import server/db { Tx }
import server/http
import server/jobs_sql
import ./access { Runs, Studies }

const max_waiting_per_member = 100

// A job holds the id of a row in `Table`, and that row holds the job's id, so that it can be
// canceled.
pub trait RowQueue: jobs_sql.Queue<auth.Owner> of Int {
  type Table
  record_job(member: auth.Owner, edit tx: Tx, id: Int, job_id: Str) fails error.Error
  unfinished_jobs(edit tx: Tx, rows: sql.Rows<Self.Table>) -> List<Text> fails error.Error
}

pub data SummaryQueue {}

pub SummaryQueue is jobs_sql.Queue<auth.Owner> {
  name = "summaries"
  Value = Int
}

pub SummaryQueue is RowQueue {
  Table = Runs

  fn record_job(member: auth.Owner, edit tx: Tx, id: Int, job_id: Str) {
    tx.execute("update {access.runs(member)} set summary_job = {job_id} where id = {id}")
  }

  fn unfinished_jobs(edit tx: Tx, rows: sql.Rows<Runs>) -> List<Text> {
    tx.all<Text>("select summary_job from {rows} where summary is null and summary_job is not null")
  }
}

pub data StudyQueue {}

pub StudyQueue is jobs_sql.Queue<auth.Owner> {
  name = "studies"
  Value = Int
}

pub StudyQueue is RowQueue {
  Table = Studies

  fn record_job(member: auth.Owner, edit tx: Tx, id: Int, job_id: Str) {
    tx.execute("update {access.studies(member)} set job = {job_id} where id = {id}")
  }

  fn unfinished_jobs(edit tx: Tx, rows: sql.Rows<Studies>) -> List<Text> {
    tx.all<Text>("select job from {rows} where findings is null and job is not null")
  }
}

// Call this before `add_job`, for either queue.
pub fn check_room(member: auth.Owner, edit tx: Tx) {
  waiting = SummaryQueue {}.count_for(edit tx, member) + StudyQueue {}.count_for(edit tx, member)
  if waiting >= max_waiting_per_member {
    fail error.new(
      429,
      "Too many of your studies and summaries are waiting.",
      code: "too_many_waiting",
    )
  }
}

// Call this in the transaction that adds the row, so that a crash can't lose its result.
pub fn RowQueue.add_job(self, member: auth.Owner, edit tx: Tx, id: Int) {
  claim if succeeds { jobs_sql.Queue.add_and_get_id returned _ }

  job_id = @add_and_get_id(edit tx, member, id)
  Self.record_job(member, edit tx, id, job_id)
}

// Call this before these rows are deleted, so that they no longer count as waiting.
pub fn RowQueue.cancel_jobs(self, member: auth.Owner, edit tx: Tx, deleted: sql.Rows<Self.Table>) {
  for job_id in Self.unfinished_jobs(edit tx, deleted) { @cancel(edit tx, member, job_id) }
}

// The reply to a request for a result that isn't ready.
pub fn still_computing() -> http.Response { http.json(202, `{"status":"computing"}`) }
