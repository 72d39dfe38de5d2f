// How many task sets, runs and studies a member can have.
import error { Sentence }
import sql
import server/db { Tx }
import server/row

pub table Quota | most: Int | code: Sentence     | refusal: Sentence {
  task_sets     | 10_000    | "too_many_sets"    | "You have too many task sets. Delete one first."
  runs          | 10_000    | "too_many_runs"    | "You have too many runs. Delete one first."
  studies       | 1_000     | "too_many_studies" | "You have too many studies. Delete one first."
}

// Call this before adding to `rows`, which are all that the member has of this kind.
pub fn Quota.check_room<T: sql.Named>(self, edit tx: Tx, rows: sql.Writable<T>) {
  if row.required(tx.one<Int>("select count(*) from {rows}")) >= @most {
    fail error.conflict(@refusal, code: @code)
  }
}
