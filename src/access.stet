// Which rows a member may reach, which is only their own. A statement takes each table from one of
// these functions, and the library adds the owner's condition, so a handler can't forget it.
import sql
import server/auth
import server/row_ids
import server/tables

pub type TaskSets {}

TaskSets is tables.OfMember {
  name = "task_set"
  member_column = "member_id"
}

pub TaskSets is row_ids.Table {
  Key = Int
  fn column() -> row_ids.Column { TaskSets.whole().ids_in("id") }
}

pub fn task_sets(member: auth.Owner) -> sql.Writable<TaskSets> { TaskSets.writable(member) }

pub type Runs {}

Runs is tables.OfMember {
  name = "run"
  member_column = "member_id"
}

pub fn runs(member: auth.Owner) -> sql.Writable<Runs> { Runs.writable(member) }

pub type Studies {}

Studies is tables.OfMember {
  name = "study"
  member_column = "member_id"
}

pub fn studies(member: auth.Owner) -> sql.Writable<Studies> { Studies.writable(member) }
