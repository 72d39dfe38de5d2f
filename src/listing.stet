// Lists a member's runs or studies, oldest first: all of them, or those of one task set.
import sql
import server/db { Page }
import server/http

pub data Filter is http.Query { task_set_id: Int? = none }

pub fn Filter.page<R: sql.Row + Owned, T: sql.Named>(
  self,
  all: sql.Writable<T>,
  wanted: db.PageRequest,
) -> Page<R> {
  var rows = all.read_only()
  if @task_set_id is some(id) { rows = rows.where("task_set_id = {id}") }
  db.page<R>(rows, "id", wanted)
}
