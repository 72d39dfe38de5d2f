// Lists a member's task sets by a filter and a sort order of their own, as in
// /task-sets?filter=utilization > 1.5 and task_count <= 8&sort=-utilization.
import filters
import json { Json }
import sql { Row }
import server/auth
import server/db { Page }
import server/db_query
import server/http { SignedIn }
import server/owned
import server/verbs { Verbs }
import ./access
import ./task_set { RunTicks, Utilization }

pub fn add_routes(edit router: http.Router<Text>) { router.read("GET /task-sets", search) }

data Search is http.Query { filter: Text = "", sort: Text = "" }

data Found is Row {
  id: Int,
  name: Text,
  task_count: Int,
  utilization: Utilization,
  hyperperiod: RunTicks?,
}

Found is Json { writes_null = true }

fn search(member: SignedIn<Text>, wanted: Search, paging: owned.Wanted<100>) -> Page<Found> {
  filter = if wanted.filter.is_blank() {
    filters.everything()
  } else {
    filters.parse(wanted.filter)
  }

  sort = filters.parse_sort(wanted.sort)
  query = db_query.build("task_sets", filter, sort, _ => searchable_sets(member.owner()))
  query.page<Found>(paging.page())
}

fn searchable_sets(member: auth.Owner) -> db_query.Table {
  from constants

  db_query.table(
    access.task_sets(member).read_only(),
    fields: [
      db_query.column("id", :int),
      db_query.column("name", :text),
      db_query.column("task_count", :int),
      db_query.column("utilization", :decimal),
      db_query.column("hyperperiod", :int),
    ],
    rule: filters.everything(),
  )
}
