// Refuses a query parameter that a route for sets, runs or studies doesn't take. The library would
// ignore it, and so answer a different question from the one that was asked.
import error
import url
import server/http

const strict_paths: [Str] = ["task-sets", "runs", "studies"]

// When a handler gets a new `http.Query`, list its fields here. They have to be repeated, since an
// `http.Match` doesn't say what its handler reads. Nor can each handler check its own: the refusal
// comes before the body is read or a saved reply is repeated, and a route that's added later has to
// be strict without asking. scenes/query_parameters.tests tries each name on every route.
fn parameters_of(route: http.Match, pattern: Str) -> List<Text> {
  if route.writes { return [] }
  match pattern {
    "/task-sets" => ["filter", "sort", "limit", "after"]
    "/runs" | "/studies" => ["task_set_id", "limit", "after"]
    "/studies/page" => ["limit", "after"]
    "/runs/:id/timeline" | "/runs/:id/misses.csv" => ["from", "until"]
    else => []
  }
}

// The library's usual order of steps, with that check before the route runs.
pub data Strict {}

pub Strict is http.Order<Text> {
  fn answer(self, edit arrived: http.Arrived<Text>, steps: http.OrderSteps<Text>) -> http.Response {
    arrived.require_path()
    route = arrived.require_route()
    if first_unknown(route, arrived.pattern(route), arrived.request().target()) is some(name) {
      arrived.require_caller()  // A stranger is asked to log in first, as with any other bad input.
      fail error.with_field(error.bad_request("isn't a parameter that this route takes"), name)
    }

    arrived.run(steps, route)
  }
}

fn first_unknown(route: http.Match, pattern: Str, target: Str) -> Text? {
  query = try target.cut('?').1
  if not strict_paths.has(try pattern.split('/').get(1)) { return none }
  known = parameters_of(route, pattern)
  url.parse_query(query).first_where(given => not known.has(given.name))?.name
}
