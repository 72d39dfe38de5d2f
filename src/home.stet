// The home page, where a member logs in and finds their runs and studies.
import markup
import sql { Row }
import server/auth
import server/db
import server/http { IfSignedIn, Response }
import server/owned
import server/page
import server/verbs { Verbs }
import ./access
import ./layout

pub fn add_routes(edit router: http.Router<Text>) { router.read("GET /", show) }

fn show(visitor: IfSignedIn<Text>, paging: owned.Wanted<100>) -> Response {
  body = if visitor.caller is some(member) {
    run_list(member.owner(), paging.page())
  } else {
    login_form
  }

  page.html(200, "{layout.top("Global EDF Schedule Lab")}{body}")
}

const login_form: Html = """
  <form method="post" action="/login">
  <label>Name <input name="name" autocomplete="username" required></label>
  <label>Password <input name="password" type="password" autocomplete="current-password" required></label>
  <button>Log in</button> <button formaction="/join">Join</button>
  </form>
  """

data Listed is Row { id: Int, name: Text, processors: Int, migration_cost: Int, ticks: Int }

fn run_list(member: auth.Owner, wanted: db.PageRequest) -> Html {
  runs: sql.Rows<Listed> = """
    select run.id, task_set.name, run.processors, run.migration_cost, run.ticks
    from {access.runs(member)} join {access.task_sets(member)} on task_set.id = run.task_set_id
    """

  found = db.page<Listed>(runs, "id desc", wanted)
  older: Html = if found.next is some(next) {
    "<p><a href='/?after={next}'>Older runs</a></p>"
  } else {
    ""
  }

  """
    <p><a href="/studies/page">Your studies</a></p>
    <table><thead><tr><th>Run</th><th>Task set</th><th>Processors</th><th>Migration cost</th>
    <th>Ticks</th><th>Results</th></tr></thead>{found.items.map(run_row)}</table>{older}
    <form method="post" action="/logout"><button>Log out</button></form>
    """
}

fn run_row(run: Listed) -> Html {
  """
    <tr><td>{run.id}</td><td>{run.name}</td><td>{run.processors}</td><td>{run.migration_cost}</td>
    <td>{run.ticks}</td><td><a href="/runs/{run.id}/timeline">Timeline</a>
    <a href="/runs/{run.id}/summary">Summary</a> <a href="/runs/{run.id}/misses.csv">Misses</a></td></tr>
    """
}
