// The pages for studies: a member's list of them, and each one's rows.
import markup
import sql { Row }
import server/db { Tx }
import server/http { Response, SignedIn }
import server/owned
import server/page
import server/verbs { Verbs }
import ./access
import ./layout
import ./saved_sets
import ./study { Study, StudyRow }
import ./study_routes
import ./verdict { Verdict }

pub fn add_routes(edit router: http.Router<Text>) {
  router.read("GET /studies/page", list)
  router.query("GET /studies/:id/page", show)
}

data Listed is Row { study: Study, name: Text }

fn list(member: SignedIn<Text>, paging: owned.Wanted<100>) -> Response {
  rows: sql.Rows<Listed> = """
    select study.id, study.task_set_id, study.migration_cost, study.min_processors,
      study.max_processors, study.max_ticks, task_set.name
    from {access.studies(member.owner())}
    join {access.task_sets(member.owner())} on task_set.id = study.task_set_id
    """

  found = db.page<Listed>(rows, "id desc", paging.page())
  older: Html = if found.next is some(next) {
    "<p><a href='/studies/page?after={next}'>Older studies</a></p>"
  } else {
    ""
  }

  page.html(200, """
    {layout.top("Your studies")}<p><a href="/">Home</a></p>
    <table><thead><tr><th>Study</th><th>Task set</th><th>Processors</th><th>Migration cost</th>
    <th>Results</th></tr></thead>{found.items.map(listed_row)}</table>{older}
    """)
}

fn listed_row(listed: Listed) -> Html {
  asked = listed.study
  """
    <tr><td>{asked.id}</td><td>{listed.name}</td><td>{counts(asked)}</td>
    <td>{asked.migration_cost}</td><td><a href="/studies/{asked.id}/page">Verdicts</a></td></tr>
    """
}

fn counts(asked: Study) -> Text {
  if asked.min_processors == asked.max_processors { return "{asked.min_processors}" }
  "{asked.min_processors} to {asked.max_processors}"
}

fn show(member: SignedIn<Text>, edit tx: Tx, id: Int) -> Response {
  stored = study_routes.find(edit tx, member.owner(), id)
  asked = stored.study
  name = saved_sets.find(edit tx, member.owner(), asked.task_set_id).name
  results: Html = if stored.findings is some(rows) {
    result_table(rows.value)
  } else {
    "<p>This study is being computed. Reload the page to see whether it's done.</p>"
  }

  page.html(200, """
    {layout.top("Study {id} of {name}")}
    <p>On {counts(asked)} {if asked.max_processors == 1 { "processor" } else { "processors" }},
    with a migration cost of {asked.migration_cost.with_noun("tick", "ticks")}.
    <a href="/studies/page">All of your studies</a></p>
    {results}
    <dl>{Verdict.all.map(explanation)}</dl>
    <p>The limit is {asked.max_ticks.with_noun("tick", "ticks")}, or the longest run that the lab
    accepts if that's shorter. Each count is judged by itself, since one more processor can cause a
    miss.</p>
    <p>The bound is the Goossens–Funk–Baruah test. A set outside it may still be schedulable, and one
    within it may still miss if migrations have a cost. So it only settles a row if the cost is 0, or
    if no job can migrate, as there's one processor or there are no more tasks than processors. An
    older study may have been computed before the lab used the bound in this way.</p>
    """)
}

fn result_table(rows: [StudyRow]) -> Html {
  fewest: Html = if study.fewest_processors(rows) is some(count) {
    "<strong>{count}</strong>.{doubt_about(count, rows)}"
  } else {
    "<strong>none</strong> of these counts was shown to be schedulable."
  }

  """
    <p>Fewest processors: {fewest}</p>
    <table><thead><tr><th>Processors</th><th>Verdict</th><th>Ticks</th><th>Repeats from</th>
    <th>Within the bound</th><th>Why it stopped</th></tr></thead>
    {rows.map(result_row)}</table>
    """
}

// Says why fewer processors may be enough, unless each lower count was shown not to be.
fn doubt_about(fewest: Int, rows: [StudyRow]) -> Html {
  first = rows[0].processors
  untried: Html = "counts below {first} weren't tried"
  undecided: Html = "a lower count is undecided"
  has_undecided = rows.any(row => row.processors < fewest and row.verdict is :undecided)
  reason: Html = match (first > 1, has_undecided) {
    (true, true) => "{untried} and {undecided}"
    (true, false) => untried
    (false, true) => undecided
    (false, false) => return ""
  }

  " Fewer may be enough, since {reason}."
}

fn result_row(row: StudyRow) -> Html {
  start: Html = if row.verdict is :misses { "<tr class='miss'>" } else { "<tr>" }
  from: Html = if row.repeats_from is some(tick) { "{tick}" } else { "" }
  within: Html = if row.within_bound { "yes" } else { "no" }
  reason: Html = match row.verdict {
    :misses => "A deadline was missed"
    :schedulable if row.repeats_from is none => "The limit came, and the bound settled it"
    :schedulable => "The schedule repeated"
    :overloaded | :undecided => "The limit came"
  }

  cells: Html = "<td>{row.processors}</td><td>{row.verdict.name}</td><td>{row.ticks}</td>"
  "{start}{cells}<td>{from}</td><td>{within}</td><td>{reason}</td></tr>\n"
}

fn explanation(verdict: Verdict) -> Html {
  meaning: Html = match verdict {
    :misses => "A job misses its deadline at that tick, and none does before it."
    :schedulable => """
      No deadline is ever missed, however long the run. Either everything at that tick is just as it
      was at the earlier one, so the schedule between them repeats forever. Or the limit came first,
      but the set is within the bound and its jobs pay nothing for migrations.
      """
    :overloaded => """
      No deadline is missed up to the limit, but one must be missed later. The set has more work than
      the processors can do, or a task needs more time than its period.
      """
    :undecided => """
      No deadline is missed up to the limit, but the schedule hasn't repeated by then, and the bound
      didn't settle it. A longer run may or may not miss.
      """
  }

  "<dt><strong>{verdict.name}</strong></dt><dd>{meaning}</dd>"
}
