// Sends a run's timeline as a page, a row at a time as it's simulated.
import markup
import server/http { SignedIn }
import server/page
import server/verbs { Verbs }
import ./layout
import ./pacing { PacedRun }
import ./progress { deadline_of }
import ./proofs/schedule { misses_in }
import ./replay { Window }
import ./runs { Opened }
import ./simulation { JobId, Setup, Span, Turn }
import ./timeline { Row, Rows }

pub fn add_routes(edit router: http.Router<Text>) {
  router.with(replay.options, group => group.stream("GET /runs/:id/timeline", send))
}

fn send(member: SignedIn<Text>, edit out: http.Stream, id: Int, window: Window) {
  replay.with_run(member, id, run => {
    (first_tick, until) = window.within(run.setup.ticks)
    page.send_with(edit out, 200, [], to => {
      to.add_now(top(id, run, first_tick, until))
      _ = send_rows(edit to, Setup { ..copy run.setup, ticks: until }, first_tick)
    })
  })
}

spec data Sent { spans: List<Span>, rows: List<Row> }

// Sends the rest of the page. Its result is only for its claims.
fn send_rows(edit to: page.BodyWriter, setup: Setup, first_tick: Size) -> ProofOnly<Sent> {
  claim if succeeds {
    schedule.is_whole_run(setup, result.spans)
      and timeline.shows(result.rows, result.spans, first_tick)
  }

  claim if succeeds { has_sent_just(setup, result.rows) }

  // The count at the foot says that the page is whole, so it has to come last, and be right.
  claim before send_row(_, _, _) { bottom never called }
  claim if succeeds {
    any bottom(until, count) returned _ {
      until == setup.ticks
        and count == misses_in(result.spans).count(miss => miss.tick > first_tick)
    }
  }

  var paced = PacedRun(setup), rows = Rows(first_tick), misses = 0
  while paced.next() is some(span) {
    invariant paced.simulation.setup == setup and rows.spans == paced.simulation.spans
    invariant rows.first_tick == first_tick and has_sent_just(setup, rows.closed)
    invariant misses == rows.closed.flat_map(row => row.misses).size

    if rows.add(span) is some(row) {
      misses += row.misses.size
      send_row(edit to, setup, row)
    }
  }

  spec closed = rows.closed
  last = rows.finish() else panic("the window has a tick")
  prove misses + last.misses.size
    == misses_in(paced.simulation.spans).count(miss => miss.tick > first_tick)

  send_row(edit to, setup, last)
  to.add(bottom(setup.ticks, misses + last.misses.size))
  proof_only(Sent { spans: paced.simulation.spans, rows: closed + [last] })
}

// No two rows are the same, so this says that each was sent once.
spec fn has_sent_just(run: Setup, rows: [Row]) -> Bool {
  send_row.calls.size == rows.size
    and every each in rows { send_row(setup: run, row: each) returned _ }
}

fn send_row(edit to: page.BodyWriter, setup: Setup, row: Row) {
  claim page.BodyWriter.add.calls.size <= 1
  claim if succeeds {
    any page.BodyWriter.add(_, part) returned _ { identical(part, table_row(setup, row)) }
  }

  to.add(table_row(setup, row))
}

fn top(id: Int, run: Opened, first_tick: Int, until: Int) -> Html {
  setup = run.setup
  headings: List<Html> = List.filled_by(setup.processors, i => "<th>P{i + 1}</th>")
  """
    {layout.top("Run {id} of {run.set_name}")}
    <p>{setup.ticks.with_noun("tick", "ticks")} on {setup.processors.with_noun("processor", "processors")},
    with a migration cost of {setup.migration_cost.with_noun("tick", "ticks")}.
    <a href="/runs/{id}/misses.csv">Download its misses</a></p>
    {task_table(setup)}
    <form>
    <label>From tick <input name="from" type="number" min="0" value="{first_tick}"></label>
    <label>until <input name="until" type="number" min="1" max="{setup.ticks}" value="{until}"></label>
    <button>Show</button>
    </form>
    <p>T2.5 is the fifth job of task 2. A row's migrations happen as it begins, and its misses as it
    ends. The timeline is complete if the page ends with a count of misses.</p>
    <table class="timeline"><thead><tr><th>From</th><th>Until</th>{headings}
    <th class="events">Migrations</th><th class="events">Deadline misses</th></tr></thead><tbody>

    """
}

fn task_table(setup: Setup) -> Html {
  var rows = List<Html>()
  for index, task in setup.tasks {
    rows.push("""
      <tr><td class="{color(index + 1)}">T{index + 1}</td><td>{task.period}</td>
      <td>{task.execution_time}</td><td>{task.deadline}</td></tr>
      """)
  }

  """
    <details open={setup.tasks.size <= 10}><summary>{setup.tasks.size.with_noun("task", "tasks")}</summary>
    <table><tr><th>Task</th><th>Period</th><th>Execution time</th><th>Deadline</th></tr>{rows}</table>
    </details>
    """
}

fn table_row(setup: Setup, row: Row) -> Html {
  var cells = List.filled(setup.processors, idle), migrations = List<Html>()
  for turn in row.turns {
    cells[turn.processor - 1] = cell(setup, turn, row.start)
    if turn.moved_from is some(left) {
      migrations.push("<div>{name(turn.id)} from P{left} to P{turn.processor}</div>")
    }
  }

  misses: List<Html> = row.misses.map(miss => {
    "<div>{name(miss.id)} missed at tick {miss.tick}, {miss.work_left} left</div>"
  })

  start: Html = if row.misses.is_empty() { "<tr>" } else { "<tr class='miss'>" }
  "{start}<td>{row.start}</td><td>{row.end}</td>{cells}<td>{migrations}</td><td>{misses}</td></tr>\n"
}

const idle: Html = "<td class='idle'>idle</td>"

fn cell(setup: Setup, turn: Turn, tick: Int) -> Html {
  is_late = deadline_of(setup.tasks[turn.id.task - 1], turn.id.job) <= tick
  late: Html = if is_late { " <span class='late'>late</span>" } else { "" }
  if turn.is_paying {
    return "<td class='paying'>{name(turn.id)} migrating{late}</td>"
  }

  "<td class='{color(turn.id.task)}'>{name(turn.id)}{late}</td>"
}

fn name(id: JobId) -> Html { "T{id.task}.{id.job}" }

// style.html has a class for each of eight colors.
fn color(task: Int) -> Text { "t{(task - 1) % 8}" }

fn bottom(until: Int, misses: Int) -> Html {
  count = misses.with_noun("deadline miss", "deadline misses")
  "</tbody></table><p>End of the timeline at tick {until}, with {count}.</p>"
}
