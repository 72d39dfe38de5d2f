// Compares the timelines, sheets and summaries that the server sends with the model's.
import json
import server/scenarios { Reply, TestClient }
import ../main { with_server }
import ../model { SmallRun }
import ../samples { Times }
import ../simulation { Setup }
import ../summary { Summary }
import ../timeline { Row }
import ./calls { add_run, save_set, sign_up }
import ./html_text { table_rows }
import ./sheets { sheet_header }

with main

// Saves the set and its run, and returns the run's path.
pub fn add_run_of(member: TestClient, setup: Setup, name: Str = "Modeled") -> Text {
  rows: List<Times> = setup.tasks.map(task => (task.period, task.execution_time, task.deadline))
  set_id = save_set(member, name, rows).int_at("id")
  added = add_run(member, set_id, setup.processors, setup.migration_cost, ticks: setup.ticks)
  "/runs/{added.int_at("id")}"
}

// Returns what `table_rows` should make of a row.
fn text_of(setup: Setup, row: Row) -> Text {
  var cells = List.filled<Text>(setup.processors, "idle"), migrations = "", misses = ""
  for turn in row.turns {
    (job, task) = ("T{turn.id.task}.{turn.id.job}", setup.tasks[turn.id.task - 1])
    is_late = row.start >= (turn.id.job - 1) * task.period + task.deadline
    cells[turn.processor - 1] = job
    if turn.is_paying { cells[turn.processor - 1].add(" migrating") }
    if is_late { cells[turn.processor - 1].add(" late") }
    if turn.moved_from is some(left) { migrations.add("{job} from P{left} to P{turn.processor}") }
  }

  for miss in row.misses {
    misses.add("T{miss.id.task}.{miss.id.job} missed at tick {miss.tick}, {miss.work_left} left")
  }

  "{row.start}|{row.end}|{cells.join("|")}|{migrations}|{misses}|"
}

fn expect_timeline(page: Reply, setup: Setup, from: Int, until: Int) {
  rows = model.rows_of(Setup { ..setup, ticks: until }, from)
  expect table_rows(page) == rows.map(row => text_of(setup, row))
  expect page.body.split_text("<tr class='miss'><td>")
      .list()[1..]
      .map(row => row.cut('<').0.to_int())
    == rows.filter(row => not row.misses.is_empty()).map(row => some(row.start))

  // These come from the whole run, so the parts of a timeline have each of its misses once.
  misses = model.history_of(setup).misses.count(miss => from < miss.tick <= until)
  expect page.body.count(" missed at tick ") == misses
  expect page.body.contains("End of the timeline at tick {until}, with {misses} deadline miss")
}

fn expect_sheet(sheet: Reply, setup: Setup, from: Int, until: Int) {
  misses = model.history_of(setup).misses.filter(miss => from < miss.tick <= until)
  lines: List<Text> = misses.map(miss => {
    released_at = miss.tick - setup.tasks[miss.id.task - 1].deadline
    "{miss.tick},{miss.id.task},{miss.id.job},{released_at},{miss.work_left}\r\n"
  })

  expect sheet.body == "{sheet_header}{lines.join("")}"
  range: Text = if until - from == setup.ticks { "" } else { "-{from}-{until}" }
  expect sheet.header("content-disposition").contains("-misses{range}.csv")
}

// Checks the run's summary, and then its timeline and sheet, whole and in parts around `cut`.
pub fn expect_same_as_model(member: TestClient, run: Str, setup: Setup, cut: Int = 0) {
  expect json.decode<Summary>(member.get("{run}/summary").body) == model.summary_of(setup)

  var parts: List<(Text, Int, Int)> = [("", 0, setup.ticks)]
  if cut > 0 {
    parts.push(("?until={cut}", 0, cut))
    parts.push(("?from={cut}", cut, setup.ticks))
    parts.push(("?from={cut / 2}&until={cut}", cut / 2, cut))
  }

  for (query, from, until) in parts {
    expect_timeline(member.get("{run}/timeline{query}"), setup, from, until)
    expect_sheet(member.get("{run}/misses.csv{query}"), setup, from, until)
  }
}

test "a run's timeline, sheet and summary are the model's" (run: SmallRun, cut: u8) {
  with_server(() => {
    (ann, setup) = (sign_up("ann"), run.setup())
    expect_same_as_model(ann, add_run_of(ann, setup), setup, Int(cut) % setup.ticks)
  })
}

test "the timeline, sheet and summary are the model's where jobs often migrate" {
  with_server(() => {
    ann = sign_up("ann")
    setups = copy model.busy_runs().first_items(25)
    runs = setups.map(setup => add_run_of(ann, setup))
    for i, setup in setups { expect_same_as_model(ann, runs[i], setup, 5 * i) }

    rows = setups.flat_map(setup => model.rows_of(setup, 0))
    expect rows.count(row => row.misses.size > 1) > 10
    expect rows.any(row => row.turns.count(turn => turn.moved_from is not none) > 1)
  })
}
