// A run's summary, whether it's made at once or in the background.
import json
import tasks
import server/scenarios { TestClient, becomes_true, kill, start, wait }
import server/test_db
import ../main { with_server }
import ../model
import ../samples { Times, dhall, tasks_of }
import ../simulation { Setup }
import ../summary { Summary }
import ./calls { add_long_run, add_run, save_set, sign_up }

with main

// Each of its hyperperiods has 32 jobs. The heavy task misses its first deadline, and its last,
// where it loses a tie.
fn expect_long_summary(member: TestClient, run_id: Int) {
  expect becomes_true(10m, () => member.get("/runs/{run_id}/summary").status() == 200)
  totals = member.get("/runs/{run_id}/summary")
  expect totals.int_at("jobs_finished") == 626 * 32 - 1 and totals.int_at("misses") == 626 * 2
}

test "a small run has its summary at once" {
  with_server(() => {
    ann = sign_up("ann")
    _ = save_set(ann, "Dhall", dhall)
    _ = add_run(ann, 1, ticks: 12)

    totals = ann.get("/runs/1/summary")
    expect totals.int_at("misses") == 1 and totals.int_at("first_miss_tick") == 11
    expect totals.int_at("work_ticks") == 16 and totals.int_at("idle_ticks") == 8
    expect totals.int_at("tasks.2.worst_tardiness") == 1
  })
}

test "a task whose late jobs never finish looks late, in a small run and in a large one" {
  with_server(() => {
    ann = sign_up("ann")
    _ = save_set(ann, "Endless", [(2, 1_000_000, 2)])
    ticks = each(2, 1_000)
    _ = add_run(ann, 1, processors: 256, ticks: ticks)
    expect becomes_true(1m, () => ann.get("/runs/1/summary").status() == 200)

    totals = ann.get("/runs/1/summary")
    expect totals.int_at("misses") == ticks / 2 and totals.int_at("jobs_finished") == 0
    expect totals.json_at("tasks.0.worst_response_time") == "1000000"
    expect totals.json_at("tasks.0.worst_tardiness") == "999998"
  })
}

test "a run whose size is just 100,000 is summarized before it's accepted" {
  with_server(() => {
    ann = sign_up("ann")
    _ = save_set(ann, "Dhall", dhall)
    expect add_run(ann, 1, hyperperiods: 625).status() == 201
    kill()
    expect test_db.rows("select id from run where summary is not null").size == 1
  })
}

test "a large run gets its summary in the background, even after a crash" {
  with_server(() => {
    ann = sign_up("ann")
    _ = save_set(ann, "Dhall", dhall)
    expect add_long_run(ann, 1).status() == 201
    kill()
    expect test_db.rows("select id from run where summary is null").size == 1
    start([])
    expect_long_summary(ann, 1)
  })
}

// On 256 processors for 520 ticks, this has few jobs, but is too large to be summarized at once.
const late: [Times] = [(4, 3, 2), (4, 3, 2), (4, 3, 2)]

// This is a constant so that the model doesn't run again for each fault.
const late_summary: Summary =
  model.summary_of(Setup { tasks: tasks_of(late), processors: 256, migration_cost: 0, ticks: 520 })

test "whatever fails, a run that was accepted gets the whole of its summary" {
  set_time_limit(120s)
  with_server(() => {
    ann = sign_up("ann")
    _ = save_set(ann, "Late", late)
    reply = simulate(() => {
      added = add_run(ann, 1, processors: 256, ticks: 520)
      wait(1s)  // The summary is computed and saved in this time.
      added
    })

    expect becomes_true(10m, () => ann.get("/runs").status() == 200)
    saved = ann.get("/runs")
    expect saved.int_at("items.size") == 1 or reply.end is not :status(201)
    for i in 0..saved.int_at("items.size") {
      path = "/runs/{saved.int_at("items.{i}.id")}/summary"
      expect becomes_true(2h, () => ann.get(path).status() == 200)
      expect json.decode<Summary>(ann.get(path).body) == late_summary
    }
  })
}

test "a retry adds one run and one summary, even if a reply is lost" {
  set_time_limit(120s)
  with_server(() => {
    ann = sign_up("ann")
    _ = save_set(ann, "Dhall", dhall)
    retrying = ann.with_header("idempotency-key", "k")
    _ = simulate(only: [:lost_reply], () => add_long_run(retrying, 1))
    run_id = add_long_run(retrying, 1).int_at("id")
    expect ann.get("/runs").int_at("items.size") == 1
    expect_long_summary(ann, run_id)
  })
}

test "members' large runs are summarized side by side, and a deleted one is passed over" {
  with_server(() => {
    members = [sign_up("ann"), sign_up("bo")]
    for member in members { _ = save_set(member, "Dhall", dhall) }
    run_ids = tasks.map_index(2, i => {
      deleted = add_long_run(members[i], i + 1).int_at("id")
      expect members[i].delete("/runs/{deleted}").status() == 204
      add_long_run(members[i], i + 1).int_at("id")
    })

    for i, member in members { expect_long_summary(member, run_ids[i]) }
    expect becomes_true(1m, () => test_db.rows("select id from st_jobs").is_empty())
  })
}
