// Adding and deleting studies, and getting their rows.
import server/scenarios { becomes_true, kill, start, wait }
import server/test_db
import ../main { with_server }
import ../samples { dhall, late_miss, late_miss_rows }
import ./calls { add_study, finished_study, save_set, sign_up }

with main

test "a study has a row for each count, even after a crash, and adds no runs" {
  with_server(() => {
    ann = sign_up("ann")
    _ = save_set(ann, "Dhall", dhall)
    _ = save_set(ann, "Late", late_miss)
    fields = `"id":1,"task_set_id":2,"migration_cost":0,"min_processors":1,"max_processors":3,`
      + `"max_ticks":10000000000000`

    added = add_study(ann, 2)
    expect added.status() == 201 and added.body == "\{{fields}}"
    kill()
    expect test_db.rows("select id from study where findings is null").size == 1
    start([])

    expect finished_study(ann, 1).body
      == "\{{fields},\"rows\":{late_miss_rows},\"fewest_processors\":3}"
    expect ann.get("/studies").json_at("items") == "[\{{fields}}]"
    expect ann.get("/runs").int_at("items.size") == 0
  })
}

test "a study keeps to its cost and its max_ticks" {
  with_server(() => {
    ann = sign_up("ann")
    _ = save_set(ann, "Moving", [(4, 3, 4), (4, 3, 8), (2, 1, 2)])
    unlimited = `{"migration_cost":2,"min_processors":2,"max_processors":2,"max_ticks":null}`
    whole = finished_study(ann, ann.post("/task-sets/1/studies", unlimited).int_at("id"))
    short = finished_study(ann, add_study(ann, 1, 2, 2, cost: 2, max_ticks: 15).int_at("id"))
    expect whole.text_at("rows.0.verdict") == "misses" and whole.int_at("rows.0.ticks") == 16
    expect short.text_at("rows.0.verdict") == "undecided" and short.int_at("rows.0.ticks") == 15
    expect short.int_at("max_ticks") == 15 and short.json_at("fewest_processors") == "null"
  })
}

test "a study is refused if a number is out of range, or it hasn't 1 to 8 counts" {
  with_server(() => {
    ann = sign_up("ann")
    _ = save_set(ann, "Late", late_miss)
    for (from, to) in [(3, 2), (1, 9), (0, 1), (256, 257)] {
      expect add_study(ann, 1, from, to).status() == 400
    }

    for ticks in [0, 10_000_000_000_001] {
      expect add_study(ann, 1, max_ticks: ticks).status() == 400
    }

    for cost in [-1, 1_000_000_001] { expect add_study(ann, 1, cost: cost).status() == 400 }
    no_cost = `{"min_processors":1,"max_processors":1}`
    unknown_field = `{"migration_cost":0,"min_processors":1,"max_processors":3,"ticks":5}`
    for body in [no_cost, unknown_field] {
      expect ann.post("/task-sets/1/studies", body).status() == 400
    }

    expect add_study(ann, 2).status() == 404
    expect ann.get("/studies").int_at("items.size") == 0

    expect add_study(ann, 1, 249, 256, cost: 1_000_000_000).status() == 201
    expect finished_study(ann, 1).int_at("rows.size") == 8
  })
}

test "a study is deleted by itself, or with its task set" {
  with_server(() => {
    ann = sign_up("ann")
    for _ in 0..2 { _ = save_set(ann, "Late", late_miss) }
    ids = [1, 1, 2, 2].map(set_id => add_study(ann, set_id).int_at("id"))

    expect ann.delete("/studies/{ids[1]}").status() == 204
    expect ann.delete("/studies/{ids[1]}").status() == 404
    expect ann.get("/studies?task_set_id=1").int_at("items.size") == 1
    expect ann.delete("/task-sets/2").status() == 204
    for id in ids[1..] { expect ann.get("/studies/{id}").status() == 404 }
    expect ann.get("/studies").int_at("items.size") == 1
    expect finished_study(ann, ids[0]).json_at("rows") == late_miss_rows
  })
}

test "a retry adds one study, and gets the same reply even once its set is deleted" {
  with_server(() => {
    ann = sign_up("ann")
    _ = save_set(ann, "Late", late_miss)
    retrying = ann.with_header("idempotency-key", "k")
    (first, second) = (add_study(retrying, 1), add_study(retrying, 1))
    expect first.status() == 201 and second.status() == 201 and second.body == first.body
    expect ann.get("/studies").int_at("items.size") == 1

    expect ann.delete("/task-sets/1").status() == 204
    third = add_study(retrying, 1)
    expect third.status() == 201 and third.body == first.body
    expect ann.get("/studies/{first.int_at("id")}").status() == 404
  })
}

test "whatever fails, a study that was accepted gets all of its rows" {
  set_time_limit(120s)
  with_server(() => {
    ann = sign_up("ann")
    _ = save_set(ann, "Late", late_miss)
    reply = simulate(() => {
      added = add_study(ann, 1)
      wait(1s)  // The rows are computed and saved in this time.
      added
    })

    expect becomes_true(10m, () => ann.get("/studies").status() == 200)
    saved = ann.get("/studies")
    expect saved.int_at("items.size") == 1 or reply.end is not :status(201)
    for i in 0..saved.int_at("items.size") {
      expect finished_study(ann, saved.int_at("items.{i}.id")).json_at("rows") == late_miss_rows
    }
  })
}
