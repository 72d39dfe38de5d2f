// The query parameters that each route takes, and those that it refuses.
import server/scenarios { Reply, anonymous, served_routes }
import server/test_db
import ../main { with_server }
import ../samples { dhall }
import ./calls { add_run, add_study, body_for, save_set, sign_up }

with main

fn expect_refused(reply: Reply, parameter: Str) {
  expect reply.status() == 400
  expect reply.text_at("field") == parameter and reply.text_at("error").contains(parameter)
}

test "a parameter that a route doesn't take is refused by name, and changes nothing" {
  with_server(() => {
    ann = sign_up("ann")
    _ = add_run(ann, save_set(ann, "Dhall", dhall).int_at("id"))
    _ = add_study(ann, 1)

    expect_refused(ann.get("/task-sets?task_count=5"), "task_count")
    expect_refused(ann.get("/runs?task_set=1"), "task_set")
    expect_refused(ann.get("/runs/1/timeline?form=2"), "form")
    expect_refused(ann.get("/runs/1/summary?from=2"), "from")
    expect_refused(ann.get("/studies/1/page?x=1"), "x")
    for id in [1, 999] {
      expect_refused(sign_up("bo_{id}").get("/runs/{id}?x=1"), "x")
    }

    body = `{"processors":2,"migration_cost":0}`
    expect_refused(ann.post("/task-sets/1/runs?hyperperiods=50", body), "hyperperiods")
    expect_refused(ann.delete("/task-sets/1?x=1"), "x")
    expect ann.get("/runs").int_at("items.size") == 1 and ann.get("/task-sets/1").status() == 200

    expect ann.get("/?x=1").status() == 200 and ann.get("/healthz?x=1").status() == 200
  })
}

test "a parameter is known by its decoded name, and a browser is told which one is wrong" {
  with_server(() => {
    ann = sign_up("ann")
    for query in ["", "&", "%6Cimit=1&&sort=name", "filter=name+%3D+'a%26b=c?d'"] {
      expect ann.get("/task-sets?{query}").status() == 200
    }

    expect ann.call("HEAD", "/task-sets?limit=1", "").status() == 200
    expect ann.call("HEAD", "/task-sets?x=1", "").status() == 400
    for query in ["x", "%78=1", "limit=1&x&y"] { expect_refused(ann.get("/runs?{query}"), "x") }
    for query in ["=1", "%00=1", "%FF=1", "%=1", "limit;x=1", "x".repeat(3_000)[..]] {
      expect ann.get("/runs?{query}").status() == 400
    }

    page = ann.with_header("accept", "text/html").get("/studies/page?%3Cb%3E=1")
    expect page.status() == 400
      and page.body.contains("&lt;b&gt;")
      and not page.body.contains("<b>")
  })
}

test "a parameter that's given twice is refused by name" {
  with_server(() => {
    ann = sign_up("ann")
    _ = add_run(ann, save_set(ann, "Dhall", dhall).int_at("id"), ticks: 10)
    expect_refused(ann.get("/task-sets?limit=1&limit=2"), "limit")
    expect_refused(ann.get("/runs/1/misses.csv?from=1&from=8"), "from")
  })
}

fn saved_ids() -> List<List<Text?>> {
  test_db.rows("""
    select 'set', id from task_set union all select 'run', id from run
    union all select 'study', id from study order by 1, 2
    """)
}

// Each name that some route takes, with a value that it accepts, and some that none does.
const parameters: [(Str, Str)] = [
  ("filter", "true"),
  ("sort", "name"),
  ("limit", "1"),
  ("after", ""),
  ("task_set_id", "1"),
  ("from", "1"),
  ("until", "2"),
  ("id", "1"),
  ("ticks", "1"),
  ("Limit", "1"),
  ("x", ""),
]

// This finds each route by itself. One that reads a parameter would refuse nonsense in it.
test "no route for sets, runs or studies ignores a parameter, and no other route refuses one" {
  with_server(() => {
    ann = sign_up("ann")
    _ = add_run(ann, save_set(ann, "Dhall", dhall).int_at("id"))
    _ = add_study(ann, 1)

    var taken = List<Text>()
    for index, (method, pattern) in served_routes() {
      path = pattern.replace(":id", "1")
      if not ["/task-sets", "/runs", "/studies"].any(top => pattern.starts_with(top)) {
        name = "member_{index}"
        expect sign_up(name)
          .call(method, "{path}?x=1", body_for(method, pattern, name))
          .status() is 200 | 204
        continue
      }

      (before, body) = (saved_ids(), body_for(method, pattern, "ann"))
      for (name, value) in parameters {
        expect ann.call(method, "{path}?{name}=non(sense", body).status() == 400
        expect anonymous().call(method, "{path}?{name}={value}", body).status() == 401

        reply = ann.call(method, "{path}?{name}={value}", body)
        if reply.status() == 200 {
          taken.push("{method} {pattern}?{name}")
          expect_refused(ann.call(method, "{path}?{name}={value}&y=1", body), "y")
        } else {
          expect_refused(reply, name)
        }
      }

      expect saved_ids() == before
    }

    expect taken.sorted() == [
      "GET /runs/:id/misses.csv?from",
      "GET /runs/:id/misses.csv?until",
      "GET /runs/:id/timeline?from",
      "GET /runs/:id/timeline?until",
      "GET /runs?after",
      "GET /runs?limit",
      "GET /runs?task_set_id",
      "GET /studies/page?after",
      "GET /studies/page?limit",
      "GET /studies?after",
      "GET /studies?limit",
      "GET /studies?task_set_id",
      "GET /task-sets?after",
      "GET /task-sets?filter",
      "GET /task-sets?limit",
      "GET /task-sets?sort",
    ]
  })
}
