// These tests run the real server beside an empty database, on a simulated network and clock.
import sql
import tasks
import server/access_test { Customer }
import server/scenarios {
  Reply, TestClient, anonymous, becomes_true, kill, served_routes, set_peer, start, wait,
}
import server/test_db
import server/two_worlds
import ./model
import ./samples { dhall, late_miss, migrating, textbook, thirds }
import ./scenes/against_model { add_run_of, expect_same_as_model }
import ./scenes/calls {
  add_long_run, add_run, add_study, add_wide_run, body_for, finished_study, save_set, sign_up,
}
import ./scenes/html_text { table_rows, text_between }
import ./scenes/searches { search_for }

with main

// ## Studies

const late_miss_rows: Text =
  `[{"processors":1,"verdict":"misses","ticks":8,"repeats_from":null,"within_bound":false},`
    + `{"processors":2,"verdict":"misses","ticks":32,"repeats_from":null,"within_bound":false},`
    + `{"processors":3,"verdict":"schedulable","ticks":4,"repeats_from":0,"within_bound":false}]`

test "a study has a row for each count, even after a crash, and adds no runs" {
  with_server(() => {
    ann = sign_up("ann")
    _ = save_set(ann, "Dhall", dhall)
    _ = save_set(ann, "Late", late_miss)
    fields = `"id":1,"task_set_id":2,"migration_cost":0,"min_processors":1,"max_processors":3,`
      + `"max_ticks":10000000000000`

    added = add_study(ann, 2)
    expect added.status() == 201 and added.body == "\{{fields}}"
    kill()
    expect test_db.rows("select id from study where findings is null").size == 1
    start([])

    expect finished_study(ann, 1).body
      == "\{{fields},\"rows\":{late_miss_rows},\"fewest_processors\":3}"
    expect ann.get("/studies").json_at("items") == "[\{{fields}}]"
    expect ann.get("/runs").int_at("items.size") == 0
  })
}

test "a study keeps to its cost and its max_ticks" {
  with_server(() => {
    ann = sign_up("ann")
    _ = save_set(ann, "Moving", [(4, 3, 4), (4, 3, 8), (2, 1, 2)])
    unlimited = `{"migration_cost":2,"min_processors":2,"max_processors":2,"max_ticks":null}`
    whole = finished_study(ann, ann.post("/task-sets/1/studies", unlimited).int_at("id"))
    short = finished_study(ann, add_study(ann, 1, 2, 2, cost: 2, max_ticks: 15).int_at("id"))
    expect whole.text_at("rows.0.verdict") == "misses" and whole.int_at("rows.0.ticks") == 16
    expect short.text_at("rows.0.verdict") == "undecided" and short.int_at("rows.0.ticks") == 15
    expect short.int_at("max_ticks") == 15 and short.json_at("fewest_processors") == "null"
  })
}

test "a study is refused if a number is out of range, or it hasn't 1 to 8 counts" {
  with_server(() => {
    ann = sign_up("ann")
    _ = save_set(ann, "Late", late_miss)
    for (from, to) in [(3, 2), (1, 9), (0, 1), (256, 257)] {
      expect add_study(ann, 1, from, to).status() == 400
    }

    for ticks in [0, 10_000_000_000_001] {
      expect add_study(ann, 1, max_ticks: ticks).status() == 400
    }

    for cost in [-1, 1_000_000_001] { expect add_study(ann, 1, cost: cost).status() == 400 }
    no_cost = `{"min_processors":1,"max_processors":1}`
    unknown_field = `{"migration_cost":0,"min_processors":1,"max_processors":3,"ticks":5}`
    for body in [no_cost, unknown_field] {
      expect ann.post("/task-sets/1/studies", body).status() == 400
    }

    expect add_study(ann, 2).status() == 404
    expect ann.get("/studies").int_at("items.size") == 0

    expect add_study(ann, 1, 249, 256, cost: 1_000_000_000).status() == 201
    expect finished_study(ann, 1).int_at("rows.size") == 8
  })
}

test "a study is deleted by itself, or with its task set" {
  with_server(() => {
    ann = sign_up("ann")
    for _ in 0..2 { _ = save_set(ann, "Late", late_miss) }
    ids = [1, 1, 2, 2].map(set_id => add_study(ann, set_id).int_at("id"))

    expect ann.delete("/studies/{ids[1]}").status() == 204
    expect ann.delete("/studies/{ids[1]}").status() == 404
    expect ann.get("/studies?task_set_id=1").int_at("items.size") == 1
    expect ann.delete("/task-sets/2").status() == 204
    for id in ids[1..] { expect ann.get("/studies/{id}").status() == 404 }
    expect ann.get("/studies").int_at("items.size") == 1
    expect finished_study(ann, ids[0]).json_at("rows") == late_miss_rows
  })
}

test "whatever fails, a study that was accepted gets all of its rows" {
  set_time_limit(120s)
  with_server(() => {
    ann = sign_up("ann")
    _ = save_set(ann, "Late", late_miss)
    reply = simulate(() => {
      added = add_study(ann, 1)
      wait(1s)  // The rows are computed and saved in this time.
      added
    })

    expect becomes_true(10m, () => ann.get("/studies").status() == 200)
    saved = ann.get("/studies")
    expect saved.int_at("items.size") == 1 or reply.end is not :status(201)
    for i in 0..saved.int_at("items.size") {
      expect finished_study(ann, saved.int_at("items.{i}.id")).json_at("rows") == late_miss_rows
    }
  })
}

// ## Studies' pages

test "the home page leads to a member's studies, newest first" {
  with_server(() => {
    ann = sign_up("ann")
    _ = save_set(ann, "Dhall", dhall)
    _ = save_set(ann, "<b>Late</b>", late_miss)
    first = add_study(ann, 2, 2, 5, cost: 7).int_at("id")
    second = add_study(ann, 1, 3, 3).int_at("id")
    expect ann.get("/").contains(`href="/studies/page"`)

    listed = ann.get("/studies/page").body.replace("\n", "")
    expect text_between(listed, "<thead>", "</table>")
      == "Study|Task set|Processors|Migration cost|Results|"
        + "{second}|Dhall|3|0|Verdicts|{first}|&lt;b&gt;Late&lt;/b&gt;|2 to 5|7|Verdicts|"

    newest = ann.get("/studies/page?limit=1")
    expect newest.contains("/studies/{second}/page") and not newest.contains("/studies/{first}/")
    older = ann.get((newest.body.cut_text("<a href='").1 else "").cut('\'').0)
    expect older.contains("/studies/{first}/page") and not older.contains("/studies/{second}/")
  })
}

test "a study's page has its rows, highlights its misses and explains each verdict" {
  with_server(() => {
    ann = sign_up("ann")
    _ = save_set(ann, "<b>Late</b>", late_miss)
    _ = finished_study(ann, add_study(ann, 1).int_at("id"))

    page = ann.get("/studies/1/page")
    expect page.header("content-type").starts_with("text/html")
    expect page.body.contains("<h1>Study 1 of &lt;b&gt;Late&lt;/b&gt;</h1>")
    expect text_between(page.body.replace("\n", ""), "<thead>", "</thead>")
      == "Processors|Verdict|Ticks|Repeats from|Within the bound|Why it stopped|"
    expect table_rows(page) == [
      "1|misses|8||no|A deadline was missed|",
      "2|misses|32||no|A deadline was missed|",
      "3|schedulable|4|0|no|The schedule repeated|",
    ]

    expect page.contains("Fewest processors: <strong>3</strong>")
    expect page.contains("<tr class='miss'><td>1<") and page.contains("<tr class='miss'><td>2<")
    expect page.body.count("<tr class='miss'>") == 2 and not page.contains("being computed")
    for (verdict, meaning) in [
      ("misses", "A job misses its deadline"),
      ("schedulable", "No deadline is ever missed"),
      ("schedulable", "repeats forever"),
      ("schedulable", "within the bound"),
      ("overloaded", "one must be missed later"),
      ("undecided", "hasn't repeated"),
    ] {
      expect text_between(page.body, "<dt><strong>{verdict}<", "</dd>").contains(meaning)
    }
  })
}

test "a study and its page agree on the rows that the bound settled" {
  with_server(() => {
    ann = sign_up("ann")
    _ = save_set(ann, "Textbook", textbook)
    found = finished_study(ann, add_study(ann, 1, 1, 4, max_ticks: 10_000).int_at("id"))
    expect found.int_at("fewest_processors") == 3
    expect found.json_at("rows.2")
      == `{"processors":3,"verdict":"schedulable","ticks":10000,"repeats_from":null,`
        + `"within_bound":true}`

    page = ann.get("/studies/1/page")
    expect page.contains("Fewest processors: <strong>3</strong>")
    expect table_rows(page) == [
      "1|misses|103||no|A deadline was missed|",
      "2|undecided|10000||no|The limit came|",
      "3|schedulable|10000||yes|The limit came, and the bound settled it|",
      "4|schedulable|10000||yes|The limit came, and the bound settled it|",
    ]
  })
}

test "a row that repeated says so on its page, though it's within the bound" {
  with_server(() => {
    ann = sign_up("ann")
    _ = save_set(ann, "Thirds", thirds)
    _ = finished_study(ann, add_study(ann, 1, 1, 2, max_ticks: 3).int_at("id"))
    expect table_rows(ann.get("/studies/1/page"))
      == ["1|misses|3||no|A deadline was missed|", "2|schedulable|3|0|yes|The schedule repeated|"]
  })
}

// A set then comes with the study that the lab saved for five thirds, before the bound could settle
// a row.
const create_older_study: Sql = """
  create function add_older() returns trigger language plpgsql as $$ begin
    insert into study
      (member_id, task_set_id, migration_cost, min_processors, max_processors, max_ticks, findings)
    values (new.member_id, new.id, 0, 2, 2, 2,
      '[\{"processors":2,"verdict":"undecided","ticks":2,"repeats_from":null,"within_bound":true}]');
    return null;
  end $$;
  create trigger older after insert on task_set for each row execute function add_older()
  """

test "an older study keeps its rows, and its page and its fewest processors agree with them" {
  with_database([create_older_study], () => {
    ann = sign_up("ann")
    _ = save_set(ann, "Thirds", thirds)
    newer = finished_study(ann, add_study(ann, 1, 2, 2, max_ticks: 2).int_at("id"))
    expect newer.int_at("fewest_processors") == 2

    older = ann.get("/studies/1")
    expect older.text_at("rows.0.verdict") == "undecided"
    expect older.json_at("fewest_processors") == "null"
    page = ann.get("/studies/1/page")
    expect table_rows(page) == ["2|undecided|2||yes|The limit came|"]
    expect page.contains("Fewest processors: <strong>none</strong>")
  })
}

// Returns the paragraph about the fewest processors, from a new study's page.
fn fewest_on_page(member: TestClient, set_id: Int, from: Int, to: Int) -> Text {
  id = add_study(member, set_id, from, to, max_ticks: 10_000).int_at("id")
  _ = finished_study(member, id)
  page = member.get("/studies/{id}/page").body
  (page.cut_text("<p>Fewest processors: ").1 else "").cut_text("</p>").0
}

test "a study's page says when fewer processors may be enough, and why" {
  with_server(() => {
    ann = sign_up("ann")
    _ = save_set(ann, "Light", [(10, 1, 10)])
    expect fewest_on_page(ann, 1, 5, 8)
      == "<strong>5</strong>. Fewer may be enough, since counts below 5 weren't tried."
    expect ann.get("/studies/1").int_at("fewest_processors") == 5

    _ = save_set(ann, "Textbook", textbook)
    expect fewest_on_page(ann, 2, 1, 4)
      == "<strong>3</strong>. Fewer may be enough, since a lower count is undecided."
    expect fewest_on_page(ann, 2, 2, 4)
      == "<strong>3</strong>. Fewer may be enough, since counts below 2 weren't tried and "
        + "a lower count is undecided."

    _ = save_set(ann, "Late", late_miss)
    expect fewest_on_page(ann, 3, 1, 3) == "<strong>3</strong>."
    expect fewest_on_page(ann, 3, 2, 2)
      == "<strong>none</strong> of these counts was shown to be schedulable."
  })
}

test "a study's page says so if no count is schedulable" {
  with_server(() => {
    ann = sign_up("ann")
    _ = save_set(ann, "Thirds", thirds)
    _ = finished_study(ann, add_study(ann, 1, 1, 2, cost: 7, max_ticks: 2).int_at("id"))

    page = ann.get("/studies/1/page")
    expect page.contains("On 1 to 2 processors,\nwith a migration cost of 7 ticks.")
    expect page.contains("Fewest processors: <strong>none</strong>")
    expect page.contains("The limit is 2 ticks,")
    expect table_rows(page)
      == ["1|overloaded|2||no|The limit came|", "2|undecided|2||yes|The limit came|"]
    expect not page.contains("<tr class='miss'>")
  })
}

test "a study's page has a note in place of its rows until they're computed" {
  with_stuck_queues(() => {
    ann = sign_up("ann")
    _ = add_study(ann, save_set(ann, "Late", late_miss).int_at("id"))
    page = ann.get("/studies/1/page")
    expect page.status() == 200 and page.contains("Study 1 of Late")
    expect page.contains("being computed") and not page.contains("Fewest")
  })
}

// ## Query parameters

fn expect_refused(reply: Reply, parameter: Str) {
  expect reply.status() == 400
  expect reply.text_at("field") == parameter and reply.text_at("error").contains(parameter)
}

test "a parameter that a route doesn't take is refused by name, and changes nothing" {
  with_server(() => {
    ann = sign_up("ann")
    _ = add_run(ann, save_set(ann, "Dhall", dhall).int_at("id"))
    _ = add_study(ann, 1)

    expect_refused(ann.get("/task-sets?task_count=5"), "task_count")
    expect_refused(ann.get("/runs?task_set=1"), "task_set")
    expect_refused(ann.get("/runs/1/timeline?form=2"), "form")
    expect_refused(ann.get("/runs/1/summary?from=2"), "from")
    expect_refused(ann.get("/studies/1/page?x=1"), "x")
    for id in [1, 999] {
      expect_refused(sign_up("bo_{id}").get("/runs/{id}?x=1"), "x")
    }

    body = `{"processors":2,"migration_cost":0}`
    expect_refused(ann.post("/task-sets/1/runs?hyperperiods=50", body), "hyperperiods")
    expect_refused(ann.delete("/task-sets/1?x=1"), "x")
    expect ann.get("/runs").int_at("items.size") == 1 and ann.get("/task-sets/1").status() == 200

    expect ann.get("/?x=1").status() == 200 and ann.get("/healthz?x=1").status() == 200
  })
}

test "a parameter is known by its decoded name, and a browser is told which one is wrong" {
  with_server(() => {
    ann = sign_up("ann")
    for query in ["", "&", "%6Cimit=1&&sort=name", "filter=name+%3D+'a%26b=c?d'"] {
      expect ann.get("/task-sets?{query}").status() == 200
    }

    expect ann.call("HEAD", "/task-sets?limit=1", "").status() == 200
    expect ann.call("HEAD", "/task-sets?x=1", "").status() == 400
    for query in ["x", "%78=1", "limit=1&x&y"] { expect_refused(ann.get("/runs?{query}"), "x") }
    for query in ["=1", "%00=1", "%FF=1", "%=1", "limit;x=1", "x".repeat(3_000)[..]] {
      expect ann.get("/runs?{query}").status() == 400
    }

    page = ann.with_header("accept", "text/html").get("/studies/page?%3Cb%3E=1")
    expect page.status() == 400
      and page.body.contains("&lt;b&gt;")
      and not page.body.contains("<b>")
  })
}

fn saved_ids() -> List<List<Text?>> {
  test_db.rows("""
    select 'set', id from task_set union all select 'run', id from run
    union all select 'study', id from study order by 1, 2
    """)
}

// Each name that some route takes, with a value that it accepts, and some that none does.
const parameters: [(Str, Str)] = [
  ("filter", "true"),
  ("sort", "name"),
  ("limit", "1"),
  ("after", ""),
  ("task_set_id", "1"),
  ("from", "1"),
  ("until", "2"),
  ("id", "1"),
  ("ticks", "1"),
  ("Limit", "1"),
  ("x", ""),
]

// This finds each route by itself. One that reads a parameter would refuse nonsense in it.
test "no route for sets, runs or studies ignores a parameter, and no other route refuses one" {
  with_server(() => {
    ann = sign_up("ann")
    _ = add_run(ann, save_set(ann, "Dhall", dhall).int_at("id"))
    _ = add_study(ann, 1)

    var taken = List<Text>()
    for index, (method, pattern) in served_routes() {
      path = pattern.replace(":id", "1")
      if not ["/task-sets", "/runs", "/studies"].any(top => pattern.starts_with(top)) {
        name = "member_{index}"
        expect sign_up(name)
          .call(method, "{path}?x=1", body_for(method, pattern, name))
          .status() is 200 | 204
        continue
      }

      (before, body) = (saved_ids(), body_for(method, pattern, "ann"))
      for (name, value) in parameters {
        expect ann.call(method, "{path}?{name}=non(sense", body).status() == 400
        expect anonymous().call(method, "{path}?{name}={value}", body).status() == 401

        reply = ann.call(method, "{path}?{name}={value}", body)
        if reply.status() == 200 {
          taken.push("{method} {pattern}?{name}")
          expect_refused(ann.call(method, "{path}?{name}={value}&y=1", body), "y")
        } else {
          expect_refused(reply, name)
        }
      }

      expect saved_ids() == before
    }

    expect taken.sorted() == [
      "GET /runs/:id/misses.csv?from",
      "GET /runs/:id/misses.csv?until",
      "GET /runs/:id/timeline?from",
      "GET /runs/:id/timeline?until",
      "GET /runs?after",
      "GET /runs?limit",
      "GET /runs?task_set_id",
      "GET /studies/page?after",
      "GET /studies/page?limit",
      "GET /studies?after",
      "GET /studies?limit",
      "GET /studies?task_set_id",
      "GET /task-sets?after",
      "GET /task-sets?filter",
      "GET /task-sets?limit",
      "GET /task-sets?sort",
    ]
  })
}

// ## Quotas

// Saving a set named Filler then leaves its member with 9,999 sets, as many runs and 999 studies.
const create_filler: Sql = """
  create function fill() returns trigger language plpgsql as $$ begin
    insert into task_set (member_id, name, task_count, utilization, tasks)
    select new.member_id, 'Copy', new.task_count, new.utilization, new.tasks
    from generate_series(1, 9998);
    insert into run (member_id, task_set_id, processors, migration_cost, ticks)
    select member_id, id, 1, 0, 1 from task_set;
    insert into study (member_id, task_set_id, migration_cost, min_processors, max_processors, max_ticks)
    select member_id, id, 0, 1, 1, 1 from task_set limit 999;
    return null;
  end $$;
  create trigger filler after insert on task_set
  for each row when (new.name = 'Filler') execute function fill()
  """

test "when two requests want a member's last place for a set, a run or a study, only one gets it" {
  with_database([create_filler], () => {
    ann = sign_up("ann")
    _ = save_set(ann, "Filler", dhall)
    expect tasks.map_index(2, _ => save_set(ann, "Last", dhall).status()).sorted() == [201, 409]
    expect tasks.map_index(2, _ => add_run(ann, 1).status()).sorted() == [201, 409]
    expect tasks.map_index(2, _ => add_study(ann, 1).status()).sorted() == [201, 409]

    bo = sign_up("bo")
    first = save_set(bo, "First", dhall)
    expect first.status() == 201 and add_study(bo, first.int_at("id")).status() == 201
  })
}

// ## Waiting work

// Leaves this much work waiting for a set of `dhall`, and returns the studies' ids.
fn pile_up(member: TestClient, set_id: Int, summaries: Size = 0, studies: Size = 0) -> List<Int> {
  for _ in 0..summaries { expect add_wide_run(member, set_id).status() == 201 }
  List.filled_by(studies, _ => {
    added = add_study(member, set_id)
    expect added.status() == 201
    added.int_at("id")
  })
}

fn expect_too_many_waiting(reply: Reply) {
  expect reply.status() == 429 and reply.text_at("code") == "too_many_waiting"
  expect reply.text_at("error") == "Too many of your studies and summaries are waiting."
}

test "a member can only have so many summaries waiting" {
  set_time_limit(120s)
  with_stuck_queues(() => {
    ann = sign_up("ann")
    _ = save_set(ann, "Dhall", dhall)
    _ = pile_up(ann, 1, summaries: 100)
    expect ann.get("/runs/1/summary").status() == 202
    expect_too_many_waiting(add_long_run(ann, 1))
    expect test_db.rows("select id from run").size == 100
    expect add_run(ann, 1).status() == 201
  })
}

test "a run that's deleted, by itself or with its set, no longer counts as waiting" {
  set_time_limit(120s)
  with_stuck_queues(() => {
    ann = sign_up("ann")
    for _ in 0..2 { _ = save_set(ann, "Dhall", dhall) }
    _ = pile_up(ann, 1, summaries: 100)

    expect ann.delete("/runs/50").status() == 204
    expect add_long_run(ann, 1).status() == 201
    expect_too_many_waiting(add_long_run(ann, 2))

    expect ann.delete("/task-sets/1").status() == 204
    for _ in 0..2 { expect add_long_run(ann, 2).status() == 201 }
  })
}

test "waiting studies and summaries share a limit, and a deleted study stops counting at once" {
  set_time_limit(120s)
  with_stuck_queues(() => {
    (ann, bo) = (sign_up("ann"), sign_up("bo"))
    for owner in [ann, ann, bo] { _ = save_set(owner, "Dhall", dhall) }
    _ = pile_up(ann, 2, summaries: 2)
    ids = pile_up(ann, 1, studies: 97)
    waiting = ann.get("/studies/{ids[96]}")
    expect waiting.status() == 202 and waiting.body == ann.get("/runs/1/summary").body

    (run, study) = tasks.all(() => add_wide_run(ann, 2).status(), () => add_study(ann, 2).status())
    expect [run, study].sorted() == [201, 429]
    expect_too_many_waiting(add_study(ann, 2))
    expect_too_many_waiting(add_wide_run(ann, 2))
    expect add_run(ann, 2).status() == 201 and add_study(bo, 3).status() == 201

    expect ann.delete("/studies/{ids[49]}").status() == 204
    expect add_wide_run(ann, 2).status() == 201 and add_study(ann, 2).status() == 429
    expect ann.delete("/runs/1").status() == 204
    expect add_study(ann, 2).status() == 201 and add_study(ann, 2).status() == 429

    expect ann.delete("/task-sets/1").status() == 204
    for _ in 0..2 { expect add_study(ann, 2).status() == 201 }
  })
}

test "a run that's refused because of waiting studies is told so" {
  set_time_limit(120s)
  with_stuck_queues(() => {
    ann = sign_up("ann")
    _ = save_set(ann, "Dhall", dhall)
    _ = save_set(ann, "Backlog", [(2, 1, 1), (2, 1, 1), (2, 2, 1_000_000_000)])
    _ = pile_up(ann, 1, studies: 100)
    expect_too_many_waiting(add_run(ann, 2, ticks: 1_000_000))
  })
}

test "whatever mix of studies and summaries is waiting, each refusal names both" {
  set_time_limit(120s)
  with_stuck_queues(() => {
    ann = sign_up("ann")
    _ = save_set(ann, "Dhall", dhall)
    var study_ids = pile_up(ann, 1, studies: 100)
    loop {
      expect_too_many_waiting(add_wide_run(ann, 1))
      expect_too_many_waiting(add_study(ann, 1))

      id = study_ids.pop() else break
      expect ann.delete("/studies/{id}").status() == 204 and add_wide_run(ann, 1).status() == 201
    }
  })
}

type Pick = Int where 0 <= it <= 2

type Step =
  | add_small(Pick)
  | add_large(Pick)
  | add_study(Pick)
  | delete_run(Pick)
  | delete_study(Pick)
  | delete_set(Pick)

type Steps = List<Step> where it.size <= 10

// The quota counts jobs, so one too many refuses a member wrongly, and one too few loses a result.
fn expect_a_job_for_each_that_waits() {
  expect test_db.rows("select queue, owner, value from st_jobs order by queue, value")
    == test_db.rows("""
      select 'summaries', member_id, id::text from run where summary is null
      union all select 'studies', member_id, id::text from study where findings is null
      order by 1, 3
      """)
}

test "whatever is added or deleted, the queues have just the runs and studies that are waiting" (
  steps: Steps,
) {
  with_stuck_queues(() => {
    // Ann has the first two sets and Bo the third. Each set starts with a large run and a study.
    (ann, bo) = (sign_up("ann"), sign_up("bo"))
    owners = [ann, ann, bo]
    for owner in owners {
      set_id = save_set(owner, "Dhall", dhall).int_at("id")
      _ = add_wide_run(owner, set_id)
      _ = add_study(owner, set_id)
    }

    for step in steps {
      _ = match step {
        :add_small(i) => add_run(owners[i], i + 1)
        :add_large(i) => add_wide_run(owners[i], i + 1)
        :add_study(i) => add_study(owners[i], i + 1)
        :delete_run(i) => ann.delete("/runs/{i + 2}")  // Run 3 is Bo's, and run 4 may be anyone's.
        :delete_study(i) => ann.delete("/studies/{i + 2}")  // The same goes for studies.
        :delete_set(i) => ann.delete("/task-sets/{i + 1}")
      }

      expect_a_job_for_each_that_waits()
    }
  })
}

test "the queue has just the waiting runs if one is added while its set or another is deleted" {
  with_stuck_queues(() => {
    ann = sign_up("ann")
    _ = add_wide_run(ann, save_set(ann, "Dhall", dhall).int_at("id"))
    (added, run_deleted, set_deleted) = simulate(
      only: [],
      () => tasks.all(
        () => add_wide_run(ann, 1).status(),
        () => ann.delete("/runs/1").status(),
        () => ann.delete("/task-sets/1").status(),
      ),
    )

    expect added is 201 | 404 and run_deleted is 204 | 404 and set_deleted == 204
    expect_a_job_for_each_that_waits()
  })
}

test "the queue has just the waiting studies if one is added while its set or another is deleted" {
  with_stuck_queues(() => {
    ann = sign_up("ann")
    _ = add_study(ann, save_set(ann, "Dhall", dhall).int_at("id"))
    (added, study_deleted, set_deleted) = simulate(
      only: [],
      () => tasks.all(
        () => add_study(ann, 1).status(),
        () => ann.delete("/studies/1").status(),
        () => ann.delete("/task-sets/1").status(),
      ),
    )

    expect added is 201 | 404 and study_deleted is 204 | 404 and set_deleted == 204
    expect ann.get("/studies").int_at("items.size") == 0
    expect_a_job_for_each_that_waits()
  })
}

// ## A database that hangs

const round_trip = 200ms

// Makes a call while the database is slow, and has that hang after `delay`. The server gives a
// request 30 seconds, so it has to answer soon after those.
fn call_with_hang(member: TestClient, method: Str, path: Str, body: Str, delay: Duration) -> Reply {
  set_peer("sql", :slow(round_trip), optional: true)
  (reply, _) = tasks.all(
    () => member.with_timeout(40s).call(method, path, body),
    () => {
      wait(delay)
      set_peer("sql", :stall, optional: true)
    },
  )

  set_peer("sql", :ok)
  expect reply.end is :status(_)
  reply
}

test "a timeline fails soon if the database hangs while its run is being read" {
  with_server(() => {
    ann = sign_up("ann")
    _ = add_run(ann, save_set(ann, "Dhall", dhall).int_at("id"))
    expect call_with_hang(ann, "GET", "/runs/1/timeline", "", round_trip * 4).status() == 503
    expect becomes_true(1m, () => ann.get("/runs/1/timeline").status() == 200)
  })
}

// This finds each route by itself. The hang comes later each time, until the call is done first.
test "no route leaves its caller waiting, at whichever step the database hangs" {
  set_time_limit(120s)
  with_server(() => {
    for index, (method, pattern) in served_routes() {
      for steps in 0..=40 {
        expect steps < 40
        name = "member_{index}_{steps}"
        member = sign_up(name)
        set_id = save_set(member, "Dhall", dhall).int_at("id")
        run_id = add_run(member, set_id).int_at("id")
        id = if pattern.starts_with("/studies") {
          add_study(member, set_id).int_at("id")
        } else if pattern.starts_with("/runs") {
          run_id
        } else {
          set_id
        }

        path = pattern.replace(":id", "{id}")
        body = body_for(method, pattern, name)
        reply = call_with_hang(member, method, path, body, round_trip * steps)
        is_unsure = method != "GET" and reply.contains("it may have been done")
        expect reply.status() is 200..=299 | 503 | 504 or (reply.status() == 500 and is_unsure)
        expect becomes_true(1m, () => member.get("/runs").status() < 500)
        if reply.status() >= 500 { continue }
        expect steps > 0 or pattern == "/healthz"  // Only that doesn't use the database.
        break
      }
    }
  })
}

// ## Privacy

const run_routes: List<Text> = ["", "/summary", "/timeline", "/misses.csv"]

test "another member's run seems not to exist" {
  with_server(() => {
    (ann, bo) = (sign_up("ann"), sign_up("bo"))
    _ = save_set(ann, "Dhall", dhall)
    _ = add_run(ann, 1)
    for path in run_routes.map(route => "/runs/1{route}") {
      expect ann.get(path).status() == 200
      expect bo.get(path).status() == 404 and anonymous().get(path).status() == 401
    }

    expect bo.get("/runs").int_at("items.size") == 0
    expect add_run(bo, 1).status() == 404 and bo.delete("/runs/1").status() == 404
  })
}

test "another member's study seems not to exist" {
  with_server(() => {
    members = [sign_up("ann"), sign_up("bo")]
    for member in members { _ = save_set(member, "Late", late_miss) }
    ids = tasks.map_index(2, who => add_study(members[who], who + 1).int_at("id"))

    _ = tasks.map_index(2, who => {
      (member, other) = (members[who], 1 - who)
      for route in ["", "/page"] {
        path = "/studies/{ids[other]}{route}"
        expect member.get(path).status() == 404 and anonymous().get(path).status() == 401
        expect member.get(path).body == member.get("/studies/999{route}").body
      }

      expect add_study(member, other + 1).status() == 404
      expect member.delete("/studies/{ids[other]}").status() == 404
      expect member.get("/studies?task_set_id={other + 1}").int_at("items.size") == 0
      expect not member.get("/studies/page").contains("/studies/{ids[other]}/")
    })

    for who, member in members {
      listed = member.get("/studies")
      expect listed.int_at("items.size") == 1 and listed.int_at("items.0.id") == ids[who]
      expect finished_study(member, ids[who]).json_at("rows") == late_miss_rows
    }
  })
}

test "members who use their runs at the same time each reach just their own" {
  with_server(() => {
    members = [sign_up("ann"), sign_up("bo"), sign_up("cy")]
    setups = copy model.busy_runs().first_items(6)  // Each member has every third one.
    runs = tasks.map_index(6, i => add_run_of(members[i % 3], setups[i]))

    _ = tasks.map_index(3, who => {
      for i, run in runs {
        if i % 3 == who {
          expect_same_as_model(members[who], run, setups[i])
          continue
        }

        for route in run_routes {
          refusal = members[who].get("{run}{route}")
          expect refusal.status() == 404
          expect refusal.body == members[who].get("/runs/999{route}").body
        }

        expect members[who].delete(run).status() == 404
      }
    })

    for i, run in runs { expect_same_as_model(members[i % 3], run, setups[i]) }
  })
}

// Ids count everyone's sets, runs and studies (see NOTES.md), so Ann uses up as many in both
// worlds.
test "a member with runs of their own can't tell what another has" {
  set_time_limit(5m)
  two_worlds.run(with_server, worlds => {
    (ann, bo) = (sign_up("ann"), sign_up("bo"))
    _ = add_run(bo, save_set(bo, "Dhall", dhall).int_at("id"))
    _ = worlds.secretly_either(
      owner: ann,
      outsiders: [bo, anonymous()],
      () => {
        set_id = save_set(ann, "Moving", migrating).int_at("id")
        _ = add_study(ann, set_id)
        add_run(ann, set_id, cost: 2)
      },
      () => {
        set_id = save_set(ann, "Deleted", dhall).int_at("id")
        _ = add_study(ann, set_id)
        run = add_run(ann, set_id)
        expect ann.delete("/task-sets/{set_id}").status() == 204
        run
      },
    )

    _ = add_run(bo, 1, processors: 1)
    _ = finished_study(bo, add_study(bo, 1).int_at("id"))
    worlds.also_get([
      "/?limit=1",
      "/runs?limit=1",
      "/runs?task_set_id=2",
      "/runs/2/timeline?until=21",  // Ann's run has 20 ticks.
      "/studies?task_set_id=2",
      "/studies/page?limit=1",
      "/task-sets?limit=1&sort=utilization",
      "/task-sets?filter={"name = 'Moving' or id = 2".percent_encode()}",
    ])
  })
}

fn set_up_member(name: Str) -> Customer {
  member = sign_up(name)

  // A run has only numbers, so each member's are different.
  scale = if name == access_test.names[0] { 7_654_321 } else { 8_912_347 }
  scaled = dhall.map(((period, time, deadline)) => (period * scale, time * scale, deadline * scale))
  for _ in 0..2 {
    set_id = save_set(member, name, scaled).int_at("id")
    _ = add_run(member, set_id)
    _ = finished_study(member, add_study(member, set_id, cost: scale).int_at("id"))
  }

  _ = member.get("/studies?after={member.get("/studies?limit=1").text_at("next")}")
  _ = member.get("/runs?after={member.get("/runs?limit=1").text_at("next")}")
  _ = member.get("/task-sets?after={member.get("/task-sets?limit=1").text_at("next")}")
  _ = search_for(member, "task_count > 1", "-utilization")
  Customer { people: [member] }
}

// This finds each route by itself, and fails if one member can see or change another's data.
test "each route keeps members apart" {
  set_time_limit(5m)
  access_test.run(with_server, set_up_member)
}
