// These tests run the real server beside an empty database, on a simulated network and clock.
import sql
import tasks
import server/access_test { Customer }
import server/scenarios {
  Reply, TestClient, anonymous, becomes_true, served_routes, set_peer, wait,
}
import server/test_db
import server/two_worlds
import ./model
import ./samples { dhall, late_miss, late_miss_rows, migrating }
import ./scenes/against_model { add_run_of, expect_same_as_model }
import ./scenes/calls {
  add_long_run, add_run, add_study, add_wide_run, body_for, finished_study, save_set, sign_up,
}
import ./scenes/searches { search_for }

with main

// ## Quotas

// Saving a set named Filler then leaves its member with 9,999 sets, as many runs and 999 studies.
const create_filler: Sql = """
  create function fill() returns trigger language plpgsql as $$ begin
    insert into task_set (member_id, name, task_count, utilization, tasks)
    select new.member_id, 'Copy', new.task_count, new.utilization, new.tasks
    from generate_series(1, 9998);
    insert into run (member_id, task_set_id, processors, migration_cost, ticks)
    select member_id, id, 1, 0, 1 from task_set;
    insert into study (member_id, task_set_id, migration_cost, min_processors, max_processors, max_ticks)
    select member_id, id, 0, 1, 1, 1 from task_set limit 999;
    return null;
  end $$;
  create trigger filler after insert on task_set
  for each row when (new.name = 'Filler') execute function fill()
  """

test "when two requests want a member's last place for a set, a run or a study, only one gets it" {
  with_database([create_filler], () => {
    ann = sign_up("ann")
    _ = save_set(ann, "Filler", dhall)
    expect tasks.map_index(2, _ => save_set(ann, "Last", dhall).status()).sorted() == [201, 409]
    expect tasks.map_index(2, _ => add_run(ann, 1).status()).sorted() == [201, 409]
    expect tasks.map_index(2, _ => add_study(ann, 1).status()).sorted() == [201, 409]

    bo = sign_up("bo")
    first = save_set(bo, "First", dhall)
    expect first.status() == 201 and add_study(bo, first.int_at("id")).status() == 201
  })
}

// ## Waiting work

// Leaves this much work waiting for a set of `dhall`, and returns the studies' ids.
fn pile_up(member: TestClient, set_id: Int, summaries: Size = 0, studies: Size = 0) -> List<Int> {
  for _ in 0..summaries { expect add_wide_run(member, set_id).status() == 201 }
  List.filled_by(studies, _ => {
    added = add_study(member, set_id)
    expect added.status() == 201
    added.int_at("id")
  })
}

fn expect_too_many_waiting(reply: Reply) {
  expect reply.status() == 429 and reply.text_at("code") == "too_many_waiting"
  expect reply.text_at("error") == "Too many of your studies and summaries are waiting."
}

test "a member can only have so many summaries waiting" {
  set_time_limit(120s)
  with_stuck_queues(() => {
    ann = sign_up("ann")
    _ = save_set(ann, "Dhall", dhall)
    _ = pile_up(ann, 1, summaries: 100)
    expect ann.get("/runs/1/summary").status() == 202
    expect_too_many_waiting(add_long_run(ann, 1))
    expect test_db.rows("select id from run").size == 100
    expect add_run(ann, 1).status() == 201
  })
}

test "a run that's deleted, by itself or with its set, no longer counts as waiting" {
  set_time_limit(120s)
  with_stuck_queues(() => {
    ann = sign_up("ann")
    for _ in 0..2 { _ = save_set(ann, "Dhall", dhall) }
    _ = pile_up(ann, 1, summaries: 100)

    expect ann.delete("/runs/50").status() == 204
    expect add_long_run(ann, 1).status() == 201
    expect_too_many_waiting(add_long_run(ann, 2))

    expect ann.delete("/task-sets/1").status() == 204
    for _ in 0..2 { expect add_long_run(ann, 2).status() == 201 }
  })
}

test "waiting studies and summaries share a limit, and a deleted study stops counting at once" {
  set_time_limit(120s)
  with_stuck_queues(() => {
    (ann, bo) = (sign_up("ann"), sign_up("bo"))
    for owner in [ann, ann, bo] { _ = save_set(owner, "Dhall", dhall) }
    _ = pile_up(ann, 2, summaries: 2)
    ids = pile_up(ann, 1, studies: 97)
    waiting = ann.get("/studies/{ids[96]}")
    expect waiting.status() == 202 and waiting.body == ann.get("/runs/1/summary").body

    (run, study) = tasks.all(() => add_wide_run(ann, 2).status(), () => add_study(ann, 2).status())
    expect [run, study].sorted() == [201, 429]
    expect_too_many_waiting(add_study(ann, 2))
    expect_too_many_waiting(add_wide_run(ann, 2))
    expect add_run(ann, 2).status() == 201 and add_study(bo, 3).status() == 201

    expect ann.delete("/studies/{ids[49]}").status() == 204
    expect add_wide_run(ann, 2).status() == 201 and add_study(ann, 2).status() == 429
    expect ann.delete("/runs/1").status() == 204
    expect add_study(ann, 2).status() == 201 and add_study(ann, 2).status() == 429

    expect ann.delete("/task-sets/1").status() == 204
    for _ in 0..2 { expect add_study(ann, 2).status() == 201 }
  })
}

test "a run that's refused because of waiting studies is told so" {
  set_time_limit(120s)
  with_stuck_queues(() => {
    ann = sign_up("ann")
    _ = save_set(ann, "Dhall", dhall)
    _ = save_set(ann, "Backlog", [(2, 1, 1), (2, 1, 1), (2, 2, 1_000_000_000)])
    _ = pile_up(ann, 1, studies: 100)
    expect_too_many_waiting(add_run(ann, 2, ticks: 1_000_000))
  })
}

test "whatever mix of studies and summaries is waiting, each refusal names both" {
  set_time_limit(120s)
  with_stuck_queues(() => {
    ann = sign_up("ann")
    _ = save_set(ann, "Dhall", dhall)
    var study_ids = pile_up(ann, 1, studies: 100)
    loop {
      expect_too_many_waiting(add_wide_run(ann, 1))
      expect_too_many_waiting(add_study(ann, 1))

      id = study_ids.pop() else break
      expect ann.delete("/studies/{id}").status() == 204 and add_wide_run(ann, 1).status() == 201
    }
  })
}

type Pick = Int where 0 <= it <= 2

type Step =
  | add_small(Pick)
  | add_large(Pick)
  | add_study(Pick)
  | delete_run(Pick)
  | delete_study(Pick)
  | delete_set(Pick)

type Steps = List<Step> where it.size <= 10

// The quota counts jobs, so one too many refuses a member wrongly, and one too few loses a result.
fn expect_a_job_for_each_that_waits() {
  expect test_db.rows("select queue, owner, value from st_jobs order by queue, value")
    == test_db.rows("""
      select 'summaries', member_id, id::text from run where summary is null
      union all select 'studies', member_id, id::text from study where findings is null
      order by 1, 3
      """)
}

test "whatever is added or deleted, the queues have just the runs and studies that are waiting" (
  steps: Steps,
) {
  with_stuck_queues(() => {
    // Ann has the first two sets and Bo the third. Each set starts with a large run and a study.
    (ann, bo) = (sign_up("ann"), sign_up("bo"))
    owners = [ann, ann, bo]
    for owner in owners {
      set_id = save_set(owner, "Dhall", dhall).int_at("id")
      _ = add_wide_run(owner, set_id)
      _ = add_study(owner, set_id)
    }

    for step in steps {
      _ = match step {
        :add_small(i) => add_run(owners[i], i + 1)
        :add_large(i) => add_wide_run(owners[i], i + 1)
        :add_study(i) => add_study(owners[i], i + 1)
        :delete_run(i) => ann.delete("/runs/{i + 2}")  // Run 3 is Bo's, and run 4 may be anyone's.
        :delete_study(i) => ann.delete("/studies/{i + 2}")  // The same goes for studies.
        :delete_set(i) => ann.delete("/task-sets/{i + 1}")
      }

      expect_a_job_for_each_that_waits()
    }
  })
}

test "the queue has just the waiting runs if one is added while its set or another is deleted" {
  with_stuck_queues(() => {
    ann = sign_up("ann")
    _ = add_wide_run(ann, save_set(ann, "Dhall", dhall).int_at("id"))
    (added, run_deleted, set_deleted) = simulate(
      only: [],
      () => tasks.all(
        () => add_wide_run(ann, 1).status(),
        () => ann.delete("/runs/1").status(),
        () => ann.delete("/task-sets/1").status(),
      ),
    )

    expect added is 201 | 404 and run_deleted is 204 | 404 and set_deleted == 204
    expect_a_job_for_each_that_waits()
  })
}

test "the queue has just the waiting studies if one is added while its set or another is deleted" {
  with_stuck_queues(() => {
    ann = sign_up("ann")
    _ = add_study(ann, save_set(ann, "Dhall", dhall).int_at("id"))
    (added, study_deleted, set_deleted) = simulate(
      only: [],
      () => tasks.all(
        () => add_study(ann, 1).status(),
        () => ann.delete("/studies/1").status(),
        () => ann.delete("/task-sets/1").status(),
      ),
    )

    expect added is 201 | 404 and study_deleted is 204 | 404 and set_deleted == 204
    expect ann.get("/studies").int_at("items.size") == 0
    expect_a_job_for_each_that_waits()
  })
}

// ## A database that hangs

const round_trip = 200ms

// Makes a call while the database is slow, and has that hang after `delay`. The server gives a
// request 30 seconds, so it has to answer soon after those.
fn call_with_hang(member: TestClient, method: Str, path: Str, body: Str, delay: Duration) -> Reply {
  set_peer("sql", :slow(round_trip), optional: true)
  (reply, _) = tasks.all(
    () => member.with_timeout(40s).call(method, path, body),
    () => {
      wait(delay)
      set_peer("sql", :stall, optional: true)
    },
  )

  set_peer("sql", :ok)
  expect reply.end is :status(_)
  reply
}

test "a timeline fails soon if the database hangs while its run is being read" {
  with_server(() => {
    ann = sign_up("ann")
    _ = add_run(ann, save_set(ann, "Dhall", dhall).int_at("id"))
    expect call_with_hang(ann, "GET", "/runs/1/timeline", "", round_trip * 4).status() == 503
    expect becomes_true(1m, () => ann.get("/runs/1/timeline").status() == 200)
  })
}

// This finds each route by itself. The hang comes later each time, until the call is done first.
test "no route leaves its caller waiting, at whichever step the database hangs" {
  set_time_limit(120s)
  with_server(() => {
    for index, (method, pattern) in served_routes() {
      for steps in 0..=40 {
        expect steps < 40
        name = "member_{index}_{steps}"
        member = sign_up(name)
        set_id = save_set(member, "Dhall", dhall).int_at("id")
        run_id = add_run(member, set_id).int_at("id")
        id = if pattern.starts_with("/studies") {
          add_study(member, set_id).int_at("id")
        } else if pattern.starts_with("/runs") {
          run_id
        } else {
          set_id
        }

        path = pattern.replace(":id", "{id}")
        body = body_for(method, pattern, name)
        reply = call_with_hang(member, method, path, body, round_trip * steps)
        is_unsure = method != "GET" and reply.contains("it may have been done")
        expect reply.status() is 200..=299 | 503 | 504 or (reply.status() == 500 and is_unsure)
        expect becomes_true(1m, () => member.get("/runs").status() < 500)
        if reply.status() >= 500 { continue }
        expect steps > 0 or pattern == "/healthz"  // Only that doesn't use the database.
        break
      }
    }
  })
}

// ## Privacy

const run_routes: List<Text> = ["", "/summary", "/timeline", "/misses.csv"]

test "another member's run seems not to exist" {
  with_server(() => {
    (ann, bo) = (sign_up("ann"), sign_up("bo"))
    _ = save_set(ann, "Dhall", dhall)
    _ = add_run(ann, 1)
    for path in run_routes.map(route => "/runs/1{route}") {
      expect ann.get(path).status() == 200
      expect bo.get(path).status() == 404 and anonymous().get(path).status() == 401
    }

    expect bo.get("/runs").int_at("items.size") == 0
    expect add_run(bo, 1).status() == 404 and bo.delete("/runs/1").status() == 404
  })
}

test "another member's study seems not to exist" {
  with_server(() => {
    members = [sign_up("ann"), sign_up("bo")]
    for member in members { _ = save_set(member, "Late", late_miss) }
    ids = tasks.map_index(2, who => add_study(members[who], who + 1).int_at("id"))

    _ = tasks.map_index(2, who => {
      (member, other) = (members[who], 1 - who)
      for route in ["", "/page"] {
        path = "/studies/{ids[other]}{route}"
        expect member.get(path).status() == 404 and anonymous().get(path).status() == 401
        expect member.get(path).body == member.get("/studies/999{route}").body
      }

      expect add_study(member, other + 1).status() == 404
      expect member.delete("/studies/{ids[other]}").status() == 404
      expect member.get("/studies?task_set_id={other + 1}").int_at("items.size") == 0
      expect not member.get("/studies/page").contains("/studies/{ids[other]}/")
    })

    for who, member in members {
      listed = member.get("/studies")
      expect listed.int_at("items.size") == 1 and listed.int_at("items.0.id") == ids[who]
      expect finished_study(member, ids[who]).json_at("rows") == late_miss_rows
    }
  })
}

test "members who use their runs at the same time each reach just their own" {
  with_server(() => {
    members = [sign_up("ann"), sign_up("bo"), sign_up("cy")]
    setups = copy model.busy_runs().first_items(6)  // Each member has every third one.
    runs = tasks.map_index(6, i => add_run_of(members[i % 3], setups[i]))

    _ = tasks.map_index(3, who => {
      for i, run in runs {
        if i % 3 == who {
          expect_same_as_model(members[who], run, setups[i])
          continue
        }

        for route in run_routes {
          refusal = members[who].get("{run}{route}")
          expect refusal.status() == 404
          expect refusal.body == members[who].get("/runs/999{route}").body
        }

        expect members[who].delete(run).status() == 404
      }
    })

    for i, run in runs { expect_same_as_model(members[i % 3], run, setups[i]) }
  })
}

// Ids count everyone's sets, runs and studies (see NOTES.md), so Ann uses up as many in both
// worlds.
test "a member with runs of their own can't tell what another has" {
  set_time_limit(5m)
  two_worlds.run(with_server, worlds => {
    (ann, bo) = (sign_up("ann"), sign_up("bo"))
    _ = add_run(bo, save_set(bo, "Dhall", dhall).int_at("id"))
    _ = worlds.secretly_either(
      owner: ann,
      outsiders: [bo, anonymous()],
      () => {
        set_id = save_set(ann, "Moving", migrating).int_at("id")
        _ = add_study(ann, set_id)
        add_run(ann, set_id, cost: 2)
      },
      () => {
        set_id = save_set(ann, "Deleted", dhall).int_at("id")
        _ = add_study(ann, set_id)
        run = add_run(ann, set_id)
        expect ann.delete("/task-sets/{set_id}").status() == 204
        run
      },
    )

    _ = add_run(bo, 1, processors: 1)
    _ = finished_study(bo, add_study(bo, 1).int_at("id"))
    worlds.also_get([
      "/?limit=1",
      "/runs?limit=1",
      "/runs?task_set_id=2",
      "/runs/2/timeline?until=21",  // Ann's run has 20 ticks.
      "/studies?task_set_id=2",
      "/studies/page?limit=1",
      "/task-sets?limit=1&sort=utilization",
      "/task-sets?filter={"name = 'Moving' or id = 2".percent_encode()}",
    ])
  })
}

fn set_up_member(name: Str) -> Customer {
  member = sign_up(name)

  // A run has only numbers, so each member's are different.
  scale = if name == access_test.names[0] { 7_654_321 } else { 8_912_347 }
  scaled = dhall.map(((period, time, deadline)) => (period * scale, time * scale, deadline * scale))
  for _ in 0..2 {
    set_id = save_set(member, name, scaled).int_at("id")
    _ = add_run(member, set_id)
    _ = finished_study(member, add_study(member, set_id, cost: scale).int_at("id"))
  }

  _ = member.get("/studies?after={member.get("/studies?limit=1").text_at("next")}")
  _ = member.get("/runs?after={member.get("/runs?limit=1").text_at("next")}")
  _ = member.get("/task-sets?after={member.get("/task-sets?limit=1").text_at("next")}")
  _ = search_for(member, "task_count > 1", "-utilization")
  Customer { people: [member] }
}

// This finds each route by itself, and fails if one member can see or change another's data.
test "each route keeps members apart" {
  set_time_limit(5m)
  access_test.run(with_server, set_up_member)
}
