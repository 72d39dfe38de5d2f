// The limit on a member's waiting summaries and studies, and the queues that it counts.
import tasks
import server/scenarios { Reply, TestClient }
import server/test_db
import ../main { with_stuck_queues }
import ../samples { dhall }
import ./calls { add_long_run, add_run, add_study, add_wide_run, save_set, sign_up }

with main

// Leaves this much work waiting for a set of `dhall`, and returns the studies' ids.
fn pile_up(member: TestClient, set_id: Int, summaries: Size = 0, studies: Size = 0) -> List<Int> {
  for _ in 0..summaries { expect add_wide_run(member, set_id).status() == 201 }
  List.filled_by(studies, _ => {
    added = add_study(member, set_id)
    expect added.status() == 201
    added.int_at("id")
  })
}

fn expect_too_many_waiting(reply: Reply) {
  expect reply.status() == 429 and reply.text_at("code") == "too_many_waiting"
  expect reply.text_at("error") == "Too many of your studies and summaries are waiting."
}

test "a member can only have so many summaries waiting" {
  set_time_limit(120s)
  with_stuck_queues(() => {
    ann = sign_up("ann")
    _ = save_set(ann, "Dhall", dhall)
    _ = pile_up(ann, 1, summaries: 100)
    expect ann.get("/runs/1/summary").status() == 202
    expect_too_many_waiting(add_long_run(ann, 1))
    expect test_db.rows("select id from run").size == 100
    expect add_run(ann, 1).status() == 201
  })
}

test "a run that's deleted, by itself or with its set, no longer counts as waiting" {
  set_time_limit(120s)
  with_stuck_queues(() => {
    ann = sign_up("ann")
    for _ in 0..2 { _ = save_set(ann, "Dhall", dhall) }
    _ = pile_up(ann, 1, summaries: 100)

    expect ann.delete("/runs/50").status() == 204
    expect add_long_run(ann, 1).status() == 201
    expect_too_many_waiting(add_long_run(ann, 2))

    expect ann.delete("/task-sets/1").status() == 204
    for _ in 0..2 { expect add_long_run(ann, 2).status() == 201 }
  })
}

test "waiting studies and summaries share a limit, and a deleted study stops counting at once" {
  set_time_limit(120s)
  with_stuck_queues(() => {
    (ann, bo) = (sign_up("ann"), sign_up("bo"))
    for owner in [ann, ann, bo] { _ = save_set(owner, "Dhall", dhall) }
    _ = pile_up(ann, 2, summaries: 2)
    ids = pile_up(ann, 1, studies: 97)
    waiting = ann.get("/studies/{ids[96]}")
    expect waiting.status() == 202 and waiting.body == ann.get("/runs/1/summary").body
    expect waiting.body == `{"status":"computing"}`

    (run, study) = tasks.all(() => add_wide_run(ann, 2).status(), () => add_study(ann, 2).status())
    expect [run, study].sorted() == [201, 429]
    expect_too_many_waiting(add_study(ann, 2))
    expect_too_many_waiting(add_wide_run(ann, 2))
    expect add_run(ann, 2).status() == 201 and add_study(bo, 3).status() == 201

    expect ann.delete("/studies/{ids[49]}").status() == 204
    expect add_wide_run(ann, 2).status() == 201 and add_study(ann, 2).status() == 429
    expect ann.delete("/runs/1").status() == 204
    expect add_study(ann, 2).status() == 201 and add_study(ann, 2).status() == 429

    expect ann.delete("/task-sets/1").status() == 204
    for _ in 0..2 { expect add_study(ann, 2).status() == 201 }
  })
}

test "a run that's refused because of waiting studies is told so" {
  set_time_limit(120s)
  with_stuck_queues(() => {
    ann = sign_up("ann")
    _ = save_set(ann, "Dhall", dhall)
    _ = save_set(ann, "Backlog", [(2, 1, 1), (2, 1, 1), (2, 2, 1_000_000_000)])
    _ = pile_up(ann, 1, studies: 100)
    expect_too_many_waiting(add_run(ann, 2, ticks: 1_000_000))
  })
}

test "whatever mix of studies and summaries is waiting, each refusal names both" {
  set_time_limit(120s)
  with_stuck_queues(() => {
    ann = sign_up("ann")
    _ = save_set(ann, "Dhall", dhall)
    var study_ids = pile_up(ann, 1, studies: 100)
    loop {
      expect_too_many_waiting(add_wide_run(ann, 1))
      expect_too_many_waiting(add_study(ann, 1))

      id = study_ids.pop() else break
      expect ann.delete("/studies/{id}").status() == 204 and add_wide_run(ann, 1).status() == 201
    }
  })
}

type Pick = Int where 0 <= it <= 2

type Step =
  | add_small(Pick)
  | add_large(Pick)
  | add_study(Pick)
  | delete_run(Pick)
  | delete_study(Pick)
  | delete_set(Pick)

type Steps = List<Step> where it.size <= 10

// The quota counts jobs, so one too many refuses a member wrongly, and one too few loses a result.
fn expect_a_job_for_each_that_waits() {
  expect test_db.rows("select queue, owner, value from st_jobs order by queue, value")
    == test_db.rows("""
      select 'summaries', member_id, id::text from run where summary is null
      union all select 'studies', member_id, id::text from study where findings is null
      order by 1, 3
      """)
}

test "whatever is added or deleted, the queues have just the runs and studies that are waiting" (
  steps: Steps,
) {
  with_stuck_queues(() => {
    // Ann has the first two sets and Bo the third. Each set starts with a large run and a study.
    (ann, bo) = (sign_up("ann"), sign_up("bo"))
    owners = [ann, ann, bo]
    for owner in owners {
      set_id = save_set(owner, "Dhall", dhall).int_at("id")
      _ = add_wide_run(owner, set_id)
      _ = add_study(owner, set_id)
    }

    for step in steps {
      _ = match step {
        :add_small(i) => add_run(owners[i], i + 1)
        :add_large(i) => add_wide_run(owners[i], i + 1)
        :add_study(i) => add_study(owners[i], i + 1)
        :delete_run(i) => ann.delete("/runs/{i + 2}")  // Run 3 is Bo's, and run 4 may be anyone's.
        :delete_study(i) => ann.delete("/studies/{i + 2}")  // The same goes for studies.
        :delete_set(i) => ann.delete("/task-sets/{i + 1}")
      }

      expect_a_job_for_each_that_waits()
    }
  })
}

test "the queue has just the waiting runs if one is added while its set or another is deleted" {
  with_stuck_queues(() => {
    ann = sign_up("ann")
    _ = add_wide_run(ann, save_set(ann, "Dhall", dhall).int_at("id"))
    (added, run_deleted, set_deleted) = simulate(
      only: [],
      () => tasks.all(
        () => add_wide_run(ann, 1).status(),
        () => ann.delete("/runs/1").status(),
        () => ann.delete("/task-sets/1").status(),
      ),
    )

    expect added is 201 | 404 and run_deleted is 204 | 404 and set_deleted == 204
    expect_a_job_for_each_that_waits()
  })
}

test "the queue has just the waiting studies if one is added while its set or another is deleted" {
  with_stuck_queues(() => {
    ann = sign_up("ann")
    _ = add_study(ann, save_set(ann, "Dhall", dhall).int_at("id"))
    (added, study_deleted, set_deleted) = simulate(
      only: [],
      () => tasks.all(
        () => add_study(ann, 1).status(),
        () => ann.delete("/studies/1").status(),
        () => ann.delete("/task-sets/1").status(),
      ),
    )

    expect added is 201 | 404 and study_deleted is 204 | 404 and set_deleted == 204
    expect ann.get("/studies").int_at("items.size") == 0
    expect_a_job_for_each_that_waits()
  })
}
