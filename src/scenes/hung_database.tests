// What a caller gets when the database stops answering.
import tasks
import server/scenarios { Reply, TestClient, becomes_true, served_routes, set_peer, wait }
import ../main { with_server }
import ../samples { dhall }
import ./calls { add_run, add_study, body_for, save_set, sign_up }

with main

const round_trip = 200ms

// Makes a call while the database is slow, and has that hang after `delay`. The server gives a
// request 30 seconds, so it has to answer soon after those.
fn call_with_hang(member: TestClient, method: Str, path: Str, body: Str, delay: Duration) -> Reply {
  set_peer("sql", :slow(round_trip), optional: true)
  (reply, _) = tasks.all(
    () => member.with_timeout(40s).call(method, path, body),
    () => {
      wait(delay)
      set_peer("sql", :stall, optional: true)
    },
  )

  set_peer("sql", :ok)
  expect reply.end is :status(_)
  reply
}

test "a timeline fails soon if the database hangs while its run is being read" {
  with_server(() => {
    ann = sign_up("ann")
    _ = add_run(ann, save_set(ann, "Dhall", dhall).int_at("id"))
    expect call_with_hang(ann, "GET", "/runs/1/timeline", "", round_trip * 4).status() == 503
    expect becomes_true(1m, () => ann.get("/runs/1/timeline").status() == 200)
  })
}

// This finds each route by itself. The hang comes later each time, until the call is done first.
test "no route leaves its caller waiting, at whichever step the database hangs" {
  set_time_limit(120s)
  with_server(() => {
    for index, (method, pattern) in served_routes() {
      for steps in 0..=40 {
        expect steps < 40
        name = "member_{index}_{steps}"
        member = sign_up(name)
        set_id = save_set(member, "Dhall", dhall).int_at("id")
        run_id = add_run(member, set_id).int_at("id")
        id = if pattern.starts_with("/studies") {
          add_study(member, set_id).int_at("id")
        } else if pattern.starts_with("/runs") {
          run_id
        } else {
          set_id
        }

        path = pattern.replace(":id", "{id}")
        body = body_for(method, pattern, name)
        reply = call_with_hang(member, method, path, body, round_trip * steps)
        is_unsure = method != "GET" and reply.contains("it may have been done")
        expect reply.status() is 200..=299 | 503 | 504 or (reply.status() == 500 and is_unsure)
        expect becomes_true(1m, () => member.get("/runs").status() < 500)
        if reply.status() >= 500 { continue }
        expect steps > 0 or pattern == "/healthz"  // Only that doesn't use the database.
        break
      }
    }
  })
}
