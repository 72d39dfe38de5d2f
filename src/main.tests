// These tests run the real server beside an empty database, on a simulated network and clock.
import json
import keys { FakeKeys }
import server/access_test { Customer }
import server/db { Schema }
import server/scenarios { Reply, TestClient, anonymous, as_user, kill, start }
import server/test_db

with scenarios

// The test database accepts any client, so its password is empty.
with Keys, KeyChecks = FakeKeys.with_keys([("DATABASE_URL", "".bytes)])

fn with_server(scene: fn()) { test_db.run(main, database.Migrations.steps, scene) }

fn login_for(name: Str) -> Text { "name={name}&password={name}+password" }

fn sign_up(name: Str) -> TestClient {
  as_user(name).with_login(anonymous().post("/join", login_for(name), :form))
}

// Each task is its period, its execution time and its deadline.
fn save_set(member: TestClient, name: Str, tasks: [(Int, Int, Int)]) -> Reply {
  items = tasks.map(((period, time, deadline)) => {
    json.object()
      .put("period", period)
      .put("execution_time", time)
      .put("deadline", deadline)
      .finish()
  })

  member.post("/task-sets", "\{\"name\":{json.quote(name)},\"tasks\":[{items.join(",")}]}")
}

// On two processors, the light tasks go first and the heavy one misses its first deadline.
const dhall: [(Int, Int, Int)] = [(10, 2, 10), (10, 2, 10), (11, 10, 11)]

// ## Accounts

test "a name can only be taken once" {
  with_server(() => {
    expect anonymous().post("/join", login_for("ann"), :form).status() == 200
    expect anonymous().post("/join", login_for("ann"), :form).status() == 409
  })
}

// ## Task sets

test "a task set outlasts a restart, until it's deleted" {
  with_server(() => {
    ann = sign_up("ann")
    expect save_set(ann, "Dhall", dhall).status() == 201
    kill()
    start([])

    saved = ann.get("/task-sets/1")
    expect saved.text_at("name") == "Dhall" and saved.int_at("tasks.2.execution_time") == 10
    expect saved.int_at("task_count") == 3 and saved.int_at("hyperperiod") == 110
    expect saved.json_at("utilization") == "1.309091"

    expect ann.delete("/task-sets/1").status() == 204
    expect ann.get("/task-sets/1").status() == 404
  })
}

test "a task set has to have a name, and tasks whose numbers are in range" {
  with_server(() => {
    ann = sign_up("ann")
    expect save_set(ann, "", dhall).status() == 400
    expect save_set(ann, "a\0b", dhall).status() == 400
    expect save_set(ann, "Empty", []).status() == 400
    expect save_set(ann, "Huge", List.filled(1_001, (1, 1, 1))).status() == 400
    for task in [(0, 1, 1), (1, 0, 1), (1, 1, -1), (1_000_000_001, 1, 1)] {
      expect save_set(ann, "Bad", [task]).status() == 400
    }

    expect save_set(ann, "Heaviest", List.filled(1_000, (1, 1_000_000_000, 1))).status() == 201
  })
}

// ## Searching

fn search_for(member: TestClient, filter: Str, sort: Str = "") -> Reply {
  member.get("/task-sets?filter={filter.percent_encode()}&sort={sort}")
}

fn names_in(found: Reply) -> List<Text> {
  List.filled_by(found.int_at("items.size"), i => found.text_at("items.{i}.name"))
}

test "sets are found by utilization and by task count, in the order that's asked for" {
  with_server(() => {
    (ann, bo) = (sign_up("ann"), sign_up("bo"))
    _ = save_set(ann, "Dhall", dhall)
    _ = save_set(ann, "Light", [(10, 1, 10)])
    _ = save_set(ann, "Thirds", List.filled(3, (3, 1, 3)))
    _ = save_set(bo, "Bo's", dhall)

    expect names_in(ann.get("/task-sets")) == ["Dhall", "Light", "Thirds"]
    expect names_in(search_for(ann, "utilization > 1.3")) == ["Dhall"]
    expect names_in(search_for(ann, "utilization = 1")) == ["Thirds"]
    expect names_in(search_for(ann, "task_count = 3", "utilization")) == ["Thirds", "Dhall"]
    expect names_in(search_for(ann, "task_count < 2 or true", "-name"))
      == ["Thirds", "Light", "Dhall"]

    first = ann.get("/task-sets?sort=-utilization&limit=2")
    expect names_in(first) == ["Dhall", "Thirds"]
    expect names_in(ann.get("/task-sets?sort=-utilization&after={first.text_at("next")}"))
      == ["Light"]
  })
}

test "a search that makes no sense is refused" {
  with_server(() => {
    ann = sign_up("ann")
    for filter in ["utilization >", "member_id = 'x'", "task_count = 'many'"] {
      expect search_for(ann, filter).status() == 400
    }

    expect search_for(ann, "", "tasks").status() == 400
  })
}

// ## Privacy

fn set_up_member(name: Str) -> Customer {
  member = sign_up(name)
  for _ in 0..2 { _ = save_set(member, name, dhall) }
  _ = member.get("/task-sets?after={member.get("/task-sets?limit=1").text_at("next")}")
  _ = search_for(member, "task_count > 1", "-utilization")
  Customer { people: [member] }
}

// This finds each route by itself, and fails if one member can see or change another's data.
test "each route keeps members apart" {
  set_time_limit(5m)
  access_test.run(with_server, set_up_member)
}
