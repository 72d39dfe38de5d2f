// The requests that several files of scenes make.
import json { Json }
import server/scenarios { Reply, TestClient, anonymous, as_user, becomes_true }
import ../samples { Times }

pub fn login_for(name: Str) -> Text { "name={name}&password={name}+password" }

pub fn sign_up(name: Str) -> TestClient {
  as_user(name).with_login(anonymous().post("/join", login_for(name), :form))
}

// These have no limits, so that a test can send a number that's out of range.
data SentTask { period: Int, execution_time: Int, deadline: Int }
data SentSet is Json { name: Text, tasks: List<SentTask> }
data SentRun is Json { processors: Int, migration_cost: Int, hyperperiods: Int?, ticks: Int? }

data SentStudy is Json {
  migration_cost: Int,
  min_processors: Int,
  max_processors: Int,
  max_ticks: Int?,
}

pub fn save_set(member: TestClient, name: Str, times: [Times]) -> Reply {
  sent = times.map(((period, execution_time, deadline)) => {
    SentTask { period, execution_time, deadline }
  })

  member.post("/task-sets", json.encode(SentSet { name, tasks: sent }))
}

pub fn add_run(
  member: TestClient,
  set_id: Int,
  processors: Int = 2,
  cost: Int = 0,
  hyperperiods: Int? = none,
  ticks: Int? = none,
) -> Reply {
  sent = SentRun { processors, migration_cost: cost, hyperperiods, ticks }
  member.post("/task-sets/{set_id}/runs", json.encode(sent))
}

// With the set `dhall`, this is just too large to be summarized at once.
pub fn add_long_run(member: TestClient, set_id: Int) -> Reply {
  add_run(member, set_id, hyperperiods: 626)
}

// With the set `dhall`, this has few jobs, but is too large to be summarized at once.
pub fn add_wide_run(member: TestClient, set_id: Int) -> Reply {
  add_run(member, set_id, processors: 256, ticks: 1_400)
}

// If this meets the saving of another study's rows, its transaction may be tried again, which skips
// an id.
pub fn add_study(
  member: TestClient,
  set_id: Int,
  from: Int = 1,
  to: Int = 3,
  cost: Int = 0,
  max_ticks: Int? = none,
) -> Reply {
  sent = SentStudy { migration_cost: cost, min_processors: from, max_processors: to, max_ticks }
  member.post("/task-sets/{set_id}/studies", json.encode(sent))
}

pub fn finished_study(member: TestClient, id: Int) -> Reply {
  expect becomes_true(2h, () => member.get("/studies/{id}").status() == 200)
  member.get("/studies/{id}")
}

// Returns a body that the route accepts.
pub fn body_for(method: Str, pattern: Str, name: Str) -> Text {
  match (method, pattern) {
    ("POST", "/join") => "\{\"name\":\"new_{name}\",\"password\":\"a long password\"}"
    ("POST", "/login") => "\{\"name\":\"{name}\",\"password\":\"{name} password\"}"
    ("POST", "/task-sets") =>
      `{"name":"One","tasks":[{"period":1,"execution_time":1,"deadline":1}]}`
    ("POST", "/task-sets/:id/runs") => `{"processors":1,"migration_cost":0}`
    ("POST", "/task-sets/:id/studies") =>
      `{"migration_cost":0,"min_processors":1,"max_processors":1}`
    else => ""
  }
}
