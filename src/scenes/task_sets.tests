// Saving and deleting task sets.
import server/scenarios { kill, start }
import ../main { with_server }
import ../samples { dhall }
import ./calls { save_set, sign_up }

with main

test "a task set outlasts a restart, until it's deleted" {
  with_server(() => {
    ann = sign_up("ann")
    expect save_set(ann, "Dhall", dhall).status() == 201
    kill()
    start([])

    saved = ann.get("/task-sets/1")
    expect saved.text_at("name") == "Dhall" and saved.int_at("tasks.2.execution_time") == 10
    expect saved.int_at("task_count") == 3 and saved.int_at("hyperperiod") == 110
    expect saved.json_at("utilization") == "1.309091"

    expect ann.delete("/task-sets/1").status() == 204
    expect ann.get("/task-sets/1").status() == 404
  })
}

test "a task set has to have a name, and tasks whose numbers are in range" {
  with_server(() => {
    ann = sign_up("ann")
    expect save_set(ann, "", dhall).status() == 400
    expect save_set(ann, "a\0b", dhall).status() == 400
    expect save_set(ann, "Empty", []).status() == 400
    expect save_set(ann, "Huge", List.filled(1_001, (1, 1, 1))).status() == 400
    for task in [(0, 1, 1), (1, 0, 1), (1, 1, -1), (1_000_000_001, 1, 1)] {
      expect save_set(ann, "Bad", [task]).status() == 400
    }

    expect save_set(ann, "Heaviest", List.filled(1_000, (1, 1_000_000_000, 1))).status() == 201
  })
}

test "a set's name can have 100 characters, however many bytes they take" {
  with_server(() => {
    ann = sign_up("ann")
    expect save_set(ann, "é".repeat(100), dhall).status() == 201
    refusal = save_set(ann, "é".repeat(101), dhall)
    expect refusal.status() == 400 and refusal.text_at("field") == "name"
  })
}
