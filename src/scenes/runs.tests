// Adding and deleting runs.
import tasks
import ../main { with_server }
import ../samples { dhall }
import ./calls { add_run, save_set, sign_up }

with main

test "a run lasts one hyperperiod, or as many as are asked for, or some ticks" {
  with_server(() => {
    ann = sign_up("ann")
    _ = save_set(ann, "Dhall", dhall)
    expect add_run(ann, 1).int_at("ticks") == 110
    expect add_run(ann, 1, hyperperiods: 3).int_at("ticks") == 330
    expect add_run(ann, 1, processors: 4, cost: 3, ticks: 7).status() == 201

    run = ann.get("/runs/3")
    expect run.int_at("ticks") == 7 and run.int_at("task_set_id") == 1
    expect run.int_at("processors") == 4 and run.int_at("migration_cost") == 3
  })
}

test "a run is refused if a number is out of range, or it's too long or too large" {
  with_server(() => {
    ann = sign_up("ann")
    _ = save_set(ann, "Dhall", dhall)
    expect add_run(ann, 1, processors: 0).status() == 400
    expect add_run(ann, 1, processors: 257).status() == 400
    expect add_run(ann, 1, cost: -1).status() == 400
    expect add_run(ann, 1, hyperperiods: 0).status() == 400
    expect add_run(ann, 1, ticks: 0).status() == 400
    expect add_run(ann, 1, hyperperiods: 1, ticks: 1).status() == 400

    expect add_run(ann, 1, hyperperiods: Int.max_value()).text_at("code") == "too_long"
    expect add_run(ann, 1, hyperperiods: 625_001).text_at("code") == "too_large"

    _ = save_set(ann, "Dense", List.filled(1_000, (1, 1, 1)))
    expect add_run(ann, 2, ticks: 10_000_000_000_000).text_at("code") == "too_large"
    expect add_run(ann, 3).status() == 404
    expect ann.get("/runs").int_at("items.size") == 0
  })
}

test "a set whose hyperperiod is too long can still be run for some ticks" {
  with_server(() => {
    ann = sign_up("ann")
    saved = save_set(ann, "Primes", [(999_999_937, 1, 5), (999_999_929, 1, 5)])
    expect saved.json_at("hyperperiod") == "null"
    expect add_run(ann, 1).text_at("code") == "too_long"
    expect add_run(ann, 1, ticks: 1_000_000_000_000).status() == 201
  })
}

test "a run is deleted by itself, or with its task set" {
  with_server(() => {
    ann = sign_up("ann")
    for set_id in 1..=2 {
      _ = save_set(ann, "Dhall", dhall)
      for _ in 0..2 { _ = add_run(ann, set_id) }
    }

    expect ann.delete("/runs/1").status() == 204
    expect ann.get("/runs?task_set_id=1").int_at("items.size") == 1
    expect ann.delete("/task-sets/2").status() == 204
    expect ann.get("/runs").int_at("items.size") == 1 and ann.get("/runs/2").status() == 200
  })
}

test "a run that's added while its set is deleted doesn't outlast it" {
  with_server(() => {
    ann = sign_up("ann")
    _ = save_set(ann, "Dhall", dhall)
    statuses = simulate(only: [], () => tasks.map_index(2, i => {
      if i == 0 { add_run(ann, 1).status() } else { ann.delete("/task-sets/1").status() }
    }))

    expect statuses[0] is 201 | 404 and statuses[1] == 204
    expect ann.get("/runs").int_at("items.size") == 0
  })
}
