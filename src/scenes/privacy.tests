// No member can see or change another's data.
import tasks
import server/access_test { Customer }
import server/scenarios { anonymous }
import server/two_worlds
import ../main { with_server }
import ../model
import ../samples { dhall, late_miss, late_miss_rows, migrating }
import ./against_model { add_run_of, expect_same_as_model }
import ./calls { add_run, add_study, finished_study, save_set, sign_up }
import ./searches { search_for }

with main

const run_routes: List<Text> = ["", "/summary", "/timeline", "/misses.csv"]

test "another member's run seems not to exist" {
  with_server(() => {
    (ann, bo) = (sign_up("ann"), sign_up("bo"))
    _ = save_set(ann, "Dhall", dhall)
    _ = add_run(ann, 1)
    for path in run_routes.map(route => "/runs/1{route}") {
      expect ann.get(path).status() == 200
      expect bo.get(path).status() == 404 and anonymous().get(path).status() == 401
    }

    expect bo.get("/runs").int_at("items.size") == 0
    expect add_run(bo, 1).status() == 404 and bo.delete("/runs/1").status() == 404
  })
}

test "another member's study seems not to exist" {
  with_server(() => {
    members = [sign_up("ann"), sign_up("bo")]
    for member in members { _ = save_set(member, "Late", late_miss) }
    ids = tasks.map_index(2, who => add_study(members[who], who + 1).int_at("id"))

    _ = tasks.map_index(2, who => {
      (member, other) = (members[who], 1 - who)
      for route in ["", "/page"] {
        path = "/studies/{ids[other]}{route}"
        expect member.get(path).status() == 404 and anonymous().get(path).status() == 401
        expect member.get(path).body == member.get("/studies/999{route}").body
      }

      expect add_study(member, other + 1).status() == 404
      expect member.delete("/studies/{ids[other]}").status() == 404
      expect member.get("/studies?task_set_id={other + 1}").int_at("items.size") == 0
      expect not member.get("/studies/page").contains("/studies/{ids[other]}/")
    })

    for who, member in members {
      listed = member.get("/studies")
      expect listed.int_at("items.size") == 1 and listed.int_at("items.0.id") == ids[who]
      expect finished_study(member, ids[who]).json_at("rows") == late_miss_rows
    }
  })
}

test "members who use their runs at the same time each reach just their own" {
  with_server(() => {
    members = [sign_up("ann"), sign_up("bo"), sign_up("cy")]
    setups = copy model.busy_runs().first_items(6)  // Each member has every third one.
    runs = tasks.map_index(6, i => add_run_of(members[i % 3], setups[i]))

    _ = tasks.map_index(3, who => {
      for i, run in runs {
        if i % 3 == who {
          expect_same_as_model(members[who], run, setups[i])
          continue
        }

        for route in run_routes {
          refusal = members[who].get("{run}{route}")
          expect refusal.status() == 404
          expect refusal.body == members[who].get("/runs/999{route}").body
        }

        expect members[who].delete(run).status() == 404
      }
    })

    for i, run in runs { expect_same_as_model(members[i % 3], run, setups[i]) }
  })
}

// Ids count everyone's sets, runs and studies (see NOTES.md), so Ann uses up as many in both
// worlds.
test "a member with runs of their own can't tell what another has" {
  set_time_limit(5m)
  two_worlds.run(with_server, worlds => {
    (ann, bo) = (sign_up("ann"), sign_up("bo"))
    _ = add_run(bo, save_set(bo, "Dhall", dhall).int_at("id"))
    _ = worlds.secretly_either(
      owner: ann,
      outsiders: [bo, anonymous()],
      () => {
        set_id = save_set(ann, "Moving", migrating).int_at("id")
        _ = add_study(ann, set_id)
        add_run(ann, set_id, cost: 2)
      },
      () => {
        set_id = save_set(ann, "Deleted", dhall).int_at("id")
        _ = add_study(ann, set_id)
        run = add_run(ann, set_id)
        expect ann.delete("/task-sets/{set_id}").status() == 204
        run
      },
    )

    _ = add_run(bo, 1, processors: 1)
    _ = finished_study(bo, add_study(bo, 1).int_at("id"))
    worlds.also_get([
      "/?limit=1",
      "/runs?limit=1",
      "/runs?task_set_id=2",
      "/runs/2/timeline?until=21",  // Ann's run has 20 ticks.
      "/studies?task_set_id=2",
      "/studies/page?limit=1",
      "/task-sets?limit=1&sort=utilization",
      "/task-sets?filter={"name = 'Moving' or id = 2".percent_encode()}",
    ])
  })
}

fn set_up_member(name: Str) -> Customer {
  member = sign_up(name)

  // A run has only numbers, so each member's are different.
  scale = if name == access_test.names[0] { 7_654_321 } else { 8_912_347 }
  scaled = dhall.map(((period, time, deadline)) => (period * scale, time * scale, deadline * scale))
  for _ in 0..2 {
    set_id = save_set(member, name, scaled).int_at("id")
    _ = add_run(member, set_id)
    _ = finished_study(member, add_study(member, set_id, cost: scale).int_at("id"))
  }

  _ = member.get("/studies?after={member.get("/studies?limit=1").text_at("next")}")
  _ = member.get("/runs?after={member.get("/runs?limit=1").text_at("next")}")
  _ = member.get("/task-sets?after={member.get("/task-sets?limit=1").text_at("next")}")
  _ = search_for(member, "task_count > 1", "-utilization")
  Customer { people: [member] }
}

// This finds each route by itself, and fails if one member can see or change another's data.
test "each route keeps members apart" {
  set_time_limit(5m)
  access_test.run(with_server, set_up_member)
}
