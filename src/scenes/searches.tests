// Searching for task sets.
import server/scenarios { Reply, TestClient }
import ../main { with_server }
import ../samples { dhall }
import ./calls { save_set, sign_up }

with main

pub fn search_for(member: TestClient, filter: Str, sort: Str = "") -> Reply {
  member.get("/task-sets?filter={filter.percent_encode()}&sort={sort}")
}

fn names_in(found: Reply) -> List<Text> {
  List.filled_by(found.int_at("items.size"), i => found.text_at("items.{i}.name"))
}

test "sets are found by utilization and by task count, in the order that's asked for" {
  with_server(() => {
    (ann, bo) = (sign_up("ann"), sign_up("bo"))
    _ = save_set(ann, "Dhall", dhall)
    _ = save_set(ann, "Light", [(10, 1, 10)])
    _ = save_set(ann, "Thirds", List.filled(3, (3, 1, 3)))
    _ = save_set(bo, "Bo's", dhall)

    expect names_in(ann.get("/task-sets")) == ["Dhall", "Light", "Thirds"]
    expect names_in(search_for(ann, "utilization > 1.3")) == ["Dhall"]
    expect names_in(search_for(ann, "utilization = 1")) == ["Thirds"]
    expect names_in(search_for(ann, "task_count = 3", "utilization")) == ["Thirds", "Dhall"]
    expect names_in(search_for(ann, "task_count < 2 or true", "-name"))
      == ["Thirds", "Light", "Dhall"]

    first = ann.get("/task-sets?sort=-utilization&limit=2")
    expect names_in(first) == ["Dhall", "Thirds"]
    expect names_in(ann.get("/task-sets?sort=-utilization&after={first.text_at("next")}"))
      == ["Light"]
  })
}

test "a null hyperperiod sorts as the longest, but isn't found as being over a number" {
  with_server(() => {
    ann = sign_up("ann")
    _ = save_set(ann, "short", [(4, 1, 4)])
    _ = save_set(ann, "long", [(1_000_000_000, 1, 1), (999_999_999, 1, 1)])
    _ = save_set(ann, "middle", [(2_000, 1, 2_000)])

    expect names_in(ann.get("/task-sets?sort=hyperperiod")) == ["short", "middle", "long"]
    expect names_in(ann.get("/task-sets?sort=-hyperperiod")) == ["long", "middle", "short"]
    expect names_in(search_for(ann, "hyperperiod = null")) == ["long"]
    expect names_in(search_for(ann, "hyperperiod > 1000")) == ["middle"]
  })
}

test "a search that makes no sense is refused" {
  with_server(() => {
    ann = sign_up("ann")
    for filter in ["utilization >", "member_id = 'x'", "task_count = 'many'"] {
      expect search_for(ann, filter).status() == 400
    }

    expect search_for(ann, "", "tasks").status() == 400
  })
}
