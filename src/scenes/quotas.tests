// How many sets, runs and studies a member can have.
import sql
import tasks
import server/scenarios { Reply }
import ../main { with_database }
import ../samples { dhall }
import ./calls { add_run, add_study, save_set, sign_up }

with main

// Saving a set named Filler then leaves its member with 9,999 sets, as many runs and 999 studies.
const create_filler: Sql = """
  create function fill() returns trigger language plpgsql as $$ begin
    insert into task_set (member_id, name, task_count, utilization, tasks)
    select new.member_id, 'Copy', new.task_count, new.utilization, new.tasks
    from generate_series(1, 9998);
    insert into run (member_id, task_set_id, processors, migration_cost, ticks)
    select member_id, id, 1, 0, 1 from task_set;
    insert into study (member_id, task_set_id, migration_cost, min_processors, max_processors, max_ticks)
    select member_id, id, 0, 1, 1, 1 from task_set limit 999;
    return null;
  end $$;
  create trigger filler after insert on task_set
  for each row when (new.name = 'Filler') execute function fill()
  """

test "when two requests want a member's last place for a set, a run or a study, only one gets it" {
  with_database([create_filler], () => {
    ann = sign_up("ann")
    _ = save_set(ann, "Filler", dhall)
    expect tasks.map_index(2, _ => save_set(ann, "Last", dhall).status()).sorted() == [201, 409]
    expect tasks.map_index(2, _ => add_run(ann, 1).status()).sorted() == [201, 409]
    expect tasks.map_index(2, _ => add_study(ann, 1).status()).sorted() == [201, 409]

    bo = sign_up("bo")
    first = save_set(bo, "First", dhall)
    expect first.status() == 201 and add_study(bo, first.int_at("id")).status() == 201
  })
}

fn expect_over_quota(reply: Reply, code: Str, message: Str) {
  expect reply.status() == 409
  expect reply.text_at("code") == code and reply.text_at("error") == message
}

test "a member who is past a quota is told which one" {
  with_database([create_filler], () => {
    ann = sign_up("ann")
    _ = save_set(ann, "Filler", dhall)
    for last in [save_set(ann, "Last", dhall), add_run(ann, 1), add_study(ann, 1)] {
      expect last.status() == 201
    }

    (set, run, study) = (save_set(ann, "Extra", dhall), add_run(ann, 1), add_study(ann, 1))
    expect_over_quota(set, "too_many_sets", "You have too many task sets. Delete one first.")
    expect_over_quota(run, "too_many_runs", "You have too many runs. Delete one first.")
    expect_over_quota(study, "too_many_studies", "You have too many studies. Delete one first.")
  })
}
