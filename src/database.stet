// The tables.
import server/db
import server/idempotency_sql
import server/jobs_sql
import server/members
import server/members_sql
import server/session_sql

// A session is a cookie, so that a browser can open a timeline.
pub const accounts = members_sql.Accounts { options: members.Options { token_transport: :cookie } }

pub type Migrations {}

// At startup the server runs any of these that it hasn't run before. To change a table, add a step
// at the end, and never edit one that has run.
pub Migrations is db.Schema {
  steps = [
    // Another app has another id, so neither starts on the other's database.
    db.app_id("1528bc0c6c08f860"),
    members_sql.create_table,
    session_sql.create_table,
    idempotency_sql.create_table,
    db.step(
      "create_task_set",
      """
        create table task_set (
          id bigserial primary key,
          member_id text not null references st_member on delete cascade,
          name text not null,
          task_count integer not null,
          utilization numeric(19, 6) not null,
          hyperperiod bigint,
          tasks jsonb not null,
          unique (member_id, id))
        """,
    ),
    db.step(
      "create_run",
      """
        create table run (
          id bigserial primary key,
          member_id text not null,
          task_set_id bigint not null,
          processors integer not null,
          migration_cost bigint not null,
          ticks bigint not null,
          foreign key (member_id, task_set_id) references task_set (member_id, id) on delete cascade);
        create index run_by_member on run (member_id, id);
        create index run_by_task_set on run (member_id, task_set_id, id)
        """,
    ),
    jobs_sql.create_calls_table,
    db.step("add_run_summary", "alter table run add column summary jsonb"),
    db.step("add_run_summary_job", "alter table run add column summary_job text").ignorable(),
    db.step(
      "create_study",
      """
        create table study (
          id bigserial primary key,
          member_id text not null,
          task_set_id bigint not null,
          migration_cost bigint not null,
          min_processors integer not null,
          max_processors integer not null,
          max_ticks bigint not null,
          job text,
          findings jsonb,
          foreign key (member_id, task_set_id) references task_set (member_id, id) on delete cascade);
        create index study_by_member on study (member_id, id);
        create index study_by_task_set on study (member_id, task_set_id, id)
        """,
    ).ignorable(),
  ]
}
