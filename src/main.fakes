// Starts the real server for the tests in scenes/, beside an empty database and on a simulated
// network and clock.
import keys { FakeKeys }
import sql
import server/db { Schema }
import server/scenarios
import server/test_db

with scenarios

// The test database accepts any client, so its password is empty.
with Keys, KeyChecks = FakeKeys.with_keys([("DATABASE_URL", "".bytes)])

pub fn with_server(scene: fn()) { with_database([], scene) }

// These statements run after the migrations, and before the server starts.
pub fn with_database(statements: [Sql], scene: fn()) {
  test_db.run(main, database.Migrations.steps, inserts: statements, scene)
}

const refuse_summaries: Sql = "alter table run add check (summary is null or ticks < 1000)"
const refuse_findings: Sql = "alter table study add check (findings is null)"

// No study's rows can be saved, and no summary of 1,000 ticks or more, so they stay waiting.
pub fn with_stuck_queues(scene: fn()) { with_database([refuse_summaries, refuse_findings], scene) }
