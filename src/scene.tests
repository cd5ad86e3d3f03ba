// Helpers for the tests that run the real server beside an empty database, on a simulated network
// and clock. The clock starts on Monday 2027-03-01, just after 09:00 UTC.
import server/db { Schema }
import server/scenarios { TestClient, as_user }
import server/test_db
import ./database
import ./main

const scheduler_token: Str = "the scheduler's token for tests"

pub fn with_server(scene: fn()) {
  settings = ["SCHEDULER_TOKEN={scheduler_token}"]
  test_db.run(main.main, database.Migrations.steps, settings: settings, scene)
}

pub fn with_token(name: Str, token: Str) -> TestClient {
  as_user(name).with_header("authorization", "Bearer {token}")
}

pub fn scheduler() -> TestClient { with_token("scheduler", scheduler_token) }
