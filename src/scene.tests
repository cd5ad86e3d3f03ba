// Helpers for the tests that run the real server beside an empty database, on a simulated network
// and clock. The clock starts on Monday 2027-03-01, just after 09:00 UTC.
import json
import server/db { Schema }
import server/scenarios { TestClient, as_user }
import server/test_db
import ./database
import ./main

const scheduler_token: Str = "the scheduler's token for tests"

pub fn with_server(scene: fn()) {
  settings = ["SCHEDULER_TOKEN={scheduler_token}"]
  test_db.run(main.main, database.Migrations.steps, settings: settings, scene)
}

pub fn with_token(name: Str, token: Str) -> TestClient {
  as_user(name).with_header("authorization", "Bearer {token}")
}

pub fn scheduler() -> TestClient { with_token("scheduler", scheduler_token) }

pub data Person { id: Int, client: TestClient }

pub fn add_teacher(name: Str, daily_minutes: Int = 300) -> Person {
  body = json.object().put("name", name).put("daily_minutes", daily_minutes).finish()
  id = scheduler().post("/teachers", body).int_at("id")
  token = scheduler().post("/teachers/{id}/token", "").text_at("token")
  Person { id, client: with_token(name, token) }
}

pub fn add_class(name: Str, students: Int = 20) -> Int {
  body = json.object().put("name", name).put("students", students).finish()
  scheduler().post("/classes", body).int_at("id")
}

pub fn add_room(name: Str, capacity: Int = 30) -> Int {
  body = json.object().put("name", name).put("capacity", capacity).finish()
  scheduler().post("/rooms", body).int_at("id")
}
