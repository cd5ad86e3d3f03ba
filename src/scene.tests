// Helpers for the tests that run the real server beside an empty database, on a simulated network
// and clock. The clock starts on Monday 2027-03-01, just after 09:00 UTC.
import json
import sql
import server/db { Schema }
import server/scenarios { Reply, TestClient, anonymous, as_user, host }
import server/test_db
import ./database
import ./main

const scheduler_token: Str = "the-scheduler-token-for-tests"

pub fn with_server(scene: fn()) { with_server_in("UTC", scene) }

pub fn with_server_in(time_zone: Str, scene: fn()) {
  run_on(database.Migrations.steps, [], time_zone, scene)
}

// An older build ran every migration until the one whose SQL has these words.
pub table OldBuild | first_not_run: Str {
  before_calendar  | "create table calendar"
  before_versions  | "alter table proposal add column version"
}

// The server starts on a database that's as that build left it, and has these rows.
pub fn with_upgrade_from(build: OldBuild, inserts: [Sql], time_zone: Str = "UTC", scene: fn()) {
  steps = database.Migrations.steps
  count = steps.find_where(
    step => step.statement().text_if_constant() is some(text) and text.contains(build.first_not_run)
  ) else panic("no migration has those words")
  run_on(steps[..count], inserts, time_zone, scene)
}

fn run_on(migrations: [db.Step], inserts: [Sql], time_zone: Str, scene: fn()) {
  settings = settings_in(time_zone)
  test_db.run(main.main, migrations, settings: settings, inserts: inserts, scene)
}

fn settings_in(time_zone: Str) -> List<Text> {
  ["SCHEDULER_TOKEN={scheduler_token}", "TIME_ZONE={time_zone}"]
}

fn command_of_copy(settings: [Text]) -> Text {
  addresses = "HOST=0.0.0.0 PORT=8090 DATABASE_URL=postgres://app@server:5432/app?sslmode=disable"
  "{addresses} {settings.join(" ")}"
}

// Starts a second copy of the server, on a machine whose clock is this far ahead. Call it by
// `client.with_host("copy")`.
pub fn start_copy(clock_ahead: Duration) {
  host("copy").move_clock(clock_ahead)
  host("copy").start_service(command_of_copy(settings_in("UTC")))
}

// Starts another copy on the machine of this name. Returns "serving", or else what it wrote as it
// exited with an error.
pub fn start_with(settings: [Text], machine: Str) -> Text {
  process = host(machine).start_command(command_of_copy(settings))
  for _ in 0..100 {
    if process.wait_for_exit(100ms) is some(code) {
      expect code == 2
      return process.stderr()
    }

    if anonymous().with_host(machine).get("/healthz").end is :status(200) { return "serving" }
  }

  panic("it neither served nor exited")
}

pub fn start_in(time_zone: Str, machine: Str) -> Text {
  start_with(settings_in(time_zone), machine)
}

pub fn with_token(name: Str, token: Str) -> TestClient {
  as_user(name).with_header("authorization", "Bearer {token}")
}

pub fn scheduler() -> TestClient { with_token("scheduler", scheduler_token) }

pub data Person { id: Int, client: TestClient }

pub fn add_teacher(name: Str, daily_minutes: Int = 300) -> Person {
  body = json.object().put("name", name).put("daily_minutes", daily_minutes).finish()
  id = scheduler().post("/teachers", body).int_at("id")
  token = scheduler().post("/teachers/{id}/token", "").text_at("token")
  Person { id, client: with_token(name, token) }
}

pub fn add_class(name: Str, students: Int = 20) -> Int {
  body = json.object().put("name", name).put("students", students).finish()
  scheduler().post("/classes", body).int_at("id")
}

pub fn add_room(name: Str, capacity: Int = 30) -> Int {
  body = json.object().put("name", name).put("capacity", capacity).finish()
  scheduler().post("/rooms", body).int_at("id")
}

// The ids of the school's rooms.
pub const lab = 1
pub const gym = 2
pub const hall = 3
pub const studio = 4

// Teachers 1 to 3 are Ann, Bo and Cy, and classes 1 to 3 each have 20 students. The studio holds
// 20, and the other rooms hold 30.
pub fn add_school(daily_minutes: Int = 120) -> (TestClient, TestClient, TestClient) {
  for name in ["7A", "7B", "7C"] { _ = add_class(name) }
  for name in ["Lab", "Gym", "Hall"] { _ = add_room(name) }
  _ = add_room("Studio", 20)
  teachers = ["Ann", "Bo", "Cy"].map(name => add_teacher(name, daily_minutes).client)
  (teachers[0], teachers[1], teachers[2])
}

// A time such as "02T09:00" is in March 2027. One with a whole date is sent as it's written.
fn timestamp(when: Str) -> Text {
  if when.contains("-") { when } else { "2027-03-{when}:00Z" }
}

// The class and the room have the teacher's number, unless they're given. An edit needs a version.
pub fn lesson_json(
  teacher: Int,
  when: Str,
  minutes: Int = 60,
  class: Int? = none,
  room: Int? = none,
  subject: Str = "Maths",
  version: Int? = none,
) -> Text {
  body = json.object()
    .put("subject", subject)
    .put("teacher_id", teacher)
    .put("class_id", class else teacher)
    .put("room_id", room else teacher)
    .put("starts_at", timestamp(when))
    .put("minutes", minutes)
  if version is none { body.finish() } else { body.put("version", version).finish() }
}

pub fn try_publish(
  teacher: Int,
  when: Str,
  minutes: Int = 60,
  class: Int? = none,
  room: Int? = none,
) -> Reply {
  scheduler().post("/lessons", lesson_json(teacher, when, minutes, class, room))
}

pub fn publish(
  teacher: Int,
  when: Str,
  minutes: Int = 60,
  class: Int? = none,
  room: Int? = none,
) -> Int {
  try_publish(teacher, when, minutes, class, room).int_at("id")
}

pub fn absence_json(from: Str, to: Str) -> Text {
  json.object().put("starts_at", timestamp(from)).put("ends_at", timestamp(to)).finish()
}

pub fn try_record_absence(client: TestClient, teacher: Int, from: Str, to: Str) -> Reply {
  client.post("/teachers/{teacher}/absences", absence_json(from, to))
}

// Returns the absence's path.
pub fn record_absence(client: TestClient, teacher: Int, from: Str, to: Str) -> Text {
  "/teachers/{teacher}/absences/{try_record_absence(client, teacher, from, to).int_at("id")}"
}

// The school, where class 1 has lessons 1 to 3, each with the teacher and the room of its number.
// They're on Monday the 8th at 09:00 and 10:00, and on Tuesday at 09:00.
pub fn add_school_with_lessons() -> (TestClient, TestClient, TestClient) {
  teachers = add_school()
  for at, when in ["08T09:00", "08T10:00", "09T09:00"] { _ = publish(at + 1, when, class: 1) }
  teachers
}

// One field of each item in one of the reply's lists.
pub fn column(reply: Reply, list: Str, field: Str) -> List<Text> {
  List.filled_by(reply.int_at("{list}.size"), at => reply.text_at("{list}.{at}.{field}"))
}

// The kind of each reason for a refusal.
pub fn refused_for(reply: Reply) -> List<Text> {
  expect reply.status() == 409
  column(reply, "reasons", "kind")
}

pub fn conflict_code(reply: Reply) -> Text {
  expect reply.status() == 409
  reply.text_at("code")
}

// Writes to the database as another program could, with none of the handlers' checks. Returns the
// database's objection, or "saved".
pub fn write_directly(statements: [Sql]) -> Text {
  with db.Pool = db.new_pool(), db.Db = test_db.of_scene() {
    db.transaction(
      tx => for statement in statements { tx.execute(db.unchecked(statement)) }
    ) catch e {
      return e.operator_message()
    }
  }

  "saved"
}

// Takes the turn to write, as a slow request on another copy would, and keeps it for this long.
pub fn hold_up_writes(duration: Duration) {
  until = Clock.now() + duration
  with db.Pool = db.new_pool(), db.Db = test_db.of_scene() {
    // A transaction can't sleep, but each statement spends some time on the network.
    db.transaction(
      tx => while Clock.now() < until { _ = tx.one<Text>("select pg_advisory_xact_lock(1)::text") }
    )
  }
}

// If `rooms` is given, it has each lesson's `room_id`, and a none is sent as null.
pub fn cycle_json(lesson_ids: [Int], rooms: [Int?] = []) -> Text {
  links = List.filled_by(lesson_ids.size, at => {
    link = json.object().put("lesson_id", lesson_ids[at])
    if rooms.is_empty() { link.finish() } else { link.put("room_id", rooms[at]).finish() }
  })

  "[{links.join(",")}]"
}

// `cycle` is JSON, from `cycle_json` or from a search.
pub fn proposal_json(cycle: Str) -> Text { json.object().raw("cycle", cycle).finish() }

pub fn try_propose(teacher: TestClient, lesson_ids: [Int], rooms: [Int?] = []) -> Reply {
  teacher.post("/proposals", proposal_json(cycle_json(lesson_ids, rooms)))
}

// Returns the proposal's path.
pub fn propose(teacher: TestClient, lesson_ids: [Int], rooms: [Int?] = []) -> Text {
  "/proposals/{try_propose(teacher, lesson_ids, rooms).int_at("id")}"
}

pub fn give_room(client: TestClient, proposal: Str, lesson_id: Int, room_id: Int) -> Reply {
  client.patch("{proposal}/moves/{lesson_id}", json.object().put("room_id", room_id).finish())
}

pub fn status_of(proposal: Str) -> Text { scheduler().get(proposal).text_at("status") }

// The first of the teachers proposes the swap, and they all consent.
pub fn agree(teachers: [TestClient], lesson_ids: [Int]) -> Text {
  swap = propose(teachers[0], lesson_ids)
  for teacher in teachers { expect teacher.put("{swap}/consent", "").status() == 200 }
  swap
}

pub fn approve(proposal: Str) -> Reply { scheduler().post("{proposal}/approve", "") }

fn naming(version: Int) -> Text { json.object().put("version", version).finish() }

pub fn consent_at(teacher: TestClient, proposal: Str, version: Int) -> Reply {
  teacher.put("{proposal}/consent", naming(version))
}

pub fn approve_at(proposal: Str, version: Int) -> Reply {
  scheduler().post("{proposal}/approve", naming(version))
}

// Each lesson's time and room, in order of id, as in "02T09:00 in 1".
pub fn slots() -> List<Text> {
  test_db.rows("""
    select to_char(starts_at at time zone 'UTC', 'DD"T"HH24:MI') || ' in ' || room_id
    from lesson order by id
    """)
    .map(row => row[0] else panic("these columns can't be null"))
}

// The school, with limits of 300 minutes. On 2030-03-04, class 1 has lesson 1 with Ann in the lab
// at 09:00, and lesson 2 with Bo in the gym at 10:00. In proposal 1, which is Ann's, they trade
// starts and keep their rooms. The steps are given Ann, Bo and Cy.
pub fn with_trade(steps: fn(TestClient, TestClient, TestClient)) {
  with_server(() => {
    (ann, bo, cy) = add_school(daily_minutes: 300)
    _ = publish(1, "2030-03-04T09:00:00Z", class: 1, room: lab)
    _ = publish(2, "2030-03-04T10:00:00Z", class: 1, room: gym)
    expect try_propose(ann, [1, 2], [lab, gym]).status() == 201
    steps(ann, bo, cy)
  })
}
