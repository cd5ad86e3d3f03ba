// Copies of the server that are started with different time zones.
import json
import sql
import tasks
import server/scenarios { Reply, kill, wait }
import ./scene { lesson_json, scheduler, start_in, with_server }

with scenarios

// Ann may teach an hour a day.
fn add_ann() {
  _ = (scene.add_teacher("Ann", 60), scene.add_class("7A", 25), scene.add_room("Lab", 30))
}

// An hour of Ann with 7A in the lab.
fn publish_on(machine: Str, starts_at: Str) -> Reply {
  scheduler().with_host(machine).post("/lessons", lesson_json(1, starts_at))
}

fn names_all(message: Str, words: [Str]) -> Bool { words.all(word => message.contains(word)) }

test "a start that would put a lesson on another day is refused, and changes nothing" {
  with_server(() => {
    add_ann()
    expect publish_on("server", "2030-03-04T20:00:00Z").status() == 201
    kill()

    refusal = start_in("Pacific/Auckland", "second")
    expect names_all(refusal, ["UTC", "Pacific/Auckland", "lesson 1 "])
    expect start_in("UTC", "second") == "serving"
    expect scheduler().with_host("second").get("/lessons/1").text_at("day") == "2030-03-04"
  })
}

test "a start that leaves every lesson on its day changes the school's zone" {
  with_server(() => {
    add_ann()
    expect publish_on("server", "2030-06-03T09:00:00Z").status() == 201
    kill()

    expect start_in("Europe/London", "second") == "serving"
    late = publish_on("second", "2030-06-03T23:30:00Z")
    expect late.status() == 201 and late.text_at("day") == "2030-06-04"
    expect names_all(start_in("UTC", "third"), ["UTC", "Europe/London", "lesson 2 "])
  })
}

test "a copy that was already running dates lessons by the new zone" {
  with_server(() => {
    add_ann()
    expect start_in("Pacific/Auckland", "second") == "serving"
    morning = publish_on("server", "2030-03-04T20:00:00Z")
    expect morning.status() == 201 and morning.text_at("day") == "2030-03-05"
    for machine in ["server", "second"] {
      expect scene.refused_for(publish_on(machine, "2030-03-05T01:00:00Z")) == ["over_daily_limit"]
    }
  })
}

test "a lesson that's over holds up a change of zone, until it's canceled" {
  with_server(() => {
    add_ann()
    _ = [publish_on("server", "2030-03-04T09:00:00Z"), publish_on("server", "1999-03-04T20:00:00Z")]
    expect start_in("Pacific/Auckland", "second").contains("lesson 2 ")
    expect scheduler().delete("/lessons/2").status() == 204
    expect start_in("Pacific/Auckland", "second") == "serving"
    expect publish_on("server", "1999-03-04T20:00:00Z").text_at("day") == "1999-03-05"
  })
}

fn set_numbers(capacity: Int, daily_minutes: Int) {
  room = scheduler().patch("/rooms/1", json.object().put("capacity", capacity).finish())
  ann = scheduler().patch("/teachers/1", json.object().put("daily_minutes", daily_minutes).finish())
  expect room.status() == 200 and ann.status() == 200
}

test "a past lesson that no longer fits is put back by raising the numbers for a moment" {
  with_server(() => {
    add_ann()
    _ = publish_on("server", "2026-06-01T23:30:00Z")
    set_numbers(capacity: 24, daily_minutes: 59)
    expect scheduler().delete("/lessons/1").status() == 204
    expect start_in("Europe/London", "second") == "serving"
    expect scene.refused_for(publish_on("second", "2026-06-01T23:30:00Z"))
      == ["room_overfull", "over_daily_limit"]

    set_numbers(capacity: 30, daily_minutes: 60)
    expect publish_on("second", "2026-06-01T23:30:00Z").text_at("day") == "2026-06-02"
    set_numbers(capacity: 24, daily_minutes: 59)
  })
}

test "a change of zone leaves proposals and consents as they were" {
  with_server(() => {
    (ann, bo, _) = scene.add_school()
    _ = [scene.publish(1, "02T09:00"), scene.publish(2, "03T09:00"), scene.publish(2, "03T20:00")]
    swap = scene.agree([ann, bo], [1, 2])

    // This one has a slot that's on another day in Auckland, but it can never be approved.
    _ = (scene.agree([ann, bo], [1, 3]), scheduler().delete("/lessons/3"))
    before = scheduler().get("/proposals").body
    expect start_in("Pacific/Auckland", "second") == "serving"
    expect scheduler().get("/proposals").body == before
    expect scene.approve(swap).status() == 200
  })
}

// ## A database from a build that saved no zone

// Its one lesson was dated in UTC.
fn with_old_database(time_zone: Str, steps: fn()) {
  inserts: List<Sql> = [
    "insert into teacher (name, daily_minutes) values ('Ann', 60)",
    "insert into class (name, students) values ('7A', 25)",
    "insert into room (name, capacity) values ('Lab', 30)",
    """
      insert into lesson (subject, teacher_id, class_id, room_id, day, starts_at, minutes)
      values ('Maths', 1, 1, 1, '2030-03-04', '2030-03-04T20:00Z', 60)
      """,
  ]
  scene.with_upgrade_from(:before_calendar, inserts, time_zone, steps)
}

test "an old database keeps the zone of its next start" {
  with_old_database("UTC", () => {
    expect names_all(start_in("Pacific/Auckland", "second"), ["UTC", "lesson 1 "])
  })
}

test "an old database takes even a wrong zone, and a start with the right one corrects it" {
  with_old_database("Pacific/Auckland", () => {
    expect start_in("Pacific/Auckland", "second") == "serving"
    expect scheduler().get("/lessons/1").text_at("day") == "2030-03-04"
    expect start_in("UTC", "third") == "serving"
    expect publish_on("second", "2030-03-05T20:00:00Z").text_at("day") == "2030-03-05"
  })
}

test "a lesson that an old build dated wrongly is dated again when it's saved" {
  with_old_database("Pacific/Auckland", () => {
    same = lesson_json(1, "2030-03-04T20:00:00Z", version: 1)
    expect scheduler().put("/lessons/1", same).text_at("day") == "2030-03-05"
    expect scene.refused_for(publish_on("server", "2030-03-05T01:00:00Z")) == ["over_daily_limit"]
  })
}

test "a lesson that's dated again is checked against its new day's limit" {
  with_old_database("Pacific/Auckland", () => {
    expect publish_on("server", "2030-03-05T01:00:00Z").status() == 201
    same = lesson_json(1, "2030-03-04T20:00:00Z", version: 1)
    expect scene.refused_for(scheduler().put("/lessons/1", same)) == ["over_daily_limit"]
  })
}

// ## At the same time

test "a start and a lesson that wait for their turns agree on its day, whichever is first" {
  with_server(() => {
    add_ann()
    is_start_first = each(true, false)
    (_, outcome, lesson) = tasks.all(
      () => scene.hold_up_writes(2s),
      () => {
        wait(if is_start_first { 100ms } else { 1s })
        start_in("Pacific/Auckland", "second")
      },
      () => {
        wait(if is_start_first { 1s } else { 100ms })
        publish_on("server", "2030-03-04T20:00:00Z")
      },
    )

    expect (outcome == "serving") == is_start_first
    expect lesson.text_at("day") == if is_start_first { "2030-03-05" } else { "2030-03-04" }
  })
}
