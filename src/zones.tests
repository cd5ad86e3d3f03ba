// Copies of the server that are started with different time zones.
import json
import server/scenarios { Reply, kill }
import ./scene { scheduler, start_in, with_server }

with scenarios

// Ann may teach an hour a day.
fn add_ann() {
  _ = (scene.add_teacher("Ann", 60), scene.add_class("7A", 25), scene.add_room("Hall", 30))
}

// An hour of Ann with 7A in the hall.
fn hour_at(starts_at: Str) -> json.Writer {
  json.object()
    .put("subject", "Maths")
    .put("teacher_id", 1)
    .put("class_id", 1)
    .put("room_id", 1)
    .put("starts_at", starts_at)
    .put("minutes", 60)
}

fn publish_on(machine: Str, starts_at: Str) -> Reply {
  scheduler().with_host(machine).post("/lessons", hour_at(starts_at).finish())
}

fn names_all(message: Str, words: [Str]) -> Bool { words.all(word => message.contains(word)) }

test "a start that would put a lesson on another day is refused, and changes nothing" {
  with_server(() => {
    add_ann()
    expect publish_on("server", "2030-03-04T20:00:00Z").status() == 201
    kill()

    refusal = start_in("Pacific/Auckland", "second")
    expect names_all(refusal, ["UTC", "Pacific/Auckland", "lesson 1 "])
    expect start_in("UTC", "second") == "serving"
    expect scheduler().with_host("second").get("/lessons/1").text_at("day") == "2030-03-04"
  })
}

test "a start that leaves every lesson on its day changes the school's zone" {
  with_server(() => {
    add_ann()
    expect publish_on("server", "2030-06-03T09:00:00Z").status() == 201
    kill()

    expect start_in("Europe/London", "second") == "serving"
    late = publish_on("second", "2030-06-03T23:30:00Z")
    expect late.status() == 201 and late.text_at("day") == "2030-06-04"
    expect names_all(start_in("UTC", "third"), ["UTC", "Europe/London", "lesson 2 "])
  })
}

test "a copy that was already running dates lessons by the new zone" {
  with_server(() => {
    add_ann()
    expect start_in("Pacific/Auckland", "second") == "serving"
    morning = publish_on("server", "2030-03-04T20:00:00Z")
    expect morning.status() == 201 and morning.text_at("day") == "2030-03-05"
    for machine in ["server", "second"] {
      expect scene.refused_for(publish_on(machine, "2030-03-05T01:00:00Z")) == ["over_daily_limit"]
    }
  })
}
