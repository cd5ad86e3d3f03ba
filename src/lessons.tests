import tasks
import server/scenarios
import ./scene {
  add_school, column, lesson_json, publish, refused_for, scheduler, studio, try_publish,
  with_server,
}

with scenarios

test "teachers see the lessons that the scheduler publishes, in order of time" {
  with_server(() => {
    (ann, _, _) = add_school()
    expect ann.post("/lessons", lesson_json(1, "02T09:00")).status() == 403
    _ = [publish(1, "03T09:00"), publish(2, "02T09:00", class: 3), publish(1, "02T10:00", room: 2)]
    expect ann.get("/lessons/2").body
      == `{"id":2,"version":1,"subject":"Maths","teacher_id":2,"class_id":3,"room_id":2,`
        + `"day":"2027-03-02","starts_at":"2027-03-02T09:00:00.000Z","minutes":60}`
    expect ann.get("/lessons/4").status() == 404
    for (query, ids) in [
      ("", "2 3 1"),
      ("day=2027-03-02", "2 3"),
      ("teacher_id=1", "3 1"),
      ("class_id=3", "2"),
      ("room_id=2&teacher_id=1", "3"),
    ] {
      expect column(ann.get("/lessons?{query}"), "items", "id").join(" ") == ids
    }
  })
}

test "a lesson that breaks a constraint is refused, with every reason" {
  with_server(() => {
    _ = (add_school(), scene.add_class("Choir", 21), publish(1, "02T09:00"))
    refused = try_publish(1, "02T09:30", minutes: 61, class: 4, room: studio)
    expect refused_for(refused) == ["double_booked", "room_overfull", "over_daily_limit"]
    expect refused.json_at("reasons.0")
      == `{"kind":"double_booked","resource":"teacher","id":1,"lesson_id":2,"other_lesson_id":1}`
    expect refused.text_at("error")
      .starts_with("Lessons 2 and 1 would need teacher 1 at the same time. Lesson 2 would put")
    expect scheduler().get("/lessons").int_at("items.size") == 1
  })
}

test "the longest lesson is found from its last minute" {
  with_server(() => {
    _ = (
      add_school(),
      scene.add_teacher("Di", 1440),
      publish(4, "02T09:00", minutes: 1440, class: 1, room: 1),
    )
    expect refused_for(try_publish(2, "03T08:59", room: 1)) == ["double_booked"]
    expect refused_for(try_publish(2, "02T08:01", class: 1)) == ["double_booked"]
    expect try_publish(1, "03T09:00").status() == 201
  })
}

test "a lesson's bad field is named" {
  with_server(() => {
    _ = add_school()
    for (field, reply) in [
      ("teacher_id", try_publish(9, "02T09:00", class: 1, room: 1)),
      ("class_id", try_publish(1, "02T09:00", class: 9)),
      ("room_id", try_publish(1, "02T09:00", room: 9)),
      ("minutes", try_publish(1, "02T09:00", minutes: 0)),
      ("minutes", try_publish(1, "02T09:00", minutes: 1441)),
      ("starts_at", try_publish(1, "2027-03-02T09:00:01Z")),
      ("starts_at", try_publish(1, "9999-03-02T09:00:00Z")),
      ("starts_at", try_publish(1, "0000-03-02T09:00:00Z")),
    ] {
      expect reply.status() == 400 and reply.text_at("field") == field
    }
  })
}

test "a lesson is refused for its id, its version, its teacher, its class and then its room" {
  scene.with_trade((_, _, _) => {
    [stale, current] = [5, 1].map(
      version => lesson_json(1, "2030-03-04T09:00:00Z", room: 99, version: version)
    ) else panic("there are two")
    expect scheduler().put("/lessons/99", current).status() == 404
    outdated = scheduler().put("/lessons/1", stale)
    expect outdated.status() == 409 and outdated.text_at("code") == "wrong_version"
    for (field, reply) in [
      ("teacher_id", try_publish(99, "02T09:00", class: 99, room: 99)),
      ("class_id", try_publish(1, "02T09:00", class: 99, room: 99)),
      ("room_id", scheduler().put("/lessons/1", current)),
    ] {
      expect reply.status() == 400 and reply.text_at("field") == field
    }
  })
}

test "of lessons that are published together for one room, one gets it" {
  with_server(() => {
    _ = add_school()
    replies =
      simulate(only: [], () => tasks.map_index(3, at => try_publish(at + 1, "02T09:00", room: 1)))
    expect replies.count(reply => reply.status() == 201) == 1
    expect replies.all(reply => reply.status() == 201 or refused_for(reply) == ["double_booked"])
  })
}

test "the scheduler changes a lesson that they've seen as it is, within the constraints" {
  with_server(() => {
    (ann, _, _) = add_school()
    _ = [publish(1, "02T09:00"), publish(2, "03T09:00")]
    later = lesson_json(1, "02T09:30", minutes: 120, version: 1)
    expect ann.put("/lessons/1", later).status() == 403
    expect scheduler().put("/lessons/9", later).status() == 404

    // It doesn't clash with itself, or count twice toward the limit.
    changed = scheduler().put("/lessons/1", later)
    expect changed.int_at("version") == 2 and changed.int_at("minutes") == 120
    expect scheduler().put("/lessons/1", later).text_at("code") == "wrong_version"

    clashing = lesson_json(1, "03T09:00", room: 2, version: 2)
    expect refused_for(scheduler().put("/lessons/1", clashing)) == ["double_booked"]
    expect ann.get("/lessons/1").body == changed.body

    expect ann.delete("/lessons/2").status() == 403
    expect scheduler().delete("/lessons/2").status() == 204
    expect scheduler().delete("/lessons/2").status() == 404
    expect scheduler().put("/lessons/1", clashing).text_at("day") == "2027-03-03"
  })
}

test "a past lesson's subject can be corrected after its class has grown and its limit has fallen" {
  scene.with_trade((_, _, _) => {
    _ = publish(1, "2026-06-01T10:00:00Z", 120, room: studio)
    expect scheduler().patch("/classes/1", `{"students":21}`).status() == 200
    expect scheduler().patch("/teachers/1", `{"daily_minutes":100}`).status() == 200

    art = lesson_json(1, "2026-06-01T10:00:00Z", 120, room: studio, subject: "Art", version: 1)
    corrected = scheduler().put("/lessons/3", art)
    expect corrected.status() == 200 and corrected.int_at("version") == 2
    expect scheduler().get("/lessons/3").text_at("subject") == "Art"

    later = lesson_json(1, "2026-06-01T11:00:00Z", 120, room: studio, version: 2)
    expect refused_for(scheduler().put("/lessons/3", later))
      == ["room_overfull", "over_daily_limit"]
  })
}
