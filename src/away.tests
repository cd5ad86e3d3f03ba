// Swaps, new lessons and edits for a teacher who's away.
import server/scenarios { Reply }
import ./scene {
  add_school_with_lessons, agree, approve, lesson_json, publish, record_absence, refused_for,
  scheduler, slots, status_of, try_publish, with_server,
}

with scenarios

test "an absence holds up a swap that everyone has consented to, until it's out of the way" {
  with_server(() => {
    (ann, bo, _) = add_school_with_lessons()
    swap = agree([ann, bo], [1, 2])
    first = record_absence(bo, 2, "08T08:00", "08T09:01")
    second = record_absence(bo, 2, "08T09:30", "08T09:45")
    for absence in [second, first] {
      refusal = approve(swap)
      expect refusal.status() == 409
      expect refusal.json_at("reasons") == `[{"kind":"teacher_away","teacher_id":2,"lesson_id":2}]`
      expect ann.get("{swap}/obstacles").json_at("reasons") == refusal.json_at("reasons")
      expect status_of(swap) == "pending" and ann.get(swap).json_at("consented") == "[1,2]"
      _ = bo.delete(absence)
    }

    _ = record_absence(bo, 2, "08T08:00", "08T09:00")
    expect approve(swap).status() == 200
  })
}

fn give_to_ann(id: Int, when: Str, minutes: Int = 60, room: Int = 1) -> Reply {
  body = lesson_json(1, when, minutes, room: room, subject: "Art", version: 1)
  scheduler().put("/lessons/{id}", body)
}

test "a teacher who's away gets no new teaching, but their lesson's room and subject can change" {
  with_server(() => {
    _ = add_school_with_lessons()
    _ = record_absence(scheduler(), 1, "08T00:00", "09T00:00")
    expect refused_for(try_publish(1, "08T14:00")) == ["teacher_away"]
    expect refused_for(give_to_ann(1, "08T08:00")) == ["teacher_away"]
    expect refused_for(give_to_ann(2, "08T10:00")) == ["teacher_away"]
    expect refused_for(give_to_ann(1, "08T09:00", minutes: 30)) == ["teacher_away"]
    expect refused_for(try_publish(1, "08T10:30", minutes: 61))
      == ["double_booked", "over_daily_limit", "teacher_away"]
    expect give_to_ann(1, "08T09:00", room: 3).status() == 200
  })
}

test "two lessons at one time can trade rooms while their teachers are away" {
  with_server(() => {
    (ann, bo, _) = scene.add_school()
    swap = agree([ann, bo], [publish(1, "08T09:00"), publish(2, "08T09:00")])
    for teacher in [1, 2] {
      _ = record_absence(scheduler(), teacher, "08T00:00", "09T00:00")
    }

    expect approve(swap).status() == 200
    expect slots() == ["08T09:00 in 2", "08T09:00 in 1"]
  })
}

test "a teacher's own lessons can't trade times within their absence" {
  with_server(() => {
    (ann, _, _) = scene.add_school()
    swap = agree([ann], [publish(1, "08T09:00"), publish(1, "08T11:00")])
    _ = record_absence(ann, 1, "08T00:00", "09T00:00")
    expect approve(swap).text_at("error")
      == "Teacher 1 would be away during lesson 1. Teacher 1 would be away during lesson 2."
  })
}

test "an absence is found in the first and the last minute of the longest lesson" {
  with_server(() => {
    (ann, _, _) = scene.add_school()
    _ = scheduler().patch("/teachers/1", `{"daily_minutes":1440}`)
    _ = record_absence(ann, 1, "09T09:00", "09T09:01")
    for when in ["08T09:01", "09T09:00"] {
      expect refused_for(try_publish(1, when, minutes: 1440)) == ["teacher_away"]
    }

    for when in ["08T09:00", "09T09:01"] {
      expect try_publish(1, when, minutes: 1440).status() == 201
    }
  })
}
