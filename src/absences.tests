import tasks
import server/scenarios { anonymous, wait }
import ./scene {
  absence_json, add_school, add_school_with_lessons, agree, column, publish, record_absence,
  scheduler, try_record_absence, with_server, write_directly,
}

with scenarios

const anns: Str = "/teachers/1/absences"

test "an absence is recorded, listed and removed" {
  with_server(() => {
    (ann, _, _) = add_school_with_lessons()
    added = try_record_absence(ann, 1, "08T09:00", "08T11:00")
    expect added.status() == 201
    expect added.body
      == `{"id":1,"teacher_id":1,"starts_at":"2027-03-08T09:00:00.000Z","ends_at":"2027-03-08T11:00:00.000Z","lesson_ids":[1]}`
    expect ann.get(anns).json_at("items") == "[{added.body}]"
    expect ann.delete("{anns}/1").status() == 204
    expect ann.get(anns).json_at("items") == "[]"
    expect ann.delete("{anns}/1").status() == 404
  })
}

test "a teacher's absences are paged by start and then id" {
  with_server(() => {
    (ann, bo, _) = add_school()
    for from in ["08T10:00", "08T09:00", "08T10:00"] {
      _ = record_absence(ann, 1, from, "08T11:00")
    }

    _ = record_absence(bo, 2, "08T09:30", "08T11:00")
    first = ann.get("{anns}?limit=2")
    expect column(first, "items", "id") == ["2", "1"]
    expect column(ann.get("{anns}?after={first.text_at("next")}"), "items", "id") == ["3"]
  })
}

test "an absence shows the lessons that overlap it now, by start" {
  with_server(() => {
    (ann, _, _) = add_school_with_lessons()
    _ = publish(1, "07T23:30")
    expect try_record_absence(ann, 1, "08T00:30", "08T09:00").json_at("lesson_ids") == "[]"
    expect try_record_absence(ann, 1, "08T00:29", "08T09:01").json_at("lesson_ids") == "[4,1]"
    expect try_record_absence(ann, 1, "08T09:20", "08T09:21").json_at("lesson_ids") == "[1]"
    _ = scheduler().delete("/lessons/1")
    expect ann.get(anns).json_at("items.0.lesson_ids") == "[4]"
  })
}

test "an absence's times follow the rules for a lesson's start, and the end is the later" {
  with_server(() => {
    (ann, _, _) = add_school_with_lessons()
    for (starts_at, ends_at) in [
      ("2030-03-04T09:00:00Z", "2030-03-04T09:00:00Z"),
      ("2030-03-04T09:00:00Z", "2030-03-04T09:59:00+01:00"),
      ("2030-03-04T09:00:01Z", "2030-03-04T10:00:00Z"),
      ("2030-03-04T09:00:00Z", "2030-03-04T10:00:00.5Z"),
      ("1969-12-31T23:59:00Z", "2030-03-04T10:00:00Z"),
      ("2030-03-04T09:00:00Z", "9999-01-01T00:00:00Z"),
      ("2030-03-04", "2030-03-05"),
    ] {
      expect ann.post(anns, absence_json(starts_at, ends_at)).status() == 400
    }

    longest = absence_json("1970-01-01T00:00:00Z", "9998-12-31T23:59:00Z")
    expect ann.post(anns, longest).json_at("lesson_ids") == "[1]"
  })
}

test "recording or removing an absence changes no lesson, consent or status" {
  with_server(() => {
    (ann, bo, _) = add_school_with_lessons()
    swap = agree([ann, bo], [1, 2])
    before = (ann.get("/lessons").body, ann.get(swap).body)
    absence = record_absence(ann, 1, "08T00:00", "09T00:00")
    expect (ann.get("/lessons").body, ann.get(swap).body) == before
    expect ann.delete(absence).status() == 204
    expect (ann.get("/lessons").body, ann.get(swap).body) == before
  })
}

test "only their teacher and the scheduler can list, add or remove absences" {
  with_server(() => {
    (ann, bo, _) = add_school()
    absence = record_absence(ann, 1, "08T09:00", "08T11:00")
    for (client, teacher, status) in [
      (anonymous(), 1, 401),
      (bo, 1, 403),
      (bo, 99, 403),
      (scheduler(), 99, 404),
    ] {
      expect try_record_absence(client, teacher, "08T09:00", "08T11:00").status() == status
      expect client.get("/teachers/{teacher}/absences").status() == status
      expect client.delete("/teachers/{teacher}/absences/1").status() == status
    }

    for client in [bo, scheduler()] {
      expect client.delete("/teachers/2/absences/1").status() == 404
    }

    expect try_record_absence(scheduler(), 1, "09T09:00", "09T11:00").status() == 201
    expect scheduler().delete(absence).status() == 204
    expect column(scheduler().get(anns), "items", "id") == ["2"]
  })
}

test "of absences that are sent together, only one gets the last of a teacher's 1,000" {
  with_server(() => {
    (ann, bo, _) = add_school()
    past: Sql = """
      insert into absence (teacher_id, starts_at, ends_at)
      select 1, '2020-03-02T09:00Z', '2020-03-02T10:00Z' from generate_series(1, 999)
      """
    expect write_directly([past]) == "saved"
    clients = [ann, ann, scheduler()]
    replies = tasks.map_index(3, at => try_record_absence(clients[at], 1, "08T09:00", "08T11:00"))
    expect replies.map(reply => reply.status()).sorted() == [201, 409, 409]
    expect replies.all(
      reply => reply.status() == 201 or reply.text_at("code") == "too_many_absences"
    )

    expect try_record_absence(bo, 2, "08T09:00", "08T11:00").status() == 201
    _ = ann.delete("{anns}/1")
    expect try_record_absence(ann, 1, "08T09:00", "08T11:00").status() == 201
  })
}

test "an absence that's sent again with its key is recorded once" {
  with_server(() => {
    retrying = add_school().0.with_header("idempotency-key", "mine")
    for _ in 0..2 {
      expect record_absence(retrying, 1, "08T09:00", "08T11:00") == "{anns}/1"
    }

    expect scheduler().get(anns).int_at("items.size") == 1
  })
}

test "an absence that's on its way when a teacher is locked out isn't recorded" {
  with_server(() => {
    (ann, _, _) = add_school()
    (late, _) = tasks.all(
      () => try_record_absence(ann.with_slow_body(2s), 1, "08T09:00", "08T11:00"),
      () => {
        wait(1s)
        expect scheduler().post("/teachers/1/token", "").status() == 201
      },
    )

    expect late.status() == 401
    expect scheduler().get(anns).json_at("items") == "[]"
  })
}

test "a list of absences is refused for its teacher before its query" {
  scene.with_trade((ann, _, _) => {
    expect ann.get("/teachers/2/absences?limit=0").status() == 403
    expect scheduler().get("/teachers/99/absences?limit=0").status() == 404
    expect ann.get("/teachers/1/absences?limit=0").status() == 400
  })
}
