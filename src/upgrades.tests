// Proposals that are pending when the server is upgraded or restarted.
import sql
import server/scenarios { kill, start }
import ./scene {
  approve, approve_at, consent_at, give_room, hall, scheduler, slots, with_upgrade_from,
}

with scenarios

const swap: Str = "/proposals/1"

// The lessons and the proposal of `scene.with_trade`, as an older build saved them.
fn old_trade(and_then: [Sql]) -> List<Sql> {
  rows: List<Sql> = [
    "insert into teacher (name, daily_minutes) values ('Ann', 300), ('Bo', 300)",
    "insert into class (name, students) values ('7A', 20)",
    "insert into room (name, capacity) values ('Lab', 30), ('Gym', 30), ('Hall', 30)",
    """
      insert into lesson (subject, teacher_id, class_id, room_id, day, starts_at, minutes)
      values ('Maths', 1, 1, 1, '2030-03-04', '2030-03-04T09:00Z', 60),
        ('Maths', 2, 1, 2, '2030-03-04', '2030-03-04T10:00Z', 60)
      """,
    """
      with made as (
        insert into proposal (proposed_by, proposed_at, expires_at)
        values (1, now(), now() + interval '7 days') returning id)
      insert into move select made.id, own.id - 1, own.id, own.version, own.subject, own.teacher_id,
        own.class_id, own.room_id, own.day, own.starts_at, own.minutes,
        other.day, other.starts_at, own.room_id
      from made, lesson own join lesson other on other.id <> own.id
      """,
  ]
  rows + and_then
}

test "a proposal from before the upgrade keeps its consents until one of its rooms is changed" {
  with_upgrade_from(:before_calendar, old_trade(["insert into consent values (1, 2)"]), () => {
    teachers = [1, 2].map(
      id => scene.with_token("{id}", scheduler().post("/teachers/{id}/token", "").text_at("token"))
    )
    expect teachers[0].put("{swap}/consent", "").json_at("consented") == "[1,2]"
    expect give_room(teachers[0], swap, 1, hall).json_at("consented") == "[]"
    for teacher in teachers {
      expect teacher.get(swap).status() == 200 and teacher.put("{swap}/consent", "").status() == 200
    }

    expect approve(swap).status() == 200 and slots() == ["04T10:00 in 3", "04T09:00 in 2"]
  })
}

test "a proposal whose room was changed before the upgrade is at version 1, with its consents" {
  inserts = old_trade([
    "update move set to_room_id = 3 where lesson_id = 1",
    "insert into consent values (1, 1), (1, 2)",
  ])
  with_upgrade_from(:before_versions, inserts, () => {
    shown = scheduler().get(swap)
    expect shown.int_at("version") == 1 and shown.json_at("consented") == "[1,2]"
    expect approve_at(swap, 1).status() == 200
    expect slots() == ["04T10:00 in 3", "04T09:00 in 2"]
  })
}

test "a room change that a teacher has yet to read outlasts a restart" {
  scene.with_trade((ann, bo, _) => {
    _ = (give_room(ann, swap, 2, hall), consent_at(ann, swap, 2))
    kill()
    start([])

    expect scene.conflict_code(consent_at(bo, swap, 2)) == "room_changed"
    _ = bo.get(swap)
    expect consent_at(bo, swap, 2).status() == 200
    expect approve_at(swap, 2).status() == 200
    expect slots()[1] == "04T09:00 in 3"
  })
}
