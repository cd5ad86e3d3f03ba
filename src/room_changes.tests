// Changing a room in a pending swap.
import server/scenarios { TestClient, day, move_clock }
import ./scene { approve, column, give_room, gym, hall, lab, refused_for, scheduler, slots, studio }

with scenarios

const swap: Str = "/proposals/1"

// Ann's trade would need the lab at 10:00, when Cy has lesson 3 there. His lesson 4 follows it.
fn with_lab_booked(steps: fn(TestClient, TestClient, TestClient)) {
  scene.with_trade((ann, bo, cy) => {
    _ = scene.publish(3, "2030-03-04T10:00:00Z", class: 2, room: lab)
    _ = scene.publish(3, "2030-03-04T11:00:00Z", class: 2, room: hall)
    steps(ann, bo, cy)
  })
}

fn read_and_consent(teachers: [TestClient]) {
  for teacher in teachers {
    expect teacher.get(swap).status() == 200 and teacher.put("{swap}/consent", "").status() == 200
  }
}

// The swap's obstacles as JSON, apart from missing consents.
fn faults() -> List<Text> {
  reply = scheduler().get("{swap}/obstacles")
  List
    .filled_by(reply.int_at("reasons.size"), at => reply.json_at("reasons.{at}"))
    .filter(reason => not reason.contains("consent_missing"))
}

test "the scheduler puts a booked room right, and the swap is approved with the new one" {
  with_lab_booked((ann, bo, _) => {
    expect faults()
      == [`{"kind":"double_booked","resource":"room","id":1,"lesson_id":1,"other_lesson_id":3}`]
    (before, published) = (ann.get(swap), ann.get("/lessons"))
    move_clock(day)

    changed = give_room(scheduler(), swap, 1, hall)
    expect changed.status() == 200 and changed.body == scheduler().get(swap).body
    expect changed.text_at("status") == "pending"
    for field in ["id", "proposed_by", "proposed_at", "expires_at", "moves.0.lesson", "moves.1"] {
      expect changed.json_at(field) == before.json_at(field)
    }

    expect changed.json_at("moves.0.to")
      == `{"day":"2030-03-04","starts_at":"2030-03-04T10:00:00.000Z","room_id":3}`
    expect ann.get("/lessons").body == published.body

    read_and_consent([ann, bo])
    expect approve(swap).text_at("status") == "approved"
    expect slots() == ["04T10:00 in 3", "04T09:00 in 2", "04T10:00 in 1", "04T11:00 in 3"]
  })
}

test "the proposer gives any of its lessons any room, and the obstacles go by it" {
  with_lab_booked((ann, _, _) => {
    _ = scheduler().patch("/classes/1", `{"students":25}`)
    expect give_room(ann, swap, 1, studio).status() == 200
    expect faults()
      == [`{"kind":"room_overfull","lesson_id":1,"room_id":4,"students":25,"capacity":20}`]

    changed = give_room(ann, swap, 1, gym)
    expect changed.status() == 200 and faults().is_empty()
    again = give_room(ann, swap, 1, gym)
    expect again.status() == 200 and again.body == changed.body
    expect column(give_room(ann, swap, 2, hall), "moves", "to.room_id") == ["2", "3"]
  })
}

test "the competition report goes by the new room, and other proposals stay as they were" {
  with_lab_booked((ann, _, cy) => {
    _ = scene.propose(cy, [3, 4], [lab, hall])
    rival = cy.put("/proposals/2/consent", "")
    before = scheduler().get("/competition")
    expect before.json_at("items.0.contests") == "[]" and before.json_at("items.1.contests") == "[]"

    _ = give_room(scheduler(), swap, 1, hall)
    report = scheduler().get("/competition")
    expect report.json_at("items.0.contests")
      == `[{"resource":"room","id":3,"cause":"same_time","proposal_ids":[2]}]`
    expect report.json_at("items.1.contests")
      == `[{"resource":"room","id":3,"cause":"same_time","proposal_ids":[1]}]`
    expect cy.get("/proposals/2").body == rival.body

    // Nor does one change that moves the same lesson.
    twin = scene.try_propose(ann, [1, 2], [hall, gym])
    _ = give_room(ann, swap, 1, gym)
    expect ann.get("/proposals/3").body == twin.body
  })
}

test "a room change that's refused changes nothing" {
  with_lab_booked((ann, bo, cy) => {
    read_and_consent([ann, bo])
    before = ann.get(swap)
    expect give_room(bo, swap, 2, hall).status() == 403
    expect give_room(cy, swap, 2, hall).status() == 404
    expect give_room(scheduler(), "/proposals/99", 1, hall).status() == 404
    expect give_room(scheduler(), swap, 3, hall).status() == 404
    expect give_room(scheduler(), swap, 1, 99).text_at("field") == "room_id"
    for body in [
      `{"room_id":99}`,
      `{}`,
      `{"room_id":null}`,
      `{"room_id":3,"starts_at":"2030-03-04T12:00:00Z"}`,
    ] {
      statuses =
        [scheduler(), ann, bo, cy].map(client => client.patch("{swap}/moves/1", body).status())
      expect statuses == [400, 400, 403, 404]
    }

    expect ann.get(swap).body == before.body
  })
}

test "a room change is refused for its body, then for its lesson, and then for its room" {
  scene.with_trade((ann, _, _) => {
    expect ann.patch("{swap}/moves/99", `{"room":1}`).status() == 400
    expect give_room(ann, swap, 99, 99).status() == 404
  })
}

test "only a pending proposal's room can change" {
  with_lab_booked((ann, bo, _) => {
    status = each("canceled", "outdated", "rejected", "expired", "approved")
    match status {
      "canceled" => _ = ann.post("{swap}/cancel", "")
      "outdated" => _ = scheduler().put(
        "/lessons/2",
        scene.lesson_json(2, "2030-03-04T10:00:00Z", class: 1, subject: "Art", version: 1),
      )
      "rejected" => _ = scheduler().post("{swap}/reject", "")
      "expired" => move_clock(day * 7)
      else => {
        _ = scheduler().delete("/lessons/3")
        read_and_consent([ann, bo])
        _ = approve(swap)
      }
    }

    before = ann.get(swap)
    for (client, room) in [(ann, hall), (scheduler(), hall), (ann, lab)] {
      late = give_room(client, swap, 1, room)
      expect refused_for(late) == ["not_pending"] and late.text_at("reasons.0.status") == status
    }

    expect ann.get(swap).body == before.body and before.int_at("moves.0.to.room_id") == lab
  })
}

test "a room change spends none of the quota, and needs none" {
  with_lab_booked((ann, _, _) => {
    for _ in 0..48 { _ = scene.propose(ann, [1, 2]) }
    expect give_room(ann, swap, 1, hall).status() == 200
    expect scene.try_propose(ann, [1, 2]).status() == 201
    expect scene.try_propose(ann, [1, 2]).status() == 429
    expect give_room(ann, swap, 1, gym).status() == 200
  })
}

// ## Consent

test "a room change ends every consent, and changing it back brings none back" {
  with_lab_booked((ann, bo, _) => {
    _ = scheduler().delete("/lessons/3")
    read_and_consent([ann, bo])
    client = each(ann, scheduler())
    for room in [hall, lab] {
      changed = give_room(client, swap, 1, room)
      expect changed.json_at("consented") == "[]"
        and changed.json_at("needs_consent_from") == "[1,2]"
      expect refused_for(approve(swap)) == ["consent_missing", "consent_missing"]
    }
  })
}

fn is_told_to_read(teacher: TestClient) -> Bool {
  reply = teacher.put("{swap}/consent", "")
  reply.status() == 409 and reply.text_at("code") == "room_changed"
}

test "a teacher who last read the old room can't consent until they've read the new one" {
  with_lab_booked((ann, bo, _) => {
    for room in [hall, gym] {
      _ = (ann.get(swap), bo.get(swap), give_room(scheduler(), swap, 1, room))
      expect is_told_to_read(ann) and is_told_to_read(bo)

      // Each has to read it for themselves.
      _ = scheduler().get(swap)
      read_and_consent([ann])
      expect is_told_to_read(bo)
      expect approve(swap).text_at("error") == "Teacher 2 doesn't consent."
    }

    read_and_consent([bo])
    expect approve(swap).status() == 200
  })
}

test "only a GET of that proposal counts as reading it" {
  with_lab_booked((ann, bo, _) => {
    other = scene.propose(ann, [1, 2])
    _ = give_room(ann, swap, 1, hall)
    for reply in [
      bo.get("/proposals"),
      bo.get("{swap}/obstacles"),
      bo.call("HEAD", swap, ""),
      bo.delete("{swap}/consent"),
      bo.get(other),
      bo.put("{other}/consent", ""),
    ] {
      expect reply.status() == 200
    }

    expect is_told_to_read(bo)
  })
}

test "a proposer who changes a room has read the reply" {
  with_lab_booked((ann, bo, _) => {
    _ = (give_room(scheduler(), swap, 2, hall), give_room(ann, swap, 1, gym))
    expect ann.put("{swap}/consent", "").json_at("consented") == "[1]" and is_told_to_read(bo)
  })
}

test "a teacher with two lessons in the cycle reads a change once" {
  with_lab_booked((_, bo, cy) => {
    longer = scene.propose(bo, [2, 3, 4])
    expect give_room(bo, longer, 3, gym).status() == 200
    expect cy.put("{longer}/consent", "").text_at("code") == "room_changed"
    _ = cy.get(longer)
    expect cy.put("{longer}/consent", "").json_at("consented") == "[3]"
  })
}

test "a retry neither changes a room again nor gives a consent again" {
  with_lab_booked((ann, bo, _) => {
    [ann_retrying, bo_retrying] = [ann, bo].map(
      client => client.with_header("idempotency-key", "a")
    ) else panic("there are two")
    expect give_room(ann_retrying, swap, 1, hall).status() == 200
    _ = bo.get(swap)
    expect bo_retrying.put("{swap}/consent", "").status() == 200

    _ = (give_room(scheduler(), swap, 1, gym), bo.get(swap))
    _ = (give_room(ann_retrying, swap, 1, hall), bo_retrying.put("{swap}/consent", ""))
    expect is_told_to_read(ann)
    expect ann.get(swap).int_at("moves.0.to.room_id") == gym
    expect ann.get(swap).json_at("consented") == "[]"
  })
}

test "naming the room that a lesson already goes to keeps the consents" {
  with_lab_booked((ann, bo, _) => {
    _ = give_room(ann, swap, 1, hall)
    read_and_consent([ann, bo])
    before = ann.get(swap)
    for client in [ann, scheduler()] { expect give_room(client, swap, 1, hall).body == before.body }
    expect bo.put("{swap}/consent", "").body == before.body
    expect approve(swap).status() == 200
  })
}
