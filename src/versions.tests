// Consents and approvals that name the version of the proposal that they're for.
import json
import tasks
import server/scenarios { Reply, TestClient, wait }
import ./scene { give_room, gym, hall, refused_for, scheduler, slots, with_trade }

with scenarios

const swap: Str = "/proposals/1"

fn naming(version: Int) -> Text { json.object().put("version", version).finish() }

fn consent(teacher: TestClient, version: Int) -> Reply {
  teacher.put("{swap}/consent", naming(version))
}

fn approve(version: Int) -> Reply { scheduler().post("{swap}/approve", naming(version)) }

fn conflict(reply: Reply) -> Text {
  expect reply.status() == 409
  reply.text_at("code")
}

test "a consent doesn't count for a room that only my other screen has fetched" {
  with_trade((ann, bo, _) => {
    expect bo.get(swap).int_at("version") == 1
    expect bo.get("/proposals").int_at("items.0.version") == 1
    for _ in 0..2 { expect give_room(ann, swap, 2, hall).int_at("version") == 2 }

    _ = bo.get(swap)
    for version in [1, 3] { expect conflict(consent(bo, version)) == "wrong_version" }
    for body in [`{"version":"two"}`, `{"version":null}`] {
      expect bo.put("{swap}/consent", body).status() == 400
    }

    expect ann.get(swap).json_at("consented") == "[]"
    expect consent(bo, 2).json_at("consented") == "[2]"

    // Changing it back makes another version.
    expect give_room(ann, swap, 2, gym).int_at("version") == 3
    expect conflict(consent(bo, 1)) == "wrong_version"
    expect conflict(consent(bo, 3)) == "room_changed"
    _ = bo.get(swap)
    expect consent(bo, 3).status() == 200
  })
}

test "an approval doesn't count for a room that the scheduler never saw" {
  with_trade((ann, bo, _) => {
    _ = (give_room(scheduler(), swap, 1, hall), give_room(ann, swap, 1, gym))
    expect conflict(approve(2)) == "wrong_version"
    expect refused_for(approve(3)) == ["consent_missing", "consent_missing"]

    for teacher in [ann, bo] { _ = (teacher.get(swap), teacher.put("{swap}/consent", "")) }
    expect conflict(approve(2)) == "wrong_version"
    shown = ann.get(swap)
    expect shown.text_at("status") == "pending" and shown.json_at("consented") == "[1,2]"

    expect approve(3).int_at("version") == 3 and slots()[0] == "04T10:00 in 2"
    expect refused_for(approve(2)) == ["not_pending"]
  })
}

test "a repeated consent gets its first reply, and its key can't stand for another version" {
  with_trade((ann, bo, _) => {
    retrying = bo.with_header("idempotency-key", "a")
    first = consent(retrying, 1)
    _ = (give_room(ann, swap, 2, hall), bo.get(swap))
    expect first.status() == 200 and consent(retrying, 1).body == first.body
    expect conflict(consent(retrying, 2)) == "key_reused"
    expect ann.get(swap).json_at("consented") == "[]"
  })
}

// ## At the same time

// Sends this together with a room change, or soon after, while both teachers' apps fetch the new
// room. Ann consents to it, and so does Bo if he's to agree too.
fn race_a_room_change(
  ann: TestClient,
  bo: TestClient,
  bo_agrees: Bool,
  send: fn() -> Reply,
) -> Reply {
  delay = each(0ms, 20ms, 10s)
  (reply, _) = simulate(
    only: [],
    () => tasks.all(
      () => {
        wait(delay)
        send()
      },
      () => {
        _ = (give_room(ann, swap, 2, hall), bo.get(swap), consent(ann, 2))
        if bo_agrees { _ = consent(bo, 2) }
      },
    ),
  )
  reply
}

test "a consent that names its version never counts for a room that arrives with it" {
  with_trade((ann, bo, _) => {
    reply = race_a_room_change(ann, bo, false, () => consent(bo, 1))
    expect if reply.status() == 200 {
      reply.int_at("version") == 1
    } else {
      conflict(reply) == "wrong_version"
    }

    now = ann.get(swap)
    expect now.int_at("version") == 2 and now.json_at("consented") == "[1]"
  })
}

test "an approval that names its version never counts for a room that arrives with it" {
  with_trade((ann, bo, _) => {
    for teacher in [ann, bo] { expect consent(teacher, 1).status() == 200 }
    reply = race_a_room_change(ann, bo, true, () => approve(1))
    if reply.status() == 200 {
      expect slots() == ["04T10:00 in 1", "04T09:00 in 2"]
    } else {
      expect conflict(reply) == "wrong_version" and slots() == ["04T09:00 in 1", "04T10:00 in 2"]
    }
  })
}
