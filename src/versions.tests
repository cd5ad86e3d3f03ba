// Consents and approvals that name the version of the proposal that they're for.
import server/scenarios
import ./scene {
  approve_at, conflict_code, consent_at, give_room, gym, hall, refused_for, scheduler, slots,
  with_trade,
}

with scenarios

const swap: Str = "/proposals/1"

test "a consent doesn't count for a room that only my other screen has fetched" {
  with_trade((ann, bo, _) => {
    expect bo.get(swap).int_at("version") == 1
    expect bo.get("/proposals").int_at("items.0.version") == 1
    for _ in 0..2 { expect give_room(ann, swap, 2, hall).int_at("version") == 2 }

    _ = bo.get(swap)
    for version in [1, 3] {
      expect conflict_code(consent_at(bo, swap, version)) == "wrong_version"
    }

    for body in [`{"version":"two"}`, `{"version":null}`] {
      expect bo.put("{swap}/consent", body).status() == 400
    }

    expect ann.get(swap).json_at("consented") == "[]"
    expect consent_at(bo, swap, 2).json_at("consented") == "[2]"

    // Changing it back makes another version.
    expect give_room(ann, swap, 2, gym).int_at("version") == 3
    expect conflict_code(consent_at(bo, swap, 1)) == "wrong_version"
    expect conflict_code(consent_at(bo, swap, 3)) == "room_changed"
    _ = bo.get(swap)
    expect consent_at(bo, swap, 3).status() == 200
  })
}

test "a consent that names no version counts for a room that only my other screen has fetched" {
  with_trade((ann, bo, _) => {
    expect bo.get(swap).int_at("version") == 1
    _ = give_room(ann, swap, 2, hall)
    expect conflict_code(bo.put("{swap}/consent", "")) == "room_changed"

    _ = bo.get(swap)
    consented = bo.put("{swap}/consent", "")
    expect consented.int_at("version") == 2
    expect consented.json_at("consented") == "[2]"
  })
}

test "an approval doesn't count for a room that the scheduler never saw" {
  with_trade((ann, bo, _) => {
    _ = (give_room(scheduler(), swap, 1, hall), give_room(ann, swap, 1, gym))
    expect conflict_code(approve_at(swap, 2)) == "wrong_version"
    expect refused_for(approve_at(swap, 3)) == ["consent_missing", "consent_missing"]

    for teacher in [ann, bo] { _ = (teacher.get(swap), teacher.put("{swap}/consent", "")) }
    expect conflict_code(approve_at(swap, 2)) == "wrong_version"
    shown = ann.get(swap)
    expect shown.text_at("status") == "pending" and shown.json_at("consented") == "[1,2]"

    expect approve_at(swap, 3).int_at("version") == 3 and slots()[0] == "04T10:00 in 2"
    expect refused_for(approve_at(swap, 2)) == ["not_pending"]
  })
}

test "a repeated consent gets its first reply, and its key can't stand for another version" {
  with_trade((ann, bo, _) => {
    retrying = bo.with_header("idempotency-key", "a")
    first = consent_at(retrying, swap, 1)
    _ = (give_room(ann, swap, 2, hall), bo.get(swap))
    expect first.status() == 200 and consent_at(retrying, swap, 1).body == first.body
    expect conflict_code(consent_at(retrying, swap, 2)) == "key_reused"
    expect ann.get(swap).json_at("consented") == "[]"
  })
}
