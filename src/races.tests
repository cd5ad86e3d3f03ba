// Requests that arrive together, and failures in the middle of an approval.
import tasks
import server/scenarios { Reply, TestClient, move_clock, wait }
import ./samples
import ./scene {
  add_school, agree, approve, approve_at, conflict_code, consent_at, hold_up_writes, publish,
  refused_for, scheduler, slots, status_of, with_server,
}

with scenarios

// Sends the approvals together, in many orders. Exactly one has to win, and this returns which.
fn race(swaps: [Text], reason: Str) -> Int {
  replies = simulate(only: [], () => tasks.map_index(2, at => approve(swaps[at])))
  winner = if replies[0].status() == 200 { 0 } else { 1 }
  expect replies[winner].status() == 200
  expect refused_for(replies[1 - winner]) == [reason]
  winner
}

test "a swap that's approved twice at once takes effect once" {
  with_server(() => {
    (ann, bo, _) = add_school()
    swap = agree([ann, bo], [publish(1, "02T09:00"), publish(2, "03T10:00")])
    _ = race([swap, swap], "not_pending")
    expect slots() == ["03T10:00 in 2", "02T09:00 in 1"]
  })
}

test "of two swaps of one lesson, one takes effect whole and the other not at all" {
  with_server(() => {
    (ann, bo, cy) = add_school()
    _ = [publish(1, "02T09:00"), publish(2, "03T09:00"), publish(3, "04T09:00")]
    winner = race([agree([ann, bo], [1, 2]), agree([ann, cy], [1, 3])], "lesson_changed")
    outcomes: List<List<Text>> = [
      ["03T09:00 in 2", "02T09:00 in 1", "04T09:00 in 3"],
      ["04T09:00 in 3", "03T09:00 in 2", "02T09:00 in 1"],
    ]
    expect slots() == outcomes[winner]
  })
}

// These swaps write no row in common, so only taking turns keeps them apart.
test "two swaps that are each fine don't together double-book a teacher or break their limit" {
  with_server(() => {
    (ann, bo, cy) = add_school()
    (minutes, when, reason) =
      each((60, "04T09:30", "double_booked"), (61, "04T14:00", "over_daily_limit"))
    with_bo = agree([ann, bo], [publish(1, "02T09:00"), publish(2, "04T09:00")])
    with_cy = agree([ann, cy], [publish(1, "03T09:00", minutes, class: 3), publish(3, when)])
    winner = race([with_bo, with_cy], reason)
    outcomes: List<List<Text>> = [
      ["04T09:00 in 2", "02T09:00 in 1", "03T09:00 in 1", "{when} in 3"],
      ["02T09:00 in 1", "04T09:00 in 2", "{when} in 3", "03T09:00 in 1"],
    ]
    expect slots() == outcomes[winner]
  })
}

type Objection =
  | withdraw
  | cancel
  | reject
  | shrink_room
  | cut_limit
  | edit_lesson
  | take_slot
  | change_room

test "an approval and a change that rules it out never both succeed" {
  with_server(() => {
    (ann, bo, _) = add_school()
    _ = scheduler().patch("/classes/2", `{"students":10}`)
    swap = agree([ann, bo], [publish(1, "02T09:00"), publish(2, "03T09:00")])
    _ = publish(1, "03T14:00")
    objection = each(Objection.all)
    (approval, objected) = simulate(
      only: [],
      () => tasks.all(
        () => approve(swap),
        () => match objection {
          :withdraw => bo.delete("{swap}/consent")
          :cancel => ann.post("{swap}/cancel", "")
          :reject => scheduler().post("{swap}/reject", "")
          :edit_lesson =>
            scheduler().put("/lessons/2", scene.lesson_json(2, "05T09:00", version: 1))
          :take_slot => scene.try_publish(3, "03T09:30", class: 1)
          :change_room => scene.give_room(ann, swap, 1, 3)
          :shrink_room => scheduler().patch("/rooms/2", `{"capacity":10}`)
          :cut_limit => scheduler().patch("/teachers/1", `{"daily_minutes":60}`)
        },
      ),
    )

    accepted = if objection == :take_slot { 201 } else { 200 }
    expect [(200, 409), (409, accepted)].has((approval.status(), objected.status()))
    expect slots()[0] == if approval.status() == 200 { "03T09:00 in 2" } else { "02T09:00 in 1" }
  })
}

test "whatever fails, a swap is all or nothing, and a retry finishes it once" {
  set_time_limit(120s)
  with_server(() => {
    (ann, bo, cy) = add_school()
    swap =
      agree([ann, bo, cy], [publish(1, "02T09:00"), publish(2, "03T09:00"), publish(3, "04T09:00")])
    before = slots()
    after: List<Text> = ["03T09:00 in 2", "04T09:00 in 3", "02T09:00 in 1"]
    retrying = scheduler().with_header("idempotency-key", "approve it")

    first = simulate(() => retrying.post("{swap}/approve", ""))
    is_approved = status_of(swap) == "approved"
    expect slots() == if is_approved { after } else { before }
    if first.end is :status(200) { expect is_approved }

    expect retrying.post("{swap}/approve", "").status() == 200
    expect slots() == after
  })
}

test "a request that's on its way when a teacher is locked out changes nothing" {
  with_server(() => {
    (ann, bo, _) = add_school()
    swap = agree([ann], [publish(1, "02T09:00"), publish(2, "03T10:00")])
    (late, _) = tasks.all(
      () => bo.with_slow_body(2s).put("{swap}/consent", "\{          }"),
      () => {
        wait(1s)
        expect scheduler().post("/teachers/2/token", "").status() == 201
      },
    )

    expect late.status() == 401

    // A consent that was given in time still stands.
    _ = scheduler().post("/teachers/1/token", "")
    expect scheduler().get(swap).json_at("consented") == "[1]"
  })
}

test "an approval that waits for its turn until after the expiry is refused" {
  with_server(() => {
    (ann, bo, _) = add_school()
    swap = agree([ann, bo], [publish(1, "02T09:00"), publish(2, "03T10:00")])
    move_clock(samples.march("02T09:00") - 400ms - Clock.now())
    (_, late) = tasks.all(
      () => hold_up_writes(600ms),
      () => {
        wait(100ms)
        expect status_of(swap) == "pending"
        approve(swap)
      },
    )

    expect late.json_at("reasons") == `[{"kind":"not_pending","status":"expired"}]`
  })
}

test "a lesson and a limit that it would break never both get in" {
  with_server(() => {
    _ = add_school()
    (path, body) = each(
      ("/teachers/1", `{"daily_minutes":59}`),
      ("/classes/1", `{"students":31}`),
      ("/rooms/1", `{"capacity":19}`),
    )
    (lesson, limit) = simulate(
      only: [],
      () => tasks.all(() => scene.try_publish(1, "02T09:00"), () => scheduler().patch(path, body)),
    )
    expect (lesson.status(), limit.status()) is (201, 409) | (409, 200)
  })
}

type Placing = swap | new_lesson | edit_lesson

test "an absence either stops a change that arrives with it, or shows the lesson" {
  with_server(() => {
    (ann, bo, _) = scene.add_school_with_lessons()
    swap = agree([ann, bo], [1, 2])
    (placing, accepted, shown) = each(
      (Placing.swap, 200, "[2]"),
      (Placing.new_lesson, 201, "[4]"),
      (Placing.edit_lesson, 200, "[2]"),
    )
    (change, absence) = simulate(
      only: [],
      () => tasks.all(
        () => match placing {
          :swap => approve(swap)
          :new_lesson => scene.try_publish(2, "08T09:00")
          :edit_lesson =>
            scheduler().put("/lessons/2", scene.lesson_json(2, "08T09:00", version: 1))
        },
        () => scene.try_record_absence(bo, 2, "08T09:00", "08T10:00"),
      ),
    )

    expect absence.status() == 201
    expect bo.get("/teachers/2/absences").json_at("items.0") == absence.body
    if change.status() == accepted {
      expect absence.json_at("lesson_ids") == shown
    } else {
      expect refused_for(change) == ["teacher_away"] and absence.json_at("lesson_ids") == "[]"
    }
  })
}

test "of proposals that are made together, only one gets the last of the quota" {
  with_server(() => {
    (ann, _, _) = add_school()
    cycle = [publish(1, "02T09:00"), publish(2, "03T10:00")]
    for _ in 0..49 { _ = scene.propose(ann, cycle) }
    _ = ann.post("/proposals/1/cancel", "")  // It still counts.
    statuses = tasks.map_index(3, _ => scene.try_propose(ann, cycle).status())
    expect statuses.sorted() == [201, 429, 429]
  })
}

test "a consent that's sent again by a retry doesn't undo its withdrawal" {
  with_server(() => {
    (ann, bo, _) = add_school()
    cycle = [publish(1, "02T09:00"), publish(2, "03T10:00")]
    swap = scene.propose(ann.with_header("idempotency-key", "mine"), cycle)

    // Bo's key happens to be the same as Ann's.
    retrying = bo.with_header("idempotency-key", "mine")
    _ = ann.put("{swap}/consent", "")
    expect retrying.put("{swap}/consent", "").json_at("consented") == "[1,2]"
    _ = (bo.delete("{swap}/consent"), retrying.put("{swap}/consent", ""))
    expect approve(swap).text_at("error") == "Teacher 2 doesn't consent."
  })
}

// ## Changing a room

test "a consent to the old room never counts for one that arrives with it" {
  with_server(() => {
    (ann, bo, _) = add_school()
    swap = scene.propose(ann, [publish(1, "02T09:00"), publish(2, "03T10:00")])

    // Bo's read may be his first of an earlier change, which the server then records.
    if each(false, true) { _ = scene.give_room(ann, swap, 1, 1) }
    (read, _) = simulate(
      only: [],
      () => tasks.all(
        () => {
          shown = bo.get(swap)
          _ = bo.put("{swap}/consent", "")
          shown
        },
        () => scene.give_room(scheduler(), swap, 1, 3),
      ),
    )

    now = scheduler().get(swap)
    expect now.int_at("moves.0.to.room_id") == 3
    expect now.json_at("consented")
      == if read.json_at("moves") == now.json_at("moves") { "[2]" } else { "[]" }
  })
}

test "a room that changes while a read waits for its turn is either shown or still unread" {
  with_server(() => {
    (ann, bo, _) = add_school()
    swap = scene.propose(ann, [publish(1, "02T09:00"), publish(2, "03T10:00")])
    _ = scene.give_room(ann, swap, 1, 1)
    (_, _, read) = tasks.all(
      () => hold_up_writes(600ms),
      () => {
        wait(100ms)
        scene.give_room(scheduler(), swap, 1, 3)
      },
      () => {
        wait(200ms)
        bo.get(swap)
      },
    )

    expect (read.int_at("moves.0.to.room_id"), bo.put("{swap}/consent", "").status()) is (3, 200)
      | (1, 409)
  })
}

test "a read with no change to record doesn't wait for a write" {
  with_server(() => {
    (ann, bo, _) = add_school()
    swap = scene.propose(ann, [publish(1, "02T09:00"), publish(2, "03T10:00")])
    _ = (scene.give_room(ann, swap, 1, 3), bo.get(swap))
    until = Clock.now() + 600ms
    _ = tasks.all(
      () => hold_up_writes(600ms),
      () => {
        wait(100ms)
        for client in [ann, bo, scheduler()] { expect client.get(swap).status() == 200 }
        expect Clock.now() < until
      },
    )
  })
}

test "rooms that are changed together are both kept" {
  with_server(() => {
    (ann, _, _) = add_school()
    swap = scene.propose(ann, [publish(1, "02T09:00"), publish(2, "03T10:00")])
    _ = simulate(
      only: [],
      () => tasks.all(
        () => scene.give_room(ann, swap, 1, 3),
        () => scene.give_room(scheduler(), swap, 2, 2),
      ),
    )
    expect scene.column(ann.get(swap), "moves", "to.room_id") == ["3", "2"]
  })
}

test "whatever fails, a room changes only together with the end of its consents" {
  set_time_limit(120s)
  with_server(() => {
    (ann, bo, _) = add_school()
    swap = agree([ann, bo], [publish(1, "02T09:00"), publish(2, "03T10:00")])
    reply = simulate(() => scene.give_room(ann, swap, 1, 3))
    now = scheduler().get(swap)
    outcome = (
      now.int_at("moves.0.to.room_id"),
      now.int_at("consented.size"),
      bo.put("{swap}/consent", "").status(),
    )
    expect outcome is (3, 0, 409) | (2, 2, 200)
    if reply.end is :status(200) { expect outcome.0 == 3 }
  })
}

test "a room change that waits for its turn until after the expiry, or a lockout, is refused" {
  with_server(() => {
    (ann, _, _) = add_school()
    swap = scene.propose(ann, [publish(1, "02T09:00"), publish(2, "03T10:00")])
    is_locked_out = each(false, true)
    if not is_locked_out { move_clock(samples.march("02T09:00") - 400ms - Clock.now()) }
    (_, _, late) = tasks.all(
      () => hold_up_writes(600ms),
      () => {
        wait(100ms)
        if is_locked_out { _ = scheduler().post("/teachers/1/token", "") }
      },
      () => {
        wait(200ms)
        scene.give_room(ann, swap, 1, 3)
      },
    )

    expect late.status() == if is_locked_out { 401 } else { 409 }
    expect scheduler().get(swap).int_at("moves.0.to.room_id") == 2
  })
}

// ## Naming a version while a room changes

const trade: Str = "/proposals/1"

// Sends this together with a room change, or soon after, while both teachers' apps fetch the new
// room. Ann consents to it, and so does Bo if he's to agree too.
fn race_a_room_change(
  ann: TestClient,
  bo: TestClient,
  bo_agrees: Bool,
  send: fn() -> Reply,
) -> Reply {
  delay = each(0ms, 20ms, 10s)
  (reply, _) = simulate(
    only: [],
    () => tasks.all(
      () => {
        wait(delay)
        send()
      },
      () => {
        _ = (scene.give_room(ann, trade, 2, scene.hall), bo.get(trade), consent_at(ann, trade, 2))
        if bo_agrees { _ = consent_at(bo, trade, 2) }
      },
    ),
  )
  reply
}

test "a consent that names its version never counts for a room that arrives with it" {
  scene.with_trade((ann, bo, _) => {
    reply = race_a_room_change(ann, bo, false, () => consent_at(bo, trade, 1))
    expect if reply.status() == 200 {
      reply.int_at("version") == 1
    } else {
      conflict_code(reply) == "wrong_version"
    }

    now = ann.get(trade)
    expect now.int_at("version") == 2 and now.json_at("consented") == "[1]"
  })
}

test "an approval that names its version never counts for a room that arrives with it" {
  scene.with_trade((ann, bo, _) => {
    for teacher in [ann, bo] { expect consent_at(teacher, trade, 1).status() == 200 }
    reply = race_a_room_change(ann, bo, true, () => approve_at(trade, 1))
    if reply.status() == 200 {
      expect slots() == ["04T10:00 in 1", "04T09:00 in 2"]
    } else {
      expect conflict_code(reply) == "wrong_version"
        and slots() == ["04T09:00 in 1", "04T10:00 in 2"]
    }
  })
}
