// Requests that arrive together, and failures in the middle of an approval.
import tasks
import server/scenarios { wait }
import ./scene {
  add_school, agree, approve, publish, refused_for, scheduler, slots, status_of, with_server,
}

with scenarios

// Sends the approvals together, in many orders. Exactly one has to win, and this returns which.
fn race(swaps: [Text], reason: Str) -> Int {
  replies = simulate(only: [], () => tasks.map_index(2, at => approve(swaps[at])))
  winner = if replies[0].status() == 200 { 0 } else { 1 }
  expect replies[winner].status() == 200
  expect refused_for(replies[1 - winner]) == [reason]
  winner
}

test "a swap that's approved twice at once takes effect once" {
  with_server(() => {
    (ann, bo, _) = add_school()
    swap = agree([ann, bo], [publish(1, "02T09:00"), publish(2, "03T10:00")])
    _ = race([swap, swap], "not_pending")
    expect slots() == ["03T10:00 in 2", "02T09:00 in 1"]
  })
}

test "of two swaps of one lesson, one takes effect whole and the other not at all" {
  with_server(() => {
    (ann, bo, cy) = add_school()
    _ = [publish(1, "02T09:00"), publish(2, "03T09:00"), publish(3, "04T09:00")]
    winner = race([agree([ann, bo], [1, 2]), agree([ann, cy], [1, 3])], "lesson_changed")
    outcomes: List<List<Text>> = [
      ["03T09:00 in 2", "02T09:00 in 1", "04T09:00 in 3"],
      ["04T09:00 in 3", "03T09:00 in 2", "02T09:00 in 1"],
    ]
    expect slots() == outcomes[winner]
  })
}

// These swaps write no row in common, so only taking turns keeps them apart.
test "two swaps that are each fine don't together double-book a teacher or break their limit" {
  with_server(() => {
    (ann, bo, cy) = add_school()
    (minutes, when, reason) =
      each((60, "04T09:30", "double_booked"), (61, "04T14:00", "over_daily_limit"))
    with_bo = agree([ann, bo], [publish(1, "02T09:00"), publish(2, "04T09:00")])
    with_cy = agree([ann, cy], [publish(1, "03T09:00", minutes, class: 3), publish(3, when)])
    winner = race([with_bo, with_cy], reason)
    outcomes: List<List<Text>> = [
      ["04T09:00 in 2", "02T09:00 in 1", "03T09:00 in 1", "{when} in 3"],
      ["02T09:00 in 1", "04T09:00 in 2", "{when} in 3", "03T09:00 in 1"],
    ]
    expect slots() == outcomes[winner]
  })
}

type Objection = withdraw | cancel | shrink_room | cut_limit

test "an approval and a change that rules it out never both succeed" {
  with_server(() => {
    (ann, bo, _) = add_school()
    _ = scheduler().patch("/classes/2", `{"students":10}`)
    swap = agree([ann, bo], [publish(1, "02T09:00"), publish(2, "03T09:00")])
    _ = publish(1, "03T14:00")
    objection = each(Objection.all)
    (approval, objected) = simulate(
      only: [],
      () => tasks.all(
        () => approve(swap),
        () => match objection {
          :withdraw => bo.delete("{swap}/consent")
          :cancel => ann.post("{swap}/cancel", "")
          :shrink_room => scheduler().patch("/rooms/2", `{"capacity":10}`)
          :cut_limit => scheduler().patch("/teachers/1", `{"daily_minutes":60}`)
        },
      ),
    )

    expect (approval.status(), objected.status()) is (200, 409) | (409, 200)
    expect slots()[0] == if approval.status() == 200 { "03T09:00 in 2" } else { "02T09:00 in 1" }
  })
}

test "whatever fails, a swap is all or nothing, and a retry finishes it once" {
  set_time_limit(120s)
  with_server(() => {
    (ann, bo, cy) = add_school()
    swap =
      agree([ann, bo, cy], [publish(1, "02T09:00"), publish(2, "03T09:00"), publish(3, "04T09:00")])
    before = slots()
    after: List<Text> = ["03T09:00 in 2", "04T09:00 in 3", "02T09:00 in 1"]
    retrying = scheduler().with_header("idempotency-key", "approve it")

    first = simulate(() => retrying.post("{swap}/approve", ""))
    is_approved = status_of(swap) == "approved"
    expect slots() == if is_approved { after } else { before }
    if first.end is :status(200) { expect is_approved }

    expect retrying.post("{swap}/approve", "").status() == 200
    expect slots() == after
  })
}

test "a request that's on its way when a teacher is locked out changes nothing" {
  with_server(() => {
    (ann, bo, _) = add_school()
    swap = agree([ann], [publish(1, "02T09:00"), publish(2, "03T10:00")])
    (late, _) = tasks.all(
      () => bo.with_slow_body(2s).put("{swap}/consent", "\{          }"),
      () => {
        wait(1s)
        expect scheduler().post("/teachers/2/token", "").status() == 201
      },
    )

    expect late.status() == 401

    // A consent that was given in time still stands.
    _ = scheduler().post("/teachers/1/token", "")
    expect scheduler().get(swap).json_at("consented") == "[1]"
  })
}
