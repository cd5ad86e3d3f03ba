import server/scenarios { day, move_clock }
import ./scene {
  add_school, column, lesson_json, propose, publish, scheduler, status_of, try_propose, with_server,
}

with scenarios

test "a proposal spells out its terms, and leaves the timetable alone" {
  with_server(() => {
    (ann, _, _) = add_school()
    _ = [publish(1, "02T09:00"), publish(2, "03T10:00")]
    before = ann.get("/lessons")
    made = ann.post("/proposals", `{"cycle":[{"lesson_id":2,"room_id":3},{"lesson_id":1}]}`)
    expect made.status() == 201 and made.text_at("status") == "pending"
    expect made.text_at("expires_at") == "2027-03-02T09:00:00.000Z"
    expect made.json_at("moves.0.lesson") == before.json_at("items.1")
    expect made.json_at("moves.0.to")
      == `{"day":"2027-03-02","starts_at":"2027-03-02T09:00:00.000Z","room_id":3}`
    expect made.json_at("moves.1.lesson") == before.json_at("items.0")
    expect made.json_at("moves.1.to")
      == `{"day":"2027-03-03","starts_at":"2027-03-03T10:00:00.000Z","room_id":2}`
    expect ann.get("/proposals/1").body == made.body
    expect ann.get("/lessons").body == before.body
  })
}

test "only the scheduler and the affected teachers see a proposal" {
  with_server(() => {
    (ann, bo, cy) = add_school()
    swap = propose(ann, [publish(1, "02T09:00"), publish(2, "03T10:00")])
    for client in [ann, bo, scheduler()] {
      expect client.get(swap).status() == 200 and client.get("/proposals").int_at("items.size") == 1
    }

    expect cy.get(swap).status() == 404 and cy.get("/proposals").int_at("items.size") == 0
  })
}

test "a cycle needs two or more lessons that are still to come, and one of them the proposer's" {
  with_server(() => {
    (ann, _, cy) = add_school()
    _ = [publish(1, "02T09:00"), publish(2, "03T10:00"), publish(2, "01T09:00")]
    expect try_propose(cy, [1, 2]).text_at("code") == "not_your_lesson"
    expect try_propose(scheduler(), [1, 2]).status() == 403
    expect try_propose(ann, [1, 3]).text_at("code") == "lesson_started"
    expect try_propose(ann, [1]).text_at("field") == "cycle"
    expect try_propose(ann, List.filled_by(21, at => at + 1)).text_at("field") == "cycle"
    expect try_propose(ann, [1, 2, 1]).text_at("error") == "Lesson 1 is in the cycle twice."
    expect try_propose(ann, [1, 9]).text_at("field") == "cycle[1].lesson_id"
    expect ann.post("/proposals", `{"cycle":[{"lesson_id":1,"room_id":9},{"lesson_id":2}]}`)
        .text_at("field")
      == "cycle[0].room_id"
    expect scheduler().get("/proposals").int_at("items.size") == 0
  })
}

test "a proposal is outdated by a change to its lesson, and expires after a week" {
  with_server(() => {
    (ann, _, _) = add_school()
    mine = publish(1, "20T09:00")
    swaps = ["21", "22", "23"].map(date => propose(ann, [mine, publish(2, "{date}T09:00")]))
    _ = scheduler().put("/lessons/2", lesson_json(2, "21T10:00", version: 1))
    _ = scheduler().delete("/lessons/3")
    expect column(ann.get("/proposals?status=outdated"), "items", "id") == ["1", "2"]
    expect column(ann.get("/proposals?status=pending"), "items", "id") == ["3"]

    move_clock(day * 7 - 1m)
    expect status_of(swaps[2]) == "pending"
    move_clock(1m)
    expect status_of(swaps[2]) == "expired"
  })
}

test "a lesson that's saved just as it was outdates a proposal, which only takes withdrawals" {
  scene.with_trade((ann, bo, _) => {
    swap = "/proposals/1"
    for teacher in [ann, bo] { _ = teacher.put("{swap}/consent", "") }
    same = lesson_json(2, "2030-03-04T10:00:00Z", class: 1, version: 1)
    expect scheduler().put("/lessons/2", same).int_at("version") == 2
    shown = ann.get(swap)
    expect shown.text_at("status") == "outdated" and shown.int_at("version") == 1
    expect shown.json_at("consented") == "[1,2]"

    for late in [
      scene.consent_at(bo, swap, 7),
      ann.post("{swap}/cancel", ""),
      scheduler().post("{swap}/reject", ""),
    ] {
      expect scene.refused_for(late) == ["not_pending"]
    }

    approval = scene.approve_at(swap, 7)
    expect approval.status() == 409
    expect approval.json_at("reasons") == `[{"kind":"lesson_changed","lesson_id":2}]`
    withdrawn = bo.delete("{swap}/consent")
    expect withdrawn.status() == 200 and withdrawn.json_at("consented") == "[1]"
  })
}

test "a teacher can make 50 proposals in a week" {
  with_server(() => {
    (ann, bo, _) = add_school()
    cycle = [publish(1, "20T09:00"), publish(2, "21T09:00")]
    for _ in 0..50 { _ = propose(ann, cycle) }
    expect try_propose(ann, cycle).status() == 429 and try_propose(bo, cycle).status() == 201
    move_clock(day * 7)
    expect try_propose(ann, cycle).status() == 201
  })
}

test "each affected teacher gives and withdraws their own consent" {
  with_server(() => {
    (ann, bo, cy) = add_school()
    swap = propose(ann, [publish(1, "02T09:00"), publish(2, "03T10:00")])
    expect ann.get(swap).json_at("needs_consent_from") == "[1,2]"
    expect cy.put("{swap}/consent", "").status() == 404
      and cy.delete("{swap}/consent").status() == 404
    expect scheduler().put("{swap}/consent", "").status() == 403
    expect scheduler().delete("{swap}/consent").status() == 403

    for _ in 0..2 {
      expect bo.put("{swap}/consent", "").json_at("needs_consent_from") == "[1]"
    }

    expect ann.put("{swap}/consent", "").json_at("consented") == "[1,2]"
    for _ in 0..2 {
      expect bo.delete("{swap}/consent").json_at("needs_consent_from") == "[2]"
    }

    // It doesn't carry over to another proposal, even with the same terms.
    expect try_propose(ann, [1, 2]).json_at("consented") == "[]"

    move_clock(day)
    expect bo.put("{swap}/consent", "").text_at("error") == "The proposal is expired."
    expect ann.delete("{swap}/consent").json_at("consented") == "[]"
  })
}

test "missing consents are listed once each, in the order of the cycle" {
  with_server(() => {
    (ann, _, _) = add_school()
    cycle = [publish(3, "02T09:00"), publish(1, "03T09:00"), publish(3, "04T09:00")]
    expect try_propose(ann, cycle).json_at("needs_consent_from") == "[3,1]"
  })
}

test "its proposer can cancel a proposal and the scheduler can reject it, and that's final" {
  with_server(() => {
    (ann, bo, cy) = add_school()
    swap = propose(ann, [publish(1, "02T09:00"), publish(2, "03T10:00")])
    expect bo.post("{swap}/cancel", "").status() == 403
      and cy.post("{swap}/cancel", "").status() == 404
    expect ann.post("{swap}/reject", "").status() == 403

    (client, verb, status) = each((ann, "cancel", "canceled"), (scheduler(), "reject", "rejected"))
    expect client.post("{swap}/{verb}", "").text_at("status") == status
    for late in [
      ann.post("{swap}/cancel", ""),
      scheduler().post("{swap}/reject", ""),
      bo.put("{swap}/consent", ""),
      bo.delete("{swap}/consent"),
    ] {
      expect late.status() == 409 and late.text_at("reasons.0.status") == status
    }
  })
}
