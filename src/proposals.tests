import sql
import server/scenarios { day, move_clock }
import ./scene {
  add_school, column, lesson_json, propose, publish, scheduler, status_of, try_propose, with_server,
  write_directly,
}

with scenarios

test "a proposal spells out its terms, and leaves the timetable alone" {
  with_server(() => {
    (ann, _, _) = add_school()
    _ = [publish(1, "02T09:00"), publish(2, "03T10:00")]
    before = ann.get("/lessons")
    made = ann.post("/proposals", `{"cycle":[{"lesson_id":2,"room_id":3},{"lesson_id":1}]}`)
    expect made.status() == 201 and made.text_at("status") == "pending"
    expect made.text_at("expires_at") == "2027-03-02T09:00:00.000Z"
    expect made.json_at("moves.0.lesson") == before.json_at("items.1")
    expect made.json_at("moves.0.to")
      == `{"day":"2027-03-02","starts_at":"2027-03-02T09:00:00.000Z","room_id":3}`
    expect made.json_at("moves.1.lesson") == before.json_at("items.0")
    expect made.json_at("moves.1.to")
      == `{"day":"2027-03-03","starts_at":"2027-03-03T10:00:00.000Z","room_id":2}`
    expect ann.get("/proposals/1").body == made.body
    expect ann.get("/lessons").body == before.body
  })
}

test "only the scheduler and the affected teachers see a proposal" {
  with_server(() => {
    (ann, bo, cy) = add_school()
    swap = propose(ann, [publish(1, "02T09:00"), publish(2, "03T10:00")])
    for client in [ann, bo, scheduler()] {
      expect client.get(swap).status() == 200 and client.get("/proposals").int_at("items.size") == 1
    }

    expect cy.get(swap).status() == 404 and cy.get("/proposals").int_at("items.size") == 0
  })
}

test "a cycle needs two or more lessons that are still to come, and one of them the proposer's" {
  with_server(() => {
    (ann, _, cy) = add_school()
    _ = [publish(1, "02T09:00"), publish(2, "03T10:00"), publish(2, "01T09:00")]
    expect try_propose(cy, [1, 2]).text_at("code") == "not_your_lesson"
    expect try_propose(scheduler(), [1, 2]).status() == 403
    expect try_propose(ann, [1, 3]).text_at("code") == "lesson_started"
    expect try_propose(ann, [1]).text_at("field") == "cycle"
    expect try_propose(ann, List.filled_by(21, at => at + 1)).text_at("field") == "cycle"
    expect try_propose(ann, [1, 2, 1]).text_at("error") == "Lesson 1 is in the cycle twice."
    expect try_propose(ann, [1, 9]).text_at("field") == "cycle[1].lesson_id"
    expect ann.post("/proposals", `{"cycle":[{"lesson_id":1,"room_id":9},{"lesson_id":2}]}`)
        .text_at("field")
      == "cycle[0].room_id"
    expect scheduler().get("/proposals").int_at("items.size") == 0
  })
}

test "a proposal is outdated by a change to its lesson, and expires after a week" {
  with_server(() => {
    (ann, _, _) = add_school()
    mine = publish(1, "20T09:00")
    swaps = ["21", "22", "23"].map(date => propose(ann, [mine, publish(2, "{date}T09:00")]))
    _ = scheduler().put("/lessons/2", lesson_json(2, "21T10:00", version: 1))
    _ = scheduler().delete("/lessons/3")
    expect column(ann.get("/proposals?status=outdated"), "items", "id") == ["1", "2"]
    expect column(ann.get("/proposals?status=pending"), "items", "id") == ["3"]

    move_clock(day * 7 - 1m)
    expect status_of(swaps[2]) == "pending"
    move_clock(1m)
    expect status_of(swaps[2]) == "expired"
  })
}

test "a lesson that's saved just as it was outdates a proposal, which only takes withdrawals" {
  scene.with_trade((ann, bo, _) => {
    swap = "/proposals/1"
    for teacher in [ann, bo] { _ = teacher.put("{swap}/consent", "") }
    same = lesson_json(2, "2030-03-04T10:00:00Z", class: 1, version: 1)
    expect scheduler().put("/lessons/2", same).int_at("version") == 2
    shown = ann.get(swap)
    expect shown.text_at("status") == "outdated" and shown.int_at("version") == 1
    expect shown.json_at("consented") == "[1,2]"

    for late in [
      bo.put("{swap}/consent", `{"version":7}`),
      ann.post("{swap}/cancel", ""),
      scheduler().post("{swap}/reject", ""),
    ] {
      expect scene.refused_for(late) == ["not_pending"]
    }

    approval = scheduler().post("{swap}/approve", `{"version":7}`)
    expect approval.status() == 409
    expect approval.json_at("reasons") == `[{"kind":"lesson_changed","lesson_id":2}]`
    withdrawn = bo.delete("{swap}/consent")
    expect withdrawn.status() == 200 and withdrawn.json_at("consented") == "[1]"
  })
}

test "a teacher can make 50 proposals in a week" {
  with_server(() => {
    (ann, bo, _) = add_school()
    cycle = [publish(1, "20T09:00"), publish(2, "21T09:00")]
    for _ in 0..50 { _ = propose(ann, cycle) }
    expect try_propose(ann, cycle).status() == 429 and try_propose(bo, cycle).status() == 201
    move_clock(day * 7)
    expect try_propose(ann, cycle).status() == 201
  })
}

test "each affected teacher gives and withdraws their own consent" {
  with_server(() => {
    (ann, bo, cy) = add_school()
    swap = propose(ann, [publish(1, "02T09:00"), publish(2, "03T10:00")])
    expect ann.get(swap).json_at("needs_consent_from") == "[1,2]"
    expect cy.put("{swap}/consent", "").status() == 404
      and cy.delete("{swap}/consent").status() == 404
    expect scheduler().put("{swap}/consent", "").status() == 403
    expect scheduler().delete("{swap}/consent").status() == 403

    for _ in 0..2 {
      expect bo.put("{swap}/consent", "").json_at("needs_consent_from") == "[1]"
    }

    expect ann.put("{swap}/consent", "").json_at("consented") == "[1,2]"
    for _ in 0..2 {
      expect bo.delete("{swap}/consent").json_at("needs_consent_from") == "[2]"
    }

    // It doesn't carry over to another proposal, even with the same terms.
    expect try_propose(ann, [1, 2]).json_at("consented") == "[]"

    move_clock(day)
    expect bo.put("{swap}/consent", "").text_at("error") == "The proposal is expired."
    expect ann.delete("{swap}/consent").json_at("consented") == "[]"
  })
}

test "missing consents are listed once each, in the order of the cycle" {
  with_server(() => {
    (ann, _, _) = add_school()
    cycle = [publish(3, "02T09:00"), publish(1, "03T09:00"), publish(3, "04T09:00")]
    expect try_propose(ann, cycle).json_at("needs_consent_from") == "[3,1]"
  })
}

test "its proposer can cancel a proposal and the scheduler can reject it, and that's final" {
  with_server(() => {
    (ann, bo, cy) = add_school()
    swap = propose(ann, [publish(1, "02T09:00"), publish(2, "03T10:00")])
    expect bo.post("{swap}/cancel", "").status() == 403
      and cy.post("{swap}/cancel", "").status() == 404
    expect ann.post("{swap}/reject", "").status() == 403

    (client, verb, status) = each((ann, "cancel", "canceled"), (scheduler(), "reject", "rejected"))
    expect client.post("{swap}/{verb}", "").text_at("status") == status
    for late in [
      ann.post("{swap}/cancel", ""),
      scheduler().post("{swap}/reject", ""),
      bo.put("{swap}/consent", ""),
      bo.delete("{swap}/consent"),
    ] {
      expect late.status() == 409 and late.text_at("reasons.0.status") == status
    }
  })
}

const add_a_move: Sql = """
  insert into move select proposal_id, 2, 9, version, subject, teacher_id, class_id, room_id,
    day, starts_at, minutes, to_day, to_starts_at, to_room_id from move where position = 0
  """

test "the database itself keeps a proposal's terms and its decision" {
  with_server(() => {
    (ann, _, _) = add_school()
    swap = propose(ann, [publish(1, "02T09:00"), publish(2, "03T10:00")])
    _ = (ann.put("{swap}/consent", ""), ann.post("{swap}/cancel", ""))
    expect write_directly(["update move set to_room_id = 3"]).contains("room_changes_while_pending")
    expect write_directly(["delete from move where position = 1"]).contains("terms_are_kept")
    expect write_directly([add_a_move]).contains("terms_come_before_consent")
    expect write_directly(["update proposal set decision = 'rejected'"])
      .contains("decision_is_final")
  })
}

test "the database itself refuses to add to the terms, even before anyone consents" {
  with_server(() => {
    (ann, _, _) = add_school()
    _ = propose(ann, [publish(1, "02T09:00"), publish(2, "03T10:00")])
    expect write_directly([add_a_move]).contains("terms_are_written_at_once")

    // Nor can it come in with a room change, once there's a lesson 9 for it to move.
    for date in 10..17 { _ = publish(1, "{date}T09:00") }
    expect write_directly([change_a_room, next_version, add_a_move])
      .contains("terms_are_written_at_once")
    expect write_directly(["update move set to_room_id = 3", next_version, add_a_move])
      .contains("room_change_leaves_a_move_alone")
  })
}

const change_a_room: Sql = "update move set to_room_id = 3 where position = 0"
const next_version: Sql = "update proposal set version = version + 1"

test "the database itself lets only a move's room change, and only with no consent left" {
  with_server(() => {
    (ann, _, _) = add_school()
    cycle = [publish(1, "02T09:00"), publish(2, "03T10:00"), publish(3, "04T10:00")]
    (swap, _) = (propose(ann, cycle), propose(ann, cycle[..2]))
    changes: List<Sql> = [
      "proposal_id = 2",
      "position = 9",
      "lesson_id = 9",
      "version = 2",
      "subject = 'Art'",
      "teacher_id = 1",
      "class_id = 1",
      "room_id = 1",
      "day = '2027-03-09'",
      "starts_at = '2027-03-09'",
      "minutes = 59",
      "to_day = '2027-03-09'",
      "to_starts_at = '2027-03-09'",
    ]
    for change in changes {
      expect write_directly(["update move set {change} where position = 2"])
        .contains("only_the_room_changes")
    }

    _ = ann.put("{swap}/consent", "")
    expect write_directly([change_a_room]).contains("room_change_ends_consents")
    expect write_directly([change_a_room, next_version, "delete from consent"]) == "saved"
  })
}

test "the database itself never lets one version stand for two sets of rooms" {
  with_server(() => {
    (ann, _, _) = add_school()
    _ = propose(ann, [publish(1, "02T09:00"), publish(2, "03T10:00")])
    attempts: List<(List<Sql>, Text)> = [
      ([change_a_room], "version_follows_rooms"),
      ([change_a_room, "update proposal set version = version"], "version_rises_until_decided"),
      ([change_a_room, next_version], "saved"),
      (["update proposal set version = 1"], "version_rises_until_decided"),
    ]
    for (statements, rule) in attempts { expect write_directly(statements).contains(rule) }
  })
}

test "the database itself keeps the rooms of a proposal that isn't pending" {
  with_server(() => {
    (ann, _, _) = add_school()
    swap = propose(ann, [publish(1, "02T09:00"), publish(2, "03T10:00")])
    match each("canceled", "expired", "outdated") {
      "canceled" => _ = ann.post("{swap}/cancel", "")
      "expired" => move_clock(day)
      else => _ = scheduler().put("/lessons/2", lesson_json(2, "03T10:00", version: 1))
    }

    expect write_directly([change_a_room]).contains("room_changes_while_pending")
  })
}

test "the database itself keeps the consents that a proposal was decided on" {
  with_server(() => {
    (ann, bo, _) = add_school()
    cycle = [publish(1, "02T09:00"), publish(2, "03T10:00")]
    (swap, _) = (scene.agree([ann, bo], cycle), propose(ann, cycle))
    expect write_directly(["update consent set proposal_id = 2"]).contains("consent_never_changes")

    (client, verb) = each((scheduler(), "approve"), (scheduler(), "reject"), (ann, "cancel"))
    expect client.post("{swap}/{verb}", "").status() == 200
    attempts: List<(Sql, Text)> = [
      ("delete from consent where teacher_id = 2", "decision_keeps_its_consents"),
      ("update consent set teacher_id = 3 where teacher_id = 2", "consent_never_changes"),
      ("insert into consent values (1, 3)", "consent_comes_before_decision"),
      ("insert into consent values (2, 1)", "saved"),
      ("delete from consent where proposal_id = 2", "saved"),
    ]
    for (statement, rule) in attempts { expect write_directly([statement]).contains(rule) }
    expect ann.get(swap).json_at("consented") == "[1,2]"
  })
}

test "the database itself refuses to approve a proposal first, and give it terms afterward" {
  with_server(() => {
    (ann, _, _) = add_school()
    _ = propose(ann, [publish(1, "02T09:00"), publish(2, "03T10:00")])
    steps: List<Sql> = [
      "insert into proposal select 2, proposed_by, proposed_at, expires_at from proposal",
      "update proposal set decision = 'approved', decided_at = now() where id = 2",
      """
        insert into move select 2, position, lesson_id, version, subject, teacher_id, class_id,
          room_id, day, starts_at, minutes, to_day, to_starts_at, to_room_id from move
        """,
    ]
    for step in steps { _ = write_directly([step]) }
    expect column(ann.get("/proposals?status=approved"), "items", "id").is_empty()
  })
}
