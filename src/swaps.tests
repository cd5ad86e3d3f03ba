// Approving a swap, on the real server.
import server/scenarios { move_clock }
import ./scene {
  add_school, agree, approve, column, lesson_json, propose, publish, refused_for, scheduler, slots,
  status_of, studio, with_server,
}

with scenarios

test "a cycle of three takes effect whole, and once" {
  with_server(() => {
    (ann, bo, cy) = add_school()

    // They all teach one class, so no lesson could move by itself.
    cycle = [
      publish(1, "02T09:00"),
      publish(2, "02T10:00", class: 1),
      publish(3, "03T09:00", class: 1),
    ]
    swap = agree([ann, bo, cy], cycle)
    expect ann.get("{swap}/obstacles").body == `{"reasons":[]}`
    expect ann.post("{swap}/approve", "").status() == 403
      and approve("/proposals/9").status() == 404
    expect approve(swap).text_at("status") == "approved"
    expect slots() == ["02T10:00 in 2", "03T09:00 in 3", "02T09:00 in 1"]
    expect column(ann.get("/lessons?day=2027-03-03"), "items", "id") == ["2"]

    expect approve(swap).text_at("error") == "The proposal is approved."
    expect bo.delete("{swap}/consent").text_at("error") == "The proposal is approved."
    expect slots() == ["02T10:00 in 2", "03T09:00 in 3", "02T09:00 in 1"]
  })
}

test "a swap waits for every consent, including one that was withdrawn" {
  with_server(() => {
    (ann, bo, cy) = add_school()
    swap = propose(ann, [publish(1, "02T09:00"), publish(2, "03T10:00")])
    expect column(approve(swap), "reasons", "teacher_id") == ["1", "2"]
    _ = [ann.put("{swap}/consent", ""), bo.put("{swap}/consent", ""), bo.delete("{swap}/consent")]
    expect approve(swap).json_at("reasons") == `[{"kind":"consent_missing","teacher_id":2}]`
    expect cy.get("{swap}/obstacles").status() == 404
    expect slots() == ["02T09:00 in 1", "03T10:00 in 2"]

    _ = bo.put("{swap}/consent", "")
    expect approve(swap).status() == 200
  })
}

type Change =
  | teacher_busy
  | class_busy
  | room_taken
  | room_shrunk
  | class_grown
  | limit_cut
  | edited
  | canceled
  | too_late

test "a swap that was fine when it was agreed is refused for what has changed since" {
  with_server(() => {
    (ann, bo, _) = add_school()
    swap =
      agree([ann, bo], [publish(1, "02T09:00", minutes: 90), publish(2, "03T10:00", room: studio)])
    _ = publish(1, "03T15:00", minutes: 30)
    expect ann.get("{swap}/obstacles").json_at("reasons") == "[]"

    (change, expected) = match each(Change.all) {
      :teacher_busy => (
        scheduler()
          .put("/lessons/3", lesson_json(1, "03T11:15", minutes: 30, class: 3, version: 1)),
        "Lessons 1 and 3 would need teacher 1 at the same time.",
      )
      :class_busy => (
        scene.try_publish(3, "03T10:00", class: 1, room: 1),
        "Lessons 1 and 4 would need class 1 at the same time.",
      )
      :room_taken => (
        scene.try_publish(3, "03T11:00", room: studio),
        "Lessons 1 and 4 would need room 4 at the same time.",
      )
      :room_shrunk => {
        _ = scheduler().patch("/classes/2", `{"students":10}`)
        (
          scheduler().patch("/rooms/4", `{"capacity":19}`),
          "Lesson 1 would put 20 students in room 4, which holds 19.",
        )
      }
      :class_grown => (
        scheduler().patch("/classes/1", `{"students":21}`),
        "Lesson 1 would put 21 students in room 4, which holds 20.",
      )
      :limit_cut => (
        scheduler().patch("/teachers/1", `{"daily_minutes":119}`),
        "Teacher 1 would teach 120 minutes on 2027-03-03, over their limit of 119.",
      )
      :edited => (
        scheduler().put("/lessons/2", lesson_json(3, "03T10:00", version: 1)),
        "Lesson 2 has been changed or canceled since the proposal.",
      )
      :canceled => (
        scheduler().delete("/lessons/1"),
        "Lesson 1 has been changed or canceled since the proposal.",
      )
      :too_late => {
        move_clock(24h)
        (scheduler().get(swap), "The proposal is expired.")
      }
    }

    expect change.status() < 300
    before = slots()
    refused = approve(swap)
    expect refused.status() == 409 and refused.text_at("error") == expected
    expect ann.get("{swap}/obstacles").json_at("reasons") == refused.json_at("reasons")
    expect slots() == before
  })
}

test "a swap that was impossible when it was proposed is approved once there's room" {
  with_server(() => {
    (ann, bo, _) = add_school()
    in_the_way = publish(1, "03T10:00")
    swap = agree([ann, bo], [publish(1, "02T09:00"), publish(2, "03T10:00")])
    expect refused_for(approve(swap)) == ["double_booked", "double_booked"]
    expect status_of(swap) == "pending"
    _ = scheduler().delete("/lessons/{in_the_way}")
    expect approve(swap).status() == 200
  })
}

test "an old consent doesn't come back when a swap is undone" {
  with_server(() => {
    (ann, bo, _) = add_school()
    cycle = [publish(1, "02T09:00"), publish(2, "03T10:00")]
    old_swap = agree([ann, bo], cycle)
    for _ in 0..2 { expect approve(agree([ann, bo], cycle)).status() == 200 }
    expect slots() == ["02T09:00 in 1", "03T10:00 in 2"]
    expect refused_for(approve(old_swap)) == ["lesson_changed", "lesson_changed"]
  })
}
