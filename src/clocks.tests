// A copy of the server whose clock differs from the database's.
import tasks
import server/scenarios { move_clock, wait }
import ./samples
import ./scene {
  add_school, agree, hold_up_writes, publish, scheduler, slots, start_copy, try_propose,
  with_server,
}

with scenarios

test "a server whose clock is slow refuses an expired swap, and says why" {
  with_server(() => {
    (ann, bo, _) = add_school()
    swap = agree([ann, bo], [publish(1, "02T09:00"), publish(2, "03T10:00")])
    start_copy(-5m)
    move_clock(24h + 1m)

    expired: Str = `[{"kind":"not_pending","status":"expired"}]`
    expect scheduler().with_host("copy").post("{swap}/approve", "").json_at("reasons") == expired
    expect ann.with_host("copy").get("{swap}/obstacles").json_at("reasons") == expired
  })
}

test "a server whose clock is slow doesn't move a lesson that started while it waited its turn" {
  with_server(() => {
    (ann, bo, _) = add_school()
    swap = agree([ann, bo], [publish(1, "02T09:00"), publish(2, "03T10:00")])
    start_copy(-5m)
    move_clock(samples.march("02T09:00") - 400ms - Clock.now())
    (_, late) = tasks.all(
      () => hold_up_writes(600ms),
      () => {
        wait(100ms)
        scheduler().with_host("copy").post("{swap}/approve", "")
      },
    )

    expect late.status() == 409
    expect slots() == ["02T09:00 in 1", "03T10:00 in 2"]
  })
}

test "every route goes by the database's time, however wrong the server's clock is" {
  with_server(() => {
    (ann, bo, _) = add_school()
    _ = [publish(1, "20T09:00"), publish(2, "21T09:00"), publish(2, "01T09:00")]
    start_copy(each(-1, 1) * 24h * 30)
    [ann_there, bo_there, scheduler_there] =
      [ann, bo, scheduler()].map(client => client.with_host("copy")) else panic("there are three")

    expect try_propose(ann_there, [1, 3]).text_at("code") == "lesson_started"
    made = try_propose(ann_there, [1, 2])
    expect made.text_at("expires_at").starts_with("2027-03-08T09:00")
    expect scene.give_room(scheduler_there, "/proposals/1", 1, 3).text_at("status") == "pending"
    for teacher in [ann_there, bo_there] {
      expect teacher.get("/proposals/1").text_at("status") == "pending"
      expect teacher.delete("/proposals/1/consent").text_at("status") == "pending"
      expect teacher.put("/proposals/1/consent", "").text_at("status") == "pending"
    }

    for path in ["/proposals", "/proposals/1", "/proposals/1/obstacles", "/competition"] {
      expect scheduler_there.get(path).body == scheduler().get(path).body
    }

    (client, verb) =
      each((ann_there, "cancel"), (scheduler_there, "reject"), (scheduler_there, "approve"))
    expect client.post("/proposals/1/{verb}", "").text_at("decided_at").starts_with("2027-03-01T09")
  })
}
