// A copy of the server whose clock differs from the database's.
import tasks
import server/scenarios { move_clock, wait }
import ./samples
import ./scene {
  add_school, agree, hold_up_writes, publish, scheduler, slots, start_copy, with_server,
}

with scenarios

test "a server whose clock is slow refuses an expired swap, and says why" {
  with_server(() => {
    (ann, bo, _) = add_school()
    swap = agree([ann, bo], [publish(1, "02T09:00"), publish(2, "03T10:00")])
    start_copy(-5m)
    move_clock(24h + 1m)

    expired: Str = `[{"kind":"not_pending","status":"expired"}]`
    expect scheduler().with_host("copy").post("{swap}/approve", "").json_at("reasons") == expired
    expect ann.with_host("copy").get("{swap}/obstacles").json_at("reasons") == expired
  })
}

test "a server whose clock is slow doesn't move a lesson that started while it waited its turn" {
  with_server(() => {
    (ann, bo, _) = add_school()
    swap = agree([ann, bo], [publish(1, "02T09:00"), publish(2, "03T10:00")])
    start_copy(-5m)
    move_clock(samples.march("02T09:00") - 400ms - Clock.now())
    (_, late) = tasks.all(
      () => hold_up_writes(600ms),
      () => {
        wait(100ms)
        scheduler().with_host("copy").post("{swap}/approve", "")
      },
    )

    expect late.status() == 409
    expect slots() == ["02T09:00 in 1", "03T10:00 in 2"]
  })
}
