import tasks
import server/scenarios { Reply, anonymous, move_clock, wait }
import ./samples { march }
import ./scene {
  add_school_with_lessons, approve, column, publish, record_absence, scheduler, slots, with_server,
}

with scenarios

const the_days: Str = "from=2027-03-08&to=2027-03-09"
const the_search = "/lessons/1/swaps?{the_days}"

// Each cycle by its lessons' ids, as in "1 3 2".
fn cycles(reply: Reply) -> List<Text> {
  List.filled_by(
    reply.int_at("items.size"),
    at => column(reply, "items.{at}.cycle", "lesson_id").join(" "),
  )
}

test "a search gives pairs and then cycles of three, in their own rooms or their slots'" {
  with_server(() => {
    (ann, _, _) = add_school_with_lessons()
    found = ann.get(the_search)
    expect cycles(found) == ["1 2", "1 3", "1 2 3", "1 3 2"]
    expect found.json_at("items.0.cycle")
      == `[{"lesson_id":1,"room_id":1},{"lesson_id":2,"room_id":2}]`
    expect column(ann.get("{the_search}&rooms=slot"), "items.0.cycle", "room_id") == ["2", "1"]
    expect cycles(ann.get("/lessons/1/swaps?from=2027-03-09&to=2027-03-09")) == ["1 3"]
    expect cycles(ann.get("/lessons/1/swaps?from=2027-03-10&to=2027-03-10")).is_empty()
    expect ann.get("/lessons/1/swaps?from=0001-01-01&to=9999-12-31").body == found.body
  })
}

test "a teacher who's away finds a swap, and it's approved as it came" {
  with_server(() => {
    (ann, bo, cy) = add_school_with_lessons()
    _ = record_absence(ann, 1, "08T09:00", "08T11:00")
    found = ann.get(the_search)
    expect cycles(found) == ["1 3", "1 3 2"]
    proposed = ann.post("/proposals", scene.proposal_json(found.json_at("items.1.cycle")))
    expect proposed.json_at("moves") == found.json_at("items.1.moves")
    for teacher in [ann, bo, cy] { _ = teacher.put("/proposals/1/consent", "") }
    expect ann.get(the_search).body == found.body  // A pending proposal makes no difference.
    expect approve("/proposals/1").status() == 200
    expect slots() == ["09T09:00 in 1", "08T09:00 in 2", "08T10:00 in 3"]
    expect ann.get("/teachers/1/absences").json_at("items.0.lesson_ids") == "[]"
  })
}

test "a search heeds other classes' lessons, and teachers' limits" {
  with_server(() => {
    (ann, _, _) = add_school_with_lessons()
    _ = [publish(2, "09T09:00"), publish(3, "08T10:00", class: 2, room: 1)]
    expect cycles(ann.get(the_search)) == ["1 3"]
    expect cycles(ann.get("{the_search}&rooms=slot")) == ["1 2", "1 3"]
    _ = scheduler().patch("/teachers/3", `{"daily_minutes":60}`)
    expect cycles(ann.get(the_search)).is_empty()
    expect cycles(ann.get("{the_search}&rooms=slot")) == ["1 2"]
  })
}

test "a search heeds a lesson outside its days, to the minute" {
  with_server(() => {
    (ann, _, _) = scene.add_school()
    _ = scheduler().patch("/teachers/3", `{"daily_minutes":1440}`)
    _ = [publish(1, "20T09:00", minutes: 120), publish(2, "08T23:00", minutes: 1, class: 1)]
    (when, count) = each(("07T23:00", 1), ("07T23:01", 0), ("09T00:59", 0), ("09T01:00", 1))
    _ = publish(3, when, minutes: 1440, room: 1)
    expect cycles(ann.get("/lessons/1/swaps?from=2027-03-08&to=2027-03-08")).size == count
  })
}

test "a search is for the lesson's teacher and the scheduler, and needs a good query" {
  with_server(() => {
    (ann, bo, _) = add_school_with_lessons()
    expect anonymous().get(the_search).status() == 401
    expect bo.get(the_search).status() == 403
    expect scheduler().get(the_search).body == ann.get(the_search).body
    expect ann.get("/lessons/99/swaps?{the_days}").status() == 404
    for query in [
      "from=2027-03-08",
      "to=2027-03-08",
      "from=2027-03-09&to=2027-03-08",
      "from=2027-02-30&to=2027-03-08",
      "from=0000-01-01&to=2027-03-08",
      "from=2027-03-08&to=2027-03-09&rooms=any",
      "from=2027-03-08&to=2027-03-09&rooms=",
    ] {
      expect ann.get("/lessons/1/swaps?{query}").status() == 400
    }
  })
}

test "a search is refused for its lesson before its query" {
  scene.with_trade((ann, bo, _) => {
    _ = publish(1, "2026-06-01T10:00:00Z", 120, room: scene.studio)
    for bad in ["limit=0", "after=junk", "x=1"] {
      search = "swaps?from=2030-03-04&to=2030-03-04&{bad}"
      expect scheduler().get("/lessons/99/{search}").status() == 404
      expect bo.get("/lessons/1/{search}").status() == 403
      started = ann.get("/lessons/3/{search}")
      expect started.status() == 409 and started.text_at("code") == "lesson_started"
      expect ann.get("/lessons/1/{search}").status() == 400
    }
  })
}

test "a lesson that has started isn't swapped, but counts toward a range's 100" {
  with_server(() => {
    (ann, bo, _) = add_school_with_lessons()
    _ = publish(2, "02T09:00", class: 1)
    move_clock(march("02T09:00") - Clock.now())
    started = bo.get("/lessons/4/swaps?{the_days}")
    expect started.status() == 409 and started.text_at("code") == "lesson_started"

    all_month = "/lessons/1/swaps?from=2027-03-02&to=2027-03-31"
    expect cycles(ann.get(all_month)) == ["1 2", "1 3", "1 2 3", "1 3 2"]
    for n in 0..96 { _ = publish(1, "{10 + n / 8}T{10 + n % 8}:00", minutes: 1) }
    expect ann.get(all_month).status() == 200
    _ = publish(1, "31T09:00")
    too_wide = ann.get(all_month)
    expect too_wide.status() == 400 and too_wide.text_at("code") == "range_too_wide"
  })
}

test "a search takes no turn among the writes" {
  with_server(() => {
    (ann, _, _) = add_school_with_lessons()
    released = Clock.now() + 600ms
    _ = tasks.all(
      () => scene.hold_up_writes(600ms),
      () => {
        wait(100ms)
        expect ann.get(the_search).status() == 200 and Clock.now() < released
      },
    )
  })
}

test "pages give each swap once, even if an earlier one has gone" {
  with_server(() => {
    (ann, _, _) = add_school_with_lessons()
    first = ann.get("{the_search}&limit=3")
    expect cycles(first) == ["1 2", "1 3", "1 2 3"]
    rest = "{the_search}&limit=3&after={first.text_at("next")}"
    expect cycles(ann.get(rest)) == ["1 3 2"]
    expect ann.get("{the_search}&limit=4").body == ann.get(the_search).body
    expect ann.get("{the_search}&after=nonsense").status() == 400
    _ = record_absence(ann, 1, "08T09:00", "08T11:00")
    expect cycles(ann.get(rest)) == ["1 3 2"]
  })
}
