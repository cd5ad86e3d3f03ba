import server/scenarios { Reply, move_clock }
import ./scene { add_school, agree, approve, column, propose, publish, scheduler, with_server }

with scenarios

// The contests of the report's item at this position, as in "room 2 same_time [3]".
fn contests_at(reply: Reply, item: Int) -> List<Text> {
  List.filled_by(reply.int_at("items.{item}.contests.size"), at => {
    path = "items.{item}.contests.{at}"
    words = ["resource", "id", "cause"].map(field => reply.text_at("{path}.{field}"))
    "{words.join(" ")} {reply.json_at("{path}.proposal_ids")}"
  })
}

test "the scheduler sees what each pending swap competes for, and whose consent it needs" {
  with_server(() => {
    (ann, bo, cy) = add_school()
    _ = [publish(1, "02T09:00"), publish(2, "03T09:00"), publish(3, "04T09:00")]
    _ = agree([ann], [1, 2])
    _ = agree([cy, bo], [3, 2])
    _ = propose(ann, [publish(1, "10T09:00"), publish(2, "11T09:00")])
    expect ann.get("/competition").status() == 403

    reply = scheduler().get("/competition")
    expect column(reply, "items", "proposal_id") == ["1", "2", "3"]
    expect [0, 1, 2].map(at => reply.json_at("items.{at}.needs_consent_from"))
      == ["[2]", "[]", "[1,2]"]
    expect contests_at(reply, 0)
      == ["teacher 2 same_lesson [2]", "class 2 same_lesson [2]", "room 2 same_time [2]"]
    expect contests_at(reply, 1)
      == ["teacher 2 same_lesson [1]", "class 2 same_lesson [1]", "room 2 same_time [1]"]
    expect contests_at(reply, 2).is_empty()

    // A rival on another page still counts.
    first = scheduler().get("/competition?limit=1")
    expect contests_at(first, 0) == contests_at(reply, 0)
    expect column(
      scheduler().get("/competition?after={first.text_at("next")}"),
      "items",
      "proposal_id",
    ) == ["2", "3"]
  })
}

test "swaps with no lesson in common compete for a time, or for a teacher's day" {
  with_server(() => {
    (ann, _, _) = add_school()
    mine = publish(1, "03T09:00")
    _ = propose(ann, [publish(1, "02T09:00"), publish(2, "04T09:00")])
    _ = propose(ann, [mine, publish(3, "04T09:59")])
    _ = propose(ann, [mine, publish(2, "04T10:00")])
    expect contests_at(scheduler().get("/competition"), 0)
      == ["teacher 1 same_time [2]", "teacher 1 same_day [2,3]", "class 1 same_time [2]"]
  })
}

test "a swap that's decided, outdated or expired doesn't compete" {
  with_server(() => {
    (ann, bo, _) = add_school()
    mine = publish(1, "20T09:00")
    theirs = ["21", "22", "23", "02"].map(date => publish(2, "{date}T09:00"))
    swaps = theirs.map(id => propose(ann, [mine, id]))
    expect contests_at(scheduler().get("/competition"), 0)[0] == "teacher 1 same_lesson [2,3,4]"

    _ = ann.post("{swaps[1]}/cancel", "")
    expect approve(agree([bo], [theirs[2], publish(2, "24T09:00")])).status() == 200
    move_clock(24h)
    reply = scheduler().get("/competition")
    expect column(reply, "items", "proposal_id") == ["1"] and contests_at(reply, 0).is_empty()
  })
}
