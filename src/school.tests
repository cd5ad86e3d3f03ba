import server/scenarios { anonymous, move_clock }
import ./scene { scheduler, with_server, with_token }

with scenarios

test "only the scheduler adds a teacher" {
  with_server(() => {
    ann = `{"name":"Ann","daily_minutes":240}`
    expect anonymous().post("/teachers", ann).status() == 401
    expect with_token("stranger", "a guess at the token").post("/teachers", ann).status() == 401
    expect scheduler().post("/teachers", ann).body == `{"id":1,"name":"Ann","daily_minutes":240}`
  })
}

test "a teacher needs a name, and a limit that fits in a day" {
  with_server(() => {
    for body in [
      `{"name":" ","daily_minutes":240}`,
      `{"name":"Ann"}`,
      `{"name":"Ann","daily_minutes":-1}`,
      `{"name":"Ann","daily_minutes":1441}`,
    ] {
      expect scheduler().post("/teachers", body).status() == 400
    }
  })
}

test "only the scheduler hands out tokens, and a new token ends the last one" {
  with_server(() => {
    ann = scene.add_teacher("Ann")
    expect ann.client.get("/teachers").json_at("items.0")
      == `{"id":1,"name":"Ann","daily_minutes":300}`
    expect ann.client.post("/teachers/{ann.id}/token", "").status() == 403
    expect scheduler().post("/teachers/99/token", "").status() == 404
    expect scheduler().post("/teachers/{ann.id}/token", "").status() == 201
    expect ann.client.get("/teachers").status() == 401
  })
}

test "a token is new even if its request repeats a key" {
  scene.with_trade((_, _, _) => {
    retrying = scheduler().with_header("idempotency-key", "a")
    replies = [retrying.post("/teachers/3/token", ""), retrying.post("/teachers/3/token", "")]
    expect replies.all(reply => reply.status() == 201)
    tokens = replies.map(reply => reply.text_at("token"))
    expect tokens[0] != tokens[1]
    expect tokens.map(token => with_token("Cy", token).get("/rooms").status()) == [401, 200]
  })
}

test "teachers see the classes and rooms that the scheduler adds" {
  with_server(() => {
    ann = scene.add_teacher("Ann")
    for (path, body, listed) in [
      ("/classes", `{"name":"7A","students":25}`, `[{"id":1,"name":"7A","students":25}]`),
      ("/rooms", `{"name":"Lab","capacity":18}`, `[{"id":1,"name":"Lab","capacity":18}]`),
    ] {
      expect ann.client.post(path, body).status() == 403
      expect scheduler().post(path, body).status() == 201
      expect scheduler().post(path, body).text_at("code") == "name_taken"
      expect ann.client.get(path).json_at("items") == listed
      expect anonymous().get(path).status() == 401
    }
  })
}

test "a limit can be tightened up to what's published, and past it once that's over" {
  with_server(() => {
    (ann, _, _) = scene.add_school()
    _ = [scene.publish(1, "02T09:00"), scene.publish(1, "02T14:00", minutes: 30)]
    (path, field, tightest, too_tight) = each(
      ("/teachers", "daily_minutes", 90, 89),
      ("/classes", "students", 30, 31),
      ("/rooms", "capacity", 20, 19),
    )
    (allowed, refused) =
      (json.object().put(field, tightest).finish(), json.object().put(field, too_tight).finish())
    expect ann.patch("{path}/1", allowed).status() == 403
    expect scheduler().patch("{path}/9", allowed).status() == 404
    expect scheduler().patch("{path}/1", allowed).int_at(field) == tightest

    move_clock(29h + 28m)  // The last lesson has about two minutes to go.
    reply = scheduler().patch("{path}/1", refused)
    expect reply.status() == 409 and reply.text_at("error").contains("Move or cancel")
    expect ann.get(path).int_at("items.0.{field}") == tightest

    move_clock(2m)
    expect scheduler().patch("{path}/1", refused).int_at(field) == too_tight
  })
}
