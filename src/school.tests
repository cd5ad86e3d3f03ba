import server/scenarios { anonymous }
import ./scene { scheduler, with_server, with_token }

with scenarios

test "only the scheduler adds a teacher" {
  with_server(() => {
    ann = `{"name":"Ann","daily_minutes":240}`
    expect anonymous().post("/teachers", ann).status() == 401
    expect with_token("stranger", "a guess at the token").post("/teachers", ann).status() == 401
    expect scheduler().post("/teachers", ann).body == `{"id":1,"name":"Ann","daily_minutes":240}`
  })
}

test "a teacher needs a name, and a limit that fits in a day" {
  with_server(() => {
    for body in [
      `{"name":" ","daily_minutes":240}`,
      `{"name":"Ann"}`,
      `{"name":"Ann","daily_minutes":-1}`,
      `{"name":"Ann","daily_minutes":1441}`,
    ] {
      expect scheduler().post("/teachers", body).status() == 400
    }
  })
}

test "only the scheduler hands out tokens, and a new token ends the last one" {
  with_server(() => {
    ann = scene.add_teacher("Ann")
    expect ann.client.get("/teachers").json_at("items.0")
      == `{"id":1,"name":"Ann","daily_minutes":300}`
    expect ann.client.post("/teachers/{ann.id}/token", "").status() == 403
    expect scheduler().post("/teachers/99/token", "").status() == 404
    expect scheduler().post("/teachers/{ann.id}/token", "").status() == 201
    expect ann.client.get("/teachers").status() == 401
  })
}

test "teachers see the classes and rooms that the scheduler adds" {
  with_server(() => {
    ann = scene.add_teacher("Ann")
    for (path, body, listed) in [
      ("/classes", `{"name":"7A","students":25}`, `[{"id":1,"name":"7A","students":25}]`),
      ("/rooms", `{"name":"Lab","capacity":18}`, `[{"id":1,"name":"Lab","capacity":18}]`),
    ] {
      expect ann.client.post(path, body).status() == 403
      expect scheduler().post(path, body).status() == 201
      expect scheduler().post(path, body).text_at("code") == "name_taken"
      expect ann.client.get(path).json_at("items") == listed
      expect anonymous().get(path).status() == 401
    }
  })
}
