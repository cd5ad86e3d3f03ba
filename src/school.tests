import server/scenarios { anonymous }
import ./scene { scheduler, with_server, with_token }

with scenarios

test "only the scheduler adds a teacher" {
  with_server(() => {
    ann = `{"name":"Ann","daily_minutes":240}`
    expect anonymous().post("/teachers", ann).status() == 401
    expect with_token("stranger", "a guess at the token").post("/teachers", ann).status() == 401
    expect scheduler().post("/teachers", ann).body == `{"id":1,"name":"Ann","daily_minutes":240}`
  })
}

test "a teacher needs a name, and a limit that fits in a day" {
  with_server(() => {
    for body in [
      `{"name":" ","daily_minutes":240}`,
      `{"name":"Ann"}`,
      `{"name":"Ann","daily_minutes":-1}`,
      `{"name":"Ann","daily_minutes":1441}`,
    ] {
      expect scheduler().post("/teachers", body).status() == 400
    }
  })
}
