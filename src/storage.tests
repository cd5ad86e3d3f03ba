// How much one teacher can make the server keep. A write that has an Idempotency-Key saves its
// reply for a day, even if it changes nothing else.
import server/scenarios { TestClient }
import ./scene { add_school, propose, publish, with_server }

with scenarios

fn with_key(teacher: TestClient, n: Int) -> TestClient {
  teacher.with_header("idempotency-key", "key {n}")
}

test "a teacher can send 1,000 writes with a key in a day" {
  set_time_limit(5m)
  with_server(() => {
    (ann, _, _) = add_school()
    consent = "{propose(ann, [publish(1, "20T09:00"), publish(2, "21T09:00")])}/consent"
    for n in 0..1000 { expect with_key(ann, n).put(consent, "").status() == 200 }
    expect with_key(ann, 1000).put(consent, "").status() == 429
  })
}
