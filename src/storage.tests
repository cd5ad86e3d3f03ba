// How much one teacher can make the server keep. A write that has an Idempotency-Key saves its
// reply for a day, even if it changes nothing else.
import server/scenarios { TestClient }
import server/test_db
import ./scene { add_school, propose, publish, scheduler, try_propose, with_server, with_token }

with scenarios

fn with_key(teacher: TestClient, n: Int) -> TestClient {
  teacher.with_header("idempotency-key", "key {n}")
}

test "a teacher can send 1,000 writes with a key in a day" {
  set_time_limit(5m)
  with_server(() => {
    (ann, bo, _) = add_school()
    consent = "{propose(ann, [publish(1, "20T09:00"), publish(2, "21T09:00")])}/consent"
    for n in 0..1000 { expect with_key(ann, n).put(consent, "").status() == 200 }
    refused = with_key(ann, 1000).put(consent, "")
    expect refused.status() == 429 and refused.text_at("error").ends_with("Send this without one.")

    expect scene.try_record_absence(with_key(ann, 1001), 1, "02T09:00", "02T10:00").status() == 429
    absence = scene.record_absence(ann, 1, "02T09:00", "02T10:00")
    expect with_key(ann, 1002).delete(absence).status() == 429
    expect scene.give_room(with_key(ann, 1003), "/proposals/1", 1, 3).status() == 429

    // That holds up nobody else, and Ann can still withdraw.
    expect with_key(bo, 0).put(consent, "").status() == 200
    expect ann.delete(consent).json_at("consented") == "[2]"

    token = scheduler().post("/teachers/1/token", "").text_at("token")
    expect with_key(with_token("Ann", token), 1000).put(consent, "").json_at("consented") == "[1,2]"
  })
}

// The number of rows in each table, including the library's and any that's added later.
fn table_sizes() -> List<List<Text?>> {
  test_db.rows("""
    select tablename, (xpath('//count/text()',
      query_to_xml(format('select count(*) from %I', tablename), true, false, '')))[1]::text
    from pg_tables where schemaname = 'public' order by tablename
    """)
}

// Sends each kind of write that a teacher has. The first proposal stays pending.
fn write_everything(client: fn(Int) -> TestClient, round: Int) {
  _ = try_propose(client(7 * round), [1, 2])
  _ = client(7 * round + 1).put("/proposals/1/consent", "")
  _ = client(7 * round + 2).delete("/proposals/1/consent")
  _ = client(7 * round + 3).post("/proposals/{round + 2}/cancel", "")
  _ = scene.give_room(client(7 * round + 6), "/proposals/1", 1, round % 3 + 1)
  absence = scene.try_record_absence(client(7 * round + 4), 1, "02T09:00", "02T10:00")
  if absence.status() == 201 {
    _ = client(7 * round + 5).delete("/teachers/1/absences/{absence.int_at("id")}")
  }
}

test "however long a teacher keeps writing, every table stops growing" {
  set_time_limit(5m)
  with_server(() => {
    (ann, _, _) = add_school()
    _ = propose(ann, [publish(1, "20T09:00"), publish(2, "21T09:00")])
    for round in 0..250 { write_everything(n => with_key(ann, n), round) }

    before = table_sizes()
    for round in 250..255 {
      write_everything(n => with_key(ann, n), round)
      write_everything(_ => ann, round)
    }

    expect table_sizes() == before
  })
}
