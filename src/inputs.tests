// Requests that have something which their route doesn't take.
import json
import url
import server/scenarios { Reply, TestClient, anonymous }
import server/test_db
import ./scene { lesson_json, scheduler, with_trade }

with scenarios

test "a no isn't taken for a consent, an approval or a cancellation" {
  with_trade((ann, bo, cy) => {
    published = ann.get("/lessons")
    for body in [`{"consent": false}`, "[]", "no"] {
      expect bo.put("/proposals/1/consent", body).status() == 400
      expect cy.put("/proposals/1/consent", body).status() == 404
    }

    expect ann.get("/proposals/1").json_at("consented") == "[]"
    expect ann.put("/proposals/1/consent", "").status() == 200
    expect bo.put("/proposals/1/consent", `{}`).status() == 200

    expect scheduler().post("/proposals/1/approve", `{"approve": false}`).status() == 400
    expect scheduler().call("DELETE", "/lessons/1", `{"version": 1}`).status() == 400
    expect ann.get("/lessons").body == published.body
    expect scheduler().post("/proposals/1/approve", "").status() == 200
  })
}

test "a misspelled filter doesn't list everything, and a stray parameter doesn't do anything" {
  with_trade((ann, bo, cy) => {
    for (reply, name) in [
      (ann.get("/lessons?date=2030-03-05"), "date"),
      (ann.get("/proposals?state=approved"), "state"),
      (ann.get("/rooms?x=1"), "x"),
      (ann.get("/lessons/1/swaps?from=2030-03-04&to=2030-03-04&room=slot"), "room"),
      (ann.get("/lessons/1/swaps?form=2030-03-04&to=2030-03-04"), "form"),
      (bo.put("/proposals/1/consent?version=1", ""), "version"),
      (scheduler().delete("/lessons/1?version=1"), "version"),
    ] {
      expect reply.status() == 400 and reply.text_at("field") == name
    }

    expect ann.get("/proposals/1").json_at("consented") == "[]"
    listed = ann.get("/lessons?day=2030-03-04&teacher_id=1&limit=1")
    expect scene.column(listed, "items", "id") == ["1"]
    expect cy.get("/proposals/1?x=1").status() == 404
  })
}

test "a stray input comes after the 403 for other teachers' lessons, and before an unknown id" {
  with_trade((ann, _, cy) => {
    for (query, body, field) in [
      ("", `{"cycle":[{"lesson_id":1},{"lesson_id":2}],"note":"hi"}`, "note"),
      ("", `{"cycle":[{"lesson_id":1,"room":3},{"lesson_id":2}]}`, "cycle[0].room"),
      ("?x=1", `{"cycle":[{"lesson_id":1},{"lesson_id":2}]}`, "x"),
    ] {
      (own, others) = (ann.post("/proposals{query}", body), cy.post("/proposals{query}", body))
      expect own.status() == 400 and own.text_at("field") == field
      expect others.status() == 403 and others.text_at("code") == "not_your_lesson"
    }

    // A cycle with a mistake in it gets 400, whoever sends it.
    for (body, field) in [
      (`{"cycle":[{"lesson_id":1},{"lesson_id":99}]}`, "cycle[1].lesson_id"),
      (`{"cycle":[{"lesson_id":1},{"lesson_id":99}],"note":"hi"}`, "note"),
      (`{"cycle":[{"lesson_id":1},{"lesson_id":2,"room_id":99}]}`, "cycle[1].room_id"),
      (`{"cycle":[{"lesson_id":1},{"lesson_id":2,"room_id":99}],"note":"hi"}`, "note"),
      (`{"cycle":[{"lesson_id":1},{"lesson_id":1}],"note":"hi"}`, "note"),
    ] {
      for teacher in [ann, cy] {
        reply = teacher.post("/proposals", body)
        expect reply.status() == 400 and reply.text_at("field") == field
      }
    }

    expect scheduler().get("/proposals").int_at("items.size") == 1
  })
}

// ## Every route

// A request that works, and that has every field and parameter that its route takes.
data Sample {
  route: Text,
  ids: List<Int>,  // These go in the route's path.
  by: TestClient,
  denied: List<TestClient>,  // They'd get a 403 or a 404 for it.
  body: Text,
  query: Text,
}

fn Sample.new(
  route: Str,
  ids: [Int],
  by: TestClient,
  denied: [TestClient],
  body: Str = `{}`,
  query: Str = "",
) -> Sample {
  Sample { route, ids, by, denied, body, query }
}

fn Sample.method(self) -> Str { @route.cut(' ').0 }

fn Sample.send(self) -> Reply {
  var path: Text = @route.trim_prefix("{@method()} ")
  for at, name in @route.split('/').filter(part => part.starts_with(":")) {
    path = path.replace(name, "{@ids[at]}")
  }

  @by.call(@method(), "{path}?{@query}", @body)
}

fn Sample.fields(self) -> List<Text> { json.decode<Map<Text, json.RawJson>>(@body).keys() }

fn Sample.parameters(self) -> List<Text> { url.parse_query(@query).map(param => param.name) }

// Tries each route in turn, and then sends its sample, which later ones may need.
fn for_each_route(try_it: fn(Sample, [Sample])) {
  with_trade((ann, bo, cy) => {
    trade = scene.proposal_json(scene.cycle_json([1, 2], [scene.lab, scene.gym]))
    for _ in 0..2 { _ = ann.post("/proposals", trade) }
    _ = ann.put("/proposals/1/consent", "")
    _ = scene.publish(1, "2026-06-01T10:00:00Z")
    (boss, lesson) = (scheduler(), lesson_json(1, "2030-03-05T09:00:00Z"))
    edited = lesson_json(1, "2030-03-05T10:00:00Z", version: 1)
    absence = scene.absence_json("2030-03-06T09:00:00Z", "2030-03-06T10:00:00Z")
    paging = "limit=1&after="
    lessons = "day=2030-03-04&teacher_id=1&class_id=1&room_id=1&{paging}"
    search = "from=2030-03-04&to=2030-03-04&rooms=own&{paging}"
    samples = [
      Sample("GET /teachers", [], ann, [], query: paging),
      Sample("POST /teachers", [], boss, [ann], `{"name":"Di","daily_minutes":60}`),
      Sample("PATCH /teachers/:id", [4], boss, [ann], `{"daily_minutes":90}`),
      Sample("POST /teachers/:id/token", [4], boss, [ann]),
      Sample("GET /classes", [], ann, [], query: paging),
      Sample("POST /classes", [], boss, [ann], `{"name":"8A","students":20}`),
      Sample("PATCH /classes/:id", [4], boss, [ann], `{"students":21}`),
      Sample("GET /rooms", [], ann, [], query: paging),
      Sample("POST /rooms", [], boss, [ann], `{"name":"Shed","capacity":5}`),
      Sample("PATCH /rooms/:id", [5], boss, [ann], `{"capacity":6}`),
      Sample("POST /teachers/:id/absences", [1], ann, [bo], absence),
      Sample("GET /teachers/:id/absences", [1], ann, [bo], query: paging),
      Sample("DELETE /teachers/:id/absences/:absence_id", [1, 1], ann, [bo]),
      Sample("GET /lessons", [], ann, [], query: lessons),
      Sample("GET /lessons/:id", [1], ann, []),
      Sample("POST /lessons", [], boss, [ann], lesson),
      Sample("PUT /lessons/:id", [4], boss, [ann], edited),
      Sample("DELETE /lessons/:id", [4], boss, [ann]),
      Sample("GET /lessons/:id/swaps", [1], ann, [bo], query: search),
      Sample("GET /competition", [], boss, [ann], query: paging),
      Sample("GET /proposals", [], ann, [], query: "status=pending&{paging}"),
      Sample("POST /proposals", [], ann, [boss, cy], trade),
      Sample("PATCH /proposals/:id/moves/:lesson_id", [2, 1], ann, [bo, cy], `{"room_id":3}`),
      Sample("HEAD /proposals/:id", [2], bo, [cy]),
      Sample("GET /proposals/:id", [2], bo, [cy]),
      Sample("GET /proposals/:id/obstacles", [2], bo, [cy]),
      Sample("POST /proposals/:id/cancel", [2], ann, [boss, bo, cy]),
      Sample("POST /proposals/:id/reject", [3], boss, [ann, cy]),
      Sample("PUT /proposals/:id/consent", [1], bo, [boss, cy], `{"version":1}`),
      Sample("POST /proposals/:id/approve", [1], boss, [ann, cy], `{"version":1}`),
      Sample("DELETE /proposals/:id/consent", [4], bo, [boss, cy]),
    ]

    // So a new route needs a sample.
    served = scenarios.served_routes().map(((method, path)) => "{method} {path}")
    expect Set.of(served) == Set.of(samples.map(sample => sample.route) + ["GET /healthz"])

    for sample in samples {
      before = all_rows()
      try_it(sample, samples)
      expect all_rows() == before
      expect sample.send().status() is 200 | 201 | 204
    }
  })
}

// Every row of each table, including any that's added later.
fn all_rows() -> List<List<Text?>> {
  test_db.rows("""
    select query_to_xml(format('select * from %I t order by t::text', tablename), true, false, '')::text
    from pg_tables where schemaname = 'public' order by tablename
    """)
}

// There's no row 99, and lesson 3 has started.
fn Sample.ids_refused_first(self) -> List<Int> {
  if @route == "GET /lessons/:id/swaps" { return [99, 3] }
  if @route == "GET /teachers/:id/absences" or @route.contains("/proposals/:id") {
    [99]
  } else {
    []
  }
}

// A request that's refused for who sends it, or what it's about, still is once it's spoiled.
fn expect_other_refusals_first(sample: Sample, spoil: fn(Sample) -> Sample) {
  var refused = (sample.denied + [anonymous()]).map(by => Sample { ..sample, by })
  for id in sample.ids_refused_first() {
    for by in [sample.by, scheduler()] {
      refused.push(Sample { ..sample, by, ids: [id] + sample.ids[1..] })
    }
  }

  for request in refused {
    status = request.send().status()
    expect status is 401 | 403 | 404 | 409
    expect spoil(request).send().status() == status
  }
}

fn Sample.with_field(self, name: Str) -> Sample {
  rest = if @body == `{}` { "}" } else { ",{@body[1..]}" }
  Sample { ..self, body: "\{{json.quote(name)}:1{rest}" }
}

test "every route refuses a body that isn't an object of its own fields, and changes nothing" {
  set_time_limit(120s)
  for_each_route((sample, samples) => {
    for body in ["[]", "null", "false", "0", `"no"`, "no", " ", "consent=false", `{} {}`] {
      expect Sample { ..sample, body }.send().status() == 400
    }

    // Another route's field is the likeliest to be sent by mistake.
    for name in Set.of(samples.flat_map(other => other.fields()) + ["consent", "id"]) {
      if sample.fields().has(name) { continue }
      reply = sample.with_field(name).send()
      expect reply.status() == 400
      if sample.method() != "HEAD" { expect reply.text_at("field") == name }
    }

    expect_other_refusals_first(sample, request => request.with_field("consent"))
  })
}

fn Sample.with_parameter(self, name: Str, value: Str) -> Sample {
  others = @query.split('&').filter(pair => not pair.starts_with("{name}="))
  Sample { ..self, query: "{others.join("&")}&{name}={value}" }
}

test "on every route, a parameter's bad value is refused after the caller and the path" {
  for_each_route((sample, _) => {
    for name in sample.parameters() {
      expect sample.with_parameter(name, "junk").send().status() == 400
      expect_other_refusals_first(sample, request => request.with_parameter(name, "junk"))
    }
  })
}

test "every route refuses a parameter that it doesn't take by name, and changes nothing" {
  set_time_limit(120s)
  for_each_route((sample, samples) => {
    known = samples.flat_map(other => other.parameters() + other.fields())
    for name in Set.of(known + ["x", "id", "Limit", "limit[]"]) {
      if sample.parameters().has(name) { continue }
      for value in ["1", ""] {
        reply = sample.with_parameter(name.percent_encode(), value).send()
        expect reply.status() == 400
        if sample.method() != "HEAD" { expect reply.text_at("field") == name }
      }
    }

    // It's named even if the request lacks what it should have had.
    bare = Sample { ..sample, body: "", query: "x" }.send()
    if sample.method() != "HEAD" { expect bare.text_at("field") == "x" }
    expect_other_refusals_first(sample, request => request.with_parameter("x", "1"))
  })
}
