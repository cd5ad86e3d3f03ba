// Runs random requests on the server and on the plain model, and compares them.
import json
import random
import server/scenarios { Reply, move_clock }
import ./model { Away, Entry, School, Swap, clock, reason }
import ./scene { scheduler }

with scenarios

fn expect_reasons(reply: Reply, expected: [Text]) {
  given = List.filled_by(reply.int_at("reasons.size"), at => reply.json_at("reasons.{at}"))
  expect given.sorted() == expected.sorted()
}

fn random_entry(edit rng: random.Rng, id: Int) -> Entry {
  Entry {
    id,
    teacher: rng.below(3),
    class: rng.below(3),
    room: rng.below(3),
    start: rng.below(20),
    length: 1 + rng.below(2),
  }
}

fn body_of(entry: Entry, version: Int? = none) -> Text {
  Entry { teacher, class, room, length, .. } = entry
  scene.lesson_json(teacher + 1, entry.when(), length * 30, class + 1, room + 1, version: version)
}

pub data Run {
  school: School = School {},
  last_lesson_id: Int = 0,  // A refused lesson uses up an id too.
  teachers: List<scenarios.TestClient>,
  rng: random.Rng,
}

// The model uses the school's first three rooms, and has a class just fill the last of them.
pub fn Run.start(seed: u64) -> Run {
  (ann, bo, cy) = scene.add_school()
  expect scheduler().patch("/rooms/3", `{"capacity":20}`).status() == 200
  Run { teachers: [ann, bo, cy], rng: random.new(seed) }
}

// The server has to have accepted these lessons exactly if nothing stands in their way.
pub fn Run.place(edit self, placed: [Entry], objections: [Text], reply: Reply) {
  if objections.is_empty() {
    expect reply.status() is 200 | 201
    @school = @school.with_placed(placed)
  } else {
    expect reply.status() == 409
    expect_reasons(reply, objections)
  }
}

pub fn Run.publish(edit self, class: Int? = none) {
  @last_lesson_id += 1
  var entry = random_entry(edit @rng, @last_lesson_id)
  entry.class = class else entry.class
  reply = scheduler().post("/lessons", body_of(entry))
  @place([entry], @school.faults([entry]), reply)
}

fn Run.edit_lesson(edit self) {
  Entry { id, edits, .. } = @school.lessons[@rng.below(@school.lessons.size)]
  @save(Entry { ..random_entry(edit @rng, id), edits: edits + 1 })
}

fn Run.save(edit self, entry: Entry) {
  reply = scheduler().put("/lessons/{entry.id}", body_of(entry, version: entry.edits))
  var faults = @school.faults([entry])
  if @school.lessons.has(Entry { ..entry, edits: entry.edits - 1 }) {
    faults.retain(
      fault => not fault.contains("room_overfull") and not fault.contains("over_daily_limit")
    )
  }

  @place([entry], faults, reply)
}

// Changes at most one thing about each of these lessons.
fn Run.adjust(edit self, lessons: [Entry]) {
  for was in lessons {
    other = random_entry(edit @rng, was.id)
    var entry = Entry { ..was, edits: was.edits + 1 }
    match @rng.below(5) {
      0 => entry.teacher = other.teacher
      1 => entry.class = other.class
      2 => entry.room = other.room
      3 => entry.start = other.start
      else => entry.length = other.length
    }

    @save(entry)
  }
}

fn Run.adjust_missed_lessons(edit self) {
  @adjust(@school.lessons.filter(lesson => @school.absences.any(away => away.misses(lesson))))
}

pub fn Run.record_absence(edit self) {
  (teacher, start) = (@rng.below(3), @rng.below(20))
  end = start + 1 + @rng.below(6)
  reply = scene.try_record_absence(@teachers[teacher], teacher + 1, clock(start), clock(end))
  @school.absences.push(Away { id: reply.int_at("id"), teacher, start, end })
}

fn Run.replace_absence(edit self) {
  Away { id, teacher, .. } = @school.absences.remove(@rng.below(@school.absences.size))
  expect @teachers[teacher].delete("/teachers/{teacher + 1}/absences/{id}").status() == 204
  @record_absence()
}

fn Run.replace_lesson(edit self) {
  canceled = @school.lessons.remove(@rng.below(@school.lessons.size))
  expect scheduler().delete("/lessons/{canceled.id}").status() == 204
  while @school.lessons.size < 8 { @publish() }
}

pub fn Run.change_limit(edit self) {
  n = @rng.below(3)
  var next = copy @school
  (path, field, value) = match @rng.below(3) {
    0 => {
      next.limits[n] = 2 + @rng.below(4)
      ("teachers", "daily_minutes", next.limits[n] * 30)
    }
    1 => {
      next.sizes[n] = 19 + @rng.below(3)
      ("classes", "students", next.sizes[n])
    }
    else => {
      next.capacities[n] = 19 + @rng.below(3)
      ("rooms", "capacity", next.capacities[n])
    }
  }

  reply = scheduler().patch("/{path}/{n + 1}", json.object().put(field, value).finish())
  are_all_over = @school.lessons.all(lesson => lesson.start + lesson.length <= @school.now)
  expect reply.status() == if are_all_over or next.broken_rules().is_empty() { 200 } else { 409 }
  if reply.status() == 200 { @school = next }
}

// Everyone consents at once, and some withdraw later.
fn Run.propose(edit self) {
  var was = copy @school.lessons
  @rng.shuffle(edit was)
  was.truncate(2 + @rng.below(2))
  var to_be = List<Entry>(), rooms = List<Int?>()
  for at, lesson in was {
    next = was[(at + 1) % was.size]
    kept_room = if @rng.below(3) == 0 { some(lesson.room) } else { none }
    to_be.push(Entry {
      ..lesson,
      start: next.start,
      room: kept_room else next.room,
      edits: lesson.edits + 1,
    })

    rooms.push(kept_room.map(room => room + 1))
  }

  reply = scene.try_propose(@teachers[was[0].teacher], was.map(lesson => lesson.id), rooms)
  for lesson in was {
    _ = @teachers[lesson.teacher].put("/proposals/{reply.int_at("id")}/consent", "")
  }

  consents = Set.of(was.map(lesson => lesson.teacher))
  @school.swaps.push(Swap { proposer: was[0].teacher, was, to_be, consents })
}

// Sends a consent or an approval that names any version, or none. If the swap is pending at
// another, that has to change nothing, and it's sent again with the right one.
fn Run.send_with_version(edit self, at: Int, send: fn(Str) -> Reply) -> Reply {
  swap = @school.swaps[at]
  if @rng.below(3) == 0 { return send("") }
  named = @rng.below(swap.version + 2)
  before = scheduler().get("/proposals/{at + 1}")
  reply = send(json.object().put("version", named).finish())
  if named == swap.version or @school.status(swap) != "pending" or reply.status() == 404 {
    return reply
  }

  expect reply.status() == 409 and reply.text_at("code") == "wrong_version"
  expect scheduler().get("/proposals/{at + 1}").body == before.body
  send(json.object().put("version", swap.version).finish())
}

type Act = consent | withdraw | cancel | reject

// Any teacher tries this on any swap, except that it's the scheduler who rejects.
fn Run.act(edit self, act: Act) { @act_as(@rng.below(@school.swaps.size), @rng.below(3), act) }

fn Run.act_as(edit self, at: Int, teacher: Int, act: Act) {
  (path, client) = ("/proposals/{at + 1}", @teachers[teacher])
  reply = match act {
    :consent => @send_with_version(at, body => client.put("{path}/consent", body))
    :withdraw => client.delete("{path}/consent")
    :cancel => client.post("{path}/cancel", "")
    :reject => scheduler().post("{path}/reject", "")
  }

  status = @school.status(@school.swaps[at])
  edit swap = @school.swaps[at]
  if act == :consent and status == "pending" and swap.behind.has(teacher) {
    expect reply.status() == 409 and reply.text_at("code") == "room_changed"
    return
  }

  is_in_time = if act == :withdraw { swap.decision is none } else { status == "pending" }
  expected = if act != :reject and not swap.affects(teacher) {
    404
  } else if act == :cancel and teacher != swap.proposer {
    403
  } else if is_in_time {
    200
  } else {
    409
  }

  expect reply.status() == expected
  if expected == 409 {
    expect_reasons(reply, [reason("not_pending").put("status", status).finish()])
  }

  if expected != 200 { return }
  match act {
    :consent => _ = swap.consents.add(teacher)
    :withdraw => _ = swap.consents.swap_remove(teacher)
    :cancel => swap.decision = "canceled"
    :reject => swap.decision = "rejected"
  }
}

// Anyone tries this on any swap. Caller 3 is the scheduler, and room 3 stands for an unknown one.
fn Run.change_room(edit self) {
  at = @rng.below(@school.swaps.size)
  var swap = copy @school.swaps[at]
  caller = [swap.proposer, 3, @rng.below(3)][@rng.below(3)]
  candidates = if @rng.below(5) == 0 { copy @school.lessons } else { copy swap.was }
  (lesson_id, room) = (candidates[@rng.below(candidates.size)].id, @rng.below(10) / 3)
  client = if caller == 3 { scheduler() } else { @teachers[caller] }
  reply =
    scene.give_room(client, "/proposals/{at + 1}", lesson_id, if room == 3 { 99 } else { room + 1 })

  status = @school.status(swap)
  expected = if caller != 3 and caller != swap.proposer {
    if swap.affects(caller) { 403 } else { 404 }
  } else if not swap.was.any(lesson => lesson.id == lesson_id) {
    404
  } else if room == 3 {
    400
  } else if status == "pending" {
    200
  } else {
    409
  }

  expect reply.status() == expected
  if expected == 409 {
    expect_reasons(reply, [reason("not_pending").put("status", status).finish()])
  }

  if expected != 200 { return }
  for edit lesson in swap.to_be {
    if lesson.id == lesson_id { lesson.room = room }
  }

  if swap.to_be != @school.swaps[at].to_be {
    swap.version += 1
    swap.consents = Set()
    swap.behind = Set.of(swap.was.map(lesson => lesson.teacher).filter(other => other != caller))
    @school.swaps[at] = swap
  }

  @ask_again(at)
}

// Each teacher consents, and most of them read the swap first.
fn Run.ask_again(edit self, at: Int) {
  for teacher in 0..3 {
    if @rng.below(5) > 0 {
      _ = @teachers[teacher].get("/proposals/{at + 1}")
      _ = @school.swaps[at].behind.swap_remove(teacher)
    }

    @act_as(at, teacher, :consent)
  }
}

fn Run.approve(edit self, at: Int) {
  before = copy @school
  objections = before.objections(before.swaps[at])
  expect_reasons(scheduler().get("/proposals/{at + 1}/obstacles"), objections)
  report = json.parse(scheduler().get("/competition").body)
  reply = @send_with_version(at, body => scheduler().post("/proposals/{at + 1}/approve", body))
  @place(before.swaps[at].to_be, objections, reply)
  if not objections.is_empty() { return }
  @school.swaps[at].decision = "approved"

  // The report warned of every swap that this one has blocked.
  for other, swap in before.swaps {
    if other != at
        and before.objections(swap).is_empty()
        and not @school.objections(swap).is_empty() {
      expect rivals(report, at + 1).has(other + 1)
    }
  }
}

fn rivals(report: json.Doc, proposal_id: Int) -> List<Int> {
  var ids = List<Int>()
  for item in report.at("items").items() {
    if item.at("proposal_id").int() != proposal_id { continue }
    for contest in item.at("contests").items() {
      ids += contest.at("proposal_ids").decode<List<Int>>()
    }
  }

  ids
}

fn Run.expect_agreement(self) {
  expect scene.slots() == @school.lessons.map(lesson => "{lesson.when()} in {lesson.room + 1}")
  listed = scheduler().get("/proposals")
  expect scene.column(listed, "items", "status") == @school.swaps.map(swap => @school.status(swap))
  expect scene.column(listed, "items", "version") == @school.swaps.map(swap => "{swap.version}")
  for at, swap in @school.swaps {
    expect scene.column(listed, "items.{at}.moves", "to.room_id")
      == swap.to_be.map(lesson => "{lesson.room + 1}")
  }

  (report, pending) = (scheduler().get("/competition"), @school.pending_ids())
  expect report.int_at("items.size") == pending.size
  for at, id in pending {
    expect report.int_at("items.{at}.proposal_id") == id
    expect report.json_at("items.{at}.needs_consent_from")
      == json.encode(@school.swaps[id - 1].awaits())
    expect report.json_at("items.{at}.contests") == @school.contests(id)
  }
}

fn Run.expect_absences(self) {
  for teacher, client in @teachers {
    own = @school.absences
      .filter(away => away.teacher == teacher)
      .sorted_by(away => (away.start, away.id))
    listed = client.get("/teachers/{teacher + 1}/absences")
    expect scene.column(listed, "items", "id") == own.map(away => "{away.id}")
    for at, away in own {
      missed =
        @school.lessons.filter(lesson => away.misses(lesson)).sorted_by(lesson => lesson.start)
      expect listed.json_at("items.{at}.lesson_ids") == json.encode(missed.map(lesson => lesson.id))
    }
  }
}

test "the server agrees with a plain model of the spec" (seed: u64) {
  set_time_limit(5m)
  scene.with_server(() => {
    var run = Run.start(seed)
    while run.school.lessons.size < 8 { run.publish() }
    for _ in 0..4 { run.propose() }
    for _ in 0..2 { run.record_absence() }

    // With those four, this makes no more than the 20 proposals that fit on a page of the report.
    for _ in 0..16 {
      if run.rng.below(4) == 0 { run.replace_absence() }
      if run.rng.below(2) == 0 { run.change_room() }
      match run.rng.below(12) {
        0 => run.edit_lesson()
        1 => run.replace_lesson()
        2 | 3 => run.change_limit()
        4 | 5 => run.propose()
        6 => run.act(:withdraw)
        7 => run.act(Act.all[run.rng.below(4)])
        else => run.approve(run.rng.below(run.school.swaps.size))
      }

      run.expect_agreement()
    }

    // Some of the lessons begin. The clock is at 09:00 on the day before them, and a little more.
    run.school.now = run.rng.below(10)
    move_clock(34h + 30m * run.school.now)
    for act in Act.all { run.act(act) }
    run.change_room()
    run.expect_agreement()
    for at in 0..run.school.swaps.size { run.approve(at) }
    run.expect_agreement()

    for _ in 0..6 { run.record_absence() }
    run.adjust_missed_lessons()
    run.expect_absences()
  })
}

test "whatever a past lesson has come to break, it's only refused if it's placed anew" (seed: u64) {
  set_time_limit(5m)
  scene.with_server(() => {
    var run = Run.start(seed)
    while run.school.lessons.size < 10 { run.publish() }

    // Every lesson ends.
    run.school.now = 22
    move_clock(34h + 30m * run.school.now)
    for _ in 0..2 {
      for _ in 0..8 { run.change_limit() }
      for was in copy run.school.lessons { run.save(Entry { ..was, edits: was.edits + 1 }) }
      run.adjust(copy run.school.lessons)
      run.publish()
      run.expect_agreement()
    }
  })
}
