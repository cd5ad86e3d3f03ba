// Runs random requests on the server and on a plain model of the spec, and compares them. The model
// shares no code with the server, and checks the whole timetable, half an hour at a time.
import json
import random
import server/scenarios { Reply, move_clock }
import ./scene { scheduler }

with scenarios

// Teachers, classes and rooms are numbered from 0. Times are half hours from 19:00 on 2 March, so
// midnight falls among them.
data Entry { id: Int, teacher: Int, class: Int, room: Int, start: Int, length: Int, edits: Int = 0 }

data Swap {
  proposer: Int,
  was: List<Entry>,
  to_be: List<Entry>,
  version: Int = 1,
  consents: Set<Int>,
  behind: Set<Int> = Set(),  // The teachers who haven't seen its latest rooms.
  decision: Text? = none,
}

data Away { id: Int, teacher: Int, start: Int, end: Int }

data School {
  lessons: List<Entry> = [],
  limits: List<Int> = [4, 4, 4],
  sizes: List<Int> = [20, 20, 20],
  capacities: List<Int> = [30, 30, 20],
  swaps: List<Swap> = [],
  absences: List<Away> = [],
  now: Int = -1,
}

const resources: List<Text> = ["teacher", "class", "room"]

fn Entry.user_of(self, resource: Str) -> Int {
  match resource {
    "teacher" => @teacher
    "class" => @class
    else => @room
  }
}

fn Entry.day(self) -> Int { @start / 10 }
fn Entry.date(self) -> Text { "2027-03-0{@day() + 2}" }
fn Entry.times(self) -> List<Int> { List.filled_by(@length, at => @start + at) }
fn Entry.meets(self, other: Entry) -> Bool { @times().any(time => other.times().has(time)) }

fn clock(time: Int) -> Text {
  "0{min(time / 10, 1) + 2}T{((19 + time / 2) % 24).zero_pad(2)}:{(time % 2 * 30).zero_pad(2)}"
}

fn Entry.when(self) -> Text { clock(@start) }

fn Away.misses(self, lesson: Entry) -> Bool {
  lesson.teacher == @teacher and lesson.times().any(time => @start <= time < @end)
}

fn School.taught(self, teacher: Int, day: Int) -> Int {
  @lessons
    .filter(lesson => lesson.teacher == teacher and lesson.day() == day)
    .sum(lesson => lesson.length)
}

fn School.broken_rules(self) -> Set<Text> {
  var broken = Set<Text>()
  if @lessons.any(lesson => @sizes[lesson.class] > @capacities[lesson.room]) {
    broken.add("room_overfull")
  }

  for n in 0..3 {
    for day in 0..2 {
      if @taught(n, day) > @limits[n] { broken.add("over_daily_limit") }
    }

    for time in 0..22 {
      under_way = @lessons.filter(lesson => lesson.times().has(time))
      if resources.any(resource => under_way.count(lesson => lesson.user_of(resource) == n) > 1) {
        broken.add("double_booked")
      }
    }
  }

  broken
}

fn School.with_placed(self, placed: [Entry]) -> School {
  others = @lessons.filter(lesson => not placed.any(new => new.id == lesson.id))
  School { ..self, lessons: (others + placed).sorted_by(lesson => lesson.id) }
}

fn reason(kind: Str) -> json.Writer { json.object().put("kind", kind) }

// The reasons, as JSON, for which these lessons can't be placed.
fn School.faults(self, placed: [Entry]) -> List<Text> {
  next = @with_placed(placed)
  var found = List<Text>()
  for at, lesson in placed {
    for other in next.lessons {
      if placed[at..].has(other) or not lesson.meets(other) { continue }
      for resource in resources {
        if lesson.user_of(resource) != other.user_of(resource) { continue }
        found.push(
          reason("double_booked")
            .put("resource", resource)
            .put("id", lesson.user_of(resource) + 1)
            .put("lesson_id", lesson.id)
            .put("other_lesson_id", other.id)
            .finish()
        )
      }
    }

    (students, capacity) = (@sizes[lesson.class], @capacities[lesson.room])
    if students > capacity {
      found.push(
        reason("room_overfull")
          .put("lesson_id", lesson.id)
          .put("room_id", lesson.room + 1)
          .put("students", students)
          .put("capacity", capacity)
          .finish()
      )
    }

    (taught, limit) = (next.taught(lesson.teacher, lesson.day()), @limits[lesson.teacher])
    if taught > limit {
      _ = found.push_unique(
        reason("over_daily_limit")
          .put("teacher_id", lesson.teacher + 1)
          .put("day", lesson.date())
          .put("minutes", taught * 30)
          .put("limit", limit * 30)
          .finish()
      )
    }
  }

  // Looking at just these lessons has to agree with looking at the whole timetable, apart from
  // what lessons that are over had already come to break.
  kinds = Set.of(found.map(text => json.parse(text).at("kind").text()))
  expect next.broken_rules().has_all(kinds)
    and kinds.union(@broken_rules()).has_all(next.broken_rules())

  // A whole timetable may have lessons in absences. It's only putting one there that's refused.
  for lesson in placed {
    is_exempt = @lessons.any(
      was => was == Entry { ..lesson, class: was.class, room: was.room, edits: was.edits }
    )
    if not is_exempt and @absences.any(away => away.misses(lesson)) {
      found.push(
        reason("teacher_away")
          .put("teacher_id", lesson.teacher + 1)
          .put("lesson_id", lesson.id)
          .finish()
      )
    }
  }

  found
}

fn Swap.affects(self, teacher: Int) -> Bool { @was.any(lesson => lesson.teacher == teacher) }

// The ids of the teachers who have yet to consent, in the order of the cycle.
fn Swap.awaits(self) -> List<Int> {
  [1, 2, 3]
    .filter(id => @affects(id - 1) and not @consents.has(id - 1))
    .sorted_by(
      id => @was.find_where(lesson => lesson.teacher == id - 1) else panic("it's affected")
    )
}

fn School.status(self, swap: Swap) -> Text {
  if swap.decision is some(decision) { return decision }
  if swap.was.any(lesson => lesson.start <= @now) { return "expired" }
  if swap.was.all(lesson => @lessons.has(lesson)) { "pending" } else { "outdated" }
}

fn School.objections(self, swap: Swap) -> List<Text> {
  match @status(swap) {
    "pending" => swap.awaits().map(id => reason("consent_missing").put("teacher_id", id).finish())
      + @faults(swap.to_be)
    "outdated" => swap.was
      .filter(lesson => not @lessons.has(lesson))
      .map(lesson => reason("lesson_changed").put("lesson_id", lesson.id).finish())
    else => [reason("not_pending").put("status", @status(swap)).finish()]
  }
}

// Why these two lessons compete for that teacher, class or room.
fn causes(ours: Entry, theirs: Entry, resource: Str) -> List<Text> {
  if ours.id == theirs.id {
    return if resource == "room" { [] } else { ["same_lesson"] }
  }

  var found = List<Text>()
  if ours.user_of(resource) != theirs.user_of(resource) { return found }
  if ours.meets(theirs) { found.push("same_time") }
  if resource == "teacher" and ours.day() == theirs.day() { found.push("same_day") }
  found
}

fn School.pending_ids(self) -> List<Int> {
  List.filled_by(@swaps.size, at => at + 1).filter(id => @status(@swaps[id - 1]) == "pending")
}

// This proposal's contests as JSON, in the report's order.
fn School.contests(self, id: Int) -> Text {
  others = @pending_ids().filter(other => other != id)
  var found = List<Text>()
  for resource in resources {
    for n in 0..3 {
      ours = @swaps[id - 1].to_be.filter(lesson => lesson.user_of(resource) == n)
      for cause in ["same_lesson", "same_time", "same_day"] {
        ids = others.filter(
          other => @swaps[other - 1].to_be.any(
            theirs => ours.any(lesson => causes(lesson, theirs, resource).has(cause))
          )
        )
        if ids.is_empty() { continue }
        found.push(
          json.object()
            .put("resource", resource)
            .put("id", n + 1)
            .put("cause", cause)
            .put("proposal_ids", ids)
            .finish()
        )
      }
    }
  }

  "[{found.join(",")}]"
}

fn expect_reasons(reply: Reply, expected: [Text]) {
  given = List.filled_by(reply.int_at("reasons.size"), at => reply.json_at("reasons.{at}"))
  expect given.sorted() == expected.sorted()
}

// The server has to have accepted these lessons exactly if nothing stands in their way.
fn School.place(edit self, placed: [Entry], objections: [Text], reply: Reply) {
  if objections.is_empty() {
    expect reply.status() is 200 | 201
    self = @with_placed(placed)
  } else {
    expect reply.status() == 409
    expect_reasons(reply, objections)
  }
}

fn random_entry(edit rng: random.Rng, id: Int) -> Entry {
  Entry {
    id,
    teacher: rng.below(3),
    class: rng.below(3),
    room: rng.below(3),
    start: rng.below(20),
    length: 1 + rng.below(2),
  }
}

fn Entry.body(self, version: Int? = none) -> Text {
  scene.lesson_json(@teacher + 1, @when(), @length * 30, @class + 1, @room + 1, version: version)
}

data Run {
  school: School = School {},
  last_lesson_id: Int = 0,  // A refused lesson uses up an id too.
  teachers: List<scenarios.TestClient>,
  rng: random.Rng,
}

// The model uses the school's first three rooms, and has a class just fill the last of them.
fn Run.start(seed: u64) -> Run {
  (ann, bo, cy) = scene.add_school()
  expect scheduler().patch("/rooms/3", `{"capacity":20}`).status() == 200
  Run { teachers: [ann, bo, cy], rng: random.new(seed) }
}

fn Run.publish(edit self, class: Int? = none) {
  @last_lesson_id += 1
  var entry = random_entry(edit @rng, @last_lesson_id)
  entry.class = class else entry.class
  reply = scheduler().post("/lessons", entry.body())
  @school.place([entry], @school.faults([entry]), reply)
}

fn Run.edit_lesson(edit self) {
  Entry { id, edits, .. } = @school.lessons[@rng.below(@school.lessons.size)]
  @save(Entry { ..random_entry(edit @rng, id), edits: edits + 1 })
}

fn Run.save(edit self, entry: Entry) {
  reply = scheduler().put("/lessons/{entry.id}", entry.body(version: entry.edits))
  var faults = @school.faults([entry])
  if @school.lessons.has(Entry { ..entry, edits: entry.edits - 1 }) {
    faults.retain(
      fault => not fault.contains("room_overfull") and not fault.contains("over_daily_limit")
    )
  }

  @school.place([entry], faults, reply)
}

// Changes at most one thing about each of these lessons.
fn Run.adjust(edit self, lessons: [Entry]) {
  for was in lessons {
    other = random_entry(edit @rng, was.id)
    var entry = Entry { ..was, edits: was.edits + 1 }
    match @rng.below(5) {
      0 => entry.teacher = other.teacher
      1 => entry.class = other.class
      2 => entry.room = other.room
      3 => entry.start = other.start
      else => entry.length = other.length
    }

    @save(entry)
  }
}

fn Run.adjust_missed_lessons(edit self) {
  @adjust(@school.lessons.filter(lesson => @school.absences.any(away => away.misses(lesson))))
}

fn Run.record_absence(edit self) {
  (teacher, start) = (@rng.below(3), @rng.below(20))
  end = start + 1 + @rng.below(6)
  reply = scene.try_record_absence(@teachers[teacher], teacher + 1, clock(start), clock(end))
  @school.absences.push(Away { id: reply.int_at("id"), teacher, start, end })
}

fn Run.replace_absence(edit self) {
  Away { id, teacher, .. } = @school.absences.remove(@rng.below(@school.absences.size))
  expect @teachers[teacher].delete("/teachers/{teacher + 1}/absences/{id}").status() == 204
  @record_absence()
}

fn Run.replace_lesson(edit self) {
  canceled = @school.lessons.remove(@rng.below(@school.lessons.size))
  expect scheduler().delete("/lessons/{canceled.id}").status() == 204
  while @school.lessons.size < 8 { @publish() }
}

fn Run.change_limit(edit self) {
  n = @rng.below(3)
  var next = copy @school
  (path, field, value) = match @rng.below(3) {
    0 => {
      next.limits[n] = 2 + @rng.below(4)
      ("teachers", "daily_minutes", next.limits[n] * 30)
    }
    1 => {
      next.sizes[n] = 19 + @rng.below(3)
      ("classes", "students", next.sizes[n])
    }
    else => {
      next.capacities[n] = 19 + @rng.below(3)
      ("rooms", "capacity", next.capacities[n])
    }
  }

  reply = scheduler().patch("/{path}/{n + 1}", json.object().put(field, value).finish())
  are_all_over = @school.lessons.all(lesson => lesson.start + lesson.length <= @school.now)
  expect reply.status() == if are_all_over or next.broken_rules().is_empty() { 200 } else { 409 }
  if reply.status() == 200 { @school = next }
}

// Everyone consents at once, and some withdraw later.
fn Run.propose(edit self) {
  var was = copy @school.lessons
  @rng.shuffle(edit was)
  was.truncate(2 + @rng.below(2))
  var to_be = List<Entry>(), rooms = List<Int?>()
  for at, lesson in was {
    next = was[(at + 1) % was.size]
    kept_room = if @rng.below(3) == 0 { some(lesson.room) } else { none }
    to_be.push(Entry {
      ..lesson,
      start: next.start,
      room: kept_room else next.room,
      edits: lesson.edits + 1,
    })

    rooms.push(kept_room.map(room => room + 1))
  }

  reply = scene.try_propose(@teachers[was[0].teacher], was.map(lesson => lesson.id), rooms)
  for lesson in was {
    _ = @teachers[lesson.teacher].put("/proposals/{reply.int_at("id")}/consent", "")
  }

  consents = Set.of(was.map(lesson => lesson.teacher))
  @school.swaps.push(Swap { proposer: was[0].teacher, was, to_be, consents })
}

// Sends a consent or an approval that names any version, or none. If the swap is pending at
// another, that has to change nothing, and it's sent again with the right one.
fn Run.send_with_version(edit self, at: Int, send: fn(Str) -> Reply) -> Reply {
  swap = @school.swaps[at]
  if @rng.below(3) == 0 { return send("") }
  named = @rng.below(swap.version + 2)
  before = scheduler().get("/proposals/{at + 1}")
  reply = send(json.object().put("version", named).finish())
  if named == swap.version or @school.status(swap) != "pending" or reply.status() == 404 {
    return reply
  }

  expect reply.status() == 409 and reply.text_at("code") == "wrong_version"
  expect scheduler().get("/proposals/{at + 1}").body == before.body
  send(json.object().put("version", swap.version).finish())
}

type Act = consent | withdraw | cancel | reject

// Any teacher tries this on any swap, except that it's the scheduler who rejects.
fn Run.act(edit self, act: Act) { @act_as(@rng.below(@school.swaps.size), @rng.below(3), act) }

fn Run.act_as(edit self, at: Int, teacher: Int, act: Act) {
  (path, client) = ("/proposals/{at + 1}", @teachers[teacher])
  reply = match act {
    :consent => @send_with_version(at, body => client.put("{path}/consent", body))
    :withdraw => client.delete("{path}/consent")
    :cancel => client.post("{path}/cancel", "")
    :reject => scheduler().post("{path}/reject", "")
  }

  status = @school.status(@school.swaps[at])
  edit swap = @school.swaps[at]
  if act == :consent and status == "pending" and swap.behind.has(teacher) {
    expect reply.status() == 409 and reply.text_at("code") == "room_changed"
    return
  }

  is_in_time = if act == :withdraw { swap.decision is none } else { status == "pending" }
  expected = if act != :reject and not swap.affects(teacher) {
    404
  } else if act == :cancel and teacher != swap.proposer {
    403
  } else if is_in_time {
    200
  } else {
    409
  }

  expect reply.status() == expected
  if expected == 409 {
    expect_reasons(reply, [reason("not_pending").put("status", status).finish()])
  }

  if expected != 200 { return }
  match act {
    :consent => _ = swap.consents.add(teacher)
    :withdraw => _ = swap.consents.swap_remove(teacher)
    :cancel => swap.decision = "canceled"
    :reject => swap.decision = "rejected"
  }
}

// Anyone tries this on any swap. Caller 3 is the scheduler, and room 3 stands for an unknown one.
fn Run.change_room(edit self) {
  at = @rng.below(@school.swaps.size)
  var swap = copy @school.swaps[at]
  caller = [swap.proposer, 3, @rng.below(3)][@rng.below(3)]
  candidates = if @rng.below(5) == 0 { copy @school.lessons } else { copy swap.was }
  (lesson_id, room) = (candidates[@rng.below(candidates.size)].id, @rng.below(10) / 3)
  client = if caller == 3 { scheduler() } else { @teachers[caller] }
  reply =
    scene.give_room(client, "/proposals/{at + 1}", lesson_id, if room == 3 { 99 } else { room + 1 })

  status = @school.status(swap)
  expected = if caller != 3 and caller != swap.proposer {
    if swap.affects(caller) { 403 } else { 404 }
  } else if not swap.was.any(lesson => lesson.id == lesson_id) {
    404
  } else if room == 3 {
    400
  } else if status == "pending" {
    200
  } else {
    409
  }

  expect reply.status() == expected
  if expected == 409 {
    expect_reasons(reply, [reason("not_pending").put("status", status).finish()])
  }

  if expected != 200 { return }
  for edit lesson in swap.to_be {
    if lesson.id == lesson_id { lesson.room = room }
  }

  if swap.to_be != @school.swaps[at].to_be {
    swap.version += 1
    swap.consents = Set()
    swap.behind = Set.of(swap.was.map(lesson => lesson.teacher).filter(other => other != caller))
    @school.swaps[at] = swap
  }

  @ask_again(at)
}

// Each teacher consents, and most of them read the swap first.
fn Run.ask_again(edit self, at: Int) {
  for teacher in 0..3 {
    if @rng.below(5) > 0 {
      _ = @teachers[teacher].get("/proposals/{at + 1}")
      _ = @school.swaps[at].behind.swap_remove(teacher)
    }

    @act_as(at, teacher, :consent)
  }
}

fn Run.approve(edit self, at: Int) {
  before = copy @school
  objections = before.objections(before.swaps[at])
  expect_reasons(scheduler().get("/proposals/{at + 1}/obstacles"), objections)
  report = json.parse(scheduler().get("/competition").body)
  reply = @send_with_version(at, body => scheduler().post("/proposals/{at + 1}/approve", body))
  @school.place(before.swaps[at].to_be, objections, reply)
  if not objections.is_empty() { return }
  @school.swaps[at].decision = "approved"

  // The report warned of every swap that this one has blocked.
  for other, swap in before.swaps {
    if other != at
        and before.objections(swap).is_empty()
        and not @school.objections(swap).is_empty() {
      expect rivals(report, at + 1).has(other + 1)
    }
  }
}

fn rivals(report: json.Doc, proposal_id: Int) -> List<Int> {
  var ids = List<Int>()
  for item in report.at("items").items() {
    if item.at("proposal_id").int() != proposal_id { continue }
    for contest in item.at("contests").items() {
      ids += contest.at("proposal_ids").decode<List<Int>>()
    }
  }

  ids
}

fn Run.expect_agreement(self) {
  expect scene.slots() == @school.lessons.map(lesson => "{lesson.when()} in {lesson.room + 1}")
  listed = scheduler().get("/proposals")
  expect scene.column(listed, "items", "status") == @school.swaps.map(swap => @school.status(swap))
  expect scene.column(listed, "items", "version") == @school.swaps.map(swap => "{swap.version}")
  for at, swap in @school.swaps {
    expect scene.column(listed, "items.{at}.moves", "to.room_id")
      == swap.to_be.map(lesson => "{lesson.room + 1}")
  }

  (report, pending) = (scheduler().get("/competition"), @school.pending_ids())
  expect report.int_at("items.size") == pending.size
  for at, id in pending {
    expect report.int_at("items.{at}.proposal_id") == id
    expect report.json_at("items.{at}.needs_consent_from")
      == json.encode(@school.swaps[id - 1].awaits())
    expect report.json_at("items.{at}.contests") == @school.contests(id)
  }
}

fn Run.expect_absences(self) {
  for teacher, client in @teachers {
    own = @school.absences
      .filter(away => away.teacher == teacher)
      .sorted_by(away => (away.start, away.id))
    listed = client.get("/teachers/{teacher + 1}/absences")
    expect scene.column(listed, "items", "id") == own.map(away => "{away.id}")
    for at, away in own {
      missed =
        @school.lessons.filter(lesson => away.misses(lesson)).sorted_by(lesson => lesson.start)
      expect listed.json_at("items.{at}.lesson_ids") == json.encode(missed.map(lesson => lesson.id))
    }
  }
}

test "the server agrees with a plain model of the spec" (seed: u64) {
  set_time_limit(5m)
  scene.with_server(() => {
    var run = Run.start(seed)
    while run.school.lessons.size < 8 { run.publish() }
    for _ in 0..4 { run.propose() }
    for _ in 0..2 { run.record_absence() }

    // With those four, this makes no more than the 20 proposals that fit on a page of the report.
    for _ in 0..16 {
      if run.rng.below(4) == 0 { run.replace_absence() }
      if run.rng.below(2) == 0 { run.change_room() }
      match run.rng.below(12) {
        0 => run.edit_lesson()
        1 => run.replace_lesson()
        2 | 3 => run.change_limit()
        4 | 5 => run.propose()
        6 => run.act(:withdraw)
        7 => run.act(Act.all[run.rng.below(4)])
        else => run.approve(run.rng.below(run.school.swaps.size))
      }

      run.expect_agreement()
    }

    // Some of the lessons begin. The clock is at 09:00 on the day before them, and a little more.
    run.school.now = run.rng.below(10)
    move_clock(34h + 30m * run.school.now)
    for act in Act.all { run.act(act) }
    run.change_room()
    run.expect_agreement()
    for at in 0..run.school.swaps.size { run.approve(at) }
    run.expect_agreement()

    for _ in 0..6 { run.record_absence() }
    run.adjust_missed_lessons()
    run.expect_absences()
  })
}

test "whatever a past lesson has come to break, it's only refused if it's placed anew" (seed: u64) {
  set_time_limit(5m)
  scene.with_server(() => {
    var run = Run.start(seed)
    while run.school.lessons.size < 10 { run.publish() }

    // Every lesson ends.
    run.school.now = 22
    move_clock(34h + 30m * run.school.now)
    for _ in 0..2 {
      for _ in 0..8 { run.change_limit() }
      for was in copy run.school.lessons { run.save(Entry { ..was, edits: was.edits + 1 }) }
      run.adjust(copy run.school.lessons)
      run.publish()
      run.expect_agreement()
    }
  })
}

// ## Finding swaps

// It covers the days from `from` to `to`, which are 0 or 1.
data Query { lesson: Entry, from: Int, to: Int, rooms: Text }

fn Query.path(self) -> Text {
  "/lessons/{@lesson.id}/swaps?from=2027-03-0{@from + 2}&to=2027-03-0{@to + 2}&rooms={@rooms}"
}

// That cycle as a proposal to which everyone has consented.
fn Query.agreed(self, was: [Entry]) -> Swap {
  to_be = List.filled_by(was.size, at => {
    (lesson, next) = (was[at], was[(at + 1) % was.size])
    room = if @rooms == "own" { lesson.room } else { next.room }
    Entry { ..lesson, start: next.start, room, edits: lesson.edits + 1 }
  })

  Swap {
    proposer: @lesson.teacher,
    was,
    to_be,
    consents: Set.of(was.map(lesson => lesson.teacher)),
  }
}

fn School.offers(self, query: Query) -> List<Swap> {
  others = @lessons
    .filter(other => other.class == query.lesson.class and query.from <= other.day() <= query.to)
    .sorted_by(other => other.start)
  var cycles = List<List<Entry>>()
  for second in others { cycles.push([query.lesson, second]) }
  for second in others {
    for third in others { cycles.push([query.lesson, second, third]) }
  }

  // A swap of a lesson that has started would have expired, so there's an objection to it.
  cycles
    .filter(cycle => Set.of(cycle.map(lesson => lesson.teacher)).size == cycle.size)
    .map(cycle => query.agreed(cycle))
    .filter(swap => @objections(swap).is_empty())
}

fn Swap.cycle_json(self) -> Text {
  scene.cycle_json(@to_be.map(lesson => lesson.id), @to_be.map(lesson => some(lesson.room + 1)))
}

data Offer { cycle: Text, moves: Text }

// Reads all of a search, in pages of random sizes.
fn Run.read_offers(edit self, query: Query) -> List<Offer> {
  var offers = List<Offer>(), after = ""
  loop {
    limit = 1 + @rng.below(8)
    page = @teachers[query.lesson.teacher].get("{query.path()}&limit={limit}&after={after}")
    size = page.int_at("items.size")
    expect size <= limit and (size > 0 or after.is_empty())
    for at in 0..size {
      offers.push(Offer {
        cycle: page.json_at("items.{at}.cycle"),
        moves: page.json_at("items.{at}.moves"),
      })
    }

    after = json.parse(page.body).at("next").opt_text() else return offers
    expect size == limit
  }
}

// Compares a search with the model's, and has one of its swaps approved just as it came.
fn Run.search_and_swap(edit self, query: Query) {
  client = @teachers[query.lesson.teacher]
  if query.lesson.start <= @school.now {
    expect client.get(query.path()).text_at("code") == "lesson_started"
    return
  }

  offers = @read_offers(query)
  expected = @school.offers(query)
  expect offers.map(offer => offer.cycle) == expected.map(swap => swap.cycle_json())
  if offers.is_empty() { return }

  at = @rng.below(offers.size)
  proposed = client.post("/proposals", scene.proposal_json(offers[at].cycle))
  expect proposed.json_at("moves") == offers[at].moves
  path = "/proposals/{proposed.int_at("id")}"
  for teacher in expected[at].consents { _ = @teachers[teacher].put("{path}/consent", "") }
  @school.place(expected[at].to_be, [], scene.approve(path))
}

test "a search offers just the swaps that the model would approve, in order" (seed: u64) {
  set_time_limit(5m)
  scene.with_server(() => {
    var run = Run.start(seed)

    // One class has most of the lessons, and the rest get in their way.
    for _ in 0..4 { run.change_limit() }
    for _ in 0..5 { run.publish() }
    for _ in 0..12 { run.publish(class: 0) }
    for _ in 0..run.rng.below(4) { run.record_absence() }

    // The earliest lessons begin.
    run.school.now = run.rng.below(4)
    move_clock(34h + 30m * run.school.now)

    for at in 0..run.school.lessons.size {
      (from, to) = [(0, 1), (0, 1), (0, 0), (1, 1)][run.rng.below(4)]
      rooms = ["own", "slot"][run.rng.below(2)]
      run.search_and_swap(Query { lesson: run.school.lessons[at], from, to, rooms })
    }
  })
}
