// Runs random requests on the server and on a plain model of the spec, and compares them. The model
// shares no code with the server, and checks the whole timetable, half an hour at a time.
import json
import random
import server/scenarios { Reply }
import ./scene { scheduler }

with scenarios

// Teachers, classes and rooms are numbered from 0. Times are half hours from 09:00.
data Entry {
  teacher: Int,
  class: Int,
  room: Int,
  day: Int,
  start: Int,
  length: Int,
  edits: Int = 0,
}

data Swap {
  lessons: List<Int>,
  was: List<Entry>,
  to_be: List<Entry>,
  consents: Set<Int>,
  is_done: Bool = false,
}

data School {
  lessons: List<Entry> = [],
  limits: List<Int> = [4, 4, 4],
  sizes: List<Int> = [20, 20, 20],
  capacities: List<Int> = [30, 30, 20],
  swaps: List<Swap> = [],
}

fn Entry.when(self) -> Text {
  "0{@day + 2}T{(9 + @start / 2).zero_pad(2)}:{(@start % 2 * 30).zero_pad(2)}"
}

fn School.broken_rules(self) -> Set<Text> {
  var broken = Set<Text>()
  if @lessons.any(lesson => @sizes[lesson.class] > @capacities[lesson.room]) {
    broken.add("room_overfull")
  }

  for day in 0..2 {
    for n in 0..3 {
      taught = @lessons.filter(lesson => lesson.day == day and lesson.teacher == n)
      if taught.sum(lesson => lesson.length) > @limits[n] { broken.add("over_daily_limit") }
      for time in 0..12 {
        under_way = @lessons.filter(
          lesson => lesson.day == day and lesson.start <= time < lesson.start + lesson.length
        )
        uses = [
          under_way.count(lesson => lesson.teacher == n),
          under_way.count(lesson => lesson.class == n),
          under_way.count(lesson => lesson.room == n),
        ]
        if uses.any(count => count > 1) { broken.add("double_booked") }
      }
    }
  }

  broken
}

fn School.after(self, swap: Swap) -> School {
  var next = copy self
  for at, lesson in swap.lessons { next.lessons[lesson] = swap.to_be[at] }
  next
}

fn School.objections(self, swap: Swap) -> Set<Text> {
  if swap.is_done { return Set.of(["not_pending"]) }
  if swap.lessons.map(lesson => @lessons[lesson]) != swap.was { return Set.of(["lesson_changed"]) }
  var objections = @after(swap).broken_rules()
  if swap.was.any(lesson => not swap.consents.has(lesson.teacher)) {
    objections.add("consent_missing")
  }

  objections
}

// The server has to have accepted the scheduler's change exactly if it leaves the rules unbroken.
fn School.change_to(edit self, take next: School, reply: Reply) {
  if next.broken_rules().is_empty() {
    expect reply.status() is 200 | 201
    self = next
  } else {
    expect reply.status() == 409
  }
}

fn random_entry(edit rng: random.Rng) -> Entry {
  Entry {
    teacher: rng.below(3),
    class: rng.below(3),
    room: rng.below(3),
    day: rng.below(2),
    start: rng.below(10),
    length: 1 + rng.below(2),
  }
}

fn Entry.body(self) -> json.Writer {
  scene.lesson_json(@teacher + 1, @when(), @length * 30, @class + 1, @room + 1)
}

// A refused lesson uses up an id, so the server's ids are kept beside the model.
data Run {
  school: School = School {},
  lesson_ids: List<Int> = [],
  teachers: List<scenarios.TestClient>,
  rng: random.Rng,
}

fn Run.publish(edit self) {
  entry = random_entry(edit @rng)
  reply = scheduler().post("/lessons", entry.body().finish())
  @school.change_to(School { ..@school, lessons: @school.lessons + [entry] }, reply)
  if reply.status() == 201 { @lesson_ids.push(reply.int_at("id")) }
}

fn Run.edit_lesson(edit self) {
  at = @rng.below(@lesson_ids.size)
  var next = copy @school
  version = next.lessons[at].edits + 1
  next.lessons[at] = Entry { ..random_entry(edit @rng), edits: version }
  body = next.lessons[at].body().put("version", version).finish()
  @school.change_to(next, scheduler().put("/lessons/{@lesson_ids[at]}", body))
}

fn Run.change_limit(edit self) {
  n = @rng.below(3)
  var next = copy @school
  (path, field, value) = match @rng.below(3) {
    0 => {
      next.limits[n] = 2 + @rng.below(4)
      ("teachers", "daily_minutes", next.limits[n] * 30)
    }
    1 => {
      next.sizes[n] = 19 + @rng.below(3)
      ("classes", "students", next.sizes[n])
    }
    else => {
      next.capacities[n] = 19 + @rng.below(3)
      ("rooms", "capacity", next.capacities[n])
    }
  }

  @school.change_to(
    next,
    scheduler().patch("/{path}/{n + 1}", json.object().put(field, value).finish()),
  )
}

// Everyone consents at once, and some withdraw later.
fn Run.propose(edit self) {
  var lessons = List.filled_by(@lesson_ids.size, at => at)
  @rng.shuffle(edit lessons)
  lessons.truncate(2 + @rng.below(2))
  was = lessons.map(lesson => @school.lessons[lesson])
  var to_be = List<Entry>(), links = List<Text>()
  for at, lesson in was {
    next = was[(at + 1) % was.size]
    kept_room = if @rng.below(3) == 0 { some(lesson.room) } else { none }
    to_be.push(Entry {
      ..lesson,
      day: next.day,
      start: next.start,
      room: kept_room else next.room,
      edits: lesson.edits + 1,
    })

    link = json.object().put("lesson_id", @lesson_ids[lessons[at]])
    links.push(link.put("room_id", kept_room.map(room => room + 1)).finish())
  }

  reply = @teachers[was[0].teacher].post("/proposals", `{"cycle":[` + links.join(",") + "]}")
  for lesson in was {
    _ = @teachers[lesson.teacher].put("/proposals/{reply.int_at("id")}/consent", "")
  }

  consents = Set.of(was.map(lesson => lesson.teacher))
  @school.swaps.push(Swap { lessons, was, to_be, consents })
}

fn Run.withdraw(edit self) {
  (at, teacher) = (@rng.below(@school.swaps.size), @rng.below(3))
  edit swap = @school.swaps[at]
  is_affected = swap.was.any(lesson => lesson.teacher == teacher)
  expected = if not is_affected { 404 } else if swap.is_done { 409 } else { 200 }
  expect @teachers[teacher].delete("/proposals/{at + 1}/consent").status() == expected
  _ = swap.consents.swap_remove(teacher)
}

fn Run.approve(edit self) {
  at = @rng.below(@school.swaps.size)
  before = copy @school
  report = json.parse(scheduler().get("/competition").body)
  reply = scene.approve("/proposals/{at + 1}")
  objections = before.objections(before.swaps[at])
  if not objections.is_empty() {
    expect Set.of(scene.refused_for(reply)) == objections
    return
  }

  expect reply.status() == 200
  @school = before.after(before.swaps[at])
  @school.swaps[at].is_done = true

  // The report warned of every swap that this one has blocked.
  for other, swap in before.swaps {
    if other != at
        and before.objections(swap).is_empty()
        and not @school.objections(swap).is_empty() {
      expect rivals(report, at + 1).has(other + 1)
    }
  }
}

fn rivals(report: json.Doc, proposal_id: Int) -> List<Int> {
  var ids = List<Int>()
  for item in report.at("items").items() {
    if item.at("proposal_id").int() != proposal_id { continue }
    for contest in item.at("contests").items() {
      ids += contest.at("proposal_ids").decode<List<Int>>()
    }
  }

  ids
}

test "the server agrees with a plain model of the spec" (seed: u64) {
  set_time_limit(5m)
  scene.with_server(() => {
    (ann, bo, cy) = scene.add_school()
    var run = Run { teachers: [ann, bo, cy], rng: random.new(seed) }
    while run.lesson_ids.size < 8 { run.publish() }
    for _ in 0..4 { run.propose() }

    // With those four, this makes no more than the 20 proposals that fit on a page of the report.
    for _ in 0..16 {
      match run.rng.below(10) {
        0 => run.edit_lesson()
        1 | 2 => run.change_limit()
        3 | 4 => run.propose()
        5 => run.withdraw()
        else => run.approve()
      }

      expect scene.slots()
        == run.school.lessons.map(lesson => "{lesson.when()} in {lesson.room + 1}")
    }
  })
}
