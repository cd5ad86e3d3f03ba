// A plain model of the spec, which model_driver.tests compares the server with. It shares no code
// with the server, and checks the whole timetable, half an hour at a time.
import json

// Teachers, classes and rooms are numbered from 0. Times are half hours from 19:00 on 2 March, so
// midnight falls among them.
pub data Entry {
  id: Int,
  teacher: Int,
  class: Int,
  room: Int,
  start: Int,
  length: Int,
  edits: Int = 0,
}

pub data Swap {
  proposer: Int,
  was: List<Entry>,
  to_be: List<Entry>,
  version: Int = 1,
  consents: Set<Int>,
  behind: Set<Int> = Set(),  // The teachers who haven't seen its latest rooms.
  decision: Text? = none,
}

pub data Away { id: Int, teacher: Int, start: Int, end: Int }

pub data School {
  lessons: List<Entry> = [],
  limits: List<Int> = [4, 4, 4],
  sizes: List<Int> = [20, 20, 20],
  capacities: List<Int> = [30, 30, 20],
  swaps: List<Swap> = [],
  absences: List<Away> = [],
  now: Int = -1,
}

const resources: List<Text> = ["teacher", "class", "room"]

fn Entry.user_of(self, resource: Str) -> Int {
  match resource {
    "teacher" => @teacher
    "class" => @class
    else => @room
  }
}

pub fn Entry.day(self) -> Int { @start / 10 }
fn Entry.date(self) -> Text { "2027-03-0{@day() + 2}" }
fn Entry.times(self) -> List<Int> { List.filled_by(@length, at => @start + at) }
fn Entry.meets(self, other: Entry) -> Bool { @times().any(time => other.times().has(time)) }

pub fn clock(time: Int) -> Text {
  "0{min(time / 10, 1) + 2}T{((19 + time / 2) % 24).zero_pad(2)}:{(time % 2 * 30).zero_pad(2)}"
}

pub fn Entry.when(self) -> Text { clock(@start) }

pub fn Away.misses(self, lesson: Entry) -> Bool {
  lesson.teacher == @teacher and lesson.times().any(time => @start <= time < @end)
}

fn School.taught(self, teacher: Int, day: Int) -> Int {
  @lessons
    .filter(lesson => lesson.teacher == teacher and lesson.day() == day)
    .sum(lesson => lesson.length)
}

pub fn School.broken_rules(self) -> Set<Text> {
  var broken = Set<Text>()
  if @lessons.any(lesson => @sizes[lesson.class] > @capacities[lesson.room]) {
    broken.add("room_overfull")
  }

  for n in 0..3 {
    for day in 0..2 {
      if @taught(n, day) > @limits[n] { broken.add("over_daily_limit") }
    }

    for time in 0..22 {
      under_way = @lessons.filter(lesson => lesson.times().has(time))
      if resources.any(resource => under_way.count(lesson => lesson.user_of(resource) == n) > 1) {
        broken.add("double_booked")
      }
    }
  }

  broken
}

pub fn School.with_placed(self, placed: [Entry]) -> School {
  others = @lessons.filter(lesson => not placed.any(new => new.id == lesson.id))
  School { ..self, lessons: (others + placed).sorted_by(lesson => lesson.id) }
}

pub fn reason(kind: Str) -> json.Writer { json.object().put("kind", kind) }

// The reasons, as JSON, for which these lessons can't be placed.
pub fn School.faults(self, placed: [Entry]) -> List<Text> {
  next = @with_placed(placed)
  var found = List<Text>()
  for at, lesson in placed {
    for other in next.lessons {
      if placed[at..].has(other) or not lesson.meets(other) { continue }
      for resource in resources {
        if lesson.user_of(resource) != other.user_of(resource) { continue }
        found.push(
          reason("double_booked")
            .put("resource", resource)
            .put("id", lesson.user_of(resource) + 1)
            .put("lesson_id", lesson.id)
            .put("other_lesson_id", other.id)
            .finish()
        )
      }
    }

    (students, capacity) = (@sizes[lesson.class], @capacities[lesson.room])
    if students > capacity {
      found.push(
        reason("room_overfull")
          .put("lesson_id", lesson.id)
          .put("room_id", lesson.room + 1)
          .put("students", students)
          .put("capacity", capacity)
          .finish()
      )
    }

    (taught, limit) = (next.taught(lesson.teacher, lesson.day()), @limits[lesson.teacher])
    if taught > limit {
      _ = found.push_unique(
        reason("over_daily_limit")
          .put("teacher_id", lesson.teacher + 1)
          .put("day", lesson.date())
          .put("minutes", taught * 30)
          .put("limit", limit * 30)
          .finish()
      )
    }
  }

  // Looking at just these lessons has to agree with looking at the whole timetable, apart from
  // what lessons that are over had already come to break.
  kinds = Set.of(found.map(text => json.parse(text).at("kind").text()))
  expect next.broken_rules().has_all(kinds)
    and kinds.union(@broken_rules()).has_all(next.broken_rules())

  // A whole timetable may have lessons in absences. It's only putting one there that's refused.
  for lesson in placed {
    is_exempt = @lessons.any(
      was => was == Entry { ..lesson, class: was.class, room: was.room, edits: was.edits }
    )
    if not is_exempt and @absences.any(away => away.misses(lesson)) {
      found.push(
        reason("teacher_away")
          .put("teacher_id", lesson.teacher + 1)
          .put("lesson_id", lesson.id)
          .finish()
      )
    }
  }

  found
}

pub fn Swap.affects(self, teacher: Int) -> Bool { @was.any(lesson => lesson.teacher == teacher) }

// The ids of the teachers who have yet to consent, in the order of the cycle.
pub fn Swap.awaits(self) -> List<Int> {
  [1, 2, 3]
    .filter(id => @affects(id - 1) and not @consents.has(id - 1))
    .sorted_by(
      id => @was.find_where(lesson => lesson.teacher == id - 1) else panic("it's affected")
    )
}

pub fn School.status(self, swap: Swap) -> Text {
  if swap.decision is some(decision) { return decision }
  if swap.was.any(lesson => lesson.start <= @now) { return "expired" }
  if swap.was.all(lesson => @lessons.has(lesson)) { "pending" } else { "outdated" }
}

pub fn School.objections(self, swap: Swap) -> List<Text> {
  match @status(swap) {
    "pending" => swap.awaits().map(id => reason("consent_missing").put("teacher_id", id).finish())
      + @faults(swap.to_be)
    "outdated" => swap.was
      .filter(lesson => not @lessons.has(lesson))
      .map(lesson => reason("lesson_changed").put("lesson_id", lesson.id).finish())
    else => [reason("not_pending").put("status", @status(swap)).finish()]
  }
}

// Why these two lessons compete for that teacher, class or room.
fn causes(ours: Entry, theirs: Entry, resource: Str) -> List<Text> {
  if ours.id == theirs.id {
    return if resource == "room" { [] } else { ["same_lesson"] }
  }

  var found = List<Text>()
  if ours.user_of(resource) != theirs.user_of(resource) { return found }
  if ours.meets(theirs) { found.push("same_time") }
  if resource == "teacher" and ours.day() == theirs.day() { found.push("same_day") }
  found
}

pub fn School.pending_ids(self) -> List<Int> {
  List.filled_by(@swaps.size, at => at + 1).filter(id => @status(@swaps[id - 1]) == "pending")
}

// This proposal's contests as JSON, in the report's order.
pub fn School.contests(self, id: Int) -> Text {
  others = @pending_ids().filter(other => other != id)
  var found = List<Text>()
  for resource in resources {
    for n in 0..3 {
      ours = @swaps[id - 1].to_be.filter(lesson => lesson.user_of(resource) == n)
      for cause in ["same_lesson", "same_time", "same_day"] {
        ids = others.filter(
          other => @swaps[other - 1].to_be.any(
            theirs => ours.any(lesson => causes(lesson, theirs, resource).has(cause))
          )
        )
        if ids.is_empty() { continue }
        found.push(
          json.object()
            .put("resource", resource)
            .put("id", n + 1)
            .put("cause", cause)
            .put("proposal_ids", ids)
            .finish()
        )
      }
    }
  }

  "[{found.join(",")}]"
}
