// The routes for published lessons.
import error
import format
import json { Json }
import time { Date }
import server/db { Page, Tx }
import server/http { Created, SignedIn }
import server/owned
import server/row
import server/verbs { Verbs }
import ./access { ClassId, LessonId, RoomId, Scheduler, TeacherId, User }
import ./calendar { WholeMinute }
import ./inputs { BodyOnly, PathOnly, QueryOnly }
import ./reasons { Reason }
import ./refusal
import ./school { Class, Name, Teacher }
import ./timetable { Lesson, Minutes }
import ./timetable_rows

pub fn add_routes(edit router: http.Router<User>) {
  router.read("GET /lessons", list_lessons)
  router.read("GET /lessons/:id", show_lesson)
  router.change("POST /lessons", add_lesson)
  router.change("PUT /lessons/:id", change_lesson)
  router.change("DELETE /lessons/:id", cancel_lesson)
}

data Filter is http.Query {
  day: Date? = none,
  teacher_id: TeacherId? = none,
  class_id: ClassId? = none,
  room_id: RoomId? = none,
}

type Paging = owned.Wanted<500>

fn list_lessons(
  _: SignedIn<User>,
  _takes: QueryOnly<Filter, Paging>,
  filter: Filter,
  paging: Paging,
) -> Page<Lesson> {
  var rows = access.lessons()
  if filter.day is some(day) { rows = rows.where("day = {day}") }
  if filter.teacher_id is some(id) { rows = rows.where("teacher_id = {id}") }
  if filter.class_id is some(id) { rows = rows.where("class_id = {id}") }
  if filter.room_id is some(id) { rows = rows.where("room_id = {id}") }
  db.page<Lesson>(rows, "starts_at, id", paging.page())
}

fn show_lesson(_: SignedIn<User>, id: LessonId, _takes: PathOnly) -> Lesson {
  error.found(db.find<Lesson>(access.lessons(), id))
}

data NewLesson is Json {
  subject: Name,
  teacher_id: TeacherId,
  class_id: ClassId,
  room_id: RoomId,
  starts_at: WholeMinute,
  minutes: Minutes,
}

fn NewLesson.check_ids(self, edit tx: Tx) {
  teacher = tx.find<Teacher>(access.teachers(), @teacher_id)
  _ = error.check_field("teacher_id", teacher, "isn't a teacher's id")
  _ = error.check_field(
    "class_id",
    tx.find<Class>(access.classes(), @class_id),
    "isn't a class's id",
  )
  school.check_room_id(edit tx, "room_id", @room_id)
}

fn add_lesson(
  scheduler: Scheduler,
  edit tx: Tx,
  _takes: BodyOnly,
  new: NewLesson,
) -> Created<Lesson> {
  claim if succeeds {
    any refuse_faults(_, checked, were) returned _ { checked == result.value and were.is_empty() }
  }

  new.check_ids(edit tx)
  day = calendar.day_of(edit tx, new.starts_at)
  lesson = row.required(tx.execute_one<Lesson>("""
    insert into {scheduler.lessons()} (subject, teacher_id, class_id, room_id, day, starts_at, minutes)
    values ({new.subject}, {new.teacher_id}, {new.class_id}, {new.room_id}, {day},
      {new.starts_at}, {new.minutes})
    returning *
    """))

  // The reasons need the new lesson's id. A refusal undoes the insert.
  refuse_faults(edit tx, lesson, were: [])
  Created(lesson)
}

// The version is the one that the scheduler last saw. Without it, an edit that was prepared before
// a swap could put one of its lessons back.
data ChangedLesson is Json { version: Int, lesson: format.Flat<NewLesson> }

fn change_lesson(
  scheduler: Scheduler,
  edit tx: Tx,
  id: LessonId,
  _takes: BodyOnly,
  change: ChangedLesson,
) -> Lesson {
  before = error.found(tx.find<Lesson>(access.lessons(), id))
  if before.version != change.version {
    fail error.conflict("The lesson is now at version {before.version}.", code: "wrong_version")
  }

  new = change.lesson.value
  new.check_ids(edit tx)
  NewLesson { subject, teacher_id, class_id, room_id, starts_at, minutes } = new
  after = Lesson {
    id,
    version: before.version + 1,
    subject,
    teacher_id,
    class_id,
    room_id,
    day: calendar.day_of(edit tx, starts_at),
    starts_at,
    minutes,
  }

  // A lesson that stays as it's placed can't break anything more, and one that's over may no longer
  // fit its room or its limit.
  if after != (Lesson { ..before, version: after.version, subject }) {
    refuse_faults(edit tx, after, were: [before])
  }

  save(edit tx, scheduler, before, after)
  after
}

// Every change to a published lesson goes through here, so that main's claims cover it.
pub fn save(edit tx: Tx, scheduler: Scheduler, before: Lesson, after: Lesson) {
  tx.save(scheduler.lessons(), before, after)
}

fn cancel_lesson(scheduler: Scheduler, edit tx: Tx, id: LessonId, _takes: PathOnly) {
  tx.must_change("delete from {scheduler.lessons()} where id = {id}")
}

fn refuse_faults(edit tx: Tx, lesson: Lesson, were: [Lesson]) {
  claim if succeeds {
    any timetable_rows.timetable_around(_, placed) returned around {
      placed == [lesson] and around.allows([lesson], were)
    }
  }

  claim before refusal.because(given) {
    any timetable_rows.timetable_around(_, _) returned around {
      not around.allows([lesson], were) and every reason: Reason {
        given.has(reason) == around.has_fault([lesson], were, reason)
      }
    }
  }

  faults = timetable_rows.timetable_around(edit tx, [lesson]).faults([lesson], were)
  if not faults.is_empty() { fail refusal.because(faults) }
}
