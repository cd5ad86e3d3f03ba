// Loads the part of the timetable that a change or a search is checked against.
import sql { Row }
import server/db { Tx }
import ./access { LessonId, TeacherId }
import ./school { Class, Room, Teacher }
import ./timetable { Lesson, TimeAway, Timetable }

// Loads every other lesson that could clash with one of these or count toward its teacher's day,
// and the limits and absences that apply to them.
pub fn timetable_around(edit tx: Tx, placed: [Lesson]) -> Timetable {
  placed_ids = placed.map(lesson => lesson.id)
  var others = Map<LessonId, Lesson>()
  for lesson in placed {
    nearby = tx.all<Lesson>("""
      select * from {access.lessons()}
      where id <> all({placed_ids}) and (
        teacher_id = {lesson.teacher_id} and day = {lesson.day}
        or (teacher_id = {lesson.teacher_id} or class_id = {lesson.class_id} or room_id = {lesson.room_id})
          and starts_at > {lesson.starts_at - 1m * timetable.max_minutes}
          and starts_at < {lesson.starts_at + 1m * lesson.minutes})
      order by id
      """)
    for other in take nearby { others[other.id] = other }
  }

  with_limits_of(edit tx, placed, others.values())
}

// Loads all that bears on any way for these lessons to trade their starts and rooms. It isn't known
// yet which of them will stay, so they're among the `others`.
pub fn timetable_for_trading(edit tx: Tx, traded: [Lesson]) -> Timetable {
  teacher_ids = traded.map(lesson => lesson.teacher_id)
  longest = traded.max_by(lesson => lesson.minutes) else panic("there's a lesson to trade")

  // Any of the lessons may take any of the slots. The first half finds what counts toward a limit:
  // their teachers' lessons on the slots' days. The second finds what could clash, which has to
  // start before the longest of them would end in a slot, and end after that slot starts.
  //
  // The lower bound on a start leaves out no more, since no lesson lasts over `max_minutes`. It's
  // there so that each slot reads a short range of the index on starts, and not every past lesson.
  others = tx.all<Lesson>("""
    select * from {access.lessons()}
    where teacher_id = any({teacher_ids}) and day = any({traded.map(lesson => lesson.day)}::date[])
    union
    select lesson.* from unnest({traded.map(lesson => lesson.starts_at)}::timestamptz[]) slot (starts_at)
    join {access.lessons()}
      on lesson.starts_at > slot.starts_at - {1m * timetable.max_minutes}::interval
        and lesson.starts_at < slot.starts_at + {1m * longest.minutes}::interval
    where upper(lesson.during) > slot.starts_at at time zone 'UTC' and (
      teacher_id = any({teacher_ids})
      or class_id = any({traded.map(lesson => lesson.class_id)})
      or room_id = any({traded.map(lesson => lesson.room_id)}))
    """)
  with_limits_of(edit tx, traded, others)
}

fn with_limits_of(edit tx: Tx, placed: [Lesson], take others: List<Lesson>) -> Timetable {
  teachers = tx.all<Teacher>(
    "select * from {access.teachers()} where id = any({placed.map(lesson => lesson.teacher_id)})"
  )
  classes = tx.all<Class>(
    "select * from {access.classes()} where id = any({placed.map(lesson => lesson.class_id)})"
  )
  rooms = tx.all<Room>(
    "select * from {access.rooms()} where id = any({placed.map(lesson => lesson.room_id)})"
  )
  Timetable {
    others,
    daily_limits: Map.of(teachers, teacher => (teacher.id, teacher.daily_minutes)),
    class_sizes: Map.of(classes, class => (class.id, class.students)),
    capacities: Map.of(rooms, room => (room.id, room.capacity)),
    absences: absences_around(edit tx, placed),
  }
}

data AbsenceRow is Row { teacher_id: TeacherId, time: TimeAway }

// These lessons' teachers' absences, from the first start until any lesson at the last would end.
fn absences_around(edit tx: Tx, placed: [Lesson]) -> Map<TeacherId, List<TimeAway>> {
  var absences = Map<TeacherId, List<TimeAway>>()
  starts = placed.map(lesson => lesson.starts_at)
  (some(first), some(last)) = (starts.min(), starts.max()) else return absences
  found = tx.all<AbsenceRow>("""
    select teacher_id, starts_at, ends_at from {access.all_absences()}
    where teacher_id = any({placed.map(lesson => lesson.teacher_id)})
      and ends_at > {first} and starts_at < {last + 1m * timetable.max_minutes}
    """)
  for AbsenceRow { teacher_id, time } in found { absences.get_or_insert(teacher_id, []).push(time) }
  absences
}
