// Values for the tests of the rules, which need no server.
import time
import ./access { ClassId, LessonId, RoomId, TeacherId }
import ./timetable { Lesson, Minutes, Timetable }

// A time in March 2027, such as "02T09:00".
pub fn march(when: Str) -> Moment { time.parse("2027-03-{when}:00Z") else panic("not a time") }

// Unless it's told otherwise, lesson n has teacher n, class n and room n.
pub fn lesson(
  id: Int,
  when: Str,
  minutes: Minutes = 60,
  teacher: Int? = none,
  class: Int? = none,
  room: Int? = none,
) -> Lesson {
  Lesson {
    id: LessonId(id),
    version: 1,
    subject: "Maths",
    teacher_id: TeacherId(teacher else id),
    class_id: ClassId(class else id),
    room_id: RoomId(room else id),
    day: time.date(march(when)),
    starts_at: march(when),
    minutes,
  }
}

// Each teacher may teach two hours a day, and each class just fills each room.
pub fn timetable_with(others: [Lesson]) -> Timetable {
  ids = [1, 2, 3, 4]
  Timetable {
    others,
    daily_limits: Map.of(ids, id => (TeacherId(id), 120)),
    class_sizes: Map.of(ids, id => (ClassId(id), 20)),
    capacities: Map.of(ids, id => (RoomId(id), 20)),
    absences: Map(),
  }
}
