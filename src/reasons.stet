// Why a change to the timetable or to a proposal is refused, for a program to read and in words.
import json { Json }
import time { Date }
import ./access { LessonId, RoomId, TeacherId }
import ./proposal { Status }

// What a lesson takes up while it lasts.
pub type Resource = teacher | class | room

pub type Reason =
  | double_booked(DoubleBooked)
  | room_overfull(RoomOverfull)
  | over_daily_limit(OverDailyLimit)
  | teacher_away(TeacherAway)
  | not_pending(NotPending)
  | lesson_changed(LessonChanged)
  | consent_missing(ConsentMissing)

pub Reason is Json { tag = :member("kind") }

pub data DoubleBooked {
  resource: Resource,
  id: Int,
  lesson_id: LessonId,
  other_lesson_id: LessonId,
}

pub data RoomOverfull { lesson_id: LessonId, room_id: RoomId, students: Int, capacity: Int }
pub data OverDailyLimit { teacher_id: TeacherId, day: Date, minutes: Int, limit: Int }
pub data TeacherAway { teacher_id: TeacherId, lesson_id: LessonId }
pub data NotPending { status: Status }
pub data LessonChanged { lesson_id: LessonId }
pub data ConsentMissing { teacher_id: TeacherId }

pub fn Reason.sentence(self) -> Text {
  match self {
    :double_booked(DoubleBooked { resource, id, lesson_id, other_lesson_id }) =>
      "Lessons {lesson_id} and {other_lesson_id} would need {resource.name} {id} at the same time."
    :room_overfull(RoomOverfull { lesson_id, room_id, students, capacity }) =>
      "Lesson {lesson_id} would put {students} students in room {room_id}, which holds {capacity}."
    :over_daily_limit(OverDailyLimit { teacher_id, day, minutes, limit }) =>
      "Teacher {teacher_id} would teach {minutes} minutes on {day}, over their limit of {limit}."
    :teacher_away(TeacherAway { teacher_id, lesson_id }) =>
      "Teacher {teacher_id} would be away during lesson {lesson_id}."
    :not_pending(NotPending { status }) => "The proposal is {status.name}."
    :lesson_changed(LessonChanged { lesson_id }) =>
      "Lesson {lesson_id} has been changed or canceled since the proposal."
    :consent_missing(ConsentMissing { teacher_id }) => "Teacher {teacher_id} doesn't consent."
  }
}
