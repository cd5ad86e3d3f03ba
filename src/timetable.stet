// The timetable's constraints: no double booking, no overfull room, nobody over their limit, and no
// new teaching for someone who's away.
import json { Json }
import sql { Row }
import time { Date }
import ./access { ClassId, LessonId, RoomId, TeacherId }
import ./reasons { DoubleBooked, OverDailyLimit, Reason, Resource, RoomOverfull, TeacherAway }

pub const max_minutes = 24 * 60
pub type Minutes = Int where 1 <= it <= max_minutes

pub data Lesson is Json, Row {
  id: LessonId,
  version: Int,  // This goes up with each change to the lesson.
  subject: Text,
  teacher_id: TeacherId,
  class_id: ClassId,
  room_id: RoomId,
  day: Date,  // The school's date at the start. All of the lesson counts toward that day's limit.
  starts_at: Moment,
  minutes: Minutes,
}

pub fn Lesson.id_of(self, resource: Resource) -> Int {
  match resource {
    :teacher => @teacher_id.value
    :class => @class_id.value
    :room => @room_id.value
  }
}

pub spec fn Lesson.takes_up(self, resource: Resource, id: Int) -> Bool {
  match resource {
    :teacher => id == @teacher_id.value
    :class => id == @class_id.value
    :room => id == @room_id.value
  }
}

pub spec fn Lesson.is_under_way(self, micros: Int) -> Bool {
  0 <= micros - @starts_at.micros() < @minutes * 60_000_000
}

// A lesson may start just as another ends.
pub fn overlap(a: Lesson, b: Lesson) -> Bool {
  claim result == any micros: Int { a.is_under_way(micros) and b.is_under_way(micros) }

  spec later_start = max(a.starts_at.micros(), b.starts_at.micros())
  overlaps =
    a.starts_at - b.starts_at < 1m * b.minutes and b.starts_at - a.starts_at < 1m * a.minutes
  prove if overlaps { a.is_under_way(later_start) and b.is_under_way(later_start) }
  overlaps
}

pub spec fn clash(a: Lesson, b: Lesson) -> Bool {
  overlap(a, b)
    and (a.teacher_id == b.teacher_id or a.class_id == b.class_id or a.room_id == b.room_id)
}

// The time that one of a teacher's absences covers.
pub data TimeAway is Row { starts_at: Moment, ends_at: Moment } where @starts_at < @ends_at

spec fn TimeAway.covers(self, micros: Int) -> Bool {
  @starts_at.micros() <= micros < @ends_at.micros()
}

// Touching at an end isn't overlapping.
fn TimeAway.overlaps(self, lesson: Lesson) -> Bool {
  claim result == any micros: Int { @covers(micros) and lesson.is_under_way(micros) }

  spec later_start = max(@starts_at.micros(), lesson.starts_at.micros())
  overlaps = lesson.starts_at < @ends_at and @starts_at - lesson.starts_at < 1m * lesson.minutes
  prove if overlaps { @covers(later_start) and lesson.is_under_way(later_start) }
  overlaps
}

// The part of the timetable that bears on some lessons which are about to be placed in it. Its
// methods take those as `placed`, and as `were` in the form that any of them had until now.
pub data Timetable {
  others: List<Lesson>,  // The lessons that stay where they are.
  daily_limits: Map<TeacherId, Int>,
  class_sizes: Map<ClassId, Int>,
  capacities: Map<RoomId, Int>,
  absences: Map<TeacherId, List<TimeAway>>,
}

pub spec fn Timetable.has_no_clash(self, placed: [Lesson]) -> Bool {
  every i in 0..placed.size {
    (every other in @others { not clash(placed[i], other) })
      and every j in 0..i { not clash(placed[i], placed[j]) }
  }
}

pub spec fn Timetable.fits_room(self, lesson: Lesson) -> Bool {
  @class_sizes.get(lesson.class_id) is some(students)
    and @capacities.get(lesson.room_id) is some(capacity)
    and students <= capacity
}

pub spec fn minutes_taught(lessons: [Lesson], teacher_id: TeacherId, day: Date) -> Int {
  lessons.sum(lesson => if lesson.teacher_id == teacher_id and lesson.day == day {
    lesson.minutes
  } else {
    0
  })
}

pub spec fn Timetable.is_within_limit(
  self,
  placed: [Lesson],
  teacher_id: TeacherId,
  day: Date,
) -> Bool {
  @daily_limits.get(teacher_id) is some(limit)
    and minutes_taught(@others, teacher_id, day) + minutes_taught(placed, teacher_id, day) <= limit
}

spec fn Timetable.meets_absence(self, lesson: Lesson) -> Bool {
  @absences.get(lesson.teacher_id) is some(times) and any time in times { time.overlaps(lesson) }
}

// A lesson that keeps its teacher, start and length is exempt.
spec fn Timetable.lacks_teacher(self, lesson: Lesson, were: [Lesson]) -> Bool {
  @meets_absence(lesson) and not any was in were {
    was.id == lesson.id
      and was.teacher_id == lesson.teacher_id
      and was.starts_at == lesson.starts_at
      and was.minutes == lesson.minutes
  }
}

pub spec fn Timetable.allows(self, placed: [Lesson], were: [Lesson]) -> Bool {
  @has_no_clash(placed)
    and (every lesson in placed { @fits_room(lesson) })
    and (every lesson in placed { @is_within_limit(placed, lesson.teacher_id, lesson.day) })
    and every lesson in placed { not @lacks_teacher(lesson, were) }
}

// ## What a refusal may say

spec fn is_booking_of(booking: DoubleBooked, lesson: Lesson, other: Lesson) -> Bool {
  booking.lesson_id == lesson.id
    and booking.other_lesson_id == other.id
    and overlap(lesson, other)
    and lesson.takes_up(booking.resource, booking.id)
    and other.takes_up(booking.resource, booking.id)
}

// If two placed lessons clash, the later one in the list is named first.
spec fn Timetable.is_double_booked(self, placed: [Lesson], booking: DoubleBooked) -> Bool {
  any i in 0..placed.size {
    (any other in @others { is_booking_of(booking, placed[i], other) })
      or any j in 0..i { is_booking_of(booking, placed[i], placed[j]) }
  }
}

spec fn Timetable.is_overfull(self, placed: [Lesson], room: RoomOverfull) -> Bool {
  room.students > room.capacity
    and @capacities.get(room.room_id) == some(room.capacity)
    and any lesson in placed {
      lesson.id == room.lesson_id
        and lesson.room_id == room.room_id
        and @class_sizes.get(lesson.class_id) == some(room.students)
    }
}

spec fn Timetable.exceeds_limit(self, placed: [Lesson], over: OverDailyLimit) -> Bool {
  over.minutes > over.limit
    and @daily_limits.get(over.teacher_id) == some(over.limit)
    and over.minutes
      == minutes_taught(@others, over.teacher_id, over.day)
        + minutes_taught(placed, over.teacher_id, over.day)
}

spec fn Timetable.is_overlong(self, placed: [Lesson], over: OverDailyLimit) -> Bool {
  @exceeds_limit(placed, over) and any lesson in placed {
    lesson.teacher_id == over.teacher_id and lesson.day == over.day
  }
}

spec fn Timetable.is_unstaffed(self, placed: [Lesson], were: [Lesson], away: TeacherAway) -> Bool {
  any lesson in placed {
    lesson.id == away.lesson_id
      and lesson.teacher_id == away.teacher_id
      and @lacks_teacher(lesson, were)
  }
}

// Placing these lessons would break a constraint just as the reason says, in every id and number.
pub spec fn Timetable.has_fault(self, placed: [Lesson], were: [Lesson], reason: Reason) -> Bool {
  match reason {
    :double_booked(booking) => @is_double_booked(placed, booking)
    :room_overfull(room) => @is_overfull(placed, room)
    :over_daily_limit(over) => @is_overlong(placed, over)
    :teacher_away(away) => @is_unstaffed(placed, were, away)
    :not_pending(_) | :lesson_changed(_) | :consent_missing(_) => false
  }
}

// ## The check

// Returns each constraint that would be broken by placing all of these lessons at once.
pub fn Timetable.faults(self, placed: [Lesson], were: [Lesson]) -> List<Reason> {
  claim result.is_empty() == @allows(placed, were)
  claim every reason: Reason { result.has(reason) == @has_fault(placed, were, reason) }

  @double_bookings(placed)
    + @overfull_rooms(placed)
    + @overlong_days(placed)
    + @absent_teachers(placed, were)
}

fn Timetable.double_bookings(self, placed: [Lesson]) -> List<Reason> {
  claim result.is_empty() == @has_no_clash(placed)
  claim every reason: Reason {
    result.has(reason) == (reason is :double_booked(booking) and @is_double_booked(placed, booking))
  }

  var found = List<Reason>()
  for at, lesson in placed {
    found += clashes(lesson, @others) + clashes(lesson, placed[..at])
  }

  found
}

fn clashes(lesson: Lesson, others: [Lesson]) -> List<Reason> {
  claim result.is_empty() == every other in others { not clash(lesson, other) }
  claim every reason: Reason {
    result.has(reason)
      == (reason is :double_booked(booking)
        and any other in others { is_booking_of(booking, lesson, other) })
  }

  var found = List<Reason>()
  for other in others {
    if not overlap(lesson, other) { continue }
    for resource in Resource.all {
      id = lesson.id_of(resource)
      if id == other.id_of(resource) {
        found.push(:double_booked(DoubleBooked {
          resource,
          id,
          lesson_id: lesson.id,
          other_lesson_id: other.id,
        }))
      }
    }
  }

  found
}

fn Timetable.overfull_rooms(self, placed: [Lesson]) -> List<Reason> {
  claim result.is_empty() == every lesson in placed { @fits_room(lesson) }
  claim every reason: Reason {
    result.has(reason) == (reason is :room_overfull(room) and @is_overfull(placed, room))
  }

  var found = List<Reason>()
  for Lesson { id, class_id, room_id, .. } in placed {
    students = @class_sizes.get(class_id) else panic("a placed lesson's class is loaded")
    capacity = @capacities.get(room_id) else panic("a placed lesson's room is loaded")
    if students > capacity {
      found.push(:room_overfull(RoomOverfull { lesson_id: id, room_id, students, capacity }))
    }
  }

  found
}

fn Timetable.overlong_days(self, placed: [Lesson]) -> List<Reason> {
  claim result.is_empty()
    == every lesson in placed { @is_within_limit(placed, lesson.teacher_id, lesson.day) }
  claim every reason: Reason {
    result.has(reason) == (reason is :over_daily_limit(over) and @is_overlong(placed, over))
  }

  var found = List<Reason>()
  for at, Lesson { teacher_id, day, .. } in placed {
    invariant every over: OverDailyLimit {
      found.has(:over_daily_limit(over))
        == (@exceeds_limit(placed, over) and any lesson in placed[..at] {
          lesson.teacher_id == over.teacher_id and lesson.day == over.day
        })
    }

    limit = @daily_limits.get(teacher_id) else panic("a placed lesson's teacher is loaded")
    minutes = workload(@others, teacher_id, day) + workload(placed, teacher_id, day)
    if minutes > limit {
      _ = found.push_unique(:over_daily_limit(OverDailyLimit { teacher_id, day, minutes, limit }))
    }
  }

  found
}

fn workload(lessons: [Lesson], teacher_id: TeacherId, day: Date) -> Int {
  claim result == minutes_taught(lessons, teacher_id, day)

  var minutes = 0
  for lesson in lessons {
    if lesson.teacher_id == teacher_id and lesson.day == day { minutes += lesson.minutes }
  }

  minutes
}

fn Timetable.absent_teachers(self, placed: [Lesson], were: [Lesson]) -> List<Reason> {
  claim result.is_empty() == every lesson in placed { not @lacks_teacher(lesson, were) }
  claim every reason: Reason {
    result.has(reason) == (reason is :teacher_away(away) and @is_unstaffed(placed, were, away))
  }

  var found = List<Reason>()
  for lesson in placed {
    if were.any(was => is_same_duty(was, lesson)) { continue }
    if @absences.get(lesson.teacher_id) is some(times)
        and times.any(time => time.overlaps(lesson)) {
      found.push(:teacher_away(TeacherAway { teacher_id: lesson.teacher_id, lesson_id: lesson.id }))
    }
  }

  found
}

fn is_same_duty(a: Lesson, b: Lesson) -> Bool {
  (a.id, a.teacher_id, a.starts_at, a.minutes) == (b.id, b.teacher_id, b.starts_at, b.minutes)
}

// ## What the constraints are for

// At that instant, no two of these lessons are using the same teacher, class or room.
spec fn has_one_use_at_a_time(lessons: [Lesson], resource: Resource, micros: Int) -> Bool {
  every i in 0..lessons.size {
    every j in 0..i {
      if lessons[i].is_under_way(micros) and lessons[j].is_under_way(micros) {
        lessons[i].id_of(resource) != lessons[j].id_of(resource)
      }
    }
  }
}

pub proof fn nobody_is_in_two_places(
  around: Timetable,
  placed: [Lesson],
  were: [Lesson],
  resource: Resource,
  micros: Int,
) {
  require around.allows(placed, were), has_one_use_at_a_time(around.others, resource, micros)

  claim has_one_use_at_a_time(around.others + placed, resource, micros)
}

// This is about every teacher and day, and not only those that `allows` looks at.
pub proof fn nobody_is_pushed_over_their_limit(
  around: Timetable,
  placed: [Lesson],
  were: [Lesson],
  teacher_id: TeacherId,
  day: Date,
) {
  require around.allows(placed, were)

  claim if around.daily_limits.get(teacher_id) is some(limit)
      and minutes_taught(around.others, teacher_id, day) <= limit {
    minutes_taught(around.others + placed, teacher_id, day) <= limit
  }
}

// ## How much of the timetable the check needs

spec fn bears_on(other: Lesson, placed: [Lesson]) -> Bool {
  any lesson in placed {
    clash(lesson, other) or (other.teacher_id == lesson.teacher_id and other.day == lesson.day)
  }
}

spec fn Timetable.bearing_on(self, placed: [Lesson]) -> [Lesson] {
  @others.filter(other => bears_on(other, placed))
}

spec fn stays(other: Lesson, placed: [Lesson]) -> Bool {
  every lesson in placed { lesson.id != other.id }
}

pub spec fn Timetable.without(self, placed: [Lesson]) -> Timetable {
  Timetable { ..self, others: @others.filter(other => stays(other, placed)) }
}

// Those of `published` that stay where they are, and bear on the placed ones.
pub fn staying_near(published: [Lesson], placed: [Lesson]) -> List<Lesson> {
  claim result == published.filter(other => stays(other, placed) and bears_on(other, placed))

  published.filter(
    other => placed.any(lesson => is_near(lesson, other))
      and placed.all(lesson => lesson.id != other.id)
  )
}

fn is_near(a: Lesson, b: Lesson) -> Bool {
  claim result == (clash(a, b) or (a.teacher_id == b.teacher_id and a.day == b.day))

  if a.teacher_id == b.teacher_id { return a.day == b.day or overlap(a, b) }
  (a.class_id == b.class_id or a.room_id == b.room_id) and overlap(a, b)
}

spec fn Timetable.has_limits_of(self, whole: Timetable, lesson: Lesson) -> Bool {
  @daily_limits.get(lesson.teacher_id) == whole.daily_limits.get(lesson.teacher_id)
    and @class_sizes.get(lesson.class_id) == whole.class_sizes.get(lesson.class_id)
    and @capacities.get(lesson.room_id) == whole.capacities.get(lesson.room_id)
    and @meets_absence(lesson) == whole.meets_absence(lesson)
}

// A part gives the same answer as the whole timetable, if it has each lesson that bears on the
// placed ones, once, their limits, and the absences that they meet. around.tests checks that the
// server loads such a part.
pub proof fn a_part_is_enough(part: Timetable, whole: Timetable, placed: [Lesson], were: [Lesson]) {
  require is_permutation(part.bearing_on(placed), whole.bearing_on(placed))
  require every lesson in placed { part.has_limits_of(whole, lesson) }

  claim part.allows(placed, were) == whole.allows(placed, were)
  claim every reason: Reason {
    part.has_fault(placed, were, reason) == whole.has_fault(placed, were, reason)
  }

  prove every other: Lesson {
    if bears_on(other, placed) { part.others.has(other) == whole.others.has(other) }
  }

  prove every lesson in placed {
    minutes_taught(part.others, lesson.teacher_id, lesson.day)
      == minutes_taught(whole.others, lesson.teacher_id, lesson.day)
  } by {
    the_rest_add_no_minutes(part, placed, lesson)
    the_rest_add_no_minutes(whole, placed, lesson)  // Both totals come from the same lessons.
  }
}

// So a search can check each swap against just the lessons from `staying_near`.
pub proof fn near_lessons_are_enough(
  part: Timetable,
  whole: Timetable,
  placed: [Lesson],
  were: [Lesson],
) {
  require identical(part, Timetable { ..whole, others: part.others })
  require part.others
    == whole.others.filter(other => stays(other, placed) and bears_on(other, placed))

  claim part.allows(placed, were) == whole.without(placed).allows(placed, were)

  a_part_is_enough(part, whole.without(placed), placed, were)
}

proof fn the_rest_add_no_minutes(around: Timetable, placed: [Lesson], lesson: Lesson) {
  require placed.has(lesson)

  claim minutes_taught(around.bearing_on(placed), lesson.teacher_id, lesson.day)
    == minutes_taught(around.others, lesson.teacher_id, lesson.day)
}
