import ./samples { lesson, march, timetable_with }

fn Timetable.explain(self, placed: [Lesson], were: [Lesson] = []) -> List<Text> {
  @faults(placed, were).map(reason => reason.sentence())
}

test "a lesson may start as another ends, and not a minute sooner" {
  around = timetable_with([lesson(1, "02T09:00")])
  expect around.faults([lesson(2, each("02T08:00", "02T10:00"), room: 1)], []).is_empty()
  expect around.explain([lesson(2, each("02T08:01", "02T09:00", "02T09:59"), room: 1)])
    == ["Lessons 2 and 1 would need room 1 at the same time."]
}

test "a lesson that runs past midnight clashes with one on the next day" {
  expect timetable_with([lesson(1, "02T23:30")]).explain([lesson(2, "03T00:15", class: 1)])
    == ["Lessons 2 and 1 would need class 1 at the same time."]
}

test "two placed lessons that clash are reported once for each thing that they share" {
  placed = [lesson(1, "02T09:00"), lesson(2, "02T09:10", minutes: 10, teacher: 1, room: 1)]
  expect timetable_with([]).explain(placed) == [
    "Lessons 2 and 1 would need teacher 1 at the same time.",
    "Lessons 2 and 1 would need room 1 at the same time.",
  ]
}

test "a room may be full, and not overfull" {
  var around = timetable_with([])
  expect around.faults([lesson(1, "02T09:00")], []).is_empty()
  around.class_sizes[ClassId(1)] = 21
  expect around.explain([lesson(1, "02T09:00", room: 2)])
    == ["Lesson 1 would put 21 students in room 2, which holds 20."]
}

test "a teacher's limit counts all of that day's lessons, and no others" {
  around = timetable_with([lesson(1, "02T09:00"), lesson(4, "03T09:00", teacher: 1)])
  second = lesson(2, "02T11:00", teacher: 1)
  expect around.faults([second], []).is_empty()
  expect around.explain([second, lesson(3, "02T13:00", minutes: 1, teacher: 1)])
    == ["Teacher 1 would teach 121 minutes on 2027-03-02, over their limit of 120."]
}

// Teacher 1 is away from 09:00 to 11:00, and has also recorded a part of that.
fn with_absences() -> Timetable {
  var around = timetable_with([])
  around.absences[TeacherId(1)] = ["02T10:00", "02T11:00"].map(end => TimeAway {
    starts_at: march("02T09:00"),
    ends_at: march(end),
  })

  around
}

test "a lesson may touch its teacher's absences, and is reported once if it overlaps them" {
  around = with_absences()
  expect around.explain([lesson(1, each("02T08:00", "02T11:00")), lesson(2, "02T09:00")]).is_empty()
  expect around.explain([lesson(2, each("02T08:01", "02T09:30", "02T10:59"), teacher: 1)])
    == ["Teacher 1 would be away during lesson 2."]
}

test "only a lesson that keeps its teacher, start and length may stay in an absence" {
  (around, placed) = (with_absences(), [lesson(1, "02T09:00")])
  expect around.explain(placed, were: [lesson(1, "02T09:00", class: 2, room: 2)]).is_empty()
  was = each(
    lesson(1, "02T09:00", teacher: 2),
    lesson(1, "02T09:01"),
    lesson(1, "02T09:00", minutes: 61),
    lesson(2, "02T09:00", teacher: 1),
  )
  expect around.explain(placed, were: [was]) == ["Teacher 1 would be away during lesson 1."]
}
