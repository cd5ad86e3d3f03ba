import ./samples { lesson, march }

test "in a cycle, each lesson takes the next one's time and room, and keeps its length" {
  moves = rotate([
    Link { lesson: lesson(1, "02T09:00", minutes: 45) },
    Link { lesson: lesson(2, "03T10:00"), room_id: RoomId(2) },
    Link { lesson: lesson(3, "04T11:00", minutes: 90) },
  ])
  expect moves.map(move => move.moved()) == [
    Lesson { ..lesson(1, "03T10:00", minutes: 45, room: 2), version: 2 },
    Lesson { ..lesson(2, "04T11:00"), version: 2 },
    Lesson { ..lesson(3, "02T09:00", minutes: 90, room: 1), version: 2 },
  ]
}

test "a proposal lasts a week, or until its earliest lesson starts" {
  moves = rotate([Link { lesson: lesson(1, "20T09:00") }, Link { lesson: lesson(2, "10T09:00") }])
  expect expiry(moves, march("01T12:00")) == march("08T12:00")
  expect expiry(moves, march("05T12:00")) == march("10T09:00")
}

test "a teacher with two lessons in a cycle is affected once" {
  lessons = [lesson(1, "02T09:00"), lesson(2, "02T10:00"), lesson(3, "02T11:00", teacher: 1)]
  expect affected_teachers(rotate(lessons.map(each_lesson => Link { lesson: each_lesson })))
    == [TeacherId(1), TeacherId(2)]
}
