// The query for the timetable around some lessons. If it missed one, the proved check would pass a
// swap that only the database then refused, with no reasons. `timetable.a_part_is_enough` says what
// it has to load.
import time
import server/db
import server/scenarios
import server/test_db
import ./access { ClassId, RoomId, TeacherId }
import ./samples { lesson }
import ./scene { add_school, publish, scheduler, with_server }
import ./timetable { Lesson, Minutes, Timetable }

with scenarios

fn Lesson.ends_at(self) -> Moment { @starts_at + 1m * @minutes }

fn Lesson.matters_to(self, placed: Lesson) -> Bool {
  shares =
    @teacher_id == placed.teacher_id or @class_id == placed.class_id or @room_id == placed.room_id
  (shares and @starts_at < placed.ends_at() and placed.starts_at < @ends_at())
    or (@teacher_id == placed.teacher_id and @day == placed.day)
}

// The ids of the lessons that matter to any of `placed`, with any repeats.
fn mattering(others: [Lesson], placed: [Lesson]) -> List<Int> {
  others
    .filter(other => placed.any(own => other.matters_to(own)))
    .map(other => other.id.value)
    .sorted()
}

fn load_around(each_placed: [List<Lesson>]) -> List<Timetable> {
  with db.Pool = db.new_pool(), db.Db = test_db.of_scene() {
    db.snapshot(tx => each_placed.map(placed => timetable_around(edit tx, placed)))
  }
}

// The starts at which a lesson of this length just does and just doesn't meet `other`, or its day.
fn edges_of(other: Lesson, minutes: Minutes) -> List<Moment> {
  midnight = other.day.start_of_day()
  [
    other.starts_at - 1m * minutes,
    other.starts_at,
    other.ends_at(),
    midnight,
    midnight + 24h,
  ].flat_map(edge => [edge - 1m, edge, edge + 1m])
}

test "each lesson that matters is loaded, at every edge of its time and its day" {
  with_server(() => {
    _ = add_school()
    _ = scheduler().patch("/teachers/1", `{"daily_minutes":1440}`)
    var stored = List<Lesson>()
    for (when, minutes) in [("10T09:00", 1440), ("15T00:00", 1), ("15T23:59", 60)] {
      stored.push(lesson(publish(1, when, minutes), when, minutes, teacher: 1, class: 1, room: 1))
    }

    (teacher, class, room) = each((1, 2, 3), (2, 1, 3), (2, 3, 1))
    var probes = List<List<Lesson>>()
    for other in stored {
      for minutes in [1, 60, 1440] {
        probe = lesson(99, "01T00:00", minutes, teacher, class, room)
        for starts_at in edges_of(other, minutes) {
          probes.push([Lesson { ..probe, starts_at, day: time.date(starts_at) }])
        }
      }
    }

    for at, around in load_around(probes) {
      expect mattering(around.others, probes[at]) == mattering(stored, probes[at])
    }
  })
}

test "a swap's surroundings have each lesson once, none of its own, and all of its limits" {
  with_server(() => {
    _ = add_school()
    _ = scheduler().patch("/teachers/2", `{"daily_minutes":130}`)
    _ = scheduler().patch("/rooms/2", `{"capacity":31}`)
    _ = scheduler().patch("/classes/3", `{"students":12}`)
    _ = [
      publish(1, "02T09:00"),
      publish(2, "05T09:00"),
      publish(1, "05T14:00"),  // Both of the moved lessons will meet this one.
      publish(3, "05T15:00"),  // Only the last will meet this.
    ]
    placed: List<Lesson> = [
      lesson(1, "05T09:00", room: 2),
      lesson(2, "05T14:30", class: 3, room: 1),
    ]

    around = load_around([placed])[0]
    expect around.others.sorted_by(other => other.id.value) == [
      lesson(3, "05T14:00", teacher: 1, class: 1, room: 1),
      lesson(4, "05T15:00", teacher: 3, class: 3, room: 3),
    ]
    expect around.daily_limits == Map.of_pairs([(TeacherId(1), 120), (TeacherId(2), 130)])
    expect around.class_sizes == Map.of_pairs([(ClassId(1), 20), (ClassId(3), 12)])
    expect around.capacities == Map.of_pairs([(RoomId(1), 30), (RoomId(2), 31)])
  })
}
