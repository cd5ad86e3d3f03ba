// Starts copies in random time zones, between changes to the timetable that go through any of them.
// The model keeps no dates. It works each one out from the zone of the last start that went ahead.
import random
import server/scenarios { Reply, TestClient }
import ./scene { scheduler }

with scenarios

// Each zone's offset is the one that it has early in March 2027.
table Place | zone: Str          | hours_ahead: Int {
  utc       | "UTC"              | 0
  london    | "Europe/London"    | 0
  paris     | "Europe/Paris"     | 1
  auckland  | "Pacific/Auckland" | 13
  new_york  | "America/New_York" | -5
}

// A lesson lasts an hour, and that's each teacher's limit. Hours are counted from 1 March, in UTC.
data Entry { id: Int, version: Int, teacher: Int, hour: Int }

fn Entry.when(self) -> Text { "0{@hour / 24 + 1}T{(@hour % 24).zero_pad(2)}:00" }
fn Entry.date(self, place: Place) -> Text { "2027-03-0{(@hour + place.hours_ahead) / 24 + 1}" }

data Swap { path: Text, first: Entry, second: Entry }

data Run {
  place: Place = :utc,
  machines: List<Text> = ["server"],
  lessons: List<Entry> = [],
  swaps: List<Swap> = [],
  last_lesson_id: Int = 0,  // A refused lesson uses up an id too.
  teachers: List<TestClient>,
  rng: random.Rng,
}

fn Run.any_copy(edit self) -> TestClient {
  scheduler().with_host(@machines[@rng.below(@machines.size)])
}

// No two lessons share an hour, so only a limit can stand in the way of one.
fn Run.free_hour(edit self) -> Int {
  loop {
    hour = 48 + @rng.below(72)
    if not @lessons.any(lesson => lesson.hour == hour) { return hour }
  }
}

// The server has to have accepted these lessons exactly if nobody then has two on one date.
fn Run.place_lessons(edit self, placed: [Entry], reply: Reply) {
  next = @lessons.filter(lesson => not placed.any(new => new.id == lesson.id)) + placed
  if Set.of(next.map(lesson => (lesson.teacher, lesson.date(@place)))).size == next.size {
    expect reply.status() is 200 | 201
    @lessons = next
  } else {
    expect Set.of(scene.refused_for(reply)).keys() == ["over_daily_limit"]
  }
}

fn Run.start_copy(edit self) {
  (place, machine) = (Place.all[@rng.below(Place.all.size)], "copy{@machines.size}")
  moved = @lessons.filter(lesson => lesson.date(place) != lesson.date(@place))
  outcome = scene.start_in(place.zone, machine)
  if moved.is_empty() {
    expect outcome == "serving"
    @place = place
    @machines.push(machine)
  } else {
    expect outcome.contains(place.zone) and outcome.contains(@place.zone)
    expect moved.any(lesson => outcome.contains("lesson {lesson.id} "))
  }
}

fn Run.publish(edit self) {
  @last_lesson_id += 1
  new = Entry { id: @last_lesson_id, version: 1, teacher: 1 + @rng.below(2), hour: @free_hour() }
  body = scene.lesson_json(new.teacher, new.when())
  @place_lessons([new], @any_copy().post("/lessons", body))
}

fn Run.move_lesson(edit self) {
  was = copy @lessons[@rng.below(@lessons.size)]
  new = Entry { ..was, version: was.version + 1, hour: @free_hour() }
  body = scene.lesson_json(new.teacher, new.when(), version: was.version)
  @place_lessons([new], @any_copy().put("/lessons/{was.id}", body))
}

fn Run.cancel_lesson(edit self) {
  canceled = @lessons.remove(@rng.below(@lessons.size))
  expect @any_copy().delete("/lessons/{canceled.id}").status() == 204
}

fn Run.agree_on_swap(edit self) {
  @rng.shuffle(edit @lessons)
  [first, second, ..] = copy @lessons else return
  teachers = [@teachers[first.teacher - 1], @teachers[second.teacher - 1]]
  @swaps.push(Swap { path: scene.agree(teachers, [first.id, second.id]), first, second })
}

// The zone may have changed since the swap was agreed.
fn Run.approve_swap(edit self) {
  Swap { path, first, second } = @swaps.pop() else return
  reply = @any_copy().post("{path}/approve", "")
  if not (@lessons.has(first) and @lessons.has(second)) {
    expect Set.of(scene.refused_for(reply)).keys() == ["lesson_changed"]
    return
  }

  moved = [
    Entry { ..first, version: first.version + 1, hour: second.hour },
    Entry { ..second, version: second.version + 1, hour: first.hour },
  ]
  @place_lessons(moved, reply)
}

test "however copies are started, dates and limits go by the school's one zone" (seed: u64) {
  set_time_limit(5m)
  scene.with_server(() => {
    for name in ["A", "B"] { _ = (scene.add_class(name), scene.add_room(name)) }
    teachers = ["Ann", "Bo"].map(name => scene.add_teacher(name, 60).client)
    var run = Run { teachers, rng: random.new(seed) }
    for _ in 0..16 {
      match run.rng.below(10) {
        0..=2 => run.start_copy()
        3 if not run.lessons.is_empty() => run.move_lesson()
        4 if not run.lessons.is_empty() => run.cancel_lesson()
        5 | 6 if run.lessons.size >= 2 => run.agree_on_swap()
        7 if not run.swaps.is_empty() => run.approve_swap()
        else => run.publish()
      }

      expect scene.column(run.any_copy().get("/lessons"), "items", "day")
        == run.lessons.sorted_by(lesson => lesson.hour).map(lesson => lesson.date(run.place))
    }

    while not run.swaps.is_empty() { run.approve_swap() }
  })
}
