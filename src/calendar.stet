// The school's time zone, which says what day a lesson is on. The database has it, and no copy of
// the server keeps its own, since the next one to start may change it.
import settings
import sql { Row }
import time { Date }
import tzdata
import zone { Zone }
import server/config
import server/db { Tx }
import server/row
import ./access { LessonId, Startup }

// The range leaves a date that can be written in every time zone.
const first_minute = Date { year: 1970, month: 1, day: 1 }.start_of_day()
const end_of_range = Date { year: 9999, month: 1, day: 1 }.start_of_day()

// A lesson's start, or either end of an absence.
pub type WholeMinute = Moment
  where first_minute <= it < end_of_range and it == it.round_down(1m),
    "must be a whole minute in the years 1970 to 9998"

// A wrong zone would count lessons toward the wrong day's limit, so there's no default.
pub fn zone_setting() -> Zone {
  name = settings.text("TIME_ZONE") else fail config.invalid("TIME_ZONE", "it isn't set")
  tzdata.load(name) else fail config.invalid("TIME_ZONE", "it isn't a name such as Europe/London")
}

fn saved_zone_name(edit tx: Tx) -> Text? {
  tx.one<Text>("select time_zone from {access.calendar()}")
}

// The school's date at that time.
pub fn day_of(edit tx: Tx, moment: Moment) -> Date {
  name = row.required(saved_zone_name(edit tx))
  school_zone = tzdata.load(name) else panic("this build doesn't know the school's time zone")
  school_zone.to_local(moment).date
}

// Makes this the school's zone, or fails if that would put a lesson on another day. A database's
// first zone isn't checked.
pub fn adopt(edit tx: Tx, wanted: Zone) {
  startup = Startup.wait_for_turn(edit tx)
  name = wanted.name() else panic("tzdata names its zones")
  if saved_zone_name(edit tx) is some(current) {
    if current == name { return }

    // Proposals needn't be checked. A pending one's slots are those of published lessons.
    if first_misdated(edit tx, wanted) is some(lesson) {
      fail config.invalid(
        "TIME_ZONE",
        "the school's zone is {current}, and {name} would put lesson {lesson.id.value} on another day",
      )
    }
  }

  tx.execute("""
    insert into {startup.calendar()} (time_zone) values ({name})
    on conflict (is_only_row) do update set time_zone = excluded.time_zone
    """)
}

data DatedLesson is Row { id: LessonId, day: Date, starts_at: Moment }

fn first_misdated(edit tx: Tx, wanted: Zone) -> DatedLesson? {
  lessons = tx.all<DatedLesson>("select id, day, starts_at from {access.lessons()} order by id")
  lessons.first_where(lesson => wanted.to_local(lesson.starts_at).date != lesson.day)
}
