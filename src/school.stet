// The routes for the school's teachers.
import json { Json }
import sql { Row }
import server/db { Tx }
import server/http { Created }
import server/row
import server/verbs { Verbs }
import ./access { Scheduler, TeacherId }

pub fn add_routes(edit router: http.Router<Text>) { router.change("POST /teachers", add_teacher) }

pub type Name = Text
  where 1 <= it.char_count() <= 100 and not it.is_blank(),
    "must have 1 to 100 characters, and not be blank"

type DailyMinutes = Int where 0 <= it <= 24 * 60

data Teacher is Json, Row { id: TeacherId, name: Text, daily_minutes: Int }
data NewTeacher is Json { name: Name, daily_minutes: DailyMinutes }

fn add_teacher(scheduler: Scheduler, edit tx: Tx, new: NewTeacher) -> Created<Teacher> {
  Created(row.required(tx.execute_one<Teacher>("""
    insert into {scheduler.teachers()} (name, daily_minutes)
    values ({new.name}, {new.daily_minutes}) returning id, name, daily_minutes
    """)))
}
