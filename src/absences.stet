// The routes by which a teacher says when they're away.
import error
import json { Json }
import sql { Row }
import server/db { Page, Tx }
import server/http { Created, Later, SignedIn }
import server/owned
import server/row
import server/verbs { Verbs }
import ./access { AbsenceId, Absences, ForTeacher, LessonId, TeacherId, User }
import ./calendar { WholeMinute }
import ./inputs { BodyOnly, PathOnly, QueryOnly }
import ./school { Teacher }

pub fn add_routes(edit router: http.Router<User>) {
  router.query("GET /teachers/:id/absences", list_absences)
  router.change("POST /teachers/:id/absences", add_absence)
  router.change("DELETE /teachers/:id/absences/:absence_id", remove_absence)
}

data Absence is Json, Row {
  id: AbsenceId,
  teacher_id: TeacherId,
  starts_at: Moment,
  ends_at: Moment,
  lesson_ids: List<LessonId>,  // The teacher's lessons that overlap it now, by start.
}

fn with_lessons(absences: sql.Rows<Absences>) -> sql.Rows<Absence> {
  """
    select id, teacher_id, starts_at, ends_at, array(
      select lesson.id from {access.lessons()}
      where lesson.teacher_id = absence.teacher_id and lesson.starts_at < absence.ends_at
        and upper(lesson.during) > absence.starts_at at time zone 'UTC'
      order by lesson.starts_at
    ) as lesson_ids
    from {absences}
    """
}

fn check_teacher_exists(edit tx: Tx, id: TeacherId) {
  _ = error.found(tx.find<Teacher>(access.teachers(), id))
}

type Paging = owned.Wanted<100>

fn list_absences(
  user: SignedIn<User>,
  edit tx: Tx,
  id: TeacherId,
  takes: Later<QueryOnly<Paging>>,
  paging: Later<Paging>,
) -> Page<Absence> {
  absences = access.absences_of(user, id)
  check_teacher_exists(edit tx, id)
  inputs.refuse_stray_input(takes)
  tx.page<Absence>(with_lessons(absences), "starts_at, id", paging.read().page())
}

const max_absences = 1000

data NewAbsence is Json { starts_at: WholeMinute, ends_at: WholeMinute }

fn add_absence(
  teacher: ForTeacher,
  edit tx: Tx,
  _takes: BodyOnly,
  new: NewAbsence,
) -> Created<Absence> {
  if new.ends_at <= new.starts_at {
    fail error.bad_request("An absence has to end after it starts.")
  }

  check_teacher_exists(edit tx, teacher.id)
  if row.required(tx.one<Int>("select count(*) from {teacher.absences()}")) >= max_absences {
    fail error.conflict(
      "A teacher can have {max_absences} absences, counting past ones. Remove one first.",
      code: "too_many_absences",
    )
  }

  id = row.required(tx.execute_one<AbsenceId>("""
    insert into {teacher.absences()} (teacher_id, starts_at, ends_at)
    values ({teacher.id}, {new.starts_at}, {new.ends_at}) returning id
    """))
  Created(row.required(tx.find<Absence>(with_lessons(teacher.absences().read_only()), id)))
}

fn remove_absence(teacher: ForTeacher, edit tx: Tx, absence_id: AbsenceId, _takes: PathOnly) {
  tx.must_change("delete from {teacher.absences()} where id = {absence_id}")
}
