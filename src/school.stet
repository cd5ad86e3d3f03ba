// The routes for the school's teachers, classes and rooms. If a new limit or size would make a
// published lesson break a constraint, a rule in database.stet refuses it.
import error
import json { Json }
import sql { Row }
import unicode
import server/auth
import server/db { Page, Tx }
import server/http { Created, SignedIn }
import server/owned
import server/row
import server/verbs { Verbs }
import ./access { ClassId, RoomId, Scheduler, TeacherId, User }
import ./inputs { BodyOnly, PathOnly, QueryOnly }
import ./reasons { Resource }
import ./refusal

pub fn add_routes(edit router: http.Router<User>) {
  router.read("GET /teachers", list_teachers)
  router.change("POST /teachers", add_teacher)
  router.change("PATCH /teachers/:id", set_daily_limit)

  // A token is never stored, so a retry can't be sent the same one. It gets a new one.
  router.change("POST /teachers/:id/token", replace_token, key: :ignored)

  router.read("GET /classes", list_classes)
  router.change("POST /classes", add_class)
  router.change("PATCH /classes/:id", set_class_size)

  router.read("GET /rooms", list_rooms)
  router.change("POST /rooms", add_room)
  router.change("PATCH /rooms/:id", set_capacity)
}

pub type Name = Text
  where 1 <= it.char_count() <= 100 and not it.is_blank(),
    "must have 1 to 100 characters, and not be blank"

type DailyMinutes = Int where 0 <= it <= 24 * 60
type HeadCount = Int where 0 <= it <= 100_000
type Paging = owned.Wanted<500>

// ## Teachers

pub data Teacher is Json, Row { id: TeacherId, name: Text, daily_minutes: Int }
data NewTeacher is Json { name: Name, daily_minutes: DailyMinutes }

fn list_teachers(_: SignedIn<User>, _takes: QueryOnly<Paging>, paging: Paging) -> Page<Teacher> {
  db.page<Teacher>(access.teachers(), "id", paging.page())
}

fn add_teacher(
  scheduler: Scheduler,
  edit tx: Tx,
  _takes: BodyOnly,
  new: NewTeacher,
) -> Created<Teacher> {
  Created(row.required(tx.execute_one<Teacher>("""
    insert into {scheduler.teachers()} (name, daily_minutes)
    values ({new.name}, {new.daily_minutes}) returning id, name, daily_minutes
    """)))
}

data DailyLimit is Json { daily_minutes: DailyMinutes }

fn set_daily_limit(
  scheduler: Scheduler,
  edit tx: Tx,
  id: TeacherId,
  _takes: BodyOnly,
  new: DailyLimit,
) -> Teacher {
  error.found(tx.execute_one<Teacher>("""
    update {scheduler.teachers()} set daily_minutes = {new.daily_minutes} where id = {id}
    returning id, name, daily_minutes
    """))
}

// The teacher's last token stops working.
fn replace_token(
  scheduler: Scheduler,
  edit tx: Tx,
  id: TeacherId,
  _takes: PathOnly,
) -> http.Response {
  token = auth.new_token()
  tx.must_change("update {scheduler.teachers()} set token_hash = {token.hash} where id = {id}")
  http.json_with_token(201, "token", token)
}

// ## The names of classes and rooms

// Two names are the same if their keys are. `unicode.name_key` wouldn't do, since it keeps inner
// white space, and ignores differences other than case.
fn name_key(name: Str) -> Text { unicode.words(unicode.lower(name)).join(" ") }

data Named is Row { id: Int, name: Text }

// Writes take turns, so a name that passes is still free when it's saved. A unique index couldn't
// do this, since an older database may already have twins.
fn refuse_taken_name(edit tx: Tx, resource: Resource, existing: sql.Rows<Named>, name: Str) {
  key = name_key(name)
  all = tx.all<Named>("select * from {existing} named order by id")
  if all.first_where(other => name_key(other.name) == key) is some(holder) {
    fail refusal.name_taken(resource, holder.id, holder.name)
  }
}

// ## Classes

pub data Class is Json, Row { id: ClassId, name: Text, students: Int }
data NewClass is Json { name: Name, students: HeadCount }

fn list_classes(_: SignedIn<User>, _takes: QueryOnly<Paging>, paging: Paging) -> Page<Class> {
  db.page<Class>(access.classes(), "id", paging.page())
}

fn add_class(scheduler: Scheduler, edit tx: Tx, _takes: BodyOnly, new: NewClass) -> Created<Class> {
  refuse_taken_name(edit tx, :class, "select id, name from {access.classes()}", new.name)
  Created(row.required(tx.execute_one<Class>("""
    insert into {scheduler.classes()} (name, students) values ({new.name}, {new.students})
    returning *
    """)))
}

data ClassSize is Json { students: HeadCount }

fn set_class_size(
  scheduler: Scheduler,
  edit tx: Tx,
  id: ClassId,
  _takes: BodyOnly,
  new: ClassSize,
) -> Class {
  error.found(
    tx.execute_one<Class>(
      "update {scheduler.classes()} set students = {new.students} where id = {id} returning *"
    )
  )
}

// ## Rooms

pub data Room is Json, Row { id: RoomId, name: Text, capacity: Int }
data NewRoom is Json { name: Name, capacity: HeadCount }

pub fn find_room(edit tx: Tx, id: RoomId) -> Room? { tx.find<Room>(access.rooms(), id) }

// Fails with a 400 that names the field, unless it has a room's id.
pub fn check_room_id(edit tx: Tx, field: Str, id: RoomId) {
  _ = error.check_field(field, find_room(edit tx, id), "isn't a room's id")
}

fn list_rooms(_: SignedIn<User>, _takes: QueryOnly<Paging>, paging: Paging) -> Page<Room> {
  db.page<Room>(access.rooms(), "id", paging.page())
}

fn add_room(scheduler: Scheduler, edit tx: Tx, _takes: BodyOnly, new: NewRoom) -> Created<Room> {
  refuse_taken_name(edit tx, :room, "select id, name from {access.rooms()}", new.name)
  Created(row.required(tx.execute_one<Room>("""
    insert into {scheduler.rooms()} (name, capacity) values ({new.name}, {new.capacity})
    returning *
    """)))
}

data Capacity is Json { capacity: HeadCount }

fn set_capacity(
  scheduler: Scheduler,
  edit tx: Tx,
  id: RoomId,
  _takes: BodyOnly,
  new: Capacity,
) -> Room {
  error.found(
    tx.execute_one<Room>(
      "update {scheduler.rooms()} set capacity = {new.capacity} where id = {id} returning *"
    )
  )
}
