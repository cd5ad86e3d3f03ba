// Who is calling, and which rows they may reach. A statement can only name a table through one of
// these functions.

import codec
import error
import keys
import sql
import server/auth
import server/db { Tx }
import server/http { MaybeStaff, SignedIn, Staff }
import server/rate
import server/row_ids { Id }
import server/tables
import server/verbs

// ## Callers

// In order of rank, since the library knows a role by its number.
pub type Role = teacher | scheduler

// A teacher's token is kept with them, so that a write can check it again once its turn has come.
pub type User = scheduler | teacher(id: TeacherId, token_hash: [u8; 32])

fn User.account_id(self) -> Text {
  match self {
    :scheduler => "SCHEDULER_TOKEN"
    :teacher(id, _) => "{id.value}"
  }
}

pub fn User.teacher_id(self) -> TeacherId? {
  :teacher(id, _) = self else return none
  id
}

data TokenOwner is sql.Row { id: Int }

// The scheduler's token is a setting. A teacher's is stored, as its hash.
pub fn sign_in(request: http.SignInRequest, scheduler_token: keys.Key) -> auth.SignIn<User> {
  proof = auth.verify_key("SCHEDULER_TOKEN", request.bearer(), scheduler_token) catch e {
    return auth.key_unavailable(e)
  }

  if proof is not none {
    return auth.by_proof_lookup_with_id(
      proof,
      _ => :found(User.scheduler, Int(Role.scheduler)),
      User.account_id,
    )
  }

  auth.by_hash_with_id(request.bearer(), hash => {
    owner = Teachers.whole().find_by_token<TokenOwner>("token_hash", hash) else return :unknown
    :found(User.teacher(TeacherId(owner.id), hash), Int(Role.teacher))
  }, User.account_id)
}

// Waits until every earlier write has ended, on any copy of the server, and holds off later ones
// until this transaction ends. So what a handler reads is still true when it commits. One school
// writes seldom enough for a single lock.
fn take_turn(edit tx: Tx) { _ = tx.one<Text>("select pg_advisory_xact_lock(1)::text") }

// The scheduler, whose turn it is to write.
pub check Scheduler { staff: Staff<User> }

pub Scheduler is verbs.Caller<User> {
  checks = ["scheduler"]

  fn admit(take by: Staff<User>, _given: (), edit tx: Tx) -> Scheduler {
    take_turn(edit tx)
    Scheduler { staff: by }
  }
}

// A write with a key saves its reply for a day, so this limits what one teacher can store. A write
// without one isn't counted, so a consent can always be withdrawn.
const keyed_writes = rate.Rate { name: "keyed_writes", n: 1000, per: 24h }

// The count goes by the token, so a teacher with a new one doesn't pay for a thief's writes.
fn count_keyed_write(user: User, request: http.Request) {
  :teacher(_, token_hash) = user else return
  if request.header("idempotency-key") is none { return }
  if not rate.spend(keyed_writes, codec.hex(token_hash), 1) {
    fail error.new(
      429,
      "You can send {keyed_writes.n} writes with an Idempotency-Key in a day. Send this without one.",
      code: "too_many_keys",
    )
  }
}

// A teacher's token may have been replaced while their request was arriving, or waiting for its
// turn.
fn refuse_replaced_token(edit tx: Tx, user: User) {
  :teacher(id, token_hash) = user else return
  holder =
    tx.one<Int>("select id from {Teachers.rows()} where id = {id} and token_hash = {token_hash}")
  if holder is none {
    fail error.new(401, "That token has been replaced.", code: "token_replaced")
  }
}

// A teacher, whose turn it is to write.
pub check Teacher { pub readonly id: TeacherId }

pub Teacher is verbs.Caller<User> {
  checks = ["teacher"]

  fn enter(by: SignedIn<User>, request: http.Request) { count_keyed_write(by.id, request) }

  fn admit(take by: SignedIn<User>, _given: (), edit tx: Tx) -> Teacher {
    Teacher.wait_for_turn(by, edit tx)
  }
}

pub fn Teacher.wait_for_turn(by: SignedIn<User>, edit tx: Tx) -> Teacher {
  :teacher(id, _) = by.id else fail error.forbidden("Only a teacher can do that.")
  take_turn(edit tx)
  refuse_replaced_token(edit tx, by.id)
  Teacher { id }
}

pub fn refuse_other_teachers(user: User, teacher_id: TeacherId) {
  if user is :teacher(id, _) and id != teacher_id {
    fail error.forbidden("Only that teacher and the scheduler can do that.")
  }
}

// The teacher whose id is in the path, or the scheduler on their behalf, whose turn it is to write.
pub check ForTeacher { pub readonly id: TeacherId }

pub data TeacherInPath { id: TeacherId }

pub ForTeacher is verbs.Caller<User> {
  checks = ["that teacher or the scheduler"]

  fn enter(by: SignedIn<User>, request: http.Request) { count_keyed_write(by.id, request) }

  fn admit(take by: SignedIn<User>, given: TeacherInPath, edit tx: Tx) -> ForTeacher {
    refuse_other_teachers(by.id, given.id)
    take_turn(edit tx)
    refuse_replaced_token(edit tx, by.id)
    ForTeacher { id: given.id }
  }
}

// The teacher who made the proposal whose id is in the path, or the scheduler, whose turn it is to
// write.
pub check ForProposer {
  pub readonly proposal_id: ProposalId,
  pub readonly teacher_id: TeacherId?,  // It's none for the scheduler.
}

pub data ProposalInPath { id: ProposalId }

pub ForProposer is verbs.Caller<User> {
  checks = ["its proposer or the scheduler"]

  fn enter(by: SignedIn<User>, request: http.Request) { count_keyed_write(by.id, request) }

  fn admit(take by: SignedIn<User>, given: ProposalInPath, edit tx: Tx) -> ForProposer {
    teacher_id = by.id.teacher_id()
    visible = if teacher_id is some(id) {
      proposals_affecting(id)
    } else {
      Proposals.rows().read_only()
    }

    proposer = tx.one<TeacherId>("select proposed_by from {visible} where id = {given.id}")
    refuse_other_teachers(by.id, error.found(proposer))
    take_turn(edit tx)
    refuse_replaced_token(edit tx, by.id)
    ForProposer { proposal_id: given.id, teacher_id }
  }
}

// A copy of the server that's starting, whose turn it is to write.
pub check Startup {}

pub fn Startup.wait_for_turn(edit tx: Tx) -> Startup {
  take_turn(edit tx)
  Startup {}
}

// ## The school
// Anyone who is signed in may read these tables, and only the scheduler may change them.

pub type Teachers {}
pub type TeacherId = Id<Teachers>
Teachers is tables.Shared { name = "teacher" }

pub Teachers is row_ids.Table {
  Key = Int
  fn column() -> row_ids.Column { Teachers.whole().ids_in("id") }
}

pub fn teachers() -> sql.Rows<Teachers> { Teachers.rows().read_only() }
pub fn Scheduler.teachers(self) -> sql.Writable<Teachers, sql.Everyone> { Teachers.rows() }

pub type Classes {}
pub type ClassId = Id<Classes>
Classes is tables.Shared { name = "class" }

pub Classes is row_ids.Table {
  Key = Int
  fn column() -> row_ids.Column { Classes.whole().ids_in("id") }
}

pub fn classes() -> sql.Rows<Classes> { Classes.rows().read_only() }
pub fn Scheduler.classes(self) -> sql.Writable<Classes, sql.Everyone> { Classes.rows() }

pub type Rooms {}
pub type RoomId = Id<Rooms>
Rooms is tables.Shared { name = "room" }

pub Rooms is row_ids.Table {
  Key = Int
  fn column() -> row_ids.Column { Rooms.whole().ids_in("id") }
}

pub fn rooms() -> sql.Rows<Rooms> { Rooms.rows().read_only() }
pub fn Scheduler.rooms(self) -> sql.Writable<Rooms, sql.Everyone> { Rooms.rows() }

pub type Lessons {}
pub type LessonId = Id<Lessons>
Lessons is tables.Shared { name = "lesson" }

pub Lessons is row_ids.Table {
  Key = Int
  fn column() -> row_ids.Column { Lessons.whole().ids_in("id") }
}

pub fn lessons() -> sql.Rows<Lessons> { Lessons.rows().read_only() }
pub fn Scheduler.lessons(self) -> sql.Writable<Lessons, sql.Everyone> { Lessons.rows() }

// ## The calendar
// Its one row has the school's time zone, which only a start can change.

pub type Calendar {}
Calendar is tables.Shared { name = "calendar" }

pub fn calendar() -> sql.Rows<Calendar> { Calendar.rows().read_only() }
pub fn Startup.calendar(self) -> sql.Writable<Calendar, sql.Everyone> { Calendar.rows() }

// ## Absences
// Only their teacher and the scheduler may list, add or remove them.

pub type Absences {}
pub type AbsenceId = Id<Absences>
Absences is tables.Shared { name = "absence" }

pub Absences is row_ids.Table {
  Key = Int
  fn column() -> row_ids.Column { Absences.whole().ids_in("id") }
}

pub fn absences_of(user: SignedIn<User>, teacher_id: TeacherId) -> sql.Rows<Absences> {
  refuse_other_teachers(user.id, teacher_id)
  Absences.rows().where("teacher_id = {teacher_id}").read_only()
}

// These are everyone's, so package.stet keeps them for the module that loads a timetable to check.
pub fn all_absences() -> sql.Rows<Absences> { Absences.rows().read_only() }

pub fn ForTeacher.absences(self) -> sql.Writable<Absences, sql.Everyone> {
  Absences.rows().restrict_to("teacher_id = {@id}")
}

// ## Proposals
// The scheduler sees them all, and a teacher sees those that would move a lesson of theirs.

pub type Proposals {}
pub type ProposalId = Id<Proposals>

Proposals is tables.Shared {
  name = "proposal"
  fixed = ["proposed_by", "proposed_at", "expires_at"]
}

pub Proposals is row_ids.Table {
  Key = Int
  fn column() -> row_ids.Column { Proposals.whole().ids_in("id") }
}

pub type Moves {}
Moves is tables.Shared { name = "move" }

pub type Consents {}
Consents is tables.Shared { name = "consent" }

pub type UnreadChanges {}
UnreadChanges is tables.Shared { name = "unread_change" }

fn proposals_affecting(teacher_id: TeacherId) -> sql.Rows<Proposals> {
  Proposals.rows()
    .where(
      "id in (select move.proposal_id from {Moves.rows()} where move.teacher_id = {teacher_id})"
    )
    .read_only()
}

pub fn all_proposals(_scheduler: Staff<User>) -> sql.Rows<Proposals> {
  Proposals.rows().read_only()
}

pub fn visible_proposals(user: MaybeStaff<User>) -> sql.Rows<Proposals> {
  if user.staff is some(scheduler) { return all_proposals(scheduler) }
  :teacher(id, _) = user.caller.id else panic("the scheduler is staff")
  proposals_affecting(id)
}

pub fn Scheduler.proposals(self) -> sql.Writable<Proposals, sql.Everyone> { Proposals.rows() }
pub fn Teacher.proposals(self) -> sql.Rows<Proposals> { proposals_affecting(@id) }

pub fn Teacher.own_proposals(self) -> sql.Writable<Proposals, sql.Everyone> {
  Proposals.rows().restrict_to("proposed_by = {@id}")
}

// These are every proposal's, so package.stet keeps them for the module that loads a proposal.
pub fn moves() -> sql.Rows<Moves> { Moves.rows().read_only() }
pub fn consents() -> sql.Rows<Consents> { Consents.rows().read_only() }
pub fn unread_changes() -> sql.Rows<UnreadChanges> { UnreadChanges.rows().read_only() }

pub fn Teacher.own_moves(self) -> sql.Writable<Moves, sql.Everyone> {
  Moves.rows().restrict_to(
    "proposal_id in (select proposal.id from {Proposals.rows()} where proposal.proposed_by = {@id})"
  )
}

// This is the only way to add a consent, so nobody can give another's.
pub fn Teacher.own_consents(self) -> sql.Writable<Consents, sql.Everyone> {
  Consents.rows().restrict_to("teacher_id = {@id}")
}

pub fn Teacher.own_unread_changes(self) -> sql.Writable<UnreadChanges, sql.Everyone> {
  UnreadChanges.rows().restrict_to("teacher_id = {@id}")
}

pub fn ForProposer.proposal(self) -> sql.Rows<Proposals> {
  Proposals.rows().where("id = {@proposal_id}").read_only()
}

pub fn ForProposer.writable_proposal(self) -> sql.Writable<Proposals, sql.Everyone> {
  Proposals.rows().restrict_to("id = {@proposal_id}")
}

pub fn ForProposer.moves(self) -> sql.Writable<Moves, sql.Everyone> {
  Moves.rows().restrict_to("proposal_id = {@proposal_id}")
}

// These can only be deleted, as they are when the terms that they were given to change.
pub fn ForProposer.consents(self) -> sql.Writable<Consents, sql.Everyone> {
  Consents.rows().restrict_to("proposal_id = {@proposal_id}", after_write: "false")
}

pub fn ForProposer.unread_changes(self) -> sql.Writable<UnreadChanges, sql.Everyone> {
  UnreadChanges.rows().restrict_to("proposal_id = {@proposal_id}")
}
