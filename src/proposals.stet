// The routes by which swaps are proposed, consented to and decided. An input that's `Later` is read
// once the caller is known not to get a 403 or a 404.
import error
import json { Json }
import server/db { Page, Tx }
import server/http { Created, Later, MaybeStaff }
import server/owned
import server/row
import server/verbs { Verbs }
import ./access { ForProposer, LessonId, ProposalId, RoomId, Scheduler, Teacher, User }
import ./approval { Approval, Refused, Situation }
import ./database
import ./inputs { BodyOnly, OptionalBody, PathOnly, QueryOnly }
import ./lessons
import ./proposal { Proposal, Status }
import ./proposal_rows
import ./reasons { NotPending, Reason }
import ./refusal
import ./school
import ./terms { Link }
import ./timetable { Lesson }
import ./timetable_rows

pub fn add_routes(edit router: http.Router<User>) {
  router.query("GET /proposals", list_proposals)
  router.write("GET HEAD /proposals/:id", show_proposal)
  router.change("POST /proposals", add_proposal)
  router.change("PATCH /proposals/:id/moves/:lesson_id", change_room)
  router.change("PUT /proposals/:id/consent", give_consent)
  router.change("DELETE /proposals/:id/consent", withdraw_consent)
  router.change("POST /proposals/:id/cancel", cancel)
  router.change("POST /proposals/:id/reject", reject)
  router.query("GET /proposals/:id/obstacles", show_obstacles)
  router.change("POST /proposals/:id/approve", approve)
}

// ## Reading

data Filter is http.Query { status: Status? = none }
type Paging = owned.Wanted<100>

fn list_proposals(
  user: MaybeStaff<User>,
  edit tx: Tx,
  _takes: QueryOnly<Filter, Paging>,
  filter: Filter,
  paging: Paging,
) -> Page<Proposal> {
  now = database.now(edit tx)
  proposal_rows.page(edit tx, access.visible_proposals(user), filter.status, now, paging.page())
}

// This only writes, and so only waits for a turn, when a teacher first reads a changed proposal.
fn show_proposal(
  user: MaybeStaff<User>,
  request: http.Request,
  id: ProposalId,
  takes: Later<PathOnly>,
) -> Proposal {
  (found, is_unread) = db.snapshot(tx => {
    now = database.now(edit tx)
    (
      proposal_rows.find(edit tx, access.visible_proposals(user), id, now),
      user.caller.id.teacher_id() is some(reader)
        and proposal_rows.has_unread_change(edit tx, id, reader),
    )
  })

  inputs.refuse_stray_input(takes)
  if not is_unread or request.method == "HEAD" { return found }

  // It's loaded again, since another room may have changed before the turn came.
  db.transaction(tx => {
    teacher = Teacher.wait_for_turn(user.caller, edit tx)
    proposal_rows.mark_read(edit tx, teacher, id)
    now = database.now(edit tx)
    proposal_rows.find(edit tx, teacher.proposals(), id, now)
  })
}

// ## Proposing

pub data NewLink is Json { lesson_id: LessonId, room_id: RoomId? = none }
type Cycle = List<NewLink> where 2 <= it.size <= 20, "must have 2 to 20 lessons"
data NewProposal is Json { cycle: Cycle }

// The constraints aren't checked yet, since only the timetable at the approval matters. And the
// proposer doesn't consent by this, since a lesson may have changed after they last saw it.
fn add_proposal(
  teacher: Teacher,
  edit tx: Tx,
  request: http.Request,
  body: Later<NewProposal>,
) -> Created<Proposal> {
  sent = inputs.read_leniently(request, body)
  links = sent.value.cycle
  named = load_lessons(edit tx, links.map(link => link.lesson_id))
  refuse_other_teachers_cycle(edit tx, teacher, links, named)
  sent.refuse_stray_input()
  cycle = check_links(edit tx, links, named)

  now = database.now(edit tx)
  if cycle.first_where(link => link.lesson.starts_at <= now) is some(link) {
    fail refusal.lesson_started(link.lesson.id)
  }

  check_quota(edit tx, teacher, now)
  id = proposal_rows.add(edit tx, teacher, terms.rotate(cycle), now)
  Created(proposal_rows.find(edit tx, teacher.proposals(), id, now))
}

// Each lesson comes once, and an unknown id is skipped.
fn load_lessons(edit tx: Tx, ids: [LessonId]) -> List<Lesson> {
  tx.all<Lesson>("select * from {access.lessons()} where id = any({ids})")
}

// A cycle with an unknown or repeated id is left for `check_links` to refuse, whoever sends it.
fn refuse_other_teachers_cycle(edit tx: Tx, teacher: Teacher, links: [NewLink], named: [Lesson]) {
  if named.any(lesson => lesson.teacher_id == teacher.id) or named.size < links.size { return }
  for id in links.filter_map(link => link.room_id) {
    if school.find_room(edit tx, id) is none { return }
  }

  fail error.forbidden("One of the lessons has to be yours.", code: "not_your_lesson")
}

// Gives each link its lesson, or fails with 400 at the first unknown or repeated id.
fn check_links(edit tx: Tx, links: [NewLink], named: [Lesson]) -> List<Link> {
  var cycle = List<Link>()
  for at, NewLink { lesson_id, room_id } in links {
    if cycle.any(link => link.lesson.id == lesson_id) {
      fail error.bad_request("Lesson {lesson_id.value} is in the cycle twice.")
    }

    found = named.first_where(lesson => lesson.id == lesson_id)
    lesson = error.check_field("cycle[{at}].lesson_id", found, "isn't a lesson's id")
    if room_id is some(id) { school.check_room_id(edit tx, "cycle[{at}].room_id", id) }
    cycle.push(Link { lesson, room_id })
  }

  cycle
}

// No proposal outlives this window, so the quota also limits how many are pending.
const weekly_quota = 50

fn check_quota(edit tx: Tx, teacher: Teacher, now: Moment) {
  made = row.required(
    tx.one<Int>(
      "select count(*) from {teacher.own_proposals()} where proposed_at > {now - terms.lifetime}"
    )
  )
  if made >= weekly_quota {
    fail error.new(
      429,
      "You can make {weekly_quota} proposals in a week.",
      code: "too_many_proposals",
    )
  }
}

// ## Changing a room

data NewRoom is Json { room_id: RoomId }

// As when proposing, the constraints aren't checked yet.
fn change_room(
  proposer: ForProposer,
  edit tx: Tx,
  lesson_id: LessonId,
  _takes: BodyOnly,
  new: NewRoom,
) -> Proposal {
  now = database.now(edit tx)
  found = proposal_rows.find(edit tx, proposer.proposal(), proposer.proposal_id, now)
  move = error.found(found.moves.first_where(move => move.lesson.id == lesson_id))
  school.check_room_id(edit tx, "room_id", new.room_id)
  if found.status != :pending { fail not_pending(found.status) }
  if move.to.room_id == new.room_id { return found }

  proposal_rows.set_room(edit tx, proposer, lesson_id, new.room_id)
  proposal_rows.find(edit tx, proposer.proposal(), proposer.proposal_id, now)
}

// ## Consenting

fn not_pending(status: Status) -> error.Error {
  refusal.because([:not_pending(NotPending { status })])
}

// The version that a consent or an approval is for. A null is refused, since its sender meant to
// name one.
pub data Seen { version: Int? = none }
pub Seen is Json { null_is_none = false }

fn refuse_other_version(found: Proposal, seen: Seen) {
  if found.status == :pending and seen.version is some(named) and named != found.version {
    fail error.conflict("The proposal is at version {found.version}.", code: "wrong_version")
  }
}

// A consent needn't name a version. So one from a teacher who hasn't been sent the new room is
// refused, since it would be for the old one.
fn give_consent(
  teacher: Teacher,
  edit tx: Tx,
  id: ProposalId,
  seen: Later<OptionalBody<Seen>>,
) -> Proposal {
  now = database.now(edit tx)
  found = proposal_rows.find(edit tx, teacher.proposals(), id, now)
  refuse_other_version(found, seen.read().value)
  if found.status != :pending { fail not_pending(found.status) }
  if proposal_rows.has_unread_change(edit tx, id, teacher.id) {
    fail error.conflict(
      "A room has been changed. Read /proposals/{id.value} again before you consent.",
      code: "room_changed",
    )
  }

  proposal_rows.add_consent(edit tx, teacher, id)
  proposal_rows.find(edit tx, teacher.proposals(), id, now)
}

// This works even on an expired proposal, which would be pending again if the clock went back.
fn withdraw_consent(
  teacher: Teacher,
  edit tx: Tx,
  id: ProposalId,
  takes: Later<PathOnly>,
) -> Proposal {
  now = database.now(edit tx)
  status = proposal_rows.find(edit tx, teacher.proposals(), id, now).status
  inputs.refuse_stray_input(takes)
  if status.is_decided() { fail not_pending(status) }
  tx.execute("delete from {teacher.own_consents()} where proposal_id = {id}")
  proposal_rows.find(edit tx, teacher.proposals(), id, now)
}

// ## Deciding

fn cancel(teacher: Teacher, edit tx: Tx, id: ProposalId, takes: Later<PathOnly>) -> Proposal {
  now = database.now(edit tx)
  found = proposal_rows.find(edit tx, teacher.proposals(), id, now)
  if found.proposed_by != teacher.id { fail error.forbidden("Only its proposer can cancel it.") }
  inputs.refuse_stray_input(takes)
  if found.status != :pending { fail not_pending(found.status) }
  proposal_rows.decide(edit tx, teacher.own_proposals(), id, :canceled, now)
  proposal_rows.find(edit tx, teacher.proposals(), id, now)
}

fn reject(scheduler: Scheduler, edit tx: Tx, id: ProposalId, takes: Later<PathOnly>) -> Proposal {
  now = database.now(edit tx)
  status = proposal_rows.find(edit tx, scheduler.proposals().read_only(), id, now).status
  inputs.refuse_stray_input(takes)
  if status != :pending { fail not_pending(status) }
  proposal_rows.decide(edit tx, scheduler.proposals(), id, :rejected, now)
  proposal_rows.find(edit tx, scheduler.proposals().read_only(), id, now)
}

fn load_situation(edit tx: Tx, take proposal: Proposal, now: Moment) -> Situation {
  published = load_lessons(edit tx, proposal.moves.map(move => move.lesson.id))
  around = timetable_rows.timetable_around(edit tx, proposal.moves.map(move => move.moved()))
  Situation { proposal, published, around, now }
}

data Obstacles is Json { reasons: List<Reason> }

// What an approval would be refused for, if it came now.
fn show_obstacles(
  user: MaybeStaff<User>,
  edit tx: Tx,
  id: ProposalId,
  takes: Later<PathOnly>,
) -> Obstacles {
  now = database.now(edit tx)
  found = proposal_rows.find(edit tx, access.visible_proposals(user), id, now)
  inputs.refuse_stray_input(takes)
  Obstacles { reasons: load_situation(edit tx, found, now).obstacles() }
}

// A refusal leaves the proposal as it was, so it can be approved once the obstacles are gone.
fn approve(
  scheduler: Scheduler,
  edit tx: Tx,
  id: ProposalId,
  seen: Later<OptionalBody<Seen>>,
) -> Proposal {
  // A swap that passes the check isn't turned down, or left half done.
  claim before refusal.because(_) { approval.approve failed _ }
  claim if succeeds { proposal_rows.decide(decision: :approved) returned _ }

  claim after approval.approve(_) failed Refused(refused) {
    refusal.because(refused.reasons) called
  }

  now = database.now(edit tx)
  found = proposal_rows.find(edit tx, scheduler.proposals().read_only(), id, now)
  refuse_other_version(found, seen.read().value)
  situation = load_situation(edit tx, found, now)
  approved = approval.approve(situation) catch refused { fail refusal.because(refused.reasons) }
  save_swap(edit tx, scheduler, approved)
  proposal_rows.find(edit tx, scheduler.proposals().read_only(), id, now)
}

fn save_swap(edit tx: Tx, scheduler: Scheduler, approved: Approval) {
  Situation { proposal, now, .. } = approved.situation
  for at, move in proposal.moves {
    invariant every done in proposal.moves[..at] {
      lessons.save(_, _, done.lesson, done.moved()) returned _
    }

    lessons.save(edit tx, scheduler, move.lesson, move.moved())
  }

  proposal_rows.decide(edit tx, scheduler.proposals(), proposal.id, :approved, now)
}
