// The routes by which teachers propose swaps.
import error
import json { Json }
import server/db { Page, Tx }
import server/http { Created, MaybeStaff }
import server/owned
import server/row
import server/verbs { Verbs }
import ./access { LessonId, ProposalId, RoomId, Teacher }
import ./proposal { Proposal, Status }
import ./proposal_rows
import ./school { Room }
import ./terms { Link }
import ./timetable { Lesson }

pub fn add_routes(edit router: http.Router<Text>) {
  router.query("GET /proposals", list_proposals)
  router.query("GET /proposals/:id", show_proposal)
  router.change("POST /proposals", add_proposal)
}

data Filter is http.Query { status: Status? = none }

fn list_proposals(
  user: MaybeStaff<Text>,
  edit tx: Tx,
  filter: Filter,
  paging: owned.Wanted<100>,
) -> Page<Proposal> {
  proposal_rows.page(
    edit tx,
    access.visible_proposals(user),
    filter.status,
    Clock.now(),
    paging.page(),
  )
}

fn show_proposal(user: MaybeStaff<Text>, edit tx: Tx, id: ProposalId) -> Proposal {
  proposal_rows.find(edit tx, access.visible_proposals(user), id, Clock.now())
}

data NewLink is Json { lesson_id: LessonId, room_id: RoomId? = none }
type Cycle = List<NewLink> where 2 <= it.size <= 20, "must have 2 to 20 lessons"
data NewProposal is Json { cycle: Cycle }

// The constraints aren't checked yet, since only the timetable at the approval matters.
fn add_proposal(teacher: Teacher, edit tx: Tx, new: NewProposal) -> Created<Proposal> {
  now = Clock.now()
  cycle = load_cycle(edit tx, new.cycle)
  if not cycle.any(link => link.lesson.teacher_id == teacher.id) {
    fail error.forbidden("One of the lessons has to be yours.", code: "not_your_lesson")
  }

  if cycle.first_where(link => link.lesson.starts_at <= now) is some(link) {
    fail error.conflict(
      "Lesson {link.lesson.id.value} has already started.",
      code: "lesson_started",
    )
  }

  check_quota(edit tx, teacher, now)
  id = proposal_rows.add(edit tx, teacher, terms.rotate(cycle), now)
  Created(proposal_rows.find(edit tx, teacher.proposals(), id, now))
}

fn load_cycle(edit tx: Tx, links: [NewLink]) -> List<Link> {
  var cycle = List<Link>()
  for at, NewLink { lesson_id, room_id } in links {
    if cycle.any(link => link.lesson.id == lesson_id) {
      fail error.bad_request("Lesson {lesson_id.value} is in the cycle twice.")
    }

    found = tx.find<Lesson>(access.lessons(), lesson_id)
    lesson = error.check_field("cycle[{at}].lesson_id", found, "isn't a lesson's id")
    if room_id is some(id) {
      _ = error.check_field(
        "cycle[{at}].room_id",
        tx.find<Room>(access.rooms(), id),
        "isn't a room's id",
      )
    }

    cycle.push(Link { lesson, room_id })
  }

  cycle
}

// No proposal outlives this window, so the quota also limits how many are pending.
const weekly_quota = 50

fn check_quota(edit tx: Tx, teacher: Teacher, now: Moment) {
  made = row.required(
    tx.one<Int>(
      "select count(*) from {teacher.own_proposals()} where proposed_at > {now - terms.lifetime}"
    )
  )
  if made >= weekly_quota {
    fail error.new(
      429,
      "You can make {weekly_quota} proposals in a week.",
      code: "too_many_proposals",
    )
  }
}
