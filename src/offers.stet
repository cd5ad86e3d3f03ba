// The route that offers a teacher the swaps that would work for one of their lessons.
import codec
import error
import json { Json }
import time { Date }
import server/db { Page, Tx }
import server/http { Later, SignedIn }
import server/owned
import server/verbs { Verbs }
import ./access { LessonId, User }
import ./database
import ./inputs { QueryOnly }
import ./lessons
import ./proposals { NewLink }
import ./refusal
import ./search { Position, RoomChoice, Search }
import ./terms { Move }
import ./timetable { Lesson }
import ./timetable_rows

pub fn add_routes(edit router: http.Router<User>) {
  router.read("GET /lessons/:id/swaps", list_offers)
}

data Filter is http.Query { from: Date, to: Date, rooms: RoomChoice = :own }
type Paging = owned.Wanted<100>
data Offer is Json { cycle: List<NewLink>, moves: List<Move> }

fn Offer.new(take moves: List<Move>) -> Offer {
  cycle = moves.map(move => NewLink { lesson_id: move.lesson.id, room_id: move.to.room_id })
  Offer { cycle, moves }
}

// This takes no turn, and holds neither a connection nor the core while it searches, so no write
// waits for it.
fn list_offers(
  user: SignedIn<User>,
  request: http.Request,
  id: LessonId,
  takes: Later<QueryOnly<Filter, Paging>>,
  filter: Later<Filter>,
  paging: Later<Paging>,
) -> Page<Offer> {
  (loaded, after, limit) = db.snapshot(tx => {
    now = database.now(edit tx)
    lesson = error.found(tx.find<Lesson>(access.lessons(), id))
    access.refuse_other_teachers(user.id, lesson.teacher_id)
    if lesson.starts_at <= now { fail refusal.lesson_started(id) }
    inputs.refuse_stray_input(takes)
    wanted = paging.read().page()
    position = wanted.after.map(
      cursor => error.check_field("after", position_of(cursor), "isn't a page's `next`")
    )
    (load_search(edit tx, lesson, filter.read(), now), position, wanted.limit)
  })

  found = request.compute(() => loaded.swaps(after, limit + 1))
  Page {
    items: found.first_items(limit).map(partners => Offer(loaded.moves(partners))),
    next: if found.size > limit { some(cursor_at(found[limit - 1].position())) } else { none },
  }
}

// A cursor is a place in the order and not a count, so swaps that come or go don't shift the rest.
fn cursor_at(position: Position) -> Text { codec.base64_url(json.encode(position)) }

fn position_of(cursor: Str) -> Position? {
  json.try_decode<Position>(try (try codec.from_base64_exact(cursor, codec.base64_url_safe)).utf8())
}

const max_in_range = 100

fn load_search(edit tx: Tx, lesson: Lesson, filter: Filter, now: Moment) -> Search {
  Filter { from, to, rooms } = filter
  if from > to { fail error.bad_request("`from` can't be after `to`.") }
  in_range = tx.all<Lesson>("""
    select * from {access.lessons()}
    where class_id = {lesson.class_id} and day between {from} and {to} limit {max_in_range + 1}
    """)
  if in_range.size > max_in_range {
    fail error.bad_request(
      "The class has over {max_in_range} lessons on those days. Search fewer days.",
      code: "range_too_wide",
    )
  }

  around = timetable_rows.timetable_for_trading(edit tx, in_range + [lesson])
  Search { lesson, in_range, around, rooms, now }
}
