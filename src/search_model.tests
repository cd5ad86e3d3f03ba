// A plain model of a search, which tries every cycle on the model of the spec. Random searches on
// the server are compared with it.
import json
import server/scenarios { move_clock }
import ./model { Entry, School, Swap }
import ./model_driver { Run }
import ./scene

with scenarios

// It covers the days from `from` to `to`, which are 0 or 1.
data Query { lesson: Entry, from: Int, to: Int, rooms: Text }

fn Query.path(self) -> Text {
  "/lessons/{@lesson.id}/swaps?from=2027-03-0{@from + 2}&to=2027-03-0{@to + 2}&rooms={@rooms}"
}

// That cycle as a proposal to which everyone has consented.
fn Query.agreed(self, was: [Entry]) -> Swap {
  to_be = List.filled_by(was.size, at => {
    (lesson, next) = (was[at], was[(at + 1) % was.size])
    room = if @rooms == "own" { lesson.room } else { next.room }
    Entry { ..lesson, start: next.start, room, edits: lesson.edits + 1 }
  })

  Swap {
    proposer: @lesson.teacher,
    was,
    to_be,
    consents: Set.of(was.map(lesson => lesson.teacher)),
  }
}

fn Query.offers_in(self, school: School) -> List<Swap> {
  others = school.lessons
    .filter(other => other.class == @lesson.class and @from <= other.day() <= @to)
    .sorted_by(other => other.start)
  var cycles = List<List<Entry>>()
  for second in others { cycles.push([@lesson, second]) }
  for second in others {
    for third in others { cycles.push([@lesson, second, third]) }
  }

  // A swap of a lesson that has started would have expired, so there's an objection to it.
  cycles
    .filter(cycle => Set.of(cycle.map(lesson => lesson.teacher)).size == cycle.size)
    .map(cycle => @agreed(cycle))
    .filter(swap => school.objections(swap).is_empty())
}

fn cycle_json_of(swap: Swap) -> Text {
  scene.cycle_json(
    swap.to_be.map(lesson => lesson.id),
    swap.to_be.map(lesson => some(lesson.room + 1)),
  )
}

data Offer { cycle: Text, moves: Text }

// Reads all of a search, in pages of random sizes.
fn read_offers(edit run: Run, query: Query) -> List<Offer> {
  var offers = List<Offer>(), after = ""
  loop {
    limit = 1 + run.rng.below(8)
    page = run.teachers[query.lesson.teacher].get("{query.path()}&limit={limit}&after={after}")
    size = page.int_at("items.size")
    expect size <= limit and (size > 0 or after.is_empty())
    for at in 0..size {
      offers.push(Offer {
        cycle: page.json_at("items.{at}.cycle"),
        moves: page.json_at("items.{at}.moves"),
      })
    }

    after = json.parse(page.body).at("next").opt_text() else return offers
    expect size == limit
  }
}

// Compares a search with the model's, and has one of its swaps approved just as it came.
fn search_and_swap(edit run: Run, query: Query) {
  client = run.teachers[query.lesson.teacher]
  if query.lesson.start <= run.school.now {
    expect client.get(query.path()).text_at("code") == "lesson_started"
    return
  }

  offers = read_offers(edit run, query)
  expected = query.offers_in(run.school)
  expect offers.map(offer => offer.cycle) == expected.map(swap => cycle_json_of(swap))
  if offers.is_empty() { return }

  at = run.rng.below(offers.size)
  proposed = client.post("/proposals", scene.proposal_json(offers[at].cycle))
  expect proposed.json_at("moves") == offers[at].moves
  path = "/proposals/{proposed.int_at("id")}"
  for teacher in expected[at].consents { _ = run.teachers[teacher].put("{path}/consent", "") }
  run.place(expected[at].to_be, [], scene.approve(path))
}

test "a search offers just the swaps that the model would approve, in order" (seed: u64) {
  set_time_limit(5m)
  scene.with_server(() => {
    var run = Run.start(seed)

    // One class has most of the lessons, and the rest get in their way.
    for _ in 0..4 { run.change_limit() }
    for _ in 0..5 { run.publish() }
    for _ in 0..12 { run.publish(class: 0) }
    for _ in 0..run.rng.below(4) { run.record_absence() }

    // The earliest lessons begin.
    run.school.now = run.rng.below(4)
    move_clock(34h + 30m * run.school.now)

    for at in 0..run.school.lessons.size {
      (from, to) = [(0, 1), (0, 1), (0, 0), (1, 1)][run.rng.below(4)]
      rooms = ["own", "slot"][run.rng.below(2)]
      search_and_swap(edit run, Query { lesson: run.school.lessons[at], from, to, rooms })
    }
  })
}
