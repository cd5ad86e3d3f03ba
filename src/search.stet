// Finds the swaps of one lesson, within its class, that only need consent.
import json { Json }
import ./approval { Situation }
import ./terms { Link, Move }
import ./timetable { Lesson, Timetable }

// Each lesson keeps its own room, or takes its new slot's.
pub type RoomChoice = own | slot

pub data Search {
  lesson: Lesson,
  in_range: List<Lesson>,  // Its class's lessons on the days that were asked for.
  around: Timetable,  // Its `others` are those lessons, and all that could bear on a swap of them.
  rooms: RoomChoice,
  now: Moment,
}

// The lessons that follow the search's own in a cycle.
pub data Partners { second: Lesson, third: Lesson? }

// Pairs come first, and then the order is by start. A class's lessons never start together, so
// there are no ties.
pub data Position is Json { size: Int, starts: List<Moment> }
pub Position is Ordered

pub fn Partners.position(self) -> Position {
  match @third {
    none => Position { size: 2, starts: [@second.starts_at] }
    some(third) => Position { size: 3, starts: [@second.starts_at, third.starts_at] }
  }
}

spec fn Partners.comes_before(self, other: Partners) -> Bool {
  match (@third, other.third) {
    (none, some(_)) => true
    (some(_), none) => false
    (none, none) => @second.starts_at < other.second.starts_at
    (some(ours), some(theirs)) => @second.starts_at < other.second.starts_at
      or (@second.starts_at == other.second.starts_at and ours.starts_at < theirs.starts_at)
  }
}

pub proof fn positions_put_pairs_first_and_then_go_by_start(a: Partners, b: Partners) {
  claim (a.position() < b.position()) == a.comes_before(b)
}

spec fn Partners.follows(self, after: Position?) -> Bool {
  if after is some(seen) { seen < @position() }
}

spec fn Search.sends(self, move: Move, lesson: Lesson, next: Lesson) -> Bool {
  move.lesson == lesson
    and move.to.starts_at == next.starts_at
    and move.to.day == next.day
    and move.to.room_id == if @rooms == :own { lesson.room_id } else { next.room_id }
}

pub fn Search.moves(self, partners: Partners) -> List<Move> {
  claim match partners.third {
    none => result.size == 2
      and @sends(result[0], @lesson, partners.second)
      and @sends(result[1], partners.second, @lesson)
    some(third) => result.size == 3
      and @sends(result[0], @lesson, partners.second)
      and @sends(result[1], partners.second, third)
      and @sends(result[2], third, @lesson)
  }

  var cycle: List<Lesson> = [@lesson, partners.second]
  if partners.third is some(third) { cycle.push(third) }
  terms.rotate(cycle.map(lesson => match @rooms {
    :own => Link { lesson, room_id: lesson.room_id }
    :slot => Link { lesson }
  }))
}

spec fn Search.may_trade_with(self, other: Lesson) -> Bool {
  @in_range.has(other) and @now < other.starts_at and other.teacher_id != @lesson.teacher_id
}

// It's one of the cycles that were asked for, whether or not it would work.
spec fn Search.covers(self, partners: Partners) -> Bool {
  @may_trade_with(partners.second)
    and if partners.third is some(third) {
      @may_trade_with(third) and third.teacher_id != partners.second.teacher_id
    }
}

// These moves break no constraint, beside all of the loaded lessons that stay where they are.
spec fn Search.allows(self, moves: [Move]) -> Bool {
  placed = moves.map(move => move.moved())
  @around.without(placed).allows(placed, moves.map(move => move.lesson))
}

// This is so of any one class's lessons, since a class is never double-booked.
spec fn Search.has_no_ties(self) -> Bool { @in_range.all_distinct(lesson => lesson.starts_at) }

fn Search.candidates(self) -> List<Partners> {
  claim every partners: Partners { result.has(partners) == @covers(partners) }
  claim if @has_no_ties() { result.all_distinct(partners => partners.position()) }

  eligible =
    @in_range.filter(other => other.starts_at > @now and other.teacher_id != @lesson.teacher_id)
  prove if @has_no_ties() { eligible.all_distinct(lesson => lesson.starts_at) }
  var found = List<Partners>()
  for i, second in eligible {
    invariant if @has_no_ties() { found.all_distinct(partners => partners.position()) }
    invariant every partners: Partners {
      found.has(partners) == (@covers(partners) and eligible[..i].has(partners.second))
    }

    found.push(Partners { second, third: none })
    spec before = found
    for j, third in eligible {
      invariant if @has_no_ties() { found.all_distinct(partners => partners.position()) }
      invariant every partners: Partners {
        found.has(partners)
          == (before.has(partners)
            or (partners.second == second
              and partners.third is some(last)
              and last.teacher_id != second.teacher_id
              and eligible[..j].has(last)))
      }

      if third.teacher_id != second.teacher_id { found.push(Partners { second, third }) }
    }
  }

  found
}

// The swaps that pass the check which an approval makes, in order. It stops at `most`.
pub fn Search.swaps(self, after: Position?, most: Int) -> List<Partners> {
  claim every given in result {
    @covers(given) and @allows(@moves(given)) and given.follows(after)
  }

  claim every i in 0..result.size {
    every j in 0..i { result[j].position() <= result[i].position() }
  }

  claim if @has_no_ties() { result.all_distinct(given => given.position()) }

  // A swap is only left out if it belongs to another page.
  claim every other: Partners {
    if @covers(other)
        and @allows(@moves(other))
        and other.follows(after)
        and not result.has(other) {
      result.size == most and every given in result { given.position() <= other.position() }
    }
  }

  var found = List<Partners>(), part = Timetable { ..@around, others: [] }
  in_order = @candidates().sorted_by(candidate => candidate.position())
  prove every i in 0..in_order.size {
    every j in 0..i { in_order[j].position() <= in_order[i].position() }
  }

  for at, partners in in_order {
    invariant identical(part, Timetable { ..@around, others: part.others })
    invariant found
      == in_order[..at].filter(other => other.follows(after) and @allows(@moves(other)))

    if found.size == most { break }
    if after is some(seen) and partners.position() <= seen { continue }
    moves = @moves(partners)
    placed = moves.map(move => move.moved())
    were = moves.map(move => move.lesson)
    part.others = timetable.staying_near(@around.others, placed)
    proof timetable.near_lessons_are_enough(part, @around, placed, were)
    if part.faults(placed, were).is_empty() { found.push(partners) }
  }

  found
}

// So the page that follows a swap's position skips no other swap.
pub proof fn each_cycle_has_its_own_position(search: Search, a: Partners, b: Partners) {
  require search.has_no_ties(), search.covers(a), search.covers(b)

  claim if a.position() == b.position() { a == b }
}

// A teacher is never offered a swap that would be refused, or denied one that would be approved, if
// it's proposed as it came, everyone consents and nothing else changes.
pub proof fn a_search_agrees_with_the_approval(
  search: Search,
  partners: Partners,
  proposed: Situation,
) {
  require search.covers(partners), search.now < search.lesson.starts_at
  require proposed.proposal.moves == search.moves(partners), proposed.proposal.status == :pending
  require proposed.proposal.expires_at == terms.expiry(proposed.proposal.moves, search.now)
  require every move in proposed.proposal.moves {
    proposed.published.has(move.lesson) and proposed.proposal.consented.has(move.lesson.teacher_id)
  }

  require proposed.now == search.now
  require identical(
    proposed.around,
    search.around.without(proposed.proposal.moves.map(move => move.moved())),
  )

  claim proposed.permits_swap() == search.allows(proposed.proposal.moves)
}
