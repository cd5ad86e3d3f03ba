// Finds the swaps of one lesson, within its class, that only need consent.
import json { Json }
import ./terms { Link, Move }
import ./timetable { Lesson, Timetable }

// Each lesson keeps its own room, or takes its new slot's.
pub type RoomChoice = own | slot

pub data Search {
  lesson: Lesson,
  in_range: List<Lesson>,  // Its class's lessons on the days that were asked for.
  around: Timetable,  // Its `others` are those lessons, and all that could bear on a swap of them.
  rooms: RoomChoice,
  now: Moment,
}

// The lessons that follow the search's own in a cycle.
pub data Partners { second: Lesson, third: Lesson? }

// Pairs come first, and then the order is by start. A class's lessons never start together, so
// there are no ties.
pub data Position is Json { size: Int, starts: List<Moment> }
pub Position is Ordered

pub fn Partners.position(self) -> Position {
  match @third {
    none => Position { size: 2, starts: [@second.starts_at] }
    some(third) => Position { size: 3, starts: [@second.starts_at, third.starts_at] }
  }
}

pub fn Search.moves(self, partners: Partners) -> List<Move> {
  var cycle: List<Lesson> = [@lesson, partners.second]
  if partners.third is some(third) { cycle.push(third) }
  terms.rotate(cycle.map(lesson => match @rooms {
    :own => Link { lesson, room_id: lesson.room_id }
    :slot => Link { lesson }
  }))
}

fn Search.candidates(self) -> List<Partners> {
  eligible =
    @in_range.filter(other => other.starts_at > @now and other.teacher_id != @lesson.teacher_id)
  var found = List<Partners>()
  for second in eligible {
    found.push(Partners { second, third: none })
    for third in eligible {
      if third.teacher_id != second.teacher_id { found.push(Partners { second, third }) }
    }
  }

  found
}

// The swaps that pass the check which an approval makes, in order. It stops at `most`.
pub fn Search.swaps(self, after: Position?, most: Int) -> List<Partners> {
  var found = List<Partners>(), part = Timetable { ..@around, others: [] }
  for partners in @candidates().sorted_by(candidate => candidate.position()) {
    if found.size == most { break }
    if after is some(seen) and partners.position() <= seen { continue }
    moves = @moves(partners)
    placed = moves.map(move => move.moved())
    part.others = timetable.staying_near(@around.others, placed)
    if part.faults(placed, moves.map(move => move.lesson)).is_empty() { found.push(partners) }
  }

  found
}
