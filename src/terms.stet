// The terms of a swap: which lessons move where, and how long the offer stands.
import json { Json }
import sql { Row }
import time { Date }
import ./access { RoomId, TeacherId }
import ./timetable { Lesson }

pub data Slot is Json { day: Date, starts_at: Moment, room_id: RoomId }

pub Slot is Row {
  day as "to_day"
  starts_at as "to_starts_at"
  room_id as "to_room_id"
}

// `lesson` is a copy from when the swap was proposed, so it's what the teachers consent to.
pub data Move is Json, Row { lesson: Lesson, to: Slot }

pub fn Move.moved(self) -> Lesson {
  // A swap changes when and where a lesson is, and nothing else about it.
  claim result.starts_at == @to.starts_at
    and result.day == @to.day
    and result.room_id == @to.room_id
  claim result.id == @lesson.id
    and result.subject == @lesson.subject
    and result.minutes == @lesson.minutes
  claim result.version == @lesson.version + 1
  claim result.teacher_id == @lesson.teacher_id and result.class_id == @lesson.class_id

  Lesson {
    ..@lesson,
    version: @lesson.version + 1,
    day: @to.day,
    starts_at: @to.starts_at,
    room_id: @to.room_id,
  }
}

// A lesson in a cycle, and the room that it should have if that isn't its new slot's.
pub data Link { lesson: Lesson, room_id: RoomId? = none }

// Each lesson takes the next one's slot, and the last takes the first one's.
pub fn rotate(cycle: [Link]) -> List<Move> {
  claim result.size == cycle.size
  claim every at in 0..cycle.size {
    result[at].lesson == cycle[at].lesson
      and takes_slot(
        result[at],
        cycle[at].room_id,
        cycle[if at + 1 == cycle.size { 0 } else { at + 1 }].lesson,
      )
  }

  List.filled_by(cycle.size, at => {
    Link { lesson, room_id } = cycle[at]
    next = cycle[(at + 1) % cycle.size].lesson
    Move {
      lesson,
      to: Slot { day: next.day, starts_at: next.starts_at, room_id: room_id else next.room_id },
    }
  })
}

spec fn takes_slot(move: Move, chosen_room: RoomId?, next: Lesson) -> Bool {
  move.to.starts_at == next.starts_at
    and move.to.day == next.day
    and move.to.room_id == (chosen_room else next.room_id)
}

pub const lifetime = 24h * 7

// A proposal expires after a week, or sooner if one of its lessons starts.
pub fn expiry(moves: [Move], now: Moment) -> Moment {
  claim result <= now + lifetime
  claim result == now + lifetime or any move in moves {
    result == move.lesson.starts_at or result == move.to.starts_at
  }

  // So no lesson is moved once it has begun, or into the past.
  claim every move in moves {
    result <= move.lesson.starts_at and result <= move.to.starts_at
  }

  var earliest = now + lifetime
  for move in moves {
    earliest = min(earliest, min(move.lesson.starts_at, move.to.starts_at))
  }

  earliest
}

// The teachers whose lessons would move, once each.
pub fn affected_teachers(moves: [Move]) -> List<TeacherId> {
  claim every move in moves { result.has(move.lesson.teacher_id) }
  claim every id in result {
    any move in moves { move.lesson.teacher_id == id }
  }

  var teachers = List<TeacherId>()
  for move in moves { _ = teachers.push_unique(move.lesson.teacher_id) }
  teachers
}

pub fn missing_consents(moves: [Move], consented: [TeacherId]) -> List<TeacherId> {
  claim every id: TeacherId {
    result.has(id) == (not consented.has(id) and any move in moves { move.lesson.teacher_id == id })
  }

  affected_teachers(moves).filter(id => not consented.has(id))
}
