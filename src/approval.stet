// Decides whether a swap may take effect, from how things stand at that moment.
import ./proposal { Proposal, Status }
import ./reasons { ConsentMissing, LessonChanged, NotPending, Reason }
import ./terms
import ./timetable { Lesson, Timetable }

pub data Situation {
  proposal: Proposal,
  published: List<Lesson>,  // The proposal's lessons as they are now, without any that are gone.
  around: Timetable,        // The timetable around the places that they'd move to.
  now: Moment,
}

spec fn Situation.is_open(self) -> Bool {
  @proposal.status is not :approved | :rejected | :canceled and @now < @proposal.expires_at
}

spec fn Situation.has_same_terms(self) -> Bool {
  every move in @proposal.moves { @published.has(move.lesson) }
}

spec fn Situation.has_every_consent(self) -> Bool {
  every move in @proposal.moves { @proposal.consented.has(move.lesson.teacher_id) }
}

pub spec fn Situation.permits_swap(self) -> Bool {
  @is_open()
    and @has_same_terms()
    and @has_every_consent()
    and @around.allows(
      @proposal.moves.map(move => move.moved()),
      @proposal.moves.map(move => move.lesson),
    )
}

spec fn Situation.is_closed_as(self, status: Status) -> Bool {
  match @proposal.status {
    :approved | :rejected | :canceled => status == @proposal.status
    :pending | :expired | :outdated => status == :expired and @now >= @proposal.expires_at
  }
}

// The reason is true of this swap. If the swap never can take effect, only the reasons for that
// count.
spec fn Situation.is_obstacle(self, reason: Reason) -> Bool {
  match reason {
    :not_pending(closed) => @is_closed_as(closed.status)
    :lesson_changed(changed) => @is_open() and any move in @proposal.moves {
      move.lesson.id == changed.lesson_id and not @published.has(move.lesson)
    }
    :consent_missing(missing) => @is_open()
      and @has_same_terms()
      and not @proposal.consented.has(missing.teacher_id)
      and any move in @proposal.moves { move.lesson.teacher_id == missing.teacher_id }
    :double_booked(_) | :room_overfull(_) | :over_daily_limit(_) | :teacher_away(_) => @is_open()
      and @has_same_terms()
      and @around.has_fault(
        @proposal.moves.map(move => move.moved()),
        @proposal.moves.map(move => move.lesson),
        reason,
      )
  }
}

// Returns why the swap can't take effect now. If it never can, that's all that this says.
pub fn Situation.obstacles(self) -> List<Reason> {
  claim result.is_empty() == @permits_swap()
  claim every reason: Reason { result.has(reason) == @is_obstacle(reason) }

  Proposal { status, expires_at, moves, consented, .. } = @proposal
  if status.is_decided() { return [:not_pending(NotPending { status })] }
  if @now >= expires_at { return [:not_pending(NotPending { status: :expired })] }

  changed = moves.filter(move => not @published.has(move.lesson))
  if not changed.is_empty() {
    return changed.map(move => Reason.lesson_changed(LessonChanged { lesson_id: move.lesson.id }))
  }

  missing = terms.missing_consents(moves, consented)
  missing.map(teacher_id => Reason.consent_missing(ConsentMissing { teacher_id }))
    + @around.faults(moves.map(move => move.moved()), moves.map(move => move.lesson))
}

// Saving a swap takes one of these, and only this module can make one.
pub type Approval { pub readonly situation: Situation }
  claim @situation.permits_swap()

pub data Refused { reasons: List<Reason> }

pub fn approve(take situation: Situation) -> Approval {
  claim succeeds == (old situation).permits_swap()
  claim if succeeds { identical(result.situation, old situation) }
  claim if fails Refused(refused) {
    every reason: Reason {
      refused.reasons.has(reason) == (old situation).is_obstacle(reason)
    }
  }

  reasons = situation.obstacles()
  if not reasons.is_empty() { fail Refused { reasons } }
  Approval { situation }
}
