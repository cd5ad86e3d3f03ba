// Decides whether a swap may take effect, from how things stand at that moment.
import ./proposal { Proposal }
import ./reasons { ConsentMissing, LessonChanged, NotPending, Reason }
import ./terms
import ./timetable { Lesson, Timetable }

pub data Situation {
  proposal: Proposal,
  published: List<Lesson>,  // The proposal's lessons as they are now, without any that are gone.
  around: Timetable,        // The timetable around the places that they'd move to.
  now: Moment,
}

spec fn Situation.is_open(self) -> Bool {
  @proposal.status is not :approved | :rejected | :canceled and @now < @proposal.expires_at
}

spec fn Situation.has_same_terms(self) -> Bool {
  every move in @proposal.moves { @published.has(move.lesson) }
}

spec fn Situation.has_every_consent(self) -> Bool {
  every move in @proposal.moves { @proposal.consented.has(move.lesson.teacher_id) }
}

spec fn Situation.permits_swap(self) -> Bool {
  @is_open()
    and @has_same_terms()
    and @has_every_consent()
    and @around.allows(@proposal.moves.map(move => move.moved()))
}

// Returns why the swap can't take effect now. If it never can, that's all that this says.
pub fn Situation.obstacles(self) -> List<Reason> {
  claim result.is_empty() == @permits_swap()

  Proposal { status, expires_at, moves, consented, .. } = @proposal
  if status.is_decided() { return [:not_pending(NotPending { status })] }
  if @now >= expires_at { return [:not_pending(NotPending { status: :expired })] }

  changed = moves.filter(move => not @published.has(move.lesson))
  if not changed.is_empty() {
    return changed.map(move => Reason.lesson_changed(LessonChanged { lesson_id: move.lesson.id }))
  }

  missing = terms.missing_consents(moves, consented)
  missing.map(teacher_id => Reason.consent_missing(ConsentMissing { teacher_id }))
    + @around.faults(moves.map(move => move.moved()))
}

// Saving a swap takes one of these, and only this module can make one.
pub type Approval { pub readonly situation: Situation }
  claim @situation.permits_swap()

pub data Refused { reasons: List<Reason> }

pub fn approve(take situation: Situation) -> Approval {
  claim succeeds == (old situation).permits_swap()
  claim if succeeds { identical(result.situation, old situation) }

  reasons = situation.obstacles()
  if not reasons.is_empty() { fail Refused { reasons } }
  Approval { situation }
}
