import ./access { ClassId, ProposalId, TeacherId }
import ./samples { lesson, march, timetable_with }
import ./terms { Link }

// Teachers 1 and 2 have both consented to trade lessons 1 and 2.
fn agreed() -> Situation {
  published: List<Lesson> = [lesson(1, "02T09:00"), lesson(2, "03T10:00")]
  proposal = Proposal {
    id: ProposalId(1),
    version: 1,
    status: :pending,
    proposed_by: TeacherId(1),
    proposed_at: march("01T09:00"),
    expires_at: march("02T09:00"),
    decided_at: none,
    moves: terms.rotate(published.map(own => Link { lesson: own })),
    consented: [TeacherId(1), TeacherId(2)],
    needs_consent_from: [],
  }

  Situation { proposal, published, around: timetable_with([]), now: march("01T10:00") }
}

fn Situation.explain(self) -> List<Text> { @obstacles().map(reason => reason.sentence()) }

test "a proposal can be approved until the instant that it expires" {
  expect approve(Situation { ..agreed(), now: march("02T09:00") - 1us }).situation.proposal.id
    == ProposalId(1)
  expect Situation { ..agreed(), now: march("02T09:00") }.explain() == ["The proposal is expired."]
}

test "missing consents and broken constraints are reported together" {
  var situation = agreed()
  situation.proposal.consented = [TeacherId(1), TeacherId(3)]
  situation.around = timetable_with([lesson(3, "03T10:30", class: 1)])
  expect situation.explain()
    == ["Teacher 2 doesn't consent.", "Lessons 1 and 3 would need class 1 at the same time."]
  expect approve(situation) fails Refused { .. }
}

test "consent doesn't cover a lesson that has changed, even if it has changed back" {
  var situation = agreed()
  situation.published[1].version += 2
  expect situation.explain() == ["Lesson 2 has been changed or canceled since the proposal."]
}

test "every reason names its own lesson, teacher or room" {
  var situation = agreed()
  situation.proposal.consented = []
  situation.around =
    timetable_with([lesson(7, "02T09:30", minutes: 61, teacher: 2, class: 4, room: 1)])
  situation.around.class_sizes[ClassId(1)] = 25
  expect situation.explain() == [
    "Teacher 1 doesn't consent.",
    "Teacher 2 doesn't consent.",
    "Lessons 2 and 7 would need teacher 2 at the same time.",
    "Lessons 2 and 7 would need room 1 at the same time.",
    "Lesson 1 would put 25 students in room 2, which holds 20.",
    "Teacher 2 would teach 121 minutes on 2027-03-02, over their limit of 120.",
  ]
}
