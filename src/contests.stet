// Finds where pending swaps compete for a teacher, a class or a room.
import json { Json }
import ./access { ProposalId }
import ./reasons { Resource }
import ./timetable { Lesson, Timetable }

pub type Cause =
  | same_lesson  // Both move one lesson, so approving either makes the other outdated.
  | same_time    // Both need it at one time, so together they'd double-book it.
  | same_day     // Both draw on a teacher's limit for one day, which may not have room for both.

// A lesson as a pending swap would leave it.
pub data Bid { proposal_id: ProposalId, lesson: Lesson }

data Stake { resource: Resource, id: Int, cause: Cause }

pub data Contest is Json {
  resource: Resource,
  id: Int,
  cause: Cause,
  proposal_ids: List<ProposalId>,
}

spec fn Contest.stake(self) -> Stake { Stake { resource: @resource, id: @id, cause: @cause } }

spec fn compete_for(at_stake: Stake, ours: Lesson, theirs: Lesson) -> Bool {
  Stake { resource, id, cause } = at_stake
  ours.takes_up(resource, id) and match cause {
    :same_lesson => ours.id == theirs.id and resource != :room
    :same_time =>
      ours.id != theirs.id and theirs.takes_up(resource, id) and timetable.overlap(ours, theirs)
    :same_day => ours.id != theirs.id
      and theirs.takes_up(resource, id)
      and resource == :teacher
      and ours.day == theirs.day
  }
}

spec fn is_rival(bids: [Bid], proposal_id: ProposalId, rival: ProposalId, at_stake: Stake) -> Bool {
  rival != proposal_id and any theirs in bids {
    theirs.proposal_id == rival and any ours in bids {
      ours.proposal_id == proposal_id and compete_for(at_stake, ours.lesson, theirs.lesson)
    }
  }
}

fn stakes(ours: Lesson, theirs: Lesson) -> List<Stake> {
  claim every at_stake: Stake { result.has(at_stake) == compete_for(at_stake, ours, theirs) }
  claim result.is_empty()
    == not (ours.id == theirs.id
      or timetable.clash(ours, theirs)
      or (ours.teacher_id == theirs.teacher_id and ours.day == theirs.day))

  var found = List<Stake>()
  if ours.id == theirs.id {
    for resource in [Resource.teacher, :class] { found.push(stake(ours, resource, :same_lesson)) }
    return found
  }

  if timetable.overlap(ours, theirs) {
    for resource in Resource.all {
      if ours.id_of(resource) == theirs.id_of(resource) {
        found.push(stake(ours, resource, :same_time))
      }
    }
  }

  if ours.teacher_id == theirs.teacher_id and ours.day == theirs.day {
    found.push(stake(ours, :teacher, :same_day))
  }

  found
}

fn stake(lesson: Lesson, resource: Resource, cause: Cause) -> Stake {
  Stake { resource, id: lesson.id_of(resource), cause }
}

type Rivals = Map<Stake, Set<ProposalId>>

spec fn lists(rivals: Rivals, at_stake: Stake, rival: ProposalId) -> Bool {
  rivals.get(at_stake) is some(ids) and ids.has(rival)
}

spec fn has_no_empty_entry(rivals: Rivals) -> Bool {
  every _, ids in rivals { not ids.is_empty() }
}

fn add_rival(edit rivals: Rivals, ours: Lesson, theirs: Bid) {
  claim if has_no_empty_entry(old rivals) { has_no_empty_entry(rivals) }
  claim every at_stake: Stake {
    every rival: ProposalId {
      lists(rivals, at_stake, rival)
        == (lists(old rivals, at_stake, rival)
          or (rival == theirs.proposal_id and compete_for(at_stake, ours, theirs.lesson)))
    }
  }

  found = stakes(ours, theirs.lesson)
  for at, each_stake in found {
    invariant if has_no_empty_entry(old rivals) { has_no_empty_entry(rivals) }
    invariant every at_stake: Stake {
      every rival: ProposalId {
        lists(rivals, at_stake, rival)
          == (lists(old rivals, at_stake, rival)
            or (rival == theirs.proposal_id and found[..at].has(at_stake)))
      }
    }

    _ = rivals.get_or_insert(each_stake, Set()).add(theirs.proposal_id)
  }
}

spec fn any_competes(ours: [Bid], theirs: Lesson, at_stake: Stake) -> Bool {
  any bid in ours { compete_for(at_stake, bid.lesson, theirs) }
}

fn rivals_of(proposal_id: ProposalId, bids: [Bid]) -> Rivals {
  claim has_no_empty_entry(result)
  claim every at_stake: Stake {
    every rival: ProposalId {
      lists(result, at_stake, rival) == is_rival(bids, proposal_id, rival, at_stake)
    }
  }

  ours = bids.filter(bid => bid.proposal_id == proposal_id)
  var rivals = Rivals()
  for done, theirs in bids {
    invariant every at_stake: Stake {
      every rival: ProposalId {
        lists(rivals, at_stake, rival)
          == (rival != proposal_id and any seen in bids[..done] {
            seen.proposal_id == rival and any_competes(ours, seen.lesson, at_stake)
          })
      }
    }

    if theirs.proposal_id == proposal_id { continue }
    spec before = rivals
    for at, bid in ours {
      invariant every at_stake: Stake {
        every rival: ProposalId {
          lists(rivals, at_stake, rival)
            == (lists(before, at_stake, rival)
              or (rival == theirs.proposal_id
                and any_competes(ours[..at], theirs.lesson, at_stake)))
        }
      }

      add_rival(edit rivals, bid.lesson, theirs)
    }
  }

  rivals
}

// What this swap competes for, and with which others. `bids` has those of every pending swap.
pub fn contests_of(proposal_id: ProposalId, bids: [Bid]) -> List<Contest> {
  // Each contest is real, and lists all of its rivals and no others.
  claim every contest in result {
    not contest.proposal_ids.is_empty() and every rival: ProposalId {
      contest.proposal_ids.has(rival) == is_rival(bids, proposal_id, rival, contest.stake())
    }
  }

  // None is left out.
  claim every at_stake: Stake {
    every rival: ProposalId {
      if is_rival(bids, proposal_id, rival, at_stake) {
        any contest in result { contest.stake() == at_stake }
      }
    }
  }

  rivals_of(proposal_id, bids)
    .map((Stake { resource, id, cause }, ids) => Contest {
      resource,
      id,
      cause,
      proposal_ids: ids.keys(),
    })
    .sorted_by(contest => (Int(contest.resource), contest.id, Int(contest.cause)))
}

// ## What the report is for

// If the report doesn't list their swap as a rival of ours, the two have no lesson in common, and
// approving theirs can't make ours break a constraint. It moves its lessons from `were` to
// `theirs`.
pub proof fn only_a_listed_rival_can_block(
  bids: [Bid],
  our_id: ProposalId,
  their_id: ProposalId,
  ours: [Lesson],
  ours_were: [Lesson],
  theirs: [Lesson],
  were: [Lesson],
  unmoved: [Lesson],
  before: Timetable,
  after: Timetable,
) {
  require our_id != their_id
  require every lesson in ours { bids.has(Bid { proposal_id: our_id, lesson }) }
  require every lesson in theirs { bids.has(Bid { proposal_id: their_id, lesson }) }
  require every contest in contests_of(our_id, bids) { not contest.proposal_ids.has(their_id) }
  require before.others == unmoved + were, after.others == unmoved + theirs
  require identical(after, Timetable { ..before, others: after.others })

  claim every a in ours {
    every b in theirs { a.id != b.id }
  }

  claim if before.allows(ours, ours_were) { after.allows(ours, ours_were) }

  prove every a in ours {
    every b in theirs { are_apart(a, b) }
  } by {
    apart_without_a_stake(a, b)
  }

  // So the other swap adds nothing to a day that this one draws on.
  prove every a in ours { timetable.minutes_taught(theirs, a.teacher_id, a.day) == 0 }
}

spec fn are_apart(a: Lesson, b: Lesson) -> Bool {
  a.id != b.id
    and not timetable.clash(a, b)
    and not (a.teacher_id == b.teacher_id and a.day == b.day)
}

proof fn apart_without_a_stake(a: Lesson, b: Lesson) {
  require every at_stake: Stake { not compete_for(at_stake, a, b) }

  claim are_apart(a, b)

  prove not compete_for(stake(a, :teacher, :same_lesson), a, b)
  prove not compete_for(stake(a, :teacher, :same_day), a, b)
  prove not compete_for(stake(a, :teacher, :same_time), a, b)
  prove not compete_for(stake(a, :class, :same_time), a, b)
  prove not compete_for(stake(a, :room, :same_time), a, b)
}
