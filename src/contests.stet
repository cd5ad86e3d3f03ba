// Finds where pending swaps compete for a teacher, a class or a room.
import json { Json }
import ./access { ProposalId }
import ./reasons { Resource }
import ./timetable { Lesson }

pub type Cause =
  | same_lesson  // Both move one lesson, so approving either makes the other outdated.
  | same_time    // Both need it at one time, so together they'd double-book it.
  | same_day     // Both draw on a teacher's limit for one day, which may not have room for both.

// A lesson as a pending swap would leave it.
pub data Bid { proposal_id: ProposalId, lesson: Lesson }

data Stake { resource: Resource, id: Int, cause: Cause }

pub data Contest is Json {
  resource: Resource,
  id: Int,
  cause: Cause,
  proposal_ids: List<ProposalId>,
}

fn stakes(ours: Lesson, theirs: Lesson) -> List<Stake> {
  claim result.is_empty()
    == not (ours.id == theirs.id
      or timetable.clash(ours, theirs)
      or (ours.teacher_id == theirs.teacher_id and ours.day == theirs.day))

  var found = List<Stake>()
  if ours.id == theirs.id {
    for resource in [Resource.teacher, :class] { found.push(stake(ours, resource, :same_lesson)) }
    return found
  }

  if timetable.overlap(ours, theirs) {
    for resource in Resource.all {
      if ours.id_of(resource) == theirs.id_of(resource) {
        found.push(stake(ours, resource, :same_time))
      }
    }
  }

  if ours.teacher_id == theirs.teacher_id and ours.day == theirs.day {
    found.push(stake(ours, :teacher, :same_day))
  }

  found
}

fn stake(lesson: Lesson, resource: Resource, cause: Cause) -> Stake {
  Stake { resource, id: lesson.id_of(resource), cause }
}

// What this swap competes for, and with which others. `bids` has those of every pending swap.
pub fn contests_of(proposal_id: ProposalId, bids: [Bid]) -> List<Contest> {
  ours = bids.filter(bid => bid.proposal_id == proposal_id)
  var rivals = Map<Stake, Set<ProposalId>>()
  for theirs in bids {
    if theirs.proposal_id == proposal_id { continue }
    for bid in ours {
      for at_stake in stakes(bid.lesson, theirs.lesson) {
        _ = rivals.get_or_insert(at_stake, Set()).add(theirs.proposal_id)
      }
    }
  }

  rivals
    .map((Stake { resource, id, cause }, ids) => Contest {
      resource,
      id,
      cause,
      proposal_ids: ids.keys(),
    })
    .sorted_by(contest => (Int(contest.resource), contest.id, Int(contest.cause)))
}
