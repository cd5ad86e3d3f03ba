// A proposal to swap lessons.
import json { Json }
import sql { Row }
import ./access { ProposalId, TeacherId }
import ./terms { Move }

pub type Decision = approved | rejected | canceled
pub Decision is Row

// An outdated proposal is one whose lessons have since been changed, swapped or canceled. Only a
// pending one can still be approved.
pub type Status = pending | approved | rejected | canceled | expired | outdated
pub Status is Json
pub Status is Row

pub fn Status.is_decided(self) -> Bool { self is :approved | :rejected | :canceled }

pub data Proposal is Json {
  id: ProposalId,
  version: Int,  // This goes up by one with each change of room.
  status: Status,
  proposed_by: TeacherId,
  proposed_at: Moment,
  expires_at: Moment,
  decided_at: Moment?,
  moves: List<Move>,
  consented: List<TeacherId>,
  needs_consent_from: List<TeacherId>,
}
