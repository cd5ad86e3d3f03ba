// Reads proposals from the database, and saves them and their decisions.
import error
import sql { Row }
import server/db { Page, Tx }
import server/row
import ./access { ForProposer, LessonId, ProposalId, Proposals, RoomId, Teacher, TeacherId }
import ./contests { Bid }
import ./proposal { Decision, Proposal, Status }
import ./terms { Move }

data Header is Row {
  id: ProposalId,
  version: Int,
  status: Status,
  proposed_by: TeacherId,
  proposed_at: Moment,
  expires_at: Moment,
  decided_at: Moment?,
}

// Only a decision is stored. The other statuses are worked out, so no job has to keep them true.
fn headers(proposals: sql.Rows<Proposals>, now: Moment) -> sql.Rows<Header> {
  """
    select id, version, proposed_by, proposed_at, expires_at, decided_at, case
      when decision is not null then decision
      when expires_at <= {now} then 'expired'
      when exists (
        select 1 from {access.moves()} where move.proposal_id = proposal.id and not exists (
          select 1 from {access.lessons()}
          where lesson.id = move.lesson_id and lesson.version = move.version)
      ) then 'outdated'
      else 'pending'
    end as status
    from {proposals}
    """
}

data MoveRow is Row { proposal_id: ProposalId, move: Move }
data ConsentRow is Row { proposal_id: ProposalId, teacher_id: TeacherId }

fn with_details(edit tx: Tx, found: [Header]) -> List<Proposal> {
  ids = found.map(header => header.id)
  move_rows = tx.all<MoveRow>("""
    select *, lesson_id as id from {access.moves()} where proposal_id = any({ids}) order by position
    """)
  consent_rows = tx.all<ConsentRow>(
    "select * from {access.consents()} where proposal_id = any({ids}) order by teacher_id"
  )

  found.map(header => {
    Header { id, version, status, proposed_by, proposed_at, expires_at, decided_at } = header
    moves = move_rows.filter(stored => stored.proposal_id == id).map(stored => stored.move)
    consented =
      consent_rows.filter(stored => stored.proposal_id == id).map(stored => stored.teacher_id)
    needs_consent_from = terms.missing_consents(moves, consented)
    Proposal {
      id,
      version,
      status,
      proposed_by,
      proposed_at,
      expires_at,
      decided_at,
      moves,
      consented,
      needs_consent_from,
    }
  })
}

// Fails with 404 if it isn't one of `proposals`.
pub fn find(edit tx: Tx, proposals: sql.Rows<Proposals>, id: ProposalId, now: Moment) -> Proposal {
  header = error.found(tx.find<Header>(headers(proposals, now), id))
  with_details(edit tx, [header])[0]
}

pub fn page(
  edit tx: Tx,
  proposals: sql.Rows<Proposals>,
  status: Status?,
  now: Moment,
  wanted: db.PageRequest,
) -> Page<Proposal> {
  var rows = headers(proposals, now)
  if status is some(only) { rows = rows.where("status = {only}") }
  found = tx.page<Header>(rows, "id", wanted)
  Page { items: with_details(edit tx, found.items), next: found.next }
}

pub fn pending_bids(edit tx: Tx, proposals: sql.Rows<Proposals>, now: Moment) -> List<Bid> {
  found = tx.all<MoveRow>("""
    select *, lesson_id as id from {access.moves()}
    where proposal_id in (select id from {headers(proposals, now)} header where status = 'pending')
    order by proposal_id
    """)
  found.map(stored => Bid { proposal_id: stored.proposal_id, lesson: stored.move.moved() })
}

pub fn add(edit tx: Tx, teacher: Teacher, moves: [Move], now: Moment) -> ProposalId {
  id = row.required(tx.execute_one<ProposalId>("""
    insert into {teacher.own_proposals()} (proposed_by, proposed_at, expires_at)
    values ({teacher.id}, {now}, {terms.expiry(moves, now)}) returning id
    """))
  for position, Move { lesson, to } in moves {
    tx.execute("""
      insert into {teacher.own_moves()} (
        proposal_id, position, lesson_id, version, subject, teacher_id, class_id, room_id,
        day, starts_at, minutes, to_day, to_starts_at, to_room_id)
      values (
        {id}, {position}, {lesson.id}, {lesson.version}, {lesson.subject}, {lesson.teacher_id},
        {lesson.class_id}, {lesson.room_id}, {lesson.day}, {lesson.starts_at}, {lesson.minutes},
        {to.day}, {to.starts_at}, {to.room_id})
      """)
  }

  id
}

// A room is one of the terms, and each teacher consented to all of them, so every consent ends.
pub fn set_room(edit tx: Tx, proposer: ForProposer, lesson_id: LessonId, room_id: RoomId) {
  tx.must_change(
    "update {proposer.moves()} set to_room_id = {room_id} where lesson_id = {lesson_id}"
  )
  tx.must_change("update {proposer.writable_proposal()} set version = version + 1")
  tx.execute("delete from {proposer.consents()}")

  // Whoever makes the change gets the new terms in their reply. The others have yet to read them.
  tx.execute("delete from {proposer.unread_changes()}")
  tx.execute("""
    insert into {proposer.unread_changes()} (proposal_id, teacher_id)
    select distinct proposal_id, teacher_id from {proposer.moves()}
    where teacher_id is distinct from {proposer.teacher_id}
    """)
}

// A room has been changed since this teacher was last sent the proposal.
pub fn has_unread_change(edit tx: Tx, id: ProposalId, teacher_id: TeacherId) -> Bool {
  tx.one<Int>("""
    select 1 from {access.unread_changes()} where proposal_id = {id} and teacher_id = {teacher_id}
    """)
    is not none
}

pub fn mark_read(edit tx: Tx, teacher: Teacher, id: ProposalId) {
  tx.execute("delete from {teacher.own_unread_changes()} where proposal_id = {id}")
}

pub fn add_consent(edit tx: Tx, teacher: Teacher, id: ProposalId) {
  tx.execute("""
    insert into {teacher.own_consents()} (proposal_id, teacher_id) values ({id}, {teacher.id})
    on conflict do nothing
    """)
}

pub fn decide(
  edit tx: Tx,
  proposals: sql.Writable<Proposals, sql.Everyone>,
  id: ProposalId,
  decision: Decision,
  now: Moment,
) {
  tx.must_change("update {proposals} set decision = {decision}, decided_at = {now} where id = {id}")
}
