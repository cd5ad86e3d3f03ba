// The database's clock, its tables, and the rules that it keeps whichever program writes to it.
import server/db { Tx }
import server/db_rules
import server/idempotency_sql
import server/row

// Every copy of the server goes by this one clock. SQL's `now()` wouldn't do, since a transaction
// begins before it waits for its turn.
pub fn now(edit tx: Tx) -> Moment { row.required(tx.one<Moment>("select clock_timestamp()")) }

pub type Migrations {}

// At startup the server runs any of these that it hasn't run before. To change a table, add a step
// at the end, and never edit one that has run.
//
// Every rule that's written out in this list is in force. One that a later step drops still has to
// run in its place, so it's only named here, by a constant that begins with `dropped_`.
pub Migrations is db.Schema {
  steps = [
    db.app_id("919dce3328d40e10"),
    idempotency_sql.create_table,
    db.step(
      "create_teacher",
      """
        create table teacher (
          id bigserial primary key,
          name text not null,
          daily_minutes integer not null check (daily_minutes between 0 and 1440),
          token_hash bytea unique)
        """,
    ),
    db.step(
      "create_class_and_room",
      """
        create table class (
          id bigserial primary key,
          name text not null unique,
          students integer not null check (students >= 0));
        create table room (
          id bigserial primary key,
          name text not null unique,
          capacity integer not null check (capacity >= 0))
        """,
    ),

    // The handlers check the timetable's constraints first, so that a refusal can say what failed.
    // These are a second guard. They wait for the commit, since a swap's lessons move one by one.
    // A range that holds one id stands in for `=`, which would need an extension.
    db.step(
      "create_lesson",
      """
        create table lesson (
          id bigserial primary key,
          version bigint not null default 1,
          subject text not null,
          teacher_id bigint not null references teacher,
          class_id bigint not null references class,
          room_id bigint not null references room,
          day date not null,
          starts_at timestamptz not null,
          minutes integer not null check (minutes between 1 and 1440),
          during tsrange generated always as (tsrange(
            starts_at at time zone 'UTC',
            starts_at at time zone 'UTC' + minutes * interval '1 minute')) stored,
          constraint teacher_is_booked_once
            exclude using gist (int8range(teacher_id, teacher_id, '[]') with &&, during with &&)
            deferrable initially deferred,
          constraint class_is_booked_once
            exclude using gist (int8range(class_id, class_id, '[]') with &&, during with &&)
            deferrable initially deferred,
          constraint room_is_booked_once
            exclude using gist (int8range(room_id, room_id, '[]') with &&, during with &&)
            deferrable initially deferred);
        create index lesson_by_start on lesson (starts_at, id);
        create index lesson_by_teacher on lesson (teacher_id, day);
        create index lesson_by_class on lesson (class_id, starts_at);
        create index lesson_by_room on lesson (room_id, starts_at)
        """,
    ),
    db_rules.on_insert("new_lesson_fits", "lesson", lesson_fits),
    dropped_changed_lesson_fits,
    db_rules.on_update("lesson_version_rises", "lesson", "new.version > old.version"),

    // A limit can't be tightened past what's published. Lessons that are over don't hold it up.
    db_rules.on_update(
      "room_holds_its_lessons",
      "room",
      """
        new.capacity >= old.capacity or not exists (
          select 1 from lesson join class on class.id = lesson.class_id
          where lesson.room_id = new.id and class.students > new.capacity
            and upper(lesson.during) > now() at time zone 'UTC')
        """,
      message: "A larger class still has a lesson in this room. Move or cancel it first.",
    ),
    db_rules.on_update(
      "class_fits_its_rooms",
      "class",
      """
        new.students <= old.students or not exists (
          select 1 from lesson join room on room.id = lesson.room_id
          where lesson.class_id = new.id and new.students > room.capacity
            and upper(lesson.during) > now() at time zone 'UTC')
        """,
      message: "This class still has a lesson in a smaller room. Move or cancel it first.",
    ),
    db_rules.on_update(
      "limit_covers_its_days",
      "teacher",
      """
        new.daily_minutes >= old.daily_minutes or not exists (
          select 1 from lesson where lesson.teacher_id = new.id group by lesson.day
          having sum(lesson.minutes) > new.daily_minutes
            and max(upper(lesson.during)) > now() at time zone 'UTC')
        """,
      message: "This teacher still has a longer day than that. Move or cancel a lesson first.",
    ),

    // A move has its own copy of the lesson, and outlasts it, so it has no key to that table.
    db.step(
      "create_proposal",
      """
        create table proposal (
          id bigserial primary key,
          proposed_by bigint not null references teacher,
          proposed_at timestamptz not null,
          expires_at timestamptz not null,
          decision text check (decision in ('approved', 'rejected', 'canceled')),
          decided_at timestamptz,
          check ((decision is null) = (decided_at is null)));
        create index proposal_by_proposer on proposal (proposed_by, proposed_at);
        create table move (
          proposal_id bigint not null references proposal,
          position integer not null,
          lesson_id bigint not null,
          version bigint not null,
          subject text not null,
          teacher_id bigint not null references teacher,
          class_id bigint not null references class,
          room_id bigint not null references room,
          day date not null,
          starts_at timestamptz not null,
          minutes integer not null,
          to_day date not null,
          to_starts_at timestamptz not null,
          to_room_id bigint not null references room,
          primary key (proposal_id, position),
          unique (proposal_id, lesson_id));
        create index move_by_teacher on move (teacher_id, proposal_id)
        """,
    ),
    dropped_terms_never_change,
    db_rules.on_delete("terms_are_kept", "move", "false"),
    db.step(
      "create_consent",
      """
        create table consent (
          proposal_id bigint not null references proposal,
          teacher_id bigint not null references teacher,
          primary key (proposal_id, teacher_id))
        """,
    ),
    db_rules.on_insert(
      "terms_come_before_consent",
      "move",
      "not exists (select 1 from consent where consent.proposal_id = new.proposal_id)",
    ),
    db_rules.on_update("decision_is_final", "proposal", "old.decision is null"),
    db_rules.on_update(
      "approval_is_agreed_and_whole",
      "proposal",
      """
        new.decision is distinct from 'approved' or not exists (
          select 1 from move where move.proposal_id = new.id and not exists (
            select 1 from lesson join consent on consent.teacher_id = lesson.teacher_id
            where lesson.id = move.lesson_id and consent.proposal_id = new.id
              and lesson.version = move.version + 1
              and lesson.starts_at = move.to_starts_at and lesson.room_id = move.to_room_id))
        """,
    ),
    db_rules.on_update(
      "approval_changes_nothing_else",
      "proposal",
      """
        new.decision is distinct from 'approved' or not exists (
          select 1 from move join lesson on lesson.id = move.lesson_id
          where move.proposal_id = new.id and (
            lesson.day <> move.to_day or lesson.minutes <> move.minutes
            or lesson.class_id <> move.class_id or lesson.teacher_id <> move.teacher_id
            or lesson.subject <> move.subject))
        """,
    ),

    // This goes by when the transaction began, so it never refuses what the server's check passed.
    db_rules.on_update(
      "approval_is_in_time",
      "proposal",
      """
        new.decision is distinct from 'approved'
          or (new.decided_at < new.expires_at and now() < new.expires_at)
        """,
      message: "The proposal is expired.",
    ),

    // Despite its name, this only keeps the proposer and these two times fixed. The version changes
    // too, as `version_rises_until_decided` says.
    db_rules.on_update(
      "only_the_decision_changes",
      "proposal",
      """
        new.proposed_by = old.proposed_by and new.proposed_at = old.proposed_at
          and new.expires_at = old.expires_at
        """,
    ),

    // Otherwise a proposal could get past the rules above by being added as approved.
    db_rules.on_insert("proposal_starts_undecided", "proposal", "new.decision is null"),

    // A decided proposal keeps the consents that it had, and a consent never passes to other terms.
    db_rules.on_insert(
      "consent_comes_before_decision",
      "consent",
      "exists (select 1 from proposal where proposal.id = new.proposal_id and proposal.decision is null)",
    ),
    db_rules.on_delete(
      "decision_keeps_its_consents",
      "consent",
      "exists (select 1 from proposal where proposal.id = old.proposal_id and proposal.decision is null)",
    ),
    db_rules.on_update("consent_never_changes", "consent", "false"),

    // A teacher may have read the terms before anyone consents, so a move can't be added even then.
    // `xmin` is the transaction that wrote a row.
    db_rules.on_insert(
      "terms_are_written_at_once",
      "move",
      "not exists (select 1 from move where move.proposal_id = new.proposal_id and move.xmin <> new.xmin)",
    ),

    // Without this, a proposal with no moves would pass each rule above, and could get them later.
    db_rules.on_insert(
      "proposal_comes_with_its_terms",
      "proposal",
      "(select count(*) from move where move.proposal_id = new.id) >= 2",
    ).ignorable(),

    // An older build would date lessons by its own TIME_ZONE, so it mustn't start.
    db.step(
      "create_calendar",
      """
        create table calendar (
          is_only_row boolean primary key default true check (is_only_row),
          time_zone text not null)
        """,
    ).block_rollback(),

    // An older build would give lessons to teachers who are away, so it mustn't start.
    db.step(
      "create_absence",
      """
        create table absence (
          id bigserial primary key,
          teacher_id bigint not null references teacher,
          starts_at timestamptz not null,
          ends_at timestamptz not null,
          check (starts_at < ends_at));
        create index absence_by_teacher on absence (teacher_id, starts_at, id)
        """,
    ).block_rollback(),

    // An absence may be recorded over a lesson, so these only look at a lesson as it's placed.
    db_rules.on_insert(
      "new_lesson_avoids_absences",
      "lesson",
      """
        not exists (
          select 1 from absence where absence.teacher_id = new.teacher_id
            and absence.starts_at < new.starts_at + new.minutes * interval '1 minute'
            and absence.ends_at > new.starts_at)
        """,
    ),
    db_rules.on_update(
      "changed_lesson_avoids_absences",
      "lesson",
      """
        (new.teacher_id = old.teacher_id and new.starts_at = old.starts_at
          and new.minutes = old.minutes)
        or not exists (
          select 1 from absence where absence.teacher_id = new.teacher_id
            and absence.starts_at < new.starts_at + new.minutes * interval '1 minute'
            and absence.ends_at > new.starts_at)
        """,
    ),

    // A move's room can change. These rules stand in for `terms_never_change`, which goes last.
    db_rules.on_update(
      "only_the_room_changes",
      "move",
      """
        new.proposal_id = old.proposal_id and new.position = old.position
          and new.lesson_id = old.lesson_id and new.version = old.version
          and new.subject = old.subject and new.teacher_id = old.teacher_id
          and new.class_id = old.class_id and new.room_id = old.room_id and new.day = old.day
          and new.starts_at = old.starts_at and new.minutes = old.minutes
          and new.to_day = old.to_day and new.to_starts_at = old.to_starts_at
        """,
    ),
    db_rules.on_update(
      "room_changes_while_pending",
      "move",
      """
        exists (
          select 1 from proposal where proposal.id = new.proposal_id
            and proposal.decision is null and now() < proposal.expires_at)
        and not exists (
          select 1 from move where move.proposal_id = new.proposal_id and not exists (
            select 1 from lesson where lesson.id = move.lesson_id and lesson.version = move.version))
        """,
    ),
    db_rules.on_update(
      "room_change_ends_consents",
      "move",
      "not exists (select 1 from consent where consent.proposal_id = new.proposal_id)",
    ),

    // A transaction that rewrote every move could add another, despite `terms_are_written_at_once`.
    db_rules.on_update(
      "room_change_leaves_a_move_alone",
      "move",
      "exists (select 1 from move where move.proposal_id = new.proposal_id and move.xmin <> new.xmin)",
    ),
    db_rules.drop("terms_never_change"),

    // A row says that the proposal has changed since this teacher was last sent it. An older build
    // wouldn't remove one when it sends them the proposal, so it mustn't start.
    db.step(
      "create_unread_change",
      """
        create table unread_change (
          proposal_id bigint not null references proposal,
          teacher_id bigint not null references teacher,
          primary key (proposal_id, teacher_id))
        """,
    ).block_rollback(),
    db_rules.on_insert(
      "consent_comes_after_reading",
      "consent",
      """
        not exists (
          select 1 from unread_change where unread_change.proposal_id = new.proposal_id
            and unread_change.teacher_id = new.teacher_id)
        """,
    ),

    // An older build would ignore the version that a consent or an approval names, so it mustn't
    // start.
    db.step(
      "add_proposal_version",
      "alter table proposal add column version bigint not null default 1",
    ).block_rollback(),

    // Together, these keep one version from ever standing for two sets of rooms. An `=` on `xmin`
    // would add a row to the library's st_rule_turns with each change.
    db_rules.on_update(
      "version_rises_until_decided",
      "proposal",
      "new.version = old.version + case when new.decision is null then 1 else 0 end",
    ),
    db_rules.on_update(
      "version_follows_rooms",
      "move",
      """
        not exists (
          select 1 from proposal where proposal.id = new.proposal_id and proposal.xmin <> new.xmin)
        """,
    ),

    // This stands in for `changed_lesson_fits`. A lesson that's over may no longer fit, and its
    // subject can still be corrected.
    db_rules.on_update(
      "moved_lesson_fits",
      "lesson",
      """
        (new.teacher_id = old.teacher_id and new.class_id = old.class_id
          and new.room_id = old.room_id and new.starts_at = old.starts_at
          and new.minutes = old.minutes and new.day = old.day)
        or ((select students from class where id = new.class_id)
            <= (select capacity from room where id = new.room_id)
          and (select sum(minutes) from lesson where teacher_id = new.teacher_id and day = new.day)
            <= (select daily_minutes from teacher where id = new.teacher_id))
        """,
    ),
    db_rules.drop("changed_lesson_fits"),
  ]
}

// This is part of two migrations, so it mustn't be edited either.
const lesson_fits: Literal = """
  (select students from class where id = new.class_id)
    <= (select capacity from room where id = new.room_id)
  and (select sum(minutes) from lesson where teacher_id = new.teacher_id and day = new.day)
    <= (select daily_minutes from teacher where id = new.teacher_id)
  """

// ## Rules that are no longer in force
// These are still migrations, so they mustn't be edited or removed.

// It refused even a change of subject. `moved_lesson_fits` took its place.
const dropped_changed_lesson_fits = db_rules.on_update("changed_lesson_fits", "lesson", lesson_fits)

// It refused even a change of room. `only_the_room_changes` and the three rules after that took its
// place.
const dropped_terms_never_change = db_rules.on_update("terms_never_change", "move", "false")
