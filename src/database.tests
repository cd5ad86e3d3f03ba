// The rules that the database keeps by itself, when another program writes to it with none of the
// handlers' checks.
import random
import sql
import server/scenarios { day, move_clock }
import ./scene {
  add_school, add_school_with_lessons, agree, column, give_room, hall, lesson_json, propose,
  publish, record_absence, scheduler, slots, studio, with_server, write_directly,
}

with scenarios

// Proposal 2 is a copy of the first, which the server wrote.
const add_proposal: Sql =
  "insert into proposal select 2, proposed_by, proposed_at, expires_at from proposal"

// Copies proposal 1's moves. `key` gives each copy's proposal, position and lesson.
fn copy_moves(key: Sql, only: Sql = "true") -> Sql {
  """
    insert into move select {key}, version, subject, teacher_id, class_id, room_id, day, starts_at,
      minutes, to_day, to_starts_at, to_room_id from move where proposal_id = 1 and {only}
    """
}

const into_second: Sql = "2, position, lesson_id"
const add_third_move = copy_moves("1, 2, 9", "position = 0")
const change_a_room: Sql = "update move set to_room_id = 3 where position = 0"
const next_version: Sql = "update proposal set version = version + 1"

// ## Lessons

test "the database itself refuses a lesson that breaks a constraint" {
  with_server(() => {
    _ = (add_school(), scene.add_class("Choir", 21), publish(1, "02T09:00"), publish(2, "02T09:30"))
    attempts: List<(Sql, Text)> = [
      ("teacher_id = 1", "teacher_is_booked_once"),
      ("class_id = 1", "class_is_booked_once"),
      ("room_id = 1", "room_is_booked_once"),
      ("class_id = 4, room_id = 4", "moved_lesson_fits"),
      ("minutes = 121", "moved_lesson_fits"),
      ("minutes = 120", "saved"),
    ]
    for (change, rule) in attempts {
      expect write_directly(["update lesson set version = 2, {change} where id = 2"]).contains(rule)
    }

    expect write_directly([
      """
        insert into lesson (subject, teacher_id, class_id, room_id, day, starts_at, minutes)
        values ('Art', 1, 1, 1, '2027-03-02', '2027-03-02T14:00Z', 61)
        """,
    ]).contains("new_lesson_fits")
  })
}

test "the database itself lets only the subject change in a lesson that no longer fits" {
  scene.with_trade((_, _, _) => {
    _ = publish(1, "2026-06-01T10:00:00Z", 120, room: studio)
    _ = (scene.add_class("Choir", 21), scene.add_room("Shed", 20))
    _ = scheduler().patch("/classes/1", `{"students":21}`)
    changes: List<Sql> = [
      "teacher_id = 2",
      "class_id = 4",
      "room_id = 5",
      "starts_at = '2026-06-01T11:00Z'",
      "minutes = 119",
      "day = '2026-06-02'",
    ]
    for change in changes {
      expect write_directly(["update lesson set version = 2, {change} where id = 3"])
        .contains("moved_lesson_fits")
    }

    expect write_directly(["update lesson set version = 2, subject = 'Art' where id = 3"])
      == "saved"
  })
}

test "the database itself refuses new teaching in an absence" {
  with_server(() => {
    _ = add_school_with_lessons()
    _ = record_absence(scheduler(), 1, "08T08:00", "08T15:00")
    attempts: List<(Sql, Text)> = [
      ("starts_at = '2027-03-08T07:01Z' where id = 1", "changed_lesson_avoids_absences"),
      ("minutes = 30 where id = 1", "changed_lesson_avoids_absences"),
      ("teacher_id = 1 where id = 2", "changed_lesson_avoids_absences"),
      ("room_id = 3 where id = 1", "saved"),
      ("starts_at = '2027-03-08T07:00Z' where id = 1", "saved"),
    ]
    for (change, rule) in attempts {
      expect write_directly(["update lesson set version = version + 1, {change}"]).contains(rule)
    }

    expect write_directly([
      """
        insert into lesson (subject, teacher_id, class_id, room_id, day, starts_at, minutes)
        values ('Art', 1, 1, 1, '2027-03-08', '2027-03-08T14:59Z', 60)
        """,
    ]).contains("new_lesson_avoids_absences")
  })
}

// ## A proposal's terms

test "the database itself keeps a proposal's terms and its decision" {
  with_server(() => {
    (ann, _, _) = add_school()
    swap = propose(ann, [publish(1, "02T09:00"), publish(2, "03T10:00")])
    _ = (ann.put("{swap}/consent", ""), ann.post("{swap}/cancel", ""))
    expect write_directly(["update move set to_room_id = 3"]).contains("room_changes_while_pending")
    expect write_directly(["delete from move where position = 1"]).contains("terms_are_kept")
    expect write_directly([add_third_move]).contains("terms_come_before_consent")
    expect write_directly(["update proposal set decision = 'rejected'"])
      .contains("decision_is_final")
  })
}

test "the database itself refuses to add to the terms, even before anyone consents" {
  with_server(() => {
    (ann, _, _) = add_school()
    _ = propose(ann, [publish(1, "02T09:00"), publish(2, "03T10:00")])
    expect write_directly([add_third_move]).contains("terms_are_written_at_once")

    // Nor can it come in with a room change, once there's a lesson 9 for it to move.
    for date in 10..17 { _ = publish(1, "{date}T09:00") }
    expect write_directly([change_a_room, next_version, add_third_move])
      .contains("terms_are_written_at_once")
    expect write_directly(["update move set to_room_id = 3", next_version, add_third_move])
      .contains("room_change_leaves_a_move_alone")
  })
}

test "the database itself lets only a move's room change, and only with no consent left" {
  with_server(() => {
    (ann, _, _) = add_school()
    cycle = [publish(1, "02T09:00"), publish(2, "03T10:00"), publish(3, "04T10:00")]
    (swap, _) = (propose(ann, cycle), propose(ann, cycle[..2]))
    changes: List<Sql> = [
      "proposal_id = 2",
      "position = 9",
      "lesson_id = 9",
      "version = 2",
      "subject = 'Art'",
      "teacher_id = 1",
      "class_id = 1",
      "room_id = 1",
      "day = '2027-03-09'",
      "starts_at = '2027-03-09'",
      "minutes = 59",
      "to_day = '2027-03-09'",
      "to_starts_at = '2027-03-09'",
    ]
    for change in changes {
      expect write_directly(["update move set {change} where position = 2"])
        .contains("only_the_room_changes")
    }

    _ = ann.put("{swap}/consent", "")
    expect write_directly([change_a_room]).contains("room_change_ends_consents")
    expect write_directly([change_a_room, next_version, "delete from consent"]) == "saved"
  })
}

test "the database itself never lets one version stand for two sets of rooms" {
  with_server(() => {
    (ann, _, _) = add_school()
    _ = propose(ann, [publish(1, "02T09:00"), publish(2, "03T10:00")])
    attempts: List<(List<Sql>, Text)> = [
      ([change_a_room], "version_follows_rooms"),
      ([change_a_room, "update proposal set version = version"], "version_rises_until_decided"),
      ([change_a_room, next_version], "saved"),
      (["update proposal set version = 1"], "version_rises_until_decided"),
    ]
    for (statements, rule) in attempts { expect write_directly(statements).contains(rule) }
  })
}

test "the database itself keeps the rooms of a proposal that isn't pending" {
  with_server(() => {
    (ann, _, _) = add_school()
    swap = propose(ann, [publish(1, "02T09:00"), publish(2, "03T10:00")])
    match each("canceled", "expired", "outdated") {
      "canceled" => _ = ann.post("{swap}/cancel", "")
      "expired" => move_clock(day)
      else => _ = scheduler().put("/lessons/2", lesson_json(2, "03T10:00", version: 1))
    }

    expect write_directly([change_a_room]).contains("room_changes_while_pending")
  })
}

// ## Consents

test "the database itself keeps the consents that a proposal was decided on" {
  with_server(() => {
    (ann, bo, _) = add_school()
    cycle = [publish(1, "02T09:00"), publish(2, "03T10:00")]
    (swap, _) = (scene.agree([ann, bo], cycle), propose(ann, cycle))
    expect write_directly(["update consent set proposal_id = 2"]).contains("consent_never_changes")

    (client, verb) = each((scheduler(), "approve"), (scheduler(), "reject"), (ann, "cancel"))
    expect client.post("{swap}/{verb}", "").status() == 200
    attempts: List<(Sql, Text)> = [
      ("delete from consent where teacher_id = 2", "decision_keeps_its_consents"),
      ("update consent set teacher_id = 3 where teacher_id = 2", "consent_never_changes"),
      ("insert into consent values (1, 3)", "consent_comes_before_decision"),
      ("insert into consent values (2, 1)", "saved"),
      ("delete from consent where proposal_id = 2", "saved"),
    ]
    for (statement, rule) in attempts { expect write_directly([statement]).contains(rule) }
    expect ann.get(swap).json_at("consented") == "[1,2]"
  })
}

test "the database itself refuses a consent from a teacher who hasn't read a change" {
  scene.with_trade((ann, _, _) => {
    _ = give_room(ann, "/proposals/1", 1, hall)
    expect write_directly(["insert into consent values (1, 2)"])
      .contains("consent_comes_after_reading")
    expect write_directly(["insert into consent values (1, 1)"]) == "saved"
  })
}

// ## Approvals

test "the database itself refuses half a swap, or one that lacks a consent" {
  with_server(() => {
    (ann, bo, _) = add_school()
    _ = agree([ann, bo], [publish(1, "02T09:00"), publish(2, "02T10:00")])
    first: Sql =
      "update lesson set version = 2, starts_at = '2027-03-02T10:00Z', room_id = 2 where id = 1"
    second: Sql =
      "update lesson set version = 2, starts_at = '2027-03-02T09:00Z', room_id = 1 where id = 2"
    approved: Sql = "update proposal set decision = 'approved', decided_at = now()"
    expect write_directly([second, "delete from lesson where id = 1", approved])
      .contains("approval_is_agreed_and_whole")
    expect write_directly([first, second, approved, "delete from consent where teacher_id = 2"])
      .contains("approval_is_agreed_and_whole")
    expect write_directly([first, second, approved]) == "saved"
  })
}

fn agree_on_two_days() {
  (ann, bo, _) = add_school()
  _ = agree([ann, bo], [publish(1, "02T09:00"), publish(2, "03T10:00")])
}

// Approves that swap as another program could, and sets these columns of its first lesson too.
fn approve_directly(columns: Sql = "day = '2027-03-03'", decided_at: Sql = "now()") -> Text {
  write_directly([
    "update lesson set version = 2, starts_at = '2027-03-03T10:00Z', room_id = 2, {columns} where id = 1",
    "update lesson set version = 2, starts_at = '2027-03-02T09:00Z', room_id = 1, day = '2027-03-02' where id = 2",
    "update proposal set decision = 'approved', decided_at = {decided_at}",
  ])
}

test "the database itself refuses an approval that strays from the terms" {
  with_server(() => {
    agree_on_two_days()
    strays: List<Sql> = [
      "day = '2027-03-02'",
      "day = '2027-03-03', minutes = 59",
      "day = '2027-03-03', class_id = 3",
      "day = '2027-03-03', teacher_id = 2",  // Bo has consented, but not to teaching this lesson.
      "day = '2027-03-03', subject = 'Art'",
    ]
    for columns in strays {
      expect approve_directly(columns).contains("approval_changes_nothing_else")
    }

    expect write_directly([
      "insert into proposal select 2, proposed_by, proposed_at, expires_at, 'approved', now() from proposal",
    ]).contains("proposal_starts_undecided")
    expect approve_directly() == "saved"
  })
}

test "the database itself refuses an approval after the expiry, and keeps that fixed" {
  with_server(() => {
    agree_on_two_days()
    changes: List<Sql> = [
      "expires_at = '2027-04-01'",
      "proposed_at = '2027-01-01'",
      "proposed_by = 2",
    ]
    for change in changes {
      expect write_directly(["update proposal set {change}"]).contains("only_the_decision_changes")
    }

    expect approve_directly(decided_at: "expires_at").contains("The proposal is expired.")
    move_clock(24h)
    expect approve_directly(decided_at: "proposed_at").contains("The proposal is expired.")
    expect slots() == ["02T09:00 in 1", "03T10:00 in 2"]
  })
}

test "the database itself refuses to approve a proposal first, and give it terms afterward" {
  with_server(() => {
    (ann, _, _) = add_school()
    _ = propose(ann, [publish(1, "02T09:00"), publish(2, "03T10:00")])
    steps: List<Sql> = [
      add_proposal,
      "update proposal set decision = 'approved', decided_at = now() where id = 2",
      copy_moves(into_second),
    ]
    for step in steps { _ = write_directly([step]) }
    expect column(ann.get("/proposals?status=approved"), "items", "id").is_empty()
  })
}

const move_lessons: Sql = """
  update lesson set version = 2, day = to_day, starts_at = to_starts_at, room_id = to_room_id
  from move where proposal_id = 1 and lesson_id = lesson.id
  """

// The statements come in any order, and are committed at any points.
test "in whatever order a swap is written, its terms stay fixed and its approval is earned" (
  seed: u64,
) {
  set_time_limit(120s)
  with_server(() => {
    (ann, _, _) = add_school()
    _ = propose(ann, [publish(1, "02T09:00"), publish(2, "03T10:00")])
    var rng = random.new(seed)
    var statements: List<Sql> = [
      copy_moves(into_second, "position = 0"),
      copy_moves(into_second, "position = 1"),
      "insert into consent values (2, 1)",
      "insert into consent values (2, 2)",
      move_lessons,
      "update proposal set decision = 'approved', decided_at = now() where id = 2",
    ]

    // Most transactions are refused, and their statements are tried again with others.
    var first_terms: Text? = none
    for _ in 0..60 {
      rng.shuffle(edit statements)
      count = rng.below(statements.size + 1)
      var batch = copy statements[..count]
      if first_terms is none { batch.insert(0, add_proposal) }
      if batch.is_empty() or write_directly(batch) != "saved" { continue }
      statements.remove_range(0, count)

      shown = scheduler().get("/proposals/2")
      if first_terms is none { first_terms = shown.json_at("moves") }
      expect first_terms == some(shown.json_at("moves"))
      if shown.text_at("status") == "approved" {
        expect shown.json_at("consented") == "[1,2]"
        expect slots() == ["03T10:00 in 2", "02T09:00 in 1"]
      }
    }
  })
}
