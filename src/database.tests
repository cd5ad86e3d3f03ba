// Another program writes a swap, with its statements in any order and committed at any points.
import random
import sql
import server/scenarios
import ./scene { add_school, propose, publish, scheduler, slots, with_server, write_directly }

with scenarios

// Proposal 2 is a copy of the first, which the server wrote.
const add_proposal: Sql =
  "insert into proposal select 2, proposed_by, proposed_at, expires_at from proposal"

const add_moves: Sql = """
  insert into move select 2, position, lesson_id, version, subject, teacher_id, class_id, room_id,
    day, starts_at, minutes, to_day, to_starts_at, to_room_id from move where proposal_id = 1
  """

const move_lessons: Sql = """
  update lesson set version = 2, day = to_day, starts_at = to_starts_at, room_id = to_room_id
  from move where proposal_id = 1 and lesson_id = lesson.id
  """

test "in whatever order a swap is written, its terms stay fixed and its approval is earned" (
  seed: u64,
) {
  set_time_limit(120s)
  with_server(() => {
    (ann, _, _) = add_school()
    _ = propose(ann, [publish(1, "02T09:00"), publish(2, "03T10:00")])
    var rng = random.new(seed)
    var statements: List<Sql> = [
      "{add_moves} and position = 0",
      "{add_moves} and position = 1",
      "insert into consent values (2, 1)",
      "insert into consent values (2, 2)",
      move_lessons,
      "update proposal set decision = 'approved', decided_at = now() where id = 2",
    ]

    // Most transactions are refused, and their statements are tried again with others.
    var first_terms: Text? = none
    for _ in 0..60 {
      rng.shuffle(edit statements)
      count = rng.below(statements.size + 1)
      var batch = copy statements[..count]
      if first_terms is none { batch.insert(0, add_proposal) }
      if batch.is_empty() or write_directly(batch) != "saved" { continue }
      statements.remove_range(0, count)

      shown = scheduler().get("/proposals/2")
      if first_terms is none { first_terms = shown.json_at("moves") }
      expect first_terms == some(shown.json_at("moves"))
      if shown.text_at("status") == "approved" {
        expect shown.json_at("consented") == "[1,2]"
        expect slots() == ["03T10:00 in 2", "02T09:00 in 1"]
      }
    }
  })
}
