// The filters and the page sizes of lists.
import json
import server/scenarios
import ./scene { column, gym, lab, scheduler, with_trade }

with scenarios

test "an empty filter filters nothing, but a repeated one or an empty limit is refused" {
  with_trade((ann, _, _) => {
    for query in ["day=", "teacher_id=&day=2030-03-04"] {
      expect column(ann.get("/lessons?{query}"), "items", "id") == ["1", "2"]
    }

    expect column(ann.get("/proposals?status="), "items", "id") == ["1"]
    nobodys = ann.get("/lessons?teacher_id=99")
    expect nobodys.status() == 200 and nobodys.json_at("items") == "[]"
    for (query, field) in [("day=2030-03-04&day=2030-03-05", "day"), ("limit=", "limit")] {
      reply = ann.get("/lessons?{query}")
      expect reply.status() == 400 and reply.text_at("field") == field
    }
  })
}

test "each list has a largest limit" {
  with_trade((_, _, _) => {
    for (list, largest) in [
      ("/teachers?", 500),
      ("/classes?", 500),
      ("/rooms?", 500),
      ("/lessons?", 500),
      ("/proposals?", 100),
      ("/teachers/1/absences?", 100),
      ("/lessons/1/swaps?from=2030-03-04&to=2030-03-04&", 100),
      ("/competition?", 20),
    ] {
      expect scheduler().get("{list}limit={largest}").status() == 200
      expect scheduler().get("{list}limit={largest + 1}").status() == 400
    }
  })
}

test "the report's page is its largest by default, and names the rivals beyond it" {
  with_trade((ann, _, _) => {
    for _ in 0..21 { _ = scene.propose(ann, [1, 2], [lab, gym]) }
    report = scheduler().get("/competition")
    expect report.int_at("items.size") == 20 and not report.text_at("next").is_empty()
    expect report.json_at("items.0.contests.0.proposal_ids")
      == json.encode(List.filled_by(21, at => at + 2))
  })
}
