// These tests find each route by themselves, including any that's added later.
import sim
import server/access_test { Customer }
import server/request_search
import server/scenarios
import server/two_worlds
import ./scene { agree, publish, scheduler, try_propose, with_server }

with scenarios

// Two teachers who have agreed on a swap, which is no business of any other teacher's.
fn set_up_pair(name: Str) -> Customer {
  pair = [scene.add_teacher(name), scene.add_teacher("{name}'s colleague")]
  (class, room) = (scene.add_class(name), scene.add_room(name))
  cycle = [
    publish(pair[0].id, "02T09:00", 60, class, room),
    publish(pair[1].id, "03T09:00", 60, class, room),
  ]
  people = pair.map(teacher => teacher.client)
  for _ in 0..2 { _ = agree(people, cycle) }
  with_rooms = scene.propose(people[0], cycle, [room, room])
  _ = scene.give_room(people[0], with_rooms, cycle[0], scene.add_room("{name}'s annex"))
  _ = people[0].get("/proposals?after={people[0].get("/proposals?limit=1").text_at("next")}")
  for _ in 0..2 {
    _ = scene.record_absence(people[0], pair[0].id, "02T08:00", "02T12:00")
  }

  absences = "/teachers/{pair[0].id}/absences"
  _ = people[0].get("{absences}?after={people[0].get("{absences}?limit=1").text_at("next")}")

  _ = publish(pair[1].id, "03T10:00", 60, class, room)  // This gives the search a second page.
  search = "/lessons/{cycle[0]}/swaps?from=2027-03-02&to=2027-03-03&rooms=own&limit=1"
  _ = people[0].get("{search}&after={people[0].get(search).text_at("next")}")
  Customer {
    people,
    staff: [scheduler()],
    staff_only: [
      "POST PUT PATCH DELETE /teachers/* except /teachers/:id/absences/*",
      "POST PUT PATCH DELETE /classes/*",
      "POST PUT PATCH DELETE /rooms/*",
      "POST PUT PATCH DELETE /lessons/*",
      "/proposals/:id/approve",
      "/proposals/:id/reject",
      "/competition",
    ],
  }
}

test "no route lets a teacher into another's swap or absences, or act as the scheduler" {
  set_time_limit(5m)
  access_test.run(with_server, set_up_pair, [
    :shared("GET /teachers"),
    :shared("GET /classes"),
    :shared("GET /rooms"),
    :shared("GET /lessons"),
    :shared("GET /lessons/:id"),
    :shared_input("POST /proposals", "lesson_id"),  // A teacher may ask to trade with anyone.
    :shared_input("POST /proposals", "room_id"),
    :shared_input("PATCH /proposals/:id/moves/:lesson_id", "room_id"),
  ])
}

test "no run of requests causes a panic or a 500" (seed: sim.Seed) {
  set_time_limit(5m)
  request_search.run(with_server, seed, set_up_pair, requests: 300)
}

type Secret = terms | room_change | consent | cancellation | rejection

// Proposals are numbered in order, so Cy can tell that another was made, but nothing about it.
test "no reply to another teacher depends on a swap's terms, consents or refusal" {
  set_time_limit(5m)
  secret = each(Secret.all)
  two_worlds.run(with_server, worlds => {
    (ann, bo, cy) = scene.add_school()
    _ = [
      publish(1, "02T09:00"),
      publish(2, "03T09:00"),
      publish(3, "04T09:00"),
      publish(2, "05T09:00"),
    ]
    swap = agree([ann], [1, 2])
    _ = match secret {
      :terms => worlds.secretly_either(
        ann,
        [cy],
        () => try_propose(ann, [1, 2]),
        () => try_propose(ann, [4, 1]),
      )
      :room_change => worlds.secretly(ann, [cy], () => scene.give_room(ann, swap, 1, 3))
      :consent => worlds.secretly(bo, [cy], () => bo.put("{swap}/consent", ""))
      :cancellation => worlds.secretly(ann, [cy], () => ann.post("{swap}/cancel", ""))
      :rejection => worlds.secretly(ann, [cy], () => scheduler().post("{swap}/reject", ""))
    }

    // Cy's own swap competes with it.
    own = agree([cy], [3, 2])
    _ = (scene.give_room(cy, own, 3, 3), scene.give_room(cy, swap, 1, 3))
    _ = scene.record_absence(cy, 3, "02T00:00", "06T00:00")
    worlds.also_get([
      "{own}/obstacles",
      "/proposals?limit=1",
      "/proposals?status=pending",
      "/lessons/3/swaps?from=2027-03-02&to=2027-03-05",
    ])
  })
}
