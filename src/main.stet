// A service where teachers trade lesson times and a scheduler approves. Any number of copies can
// share the database. NOTES.md lists the rules that must always hold.

import cores
import keys
import settings
import system
import server/config
import server/db { Db }
import server/http
import ./absences
import ./access { Role, User }
import ./approval { Situation }
import ./calendar
import ./competition
import ./database
import ./inputs
import ./lessons
import ./offers
import ./proposal { Proposal }
import ./proposal_rows
import ./proposals
import ./refusal
import ./school
import ./timetable { Lesson }
import ./timetable_rows

// ## Taking turns
// Each claim that says `inside` is about one transaction. `take_turn returned _` says that its turn
// has come. Where it also matters that something was read once it had, that goes inside
// `after take_turn returned _ { … }`. Such a claim needs both, since the block by itself holds of a
// transaction that never takes a turn.

// No route or start writes before its turn has come, apart from the migrations.
claim before db.Db.write inside db.change, db.transaction { access.take_turn returned _ }

// No route dates a lesson before its turn, since a start could change the zone until then.
claim before calendar.day_of(_, _) inside db.change { access.take_turn returned _ }

// ## A consent

// If the request names a version, a pending proposal is at that version. An approval needs this
// too.
spec fn is_as_seen(found: Proposal) -> Bool {
  any inputs.read_body<proposals.Seen>(_) returned seen {
    if found.status == :pending and seen.version is some(named) { named == found.version }
  }
}

// A consent is only saved if, once the turn had come, the proposal was loaded as pending at any
// version that was named, with no change that its teacher has yet to read.
claim before proposal_rows.add_consent(_, teacher, id) inside db.change {
  access.take_turn returned _ and after access.take_turn returned _ {
    proposal_rows.has_unread_change(_, id, teacher.id) returned false
      and any proposal_rows.find(_, _, sought, _) returned found {
        sought == id and found.status == :pending and is_as_seen(found)
      }
  }
}

claim never uses access.Teacher.own_consents except [
  proposal_rows.add_consent,
  proposals.withdraw_consent,
]

// ## An approval
// These say what the check is given, and what's saved once it passes. `approval.approve` claims
// just when it passes, and `proposals.approve` that the reply follows from it.

// The time and the timetable are just as they were read, and the timetable is the one around the
// places that the proposal's lessons would move to.
spec fn is_as_loaded(situation: Situation) -> Bool {
  (any proposals.load_situation(_, _, _) returned loaded { identical(loaded, situation) })
    and database.now(_) returned situation.now
    and any timetable_rows.timetable_around(_, placed) returned around {
      placed == situation.proposal.moves.map(move => move.moved())
        and identical(around, situation.around)
    }
}

// All that's checked was loaded once the turn had come. That includes the proposal, which is at any
// version that was named.
claim before approval.approve(situation) inside db.change {
  access.take_turn returned _ and after access.take_turn returned _ {
    is_as_loaded(situation) and any proposal_rows.find(_, _, _, _) returned found {
      identical(found, situation.proposal) and is_as_seen(found)
    }
  }
}

// A proposal is only marked as approved in a transaction whose check of that proposal has passed,
// and which has saved each of its lessons just as the terms say.
claim before proposal_rows.decide(_, _, id, decision, _) inside db.change {
  if decision == :approved {
    any approval.approve(_) returned approved {
      approved.situation.proposal.id == id and every move in approved.situation.proposal.moves {
        lessons.save(_, _, move.lesson, move.moved()) returned _
      }
    }
  }
}

// ## A change to a published lesson

// A lesson is only changed by an approved swap's terms, or by the scheduler's edit that was checked
// or that changes only its subject.
claim before lessons.save(_, _, was, saved) inside db.change {
  (any approval.approve(_) returned approved {
    any move in approved.situation.proposal.moves { was == move.lesson and saved == move.moved() }
  })
    or any lessons.refuse_faults(_, checked, were) returned _ { checked == saved and were == [was] }
    or saved == Lesson { ..was, version: was.version + 1, subject: saved.subject }
}

claim never uses access.Scheduler.lessons except [
  lessons.add_lesson,
  lessons.save,
  lessons.cancel_lesson,
]

// ## A change of room in a proposal

// A room is only changed if, once the turn had come, the proposal was loaded as pending with that
// lesson going to another room.
claim before proposal_rows.set_room(_, proposer, lesson_id, room_id) inside db.change {
  access.take_turn returned _ and after access.take_turn returned _ {
    any proposal_rows.find(_, _, id, now) returned found {
      id == proposer.proposal_id
        and database.now(_) returned now
        and found.status == :pending
        and any move in found.moves { move.lesson.id == lesson_id and move.to.room_id != room_id }
    }
  }
}

claim never uses access.ForProposer.writable_proposal except [proposal_rows.set_room]
claim never uses access.ForProposer.moves except [proposal_rows.set_room]
claim never uses access.ForProposer.consents except [proposal_rows.set_room]

// ## Serving

fn add_routes(edit router: http.Router<User>) {
  school.add_routes(edit router)
  lessons.add_routes(edit router)
  absences.add_routes(edit router)
  proposals.add_routes(edit router)
  offers.add_routes(edit router)
  competition.add_routes(edit router)
  router.health("/healthz", () => true)
}

// HOSTS lists the names that the server answers to, and DATABASE_URL names the database.
fn main() {
  system.private_file_modes()
  host = settings.host("HOST") else "127.0.0.1"
  port = settings.port("PORT") else 8080
  scheduler_token =
    Keys.get("SCHEDULER_TOKEN") else fail config.invalid("SCHEDULER_TOKEN", "it isn't set")
  if not keys.has_min_size(scheduler_token, 16) {
    fail config.invalid("SCHEDULER_TOKEN", "it's under 16 bytes, so it could be guessed")
  }

  wanted_zone = calendar.zone_setting()
  http_config = http.Config { max_body: 65_536, staff_role: Int(Role.scheduler) }

  // Check the settings first, since a migration can't be undone.
  http_config.validate(host)

  // Writes take turns (see access.stet). At this level, each then sees all of the earlier ones.
  var opened = db.open_from_settings(db.all_read_committed())
  opened.migrate<database.Migrations>()
  with Db = opened { db.transaction(tx => calendar.adopt(edit tx, wanted_zone)) }

  cores.each(config.core_count(port), _ => {
    with Db = opened {
      http.serve(
        host,
        port,
        http_config,
        request => access.sign_in(request, scheduler_token),
        refusal.respond,
        add_routes,
      )
    }
  })
}
