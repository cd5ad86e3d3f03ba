# Timetable swaps

This is an HTTP service through which a school's teachers trade lesson times. It's written in Stet, and keeps its data in Postgres.

A teacher proposes a cycle of lessons, in which each takes the next one's slot. Every affected teacher consents, and the school's scheduler approves. The swap then takes effect whole, but only if everyone still consents, no teacher, class or room is double-booked, every class fits its room, and no teacher is away or over their daily limit. Otherwise nothing changes, and the reply says what failed.

## Running it
You need Stet, and Postgres 14 or later. These commands start the server on a development database, at http://127.0.0.1:8080, and wait until it's up:

    export SCHEDULER_TOKEN=$(openssl rand -hex 16) TIME_ZONE=Europe/London
    stet build
    kit/bin/with-database tmp/main &
    until curl -s 127.0.0.1:8080/healthz; do sleep 1; done

In the same shell, these set up a small school and swap two of its lessons. They need curl, jq and GNU date, and the database has to be new.

    send() { curl -s -X "$2" "127.0.0.1:8080$3" -H "Authorization: Bearer $1" ${4:+--json "$4"}; echo; }
    S=$SCHEDULER_TOKEN DAY=$(date -d '+2 days' +%F)
    send $S POST /teachers '{"name": "Ann", "daily_minutes": 300}'
    send $S POST /teachers '{"name": "Bo", "daily_minutes": 300}'
    ANN=$(send $S POST /teachers/1/token | jq -r .token) BO=$(send $S POST /teachers/2/token | jq -r .token)
    send $S POST /classes '{"name": "7A", "students": 25}'
    send $S POST /rooms '{"name": "Hall", "capacity": 30}'
    send $S POST /lessons '{"subject": "Maths", "teacher_id": 1, "class_id": 1, "room_id": 1, "starts_at": "'$DAY'T09:00:00Z", "minutes": 60}'
    send $S POST /lessons '{"subject": "Art", "teacher_id": 2, "class_id": 1, "room_id": 1, "starts_at": "'$DAY'T10:00:00Z", "minutes": 60}'

    send $ANN POST /proposals '{"cycle": [{"lesson_id": 1}, {"lesson_id": 2}]}'
    send $ANN PUT /proposals/1/consent '{"version": 1}'
    send $S GET /competition                            # It still needs teacher 2.
    send $S POST /proposals/1/approve '{"version": 1}'  # 409: "Teacher 2 doesn't consent."
    send $BO GET /proposals/1                           # The terms, and their version.
    send $BO PUT /proposals/1/consent '{"version": 1}'
    send $S POST /proposals/1/approve '{"version": 1}'
    send $BO GET "/lessons?day=$DAY"                    # Art now comes first.

The server needs both of the settings above. `SCHEDULER_TOKEN` is the token that the scheduler signs in with, and has at least 16 bytes. `TIME_ZONE` is the school's zone. `HOST` and `PORT` say where the server listens, and `HOSTS` lists the names that it answers to.

To use your own database, set `DATABASE_URL` and run the program by itself. Any number of copies can share one. Their writes take turns, so a copy that freezes in the middle of one holds up the others' writes, which may then get 503.

## Routes
Callers send `Authorization: Bearer TOKEN`.

| Route | Who | What |
|-|-|-|
| `GET /teachers`, `/classes`, `/rooms` | anyone signed in | Lists them |
| `POST /teachers`, `/classes`, `/rooms` | scheduler | Adds one, with a `name` and its `daily_minutes`, `students` or `capacity` |
| `PATCH /teachers/:id`, `/classes/:id`, `/rooms/:id` | scheduler | Sets that number |
| `POST /teachers/:id/token` | scheduler | Issues a token, which ends the teacher's last one |
| `POST /teachers/:id/absences` | that teacher, scheduler | Records that they're away from `starts_at` to `ends_at` |
| `GET /teachers/:id/absences` | that teacher, scheduler | Lists them, by start and then id |
| `DELETE /teachers/:id/absences/:absence_id` | that teacher, scheduler | Removes one |
| `GET /lessons`, `/lessons/:id` | anyone signed in | Filters by `day`, `teacher_id`, `class_id` and `room_id` |
| `POST /lessons` | scheduler | Publishes a lesson |
| `PUT /lessons/:id` | scheduler | Replaces one. The body also has the `version` that it replaces |
| `DELETE /lessons/:id` | scheduler | Cancels one |
| `GET /lessons/:id/swaps` | its teacher, scheduler | The swaps that would work for it, on the days from `from` to `to` |
| `POST /proposals` | a teacher in the cycle | Proposes a `cycle`. Each lesson gets the next one's start and room, or the `room_id` beside its `lesson_id` |
| `GET /proposals`, `/proposals/:id` | scheduler, affected teachers | The terms, their `version`, the consents and the `status`, by which the list filters |
| `PATCH /proposals/:id/moves/:lesson_id` | its proposer, scheduler | Sets the `room_id` that this lesson would go to, which ends every consent |
| `GET /proposals/:id/obstacles` | scheduler, affected teachers | What an approval would be refused for now |
| `PUT`, `DELETE /proposals/:id/consent` | affected teachers | Gives or withdraws their own consent. `PUT` may name a `version` |
| `POST /proposals/:id/cancel` | its proposer | Ends it |
| `POST /proposals/:id/approve`, `/reject` | scheduler | Decides it. An approval may name a `version` |
| `GET /competition` | scheduler | Each pending swap's `needs_consent_from` and `contests` |

A list is `{"items": […], "next": …}`, and takes `after` with the last page's `next`. Its `limit` can be up to 500 for teachers, classes, rooms and lessons, 100 for proposals, absences and a search, and 20 for the competition report. The largest is also the default. An empty filter, as in `/lessons?day=`, filters nothing.

A request gets 400, and changes nothing, if its body isn't a JSON object, or has a field that its route doesn't take. Where a route needs no field, as with any `GET`, no body and `{}` both work. A query parameter that the route doesn't take gets 400 too, even if it's empty, with its name in `field`. These come after a 401, a 403, and the 404 for an unknown or hidden proposal.

A write that's repeated with the same `Idempotency-Key` header within a day takes effect once, except that a token is always new. The repeat gets the first reply, even if that's no longer true, as when a room change has since ended the consent that it shows. A key that's reused for another request gets 409 `key_reused`, ahead of any `wrong_version`. A teacher can send 1,000 writes with a key in a day.

## Names and lessons
A room can't have the same name as another room, or a class as another class. Adding one gets 409 `name_taken`, with the id and name of the one that's there. Two names are the same if they match once their letters are in lower case, white space at the ends is dropped, and each inner run of it is one space. Tabs and no-break spaces are white space. **Any other difference makes another name,** such as "Hall2" and "Hall 2", "Ecole" and "École", or an accent that's typed as a separate character. A name is saved and shown as it was typed. Twins that a database already has both still work, and a refusal names the one with the lowest id.

An edit that keeps a lesson's teacher, class, room, start, length and `day` isn't refused for a room's size or a limit, so a past lesson's subject can always be corrected.

## Proposals and their rivals
A proposal is `pending` until it's `approved`, `rejected`, `canceled`, `expired` (after a week, or when its earliest lesson starts) or `outdated` (one of its lessons was changed, swapped or canceled).

A refused swap gets 409, with sentences in `error` and the same facts in `reasons`. A reason's `kind` is `consent_missing`, `double_booked`, `room_overfull`, `over_daily_limit`, `teacher_away`, `lesson_changed` or `not_pending`.

In the competition report, a contest names a teacher, a class or a room, the rival `proposal_ids`, and a `cause`. That's `same_lesson` if both swaps move one lesson, `same_time` if both would need it at once, or `same_day` if both draw on a teacher's limit for one day. `same_lesson` is listed for that lesson's teacher and class, and never for a room.

## Changing a room in a swap
While a proposal is pending, its proposer or the scheduler can send `{"room_id": 3}` to `PATCH /proposals/1/moves/2`, and lesson 2 will go to room 3 if the swap is approved. The reply is the proposal, with the same id, proposer and expiry. Any room is accepted, even one that's booked or too small, and the obstacles, the competition report and the approval then go by it. This spends no quota, and changes no published lesson. Naming the room that the lesson already goes to changes nothing.

**A room is one of the terms, so changing it ends everyone's consent,** even the proposer's, and changing it back brings none back. Each teacher has to read `GET /proposals/1` before they consent again, and until then their consent gets 409 `room_changed`. A proposer who made the change has read it in the reply. No other reply counts, and nor does a `HEAD`. The server takes that `GET` to mean that the teacher has seen the new room, so an app should show what it fetches there. A teacher's first read of a change is recorded, and so waits its turn as a write does.

**Name the version that you saw.** A proposal's `version` is 1 when it's made, and goes up by one with each change of room, even a change back. A consent or an approval may have the body `{"version": 2}`. If the proposal is pending at another version, that gets 409 `wrong_version`, ahead of its other 409s, and changes nothing. A consent that names the right one still needs that `GET` first. A `version` of null gets 400.

**One that names no version counts for the rooms as they are when it arrives.** So a teacher can consent to a room that only their other screen has fetched, and the scheduler can approve one that they never saw.

## Absences
An absence starts and ends on a whole minute. It shows its `id`, `teacher_id`, both times, and `lesson_ids`, which are the teacher's lessons that overlap it now, by start. Touching at an end isn't overlapping. Absences may overlap each other and published lessons, and recording or removing one changes no lesson, consent or proposal's status. A teacher can have 1,000, counting past ones, and another gets 409 `too_many_absences`.

An approval, a new lesson or an edit is refused if a lesson that it places would overlap its teacher's absence, even one recorded after everyone consented. Each such lesson gets one `teacher_away` reason, with `teacher_id` and `lesson_id`. A lesson that keeps its teacher, start and length is exempt, so its room or subject can still change.

## Finding a swap
`GET /lessons/1/swaps?from=2030-03-04&to=2030-03-15` lists every cycle of two or three lessons in which:
- this lesson comes first;
- the others belong to its class, haven't started, and have a `day` from `from` to `to`, inclusive;
- no two have the same teacher;
- nothing but consent would be in the way of an approval now.

With `rooms=own`, the default, each lesson keeps its room, and with `rooms=slot` it takes its new slot's. Each item has a `cycle`, to send to `POST /proposals` as `{"cycle": …}`, and the `moves` that that proposal would show. Pairs come first, and then the order is by the second lesson's start, and the third's.

A search saves nothing, spends no quota, ignores pending proposals and holds up no write. A lesson that has started gets 409 `lesson_started`, and a range in which the class has over 100 lessons, started or not, gets 400 `range_too_wide`.

## The school's time zone
A lesson's `day`, and so each teacher's limit, goes by the school's one zone, which the database remembers. A start with that `TIME_ZONE` always goes ahead. A start with another is refused if it would put any published lesson, past or future, on another day. It then exits with an error that names both zones and the lesson. Otherwise its zone becomes the school's, for the copies that are already running too. Proposals and consents are untouched.

**To correct a zone,** start a copy with the right one.
- If that's refused, use a copy in the school's zone to cancel the lesson that it names, or to move it to a time whose date is the same in both. Repeat that until the start goes ahead, and then put those lessons back, which checks them against the limits.
- A past lesson may be refused then, if its class has outgrown its room or its teacher's limit has been lowered. Raise that room's capacity or that limit, publish the lesson, and lower the number again.
- Then give every copy the right `TIME_ZONE`, or one that restarts would change the zone back, or be refused.

## Upgrading
**Stop the older copies before you start a newer build.** It migrates the database as it starts. A copy from before the saved zone, absences, room changes or versions doesn't keep their rules, and can't be started on that database again.

Proposals keep their consents, and one from before versions begins at version 1. A write with an `Idempotency-Key` from before the upgrade still repeats its first reply, which may have no `version`.

**A database that has no zone yet takes the zone of its next start, unchecked.** That's a new one, or one from a build that didn't save its zone. Its lessons keep their days, so start it with the zone that they were published in, or a limit can be counted on the wrong day. If the zone is right, but an older build gave a lesson the wrong `day`, `PUT` that lesson again as it is. That dates it by the school's zone, and checks the limit.

## What's proved, and what's only tested
`stet prove` checks the proofs, and `stet test --scripts` runs the tests, one of which needs `psql`.

The proofs can't see inside SQL. They're about the rows that the server has loaded, and the values that it hands over to be saved. **It's only tested that the statements load and save the right rows, and that no other statement makes the same change.** The proofs trust a lesson's saved day, and assume that its version doesn't overflow.

**These are proved:**
- A swap passes its check exactly when it's undecided and hasn't expired, its lessons are unchanged, each of their teachers consents, and the moves break no constraint. A refusal's `reasons` are true and complete, though a swap that can never pass gets only the reasons for that.
- A proposal is only marked as approved in a transaction that has checked it and saved every move. Each lesson gets the next one's slot, and keeps its teacher, class, subject and length. The expiry that's worked out is never after one of them starts.
- A lesson that the scheduler adds or edits is checked for the same constraints, unless only its subject changes.
- A consent is only saved for a pending proposal in which the server finds no room change that the teacher has yet to read. Neither a consent nor an approval is saved if it names another version of a pending proposal.
- A room is only changed in a pending proposal.
- No route writes before it has the lock by which writes take turns. A consent, a room change and an approval each read the proposal once they have it.
- Among the pending swaps that were found, the competition report gives exactly each one's rivals and missing consents. Approving a swap that isn't my swap's rival can't move its lessons or make it break a constraint, until a room is changed in either.
- Among the lessons that were loaded, a search finds exactly the cycles that an approval would pass with every consent, in order. It gives none twice, so long as no two of the class's lessons start together.

**The database checks these at each commit,** whichever program writes:
- Nothing is double-booked, and no lesson is placed in too small a room, over a limit or in an absence. No limit is tightened past what's published, which only the database checks.
- Of a proposal's terms only the rooms change, and only while it's pending. That leaves no consent and a higher version, and a teacher who's recorded as not having read it can't consent.
- An approval has every consent, matches the terms, and began before the expiry. A decision and its consents are final.

Another program could still give a lesson the wrong day, add a name in other capitals, move a lesson with no proposal, or change a room without recording who has yet to read it.

**The rest is only tested.** Random requests are compared with plain models of the spec, and other tests race requests, inject crashes, and run two real copies on one database. They cover:
- that the lock keeps writes apart, and that a swap is all or nothing;
- who may call each route, and that a teacher learns nothing of the terms or consents of a proposal that doesn't affect them;
- that a cycle is passed on in the order sent, and that an approval compares it with its lessons as they now stand;
- working out a proposal's status and a lesson's day, recording who has read a room change, and that a wrong clock on one copy changes no answer;
- names, absences, quotas, stray input, paging, upgrades and changes of zone;
- the wording and order of refusals, and that a reply has the whole of what was worked out;
- that a page of a fortnight's search takes under a second in a term of 9,750 lessons.
