# Timetable swaps

An HTTP service on Postgres, written in Stet. A teacher proposes a cycle of lessons in which each takes the next one's slot, every affected teacher consents, and the scheduler approves. The swap then takes effect whole, but only if every consent and every constraint holds at that moment. Otherwise nothing changes, and the reply says what failed.

## Running it
Postgres 14 or later has to be installed. This starts the server on a development database, at http://127.0.0.1:8080:

    export SCHEDULER_TOKEN=$(openssl rand -hex 16) TIME_ZONE=Europe/London
    stet build
    kit/bin/with-database tmp/main &

To use your own database, set `DATABASE_URL` and run the program by itself. Any number of copies can share one. Their writes take turns, so a copy that freezes in the middle of one holds up the others' writes, which may then get 503. `HOST` and `PORT` say where it listens, and `HOSTS` lists the names that it answers to.

Once it's up, this swaps two lessons. It needs curl, jq and GNU date.

    send() { curl -s -X "$2" "127.0.0.1:8080$3" -H "Authorization: Bearer $1" ${4:+--json "$4"}; echo; }
    S=$SCHEDULER_TOKEN DAY=$(date -d '+2 days' +%F)
    send $S POST /teachers '{"name": "Ann", "daily_minutes": 300}'
    send $S POST /teachers '{"name": "Bo", "daily_minutes": 300}'
    ANN=$(send $S POST /teachers/1/token | jq -r .token) BO=$(send $S POST /teachers/2/token | jq -r .token)
    send $S POST /classes '{"name": "7A", "students": 25}'
    send $S POST /rooms '{"name": "Hall", "capacity": 30}'
    send $S POST /lessons '{"subject": "Maths", "teacher_id": 1, "class_id": 1, "room_id": 1, "starts_at": "'$DAY'T09:00:00Z", "minutes": 60}'
    send $S POST /lessons '{"subject": "Art", "teacher_id": 2, "class_id": 1, "room_id": 1, "starts_at": "'$DAY'T10:00:00Z", "minutes": 60}'

    send $ANN POST /proposals '{"cycle": [{"lesson_id": 1}, {"lesson_id": 2}]}'
    send $ANN PUT /proposals/1/consent '{"version": 1}'
    send $S GET /competition                            # It still needs teacher 2.
    send $S POST /proposals/1/approve '{"version": 1}'  # 409: "Teacher 2 doesn't consent."
    send $BO GET /proposals/1                           # The terms, and their version.
    send $BO PUT /proposals/1/consent '{"version": 1}'
    send $S POST /proposals/1/approve '{"version": 1}'
    send $BO GET "/lessons?day=$DAY"                    # Art now comes first.

## The school's time zone
A lesson's `day`, and so each teacher's limit, goes by the school's one zone, which the database remembers. A start with that `TIME_ZONE` always goes ahead. A start with another is refused if it would put any published lesson, past or future, on another day. It then exits with an error that names both zones and the lesson. Otherwise its zone becomes the school's, for the copies that are already running too. Proposals and consents are untouched.

**A database that has no zone yet takes the zone of its next start, unchecked.** That's a new one, or one from a build that didn't save its zone. Its lessons keep their days, so start it with the zone that they were published in, or a limit can be counted on the wrong day. Stop the copies of such an older build first, since they go by their own `TIME_ZONE`. They can't be started on that database again.

**To correct a zone,** start a copy with the right one.
- If that's refused, use a copy in the school's zone to cancel the lesson that it names, or to move it to a time whose date is the same in both. Repeat that until the start goes ahead, and then put those lessons back, which checks them against the limits.
- A past lesson may be refused then, if its class has outgrown its room or its teacher's limit has been lowered. Raise that room's capacity or that limit, publish the lesson, and lower the number again.
- Then give every copy the right `TIME_ZONE`, or one that restarts would change the zone back, or be refused.
- If the zone is right, but an older build gave a lesson the wrong `day`, `PUT` that lesson again as it is. That dates it by the school's zone, and checks the limit.

## Routes
Callers send `Authorization: Bearer TOKEN`. A list is `{"items": […], "next": …}`, and takes `limit`, and `after` with the last page's `next`. A write that's repeated with the same `Idempotency-Key` header within a day takes effect once, except that a token is always new. The repeat gets the first reply, even if that's no longer true, as when a room change has since ended the consent that it shows. A teacher can send 1,000 such writes a day.

A request gets 400, and changes nothing, if its body isn't a JSON object, or has a field that its route doesn't take. Where a route needs no field, no body and `{}` both work. A query parameter that the route doesn't take gets 400 too, with its name in `field`. These come after a 401, a 403, and the 404 for an unknown or hidden proposal.

| Route | Who | What |
|-|-|-|
| `GET /teachers`, `/classes`, `/rooms` | anyone signed in | Lists them |
| `POST /teachers`, `/classes`, `/rooms` | scheduler | Adds one, with a `name` and its `daily_minutes`, `students` or `capacity` |
| `PATCH /teachers/:id`, `/classes/:id`, `/rooms/:id` | scheduler | Sets that number |
| `POST /teachers/:id/token` | scheduler | Issues a token, which ends the teacher's last one |
| `POST /teachers/:id/absences` | that teacher, scheduler | Records that they're away from `starts_at` to `ends_at` |
| `GET /teachers/:id/absences` | that teacher, scheduler | Lists them, by start and then id |
| `DELETE /teachers/:id/absences/:absence_id` | that teacher, scheduler | Removes one |
| `GET /lessons`, `/lessons/:id` | anyone signed in | Filters by `day`, `teacher_id`, `class_id` and `room_id` |
| `POST /lessons` | scheduler | Publishes a lesson |
| `PUT /lessons/:id` | scheduler | Replaces one. The body also has the `version` that it replaces |
| `DELETE /lessons/:id` | scheduler | Cancels one |
| `GET /lessons/:id/swaps` | its teacher, scheduler | The swaps that would work for it, on the days from `from` to `to` |
| `POST /proposals` | a teacher in the cycle | Each lesson gets the next one's start and room, or the `room_id` beside its `lesson_id` |
| `GET /proposals`, `/proposals/:id` | scheduler, affected teachers | The terms, their `version`, the consents and the `status`, by which the list filters |
| `PATCH /proposals/:id/moves/:lesson_id` | its proposer, scheduler | Sets the `room_id` that this lesson would go to, which ends every consent |
| `GET /proposals/:id/obstacles` | scheduler, affected teachers | What an approval would be refused for now |
| `PUT`, `DELETE /proposals/:id/consent` | affected teachers | Gives or withdraws their own consent. `PUT` may name a `version` |
| `POST /proposals/:id/cancel` | its proposer | Ends it |
| `POST /proposals/:id/approve`, `/reject` | scheduler | Decides it. An approval may name a `version` |
| `GET /competition` | scheduler | Each pending swap's `needs_consent_from` and `contests` |

A room can't have the same name as another room, or a class as another class. Adding one gets 409 `name_taken`, with the id and name of the one that's there. Two names are the same if they match once their letters are in lower case, white space at the ends is dropped, and each inner run of it is one space. Tabs and no-break spaces are white space. **Any other difference makes another name,** such as "Hall2" and "Hall 2", "Ecole" and "École", or an accent that's typed as a separate character. A name is saved and shown as it was typed. Twins that a database already has both still work, and a refusal names the one with the lowest id.

An edit that keeps a lesson's teacher, class, room, start, length and `day` isn't refused for a room's size or a limit, so a past lesson's subject can always be corrected.

A proposal is `pending` until it's `approved`, `rejected`, `canceled`, `expired` (after a week, or when its earliest lesson starts) or `outdated` (one of its lessons was changed, swapped or canceled).

A refused swap gets 409, with sentences in `error` and the same facts in `reasons`. A reason's `kind` is `consent_missing`, `double_booked`, `room_overfull`, `over_daily_limit`, `teacher_away`, `lesson_changed` or `not_pending`.

A contest names a teacher, a class or a room, the rival `proposal_ids`, and a `cause`. That's `same_lesson` if both swaps move one lesson, `same_time` if both would need it at once, or `same_day` if both draw on a teacher's limit for one day. `same_lesson` is listed for that lesson's teacher and class, and never for a room.

## Changing a room in a swap
While a proposal is pending, its proposer or the scheduler can send `{"room_id": 3}` to `PATCH /proposals/1/moves/2`, and lesson 2 will go to room 3 if the swap is approved. The reply is the proposal, with the same id, proposer and expiry. Any room is accepted, even one that's booked or too small, and the obstacles, the competition report and the approval then go by it. This spends no quota, and changes no published lesson. Naming the room that the lesson already goes to changes nothing.

**A room is one of the terms, so changing it ends everyone's consent.** Each teacher has to read `GET /proposals/1` before they consent again, and until then their consent gets 409 `room_changed`. A proposer who made the change has read it in the reply. The server takes that `GET` to mean that the teacher has seen the new room, so an app should show what it fetches there. A teacher's first read of a change is recorded, and so waits its turn as a write does.

**Name the version that you saw.** A proposal's `version` is 1 when it's made, and goes up by one with each change of room, even a change back. A consent or an approval may have the body `{"version": 2}`. If the proposal is pending at another version, that gets 409 `wrong_version`, ahead of its other 409s, and changes nothing. A consent that names the right one still needs that `GET` first.

**One that names no version counts for the rooms as they are when it arrives.** So a teacher can consent to a room that only their other screen has fetched, and the scheduler can approve one that they never saw.

Stop the copies of a build from before versions when you upgrade. They ignore a version that's named, and can't be started on that database again. Proposals that are already there begin at version 1, and keep their consents.

## Absences
An absence starts and ends on a whole minute. It shows its `id`, `teacher_id`, both times, and `lesson_ids`, which are the teacher's lessons that overlap it now, by start. Touching at an end isn't overlapping. Absences may overlap each other and published lessons, and recording or removing one changes no lesson, consent or proposal's status. A teacher can have 1,000, counting past ones, and another gets 409 `too_many_absences`.

An approval, a new lesson or an edit is refused if a lesson that it places would overlap its teacher's absence, even one recorded after everyone consented. Each such lesson gets one `teacher_away` reason, with `teacher_id` and `lesson_id`. A lesson that keeps its teacher, start and length is exempt, so its room or subject can still change.

Stop the copies of a build from before absences when you upgrade. They can't be started on that database again.

## Finding a swap
`GET /lessons/1/swaps?from=2030-03-04&to=2030-03-15` lists every cycle of two or three lessons in which:
- this lesson comes first;
- the others belong to its class, haven't started, and have a `day` from `from` to `to`, inclusive;
- no two have the same teacher;
- nothing but consent would be in the way of an approval now.

With `rooms=own`, the default, each lesson keeps its room, and with `rooms=slot` it takes its new slot's. Each item has a `cycle`, to send to `POST /proposals` as `{"cycle": …}`, and the `moves` that that proposal would show. Pairs come first, and then the order is by the second lesson's start, and the third's.

A search saves nothing, spends no quota, ignores pending proposals and holds up no write. A lesson that has started gets 409 `lesson_started`, and a range in which the class has over 100 lessons, started or not, gets 400 `range_too_wide`.

## What's proved, and what isn't
The proofs can't see inside SQL. They're about the rows that the server has loaded, and the values that it passes to the functions that save them. **It's only tested that those statements load and save the right rows, and that no other statement makes the same change.** The proofs take a lesson's day to be the date that's saved with it, and assume that its version number doesn't overflow.

**Proved of the check that an approval makes:**
- A swap passes exactly when all of these hold:
  - The proposal is undecided and hasn't expired.
  - Its lessons are as they were when it was proposed.
  - Each of their teachers has a consent on record.
  - The moved lessons double-book nobody, fit their rooms and keep within their teachers' limits.
  - None of them overlaps its teacher's absence, unless it keeps its start.
- Lessons that pass never put a teacher, class or room in two places at once, or push anyone over their limit on any day.
- A refusal's `reasons` are true in every id and number, and none is left out, even when they're written as JSON. But a proposal that's decided or expired gets just that reason, and an outdated one just its changed lessons.
- The check needs only the lessons that clash with the moved ones or share their teachers' days, with the limits and absences that apply. The whole timetable would give the same answer.

**Proved of changes:**
- Each lesson in a cycle gets the next one's slot, and keeps its teacher, class, subject and length. The expiry that's worked out is never after one of them starts.
- A proposal is only marked as approved after it has passed the check and each of its lessons has been saved as the terms say, all in one transaction. The check uses the proposal, the time and the surrounding timetable that this transaction loaded. It's only tested that it compares the proposal with its lessons as they now stand.
- A lesson that the scheduler adds or edits is checked for the same constraints, in the transaction that saves it, unless the edit changes nothing but its subject. It's only tested that such an edit gets through.
- A proposal's room is only changed if the proposal is pending, and that lesson was going to another room. Working out the status is only tested. That the change ends everyone's consent isn't proved, but the database checks it.
- A consent is only saved if the server finds no room change that its teacher has yet to read. Recording changes and reads is only tested.
- A consent or an approval that names a version is never saved if the proposal was loaded as pending at another. That a room change raises the version isn't proved, but the database checks it.
- Writes take turns by a lock. No route writes or works out a lesson's day before it has the lock, and no start saves its zone. A room change, a consent and an approval each read the proposal once they have it.

**Proved of the competition report:**
- A swap's `contests` list all of its rivals and no others, for each teacher, class or room and each cause. Finding the pending swaps is only tested.
- If a swap isn't listed as my swap's rival, approving it can't move one of my swap's lessons, or make mine break a constraint. That holds until a room is changed in either.
- `needs_consent_from` has exactly the affected teachers who haven't consented.

**Proved of a search:**
- It offers only cycles of my lesson and one or two others from the range. Those haven't started, no two of the lessons have the same teacher, and the moves break no constraint. It leaves out no such cycle, unless that belongs to another page.
- Pairs come first, and then the order is by start. No cycle is given twice on a page, or ties with another in the order, so long as no two of the class's lessons start together.
- An offer's lessons keep their rooms or take their slots', as was asked.
- A cycle passes the search's check exactly when it would pass an approval's, given every consent, the same moment and the same timetable.

**Checked by the database at each commit,** whichever program writes:
- There's no double booking, and no lesson is placed in too small a room or over a limit. A change that keeps a lesson's teacher, class, room, start, length and day doesn't count as placing it. The database alone refuses a limit that's tightened past what's published.
- No lesson is added in its teacher's absence, or left in one by a change of its teacher, start or length.
- A proposal's terms never change, apart from the rooms that its lessons go to. Nor do its expiry and decision, or its consents once it's decided.
- A room only changes in a proposal that's undecided and not outdated, by a transaction that began before the expiry and leaves it no consent and a higher version. A version never goes down. No consent is added for a teacher who's recorded as not having read a change.
- An approval has every consent, and every lesson as the terms say in all of its fields. Its transaction began before the expiry, though it may commit after it.

The database can't tell whether another program gave a lesson the right day, and only refuses it a room's or a class's name that's an exact repeat. It also lets one move a lesson with no proposal, as the scheduler can, or change a proposal's room without recording who has yet to read it.

**Only tested:**
- Loading and saving the right rows, and working out a lesson's day. The query for a swap's surroundings is tried a minute either side of each of its edges.
- Loading the absences that a check needs, an absence's `lesson_ids`, and an absence that arrives together with a change.
- Loading a search's lessons and their surroundings, and cutting its swaps into pages with a `next`. Random searches are compared with the plain model, and a swap from each is proposed and approved.
- That a page of a fortnight's search takes under a second in a term of 9,750 lessons, even if every teacher has 1,000 absences. That's in test/full-term.py, which needs `psql`.
- That a room change touches no lesson and no other proposal, and that a teacher who was last sent the old room can't consent. The tests race a change with a read, a consent, an approval and another change, inject crashes, and change a proposal from before the upgrade.
- That a wrong version gets `wrong_version` and a right one doesn't. The tests name versions at random, race them with a room change, and approve a proposal from before the upgrade.
- Which starts are refused, and that every copy dates lessons by the school's zone. Random starts, lessons and swaps are compared with a plain model, and a start races a lesson.
- That no room or class is added under a name that's taken, with names that are typed at random, and two that are sent together.
- That the routes pass a cycle on in the order that it was sent, and reply with the whole of the proved reasons and contests.
- That the lock keeps writes apart, and that a swap is all or nothing. The tests race requests, inject crashes and lost replies, and run two real copies on one database.
- That each route refuses a body, a field or a parameter that it doesn't take, with no row changed, and the order of those refusals. The tests fail if the server has a route that they don't try.
- Who may call each route, that a replaced token can't write, and that a teacher can't keep adding to the database.
- That a copy whose clock is wrong gives the same answers. The compiler refuses code that reads the server's own date.
- That a teacher who isn't affected learns nothing of a proposal's terms, consents, cancellation or rejection. They can tell from the ids how many proposals have been made, and everyone sees an approved swap in the timetable.
- A refusal's sentences, the order of reasons and contests, and that none is given twice.
- The routes as a whole. Random requests are compared with a plain model of the spec, on every reason, every status and the report's contests and missing consents.
