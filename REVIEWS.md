# Reviews

## 2027-01-07, at bbef35d
**No bug was found.**

### What was tried
All of it was on the built server and Postgres 15.
- About 8,900 random steps across two copies, compared with a model written for this review: lessons, absences, proposals, consents, room changes, approvals, paged searches and the competition report. They ran in six zones, over clock changes, a leap day and a new year.
- Strangers, unaffected teachers and a replaced token. Repeated and reused keys, a stalled body, odd names, bad ids and cursors, and the years 1970 and 9998.
- 96 races of approvals, consents and a room change, with a copy killed in 12 of them. An approval and a room change that waited for their turn past the expiry. Two other programs going over a limit at once.
- A year of 128,100 lessons. The widest search took 3.5 s. With 7,000 pending cycles of 20 lessons, a page of the competition report took 4.6 s.

### For the owner to decide
Each of these was seen, and could be what you want. The first is the likeliest to hurt. Ids are those of TICKET.md's cases.
1. **A consent can count for a room that the teacher never saw.** Bo reads proposal 1, and Ann then sends his lesson to Hall. His consent gets 409 `room_changed`. If his app fetches the proposal without showing it and tries again, the consent counts, and the swap is approved. NOTES.md asks about this. Should a consent name its terms?
2. **The scheduler can approve a room that they never saw.** They send lesson 1 to Hall, Ann changes it to Gym, and both teachers consent. The scheduler's approval gets 200, with no warning, and the lesson goes to Gym. Neither README.md nor NOTES.md says so. Should an approval name its terms too?
3. **A consent outlasts a stolen token.** After a consent with Bo's token, the scheduler replaces that token. The swap is still approved on that consent. Should a new token end a teacher's consents?
4. **A retried consent can report one that has ended.** Bo consents with an `Idempotency-Key`, the scheduler changes a room, and his app retries. It gets the first reply again: 200, the old room, and Bo in `consented`. He has no consent, so the swap waits for him, and may expire.
5. **A lesson that's over can block a lower limit,** though NOTES.md says "Lessons that are over don't count". A teacher has taught 120 minutes today, and has 60 to come. Setting their limit to 120 gets 409. That keeps rule 4, so the note may be what needs changing.
6. **A limit can be passed in real hours.** With a limit of 300, a teacher was given 300 minutes from 23:59, and 300 more from 09:00 the next day. The same doubling on one local day follows if a database with no saved zone is first started in the wrong one.
7. **A colleague can find out when I'm away.** Ann gets 403 for Bo's absences, but her proposal's obstacles show `teacher_away` for him at the time that she chose.

## 2027-01-07, a second review, at afeba6b
**One small bug was found.** It gives the wrong status, and no data is lost or shown. Ids are those of TICKET.md's cases.

### The bug
**A search with a bad `limit` or `after` is refused out of order.**
- Input: `GET /lessons/99/swaps?from=2030-03-04&to=2030-03-04&limit=0`, or the same with `after=junk`. Also Bo's search for Ann's lesson 1, and Ann's for a lesson of hers that has started.
- The right answers are 404, 403 and 409 `lesson_started`. NOTES.md puts each of those before "a bad query", and a bad `from` does get them.
- All three got 400, naming `limit` or `after`.

### What was tried
All of it was on the built server and Postgres 15, and nothing else went wrong.
- An upgrade from the first build (e5b320f) with one of its copies left running, and a room change and an approval after `pg_dump` and a restore.
- Racing approvals on a database that defaults to repeatable read, another zone and German dates, and with pools of one and two connections.
- About 900 cut connections to the database, 235 of them at a commit, with keyed retries. Each write took effect once. Also the 1,000 keys from eight callers at once, and a frozen copy.
- Lessons either side of midnight in 598 zones, against Python's. The 13 that differed are in Canada, Cuba, Morocco and Western Sahara. Python's zone data was older (2025b, against 2026f), so I couldn't check those.
- The order of refusals, bodies and parameters that a route doesn't take, odd ways to write a time, and reading a changed proposal with cache headers.
- A term published through the routes (37 s), and 30 searches at once beside writes. A change of zone over 313,200 lessons, a refusal with 4,321 reasons, and 10,000 pending cycles that all compete (2.4 s and 38 MB for a page).

### For the owner to decide
Each of these was seen, and could be what you want. The first is the likeliest to hurt.
1. **A "no" can count as consent.** Bo sends `{"consent": false}` to `PUT /proposals/1/consent`. It gets 200, he's in `consented`, and the swap is approved. That route takes no body, and ignores one. Should it refuse one, as other routes refuse an unknown field?
2. **A cancellation can't name a version, as an edit does.** After a swap has moved lesson 1, `DELETE /lessons/1` with its old `version` gets 204. So a scheduler who meant to cancel Ann's 09:00 lesson cancels the one that she now has at 10:00.
3. **Correcting the zone as README.md says can strand a past lesson.** A class of 20 had one in Studio at 2026-06-01T23:30Z, and now has 21 students. It's canceled so that UTC can become Europe/London, and putting it back gets 409 `room_overfull`. Before that, so did changing just its subject.
4. **A misspelled parameter is ignored.** `GET /lessons?teacher=1` lists everyone's lessons. A search for lesson 1 with `room=slot` finds nothing, where `rooms=slot` finds a swap.
5. **An invisible character makes a second Hall.** "Hall" followed by a zero-width space, as pasted text can have, gets 201. It can then be booked at the same time as Hall, and can't be removed. README.md does say that any other difference makes another name.
6. **An outdated proposal later shows as `expired`,** though NOTES.md says that it's outdated "for good". Once its expiry passes, `?status=outdated` leaves it out, and a refusal no longer says that a lesson changed.
7. **A frozen copy holds up the other copies' writes.** One was stopped with four writes under way, and a write on another copy took 9 s. With twelve, it got 503 after 30 s.
