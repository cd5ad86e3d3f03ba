# Reviews

## 2027-01-07, at bbef35d
**No bug was found.**

### What was tried
All of it was on the built server and Postgres 15.
- About 8,900 random steps across two copies, compared with a model written for this review: lessons, absences, proposals, consents, room changes, approvals, paged searches and the competition report. They ran in six zones, over clock changes, a leap day and a new year.
- Strangers, unaffected teachers and a replaced token. Repeated and reused keys, a stalled body, odd names, bad ids and cursors, and the years 1970 and 9998.
- 96 races of approvals, consents and a room change, with a copy killed in 12 of them. An approval and a room change that waited for their turn past the expiry. Two other programs going over a limit at once.
- A year of 128,100 lessons. The widest search took 3.5 s. With 7,000 pending cycles of 20 lessons, a page of the competition report took 4.6 s.

### For the owner to decide
Each of these was seen, and could be what you want. The first is the likeliest to hurt. Ids are those of TICKET.md's cases.
1. **A consent can count for a room that the teacher never saw.** Bo reads proposal 1, and Ann then sends his lesson to Hall. His consent gets 409 `room_changed`. If his app fetches the proposal without showing it and tries again, the consent counts, and the swap is approved. NOTES.md asks about this. Should a consent name its terms?
2. **The scheduler can approve a room that they never saw.** They send lesson 1 to Hall, Ann changes it to Gym, and both teachers consent. The scheduler's approval gets 200, with no warning, and the lesson goes to Gym. Neither README.md nor NOTES.md says so. Should an approval name its terms too?
3. **A consent outlasts a stolen token.** After a consent with Bo's token, the scheduler replaces that token. The swap is still approved on that consent. Should a new token end a teacher's consents?
4. **A retried consent can report one that has ended.** Bo consents with an `Idempotency-Key`, the scheduler changes a room, and his app retries. It gets the first reply again: 200, the old room, and Bo in `consented`. He has no consent, so the swap waits for him, and may expire.
5. **A lesson that's over can block a lower limit,** though NOTES.md says "Lessons that are over don't count". A teacher has taught 120 minutes today, and has 60 to come. Setting their limit to 120 gets 409. That keeps rule 4, so the note may be what needs changing.
6. **A limit can be passed in real hours.** With a limit of 300, a teacher was given 300 minutes from 23:59, and 300 more from 09:00 the next day. The same doubling on one local day follows if a database with no saved zone is first started in the wrong one.
7. **A colleague can find out when I'm away.** Ann gets 403 for Bo's absences, but her proposal's obstacles show `teacher_away` for him at the time that she chose.
