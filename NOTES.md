# Notes

## Open questions about the spec
None.

## Rules that must always hold
1. A swap moves all of its lessons or none, and at most once, even when approvals arrive together.
2. No teacher, class or room is in two lessons at the same time.
3. No class is sent to a room that's too small for it.
4. Nobody is given more than their limit on one day of the school's calendar, whichever copy takes the request and however the copies were started.
5. A swap never moves my lesson unless, at that moment, I consent to exactly those terms. A consent or an approval that names a version counts for that version alone, even when a room change arrives with it.
6. Only the scheduler approves a swap or sets a limit, and only I give or withdraw my consent. A room change ends it without withdrawing it, since the terms that I agreed to are gone.
7. A refusal says what failed, and a swap that breaks no rule isn't refused.
8. No room or class is added under a name that one already has, even when two requests arrive together.
9. No swap, new lesson or edit gives me teaching at a new time for which I'm recorded as away, even when the absence and the change arrive together.
10. Every swap that I'm offered would be approved, if everyone consented and nothing else changed. No such swap within the search is left out or given twice.
11. Only I and the scheduler can list, add or remove my absences.
12. Only the scheduler and I can change a room in my proposal, and only while it's pending. That changes no published lesson and no other proposal, and never puts off its expiry.
13. A request with a field or a parameter that its route doesn't take is refused, and changes nothing.

## Other rules

### The school and its lessons
- Teachers, classes and rooms can't be renamed or removed. A class is a name and a head count, and classes have no students in common.
- Names are put in lower case by Unicode's default rules, which aren't Turkish's. So "IŞIK" and "Işık" are two names.
- A lesson is one dated occurrence, not a weekly series. It starts on a whole minute, lasts 1 to 1,440 minutes, and may start just as another ends. All of it counts toward the day on which it starts, even if it crosses midnight.
- Publishing a lesson, or changing more than its subject, is refused for the same constraints as a swap. The scheduler needs no consent for it, and may do it to a past lesson.
- Tightening a capacity, a class's size or a limit past what's published is refused. Lessons that are over don't count, except that a limit counts the whole of any day on which the teacher has a lesson that isn't over.
- Zones are told apart by name. A start that's refused for its zone names the misdated lesson with the lowest id, and exits with 2, as for any bad setting. A zone that passes stays even if the server then fails to listen.

### Proposals
- A cycle has 2 to 20 different lessons, none of which has started. They may all be one teacher's.
- A proposal is accepted even if it couldn't be approved yet, and a refused approval leaves it as it was.
- Proposing isn't consenting. `needs_consent_from` is in the order of the cycle, and a consent can be withdrawn until the proposal is approved, rejected or canceled.
- Any save of one of its lessons outdates a proposal, even one that changes nothing, and it's never pending again. A change to a capacity, a class's size or a limit doesn't. After its expiry it shows as `expired`, and a refusal then says only that.
- Every time goes by the database's clock. An approval has to be checked before the expiry, once it has waited for its turn.
- `same_day` in the competition report is a warning. It's given even if the teacher's limit has room for both swaps.
- Each page of a search goes by the timetable as it then is, and carries on from the starts of the last swap on the page before, even if that swap is gone. The search's own lesson counts toward the 100 only if it's in the range.

### The order of refusals
- A proposal is refused for the first of these: a cycle that's sound but has no lesson of the caller's, a stray or malformed input, an unknown or repeated id, a lesson that has started, and the quota.
- A room change is refused for the first of these: a proposal that's unknown or hidden from the caller, one that isn't theirs, a malformed body, a lesson that isn't in the cycle, an unknown room, and a proposal that isn't pending.
- A search is refused for the first of these: an unknown lesson, another teacher's, one that has started, a bad query, and too wide a range.
- A teacher gets 403 for the absences of any other id, even one that no teacher has. When listing them, that and the scheduler's 404 come before a bad query.

### Quotas
- A teacher can make 50 proposals in any seven days, counting those that were canceled.
- Absences that the scheduler records count toward the teacher's 1,000, and removing one frees its place. The same times can be recorded twice.
- The 1,000 writes with a key are counted for each token over any 24 hours, including repeats and refusals, and another gets 429. Each copy of the server counts for itself, from when it started. Writes without a key aren't limited.

### Tokens and privacy
- The scheduler issues tokens, and so is trusted not to sign in as a teacher. To lock a teacher out, issue a new token and discard it. A write that was on its way then gets 401, but consents that were already given stand, even a thief's.
- A colleague can work out that I'm away at a lesson's time, from a proposal's obstacles or from what a search leaves out. Ids are in sequence, so they can also tell how many proposals and absences others have made.
