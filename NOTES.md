# Notes

## Open questions about the spec
None.

## Rules that must always hold
1. A swap moves all of its lessons or none, and at most once, even when approvals arrive together.
2. No teacher, class or room is in two lessons at the same time.
3. No class is sent to a room that's too small for it.
4. Nobody is given more than their limit on one day of the school's calendar, whichever copy takes the request and however the copies were started.
5. A swap never moves my lesson unless, at that moment, I consent to exactly those terms.
6. Only the scheduler approves a swap or sets a limit, and only I give or withdraw my consent.
7. A refusal says what failed, and a swap that breaks no rule isn't refused.
8. No room or class is added under a name that one already has, even when two requests arrive together.
9. No swap, new lesson or edit gives me teaching at a new time for which I'm recorded as away, even when the absence and the change arrive together.
10. Every swap that I'm offered would be approved, if everyone consented and nothing else changed. No such swap within the search is left out or given twice.
11. Only I and the scheduler can list, add or remove my absences.
12. Only the scheduler and I can change a room in my proposal, and only while it's pending.
13. Changing a room in a proposal changes no published lesson and no other proposal, and never puts off its expiry.
14. A request with a field or a parameter that its route doesn't take is refused, and changes nothing.
15. If I name the version that I consent to or approve, that counts for those terms alone, even when a room change arrives with it.

## Other rules
- A parameter with an empty value still has to be one that its route takes. An empty filter, as in `/lessons?day=`, filters nothing.
- A `GET`'s body is held to the same rule as a write's, so it can only be empty or `{}`.
- A lesson is one dated occurrence, not a weekly series. It starts on a whole minute, lasts 1 to 1,440 minutes, and may start just as another ends.
- A limit is in minutes, and all of a lesson counts toward the day on which it starts, even if it crosses midnight.
- Zones are told apart by name. A start with a new one is checked against the `day` that each lesson has, and a refusal names the one with the lowest id and exits with 2. A zone that passes is saved before the server listens, and stays even if that then fails.
- A class is a name and a head count, and classes have no students in common.
- Tightening a capacity, a class's size or a limit past what's published is refused, until the lessons have been moved or canceled. Lessons that are over don't count against a capacity or a class's size. A lower limit counts the whole of any day on which the teacher has a lesson that isn't over, including that day's lessons that are.
- Publishing or changing a lesson is refused for the same constraints as a swap, unless only its subject changes. The scheduler needs no consent for it, and may do it to a past lesson.
- A lesson that's in its teacher's absence can't be shortened or shifted, unless that takes it clear of the absence.
- Absences that the scheduler records count toward the teacher's 1,000, and removing one frees its place. The same times can be recorded twice.
- A teacher gets 403 for the absences of any other id, even one that no teacher has. When listing them, that and the scheduler's 404 come before a bad query.
- A colleague can't list my absences, but can work out that I'm away at a lesson's time, from a proposal's obstacles or from what a search leaves out.
- A search is refused for the first of these: an unknown lesson, another teacher's, one that has started, a bad query, and too wide a range. Its own lesson counts toward the 100 only if it's in the range.
- Each page of a search goes by the timetable as it then is, and carries on from the starts of the last swap on the page before, even if that swap is gone.
- A cycle has 2 to 20 different lessons, none of which has started. They may all be one teacher's.
- A room goes with the slot, unless the proposal names one for that lesson. A lesson always keeps its teacher, its class and its length.
- A proposal is accepted even if it couldn't be approved yet, and a refused approval leaves it as it was.
- Proposing isn't consenting. The proposer consents like anyone else, after seeing the terms as they were saved.
- Only a proposal's rooms can be edited. Any change to one of its lessons outdates it, and it's never pending again, even if the lesson is changed back, or saved just as it was. A change to a capacity, a class's size or a limit doesn't outdate it.
- An outdated proposal shows as `expired` after its expiry, and a refusal then says only that.
- A room change ends everyone's consent, including the proposer's, since each consented to the whole swap. That isn't withdrawing another's consent (rule 6), since the terms that it was given to are gone.
- A `version` of null gets 400, and isn't taken as naming none. Reusing an `Idempotency-Key` for another version gets 409 `key_reused`, before the version is looked at.
- Changing a room back is a change like any other, and brings no consent back.
- After a room change, only `GET /proposals/:id` counts as reading the new terms, or the reply to the teacher who made that change. The list, the obstacles, a `HEAD` and the reply to a withdrawal don't.
- A room change is refused for the first of these: a proposal that's unknown or hidden from the caller, one that isn't theirs, a malformed body, a lesson that isn't in the cycle, an unknown room, and a proposal that isn't pending.
- Every time goes by the database's clock. An approval has to be checked before the expiry, once it has waited for its turn.
- `needs_consent_from` is in the order of the cycle.
- Consent can be withdrawn until the proposal is approved, rejected or canceled.
- A teacher can make 50 proposals in any seven days, counting those that were canceled.
- A teacher's token can send 1,000 writes with an `Idempotency-Key` in any 24 hours, counting repeats and refusals, and then gets 429. Each copy of the server counts for itself, from when it started. Writes without a key aren't limited.
- `same_day` in the competition report is a warning. It's given even if the teacher's limit has room for both swaps.
- Names are put in lower case by Unicode's default rules, which aren't Turkish's. So "IŞIK" and "Işık" are two names.
- Teachers, classes and rooms can't be renamed or removed.
- The scheduler issues tokens, and so is trusted not to sign in as a teacher. To lock a teacher out, issue a new token and discard it. A write that was on its way then gets 401.
- Consents outlast a token, including any that a thief gave. The teacher can withdraw them, and the scheduler can reject the swap.
- Ids are in sequence, so a teacher can tell how many proposals and absences others have made.
