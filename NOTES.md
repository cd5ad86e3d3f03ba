# Notes

## Open questions about the spec
- **Does a room go with the slot or with the lesson?** Here it goes with the slot, unless the proposal names a room for that lesson. A lesson always keeps its teacher, its class and its length.
- **Is a teaching limit in lessons or in time?** Here it's minutes on one day of the school's calendar.
- **May the scheduler lower a capacity or a limit below what's already published?** Here that's refused until the lessons have been moved or canceled, so the timetable never breaks a rule. Lessons that are over don't count.
- **Can a student be in two classes?** Here a class is a name and a head count, and classes are taken to have no students in common.
- **Who hands out tokens?** Here the scheduler does, and so is trusted not to sign in as a teacher.

## Rules that must always hold
1. A swap moves all of its lessons or none, and at most once, even when approvals arrive together.
2. No teacher, class or room is in two lessons at the same time.
3. No class is sent to a room that's too small for it.
4. Nobody is given more teaching in a day than their limit.
5. A swap never moves my lesson unless, at that moment, I consent to exactly those terms.
6. Only the scheduler approves a swap or sets a limit, and only I give or withdraw my consent.
7. A refusal says what failed, and a swap that breaks no rule isn't refused.
